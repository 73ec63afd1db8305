// A group's menu has the load that it would draw under each order that it could be given. Houses
// don't affect each other, so any schedule's load is the sum of one choice from each menu, and the
// search never has to simulate a house.
import parallel
import ./batch { lanes }
import ./fleet { Fleet }
import ./group { Group }
import ./house { Hold, no_hold }
import ./load { Load }
import ./scenario { HouseCount, Scenario }
import ./schedule { Order }

pub data Choice { order: Order, load: Load }

// The choices are in the order of `schedule.possible_orders`, so the first leaves the group alone.
pub data Menu { group: Group, choices: List<Choice> } where choices.size > 0

fn blank(members: Group, given: Scenario) -> Menu {
  orders = schedule.possible_orders(members, given.program)
  Menu { group: members, choices: orders.map(order => Choice { order, load: load.zero() }) }
}

// Returns a menu for each of the smallest groups. A large fleet's time is nearly all spent here.
pub fn simulate_all(houses: Fleet) -> List<Menu> {
  groups = group.divide(houses.scenario.houses, houses.scenario.program.smallest_group)
  parallel.map(groups, members => simulate(houses, members))
}

// Until a group is raised, its day is the usual one. So that is simulated once, and each order
// branches off from it, which works because later orders never raise the group earlier.
fn simulate(houses: Fleet, members: Group) -> Menu {
  today = houses.today
  var choices = blank(members, houses.scenario).choices, usual = load.zero()
  for start in 0..members.size by lanes {
    var trunk = houses.batch(members, start), now = 0
    for edit choice in choices[1..] {
      raise = choice.order.raise_at
      trunk.run(today[now..raise], no_hold, edit usual[now..raise])
      now = raise
      var branch = copy trunk
      hold = Hold { raise_at: 0, release_at: choice.order.minutes() }
      branch.run(today[raise..], hold, edit choice.load[raise..])
    }

    trunk.run(today[now..], no_hold, edit usual[now..])
  }

  for edit choice in choices[1..] {
    raise = choice.order.raise_at
    choice.load[..raise].copy_from(usual[..raise])
  }

  choices[0].load = usual
  Menu { group: members, choices }
}

// Returns the menus for groups of `size`, from those for a size that divides it.
pub fn merge(smaller: [Menu], given: Scenario, size: HouseCount) -> List<Menu> {
  var merged = List<Menu>(), next = 0
  for members in group.divide(given.houses, size) {
    var choices = blank(members, given).choices, covered = 0
    while covered < members.size {
      part = smaller[next]
      for at, choice in part.choices { load.add(edit choices[at].load, choice.load) }
      covered += part.group.size
      next += 1
    }

    merged.push(Menu { group: members, choices })
  }

  merged
}
