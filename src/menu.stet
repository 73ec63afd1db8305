// A group's menu has the load that it would draw under each order that it could be given. Houses
// don't affect each other, so any schedule's load is the sum of one choice from each menu, and the
// search never has to simulate a house.
import parallel
import ./batch { lanes }
import ./day { minutes_per_day }
import ./fan { Fan }
import ./fast_step { width }
import ./fleet { Fleet }
import ./group { Group }
import ./house { no_hold }
import ./load { Load }
import ./scenario { HouseCount, Scenario }
import ./schedule { Order }

pub data Choice { order: Order, load: Load }

// The choices are in the order of `schedule.possible_orders`, so the first leaves the group alone.
pub data Menu { group: Group, choices: List<Choice> } where choices.size > 0

fn blank(members: Group, given: Scenario) -> Menu {
  orders = schedule.possible_orders(members, given.program)
  Menu { group: members, choices: orders.map(order => Choice { order, load: load.zero() }) }
}

// Returns a menu for each of the smallest groups. A large fleet's time is nearly all spent here.
pub fn simulate_all(houses: Fleet) -> List<Menu> {
  groups = group.divide(houses.scenario.houses, houses.scenario.program.smallest_group)
  parallel.map(groups, members => simulate(houses, members))
}

// A large group is simulated in parts of this many houses, which the cores can share.
const part_size = 50 * lanes

fn simulate(houses: Fleet, members: Group) -> Menu {
  var choices = blank(members, houses.scenario).choices
  for start in 0..members.size by part_size {
    part = Group {
      ..members,
      first: members.first + start,
      size: min(part_size, members.size - start),
    }

    add_part(houses, part, edit choices)
  }

  Menu { group: members, choices }
}

// Until a group is raised, its day is the usual one. So that is simulated once, and each order
// branches off from it, which works because later orders never raise the group earlier.
fn add_part(houses: Fleet, part: Group, edit choices: [Choice]) {
  today = houses.today
  holds = choices[1..].map(choice => choice.order.hold())
  opening = holds[0].raise_at
  var branches = Fan(holds, opening, houses.scenario.houses[part.kind].rest_minutes)
  var usual = load.zero()
  for start in 0..part.size by lanes {
    var members = houses.batch(part, start)
    members.run(today[..opening], no_hold, edit usual[..opening])
    for vector in 0..min(lanes, part.size - start).ceil_div(width) {
      branches.add(members, vector, today)
    }
  }

  for minute in opening..minutes_per_day {
    usual[minute] = part.unit_watts * branches.count(0, minute)
  }

  for branch, edit choice in choices {
    raise = if branch == 0 { minutes_per_day } else { choice.order.raise_at }
    load.add(edit choice.load[..raise], usual[..raise])
    for minute in raise..minutes_per_day {
      choice.load[minute] += part.unit_watts * branches.count(branch, minute)
    }
  }
}

// Returns the menus for groups of `size`, from those for a size that divides it.
pub fn merge(smaller: [Menu], given: Scenario, size: HouseCount) -> List<Menu> {
  var merged = List<Menu>(), next = 0
  for members in group.divide(given.houses, size) {
    var choices = blank(members, given).choices, covered = 0
    while covered < members.size {
      part = smaller[next]
      for at, choice in part.choices { load.add(edit choices[at].load, choice.load) }
      covered += part.group.size
      next += 1
    }

    merged.push(Menu { group: members, choices })
  }

  merged
}
