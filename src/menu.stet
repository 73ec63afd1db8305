// A group's menu has the load that it would draw under each order that it could be given. Houses
// don't affect each other, so any schedule's load is the sum of one choice from each menu, and the
// search never has to simulate a house.
import parallel
import ./batch { lanes }
import ./curves { Curves }
import ./fan { Fan }
import ./fast_step { width }
import ./fleet { Fleet }
import ./group { Group }
import ./house { Hold, no_hold }
import ./scenario { HouseCount, HouseType, Program, Scenario }
import ./schedule { Order }

// The choices are numbered as in `schedule.possible_order`, so the first leaves the group alone.
pub data Menu { group: Group, program: Program, curves: Curves }

pub fn Menu.order(self, pick: Size) -> Order { schedule.possible_order(@group, @program, pick) }

// Each house is in the group of exactly one of the menus.
pub spec fn cover(menus: [Menu], kinds: [HouseType]) -> Bool {
  group.is_division(menus.map(offered => offered.group), kinds)
}

// The holds of all the choices but the first.
fn holds_for(members: Group, program: Program) -> List<Hold> {
  List.filled_by(schedule.order_count(program) - 1, at => {
    schedule.possible_order(members, program, at + 1).hold()
  })
}

fn blank(members: Group, program: Program) -> Menu {
  raises = holds_for(members, program).map(hold => hold.raise_at)
  Menu { group: members, program, curves: Curves(members, raises) }
}

// Returns a menu for each of the smallest groups. A large fleet's time is nearly all spent here.
pub fn simulate_all(houses: Fleet) -> List<Menu> {
  claim cover(result, houses.scenario.houses)

  groups = group.divide(houses.scenario.houses, houses.scenario.program.smallest_group)
  menus = parallel.map(groups, members => simulate(houses, members))
  prove menus.map(offered => offered.group) == groups
  menus
}

// A larger group is split in halves, which the cores can share.
const max_part = 50 * lanes

fn simulate(houses: Fleet, members: Group) -> Menu {
  claim result.group == members

  if members.size <= max_part { return simulate_part(houses, members) }
  half = (members.size / 2).round_up(lanes)
  halves = [
    Group { ..members, size: half },
    Group { ..members, first: members.first + half, size: members.size - half },
  ]

  join(members, parallel.map(halves, part => simulate(houses, part)))
}

// Until a group is raised, its day is the usual one. So that is simulated once, and each order
// branches off from it, which works because later orders never raise the group earlier.
simd fn simulate_part(houses: Fleet, members: Group) -> Menu {
  require members.size <= fan.max_houses
  claim result.group == members

  (today, program) = (houses.today, houses.scenario.program)
  holds = holds_for(members, program)
  opening = holds[0].raise_at
  var branches = Fan(holds, opening, houses.scenario.houses[members.kind].rest_minutes)
  var morning = List.filled(opening, 0)
  for start in 0..members.size by lanes {
    var batch = houses.batch(members, start)
    batch.run(today[..opening], no_hold, edit morning)
    for vector in 0..min(lanes, members.size - start).ceil_div(width) {
      branches.add(batch, vector, today)
    }
  }

  branches.finish()
  running = morning.map(watts => u16(watts / members.unit_watts))
  var made = blank(members, program)
  made.curves.add_houses((choice, minute) => {
    if minute < opening { running[minute] } else { branches.count(choice, minute) }
  })

  made
}

fn join(members: Group, parts: [Menu]) -> Menu {
  claim result.group == members

  var whole = blank(members, parts[0].program)
  for part in parts { whole.curves.add_part(part.curves) }
  whole
}

// Returns the menus for groups of `size`, from those for a size that divides it. Each of those is
// freed as soon as it's been added, so that the two lists are never both in memory.
pub fn merge(take smaller: List<Menu>, given: Scenario, size: HouseCount) -> List<Menu> {
  claim cover(result, given.houses)

  groups = group.divide(given.houses, size)
  var parts = List<List<Menu>>()
  for part in take smaller {
    if part.group.first % size == 0 { parts.push([]) }
    parts[parts.size - 1].push(part)
  }

  menus = parallel.map_parts(
    edit parts,
    List.filled_by(groups.size + 1, at => at),
    (at, edit own) => { join(groups[at], replace(edit own[0], [])) },
  )

  prove menus.map(offered => offered.group) == groups
  menus
}
