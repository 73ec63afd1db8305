// A group's menu has the load that it would draw under each order that it could be given. Houses
// don't affect each other, so any schedule's load is the sum of one choice from each menu, and the
// search never has to simulate a house.
part proofs/menu

import parallel
import ./batch { Batch, lanes }
import ./counts { Counts }
import ./curves { Curves }
import ./day { minutes_per_day }
import ./fan { Course, Fan }
import ./fast_step { width }
import ./fleet { Fleet }
import ./group { Group }
import ./house { Hold, no_hold }
import ./scenario { HouseCount, Program }
import ./schedule { Limit, Order, possible_hold }
import ./weather { Weather }

// The choices are numbered as in `schedule.possible_order`, so the first leaves the group alone.
pub data Menu { group: Group, program: Program, limit: Limit, curves: Curves }

pub fn Menu.order(self, choice: Size) -> Order {
  schedule.possible_order(@group, @program, @limit, choice)
}

pub spec fn Menu.hold(self, choice: Int) -> Hold {
  possible_hold(min(@group.agreed_minutes, @limit), @program, choice)
}

// It has room for the curves of the group's choices, under the scenario's program and the limit.
pub spec fn Menu.is_for(self, houses: Fleet, limit: Limit) -> Bool {
  @group.belongs_to(houses.scenario.houses)
    and identical(@program, houses.scenario.program)
    and @limit == limit
    and @curves.houses == @group.size
    and @curves.unit_watts == @group.unit_watts
    and @curves.choice_count == schedule.order_count(@program)
    and every at in 0..@curves.raises.size { @curves.raises[at] == @hold(at + 1).raise_at }
}

// Each curve counts the units that run under its choice, of the group's houses below `end`.
pub spec fn Menu.counts_below(self, houses: Fleet, end: Int) -> Bool {
  every choice in 0..@curves.choice_count {
    every minute in 0..minutes_per_day {
      @curves.count(choice, minute)
        == houses.running_from(@group.kind, @group.first, end, @hold(choice), minute)
    }
  }
}

pub spec fn Menu.is_right(self, houses: Fleet, limit: Limit) -> Bool {
  @is_for(houses, limit) and @counts_below(houses, @group.first + @group.size)
}

// Each house is in the group of exactly one of the menus, and their curves are all right.
pub spec fn are_right(menus: [Menu], houses: Fleet, limit: Limit) -> Bool {
  group.is_division(menus.map(offered => offered.group), houses.scenario.houses)
    and every offered in menus { offered.is_right(houses, limit) }
}

// The holds of all the choices but the first.
fn holds_for(members: Group, program: Program, limit: Limit) -> List<Hold> {
  claim result.size == schedule.order_count(program) - 1
  claim every at in 0..result.size {
    result[at] == possible_hold(min(members.agreed_minutes, limit), program, at + 1)
  }

  List.filled_by(schedule.order_count(program) - 1, at => {
    schedule.possible_order(members, program, limit, at + 1).hold()
  })
}

fn blank(houses: Fleet, limit: Limit, members: Group) -> Menu {
  proved require members.belongs_to(houses.scenario.houses)
  claim result.group == members and result.is_for(houses, limit)
  claim result.counts_below(houses, members.first)

  program = houses.scenario.program
  raises = holds_for(members, program, limit).map(hold => hold.raise_at)
  Menu { group: members, program, limit, curves: Curves(members, raises) }
}

// Returns a menu for each of the smallest groups. A large fleet's time is nearly all spent here.
pub fn simulate_all(houses: Fleet, limit: Limit) -> List<Menu> {
  claim are_right(result, houses, limit)

  groups = group.divide(houses.scenario.houses, houses.scenario.program.smallest_group)
  parallel.map(groups, members => simulate(houses, limit, members))
}

// A larger group is split in halves, which the cores can share.
const max_part = 50 * lanes

fn simulate(houses: Fleet, limit: Limit, members: Group) -> Menu {
  require members.belongs_to(houses.scenario.houses)
  claim result.group == members and result.is_right(houses, limit)

  if members.size <= max_part { return simulate_part(houses, limit, members) }
  half = (members.size / 2).round_up(lanes)
  halves = [
    Group { ..members, size: half },
    Group { ..members, first: members.first + half, size: members.size - half },
  ]

  join(houses, limit, members, parallel.map(halves, part => simulate(houses, limit, part)))
}

fn simulate_part(houses: Fleet, limit: Limit, members: Group) -> Menu {
  proved require members.belongs_to(houses.scenario.houses)
  claim result.group == members and result.is_right(houses, limit)

  running = count_running(houses, limit, members)
  var made = blank(houses, limit, members)
  proof curves_can_be_added(houses, made, members.first, members.end())
  made.curves.add_houses(running)
  made
}

// Until a group is raised, its day is the usual one. So that is simulated once, and each order
// branches off from it, which works because later orders never raise the group earlier.
fn count_running(houses: Fleet, limit: Limit, members: Group) -> Counts {
  spec program = houses.scenario.program
  require members.size <= fan.max_houses
  proved require members.belongs_to(houses.scenario.houses)
  claim every choice in 0..schedule.order_count(program) {
    every minute in 0..minutes_per_day {
      result.count(choice, minute) == houses.running_in(
        members,
        possible_hold(min(members.agreed_minutes, limit), program, choice),
        minute,
      )
    }
  }

  holds = holds_for(members, houses.scenario.program, limit)
  opening = holds[0].raise_at
  var fan = Fan(holds, opening, houses.scenario.houses[members.kind].rest_minutes)
  spec layout = fan.layout

  var morning = List.filled(opening, 0), start: Size = 0
  while start < members.size {
    spec done = members.first + min(start, members.size)

    invariant every minute in 0..opening {
      morning[minute]
        == members.unit_watts
          * houses.running_from(members.kind, members.first, done, no_hold, minute)
    }

    invariant every choice in 0..layout.holds.size {
      every minute in opening..minutes_per_day {
        fan.total(choice, minute)
          == houses.running_from(members.kind, members.first, done, layout.holds[choice], minute)
      }
    }

    add_batch(houses, members, start, edit morning, edit fan)
    start += lanes
  }

  running = morning.map(watts => u16(watts / members.unit_watts))
  prove every minute in 0..opening {
    running[minute] == houses.running_in(members, no_hold, minute)
  }

  prove every choice in 0..layout.holds.size {
    every minute in 0..opening {
      running[minute] == houses.running_in(members, layout.holds[choice], minute)
    }
  } by {
    if choice > 0 {
      fleet.usual_until_raised(houses, members.kind, members.first, layout.holds[choice], minute)
    }
  }

  fan.finish(running)
}

// Adds a batch of the group's houses, from `start` on. `morning` is in watts.
fn add_batch(houses: Fleet, members: Group, start: Size, edit morning: [Int], edit fan: Fan) {
  spec layout = old fan.layout
  spec first = members.first + start
  spec end = min(first + lanes, members.end())
  proved require members.belongs_to(houses.scenario.houses) and morning.size == layout.opening
  proved require layout.rest_minutes == houses.scenario.houses[members.kind].rest_minutes
  proved require every hold in layout.holds {
    hold.release_at - hold.raise_at <= members.agreed_minutes
  }

  claim identical(fan.layout, layout)
  claim every minute in 0..morning.size {
    morning[minute]
      == (old morning)[minute]
        + members.unit_watts * houses.running_from(members.kind, first, end, no_hold, minute)
  }

  claim every choice in 0..layout.holds.size {
    every minute in layout.opening..minutes_per_day {
      fan.total(choice, minute)
        == (old fan).total(choice, minute)
          + houses.running_from(members.kind, first, end, layout.holds[choice], minute)
    }
  }

  var batch = houses.batch(members, start)
  spec midnight = batch
  batch.run(houses.today[..morning.size], no_hold, edit morning)
  prove every minute in 0..morning.size {
    midnight.running_in(houses.today[..morning.size], no_hold, minute)
      == houses.running_from(members.kind, first, end, no_hold, minute)
  } by {
    the_morning_is_usual(midnight, houses.today, morning.size, minute)
    fleet.lanes_are_the_next_houses(
      houses,
      midnight,
      members.kind,
      first,
      members.end(),
      lanes,
      no_hold,
      minute,
    )
  }

  vectors = min(lanes, members.size - start).ceil_div(width)
  for vector in 0..vectors {
    invariant every choice in 0..layout.holds.size {
      every minute in layout.opening..minutes_per_day {
        fan.total(choice, minute)
          == (old fan).total(choice, minute)
            + running_below(midnight, vector * width, houses.today, layout.holds[choice], minute)
      }
    }

    spec course = Course { houses: batch, vector, today: houses.today, opening: layout.opening }
    proof a_fan_can_follow(course, layout, houses, midnight, members, first)
    prove every choice in 0..layout.holds.size {
      every minute in layout.opening..minutes_per_day {
        running_below(midnight, vector * width + width, houses.today, layout.holds[choice], minute)
          == running_below(midnight, vector * width, houses.today, layout.holds[choice], minute)
            + course.running_in(layout.holds[choice], minute)
      }
    } by {
      a_course_is_the_next_lanes(course, midnight, layout.holds[choice], width, minute)
    }

    fan.add(batch, vector, houses.today)
  }

  prove every choice in 0..layout.holds.size {
    every minute in layout.opening..minutes_per_day {
      running_below(midnight, vectors * width, houses.today, layout.holds[choice], minute)
        == houses.running_from(members.kind, first, end, layout.holds[choice], minute)
    }
  } by {
    fleet.lanes_are_the_next_houses(
      houses,
      midnight,
      members.kind,
      first,
      members.end(),
      vectors * width,
      layout.holds[choice],
      minute,
    )
  }
}

// The parts are the group's houses, in order.
fn make_up(parts: [Menu], members: Group) -> Bool {
  parts.size > 0
    and parts[0].group.first == members.first
    and parts[parts.size - 1].group.end() == members.end()
    and parts.all(part => part.group.kind == members.kind)
    and every at in 1..parts.size { parts[at].group.first == parts[at - 1].group.end() }
}

fn join(houses: Fleet, limit: Limit, members: Group, parts: [Menu]) -> Menu {
  require members.belongs_to(houses.scenario.houses), make_up(parts, members)
  proved require every part in parts { part.is_right(houses, limit) }
  claim result.group == members and result.is_right(houses, limit)

  prove every at in reverse 0..parts.size { parts[at].group.end() <= members.end() }
  var whole = blank(houses, limit, members)
  for at, part in parts {
    invariant whole.group == members and whole.is_for(houses, limit)
    invariant at == 0 or parts[at - 1].group.end() >= members.first
    invariant whole.counts_below(
      houses,
      if at == 0 { members.first } else { parts[at - 1].group.end() },
    )

    prove part.is_right(houses, limit)
      and part.group.kind == members.kind
      and part.group.agreed_minutes == members.agreed_minutes
    proof curves_can_be_added(houses, whole, part.group.first, part.group.end())
    whole.curves.add_part(part.curves)
  }

  whole
}

// Returns the menus for groups of `size`, from those for a size that divides it. Each of those is
// freed as soon as it's been added, so that the two lists are never both in memory.
pub fn merge(
  take smaller: List<Menu>,
  houses: Fleet,
  limit: Limit,
  size: HouseCount,
) -> List<Menu> {
  proved require every offered in smaller { offered.is_right(houses, limit) }
  claim are_right(result, houses, limit)

  groups = group.divide(houses.scenario.houses, size)
  var parts = List<List<Menu>>()
  for part in take smaller {
    invariant every own in parts {
      every offered in own { offered.is_right(houses, limit) }
    }

    if part.group.first % size == 0 { parts.push([]) }
    parts[parts.size - 1].push(part)
  }

  menus = parallel.map_parts(
    edit parts,
    List.filled_by(groups.size + 1, at => at),
    (at, edit own) => { join(houses, limit, groups[at], replace(edit own[0], [])) },
  )

  prove menus.map(offered => offered.group) == groups
  menus
}
