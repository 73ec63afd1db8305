// Runs one schedule through the planned day, from midnight to midnight.
import parallel
import ./batch { Batch, lanes }
import ./day { minutes_per_day }
import ./fleet { Fleet }
import ./house
import ./load { Load }
import ./schedule { Order }

pub data Outcome {
  load: Load,
  opt_outs: Int = 0,
  longest_control: Int = 0,  // The most minutes that any house was controlled for.
}

// What one of a group's houses draws in a minute of the planned day, if it's followed by itself.
spec fn house_watts(houses: Fleet, order: Order, member: Int, minute: Int) -> Int {
  if member < 0 or member >= order.group.size or order.group.kind >= houses.scenario.houses.size {
    return 0
  }

  (kind, number) = (order.group.kind, order.group.first + member)
  hold = house.Hold { raise_at: order.raise_at, release_at: order.release_at }
  house.watts_in(
    houses.draw(kind, number).0,
    houses.at_midnight(kind, number),
    houses.today,
    hold,
    minute,
  )
}

spec fn first_houses_watts(houses: Fleet, order: Order, count: Int, minute: Int) -> Int {
  range_list(0, count).sum(member => house_watts(houses, order, member, minute))
}

pub spec fn group_watts(houses: Fleet, order: Order, minute: Int) -> Int {
  first_houses_watts(houses, order, order.group.size, minute)
}

pub fn run(houses: Fleet, orders: [Order]) -> Outcome {
  claim every minute in 0..minutes_per_day {
    result.load[minute] == orders.sum(order => group_watts(houses, order, minute))
  }

  var total = Outcome { load: load.zero() }
  for part in parallel.map(orders, order => run_group(houses, order)) {
    load.add(edit total.load, part.load)
    total.opt_outs += part.opt_outs
    total.longest_control = max(total.longest_control, part.longest_control)
  }

  total
}

fn run_group(houses: Fleet, order: Order) -> Outcome {
  claim every minute in 0..minutes_per_day {
    result.load[minute] == group_watts(houses, order, minute)
  }

  var outcome = Outcome { load: load.zero() }, start: Size = 0
  while start < order.group.size {
    invariant every minute in 0..minutes_per_day {
      outcome.load[minute]
        == first_houses_watts(houses, order, min(start, order.group.size), minute)
    }

    var members = houses.batch(order.group, start)
    spec at_midnight = members
    prove every minute in 0..minutes_per_day {
      first_houses_watts(houses, order, min(start + lanes, order.group.size), minute)
        == first_houses_watts(houses, order, start, minute) + range_list(0, lanes)
          .sum(lane => at_midnight.watts_in(lane, houses.today, order.hold(), minute))
    } by {
      lanes_are_the_next_houses(houses, order, at_midnight, start, lanes, minute)
    }

    members.run(houses.today, order.hold(), edit outcome.load)
    outcome.count_control(members)
    start += lanes
  }

  outcome
}

fn Outcome.count_control(edit self, members: Batch) {
  claim @load == old @load

  for lane in 0..lanes {
    state = members.state(lane)
    if state.has_opted_out { @opt_outs += 1 }
    @longest_control = max(@longest_control, Int(state.minutes_controlled))
  }
}

// A batch's first `count` lanes draw what the group's next houses do, and spare lanes draw nothing.
proof fn lanes_are_the_next_houses(
  houses: Fleet,
  order: Order,
  members: Batch,
  start: Size,
  count: Int,
  minute: Int,
) {
  require order.group.kind < houses.scenario.houses.size,
    start < order.group.size,
    0 <= count <= lanes
  require houses.is_batch(members, order.group, start)
  claim first_houses_watts(houses, order, min(start + count, order.group.size), minute)
    == first_houses_watts(houses, order, start, minute)
      + range_list(0, count).sum(lane => members.watts_in(lane, houses.today, order.hold(), minute))
  decreases count

  if count > 0 {
    lanes_are_the_next_houses(houses, order, members, start, count - 1, minute)
    prove members.watts_in(count - 1, houses.today, order.hold(), minute)
      == house_watts(houses, order, start + count - 1, minute)
  }
}
