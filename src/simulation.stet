// Runs one schedule through the planned day, from midnight to midnight.
part proofs/simulation

import parallel
import ./batch { Batch, lanes }
import ./day { minutes_per_day }
import ./fleet { Fleet }
import ./house
import ./load { Load }
import ./schedule { Order, hold_on, is_schedule }

pub data Outcome {
  load: Load,
  opt_outs: Int = 0,
  longest_control: Int = 0,  // The most minutes that any house was controlled for.
}

// What one house draws in a minute: its unit's whole watts if that's running, or else nothing.
spec fn house_watts(houses: Fleet, orders: [Order], kind: Int, number: Int, minute: Int) -> Int {
  is_running = houses.runs_in(kind, number, hold_on(orders, kind, number), minute)
  if is_running { houses.scenario.houses[kind].unit_watts } else { 0 }
}

spec fn type_watts(houses: Fleet, orders: [Order], kind: Int, minute: Int) -> Int {
  house_type = houses.scenario.houses.get(kind) else return 0
  range_list(0, house_type.count).sum(number => house_watts(houses, orders, kind, number, minute))
}

// In every minute, the curve is the sum over all of the scenario's houses, when each is followed by
// itself under the orders.
pub spec fn is_load_of(curve: [Int], houses: Fleet, orders: [Order]) -> Bool {
  kinds = range_list(0, houses.scenario.houses.size)
  curve.size == minutes_per_day and every minute in 0..minutes_per_day {
    curve[minute] == kinds.sum(kind => type_watts(houses, orders, kind, minute))
  }
}

pub spec fn group_watts(houses: Fleet, order: Order, minute: Int) -> Int {
  order.group.unit_watts * houses.running_in(order.group, order.hold(), minute)
}

// Each group's curve takes 11 KB until it's added, and a file may have a group for every house.
const groups_at_once = 1024

pub fn run(houses: Fleet, orders: [Order]) -> Outcome {
  proved require every order in orders { order.group.belongs_to(houses.scenario.houses) }
  claim if is_schedule(orders, houses.scenario.houses) { is_load_of(result.load, houses, orders) }
  claim result.longest_control == 0
    or any order in orders { result.longest_control <= order.minutes() }

  var total = Outcome { load: load.zero() }, done: Size = 0
  while done < orders.size {
    // The total has the load of just the groups that are done.
    invariant done <= orders.size and every minute in 0..minutes_per_day {
      total.load[minute] == orders[..done].sum(order => group_watts(houses, order, minute))
    }

    end = min(done + groups_at_once, orders.size)
    total.add_groups(houses, orders[done..end])
    done = end
  }

  proof if is_schedule(orders, houses.scenario.houses) { groups_add_up(total.load, houses, orders) }
  total
}

fn Outcome.add_groups(edit self, houses: Fleet, orders: [Order]) {
  proved require every order in orders { order.group.belongs_to(houses.scenario.houses) }
  claim every minute in 0..minutes_per_day {
    @load[minute] == (old @load)[minute] + orders.sum(order => group_watts(houses, order, minute))
  }

  claim @longest_control == old @longest_control
    or any order in orders { @longest_control <= order.minutes() }

  for at, part in parallel.map(orders, order => run_group(houses, order)) {
    invariant every minute in 0..minutes_per_day {
      @load[minute]
        == (old @load)[minute] + orders[..at].sum(order => group_watts(houses, order, minute))
    }

    load.add(edit @load, part.load)
    @opt_outs += part.opt_outs
    @longest_control = max(@longest_control, part.longest_control)
  }
}

fn run_group(houses: Fleet, order: Order) -> Outcome {
  proved require order.group.belongs_to(houses.scenario.houses)
  claim every minute in 0..minutes_per_day {
    result.load[minute] == group_watts(houses, order, minute)
  }

  claim result.longest_control <= order.minutes()

  spec (kind, first) = (order.group.kind, order.group.first)
  var outcome = Outcome { load: load.zero() }, start: Size = 0
  while start < order.group.size {
    invariant every minute in 0..minutes_per_day {
      outcome.load[minute]
        == order.group.unit_watts * houses.running_from(
          kind,
          first,
          first + min(start, order.group.size),
          order.hold(),
          minute,
        )
    }

    members = run_batch(houses, order, start, edit outcome.load)
    outcome.count_control(members)
    start += lanes
  }

  outcome
}

// Runs a batch of the group's houses, from `start` on, and returns it as the day leaves it.
fn run_batch(houses: Fleet, order: Order, start: Size, edit load: Load) -> Batch {
  spec kind = order.group.kind
  spec first = order.group.first + start
  spec end = order.group.end()
  proved require order.group.belongs_to(houses.scenario.houses)
  claim every minute in 0..minutes_per_day {
    load[minute]
      == (old load)[minute]
        + order.group.unit_watts * houses.running_from(
          kind,
          first,
          min(first + lanes, end),
          order.hold(),
          minute,
        )
  }

  // Each house was held for just its order's minutes.
  claim every lane in 0..min(lanes, end - first) {
    identical(
      result.state(lane),
      houses.state_at(kind, first + lane, order.hold(), minutes_per_day),
    )
  }

  claim every lane in 0..lanes { result.state(lane).minutes_controlled <= order.minutes() }

  var members = houses.batch(order.group, start)
  prove every minute in 0..minutes_per_day {
    members.running_in(houses.today, order.hold(), minute)
      == houses.running_from(kind, first, min(first + lanes, end), order.hold(), minute)
  } by {
    fleet.lanes_are_the_next_houses(houses, members, kind, first, end, lanes, order.hold(), minute)
  }

  prove every lane in 0..lanes {
    house.state_after(
      members.house(lane),
      members.state(lane),
      houses.today,
      order.hold(),
      minutes_per_day,
    ).minutes_controlled <= order.minutes()
  } by {
    house.only_held_minutes_count(
      members.house(lane),
      members.state(lane),
      houses.today,
      order.hold(),
      minutes_per_day,
    )
  }

  members.run(houses.today, order.hold(), edit load)
  members
}

fn Outcome.count_control(edit self, members: Batch) {
  claim @load == old @load
  claim @longest_control == old @longest_control
    or any lane in 0..lanes { @longest_control == members.state(lane).minutes_controlled }

  for lane in 0..lanes {
    state = members.state(lane)
    if state.has_opted_out { @opt_outs += 1 }
    @longest_control = max(@longest_control, Int(state.minutes_controlled))
  }
}
