// Runs one schedule through the planned day, from midnight to midnight.
import parallel
import ./batch { Batch, lanes }
import ./fleet { Fleet }
import ./load { Load }
import ./schedule { Order }

pub data Outcome {
  load: Load,
  opt_outs: Int = 0,
  longest_control: Int = 0,  // The most minutes that any house was controlled for.
}

pub fn run(houses: Fleet, orders: [Order]) -> Outcome {
  var total = Outcome { load: load.zero() }
  for part in parallel.map(orders, order => run_group(houses, order)) {
    load.add(edit total.load, part.load)
    total.opt_outs += part.opt_outs
    total.longest_control = max(total.longest_control, part.longest_control)
  }

  total
}

fn run_group(houses: Fleet, order: Order) -> Outcome {
  var outcome = Outcome { load: load.zero() }
  for start in 0..order.group.size by lanes {
    var members = houses.batch(order.group, start)
    members.run(houses.today, order.hold(), edit outcome.load)
    outcome.count_control(members)
  }

  outcome
}

fn Outcome.count_control(edit self, members: Batch) {
  for lane in 0..lanes {
    state = members.state(lane)
    if state.has_opted_out { @opt_outs += 1 }
    @longest_control = max(@longest_control, Int(state.minutes_controlled))
  }
}
