// Slow and obvious versions of the tuned code, for tests to compare it with.
import ./fleet { Fleet }
import ./house
import ./schedule { Order }
import ./simulation { Outcome }
import ./weather

// One house at a time, with no lanes, batches or threads.
pub fn run(houses: Fleet, orders: [Order]) -> Outcome {
  days = houses.scenario.weather
  var earlier = copy weather.by_minute(days[0], days[0])[..]
  for at in 1..days.size { earlier.extend(weather.by_minute(days[at - 1], days[at])) }
  var outcome = Outcome { load: List.filled(1440, 0) }
  for order in orders {
    for number in order.group.first..order.group.first + order.group.size {
      (home, start) = houses.draw(order.group.kind, number)
      var state = start
      for minute in earlier { state = house.step(home, state, minute, false) }
      for at, minute in weather.by_minute(days[days.size - 1], none) {
        state = house.step(home, state, minute, order.raise_at <= at < order.release_at)
        if state.is_running {
          outcome.load[at] += houses.scenario.houses[order.group.kind].unit_watts
        }
      }

      if state.has_opted_out { outcome.opt_outs += 1 }
      outcome.longest_control = max(outcome.longest_control, Int(state.minutes_controlled))
    }
  }

  outcome
}
