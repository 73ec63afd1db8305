import ./group
import ./samples
import ./scenario { HouseType, Scenario }
import ./weather

// The plain version: one house at a time, with no lanes, batches or threads.
fn plain_run(houses: Fleet, orders: [Order]) -> Outcome {
  days = houses.scenario.weather
  var earlier = copy weather.by_minute(days[0], days[0])[..]
  for at in 1..days.size { earlier.extend(weather.by_minute(days[at - 1], days[at])) }
  var outcome = Outcome { load: List.filled(1440, 0) }
  for order in orders {
    for number in order.group.first..order.group.first + order.group.size {
      (home, start) = houses.draw(order.group.kind, number)
      var state = start
      for minute in earlier { state = house.step(home, state, minute, false) }
      for at, minute in weather.by_minute(days[days.size - 1], none) {
        state = house.step(home, state, minute, order.raise_at <= at < order.release_at)
        if state.is_running {
          outcome.load[at] += houses.scenario.houses[order.group.kind].unit_watts
        }
      }

      if state.has_opted_out { outcome.opt_outs += 1 }
      outcome.longest_control = max(outcome.longest_control, Int(state.minutes_controlled))
    }
  }

  outcome
}

fn only(kind: HouseType, seed: u32) -> Fleet {
  Fleet(Scenario { ..samples.street(), houses: [kind] }, seed)
}

// Holds all of a fleet's houses as one group.
fn hold_all(houses: Fleet, release_at: Int) -> List<Order> {
  given = houses.scenario
  group.divide(given.houses, 1000)
    .map(members => schedule.hold_until(members, given.program, release_at))
}

type Release = Int where 13 * 60 <= it <= 21 * 60

test "the load is the sum of each running unit's watts" (seed: u32, releases: [Release; 5]) {
  houses = Fleet(samples.street(), seed)
  var orders = List<Order>()
  for at, members in group.divide(houses.scenario.houses, 2) {
    orders.push(schedule.hold_until(members, houses.scenario.program, releases[at]))
  }

  expect run(houses, orders) == plain_run(houses, orders)
}

test "a group may end before, at or after the end of a batch" {
  houses = only(HouseType { ..samples.ranch(), count: each(63, 64, 65), opt_out_percent: 20.0 }, 1)
  orders = hold_all(houses, 17 * 60)
  expect run(houses, orders) == plain_run(houses, orders)
}

test "the load falls at the raise, and every unit runs after a release all at once" {
  houses = only(HouseType { ..samples.ranch(), count: 100 }, 1)
  outcome = run(houses, hold_all(houses, 17 * 60))
  expect outcome.load[15 * 60 - 1] > 0 and outcome.load[15 * 60 + 1] < 20 * 4300
  expect outcome.load[17 * 60 + 5] >= (100 - outcome.opt_outs) * 4300
  expect outcome.longest_control == 120
}

test "occupants who are sure to opt out all do, long before the release" {
  houses = only(HouseType { ..samples.ranch(), count: 20, opt_out_percent: 100.0 }, 1)
  outcome = run(houses, hold_all(houses, 17 * 60))
  expect outcome.opt_outs == 20 and outcome.longest_control < 15
}
