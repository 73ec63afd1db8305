import ./group
import ./plain
import ./samples
import ./scenario { HouseType, Scenario }

fn only(kind: HouseType, seed: u32) -> Fleet {
  Fleet(Scenario { ..samples.street(), houses: [kind] }, seed)
}

// Holds all of a fleet's houses as one group.
fn hold_all(houses: Fleet, release_at: Int) -> List<Order> {
  given = houses.scenario
  group.divide(given.houses, 1000)
    .map(members => schedule.hold_until(members, given.program, release_at))
}

type Release = Int where 13 * 60 <= it <= 21 * 60

test "the load is the sum of each running unit's watts" (seed: u32, releases: [Release; 5]) {
  houses = Fleet(samples.street(), seed)
  var orders = List<Order>()
  for at, members in group.divide(houses.scenario.houses, 2) {
    orders.push(schedule.hold_until(members, houses.scenario.program, releases[at]))
  }

  expect run(houses, orders) == plain.run(houses, orders)
}

test "a group may end before, at or after the end of a batch" {
  houses = only(
    HouseType {
      ..samples.ranch(),
      count: each(lanes - 1, lanes, lanes + 1),
      opt_out_percent: 20.0,
    },
    1,
  )
  orders = hold_all(houses, 17 * 60)
  expect run(houses, orders) == plain.run(houses, orders)
}

test "no group is lost or run twice when there are more than are run at once" {
  set_time_limit(120s)
  houses = only(HouseType { ..samples.ranch(), count: groups_at_once + 1 }, 1)
  given = houses.scenario
  singly = group.divide(given.houses, 1)
    .map(members => schedule.hold_until(members, given.program, 17 * 60))
  expect run(houses, singly) == run(houses, hold_all(houses, 17 * 60))
}

test "the load falls at the raise, and every unit runs after a release all at once" {
  houses = only(HouseType { ..samples.ranch(), count: 100 }, 1)
  outcome = run(houses, hold_all(houses, 17 * 60))
  expect outcome.load[15 * 60 - 1] > 0 and outcome.load[15 * 60 + 1] < 20 * 4300
  expect outcome.load[17 * 60 + 5] >= (100 - outcome.opt_outs) * 4300
  expect outcome.longest_control == 120
}

test "occupants who are sure to opt out all do, long before the release" {
  houses = only(HouseType { ..samples.ranch(), count: 20, opt_out_percent: 100.0 }, 1)
  outcome = run(houses, hold_all(houses, 17 * 60))
  expect outcome.opt_outs == 20 and outcome.longest_control < 15
}
