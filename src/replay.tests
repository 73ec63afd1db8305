import random
import ./day { Time }
import ./group { Group }
import ./order_file
import ./plain
import ./planner
import ./samples { header_line }

test "a replay is the sum of its houses, however the rows are ordered or split" (seed: u32) {
  var given = samples.street(), rng = random.new(seed)
  for edit kind in given.houses { kind.opt_out_percent = 30.0 }
  var orders = List<Order>(), whole = List<Text>(), split = List<Text>()
  for members in group.divide(given.houses, 1 + rng.below(4)) {
    if rng.below(3) == 0 {
      orders.push(schedule.leave_alone(members))
      continue
    }

    order =
      schedule.hold_until(members, given.program, 21 * 60 - rng.below(480), 1 + rng.below(200))
    orders.push(order)
    times = "{Time { minute: order.raise_at }},{Time { minute: order.release_at }}"
    name = given.houses[members.kind].name
    whole.push("{times},{members.first + 1},{members.end()},{name}")
    for number in members.first + 1..=members.end() {
      split.push("{times},{number},{number},{name}")
    }
  }

  rng.shuffle(edit split)
  houses = Fleet(given, seed)
  expected = Replay {
    usual: plain.run(houses, orders.map(order => schedule.leave_alone(order.group))).load,
    outcome: plain.run(houses, orders),
  }

  for rows in [whole, split] {
    expect run(houses, order_file.parse(header_line + rows.join("\n"), given)) == expected
  }
}

test "a plan's own orders give its load and its opt-outs" {
  set_time_limit(120s)
  var given = samples.street()
  given.houses[0].opt_out_percent = 30.0
  given.houses[1].agreed_minutes = each(0, 45)
  houses = Fleet(given, each(1, 2, 3))
  plan = planner.plan(houses)
  saved = order_file.text(given, plan.chosen.orders)
  expect run(houses, order_file.parse(saved, given))
    == Replay { usual: plan.usual, outcome: plan.outcome }
}
