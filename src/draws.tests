import ./group
import ./plain
import ./samples

test "each draw runs the same orders on its own seed's houses" (seeds: [u32; 2]) {
  var given = samples.street()
  given.houses[0].opt_out_percent = 30.0
  groups = group.divide(given.houses, 3)
  orders = groups.map(members => schedule.hold_until(members, given.program, 17 * 60))
  alone = groups.map(members => schedule.leave_alone(members))
  expect run(given, orders, seeds) == seeds.map(seed => {
    houses = Fleet(given, seed)
    held = plain.run(houses, orders)
    usual_peak = load.peak(plain.run(houses, alone).load)
    figures = Figures { usual_peak, peak: load.peak(held.load), opt_outs: held.opt_outs }
    Draw { seed, figures }
  })
}

test "a mean is the nearest whole number, and a half rounds up" {
  expect rounded_mean([7]) == 7
  expect rounded_mean([0, 1]) == 1 and rounded_mean([1, 2]) == 2
  expect rounded_mean([0, 0, 1]) == 0 and rounded_mean([0, 1, 1]) == 1
}
