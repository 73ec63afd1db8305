import ./samples
import ./schedule
import ./simulation

fn Fleet.usual_load(self) -> List<Int> {
  groups = group.divide(@scenario.houses, @scenario.program.smallest_group)
  simulation.run(self, groups.map(members => schedule.leave_alone(members))).load
}

fn ranches(count: Int, smallest_group: Int, seed: u32) -> Fleet {
  var given = samples.street()
  given.houses = [scenario.HouseType { ..samples.ranch(), count }]
  given.program.smallest_group = smallest_group
  Fleet(given, seed)
}

test "the load depends on the seed, but not on how the houses are grouped" {
  usual = ranches(70, 70, 1).usual_load()
  expect ranches(70, 30, 1).usual_load() == usual
  expect ranches(70, 70, 2).usual_load() != usual
}

test "a hot day before leaves the walls warm" {
  var given = samples.street()
  after_heat = Fleet(given, 1).usual_load()
  given.weather[0].outdoor_f = [65.0; 24]
  after_cold = Fleet(given, 1).usual_load()
  expect after_heat[..360].sum() > after_cold[..360].sum()
}

test "a house is the same at midnight whether it was kept or is worked out again" {
  var given = samples.street()
  given.houses[0].count = lanes + 30
  given.houses[0].rest_minutes = each(0, 30)
  members = group.divide(given.houses, 70)[1]  // It has houses from two of the kept batches.
  again = Fleet(given, 1, max_kept: each(0, 5)).batch(members, 0)
  expect Fleet(given, 1).batch(members, 0) == again
}
