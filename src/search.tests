import ./fleet { Fleet }
import ./samples
import ./day

fn total_peak(menus: [Menu], picks: [Size]) -> Int {
  var total = load.zero()
  for at, pick in picks { load.add(edit total, menus[at].choices[pick].load) }
  load.peak(total)
}

// Three groups, which are few enough to try every schedule.
fn small_menus(seed: u32) -> List<Menu> {
  var given = samples.street()
  for edit kind in given.houses { kind.count = 30 }
  given.program.smallest_group = 30
  given.program.earliest_raise = day.Time { minute: 11 * 60 }
  given.program.step_minutes = 90
  menu.simulate_all(Fleet(given, seed))
}

test "on a small fleet, the search finds the best of all schedules" {
  menus = small_menus(each(1, 2, 3))
  choices = menus[0].choices.size
  var lowest = Int.max_value()
  for n in 0..choices.pow(3) {
    lowest =
      min(lowest, total_peak(menus, [n % choices, n / choices % choices, n / choices / choices]))
  }

  expect lowest < total_peak(menus, [0, 0, 0])
  expect propose(menus).map(picks => total_peak(menus, picks)).min() == lowest
}

test "a group is left alone if holding it wouldn't lower the peak" {
  var menus = small_menus(1)
  for edit choice in menus[0].choices { choice.load[3 * 60] += 1_000_000 }
  expect propose(menus).all(picks => picks == [0, 0, 0])
}

test "the vector loops agree with plain ones" (pairs: [(u16, u16); 32], level: u16) {
  others = pairs.map(pair => Int(pair.0))
  own = pairs.map(pair => Int(pair.1))
  totals = pairs.map(pair => Int(pair.0) + Int(pair.1))
  expect peak_with(others, own) == F64(totals.max() else 0)
  expect excess(others, own, level) == F64(totals.sum(watts => max(watts - level, 0).pow(2)))
}
