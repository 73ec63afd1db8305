import ./fleet { Fleet }
import ./group
import ./plain
import ./samples
import ./schedule
import ./day

// Three groups, which are few enough to try every schedule.
fn small_menus(seed: u32) -> List<Menu> {
  var given = samples.street()
  for edit kind in given.houses { kind.count = 30 }
  given.program.smallest_group = 30
  given.program.earliest_raise = day.Time { minute: 11 * 60 }
  given.program.step_minutes = 90
  menu.simulate_all(Fleet(given, seed), schedule.no_limit)
}

// Menus with made-up curves, which are often equal or differ by a single unit.
fn any_menus(edit rng: random.Rng) -> List<Menu> {
  program = samples.street().program
  (size, unit_watts) = [(3, 1), (1000, 4300), (60_000, 50_000), (70_000, 50_000)][rng.below(4)]
  List.filled_by(rng.between(1, 3), _ => {
    members = group.Group { kind: 0, first: 0, size, unit_watts, agreed_minutes: rng.below(3) * 70 }
    raises = List.filled_by(schedule.order_count(program) - 1, at => {
      schedule.possible_order(members, program, schedule.no_limit, at + 1).raise_at
    })

    spread = [1, 2, size / 3][rng.below(3)]
    hourly = List.filled_by(24 * (raises.size + 1), _ => u16(size * 2 / 3 - rng.below(spread)))
    var made = curves.Curves(members, raises)
    made.add_houses(plain.counts_of(made.choice_count, (choice, minute) => {
      curve = if choice > 0 and minute >= raises[choice - 1] { choice } else { 0 }
      hourly[24 * curve + minute / 60] / if minute < 14 * 60 { 2 } else { 1 }
    }))

    Menu { group: members, program, limit: schedule.no_limit, curves: made }
  })
}

// Menus whose choices share three curves. Their first part is the same, and may have the peak.
fn tied_menus(edit rng: random.Rng) -> List<Menu> {
  var menus = any_menus(edit rng)
  (parting, morning) = (21 * 60 + rng.below(170), rng.below(3))
  for edit offered in menus {
    (size, choice_count) = (min(offered.group.size, 60_000), offered.curves.choice_count)
    offered.group.size = size
    raises = List.filled_by(choice_count - 1, at => offered.order(at + 1).raise_at)
    shapes = List.filled_by(choice_count, _ => rng.below(3))
    late = List.filled_by(3 * 24, _ => u16(size - rng.below(3)))
    offered.curves = curves.Curves(offered.group, raises)
    offered.curves.add_houses(plain.counts_of(choice_count, (choice, minute) => {
      if minute >= parting {
        late[24 * shapes[choice] + minute / 20 % 24]
      } else {
        u16(if minute % 300 < 40 { size - morning } else { size / 2 })
      }
    }))
  }

  menus
}

// The lowest peak of any of the schedules, and the fewest house-minutes that give it.
fn best_of(menus: [Menu], schedules: [Choices]) -> (Int, Int)? {
  Set.of(schedules)
    .map(choices => {
      var minutes = 0
      for at, choice in choices {
        minutes += menus[at].group.size * menus[at].order(choice).minutes()
      }

      (load.peak(plain.total_of(menus, choices)), minutes)
    })
    .min()
}

fn expect_exact_settling(menus: [Menu], edit rng: random.Rng) {
  var draft = Draft(menus), screen = Screen()
  draft.shake(menus, 3, edit rng)
  var trail: plain.Trail = [draft.choices]
  plain.settle(menus, edit trail)
  expected = plain.end_of(trail)
  draft.settle(menus, edit screen)
  expect draft.choices == expected
  expect draft.total == plain.total_of(menus, expected)
}

test "on a small fleet, the search finds the best of all schedules" {
  menus = small_menus(each(1, 2, 3))
  count = menus[0].curves.choice_count
  var lowest = Int.max_value()
  for n in 0..count.pow(3) {
    choices: Choices = [n % count, n / count % count, n / count / count]
    lowest = min(lowest, load.peak(plain.total_of(menus, choices)))
  }

  expect lowest < load.peak(plain.total_of(menus, [0, 0, 0]))
  expect propose(menus).map(choices => load.peak(plain.total_of(menus, choices))).min() == lowest
}

test "a group is left alone if holding it wouldn't lower the peak" {
  var menus = small_menus(1)
  raises = List.filled_by(menus[0].curves.choice_count - 1, at => menus[0].order(at + 1).raise_at)
  var spiked = curves.Curves(group.Group { ..menus[0].group, size: 330 }, raises)
  spiked.add_part(menus[0].curves)
  spiked.add_houses(plain.counts_of(spiked.choice_count, (_, minute) => if minute == 3 * 60 {
    300
  } else {
    0
  }))

  menus[0].curves = spiked
  expect propose(menus).all(choices => choices == [0, 0, 0])
}

test "a draft settles just as it does when every choice is costed exactly" (seed: u32) {
  var rng = random.new(seed)
  menus = any_menus(edit rng)
  expect_exact_settling(menus, edit rng)
}

test "a draft settles just as it would with exact costs, however its choices tie" (seed: u32) {
  var rng = random.new(seed)
  menus = tied_menus(edit rng)
  expect_exact_settling(menus, edit rng)
}

test "a search proposes the best schedule that it has ever been at" (seed: u32) {
  var rng = random.new(seed)
  (menus, number, shakes) = (any_menus(edit rng), rng.below(searches), rng.below(3))
  expect best_of(menus, search(menus, number, shakes))
    == best_of(menus, plain.search(menus, number, shakes))
}
