import ./samples

test "a group is raised for its agreed minutes, or else from when the window opens" {
  members = Group { kind: 0, first: 0, size: 4, unit_watts: 4300, agreed_minutes: 120 }
  program = samples.street().program
  expect hold_until(members, program, 18 * 60).raise_at == 16 * 60
  expect hold_until(members, program, 14 * 60).raise_at == 13 * 60
  expect hold_until(Group { ..members, agreed_minutes: 0 }, program, 14 * 60).minutes() == 0
}

test "a limit shortens a hold, but never makes one longer than the group agreed to" {
  members = Group { kind: 0, first: 0, size: 4, unit_watts: 4300, agreed_minutes: 150 }
  (limit, minutes) = each((0, 0), (60, 60), (150, 150), (180, 150))
  order = hold_until(members, samples.street().program, 18 * 60, limit)
  expect (order.group, order.release_at, order.minutes()) == (members, 18 * 60, minutes)
}

fn release_times(program: Program) -> List<Minute> {
  members = Group { kind: 0, first: 0, size: 4, unit_watts: 4300, agreed_minutes: 120 }
  List.filled_by(
    order_count(program) - 1,
    at => possible_order(members, program, no_limit, at + 1).release_at,
  )
}

test "release times are counted back from the latest" {
  program = samples.street().program
  expect release_times(Program { ..program, step_minutes: 200 }) == [860, 1060, 1260]
  expect release_times(Program { ..program, step_minutes: 240 }) == [1020, 1260]
  expect release_times(Program { ..program, step_minutes: 1440 }) == [1260]
}

test "the limits are the whole hours below the longest hold, and then that hold" {
  var given = samples.street()
  given.program.latest_release.minute = given.program.earliest_raise.minute + 230
  cases: List<(Int, List<Limit>)> = [
    (0, [0]),
    (45, [45]),
    (60, [60]),
    (61, [60, 61]),
    (150, [60, 120, 150]),
    (180, [60, 120, 180]),
    (1440, [60, 120, 180, 230]),
  ]

  (longest, expected) = cases[each(0..7)]
  for edit kind in given.houses { kind.agreed_minutes = longest / 2 }
  given.houses[each(0..3)].agreed_minutes = longest
  expect limits(given) == expected
}
