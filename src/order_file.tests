import random
import ./group
import ./samples { header_line }

test "a schedule that holds nobody is just the header" {
  given = samples.street()
  orders = group.divide(given.houses, 2).map(members => schedule.leave_alone(members))
  expect text(given, orders) == header_line
}

test "a name is written as the scenario has it, and quoted only where CSV needs it" {
  (name, cell) = each(
    (" Big\tRanch ", " Big\tRanch "),
    ("=1+1", "=1+1"),
    ("a,b", `"a,b"`),
    (`a"b`, `"a""b"`),
    ("a\r\nb", "\"a\r\nb\""),
  )
  var given = samples.street()
  given.houses[0].name = name
  order = schedule.hold_until(group.divide(given.houses, 2)[1], given.program, 18 * 60)
  expect text(given, [order]) == "{header_line}16:00,18:00,3,4,{cell}\n"
}

// The rows that a file is understood to have, as they'd be written.
pub fn understood(file: [u8], given: Scenario, shift: Shift = 0) -> Text {
  text(given, parse(file, given, shift)).trim_prefix(header_line)
}

test "any name reads back as it's written" (name: names.TypeName) {
  var given = samples.street()
  given.houses[0].name = each("", "\u{feff}", "\r", "\n\n", "\r\n \n", `",`) + name
  order = schedule.hold_until(group.divide(given.houses, 2)[1], given.program, 18 * 60)
  expect schedule.as_listed(parse(text(given, [order]), given)) == [order]
}

test "a row may use all of the window, its type's houses and its agreement" {
  rows = "13:00,15:00,1,4,1970s ranch\n20:59,21:00,2,2,apartment\n"
  expect understood(header_line + rows, samples.street()) == rows
}

test "a byte-order mark, CR LF and blank lines are accepted" {
  (mark, blank) = (each("", "\u{feff}"), each("", "\n", " \t\n\n"))
  row = "13:00,14:00,1,2,apartment\n"
  file = "{mark}{blank}{header_line}{blank}{row}{blank}".replace("\n", each("\n", "\r\n"))
  expect understood(file, samples.street()) == row
}

test "a wrong or missing header is refused" {
  (file, line) = each(
    ("", 1),
    ("\n\n", 1),
    ("13:00,14:00,1,2,apartment\n", 1),
    ("release,raise,first,last,type\n", 1),
    ("raise,release,first,last,type,note\n", 1),
    ("\nraise,release,first,last\n", 2),
  )
  expect parse(file, samples.street()) fails Refusal { line, problem: :bad_header }
}

test "the first row at fault is refused, with its line and what's wrong" {
  given = samples.street()
  outside = Problem.outside_window(given.program.earliest_raise, given.program.latest_release, 0)
  cases: List<(Text, Problem)> = [
    ("13:00,14:00,1,2", :wrong_cell_count),
    ("13:00,14:00,1,2,apartment,", :wrong_cell_count),
    (`""`, :wrong_cell_count),
    (",,,,", :bad_time),
    (header_line.trim(), :bad_time),
    ("13:00,24:00,1,2,apartment", :bad_time),
    ("13:00,14:00,-1,2,apartment", :bad_number),
    ("13:00,14:00,1, 2,apartment", :bad_number),
    ("13:00,14:00,1,99999999999999999999,apartment", :bad_number),
    (`13:00,14:00,1,2,"apartment`, :not_csv(:unclosed_quote)),
    (`13:00,14:00,1,2,apart"ment`, :not_csv(:bare_quote)),
    ("13:00,14:00,1,2,\"apart\nmen\"t", :not_csv(:text_after_quote)),
    ("13:00,14:00,1,2,bungalow", :unknown_type("bungalow")),
    ("13:00,14:00,2,1,apartment", :first_above_last),
    ("13:00,14:00,0,2,apartment", :no_such_house(2)),
    ("13:00,14:00,1,3,apartment", :no_such_house(2)),
    ("13:00,14:00,1,9223372036854775807,apartment", :no_such_house(2)),
    ("14:00,14:00,1,2,apartment", :release_not_after_raise),
    ("14:00,13:59,1,2,apartment", :release_not_after_raise),
    ("12:59,14:00,1,2,apartment", outside),
    ("20:00,21:01,1,2,apartment", outside),
    ("13:00,14:31,1,2,apartment", :too_long(90)),
    ("19:00,20:00,1,2,1970S RANCH", :house_taken(2)),
  ]

  for (row, problem) in cases {
    file = "\n{header_line}13:00,14:00,2,3,1970s ranch\r\n\r\n{row}\nalso wrong\n"
    expect parse(file, given) fails Refusal { line: 5, problem }
  }
}

test "a line break inside a name counts as a line" {
  var given = samples.street()
  given.houses[0].name = "old\nranch"
  row = "13:00,14:00,1,1,\"old\nranch\"\n"
  expect parse(header_line + row + row, given) fails Refusal { line: 4, problem: :house_taken(1) }
}

test "a row that isn't UTF-8 is malformed, and doesn't hide an earlier fault" {
  given = samples.street()
  row = concat(["13:00,14:00,1,1,caf", [0xe9]])
  expect parse(concat([header_line, row]), given) fails Refusal {
    line: 2,
    problem: :not_csv(:invalid_utf8),
  }

  expect parse(concat([header_line, "x\n", row]), given) fails Refusal {
    line: 2,
    problem: :wrong_cell_count,
  }
}

test "any bytes are read, or refused at one of their lines" (damage: [u8], at: u8) {
  whole = "{header_line}13:00,14:00,1,2,\"apartment\"\n".into_bytes()
  cut = Int(at) % whole.size
  file = concat([whole[..cut], damage, whole[cut..]])
  _ = parse(file, samples.street()) catch e { expect 1 <= e.line <= file.lines().size }
}

fn expect_outside(file: [u8], given: Scenario, shift: Shift, line: Int) {
  problem =
    Problem.outside_window(given.program.earliest_raise, given.program.latest_release, shift)
  expect parse(file, given, shift) fails Refusal { line, problem }
}

test "a shift may take a row to either end of the window, but not a minute past it" {
  given = samples.street()
  file = "{header_line}19:00,20:15,1,2,apartment\n13:30,15:30,1,4,1970s ranch\n"
  expect understood(file, given, 45) == "14:15,16:15,1,4,1970s ranch\n19:45,21:00,1,2,apartment\n"
  expect understood(file, given, -30) == "13:00,15:00,1,4,1970s ranch\n18:30,19:45,1,2,apartment\n"
  expect_outside(file, given, 46, line: 2)
  expect_outside(file, given, -31, line: 3)
}

test "a shift may bring a row into the window" {
  (row, shift, moved) =
    each(("10:00,11:00", 180, "13:00,14:00"), ("23:00,23:59", -179, "20:01,21:00"))
  expect understood("{header_line}{row},1,2,apartment", samples.street(), shift)
    == "{moved},1,2,apartment\n"
}

test "a shift doesn't wrap around midnight" {
  var given = samples.street()
  given.program.earliest_raise = Time { minute: 0 }
  given.program.latest_release = Time { minute: 23 * 60 }
  (row, shift) = each(("22:00,23:00", 180), ("22:00,23:00", 60), ("00:00,00:30", each(-1, -180)))
  expect_outside("{header_line}{row},1,2,apartment", given, shift, line: 2)
}

test "a shift gives just what retyping every time would" (seed: u32, shift: Shift) {
  given = samples.street()
  var rng = random.new(seed), saved = "{header_line}", retyped = "{header_line}"
  for _ in 0..rng.below(5) {
    raise_at = 12 * 60 + rng.below(7 * 60)
    times = [raise_at, raise_at + rng.below(100)]
    (house, kind) = (1 + rng.below(4), given.houses[rng.below(3)])
    for minute in times {
      saved.add("{Time { minute }},")
      retyped.add("{Time { minute: minute + shift }},")
    }

    saved.add("{house},{house},{kind.name}\n")
    retyped.add("{house},{house},{kind.name}\n")
  }

  expected = parse(retyped, given) catch e {
    if e.problem is :outside_window(_, _, _) {
      expect_outside(saved, given, shift, e.line)
    } else {
      expect parse(saved, given, shift) fails Refusal { line: e.line, problem: e.problem }
    }

    return
  }

  expect parse(saved, given, shift) == expected
}
