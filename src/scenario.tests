const austin: [u8] = embed "../examples/austin.json"

// Returns why the example is refused once `from` has been changed to `to`.
pub fn refusal(from: Str, to: Str) -> Text {
  _ = parse(austin.replace(from, to)) catch e { return "{e}" }
  "accepted"
}

test "the example is read, with its defaults" {
  scenario = parse(austin)
  expect scenario.house_count() == 10_000
  expect scenario.weather[1].outdoor_f[16] == 108.0
  expect scenario.houses[2].rest_minutes == 5
  expect scenario.program.latest_release.minute == 21 * 60
}

test refusal {
  `"count": 2000`, `"count": 0` => `"houses[2].count": must be 1 to 10000000`
  "4300", "4300.5"              => `"houses[0].unit_watts": must be a whole number`
  "108", "1e9"                  => `"weather[1].outdoor_f[16]": must be -60 to 160`
  "108, ", ""                   => `"weather[1].outdoor_f": has the wrong number of items`
  `"agreed_minutes": 90, `, ""  => `"houses[2].agreed_minutes": is needed`
  `"smallest_group"`, `"step_minute": 1, "smallest_group"` => `"program": line 41: step_minute isn't allowed here. Did you mean step_minutes?`
  "280", "2"                    => `"houses[2]": air_wh_per_f is too small to simulate a minute at a time`
  "1500", "2"                   => `"houses[2]": wall_wh_per_f is too small to simulate a minute at a time`
  "11:00", "1pm"                => `"program.earliest_raise": must be a time from 00:00 to 23:59`
  "11:00", "21:00"              => `"program": earliest_raise must be before latest_release`
  "21:00", "23:01"              => `"program": latest_release must be 23:00 or earlier, to leave an hour of the day for the rebound`
  "21:00", "23:00"              => "accepted"
}

test "a scenario is refused if its load curves wouldn't fit in memory" {
  expect refusal(`"smallest_group": 250`, `"smallest_group": 13`) == "accepted"
  expect refusal(`"smallest_group": 250`, `"smallest_group": 12`).contains("over 100,000 pairs")
}
