// When the command warns, and that a warning changes nothing else.
import random
import server/scenarios { CommandResult }
import ../day { Time }
import ../main { column, run_replay, run_tool }
import ../samples { apartments, header_line, one_day, ranches, village }
import ../scenario { Scenario }

fn in_step_warning(name: Str) -> Text {
  "rebound: warning: the houses of type \"{name}\" are so alike that they will cycle in step, "
    + "as real ones don't. Check its variation_percent and thermostat_spread_f\n"
}

const luck_warning =
  "rebound: warning: this plan cuts the peak by less than 1%, which may be luck. "
    + "Use --draws to try it on other seeds\n"

// Two of these are in step, and the first has a line break in its name.
fn identical_houses() -> Scenario {
  var given = samples.street()
  given.houses[1].name = "new\ntwo-story"
  for edit kind in given.houses[1..] {
    kind.variation_percent = 0.0
    kind.thermostat_spread_f = 0.0
  }

  given
}

// The street, where each type has one house or two, and varies by nothing, by just enough or by a
// hair less. Also returns the names of the types that would cycle in step.
fn nearly_alike_street(edit rng: random.Rng) -> (Scenario, List<Text>) {
  var given = samples.street(), in_step = List<Text>()
  given.weather = [given.weather[1]]
  given.program.step_minutes = 240
  for edit kind in given.houses {
    (count, variation, spread) = (1 + rng.below(2), rng.below(3), rng.below(3))
    kind.count = count
    kind.agreed_minutes = 60
    kind.variation_percent = [0.0, 0.999, 1.0][variation]
    kind.thermostat_spread_f = [0.0, 0.499, 0.5][spread]
    if count == 2 and variation != 2 and spread != 2 { in_step.push(kind.name) }
  }

  (given, in_step)
}

// Twelve apartments that draw 100 W each, beside two identical houses whose units never stop.
fn steady_street(steady_watts: scenario.UnitWatts) -> Scenario {
  var given = one_day(
    [ranches(count: 2, agreed_minutes: 0), apartments(count: 12, agreed_minutes: 60)],
    smallest_group: 6,
    step_minutes: 60,
    earliest_raise: "13:00",
    latest_release: "19:00",
  )
  given.houses[0] = scenario.HouseType {
    ..given.houses[0],
    unit_watts: steady_watts,
    cooling_w: 0.0,
    variation_percent: 0.0,
    thermostat_spread_f: 0.0,
  }

  given.houses[1].unit_watts = 100
  given
}

test "houses that are nearly identical get a warning" with scenarios {
  set_time_limit(120s)
  var given = village()
  given.houses[0].agreed_minutes = 0
  for kind, (variation, spread) in [(1.0, 0.0), (0.0, 0.5), (0.9, 0.4)] {
    given.houses[kind].variation_percent = variation
    given.houses[kind].thermostat_spread_f = spread
  }

  stdout = """
    raise,release,first,last,type
    12:00,13:30,1,20,apartment
    13:30,16:30,1,20,"two-story, ""new""\"
    16:00,17:30,21,23,apartment
    15:30,18:30,21,40,"two-story, ""new""\"

    """
  expect run_tool("--orders", given)
    == CommandResult { exit_code: 0, stdout, stderr: in_step_warning("apartment") }
}

test "every form of output has a warning for just the first type that would cycle in step" (
  seed: u32,
) with scenarios {
  var rng = random.new(seed)
  (given, in_step) = nearly_alike_street(edit rng)
  stderr = in_step.first().map(name => in_step_warning(name)) else ""
  options = ["", "--replay orders.csv"][rng.below(2)]
  form = ["", "--csv", "--orders", "--draws 1"][rng.below(4)]
  result = run_tool("{options} {form}", given)
  expect result.exit_code == 0 and result.stderr == stderr
  expect result.stdout != "" and not result.stdout.contains("warning")
}

test "a plan that asks houses for almost no cut gets a warning" with scenarios {
  set_time_limit(120s)
  var given = village()
  for edit kind in given.houses { kind.count *= 20 }
  given.program.latest_release = Time { minute: 12 * 60 }
  given.program.smallest_group = 200
  stdout = """
    raise,release,first,last,type
    11:00,11:30,1001,1200,1970s ranch
    11:00,11:30,1,200,"two-story, ""new""\"
    11:00,11:30,401,600,"two-story, ""new""\"
    11:00,11:30,201,400,apartment
    11:00,12:00,401,460,apartment

    """
  expect run_tool("--orders", given) == CommandResult { exit_code: 0, stdout, stderr: luck_warning }
}

test "a plan may be luck just when it asks houses for less than 1%, and a replay never is"
    with scenarios {
  set_time_limit(120s)
  (seed, steady_watts, usual_peak, cut, second_warning) = each(
    (5, 4399, 9998, 100, ""),
    (5, 4400, 10_000, 100, ""),
    (5, 4401, 10_002, 100, luck_warning),
    (1, 4401, 9902, 0, ""),
  )
  (given, first_warning) = (steady_street(steady_watts), in_step_warning("1970s ranch"))
  var orders = ""
  for form in ["", "--csv", "--orders", "--draws 1"] {
    planned = run_tool("--seed {seed} {form}", given)
    expect planned.exit_code == 0 and not planned.stdout.contains("warning")
    expect planned.stderr == first_warning + second_warning
    if form == "--orders" { orders = planned.stdout }
  }

  replayed = run_replay("--seed {seed} --csv", given, orders)
  expect replayed.stderr == first_warning
  expect column(replayed.stdout, 1).max() == usual_peak
  expect column(replayed.stdout, 2).max() == usual_peak - cut
}

test "a warning is one line, whatever the type's name" with scenarios {
  expect run_replay("--orders", identical_houses(), header_line) == CommandResult {
    exit_code: 0,
    stdout: header_line,
    stderr: in_step_warning(`new\x0atwo-story`),
  }
}

test "a refused run has no warning" with scenarios {
  (options, exit_code) =
    each(("--replay in.json", 1), ("--replay missing.csv", 2), ("--seed 1 --seed 1", 2))
  result = run_tool(options, identical_houses())
  expect result.exit_code == u8(exit_code) and not result.stderr.contains("warning")
}
