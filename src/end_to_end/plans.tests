// What the command prints for a plan.
import server/scenarios { CommandResult, run_command }
import ../day { Time }
import ../fleet { Fleet }
import ../group
import ../main { column, expect_output, run_tool, with_tool }
import ../plain
import ../samples {
  apartments, hamlet, minute_of, one_day, ranches, two_stories, village, village_orders,
}
import ../scenario { Scenario }
import ../schedule { Order }

// Reads a report's schedule as a household would, and returns an order for each house.
fn printed_orders(report: Str, given: Scenario) -> List<Order> {
  rows =
    report.lines().filter(line => line.words().get(1) is some(word) and Time.read(word) is not none)
  limit = rows.filter_map(row => row.words().get(2)?.to_int()).max() else 0
  group.divide(given.houses, 1).map(home => {
    mine = rows.filter(row => {
      (first, last) = (row.words().get(3) else "").cut('-')
      row.ends_with("  {given.houses[home.kind].name}")
        and (first.to_int() else 0) <= home.first + 1 <= (last?.to_int() else 0)
    })

    row = mine.first() else return schedule.leave_alone(home)
    [raise, release, minutes, ..] = row.words().list() else panic("a row has these columns")
    order = schedule.hold_until(home, given.program, minute_of(release), limit)
    expect mine.size == 1 and order.raise_at == minute_of(raise)
    expect minutes.to_int() == order.minutes()
    order
  })
}

test "houses that follow the printed schedule draw the printed load" with scenarios {
  set_time_limit(120s)
  text = samples.street_json()
    .replace(`"count": 4`, `"count": 24`)
    .replace(`"count": 2,`, `"count": 11,`)
    .replace(`"smallest_group": 2`, `"smallest_group": 10`)
  given = scenario.parse(text)
  houses = Fleet(given, 3)
  with_tool(() => {
    report = run_command("--seed 3", input: text).stdout
    csv = run_command("--csv --seed 3", input: text).stdout
    orders = printed_orders(report, given)
    outcome = plain.run(houses, orders)
    asked = orders.count(order => order.minutes() > 0)
    expect 0 < asked and column(csv, 3) == outcome.load
    expect report.contains("Houses asked: {asked}. Left alone: {59 - asked}. ")
    expect report.contains(
      "opt out: {outcome.opt_outs}. Longest control: {outcome.longest_control} min."
    )

    release = minute_of(report.lines()[2].words().get(3) else "")
    alone = orders.map(order => schedule.leave_alone(order.group))
    together = orders.map(order => schedule.hold_until(order.group, given.program, release))
    expect column(csv, 1) == plain.run(houses, alone).load
    expect column(csv, 2) == plain.run(houses, together).load
  })
}

test "the report's peak is the highest minute of the curve" with scenarios {
  with_tool(() => {
    curve = run_command("--csv --seed 7 in.json").stdout
    watts =
      curve.lines()[1..].map(row => row.split(',').last()?.to_int() else panic("it's a number"))
    report = run_command("--seed 7 in.json").stdout
    expect report.lines()[3].words().get(2) == (watts.max() else 0).with_commas()
    expect run_command("--csv in.json").stdout != curve
  })
}

test "a type that agreed to less than the limit keeps its own figure" with scenarios {
  set_time_limit(120s)
  given = one_day(
    [
      ranches(count: 60, agreed_minutes: 45),
      two_stories(count: 120, agreed_minutes: 500),
      apartments(count: 40, agreed_minutes: 150),
    ],
    smallest_group: 20,
    step_minutes: 60,
  )
  part = """
    Holds tried
    longest hold  lowest peak
          60 min    553,100 W
         120 min    521,300 W
         180 min    505,300 W
         240 min    497,300 W
         300 min    480,900 W
         360 min    480,100 W
         420 min    487,200 W
         480 min    505,600 W
         500 min    519,900 W

    Schedule, in groups of up to 20
    raise  release  minutes   houses  type
    12:15  13:00         45    21-40  1970s ranch
    12:15  13:00         45    41-60  1970s ranch
    13:15  14:00         45     1-20  1970s ranch
    11:30  14:00        150     1-20  apartment
    15:30  18:00        150    21-40  apartment
    13:00  19:00        360     1-20  new two-story
    13:00  19:00        360   81-100  new two-story
    14:00  20:00        360    61-80  new two-story
    14:00  20:00        360  101-120  new two-story
    15:00  21:00        360    21-40  new two-story
    15:00  21:00        360    41-60  new two-story
    Houses asked: 220. Left alone: 0. Expected to opt out: 57. Longest control: 360 min.
    """
  expect_output(run_tool("", given), 0x2d38b447, part)
}

test "the last limit is the window, if everyone agreed to more" with scenarios {
  given = one_day(
    [ranches(count: 90, agreed_minutes: 1440)],
    smallest_group: 30,
    step_minutes: 40,
    earliest_raise: "12:00",
    latest_release: "17:20",
  )
  part = """
    Holds tried
    longest hold  lowest peak
          60 min    326,800 W
         120 min    326,800 W
         180 min    313,900 W
         240 min    313,900 W
         300 min    322,500 W
         320 min    322,500 W
    """
  expect_output(run_tool("", given), 0x556b43e4, part)
}

test "the last limit needn't be a whole hour" with scenarios {
  given = one_day(
    [ranches(count: 80, agreed_minutes: 150)],
    smallest_group: 20,
    step_minutes: 30,
    earliest_raise: "13:30",
    latest_release: "19:00",
  )
  part = """
    Holds tried
    longest hold  lowest peak
          60 min    275,200 W
         120 min    275,200 W
         150 min    275,200 W
    """
  expect_output(run_tool("", given), 0x5ed4faaf, part)
}

test "an agreement of one hour is the only limit" with scenarios {
  given = one_day(
    [ranches(count: 80, agreed_minutes: 60), apartments(count: 40, agreed_minutes: 30)],
    smallest_group: 20,
    step_minutes: 60,
  )
  part = """
    Holds tried
    longest hold  lowest peak
          60 min    323,200 W
    """
  expect_output(run_tool("", given), 0xf5a2488a, part)
}

test "an agreement of no minutes is the only limit" with scenarios {
  given = one_day([apartments(count: 20, agreed_minutes: 0)], smallest_group: 10, step_minutes: 60)
  part = """
    Holds tried
    longest hold  lowest peak
           0 min     34,200 W
    """
  expect_output(run_tool("", given), 0x72525635, part)
}

test "of limits with the same peak, the one that asks for fewer minutes wins" with scenarios {
  given = one_day(
    [two_stories(count: 120, agreed_minutes: 180)],
    smallest_group: 10,
    step_minutes: 30,
    earliest_raise: "13:30",
    latest_release: "19:00",
  )
  part = """
    Holds tried
    longest hold  lowest peak
          60 min    308,100 W
         120 min    308,100 W
         180 min    308,100 W

    Schedule, in groups of up to 10
    raise  release  minutes  houses  type
    13:30  15:00         90   31-40  new two-story
    15:00  17:00        120   21-30  new two-story
    15:30  17:30        120   41-50  new two-story
    Houses asked: 30. Left alone: 90. Expected to opt out: 2. Longest control: 120 min.
    """
  expect_output(run_tool("", given), 0xd228617f, part)
}

test "nobody is controlled if no hold lowers the peak" with scenarios {
  var given = hamlet()
  given.houses = [two_stories(count: 60, agreed_minutes: 200)]
  given.program.latest_release = Time { minute: minute_of("15:10") }
  given.program.smallest_group = 100
  given.program.step_minutes = 45
  part = """
    Peak load of 60 houses over the whole day
    No control             183,300 W  at 14:39
    All released at 15:10  230,100 W  at 15:44  +25.5%
    This schedule          183,300 W  at 14:39

    Tried
    group size  groups  schedules  lowest peak
           100       1         28    183,300 W

    Holds tried
    longest hold  lowest peak
          60 min    183,300 W
         120 min    183,300 W
         180 min    183,300 W
         200 min    183,300 W

    Schedule
    Control no houses, as nothing that was tried lowers the peak.
    """
  expect_output(run_tool("--seed 29", given), 0xdd7bac7e, part)
}

test "a day that's too cold for any unit to run has a peak of 0 W" with scenarios {
  var given =
    one_day([apartments(count: 1, agreed_minutes: 90)], smallest_group: 10, step_minutes: 120)
  given.weather = [scenario.WeatherDay { outdoor_f: [40.0; 24], sun_w_per_m2: [0.0; 24] }]
  part = """
    Peak load of 1 house over the whole day
    No control             0 W  at 00:00
    All released at 13:00  0 W  at 00:00
    This schedule          0 W  at 00:00
    That peak comes before earliest_raise, so no schedule could be lower.
    """
  expect_output(run_tool("", given), 0xdaf6cf40, part)
}

test "the CSV shows the winning plan" with scenarios {
  set_time_limit(120s)
  given =
    one_day([two_stories(count: 90, agreed_minutes: 600)], smallest_group: 30, step_minutes: 60)
  part = "\n16:00,230100,218400,187200\n"
  expect_output(run_tool("--csv --seed 2", given), 0xcdc2daf8, part)
}

test "--orders prints only the plan's schedule" with scenarios {
  expect run_tool("--orders", village()) == CommandResult { exit_code: 0, stdout: village_orders }
}

test "a plan is made for the first seed, and run on the others" with scenarios {
  part = """
    Draws
    seed  no control  this schedule  change  opt-outs
    1000   391,500 W      335,900 W  -14.2%        23
    1001   401,200 W      344,400 W  -14.2%        24
    1002   397,200 W      351,900 W  -11.4%        24
    1003   394,100 W      352,700 W  -10.5%        24
    mean   396,000 W      346,225 W  -12.6%        24
    Highest peak: 352,700 W, with seed 1003.
    """
  expect_output(run_tool("--seed 1000 --draws 4", village()), 0x8320e664, part)
}
