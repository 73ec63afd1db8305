// What the command prints for a file of orders.
import json
import server/scenarios { CommandResult, run_command, write_file }
import ../main { expect_output, run_replay, with_tool }
import ../samples { hamlet, header_line, untidy_orders, village, village_orders }
import ../scenario { HouseType }

test "a plan's orders are replayed on heat that comes two hours late" with scenarios {
  var late = village()
  forecast = village().weather[1].outdoor_f
  for hour in 0..24 { late.weather[1].outdoor_f[hour] = forecast[max(hour - 2, 0)] }
  part = """
    Peak load of 133 houses over the whole day
    No control     382,600 W  at 16:23
    This schedule  381,400 W  at 19:05  -0.3%
    Houses asked: 133. Left alone: 0. Expected to opt out: 22. Longest control: 180 min.

    Expected load, at the highest minute of each half hour
    (# this schedule, | no control)
    00:00  177,200 W  ##########################
    """
  expect_output(run_replay("", late, village_orders), 0x24591746, part)
}

test "a file that's written by hand may be worse than no control, on every draw" with scenarios {
  lines = [
    "\u{feff}raise,release,first,last,type",
    "19:30,21:00,23,23,APARTMENT",
    "14:07,16:07,4,70,1970s  Ranch",
    "",
    `11:00,11:01,1,1,"1970s ranch"`,
    `13:08,16:08,2,39,"two-story, ""new"""`,
    "14:41,16:06,1,21,apartment",
  ]
  part = """
    Peak load of 133 houses over the whole day
    No control     399,900 W  at 16:03
    This schedule  492,600 W  at 16:21  +23.2%
    Houses asked: 128. Left alone: 5. Expected to opt out: 21. Longest control: 180 min.

    Draws
    seed  no control  this schedule  change  opt-outs
       7   399,900 W      492,600 W  +23.2%        21
       8   395,500 W      484,800 W  +22.6%        25
    mean   397,700 W      488,700 W  +22.9%        23
    Highest peak: 492,600 W, with seed 7.
    """
  expect_output(run_replay("--seed 7 --draws 2", village(), lines.join("\r\n")), 0x5dfc5c13, part)
}

test "a file with no rows changes nothing, even with the last seed" with scenarios {
  part = """
    Peak load of 133 houses over the whole day
    No control     405,000 W  at 14:42
    This schedule  405,000 W  at 14:42
    Houses asked: 0. Left alone: 133. Expected to opt out: 0. Longest control: 0 min.

    Draws
          seed  no control  this schedule  change  opt-outs
    4294967295   405,000 W      405,000 W                 0
          mean   405,000 W      405,000 W                 0
    """
  expect_output(run_replay("--seed 4294967295 --draws 1", village(), header_line), 0xd188690f, part)
}

test "a replay follows each type's own rest, deadband and opt-outs, on a third day" with scenarios {
  var given = hamlet()
  given.weather.push(given.weather[1])
  for edit degrees in given.weather[2].outdoor_f { degrees += 1.0 }
  given.program.max_indoor_f = 78.0
  given.houses = [
    HouseType { ..given.houses[0], opt_out_percent: 0.0, rest_minutes: 30 },
    HouseType { ..given.houses[1], opt_out_percent: 100.0, rest_minutes: 0, deadband_f: 0.0 },
    HouseType { ..given.houses[2], deadband_f: 4.0, variation_percent: 50.0 },
  ]

  rows = """
    14:00,16:00,1,30,1970s ranch
    14:10,17:10,1,20,new two-story
    15:00,16:30,2,11,apartment

    """
  part = """
    Peak load of 61 houses over the whole day
    No control     194,800 W  at 14:59
    This schedule  206,600 W  at 16:30  +6.1%
    Houses asked: 60. Left alone: 1. Expected to opt out: 20. Longest control: 120 min.
    """
  expect_output(run_replay("", given, header_line + rows), 0x29b25805, part)
}

test "a replay's CSV has the usual and the planned load" with scenarios {
  rows = """
    15:00,16:30,3,3,apartment
    15:00,16:30,1,2,apartment
    15:00,16:30,4,23,apartment
    12:13,14:00,64,66,1970s ranch

    """
  part = "time,usual_watts,planned_watts\n00:00,124200,124200\n"
  expect_output(run_replay("--csv --seed 2", village(), header_line + rows), 0x96d77c0a, part)
}

test "--orders prints a file's own rows by release, with the scenario's names" with scenarios {
  stdout = """
    raise,release,first,last,type
    14:05,15:55,36,70,1970s ranch
    15:07,16:37,1,23,apartment
    14:10,16:37,11,40,"two-story, ""new""\"
    14:37,16:37,18,18,1970s ranch
    14:37,16:37,19,30,1970s ranch
    15:20,17:20,1,17,1970s ranch

    """
  expect run_replay("--orders", village(), untidy_orders) == CommandResult { exit_code: 0, stdout }
}

test "a file that --orders printed is printed again as it is" with scenarios {
  stdout = each(header_line, village_orders)
  expect run_replay("--orders", village(), stdout) == CommandResult { exit_code: 0, stdout }
}

test "a file of orders is refused whole, with its first fault" with scenarios {
  (rows, message) = each(
    (
      "18:00,18:30,20,40,1970s ranch\n12:00,12:30,1,20,apartment\n\n"
        + "12:00,12:30,1,20,1970s ranch\n12:00,12:30,1,5,bungalow\n",
      "line 5 of the orders: house 20 is already in an earlier row",
    ),
    (
      "14:00,16:00,1,70,1970s ranch\n14:00,15:31,1,23,apartment\n",
      "line 3 of the orders: the hold is longer than the 90 min that this type agreed to",
    ),
  )
  expect run_replay(each("", "--orders"), village(), header_line + rows)
    == CommandResult { exit_code: 1, stderr: "rebound: {message}\n" }
}

test "a scenario that's too large to plan is refused in a replay too" with scenarios {
  input = samples.street_json().replace(`"count": 4`, `"count": 40000`)
  with_tool(() => {
    write_file("orders.csv", header_line)
    result = run_command("--replay orders.csv {each("", "--orders")}", input: input)
    expect result.exit_code == 1 and result.stdout == ""
    expect result.stderr.contains("over 100,000 pairs")
  })
}

test "a replay is refused at one group past the 100,000 pairs" with scenarios {
  var given = hamlet()
  given.houses.truncate(1)
  given.houses[0].count = 826
  given.program.step_minutes = 5
  given.program.smallest_group = 1
  expect run_replay("--orders", given, header_line).exit_code == 0
  with_tool(() => {
    write_file("orders.csv", header_line)
    input = json.encode(given).replace(`"count":826`, `"count":827`)
    result = run_command("--replay orders.csv --orders", input: input)
    expect result.exit_code == 1 and result.stdout == ""
    expect result.stderr.contains("over 100,000 pairs")
  })
}
