// What the command prints for orders that are moved by --shift.
import json
import server/scenarios { CommandResult, run_command, write_file }
import ../main { column, expect_output, run_replay, with_tool }
import ../samples { hamlet, header_line, untidy_orders, village, village_orders }

test "a plan's orders are moved later, for heat that comes an hour late" with scenarios {
  var late = village()
  late.weather[1].outdoor_f = [
    87, 86, 84, 83, 82, 81, 80, 80, 81, 84, 88, 92,
    96, 99, 102, 105, 107, 108, 106, 103, 99, 95, 92, 90,
  ]
  part = """
    Peak load of 133 houses over the whole day
    No control     384,400 W  at 17:21
    This schedule  356,800 W  at 19:01  -7.2%
    Houses asked: 133. Left alone: 0. Expected to opt out: 22. Longest control: 180 min.
    Orders moved 45 min later.

    Expected load, at the highest minute of each half hour
    """
  expect_output(run_replay("--shift 45", late, village_orders), 0x7a934c88, part)
}

test "orders that are moved earlier are run on every draw" with scenarios {
  part = """
    Peak load of 133 houses over the whole day
    No control     399,900 W  at 16:03
    This schedule  453,500 W  at 16:26  +13.4%
    Houses asked: 118. Left alone: 15. Expected to opt out: 19. Longest control: 147 min.
    Orders moved 30 min earlier.

    Draws
    seed  no control  this schedule  change  opt-outs
       7   399,900 W      453,500 W  +13.4%        19
       8   395,500 W      449,200 W  +13.6%        24
    mean   397,700 W      451,350 W  +13.5%        22
    """
  expect_output(
    run_replay("--shift -30 --seed 7 --draws 2", village(), untidy_orders),
    0x3e724e97,
    part,
  )
}

test "a shift may be less than a step, and the CSV keeps its columns" with scenarios {
  part = "time,usual_watts,planned_watts\n00:00,125100,125100\n"
  expect_output(run_replay("--shift 1 --csv", village(), untidy_orders), 0xd15e9fd2, part)
}

test "a shift of 0 isn't reported" with scenarios {
  part = """
    Peak load of 133 houses over the whole day
    No control     401,600 W  at 14:56
    This schedule  460,500 W  at 16:56  +14.7%
    Houses asked: 118. Left alone: 15. Expected to opt out: 18. Longest control: 147 min.

    Expected load, at the highest minute of each half hour
    """
  expect_output(run_replay("--shift 0", village(), untidy_orders), 0x31c4e2d2, part)
}

test "a shift of 0 gives the same output as no shift" with scenarios {
  orders = each(untidy_orders, "{header_line}10:59,12:00,1,2,apartment\n")
  options = each("", "--csv", "--orders", "--draws 1")
  expect run_replay("--shift 0 {options}", village(), orders)
    == run_replay(options, village(), orders)
}

test "a shift changes the schedule's load, but not the load with no control" with scenarios {
  unmoved = run_replay("--csv", village(), untidy_orders).stdout
  for shift in [-180, 7, 180] {
    moved = run_replay("--csv --shift {shift}", village(), untidy_orders).stdout
    expect column(moved, 1) == column(unmoved, 1) and column(moved, 2) != column(unmoved, 2)
  }
}

test "--orders prints the moved rows, and leaves the file as it is" with scenarios {
  stdout = """
    raise,release,first,last,type
    11:05,12:55,36,70,1970s ranch
    12:07,13:37,1,23,apartment
    11:10,13:37,11,40,"two-story, ""new""\"
    11:37,13:37,18,18,1970s ranch
    11:37,13:37,19,30,1970s ranch
    12:20,14:20,1,17,1970s ranch

    """
  with_tool(() => {
    write_file("orders.csv", untidy_orders)
    expect run_command("--replay orders.csv --shift -180 --orders", input: json.encode(village()))
      == CommandResult { exit_code: 0, stdout }
    expect scenarios.read_file("orders.csv") == untidy_orders
  })
}

test "orders that a shift takes out of the window are neither run nor printed" with scenarios {
  (shift, line, moved) = each((61, 9, "61 min later"), (-91, 2, "91 min earlier"))
  stderr = "rebound: line {line} of the orders: "
    + "the hold leaves the window, 11:00 to 21:00, when it's moved {moved}\n"
  for options in ["", "--csv", "--orders", "--draws 2"] {
    expect run_replay("--shift {shift} {options}", village(), village_orders)
      == CommandResult { exit_code: 1, stderr }
  }
}

test "a shift may move rows to both ends of the window, and keeps its warning" with scenarios {
  var given = hamlet()
  given.houses[1].variation_percent = 0.0
  given.houses[1].thermostat_spread_f = 0.0
  orders = "{header_line}18:00,20:00,1,30,1970s ranch\n10:00,11:30,1,11,apartment\n"
  result = run_replay("--shift 60 --orders --orders", given, orders)
  expect result.exit_code == 0 and result.stderr.contains("new two-story")
  expect result.stdout == "{header_line}11:00,12:30,1,11,apartment\n19:00,21:00,1,30,1970s ranch\n"
}

test "a shift that brings one row into the window is refused for another's leaving" with scenarios {
  orders = "{header_line}10:00,11:30,1,11,apartment\n18:00,20:00,1,30,1970s ranch\n"
  result = run_replay("--shift 61 --orders", hamlet(), orders)
  expect result.exit_code == 1 and result.stdout == "" and result.stderr.contains("line 3 ")
}
