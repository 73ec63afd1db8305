// These tests run the real main on a simulated machine.
import server/scenarios { CommandResult, run_command, start_command }
import ./day { Time }
import ./group
import ./plain
import ./samples
import ./schedule { Order }
import ./scenario { Scenario }

fn with_tool(scene: fn()) {
  scenarios.run(main, autostart: false, files: [("in.json", samples.street_json())], scene)
}

test "a scenario is read from a file or from standard input" with scenarios {
  with_tool(() => {
    from_file = run_command("--csv in.json")
    expect from_file.exit_code == 0 and from_file.stdout.lines().size == 1 + 24 * 60
    expect run_command("--csv", input: samples.street_json()) == from_file
  })
}

test "the report's peak is the highest minute of the curve" with scenarios {
  with_tool(() => {
    curve = run_command("--csv --seed 7 in.json").stdout
    watts =
      curve.lines()[1..].map(row => row.split(',').last()?.to_int() else panic("it's a number"))
    report = run_command("--seed 7 in.json").stdout
    expect report.lines()[3].words().get(2) == (watts.max() else 0).with_commas()
    expect run_command("--csv in.json").stdout != curve
  })
}

fn minute_of(time: Str) -> Int { Time.read(time)?.minute else panic("it's a time") }

fn column(csv: Str, at: Size) -> List<Int> {
  csv.lines()[1..].map(row => row.split(',').get(at)?.to_int() else panic("it's a number"))
}

// Reads a report's schedule as a household would, and returns an order for each house.
fn printed_orders(report: Str, given: Scenario) -> List<Order> {
  rows =
    report.lines().filter(line => line.words().get(1) is some(word) and Time.read(word) is not none)
  limit = rows.filter_map(row => row.words().get(2)?.to_int()).max() else 0
  group.divide(given.houses, 1).map(home => {
    mine = rows.filter(row => {
      (first, last) = (row.words().get(3) else "").cut('-')
      row.ends_with("  {given.houses[home.kind].name}")
        and (first.to_int() else 0) <= home.first + 1 <= (last?.to_int() else 0)
    })

    row = mine.first() else return schedule.leave_alone(home)
    [raise, release, minutes, ..] = row.words().list() else panic("a row has these columns")
    order = schedule.hold_until(home, given.program, minute_of(release), limit)
    expect mine.size == 1 and order.raise_at == minute_of(raise)
    expect minutes.to_int() == order.minutes()
    order
  })
}

test "houses that follow the printed schedule draw the printed load" with scenarios {
  text = samples.street_json()
    .replace(`"count": 4`, `"count": 24`)
    .replace(`"count": 2,`, `"count": 11,`)
    .replace(`"smallest_group": 2`, `"smallest_group": 10`)
  given = scenario.parse(text)
  houses = Fleet(given, 3)
  with_tool(() => {
    report = run_command("--seed 3", input: text).stdout
    csv = run_command("--csv --seed 3", input: text).stdout
    orders = printed_orders(report, given)
    outcome = plain.run(houses, orders)
    asked = orders.count(order => order.minutes() > 0)
    expect 0 < asked and column(csv, 3) == outcome.load
    expect report.contains("Houses asked: {asked}. Left alone: {59 - asked}. ")
    expect report.contains(
      "opt out: {outcome.opt_outs}. Longest control: {outcome.longest_control} min."
    )

    release = minute_of(report.lines()[2].words().get(3) else "")
    alone = orders.map(order => schedule.leave_alone(order.group))
    together = orders.map(order => schedule.hold_until(order.group, given.program, release))
    expect column(csv, 1) == plain.run(houses, alone).load
    expect column(csv, 2) == plain.run(houses, together).load
  })
}

test "each kind of mistake has its exit code" with scenarios {
  with_tool(() => {
    expect run_command("", input: "\{}")
      == CommandResult { exit_code: 1, stderr: "rebound: \"weather\": is needed\n" }
    expect run_command("x")
      == CommandResult { exit_code: 2, stderr: "rebound: \"x\": no such file or folder\n" }
    expect run_command("--fast").exit_code == 2
    expect run_command("--help").stdout.contains("usage")
  })
}

test "two types of house can't share a name" with scenarios {
  with_tool(() => {
    expect run_command("", input: samples.street_json().replace("apartment", "1970s ranch"))
      == CommandResult {
        exit_code: 1,
        stderr: "rebound: \"houses\": each type needs its own name, for the schedule to tell them apart\n",
      }
  })
}

test "a reader that goes away ends the tool with 141" with scenarios {
  with_tool(() => {
    process = start_command("in.json")
    process.close_output()
    expect process.wait_for_exit(1m) == 141
  })
}
