// Runs the real main on a simulated machine. The tests here are of its options, input and exit
// codes, and those in end_to_end/ use the same helpers to check what it prints.
import crc
import json
import server/scenarios { CommandResult, run_command, start_command, write_file }
import ./samples { header_line }
import ./scenario { Scenario }

// A machine whose file in.json has the street.
pub fn with_tool(scene: fn()) {
  scenarios.run(main, autostart: false, files: [("in.json", samples.street_json())], scene)
}

// One run on a machine of its own, with the scenario on standard input.
pub fn run_tool(options: Str, given: Scenario, orders: Str = header_line) -> CommandResult {
  var result: CommandResult? = none
  with_tool(() => {
    write_file("orders.csv", orders)
    result = run_command(options, input: json.encode(given))
  })

  result else panic("the scene has run")
}

pub fn run_replay(options: Str, given: Scenario, orders: Str) -> CommandResult {
  run_tool("--replay orders.csv {options}", given, orders)
}

// The checksum is of the whole output, and `part` shows what the case is about.
pub fn expect_output(result: CommandResult, checksum: u32, part: Str) {
  expect result.exit_code == 0 and result.stdout.contains(part)
  expect crc.crc32(0, result.stdout) == checksum
}

pub fn column(csv: Str, at: Size) -> List<Int> {
  csv.lines()[1..].map(row => row.split(',').get(at)?.to_int() else panic("it's a number"))
}

test "a scenario is read from a file or from standard input" with scenarios {
  with_tool(() => {
    from_file = run_command("--csv in.json")
    expect from_file.exit_code == 0 and from_file.stdout.lines().size == 1 + 24 * 60
    expect run_command("--csv", input: samples.street_json()) == from_file
  })
}

test "a shift is refused outside -180 to 180, and without a replay" with scenarios {
  with_tool(() => {
    write_file("orders.csv", header_line)
    for rest in [
      "181 --replay orders.csv",
      "-181 --replay orders.csv",
      "1.5 --replay orders.csv",
      "45m --replay orders.csv",
      "99999999999999999999 --replay orders.csv",
      "--replay orders.csv",
      "0",
      "45 --orders",
    ] {
      result = run_command("in.json --shift {rest}")
      expect result.exit_code == 2 and result.stdout == "" and result.stderr.contains("--shift")
    }
  })
}

test "draws are refused outside 1 to 1,000, and past the last seed" with scenarios {
  with_tool(() => {
    for rest in ["0", "-1", "1001", "1.5", "2 --seed 4294967295", "1000 --seed 4294966297"] {
      result = run_command("in.json --draws {rest}")
      expect result.exit_code == 2 and result.stdout == "" and result.stderr.contains("--draws")
    }
  })
}

test "options that don't go together are refused" with scenarios {
  with_tool(() => {
    for options in [
      "--orders --csv",
      "--orders --draws 1",
      "--orders --replay in.json --csv",
      "--orders --replay in.json --draws 1",
      "--csv --draws 1",
    ] {
      result = run_command("{options} in.json")
      expect result.exit_code == 2 and result.stdout == ""
      expect result.stderr.contains("can't be used with")
    }
  })
}

test "an option that takes a value is refused if it's given twice" with scenarios {
  (option, options) = each(
    ("--replay", "--replay a.csv --replay b.csv --orders"),
    ("--replay", "--replay a.csv --replay=a.csv"),
    ("--seed", "--seed 2 --seed=2"),
    ("--seed", "--seed 1 --csv --seed 2"),
    ("--shift", "--shift 0 --replay a.csv --shift -5"),
    ("--draws", "--draws 1 --draws 1"),
  )
  with_tool(() => {
    write_file("a.csv", "{header_line}14:05,15:55,1,4,1970s ranch\n")
    write_file("b.csv", "{header_line}15:07,16:37,1,2,apartment\n")
    expect run_command("{options} in.json")
      == CommandResult { exit_code: 2, stderr: "rebound: {option} was given twice (see --help)\n" }
  })
}

test "a flag may be given twice" with scenarios {
  flag = each("--csv", "--orders")
  with_tool(() => {
    expect run_command("{flag} {flag} in.json") == run_command("{flag} in.json")
  })
}

test "each kind of mistake has its exit code" with scenarios {
  with_tool(() => {
    expect run_command("", input: "\{}")
      == CommandResult { exit_code: 1, stderr: "rebound: \"weather\": is needed\n" }
    expect run_command("x")
      == CommandResult { exit_code: 2, stderr: "rebound: \"x\": no such file or folder\n" }
    expect run_command("--fast").exit_code == 2
    expect run_command("--help").stdout.contains("usage")
  })
}

test "a misspelled field in a type of house is refused, and named" with scenarios {
  input = samples.street_json().replace(`"count": 2,`, `"count": 2, "rest_minute": 10,`)
  with_tool(() => {
    result = run_command("", input: input)
    expect result.exit_code == 1 and result.stdout == "" and result.stderr.contains("rest_minute ")
  })
}

test "a file of orders that can't be read is exit 2" with scenarios {
  with_tool(() => {
    expect run_command("--replay x in.json")
      == CommandResult { exit_code: 2, stderr: "rebound: \"x\": no such file or folder\n" }
  })
}

test "a reader that goes away ends the tool with 141" with scenarios {
  with_tool(() => {
    process = start_command("in.json")
    process.close_output()
    expect process.wait_for_exit(1m) == 141
  })
}
