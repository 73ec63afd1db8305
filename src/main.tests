// These tests run the real main on a simulated machine.
import server/scenarios { CommandResult, run_command, start_command }
import ./samples

fn with_tool(scene: fn()) {
  scenarios.run(main, autostart: false, files: [("in.json", samples.street_json())], scene)
}

test "a scenario is read from a file or from standard input" with scenarios {
  with_tool(() => {
    from_file = run_command("--csv in.json")
    expect from_file.exit_code == 0 and from_file.stdout.lines().size == 1 + 24 * 60
    expect run_command("--csv", input: samples.street_json()) == from_file
  })
}

test "the report's peak is the highest minute of the curve" with scenarios {
  with_tool(() => {
    curve = run_command("--csv --seed 7 in.json").stdout
    watts =
      curve.lines()[1..].map(row => row.split(',').last()?.to_int() else panic("it's a number"))
    report = run_command("--seed 7 in.json").stdout
    expect report.lines()[3].words().get(2) == (watts.max() else 0).with_commas()
    expect run_command("--csv in.json").stdout != curve
  })
}

test "each kind of mistake has its exit code" with scenarios {
  with_tool(() => {
    expect run_command("", input: "\{}")
      == CommandResult { exit_code: 1, stderr: "rebound: \"weather\": is needed\n" }
    expect run_command("x")
      == CommandResult { exit_code: 2, stderr: "rebound: \"x\": no such file or folder\n" }
    expect run_command("--fast").exit_code == 2
    expect run_command("--help").stdout.contains("usage")
  })
}

test "a reader that goes away ends the tool with 141" with scenarios {
  with_tool(() => {
    process = start_command("in.json")
    process.close_output()
    expect process.wait_for_exit(1m) == 141
  })
}
