// The options, the files that are refused, and the exit codes. The command's other subjects each
// have a file in command/.
import server/scenarios { CommandResult, run_command, start_command }
import ./command/tool {
  demand, high, orbits, pass, pass_satellites, pass_terminals, run_tool, terminals, usual_arguments,
  with_files,
}

with scenarios

test "by default a run lasts an hour, in steps of 10 s, and lists ten minutes" {
  result = run_tool(pass, "--slots 1")
  expect result.exit_code == 0
  expect result == run_tool(pass, "--slots 1 --duration 1h --step 10s --worst 10")
}

test "an option that's missing or out of range is named, and the exit code is 2" {
  (options, culprit) = each(
    ("--min-elevation 25", "--slots"),
    ("--slots 1", "--min-elevation"),
    ("--slots -1 --min-elevation 25", "--slots"),
    ("--slots 1 --min-elevation -1", "--min-elevation"),
    ("--slots 1 --min-elevation 91", "--min-elevation"),
    ("--slots 1 --min-elevation NaN", "--min-elevation"),
    ("--slots 1 --min-elevation 25 --step 0s", "--step"),
    ("--slots 1 --min-elevation 25 --step 1.5s", "--step"),
    ("--slots 1 --min-elevation 25 --duration 0s", "--duration"),
    ("--slots 1 --min-elevation 25 --worst 0", "--worst"),
    ("--slots 1 --min-elevation 25 --min-stay 0s", "--min-stay"),
    ("--slots 1 --min-elevation 25 --min-stay 3601s", "--min-stay"),
    ("--slots 1 --min-elevation 25 --min-stay 1.5s", "--min-stay"),
    ("--slots 1 --min-elevation 25 --min-stay -1m", "--min-stay"),
    ("--slots 1 --min-elevation 25 --min-stay 180", "--min-stay"),
    ("--slots 1 --min-elevation 25 --min-stay soon", "--min-stay"),
  )

  with_files(pass, () => {
    result = run_command("orbits.csv terminals.csv {options}")
    expect result.exit_code == 2 and result.stdout == "" and result.stderr.contains(culprit)
  })
}

test "any option that's given twice is refused by name, even with the same value" {
  options = [
    ("--slots", "1"),
    ("--min-elevation", "25"),
    ("--demand", "demand.csv"),
    ("--duration", "1m"),
    ("--step", "10s"),
    ("--min-stay", "1m"),
    ("--worst", "10"),
    ("--replay", "ann"),
  ]

  command = "orbits.csv terminals.csv " + options.map(((name, value)) => "{name} {value}").join(" ")
  (name, value) = options[each(0..options.size)]
  with_files(pass + [demand("ann,0:00,1:00\n")], () => {
    expect run_command(command).exit_code == 0
    result = run_command("{command} {name}{each(" ", "=")}{value}")
    expect result.exit_code == 2 and result.stdout == ""
    expect result.stderr.contains("{name} was given twice")
  })
}

test "a second --demand is refused, and doesn't replace the first" {
  files = [
    orbits(high),
    terminals("office,10,0\nhome,10,0\n"),
    demand("office,08:00,17:00\n", name: "offices.csv"),
    demand("home,17:00,23:00\n", name: "homes.csv"),
  ]

  result = run_tool(files, "--slots 1 --demand offices.csv --demand homes.csv")
  expect result.exit_code == 2 and result.stdout == "" and result.stderr.contains("--demand")
}

test "a file that's missing or wrong is named, and the exit code is 2" {
  with_files(pass, () => {
    expect run_command("orbits.csv x --slots 1 --min-elevation 25")
      == CommandResult { exit_code: 2, stderr: "handover: x: no such file or folder\n" }
  })

  files = [orbits(pass_satellites), terminals("{pass_terminals}\ncat,91,0")]
  stderr = "handover: terminals.csv: latitude_deg: must be from -90 to 90, on line 5\n"
  expect run_tool(files, "--step 1m --slots 1") == CommandResult { exit_code: 2, stderr }
}

test "a wrong demand file is refused, with its name, the line and the value" {
  (windows, message) = each(
    ("home,18:00,23:00\nhoem,06:00,07:00\n", `terminal: "hoem" isn't a terminal's name, on line 3`),
    ("home,18:00,18:00:00\n", `until: "18:00:00" is the same time as from, "18:00", on line 2`),
    ("home,6:00,7pm\n", `until: "7pm" isn't HH:MM or HH:MM:SS, from 00:00 to 24:00, on line 2`),
    ("", "expected a header and at least one row"),
  )

  files = [orbits(high), terminals("home,10,0\n"), demand(windows)]
  result = run_tool(files, "--slots 1 --duration 1h --step 10m --demand demand.csv")
  expect result == CommandResult { exit_code: 2, stderr: "handover: demand.csv: {message}\n" }
}

test "a reader that goes away ends the tool with 141" {
  with_files(pass, () => {
    process = start_command("{usual_arguments} --step 1m --slots 1")
    process.close_output()
    expect process.wait_for_exit(1m) == 141
  })
}
