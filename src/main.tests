// The command's options and exit codes, tried on the files in example/. The tests of what it prints
// are in end_to_end/.
import server/scenarios { CommandResult, run_command, start_command, write_file }
import ./end_to_end/command { arguments, example_bookings, with_example }

fn totals(options: Str) -> Text {
  run_command("{arguments} {options}").stdout.lines().last() else panic("nothing was printed")
}

test "each option changes what works" with scenarios {
  with_example(() => {
    expect totals("") == "3 bookings: 1 to meet, 2 to call."
    expect totals("--tolerance 3") == "3 bookings: 0 to meet, 3 to call."
    expect totals("--boarding 0 --alighting 0") == "3 bookings: 2 to meet, 1 to call."
    expect totals("--boarding 0") == "3 bookings: 1 to meet, 2 to call."
    expect totals("--boarding 20") == "3 bookings: 0 to meet, 3 to call."
    expect totals("--alighting 20") == "3 bookings: 1 to meet, 2 to call."
  })
}

test "exits with 1 only if there's someone to call" with scenarios {
  with_example(() => {
    expect run_command(arguments).exit_code == 1
    write_file("bookings", example_bookings.utf8_lossy().lines()[..2].join("\n"))
    result = run_command(arguments)
    expect result.exit_code == 0
    expect result.stdout.ends_with("Nobody to call.\n\n1 booking: 1 to meet, 0 to call.\n")
  })
}

test "a file that can't be used stops the run, with no sheet" with scenarios {
  with_example(() => {
    expect run_command("x timetable walks --date 2027-01-07")
      == CommandResult { exit_code: 2, stderr: "assist: x: no such file or folder\n" }
    expect run_command("bookings walks timetable --date 2027-01-07") == CommandResult {
      exit_code: 2,
      stderr: "assist: walks: line 1: there's no column called train\n",
    }

    expect run_command("bookings timetable walks").exit_code == 2
    expect run_command("{arguments} --boarding=-1").exit_code == 2
  })
}

test "a reader that goes away ends the tool with 141" with scenarios {
  with_example(() => {
    process = start_command(arguments)
    process.close_output()
    expect process.wait_for_exit(1m) == 141
  })
}
