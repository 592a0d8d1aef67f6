// Ways to run the real main on a simulated machine.
import server/scenarios { CommandResult, run_command }
import ../examples { bookings_header, timetable_header, walks_header }
import ../journeys { Allowances }
import ../main
import ../model_offers { Railway }

pub const example_bookings: [u8] = embed "../../example/bookings.csv"
const example_timetable: [u8] = embed "../../example/timetable.csv"
const example_walks: [u8] = embed "../../example/walks.csv"

pub const example_files = [
  ("bookings", example_bookings),
  ("timetable", example_timetable),
  ("walks", example_walks),
]

pub const arguments = "bookings timetable walks --date 2027-01-07"

// Plays the scene on a machine that has the files in example/.
pub fn with_example(scene: fn()) {
  scenarios.run(main.main, autostart: false, files: example_files, scene)
}

// Runs the command once, on files with these contents.
pub fn run_on_files(bookings: Str, timetable: Str, walks: Str, options: Str = "") -> CommandResult {
  files = [("bookings", bookings.bytes), ("timetable", timetable.bytes), ("walks", walks.bytes)]
  var outcome: CommandResult? = none
  scenarios.run(main.main, autostart: false, files: files, () => {
    outcome = run_command("{arguments} {options}")
  })

  outcome else panic("the scene was played")
}

// Runs the command once on these rows, each file's under its usual header.
pub fn run_on(bookings: Str, trains: Str, walks: Str, options: Str = "") -> CommandResult {
  run_on_files(bookings_header + bookings, timetable_header + trains, walks_header + walks, options)
}

// Runs the command once on these rows of bookings, with the railway's trains, walks and allowances.
pub fn run_on_railway(railway: Railway, bookings: Str, options: Str = "") -> CommandResult {
  Allowances { tolerance, boarding, alighting } = railway.allowances
  times = "--tolerance {tolerance} --boarding {boarding} --alighting {alighting}"
  run_on(bookings, railway.portions.join(""), railway.walks, "{times} {options}")
}
