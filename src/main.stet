// The command: reads the three files, and prints the meeting sheet and the call list.
import cli
import io
import system
import time
import ./bookings
import ./call_list
import ./clock { Minutes }
import ./journeys { Allowances, Day }
import ./meeting_sheet
import ./plan
import ./rows { BadRow }
import ./stations
import ./timetable

// Checks assistance bookings against a revised timetable, and prints a meeting sheet and a call
// list. The files are CSV. Exits with 1 if there's anyone to call.
data Options {
  bookings: cli.File,       // one row for each booked train
  timetable: cli.File,      // one row for each stop of each portion
  walks: cli.File,          // one row for each walk within a station
  date: time.Date,          // the timetable's day, as in 2027-01-07
  tolerance: Minutes = 10,  // how far a train can move and still be the booked one
  boarding: Minutes = 3,    // the time to board, before any extra time
  alighting: Minutes = 2,   // the time to get off
}

Options is cli.Cli {
  bookings as "BOOKINGS",
  timetable as "TIMETABLE",
  walks as "WALKS",
  date as "--date DATE",
  tolerance as "--tolerance MINUTES",
  boarding as "--boarding MINUTES",
  alighting as "--alighting MINUTES"
}

type Failure = bad_input(Text) | lost_output(Text)

fn load<T: Owned>(path: Path, parse: fn(Str) -> T fails BadRow) -> T {
  text = io.read_text(path) catch e { fail Failure.bad_input(e.unquoted()) }
  parse(text) catch e { fail Failure.bad_input("{path}: {e}") }
}

// Returns the number of calls to make.
fn run(options: Options) -> Int {
  all = load(options.bookings.path(), bookings.parse)
  day = Day {
    date: options.date,
    timetable: load(options.timetable.path(), timetable.parse),
    stations: load(options.walks.path(), stations.parse),
    allowances: Allowances {
      tolerance: options.tolerance,
      boarding: options.boarding,
      alighting: options.alighting,
    },
  }

  work = plan.make(day, all)
  sheet = meeting_sheet.render(day, all, work.meetings)
  calls = call_list.render(day, all, work.calls)
  to_meet = work.meetings.count(meeting => meeting.task is :welcome(_))
  outcome = "{to_meet.with_commas()} to meet, {work.calls.size.with_commas()} to call"
  totals = "{all.size.with_noun("booking", "bookings")}: {outcome}."
  io.with_stdout(print => print("{sheet}\n{calls}\n{totals}\n")) catch e {
    fail Failure.lost_output("the output is incomplete: {e}")
  }

  work.calls.size
}

fn report_error(exit_code: u8, message: Str) -> u8 {
  io.report(exit_code, "assist: {system.unquoted_line(message)}")
}

fn main() -> u8 {
  options = cli.read<Options>("assist") catch e { return cli.report(e) }
  call_count = run(options) catch failure {
    return match failure {
      :bad_input(message) => report_error(2, message)
      :lost_output(message) => report_error(3, message)
    }
  }

  if call_count == 0 { 0 } else { 1 }
}
