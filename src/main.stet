// The command: reads the three files, and prints the meeting sheet and the call list.
import cli
import io
import system
import time
import ./bookings
import ./clock { Minutes }
import ./journeys { Allowances, Day }
import ./network { Network }
import ./report
import ./rows { BadRow }
import ./stations
import ./timetable

// Checks assistance bookings against a revised timetable, and prints a meeting sheet and a call
// list. The files are CSV. Exits with 1 if there's anyone to call.
data Options {
  bookings: cli.File,       // one row for each booked train
  timetable: cli.File,      // one row for each stop of each portion
  walks: cli.File,          // one row for each walk within a station
  date: time.Date,          // the timetable's day, as in 2027-01-07
  tolerance: Minutes = 10,  // how far a train can move and still be the booked one
  boarding: Minutes = 3,    // the time to board, before any extra time
  alighting: Minutes = 2,   // the time to get off
  offers: Bool,             // end each call with checked journeys to offer
}

Options is cli.Cli {
  bookings as "BOOKINGS",
  timetable as "TIMETABLE",
  walks as "WALKS",
  date as "--date DATE",
  tolerance as "--tolerance MINUTES",
  boarding as "--boarding MINUTES",
  alighting as "--alighting MINUTES"
}

type Failure = bad_input(Text) | lost_output(Text)

fn load<T: Owned>(path: Path, parse: fn(Str) -> T fails BadRow) -> T {
  text = io.read_text(path) catch e { fail Failure.bad_input(e.unquoted()) }
  parse(text) catch e { fail Failure.bad_input("{path}: {e}") }
}

// Returns whether there's anyone to call.
fn run(options: Options) -> Bool {
  claim if succeeds {
    any report.make(_, _, _) returned made {
      io.printed() == made.text.bytes and result == made.has_calls
    }
  }

  claim before report.make(checked, _, _) {
    stations.closes_only_known_places(checked.stations, checked.timetable)
  }

  all = load(options.bookings.path(), bookings.parse)
  today = load(options.timetable.path(), timetable.parse)
  walks = load(options.walks.path(), text => stations.parse(text, today))
  day = Day {
    date: options.date,
    timetable: today,
    stations: walks,
    allowances: Allowances {
      tolerance: options.tolerance,
      boarding: options.boarding,
      alighting: options.alighting,
    },
  }

  network: Network? = if options.offers { Network(day.timetable, day.stations) } else { none }
  made = report.make(day, all, network)
  io.with_stdout(print => print(made.text)) catch e {
    fail Failure.lost_output("the output is incomplete: {e}")
  }

  made.has_calls
}

fn report_error(exit_code: u8, message: Str) -> u8 {
  io.report(exit_code, "assist: {system.unquoted_line(message)}")
}

pub fn main() -> u8 {
  options = cli.read<Options>("assist") catch e { return cli.report(e) }
  has_calls = run(options) catch failure {
    return match failure {
      :bad_input(message) => report_error(2, message)
      :lost_output(message) => report_error(3, message)
    }
  }

  if has_calls { 1 } else { 0 }
}
