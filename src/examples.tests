// Short ways to write inputs, for the tests of several modules.
import time
import ./bookings { Booking, Leg }
import ./clock { Time }
import ./journeys { Allowances, Day }
import ./names { Name }
import ./stations { Stations }
import ./timetable { Timetable }

pub fn time_of(text: Str) -> Time { clock.parse(text) else panic("not a time") }

pub const bookings_header =
  "booking,passenger,phone,date,step_free,extra_minutes,meet,from,departs,to,arrives,train\n"

pub const timetable_header = "train,portion,station,arrives,departs,platform,status\n"
pub const walks_header = "station,from,to,minutes,way,status\n"

pub fn bookings_of(lines: Str) -> List<Booking> { bookings.parse(bookings_header + lines) }

pub fn timetable_of(lines: Str) -> Timetable { timetable.parse(timetable_header + lines) }

pub fn stations_of(lines: Str, timetable_lines: Str = "") -> Stations {
  stations.parse(walks_header + lines, timetable_of(timetable_lines))
}

pub fn day_of(timetable_lines: Str, walk_lines: Str) -> Day {
  Day {
    date: time.Date { year: 2027, month: 1, day: 7 },
    timetable: timetable_of(timetable_lines),
    stations: stations_of(walk_lines, timetable_lines),
    allowances: Allowances { tolerance: 10, boarding: 3, alighting: 2 },
  }
}

// Booked on 1A10, from A at 09:00 to C at 10:00.
pub fn booked_leg() -> Leg {
  Leg {
    from: Name("A"),
    departs: time_of("09:00"),
    to: Name("C"),
    arrives: time_of("10:00"),
    train: Name("1A10"),
  }
}

// The timetable's rows for a train from platform 1 at A to platform 2 at C.
pub fn direct(train: Str, departs: Str, arrives: Str, status: Str = "") -> Text {
  "{train},,A,,{departs},1,{status}\n{train},,C,{arrives},,2,{status}\n"
}

// From A to B and on to C, with 15 minutes to change from platform 1 to platform 2.
pub const two_trains = "7,,A,,09:00,1,\n7,,B,09:30,,1,\n8,,B,,09:45,2,\n8,,C,10:00,,3,"

pub const three_stations = """
  A,entrance,1,1,stairs,
  A,entrance,1,4,lift,
  B,1,2,2,stairs,
  B,1,2,6,ramp,
  C,entrance,3,1,escalator,
  C,entrance,3,2,level,
  """

// A booking on both of `two_trains`.
pub fn change_at_b(step_free: Str, extra: Int, meet: Str = "08:40", reference: Str = "B1") -> Text {
  first = "{reference},Ann,0123,2027-01-07,{step_free},{extra},{meet},A,09:00,B,09:30,"
  "{first}\n{reference},,,,,,,B,09:45,C,10:00,\n"
}

pub const three_trips = """
  B1,Ann,0123,2027-01-07,no,0,08:40,A,09:00,B,09:30,
  B1,,,,,,,B,09:35,C,10:00,
  B1,,,,,,,C,10:05,D,10:30,
  """

// The rows of a portion that calls at these stations, at the times of `three_trips`.
pub fn calling(portion: Str, stations: Str) -> Text {
  ["A,,09:00", "B,09:30,09:35", "C,10:00,10:05", "D,10:30,"]
    .filter(stop => stations.contains(stop[..1]))
    .map(stop => "{portion},{stop},1,\n")
    .join("")
}

// Two passengers, of whom only Ann needs step-free access, and the train that they're booked on.
pub const ann = "B1,Ann Lee,07700 900101,2027-01-07,yes,0,08:45,Avonford,09:10,Carrick,10:05,1A10\n"
pub const bo = "B2,Bo Sandhu,07700 900102,2027-01-07,no,0,08:50,Avonford,09:10,Carrick,10:05,1A10\n"
pub const to_carrick = "1A10,,Avonford,,09:10,3,\n1A10,,Carrick,10:05,,2,\n"

pub const walks_to_elmsea = """
  Avonford,entrance,1,1,level,
  Brayton,1,4,2,stairs,
  Brayton,1,4,8,ramp,
  Carrick,entrance,2,2,ramp,
  Carrick,2,3,4,lift,
  Elmsea,entrance,1,1,level,
  """
