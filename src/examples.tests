// Short ways to write inputs, for the tests of several modules.
import ./bookings { Leg }
import ./clock { Time }
import ./names { Name }
import ./stations { Stations }
import ./timetable { Timetable }

pub fn time_of(text: Str) -> Time { clock.parse(text) else panic("not a time") }

pub fn timetable_of(lines: Str) -> Timetable {
  timetable.parse("train,portion,station,arrives,departs,platform,status\n{lines}")
}

pub fn stations_of(lines: Str) -> Stations {
  stations.parse("station,from,to,minutes,way,status\n{lines}")
}

// Booked on 1A10, from A at 09:00 to C at 10:00.
pub fn booked_leg() -> Leg {
  Leg {
    from: Name("A"),
    departs: time_of("09:00"),
    to: Name("C"),
    arrives: time_of("10:00"),
    train: Name("1A10"),
  }
}

// The timetable's rows for a train from platform 1 at A to platform 2 at C.
pub fn direct(train: Str, departs: Str, arrives: Str, status: Str = "") -> Text {
  "{train},,A,,{departs},1,{status}\n{train},,C,{arrives},,2,{status}\n"
}
