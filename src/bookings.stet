// Passengers' bookings, as they were made. Each is one journey, on one train or several.
import time
import ./clock { Minutes, Time }
import ./names { Name }
import ./rows { BadRow, Row }

// One booked train. `train` is the number that it had then, which another train may have today.
pub data Leg { from: Name, departs: Time, to: Name, arrives: Time, train: Name? }

pub data Needs { is_step_free: Bool, extra_minutes: Minutes }

// `meet` is when the passenger was told to be at the first station's entrance.
pub data Journey { date: time.Date, needs: Needs, meet: Time, legs: List<Leg> } where legs.size > 0

// A booking with a mistake in it is kept, so that it can go on the call list.
pub type Details = journey(Journey) | unreadable(BadRow)

pub data Booking { reference: Name, passenger: Text, phone: Text, details: Details }

// The columns that are read from a booking's first row. Later rows repeat them or leave them blank.
const shared_columns = ["passenger", "phone", "date", "step_free", "extra_minutes", "meet"]

const columns = [
  "booking", "passenger", "phone", "date", "step_free", "extra_minutes", "meet",
  "from", "departs", "to", "arrives", "train",
]

// A row with no reference fails the whole file, since it might be part of any booking.
pub fn parse(text: Str) -> List<Booking> {
  var rows_by_reference = Map<Text, List<Row>>()
  rows.each_row(text, columns, row => {
    rows_by_reference.get_or_insert(row.name("booking").key, []).push(row)
  })

  rows_by_reference.map((_, its_rows) => parse_booking(its_rows))
}

fn parse_booking(its_rows: [Row]) -> Booking {
  Booking {
    reference: Name(its_rows[0].cell("booking")),
    passenger: first_given(its_rows, "passenger"),
    phone: first_given(its_rows, "phone"),
    details: Details.journey(parse_journey(its_rows)) catch e { :unreadable(e) },
  }
}

fn first_given(its_rows: [Row], column: Str) -> Text {
  row = its_rows.first_where(each_row => not each_row.cell(column).is_empty()) else return ""
  row.cell(column)
}

fn parse_journey(its_rows: [Row]) -> Journey {
  first = its_rows[0]
  date =
    time.Date.read(first.cell("date")) else fail first.misfit("date", "a date such as 2027-01-07")
  needs = Needs {
    is_step_free: first.yes_or_no("step_free"),
    extra_minutes: first.minutes("extra_minutes"),
  }

  meet = first.time("meet")
  var legs: List<Leg> = [parse_leg(first)]
  for row in its_rows[1..] {
    check_same_journey(first, row)
    leg = parse_leg(row)
    check_follows(legs[legs.size - 1], leg, row)
    legs.push(leg)
  }

  Journey { date, needs, meet, legs }
}

fn parse_leg(row: Row) -> Leg {
  leg = Leg {
    from: row.name("from"),
    departs: row.time("departs"),
    to: row.name("to"),
    arrives: row.time("arrives"),
    train: row.optional_name("train"),
  }

  if leg.from.key == leg.to.key { fail row.error("from and to are the same station") }
  if leg.arrives < leg.departs {
    fail row.error("it arrives before it departs {midnight_hint}")
  }

  leg
}

const midnight_hint = "(after midnight, write 24:10 for 00:10)"

fn check_same_journey(first: Row, row: Row) {
  for column in shared_columns {
    cell = row.cell(column)
    if not cell.is_empty() and Name(cell).key != Name(first.cell(column)).key {
      fail row.error("{column} differs from line {first.line}, which has the same reference")
    }
  }
}

fn check_follows(previous: Leg, leg: Leg, row: Row) {
  if leg.from.key != previous.to.key {
    fail row.error("it leaves from {leg.from}, but the train before goes to {previous.to}")
  }

  if leg.departs < previous.arrives {
    fail row.error("it departs before the train before it arrives {midnight_hint}")
  }
}
