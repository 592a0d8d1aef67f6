// Passengers' bookings, as they were made. Each is one journey, on one train or several.
import time
import ./clock { Minutes, Time }
import ./names { Name }
import ./rows { BadRow, Row }

// A booked trip on one train. `train` is the number that it had then, which another train may have
// today.
pub data Leg { from: Name, departs: Time, to: Name, arrives: Time, train: Name? }

// Trips in a row, in the order of travel.
pub type Legs = List<Leg> where it.size > 0

pub fn last_leg(legs: Legs) -> read Leg { legs[legs.size - 1] }

pub data Needs { is_step_free: Bool, extra_minutes: Minutes }

// `meet` is when the passenger was told to be at the first station's entrance.
pub data Journey { date: time.Date, needs: Needs, meet: Time, legs: Legs }

// A booking with a mistake in it is kept, so that it can go on the call list.
pub type Details = journey(Journey) | unreadable(BadRow)

pub data Booking { reference: Name, passenger: Text, phone: Text, details: Details }

// The columns that are read from a booking's first row. Later rows repeat them or leave them blank.
const shared_columns = ["passenger", "phone", "date", "step_free", "extra_minutes", "meet"]

const columns = [
  "booking", "passenger", "phone", "date", "step_free", "extra_minutes", "meet",
  "from", "departs", "to", "arrives", "train",
]

data KeyedRow { reference: Name, row: Row }

// A row with no reference fails the whole file, since it might be part of any booking.
pub fn parse(text: Str) -> List<Booking> {
  var all = List<KeyedRow>()
  rows.each_row(text, columns, row => all.push(KeyedRow { reference: row.name("booking"), row }))
  group(all)
}

spec fn rows_with(all: [KeyedRow], key: Str) -> [KeyedRow] {
  all.filter(keyed => keyed.reference.key == key)
}

fn group(take all: List<KeyedRow>) -> List<Booking> {
  // Rule 4 of NOTES.md starts here: each reference in the file makes exactly one booking.
  claim every keyed in old all {
    any booking in result { booking.reference.key == keyed.reference.key }
  }

  claim every at, booking in result {
    every other in 0..at { result[other].reference.key != booking.reference.key }
  }

  claim every booking in result {
    is_read_from(booking, rows_with(old all, booking.reference.key))
  }

  var rows_by_reference = Map<Text, List<KeyedRow>>()
  for at, keyed in take all {
    invariant every done in (old all)[..at] { rows_by_reference.has(done.reference.key) }
    invariant every key, its_rows in rows_by_reference {
      its_rows.size > 0
        and its_rows[0].reference.key == key
        and identical(its_rows[..], rows_with((old all)[..at], key))
    }

    rows_by_reference.get_or_insert(keyed.reference.key, []).push(keyed)
  }

  made = rows_by_reference.map((_, its_rows) => parse_booking(its_rows))

  // This step keeps the proof of the last claim quick.
  prove every at, entry in rows_by_reference.entry_list() {
    made[at].reference.key == entry.key
      and is_read_from(made[at], entry.value)
      and identical(entry.value[..], rows_with(old all, entry.key))
  }

  made
}

// A journey has the date, meeting time and needs of its first row, and a train for each of its
// rows, in order. Each train leaves from the station where the one before it arrives. Nobody is met
// half a day before their train.
spec fn is_read_from(booking: Booking, its_rows: [KeyedRow]) -> Bool {
  its_rows.size > 0 and if booking.details is :journey(journey) { is_journey_of(journey, its_rows) }
}

spec fn is_journey_of(journey: Journey, its_rows: [KeyedRow]) -> Bool {
  opaque
  first = its_rows.first()?.row else return false
  journey.legs.size == its_rows.size
    and every at in 1..journey.legs.size {
      journey.legs[at].from.key == journey.legs[at - 1].to.key
    }
    and first.yes_or_no("step_free") returns is_step_free
    and first.minutes("extra_minutes") returns extra_minutes
    and journey.needs == Needs { is_step_free, extra_minutes }
    and first.time("meet") returns meet
    and journey.meet == meet
    and journey.legs[0].departs - meet < 12 * 60
    and time.Date.read(first.cell("date")) == journey.date
    and every at, leg in journey.legs {
      parse_leg(its_rows[at].row) returns read_leg and read_leg == leg
    }
}

fn parse_booking(its_rows: [KeyedRow]) -> Booking {
  claim result.reference == its_rows[0].reference and is_read_from(result, its_rows)

  Booking {
    reference: its_rows[0].reference,
    passenger: all_given(its_rows, "passenger"),
    phone: all_given(its_rows, "phone"),
    details: Details.journey(parse_journey(its_rows)) catch e { :unreadable(e) },
  }
}

// Rows that disagree may be two people who were given one reference, and both have to be called.
fn all_given(its_rows: [KeyedRow], column: Str) -> Text {
  var given = List<Text>(), seen = Set<Text>()
  for keyed in its_rows {
    if keyed.row.optional_name(column) is some(name) and seen.add(name.key) {
      given.push(name.text)
    }
  }

  given.join(" / ")
}

fn parse_journey(its_rows: [KeyedRow]) -> Journey {
  claim if succeeds { is_journey_of(result, its_rows) }

  first = its_rows[0].row
  date =
    time.Date.read(first.cell("date")) else fail first.misfit("date", "a date such as 2027-01-07")
  needs = Needs {
    is_step_free: first.yes_or_no("step_free"),
    extra_minutes: first.minutes("extra_minutes"),
  }

  meet = first.time("meet")
  var legs: Legs = [parse_leg(first)]
  check_meeting(meet, legs[0], first)
  for at in 1..its_rows.size {
    invariant legs.size == at and every done, leg in legs {
      parse_leg(its_rows[done].row) returns read_leg and read_leg == leg
    }

    row = its_rows[at].row
    check_same_journey(first, row)
    leg = parse_leg(row)
    check_follows(last_leg(legs), leg, row)
    legs.push(leg)
  }

  Journey { date, needs, meet, legs }
}

fn parse_leg(row: Row) -> Leg {
  leg = Leg {
    from: row.name("from"),
    departs: row.time("departs"),
    to: row.name("to"),
    arrives: row.time("arrives"),
    train: row.optional_name("train"),
  }

  if leg.from.key == leg.to.key { fail row.error("from and to are the same station") }
  if leg.arrives < leg.departs {
    fail row.error("it arrives before it departs {midnight_hint}")
  }

  leg
}

const midnight_hint = "(after midnight, write 24:10 for 00:10)"

// A time from a 12-hour clock, or from the wrong side of midnight, is at least this far out.
pub const half_a_day = 12 * 60

fn check_meeting(meet: Time, first: Leg, row: Row) {
  if first.departs - meet >= half_a_day {
    fail row.error("meet is 12 hours or more before the train {midnight_hint}")
  }
}

fn check_same_journey(first: Row, row: Row) {
  for column in shared_columns {
    cell = row.cell(column)
    if not cell.is_empty() and not means_the_same(column, cell, first.cell(column)) {
      fail row.error("{column} differs from line {first.line}, which has the same reference")
    }
  }
}

fn means_the_same(column: Str, cell: Str, valid: Str) -> Bool {
  match column {
    "meet" => clock.parse(cell) == clock.parse(valid)
    "extra_minutes" => cell.to_int() == valid.to_int()
    else => Name(cell).key == Name(valid).key
  }
}

fn check_follows(previous: Leg, leg: Leg, row: Row) {
  if leg.from.key != previous.to.key {
    fail row.error("it leaves from {leg.from}, but the train before goes to {previous.to}")
  }

  if leg.departs < previous.arrives {
    fail row.error("it departs before the train before it arrives {midnight_hint}")
  }
}
