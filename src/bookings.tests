import ./examples { bookings_of }

const first_row = "B1,Ann,0123,2027-01-07,yes,5,08:40,A,09:00,B,09:30,1A10"

test "a booking's rows are its trains, wherever they are in the file" {
  later_row =
    each("b1,,,,,,,b,09:45,C,24:10,", "B1,Ann,0123,2027-01-07,YES,5,08:40,B,09:45,C,24:10,")
  found = bookings_of("{first_row}\nB2,Bo,,2027-01-07,no,0,10:00,C,10:20,A,11:00,\n{later_row}")
  expect found.map(booking => "{booking.reference} {booking.passenger} {booking.phone}")
    == ["B1 Ann 0123", "B2 Bo "]

  :journey(journey) = found[0].details else panic("B1 should be readable")
  expect journey.needs == Needs { is_step_free: true, extra_minutes: 5 }
  expect journey.meet == 520
  expect journey.legs.map(leg => (leg.departs, leg.arrives)) == [(540, 570), (585, 1450)]
  expect journey.legs[0].train == Name("1A10") and journey.legs[1].train is none
}

test "rows that write one meeting time in two ways agree" {
  expect bookings_of("{first_row}\nB1,,,,,,8:40,B,09:45,C,10:10,")[0].details is :journey(_)
}

// Ways to write a cell on a later row, each with whether it means what `first_row` does.
test "a later row agrees just when its needs and meeting mean the same" {
  (step_free, same_access) = each(("", true), ("YES", true), ("no", false), ("y", false))
  (extra, same_extra) = each(("", true), ("05", true), ("+5", true), ("50", false), ("x", false))
  (meet, same_meet) = each(("", true), ("8:40", true), ("08:04", false), ("840", false))
  found = bookings_of("{first_row}\nB1,,,,{step_free},{extra},{meet},B,09:45,C,10:10,")
  expect (found[0].details is :journey(_)) == (same_access and same_extra and same_meet)
}

test "a booking with a bad cell is kept, with who to call" {
  row = each(
    "B1,Ann,0123,7/1/27,yes,5,08:40,A,09:00,B,09:30,",
    "B1,Ann,0123,2027-01-07,,5,08:40,A,09:00,B,09:30,",
    "B1,Ann,0123,2027-01-07,yes,,08:40,A,09:00,B,09:30,",
    "B1,Ann,0123,2027-01-07,yes,5,,A,09:00,B,09:30,",
    "B1,Ann,0123,2027-01-07,yes,5,08:40,A,09:00,a,09:30,",
    "B1,Ann,0123,2027-01-07,yes,5,23:30,A,23:50,B,00:10,",
  )
  found = bookings_of(row)
  expect found.size == 1 and found[0].phone == "0123"
  expect found[0].details is :unreadable(BadRow { line: 2, .. })
}

test "a meeting after midnight isn't put at the start of the day" {
  expect bookings_of("B1,Ann,0123,2027-01-07,yes,5,00:05,A,24:30,B,25:00,")[0].details
    is :unreadable(BadRow { line: 2, .. })
}

test "a meeting can be up to half a day early, and no more" {
  expect bookings_of("B1,Ann,0123,2027-01-07,yes,5,9:01,A,21:00,B,22:00,")[0].details is :journey(_)
  expect bookings_of("B1,Ann,0123,2027-01-07,yes,5,9:00,A,21:00,B,22:00,")[0].details
    is :unreadable(_)
}

test "rows that don't make one journey are unreadable" {
  later_row = each(
    first_row,
    "B1,Bo,,,,,,B,09:45,C,10:10,",
    "B1,,0456,,,,,B,09:45,C,10:10,",
    "B1,,,2027-01-08,,,,B,09:45,C,10:10,",
    "B1,,,,no,,,B,09:45,C,10:10,",
    "B1,,,,,9,,B,09:45,C,10:10,",
    "B1,,,,,,16:40,B,17:00,A,17:30,",
    "B1,,,,,,,X,09:45,C,10:10,",
    "B1,,,,,,,B,09:29,C,10:10,",
  )
  found = bookings_of("{first_row}\n{later_row}")
  expect found.size == 1 and found[0].details is :unreadable(BadRow { line: 3, .. })
}

test "an unreadable booking has a name and a phone number from any of its rows" {
  found = bookings_of("B1,,,,,,,B,09:45,C,10:10,\n{first_row}")
  expect found.size == 1 and found[0].details is :unreadable(_)
  expect (found[0].passenger, found[0].phone) == ("Ann", "0123")
}

test "two passengers who were given one reference are both named" {
  found = bookings_of(
    "{first_row.replace("0123", "")}\nB1,Bo,0456,2027-01-07,no,0,10:40,X,11:00,Y,12:00,"
  )
  expect found.size == 1 and found[0].details is :unreadable(_)
  expect (found[0].passenger, found[0].phone) == ("Ann / Bo", "0456")
}

test "a trip or a change that's booked to take no time isn't a mistake" {
  expect bookings_of("{first_row}\nB1,,,,,,,B,09:30,C,09:30,")[0].details is :journey(_)
}

test "ditto marks don't swallow a booking" {
  lines =
    ["B2", "B3"].map(reference => "{reference},\",0123,2027-01-07,no,0,08:40,A,09:00,B,09:30,")
  expect bookings_of("{first_row}\n{lines.join("\n")}") fails BadRow { line: 3, .. }
}

test "a row with no reference fails the file" {
  expect bookings_of("{first_row}\n,,,,,,,B,09:45,C,10:10,") fails BadRow {
    line: 3,
    message: "booking is blank",
  }
}

type Person = Int where 0 <= it < 3
data Contact { reference: Person, name: Person?, phone: Person? }

fn cell_for(prefix: Str, person: Person?) -> Text {
  if person is some(number) { "{prefix}{number}" } else { "" }
}

test "a booking has each name and phone number in its rows once, and no others" (
  contacts: [Contact; 5],
) {
  lines = contacts.map(contact => {
    who = "{cell_for("name", contact.name)},{cell_for("phone", contact.phone)}"
    "B{contact.reference},{who},2027-01-07,no,0,08:40,A,09:00,B,09:30,"
  })

  for booking in bookings_of(lines.join("\n")) {
    own = contacts.filter(contact => booking.reference.text == "B{contact.reference}")
    for person in 0..3 {
      expect booking.passenger.count("name{person}") == min(own.count(one => one.name == person), 1)
      expect booking.phone.count("phone{person}") == min(own.count(one => one.phone == person), 1)
    }
  }
}
