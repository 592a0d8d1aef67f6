// The phrases and the layout that the meeting sheet and the call list share.
import printf
import unicode
import unicode/wrapping
import ./bookings { Booking, Leg }
import ./clock
import ./matching { Match, Ride }
import ./names { Name }
import ./timetable { Timetable }

const page_width = 80
const indent = 9

// The lines of one entry. All of the files' text is printed through here or `heading`, so that a
// line break or an escape in a cell can't forge or hide an entry.
pub fn entry(label: Str, title: Str, paragraphs: [Text]) -> Text {
  claim result.starts_with(first_line(label, title))

  var text = first_line(label, title)
  for paragraph in paragraphs {
    safe = printf.replace_control_chars(paragraph)
    for line in wrapping.at_spaces(safe, F64(page_width - indent), word => F64(word.char_count())) {
      text.add("{" ".repeat(indent)}{line}\n")
    }
  }

  text
}

pub fn first_line(label: Str, title: Str) -> Text {
  claim result.contains(printf.replace_control_chars(title))

  "{"  {label}".pad_end(indent)}{printf.replace_control_chars(title)}\n"
}

pub fn heading(title: Str) -> Text { "\n{printf.replace_control_chars(title)}\n" }

// As in "B101 Ann Lee (step-free, 5 min extra)".
pub fn passenger(booking: Booking) -> Text {
  claim result.starts_with(booking.reference.text)

  var needs = List<Text>()
  if booking.details is :journey(journey) {
    if journey.needs.is_step_free { needs.push("step-free") }
    if journey.needs.extra_minutes > 0 { needs.push("{journey.needs.extra_minutes} min extra") }
  }

  name = if booking.passenger.is_empty() { "(no name)" } else { booking.passenger }
  if needs.is_empty() { return "{booking.reference} {name}" }
  "{booking.reference} {name} ({needs.join(", ")})"
}

pub fn train(ride: Ride) -> Text {
  if ride.portion is some(portion) { "{ride.train} ({portion} portion)" } else { "{ride.train}" }
}

pub fn portions(matched: Match) -> Text { matched.rides().map(train).join(" or ") }

// As in "1A10, 09:00 to 10:00".
pub fn booked_train(leg: Leg) -> Text {
  times = "{clock.format(leg.departs)} to {clock.format(leg.arrives)}"
  if leg.train is some(number) { "{number}, {times}" } else { times }
}

// A platform that no train uses today isn't in the timetable, so the look of the name counts too.
pub fn place(timetable: Timetable, station: Name, name: Name) -> Text {
  is_platform = timetable.has_platform(station, name) or looks_like_platform(name)
  if is_platform { "platform {name}" } else { name.text }
}

// As in "3", "12a" or "B".
fn looks_like_platform(name: Name) -> Bool {
  (digits, rest) = unicode.split_prefix_where(name.text, unicode.is_digit)
  first = rest.char_list().first() else return not digits.is_empty()
  unicode.is_letter(first) and unicode.grapheme_count(rest) == 1
}
