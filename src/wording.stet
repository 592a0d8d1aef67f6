// The phrases and the layout that the meeting sheet and the call list share.
import printf
import unicode/wrapping
import ./bookings { Booking, Leg }
import ./clock
import ./matching { Ride }
import ./names { Name }

const page_width = 80
const indent = 9

// The lines of one entry. All of the files' text is printed through here or `heading`, so that a
// line break or an escape in a cell can't forge or hide an entry.
pub fn entry(label: Str, title: Str, paragraphs: [Text]) -> Text {
  claim result.starts_with(first_line(label, title))

  var text = first_line(label, title)
  for paragraph in paragraphs {
    safe = printf.replace_control_chars(paragraph)
    for line in wrapping.at_spaces(safe, F64(page_width - indent), word => F64(word.char_count())) {
      text.add("{" ".repeat(indent)}{line}\n")
    }
  }

  text
}

pub fn first_line(label: Str, title: Str) -> Text {
  claim result.contains(printf.replace_control_chars(title))

  "{"  {label}".pad_end(indent)}{printf.replace_control_chars(title)}\n"
}

pub fn heading(title: Str) -> Text { "\n{printf.replace_control_chars(title)}\n" }

// As in "B101 Ann Lee (step-free, 5 min extra)".
pub fn passenger(booking: Booking) -> Text {
  claim result.starts_with(booking.reference.text)

  var needs = List<Text>()
  if booking.details is :journey(journey) {
    if journey.needs.is_step_free { needs.push("step-free") }
    if journey.needs.extra_minutes > 0 { needs.push("{journey.needs.extra_minutes} min extra") }
  }

  name = if booking.passenger.is_empty() { "(no name)" } else { booking.passenger }
  if needs.is_empty() { return "{booking.reference} {name}" }
  "{booking.reference} {name} ({needs.join(", ")})"
}

pub fn train(ride: Ride) -> Text {
  if ride.portion is some(portion) { "{ride.train} ({portion} portion)" } else { "{ride.train}" }
}

// As in "1A10, 09:00 to 10:00".
pub fn booked_train(leg: Leg) -> Text {
  times = "{clock.format(leg.departs)} to {clock.format(leg.arrives)}"
  if leg.train is some(number) { "{number}, {times}" } else { times }
}

// The walks don't say which places are platforms, so this goes by the look of the name.
pub fn place(name: Name) -> Text {
  is_platform = name.text.size == 1 or name.text.get(0) is some(first) and first.is_digit()
  if is_platform { "platform {name}" } else { name.text }
}

test "a place is called a platform if it looks like one" {
  expect ["4a", "B", "footbridge"].map(name => place(Name(name)))
    == ["platform 4a", "platform B", "footbridge"]
}

test "an entry is wrapped, and can't be broken by what's in a cell" {
  expect entry("09:00", "A\nB", ["{"x".repeat(69)} y z\u{1b}"])
    == "  09:00  A\u{fffd}B\n         {"x".repeat(69)} y\n         z\u{fffd}\n"
}

expect heading("A\nB") == "\nA\u{fffd}B\n"
