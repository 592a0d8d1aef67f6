import ./examples { timetable_of }
import ./rows { BadRow }

fn runs(lines: Str) -> List<Text> {
  var found = List<Text>()
  for portion in timetable_of(lines).portions {
    var start = 0
    while start < portion.stops.size {
      end = portion.end_of_run(start)
      stations = portion.stops[start..end].map(stop => stop.station.text)
      found.push("{portion.train}:{stations.join("")}")
      start = end
    }
  }

  found
}

test "each portion has its own run, even if the rows are mixed" {
  lines = """
    1,front,A,,09:00,1,
    1,rear,A,,09:00,1,
    2,,A,,09:05,2,
    1,Front,B,09:30,,1,
    1,rear,C,09:40,,1,
    2,,B,24:10,,,cancelled
    """
  expect runs(lines) == ["1:AB", "1:AC", "2:AB"]

  timetable = timetable_of(lines)
  stops = timetable.stops_at(Name("b")).map(position => timetable.stop(position))
  expect stops.map(stop => stop.is_cancelled) == [false, true]
  expect stops[1].arrives == 1450 and stops[1].departs is none and stops[1].platform is none
  expect timetable.stops_at(Name("D")).is_empty()
}

test "a platform is blank just if it's marked as not yet known, or has no letter or digit" (
  capitals: u8,
) {
  blanks = [
    "",
    "tbc",
    "tba",
    "tbd",
    "n/a",
    "unknown",
    " tbc\u{a0}",
    "-",
    "?",
    "(?)",
    "—",
    "\u{200b}",
  ]
  real = ["0", "4a", "-1", "2?", "bay", "é", "٣", "北", "tbc 2", "t.b.c.", "na", "none", "tb"]
  (word, is_blank) = if each(true, false) { (each(blanks), true) } else { (each(real), false) }
  cell = List
    .filled_by(word.char_count(), at => {
      letter = "{word.char_list()[at]}"
      if (capitals >> at) % 2 == 1 { unicode.upper(letter) } else { letter }
    })
    .join("")

  timetable = timetable_of("1,,A,,09:00,{cell},{each("", "cancelled")}")
  expect timetable.portions[0].stops[0].platform?.text == if is_blank { none } else { some(cell) }
  expect timetable.has_platform(Name("A"), Name(cell)) == not is_blank
}

test "a train that's cut in the middle becomes two runs" {
  lines = """
    1,,A,,09:00,1,
    1,,B,09:10,,1,
    1,,C,09:20,09:21,1,cancelled
    1,,D,,09:30,1,
    1,,E,09:40,,1,
    """
  expect runs(lines) == ["1:ABC", "1:DE"]
}

test "cancelling the stop on either side of a cut doesn't join the two runs" {
  before = each("", "cancelled")
  after = each("", "cancelled")
  expect runs("1,,A,,09:00,1,\n1,,B,09:10,,1,{before}\n1,,D,,09:30,1,{after}\n1,,E,09:40,,1,")
    == ["1:AB", "1:DE"]
}

test "stops that only pick up or only set down don't cut a train" {
  expect runs("1,,A,,09:00,1,\n1,,B,,09:10,1,\n1,,C,09:20,,1,\n1,,D,09:30,,1,") == ["1:ABCD"]
}

test "a cancelled stop may keep its old time" {
  expect runs("1,,A,,09:20,1,\n1,,B,09:10,09:11,1,cancelled\n1,,C,09:40,,1,") == ["1:ABC"]
}

test "refuses a timetable that can't be right" {
  second_row = each(
    "1,,B,00:10,,1,",
    "1,,B,23:59,23:58,1,",
    "1,,B,,,1,",
    "1,rear,B,23:59,,1,",
    "1,,,23:59,,1,",
    ",,B,23:59,,1,",
    "1,,B,23:59,,1,canceled?",
  )
  expect timetable_of("1,,A,,23:50,1,\n{second_row}") fails BadRow { line: 3, .. }
}

test "refuses a second row for the same stop" {
  second_row = each("1,,A,,09:00,2,", "1,,a,,09:00,1,cancelled")
  expect timetable_of("1,,A,,09:00,1,\n{second_row}") fails BadRow { line: 3, .. }
}

test "times can't go backwards across a cut, as when a train is listed twice" {
  first_run = "T2,,A,,09:00,1,\nT2,,C,10:00,,1,"
  expect timetable_of("{first_run}\nT2,,A,,09:00,4,\nT2,,C,10:00,,1,") fails BadRow {
    line: 4,
    message: backwards,
  }

  expect timetable_of("{first_run}\nT2,,D,,09:59,1,") fails BadRow { line: 4, message: backwards }
  expect runs("{first_run}\nT2,,D,,10:00,1,") == ["T2:AC", "T2:D"]
}

test "a cut that ends at a cancelled stop doesn't hide the rows above it" {
  start = "T2,,A,,09:00,1,\nT2,,C,10:00,,1,\nT2,,D,,10:10,1,cancelled"
  expect timetable_of("{start}\n{each("T2,,E,09:30,,1,", "T2,,C,10:05,,1,")}") fails BadRow {
    line: 5,
    ..,
  }
}

const a_to_c = "T2,,A,,09:00,1,\nT2,,B,09:30,09:31,1,\nT2,,C,10:00,,1,"

test "refuses a stop that's listed again as cancelled, whatever times that row has kept" {
  cancelled =
    each("B,09:30,09:31,1", "b,09:25,09:26,", "B,09:35,09:36,1", "B,,09:31,1", "A,,09:00,1")
  expect timetable_of("{a_to_c}\nT2,,{cancelled},cancelled") fails BadRow { line: 5, .. }
  expect timetable_of("{a_to_c}\nT3,,A,,11:00,1,\nT2,,B,09:30,09:31,1,cancelled") fails BadRow {
    line: 6,
    message: "train T2 already has a row for this stop at B, but a stop is one row",
  }
}

test "refuses a stop that's listed as cancelled and again as running" {
  expect timetable_of("T2,,B,09:30,09:31,1,cancelled\n{a_to_c}") fails BadRow { line: 4, .. }
}

test "a cancelled stop isn't undone by a row a little later, if the train went nowhere between" {
  cancelled = "T2,,B,09:28,09:29,1,cancelled"
  expect timetable_of("{cancelled}\n{a_to_c}") fails BadRow { line: 4, .. }
  expect timetable_of("T2,,A,,09:00,1,\n{cancelled}\nT2,,B,09:30,09:31,1,") fails BadRow {
    line: 4,
    ..,
  }
}

test "refuses a stop that's listed twice, even if the train takes no time to get anywhere" {
  status = each("", "cancelled")
  expect timetable_of("1,,A,,09:00,1,\n1,,B,09:00,,1,\n1,,A,,09:00,4,{status}") fails BadRow {
    line: 4,
    ..,
  }
}

test "a stop may be cancelled twice" {
  row = "1,,B,09:30,09:31,1,cancelled"
  expect runs("1,,A,,09:00,1,\n{row}\n1,,C,10:00,,1,\n{row}") == ["1:ABCB"]
}

test "either lap of a circular line can be cancelled" {
  first = each("", "cancelled")
  second = each("", "cancelled")
  lines = """
    1,,A,,09:00,1,{first}
    1,,B,09:10,09:11,1,
    1,,A,09:20,09:21,1,{second}
    1,,C,09:30,,1,
    """
  expect runs(lines) == ["1:ABAC"]
}

test "the end of a branch can be cancelled, though the junction is listed on both sides of it" {
  lines = """
    1,,A,,09:00,1,
    1,,J,09:10,09:11,1,
    1,,S,09:20,09:21,1,cancelled
    1,,J,09:30,09:31,2,
    1,,C,10:00,,1,
    """
  expect runs(lines) == ["1:AJSJC"]
}

// One stop of a train that wanders among four stations, and never stays at one.
type Step = Int where 1 <= it <= 3
type Wait = Int where 0 <= it <= 2
data Hop { stations_on: Step, running: Step, standing: Wait, is_cancelled: Bool }

test "any of a train's stops can be cancelled by marking their rows" (hops: [Hop; 8]) {
  var lines = "", station = 0, time = 540
  for hop in hops {
    station = (station + hop.stations_on) % 4
    arrives = time + hop.running
    time = arrives + hop.standing
    status = if hop.is_cancelled { "cancelled" } else { "" }
    lines.add("1,,S{station},{clock.format(arrives)},{clock.format(time)},1,{status}\n")
  }

  expect timetable_of(lines).portions[0].stops.map(stop => stop.is_cancelled)
    == hops.map(hop => hop.is_cancelled)[..]
}
