import ./examples { booked_leg, timetable_of }

// When a portion stops at one end of the booked leg.
table Stopping | delay: Int {
  on_time      | 0
  nearly       | 5
  much_later   | 20
}

data Run { at_a: Stopping?, at_c: Stopping? }

fn Run.rows(self, portion: Str) -> Text {
  var lines = ""
  if @at_a is some(stop) {
    lines.add("{portion},A,,{clock.format(540 + stop.delay)},1,\n")
  }

  if @at_c is some(stop) {
    lines.add("{portion},C,{clock.format(600 + stop.delay)},,1,\n")
  }

  lines
}

fn Run.makes_trip(self) -> Bool { @at_a is not none and @at_c is not none }

fn Run.is_near(self) -> Bool {
  @at_a is some(:on_time | :nearly) or @at_c is some(:on_time | :nearly)
}

fn blamed(clue: Clue?) -> Text? {
  match try clue {
    :unknown_station(_) | :retimed(_) => none
    :divided(train, _, _) | :misses_destination(train, _) | :misses_origin(train, _) => train.text
  }
}

test "never blames a train that makes the trip, and blames the booked one before any other" (
  booked: [Run; 2],
  other: [Run; 2],
) {
  lines = "9,,A,,12:00,1,\n"
    + booked[0].rows("1A10,front")
    + booked[1].rows("1A10,rear")
    + other[0].rows("0B20,front")
    + other[1].rows("0B20,rear")
  train = blamed(find_clue(timetable_of(lines), booked_leg(), 10, :no_train))

  if other.any(run => run.makes_trip()) { expect train != "0B20" }
  expect (train == "1A10")
    == (booked.any(run => run.is_near()) and not booked.any(run => run.makes_trip()))
}
