import ./examples { bookings_of, calling, three_trips, timetable_of }
import ./wording

// The stations and the train of each stretch of `three_trips`.
fn stretches_on(trains: Str) -> List<Text> {
  :journey(journey) = bookings_of(three_trips)[0].details else panic("the booking is readable")
  longest = find_longest(timetable_of(trains), journey.legs, 10)
  expect longest.furthest == longest.first_named
  longest.furthest.map(stretch => {
    way = stretch.legs[0].from.text + stretch.legs.map(leg => leg.to.text).join("")
    match stretch.train {
      :found(train) => "{way} {wording.portions(train)}"
      :missing(_) => "{way} missing"
    }
  })
}

test "trips in a row on one train are one stretch" {
  expect stretches_on(calling("7,", "ABCD")) == ["ABCD 7"]
  expect stretches_on(calling("7,", "ABC") + calling("8,", "CD")) == ["ABC 7", "CD 8"]
  expect stretches_on(calling("7,", "AB") + calling("8,", "BCD")) == ["AB 7", "BCD 8"]
}

test "another train is a change, even if it has made as many stops" {
  expect stretches_on(calling("7,", "AB") + "8,,X,,09:00,1,\n" + calling("8,", "BCD"))
    == ["AB 7", "BCD 8"]
}

test "a stretch has only the portions that go all the way" {
  rear = calling("7,rear", "ABCD")
  expect stretches_on(rear + calling(each("7,front", "6,"), each("AB", "ABC", "BC", "BCD", "CD")))
    == ["ABCD 7 (rear portion)"]
  expect stretches_on(rear + calling("7,front", "ABCD") + calling("6,", "ABC"))
    == ["ABCD 7 (front portion) or 7 (rear portion)"]
}

test "another portion of the same train is a change, which is made as late as it can be" {
  rear = "7,rear,X,,09:00,1,\n" + calling("7,rear", "BCD")
  expect stretches_on(calling("7,front", "AB") + rear)
    == ["AB 7 (front portion)", "BCD 7 (rear portion)"]
  expect stretches_on(calling("7,front", "ABC") + rear)
    == ["ABC 7 (front portion)", "CD 7 (rear portion)"]
}

test "a train that comes round again is a change" {
  lap = "7,,A,,09:00,1,\n7,,B,09:30,09:31,1,\n7,,X,09:32,09:33,1,\n7,,B,09:34,09:35,1,\n"
  expect stretches_on(lap + calling("7,", "CD")) == ["AB 7", "BCD 7"]
}

test "nobody stays on across a trip whose train is missing" {
  through = calling("7,", "ABCD")
  expect stretches_on(through.replace("09:35", each("09:46", ""))) == ["AB 7", "BC missing", "CD 7"]
  expect stretches_on(through.replace("09:35,1,", "09:35,1,cancelled"))
    == ["AB missing", "BC missing", "CD 7"]
}

test "of two equally near laps the earlier is taken, even if the later runs through" {
  laps = "7,,A,,09:00,1,\n7,,B,09:28,09:29,1,\n7,,X,09:30,09:31,1,\n7,,B,09:32,09:35,1,\n"
  expect stretches_on(laps + calling("7,", "CD")) == ["AB 7", "BCD 7"]
}
