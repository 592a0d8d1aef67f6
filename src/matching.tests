import ./examples { booked_leg, direct, timetable_of }

// The train and portion of each ride that's accepted.
fn accepted(lines: Str) -> Text {
  found = identify(timetable_of(lines), booked_leg(), 10)
  ([found.ride] + found.coupled)
    .map(ride => "{ride.train} {ride.portion?.text else "-"}")
    .join(", ")
}

test "a renumbered train is found by its stops and times, even if its old number is in use" {
  expect accepted(direct("1A10", "09:05", "10:05") + direct("2B20", "09:00", "10:00")) == "2B20 -"
}

test "a train may move by the tolerance at each end, and no more" {
  expect accepted(direct("2B20", each("08:50", "09:10"), each("09:50", "10:10"))) == "2B20 -"
  expect accepted(direct("2B20", each("08:49", "09:11"), "10:00")) fails :no_train
  expect accepted(direct("2B20", "09:00", each("09:49", "10:11"))) fails :no_train
}

test "the nearest train is taken, but not one of two that are equally near" {
  earlier = direct("E", "08:56", "09:56")
  expect accepted(earlier + direct("L", "09:03", "10:03")) == "L -"
  expect accepted(earlier + direct("L", "09:04", "10:04")) fails :ambiguous(_, _)
}

test "only the portion that serves both stops is accepted" {
  front = "7,front,A,,09:00,1,\n7,front,B,09:30,09:32,1,\n7,front,D,10:00,,1,\n"
  expect accepted(front + "7,rear,A,,09:00,1,\n7,rear,B,09:30,09:35,1,\n7,rear,C,10:00,,1,")
    == "7 rear"
  expect accepted(front + "7,rear,B,,09:35,1,\n7,rear,C,10:00,,1,") fails :no_train
}

test "portions that run together are one train" {
  front = "7,front,A,,09:00,1,\n7,front,C,10:00,,2,\n"
  expect accepted(front + "7,rear,A,,09:00,1,\n7,rear,C,10:00,,2,") == "7 front, 7 rear"
  expect accepted(front + direct("8", "09:00", "10:00")) == "7 front, 8 -"
  expect accepted(front + "7,rear,A,,09:00,1,\n7,rear,C,10:00,,3,") == "7 front"
  expect accepted(front + "8,,A,,09:00,4,\n8,,C,10:00,,3,") fails :ambiguous(_, _)
}

test "the train has to pick up at the first stop, and then set down at the second" {
  lines = each(
    "7,,X,,08:00,1,\n7,,A,09:00,,1,\n7,,C,10:00,,1,",
    "7,,A,,09:00,1,\n7,,C,,10:00,1,\n7,,D,11:00,,1,",
    "7,,A,,09:00,1,\n7,,B,09:20,,1,\n7,,D,,09:40,1,\n7,,C,10:00,,1,",
    "7,,C,,08:00,1,\n7,,A,09:00,09:00,1,\n7,,D,10:00,,1,",
    "",
  )
  expect accepted(lines) fails :no_train
}

test "on a circular line, the lap at the booked time is taken" {
  lines = "7,,A,,08:00,1,\n7,,C,08:30,08:30,1,\n7,,A,09:00,09:00,3,\n7,,C,10:00,,4,"
  ride = identify(timetable_of(lines), booked_leg(), 10).ride
  expect ride.board.platform == Name("3") and ride.alight.platform == Name("4")
}

test "a cancelled train isn't confused with its neighbor, but can be replaced" {
  cancelled = direct("7", "09:00", "10:00", "cancelled")
  expect accepted(cancelled) fails :cancelled(_)
  expect accepted("7,,A,,09:00,1,\n7,,C,10:00,,2,cancelled") fails :cancelled(_)
  expect accepted(cancelled + direct("8", "09:05", "10:05")) fails :cancelled(_)
  expect accepted(cancelled + direct("8", "09:00", "10:00")) == "8 -"
}

test "a shortened train that keeps its number isn't confused with its neighbor" {
  shortened =
    each("1A10,,A,,09:00,1,\n1A10,,B,09:30,,1,\n", "1A10,,B,,09:30,1,\n1A10,,C,10:00,,1,\n")
  expect accepted(shortened + direct("8", "09:05", "10:05")) fails :doubtful(_, _)
  expect accepted(shortened + direct("8", "09:00", "10:00")) == "8 -"
}
