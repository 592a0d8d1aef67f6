import ./examples { booked_leg, direct, timetable_of }

// The train and portion of each ride that's accepted.
fn accepted(lines: Str) -> Text {
  found = identify(timetable_of(lines), booked_leg(), 10)
  ([found.ride] + found.coupled)
    .map(ride => "{ride.train} {ride.portion?.text else "-"}")
    .join(", ")
}

test "a renumbered train is found by its stops and times, even if its old number is in use" {
  expect accepted(direct("1A10", "09:05", "10:05") + direct("2B20", "09:00", "10:00")) == "2B20 -"
}

test "a train may move by the tolerance at each end, and no more" {
  expect accepted(direct("2B20", each("08:50", "09:10"), each("09:50", "10:10"))) == "2B20 -"
  expect accepted(direct("2B20", each("08:49", "09:11"), "10:00")) fails :no_train
  expect accepted(direct("2B20", "09:00", each("09:49", "10:11"))) fails :no_train
}

test "the nearest train is taken, but not one of two that are equally near" {
  earlier = direct("E", "08:56", "09:56")
  expect accepted(earlier + direct("L", "09:03", "10:03")) == "L -"
  expect accepted(earlier + direct("L", "09:04", "10:04")) fails :ambiguous(_, _)
}

test "only the portion that serves both stops is accepted" {
  front = "7,front,A,,09:00,1,\n7,front,B,09:30,09:32,1,\n7,front,D,10:00,,1,\n"
  expect accepted(front + "7,rear,A,,09:00,1,\n7,rear,B,09:30,09:35,1,\n7,rear,C,10:00,,1,")
    == "7 rear"
  expect accepted(front + "7,rear,B,,09:35,1,\n7,rear,C,10:00,,1,") fails :no_train
}

test "portions that run together are one train" {
  front = "7,front,A,,09:00,1,\n7,front,C,10:00,,2,\n"
  expect accepted(front + "7,rear,A,,09:00,1,\n7,rear,C,10:00,,2,") == "7 front, 7 rear"
  expect accepted(front + direct("8", "09:00", "10:00")) == "7 front, 8 -"
  expect accepted(front + "7,rear,A,,09:00,1,\n7,rear,C,10:00,,3,") == "7 front"
  expect accepted(front + "8,,A,,09:00,4,\n8,,C,10:00,,3,") fails :ambiguous(_, _)
}

test "the train has to pick up at the first stop, and then set down at the second" {
  lines = each(
    "7,,X,,08:00,1,\n7,,A,09:00,,1,\n7,,C,10:00,,1,",
    "7,,A,,09:00,1,\n7,,C,,10:00,1,\n7,,D,11:00,,1,",
    "7,,A,,09:00,1,\n7,,B,09:20,,1,\n7,,D,,09:40,1,\n7,,C,10:00,,1,",
    "7,,C,,08:00,1,\n7,,A,09:00,09:00,1,\n7,,D,10:00,,1,",
    "",
  )
  expect accepted(lines) fails :no_train
}

test "on a circular line, the lap at the booked time is taken" {
  lines = "7,,A,,08:00,1,\n7,,C,08:30,08:30,1,\n7,,A,09:00,09:00,3,\n7,,C,10:00,,4,"
  ride = identify(timetable_of(lines), booked_leg(), 10).ride
  expect ride.board.platform == Name("3") and ride.alight.platform == Name("4")
}

test "a cancelled train isn't confused with its neighbor, but can be replaced" {
  cancelled = direct("7", "09:00", "10:00", "cancelled")
  expect accepted(cancelled) fails :cancelled(_)
  expect accepted("7,,A,,09:00,1,\n7,,C,10:00,,2,cancelled") fails :cancelled(_)
  expect accepted(cancelled + direct("8", "09:05", "10:05")) fails :cancelled(_)
  expect accepted(cancelled + direct("8", "09:00", "10:00")) == "8 -"
}

test "a shortened train that keeps its number isn't confused with its neighbor" {
  shortened =
    each("1A10,,A,,09:00,1,\n1A10,,B,09:30,,1,\n", "1A10,,B,,09:30,1,\n1A10,,C,10:00,,1,\n")
  expect accepted(shortened + direct("8", "09:05", "10:05")) fails :doubtful(_, _)
  expect accepted(shortened + direct("8", "09:00", "10:00")) == "8 -"
}

// A portion that passes B, and may stop at A before and at C after. Its times are in minutes from
// the booked ones.
type Shift = Int where -3 <= it <= 3
data Run { at_a: Stopping, at_c: Stopping, leaves: Shift, arrives: Shift, uses_bay: Bool }

// Stopping has two cases, so that it's generated more often.
type Stopping = stops | also_stops | cancelled | absent

const run_trains = ["7", "7", "8", "1A10"]
const run_portions = ["front", "rear", "", ""]

fn rows_of(number: Int, run: Run) -> Text {
  start = "{run_trains[number]},{run_portions[number]}"
  var lines = ""
  if run.at_a is not :absent {
    status = if run.at_a is :cancelled { "cancelled" } else { "" }
    lines.add(
      "{start},A,,{clock.format(540 + run.leaves)},{if run.uses_bay { 2 } else { 1 }},{status}\n"
    )
  }

  lines.add("{start},B,09:30,09:31,1,\n")
  if run.at_c is not :absent {
    status = if run.at_c is :cancelled { "cancelled" } else { "" }
    lines.add("{start},C,{clock.format(600 + run.arrives)},,1,{status}\n")
  }

  lines
}

// The run to accept with a tolerance of 2 minutes, by the rules as README.md and NOTES.md word
// them.
fn model_choice(runs: [Run]) -> Int? {
  var fitting = List<(Int, Bool, Int)>()
  for number, run in runs {
    if run.at_a is :absent or run.at_c is :absent { continue }
    if run.leaves.abs() > 2 or run.arrives.abs() > 2 { continue }
    is_cancelled = run.at_a is :cancelled or run.at_c is :cancelled
    fitting.push((run.leaves.abs() + run.arrives.abs(), is_cancelled, number))
  }

  fitting.sort()
  (distance, _, chosen) = try fitting.first_where(((_, is_cancelled, _)) => not is_cancelled)
  best = runs[chosen]
  for (other_distance, is_cancelled, number) in fitting {
    other = runs[number]
    is_coupled =
      (other.leaves, other.arrives, other.uses_bay) == (best.leaves, best.arrives, best.uses_bay)
    if is_coupled or run_trains[number] == run_trains[chosen] { continue }
    if other_distance < distance or (other_distance == distance and not is_cancelled) {
      return none
    }
  }

  booked = runs[3]
  if booked.at_a is not :absent and booked.leaves.abs() < best.leaves.abs() { return none }
  if booked.at_c is not :absent and booked.arrives.abs() < best.arrives.abs() { return none }
  chosen
}

test "accepts just the train that a plain model does" (runs: [Run; 4]) {
  var lines = ""
  for number, run in runs { lines.add(rows_of(number, run)) }

  expected = model_choice(runs).map(number => "{run_trains[number]} {run_portions[number]}")
  ride: Ride? = identify(timetable_of(lines), booked_leg(), 2).ride catch _ { none }
  expect ride.map(found => "{found.train} {found.portion?.text else ""}") == expected
}
