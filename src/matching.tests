import ./examples { booked_leg, direct, timetable_of }

// The train and portion of each ride that's accepted.
fn accepted(lines: Str, leg: Leg = booked_leg(), tolerance: Minutes = 10) -> Text {
  found = identify(timetable_of(lines), leg, tolerance)[0]
  ([found.ride] + found.coupled)
    .map(ride => "{ride.train} {ride.portion?.text else "-"}")
    .join(", ")
}

test "a renumbered train is found by its stops and times, even if its old number is in use" {
  expect accepted(direct("1A10", "09:05", "10:05") + direct("2B20", "09:00", "10:00")) == "2B20 -"
}

test "a train may move by the tolerance at each end, and no more" {
  expect accepted(direct("2B20", each("08:50", "09:10"), each("09:50", "10:10"))) == "2B20 -"
  expect accepted(direct("2B20", each("08:49", "09:11"), "10:00")) fails :no_train
  expect accepted(direct("2B20", "09:00", each("09:49", "10:11"))) fails :no_train
}

test "the nearest train is taken, but not one of two that are equally near" {
  earlier = direct("E", "08:56", "09:56")
  expect accepted(earlier + direct("L", "09:03", "10:03")) == "L -"
  expect accepted(earlier + direct("L", "09:04", "10:04")) fails :ambiguous(_, _)
}

test "only the portion that serves both stops is accepted" {
  front = "7,front,A,,09:00,1,\n7,front,B,09:30,09:32,1,\n7,front,D,10:00,,1,\n"
  expect accepted(front + "7,rear,A,,09:00,1,\n7,rear,B,09:30,09:35,1,\n7,rear,C,10:00,,1,")
    == "7 rear"
  expect accepted(front + "7,rear,B,,09:35,1,\n7,rear,C,10:00,,1,") fails :no_train
}

test "portions that run together are one train" {
  front = "7,front,A,,09:00,1,\n7,front,C,10:00,,2,\n"
  expect accepted(front + "7,rear,A,,09:00,1,\n7,rear,C,10:00,,2,") == "7 front, 7 rear"
  expect accepted("7,Rear,A,,09:00,1,\n7,Rear,C,10:00,,2,\n" + front) == "7 front, 7 Rear"
  expect accepted(front + direct("8", "09:00", "10:00")) == "7 front, 8 -"
  expect accepted(front + "7,rear,A,,09:00,1,\n7,rear,C,10:00,,3,") == "7 front"
  expect accepted(front + "8,,A,,09:00,4,\n8,,C,10:00,,3,") fails :ambiguous(_, _)
}

test "a cancelled portion doesn't count against a train that its other portion is coupled to" {
  t1 = direct("T1", "09:02", "10:02")
  t2 = """
    T2,front,A,,09:02,1,
    T2,front,C,10:02,,2,
    T2,rear,A,,09:00,1,cancelled
    T2,rear,C,10:00,,2,cancelled

    """
  lines = each(t1 + t2, t2 + t1)
  booked: Name? = each(some(Name("T2")), some(Name("T1")), none)
  expect accepted(lines, Leg { ..booked_leg(), train: booked }) == "T1 -, T2 front"
}

test "a portion doesn't tie with a train that its other portion is coupled to" {
  front = "7,front,A,,09:00,1,\n7,front,C,10:00,,3,\n"
  rear = "7,rear,A,,09:00,1,\n7,rear,C,10:00,,2,\n"
  other = direct("8", "09:00", "10:00")
  expect accepted(each(front + rear + other, other + rear + front)) == "7 rear, 8 -"
}

test "the train has to pick up at the first stop, and then set down at the second" {
  lines = each(
    "7,,X,,08:00,1,\n7,,A,09:00,,1,\n7,,C,10:00,,1,",
    "7,,A,,09:00,1,\n7,,C,,10:00,1,\n7,,D,11:00,,1,",
    "7,,A,,09:00,1,\n7,,B,09:20,,1,\n7,,D,,09:40,1,\n7,,C,10:00,,1,",
    "7,,C,,08:00,1,\n7,,A,09:00,09:00,1,\n7,,D,10:00,,1,",
    "",
  )
  expect accepted(lines) fails :no_train
}

test "on a circular line, the lap at the booked time is taken" {
  lines = "7,,A,,08:00,1,\n7,,C,08:30,08:30,1,\n7,,A,09:00,09:00,3,\n7,,C,10:00,,4,"
  ride = identify(timetable_of(lines), booked_leg(), 10)[0].ride
  expect ride.board.platform == Name("3") and ride.alight.platform == Name("4")
}

test "a cancelled train isn't confused with its neighbor, but can be replaced" {
  cancelled = direct("7", "09:00", "10:00", "cancelled")
  expect accepted(cancelled) fails :cancelled(_)
  expect accepted("7,,A,,09:00,1,\n7,,C,10:00,,2,cancelled") fails :cancelled(_)
  expect accepted(cancelled + direct("8", "09:05", "10:05")) fails :cancelled(_)
  expect accepted(cancelled + direct("8", "09:00", "10:00")) == "8 -"
}

test "a shortened train that keeps its number isn't confused with its neighbor" {
  shortened =
    each("1A10,,A,,09:00,1,\n1A10,,B,09:30,,1,\n", "1A10,,B,,09:30,1,\n1A10,,C,10:00,,1,\n")
  expect accepted(shortened + direct("8", "09:05", "10:05")) fails :doubtful(_, _)
  expect accepted(shortened + direct("8", "09:00", "10:00")) == "8 -"
}

// A portion that passes B, and may stop at A before and at C after. Its times are in minutes from
// the booked ones.
type Shift = Int where -3 <= it <= 3
data Run { at_a: Stopping, at_c: Stopping, leaves: Shift, arrives: Shift, uses_bay: Bool }

// Stopping has two cases, so that it's generated more often.
type Stopping = stops | also_stops | cancelled | absent

// These are in the order in which ties are broken.
const run_trains = ["6", "7", "7", "8"]
const run_portions = ["", "front", "rear", ""]

fn rows_of(number: Int, run: Run) -> Text {
  start = "{run_trains[number]},{run_portions[number]}"
  var lines = ""
  if run.at_a is not :absent {
    status = if run.at_a is :cancelled { "cancelled" } else { "" }
    lines.add(
      "{start},A,,{clock.format(540 + run.leaves)},{if run.uses_bay { 2 } else { 1 }},{status}\n"
    )
  }

  lines.add("{start},B,09:30,09:31,1,\n")
  if run.at_c is not :absent {
    status = if run.at_c is :cancelled { "cancelled" } else { "" }
    lines.add("{start},C,{clock.format(600 + run.arrives)},,1,{status}\n")
  }

  lines
}

fn Run.distance(self) -> Int { @leaves.abs() + @arrives.abs() }

fn Run.is_cancelled(self) -> Bool { @at_a is :cancelled or @at_c is :cancelled }

fn Run.trip(self) -> (Int, Int, Bool) { (@leaves, @arrives, @uses_bay) }

// The runs to accept with a tolerance of 2 minutes, by the rules as README.md and NOTES.md word
// them.
fn model_choice(runs: [Run], booked: Str) -> List<Int> {
  all: List<Int> = [0, 1, 2, 3]
  fitting = all.filter(at => {
    run = runs[at]
    run.at_a is not :absent
      and run.at_c is not :absent
      and max(run.leaves.abs(), run.arrives.abs()) <= 2
  })

  running = fitting.filter(at => not runs[at].is_cancelled())
  for chosen in running {
    best = runs[chosen]
    if running.any(at => runs[at].distance() < best.distance()) { continue }

    coupled = running.filter(at => runs[at].trip() == best.trip())
    others = all.filter(at => not coupled.any(own => run_trains[own] == run_trains[at]))
    has_rival = others.any(at => {
      run = runs[at]
      is_nearer = fitting.has(at) and run.distance() < best.distance()
      is_tied = running.has(at) and run.distance() == best.distance()
      leaves_nearer = run.at_a is not :absent and run.leaves.abs() < best.leaves.abs()
      arrives_nearer = run.at_c is not :absent and run.arrives.abs() < best.arrives.abs()
      is_nearer or is_tied or (run_trains[at] == booked and (leaves_nearer or arrives_nearer))
    })

    if not has_rival { return coupled }
  }

  []
}

fn expect_as_modeled(runs: [Run], booked: Str, orders: [[Int; 4]]) {
  expected = model_choice(runs, booked)
    .map(at => "{run_trains[at]} {if run_portions[at] == "" { "-" } else { run_portions[at] }}")
    .join(", ")
  leg = Leg { ..booked_leg(), train: Name(booked) }
  for order in orders {
    lines = order.map(at => rows_of(at, runs[at])).join("")
    expect (accepted(lines, leg, 2) catch _ { "" }) == expected
  }
}

// Each run comes first once.
const four_orders = [[0, 1, 2, 3], [3, 2, 1, 0], [1, 3, 0, 2], [2, 0, 3, 1]]

test "accepts just the train that a plain model does, in any order" (runs: [Run; 4]) {
  expect_as_modeled(runs, each("6", "7", "8", "1A10"), four_orders)
}

// Generated runs are seldom coupled, so this tries every mix of a few that are.
test "agrees with the model wherever portions are coupled, tied or cancelled" {
  late = Run { at_a: :stops, at_c: :stops, leaves: 1, arrives: 1, uses_bay: false }
  kinds = [
    late,
    Run { ..late, uses_bay: true },
    Run { ..late, leaves: 0, arrives: 2 },
    Run { ..late, leaves: 0, arrives: 0, at_c: :cancelled },
    Run { ..late, leaves: 0, at_c: :absent },
  ]
  for mix in 0..625 {
    runs = [1, 5, 25, 125].map(place => kinds[mix / place % 5])
    for booked in ["7", "8"] { expect_as_modeled(runs, booked, four_orders[..2]) }
  }
}
