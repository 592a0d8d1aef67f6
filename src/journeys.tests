import random
import ./examples {
  bookings_of, calling, change_at_b, day_of, three_stations, three_trips, two_trains,
}
import ./model_portions { DividedTrain }

fn problems_of(
  booking: Str,
  trains: Str = two_trains,
  walks: Str = three_stations,
) -> List<Problem> {
  match check(day_of(trains, walks), bookings_of(booking)[0]) {
    :works(_, _) => []
    :broken(problems) => problems
  }
}

test "a change needs time to get off, walk and board, and the passenger's extra time" {
  expect problems_of(change_at_b("yes", 4)) == []
  expect problems_of(change_at_b("yes", 5))
    is [:tight_change(_, _, _, TimeNeeded { alighting: 2, walking: 6, boarding: 3, extra: 5 })]
  expect problems_of(change_at_b("no", 8)) == []
  expect problems_of(change_at_b("no", 9)) is [:tight_change(_, _, _, _)]
}

test "a change fails if the second train now leaves before the first arrives" {
  trains = two_trains.replace("09:30", "09:40").replace("09:45", "09:36")
  expect problems_of(change_at_b("no", 0), trains) is [:tight_change(_, _, _, _)]
}

test "the passenger has to reach the first train from the time that they were told" {
  expect problems_of(change_at_b("yes", 4, "08:49")) == []
  expect problems_of(change_at_b("yes", 4, "08:50")) is [:late_meeting(_, _, _, _)]
  expect problems_of(change_at_b("yes", 4, "08:49"), two_trains.replace("09:00", "08:59"))
    is [:late_meeting(_, _, _, _)]
}

test "a closure strands a step-free passenger at any of their stations, and nobody else" {
  way = each("lift,", "ramp,", "level,")
  walks = three_stations.replace(way, "{way}closed")
  expect problems_of(change_at_b("yes", 0), walks: walks) is [:needs_steps(_)]
  expect problems_of(change_at_b("no", 0), walks: walks) == []
}

test "today's platform is used, and it has to be known" {
  expect problems_of(change_at_b("yes", 10), two_trains.replace("09:45,2", "09:45,1")) == []
  expect problems_of(change_at_b("no", 0), two_trains.replace("09:45,2", "09:45,9"))
    is [:no_route(_)]

  (with_platform, without) = each(
    ("09:00,1", "09:00,"),
    ("09:30,,1", "09:30,,"),
    ("09:45,2", "09:45,"),
    ("10:00,,3", "10:00,,"),
  )
  expect problems_of(change_at_b("no", 0), two_trains.replace(with_platform, without))
    is [:no_platform(_, _)]
}

test "a journey can start and end at a station with no walks, but can't change platform there" {
  expect problems_of(change_at_b("yes", 0), walks: "B,1,2,6,ramp,") == []
  expect problems_of(change_at_b("yes", 0), walks: "") is [:no_route(_)]
}

test "every problem is found, and not only the first" {
  walks = three_stations.replace("level,", "level,closed")
  expect problems_of(change_at_b("yes", 20), walks: walks)
    is [:late_meeting(_, _, _, _), :tight_change(_, _, _, _), :needs_steps(_)]
  expect problems_of(change_at_b("yes", 20), two_trains.replace("09:00", "07:00"), walks)
    is [:no_match(_, :no_train), :needs_steps(_)]
}

test "a missing platform or route doesn't hide that the next train will have left" {
  missed = two_trains.replace("09:30", "09:40").replace("09:45", "09:36")
  expect problems_of(change_at_b("yes", 0), missed.replace("09:36,2", "09:36,"))
    is [:no_platform(_, _), :tight_change(_, _, _, _)]
  expect problems_of(change_at_b("yes", 0), missed, "B,1,2,2,stairs,")
    is [:needs_steps(_), :tight_change(_, _, _, _)]
}

test "a booking that's unreadable or for another day isn't checked" {
  expect problems_of(change_at_b("maybe", 0)) is [:unreadable(_)]
  expect problems_of(change_at_b("no", 0).replace("01-07", "01-08")) is [:other_day(_)]
}

// The claims rule out accepting a journey that doesn't work. This also rules out needless calls.
test "a journey works exactly when there's a way and enough time" {
  is_step_free = each(false, true)
  is_ramp_closed = each(false, true)
  extra = each(0, 3, 4, 8)
  leaves_a = each(-8, -5, 0)
  reaches_b = each(-1, 0, 1)
  leaves_b = each(-1, 0, 1)

  trains = two_trains
    .replace("09:00", clock.format(540 + leaves_a))
    .replace("09:30", clock.format(570 + reaches_b))
    .replace("09:45", clock.format(585 + leaves_b))
  walks = three_stations.replace("ramp,", if is_ramp_closed { "ramp,closed" } else { "ramp," })
  booking = change_at_b(if is_step_free { "yes" } else { "no" }, extra, "08:45")

  (walk_at_a, walk_at_b) = if is_step_free { (4, 6) } else { (1, 2) }
  should_work = not (is_step_free and is_ramp_closed)
    and 15 + leaves_a >= walk_at_a + 3 + extra
    and 15 + leaves_b - reaches_b >= 2 + walk_at_b + 3 + extra
  expect problems_of(booking, trains, walks).is_empty() == should_work
}

// What's gone wrong with one of `two_trains`.
data Faults { is_missing: Bool, lacks_first_platform: Bool, lacks_second_platform: Bool }

fn Faults.rows(self, first: Str, second: Str) -> Text {
  if @is_missing { return "" }
  upper = if @lacks_first_platform { first.cut_last(',').0 + "," } else { first }
  lower = if @lacks_second_platform { second.cut_last(',').0 + "," } else { second }
  "{upper},\n{lower},\n"
}

fn summary(problem: Problem) -> Text {
  match problem {
    :no_match(leg, _) => "no train from {leg.from}"
    :no_platform(station, end) => "no platform at {station} {clock.format(end.time)}"
    :needs_steps(transfer) => "steps at {transfer.station}"
    :no_entrance(station) => "no entrance at {station}"
    :late_meeting(station, _, _, _) | :tight_change(station, _, _, _) => "no time at {station}"
    else => "something else"
  }
}

test "each fault that can be seen is reported once, whatever else is wrong" (
  first: Faults,
  second: Faults,
) {
  has_steps = each(false, true)
  is_short_of_time = each(false, true)
  trains =
    first.rows("7,,A,,09:00,1", "7,,B,09:30,,1") + second.rows("8,,B,,09:45,2", "8,,C,10:00,,3")
  way = if has_steps { "stairs" } else { "lift" }
  walks = ["A,entrance,1", "B,1,2", "C,3,entrance"].map(ends => "{ends},1,{way},").join("\n")
  booking = change_at_b("yes", if is_short_of_time { 30 } else { 0 })

  (has_first, has_second) = (not first.is_missing, not second.is_missing)
  can_change = has_first and has_second
  has_both_at_b = not first.lacks_second_platform and not second.lacks_first_platform
  faults = [
    (not has_first, "no train from A"),
    (has_first and first.lacks_first_platform, "no platform at A 09:00"),
    (has_first and not first.lacks_first_platform and has_steps, "steps at A"),
    (has_first and is_short_of_time, "no time at A"),
    (has_first and first.lacks_second_platform, "no platform at B 09:30"),
    (not has_second, "no train from B"),
    (has_second and second.lacks_first_platform, "no platform at B 09:45"),
    (can_change and has_both_at_b and has_steps, "steps at B"),
    (can_change and is_short_of_time, "no time at B"),
    (has_second and second.lacks_second_platform, "no platform at C 10:00"),
    (has_second and not second.lacks_second_platform and has_steps, "steps at C"),
  ]
  expect problems_of(booking, trains, walks).map(summary)
    == faults.filter(((is_seen, _)) => is_seen).map(((_, words)) => copy words)
}

// What the walks have for a station at one end of a journey.
table Layout  | lacks_entrance: Bool {
  no_walks    | false
  entrance    | false
  hall        | true
  closed_hall | true
}

fn Layout.rows(self, station: Str, platform: Int) -> Text {
  match self {
    :no_walks => ""
    :entrance => "{station},{platform},Entrance,1,lift,\n"
    :hall => "{station},{platform},hall,1,lift,\n"
    :closed_hall => "{station},{platform},hall,1,lift,closed\n".repeat(2)
  }
}

test "a missing entrance is reported just to a step-free passenger, at each end" (
  first: Faults,
  second: Faults,
) {
  (at_a, at_c) = (each(Layout.all), each(Layout.all))
  is_step_free = each(false, true)
  trains =
    first.rows("7,,A,,09:00,1", "7,,B,09:30,,1") + second.rows("8,,B,,09:45,2", "8,,C,10:00,,3")
  walks = at_a.rows("a", 1) + "B,1,2,1,lift,\n" + at_c.rows("c", 3)
  booking = change_at_b(if is_step_free { "yes" } else { "no" }, 0)

  var expected = List<Text>()
  if is_step_free and at_a.lacks_entrance and not first.is_missing {
    expected.push("no entrance at A")
  }

  if is_step_free and at_c.lacks_entrance and not second.is_missing {
    expected.push("no entrance at C")
  }

  problems = problems_of(booking, trains, walks)
  expect problems.filter(problem => problem is :no_entrance(_)).map(summary) == expected
  expect problems.filter(problem => problem is not :no_entrance(_)) == problems_of(booking, trains)
}

test "a connection or a platform is a reason just where the passenger has to change" {
  (first, second) = each(("7,", "8,"), ("7,front", "7,rear"))
  (ends, starts, changes_at) =
    each(("AB", "BCD", "B"), ("ABC", "CD", "C"), ("ABC", "BCD", "C"), ("AB", "ABCD", ""))
  (station, arrives, departs) = each(("B", "09:30", "09:35"), ("C", "10:00", "10:05"))
  lacks_platform = each(false, true)
  is_short_of_time = each(false, true)

  var trains = calling(first, ends) + calling(second, starts)
  if lacks_platform { trains = trains.replace("{departs},1", "{departs},") }
  booking = three_trips.replace("no,0", if is_short_of_time { "no,1" } else { "no,0" })

  var expected = List<Text>()
  if lacks_platform and changes_at == station {
    expected = ["no platform at {station} {arrives}", "no platform at {station} {departs}"]
  }

  if is_short_of_time and changes_at != "" { expected.push("no time at {changes_at}") }
  expect problems_of(booking, trains, "").map(summary) == expected
}

test "a passenger who stays on is still called about each end of their journey" {
  trains = calling("7,", "ABCD").replace(",1,", ",,")
  walks = "A,hall,1,1,lift,\nB,hall,1,1,lift,\nD,hall,1,1,lift,"
  expect problems_of(three_trips.replace("no,0", "yes,30"), trains, walks).map(summary) == [
    "no platform at A 09:00",
    "no entrance at A",
    "no time at A",
    "no platform at D 10:30",
    "no entrance at D",
  ]
}

test "a platform is needed to get off before a train that can't be found" {
  trains = calling("7,", "ABC").replace("5,1,", "5,,")
  expect problems_of(three_trips, trains, "").map(summary)
    == ["no platform at C 10:00", "no train from C"]
}

// The stations and portions of each stage, or else the problems.
fn outcome(verdict: Verdict) -> List<Text> {
  match verdict {
    :broken(problems) => problems.map(summary)
    :works(_, itinerary) => itinerary.stages.map(stage => {
      portions = stage.train.rides().map(ride => copy ride.portion?.text else "-").join(" ")
      "{stage.legs[0].from}{last_leg(stage.legs).to} {portions}"
    })
  }
}

test "takes the portions that a plain model does, or gives its reasons, in any order" (seed: u64) {
  var rng = random.new(seed)
  for _ in 0..20 {
    train = DividedTrain(edit rng)
    booking = bookings_of(three_trips.replace("no,0", "yes,{train.extra}"))[0]
    for rows in [train.rows(), train.rows().reversed()] {
      expect outcome(check(day_of(rows.join(""), train.walks()), booking)) == train.expected()
    }
  }
}
