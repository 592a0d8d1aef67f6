// Splits a journey into the stretches that the passenger travels without getting off.
import ./bookings { Leg, Legs }
import ./clock { Minutes }
import ./matching { Match, Mismatch, Ride }
import ./timetable { Timetable }

part proofs/stretches

pub type Finding = found(Match) | missing(Mismatch)

// Booked trips in a row, and the train that makes them all, from the start of the first to the end
// of the last. A trip whose train is missing is a stretch by itself.
pub data Stretch { legs: Legs, train: Finding }

// Which portion a passenger takes, of those that fit a trip equally well.
pub type Choice =
  | furthest     // The one that makes the most trips in a row.
  | first_named  // The first by number and name, wherever it goes next.

// A journey's stretches with each choice. They're the same unless portions fit equally well.
pub data Longest { furthest: List<Stretch>, first_named: List<Stretch> }

// A booked trip, with all of the trains that fit it equally well, or else the reason that none do.
data MatchedLeg { leg: Leg, trains: Fitting }

type Fitting = found(Matches) | missing(Mismatch)
type Matches = List<Match> where it.size > 0

fn MatchedLeg.trains_for(self, choice: Choice) -> [Match] {
  :found(trains) = @trains else return []
  match choice {
    :furthest => trains
    :first_named => trains.first_items(1)
  }
}

// The trip as a stretch by itself, on its first train by number and name.
fn MatchedLeg.alone(self) -> Stretch {
  train: Finding = match @trains {
    :found(trains) => :found(trains[0])
    :missing(mismatch) => :missing(mismatch)
  }

  Stretch { legs: [@leg], train }
}

spec fn rides_of(train: Match) -> [Ride] { [train.ride] + train.coupled }

spec fn can_take(
  today: Timetable,
  leg: Leg,
  tolerance: Minutes,
  choice: Choice,
  train: Match,
) -> Bool {
  opaque
  matching.identify(today, leg, tolerance) returns trains
    and (if choice == :furthest { trains.has(train) } else { trains.first() == train })
    and matching.is_booked_match(today, leg, tolerance, train)
}

// The train has just the portions that are on a booked train for each leg in turn, and run through
// from each to the next.
spec fn makes_trips(
  today: Timetable,
  legs: [Leg],
  tolerance: Minutes,
  choice: Choice,
  train: Match,
) -> Bool {
  last = legs.last() else return false
  if legs.size == 1 { return can_take(today, last, tolerance, choice, train) }
  any arriving: Match {
    makes_trips(today, legs[..legs.size - 1], tolerance, choice, arriving) and any leaving: Match {
      can_take(today, last, tolerance, choice, leaving) and runs_on_as(arriving, leaving, train)
    }
  }
}

spec fn runs_on_as(arriving: Match, leaving: Match, train: Match) -> Bool {
  opaque
  shared_portions(arriving, leaving) returns _
    and shared_portions(arriving, leaving) == train
    and is_through_train(arriving, leaving, train)
}

// Rule 1 of NOTES.md holds of each portion, from the start of the first trip to the end of the
// last.
spec fn goes_all_the_way(today: Timetable, legs: [Leg], tolerance: Minutes, train: Match) -> Bool {
  opaque
  legs.size > 0 and every ride in rides_of(train) {
    matching.serves(today, matching.whole_trip(legs[0], legs[legs.size - 1]), tolerance, ride)
      and matching.are_coupled(train.ride, ride)
  }
}

pub spec fn is_train_for(today: Timetable, legs: [Leg], tolerance: Minutes, train: Match) -> Bool {
  opaque
  goes_all_the_way(today, legs, tolerance, train)
    and any choice: Choice { makes_trips(today, legs, tolerance, choice, train) }
}

spec fn are_all_trains_for(
  today: Timetable,
  legs: [Leg],
  tolerance: Minutes,
  choice: Choice,
  trains: [Match],
) -> Bool {
  opaque
  every train: Match {
    trains.has(train) == makes_trips(today, legs, tolerance, choice, train)
  } and every train in trains { goes_all_the_way(today, legs, tolerance, train) }
}

pub spec fn is_rightly_found(today: Timetable, tolerance: Minutes, stretch: Stretch) -> Bool {
  match stretch.train {
    :found(train) => is_train_for(today, stretch.legs, tolerance, train)
    :missing(_) => stretch.legs.size == 1 and every ride: Ride {
      not matching.is_booked_train(today, stretch.legs[0], tolerance, ride)
    }
  }
}

// No portion that makes the trips in `arriving` runs through to make the next.
pub spec fn has_to_change(
  today: Timetable,
  tolerance: Minutes,
  choice: Choice,
  arriving: Legs,
  next: Leg,
) -> Bool {
  opaque
  every train: Match {
    not makes_trips(today, arriving + [next], tolerance, choice, train)
  }
}

// One stretch for each booked train, as if the passenger never stayed on.
pub fn find_each(today: Timetable, legs: [Leg], tolerance: Minutes) -> List<Stretch> {
  claim result.size == legs.size and every at, leg in legs { result[at].legs == [leg] }
  claim result.flat_map(stretch => stretch.legs) == legs
  claim every stretch in result { is_rightly_found(today, tolerance, stretch) }

  legs.map(leg => match_leg(today, leg, tolerance).alone())
}

pub spec fn are_longest(
  today: Timetable,
  legs: [Leg],
  tolerance: Minutes,
  choice: Choice,
  all: [Stretch],
) -> Bool {
  all.flat_map(stretch => stretch.legs) == legs
    and every stretch in all { is_rightly_found(today, tolerance, stretch) }
    and every at in 1..all.size {
      has_to_change(today, tolerance, choice, all[at - 1].legs, all[at].legs[0])
    }
}

// Each stretch goes on for as long as the passenger can stay on.
pub fn find_longest(today: Timetable, legs: [Leg], tolerance: Minutes) -> Longest {
  claim are_longest(today, legs, tolerance, :furthest, result.furthest)
  claim are_longest(today, legs, tolerance, :first_named, result.first_named)

  trips = legs.map(leg => match_leg(today, leg, tolerance))
  Longest {
    furthest: join(today, tolerance, :furthest, trips),
    first_named: join(today, tolerance, :first_named, trips),
  }
}

// Adds each trip to the last stretch if any train runs through, and otherwise starts a new one. Of
// the trains that go furthest, a stretch has the first by number and name. Only the claims use
// `today` and `tolerance`.
fn join(
  today: Timetable,
  tolerance: Minutes,
  choice: Choice,
  trips: [MatchedLeg],
) -> List<Stretch> {
  proved require every trip in trips { is_rightly_matched(today, tolerance, trip) }
  claim are_longest(today, trips.map(trip => trip.leg), tolerance, choice, result)

  var all = List<Stretch>()
  var arriving = List<Match>()  // Every train that makes the whole of the last stretch.
  for at, trip in trips {
    invariant all.flat_map(stretch => stretch.legs) == trips[..at].map(done => done.leg)
    invariant every stretch in all { is_rightly_found(today, tolerance, stretch) }
    invariant every done in 1..all.size {
      has_to_change(today, tolerance, choice, all[done - 1].legs, all[done].legs[0])
    }

    invariant if all.size > 0 {
      are_all_trains_for(today, all[all.size - 1].legs, tolerance, choice, arriving)
    } else {
      arriving.size == 0
    }

    leaving = trip.trains_for(choice)
    through = trains_running_through(arriving, leaving)
    proof if all.size > 0 {
      through_trains_are_right(
        today,
        all[all.size - 1].legs,
        trip.leg,
        tolerance,
        choice,
        arriving,
        leaving,
        through,
      )
    }

    if through.min_by(train => train.ride.order()) is some(train) {
      edit last = all[all.size - 1]
      last.legs.push(trip.leg)
      last.train = :found(train)
      arriving = through
    } else {
      all.push(trip.alone())
      arriving = leaving
    }
  }

  all
}

spec fn is_rightly_matched(today: Timetable, tolerance: Minutes, matched: MatchedLeg) -> Bool {
  matched.alone().legs == [matched.leg]
    and is_rightly_found(today, tolerance, matched.alone())
    and every choice: Choice {
      are_all_trains_for(today, [matched.leg], tolerance, choice, matched.trains_for(choice))
    }
}

fn match_leg(today: Timetable, leg: Leg, tolerance: Minutes) -> MatchedLeg {
  claim result.leg == leg and is_rightly_matched(today, tolerance, result)

  trains = Fitting.found(matching.identify(today, leg, tolerance)) catch e { :missing(e) }
  MatchedLeg { leg, trains }
}

spec fn is_through_ride(arriving: Match, leaving: Match, ride: Ride) -> Bool {
  any first in rides_of(arriving) {
    any second in rides_of(leaving) { matching.joins(first, second, ride) }
  }
}

spec fn is_through_train(arriving: Match, leaving: Match, train: Match) -> Bool {
  every ride: Ride {
    rides_of(train).has(ride) == is_through_ride(arriving, leaving, ride)
  }
}

spec fn are_through_trains(arriving: [Match], leaving: [Match], trains: [Match]) -> Bool {
  every train: Match {
    trains.has(train) == any first in arriving {
      any second in leaving { runs_on_as(first, second, train) }
    }
  }
}

// Every way to stay on, from one of the trains that arrive to one of those that leave.
fn trains_running_through(arriving: [Match], leaving: [Match]) -> List<Match> {
  claim are_through_trains(arriving, leaving, result)

  arriving.flat_map(first => leaving.filter_map(second => shared_portions(first, second)))
}

// The portions that make one trip and then the other, or none if the passenger has to change.
fn shared_portions(arriving: Match, leaving: Match) -> Match? {
  claim match result {
    some(found) => is_through_train(arriving, leaving, found)
    none => every ride: Ride { not is_through_ride(arriving, leaving, ride) }
  }

  rides = arriving.rides().flat_map(first => extend_ride(first, leaving))
  prove every ride: Ride { rides.has(ride) == is_through_ride(arriving, leaving, ride) }
  Match { ride: try rides.first(), coupled: rides[1..] }
}

// The ride made longer by the next trip, if its portion is one of those leaving.
fn extend_ride(first: Ride, leaving: Match) -> List<Ride> {
  claim every ride: Ride {
    result.has(ride) == any second in rides_of(leaving) { matching.joins(first, second, ride) }
  }

  leaving.rides()
    .filter(second => can_stay_on(first, second))
    .map(second => Ride { ..first, alight: second.alight })
}

// The same number isn't enough, since another portion may go elsewhere. Nor is the same station,
// since a train may come round to it again.
fn can_stay_on(first: Ride, second: Ride) -> Bool {
  first.is_on_portion_of(second) and first.alight.stop == second.board.stop
}
