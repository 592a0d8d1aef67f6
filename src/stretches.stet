// Splits a journey into the stretches that the passenger travels without getting off.
import ./bookings { Leg }
import ./clock { Minutes }
import ./matching { Match, Mismatch, Ride }
import ./timetable { Timetable }

pub type Legs = List<Leg> where it.size > 0

pub type Finding = found(Match) | missing(Mismatch)

// Booked trips in a row, and the train that makes them all, from the start of the first to the end
// of the last. A trip whose train is missing is a stretch by itself.
pub data Stretch { legs: Legs, train: Finding }

spec fn rides_of(train: Match) -> [Ride] { [train.ride] + train.coupled }

spec fn is_booked_ride(today: Timetable, leg: Leg, tolerance: Minutes, ride: Ride) -> Bool {
  opaque
  matching.identify(today, leg, tolerance) returns booked
    and matching.is_booked_train(today, leg, tolerance, booked.ride)
    and rides_of(booked).has(ride)
}

// The ride is on each leg's booked train in turn, and runs through from each to the next.
spec fn makes_trips(today: Timetable, legs: [Leg], tolerance: Minutes, ride: Ride) -> Bool {
  last = legs.last() else return false
  if legs.size == 1 { return is_booked_ride(today, last, tolerance, ride) }
  any first: Ride {
    makes_trips(today, legs[..legs.size - 1], tolerance, first) and any second: Ride {
      is_booked_ride(today, last, tolerance, second) and matching.joins(first, second, ride)
    }
  }
}

// The train has just the portions that make all of the trips, and rule 1 of NOTES.md holds of each.
pub spec fn is_train_for(today: Timetable, legs: [Leg], tolerance: Minutes, train: Match) -> Bool {
  opaque
  legs.size > 0
    and every ride: Ride {
      rides_of(train).has(ride) == makes_trips(today, legs, tolerance, ride)
    }
    and every ride in rides_of(train) {
      matching.serves(today, matching.whole_trip(legs[0], legs[legs.size - 1]), tolerance, ride)
        and matching.are_coupled(train.ride, ride)
    }
}

pub spec fn is_rightly_found(today: Timetable, tolerance: Minutes, stretch: Stretch) -> Bool {
  match stretch.train {
    :found(train) => is_train_for(today, stretch.legs, tolerance, train)
    :missing(_) => stretch.legs.size == 1 and every ride: Ride {
      not matching.is_booked_train(today, stretch.legs[0], tolerance, ride)
    }
  }
}

// No portion that makes the trips in `arriving` runs through to make the next.
pub spec fn has_to_change(today: Timetable, tolerance: Minutes, arriving: Legs, next: Leg) -> Bool {
  every ride: Ride { not makes_trips(today, arriving + [next], tolerance, ride) }
}

// One stretch for each booked train, as if the passenger never stayed on.
pub fn find_each(today: Timetable, legs: [Leg], tolerance: Minutes) -> List<Stretch> {
  claim result.size == legs.size and every at, leg in legs { result[at].legs == [leg] }
  claim result.flat_map(stretch => stretch.legs) == legs
  claim every stretch in result { is_rightly_found(today, tolerance, stretch) }

  legs.map(leg => find(today, leg, tolerance))
}

// Each stretch goes on for as long as the passenger can stay on.
pub fn find_longest(today: Timetable, legs: [Leg], tolerance: Minutes) -> List<Stretch> {
  claim result.flat_map(stretch => stretch.legs) == legs
  claim every stretch in result { is_rightly_found(today, tolerance, stretch) }
  claim every at in 1..result.size {
    has_to_change(today, tolerance, result[at - 1].legs, result[at].legs[0])
  }

  var all = List<Stretch>()
  for at, leg in legs {
    invariant all.flat_map(stretch => stretch.legs) == legs[..at]
    invariant every stretch in all { is_rightly_found(today, tolerance, stretch) }
    invariant every done in 1..all.size {
      has_to_change(today, tolerance, all[done - 1].legs, all[done].legs[0])
    }

    next = find(today, leg, tolerance)
    if all.last()?.train is some(:found(arriving))
        and next.train is :found(leaving)
        and through_train(arriving, leaving) is some(train) {
      proof through_train_is_right(
        today,
        all[all.size - 1].legs,
        leg,
        tolerance,
        arriving,
        leaving,
        train,
      )
      edit last = all[all.size - 1]
      last.legs.push(leg)
      last.train = :found(train)
    } else {
      prove if all.size > 0 { has_to_change(today, tolerance, all[all.size - 1].legs, leg) } by {
        change_is_needed(today, tolerance, all[all.size - 1], next)
      }

      all.push(next)
    }
  }

  all
}

fn find(today: Timetable, leg: Leg, tolerance: Minutes) -> Stretch {
  claim result.legs == [leg] and is_rightly_found(today, tolerance, result)

  train = Finding.found(matching.identify(today, leg, tolerance)) catch mismatch {
    :missing(mismatch)
  }

  Stretch { legs: [leg], train }
}

spec fn is_through_ride(arriving: Match, leaving: Match, ride: Ride) -> Bool {
  any first in rides_of(arriving) {
    any second in rides_of(leaving) { matching.joins(first, second, ride) }
  }
}

spec fn is_through_train(arriving: Match, leaving: Match, train: Match) -> Bool {
  every ride: Ride {
    rides_of(train).has(ride) == is_through_ride(arriving, leaving, ride)
  }
}

// The portions that make one trip and then the other, or none if the passenger has to change.
fn through_train(arriving: Match, leaving: Match) -> Match? {
  claim match result {
    some(found) => is_through_train(arriving, leaving, found)
    none => every ride: Ride { not is_through_ride(arriving, leaving, ride) }
  }

  rides = arriving.rides().flat_map(first => carried_on(first, leaving))
  prove every ride: Ride { rides.has(ride) == is_through_ride(arriving, leaving, ride) }
  Match { ride: try rides.first(), coupled: rides[1..] }
}

fn carried_on(first: Ride, leaving: Match) -> List<Ride> {
  claim every ride: Ride {
    result.has(ride) == any second in rides_of(leaving) { matching.joins(first, second, ride) }
  }

  leaving.rides()
    .filter(second => carries_on(first, second))
    .map(second => Ride { ..first, alight: second.alight })
}

// The same number isn't enough, since another portion may go elsewhere. Nor is the same station,
// since a train may come round to it again.
fn carries_on(first: Ride, second: Ride) -> Bool {
  first.train.key == second.train.key
    and first.portion?.key == second.portion?.key
    and first.alight.call == second.board.call
}

proof fn through_train_is_right(
  today: Timetable,
  legs: [Leg],
  next: Leg,
  tolerance: Minutes,
  arriving: Match,
  leaving: Match,
  train: Match,
) {
  require is_train_for(today, legs, tolerance, arriving)
  require is_train_for(today, [next], tolerance, leaving)
  require is_through_train(arriving, leaving, train)
  claim is_train_for(today, legs + [next], tolerance, train)

  one_more_trip(today, legs, next, tolerance)
  matching.joined_rides_serve_whole_trip(
    today,
    matching.whole_trip(legs[0], legs[legs.size - 1]),
    next,
    tolerance,
  )

  prove every ride: Ride {
    rides_of(leaving).has(ride) == is_booked_ride(today, next, tolerance, ride)
  }

  prove every ride: Ride {
    rides_of(arriving).has(ride) == makes_trips(today, legs, tolerance, ride)
  }

  prove every ride: Ride {
    if rides_of(train).has(ride) { makes_trips(today, legs + [next], tolerance, ride) }
  }

  prove every ride: Ride {
    if makes_trips(today, legs + [next], tolerance, ride) { rides_of(train).has(ride) }
  }

  prove every ride in rides_of(train) { is_through_ride(arriving, leaving, ride) }
  prove is_through_ride(arriving, leaving, train.ride)
  prove every ride in rides_of(leaving) { matching.serves(today, next, tolerance, ride) }
  prove every ride in rides_of(train) {
    matching.serves(today, matching.whole_trip(legs[0], next), tolerance, ride)
  }
}

proof fn change_is_needed(today: Timetable, tolerance: Minutes, last: Stretch, next: Stretch) {
  require is_rightly_found(today, tolerance, last)
  require is_rightly_found(today, tolerance, next) and next.legs.size == 1
  require if last.train is :found(arriving) and next.train is :found(leaving) {
    every ride: Ride { not is_through_ride(arriving, leaving, ride) }
  }

  claim has_to_change(today, tolerance, last.legs, next.legs[0])

  one_more_trip(today, last.legs, next.legs[0], tolerance)
}

proof fn one_more_trip(today: Timetable, legs: [Leg], next: Leg, tolerance: Minutes) {
  require legs.size > 0
  claim every ride: Ride {
    makes_trips(today, legs + [next], tolerance, ride) == any first: Ride {
      makes_trips(today, legs, tolerance, first) and any second: Ride {
        is_booked_ride(today, next, tolerance, second) and matching.joins(first, second, ride)
      }
    }
  }
}
