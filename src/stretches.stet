// Splits a journey into the stretches that the passenger travels without getting off.
import ./bookings { Leg }
import ./clock { Minutes }
import ./matching { Match, Mismatch, Ride }
import ./timetable { Timetable }

pub type Legs = List<Leg> where it.size > 0

pub type Finding = found(Match) | missing(Mismatch)

// Booked trips in a row, and the train that makes them all, from the start of the first to the end
// of the last. A trip whose train is missing is a stretch by itself.
pub data Stretch { legs: Legs, train: Finding }

// The trips as one, from where the passenger boards to where they get off.
spec fn whole_trip(legs: Legs) -> Leg {
  Leg { ..legs[0], to: legs[legs.size - 1].to, arrives: legs[legs.size - 1].arrives }
}

// `second` leaves from the stop at which `first` arrives, on the same portion, and `whole` is both.
spec fn runs_through(first: Ride, second: Ride, whole: Ride) -> Bool {
  first.train.key == second.train.key
    and first.portion?.key == second.portion?.key
    and first.alight.call == second.board.call
    and whole == Ride { ..first, alight: second.alight }
}

spec fn is_booked_ride(today: Timetable, leg: Leg, tolerance: Minutes, ride: Ride) -> Bool {
  matching.identify(today, leg, tolerance) returns booked
    and matching.is_booked_train(today, leg, tolerance, booked.ride)
    and booked.rides().has(ride)
}

// The ride is on each leg's booked train in turn, and runs through from each to the next.
spec fn makes_trips(today: Timetable, legs: [Leg], tolerance: Minutes, ride: Ride) -> Bool {
  last = legs.last() else return false
  if legs.size == 1 { return is_booked_ride(today, last, tolerance, ride) }
  any first: Ride {
    makes_trips(today, legs[..legs.size - 1], tolerance, first) and any second: Ride {
      is_booked_ride(today, last, tolerance, second) and runs_through(first, second, ride)
    }
  }
}

// The train has just the portions that make all of the trips, and rule 1 of NOTES.md holds of each.
pub spec fn is_train_for(today: Timetable, legs: Legs, tolerance: Minutes, train: Match) -> Bool {
  every ride: Ride {
    train.rides().has(ride) == makes_trips(today, legs, tolerance, ride)
  }
    and every ride in train.rides() {
      matching.serves(today, whole_trip(legs), tolerance, ride)
        and matching.are_coupled(train.ride, ride)
    }
}

// One stretch for each booked train, as if the passenger never stayed on.
pub fn find_each(today: Timetable, legs: [Leg], tolerance: Minutes) -> List<Stretch> {
  legs.map(leg => find(today, leg, tolerance))
}

fn find(today: Timetable, leg: Leg, tolerance: Minutes) -> Stretch {
  train = Finding.found(matching.identify(today, leg, tolerance)) catch mismatch {
    :missing(mismatch)
  }

  Stretch { legs: [leg], train }
}

// Joins each stretch to the one before it, if the passenger can stay on between them.
pub fn join(take apart: List<Stretch>) -> List<Stretch> {
  var joined = List<Stretch>()
  for next in take apart {
    if joined.last()?.train is some(:found(arriving))
        and next.train is :found(leaving)
        and through_train(arriving, leaving) is some(train) {
      edit last = joined[joined.size - 1]
      last.legs.extend(next.legs)
      last.train = :found(train)
    } else {
      joined.push(next)
    }
  }

  joined
}

// The portions that make one trip and then the other, or none if the passenger has to change.
fn through_train(arriving: Match, leaving: Match) -> Match? {
  onward = leaving.rides()
  rides = arriving.rides().filter_map(first => {
    second = try onward.first_where(ride => carries_on(first, ride))
    Ride { ..first, alight: second.alight }
  })

  Match { ride: try rides.first(), coupled: rides[1..] }
}

// The same number isn't enough, since another portion may go elsewhere. Nor is the same station,
// since a train may come round to it again.
fn carries_on(first: Ride, second: Ride) -> Bool {
  first.train.key == second.train.key
    and first.portion?.key == second.portion?.key
    and first.alight.call == second.board.call
}
