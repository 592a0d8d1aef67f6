// Splits a journey into the stretches that the passenger travels without getting off.
import ./bookings { Leg }
import ./clock { Minutes }
import ./matching { Match, Mismatch, Ride }
import ./timetable { Timetable }

pub type Legs = List<Leg> where it.size > 0

pub type Finding = found(Match) | missing(Mismatch)

// Booked trips in a row, and the train that makes them all, from the start of the first to the end
// of the last. A trip whose train is missing is a stretch by itself.
pub data Stretch { legs: Legs, train: Finding }

// One stretch for each booked train, as if the passenger never stayed on.
pub fn find_each(today: Timetable, legs: [Leg], tolerance: Minutes) -> List<Stretch> {
  legs.map(leg => find(today, leg, tolerance))
}

fn find(today: Timetable, leg: Leg, tolerance: Minutes) -> Stretch {
  train = Finding.found(matching.identify(today, leg, tolerance)) catch mismatch {
    :missing(mismatch)
  }

  Stretch { legs: [leg], train }
}

// Joins each stretch to the one before it, if the passenger can stay on between them.
pub fn join(take apart: List<Stretch>) -> List<Stretch> {
  var joined = List<Stretch>()
  for next in take apart {
    if joined.last()?.train is some(:found(arriving))
        and next.train is :found(leaving)
        and through_train(arriving, leaving) is some(train) {
      edit last = joined[joined.size - 1]
      last.legs.extend(next.legs)
      last.train = :found(train)
    } else {
      joined.push(next)
    }
  }

  joined
}

// The portions that make one trip and then the other, or none if the passenger has to change.
fn through_train(arriving: Match, leaving: Match) -> Match? {
  onward = leaving.rides()
  rides = arriving.rides().filter_map(first => {
    second = try onward.first_where(ride => carries_on(first, ride))
    Ride { ..first, alight: second.alight }
  })

  Match { ride: try rides.first(), coupled: rides[1..] }
}

// The same number isn't enough, since another portion may go elsewhere. Nor is the same station,
// since a train may come round to it again.
fn carries_on(first: Ride, second: Ride) -> Bool {
  first.train.key == second.train.key
    and first.portion?.key == second.portion?.key
    and first.alight.call == second.board.call
}
