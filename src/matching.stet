// Finds a booked train in today's timetable, by its stops and times.
import ./bookings { Leg }
import ./clock { Minutes, Time }
import ./names { Name }
import ./timetable { Call, Portion, Timetable }

// One end of a ride.
pub data Stop { time: Time, platform: Name? }

// A trip on one portion, from a leg's first station to its second.
pub data Ride { train: Name, portion: Name?, board: Stop, alight: Stop, is_cancelled: Bool }

// `coupled` has any other portions that make the very same trip, so that either will do.
pub data Match { ride: Ride, coupled: List<Ride> }

pub type Mismatch =
  | no_train
  | cancelled(Ride)
  | ambiguous(Ride, Ride)
  | doubtful(Ride, booked_train: Name)

spec fn is_ride_on(portion: Portion, first: Call, second: Call, leg: Leg, ride: Ride) -> Bool {
  ride.train == portion.train
    and ride.portion == portion.name
    and first.station.key == leg.from.key
    and second.station.key == leg.to.key
    and first.departs == ride.board.time
    and first.platform == ride.board.platform
    and second.arrives == ride.alight.time
    and second.platform == ride.alight.platform
    and ride.is_cancelled == (first.is_cancelled or second.is_cancelled)
}

// One portion calls at both of the leg's stations, in order and with no cut between, just as the
// ride says.
pub spec fn is_in_timetable(today: Timetable, leg: Leg, ride: Ride) -> Bool {
  any portion in today.portions {
    any second in 0..portion.calls.size {
      any first in 0..second {
        is_ride_on(portion, portion.calls[first], portion.calls[second], leg, ride)
          and timetable.runs_through(portion.calls, first, second)
      }
    }
  }
}

// Rule 1 of NOTES.md.
pub spec fn serves(today: Timetable, leg: Leg, tolerance: Int, ride: Ride) -> Bool {
  is_in_timetable(today, leg, ride)
    and not ride.is_cancelled
    and leg.departs - tolerance <= ride.board.time <= leg.departs + tolerance
    and leg.arrives - tolerance <= ride.alight.time <= leg.arrives + tolerance
}

pub fn identify(today: Timetable, leg: Leg, tolerance: Minutes) -> Match {
  claim if succeeds { serves(today, leg, tolerance, result.ride) }
  claim if succeeds {
    every other in result.coupled { serves(today, leg, tolerance, other) }
  }

  var fitting = direct_rides(today, leg).filter(ride => {
    is_near(ride.board.time, leg.departs, tolerance)
      and is_near(ride.alight.time, leg.arrives, tolerance)
  })

  fitting.sort_by(ride => ride.rank(leg))
  running = fitting.filter(ride => not ride.is_cancelled)
  nearest =
    running.first() else fail Mismatch.cancelled(fitting.first() else fail Mismatch.no_train)
  train = with_coupled(nearest, running)
  mismatch = objection(today, leg, fitting, train) else return train

  // A portion that's just as near may run under more numbers, and so escape the objection.
  running
      .filter(ride => ride.drift(leg) == nearest.drift(leg))
      .map(ride => with_coupled(ride, running))
      .first_where(other => objection(today, leg, fitting, other) is none)
    else fail mismatch
}

fn with_coupled(ride: Ride, running: [Ride]) -> Match {
  Match { ride, coupled: running.filter(other => other != ride and other.is_same_trip(ride)) }
}

pub fn Match.has_number(self, train: Name) -> Bool {
  @ride.train.key == train.key or @coupled.any(other => other.train.key == train.key)
}

// Why `train`, which is as near as any that runs, can't be taken for the booked one.
fn objection(today: Timetable, leg: Leg, fitting: [Ride], train: Match) -> Mismatch? {
  best = train.ride
  for other in fitting {
    if train.has_number(other.train) { continue }

    // A cancelled train that only ties has been replaced, which is one way to renumber it.
    if other.is_cancelled {
      if other.drift(leg) < best.drift(leg) { return :cancelled(other) }
    } else if other.drift(leg) == best.drift(leg) {
      return :ambiguous(best, other)
    }
  }

  booked = try leg.train
  if train.has_number(booked) or not is_listed_nearer(today, booked, leg, best) { return none }
  :doubtful(best, booked)
}

// Every ride between the leg's stations, at any time of day, including those that are cancelled.
pub fn direct_rides(today: Timetable, leg: Leg) -> List<Ride> {
  claim every ride in result { is_in_timetable(today, leg, ride) }

  var rides = List<Ride>()
  for position in today.calls_at(leg.from) {
    portion = today.portions[position.portion]
    first = portion.calls[position.call]
    departs = first.departs else continue
    for later in position.call + 1..portion.end_of_run(position.call) {
      second = portion.calls[later]
      if second.station.key != leg.to.key { continue }
      arrives = second.arrives else continue
      rides.push(Ride {
        train: portion.train,
        portion: portion.name,
        board: Stop { time: departs, platform: first.platform },
        alight: Stop { time: arrives, platform: second.platform },
        is_cancelled: first.is_cancelled or second.is_cancelled,
      })
    }
  }

  rides
}

pub fn is_near(time: Time, booked: Time, tolerance: Minutes) -> Bool {
  (time - booked).abs() <= tolerance
}

// How far the ride is from the booked times, in minutes at both ends together.
pub fn Ride.drift(self, leg: Leg) -> Int {
  (@board.time - leg.departs).abs() + (@alight.time - leg.arrives).abs()
}

// Puts the nearest first, and breaks a tie in a way that doesn't depend on the order of the trains.
pub fn Ride.rank(self, leg: Leg) -> (Int, Str, Str) {
  (@drift(leg), @train.key, if @portion is some(name) { name.key[..] } else { "" })
}

// Portions that share both platforms and times are one train, whatever their numbers.
fn Ride.is_same_trip(self, other: Ride) -> Bool {
  @board.is_same(other.board) and @alight.is_same(other.alight)
}

fn Stop.is_same(self, other: Stop) -> Bool {
  @time == other.time and @platform?.key == other.platform?.key
}

// A number never identifies a train, but it can cast doubt. If the booked number keeps one of the
// booked times better than `best` does, it has probably been shortened, and `best` is its neighbor.
fn is_listed_nearer(today: Timetable, booked: Name, leg: Leg, best: Ride) -> Bool {
  leaves_nearer = today.calls_at(leg.from).any(position => {
    today.portions[position.portion].train.key == booked.key
      and is_nearer(today.call(position).departs, best.board.time, leg.departs)
  })

  arrives_nearer = today.calls_at(leg.to).any(position => {
    today.portions[position.portion].train.key == booked.key
      and is_nearer(today.call(position).arrives, best.alight.time, leg.arrives)
  })

  leaves_nearer or arrives_nearer
}

fn is_nearer(time: Time?, rival: Time, booked: Time) -> Bool {
  time is some(listed) and (listed - booked).abs() < (rival - booked).abs()
}
