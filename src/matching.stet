// Finds a booked train in today's timetable, by its stops and times.
import ./bookings { Leg }
import ./clock { Minutes, Time }
import ./names { Name }
import ./timetable { PlatformName, Portion, Stop, Timetable }

// One end of a ride. `stop` is its position among its portion's stops.
pub data RideEnd { time: Time, platform: PlatformName?, stop: Size }

// A trip on one portion, from a leg's first station to its second.
pub data Ride { train: Name, portion: Name?, board: RideEnd, alight: RideEnd, is_cancelled: Bool }

// `coupled` has any other portions that make the very same trip, so that either will do.
pub data Match { ride: Ride, coupled: List<Ride> }

pub fn Match.rides(self) -> List<Ride> { [@ride] + @coupled }

pub type Mismatch =
  | no_train
  | cancelled(Ride)
  | ambiguous(Ride, Ride)
  | doubtful(Ride, booked_train: Name)

spec fn is_ride_on(portion: Portion, first: Stop, second: Stop, leg: Leg, ride: Ride) -> Bool {
  ride.train == portion.train
    and ride.portion == portion.name
    and first.station.key == leg.from.key
    and second.station.key == leg.to.key
    and first.departs == ride.board.time
    and first.platform == ride.board.platform
    and second.arrives == ride.alight.time
    and second.platform == ride.alight.platform
    and ride.is_cancelled == (first.is_cancelled or second.is_cancelled)
}

spec fn is_ride_between(portion: Portion, start: Int, end: Int, leg: Leg, ride: Ride) -> Bool {
  0 <= start < end < portion.stops.size
    and ride.board.stop == start
    and ride.alight.stop == end
    and is_ride_on(portion, portion.stops[start], portion.stops[end], leg, ride)
    and timetable.runs_through(portion.stops, start, end)
}

// One portion stops at both of the leg's stations, in order and with no cut between, just as the
// ride says.
pub spec fn is_in_timetable(today: Timetable, leg: Leg, ride: Ride) -> Bool {
  any portion in today.portions {
    any start in 0..portion.stops.size {
      any end in start + 1..portion.stops.size { is_ride_between(portion, start, end, leg, ride) }
    }
  }
}

// The ride is listed at about the booked times, though it may be cancelled.
spec fn fits(today: Timetable, leg: Leg, tolerance: Int, ride: Ride) -> Bool {
  opaque
  is_in_timetable(today, leg, ride)
    and leg.departs - tolerance <= ride.board.time <= leg.departs + tolerance
    and leg.arrives - tolerance <= ride.alight.time <= leg.arrives + tolerance
}

// Rule 1 of NOTES.md.
pub spec fn serves(today: Timetable, leg: Leg, tolerance: Int, ride: Ride) -> Bool {
  fits(today, leg, tolerance, ride) and not ride.is_cancelled
}

// `second` leaves from the stop at which `first` arrives, on the same portion, and `whole` is both.
pub spec fn joins(first: Ride, second: Ride, whole: Ride) -> Bool {
  first.train.key == second.train.key
    and first.portion?.key == second.portion?.key
    and first.alight.stop == second.board.stop
    and whole == Ride { ..first, alight: second.alight }
}

pub spec fn whole_trip(first: Leg, last: Leg) -> Leg {
  Leg { ..first, to: last.to, arrives: last.arrives }
}

// Staying on never carries a passenger across a cut, or into another portion.
pub proof fn joined_rides_serve_whole_trip(
  today: Timetable,
  one: Leg,
  next: Leg,
  tolerance: Minutes,
) {
  claim every first: Ride {
    every second: Ride {
      every whole: Ride {
        if serves(today, one, tolerance, first)
            and serves(today, next, tolerance, second)
            and joins(first, second, whole) {
          serves(today, whole_trip(one, next), tolerance, whole)
        }
      }
    }
  }
}

spec fn distance(leg: Leg, ride: Ride) -> Int {
  (ride.board.time - leg.departs).abs() + (ride.alight.time - leg.arrives).abs()
}

pub spec fn are_coupled(one: Ride, other: Ride) -> Bool {
  one.board.time == other.board.time
    and one.board.platform?.key == other.board.platform?.key
    and one.alight.time == other.alight.time
    and one.alight.platform?.key == other.alight.platform?.key
}

// The ride, or one that's coupled to it, runs under this number.
spec fn runs_as(today: Timetable, leg: Leg, tolerance: Int, ride: Ride, number: Name) -> Bool {
  any other: Ride {
    serves(today, leg, tolerance, other)
      and are_coupled(ride, other)
      and other.train.key == number.key
  }
}

spec fn keeps_time_better(stop: Stop, leg: Leg, ride: Ride) -> Bool {
  (stop.station.key == leg.from.key
      and stop.departs is some(departure)
      and (departure - leg.departs).abs() < (ride.board.time - leg.departs).abs())
    or (stop.station.key == leg.to.key
      and stop.arrives is some(arrival)
      and (arrival - leg.arrives).abs() < (ride.alight.time - leg.arrives).abs())
}

spec fn has_nearer_stop(today: Timetable, number: Name, leg: Leg, ride: Ride) -> Bool {
  opaque
  any portion in today.portions {
    portion.train.key == number.key
      and any stop in portion.stops { keeps_time_better(stop, leg, ride) }
  }
}

spec fn is_nearest(today: Timetable, leg: Leg, tolerance: Int, ride: Ride) -> Bool {
  serves(today, leg, tolerance, ride) and every other: Ride {
    if serves(today, leg, tolerance, other) { distance(leg, ride) <= distance(leg, other) }
  }
}

// No other train ties with the ride, or is cancelled and nearer, or casts doubt by its number.
spec fn is_unrivaled(today: Timetable, leg: Leg, tolerance: Int, ride: Ride) -> Bool {
  every other: Ride {
    if fits(today, leg, tolerance, other)
        and not runs_as(today, leg, tolerance, ride, other.train) {
      if other.is_cancelled {
        distance(leg, other) >= distance(leg, ride)
      } else {
        distance(leg, other) != distance(leg, ride)
      }
    }
  }
    and if leg.train is some(booked) {
      runs_as(today, leg, tolerance, ride, booked) or not has_nearer_stop(today, booked, leg, ride)
    }
}

// "Which train is the booked one" in README.md. Nothing here reads the order of the trains.
pub spec fn is_booked_train(today: Timetable, leg: Leg, tolerance: Int, ride: Ride) -> Bool {
  is_nearest(today, leg, tolerance, ride) and is_unrivaled(today, leg, tolerance, ride)
}

// `coupled` has every other running portion that makes the same trip, and nothing else.
spec fn names_all_coupled(today: Timetable, leg: Leg, tolerance: Int, train: Match) -> Bool {
  every other: Ride {
    train.coupled.has(other)
      == (other != train.ride
        and serves(today, leg, tolerance, other)
        and are_coupled(train.ride, other))
  }
}

// Reordering the trains changes neither whether a booked train is found, nor which rides qualify.
pub proof fn order_of_trains_is_ignored(
  one: Timetable,
  other: Timetable,
  leg: Leg,
  tolerance: Minutes,
  ride: Ride,
) {
  require is_permutation(one.portions, other.portions)
  claim is_booked_train(one, leg, tolerance, ride) == is_booked_train(other, leg, tolerance, ride)

  prove every each_ride: Ride {
    fits(one, leg, tolerance, each_ride) == fits(other, leg, tolerance, each_ride)
  }
}

spec fn is_same_portion(one: Ride, other: Ride) -> Bool {
  one.train.key == other.train.key and one.portion?.key == other.portion?.key
}

spec fn names_portion(trains: [Match], ride: Ride) -> Bool {
  any train in trains {
    is_same_portion(train.ride, ride) or any other in train.coupled { is_same_portion(other, ride) }
  }
}

pub spec fn is_booked_match(today: Timetable, leg: Leg, tolerance: Int, train: Match) -> Bool {
  is_booked_train(today, leg, tolerance, train.ride)
    and names_all_coupled(today, leg, tolerance, train)
}

// The portions that fit equally well, in order of number and then of name. Those that are coupled
// make one match. Of a portion's equally near laps, only the earlier is among them.
pub fn identify(today: Timetable, leg: Leg, tolerance: Minutes) -> List<Match> {
  claim if succeeds {
    result.size > 0 and every train in result { is_booked_match(today, leg, tolerance, train) }
  }

  claim if succeeds {
    every ride: Ride {
      if is_booked_train(today, leg, tolerance, ride) { names_portion(result, ride) }
    }
  }

  claim if fails {
    every ride: Ride { not is_booked_train(today, leg, tolerance, ride) }
  }

  fitting = fitting_rides(today, leg, tolerance)
  running = fitting.filter(ride => not ride.is_cancelled)
  nearest =
    running.first() else fail Mismatch.cancelled(fitting.first() else fail Mismatch.no_train)

  // A portion that's just as near may run under more numbers, and so escape an objection.
  var trains = List<Match>()
  for at, ride in running {
    invariant every train in trains { is_booked_match(today, leg, tolerance, train) }
    invariant every done in 0..at {
      if is_booked_train(today, leg, tolerance, running[done]) {
        names_portion(trains, running[done])
      }
    }

    if ride.drift(leg) > nearest.drift(leg) or trains.any(train => train.has_portion_of(ride)) {
      continue
    }

    train = with_coupled(ride, fitting)
    if objection(today, leg, tolerance, fitting, train) is none { trains.push(train) }
  }

  if trains.is_empty()
      and objection(today, leg, tolerance, fitting, with_coupled(nearest, fitting))
        is some(mismatch) {
    fail mismatch
  }

  trains
}

// The rides at about the booked times, nearest first.
fn fitting_rides(today: Timetable, leg: Leg, tolerance: Minutes) -> List<Ride> {
  claim every ride: Ride { result.has(ride) == fits(today, leg, tolerance, ride) }
  claim every at in 0..result.size {
    every before in 0..at { distance(leg, result[before]) <= distance(leg, result[at]) }
  }

  var rides = direct_rides(today, leg).filter(ride => {
    is_near(ride.board.time, leg.departs, tolerance)
      and is_near(ride.alight.time, leg.arrives, tolerance)
  })

  rides.sort_by(ride => ride.rank(leg))
  rides
}

fn with_coupled(ride: Ride, fitting: [Ride]) -> Match {
  claim result.ride == ride
  claim every other: Ride {
    result.coupled.has(other)
      == (fitting.has(other)
        and other != ride
        and not other.is_cancelled
        and are_coupled(ride, other))
  }

  Match {
    ride,
    coupled: fitting.filter(
      other => not other.is_cancelled and other != ride and other.is_same_trip(ride)
    ),
  }
}

pub fn Match.has_number(self, train: Name) -> Bool {
  @ride.train.key == train.key or @coupled.any(other => other.train.key == train.key)
}

fn Match.has_portion_of(self, ride: Ride) -> Bool {
  @ride.is_on_portion_of(ride) or @coupled.any(other => other.is_on_portion_of(ride))
}

pub fn Ride.is_on_portion_of(self, other: Ride) -> Bool {
  @train.key == other.train.key and @portion?.key == other.portion?.key
}

// Why `train`, which is as near as any that runs, can't be taken for the booked one.
fn objection(
  today: Timetable,
  leg: Leg,
  tolerance: Minutes,
  fitting: [Ride],
  train: Match,
) -> Mismatch? {
  proved require every ride: Ride { fitting.has(ride) == fits(today, leg, tolerance, ride) }
  proved require serves(today, leg, tolerance, train.ride)
    and names_all_coupled(today, leg, tolerance, train)
  claim (result is none) == is_unrivaled(today, leg, tolerance, train.ride)

  prove every number: Name {
    train.has_number(number) == runs_as(today, leg, tolerance, train.ride, number)
  }

  best = train.ride
  for other in fitting {
    if train.has_number(other.train) { continue }

    // A cancelled train that only ties has been replaced, which is one way to renumber it.
    if other.is_cancelled {
      if other.drift(leg) < best.drift(leg) { return :cancelled(other) }
    } else if other.drift(leg) == best.drift(leg) {
      return :ambiguous(best, other)
    }
  }

  booked = try leg.train
  if train.has_number(booked) or not is_listed_nearer(today, booked, leg, best) { return none }
  :doubtful(best, booked)
}

// Every ride between the leg's stations, at any time of day, including those that are cancelled.
pub fn direct_rides(today: Timetable, leg: Leg) -> List<Ride> {
  claim every ride in result { is_in_timetable(today, leg, ride) }
  claim every ride: Ride {
    if is_in_timetable(today, leg, ride) { result.has(ride) }
  }

  positions = today.stops_at(leg.from)
  var rides = List<Ride>()
  for at, position in positions {
    invariant every done in 0..at {
      has_rides_from(rides, today.portions[positions[done].portion], positions[done].stop, leg)
    }

    rides.append(rides_from(today.portions[position.portion], position.stop, leg))
  }

  prove every at, portion in today.portions {
    every start in 0..portion.stops.size {
      if portion.stops[start].station.key == leg.from.key {
        positions.has(timetable.Position { portion: at, stop: start })
          and has_rides_from(rides, portion, start, leg)
      }
    }
  }

  rides
}

spec fn has_rides_from(rides: [Ride], portion: Portion, start: Int, leg: Leg) -> Bool {
  every ride: Ride {
    every end in start + 1..portion.stops.size {
      if is_ride_between(portion, start, end, leg, ride) { rides.has(ride) }
    }
  }
}

// The rides that start at one stop of a portion. On a circular line there may be several.
pub fn rides_from(portion: Portion, start: Size, leg: Leg) -> List<Ride> {
  require start < portion.stops.size
  proved require portion.stops[start].station.key == leg.from.key
  claim every ride: Ride {
    result.has(ride) == any end in start + 1..portion.stops.size {
      is_ride_between(portion, start, end, leg, ride)
    }
  }

  first = portion.stops[start]
  departs = first.departs else return []
  var rides = List<Ride>()
  for later in start + 1..portion.stops.size {
    second = portion.stops[later]
    if second.station.key != leg.to.key { continue }
    arrives = second.arrives else continue

    // Few trains get this far, so looking for a cut any sooner would slow a large day down.
    if later >= portion.end_of_run(start) { continue }
    rides.push(Ride {
      train: portion.train,
      portion: portion.name,
      board: RideEnd { time: departs, platform: first.platform, stop: start },
      alight: RideEnd { time: arrives, platform: second.platform, stop: later },
      is_cancelled: first.is_cancelled or second.is_cancelled,
    })
  }

  rides
}

pub fn is_near(time: Time, booked: Time, tolerance: Minutes) -> Bool {
  (time - booked).abs() <= tolerance
}

// How far the ride is from the booked times, in minutes at both ends together.
pub fn Ride.drift(self, leg: Leg) -> Int {
  (@board.time - leg.departs).abs() + (@alight.time - leg.arrives).abs()
}

pub fn Ride.order(self) -> (Str, Str) { timetable.portion_order(@train, @portion) }

// Puts the nearest first.
pub fn Ride.rank(self, leg: Leg) -> (Int, (Str, Str)) { (@drift(leg), @order()) }

// Portions that share both platforms and times are one train, whatever their numbers.
fn Ride.is_same_trip(self, other: Ride) -> Bool {
  @board.is_same(other.board) and @alight.is_same(other.alight)
}

fn RideEnd.is_same(self, other: RideEnd) -> Bool {
  @time == other.time and @platform?.key == other.platform?.key
}

// A number never identifies a train, but it can cast doubt. If the booked number keeps one of the
// booked times better than `best` does, it has probably been shortened, and `best` is its neighbor.
fn is_listed_nearer(today: Timetable, booked: Name, leg: Leg, best: Ride) -> Bool {
  claim result == has_nearer_stop(today, booked, leg, best)

  leaves_nearer = today.stops_at(leg.from).any(position => {
    today.portions[position.portion].train.key == booked.key
      and is_nearer(today.stop(position).departs, best.board.time, leg.departs)
  })

  arrives_nearer = today.stops_at(leg.to).any(position => {
    today.portions[position.portion].train.key == booked.key
      and is_nearer(today.stop(position).arrives, best.alight.time, leg.arrives)
  })

  leaves_nearer or arrives_nearer
}

fn is_nearer(time: Time?, rival: Time, booked: Time) -> Bool {
  time is some(listed) and (listed - booked).abs() < (rival - booked).abs()
}
