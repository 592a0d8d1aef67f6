// Works out what has probably happened to a booked train that can't be found. This only words the
// phone stop, and never decides whether a journey works.
import ./bookings { Leg }
import ./clock { Minutes, Time }
import ./matching { Ride }
import ./names { Name }
import ./timetable { Portion, Timetable }

pub type Clue =
  | unknown_station(Name)
  | retimed(Ride)  // The booked number still makes the trip.
  | divided(train: Name, picks_up: Name, sets_down: Name)
  | misses_destination(train: Name, departs: Time)
  | misses_origin(train: Name, arrives: Time)

// A portion that serves one end of a leg, at about the booked time.
data Sighting { portion: read Portion, time: Time }

fn Sighting.is_booked(self, leg: Leg) -> Bool { @portion.train.key == leg.train?.key }

fn Sighting.is_among(self, rides: [Ride]) -> Bool {
  rides.any(ride => ride.train.key == @portion.train.key)
}

pub fn find_clue(today: Timetable, leg: Leg, tolerance: Minutes) -> Clue? {
  if today.stops_at(leg.from).is_empty() { return :unknown_station(leg.from) }

  // A train that makes the trip at other times has been retimed, and not divided or shortened.
  direct = matching.direct_rides(today, leg).filter(ride => not ride.is_cancelled)
  retimed = direct.filter(ride => {
    ride.train.key == leg.train?.key
      and (matching.is_near(ride.board.time, leg.departs, tolerance)
        or matching.is_near(ride.alight.time, leg.arrives, tolerance))
  })

  if retimed.min_by(ride => ride.rank(leg)) is some(ride) { return :retimed(ride) }

  var leaving = sightings(today, leg.from, :departure, leg.departs, tolerance)
  var arriving = sightings(today, leg.to, :arrival, leg.arrives, tolerance)
  leaving.retain(seen => not seen.is_among(direct))
  arriving.retain(seen => not seen.is_among(direct))

  // What happened to the booked number matters more than what happened to its neighbors.
  if leaving.any(seen => seen.is_booked(leg)) or arriving.any(seen => seen.is_booked(leg)) {
    leaving.retain(seen => seen.is_booked(leg))
    arriving.retain(seen => seen.is_booked(leg))
  }

  for first in leaving {
    for second in arriving {
      if first.portion.train.key == second.portion.train.key
          and first.portion.name is some(picks_up)
          and second.portion.name is some(sets_down)
          and picks_up.key != sets_down.key {
        return :divided(first.portion.train, picks_up, sets_down)
      }
    }
  }

  if leaving.first_where(seen => seen.is_booked(leg) or seen.time == leg.departs) is some(seen) {
    return :misses_destination(seen.portion.train, seen.time)
  }

  if arriving.first_where(seen => seen.is_booked(leg) or seen.time == leg.arrives) is some(seen) {
    return :misses_origin(seen.portion.train, seen.time)
  }

  if today.stops_at(leg.to).is_empty() { :unknown_station(leg.to) } else { none }
}

// The clue, but only if it's about the booked number.
pub fn find_booked_clue(today: Timetable, leg: Leg, tolerance: Minutes) -> Clue? {
  booked = try leg.train
  clue = try find_clue(today, leg, tolerance)
  is_booked = match clue {
    :unknown_station(_) => false
    :retimed(_) => true
    :divided(train, _, _) | :misses_destination(train, _) | :misses_origin(train, _) =>
      train.key == booked.key
  }

  if is_booked { clue } else { none }
}

// The running train between the leg's stations that's nearest to the booked times, however far.
pub fn nearest_ride(today: Timetable, leg: Leg) -> Ride? {
  matching.direct_rides(today, leg)
    .filter(ride => not ride.is_cancelled)
    .min_by(ride => ride.rank(leg))
}

type Event = arrival | departure

fn sightings(
  today: Timetable,
  station: Name,
  event: Event,
  booked: Time,
  tolerance: Minutes,
) -> List<Sighting> {
  var found = List<Sighting>()
  for position in today.stops_at(station) {
    stop = today.stop(position)
    listed = match event {
      :arrival => stop.arrives
      :departure => stop.departs
    }

    if listed is some(time)
        and not stop.is_cancelled
        and matching.is_near(time, booked, tolerance) {
      found.push(Sighting { portion: today.portions[position.portion], time })
    }
  }

  // The first that fits is named, which mustn't depend on the order of the trains.
  found.sort_by(seen => seen.portion.order())
  found
}
