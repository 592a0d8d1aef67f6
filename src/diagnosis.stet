// Works out what has probably happened to a booked train that can't be found. This only words the
// phone call, and never decides whether a journey works.
import ./bookings { Leg }
import ./clock { Minutes, Time }
import ./matching { Mismatch, Ride }
import ./names { Name }
import ./timetable { Portion, Position, Timetable }

pub type Clue =
  | unknown_station(Name)
  | retimed(Ride)  // The booked number still makes the trip.
  | divided(train: Name, picks_up: Name, sets_down: Name)
  | misses_destination(train: Name, departs: Time)
  | misses_origin(train: Name, arrives: Time)

// What a call can add to the mismatch. One that names only other trains goes on to say what
// happened to the booked number. One that names no train takes the best clue of any kind.
pub fn find_clue(today: Timetable, leg: Leg, tolerance: Minutes, mismatch: Mismatch) -> Clue? {
  match mismatch {
    :no_train => unknown_station(today, leg.from)
      else fate_of_booked_number(today, leg, tolerance)
      else fate_of_neighbors(today, leg, tolerance)
      else unknown_station(today, leg.to)
    :cancelled(ride) if has_booked_number(ride, leg) => none
    :ambiguous(one, other) if has_booked_number(one, leg) or has_booked_number(other, leg) => none
    :cancelled(_) | :ambiguous(_, _) => fate_of_booked_number(today, leg, tolerance)
    :doubtful(_, _) => none
  }
}

// The running train between the leg's stations that's nearest to the booked times, however far.
pub fn nearest_ride(today: Timetable, leg: Leg) -> Ride? {
  running_rides(today, leg).min_by(ride => ride.rank(leg))
}

fn running_rides(today: Timetable, leg: Leg) -> List<Ride> {
  matching.direct_rides(today, leg).filter(ride => not ride.is_cancelled)
}

fn has_booked_number(ride: Ride, leg: Leg) -> Bool { ride.train.key == leg.train?.key }

fn unknown_station(today: Timetable, station: Name) -> Clue? {
  if today.stops_at(station).is_empty() { :unknown_station(station) } else { none }
}

// This is none unless the number still runs at either end of the leg, at about the booked time.
fn fate_of_booked_number(today: Timetable, leg: Leg, tolerance: Minutes) -> Clue? {
  booked = try leg.train
  starts = today.stops_of(booked, leg.from)
  rides = starts
    .flat_map(start => matching.rides_from(today.portions[start.portion], start.stop, leg))
    .filter(ride => not ride.is_cancelled)

  // A train that makes the trip at other times has been retimed, and not divided or shortened.
  if not rides.is_empty() {
    near = rides.filter(ride => {
      matching.is_near(ride.board.time, leg.departs, tolerance)
        or matching.is_near(ride.alight.time, leg.arrives, tolerance)
    })

    return :retimed(try near.min_by(ride => ride.rank(leg)))
  }

  leaving = sightings(today, starts, :departure, leg.departs, tolerance)
  arriving = sightings(today, today.stops_of(booked, leg.to), :arrival, leg.arrives, tolerance)
  division(leaving, arriving) else shortening(leaving, arriving)
}

// The booked train may be any that serves an end of the leg, and doesn't make the trip.
fn fate_of_neighbors(today: Timetable, leg: Leg, tolerance: Minutes) -> Clue? {
  rides = running_rides(today, leg)
  leaving = sightings(today, today.stops_at(leg.from), :departure, leg.departs, tolerance)
    .filter(seen => not seen.is_among(rides))
  arriving = sightings(today, today.stops_at(leg.to), :arrival, leg.arrives, tolerance)
    .filter(seen => not seen.is_among(rides))

  // Many trains serve just one end, so only one at exactly the booked time is called shortened.
  leaving_on_time = leaving.filter(seen => seen.time == leg.departs)
  arriving_on_time = arriving.filter(seen => seen.time == leg.arrives)
  division(leaving, arriving) else shortening(leaving_on_time, arriving_on_time)
}

fn division(leaving: [Sighting], arriving: [Sighting]) -> Clue? {
  for first in leaving {
    for second in arriving {
      if first.portion.train.key == second.portion.train.key
          and first.portion.name is some(picks_up)
          and second.portion.name is some(sets_down)
          and picks_up.key != sets_down.key {
        return :divided(first.portion.train, picks_up, sets_down)
      }
    }
  }

  none
}

fn shortening(leaving: [Sighting], arriving: [Sighting]) -> Clue? {
  if leaving.first() is some(seen) { return :misses_destination(seen.portion.train, seen.time) }
  if arriving.first() is some(seen) { return :misses_origin(seen.portion.train, seen.time) }
  none
}

// A portion that serves one end of a leg, at about the booked time.
data Sighting { portion: read Portion, time: Time }

fn Sighting.is_among(self, rides: [Ride]) -> Bool {
  rides.any(ride => ride.train.key == @portion.train.key)
}

type Event = arrival | departure

fn sightings(
  today: Timetable,
  positions: [Position],
  event: Event,
  booked: Time,
  tolerance: Minutes,
) -> List<Sighting> {
  var found = List<Sighting>()
  for position in positions {
    stop = today.stop(position)
    listed = match event {
      :arrival => stop.arrives
      :departure => stop.departs
    }

    if listed is some(time)
        and not stop.is_cancelled
        and matching.is_near(time, booked, tolerance) {
      found.push(Sighting { portion: today.portions[position.portion], time })
    }
  }

  // The first that fits is named, which mustn't depend on the order of the trains.
  found.sort_by(seen => seen.portion.order())
  found
}
