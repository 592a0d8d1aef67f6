// Checks a whole journey against today's trains, platforms and walking times.
import time
import ./bookings { Booking, Journey, Leg, Legs, Needs, last_leg }
import ./clock { Minutes, Time }
import ./matching { Match, Mismatch, Ride, RideEnd }
import ./names { Name }
import ./rows { BadRow }
import ./stations { Route, Stations, Transfer }
import ./stretches { Choice, Stretch }
import ./timetable { Timetable }

pub data Allowances { tolerance: Minutes, boarding: Minutes, alighting: Minutes }

// All that a booking is checked against.
pub data Day { date: time.Date, timetable: Timetable, stations: Stations, allowances: Allowances }

// A train that the passenger boards, the booked trips that they make on it, and the way to it from
// the entrance or from the train before. Only a route to or from an entrance can be none, which
// means that the station has none listed.
pub data Stage { approach: Route?, legs: Legs, train: Match }

pub data Itinerary { stages: List<Stage>, way_out: Route? }

// The minutes that a passenger needs before a train leaves. With no route, the walk is unknown, and
// the total is the least that they could need.
pub data TimeNeeded { alighting: Minutes, walking: Int?, boarding: Minutes, extra: Minutes }

pub fn TimeNeeded.total(self) -> Int { @alighting + (@walking else 0) + @boarding + @extra }

pub type Problem =
  | unreadable(BadRow)
  | other_day(time.Date)
  | no_match(Leg, Mismatch)
  | no_platform(station: Name, RideEnd)
  | needs_steps(Transfer)
  | no_route(Transfer)
  | no_entrance(station: Name)
  | late_meeting(station: Name, meet: Time, leaving: RideEnd, TimeNeeded)
  | tight_change(station: Name, arriving: RideEnd, leaving: RideEnd, TimeNeeded)

pub type Verdict = works(Journey, Itinerary) | broken(List<Problem>)

spec fn leads(day: Day, needs: Needs, station: Name, from: Name?, to: Name?, route: Route) -> Bool {
  from is some(start)
    and to is some(end)
    and stations.is_route_for(
      day.stations,
      Transfer { station, from: start, to: end, is_step_free: needs.is_step_free },
      route,
    )
}

// The same for a route to or from the entrance, which is left out only if that isn't listed. By
// rule 7 of NOTES.md, a step-free passenger's is left out only if the station has no walks at all.
spec fn leads_if_listed(
  day: Day,
  needs: Needs,
  station: Name,
  from: Name?,
  to: Name?,
  route: Route?,
) -> Bool {
  match route {
    some(known) => leads(day, needs, station, from, to, known)
    none => from is not none
      and to is not none
      and not day.stations.has_place(station, stations.entrance)
      and not (needs.is_step_free and stations.has_rows_for(day.stations, station))
  }
}

// Rule 3 of NOTES.md, for someone who can set off at `ready`.
spec fn is_in_time(day: Day, needs: Needs, ready: Int, route: Route?, leaving: RideEnd) -> Bool {
  walking = if route is some(known) { known.walks.sum(walk => walk.minutes) } else { 0 }
  ready + walking + day.allowances.boarding + needs.extra_minutes <= leaving.time
}

spec fn starts_well(day: Day, journey: Journey, route: Route?, leaving: RideEnd) -> Bool {
  leads_if_listed(
    day,
    journey.needs,
    journey.legs[0].from,
    stations.entrance,
    leaving.platform,
    route,
  ) and is_in_time(day, journey.needs, journey.meet, route, leaving)
}

spec fn connects(
  day: Day,
  needs: Needs,
  station: Name,
  arriving: RideEnd,
  route: Route?,
  leaving: RideEnd,
) -> Bool {
  route is some(known)
    and leads(day, needs, station, arriving.platform, leaving.platform, known)
    and is_in_time(day, needs, arriving.time + day.allowances.alighting, route, leaving)
}

spec fn stage_works(day: Day, journey: Journey, stages: [Stage], at: Int) -> Bool {
  stage = stages.get(at) else return false
  leaving = stage.train.ride.board
  stretches.is_train_for(day.timetable, stage.legs, day.allowances.tolerance, stage.train)
    and if at == 0 {
      starts_well(day, journey, stage.approach, leaving)
    } else {
      connects(
        day,
        journey.needs,
        stage.legs[0].from,
        stages[at - 1].train.ride.alight,
        stage.approach,
        leaving,
      )
    }
}

// Rules 1 to 3 of NOTES.md, for every train and every walk of a journey.
pub spec fn works(day: Day, journey: Journey, itinerary: Itinerary) -> Bool {
  stages = itinerary.stages
  journey.date == day.date
    and stages.size > 0
    and stages.flat_map(stage => stage.legs) == journey.legs
    and every at in 0..stages.size { stage_works(day, journey, stages, at) }
    and leads_if_listed(
      day,
      journey.needs,
      journey.legs[journey.legs.size - 1].to,
      stages[stages.size - 1].train.ride.alight.platform,
      stations.entrance,
      itinerary.way_out,
    )
}

spec fn changes_only_if_needed(day: Day, choice: Choice, stages: [Stage]) -> Bool {
  every at in 1..stages.size {
    stretches.has_to_change(
      day.timetable,
      day.allowances.tolerance,
      choice,
      stages[at - 1].legs,
      stages[at].legs[0],
    )
  }
}

spec fn gets_on_or_off_at(all: [Stretch], station: Name) -> Bool {
  any stretch in all {
    station == stretch.legs[0].from or station == stretch.legs[stretch.legs.size - 1].to
  }
}

// The station whose platforms, routes or times the problem is about.
spec fn station_of(problem: Problem) -> Name? {
  match problem {
    :unreadable(_) | :other_day(_) | :no_match(_, _) => none
    :needs_steps(transfer) | :no_route(transfer) => transfer.station
    :no_platform(station, _) | :no_entrance(station) => station
    :late_meeting(station, _, _, _) | :tight_change(station, _, _, _) => station
  }
}

spec fn are_only_at_ends(all: [Stretch], problems: [Problem]) -> Bool {
  every problem in problems {
    if station_of(problem) is some(station) { gets_on_or_off_at(all, station) }
  }
}

// Rule 11 of NOTES.md. `plan.make` only sends staff to the ends of each stage. The portions that go
// furthest are only given up if their journey doesn't work, and another does.
spec fn lets_passenger_stay_on(day: Day, journey: Journey, verdict: Verdict) -> Bool {
  if stretches.find_longest(day.timetable, journey.legs, day.allowances.tolerance) returns longest {
    match verdict {
      :works(_, itinerary) => changes_only_if_needed(day, :furthest, itinerary.stages)
        or (changes_only_if_needed(day, :first_named, itinerary.stages)
          and not can_be_made(day, journey, longest.furthest))
      :broken(problems) => are_only_at_ends(longest.furthest, problems)
    }
  }
}

spec fn can_be_made(day: Day, journey: Journey, all: [Stretch]) -> Bool {
  journey.date == day.date and check_stretches(day, journey, all) is :works(_, _)
}

pub fn check(day: Day, booking: Booking) -> Verdict {
  claim match result {
    :works(journey, itinerary) =>
      booking.details == :journey(journey) and works(day, journey, itinerary)
    :broken(problems) => problems.size > 0
  }

  claim if booking.details is :journey(journey) { lets_passenger_stay_on(day, journey, result) }

  match booking.details {
    :unreadable(mistake) => :broken([:unreadable(mistake)])
    :journey(journey) if journey.date != day.date => :broken([:other_day(journey.date)])
    :journey(journey) => check_journey(day, journey)
  }
}

// Tries the portions that go furthest, and then those that are first by number and name. If neither
// journey works, the problems are those of the first.
pub fn check_journey(day: Day, journey: Journey) -> Verdict {
  require journey.date == day.date
  claim match result {
    :works(checked, itinerary) => checked == journey and works(day, journey, itinerary)
    :broken(problems) => problems.size > 0
  }

  claim lets_passenger_stay_on(day, journey, result)

  // Rule 8 of NOTES.md: a portion that goes further never turns a working journey into a call.
  claim if stretches.find_longest(
    day.timetable, journey.legs, day.allowances.tolerance,
  ) returns longest {
    (result is :works(_, _))
      == (can_be_made(day, journey, longest.furthest)
        or can_be_made(day, journey, longest.first_named))
  }

  longest = stretches.find_longest(day.timetable, journey.legs, day.allowances.tolerance)
  verdict = check_stretches(day, journey, longest.furthest)
  if verdict is :works(_, _) or longest.first_named == longest.furthest { return verdict }
  fallback = check_stretches(day, journey, longest.first_named)
  if fallback is :works(_, _) { fallback } else { verdict }
}

// Checks the journey with a change between every two booked trains, even if they run as one. An
// offer needs this, since it lists each train with its own portions and promises the time to change
// between them. `check_journey` would join those trains, and check neither.
pub fn check_without_staying_on(day: Day, journey: Journey) -> Verdict {
  require journey.date == day.date
  claim if result is :works(_, itinerary) {
    works(day, journey, itinerary) and itinerary.stages.size == journey.legs.size
  }

  apart = stretches.find_each(day.timetable, journey.legs, day.allowances.tolerance)
  check_stretches(day, journey, apart)
}

// Carries on after a problem, so that one phone call can settle them all.
fn check_stretches(day: Day, journey: Journey, all: [Stretch]) -> Verdict {
  require journey.date == day.date
  proved require all.flat_map(stretch => stretch.legs) == journey.legs
  proved require every stretch in all {
    stretches.is_rightly_found(day.timetable, day.allowances.tolerance, stretch)
  }

  claim match result {
    :works(checked, itinerary) => checked == journey
      and works(day, journey, itinerary)
      and itinerary.stages.size == all.size
      and every at, stretch in all { itinerary.stages[at].legs == stretch.legs }
    :broken(problems) => problems.size > 0 and are_only_at_ends(all, problems)
  }

  proof ends_are_kept(all, journey.legs)
  var stages = List<Stage>(), problems = List<Problem>()
  var arrival: RideEnd? = none  // Of the train before, if that was found.
  for at, stretch in all {
    invariant are_only_at_ends(all, problems)
    invariant if problems.is_empty() {
      stages.size == at
        and (at == 0 or arrival == stages[at - 1].train.ride.alight)
        and (at == 0 or arrival?.platform is not none)
        and stages.flat_map(stage => stage.legs) == all[..at].flat_map(done => done.legs)
        and every done in 0..at { stages[done].legs == all[done].legs }
        and every done in 0..at { stage_works(day, journey, stages, done) }
    }

    legs = stretch.legs
    arriving = arrival.take()
    train = match stretch.train {
      :found(found) => found
      :missing(mismatch) => {
        problems.push(:no_match(legs[0], mismatch))
        continue
      }
    }

    leaving = train.ride.board
    check_platform(legs[0].from, leaving, edit problems)
    if at == 0 {
      stages.push(Stage { approach: way_in(day, journey, leaving, edit problems), legs, train })
    } else if arriving is some(previous) {
      approach = change(day, journey.needs, legs[0].from, previous, leaving, edit problems)
      stages.push(Stage { approach, legs, train })
    }

    check_platform(last_leg(legs).to, train.ride.alight, edit problems)
    arrival = train.ride.alight
  }

  last_arrival = arrival else return :broken(problems)
  destination = last_leg(journey.legs).to
  way_out = entrance_route(
    day,
    journey.needs,
    destination,
    last_arrival.platform,
    stations.entrance,
    edit problems,
  )
  if problems.is_empty() {
    :works(journey, Itinerary { stages, way_out })
  } else {
    :broken(problems)
  }
}

proof fn ends_are_kept(all: [Stretch], legs: [Leg]) {
  require legs.size > 0 and all.flat_map(stretch => stretch.legs) == legs
  claim gets_on_or_off_at(all, legs[0].from) and gets_on_or_off_at(all, legs[legs.size - 1].to)

  prove all.size > 0
  prove identical(all, [all[0]] + all[1..])
  prove legs == all[0].legs + all[1..].flat_map(stretch => stretch.legs)
  prove legs[0] == all[0].legs[0]
}

fn check_platform(station: Name, end: RideEnd, edit problems: List<Problem>) {
  if end.platform is none { problems.push(:no_platform(station, end)) }
}

// The passenger comes at the time that they were told, since nobody calls them if the journey
// works.
fn way_in(day: Day, journey: Journey, leaving: RideEnd, edit problems: List<Problem>) -> Route? {
  claim problems.size >= old problems.size
  claim if problems.is_empty() and leaving.platform is not none {
    starts_well(day, journey, result, leaving)
  }

  station = journey.legs[0].from
  route =
    entrance_route(day, journey.needs, station, stations.entrance, leaving.platform, edit problems)
  needed = TimeNeeded {
    alighting: 0,
    walking: route?.minutes(),
    boarding: day.allowances.boarding,
    extra: journey.needs.extra_minutes,
  }

  if leaving.time - journey.meet < needed.total() {
    problems.push(:late_meeting(station, journey.meet, leaving, needed))
  }

  route
}

fn change(
  day: Day,
  needs: Needs,
  station: Name,
  arriving: RideEnd,
  leaving: RideEnd,
  edit problems: List<Problem>,
) -> Route? {
  claim problems.size >= old problems.size
  claim if problems.is_empty() and arriving.platform is not none and leaving.platform is not none {
    connects(day, needs, station, arriving, result, leaving)
  }

  route = find_route(day, needs, station, arriving.platform, leaving.platform, edit problems)
  needed = TimeNeeded {
    alighting: day.allowances.alighting,
    walking: route?.minutes(),
    boarding: day.allowances.boarding,
    extra: needs.extra_minutes,
  }

  if leaving.time - arriving.time < needed.total() {
    problems.push(:tight_change(station, arriving, leaving, needed))
  }

  route
}

fn entrance_route(
  day: Day,
  needs: Needs,
  station: Name,
  from: Name?,
  to: Name?,
  edit problems: List<Problem>,
) -> Route? {
  if day.stations.has_place(station, stations.entrance) {
    return find_route(day, needs, station, from, to, edit problems)
  }

  if needs.is_step_free and day.stations.has_walks(station) { problems.push(:no_entrance(station)) }
  none
}

// The minutes that `check` allows between a platform and the entrance, in either direction, or none
// if it would call the passenger.
pub fn entrance_minutes(day: Day, needs: Needs, station: Name, platform: Name) -> Int? {
  var problems = List<Problem>()
  route = entrance_route(day, needs, station, stations.entrance, platform, edit problems)
  if problems.is_empty() { route?.minutes() else 0 } else { none }
}

// A missing platform adds no problem here, since `check_platform` reports it.
fn find_route(
  day: Day,
  needs: Needs,
  station: Name,
  from: Name?,
  to: Name?,
  edit problems: List<Problem>,
) -> Route? {
  transfer = Transfer { station, from: try from, to: try to, is_step_free: needs.is_step_free }
  if day.stations.quickest_route(transfer) is some(route) { return route }

  with_steps = day.stations.quickest_route(Transfer { ..transfer, is_step_free: false })
  problems.push(if with_steps is none { :no_route(transfer) } else { :needs_steps(transfer) })
  none
}
