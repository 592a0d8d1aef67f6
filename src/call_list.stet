// The call list, as staff read it.
import ./bookings { Booking, Journey, Leg, last_leg }
import ./clock
import ./diagnosis { Clue }
import ./journeys { Day, Problem, TimeNeeded }
import ./matching { Mismatch, Ride }
import ./network { Network }
import ./offers { Offer, Offers }
import ./plan { PhoneCall }
import ./stations { Transfer }
import ./wording

pub fn render(day: Day, all: [Booking], calls: [PhoneCall], network: Network?) -> Text {
  claim every call in calls {
    result.contains(entry(day, all[call.booking], call.problems, network))
  }

  var text = "CALL LIST for {day.date}\n"
  if calls.is_empty() { text.add("\nNobody to call.\n") }
  for at, call in calls {
    invariant every done in calls[..at] {
      text.contains(entry(day, all[done.booking], done.problems, network))
    }

    text.add("\n")
    next = entry(day, all[call.booking], call.problems, network)
    spec start = text.size
    text.add(next)

    // This step keeps the proof of the invariant quick.
    prove appears_at(text.bytes, next.bytes, start)
  }

  text
}

pub fn entry(day: Day, booking: Booking, problems: [Problem], network: Network?) -> Text {
  claim result.starts_with(wording.first_line(label(day, booking), title(booking)))

  booked: List<Text> = match booking.details {
    :journey(journey) =>
      journey.legs.map(leg => "Booked {leg.from} to {leg.to}: {wording.booked_train(leg)}.")
    :unreadable(_) => []
  }

  reasons = problems.map(problem => describe(day, problem, with_lead: network is none))
  offered: List<Text> = if network is some(trains)
      and booking.details is :journey(journey)
      and journey.date == day.date {
    describe_offers(journey, offers.find(day, trains, journey))
  } else {
    []
  }

  wording.entry(label(day, booking), title(booking), booked + reasons + offered)
}

fn label(day: Day, booking: Booking) -> Text {
  if booking.details is :journey(journey) and journey.date == day.date {
    clock.format(journey.meet)
  } else {
    "--:--"
  }
}

fn title(booking: Booking) -> Text {
  claim result.starts_with(booking.reference.text) and result.ends_with(booking.phone)

  phone = if booking.phone.is_empty() { "NO PHONE NUMBER" } else { booking.phone }
  "{wording.passenger(booking)}: {phone}"
}

fn describe(day: Day, problem: Problem, with_lead: Bool) -> Text {
  match problem {
    :unreadable(mistake) => "NOT CHECKED: the bookings have a mistake on {mistake}."
    :other_day(date) => "NOT CHECKED: it's booked for {date}, and this timetable is for {day.date}."
    :no_match(leg, mismatch) => describe_mismatch(day, leg, mismatch, with_lead)
    :no_platform(station, end) => {
      "NO PLATFORM: the timetable gives none at {station} for the train at {clock.format(end.time)}."
    }
    :needs_steps(transfer) => {
      "NOT STEP-FREE: every open route {between(day, transfer)} uses stairs or an escalator."
    }
    :no_route(transfer) => "NO ROUTE: no open route is listed {between(day, transfer)}."
    :no_entrance(station) => {
      "NO ENTRANCE: the walks at {station} have no place called entrance, so step-free access can't be checked."
    }
    :late_meeting(station, meet, leaving, needed) => {
      times = "the meeting is at {clock.format(meet)} and the train leaves at {clock.format(leaving.time)}"
      "MEETING TOO LATE: at {station}, {times}. {breakdown(needed)}"
    }
    :tight_change(station, arriving, leaving, needed) => {
      times = "one train arrives at {clock.format(arriving.time)} and the next leaves at {clock.format(leaving.time)}"
      "CONNECTION TOO SHORT: at {station}, {times}. {breakdown(needed)}"
    }
  }
}

fn describe_mismatch(day: Day, leg: Leg, mismatch: Mismatch, with_lead: Bool) -> Text {
  trip = "from {leg.from} to {leg.to}"
  clue = diagnosis.find_clue(day.timetable, leg, day.allowances.tolerance, mismatch)
  why = if clue is some(found) { " {describe_clue(leg, found)}" } else { "" }
  match mismatch {
    :no_train => {
      "NO TRAIN: nothing runs {trip} at about the booked times.{why}{lead(day, leg, with_lead)}"
    }
    :cancelled(ride) => {
      "CANCELLED: {with_times(ride)} no longer runs {trip}.{why}{lead(day, leg, with_lead)}"
    }
    :ambiguous(one, other) => {
      "WHICH TRAIN? {with_times(one)} and {with_times(other)} fit equally well {trip}.{why}"
    }
    :doubtful(ride, booked) => {
      doubt = "{booked} is still listed nearer to the booked time at one of those stations"
      "WHICH TRAIN? {with_times(ride)} runs {trip}, but may be another train, since {doubt}."
    }
  }
}

fn describe_clue(leg: Leg, clue: Clue) -> Text {
  match clue {
    :unknown_station(station) => "The timetable has no station called {station}."
    :retimed(ride) => {
      "{ride.train} now leaves at {clock.format(ride.board.time)} and arrives at {clock.format(ride.alight.time)}."
    }
    :divided(train, picks_up, sets_down) => {
      "{train} picks up in its {picks_up} portion, but sets down from its {sets_down} portion."
    }
    :misses_destination(train, departs) => {
      "{train} leaves at {clock.format(departs)}, but doesn't go on to {leg.to}."
    }
    :misses_origin(train, arrives) => {
      "{train} arrives at {clock.format(arrives)}, but doesn't come from {leg.from}."
    }
  }
}

// The nearest direct train, to follow a reason that says that the booked one no longer runs.
fn lead(day: Day, leg: Leg, is_wanted: Bool) -> Text {
  if not is_wanted { return "" }
  ride = diagnosis.nearest_ride(day.timetable, leg) else return " There's no direct train."
  " The nearest direct train is {with_times(ride)}, whose access hasn't been checked."
}

fn with_times(ride: Ride) -> Text {
  "{wording.train(ride)} ({clock.format(ride.board.time)} to {clock.format(ride.alight.time)})"
}

fn between(day: Day, transfer: Transfer) -> Text {
  from = wording.place(day.timetable, transfer.station, transfer.from)
  to = wording.place(day.timetable, transfer.station, transfer.to)
  "at {transfer.station} from {from} to {to}"
}

fn breakdown(needed: TimeNeeded) -> Text {
  parts = [
    (Int(needed.alighting), "to get off"),
    (needed.walking else 0, "to walk"),
    (Int(needed.boarding), "to board"),
    (Int(needed.extra), "extra"),
  ]
    .filter(((minutes, _)) => minutes > 0)
    .map(((minutes, purpose)) => "{minutes} {purpose}")
  if parts.is_empty() { return "The train will have left." }
  caveat = if needed.walking is none { ", besides any walk" } else { "" }
  "That needs {needed.total()} min{caveat}: {parts.join(", ")}."
}

fn describe_offers(booked: Journey, found: Offers) -> List<Text> {
  var lines = List<Text>()
  if found.best is some(offer) { lines.append(describe_offer("OFFER", booked, offer)) }
  if found.earlier is some(offer) { lines.append(describe_offer("EARLIER OFFER", booked, offer)) }
  if lines.is_empty() { lines.push("NO OFFER: no suitable journey was found.") }
  lines
}

fn describe_offer(kind: Str, booked: Journey, offer: Offer) -> List<Text> {
  Offer { journey, itinerary } = offer
  last = last_leg(journey.legs)
  times = "meet by {clock.format(journey.meet)}, arrive {clock.format(last.arrives)}"
  var lines: List<Text> = [
    "{kind}: {times} ({lateness(last.arrives - last_leg(booked.legs).arrives)}).",
  ]
  for at, leg in journey.legs {
    start = "from {leg.from} at {clock.format(leg.departs)}"
    end = "to {leg.to} at {clock.format(leg.arrives)}"
    lines.push("Take {wording.portions(itinerary.stages[at].train)} {start} {end}.")
  }

  if itinerary.stages[0].approach is none {
    lines.push("ROUTE NOT CHECKED at {journey.legs[0].from}.")
  }

  if itinerary.way_out is none { lines.push("ROUTE NOT CHECKED at {last.to}.") }
  lines
}

fn lateness(minutes: Int) -> Text {
  if minutes > 0 { return "{minutes} min late" }
  if minutes < 0 { "{-minutes} min early" } else { "as booked" }
}
