// The meeting sheet, as staff read it.
import ./bookings { Booking, Leg, Legs, Needs, last_leg }
import ./clock
import ./journeys { Day, Stage }
import ./matching { Match, RideEnd }
import ./names { Name }
import ./plan { Meeting }
import ./stations { Route }
import ./wording

pub fn render(day: Day, all: [Booking], meetings: [Meeting]) -> Text {
  claim every meeting in meetings { result.contains(entry(day, all[meeting.booking], meeting)) }

  var text = "MEETING SHEET for {day.date}\n"
  if meetings.is_empty() { text.add("\nNobody to meet.\n") }
  for at, meeting in meetings {
    invariant every done in meetings[..at] { text.contains(entry(day, all[done.booking], done)) }

    if at == 0 or meetings[at - 1].station.key != meeting.station.key {
      text.add(wording.heading(meeting.station.text))
    }

    next = entry(day, all[meeting.booking], meeting)
    spec start = text.size
    text.add(next)
    prove appears_at(text.bytes, next.bytes, start)
  }

  text
}

pub fn entry(day: Day, booking: Booking, meeting: Meeting) -> Text {
  claim result.starts_with(wording.first_line(clock.format(meeting.time), title(booking, meeting)))

  :journey(journey) = booking.details else panic("an unreadable booking has no meetings")
  instructions: List<Text> = match meeting.task {
    :welcome(first) => [go_to(day, journey.needs, meeting.station, first)]
    :board(legs, train) => board(legs, train)
    :change(off, next) => [help_off(off), go_to(day, journey.needs, meeting.station, next)]
    :leave(off, way_out) => {
      [help_off(off), "Go to the entrance{directions(day, meeting.station, way_out)}"]
    }
  }

  wording.entry(clock.format(meeting.time), title(booking, meeting), instructions)
}

fn title(booking: Booking, meeting: Meeting) -> Text {
  claim result.contains(booking.reference.text)

  place = if meeting.platform is some(platform) { "Platform {platform}" } else { "Entrance" }
  "{place}: {wording.passenger(booking)}"
}

fn board(legs: Legs, train: Match) -> List<Text> {
  destination = last_leg(legs).to
  leaves = clock.format(train.ride.board.time)
  arrives = clock.format(train.ride.alight.time)
  var lines: List<Text> = [
    "Board {wording.portions(train)} to {destination}. Leaves {leaves}, arrives {arrives}.",
  ]
  for leg in legs[..legs.size - 1] { lines.push("Stay on at {leg.to}.") }
  if legs.size > 1 or has_changed(legs[0], train) {
    lines.push("Changed: booked as {legs.map(wording.booked_train).join(", then ")}.")
  }

  lines
}

// Whether the number or a time on the passenger's confirmation is out of date.
fn has_changed(leg: Leg, train: Match) -> Bool {
  is_renumbered = leg.train is some(booked) and not train.has_number(booked)
  is_renumbered or train.ride.drift(leg) > 0
}

fn help_off(train: Match) -> Text { "Help off {wording.portions(train)}." }

fn go_to(day: Day, needs: Needs, station: Name, stage: Stage) -> Text {
  platform = platform_of(stage.train.ride.board)
  time = clock.format(plan.boarding_time(day, needs, stage.train))
  if stage.approach is some(route) and route.walks.is_empty() {
    return "Stay on platform {platform}, to start boarding at {time}."
  }

  "Go to platform {platform} for {time}{directions(day, station, stage.approach)}"
}

fn platform_of(end: RideEnd) -> Name {
  end.platform else panic("a journey that works has platforms")
}

// The end of a sentence that says where to go.
fn directions(day: Day, station: Name, route: Route?) -> Text {
  known = route else return ". ROUTE NOT CHECKED: no walks are listed from this station's entrance."
  walks =
    known.walks.map(walk => "{walk.way.phrase} to {wording.place(day.timetable, station, walk.to)}")
  " ({known.minutes()} min): {walks.join(", then ")}."
}
