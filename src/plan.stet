// The day's work for the team: who to meet, where and when, and who to call.
import ./bookings { Booking, Journey, Legs, Needs, last_leg }
import ./clock { Time }
import ./journeys { Day, Itinerary, Problem, Stage, Verdict }
import ./matching { Match }
import ./names { Name }
import ./stations { Route }
import ./timetable { PlatformName }

pub type Task =
  | welcome(first: Stage)
  | board(Legs, Match)
  | change(off: Match, next: Stage)
  | leave(off: Match, way_out: Route?)

// `booking` is a position in the list of bookings. With no platform, the place is the entrance.
pub data Meeting { booking: Size, station: Name, platform: PlatformName?, time: Time, task: Task }

pub data PhoneCall { booking: Size, problems: List<Problem> }

// The meetings are by station and then by time, and the most urgent call is first.
pub data Plan { meetings: List<Meeting>, calls: List<PhoneCall> }

pub fn make(day: Day, all: [Booking]) -> Plan {
  // Rule 4 of NOTES.md.
  claim every at in 0..all.size {
    result.meetings.any(meeting => meeting.booking == at)
      != result.calls.any(call => call.booking == at)
  }

  claim every meeting in result.meetings { meeting.booking < all.size }
  claim every call in result.calls { call.booking < all.size }

  // Only a journey that works is on the sheet, and it has all of its meetings and no others.
  claim every at, booking in all {
    is_on_sheet_if_it_works(day, at, journeys.check(day, booking), result.meetings)
      and is_called_if_broken(at, journeys.check(day, booking), result.calls)
  }

  verdicts = all.map(booking => journeys.check(day, booking))
  Plan { meetings: sorted_meetings(day, verdicts), calls: sorted_calls(day, all, verdicts) }
}

spec fn is_on_sheet_if_it_works(day: Day, at: Int, verdict: Verdict, meetings: [Meeting]) -> Bool {
  match verdict {
    :works(journey, itinerary) => is_met_throughout(day, at, journey, itinerary, meetings)
      and has_no_other_meetings(day, at, journey, itinerary, meetings)
    :broken(_) => every meeting in meetings { meeting.booking != at }
  }
}

fn sorted_meetings(day: Day, verdicts: [Verdict]) -> List<Meeting> {
  claim every at, verdict in verdicts { is_on_sheet_if_it_works(day, at, verdict, result) }
  claim every meeting in result { meeting.booking < verdicts.size }

  var meetings = List<Meeting>()
  for at, verdict in verdicts {
    invariant every meeting in meetings { meeting.booking < at }
    invariant every done in 0..at { is_on_sheet_if_it_works(day, done, verdicts[done], meetings) }

    if verdict is :works(journey, itinerary) {
      meetings.append(meetings_for(day, at, journey, itinerary))
    }
  }

  meetings.sort_by(meeting => (meeting.station.key[..], meeting.time))
  meetings
}

spec fn is_called_if_broken(at: Int, verdict: Verdict, calls: [PhoneCall]) -> Bool {
  match verdict {
    :works(_, _) => every call in calls { call.booking != at }
    :broken(problems) => calls.count(call => call.booking == at) == 1
      and any call in calls { call.booking == at and call.problems == problems }
  }
}

fn sorted_calls(day: Day, all: [Booking], verdicts: [Verdict]) -> List<PhoneCall> {
  claim every at, verdict in verdicts { is_called_if_broken(at, verdict, result) }
  claim every call in result { call.booking < verdicts.size }

  var calls = List<PhoneCall>()
  for at, verdict in verdicts {
    if verdict is :broken(problems) { calls.push(PhoneCall { booking: at, problems }) }
  }

  calls.sort_by(call => urgency(day, all[call.booking]))
  calls
}

// An unreadable booking comes first, since its passenger could be about to set out.
fn urgency(day: Day, booking: Booking) -> (Int, Int, Int) {
  match booking.details {
    :unreadable(_) => (0, 0, 0)
    :journey(journey) if journey.date == day.date => (1, 0, journey.meet)
    :journey(journey) => (2, journey.date.day_number(), journey.meet)
  }
}

spec fn is_at(meeting: Meeting, station: Name, platform: Name?, time: Int, task: Task) -> Bool {
  meeting.station == station
    and meeting.platform == platform
    and meeting.time == time
    and meeting.task == task
}

spec fn is_welcome(journey: Journey, itinerary: Itinerary, meeting: Meeting) -> Bool {
  first = itinerary.stages.first() else return false
  is_at(meeting, journey.legs[0].from, none, journey.meet, :welcome(first))
}

spec fn helps_on(
  day: Day,
  journey: Journey,
  itinerary: Itinerary,
  at: Int,
  meeting: Meeting,
) -> Bool {
  stage = itinerary.stages.get(at) else return false
  end = stage.train.ride.board
  ready = end.time - day.allowances.boarding - journey.needs.extra_minutes
  is_at(meeting, stage.legs[0].from, end.platform, ready, :board(stage.legs, stage.train))
}

spec fn helps_off(itinerary: Itinerary, at: Int, meeting: Meeting) -> Bool {
  stage = itinerary.stages.get(at) else return false
  end = stage.train.ride.alight
  onward = if at + 1 < itinerary.stages.size {
    Task.change(stage.train, itinerary.stages[at + 1])
  } else {
    Task.leave(stage.train, itinerary.way_out)
  }

  is_at(meeting, stage.legs[stage.legs.size - 1].to, end.platform, end.time, onward)
}

// Rule 5 of NOTES.md. The tasks are the checked itinerary's own trains and routes, and
// `journeys.works` says that its stages have all of the booked trips.
spec fn is_met_throughout(
  day: Day,
  booking: Int,
  journey: Journey,
  itinerary: Itinerary,
  meetings: [Meeting],
) -> Bool {
  any meeting in meetings {
    meeting.booking == booking and is_welcome(journey, itinerary, meeting)
  }
    and every at in 0..itinerary.stages.size {
      any meeting in meetings {
        meeting.booking == booking and helps_on(day, journey, itinerary, at, meeting)
      }
        and any meeting in meetings {
          meeting.booking == booking and helps_off(itinerary, at, meeting)
        }
    }
}

spec fn is_due(day: Day, journey: Journey, itinerary: Itinerary, meeting: Meeting) -> Bool {
  is_welcome(journey, itinerary, meeting) or any at in 0..itinerary.stages.size {
    helps_on(day, journey, itinerary, at, meeting) or helps_off(itinerary, at, meeting)
  }
}

// Nobody is sent to meet the passenger anywhere else, and no meeting is listed twice.
spec fn has_no_other_meetings(
  day: Day,
  booking: Int,
  journey: Journey,
  itinerary: Itinerary,
  meetings: [Meeting],
) -> Bool {
  meetings.count(meeting => meeting.booking == booking) == 1 + 2 * itinerary.stages.size
    and every meeting in meetings {
      meeting.booking != booking or is_due(day, journey, itinerary, meeting)
    }
}

fn meetings_for(day: Day, booking: Size, journey: Journey, itinerary: Itinerary) -> List<Meeting> {
  claim is_met_throughout(day, booking, journey, itinerary, result)
  claim has_no_other_meetings(day, booking, journey, itinerary, result)
  claim every meeting in result { meeting.booking == booking }

  stages = itinerary.stages
  var meetings: List<Meeting> = [
    Meeting {
      booking,
      station: journey.legs[0].from,
      platform: none,
      time: journey.meet,
      task: :welcome(stages[0]),
    },
  ]
  for at, stage in stages {
    Stage { legs, train, .. } = stage
    meetings.push(Meeting {
      booking,
      station: legs[0].from,
      platform: train.ride.board.platform,
      time: boarding_time(day, journey.needs, train),
      task: :board(legs, train),
    })

    meetings.push(Meeting {
      booking,
      station: last_leg(legs).to,
      platform: train.ride.alight.platform,
      time: train.ride.alight.time,
      task: if stages.get(at + 1) is some(next) {
        :change(train, next)
      } else {
        :leave(train, itinerary.way_out)
      },
    })
  }

  meetings
}

// When the passenger has to be on the platform, for a train of a journey that works.
pub fn boarding_time(day: Day, needs: Needs, train: Match) -> Time {
  Time.of(train.ride.board.time - day.allowances.boarding - needs.extra_minutes)
    else panic("a journey that works has time to board")
}
