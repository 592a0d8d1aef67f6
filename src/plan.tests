import ./examples { bookings_of, change_at_b, day_of, three_stations, two_trains }

fn plan_for(lines: Str, trains: Str = two_trains) -> Plan {
  make(day_of(trains, three_stations), bookings_of(lines))
}

fn summary(meeting: Meeting) -> Text {
  "{meeting.station} {clock.format(meeting.time)} {meeting.platform?.text else "entrance"} #{meeting.booking}"
}

test "meetings follow today's times and platforms, by station and then by time" {
  later =
    two_trains.replace("09:00", "09:04").replace("09:45,2", "09:47,1").replace("10:00", "10:02")
  plan = plan_for(change_at_b("yes", 4, "08:45") + change_at_b("no", 0, "08:40", "B2"), later)
  expect plan.calls == []
  expect plan.meetings.map(summary) == [
    "A 08:40 entrance #1",
    "A 08:45 entrance #0",
    "A 08:57 1 #0",
    "A 09:01 1 #1",
    "B 09:30 1 #0",
    "B 09:30 1 #1",
    "B 09:40 1 #0",
    "B 09:44 1 #1",
    "C 10:02 3 #0",
    "C 10:02 3 #1",
  ]
}

test "calls start with unreadable bookings, go on by meeting time, and end with other days" {
  plan = plan_for(
    change_at_b("no", 0, "08:00", "B0").replace("01-07", "01-08")
      + change_at_b("yes", 9, "08:40", "B1")
      + change_at_b("yes", 9, "08:30", "B2")
      + change_at_b("?", 0, "08:50", "B3")
  )
  expect plan.meetings == []
  expect plan.calls.map(call => call.booking) == [3, 2, 1, 0]
}

test "other days' calls are in order of date" {
  plan = plan_for(
    change_at_b("no", 0, "08:00", "B0").replace("01-07", "01-09")
      + change_at_b("no", 0, "08:30", "B1").replace("01-07", "01-08")
  )
  expect plan.calls.map(call => call.booking) == [1, 0]
}

expect plan_for("") == Plan { meetings: [], calls: [] }
