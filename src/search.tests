import ./examples { day_of, direct, three_stations, time_of, two_trains }
import ./names { Name }

// The candidates from A to C, for a step-free passenger who needs 5 minutes to change besides the
// walk.
fn candidates(
  trains: Str,
  walks: Str = "",
  deadline: Str = "23:00",
  max_trains: Size = 3,
) -> List<Text> {
  day = day_of(trains, walks)
  net = Network(day.timetable, day.stations)
  traveler = Traveler { is_step_free: true, change_minutes: 5, exits: net.platforms_at(Name("C")) }
  starts = net.platforms_at(Name("A")).flat_map(platform => net.platforms[platform].departures)
  soonest_candidates(net, traveler, starts, time_of(deadline), max_trains).map(candidate => {
    legs = candidate.hops.map(hop => net.leg(day.timetable, hop))
    legs.map(leg => "{leg.train?.text else ""} to {leg.to}").join(", ")
  })
}

test "another train is only taken to arrive sooner, within the limits" {
  slow = direct("5", "08:00", "10:30") + direct("6", "08:30", "10:01")
  expect candidates(slow + two_trains, three_stations) == ["6 to C", "7 to B, 8 to C"]
  expect candidates(slow.replace("10:01", "10:00") + two_trains, three_stations) == ["6 to C"]
  expect candidates(slow + two_trains, three_stations, max_trains: 1) == ["6 to C"]
  expect candidates(slow + two_trains, three_stations, "10:00") == ["7 to B, 8 to C"]
  expect candidates(slow + two_trains, three_stations, "09:59") == []
}

test "a change needs a route and the time for it" {
  expect candidates(two_trains.replace("09:45", "09:41"), three_stations) == ["7 to B, 8 to C"]
  expect candidates(two_trains.replace("09:45", "09:40"), three_stations) == []
  expect candidates(two_trains, "B,1,2,2,stairs,") == []
}

test "a train that can't be booked from one station can be caught up with at the next" {
  trains = """
    7,,A,,09:00,1,
    7,,B,09:30,09:31,1,
    7,,C,10:00,,1,
    8,,A,,09:00,2,
    8,,C,10:00,,2,
    """
  expect candidates(trains) == []
  expect candidates("{trains}\n9,,A,,08:00,1,\n9,,B,08:30,,1,") == ["9 to B, 7 to C"]
}

test "a circular line is left on the way, to reach another platform of the same station" {
  trains = """
    6,,A,,08:00,1,
    6,,B,08:30,,1,
    7,,B,,09:00,1,
    7,,X,09:10,09:15,1,
    7,,B,09:20,,2,
    8,,B,,09:45,2,
    8,,C,10:00,,1,
    """
  expect candidates(trains) == []
  expect candidates(trains, max_trains: 4) == ["6 to B, 7 to X, 7 to B, 8 to C"]
}

test "a train that sets down a minute before the walk from another would end isn't overlooked" {
  (trains, expected) = each(
    ("9,,A,,09:01,1,\n9,,B,09:35,,2,", "9 to B, 8 to C"),
    ("6,,A,,09:01,1,\n6,,X,09:30,,1,\n9,,X,,09:35,1,\n9,,B,09:35,,2,", "6 to X, 9 to B, 8 to C"),
  )
  expect candidates("{two_trains.replace("09:45", "09:40")}\n{trains}", three_stations)
    == [expected]
}

test "a train that can't be booked from one station can be joined at the one before" {
  trains = """
    6,,A,,08:00,1,
    6,,B,08:10,08:11,1,
    6,,X,08:20,,1,
    7,,X,,09:00,1,
    7,,B,09:30,09:31,1,
    7,,C,10:00,10:01,1,
    7,,Y,10:30,,1,
    8,,B,,09:31,2,
    8,,C,10:00,,2,
    """
  expect candidates(trains) == ["6 to X, 7 to C"]
}
