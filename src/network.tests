import ./examples { day_of, three_stations, two_trains }

fn network_of(trains: Str, walks: Str = "") -> Network {
  day = day_of(trains, walks)
  Network(day.timetable, day.stations)
}

test "a cut starts a new run, and a cancelled stop is passed through" {
  network = network_of("""
    7,,A,,09:00,1,
    7,,B,09:10,09:10,1,cancelled
    7,,C,09:20,,1,
    7,,D,,09:40,1,
    7,,E,09:50,,,
    """)
  expect network.halts.map(halt => (halt.position.call, halt.run))
    == [(0, 0), (2, 0), (3, 1), (4, 1)]
  expect network.runs.map(run => run.end) == [2, 4]
  expect network.platforms_at(Name("B")) == [] and network.platforms_at(Name("E")) == []
}

test "trains are numbered by name, and a platform's departures are in order of time" {
  network = network_of("9,,A,,09:00,1,\n8,rear,a,,09:20,1,\n8,front,A,,09:10,1,")
  expect network.halts.map(halt => halt.position.portion) == [2, 1, 0]
  expect network.platforms_at(Name("A")) == [0]
  expect network.platforms[0].departures.map(departure => departure.halt) == [2, 0, 1]
}

test "a platform is linked to itself, and to the others by each kind of passenger's route" {
  network = network_of(two_trains, three_stations)
  [one, two] = network.platforms_at(Name("B")) else panic("B has two platforms")
  stay = Link { to: one, minutes: 0 }
  expect network.platforms[one].links == [stay, Link { to: two, minutes: 2 }]
  expect network.platforms[one].step_free_links == [stay, Link { to: two, minutes: 6 }]
  expect network_of(two_trains).platforms[one].links == [stay]
}
