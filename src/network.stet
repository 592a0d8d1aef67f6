// Today's running trains and the walks between their platforms, numbered for searching. Portions
// are taken by number and then by name, so nothing here depends on the order of the trains.
import ./bookings { Leg }
import ./clock { Time }
import ./names { Name }
import ./stations { Stations }
import ./timetable { Portion, Position, Stop, Timetable }

// A stop that isn't cancelled. Its run, station and platform are numbers in the network.
pub data RunningStop {
  position: Position,
  run: Size,
  station: Size,
  platform: Size?,
  arrives: Time?,
  departs: Time?,
}

// A portion's stops from one cut to the next. They're numbered in order, and `end` is past the
// last.
pub data Run { train: Name, end: Size }

// `first_alight` is the first later stop that a ride from this one can be booked to.
pub data Departure { time: Time, stop: Size, run: Size, first_alight: Size }

// The quickest walk to a platform of the same station, which may be the same platform.
pub data Link { to: Size, minutes: Int }

// The departures are in order of time.
pub data Platform {
  name: Name,
  departures: List<Departure> = [],
  links: List<Link> = [],
  step_free_links: List<Link> = [],
}

// A stop's number and its run's, which saves looking that up at a busy station.
data IndexEntry { stop: Size, run: Size }

data Station { name: Name, platforms: Map<Text, Size> = Map() }

pub type Network {
  pub readonly stops: List<RunningStop> = [],
  pub readonly runs: List<Run> = [],
  pub readonly platforms: List<Platform> = [],
  stations: List<Station> = [],
  stations_by_key: Map<Text, Size> = Map(),
  departing: Map<(Size, Time), List<IndexEntry>> = Map(),  // The stops at each station and minute.
  arriving: Map<(Size, Time), List<IndexEntry>> = Map(),
}

pub fn Network.new(today: Timetable, walks: Stations) -> Network {
  var order = List.filled_by(today.portions.size, at => at)
  order.sort_by(at => today.portions[at].order())

  var network = Network {}
  for at in order { network.add_portion(today.portions[at], at) }
  for stop in 0..network.stops.size { network.add_departure(stop) }
  for edit platform in network.platforms {
    platform.departures.sort_by(departure => departure.time)
  }

  for station in network.stations {
    for _, number in station.platforms {
      edit platform = network.platforms[number]
      platform.links = station.links_from(platform.name, walks, is_step_free: false)
      platform.step_free_links = station.links_from(platform.name, walks, is_step_free: true)
    }
  }

  network
}

fn Network.add_portion(edit self, portion: Portion, number: Size) {
  var start = 0
  while start < portion.stops.size {
    end = portion.end_of_run(start)
    for at in start..end {
      stop = portion.stops[at]
      if not stop.is_cancelled { @add_stop(stop, Position { portion: number, stop: at }) }
    }

    @runs.push(Run { train: portion.train, end: @stops.size })
    start = end
  }
}

fn Network.add_stop(edit self, stop: Stop, position: Position) {
  station = copy @stations_by_key.get_or_insert(stop.station.key, @stations.size)
  if station == @stations.size { @stations.push(Station { name: stop.station }) }

  var platform: Size? = none
  if stop.platform is some(name) {
    number = copy @stations[station].platforms.get_or_insert(name.key, @platforms.size)
    if number == @platforms.size { @platforms.push(Platform { name }) }
    platform = number
  }

  entry = IndexEntry { stop: @stops.size, run: @runs.size }
  if stop.departs is some(time) { @departing.get_or_insert((station, time), []).push(entry) }

  if stop.arrives is some(time) { @arriving.get_or_insert((station, time), []).push(entry) }

  @stops.push(RunningStop {
    position,
    run: @runs.size,
    station,
    platform,
    arrives: stop.arrives,
    departs: stop.departs,
  })
}

// This needs all of the stops, since any of them may belong to a rival.
fn Network.add_departure(edit self, stop: Size) {
  RunningStop { run, platform: some(platform), departs: some(time), .. } = @stops[stop] else return
  for alight in stop + 1..@runs[run].end {
    if @stops[alight].arrives is not none and @can_be_booked(Hop { board: stop, alight }) {
      @platforms[platform].departures.push(Departure { time, stop, run, first_alight: alight })
      return
    }
  }
}

fn Station.links_from(self, platform: Name, walks: Stations, is_step_free: Bool) -> List<Link> {
  walks.minutes_from(@name, platform, is_step_free)
    .filter_map((place, minutes) => Link { to: try @platforms.get(place), minutes })
}

pub fn Network.platforms_at(self, station: Name) -> List<Size> {
  number = @stations_by_key.get(station.key) else return []
  @stations[number].platforms.values()
}

// A ride from one stop to a later one of the same run.
pub data Hop { board: Size, alight: Size }

// Whether a booking with the hop's stations and exact times would put the passenger on this
// portion, or on one that's coupled to it. That's what `matching.identify` puts first, but a search
// has to ask too often to call it. With exact times, the only rivals are running trains at those
// same times.
pub fn Network.can_be_booked(self, hop: Hop) -> Bool {
  if @stops[hop.board].station == @stops[hop.alight].station { return false }

  rivals = @hops_at_same_times(hop)
  taken = rivals.first_where(candidate => {
    rivals.all(other => {
      rivals.any(coupled => @are_coupled(candidate, coupled) and @have_one_number(coupled, other))
    })
  })

  taken is some(chosen) and @are_coupled(chosen, hop)
}

// The hop itself is among them. They're in order of number and then of portion.
fn Network.hops_at_same_times(self, hop: Hop) -> List<Hop> {
  first = @stops[hop.board]
  second = @stops[hop.alight]
  departs = first.departs else panic("a hop starts with a departure")
  arrives = second.arrives else panic("a hop ends with an arrival")
  boardings = @departing.get((first.station, departs)) else panic("each departure is indexed")
  alightings = @arriving.get((second.station, arrives)) else panic("each arrival is indexed")
  boardings.filter_map(board => {
    alight = try alightings.get(alightings.partition_point(entry => entry.stop <= board.stop))
    if alight.run == board.run { Hop { board: board.stop, alight: alight.stop } } else { none }
  })
}

fn Network.are_coupled(self, one: Hop, other: Hop) -> Bool {
  @stops[one.board].platform == @stops[other.board].platform
    and @stops[one.alight].platform == @stops[other.alight].platform
}

fn Network.have_one_number(self, one: Hop, other: Hop) -> Bool {
  @runs[@stops[one.board].run].train.key == @runs[@stops[other.board].run].train.key
}

// The hop as it would be booked, with its stations spelled as in its own rows.
pub fn Network.leg(self, today: Timetable, hop: Hop) -> Leg {
  first = today.stop(@stops[hop.board].position)
  second = today.stop(@stops[hop.alight].position)
  Leg {
    from: first.station,
    departs: first.departs else panic("a hop starts with a departure"),
    to: second.station,
    arrives: second.arrives else panic("a hop ends with an arrival"),
    train: @runs[@stops[hop.board].run].train,
  }
}
