// Today's running trains and the walks between their platforms, numbered for searching. Portions
// are taken by number and then by name, so nothing here depends on the order of the trains.
import ./clock { Time }
import ./names { Name }
import ./stations { Stations }
import ./timetable { Portion, Position, Timetable }

// A call that isn't cancelled. Its run, station and platform are numbers in the network.
pub data Halt {
  position: Position,
  run: Size,
  station: Size,
  platform: Size?,
  arrives: Time?,
  departs: Time?,
}

// A portion's halts from one cut to the next. They're numbered in order, and `end` is past the
// last.
pub data Run { train: Name, end: Size }

pub data Departure { time: Time, halt: Size }

// The quickest walk to a platform of the same station, which may be the same platform.
pub data Link { to: Size, minutes: Int }

// The departures are in order of time.
pub data Platform {
  name: Name,
  departures: List<Departure> = [],
  links: List<Link> = [],
  step_free_links: List<Link> = [],
}

data Station { name: Name, platforms: Map<Text, Size> = Map() }

pub type Network {
  pub readonly halts: List<Halt> = [],
  pub readonly runs: List<Run> = [],
  pub readonly platforms: List<Platform> = [],
  stations: List<Station> = [],
  stations_by_key: Map<Text, Size> = Map(),
}

pub fn Network.new(today: Timetable, walks: Stations) -> Network {
  var order = List.filled_by(today.portions.size, at => at)
  order.sort_by(at => (today.portions[at].train.key[..], today.portions[at].name?.key else ""))

  var network = Network {}
  for at in order { network.add_portion(today.portions[at], at) }
  for edit platform in network.platforms {
    platform.departures.sort_by(departure => departure.time)
  }

  for station in network.stations {
    for _, number in station.platforms {
      edit platform = network.platforms[number]
      platform.links = station.links_from(platform.name, walks, is_step_free: false)
      platform.step_free_links = station.links_from(platform.name, walks, is_step_free: true)
    }
  }

  network
}

fn Network.add_portion(edit self, portion: Portion, number: Size) {
  var start = 0
  while start < portion.calls.size {
    end = portion.end_of_run(start)
    for at in start..end {
      call = portion.calls[at]
      if not call.is_cancelled { @add_halt(call, Position { portion: number, call: at }) }
    }

    @runs.push(Run { train: portion.train, end: @halts.size })
    start = end
  }
}

fn Network.add_halt(edit self, call: timetable.Call, position: Position) {
  station = copy @stations_by_key.get_or_insert(call.station.key, @stations.size)
  if station == @stations.size { @stations.push(Station { name: call.station }) }

  var platform: Size? = none
  if call.platform is some(name) {
    number = copy @stations[station].platforms.get_or_insert(name.key, @platforms.size)
    if number == @platforms.size { @platforms.push(Platform { name }) }
    if call.departs is some(time) {
      @platforms[number].departures.push(Departure { time, halt: @halts.size })
    }

    platform = number
  }

  @halts.push(Halt {
    position,
    run: @runs.size,
    station,
    platform,
    arrives: call.arrives,
    departs: call.departs,
  })
}

fn Station.links_from(self, platform: Name, walks: Stations, is_step_free: Bool) -> List<Link> {
  walks.minutes_from(@name, platform, is_step_free)
    .filter_map((place, minutes) => Link { to: try @platforms.get(place), minutes })
}

pub fn Network.platforms_at(self, station: Name) -> List<Size> {
  number = @stations_by_key.get(station.key) else return []
  @stations[number].platforms.values()
}
