// The ways to walk around each station, and the quickest one that a passenger can use.
import ./clock { Minutes }
import ./names { Name }
import ./rows { BadRow, Row }
import ./timetable { Timetable }

pub table Way | has_steps: Bool | phrase: Str {
  level       | false           | "on the level"
  ramp        | false           | "by ramp"
  lift        | false           | "by lift"
  stairs      | true            | "by stairs"
  escalator   | true            | "by escalator"
}

// A walk from one place to the next. A place is a platform, the entrance, or anywhere between.
pub data Walk { to: Name, minutes: Minutes, way: Way, is_closed: Bool }

pub data Route { walks: List<Walk> }

pub fn Route.minutes(self) -> Int { @walks.sum(walk => walk.minutes) }

// Where a passenger is met, and where their journey ends.
pub const entrance = Name("entrance")

// What one row of the file says, in one of its two directions.
data Listing { line: Int, station: Name, from: Name, walk: Walk }

pub type Stations {
  walks_by_place: Map<(Text, Text), List<Walk>> = Map(),  // The key is a station's and a place's.
  lines_by_place: Map<(Text, Text), List<Int>> = Map(),   // Where the file names each place.
  closures: List<Listing> = [],                           // In the file's order, each way round.
  station_keys: Set<Text> = Set(),
  listed: ProofOnly<List<Listing>> = proof_only([]),
}
  // Every walk comes from a row, and is closed just if a row closes that way. No row is left out.
  claim every place, walks in @walks_by_place {
    every walk in walks {
      any listing in @listed { gives(listing, place, walk) }
        and walk.is_closed == any listing in @listed { closes(listing, place, walk) }
    }
  }
  claim every listing in @listed {
    @walks_by_place.get(start_of(listing)) is some(walks)
      and any walk in walks { is_about(listing, start_of(listing), walk) }
  }

  // Rule 3 of NOTES.md starts here: nobody is given less time for a walk than a row says it takes.
  claim every place, walks in @walks_by_place {
    every walk in walks { has_enough_time(@listed, place, walk) }
  }

  // The indexes have all that they should, and nothing else.
  claim @closures == @listed.filter(listing => listing.walk.is_closed)
  claim every place, lines in @lines_by_place {
    every line in lines {
      any listing in @listed { start_of(listing) == place and listing.line == line }
    }
  }
  claim every listing in @listed {
    @lines_by_place.get(start_of(listing)) is some(lines) and lines.has(listing.line)
  }
  claim every key: Text {
    @station_keys.has(key) == any listing in @listed { listing.station.key == key }
  }

spec fn start_of(listing: Listing) -> (Text, Text) { (listing.station.key, listing.from.key) }

spec fn is_about(listing: Listing, place: (Text, Text), walk: Walk) -> Bool {
  start_of(listing) == place and listing.walk.to.key == walk.to.key and listing.walk.way == walk.way
}

spec fn gives(listing: Listing, place: (Text, Text), walk: Walk) -> Bool {
  is_about(listing, place, walk) and listing.walk.minutes == walk.minutes
}

spec fn closes(listing: Listing, place: (Text, Text), walk: Walk) -> Bool {
  is_about(listing, place, walk) and listing.walk.is_closed
}

spec fn has_enough_time(listed: [Listing], place: (Text, Text), walk: Walk) -> Bool {
  every listing in listed {
    if is_about(listing, place, walk) { listing.walk.minutes <= walk.minutes }
  }
}

pub fn Stations.walks_from(self, station: Name, place: Name) -> [Walk] {
  claim every walk in result {
    any listing in @listed { gives(listing, (station.key, place.key), walk) }
      and walk.is_closed
        == any listing in @listed { closes(listing, (station.key, place.key), walk) }
      and has_enough_time(@listed, (station.key, place.key), walk)
  }

  claim every listing in @listed {
    if start_of(listing) == (station.key, place.key) {
      any walk in result { is_about(listing, start_of(listing), walk) }
    }
  }

  @walks_by_place.get((station.key, place.key)) else return []
}

pub fn Stations.has_place(self, station: Name, place: Name) -> Bool {
  // A closed walk counts, or closing the only way in would leave the entrance unchecked.
  claim result == any listing in @listed { start_of(listing) == (station.key, place.key) }

  not @walks_from(station, place).is_empty()
}

pub spec fn has_rows_for(stations: Stations, station: Name) -> Bool {
  any listing in stations.listed { listing.station.key == station.key }
}

pub fn Stations.has_walks(self, station: Name) -> Bool {
  claim result == has_rows_for(self, station)

  @station_keys.has(station.key)
}

// Rule 6 of NOTES.md. A row is listed in both directions, so this covers both of its places.
pub spec fn closes_only_known_places(stations: Stations, today: Timetable) -> Bool {
  every listing in stations.listed {
    not listing.walk.is_closed
      or listing.from.key == entrance.key
      or today.has_platform(listing.station, listing.from)
      or any other in stations.listed {
        other.line != listing.line and start_of(other) == start_of(listing)
      }
  }
}

pub fn parse(text: Str, today: Timetable) -> Stations {
  claim if succeeds { closes_only_known_places(result, today) }

  var stations = Stations {}
  rows.each_row(text, ["station", "from", "to", "minutes", "way", "status"], row => {
    stations.add_row(row)
  })

  stations.check_closures(today)
  stations
}

// A closure with a misspelled place would be taken for a way of its own, and leave the real one
// open.
fn Stations.check_closures(self, today: Timetable) {
  claim succeeds == closes_only_known_places(self, today)

  for closure in @closures {
    if not @has_known_start(closure, today) {
      unknown = "\"{closure.from}\" at {closure.station}"
      fail BadRow {
        line: closure.line,
        message: "this closure names {unknown}, which is in no other row and isn't a platform in the timetable",
      }
    }
  }
}

fn Stations.has_known_start(self, listing: Listing, today: Timetable) -> Bool {
  if listing.from.key == entrance.key or today.has_platform(listing.station, listing.from) {
    return true
  }

  @lines_by_place.get((listing.station.key, listing.from.key)) is some(lines)
    and lines.any(line => line != listing.line)
}

fn Stations.add_row(edit self, row: Row) {
  claim if succeeds {
    @listed == old @listed + [parse_listing(row), parse_listing(row).reversed()]
  }

  listing = parse_listing(row)
  @add_listing(listing)
  @add_listing(listing.reversed())
}

fn parse_listing(row: Row) -> Listing {
  station = row.name("station")
  from = row.name("from")
  to = row.name("to")
  minutes = row.minutes("minutes")
  way = Way.from_name(row.cell("way").lower_ascii())
    else fail row.misfit("way", "level, ramp, lift, stairs or escalator")
  Listing {
    line: row.line,
    station,
    from,
    walk: Walk { to, minutes, way, is_closed: row.flag("status", "closed") },
  }
}

fn Listing.reversed(self) -> Listing {
  // The claim on `add_row` calls this, so it couldn't notice a closure that only held one way.
  claim result.line == @line
  claim result.station == @station and result.from == @walk.to and result.walk.to == @from
  claim result.walk.minutes == @walk.minutes
    and result.walk.way == @walk.way
    and result.walk.is_closed == @walk.is_closed

  Listing { ..self, from: @walk.to, walk: Walk { ..@walk, to: @from } }
}

fn Stations.add_listing(edit self, listing: Listing) {
  claim @listed == old @listed + [listing]

  @listed = proof_only(@listed + [listing])
  place = (listing.station.key, listing.from.key)
  add_walk(edit @walks_by_place.get_or_insert(place, []), listing.walk)
  @lines_by_place.get_or_insert(place, []).push(listing.line)
  if listing.walk.is_closed { @closures.push(listing) }
  @station_keys.add(listing.station.key)
}

// If a way is listed twice, the worse news wins, since someone may note a broken lift or a longer
// wait by adding a row and leaving the old one.
fn add_walk(edit walks: List<Walk>, walk: Walk) {
  if not walks.any(other => other.is_same_way(walk)) {
    walks.push(walk)
    return
  }

  for edit other in walks {
    if other.is_same_way(walk) {
      other.minutes = max(other.minutes, walk.minutes)
      other.is_closed = other.is_closed or walk.is_closed
    }
  }
}

fn Walk.is_same_way(self, other: Walk) -> Bool { @to.key == other.to.key and @way == other.way }

// A walk that a passenger has to make.
pub data Transfer { station: Name, from: Name, to: Name, is_step_free: Bool }

spec fn place_after(start: Name, walks: [Walk], count: Int) -> Name {
  if 0 < count <= walks.size { walks[count - 1].to } else { start }
}

// Rule 2 of NOTES.md. It names the safe ways itself, so that it doesn't rely on `has_steps`.
pub spec fn is_safe(walks: [Walk], is_step_free: Bool) -> Bool {
  every walk in walks {
    not walk.is_closed and (not is_step_free or walk.way is :level | :ramp | :lift)
  }
}

// Each walk is one of the station's, and starts where the one before it ended.
spec fn is_joined_up(stations: Stations, transfer: Transfer, walks: [Walk]) -> Bool {
  every at in 0..walks.size {
    stations.walks_from(transfer.station, place_after(transfer.from, walks, at)).has(walks[at])
  }
}

pub spec fn is_route_for(stations: Stations, transfer: Transfer, route: Route) -> Bool {
  is_safe(route.walks, transfer.is_step_free)
    and is_joined_up(stations, transfer, route.walks)
    and place_after(transfer.from, route.walks, route.walks.size).key == transfer.to.key
}

// Dijkstra's algorithm. A station is small, so each route that's waiting keeps all of its walks.
pub fn Stations.quickest_route(self, transfer: Transfer) -> Route? {
  claim if result is some(route) { is_route_for(self, transfer, route) }

  var waiting: List<Route> = [Route { walks: [] }], reached = Set<Text>()
  loop {
    invariant every route in waiting {
      is_safe(route.walks, transfer.is_step_free) and is_joined_up(self, transfer, route.walks)
    }

    route = waiting.remove(try waiting.find_min_by(each_route => each_route.minutes()))
    place = if route.walks.last() is some(last) { last.to } else { transfer.from }
    if place.key == transfer.to.key { return route }
    if not reached.add(place.key) { continue }

    for walk in @walks_from(transfer.station, place) {
      if walk.is_usable(transfer.is_step_free) and not reached.has(walk.to.key) {
        waiting.push(Route { walks: route.walks + [walk] })
      }
    }
  }
}

// The minutes of the quickest route to each place that can be reached, by the place's key. At a
// station with many platforms, this is far quicker than finding each of the routes.
pub fn Stations.minutes_from(
  self,
  station: Name,
  start: Name,
  is_step_free: Bool,
) -> Map<Text, Int> {
  var waiting: List<(Int, Name)> = [(0, start)], reached = Map<Text, Int>()
  while waiting.find_min_by(((minutes, _)) => minutes) is some(nearest) {
    (minutes, place) = waiting.swap_remove(nearest)
    if reached.has(place.key) { continue }
    reached[place.key] = minutes

    for walk in @walks_from(station, place) {
      if walk.is_usable(is_step_free) and not reached.has(walk.to.key) {
        waiting.push((minutes + walk.minutes, walk.to))
      }
    }
  }

  reached
}

fn Walk.is_usable(self, is_step_free: Bool) -> Bool {
  not @is_closed and not (is_step_free and @way.has_steps)
}
