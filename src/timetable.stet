// Today's timetable, as the run of each portion of each train.
import unicode
import ./clock { Time }
import ./names { Name }
import ./rows { Row }

// Rule 13 of NOTES.md. Every ride and meeting takes its platform from a stop, and keeps this type.
pub type PlatformName = Name where not is_placeholder(it)

// What a timetable says of a platform that isn't known yet.
fn is_placeholder(name: Name) -> Bool {
  name.key is "tbc" | "tba" | "tbd" | "n/a" | "unknown"
    or not name.text.chars.any(char => unicode.is_letter(char) or unicode.is_digit(char))
}

// Passengers can only get off at a stop if it has an arrival time, and can only board there if it
// has a departure time.
pub data Stop {
  station: Name,
  arrives: Time?,
  departs: Time?,
  platform: PlatformName?,
  is_cancelled: Bool,
} where has_times_in_order(arrives, departs)

fn has_times_in_order(arrives: Time?, departs: Time?) -> Bool {
  arrival = arrives else return departs is not none
  departure = departs else return true
  arrival <= departure
}

// What one row of the file says.
pub data Listing { train: Name, portion: Name?, stop: Stop }

// Coaches that stay together, with all of their stops, even if their run is cut in the middle. A
// train that doesn't divide is one portion with no name.
pub data Portion { train: Name, name: Name?, stops: List<Stop> }

// Sorts portions by number and then by name. Every tie between portions is broken by this, so that
// the file's order doesn't matter, and the search offers the portion that a booking would be given.
pub fn portion_order(train: Name, portion: Name?) -> (Str, Str) {
  (train.key, if portion is some(name) { name.key[..] } else { "" })
}

pub fn Portion.order(self) -> (Str, Str) { portion_order(@train, @name) }

spec fn ends_before(stops: [Stop], end: Int, next: Int) -> Bool {
  0 <= end < next <= stops.size
    and stops[end].departs is none
    and every between in end + 1..next { stops[between].is_cancelled }
}

// There's no cut from the stop `first` to the stop `last`.
pub spec fn runs_through(stops: [Stop], first: Int, last: Int) -> Bool {
  0 <= first and last < stops.size and every start in first..last + 1 {
    stops[start].arrives is not none
      or every end in first..start { not ends_before(stops, end, start) }
  }
}

// A passenger who boards at the stop `first` can stay on for the stops before this one. A train
// that ends at one station and starts from the next doesn't run between them, even if it keeps its
// number, as when a line is closed in the middle. Cancelling either stop doesn't reopen the line.
pub fn Portion.end_of_run(self, first: Size) -> Size {
  require first < @stops.size
  claim result <= @stops.size
  claim every last in first..@stops.size { (last < result) == runs_through(@stops, first, last) }

  var has_ended = false
  for at in first..@stops.size {
    invariant has_ended == any end in first..at { ends_before(@stops, end, at) }

    stop = @stops[at]
    if has_ended and stop.arrives is none { return at }
    has_ended = stop.departs is none or (has_ended and stop.is_cancelled)
  }

  @stops.size
}

pub data Position { portion: Size, stop: Size }

pub type Timetable {
  pub readonly portions: List<Portion> = [],
  portions_by_train: Map<Text, List<Size>> = Map(),
  stops_by_station: Map<Text, List<Position>> = Map(),
  platforms: Set<(Text, Text)> = Set(),               // The key is a station's and a platform's.
  listed: ProofOnly<List<Listing>> = proof_only([]),  // Every row so far, in the file's order.
}
  // A portion has all of its own rows, in order, and no others. No row is left out.
  claim every portion in @portions {
    portion.stops == stops_listed(@listed, portion.train, portion.name)
  }
  claim every listing in @listed {
    any portion in @portions { is_row_of(listing, portion.train, portion.name) }
  }

  claim every portion in @portions { is_consistent(portion.stops) }

  // The indexes have all that they should, and nothing else.
  claim every key, siblings in @portions_by_train {
    every at in siblings { at < @portions.size and @portions[at].train.key == key }
  }
  claim every at, portion in @portions {
    @portions_by_train.get(portion.train.key) is some(siblings) and siblings.has(at)
  }
  claim every at, portion in @portions {
    every other in 0..at {
      @portions[other].train.key != portion.train.key
        or @portions[other].name?.key != portion.name?.key
    }
  }
  claim every key, positions in @stops_by_station {
    every position in positions { is_at_station(@portions, position, key) }
  }
  claim every at, portion in @portions {
    every number, stop in portion.stops {
      @stops_by_station.get(stop.station.key) is some(positions)
        and positions.has(Position { portion: at, stop: number })
    }
  }
  claim every place: (Text, Text) {
    @platforms.has(place) == any listing in @listed { is_on_platform(listing.stop, place) }
  }

spec fn is_row_of(listing: Listing, train: Name, portion: Name?) -> Bool {
  listing.train.key == train.key and listing.portion?.key == portion?.key
}

spec fn stops_listed(listed: [Listing], train: Name, portion: Name?) -> [Stop] {
  listed.filter(listing => is_row_of(listing, train, portion)).map(listing => listing.stop)
}

// The minutes from the last time of one stop to the first of another.
spec fn gap(upper: Stop, lower: Stop) -> Int {
  (lower.arrives else lower.departs else 0) - (upper.departs else upper.arrives else 0)
}

// The running stops never go back in time, and no running stop is contradicted by another row.
spec fn is_consistent(stops: [Stop]) -> Bool {
  every at in 0..stops.size { can_follow(stops[..at], stops[at]) }
}

spec fn can_follow(above: [Stop], next: Stop) -> Bool {
  is_revisit = any stop in above {
    not stop.is_cancelled and stop.station.key == next.station.key
  }

  every at, stop in above {
    (stop.is_cancelled or (next.is_cancelled and not is_revisit) or gap(stop, next) >= 0)
      and (stop.station.key != next.station.key
        or (stop.is_cancelled and next.is_cancelled)
        or is_later_visit(above, at, next))
  }
}

// The train leaves the stop `first`, is listed somewhere else, and only then comes back for `next`.
spec fn is_later_visit(above: [Stop], first: Int, next: Stop) -> Bool {
  0 <= first < above.size and gap(above[first], next) > 0 and any between in first + 1..above.size {
    above[between].station.key != next.station.key
      and gap(above[first], above[between]) >= 0
      and gap(above[between], next) >= 0
  }
}

spec fn is_at_station(portions: [Portion], position: Position, key: Str) -> Bool {
  position.portion < portions.size
    and position.stop < portions[position.portion].stops.size
    and portions[position.portion].stops[position.stop].station.key == key
}

pub fn Timetable.stops_at(self, station: Name) -> [Position] {
  claim every position in result { is_at_station(@portions, position, station.key) }
  claim every at, portion in @portions {
    every number, stop in portion.stops {
      if stop.station.key == station.key { result.has(Position { portion: at, stop: number }) }
    }
  }

  @stops_by_station.get(station.key) else return []
}

// The stops at a station of each portion with this number.
pub fn Timetable.stops_of(self, train: Name, station: Name) -> List<Position> {
  claim every position in result { is_at_station(@portions, position, station.key) }

  siblings = @portions_by_train.get(train.key) else return []
  var found = List<Position>()
  for portion in siblings {
    for at, stop in @portions[portion].stops {
      if stop.station.key == station.key { found.push(Position { portion, stop: at }) }
    }
  }

  found
}

pub fn Timetable.stop(self, position: Position) -> read Stop {
  @portions[position.portion].stops[position.stop]
}

spec fn is_on_platform(stop: Stop, place: (Text, Text)) -> Bool {
  stop.platform is some(platform) and (stop.station.key, platform.key) == place
}

// A platform counts even if every stop there is cancelled.
pub fn Timetable.has_platform(self, station: Name, place: Name) -> Bool {
  claim result == any listing in @listed { is_on_platform(listing.stop, (station.key, place.key)) }

  @platforms.has((station.key, place.key))
}

const columns = ["train", "portion", "station", "arrives", "departs", "platform", "status"]

pub fn parse(text: Str) -> Timetable {
  var timetable = Timetable {}
  rows.each_row(text, columns, row => timetable.add_row(row))
  timetable
}

fn Timetable.add_row(edit self, row: Row) {
  claim if succeeds { @listed == old @listed + [parse_listing(row)] }

  listing = parse_listing(row)
  known = @find_portion(listing, row)
  if known is some(at) { @portions[at].check_next(listing, row) }

  @listed = proof_only(@listed + [listing])
  at = known else @portions.size
  if known is none {
    @portions_by_train.get_or_insert(listing.train.key, []).push(at)
    @portions.push(Portion { train: listing.train, name: listing.portion, stops: [] })
  }

  if listing.stop.platform is some(platform) {
    @platforms.add((listing.stop.station.key, platform.key))
  }

  position = Position { portion: at, stop: @portions[at].stops.size }
  @stops_by_station.get_or_insert(listing.stop.station.key, []).push(position)
  @portions[at].stops.push(listing.stop)
}

// The portion that the row continues, or none if it starts one.
fn Timetable.find_portion(self, listing: Listing, row: Row) -> Size? {
  claim if succeeds {
    match result {
      some(at) =>
        at < @portions.size and is_row_of(listing, @portions[at].train, @portions[at].name)
      none => every portion in @portions { not is_row_of(listing, portion.train, portion.name) }
    }
  }

  siblings = try @portions_by_train.get(listing.train.key)
  if siblings.any(at => (@portions[at].name is none) != (listing.portion is none)) {
    fail row.error(
      "train {listing.train} has rows with and without a portion, but each portion needs all of its stops"
    )
  }

  siblings.first_where(at => @portions[at].name?.key == listing.portion?.key)
}

fn Portion.check_next(self, listing: Listing, row: Row) {
  claim if succeeds and is_consistent(@stops) { is_consistent(@stops + [listing.stop]) }
  claim if fails { not can_follow(@stops, listing.stop) }

  Listing { train, stop, .. } = listing
  if @goes_back_in_time(stop) { fail row.error(backwards) }
  if @repeats_stop(stop) {
    fail row.error(
      "train {train} already has a row for this stop at {stop.station}, but a stop is one row"
    )
  }
}

fn parse_listing(row: Row) -> Listing {
  Listing { train: row.name("train"), portion: row.optional_name("portion"), stop: parse_stop(row) }
}

const backwards = "the train's times go backwards (after midnight, write 24:10 for 00:10)"

fn parse_stop(row: Row) -> Stop {
  arrives = row.optional_time("arrives")
  departs = row.optional_time("departs")
  if arrives is none and departs is none { fail row.error("arrives and departs are both blank") }
  if not has_times_in_order(arrives, departs) { fail row.error(backwards) }

  Stop {
    station: row.name("station"),
    arrives,
    departs,
    platform: PlatformName.of(Name(row.cell("platform"))),
    is_cancelled: row.flag("status", "cancelled"),
  }
}

fn Portion.last_running_stop(self) -> read Stop? {
  @stops.last_where(stop => not stop.is_cancelled)
}

// Cancelled stops are left out, since they often keep their old times when the others change.
fn Portion.goes_back_in_time(self, next: Stop) -> Bool {
  not next.is_cancelled and @has_gone_past(next)
}

fn Portion.has_gone_past(self, next: Stop) -> Bool {
  claim if is_consistent(@stops) {
    result == any stop in @stops { not stop.is_cancelled and gap(stop, next) < 0 }
  }

  @last_running_stop() is some(last) and next.start() < last.end()
}

// A train can come back to a station, as on a circular line. Any other second row is about the same
// stop, and there's no telling which of the two is right.
fn Portion.repeats_stop(self, next: Stop) -> Bool {
  for at, stop in @stops {
    if stop.station.key != next.station.key or (stop.is_cancelled and next.is_cancelled) {
      continue
    }

    if not stop.is_cancelled and @has_gone_past(next) { return true }
    if not @comes_back(at, next) { return true }
  }

  false
}

fn Portion.comes_back(self, first: Size, next: Stop) -> Bool {
  require first < @stops.size
  claim result == is_later_visit(@stops, first, next)

  left = @stops[first].end()
  left < next.start() and @stops[first + 1..].any(stop => {
    stop.station.key != next.station.key and left <= stop.start() and stop.end() <= next.start()
  })
}

fn Stop.start(self) -> Time { @arrives else @departs else panic("every stop has a time") }

fn Stop.end(self) -> Time { @departs else @arrives else panic("every stop has a time") }
