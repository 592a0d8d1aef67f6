// Today's timetable, as the run of each portion of each train.
import unicode
import ./clock { Time }
import ./names { Name }
import ./rows { Row }

// Rule 13 of NOTES.md. Every ride and meeting takes its platform from a call, and keeps this type.
pub type PlatformName = Name where not is_placeholder(it)

// What a timetable says of a platform that isn't known yet.
fn is_placeholder(name: Name) -> Bool {
  name.key is "tbc" | "tba" | "tbd" | "n/a" | "unknown"
    or not name.text.chars.any(char => unicode.is_letter(char) or unicode.is_digit(char))
}

// A stop at a station. Passengers can only get off if it has an arrival time, and only board if it
// has a departure time.
pub data Call {
  station: Name,
  arrives: Time?,
  departs: Time?,
  platform: PlatformName?,
  is_cancelled: Bool,
} where has_times_in_order(arrives, departs)

fn has_times_in_order(arrives: Time?, departs: Time?) -> Bool {
  arrival = arrives else return departs is not none
  departure = departs else return true
  arrival <= departure
}

// What one row of the file says.
pub data Listing { train: Name, portion: Name?, call: Call }

// Coaches that stay together, with all of their calls, even if their run is cut in the middle. A
// train that doesn't divide is one portion with no name.
pub data Portion { train: Name, name: Name?, calls: List<Call> }

spec fn ends_before(calls: [Call], end: Int, next: Int) -> Bool {
  0 <= end < next <= calls.size
    and calls[end].departs is none
    and every between in end + 1..next { calls[between].is_cancelled }
}

// There's no cut from the call `first` to the call `last`.
pub spec fn runs_through(calls: [Call], first: Int, last: Int) -> Bool {
  0 <= first and last < calls.size and every start in first..last + 1 {
    calls[start].arrives is not none
      or every end in first..start { not ends_before(calls, end, start) }
  }
}

// A passenger who boards at the call `first` can stay on for the calls before this one. A train
// that ends at one station and starts from the next doesn't run between them, even if it keeps its
// number, as when a line is closed in the middle. Cancelling either stop doesn't reopen the line.
pub fn Portion.end_of_run(self, first: Size) -> Size {
  require first < @calls.size
  claim result <= @calls.size
  claim every last in first..@calls.size { (last < result) == runs_through(@calls, first, last) }

  var has_ended = false
  for at in first..@calls.size {
    invariant has_ended == any end in first..at { ends_before(@calls, end, at) }

    call = @calls[at]
    if has_ended and call.arrives is none { return at }
    has_ended = call.departs is none or (has_ended and call.is_cancelled)
  }

  @calls.size
}

pub data Position { portion: Size, call: Size }

pub type Timetable {
  pub readonly portions: List<Portion> = [],
  portions_by_train: Map<Text, List<Size>> = Map(),
  calls_by_station: Map<Text, List<Position>> = Map(),
  platforms: Set<(Text, Text)> = Set(),               // The key is a station's and a platform's.
  listed: ProofOnly<List<Listing>> = proof_only([]),  // Every row so far, in the file's order.
}
  // A portion has all of its own rows, in order, and no others. No row is left out.
  claim every portion in @portions {
    portion.calls == calls_listed(@listed, portion.train, portion.name)
  }
  claim every listing in @listed {
    any portion in @portions { is_row_of(listing, portion.train, portion.name) }
  }

  claim every portion in @portions { is_consistent(portion.calls) }

  // The indexes have all that they should, and nothing else.
  claim every key, siblings in @portions_by_train {
    every at in siblings { at < @portions.size and @portions[at].train.key == key }
  }
  claim every at, portion in @portions {
    @portions_by_train.get(portion.train.key) is some(siblings) and siblings.has(at)
  }
  claim every at, portion in @portions {
    every other in 0..at {
      @portions[other].train.key != portion.train.key
        or @portions[other].name?.key != portion.name?.key
    }
  }
  claim every key, positions in @calls_by_station {
    every position in positions { is_at_station(@portions, position, key) }
  }
  claim every at, portion in @portions {
    every number, call in portion.calls {
      @calls_by_station.get(call.station.key) is some(positions)
        and positions.has(Position { portion: at, call: number })
    }
  }
  claim every place: (Text, Text) {
    @platforms.has(place) == any listing in @listed { is_on_platform(listing.call, place) }
  }

spec fn is_row_of(listing: Listing, train: Name, portion: Name?) -> Bool {
  listing.train.key == train.key and listing.portion?.key == portion?.key
}

spec fn calls_listed(listed: [Listing], train: Name, portion: Name?) -> [Call] {
  listed.filter(listing => is_row_of(listing, train, portion)).map(listing => listing.call)
}

// The minutes from the last time of one call to the first of another.
spec fn gap(upper: Call, lower: Call) -> Int {
  (lower.arrives else lower.departs else 0) - (upper.departs else upper.arrives else 0)
}

// The running calls never go back in time, and no running call is contradicted by another row.
spec fn is_consistent(calls: [Call]) -> Bool {
  every at in 0..calls.size { can_follow(calls[..at], calls[at]) }
}

spec fn can_follow(above: [Call], next: Call) -> Bool {
  is_revisit = any call in above {
    not call.is_cancelled and call.station.key == next.station.key
  }

  every at, call in above {
    (call.is_cancelled or (next.is_cancelled and not is_revisit) or gap(call, next) >= 0)
      and (call.station.key != next.station.key
        or (call.is_cancelled and next.is_cancelled)
        or is_later_visit(above, at, next))
  }
}

// The train leaves the call `first`, is listed somewhere else, and only then comes back for `next`.
spec fn is_later_visit(above: [Call], first: Int, next: Call) -> Bool {
  0 <= first < above.size and gap(above[first], next) > 0 and any between in first + 1..above.size {
    above[between].station.key != next.station.key
      and gap(above[first], above[between]) >= 0
      and gap(above[between], next) >= 0
  }
}

spec fn is_at_station(portions: [Portion], position: Position, key: Str) -> Bool {
  position.portion < portions.size
    and position.call < portions[position.portion].calls.size
    and portions[position.portion].calls[position.call].station.key == key
}

pub fn Timetable.calls_at(self, station: Name) -> [Position] {
  claim every position in result { is_at_station(@portions, position, station.key) }
  claim every at, portion in @portions {
    every number, call in portion.calls {
      if call.station.key == station.key { result.has(Position { portion: at, call: number }) }
    }
  }

  @calls_by_station.get(station.key) else return []
}

pub fn Timetable.call(self, position: Position) -> read Call {
  @portions[position.portion].calls[position.call]
}

spec fn is_on_platform(call: Call, place: (Text, Text)) -> Bool {
  call.platform is some(platform) and (call.station.key, platform.key) == place
}

// A platform counts even if every stop there is cancelled.
pub fn Timetable.has_platform(self, station: Name, place: Name) -> Bool {
  claim result == any listing in @listed { is_on_platform(listing.call, (station.key, place.key)) }

  @platforms.has((station.key, place.key))
}

const columns = ["train", "portion", "station", "arrives", "departs", "platform", "status"]

pub fn parse(text: Str) -> Timetable {
  var timetable = Timetable {}
  rows.each_row(text, columns, row => timetable.add_row(row))
  timetable
}

fn Timetable.add_row(edit self, row: Row) {
  claim if succeeds { @listed == old @listed + [parse_listing(row)] }

  listing = parse_listing(row)
  known = @find_portion(listing, row)
  if known is some(at) { @portions[at].check_next(listing, row) }

  @listed = proof_only(@listed + [listing])
  at = known else @portions.size
  if known is none {
    @portions_by_train.get_or_insert(listing.train.key, []).push(at)
    @portions.push(Portion { train: listing.train, name: listing.portion, calls: [] })
  }

  if listing.call.platform is some(platform) {
    @platforms.add((listing.call.station.key, platform.key))
  }

  position = Position { portion: at, call: @portions[at].calls.size }
  @calls_by_station.get_or_insert(listing.call.station.key, []).push(position)
  @portions[at].calls.push(listing.call)
}

// The portion that the row continues, or none if it starts one.
fn Timetable.find_portion(self, listing: Listing, row: Row) -> Size? {
  claim if succeeds {
    match result {
      some(at) =>
        at < @portions.size and is_row_of(listing, @portions[at].train, @portions[at].name)
      none => every portion in @portions { not is_row_of(listing, portion.train, portion.name) }
    }
  }

  siblings = try @portions_by_train.get(listing.train.key)
  if siblings.any(at => (@portions[at].name is none) != (listing.portion is none)) {
    fail row.error(
      "train {listing.train} has rows with and without a portion, but each portion needs all of its stops"
    )
  }

  siblings.first_where(at => @portions[at].name?.key == listing.portion?.key)
}

fn Portion.check_next(self, listing: Listing, row: Row) {
  claim if succeeds and is_consistent(@calls) { is_consistent(@calls + [listing.call]) }
  claim if fails { not can_follow(@calls, listing.call) }

  Listing { train, call, .. } = listing
  if @goes_back_in_time(call) { fail row.error(backwards) }
  if @repeats_stop(call) {
    fail row.error(
      "train {train} already has a row for this stop at {call.station}, but a stop is one row"
    )
  }
}

fn parse_listing(row: Row) -> Listing {
  Listing { train: row.name("train"), portion: row.optional_name("portion"), call: parse_call(row) }
}

const backwards = "the train's times go backwards (after midnight, write 24:10 for 00:10)"

fn parse_call(row: Row) -> Call {
  arrives = row.optional_time("arrives")
  departs = row.optional_time("departs")
  if arrives is none and departs is none { fail row.error("arrives and departs are both blank") }
  if not has_times_in_order(arrives, departs) { fail row.error(backwards) }

  Call {
    station: row.name("station"),
    arrives,
    departs,
    platform: PlatformName.of(Name(row.cell("platform"))),
    is_cancelled: row.flag("status", "cancelled"),
  }
}

fn Portion.last_running_call(self) -> read Call? {
  @calls.last_where(call => not call.is_cancelled)
}

// Cancelled calls are left out, since they often keep their old times when the others change.
fn Portion.goes_back_in_time(self, next: Call) -> Bool {
  not next.is_cancelled and @has_gone_past(next)
}

fn Portion.has_gone_past(self, next: Call) -> Bool {
  claim if is_consistent(@calls) {
    result == any call in @calls { not call.is_cancelled and gap(call, next) < 0 }
  }

  @last_running_call() is some(last) and next.start() < last.end()
}

// A train can come back to a station, as on a circular line. Any other second row is about the same
// stop, and there's no telling which of the two is right.
fn Portion.repeats_stop(self, next: Call) -> Bool {
  for at, call in @calls {
    if call.station.key != next.station.key or (call.is_cancelled and next.is_cancelled) {
      continue
    }

    if not call.is_cancelled and @has_gone_past(next) { return true }
    if not @comes_back(at, next) { return true }
  }

  false
}

fn Portion.comes_back(self, first: Size, next: Call) -> Bool {
  require first < @calls.size
  claim result == is_later_visit(@calls, first, next)

  left = @calls[first].end()
  left < next.start() and @calls[first + 1..].any(call => {
    call.station.key != next.station.key and left <= call.start() and call.end() <= next.start()
  })
}

fn Call.start(self) -> Time { @arrives else @departs else panic("every call has a time") }

fn Call.end(self) -> Time { @departs else @arrives else panic("every call has a time") }
