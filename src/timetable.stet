// Today's timetable, as the run of each portion of each train.
import ./clock { Time }
import ./names { Name }
import ./rows { Row }

// A stop at a station. Passengers can only get off if it has an arrival time, and only board if it
// has a departure time.
pub data Call { station: Name, arrives: Time?, departs: Time?, platform: Name?, is_cancelled: Bool }

// Coaches that stay together, with all of their calls, even if their run is cut in the middle. A
// train that doesn't divide is one portion with no name.
pub data Portion { train: Name, name: Name?, calls: List<Call> }

// A passenger who boards at the call `first` can stay on for the calls before this one. A train
// that ends at one station and starts from the next doesn't run between them, even if it keeps its
// number, as when a line is closed in the middle. Cancelling either stop doesn't reopen the line.
pub fn Portion.end_of_run(self, first: Size) -> Size {
  var has_ended = false
  for at in first..@calls.size {
    call = @calls[at]
    if has_ended and call.arrives is none { return at }
    has_ended = call.departs is none or (has_ended and call.is_cancelled)
  }

  @calls.size
}

pub data Position { portion: Size, call: Size }

pub type Timetable {
  pub readonly portions: List<Portion> = [],
  calls_by_station: Map<Text, List<Position>> = Map(),
}
  claim every key, positions in @calls_by_station {
    every position in positions { is_at_station(@portions, position, key) }
  }

spec fn is_at_station(portions: [Portion], position: Position, key: Str) -> Bool {
  position.portion < portions.size
    and position.call < portions[position.portion].calls.size
    and portions[position.portion].calls[position.call].station.key == key
}

pub fn Timetable.calls_at(self, station: Name) -> [Position] {
  @calls_by_station.get(station.key) else return []
}

pub fn Timetable.call(self, position: Position) -> read Call {
  @portions[position.portion].calls[position.call]
}

const columns = ["train", "portion", "station", "arrives", "departs", "platform", "status"]

pub fn parse(text: Str) -> Timetable {
  var timetable = Timetable {}, portions_by_train = Map<Text, List<Size>>()
  rows.each_row(text, columns, row => {
    edit siblings = portions_by_train.get_or_insert(row.name("train").key, [])
    timetable.add_row(row, edit siblings)
  })

  timetable
}

// `siblings` has the portions of the row's train so far, and gains any that the row starts.
fn Timetable.add_row(edit self, row: Row, edit siblings: List<Size>) {
  train = row.name("train")
  name = row.optional_name("portion")
  call = parse_call(row)
  if siblings.any(at => (@portions[at].name is none) != (name is none)) {
    fail row.error(
      "train {train} has rows with and without a portion, but each portion needs all of its stops"
    )
  }

  known = siblings.first_where(at => @portions[at].name?.key == name?.key)
  if known is some(at) {
    if @portions[at].repeats_station(call) {
      fail row.error("train {train} stops at {call.station} twice running, but a stop is one row")
    }

    if @portions[at].goes_back_in_time(call) { fail row.error(backwards) }
    if @portions[at].repeats_stop(call) {
      fail row.error(
        "train {train} already has a row for this stop at {call.station}, but a stop is one row"
      )
    }

    @add_call(at, call)
    return
  }

  at = @portions.size
  @portions.push(Portion { train, name, calls: [] })
  siblings.push(at)
  @add_call(at, call)
}

fn Timetable.add_call(edit self, portion: Size, take call: Call) {
  position = Position { portion, call: @portions[portion].calls.size }
  @calls_by_station.get_or_insert(call.station.key, []).push(position)
  @portions[portion].calls.push(call)
}

const backwards = "the train's times go backwards (after midnight, write 24:10 for 00:10)"

fn parse_call(row: Row) -> Call {
  arrives = row.optional_time("arrives")
  departs = row.optional_time("departs")
  if arrives is none and departs is none { fail row.error("arrives and departs are both blank") }
  if arrives is some(arrival) and departs is some(departure) and departure < arrival {
    fail row.error(backwards)
  }

  Call {
    station: row.name("station"),
    arrives,
    departs,
    platform: row.optional_name("platform"),
    is_cancelled: row.flag("status", "cancelled"),
  }
}

fn Portion.last_running_call(self) -> read Call? {
  @calls.last_where(call => not call.is_cancelled)
}

// A second row for a stop may be meant to correct the first, whose old platform would still be
// used.
fn Portion.repeats_station(self, next: Call) -> Bool {
  @last_running_call() is some(last) and last.station.key == next.station.key
}

// Cancelled calls are left out, since they often keep their old times when the others change.
fn Portion.goes_back_in_time(self, next: Call) -> Bool {
  not next.is_cancelled and @has_gone_past(next)
}

fn Portion.has_gone_past(self, next: Call) -> Bool {
  @last_running_call() is some(last) and next.start() < last.end()
}

// A train can come back to a station, as on a circular line, but only later. Any other second row
// is about the same stop, and there's no telling which of the two is right.
fn Portion.repeats_stop(self, next: Call) -> Bool {
  @calls.any(call => {
    call.station.key == next.station.key
      and if call.is_cancelled {
        not next.is_cancelled and next.start() <= call.end()
      } else {
        next.start() <= call.end() or @has_gone_past(next)
      }
  })
}

fn Call.start(self) -> Time { @arrives else @departs else panic("every call has a time") }

fn Call.end(self) -> Time { @departs else @arrives else panic("every call has a time") }
