import ./examples { day_of, three_stations, two_trains }
import ./matching

fn network_of(trains: Str, walks: Str = "") -> Network {
  day = day_of(trains, walks)
  Network(day.timetable, day.stations)
}

test "a cut starts a new run, and a cancelled stop is passed through" {
  network = network_of("""
    7,,A,,09:00,1,
    7,,B,09:10,09:10,1,cancelled
    7,,C,09:20,,1,
    7,,D,,09:40,1,
    7,,E,09:50,,,
    """)
  expect network.stops.map(stop => (stop.position.stop, stop.run))
    == [(0, 0), (2, 0), (3, 1), (4, 1)]
  expect network.runs.map(run => run.end) == [2, 4]
  expect network.platforms_at(Name("B")) == [] and network.platforms_at(Name("E")) == []
}

test "trains are numbered by name, and a platform's departures are in order of time" {
  network = network_of(
    "9,,A,,09:00,1,\n8,rear,a,,09:20,1,\n8,front,A,,09:10,1,\n"
      + "9,,B,10:00,,1,\n8,rear,B,10:00,,1,\n8,front,B,10:00,,1,"
  )
  expect network.stops.map(stop => stop.position.portion) == [2, 2, 1, 1, 0, 0]
  expect network.platforms_at(Name("A")) == [0]
  expect network.platforms[0].departures.map(departure => departure.stop) == [4, 0, 2]
}

test "a platform is linked to itself, and to the others by each kind of passenger's route" {
  network = network_of(two_trains, three_stations)
  [one, two] = network.platforms_at(Name("B")) else panic("B has two platforms")
  stay = Link { to: one, minutes: 0 }
  expect network.platforms[one].links == [stay, Link { to: two, minutes: 2 }]
  expect network.platforms[one].step_free_links == [stay, Link { to: two, minutes: 6 }]
  expect network_of(two_trains).platforms[one].links == [stay]
}

test "a ride round to the same station can't be booked" {
  network = network_of("7,,A,,09:00,1,\n7,,B,09:10,09:10,1,\n7,,A,09:20,,2,")
  expect network.can_be_booked(Hop { board: 0, alight: 1 })
  expect not network.can_be_booked(Hop { board: 0, alight: 2 })
}

// A portion from A to B, which is likely to share its number, times or platforms with another.
data Rival { is_seven: Bool, leaves: Track, reaches: Track, quirk: Quirk }
type Track = one | two | unknown
type Quirk = plain | usual | ordinary | later | cancelled | cut | backwards

fn Track.cell(self) -> Str {
  if self == :unknown { "" } else { @name }
}

fn Rival.rows(self, portion: Int) -> Text {
  name = "{if @is_seven { 7 } else { 8 }},{portion}"
  start = "{name},A,,09:00,{@leaves.cell()},\n"
  end = "{name},B,09:00,,{@reaches.cell()},"
  match @quirk {
    :plain | :usual | :ordinary => "{start}{end}\n"
    :later => "{start}{end.replace("09:00", "09:01")}\n"
    :cancelled => "{start}{end}cancelled\n"
    :cut => "{start}{name},X,09:00,,1,\n{name},Y,,09:00,1,\n{end}\n"
    :backwards =>
      "{name},B,09:00,09:00,{@reaches.cell()},\n{name},A,09:00,09:00,{@leaves.cell()},\n"
  }
}

test "a hop can be booked just if the booking would be matched to its platforms" (
  rivals: [Rival?; 5],
) {
  var trains = ""
  for at, rival in reverse rivals { trains.add(rival?.rows(at) else "") }
  day = day_of(trains, "")
  network = Network(day.timetable, day.stations)
  for board, first in network.stops {
    for alight in board + 1..network.runs[first.run].end {
      hop = Hop { board, alight }
      own = [board, alight].map(stop => day.timetable.stop(network.stops[stop].position).platform)
      is_matched = {
        ride = matching.identify(day.timetable, network.leg(day.timetable, hop), 10)[0].ride
        [ride.board.platform, ride.alight.platform][..] == own
      } catch _ {
        false
      }

      expect network.can_be_booked(hop) == is_matched
    }
  }
}
