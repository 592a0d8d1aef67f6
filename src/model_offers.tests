// A small random railway, and a plain model of its offers. The model tries booking every journey
// that the rows suggest, and uses none of the search's code.
import random
import ./bookings { Leg }
import ./clock { Minutes, Time }
import ./examples { bookings_of, day_of }
import ./journeys { Allowances, Day }
import ./names { Name }

// `portions` has the rows of each portion. The passenger is booked from A to E.
pub data Railway {
  portions: List<Text>,
  walks: Text,
  allowances: Allowances,
  needs: Text,
  meet: Time,
  arrives: Time,
  booked_trains: Size,
}

const station_names = ["A", "B", "C", "D", "E"]

// Trains often run together or in parallel, pass through a station twice, or are cut.
pub fn Railway.new(seed: u64) -> Railway {
  var rng = random.new(seed), portions = List<Text>()
  step = [1, 3, 5][rng.below(3)]
  for number in 0..10 + rng.below(12) {
    stops = draw_stops(edit rng, step)
    for portion in ["front", "rear", "middle"].first_items([1, 1, 1, 2, 2, 3][rng.below(6)]) {
      train = if portion == "front" or rng.below(2) == 0 { "T{number}" } else { "U{number}" }
      portions.push(draw_rows(edit rng, "{train},{portion}", stops))
    }
  }

  meet = step * rng.below(15)
  Railway {
    portions,
    walks: station_names.map(station => draw_walks(edit rng, station)).join(""),
    allowances: Allowances {
      tolerance: Minutes(rng.below(12)),
      boarding: Minutes(rng.below(3)),
      alighting: Minutes(rng.below(3)),
    },
    needs: "{["yes", "no"][rng.below(2)]},{rng.below(3)}",
    meet: Time(meet),
    arrives: Time(step * (15 + rng.below(35))),
    booked_trains: [1, 4][rng.below(2)],
  }
}

data Stop { station: Str, arrives: Int, departs: Int, platform: Int }

fn draw_stops(edit rng: random.Rng, step: Int) -> List<Stop> {
  var stops = List<Stop>(), station = rng.below(4)
  var time = step * (7 * station + rng.below(20))
  for at in 0..[2, 2, 2, 3, 3, 5][rng.below(6)] {
    departs = time + step * rng.below(2)
    stops.push(Stop {
      station: station_names[station],
      arrives: time,
      departs,
      platform: rng.below(2),
    })

    station = (station + [1, 1, 1, 1, 2, 4][rng.below(6)]) % 5

    // Every other ride may take no time, but a train can't be back within the same minute.
    time = departs + step * (at % 2 + rng.below(5))
  }

  stops
}

fn draw_rows(edit rng: random.Rng, portion: Str, stops: [Stop]) -> Text {
  var rows = ""
  for stop in stops {
    var (arrives, departs) = (clock.format(Time(stop.arrives)), clock.format(Time(stop.departs)))
    var station = copy stop.station, platform = "{stop.platform}", status = ""
    match rng.below(24) {
      0 | 1 => arrives = ""
      2 | 3 => departs = ""
      4 => status = "cancelled"
      5 => platform = ""
      6..=8 => platform = "{1 - stop.platform}"
      9 => station = station.lower_ascii()
      else => {}
    }

    rows.add("{portion},{station},{arrives},{departs},{platform},{status}\n")
  }

  rows
}

fn draw_walks(edit rng: random.Rng, station: Str) -> Text {
  door = match rng.below(8) {
    0 => return ""
    1 => "hall"
    else => "entrance"
  }

  var rows = ""
  for ends in ["{door},0", "{door},1", "0,1"] {
    row = "{station},{ends},{rng.below(5)},{["lift", "ramp", "stairs"][rng.below(3)]},"
    rows.add(if rng.below(8) == 0 { "{row}\n{row}closed\n" } else { "{row}\n" })
  }

  rows
}

pub fn Railway.day(self) -> Day {
  Day { ..day_of(@portions.join(""), @walks), allowances: @allowances }
}

pub fn Railway.rows_for(self, meet: Time, legs: [Leg]) -> Text {
  legs
    .map(leg => {
      trip = "{leg.from},{clock.format(leg.departs)},{leg.to},{clock.format(leg.arrives)}"
      "B1,Ann,0123,2027-01-07,{@needs},{clock.format(meet)},{trip},{leg.train?.text else ""}\n"
    })
    .join("")
}

// Only the booking's ends, its arrival and its number of trains matter to an offer.
pub fn Railway.booking(self) -> Text {
  way = if @booked_trains == 1 { ["A", "E"][..] } else { station_names[..] }
  legs = List.filled_by(@booked_trains, at => {
    Leg {
      from: Name(way[at]),
      departs: @arrives,
      to: Name(way[at + 1]),
      arrives: @arrives,
      train: none,
    }
  })

  @rows_for(@meet, legs)
}

// An offer needs the time to change between any two of its trains, even if they run as one.
fn Railway.works(self, day: Day, meet: Time, legs: [Leg]) -> Bool {
  journeys.check(day, bookings_of(@rows_for(meet, legs))[0]) is :works(journey, _)
    and journeys.check_without_staying_on(day, journey) is :works(_, _)
}

// Every pair of a portion's rows that has the times to be booked, whether or not it runs.
fn all_legs(day: Day) -> List<Leg> {
  var legs = List<Leg>()
  for portion in day.timetable.portions {
    for at, first in portion.stops {
      for second in portion.stops[at + 1..] {
        (some(departs), some(arrives)) = (first.departs, second.arrives) else continue
        legs.push_unique(Leg {
          from: Name(first.station.key),
          departs,
          to: Name(second.station.key),
          arrives,
          train: portion.train,
        })
      }
    }
  }

  legs
}

// What makes one offer better than another.
pub data Outline { meet: Int, arrives: Int, trains: Int }

// Nobody here needs longer to get to their train.
const longest_way_in = 15

fn Railway.outlines(self) -> List<Outline> {
  day = @day()
  legs = all_legs(day)
  var found = List<Outline>()
  var ways = legs.filter(leg => leg.from.key == "a").map(leg => [leg].map(x => x))
  while ways.pop() is some(way) {
    last = way[way.size - 1]
    if way.size < max(3, @booked_trains) {
      for next in legs {
        if next.from.key == last.to.key and next.departs >= last.arrives { ways.push(way + [next]) }
      }
    }

    var meet = max(way[0].departs - longest_way_in, 0)
    if last.to.key != "e" or not @works(day, meet, way) { continue }
    while @works(day, meet + 1, way) { meet += 1 }
    found.push(Outline { meet, arrives: last.arrives, trains: way.size })
  }

  found
}

// The OFFER and the EARLIER OFFER.
pub fn Railway.expected_offers(self) -> (Outline?, Outline?) {
  all = @outlines()
  best = all
    .filter(way => way.meet >= @meet)
    .min_by(way => (way.arrives + 15 * (way.trains - 1), way.trains, -way.meet))
  latest_arrival = @arrives + @allowances.tolerance
  if best is some(way) and way.arrives <= latest_arrival { return (best, none) }

  earlier = all
    .filter(way => @meet - 120 <= way.meet <= @meet - 1 and way.arrives <= latest_arrival)
    .min_by(way => (-(way.meet - 15 * (way.trains - 1)), way.trains, way.arrives))
  (best, earlier)
}
