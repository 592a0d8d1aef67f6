// A random train of several portions, and a plain model of the journey that a step-free passenger
// makes on it, who has booked `examples.three_trips`. This uses none of the program's code.
import random

// A portion's stop. It's `shift` minutes from the booked times.
data Stop { shift: Int, platform: Int }

// A portion, which runs from the station `first` to the station `last`.
data Coaches { first: Int, last: Int, stops: List<Stop> }

// Platform 1 of each station is on the level, and platform 2 may only have stairs.
pub data DividedTrain { portions: List<Coaches>, has_stairs: List<Bool>, pub extra: Int }

const station_names = ["A", "B", "C", "D"]
const arrivals = [535, 570, 600, 630]  // Each departure is 5 minutes later.

pub fn DividedTrain.new(edit rng: random.Rng) -> DividedTrain {
  var portions = List<Coaches>()
  for _ in 0..2 + rng.below(4) {
    first = [0, 0, 1, 2][rng.below(4)]
    var stops = List<Stop>()
    for _ in station_names {
      stops.push(Stop {
        shift: [0, 0, 0, 0, 0, 0, -1, 1][rng.below(8)],
        platform: 1 + rng.below(2),
      })
    }

    portions.push(Coaches { first, last: first + 1 + rng.below(3 - first), stops })
  }

  has_stairs = station_names.map(_ => rng.below(3) == 0)
  DividedTrain { portions, has_stairs, extra: [0, 0, 0, 1][rng.below(4)] }
}

fn hh_mm(minutes: Int) -> Text { "{(minutes / 60).zero_pad(2)}:{(minutes % 60).zero_pad(2)}" }

// The rows of each portion, which is named by its position.
pub fn DividedTrain.rows(self) -> List<Text> {
  List.filled_by(@portions.size, at => {
    var rows = ""
    for station in @portions[at].first..=@portions[at].last {
      Stop { shift, platform } = @portions[at].stops[station]
      times = "{hh_mm(arrivals[station] + shift)},{hh_mm(arrivals[station] + shift + 5)}"
      rows.add("7,{at},{station_names[station]},{times},{platform},\n")
    }

    rows
  })
}

pub fn DividedTrain.walks(self) -> Text {
  var rows = ""
  for at, station in station_names {
    rows.add("{station},entrance,1,0,level,\n")
    rows.add("{station},entrance,2,0,{if @has_stairs[at] { "stairs" } else { "level" }},\n")
  }

  rows
}

// The portions that fit best for the trip from this station to the next.
fn DividedTrain.nearest(self, trip: Int) -> List<Int> {
  running = List
    .filled_by(@portions.size, at => Int(at))
    .filter(at => @portions[at].first <= trip < @portions[at].last)
  distances = @portions.map(its => its.stops[trip].shift.abs() + its.stops[trip + 1].shift.abs())
  running.filter(at => running.all(other => distances[at] <= distances[other]))
}

// Those that count as one train with this portion, for that trip.
fn DividedTrain.coupled(self, portion: Int, trip: Int) -> List<Int> {
  @nearest(trip).filter(other => {
    @portions[other].stops[trip..trip + 2] == @portions[portion].stops[trip..trip + 2]
  })
}

// From getting on to getting off. It has no portions if there's no train.
data Boarding { from: Int, to: Int, portions: List<Int> }

// Each trip is on the first portion that fits, or else on the one that goes furthest.
fn DividedTrain.boardings(self, goes_furthest: Bool) -> List<Boarding> {
  var all = List<Boarding>(), from = 0
  while from < 3 {
    var best = Boarding { from, to: from + 1, portions: [] }
    for chosen in @nearest(from) {
      var to = from, portions = @nearest(from)
      while to < 3 {
        taken = if goes_furthest { chosen } else { @nearest(to).first() else break }
        staying = portions.filter(portion => @coupled(taken, to).has(portion))
        if staying.is_empty() or not @nearest(to).has(taken) { break }
        (to, portions) = (to + 1, staying)
      }

      if best.portions.is_empty() or to > best.to { best = Boarding { from, to, portions } }
    }

    from = best.to
    all.push(best)
  }

  all
}

fn DividedTrain.stop(self, boarding: Boarding, station: Int) -> Stop? {
  @portions[try boarding.portions.first()].stops[station]
}

fn DividedTrain.reasons(self, all: [Boarding]) -> List<Text> {
  var found = List<Text>()
  for at, boarding in all {
    name = station_names[boarding.from]
    on = @stop(boarding, boarding.from) else {
      found.push("no train from {name}")
      continue
    }

    has_stairs = @has_stairs[boarding.from]
    if at == 0 {
      if has_stairs and on.platform == 2 { found.push("steps at A") }
    } else if @stop(all[at - 1], boarding.from) is some(off) {
      if has_stairs and on.platform != off.platform { found.push("steps at {name}") }
      if on.shift - off.shift < @extra { found.push("no time at {name}") }
    }
  }

  if @has_stairs[3] and @stop(all[all.size - 1], 3)?.platform == 2 { found.push("steps at D") }
  found
}

// The stations and portions of each boarding, as in "AC 0 2", or else the reasons for a call.
pub fn DividedTrain.expected(self) -> List<Text> {
  staying_on = @boardings(goes_furthest: true)
  journey = [staying_on, @boardings(goes_furthest: false)].first_where(
    all => @reasons(all).is_empty()
  ) else return @reasons(staying_on)
  journey.map(boarding => {
    portions = boarding.portions.map(portion => "{portion}").join(" ")
    "{station_names[boarding.from]}{station_names[boarding.to]} {portions}"
  })
}
