// A small generated day, with its three files and the sheet that a plain model expects for it. This
// uses none of the program's code.
//
// Train 7 leaves A at about 09:00 and divides. One portion reaches B at about 09:30, and the other
// goes to X. Train 8 leaves B at about 09:37 for C, at about 10:00. At each station, platforms 1
// and 2 have a walk to the entrance.

type Shift = Int where -3 <= it <= 3
type Few = Int where 0 <= it <= 3
type Platform = Int where 1 <= it <= 2
type StopNumber = Int where 0 <= it < 16  // There are four stops, so most numbers name none.

table Kind  | is_step_free: Bool | words: Str {
  level     | true               | "on the level"
  ramp      | true               | "by ramp"
  lift      | true               | "by lift"
  stairs    | false              | "by stairs"
  escalator | false              | "by escalator"
}

table Journey | first_stop: Int | last_stop: Int {
  a_to_c      | 0               | 3
  a_to_b      | 0               | 1
  b_to_c      | 2               | 3
}

data Stop { shift: Shift, platform: Platform }
data Passage { minutes: Few, kind: Kind }
data Rider { journey: Journey, is_step_free: Bool, extra: Few, spare: Shift }

pub data ModelDay {
  stops: [Stop; 4],
  passages: [Passage; 6],  // For each station, for each platform.
  riders: [Rider; 3],
  cancelled: StopNumber,
  closed: StopNumber,
  is_rear_to_b: Bool,
  is_strict: Bool,
  boarding: Few,
  alighting: Few,
}

const station_of = [0, 1, 1, 2]
const station_names = ["A", "B", "C"]
const booked_times = [540, 570, 577, 600]

fn hh_mm(minutes: Int) -> Text { "{(minutes / 60).zero_pad(2)}:{(minutes % 60).zero_pad(2)}" }

fn ModelDay.time(self, stop: Int) -> Int { booked_times[stop] + @stops[stop].shift }

fn ModelDay.tolerance(self) -> Int {
  if @is_strict { 2 } else { 3 }
}

fn Rider.meet(self) -> Int { booked_times[@journey.first_stop] - 8 - @spare }

pub fn ModelDay.options(self) -> Text {
  "--tolerance {@tolerance()} --boarding {@boarding} --alighting {@alighting}"
}

// The rows of each portion, as a pair.
fn ModelDay.portions(self) -> List<[Text; 2]> {
  (to_b, to_x) = if @is_rear_to_b { ("rear", "front") } else { ("front", "rear") }
  ends = [0, 1, 2, 3].map(stop => {
    "{@stops[stop].platform},{if stop == @cancelled { "cancelled" } else { "" }}\n"
  })

  [
    ["7,{to_b},A,,{hh_mm(@time(0))},{ends[0]}", "7,{to_b},b,{hh_mm(@time(1))},,{ends[1]}"],
    ["7,{to_x},A,,09:00,1,\n", "7,{to_x},X,09:30,,1,\n"],
    ["8,,B,,{hh_mm(@time(2))},{ends[2]}", "8,,C,{hh_mm(@time(3))},,{ends[3]}"],
  ]
}

// Once a portion at a time, and once with the portions reversed and their rows mixed.
pub fn ModelDay.timetables(self) -> [Text; 2] {
  header = "train,portion,station,arrives,departs,platform,status\n"
  reversed = @portions().reversed()
  [
    header + @portions().map(rows => rows[0] + rows[1]).join(""),
    header + reversed.map(rows => rows[0]).join("") + reversed.map(rows => rows[1]).join(""),
  ]
}

pub fn ModelDay.walks(self) -> Text {
  var text = "station,from,to,minutes,way,status\n"
  for at, passage in @passages {
    row = "{station_names[at / 2]},{at % 2 + 1},entrance,{passage.minutes},{passage.kind.name},"
    text.add("{row}\n")
    if at == @closed { text.add("{row}closed\n") }
  }

  text
}

pub fn ModelDay.bookings(self) -> Text {
  var text =
    "booking,passenger,phone,date,step_free,extra_minutes,meet,from,departs,to,arrives,train\n"
  for stop in [0, 2] {
    for at, rider in @riders {
      if not (rider.journey.first_stop <= stop < rider.journey.last_stop) { continue }
      needs = "{if rider.is_step_free { "yes" } else { "no" }},{rider.extra}"
      ends =
        [stop, stop + 1].map(end => "{station_names[station_of[end]]},{hh_mm(booked_times[end])}")
      text.add("R{at},Ann,012{at},2027-01-07,{needs},{hh_mm(rider.meet())},{ends.join(",")},\n")
    }
  }

  text
}

// The walk between a stop's platform and the entrance, if the rider can use it.
fn ModelDay.passage(self, rider: Rider, stop: Int) -> Passage? {
  at = station_of[stop] * 2 + @stops[stop].platform - 1
  if at == @closed or (rider.is_step_free and not @passages[at].kind.is_step_free) { return none }
  @passages[at]
}

fn ModelDay.train(self, stop: Int) -> Str {
  if stop >= 2 { "8" } else if @is_rear_to_b { "7 (rear portion)" } else { "7 (front portion)" }
}

fn ModelDay.boarding_time(self, rider: Rider, stop: Int) -> Int {
  @time(stop) - @boarding - rider.extra
}

// What staff are told to do after meeting the rider, to get them to the train at `stop`. It's none
// if that can't be done.
fn ModelDay.way_to(self, rider: Rider, stop: Int) -> Text? {
  platform = @stops[stop].platform
  due = @boarding_time(rider, stop)
  is_change = stop != rider.journey.first_stop
  ready = if is_change { @time(stop - 1) + @alighting } else { rider.meet() }
  if is_change and @stops[stop - 1].platform == platform {
    if ready > due { return none }
    return "Stay on platform {platform}, to start boarding at {hh_mm(due)}."
  }

  last = try @passage(rider, stop)
  var minutes: Int = last.minutes, steps = "{last.kind.words} to platform {platform}"
  if is_change {
    first = try @passage(rider, stop - 1)
    minutes += first.minutes
    steps = "{first.kind.words} to entrance, then {steps}"
  }

  if ready + minutes > due { return none }
  "Go to platform {platform} for {hh_mm(due)} ({minutes} min): {steps}."
}

fn ModelDay.who(self, at: Int) -> Text {
  rider = @riders[at]
  var needs = List<Text>()
  if rider.is_step_free { needs.push("step-free") }
  if rider.extra > 0 { needs.push("{rider.extra} min extra") }
  if needs.is_empty() { "R{at} Ann" } else { "R{at} Ann ({needs.join(", ")})" }
}

// A rider's entries on the sheet, each on one line after its station. It's none if they're called.
fn ModelDay.entries(self, at: Int) -> List<Text>? {
  rider = @riders[at]
  (first, last) = (rider.journey.first_stop, rider.journey.last_stop)
  welcome = try @way_to(rider, first)
  var found: List<Text> = [
    "{station_names[station_of[first]]} {hh_mm(rider.meet())} Entrance: {@who(at)} {welcome}",
  ]
  for stop in first..=last {
    if stop == @cancelled or @stops[stop].shift.abs() > @tolerance() { return none }
    station = station_names[station_of[stop]]
    title = "Platform {@stops[stop].platform}: {@who(at)}"
    if stop % 2 == 0 {
      times = "Leaves {hh_mm(@time(stop))}, arrives {hh_mm(@time(stop + 1))}."
      var task = "Board {@train(stop)} to {station_names[station_of[stop + 1]]}. {times}"
      if @stops[stop].shift != 0 or @stops[stop + 1].shift != 0 {
        task.add(
          " Changed: booked as {hh_mm(booked_times[stop])} to {hh_mm(booked_times[stop + 1])}."
        )
      }

      found.push("{station} {hh_mm(@boarding_time(rider, stop))} {title} {task}")
    } else {
      onward = if stop < last {
        try @way_to(rider, stop + 1)
      } else {
        out = try @passage(rider, stop)
        "Go to the entrance ({out.minutes} min): {out.kind.words} to entrance."
      }

      found.push("{station} {hh_mm(@time(stop))} {title} Help off {@train(stop)}. {onward}")
    }
  }

  found
}

pub fn ModelDay.expected_entries(self) -> List<Text> {
  [0, 1, 2].flat_map(at => @entries(at) else []).sorted()
}

// The first line of each call, after its time.
pub fn ModelDay.expected_calls(self) -> List<Text> {
  [0, 1, 2].filter(at => @entries(at) is none).map(at => "{@who(at)}: 012{at}")
}
