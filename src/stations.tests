import ./examples { day_of, stations_of }
import ./rows { BadRow }

// Today's timetable has platforms 0 to 4 at B.
fn walks_at_b(lines: Str) -> Stations {
  stations_of(
    lines,
    [0, 1, 2, 3, 4].map(platform => "T{platform},,B,,09:00,{platform},").join("\n"),
  )
}

fn route_at_b(lines: Str, from: Str, to: Str, is_step_free: Bool) -> Route? {
  transfer = Transfer { station: Name("B"), from: Name(from), to: Name(to), is_step_free }
  walks_at_b(lines).quickest_route(transfer)
}

const footbridge = """
  B,1,2,2,stairs,
  B,1,2,1,escalator,
  B,1,Bridge,3,lift,
  b,2,bridge,4,Lift,
  """

test "a step-free passenger goes the long way round, in either direction" {
  expect route_at_b(footbridge, "1", "2", false)?.minutes() == 1
  expect route_at_b(footbridge, "1", "2", true)?.minutes() == 7
  expect route_at_b(footbridge, "2", "1", true)?.minutes() == 7
}

test "a closed lift leaves no step-free route, and another station's lift doesn't help" {
  lines = "B,1,2,2,stairs,\nB,1,2,3,lift,closed\nC,1,2,3,lift,"
  expect route_at_b(lines, "1", "2", true) is none
  expect route_at_b(lines, "1", "2", false)?.minutes() == 2
}

test "a lift that's listed again as closed is closed" {
  lines = each("B,1,2,3,lift,\nB,2,1,3,lift,closed", "B,1,2,4,lift,closed\nB,1,2,3,lift,")
  expect route_at_b(lines, "1", "2", true) is none
}

test "a lift is closed by a row that only differs in the spaces inside a name" {
  bridge = each("foot  bridge", "foot\u{a0}bridge")
  lines = "B,1,foot bridge,1,lift,\nB,foot bridge,2,1,lift,\nB,1,{bridge},1,lift,closed"
  expect route_at_b(lines, "1", "2", true) is none
}

test "a ramp that's listed as slower uphill isn't given its downhill time" {
  lines = each("B,2,1,4,ramp,\nB,1,2,12,ramp,", "B,1,2,12,ramp,\nB,2,1,4,ramp,")
  expect route_at_b(lines, "1", "2", true)?.minutes() == 12
}

test "staying on a platform takes no walk, even at a station that isn't listed" {
  expect route_at_b("", "1", "1", true) == Route { walks: [] }
  expect route_at_b("", "1", "2", false) is none
}

test "a walk has to say whether it has steps" {
  expect stations_of(each("B,1,2,3,,", "B,1,2,3,bridge,")) fails BadRow { line: 2, .. }
}

type Place = Int where 0 <= it < 5
type ShortWalk = Int where 0 <= it <= 9
data Link { from: Place, to: Place, minutes: ShortWalk, way: Way, is_closed: Bool }

fn is_same_link(a: Link, b: Link) -> Bool {
  a.way == b.way
    and (min(a.from, a.to), max(a.from, a.to)) == (min(b.from, b.to), max(b.from, b.to))
}

// Tries every route of at most `left` walks.
fn least_minutes(links: [Link], from: Int, to: Int, is_step_free: Bool, left: Int) -> Int? {
  if from == to { return 0 }
  if left == 0 { return none }
  var totals = List<Int>()
  for link in links {
    same = links.filter(other => is_same_link(link, other))
    if same.any(other => other.is_closed or other.minutes > link.minutes) { continue }
    if is_step_free and link.way is :stairs | :escalator { continue }
    if link.from != from and link.to != from { continue }
    next = link.from + link.to - from
    if least_minutes(links, next, to, is_step_free, left - 1) is some(rest) {
      totals.push(link.minutes + rest)
    }
  }

  totals.min()
}

test "finds the quickest route whenever there is one" (links: [Link; 9], is_step_free: Bool) {
  lines = links.map(link => {
    "B,{link.from},{link.to},{link.minutes},{link.way.name},{if link.is_closed { "closed" } else { "" }}"
  })

  all_at_once = walks_at_b(lines.join("\n")).minutes_from(Name("B"), Name("0"), is_step_free)
  for to in 0..5 {
    least = least_minutes(links, 0, to, is_step_free, 4)
    expect route_at_b(lines.join("\n"), "0", "{to}", is_step_free)?.minutes() == least
    expect all_at_once.get("{to}") == least
  }
}

type Town = avonford | carrick
type Spot = entrance | bay | bridge | subway
data WalkRow { town: Town, from: Spot, to: Spot, is_closed: Bool, is_in_capitals: Bool }
data StopRow { town: Town, platform: Spot?, is_cancelled: Bool }

fn WalkRow.spell(self, name: Str) -> Text {
  if @is_in_capitals { name.upper_ascii() } else { name }
}

// The line of the first closure with a place that nothing else knows, and that place.
fn first_unknown(walks: [WalkRow], stops: [StopRow]) -> (Int, Text)? {
  for at, walk in walks {
    others = walks[..at] + walks[at + 1..]
    for spot in [walk.from, walk.to] {
      is_known = spot == :entrance
        or others.any(other => other.town == walk.town and (other.from == spot or other.to == spot))
        or stops.any(stop => stop.town == walk.town and stop.platform == spot)
      if walk.is_closed and not is_known {
        return (at + 2, "\"{walk.spell(spot.name)}\" at {walk.spell(walk.town.name)}")
      }
    }
  }

  none
}

test "walks are refused just if a closure has a place that nothing else knows" (
  drawn: [WalkRow?; 6],
  stops: [StopRow; 2],
) {
  walks = drawn.filter_map(walk => walk)
  walk_lines = walks
    .map(walk => {
      places = walk.spell("{walk.town.name},{walk.from.name},{walk.to.name}")
      "{places},1,lift,{if walk.is_closed { "closed" } else { "" }}"
    })
    .join(each("\n", "\r\n"))

  var trains = ""
  for number, stop in stops {
    status = if stop.is_cancelled { "cancelled" } else { "" }
    trains.add("{number},,{stop.town.name},,09:00,{stop.platform?.name else ""},{status}\n")
  }

  if first_unknown(walks, stops) is some((line, place)) {
    _ = day_of(trains, walk_lines) catch mistake {
      expect mistake.line == line and mistake.message.contains(place)
    }

    expect day_of(trains, walk_lines) fails BadRow { .. }
  } else {
    expect day_of(trains, walk_lines) succeeds
  }
}
