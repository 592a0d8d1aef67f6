// Offers are read back from the output and booked, as staff would book them.
import server/scenarios
import ../bookings { Leg }
import ../clock
import ../examples { time_of }
import ../journeys { Allowances }
import ../model_offers { Railway }
import ../names { Name }
import ../stretches
import ../wording
import ./command { run_on_railway }
import ./output { entries, is_about_offers, sentences, sheet_and_calls }

// Trips in a row, and the portions that make them all, named as in the output.
data Boarding { legs: List<Leg>, portions: List<Text> }

// Whether one row of the portion has both the arrival of one trip and the departure of the next.
fn Railway.stands_between(self, portion: Str, arriving: Leg, leaving: Leg) -> Bool {
  cells = portion.replace(" (", ",").trim_suffix(" portion)")
  row = "{cells},{leaving.from},{clock.format(arriving.arrives)},{clock.format(leaving.departs)},"
  @portions.any(rows => rows.lower_ascii().contains(row.lower_ascii()))
}

fn Railway.add_trip(self, edit boardings: List<Boarding>, leg: Leg, portions: [Text]) {
  if boardings.size > 0 {
    edit last = boardings[boardings.size - 1]
    through = last.portions.filter(portion => {
      portions.has(portion) and @stands_between(portion, last.legs[last.legs.size - 1], leg)
    })

    if not through.is_empty() {
      last = Boarding { legs: last.legs + [leg], portions: through }
      return
    }
  }

  boardings.push(Boarding { legs: [leg], portions })
}

// The whole of what the sheet says, for trips that run just as they were booked.
fn Boarding.instructions(self) -> Text {
  last = @legs[@legs.size - 1]
  times = "Leaves {clock.format(@legs[0].departs)}, arrives {clock.format(last.arrives)}."
  board = "Board {@portions.join(" or ")} to {last.to}. {times}"
  if @legs.size == 1 { return board }
  stays = @legs[..@legs.size - 1].map(leg => "Stay on at {leg.to}.").join(" ")
  "{board} {stays} Changed: booked as {@legs.map(wording.booked_train).join(", then ")}."
}

fn has_boardings(sheet: [Text], boardings: [Boarding]) -> Bool {
  sheet.sum(entry => entry.count("Changed")) == boardings.count(boarding => boarding.legs.size > 1)
    and boardings.all(boarding => sheet.any(entry => entry.ends_with(boarding.instructions())))
}

// A booking names no portion, so the sheet may use one that goes further than the one offered. This
// is none if there's no such portion.
fn Railway.further_boardings(self, legs: [Leg]) -> List<Boarding>? {
  longest = stretches.find_longest(@day().timetable, legs, @allowances.tolerance)
  if longest.furthest == longest.first_named { return none }
  longest.furthest.map(stretch => {
    :found(train) = stretch.train else panic("an offer's trains can be found")
    Boarding { legs: stretch.legs, portions: train.rides().map(wording.train) }
  })
}

// Books the offer that these sentences start with, as staff would from what's printed.
fn expect_met_as_offered(railway: Railway, offer: [Text]) {
  meet = offer[0].cut_text("meet by ").1?.first_bytes(5) else panic("an offer has a meeting")
  var legs = List<Leg>(), boardings = List<Boarding>(), warnings = List<Text>()
  for sentence in offer[1..] {
    if sentence.strip_prefix("ROUTE NOT CHECKED at ") is some(station) {
      warnings.push(station)
      continue
    }

    (trains, some(trip)) = (sentence.strip_prefix("Take ") else break).cut_text(" from ")
      else panic("a train has a trip")
    [from, "at", departs, "to", to, "at", arrives] = trip.words().list() else panic("not a trip")
    legs.push(Leg {
      from: Name(from),
      departs: time_of(departs),
      to: Name(to),
      arrives: time_of(arrives),
      train: Name(trains.cut(' ').0),
    })

    portions = trains.split_text(" or ").map(portion => copy portion)
    railway.add_trip(edit boardings, legs[legs.size - 1], portions)
  }

  result = run_on_railway(railway, railway.rows_for(time_of(meet), legs))
  expect result.exit_code == 0
  printed = entries(sheet_and_calls(result.stdout).0)
  expect has_boardings(printed, boardings)
    or (railway.further_boardings(legs) is some(further) and has_boardings(printed, further))
  expect warnings
    == printed
      .filter(entry => entry.contains("ROUTE NOT CHECKED"))
      .map(entry => copy entry.cut(' ').0)
      .map(station => if station.lower_ascii() == "a" {
        legs[0].from.text
      } else {
        legs[legs.size - 1].to.text
      })
}

fn expect_each_offer_met(railway: Railway) {
  printed = sentences(run_on_railway(railway, railway.booking(), "--offers").stdout)
  for at, sentence in printed {
    if sentence.contains("OFFER: meet by ") { expect_met_as_offered(railway, printed[at..]) }
  }
}

test "an offer that's booked as it's printed is on the sheet, with those trains and warnings" (
  seed: u64,
) with scenarios {
  expect_each_offer_met(Railway(seed))
}

// Only about one railway in 10,000 has such an offer.
test "so is an offer that has another portion running further" with scenarios {
  expect_each_offer_met(Railway(each(11817, 12896, 17471, 18811, 27246, 32238, 38709)))
}

// Train 7 can't be booked from A to E, since train 8 fits equally well.
test "an offer of two trips on one train needs the time to change, though the passenger stays on"
    with scenarios {
  (leaves_b, has_time) = each(("09:35", true), ("09:34", false))
  railway = Railway {
    portions: [
      "7,front,A,,09:00,1,\n7,front,B,09:30,,1,\n",
      "7,rear,A,,09:00,1,\n7,rear,B,09:30,{leaves_b},1,\n7,rear,E,10:00,,1,\n",
      "8,,A,,09:00,2,\n8,,E,10:00,,2,\n",
    ],
    walks: "",
    allowances: Allowances { tolerance: 10, boarding: 3, alighting: 2 },
    needs: "no,0",
    meet: time_of("08:40"),
    arrives: time_of("10:00"),
    booked_trains: 1,
  }

  offer =
    sentences(run_on_railway(railway, railway.booking(), "--offers").stdout).filter(is_about_offers)
  if has_time {
    expect offer.first_items(3) == [
      "OFFER: meet by 08:57, arrive 10:00 (as booked)",
      "Take 7 (front portion) or 7 (rear portion) from A at 09:00 to B at 09:30",
      "Take 7 (rear portion) from B at 09:35 to E at 10:00",
    ]
    expect_met_as_offered(railway, offer)
  } else {
    expect offer == ["NO OFFER: no suitable journey was found"]
  }
}

// Train 7 can't be booked from A to E, since train 8 fits equally well.
test "an accepted offer is moved to a portion that runs through, but only if that works"
    with scenarios {
  (minutes_to_3b, is_reachable) = each((1, true), (2, false))
  railway = Railway {
    portions: [
      "7,front,A,,09:00,3a,\n7,front,B,09:30,,1,\n",
      "7,rear,A,,09:00,3b,\n7,rear,B,09:30,09:35,1,\n7,rear,E,10:00,,1,\n",
      "8,,A,,09:00,2,\n8,,E,10:00,,2,\n",
    ],
    walks: "A,entrance,3a,1,level,\nA,entrance,3b,{minutes_to_3b},level,\n",
    allowances: Allowances { tolerance: 10, boarding: 3, alighting: 2 },
    needs: "no,0",
    meet: time_of("08:40"),
    arrives: time_of("10:00"),
    booked_trains: 1,
  }

  offer =
    sentences(run_on_railway(railway, railway.booking(), "--offers").stdout).filter(is_about_offers)
  expect offer.first_items(3) == [
    "OFFER: meet by 08:56, arrive 10:00 (as booked)",
    "Take 7 (front portion) from A at 09:00 to B at 09:30",
    "Take 7 (rear portion) from B at 09:35 to E at 10:00",
  ]
  expect_met_as_offered(railway, offer)

  accepted = "B1,Ann,0123,2027-01-07,no,0,08:56,A,09:00,B,09:30,7\nB1,,,,,,,B,09:35,E,10:00,7"
  boarding = if is_reachable { "7 (rear portion) to E" } else { "7 (front portion) to B" }
  expect run_on_railway(railway, accepted).stdout.contains("Board {boarding}. Leaves 09:00")
}
