import ./examples { bookings_of, day_of, direct }
import ./model_offers { Outline, Railway }

fn summary(offer: Offer?) -> Text {
  found = offer else return "none"
  trains = found.journey.legs.map(leg => copy leg.train?.text else "")
  "{clock.format(found.journey.meet)} {trains.join(" ")}"
}

// The meeting and trains of each offer, for a booking from A to C that was to arrive at 10:00.
fn offers_for(trains: Str, meet: Str = "08:50", extra: Int = 0) -> (Text, Text) {
  day = day_of(trains, "")
  :journey(booked) = bookings_of(
    "B1,Ann,0123,2027-01-07,no,{extra},{meet},A,09:00,C,10:00,"
  )[0].details else panic("the booking is readable")
  offers = find(day, Network(day.timetable, day.stations), booked)
  (summary(offers.best), summary(offers.earlier))
}

// Trains 7 and 8, with a change at B.
fn via_b(departs: Str, arrives: Str) -> Text {
  "7,,A,,{departs},1,\n7,,B,09:30,,1,\n8,,B,,09:35,1,\n8,,C,{arrives},,2,\n"
}

test "an offer only has a change to arrive more than 15 minutes sooner" {
  expect offers_for(via_b("09:10", "09:50") + direct("5", "09:00", "10:05")) == ("08:57 5", "none")
  expect offers_for(via_b("09:10", "09:49") + direct("5", "09:00", "10:05"))
    == ("09:07 7 8", "none")
}

test "of two offers that arrive together, the later meeting is taken" {
  expect offers_for(direct("5", "09:00", "10:00") + direct("6", "09:01", "10:00")).0 == "08:58 6"
}

test "an earlier offer only has a change to meet more than 15 minutes later" {
  expect offers_for(via_b("08:45", "09:50") + direct("5", "08:30", "10:10")) == ("none", "08:27 5")
  expect offers_for(via_b("08:46", "09:50") + direct("5", "08:30", "10:10"))
    == ("none", "08:43 7 8")
}

test "an earlier offer is looked for once the offer is later than the tolerance" {
  early = direct("5", "08:52", "09:50")
  expect offers_for(early + direct("6", "08:53", "10:10")) == ("08:50 6", "none")
  expect offers_for(early + direct("6", "08:53", "10:11")) == ("08:50 6", "08:49 5")
}

test "an earlier offer meets at most 120 minutes earlier, and arrives within the tolerance" {
  expect offers_for(direct("5", "06:53", "10:10")) == ("none", "06:50 5")
  expect offers_for(direct("5", "06:52", "10:10")) == ("none", "none")
  expect offers_for(direct("5", "06:53", "10:11")) == ("none", "none")
}

test "a meeting isn't before 00:00, or 12 hours before its train" {
  expect offers_for(direct("5", "00:03", "10:00"), "01:00") == ("none", "00:00 5")
  expect offers_for(direct("5", "00:02", "10:00"), "01:00") == ("none", "none")
  expect offers_for(direct("5", "99:00", "99:59"), extra: 716) == ("87:01 5", "none")
  expect offers_for(direct("5", "99:00", "99:59"), extra: 717) == ("none", "none")
}

expect offers_for("") == ("none", "none")

fn outline(offer: Offer) -> Outline {
  legs = offer.journey.legs
  Outline { meet: offer.journey.meet, arrives: last_leg(legs).arrives, trains: legs.size }
}

test "the offers are as good as the best that could be booked" (seed: u64) {
  railway = Railway(seed)
  day = railway.day()
  :journey(booked) = bookings_of(railway.booking())[0].details else panic("the booking is readable")
  offers = find(day, Network(day.timetable, day.stations), booked)
  expect (offers.best.map(outline), offers.earlier.map(outline)) == railway.expected_offers()
}
