import ./examples {
  bookings_of, calling, change_at_b, day_of, direct, three_stations, three_trips, two_trains,
}

fn sheet_for(lines: Str, trains: Str, walks: Str) -> Text {
  day = day_of(trains, walks)
  all = bookings_of(lines)
  render(day, all, plan.make(day, all).meetings)
}

test "gives each meeting's time, place and route" {
  expect sheet_for(change_at_b("yes", 4), two_trains, three_stations) == """
    MEETING SHEET for 2027-01-07

    A
      08:40  Entrance: B1 Ann (step-free, 4 min extra)
             Go to platform 1 for 08:53 (4 min): by lift to platform 1.
      08:53  Platform 1: B1 Ann (step-free, 4 min extra)
             Board 7 to B. Leaves 09:00, arrives 09:30.

    B
      09:30  Platform 1: B1 Ann (step-free, 4 min extra)
             Help off 7.
             Go to platform 2 for 09:38 (6 min): by ramp to platform 2.
      09:38  Platform 2: B1 Ann (step-free, 4 min extra)
             Board 8 to C. Leaves 09:45, arrives 10:00.

    C
      10:00  Platform 3: B1 Ann (step-free, 4 min extra)
             Help off 8.
             Go to the entrance (2 min): on the level to entrance.

    """
}

test "says which portions will do, what has changed, and what wasn't checked" {
  trains = "7,front,A,,09:02,1,\n7,front,C,10:00,,2,\n7,rear,A,,09:02,1,\n7,rear,C,10:00,,2,"
  expect sheet_for("B1,,,2027-01-07,no,0,08:40,A,09:00,C,10:00,1A10", trains, "") == """
    MEETING SHEET for 2027-01-07

    A
      08:40  Entrance: B1 (no name)
             Go to platform 1 for 08:59. ROUTE NOT CHECKED: no walks are listed from
             this station's entrance.
      08:59  Platform 1: B1 (no name)
             Board 7 (front portion) or 7 (rear portion) to C. Leaves 09:02, arrives
             10:00.
             Changed: booked as 1A10, 09:00 to 10:00.

    C
      10:00  Platform 2: B1 (no name)
             Help off 7 (front portion) or 7 (rear portion).
             Go to the entrance. ROUTE NOT CHECKED: no walks are listed from this
             station's entrance.

    """
}

test "a new number alone is a change, and the same number isn't" {
  booking = "B1,Ann,,2027-01-07,no,0,08:40,A,09:00,B,09:30"
  expect sheet_for("{booking},1A10", two_trains, "").contains("Changed: booked as 1A10")
  expect not sheet_for("{booking},7", two_trains, "").contains("Changed")
}

test "the number of any coupled portion is no change" {
  trains = direct("6", "09:00", "10:00") + direct("7", "09:00", "10:00")
  sheet = sheet_for("B1,Ann,,2027-01-07,no,0,08:40,A,09:00,C,10:00,{each("6", "7")}", trains, "")
  expect sheet.contains("Board 6 or 7 to C.") and not sheet.contains("Changed")
}

test "a station has one heading, however the bookings spell it" {
  lines = change_at_b("no", 0) + change_at_b("no", 0, reference: "B2").replace(",B,", ",b,")
  headings = sheet_for(lines, two_trains, three_stations).lines().filter(line => line.size == 1)
  expect headings.join("") == "ABC"
}

test "a change on one platform has no walk" {
  expect sheet_for(change_at_b("no", 0), two_trains.replace("09:45,2", "09:45,1"), "")
    .contains("Stay on platform 1, to start boarding at 09:42.")
}

test "a change names platforms as its own station does" {
  trains = two_trains.replace("09:00,1", "09:00,Dock").replace("09:45,2", "09:45,Bay")
  expect sheet_for(change_at_b("no", 0), trains, "B,1,Dock,1,lift,\nB,Dock,Bay,1,lift,")
    .contains("by lift to Dock, then by lift to\n         platform Bay.")
}

test "a passenger who stays on is helped on and off just the portion that goes all the way" {
  trains = calling("7,front", each("ABC", "BCD")) + calling("7,rear", "ABCD")
  sheet = sheet_for(three_trips, trains, "")
  expect sheet.contains("Board 7 (rear portion) to D.")
  expect sheet.contains("Help off 7 (rear portion).")
}

test "a passenger can stay on round to where they started, and stations keep their booked spelling" {
  booking = change_at_b("no", 0).replace("B,09:30", "b,09:30").replace(",C,", ",a,")
  sheet = sheet_for(booking, "7,,A,,09:00,1,\n7,,B,09:30,09:45,1,\n7,,A,10:00,,2,", "")
  expect sheet.contains("Board 7 to a. Leaves 09:00, arrives 10:00.\n         Stay on at b.\n")
  expect sheet.contains("10:00  Platform 2: B1 Ann\n         Help off 7.")
}

expect sheet_for("", "", "") == "MEETING SHEET for 2027-01-07\n\nNobody to meet.\n"
