// Closures, entrances and platforms.
import server/scenarios { CommandResult }
import ../examples { ann, bo, to_carrick }
import ./command { run_on }

test "a closure with a misspelled place or station stops the run" with scenarios {
  walks = """
    Avonford,entrance,footbridge,2,lift,
    Avonford,footbridge,3,2,lift,
    Carrick,entrance,2,2,ramp,
    """
  (closure, unknown) = each(
    ("Avonford,foot bridge,3,2,lift,closed", `"foot bridge" at Avonford`),
    ("Avonford,footbridge,platform 3,2,lift,closed", `"platform 3" at Avonford`),
    ("Carick,entrance,2,2,ramp,closed", `"2" at Carick`),
  )
  expect run_on(ann, to_carrick, "{walks}\n{closure}") == CommandResult {
    exit_code: 2,
    stderr: "assist: walks: line 5: this closure names {unknown}, "
      + "which is in no other row and isn't a platform in the timetable\n",
  }
}

test "a closure can name a cancelled stop's platform, or another closure's place" with scenarios {
  trains = to_carrick + "1A12,,Avonford,,09:40,5,cancelled\n1A12,,Carrick,10:35,,2,cancelled"
  walks = """
    Avonford,entrance,3,2,lift,
    Avonford,entrance,5,2,lift,closed
    Avonford,entrance,Subway,1,ramp,closed
    Avonford,subway,3,1,ramp,closed
    Avonford,3,waiting room,1,level,
    Carrick,entrance,2,2,ramp,closed
    """
  stdout = """
    MEETING SHEET for 2027-01-07

    Nobody to meet.

    CALL LIST for 2027-01-07

      08:45  B1 Ann Lee (step-free): 07700 900101
             Booked Avonford to Carrick: 1A10, 09:10 to 10:05.
             NO ROUTE: no open route is listed at Carrick from platform 2 to
             entrance.

    1 booking: 0 to meet, 1 to call.

    """
  expect run_on(ann, trains, walks) == CommandResult { exit_code: 1, stdout }
}

test "a closure can't name a platform that's yet to be confirmed" with scenarios {
  trains = to_carrick.replace("10:05,,2", "10:05,,TBC")
  expect run_on(ann, trains, "Carrick,entrance,TBC,2,lift,closed").stderr
    .starts_with(`assist: walks: line 2: this closure names "TBC" at Carrick`)
}

test "only a step-free passenger is called if their station's walks have no entrance"
    with scenarios {
  walks = "Avonford,entrance,3,2,lift,\nCarrick,main entrance,2,2,stairs,"
  stdout = """
    MEETING SHEET for 2027-01-07

    Avonford
      08:50  Entrance: B2 Bo Sandhu
             Go to platform 3 for 09:07 (2 min): by lift to platform 3.
      09:07  Platform 3: B2 Bo Sandhu
             Board 1A10 to Carrick. Leaves 09:10, arrives 10:05.

    Carrick
      10:05  Platform 2: B2 Bo Sandhu
             Help off 1A10.
             Go to the entrance. ROUTE NOT CHECKED: no walks are listed from this
             station's entrance.

    CALL LIST for 2027-01-07

      08:45  B1 Ann Lee (step-free): 07700 900101
             Booked Avonford to Carrick: 1A10, 09:10 to 10:05.
             NO ENTRANCE: the walks at Carrick have no place called entrance, so
             step-free access can't be checked.

    2 bookings: 1 to meet, 1 to call.

    """
  expect run_on(ann + bo, to_carrick, walks) == CommandResult { exit_code: 1, stdout }
}

test "a missing entrance is reported at each end, among the other reasons" with scenarios {
  booking = ann.replace("yes,0,08:45", "yes,4,09:05")
  trains = to_carrick.replace("10:05,,2", "10:05,,")
  walks = "Avonford,ticket hall,3,2,lift,\n{each("Carrick", "CARRICK")},1,2,2,ramp,"
  stdout = """
    MEETING SHEET for 2027-01-07

    Nobody to meet.

    CALL LIST for 2027-01-07

      09:05  B1 Ann Lee (step-free, 4 min extra): 07700 900101
             Booked Avonford to Carrick: 1A10, 09:10 to 10:05.
             NO ENTRANCE: the walks at Avonford have no place called entrance, so
             step-free access can't be checked.
             MEETING TOO LATE: at Avonford, the meeting is at 09:05 and the train
             leaves at 09:10. That needs 7 min, besides any walk: 3 to board, 4
             extra.
             NO PLATFORM: the timetable gives none at Carrick for the train at
             10:05.
             NO ENTRANCE: the walks at Carrick have no place called entrance, so
             step-free access can't be checked.

    1 booking: 0 to meet, 1 to call.

    """
  expect run_on(booking, trains, walks) == CommandResult { exit_code: 1, stdout }
}

test "no entrance is needed to change trains, or at a station with no walks" with scenarios {
  booking =
    ann.replace("Carrick,10:05", "Brayton,09:40") + "B1,,,,,,,Brayton,09:55,Elmsea,10:30,2E14"
  trains = """
    1A10,,Avonford,,09:10,3,
    1A10,,Brayton,09:40,,1,
    2E14,,Brayton,,09:55,4,
    2E14,,Elmsea,10:30,,1,
    """
  stdout = """
    MEETING SHEET for 2027-01-07

    Avonford
      08:45  Entrance: B1 Ann Lee (step-free)
             Go to platform 3 for 09:07. ROUTE NOT CHECKED: no walks are listed from
             this station's entrance.
      09:07  Platform 3: B1 Ann Lee (step-free)
             Board 1A10 to Brayton. Leaves 09:10, arrives 09:40.

    Brayton
      09:40  Platform 1: B1 Ann Lee (step-free)
             Help off 1A10.
             Go to platform 4 for 09:52 (8 min): by ramp to platform 4.
      09:52  Platform 4: B1 Ann Lee (step-free)
             Board 2E14 to Elmsea. Leaves 09:55, arrives 10:30.

    Elmsea
      10:30  Platform 1: B1 Ann Lee (step-free)
             Help off 2E14.
             Go to the entrance. ROUTE NOT CHECKED: no walks are listed from this
             station's entrance.

    CALL LIST for 2027-01-07

    Nobody to call.

    1 booking: 1 to meet, 0 to call.

    """
  expect run_on(booking, trains, "Brayton,1,4,8,ramp,") == CommandResult { exit_code: 0, stdout }
}

test "a bay is called a platform where trains use it, and a floor isn't" with scenarios {
  walks = """
    Avonford,entrance,1st floor,2,lift,
    Avonford,1st floor,12a,2,lift,
    Avonford,12a,Bay,1,stairs,
    Carrick,2,Bay,1,level,
    Carrick,Bay,entrance,1,level,
    """
  stdout = """
    MEETING SHEET for 2027-01-07

    Avonford
      08:50  Entrance: B2 Bo Sandhu
             Go to platform Bay for 09:07 (5 min): by lift to 1st floor, then by
             lift to platform 12a, then by stairs to platform Bay.
      09:07  Platform Bay: B2 Bo Sandhu
             Board 1A10 to Carrick. Leaves 09:10, arrives 10:05.

    Carrick
      10:05  Platform 2: B2 Bo Sandhu
             Help off 1A10.
             Go to the entrance (2 min): on the level to Bay, then on the level to
             entrance.

    CALL LIST for 2027-01-07

      08:45  B1 Ann Lee (step-free): 07700 900101
             Booked Avonford to Carrick: 1A10, 09:10 to 10:05.
             NOT STEP-FREE: every open route at Avonford from entrance to platform
             Bay uses stairs or an escalator.

    2 bookings: 1 to meet, 1 to call.

    """
  expect run_on(ann + bo, to_carrick.replace("09:10,3", "09:10,Bay"), walks)
    == CommandResult { exit_code: 1, stdout }
}

// In the timetable, "-" counts as blank.
test "a place is called a platform just if it is one there, or is named like one" with scenarios {
  platform_like = ["3", "12", "12a", "B", "É", "E\u{301}", "4é"]
  others = ["Bay", "1st floor", "12ab", "1a2", "A1", "3 a", "-", "4+", "-1"]
  (name, looks_like_one) = if each(true, false) {
    (each(platform_like), true)
  } else {
    (each(others), false)
  }

  (stop, is_platform) = each(
    ("", false),
    ("9,,CARRICK,,12:00,{name.upper_ascii()},", true),
    ("9,,Carrick,,12:00,{name},cancelled", true),
    ("9,,Avonford,,12:00,{name},", false),
  )
  walks = "Carrick,2,{name},1,lift,\nCarrick,{name},entrance,1,lift,"
  called = if (is_platform and name != "-") or looks_like_one { "platform {name}" } else { name }
  expect run_on(bo, to_carrick + stop, walks).stdout.contains("(2 min): by lift to {called},")
}

test "a platform that's yet to be confirmed is neither used nor offered" with scenarios {
  booked = """
    B301,Ann Lee,07700 900301,2027-01-07,yes,0,08:45,Avonford,09:10,Brayton,09:40,1A10
    B301,,,,,,,Brayton,09:55,Elmsea,10:30,2E14
    B302,Bo Sandhu,07700 900302,2027-01-07,no,0,10:45,Avonford,11:00,Carrick,11:50,1C20
    B303,Cy Okafor,07700 900303,2027-01-07,no,0,12:45,Avonford,13:00,Dunmere,13:40,1D30
    """
  trains = """
    1A10,,Avonford,,09:10,1,
    1A10,,Brayton,09:40,,TBC,
    2E14,,Brayton,,09:55,tbc,
    2E14,,Elmsea,10:30,,1,
    1C20,,Avonford,,11:00,1,
    1C20,,Carrick,11:50,,?,
    1C22,,Avonford,,11:20,1,
    1C22,,Carrick,12:10,,n/a,
    1C24,,Avonford,,11:40,1,
    1C24,,Carrick,12:30,,2,
    1D30,,Avonford,,13:00,1,
    1D30,,Dunmere,13:40,,Bay,
    """
  walks = """
    Avonford,entrance,1,1,level,
    Brayton,1,4,2,stairs,
    Dunmere,entrance,Bay,2,level,
    Elmsea,entrance,1,1,level,
    """
  stdout = """
    MEETING SHEET for 2027-01-07

    Avonford
      12:45  Entrance: B303 Cy Okafor
             Go to platform 1 for 12:57 (1 min): on the level to platform 1.
      12:57  Platform 1: B303 Cy Okafor
             Board 1D30 to Dunmere. Leaves 13:00, arrives 13:40.

    Dunmere
      13:40  Platform Bay: B303 Cy Okafor
             Help off 1D30.
             Go to the entrance (2 min): on the level to entrance.

    CALL LIST for 2027-01-07

      08:45  B301 Ann Lee (step-free): 07700 900301
             Booked Avonford to Brayton: 1A10, 09:10 to 09:40.
             Booked Brayton to Elmsea: 2E14, 09:55 to 10:30.
             NO PLATFORM: the timetable gives none at Brayton for the train at
             09:40.
             NO PLATFORM: the timetable gives none at Brayton for the train at
             09:55.
             NO OFFER: no suitable journey was found.

      10:45  B302 Bo Sandhu: 07700 900302
             Booked Avonford to Carrick: 1C20, 11:00 to 11:50.
             NO PLATFORM: the timetable gives none at Carrick for the train at
             11:50.
             OFFER: meet by 11:36, arrive 12:30 (40 min late).
             Take 1C24 from Avonford at 11:40 to Carrick at 12:30.
             ROUTE NOT CHECKED at Carrick.

    3 bookings: 1 to meet, 2 to call.

    """
  expect run_on(booked, trains, walks, "--offers") == CommandResult { exit_code: 1, stdout }
}
