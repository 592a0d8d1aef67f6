// When a passenger stays on between two booked trips, and in which portion.
import server/scenarios { CommandResult }
import ../examples { walks_to_elmsea }
import ./command { run_on }

test "a passenger stays on a train that now makes both of their trips" with scenarios {
  booked = """
    B201,Ann Lee,07700 900201,2027-01-07,yes,5,08:45,Avonford,09:10,Brayton,09:40,1A10
    B201,,,,,,,Brayton,09:55,Elmsea,10:30,2E14
    """
  trains = """
    1K40,,Avonford,,09:14,1,
    1K40,,Brayton,09:43,09:46,1,
    1K40,,Elmsea,10:25,,1,
    """
  stdout = """
    MEETING SHEET for 2027-01-07

    Avonford
      08:45  Entrance: B201 Ann Lee (step-free, 5 min extra)
             Go to platform 1 for 09:06 (1 min): on the level to platform 1.
      09:06  Platform 1: B201 Ann Lee (step-free, 5 min extra)
             Board 1K40 to Elmsea. Leaves 09:14, arrives 10:25.
             Stay on at Brayton.
             Changed: booked as 1A10, 09:10 to 09:40, then 2E14, 09:55 to 10:30.

    Elmsea
      10:25  Platform 1: B201 Ann Lee (step-free, 5 min extra)
             Help off 1K40.
             Go to the entrance (1 min): on the level to entrance.

    CALL LIST for 2027-01-07

    Nobody to call.

    1 booking: 1 to meet, 0 to call.

    """
  expect run_on(booked, trains, walks_to_elmsea) == CommandResult { exit_code: 0, stdout }
}

test "a passenger stays on however long the train stands, and the entry is always marked as changed"
    with scenarios {
  booked = """
    B202,Bo Sandhu,07700 900202,2027-01-07,no,0,08:50,Avonford,09:10,Brayton,09:40,
    B202,,,,,,,Brayton,10:05,Elmsea,10:40,
    """
  trains = """
    1A10,,Avonford,,09:10,1,
    1A10,,Brayton,09:40,10:05,1,
    1A10,,Elmsea,10:40,,1,
    """
  stdout = """
    MEETING SHEET for 2027-01-07

    Avonford
      08:50  Entrance: B202 Bo Sandhu
             Go to platform 1 for 09:07 (1 min): on the level to platform 1.
      09:07  Platform 1: B202 Bo Sandhu
             Board 1A10 to Elmsea. Leaves 09:10, arrives 10:40.
             Stay on at Brayton.
             Changed: booked as 09:10 to 09:40, then 10:05 to 10:40.

    Elmsea
      10:40  Platform 1: B202 Bo Sandhu
             Help off 1A10.
             Go to the entrance (1 min): on the level to entrance.

    CALL LIST for 2027-01-07

    Nobody to call.

    1 booking: 1 to meet, 0 to call.

    """
  expect run_on(booked, trains, walks_to_elmsea) == CommandResult { exit_code: 0, stdout }
}

test "three trips share one entry, and staying on needs no time or platform" with scenarios {
  booked = """
    B201,Ann Lee,07700 900201,2027-01-07,yes,5,08:45,Avonford,09:10,Brayton,09:40,1A10
    B201,,,,,,,Brayton,09:50,Carrick,10:10,2C12
    B201,,,,,,,Carrick,10:20,Elmsea,10:45,2E18
    """
  trains = """
    1K40,,Avonford,,09:14,1,
    1K40,,Brayton,09:44,09:44,,
    1K40,,Carrick,10:10,10:12,2,
    1K40,,Elmsea,10:38,,1,
    """
  stdout = """
    MEETING SHEET for 2027-01-07

    Avonford
      08:45  Entrance: B201 Ann Lee (step-free, 5 min extra)
             Go to platform 1 for 09:06 (1 min): on the level to platform 1.
      09:06  Platform 1: B201 Ann Lee (step-free, 5 min extra)
             Board 1K40 to Elmsea. Leaves 09:14, arrives 10:38.
             Stay on at Brayton.
             Stay on at Carrick.
             Changed: booked as 1A10, 09:10 to 09:40, then 2C12, 09:50 to 10:10,
             then 2E18, 10:20 to 10:45.

    Elmsea
      10:38  Platform 1: B201 Ann Lee (step-free, 5 min extra)
             Help off 1K40.
             Go to the entrance (1 min): on the level to entrance.

    CALL LIST for 2027-01-07

    Nobody to call.

    1 booking: 1 to meet, 0 to call.

    """
  expect run_on(booked, trains, walks_to_elmsea) == CommandResult { exit_code: 0, stdout }
}

test "a passenger is met for a change, and then stays on" with scenarios {
  booked = """
    B201,Ann Lee,07700 900201,2027-01-07,yes,5,08:45,Avonford,09:10,Brayton,09:40,1A10
    B201,,,,,,,Brayton,09:50,Carrick,10:10,2C12
    B201,,,,,,,Carrick,10:20,Elmsea,10:45,2E18
    """
  trains = """
    1A10,,Avonford,,09:10,1,
    1A10,,Brayton,09:40,,1,
    2C12,,Brayton,,09:58,4,
    2C12,,Carrick,10:18,10:20,2,
    2C12,,Elmsea,10:45,,1,
    """
  stdout = """
    MEETING SHEET for 2027-01-07

    Avonford
      08:45  Entrance: B201 Ann Lee (step-free, 5 min extra)
             Go to platform 1 for 09:02 (1 min): on the level to platform 1.
      09:02  Platform 1: B201 Ann Lee (step-free, 5 min extra)
             Board 1A10 to Brayton. Leaves 09:10, arrives 09:40.

    Brayton
      09:40  Platform 1: B201 Ann Lee (step-free, 5 min extra)
             Help off 1A10.
             Go to platform 4 for 09:50 (8 min): by ramp to platform 4.
      09:50  Platform 4: B201 Ann Lee (step-free, 5 min extra)
             Board 2C12 to Elmsea. Leaves 09:58, arrives 10:45.
             Stay on at Carrick.
             Changed: booked as 2C12, 09:50 to 10:10, then 2E18, 10:20 to 10:45.

    Elmsea
      10:45  Platform 1: B201 Ann Lee (step-free, 5 min extra)
             Help off 2C12.
             Go to the entrance (1 min): on the level to entrance.

    CALL LIST for 2027-01-07

    Nobody to call.

    1 booking: 1 to meet, 0 to call.

    """
  expect run_on(booked, trains, walks_to_elmsea) == CommandResult { exit_code: 0, stdout }
}

test "a call lists every booked train, and no reason where the passenger stays on" with scenarios {
  booked = """
    B201,Ann Lee,07700 900201,2027-01-07,yes,5,08:45,Avonford,09:10,Brayton,09:40,1A10
    B201,,,,,,,Brayton,09:50,Carrick,10:10,2C12
    B201,,,,,,,Carrick,10:20,Elmsea,10:45,2E18
    """
  trains = """
    1K40,,Avonford,,09:14,1,
    1K40,,Brayton,09:43,09:46,1,
    1K40,,Carrick,10:10,,2,
    2E18,,Carrick,,10:20,3,
    2E18,,Elmsea,10:45,,1,
    2E20,,Carrick,,10:50,3,
    2E20,,Elmsea,11:15,,1,
    """
  stdout = """
    MEETING SHEET for 2027-01-07

    Nobody to meet.

    CALL LIST for 2027-01-07

      08:45  B201 Ann Lee (step-free, 5 min extra): 07700 900201
             Booked Avonford to Brayton: 1A10, 09:10 to 09:40.
             Booked Brayton to Carrick: 2C12, 09:50 to 10:10.
             Booked Carrick to Elmsea: 2E18, 10:20 to 10:45.
             CONNECTION TOO SHORT: at Carrick, one train arrives at 10:10 and the
             next leaves at 10:20. That needs 14 min: 2 to get off, 4 to walk, 3 to
             board, 5 extra.
             OFFER: meet by 09:05, arrive 11:15 (30 min late).
             Take 1K40 from Avonford at 09:14 to Carrick at 10:10.
             Take 2E20 from Carrick at 10:50 to Elmsea at 11:15.

    1 booking: 0 to meet, 1 to call.

    """
  expect run_on(booked, trains, walks_to_elmsea, "--offers")
    == CommandResult { exit_code: 1, stdout }
}

test "a passenger still changes to their booked train, though the first one runs through"
    with scenarios {
  booked = """
    B201,Ann Lee,07700 900201,2027-01-07,yes,5,08:45,Avonford,09:10,Brayton,09:40,1A10
    B201,,,,,,,Brayton,09:55,Elmsea,10:30,2E14
    """
  trains = """
    1K40,,Avonford,,09:14,1,
    1K40,,Brayton,09:43,09:46,1,
    1K40,,Elmsea,10:25,,1,
    2E14,,Brayton,,09:55,1,
    2E14,,Elmsea,10:30,,1,
    """
  stdout = """
    MEETING SHEET for 2027-01-07

    Avonford
      08:45  Entrance: B201 Ann Lee (step-free, 5 min extra)
             Go to platform 1 for 09:06 (1 min): on the level to platform 1.
      09:06  Platform 1: B201 Ann Lee (step-free, 5 min extra)
             Board 1K40 to Brayton. Leaves 09:14, arrives 09:43.
             Changed: booked as 1A10, 09:10 to 09:40.

    Brayton
      09:43  Platform 1: B201 Ann Lee (step-free, 5 min extra)
             Help off 1K40.
             Stay on platform 1, to start boarding at 09:47.
      09:47  Platform 1: B201 Ann Lee (step-free, 5 min extra)
             Board 2E14 to Elmsea. Leaves 09:55, arrives 10:30.

    Elmsea
      10:30  Platform 1: B201 Ann Lee (step-free, 5 min extra)
             Help off 2E14.
             Go to the entrance (1 min): on the level to entrance.

    CALL LIST for 2027-01-07

    Nobody to call.

    1 booking: 1 to meet, 0 to call.

    """
  expect run_on(booked, trains, walks_to_elmsea) == CommandResult { exit_code: 0, stdout }
}

test "a train that leaves and comes round again is still a change" with scenarios {
  booked = """
    B201,Ann Lee,07700 900201,2027-01-07,yes,5,08:45,Avonford,09:10,Brayton,09:40,1A10
    B201,,,,,,,Brayton,10:40,Elmsea,11:15,2E22
    """
  trains = """
    1A10,,Avonford,,09:10,1,
    1A10,,Brayton,09:40,09:42,1,
    1A10,,Carrick,10:08,10:12,2,
    1A10,,Brayton,10:38,10:40,1,
    1A10,,Elmsea,11:15,,1,
    """
  stdout = """
    MEETING SHEET for 2027-01-07

    Avonford
      08:45  Entrance: B201 Ann Lee (step-free, 5 min extra)
             Go to platform 1 for 09:02 (1 min): on the level to platform 1.
      09:02  Platform 1: B201 Ann Lee (step-free, 5 min extra)
             Board 1A10 to Brayton. Leaves 09:10, arrives 09:40.

    Brayton
      09:40  Platform 1: B201 Ann Lee (step-free, 5 min extra)
             Help off 1A10.
             Stay on platform 1, to start boarding at 10:32.
      10:32  Platform 1: B201 Ann Lee (step-free, 5 min extra)
             Board 1A10 to Elmsea. Leaves 10:40, arrives 11:15.
             Changed: booked as 2E22, 10:40 to 11:15.

    Elmsea
      11:15  Platform 1: B201 Ann Lee (step-free, 5 min extra)
             Help off 1A10.
             Go to the entrance (1 min): on the level to entrance.

    CALL LIST for 2027-01-07

    Nobody to call.

    1 booking: 1 to meet, 0 to call.

    """
  expect run_on(booked, trains, walks_to_elmsea) == CommandResult { exit_code: 0, stdout }
}

test "a passenger stays in their portion when it joins one that comes first by name"
    with scenarios {
  booked = """
    B301,Ann Lee,07700 900301,2027-01-07,yes,0,08:45,Avonford,09:10,Brayton,09:40,1A10
    B301,,,,,,,Brayton,09:55,Elmsea,10:30,2E14
    """
  trains = """
    1K40,front,Carrick,,09:10,1,
    1K40,front,Brayton,09:40,09:47,1,
    1K40,front,Elmsea,10:25,,2a,
    1K40,rear,Avonford,,09:14,1,
    1K40,rear,Brayton,09:44,09:47,1,
    1K40,rear,Elmsea,10:25,,2b,
    """
  walks = """
    Avonford,entrance,1,1,level,
    Elmsea,entrance,2a,1,level,
    Elmsea,entrance,2b,3,level,
    """
  stdout = """
    MEETING SHEET for 2027-01-07

    Avonford
      08:45  Entrance: B301 Ann Lee (step-free)
             Go to platform 1 for 09:11 (1 min): on the level to platform 1.
      09:11  Platform 1: B301 Ann Lee (step-free)
             Board 1K40 (rear portion) to Elmsea. Leaves 09:14, arrives 10:25.
             Stay on at Brayton.
             Changed: booked as 1A10, 09:10 to 09:40, then 2E14, 09:55 to 10:30.

    Elmsea
      10:25  Platform 2b: B301 Ann Lee (step-free)
             Help off 1K40 (rear portion).
             Go to the entrance (3 min): on the level to entrance.

    CALL LIST for 2027-01-07

    Nobody to call.

    1 booking: 1 to meet, 0 to call.

    """
  expect run_on(booked, trains.replace("09:47", each("09:47", "09:52")), walks)
    == CommandResult { exit_code: 0, stdout }
}

test "a passenger boards the portion that runs through, unless only the other journey works"
    with scenarios {
  booked = """
    B301,Ann Lee,07700 900301,2027-01-07,yes,0,08:45,Avonford,09:10,Brayton,09:40,1A10
    B301,,,,,,,Brayton,09:55,Elmsea,10:30,2E14
    B302,Bo Sandhu,07700 900302,2027-01-07,no,0,08:50,Avonford,09:10,Brayton,09:40,1A10
    B302,,,,,,,Brayton,09:55,Elmsea,10:30,2E14
    B303,Cy Okafor,07700 900303,2027-01-07,yes,5,08:55,Avonford,09:10,Brayton,09:40,1A10
    B303,,,,,,,Brayton,09:55,Elmsea,10:30,2E14
    """
  trains = """
    1K40,front,Avonford,,09:14,3a,
    1K40,front,Brayton,09:44,09:48,1,
    1K40,front,Dunmere,10:20,,1,
    1K40,rear,Avonford,,09:14,3b,
    1K40,rear,Brayton,09:44,09:52,1,
    1K40,rear,Elmsea,10:25,,1,
    """
  walks = """
    Avonford,entrance,3a,1,level,
    Avonford,entrance,3b,2,stairs,
    Elmsea,entrance,1,1,level,
    """
  stdout = """
    MEETING SHEET for 2027-01-07

    Avonford
      08:45  Entrance: B301 Ann Lee (step-free)
             Go to platform 3a for 09:11 (1 min): on the level to platform 3a.
      08:50  Entrance: B302 Bo Sandhu
             Go to platform 3b for 09:11 (2 min): by stairs to platform 3b.
      09:11  Platform 3a: B301 Ann Lee (step-free)
             Board 1K40 (front portion) to Brayton. Leaves 09:14, arrives 09:44.
             Changed: booked as 1A10, 09:10 to 09:40.
      09:11  Platform 3b: B302 Bo Sandhu
             Board 1K40 (rear portion) to Elmsea. Leaves 09:14, arrives 10:25.
             Stay on at Brayton.
             Changed: booked as 1A10, 09:10 to 09:40, then 2E14, 09:55 to 10:30.

    Brayton
      09:44  Platform 1: B301 Ann Lee (step-free)
             Help off 1K40 (front portion).
             Stay on platform 1, to start boarding at 09:49.
      09:49  Platform 1: B301 Ann Lee (step-free)
             Board 1K40 (rear portion) to Elmsea. Leaves 09:52, arrives 10:25.
             Changed: booked as 2E14, 09:55 to 10:30.

    Elmsea
      10:25  Platform 1: B301 Ann Lee (step-free)
             Help off 1K40 (rear portion).
             Go to the entrance (1 min): on the level to entrance.
      10:25  Platform 1: B302 Bo Sandhu
             Help off 1K40 (rear portion).
             Go to the entrance (1 min): on the level to entrance.

    CALL LIST for 2027-01-07

      08:55  B303 Cy Okafor (step-free, 5 min extra): 07700 900303
             Booked Avonford to Brayton: 1A10, 09:10 to 09:40.
             Booked Brayton to Elmsea: 2E14, 09:55 to 10:30.
             NOT STEP-FREE: every open route at Avonford from entrance to platform
             3b uses stairs or an escalator.

    3 bookings: 2 to meet, 1 to call.

    """
  expect run_on(booked, trains, walks) == CommandResult { exit_code: 1, stdout }
}

test "a move to another portion is made as late as it can be" with scenarios {
  booked = """
    B401,Ann Lee,07700 900401,2027-01-07,yes,0,08:45,Avonford,09:10,Brayton,09:40,1A10
    B401,,,,,,,Brayton,09:50,Carrick,10:10,2C12
    B401,,,,,,,Carrick,10:20,Elmsea,10:45,2E18
    """
  trains = """
    1K40,front,Avonford,,09:10,1,
    1K40,front,Brayton,09:40,09:50,1,
    1K40,front,Carrick,10:10,,2,
    1K40,rear,Brayton,,09:50,1,
    1K40,rear,Carrick,10:10,10:15,2,
    1K40,rear,Elmsea,10:45,,1,
    """
  walks = """
    Avonford,entrance,1,1,level,
    Carrick,entrance,2,2,ramp,
    Elmsea,entrance,1,1,level,
    """
  stdout = """
    MEETING SHEET for 2027-01-07

    Avonford
      08:45  Entrance: B401 Ann Lee (step-free)
             Go to platform 1 for 09:07 (1 min): on the level to platform 1.
      09:07  Platform 1: B401 Ann Lee (step-free)
             Board 1K40 (front portion) to Carrick. Leaves 09:10, arrives 10:10.
             Stay on at Brayton.
             Changed: booked as 1A10, 09:10 to 09:40, then 2C12, 09:50 to 10:10.

    Carrick
      10:10  Platform 2: B401 Ann Lee (step-free)
             Help off 1K40 (front portion).
             Stay on platform 2, to start boarding at 10:12.
      10:12  Platform 2: B401 Ann Lee (step-free)
             Board 1K40 (rear portion) to Elmsea. Leaves 10:15, arrives 10:45.
             Changed: booked as 2E18, 10:20 to 10:45.

    Elmsea
      10:45  Platform 1: B401 Ann Lee (step-free)
             Help off 1K40 (rear portion).
             Go to the entrance (1 min): on the level to entrance.

    CALL LIST for 2027-01-07

    Nobody to call.

    1 booking: 1 to meet, 0 to call.

    """
  expect run_on(booked, trains, walks) == CommandResult { exit_code: 0, stdout }
}
