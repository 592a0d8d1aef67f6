// Which journeys are offered with --offers, and how they're printed.
import server/scenarios { CommandResult }
import ../examples { ann, to_carrick }
import ../model_offers { Railway }
import ./command { run_on, run_on_railway }
import ./output { is_about_offers, sentences }

test "a missed connection and a shortened train get offers, and the sheet is unchanged"
    with scenarios {
  booked = """
    B101,Ann Lee,07700 900101,2027-01-07,yes,5,08:45,Avonford,09:10,Carrick,10:05,1A10
    B102,Bo Sandhu,07700 900102,2027-01-07,yes,4,08:45,Avonford,09:10,Brayton,09:40,1A10
    B102,,,,,,,Brayton,09:55,Elmsea,10:30,2E14
    B103,Cy Okafor,07700 900103,2027-01-07,no,0,10:40,Avonford,11:00,Dunmere,12:10,1D22
    """
  trains = """
    1K40,front,Avonford,,09:14,3,
    1K40,front,Brayton,09:43,09:46,1,
    1K40,front,Dunmere,10:20,,1,
    1K40,rear,Avonford,,09:14,3,
    1K40,rear,Brayton,09:43,09:49,1,
    1K40,rear,Carrick,10:09,,2,
    2E14,,Brayton,,09:55,4,
    2E14,,Elmsea,10:30,,1,
    1D22,,Avonford,,11:00,1,
    1D22,,Brayton,11:30,,1,
    1D24,,Avonford,,11:30,1,
    1D24,,Brayton,12:00,12:02,1,
    1D24,,Dunmere,12:40,,1,
    2E16,,Brayton,,10:25,4,
    2E16,,Elmsea,11:00,,1,
    """
  walks = """
    Avonford,entrance,1,1,level,
    Avonford,1,3,2,stairs,
    Avonford,1,footbridge,2,lift,
    Avonford,footbridge,3,2,lift,
    Brayton,1,4,2,stairs,
    Brayton,1,4,3,lift,closed
    Brayton,1,4,8,ramp,
    Carrick,entrance,2,2,ramp,
    Elmsea,entrance,1,1,level,
    """
  stdout = """
    MEETING SHEET for 2027-01-07

    Avonford
      08:45  Entrance: B101 Ann Lee (step-free, 5 min extra)
             Go to platform 3 for 09:06 (5 min): on the level to platform 1, then by
             lift to footbridge, then by lift to platform 3.
      09:06  Platform 3: B101 Ann Lee (step-free, 5 min extra)
             Board 1K40 (rear portion) to Carrick. Leaves 09:14, arrives 10:09.
             Changed: booked as 1A10, 09:10 to 10:05.

    Carrick
      10:09  Platform 2: B101 Ann Lee (step-free, 5 min extra)
             Help off 1K40 (rear portion).
             Go to the entrance (2 min): by ramp to entrance.

    CALL LIST for 2027-01-07

      08:45  B102 Bo Sandhu (step-free, 4 min extra): 07700 900102
             Booked Avonford to Brayton: 1A10, 09:10 to 09:40.
             Booked Brayton to Elmsea: 2E14, 09:55 to 10:30.
             CONNECTION TOO SHORT: at Brayton, one train arrives at 09:43 and the
             next leaves at 09:55. That needs 17 min: 2 to get off, 8 to walk, 3 to
             board, 4 extra.
             OFFER: meet by 09:02, arrive 11:00 (30 min late).
             Take 1K40 (front portion) or 1K40 (rear portion) from Avonford at 09:14
             to Brayton at 09:43.
             Take 2E16 from Brayton at 10:25 to Elmsea at 11:00.

      10:40  B103 Cy Okafor: 07700 900103
             Booked Avonford to Dunmere: 1D22, 11:00 to 12:10.
             NO TRAIN: nothing runs from Avonford to Dunmere at about the booked
             times. 1D22 leaves at 11:00, but doesn't go on to Dunmere.
             OFFER: meet by 11:26, arrive 12:40 (30 min late).
             Take 1D24 from Avonford at 11:30 to Dunmere at 12:40.
             ROUTE NOT CHECKED at Dunmere.
             EARLIER OFFER: meet by 09:08, arrive 10:20 (110 min early).
             Take 1K40 (front portion) from Avonford at 09:14 to Dunmere at 10:20.
             ROUTE NOT CHECKED at Dunmere.

    3 bookings: 1 to meet, 2 to call.

    """
  expect run_on(booked, trains, walks, "--offers") == CommandResult { exit_code: 1, stdout }
}

test "a fourth train is only offered if four were booked, and some calls get no offer"
    with scenarios {
  booked = """
    B1,Ann Lee,07700 900101,2027-01-07,no,0,08:50,Avonford,09:10,Elmsea,11:00,1E10
    B2,Bo Sandhu,07700 900102,2027-01-07,no,0,08:51,Avonford,09:10,Brayton,09:30,2A01
    B2,,,,,,,Brayton,09:40,Carrick,10:00,2B01
    B2,,,,,,,Carrick,10:10,Dunmere,10:30,2C01
    B2,,,,,,,Dunmere,10:40,Elmsea,11:00,2D01
    B3,Cy Okafor,07700 900103,2027-01-07,no,0,08:52,Avonford,09:10,Dunmere,10:30,1D10
    B4,Di Novak,07700 900104,2027-01-07,no,0,08:53,Avonford,09:10,Brayton,09:30,2A01
    B4,,,,,,,Brayton,09:40,Avonford,10:00,2R01
    B5,Ed Price,07700 900105,2027-01-08,no,0,08:50,Avonford,09:10,Brayton,09:30,2A01
    """
  trains = """
    2A01,,Avonford,,09:10,1,
    2A01,,Brayton,09:30,,1,
    2B01,,Brayton,,09:40,1,
    2B01,,Carrick,10:00,,1,
    2C01,,Carrick,,10:10,1,
    2C01,,Dunmere,10:30,,1,
    2D03,,Dunmere,,11:10,1,
    2D03,,Elmsea,11:30,,1,
    2R03,,Brayton,,10:40,1,
    2R03,,Avonford,11:00,,1,
    """
  walks = """
    Elmsea,entrance,1,1,level,
    """
  stdout = """
    MEETING SHEET for 2027-01-07

    Nobody to meet.

    CALL LIST for 2027-01-07

      08:50  B1 Ann Lee: 07700 900101
             Booked Avonford to Elmsea: 1E10, 09:10 to 11:00.
             NO TRAIN: nothing runs from Avonford to Elmsea at about the booked
             times. 2A01 leaves at 09:10, but doesn't go on to Elmsea.
             NO OFFER: no suitable journey was found.

      08:51  B2 Bo Sandhu: 07700 900102
             Booked Avonford to Brayton: 2A01, 09:10 to 09:30.
             Booked Brayton to Carrick: 2B01, 09:40 to 10:00.
             Booked Carrick to Dunmere: 2C01, 10:10 to 10:30.
             Booked Dunmere to Elmsea: 2D01, 10:40 to 11:00.
             NO TRAIN: nothing runs from Dunmere to Elmsea at about the booked
             times.
             OFFER: meet by 09:07, arrive 11:30 (30 min late).
             Take 2A01 from Avonford at 09:10 to Brayton at 09:30.
             Take 2B01 from Brayton at 09:40 to Carrick at 10:00.
             Take 2C01 from Carrick at 10:10 to Dunmere at 10:30.
             Take 2D03 from Dunmere at 11:10 to Elmsea at 11:30.
             ROUTE NOT CHECKED at Avonford.

      08:52  B3 Cy Okafor: 07700 900103
             Booked Avonford to Dunmere: 1D10, 09:10 to 10:30.
             NO TRAIN: nothing runs from Avonford to Dunmere at about the booked
             times. 2A01 leaves at 09:10, but doesn't go on to Dunmere.
             OFFER: meet by 09:07, arrive 10:30 (as booked).
             Take 2A01 from Avonford at 09:10 to Brayton at 09:30.
             Take 2B01 from Brayton at 09:40 to Carrick at 10:00.
             Take 2C01 from Carrick at 10:10 to Dunmere at 10:30.
             ROUTE NOT CHECKED at Avonford.
             ROUTE NOT CHECKED at Dunmere.

      08:53  B4 Di Novak: 07700 900104
             Booked Avonford to Brayton: 2A01, 09:10 to 09:30.
             Booked Brayton to Avonford: 2R01, 09:40 to 10:00.
             NO TRAIN: nothing runs from Brayton to Avonford at about the booked
             times. 2B01 leaves at 09:40, but doesn't go on to Avonford.
             NO OFFER: no suitable journey was found.

      --:--  B5 Ed Price: 07700 900105
             Booked Avonford to Brayton: 2A01, 09:10 to 09:30.
             NOT CHECKED: it's booked for 2027-01-08, and this timetable is for
             2027-01-07.

    5 bookings: 0 to meet, 5 to call.

    """
  expect run_on(booked, trains, walks, "--offers") == CommandResult { exit_code: 1, stdout }
}

test "each passenger's offer suits their own needs" with scenarios {
  booked = """
    B1,Ann Lee,07700 900101,2027-01-07,yes,0,08:50,Avonford,09:10,Carrick,10:05,1A10
    B2,Bo Sandhu,07700 900102,2027-01-07,no,0,08:50,Avonford,09:10,Carrick,10:05,1A10
    B3,Cy Okafor,07700 900103,2027-01-07,no,12,08:50,Avonford,09:10,Carrick,10:05,1A10
    """
  trains = """
    1A10,,Avonford,,09:10,1,cancelled
    1A10,,Carrick,10:05,,2,cancelled
    1A08,,Avonford,,08:55,3,
    1A08,,Carrick,10:00,,2,
    1A12,,Avonford,,09:40,1,
    1A12,,Carrick,10:35,,2,
    """
  walks = """
    Avonford,entrance,1,1,level,
    Avonford,1,3,1,stairs,
    Avonford,1,3,2,lift,closed
    Carrick,entrance,2,2,ramp,
    """
  stdout = """
    MEETING SHEET for 2027-01-07

    Nobody to meet.

    CALL LIST for 2027-01-07

      08:50  B1 Ann Lee (step-free): 07700 900101
             Booked Avonford to Carrick: 1A10, 09:10 to 10:05.
             CANCELLED: 1A10 (09:10 to 10:05) no longer runs from Avonford to
             Carrick.
             OFFER: meet by 09:36, arrive 10:35 (30 min late).
             Take 1A12 from Avonford at 09:40 to Carrick at 10:35.

      08:50  B2 Bo Sandhu: 07700 900102
             Booked Avonford to Carrick: 1A10, 09:10 to 10:05.
             CANCELLED: 1A10 (09:10 to 10:05) no longer runs from Avonford to
             Carrick.
             OFFER: meet by 08:50, arrive 10:00 (5 min early).
             Take 1A08 from Avonford at 08:55 to Carrick at 10:00.

      08:50  B3 Cy Okafor (12 min extra): 07700 900103
             Booked Avonford to Carrick: 1A10, 09:10 to 10:05.
             CANCELLED: 1A10 (09:10 to 10:05) no longer runs from Avonford to
             Carrick.
             OFFER: meet by 09:24, arrive 10:35 (30 min late).
             Take 1A12 from Avonford at 09:40 to Carrick at 10:35.
             EARLIER OFFER: meet by 08:38, arrive 10:00 (5 min early).
             Take 1A08 from Avonford at 08:55 to Carrick at 10:00.

    3 bookings: 0 to meet, 3 to call.

    """
  expect run_on(booked, trains, walks, "--offers") == CommandResult { exit_code: 1, stdout }
}

test "an earlier offer can be the booked train, or the only offer, but not too much earlier"
    with scenarios {
  booked = """
    B1,Ann Lee,07700 900101,2027-01-07,yes,5,09:00,Avonford,09:10,Carrick,10:05,1A10
    B2,Bo Sandhu,07700 900102,2027-01-07,no,0,11:33,Avonford,11:50,Carrick,12:45,1A20
    B3,Cy Okafor,07700 900103,2027-01-07,no,0,11:34,Avonford,11:50,Carrick,12:45,1A20
    """
  trains = """
    1A10,,Avonford,,09:10,3,
    1A10,,Carrick,10:05,,2,
    1A12,,Avonford,,09:40,3,
    1A12,,Carrick,10:35,,2,
    """
  walks = """
    Avonford,entrance,3,4,lift,
    Carrick,entrance,2,2,ramp,
    """
  stdout = """
    MEETING SHEET for 2027-01-07

    Nobody to meet.

    CALL LIST for 2027-01-07

      09:00  B1 Ann Lee (step-free, 5 min extra): 07700 900101
             Booked Avonford to Carrick: 1A10, 09:10 to 10:05.
             MEETING TOO LATE: at Avonford, the meeting is at 09:00 and the train
             leaves at 09:10. That needs 12 min: 4 to walk, 3 to board, 5 extra.
             OFFER: meet by 09:28, arrive 10:35 (30 min late).
             Take 1A12 from Avonford at 09:40 to Carrick at 10:35.
             EARLIER OFFER: meet by 08:58, arrive 10:05 (as booked).
             Take 1A10 from Avonford at 09:10 to Carrick at 10:05.

      11:33  B2 Bo Sandhu: 07700 900102
             Booked Avonford to Carrick: 1A20, 11:50 to 12:45.
             NO TRAIN: nothing runs from Avonford to Carrick at about the booked
             times.
             EARLIER OFFER: meet by 09:33, arrive 10:35 (130 min early).
             Take 1A12 from Avonford at 09:40 to Carrick at 10:35.

      11:34  B3 Cy Okafor: 07700 900103
             Booked Avonford to Carrick: 1A20, 11:50 to 12:45.
             NO TRAIN: nothing runs from Avonford to Carrick at about the booked
             times.
             NO OFFER: no suitable journey was found.

    3 bookings: 0 to meet, 3 to call.

    """
  expect run_on(booked, trains, walks, "--offers") == CommandResult { exit_code: 1, stdout }
}

test "a change counts as 15 minutes, and the latest meeting settles a tie" with scenarios {
  booked = """
    B1,Ann Lee,07700 900101,2027-01-07,no,0,08:50,Avonford,09:10,Carrick,10:05,1A10
    B2,Bo Sandhu,07700 900102,2027-01-07,no,0,08:50,Avonford,09:10,Dunmere,10:05,1D10
    """
  trains = """
    2B01,,Avonford,,09:00,1,
    2B01,,Brayton,09:20,,1,
    2B03,,Avonford,,09:20,1,
    2B03,,Brayton,09:40,,1,
    2B05,,Avonford,,09:21,1,
    2B05,,Brayton,09:41,,1,
    2C01,,Brayton,,09:45,1,
    2C01,,Carrick,10:14,10:14,1,
    2C01,,Dunmere,10:24,,1,
    1A12,,Avonford,,09:40,1,
    1A12,,Carrick,10:29,10:30,1,
    1A12,,Dunmere,10:40,,1,
    """
  walks = """
    Avonford,entrance,1,1,level,
    Carrick,entrance,1,1,level,
    Dunmere,entrance,1,1,level,
    """
  stdout = """
    MEETING SHEET for 2027-01-07

    Nobody to meet.

    CALL LIST for 2027-01-07

      08:50  B1 Ann Lee: 07700 900101
             Booked Avonford to Carrick: 1A10, 09:10 to 10:05.
             NO TRAIN: nothing runs from Avonford to Carrick at about the booked
             times.
             OFFER: meet by 09:36, arrive 10:29 (24 min late).
             Take 1A12 from Avonford at 09:40 to Carrick at 10:29.

      08:50  B2 Bo Sandhu: 07700 900102
             Booked Avonford to Dunmere: 1D10, 09:10 to 10:05.
             NO TRAIN: nothing runs from Avonford to Dunmere at about the booked
             times.
             OFFER: meet by 09:16, arrive 10:24 (19 min late).
             Take 2B03 from Avonford at 09:20 to Brayton at 09:40.
             Take 2C01 from Brayton at 09:45 to Dunmere at 10:24.

    2 bookings: 0 to meet, 2 to call.

    """
  expect run_on(booked, trains, walks, "--offers") == CommandResult { exit_code: 1, stdout }
}

test "an offer can ride past a platform with no step-free way out, and come back" with scenarios {
  booked = """
    B1,Ann Lee,07700 900101,2027-01-07,yes,2,08:50,Avonford,09:10,Carrick,10:05,1A10
    """
  trains = """
    1A10,front,Avonford,,09:10,1,
    1A10,front,Carrick,10:05,10:06,2,
    1A10,front,Dunmere,10:15,,1,
    1A10,rear,Avonford,,09:10,1,
    1A10,rear,Carrick,10:05,10:06,2,
    1A10,rear,Dunmere,10:15,10:20,1,
    1A10,rear,Elmsea,10:40,,1,
    2R01,,Dunmere,,10:25,2,
    2R01,,Carrick,10:34,,1,
    2R03,,Dunmere,,10:26,2,
    2R03,,Carrick,10:36,,1,
    """
  walks = """
    Avonford,entrance,1,1,level,
    Carrick,entrance,1,1,level,
    Carrick,1,2,1,stairs,
    Carrick,1,2,3,lift,closed
    Dunmere,1,2,4,ramp,
    """
  stdout = """
    MEETING SHEET for 2027-01-07

    Nobody to meet.

    CALL LIST for 2027-01-07

      08:50  B1 Ann Lee (step-free, 2 min extra): 07700 900101
             Booked Avonford to Carrick: 1A10, 09:10 to 10:05.
             NOT STEP-FREE: every open route at Carrick from platform 2 to entrance
             uses stairs or an escalator.
             OFFER: meet by 09:04, arrive 10:36 (31 min late).
             Take 1A10 (front portion) or 1A10 (rear portion) from Avonford at 09:10
             to Dunmere at 10:15.
             Take 2R03 from Dunmere at 10:26 to Carrick at 10:36.

    1 booking: 0 to meet, 1 to call.

    """
  expect run_on(booked, trains, walks, "--offers") == CommandResult { exit_code: 1, stdout }
}

test "a train isn't offered if booking it would get the passenger called" with scenarios {
  booked = """
    B1,Ann Lee,07700 900101,2027-01-07,no,0,22:40,AVONFORD,23:00,carrick,23:50,1A90
    """
  trains = """
    1A91,,Avonford,,23:15,1,
    1A91,,Carrick,24:05,,2,cancelled
    1A92,front,Avonford,,23:20,1,
    1A92,front,Brayton,23:45,,1,
    1A92,rear,Brayton,,23:47,1,
    1A92,rear,Carrick,24:10,,2,
    1A93,,Avonford,,23:25,,
    1A93,,Carrick,24:15,,2,
    1A94,,Avonford,,23:30,1,
    1A94,,Dunmere,23:50,,1,
    1A94,,Elmsea,,24:00,1,
    1A94,,Carrick,24:20,,2,
    1A95,,Avonford,,23:35,1,
    1A95,,Carrick,24:25,,2,
    1A96,,Avonford,,23:35,3,
    1A96,,Carrick,24:25,,2,
    1A97,,Avonford,,24:05,1,
    1A97,,Carrick,24:55,,2,
    """
  walks = """
    Avonford,entrance,1,1,level,
    Avonford,entrance,3,2,level,
    Carrick,entrance,2,2,ramp,
    """
  stdout = """
    MEETING SHEET for 2027-01-07

    Nobody to meet.

    CALL LIST for 2027-01-07

      22:40  B1 Ann Lee: 07700 900101
             Booked AVONFORD to carrick: 1A90, 23:00 to 23:50.
             NO TRAIN: nothing runs from AVONFORD to carrick at about the booked
             times.
             OFFER: meet by 24:01, arrive 24:55 (65 min late).
             Take 1A97 from Avonford at 24:05 to Carrick at 24:55.

    1 booking: 0 to meet, 1 to call.

    """
  expect run_on(booked, trains, walks, "--offers") == CommandResult { exit_code: 1, stdout }
}

test "offers follow the options" with scenarios {
  booked = """
    B1,Ann Lee,07700 900101,2027-01-07,no,0,08:50,Avonford,09:10,Carrick,10:05,1A10
    B2,Bo Sandhu,07700 900102,2027-01-07,no,0,08:51,Avonford,09:10,Carrick,10:04,1A10
    B3,Cy Okafor,07700 900103,2027-01-07,no,0,00:02,Avonford,00:10,Dunmere,00:40,1D01
    """
  trains = """
    1A12,,Avonford,,09:20,1,
    1A12,,Carrick,10:10,,2,
    1A06,,Avonford,,08:30,1,
    1A06,,Carrick,09:30,,2,
    2B01,,Avonford,,08:45,1,
    2B01,,Brayton,09:05,,1,
    2C01,,Brayton,,09:10,1,
    2C01,,Carrick,09:25,,2,
    1D01,,Avonford,,00:05,1,
    1D01,,Dunmere,00:35,,1,
    """
  walks = """
    Avonford,entrance,1,2,level,
    Carrick,entrance,2,2,ramp,
    """
  stdout = """
    MEETING SHEET for 2027-01-07

    Nobody to meet.

    CALL LIST for 2027-01-07

      00:02  B3 Cy Okafor: 07700 900103
             Booked Avonford to Dunmere: 1D01, 00:10 to 00:40.
             MEETING TOO LATE: at Avonford, the meeting is at 00:02 and the train
             leaves at 00:05. That needs 6 min: 2 to walk, 4 to board.
             NO OFFER: no suitable journey was found.

      08:50  B1 Ann Lee: 07700 900101
             Booked Avonford to Carrick: 1A10, 09:10 to 10:05.
             NO TRAIN: nothing runs from Avonford to Carrick at about the booked
             times.
             OFFER: meet by 09:14, arrive 10:10 (5 min late).
             Take 1A12 from Avonford at 09:20 to Carrick at 10:10.

      08:51  B2 Bo Sandhu: 07700 900102
             Booked Avonford to Carrick: 1A10, 09:10 to 10:04.
             NO TRAIN: nothing runs from Avonford to Carrick at about the booked
             times.
             OFFER: meet by 09:14, arrive 10:10 (6 min late).
             Take 1A12 from Avonford at 09:20 to Carrick at 10:10.
             EARLIER OFFER: meet by 08:24, arrive 09:30 (34 min early).
             Take 1A06 from Avonford at 08:30 to Carrick at 09:30.

    3 bookings: 0 to meet, 3 to call.

    """
  expect run_on(booked, trains, walks, "--offers --tolerance 5 --boarding 4 --alighting 1")
    == CommandResult { exit_code: 1, stdout }
}

test "an unreadable booking gets no offer, and no NO OFFER" with scenarios {
  booking = ann.replace("yes", "maybe")
  expect run_on(booking, to_carrick, "", "--offers") == run_on(booking, to_carrick, "")
}

test "offers only replace the leads, and don't depend on the order of the trains" (seed: u64)
    with scenarios {
  railway = Railway(seed)
  plain = run_on_railway(railway, railway.booking())
  offered = run_on_railway(railway, railway.booking(), "--offers")
  expect offered.exit_code == plain.exit_code
  expect sentences(offered.stdout).filter(sentence => not is_about_offers(sentence))
    == sentences(plain.stdout).filter(sentence => not sentence.contains(" direct train"))

  reversed = Railway { ..railway, portions: railway.portions.reversed() }
  expect run_on_railway(reversed, railway.booking(), "--offers") == offered
}
