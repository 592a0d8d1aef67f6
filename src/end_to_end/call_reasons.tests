// What a call says is wrong, and what it says has happened to the booked train.
import server/scenarios { CommandResult }
import ../examples { walks_to_elmsea }
import ./command { run_on }

test "a call that names other trains says what happened to the booked one too" with scenarios {
  booked = """
    B301,Ann Lee,07700 900301,2027-01-07,yes,0,08:45,Avonford,09:10,Carrick,10:05,1A10
    B302,Bo Sandhu,07700 900302,2027-01-07,no,0,10:45,Avonford,11:10,Carrick,12:05,1A20
    B303,Cy Okafor,07700 900303,2027-01-07,no,0,12:45,Avonford,13:10,Carrick,14:05,1A30
    """
  trains = """
    1A10,,Avonford,,09:10,1,
    1A10,,Brayton,09:40,,1,
    2B20,,Avonford,,09:18,1,cancelled
    2B20,,Carrick,10:13,,2,cancelled
    1A20,,Brayton,,11:40,1,
    1A20,,Carrick,12:05,,2,
    2B22,,Avonford,,11:00,1,
    2B22,,Carrick,11:55,,2,
    2B24,,Avonford,,11:20,1,
    2B24,,Carrick,12:15,,2,
    1A30,,Avonford,,13:10,1,
    1A30,,Carrick,14:05,,2,cancelled
    """
  stdout = """
    MEETING SHEET for 2027-01-07

    Nobody to meet.

    CALL LIST for 2027-01-07

      08:45  B301 Ann Lee (step-free): 07700 900301
             Booked Avonford to Carrick: 1A10, 09:10 to 10:05.
             CANCELLED: 2B20 (09:18 to 10:13) no longer runs from Avonford to
             Carrick. 1A10 leaves at 09:10, but doesn't go on to Carrick. The
             nearest direct train is 2B22 (11:00 to 11:55), whose access hasn't been
             checked.

      10:45  B302 Bo Sandhu: 07700 900302
             Booked Avonford to Carrick: 1A20, 11:10 to 12:05.
             WHICH TRAIN? 2B22 (11:00 to 11:55) and 2B24 (11:20 to 12:15) fit
             equally well from Avonford to Carrick. 1A20 arrives at 12:05, but
             doesn't come from Avonford.

      12:45  B303 Cy Okafor: 07700 900303
             Booked Avonford to Carrick: 1A30, 13:10 to 14:05.
             CANCELLED: 1A30 (13:10 to 14:05) no longer runs from Avonford to
             Carrick. The nearest direct train is 2B24 (11:20 to 12:15), whose
             access hasn't been checked.

    3 bookings: 0 to meet, 3 to call.

    """
  expect run_on(booked, trains, walks_to_elmsea) == CommandResult { exit_code: 1, stdout }
}

test "a call gives the booked number's new times, if it keeps one of the old ones" with scenarios {
  booked = """
    B301,Ann Lee,07700 900301,2027-01-07,yes,0,08:45,Avonford,09:10,Carrick,10:05,1A10
    B302,Bo Sandhu,07700 900302,2027-01-07,no,0,12:45,Avonford,13:10,Carrick,14:05,1A30
    B303,Cy Okafor,07700 900303,2027-01-07,no,0,16:45,Avonford,17:10,Carrick,18:05,1A50
    """
  trains = """
    1A10,,Avonford,,09:10,1,
    1A10,,Carrick,10:17,,2,
    2B20,,Avonford,,09:18,1,cancelled
    2B20,,Carrick,10:13,,2,cancelled
    2D30,,Avonford,,13:10,2,
    2D30,,Dunmere,13:50,,1,
    1A30,,Avonford,,13:20,1,
    1A30,,Carrick,14:16,,2,
    1A50,,Avonford,,17:21,1,
    1A50,,Carrick,18:16,,2,
    """
  stdout = """
    MEETING SHEET for 2027-01-07

    Nobody to meet.

    CALL LIST for 2027-01-07

      08:45  B301 Ann Lee (step-free): 07700 900301
             Booked Avonford to Carrick: 1A10, 09:10 to 10:05.
             CANCELLED: 2B20 (09:18 to 10:13) no longer runs from Avonford to
             Carrick. 1A10 now leaves at 09:10 and arrives at 10:17.
             OFFER: meet by 09:06, arrive 10:17 (12 min late).
             Take 1A10 from Avonford at 09:10 to Carrick at 10:17.

      12:45  B302 Bo Sandhu: 07700 900302
             Booked Avonford to Carrick: 1A30, 13:10 to 14:05.
             NO TRAIN: nothing runs from Avonford to Carrick at about the booked
             times. 1A30 now leaves at 13:20 and arrives at 14:16.
             OFFER: meet by 13:16, arrive 14:16 (11 min late).
             Take 1A30 from Avonford at 13:20 to Carrick at 14:16.

      16:45  B303 Cy Okafor: 07700 900303
             Booked Avonford to Carrick: 1A50, 17:10 to 18:05.
             NO TRAIN: nothing runs from Avonford to Carrick at about the booked
             times.
             OFFER: meet by 17:17, arrive 18:16 (11 min late).
             Take 1A50 from Avonford at 17:21 to Carrick at 18:16.

    3 bookings: 0 to meet, 3 to call.

    """
  expect run_on(booked, trains, walks_to_elmsea, "--offers")
    == CommandResult { exit_code: 1, stdout }
}

test "if the booked train is cancelled, and so is a nearer one, just the nearer is named"
    with scenarios {
  booked = """
    B401,Ann Lee,07700 900401,2027-01-07,yes,0,08:45,Avonford,09:10,Carrick,10:05,1A10
    """
  trains = """
    1A10,,Avonford,,09:15,1,cancelled
    1A10,,Carrick,10:10,,2,cancelled
    2B20,,Avonford,,09:12,1,cancelled
    2B20,,Carrick,10:07,,2,cancelled
    """
  walks = """
    Avonford,entrance,1,1,level,
    Carrick,entrance,2,2,ramp,
    """
  stdout = """
    MEETING SHEET for 2027-01-07

    Nobody to meet.

    CALL LIST for 2027-01-07

      08:45  B401 Ann Lee (step-free): 07700 900401
             Booked Avonford to Carrick: 1A10, 09:10 to 10:05.
             CANCELLED: 2B20 (09:12 to 10:07) no longer runs from Avonford to
             Carrick. There's no direct train.

    1 booking: 0 to meet, 1 to call.

    """
  expect run_on(booked, trains, walks) == CommandResult { exit_code: 1, stdout }
}

test "a shortened train's number casts doubt on its neighbor" with scenarios {
  booked = """
    B401,Ann Lee,07700 900401,2027-01-07,yes,0,08:45,Avonford,09:10,Carrick,10:05,1A10
    """
  trains = """
    1A10,,Avonford,,09:10,1,
    1A10,,Brayton,09:40,,1,
    2B20,,Avonford,,09:15,1,
    2B20,,Carrick,10:10,,2,
    """
  walks = """
    Avonford,entrance,1,1,level,
    Carrick,entrance,2,2,ramp,
    """
  stdout = """
    MEETING SHEET for 2027-01-07

    Nobody to meet.

    CALL LIST for 2027-01-07

      08:45  B401 Ann Lee (step-free): 07700 900401
             Booked Avonford to Carrick: 1A10, 09:10 to 10:05.
             WHICH TRAIN? 2B20 (09:15 to 10:10) runs from Avonford to Carrick, but
             may be another train, since 1A10 is still listed nearer to the booked
             time at one of those stations.

    1 booking: 0 to meet, 1 to call.

    """
  expect run_on(booked, trains, walks) == CommandResult { exit_code: 1, stdout }
}

test "an unknown destination is only blamed if there's nothing to say of the booked number"
    with scenarios {
  booked = """
    B401,Ann Lee,07700 900401,2027-01-07,yes,0,08:45,Avonford,09:10,Carrick,10:05,1A10
    B402,Bo Sandhu,07700 900402,2027-01-07,no,0,08:50,Avonfrod,09:10,Carrick,10:05,1A10
    B403,Cy Okafor,07700 900403,2027-01-07,no,0,08:55,Avonford,09:10,Carick,10:05,1A10
    B404,Di Novak,07700 900404,2027-01-07,no,0,12:45,Avonford,13:10,Carick,14:05,1A30
    """
  trains = """
    1A10,front,Avonford,,09:10,1,
    1A10,front,Brayton,09:40,,1,
    1A10,rear,Brayton,,09:45,1,
    1A10,rear,Carrick,10:05,,2,
    """
  walks = """
    Avonford,entrance,1,1,level,
    Carrick,entrance,2,2,ramp,
    """
  stdout = """
    MEETING SHEET for 2027-01-07

    Nobody to meet.

    CALL LIST for 2027-01-07

      08:45  B401 Ann Lee (step-free): 07700 900401
             Booked Avonford to Carrick: 1A10, 09:10 to 10:05.
             NO TRAIN: nothing runs from Avonford to Carrick at about the booked
             times. 1A10 picks up in its front portion, but sets down from its rear
             portion. There's no direct train.

      08:50  B402 Bo Sandhu: 07700 900402
             Booked Avonfrod to Carrick: 1A10, 09:10 to 10:05.
             NO TRAIN: nothing runs from Avonfrod to Carrick at about the booked
             times. The timetable has no station called Avonfrod. There's no direct
             train.

      08:55  B403 Cy Okafor: 07700 900403
             Booked Avonford to Carick: 1A10, 09:10 to 10:05.
             NO TRAIN: nothing runs from Avonford to Carick at about the booked
             times. 1A10 leaves at 09:10, but doesn't go on to Carick. There's no
             direct train.

      12:45  B404 Di Novak: 07700 900404
             Booked Avonford to Carick: 1A30, 13:10 to 14:05.
             NO TRAIN: nothing runs from Avonford to Carick at about the booked
             times. The timetable has no station called Carick. There's no direct
             train.

    4 bookings: 0 to meet, 4 to call.

    """
  expect run_on(booked, trains, walks) == CommandResult { exit_code: 1, stdout }
}

test "unreadable bookings are called first, with every name and phone number" with scenarios {
  booked = """
    B402,Bo Sandhu,07700 900402,2027-01-07,no,0,09:07,Avonford,09:10,Carrick,10:05,1A10
    B403,,,2027-01-07,maybe,0,10:45,Avonford,11:10,Carrick,12:05,1A20
    B401,Ann Lee,07700 900401,2027-01-07,yes,0,08:45,Avonford,09:10,Carrick,10:05,1A10
    B401,Cy Okafor,07700 900403,,,,,Carrick,10:20,Elmsea,10:45,2E18
    """
  trains = """
    1A10,,Avonford,,09:10,1,
    1A10,,Carrick,10:05,,2,
    """
  walks = """
    Avonford,entrance,1,1,level,
    Carrick,entrance,2,2,ramp,
    """
  stdout = """
    MEETING SHEET for 2027-01-07

    Nobody to meet.

    CALL LIST for 2027-01-07

      --:--  B403 (no name): NO PHONE NUMBER
             NOT CHECKED: the bookings have a mistake on line 3: step_free is
             "maybe", but should be yes or no.

      --:--  B401 Ann Lee / Cy Okafor: 07700 900401 / 07700 900403
             NOT CHECKED: the bookings have a mistake on line 5: passenger differs
             from line 4, which has the same reference.

      09:07  B402 Bo Sandhu: 07700 900402
             Booked Avonford to Carrick: 1A10, 09:10 to 10:05.
             MEETING TOO LATE: at Avonford, the meeting is at 09:07 and the train
             leaves at 09:10. That needs 4 min: 1 to walk, 3 to board.

    3 bookings: 0 to meet, 3 to call.

    """
  expect run_on(booked, trains, walks) == CommandResult { exit_code: 1, stdout }
}
