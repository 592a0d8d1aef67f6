import ./examples { bookings_of, change_at_b, day_of, direct, three_stations, two_trains }

fn list_for(lines: Str, trains: Str = two_trains, walks: Str = three_stations) -> Text {
  day = day_of(trains, walks)
  all = bookings_of(lines)
  render(day, all, plan.make(day, all).calls, none)
}

test "gives who to call, what they booked and each problem" {
  lines = change_at_b("yes", 5, "08:50")
    + "B2,Bo,,2027-01-07,perhaps,0,08:40,A,09:00,B,09:30,\n"
    + "B3,Cy,0456,2027-01-08,no,0,08:40,A,09:00,B,09:30,1A10\n"
  expect list_for(lines, walks: three_stations.replace("level,", "level,closed")) == """
    CALL LIST for 2027-01-07

      --:--  B2 Bo: NO PHONE NUMBER
             NOT CHECKED: the bookings have a mistake on line 4: step_free is
             "perhaps", but should be yes or no.

      08:50  B1 Ann (step-free, 5 min extra): 0123
             Booked A to B: 09:00 to 09:30.
             Booked B to C: 09:45 to 10:00.
             MEETING TOO LATE: at A, the meeting is at 08:50 and the train leaves at
             09:00. That needs 12 min: 4 to walk, 3 to board, 5 extra.
             CONNECTION TOO SHORT: at B, one train arrives at 09:30 and the next
             leaves at 09:45. That needs 16 min: 2 to get off, 6 to walk, 3 to
             board, 5 extra.
             NOT STEP-FREE: every open route at C from platform 3 to entrance uses
             stairs or an escalator.

      --:--  B3 Cy: 0456
             Booked A to B: 1A10, 09:00 to 09:30.
             NOT CHECKED: it's booked for 2027-01-08, and this timetable is for
             2027-01-07.

    """
}

// The problems of a booking on 1A10, from A at 09:00 to C at 10:00, on one line.
fn reasons(trains: Str) -> Text {
  list = list_for("B1,Ann,0123,2027-01-07,no,0,08:40,A,09:00,C,10:00,1A10", trains)
  list.lines()[4..].map(line => line.trim()).join(" ")
}

test "words the other problems" {
  expect reasons(direct("7", "09:00", "10:00", "cancelled"))
    == "CANCELLED: 7 (09:00 to 10:00) no longer runs from A to C. There's no direct train."
  expect reasons(direct("7", "08:58", "09:58") + direct("8", "09:02", "10:02"))
    == "WHICH TRAIN? 7 (08:58 to 09:58) and 8 (09:02 to 10:02) fit equally well from A to C."
  expect reasons(direct("1A10", "09:00", "11:00") + direct("8", "09:02", "10:02"))
    == "WHICH TRAIN? 8 (09:02 to 10:02) runs from A to C, but may be another train, since "
      + "1A10 is still listed nearer to the booked time at one of those stations."
  expect reasons(direct("7", "09:00", "10:00"))
    == "NO ROUTE: no open route is listed at C from platform 2 to entrance."
  expect reasons("7,,A,,09:00,,\n7,,C,10:00,,3,")
    == "NO PLATFORM: the timetable gives none at A for the train at 09:00."
}

// What's said after it's said that no train was found.
fn explanation(trains: Str) -> Text {
  reasons(trains).strip_prefix("NO TRAIN: nothing runs from A to C at about the booked times. ")
    else panic("there should be no train")
}

test "says what has happened to a train that can't be found" {
  expect explanation("7,,A,,09:00,1,\n7,,B,09:30,,1,")
    == "7 leaves at 09:00, but doesn't go on to C. There's no direct train."
  expect explanation("7,,A,,09:00,1,\n7,,B,09:30,,1,\n1A10,,A,,09:02,1,\n1A10,,B,09:32,,1,")
    == "1A10 leaves at 09:02, but doesn't go on to C. There's no direct train."
  expect explanation("7,,B,,09:30,1,\n7,,C,10:00,,1,\n8,,A,,12:00,1,")
    == "7 arrives at 10:00, but doesn't come from A. There's no direct train."
  expect explanation(
    "7,front,A,,09:00,1,\n7,front,B,09:30,,1,\n7,rear,B,,09:35,1,\n7,rear,C,10:00,,1,"
  )
    == "7 picks up in its front portion, but sets down from its rear portion. There's no direct train."
  expect explanation("") == "The timetable has no station called A. There's no direct train."
  expect explanation("7,,A,,12:00,1,")
    == "The timetable has no station called C. There's no direct train."
}

test "doesn't blame a division that isn't what happened to the booked train" {
  rear = "5,rear,B,,09:45,1,\n5,rear,C,10:09,,1,\n"
  expect explanation(rear + "5,front,A,,09:00,1,\n5,front,C,10:20,,1,")
    == "The nearest direct train is 5 (front portion) (09:00 to 10:20), whose access hasn't been checked."
  expect explanation(rear + "5,front,A,,09:09,1,\n1A10,,A,,09:00,1,\n1A10,,B,09:30,,1,")
    == "1A10 leaves at 09:00, but doesn't go on to C. There's no direct train."
}

test "names the nearest train that runs, and doesn't call a slower train shortened" {
  trains = direct("6", "07:00", "08:00")
    + direct("7", "09:00", "10:40")
    + direct("8", "09:15", "10:15", "cancelled")
  expect explanation(trains)
    == "The nearest direct train is 7 (09:00 to 10:40), whose access hasn't been checked."
}

expect breakdown(TimeNeeded { alighting: 0, walking: 0, boarding: 0, extra: 0 })
  == "The train will have left."

expect breakdown(TimeNeeded { alighting: 2, walking: none, boarding: 3, extra: 0 })
  == "That needs 5 min, besides any walk: 2 to get off, 3 to board."

expect list_for("") == "CALL LIST for 2027-01-07\n\nNobody to call.\n"

test "the reasons don't depend on the order of the trains" {
  (one, other) = each(
    (direct("7", "08:30", "09:30"), direct("8", "09:30", "10:30")),
    (direct("7", "08:58", "09:58"), direct("8", "09:02", "10:02")),
    (direct("7", "09:00", "10:00", "cancelled"), direct("8", "09:00", "10:00", "cancelled")),
    ("7,,A,,09:00,1,\n7,,B,09:30,,1,\n", "8,,A,,09:00,2,\n8,,B,09:30,,2,\n"),
    ("7,,A,,12:00,1,\n7,,C,13:00,,1,\n8,,C,10:00,,1,\n", "9,,C,10:00,,2,\n"),
    ("7,front,A,,09:00,1,\n7,rear,C,10:00,,1,\n", "7,middle,A,,09:00,1,\n"),
  )
  expect reasons(one + other) == reasons(other + one)
}

// What has become of 1A10, and the sentence about it. Each is too far out for it to be accepted.
const fates: List<(Text, Text)> = [
  ("1A10,,A,,09:01,1,\n1A10,,B,09:30,,1,\n", "1A10 leaves at 09:01, but doesn't go on to C."),
  (
    "1A10,,A,,09:01,1,\n1A10,,C,10:30,,1,cancelled\n",
    "1A10 leaves at 09:01, but doesn't go on to C.",
  ),
  ("1a10,,B,,09:30,1,\n1a10,,C,10:10,,1,\n", "1a10 arrives at 10:10, but doesn't come from A."),
  (
    "1A10,front,A,,09:00,1,\n1A10,rear,C,10:00,,1,\n",
    "1A10 picks up in its front portion, but sets down from its rear portion.",
  ),
  ("1A10,,A,,09:10,1,\n1A10,,C,10:11,,1,\n", "1A10 now leaves at 09:10 and arrives at 10:11."),
  ("1A10,,A,,08:30,1,\n1A10,,C,09:50,,1,\n", "1A10 now leaves at 08:30 and arrives at 09:50."),
  (
    "1A10,a,A,,09:00,1,\n1A10,a,C,10:50,,1,\n1A10,b,A,,09:00,1,\n1A10,b,C,10:40,,1,\n"
      + "1A10,c,A,,09:11,1,\n1A10,c,C,10:11,,1,\n",
    "1A10 now leaves at 09:00 and arrives at 10:40.",
  ),
  ("1A10,,A,,09:11,1,\n1A10,,C,10:11,,1,\n", ""),
  ("1A10,,A,,09:00,1,cancelled\n1A10,,C,10:30,,1,cancelled\n", ""),
  ("", ""),
]

test "whatever the other trains do, the booked number's fate comes second, and no other is blamed" {
  (booked, sentence) = each(fates)
  (neighbors, opening) = each(
    ("", "NO TRAIN: "),
    (direct("7", "09:02", "10:02", "cancelled"), "CANCELLED: 7 "),
    (direct("7", "09:02", "10:02", "cancelled") + direct("8", "09:05", "10:05"), "CANCELLED: 7 "),
    (direct("7", "08:58", "09:58") + direct("8", "09:02", "10:02"), "WHICH TRAIN? 7 "),
  )
  shortened = each("", "0B20,,A,,09:00,1,\n0B20,,B,09:30,,1,\n")
  said = reasons(booked + neighbors + shortened + "9,,A,,15:00,1,\n9,,X,15:30,,1,\n6,,C,16:00,,1,")
  expect said.starts_with(opening)

  expected = if sentence == "" and neighbors == "" and shortened != "" {
    "0B20 leaves at 09:00, but doesn't go on to C."
  } else {
    sentence
  }

  rest = said.cut('.').1 else panic("a reason has a full stop")
  expect rest.cut_text(" The nearest direct").0.trim_suffix(" There's no direct train.").trim()
    == expected
}

test "nothing is added to a reason that names the booked number" {
  part = "1A10,front,A,,09:00,1,\n1A10,front,B,09:30,,1,\n"
  expect reasons(part + "1A10,rear,A,,09:00,1,\n1A10,rear,C,10:00,,2,cancelled")
    == "CANCELLED: 1A10 (rear portion) (09:00 to 10:00) no longer runs from A to C. There's no direct train."
  expect reasons(direct("1A10", "08:58", "09:58") + direct(each("0", "8"), "09:02", "10:02"))
    .ends_with("fit equally well from A to C.")
}

test "the booked number is mentioned if it's the third of the trains that tie" {
  trains =
    direct("0", "08:58", "09:58") + direct("1", "09:02", "10:02") + direct("1A10", "09:00", "10:04")
  expect reasons(trains).ends_with("from A to C. 1A10 now leaves at 09:00 and arrives at 10:04.")
}
