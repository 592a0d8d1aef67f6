# Reviews

The four bugs below have been mended, and so has the first review's point about `TBC`. The owner
decided that the other points stand as built. NOTES.md and README.md say what holds today.

## 2027-01-07, at 32b0fb6

One bug was found.

### Bug: a passenger whose own portion runs through is called, or moved to another portion

Two portions join at Brayton and go on together to Elmsea, where they stand at 2a and 2b. Run with
`--date 2027-01-07`, and with walks that have only their header.

    booking,passenger,phone,date,step_free,extra_minutes,meet,from,departs,to,arrives,train
    B1,Ann,0770,2027-01-07,yes,0,08:45,Avonford,09:10,Brayton,09:40,1A10
    B1,,,,,,,Brayton,09:55,Elmsea,10:30,2E14

    train,portion,station,arrives,departs,platform,status
    1K40,front,Carrick,,09:10,1,
    1K40,front,Brayton,09:40,09:47,1,
    1K40,front,Elmsea,10:25,,2a,
    1K40,rear,Avonford,,09:14,1,
    1K40,rear,Brayton,09:44,09:47,1,
    1K40,rear,Elmsea,10:25,,2b,

**The right answer** is the meeting sheet, with `Board 1K40 (rear portion) to Elmsea` and `Stay on
at Brayton`. Both trips are on 1K40, and the second leaves from the stop at which the first arrives.
The rear makes both, and no portion is nearer to the booked times. So the ticket, README.md's
"Staying on" and the owner's rule in NOTES.md all say that Ann keeps her seat.

**The program** calls her, and exits with 1: `CONNECTION TOO SHORT: at Brayton, one train arrives at
09:44 and the next leaves at 09:47`. That's the call that the ticket was meant to end.

- With 09:52 for both 09:47s, staff are sent to help her off the rear and onto the front, at the
  same platform.
- With `front` renamed `west` and nothing else changed, she gets the right answer.
- With `--offers`, the call offers her the very portion that she's on, from Avonford to Elmsea.
- A train that divides goes the same way. If the front leaves Avonford from 3a and the rear from 3b,
  and only the rear goes on from Brayton to Elmsea, she's called with CONNECTION TOO SHORT. NOTES.md
  has that form as an open question. It doesn't mention the join, where she's already in the right
  portion.

### For the owner to decide

Each of these was run, and could hurt a passenger. The first three aren't among the written rules.

1. **A placeholder is taken for a platform.** If both trains at a change have the platform `TBC`, `-`
   or `?`, a step-free passenger is on the sheet with no warning ("Stay on platform TBC"), even if the
   station has only stairs. Such a change is offered too. A blank platform gets a call. Should these?
2. **A file that's cut short can pass.** A cut between rows drops the later bookings, or the later
   trains of one. A cut just before a last `closed` opens that way.
3. **A train that runs through without stopping gets a call.** If its stop at the booked change is
   cancelled, the call says CANCELLED twice and "There's no direct train", though the passenger
   could keep their seat.
4. **Of two portions with the same times, the first by name is taken.** If the front arrives at 1a,
   with only stairs, and the rear at 1b, on the level, a step-free passenger is called and told
   NO OFFER.
5. **A move between portions is made as late as it can be.** The passenger is called about 3 minutes
   at Elmsea, though they had 15 to make the same move at Brayton.
6. **A closure with the wrong `way` closes nothing.** After `Brayton,1,4,2,lift,` and
   `Brayton,1,4,2,level,closed`, a step-free passenger is sent by the lift, with no warning.
7. **A misspelled station in open walks leaves the real one with none.** If Elmsea's stairs are
   listed under `Elmsey`, a step-free passenger is sent there with just ROUTE NOT CHECKED.

These stand as the owner has already decided: 15 minutes' extra boarding time is accepted for a train
that stands for one; a train 9 minutes earlier is taken for a missing one, with no call; and a later
cancelled row can be read as another lap, which leaves the stop running.

### What was tried

- A separate model, written for this review, on about 20,000 small railways with 500,000 bookings.
  They had portions, laps, ties, cuts, cancelled stops, blank platforms, closures, times from 00:00
  to past 96:00, and varied options. Every meeting's time, place and portions agreed, as did who was
  called, and each offer's meeting, arrival and number of trains. Nothing panicked. The model takes
  tied portions by name, as NOTES.md says, so it shares the bug above, which was found by hand.
- The example's files cut at every byte, and each given twice over. Ditto marks, a byte-order mark,
  CR and CR LF, semicolons, tabs, a zero-width space, and a name that holds a forged entry. Input
  from a pipe, and output to a full disk.
- The three large days in test/ (3 to 15 s). Shuttles and circular lines that run all day with 1,000
  bookings, and a station of 30 platforms with 2,000, with and without offers (13 s at most).

## 2027-01-07, second review, at 9332fd8

Three more bugs were found. The code hasn't changed since the review above. Every run here has
`--date 2027-01-07`, and each file has example/'s header unless it's said otherwise.

### Bug 1: three ditto marks side by side lose bookings, or reopen a closed lift

Use example/'s timetable and walks, with these bookings:

    B1,Ann,0770,2027-01-07,yes,0,08:45,Avonford,09:10,Carrick,10:05,1A10
    B2,",",",yes,0,11:00,Avonford,11:30,Dunmere,12:40,1D24
    B3,Bo,",2027-01-07,no,0,10:40,Avonford,11:00,Brayton,11:30,1D22

**The right answer** is to refuse the file at line 3, as happens with one ditto mark in each row, or
else to call both B2 and B3. SPEC.md says that every booking is on one of the two lists.

**The program** prints `2 bookings: 2 to meet, 0 to call.`, and exits with 0. B3 is on neither list.
B2 is named `,`, is no longer step-free, and is put on B3's train to Brayton.

- All of the rows between two such rows are lost too. Two bookings whose second rows were like
  `B1,",",",,,,Brayton,09:55,Elmsea,10:30,2E14`, with 50 good bookings between them, gave
  `1 booking: 0 to meet, 1 to call.` The lost rows were printed as part of B1's phone number.
- A closure is lost in the same way. Use B1 alone, example/'s timetable, and these walks:

      Carrick,entrance,2,3,lift,
      ",",",3,lift,closed
      ",",",2,stairs,

  Ann is on the sheet with `by lift to entrance`, and the exit code is 0. The walks should be
  refused. With the names written out, she's called with NOT STEP-FREE.

### Bug 2: valid bookings are refused because of semicolons in a column that should be ignored

Use example/'s timetable and walks. Add `,notes` to the bookings' header, with these rows:

    B1,Ann,0770,2027-01-07,yes,0,08:45,Avonford,09:10,Carrick,10:05,1A10,"Wheelchair; needs ramp
    Two bags; one heavy"
    B2,Ann,0770,2027-01-07,yes,0,08:45,Avonford,09:10,Carrick,10:05,1A10,"Blind; has a dog
    Deaf; please text"

**The right answer** is a sheet with both. It's valid CSV, and README.md says that other columns are
ignored.

**The program** prints no sheet, exits with 2, and says `line 1: there's no column called booking`,
which is untrue. With such a note in every row, it refused the files tried of 2 to 17 bookings, and
read those of 18 or more. One booking is enough if its note has three lines, each with a semicolon,
or each with a tab.

### Bug 3: a call blames another train, and doesn't say what happened to the booked one

Use B1 alone from bug 1, walks with only their header, and this timetable:

    1A10,,Avonford,,09:10,1,
    1A10,,Brayton,09:40,,1,
    2B20,,Avonford,,09:18,2,cancelled
    2B20,,Carrick,10:13,,1,cancelled

**The right answer** is a call that says `1A10 leaves at 09:10, but doesn't go on to Carrick`, as it
does without 2B20's rows. NOTES.md says that a call "says what happened to the booked number if
that's still at either stop at about the booked time".

**The program** rightly calls her, but its only reason is `CANCELLED: 2B20 (09:18 to 10:13) no longer
runs from Avonford to Carrick`, about a train that she never booked.

- She gets that same reason if 1A10 leaves on time and does reach Carrick, 12 minutes late.
- If trains run at 09:00 and 09:20 in place of the cancelled one, each taking 55 minutes, the call
  asks WHICH TRAIN? of those two, and again doesn't say that 1A10 has been shortened.

### For the owner to decide

Each of these was run. The booking is B1 from bug 1, unless it's said otherwise.

1. **A train that ends before a closed stretch can carry a passenger across it.** 1A10 has no
   departure from Brayton, and its next stop is cancelled. If Carrick's row still has an arrival
   time, that isn't a cut, and Ann is on the sheet to Carrick with no call. Should she be called?
2. **A return under one reference can lose both meetings at the destination.** If one train arrives
   at Carrick at 10:05 and goes back at 16:00, the sheet says `Board 1Z10 to Avonford` and `Stay on at
   Carrick`. README.md says that a return needs its own reference, but nothing warns of one.
3. **A train that now ends at the passenger's first stop raises no doubt.** If 1A10 ends at Avonford
   at 09:10, Ann is put on the 09:18 with no call, since only 1A10's departures from there count.
   README.md says that she's called if the booked number is "still listed nearer" at either stop.
4. **A booked number that's cancelled needn't bring a call.** If 1A10 is listed 5 minutes later and
   cancelled, Ann is put on another train that's 4 minutes earlier.
5. **A destination that's spelled differently is blamed on the train.** With `King’s Cross` booked
   and `King's Cross` in the timetable, staff are told that 1A10 "doesn't go on to King’s Cross", and
   NO OFFER. They aren't told that the timetable has no such station.
6. **A cancelled stop with both times blank stops the run**, though README.md says to leave them
   blank where nobody can get off or board. So does a line of the bookings that holds just a space.

### What was tried

- All 4,096 ways to put ditto marks in `passenger` to `meet` of two rows. 246 lose a booking, and 4
  of those exit with 0.
- The example's files written 3,000 ways as valid CSV, with shuffled columns and odd text in extra
  ones. Two runs were refused (see bug 2), one of them with "there's text after a cell's closing
  quote". The rest gave the same output.
- A separate model of the printed reasons and directions, on 1,500 generated days. About 30,000 calls
  had the right reasons, in order, with the right stations and minutes needed. About 26,000 routes
  were open, usable and the quickest. The model doesn't settle ties between trains, so four days
  with one were skipped, and its one difference was a cancelled train that was rightly replaced.
- Options before and between the files, and at and past their limits. Files swapped, empty, or
  reached through a link, the output given as input, closed output, and bookings around midnight.
- Memory: 241 MB at most on the three large days. The day of 20,000 bookings took 12 s and 372 MB
  with `--offers`, and 6 s with `--tolerance 1440`.
