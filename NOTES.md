# Notes

## Open questions
- **Should a call say that the booked number is cancelled too, if it names another cancelled train
  that's nearer?** It doesn't. The added sentence is whatever NO TRAIN would say, and that only
  speaks of stops that are running. The passenger is still called.

## Rules that must always hold
1. I'm only put on a train if the same portion of it picks me up at my first stop and later sets me
   down at my second, at about the times that I booked. If I stay on, one portion takes me all the
   way from where I board to where I get off.
2. If I need step-free access, I'm never sent by stairs or an escalator. Nobody is sent by a way
   that's closed.
3. I always have time to get off, walk to the next platform and board, with all the extra time that
   I asked for. The same goes for my first train, from the time that I was told to come.
4. My booking is on the meeting sheet or on the call list: never neither, and never both.
5. If I'm on the meeting sheet, someone meets me wherever I get on or off a train, at today's
   platform and time.
6. If a row closes a way to a place that nothing else in the walks or the timetable knows, other
   than the entrance, no sheet is printed until that row is put right.
7. If I need step-free access, and a station where I start or end has any walks listed, I'm on the
   meeting sheet only with an open, step-free route between its entrance and my platform.
8. If I accept an offer, and it's entered as my booking with the same timetable, walks and options,
   I'm on the meeting sheet with those trains, though I may be in a portion that goes further.
9. I'm given the best offer that there is, and I'm told NO OFFER only if the rules for offers allow
   none.
10. Being made an offer never takes me off the call list, or sends anyone to meet me.
11. Where I stay on, nobody is sent to meet me, and I'm not called about a connection or a platform
    there.
12. Wherever I do change trains, I'm still met, and I have all of my time and a route that I can use.
13. My booking, or a closure, is never lost because quotes joined two whole rows.
14. I'm never sent to a platform that the timetable marks as not yet known: `TBC`, `TBA`, `TBD`, `N/A`
    or `unknown` in any case, or anything with no letter or digit.
15. A portion that runs through never turns my working journey, or an offer that I accept, into a
    call.

## Other rules
Decided by the owner
- Boarding and extra time are counted back from the departure, and the train needn't stand at the
  platform for that long. So a passenger can be due to start boarding before it has come in.
- Boarding takes 3 minutes and getting off takes 2, which options change. The extra time is added
  once for each train boarded, and not for getting off.
- A train can move by 10 minutes at each of the passenger's stops and still be the booked one, which
  an option changes. If the booked train is missing from the timetable, and another runs within that
  time, the other is accepted. That also happens if the booked train has been shortened, and was
  renumbered or booked with no number. The other train is checked in full, and the sheet marks the
  change, but the passenger isn't called.
- If one train now makes two booked trips in a row, and the second leaves from the stop at which the
  first arrives, the passenger stays on. That needs no time, route or platform there, however long
  the train stands. A train that leaves and comes round again later is still a change.
- A booking whose meeting is 12 hours or more before its train goes on the call list as not checked.
- A second row for a stop doesn't correct the first. The timetable is refused, even if one of the two
  is marked cancelled. But if the train is listed at another station between the two rows' times,
  the second is read as another lap of a circular line, and a cancelled row doesn't cancel the other.
  If the only stops between two real visits are cancelled, and keep old times that no longer lie
  between them, the timetable is refused until those are updated.
- A stop with no departure, followed by one with no arrival, is a cut, even if either is cancelled or
  only cancelled stops lie between. Otherwise a cancelled stop only means that the train passes
  through. A stop that only sets down, followed by one that only picks up, is a cut too, so whoever
  rides through it is called.
- At a station with no walks, a change of platform goes on the call list. A journey that only starts
  or ends there stays on the meeting sheet, with a warning that the way wasn't checked.
- If two rows give the same way between the same places, in either direction, the slower time is used.
- NO ENTRANCE isn't given at an end whose train can't be found, just as NO ROUTE isn't. The passenger
  is called about the train anyway.
- No offer is held back for being of no use in practice. OFFER can be many hours late, or wait
  overnight at a change. The command doesn't know the time of day, so staff check that an offer's
  meeting hasn't already passed.
- A journey that's on time isn't shown just because OFFER is late. If a direct train is 12 minutes
  late, and a journey with a change is on time, OFFER is the direct train. The other is only an
  EARLIER OFFER if its meeting is before the agreed one.
- Moving between two portions is a change, even if they have one number. It's made at the last booked
  station that can be reached without it, even if an earlier one would be easier.
- Of two portions that fit equally well and go equally far, the first by number and then by name is
  taken, even if only the other has a usable platform. The other isn't offered either.
- If the stop at a booked change is cancelled, the passenger is called, even if the train runs through.
- A stop with no departure, then cancelled stops with arrival times, then a running stop with one,
  isn't a cut.
- A return under one reference gets no warning, and the passenger stays on if one train makes it.
- The booked number only casts doubt by its departures from the first stop and its arrivals at the
  second. If it's cancelled, it doesn't count against a running train that's as near at both.
- A destination that the timetable spells differently may be reported as a shortened train.
- A file that's cut short is read as it stands, if what's left is valid.
- A closure with the wrong `way` closes nothing. Open walks under a misspelled station are accepted,
  and don't count for the real one.
- A cancelled stop with both times blank stops the run. So does a line with nothing but spaces.

Bookings
- A booking for another day, or with a mistake in a cell, goes on the call list as not checked. So
  does one whose rows disagree, or whose next train doesn't leave from where the last one arrived.
  The call has every name and phone number in its rows.
- The run stops, with no sheet, at a bookings row with no reference, at a row of any file that isn't
  valid CSV, and at any mistake in the timetable or the walks. The message names the file and line,
  or just the file if it isn't UTF-8.
- It also stops if quotes join several lines of any file into one row, and two of those lines each
  have the separators to be a whole row. So it does at a quoted cell whose first line has the
  separators to end a whole row, and whose last has them to start another, counting any other cell of
  several lines as one cell. The message gives the line where the row starts.
- That goes for the header too. If nothing comes after it, a whole row is taken to end one cell after
  the last needed column.
- A file's separator is the one that finds the most of the needed columns in its header.
- The meeting at the entrance never moves, since the passenger hasn't been told of a change. If it's
  now too late for the train, they're called.

Trains
- Portions with the same times and platforms at both stops count as one train, even with different
  numbers, and the sheet names them all. That train has all of their numbers. Portions with the same
  number never make a tie. Of two equally near laps of one portion, the earlier is taken, even if
  the later runs through.
- Of the equally near portions that nothing counts against, each boarding is on the one that makes
  the most booked trips in a row. Another portion is named with it only if they count as one train
  for each of those trips.
- If that journey doesn't work, each trip is tried on its first portion by number and name, staying
  on where that can be done. If that doesn't work either, the call has the first journey's reasons.
  No mix of the two is tried.
- A running train that's just as near as a cancelled one is taken to be its replacement. A cancelled
  portion doesn't count against a train that has its number.
- A timetable is refused if a portion's times go backwards (cancelled stops aside), even across a
  cut, or if a train has rows both with and without a portion.
- It's also refused if a portion has two rows for one station, and the lower isn't a later visit,
  unless both are cancelled. A later visit starts after the upper row ends and, if that row is
  running, not before any running stop above it. Another station has to lie between the two, in the
  file and in time, though it may be cancelled. So a stop is cancelled by changing its row.
- A passenger is called if a stop where they get on or off has no platform. That includes the stops
  on either side of a booked train that can't be found.
- The order of the trains and portions in the timetable makes no difference to what's printed.

Walks
- A change on the same platform takes no walking time, and needs no listed walks.
- If two rows give the same way between the same places, in either direction, closing either closes
  both. To list two separate lifts, route one through a place of its own.
- Closures are checked once the whole file has been read, so any other mistake in it is reported
  first.

Output
- Every station's meetings are printed, in order of the station's name and then of time.
- Trips that a passenger stays on for share one boarding entry. It has a `Stay on` line for each
  station between, spelled as in the booking's row that arrives there, and always a `Changed` line
  that lists each trip. `Board` and `Help off` name only the portions that make all of those trips.
- In directions and reasons, a place is called a platform just if today's timetable gives it as one
  at that station, even for a cancelled stop, or its name is one letter, or digits followed by at
  most one letter. The letters and digits can be of any script.
- The call list has unreadable bookings first, then today's by meeting time, then other days'. Each
  has all of the problems that could be found, and none of its meetings is on the sheet. With no
  platform or no route, a shortage of time is reported if it would be one even with no walk.
- NO ENTRANCE is given for each end of the journey that it affects, where NO ROUTE would be, whether
  or not the stop has a platform. It spells the station as the booking does. A meeting that would be
  too late even with no walk is reported after it.
- NO TRAIN goes on to say what happened to the booked number, if that still runs at either stop at
  about the booked time. So do CANCELLED, and WHICH TRAIN? about two equal trains, if they name only
  other numbers. Only NO TRAIN may speak of another train instead.
- If the booked number still makes the trip, within the tolerance at one end or both, that sentence
  gives its nearest such trip, with no portion. A number that makes the trip, at whatever time, is
  never called shortened or divided.
- The nearest direct train that the call list names is a lead for staff, and hasn't been checked.
  With `--offers`, nothing is said about it, or about there being none.

Offers
- With `--offers`, each call ends with an OFFER, an EARLIER OFFER, both or NO OFFER. A NOT CHECKED
  call gets none of them, and a booking that ends where it starts gets NO OFFER.
- An offer goes from the booking's first station to its last, on at most three trains, or as many as
  were booked. Its meeting is the latest that leaves time to board, and isn't before 00:00.
- OFFER's meeting isn't before the agreed one. Best is the earliest arrival, counting each change as
  15 minutes later, then the fewest trains, then the latest meeting.
- An EARLIER OFFER is looked for if there's no OFFER, or that arrives more than the tolerance late.
  Its meeting is 1 to 120 minutes before the agreed one, and it arrives at most the tolerance late.
  Best is the latest meeting, counting each change as 15 minutes earlier, then the fewest trains,
  then the earliest arrival.
- The rules for bookings apply to offers too. So no train of an offer goes from a station round to
  the same one, and its meeting is less than 12 hours before its first train. Where portions with
  one number keep the same times on different platforms, only the first by number and name that
  nothing counts against can be offered.
- Between any two of an offer's trains there are the platforms, the route and the time to change, even
  if they're one train. Each has its own `Take` line, though once it's booked the passenger stays on.
- If the timetable spells a station in several ways, an offer spells it as that train's row does.
