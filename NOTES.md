# Notes

## Rules that must always hold
Comments in src/ cite these by number.

1. I'm only put on a train if the same portion of it picks me up at my first stop and later sets me
   down at my second, at about the times that I booked. If I stay on, one portion takes me all the
   way from where I board to where I get off.
2. Wherever I change trains, I have a route that I can use. If I need step-free access, I'm never
   sent by stairs or an escalator. Nobody is sent by a way that's closed.
3. Wherever I change trains, I have time to get off, walk to the next platform and board, with all
   the extra time that I asked for. The same goes for my first train, from the time that I was told
   to come.
4. My booking is on the meeting sheet or on the call list: never neither, and never both.
5. If I'm on the meeting sheet, someone meets me wherever I get on or off a train, including at each
   change, at today's platform and time.
6. If a row closes a way to a place that nothing else in the walks or the timetable knows, other
   than the entrance, no sheet is printed until that row is put right.
7. If I need step-free access, and a station where I start or end has any walks listed, I'm on the
   meeting sheet only with an open, step-free route between its entrance and my platform.
8. If I accept an offer, and it's entered as my booking with the same timetable, walks and options,
   I'm on the meeting sheet with those trains. I may be put in a portion that goes further, but such
   a portion never turns a working journey into a call, whether I booked it or was offered it.
9. I'm given the best offer that there is, and I'm told NO OFFER only if the rules for offers allow
   none.
10. Being made an offer never takes me off the call list, or sends anyone to meet me.
11. Where I stay on, nobody is sent to meet me, and I'm not called about a connection or a platform
    there.
12. My booking, or a closure, is never lost because quotes joined two whole rows.
13. I'm never sent to a platform that the timetable marks as not yet known: `TBC`, `TBA`, `TBD`, `N/A`
    or `unknown` in any case, or anything with no letter or digit.

## Other rules
These are the ones that neither SPEC.md nor README.md gives.

### Reading the files
- The run stops, with no sheet, at a bookings row with no reference, at a row of any file that isn't
  valid CSV, and at any mistake in the timetable or the walks. The message names the file and line,
  or just the file if it isn't UTF-8.
- It also stops if quotes join several lines of any file into one row, and two of those lines each
  have the separators to be a whole row. So it does at a quoted cell whose first line has the
  separators to end a whole row, and whose last has them to start another, counting any other cell of
  several lines as one cell. The message gives the line where the row starts.
- That goes for the header too. If nothing comes after it, a whole row is taken to end one cell after
  the last needed column.
- A file's separator is the one that finds the most of the needed columns in its header.

### Bookings
- A booking for another day, or with a mistake in a cell, goes on the call list as not checked. So
  does one whose rows disagree, whose next train doesn't leave from where the last one arrived, or
  whose meeting is 12 hours or more before its train. The call has every name and phone number in
  its rows.
- The meeting at the entrance never moves, since the passenger hasn't been told of a change. If it's
  now too late for the train, they're called.
- Boarding and extra time are counted back from each departure, so a passenger can be due to start
  boarding before the train has come in. No extra time is added for getting off.

### The timetable
- A stop with no departure, followed by one with no arrival, is a cut even if either is cancelled or
  only cancelled stops lie between. Otherwise a cancelled stop only means that the train passes
  through. A stop that only sets down, followed by one that only picks up, is a cut too, so whoever
  rides through it is called.
- A timetable is refused if a portion's times go backwards (cancelled stops aside), even across a
  cut, or if a train has rows both with and without a portion.
- It's also refused if a portion has two rows for one station, and the lower isn't a later visit,
  unless both are cancelled. A later visit starts after the upper row ends and, if that row is
  running, not before any running stop above it. Another station has to lie between the two, in the
  file and in time. That stop may be cancelled, but doesn't count if it keeps old times that no
  longer lie between them.

### Trains and portions
- Portions with the same times and platforms at both stops count as one train, even with different
  numbers, and the sheet names them all. That train has all of their numbers. Portions with the same
  number never make a tie. Of two equally near laps of one portion, the earlier is taken, even if
  the later runs through.
- A running train that's just as near as a cancelled one is taken to be its replacement. A cancelled
  portion doesn't count against a train that has its number.
- The portion that goes furthest is chosen from the equally near ones that nothing counts against.
  Another portion is named with it only if they count as one train for each of its trips.
- No mix is tried of the portions that go furthest and those that are first by number and name.

### Walks
- A change on the same platform takes no walking time, and needs no listed walks. At a station with
  no walks, a change of platform goes on the call list.
- If two rows give the same way between the same places, in either direction, the slower time is
  used, and closing either closes both. To list two separate lifts, route one through a place of its
  own.
- Closures are checked once the whole file has been read, so any other mistake in it is reported
  first.

### The meeting sheet
- Every station's meetings are printed, in order of the station's name and then of time.
- The boarding entry of a passenger who stays on has a `Stay on` line for each station between,
  spelled as in the booking's row that arrives there, and always a `Changed` line that lists each
  trip. Like `Board`, `Help off` names only the portions that make all of those trips.
- In directions, and in the reasons for a call, a place is called a platform just if today's
  timetable gives it as one at that station, even for a cancelled stop, or its name is one letter, or
  digits followed by at most one letter. The letters and digits can be of any script.

### The call list
- The call list has unreadable bookings first, then today's by meeting time, then other days'. Each
  has all of the problems that could be found. With no platform or no route, a shortage of time is
  reported if it would be one even with no walk.
- NO PLATFORM is also given for the stops on either side of a booked train that can't be found.
- NO ENTRANCE is given for each end of the journey that it affects, where NO ROUTE would be, whether
  or not the stop has a platform. Neither is given at an end whose train can't be found. It spells
  the station as the booking does. A meeting that would be too late even with no walk is reported
  after it.
- In saying what happened to the booked number, only NO TRAIN may speak of another train instead.
- If the booked number still makes the trip, within the tolerance at one end or both, that sentence
  gives its nearest such trip, with no portion. A number that makes the trip, at whatever time, is
  never called shortened or divided.
- The nearest direct train that the call list names is a lead for staff, and hasn't been checked.
  With `--offers`, nothing is said about it, or about there being none.

### Offers
- An offer goes from the booking's first station to its last, on at most three trains, or as many as
  were booked. Its meeting is the latest that leaves time to board, and isn't before 00:00. A booking
  that ends where it starts gets NO OFFER.
- The best OFFER has the earliest arrival, counting each change as 15 minutes later, then the fewest
  trains, then the latest meeting. So a direct train that's 12 minutes late is offered before a
  journey with a change that's on time.
- An EARLIER OFFER's meeting is 1 to 120 minutes before the agreed one, and it arrives at most the
  tolerance late. The best has the latest meeting, counting each change as 15 minutes earlier, then
  the fewest trains, then the earliest arrival. No other journey is shown just because OFFER is late.
- No offer is held back for being of no use in practice. OFFER can be many hours late, or wait
  overnight at a change.
- The rules for bookings apply to offers too. So no train of an offer goes from a station round to
  the same one, and its meeting is less than 12 hours before its first train. Where portions with
  one number keep the same times on different platforms, only the first by number and name that
  nothing counts against can be offered.
- Between any two of an offer's trains there are the platforms and the route to change, as well as
  the time, even if they're one train. Each has its own `Take` line.
- If the timetable spells a station in several ways, an offer spells it as that train's row does.
