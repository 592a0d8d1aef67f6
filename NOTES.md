# Notes

## Open questions
SPEC.md is a short brief, so these were decided without the owner. README.md gives the file formats,
which were also chosen here.

- **How far can a train move and still be the booked one?** 10 minutes at each of the passenger's
  stops, which an option changes. If the booked train is simply missing from the timetable, and
  another runs within that time, the two can't be told apart and the other is accepted.
- **How long do boarding and getting off take?** 3 and 2 minutes, which options change.
- **Does the extra time also apply to getting off?** No. The brief calls it boarding time, so it's
  added once for each train boarded.
- **What if the team has no walking times for a station?** A change of platform there goes on the
  call list. A journey that only starts or ends there stays on the meeting sheet, with a warning
  that the way between the entrance and the platform wasn't checked.

## Rules that must always hold
1. I'm only put on a train if the same portion of it picks me up at my first stop and later sets me
   down at my second, at about the times that I booked.
2. If I need step-free access, I'm never sent by stairs or an escalator. Nobody is sent by a way
   that's closed.
3. I always have time to get off, walk to the next platform and board, with all the extra time that
   I asked for. The same goes for my first train, from the time that I was told to come.
4. My booking is on the meeting sheet or on the call list: never neither, and never both.
5. If I'm on the meeting sheet, someone meets me for every train, on and off, at today's platform
   and time.
