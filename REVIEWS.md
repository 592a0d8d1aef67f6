# Reviews

## 2027-01-07, at 32b0fb6

One bug was found.

### Bug: a passenger whose own portion runs through is called, or moved to another portion

Two portions join at Brayton and go on together to Elmsea, where they stand at 2a and 2b. Run with
`--date 2027-01-07`, and with walks that have only their header.

    booking,passenger,phone,date,step_free,extra_minutes,meet,from,departs,to,arrives,train
    B1,Ann,0770,2027-01-07,yes,0,08:45,Avonford,09:10,Brayton,09:40,1A10
    B1,,,,,,,Brayton,09:55,Elmsea,10:30,2E14

    train,portion,station,arrives,departs,platform,status
    1K40,front,Carrick,,09:10,1,
    1K40,front,Brayton,09:40,09:47,1,
    1K40,front,Elmsea,10:25,,2a,
    1K40,rear,Avonford,,09:14,1,
    1K40,rear,Brayton,09:44,09:47,1,
    1K40,rear,Elmsea,10:25,,2b,

**The right answer** is the meeting sheet, with `Board 1K40 (rear portion) to Elmsea` and `Stay on
at Brayton`. Both trips are on 1K40, and the second leaves from the stop at which the first arrives.
The rear makes both, and no portion is nearer to the booked times. So the ticket, README.md's
"Staying on" and the owner's rule in NOTES.md all say that Ann keeps her seat.

**The program** calls her, and exits with 1: `CONNECTION TOO SHORT: at Brayton, one train arrives at
09:44 and the next leaves at 09:47`. That's the call that the ticket was meant to end.

- With 09:52 for both 09:47s, staff are sent to help her off the rear and onto the front, at the
  same platform.
- With `front` renamed `west` and nothing else changed, she gets the right answer.
- With `--offers`, the call offers her the very portion that she's on, from Avonford to Elmsea.
- A train that divides goes the same way. If the front leaves Avonford from 3a and the rear from 3b,
  and only the rear goes on from Brayton to Elmsea, she's called with CONNECTION TOO SHORT. NOTES.md
  has that form as an open question. It doesn't mention the join, where she's already in the right
  portion.

### For the owner to decide

Each of these was run, and could hurt a passenger. The first three aren't among the written rules.

1. **A placeholder is taken for a platform.** If both trains at a change have the platform `TBC`, `-`
   or `?`, a step-free passenger is on the sheet with no warning ("Stay on platform TBC"), even if the
   station has only stairs. Such a change is offered too. A blank platform gets a call. Should these?
2. **A file that's cut short can pass.** A cut between rows drops the later bookings, or the later
   trains of one. A cut just before a last `closed` opens that way.
3. **A train that runs through without stopping gets a call.** If its stop at the booked change is
   cancelled, the call says CANCELLED twice and "There's no direct train", though the passenger
   could keep their seat.
4. **Of two portions with the same times, the first by name is taken.** If the front arrives at 1a,
   with only stairs, and the rear at 1b, on the level, a step-free passenger is called and told
   NO OFFER.
5. **A move between portions is made as late as it can be.** The passenger is called about 3 minutes
   at Elmsea, though they had 15 to make the same move at Brayton.
6. **A closure with the wrong `way` closes nothing.** After `Brayton,1,4,2,lift,` and
   `Brayton,1,4,2,level,closed`, a step-free passenger is sent by the lift, with no warning.
7. **A misspelled station in open walks leaves the real one with none.** If Elmsea's stairs are
   listed under `Elmsey`, a step-free passenger is sent there with just ROUTE NOT CHECKED.

These stand as the owner has already decided: 15 minutes' extra boarding time is accepted for a train
that stands for one; a train 9 minutes earlier is taken for a missing one, with no call; and a later
cancelled row can be read as another lap, which leaves the stop running.

### What was tried

- A separate model, written for this review, on about 20,000 small railways with 500,000 bookings.
  They had portions, laps, ties, cuts, cancelled stops, blank platforms, closures, times from 00:00
  to past 96:00, and varied options. Every meeting's time, place and portions agreed, as did who was
  called, and each offer's meeting, arrival and number of trains. Nothing panicked. The model takes
  tied portions by name, as NOTES.md says, so it shares the bug above, which was found by hand.
- The example's files cut at every byte, and each given twice over. Ditto marks, a byte-order mark,
  CR and CR LF, semicolons, tabs, a zero-width space, and a name that holds a forged entry. Input
  from a pipe, and output to a full disk.
- The three large days in test/ (3 to 15 s). Shuttles and circular lines that run all day with 1,000
  bookings, and a station of 30 platforms with 2,000, with and without offers (13 s at most).
