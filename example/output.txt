MEETING SHEET for 2027-01-07

Avonford
  08:45  Entrance: B101 Ann Lee (step-free, 5 min extra)
         Go to platform 3 for 09:06 (5 min): on the level to platform 1, then by
         lift to footbridge, then by lift to platform 3.
  09:06  Platform 3: B101 Ann Lee (step-free, 5 min extra)
         Board 1K40 (rear portion) to Carrick. Leaves 09:14, arrives 10:09.
         Changed: booked as 1A10, 09:10 to 10:05.

Carrick
  10:09  Platform 2: B101 Ann Lee (step-free, 5 min extra)
         Help off 1K40 (rear portion).
         Go to the entrance (2 min): by ramp to entrance.

CALL LIST for 2027-01-07

  08:45  B102 Bo Sandhu (step-free, 4 min extra): 07700 900102
         Booked Avonford to Brayton: 1A10, 09:10 to 09:40.
         Booked Brayton to Elmsea: 2E14, 09:55 to 10:30.
         CONNECTION TOO SHORT: at Brayton, one train arrives at 09:43 and the
         next leaves at 09:55. That needs 17 min: 2 to get off, 8 to walk, 3 to
         board, 4 extra.

  10:40  B103 Cy Okafor: 07700 900103
         Booked Avonford to Dunmere: 1D22, 11:00 to 12:10.
         NO TRAIN: nothing runs from Avonford to Dunmere at about the booked
         times. 1D22 leaves at 11:00, but doesn't go on to Dunmere. The nearest
         direct train is 1D24 (11:30 to 12:40), whose access hasn't been
         checked.

3 bookings: 1 to meet, 2 to call.
