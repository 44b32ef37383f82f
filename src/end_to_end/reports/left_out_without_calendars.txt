Converted 3 tasks into 8 rows, with finish-to-start links alone.
Every task keeps its dates, working days and cost. The project finishes on 2027-03-17.
Progress by 2027-03-10: 1 finished and left out, 1 under way, 2 not started.

Pinned dates: 2
  Row  Task  Name  Not before  Why
  1    B     B     2027-03-05  it started on this day
  8    D     D     2027-03-10  the status date holds it

Links with no finish-to-start form: 0

Links out of sequence: 0

Delays of 3 working days: 5 tried, 2 with different consequences, 2 with a different project finish
  Task  Delay       Original slip  New slip  Tasks off  Furthest off
  B     overrun     +5             +3        1          C finishes 2 days earlier
  C     late start  +5             +3        1          C finishes 2 days earlier
  A slip is how many calendar days later the project finishes.
