Converted 4 tasks into 9 rows, with finish-to-start links alone.
Every task keeps its dates, working days and cost. The project finishes on 2027-03-17.
Progress by 2027-03-10: 1 finished, 1 under way, 2 not started.

Pinned dates: 3
  Row  Task  Name  Not before  Why
  1    A     A     2027-03-01  it started on this day
  2    B     B     2027-03-05  it started on this day
  9    D     D     2027-03-10  the status date holds it

Links with no finish-to-start form: 0

Links out of sequence: 0

Delays of 2 working days: 5 tried, 1 with different consequences, 0 with a different project finish
  Task  Delay       Original slip  New slip  Tasks off  Furthest off
  D     late start  0              0         1          D finishes 2 days earlier
  A slip is how many calendar days later the project finishes.

A is finished.
