Converted 2 tasks into 3 rows, with finish-to-start links alone.
Every task keeps its dates, working days and cost. The project finishes on 2027-03-05.
Progress by 2027-03-02: 0 finished, 1 under way, 1 not started.

Pinned dates: 3
  Row  Task  Name  Not before  Why
  1    A     A     2027-03-05  the original has this limit too
  2    B     B     2027-03-01  it started on this day
  3    B     B     2027-03-04  SS-1 from A starts it before its predecessor

Links with no finish-to-start form: 1
  Task  Name  Link
  B     B     SS-1 from A

Links out of sequence: 1
  Task  Name  Link
  B     B     SS-1 from A

Delays of 1 working day: 3 tried, 1 with different consequences, 0 with a different project finish
  Task  Delay       Original slip  New slip  Tasks off  Furthest off
  A     late start  +3             +3        1          B finishes 3 days earlier
  A slip is how many calendar days later the project finishes.
