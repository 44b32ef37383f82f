Converted 1 task into 5 rows, with finish-to-start links alone.
Every task keeps its dates, working days and cost. The project finishes on 2027-03-26.

Pinned dates: 1
  Row  Task  Name  Not before  Why
  1    A     A     2027-03-08  the original has this limit too

Links with no finish-to-start form: 0

Delays of 1 working day: 2 tried, 1 with different consequences, 1 with a different project finish
  Task  Delay       Original slip  New slip  Tasks off  Furthest off
  A     late start  +3             +1        1          A finishes 2 days earlier
  A slip is how many calendar days later the project finishes.
