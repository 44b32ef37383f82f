Converted 2 tasks into 4 rows, with finish-to-start links alone.
Every task keeps its dates, working days and cost. The project finishes on 2027-03-15.
Progress by 2027-03-10: 2 finished and left out, 1 under way, 1 not started.

Pinned dates: 1
  Row  Task  Name  Not before  Why
  1    A     A     2027-03-01  it started on this day

Links with no finish-to-start form: 0

Leads that may not pass on a delay: 1
  Task  Name  Link
  C     C     FS-1 from A

Links out of sequence: 1
  Task  Name  Link
  B     B     FS from A

Delays of 3 working days: 3 tried, 1 with different consequences, 1 with a different project finish
  Task  Delay    Original slip  New slip  Tasks off  Furthest off
  A     overrun  +3             +2        1          C starts 5 days earlier
  A slip is how many calendar days later the project finishes.

B is finished.

A, overrun of 3 working days: 1 task off
  Task  Name  In the original           In the new schedule
  C     C     2027-03-17 to 2027-03-18  2027-03-12 to 2027-03-15
