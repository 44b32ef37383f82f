Converted 5 tasks into 11 rows, with finish-to-start links alone.
Every task keeps its dates, working days and cost. The project finishes on 2027-03-30.
Progress by 2027-03-10: 1 finished, 1 under way, 3 not started.
Give the owner's tool a calendar "every day" with no days off, for 1 row.

Pinned dates: 3
  Row  Task  Name  Not before  Why
  1    Z     Z     2027-03-01  it started on this day
  3    P     P     2027-03-10  the status date holds it
  4    A     A     2027-03-08  it started on this day

Links with no finish-to-start form: 2
  Task  Name  Link
  C     C     FS-9 from P
  C     C     SS-1 from B

Leads that may not pass on a delay: 2
  Task  Name  Link
  B     B     FS-2 from A
  C     C     FF-1 from B

Links out of sequence: 1
  Task  Name  Link
  A     A     FS from P

Delays of 3 working days: 7 tried, 4 with different consequences, 3 with a different project finish
  Task  Delay       Original slip  New slip  Tasks off  Furthest off
  P     late start  +3             0         2          B starts 5 days earlier
  P     overrun     +3             0         2          B starts 5 days earlier
  A     overrun     +3             0         2          B starts 5 days earlier
  B     overrun     +3             +3        1          C starts 5 days earlier
  A slip is how many calendar days later the project finishes.
