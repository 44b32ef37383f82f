Converted 2 tasks into 8 rows, with finish-to-start links alone.
Every task keeps its dates, working days and cost. The project finishes on 2027-03-12.
Progress by 2027-03-08: 0 finished, 2 under way, 0 not started.
Give the owner's tool a calendar "every day" with no days off, for 1 row.

Pinned dates: 2
  Row  Task  Name  Not before  Why
  1    A     A     2027-03-01  it started on this day
  5    B     B     2027-03-03  it started on this day

Links with no finish-to-start form: 0

Links out of sequence: 0

Delays of 2 working days: 2 tried, 1 with different consequences, 0 with a different project finish
  Task  Delay    Original slip  New slip  Tasks off  Furthest off
  A     overrun  +4             +4        1          B resumes 2 days earlier
  A slip is how many calendar days later the project finishes.

A, overrun of 2 working days: 1 task off
  Task  Name  In the original           In the new schedule
  B     B     2027-03-12 to 2027-03-16  2027-03-10 to 2027-03-16
