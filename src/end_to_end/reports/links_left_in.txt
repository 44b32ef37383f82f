Converted 5 tasks into 9 rows, with finish-to-start links alone.
Every task keeps its dates, working days and cost. The project finishes on 2027-03-15.
Progress by 2027-03-10: 1 finished, 0 under way, 4 not started.
Give the owner's tool a calendar "every day" with no days off, for 1 row.

Pinned dates: 4
  Row  Task  Name  Not before  Why
  1    A     A     2027-03-01  it started on this day
  4    E     E     2027-03-10  the status date holds it
  5    F     F     2027-03-10  the status date holds it
  9    H     H     2027-03-10  the status date holds it

Links with no finish-to-start form: 1
  Task  Name  Link
  H     H     SS-3 from A

Links out of sequence: 0

Delays of 3 working days: 8 tried, 0 with different consequences, 0 with a different project finish
