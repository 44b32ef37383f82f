Converted 2 tasks into 8 rows, with finish-to-start links alone.
Every task keeps its dates, working days and cost. The project finishes on 2027-03-17.
Progress by 2027-03-14: 0 finished, 1 under way, 1 not started.

Pinned dates: 2
  Row  Task  Name  Not before  Why
  1    A     A     2027-03-01  it started on this day
  8    B     B     2027-03-15  the status date holds it

Links with no finish-to-start form: 0

Links out of sequence: 0

Delays of 1 working day: 3 tried, 0 with different consequences, 0 with a different project finish
