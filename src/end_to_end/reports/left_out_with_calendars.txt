Converted 3 tasks into 4 rows, with finish-to-start links alone.
Every task keeps its dates, working days and cost. The project finishes on 2027-03-17.
Progress by 2027-03-10: 1 finished and left out, 1 under way, 2 not started.

Pinned dates: 2
  Row  Task  Name  Not before  Why
  1    B     B     2027-03-05  it started on this day
  4    D     D     2027-03-10  the status date holds it

Links with no finish-to-start form: 0

Links out of sequence: 0

Delays of 3 working days: 5 tried, 0 with different consequences, 0 with a different project finish
