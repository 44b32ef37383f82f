Converted 2 tasks into 2 rows, with finish-to-start links alone.
Every task keeps its dates, working days and cost. The project finishes on 2027-03-10.
Progress by 2027-03-06: 0 finished, 0 under way, 2 not started.

Pinned dates: 1
  Row  Task  Name  Not before  Why
  1    A     A     2027-03-08  the status date holds it

Links with no finish-to-start form: 0

Links out of sequence: 0

Delays of 1 working day: 4 tried, 0 with different consequences, 0 with a different project finish
