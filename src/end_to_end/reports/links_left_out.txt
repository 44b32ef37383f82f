Converted 4 tasks into 4 rows, with finish-to-start links alone.
Every task keeps its dates, working days and cost. The project finishes on 2027-03-15.
Progress by 2027-03-10: 1 finished and left out, 0 under way, 4 not started.

Pinned dates: 3
  Row  Task  Name  Not before  Why
  1    E     E     2027-03-10  the status date holds it
  2    F     F     2027-03-10  the status date holds it
  4    H     H     2027-03-10  the status date holds it

Links with no finish-to-start form: 0

Links out of sequence: 0

Delays of 3 working days: 8 tried, 0 with different consequences, 0 with a different project finish
