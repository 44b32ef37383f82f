Converted 2 tasks into 4 rows, with finish-to-start links alone.
Every task keeps its dates, working days and cost. The project finishes on 2027-03-22.
Progress by 2027-03-10: 1 finished, 0 under way, 1 not started.

Pinned dates: 1
  Row  Task  Name  Not before  Why
  1    SLAB  SLAB  2027-03-01  it started on this day

Links with no finish-to-start form: 0

Links out of sequence: 0

Delays of 3 working days: 2 tried, 0 with different consequences, 0 with a different project finish
