Converted 3 tasks into 3 rows, with finish-to-start links alone.
Every task keeps its dates, working days and cost. The project finishes on 2027-03-08.
Progress by 2027-03-10: 3 finished, 0 under way, 0 not started.

Pinned dates: 3
  Row  Task  Name  Not before  Why
  1    A     A     2027-03-01  it started on this day
  2    M     M     2027-03-05  it started on this day
  3    N     N     2027-03-08  it started on this day

Links with no finish-to-start form: 0

Links out of sequence: 1
  Task  Name  Link
  M     M     FS-1 from A

Delays of 1 working day: 0 tried, 0 with different consequences, 0 with a different project finish
