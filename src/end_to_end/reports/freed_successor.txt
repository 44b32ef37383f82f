Converted 3 tasks into 3 rows, with finish-to-start links alone.
Every task keeps its dates, working days and cost. The project finishes on 2027-03-15.
Progress by 2027-03-02: 1 finished, 0 under way, 2 not started.

Pinned dates: 2
  Row  Task  Name  Not before  Why
  1    A     A     2027-03-02  the status date holds it
  2    B     B     2027-03-01  it started on this day

Links with no finish-to-start form: 0

Links out of sequence: 1
  Task  Name  Link
  B     B     FS from A

Delays of 1 working day: 4 tried, 0 with different consequences, 0 with a different project finish
