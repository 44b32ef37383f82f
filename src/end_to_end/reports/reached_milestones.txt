Converted 6 tasks into 8 rows, with finish-to-start links alone.
Every task keeps its dates, working days and cost. The project finishes on 2027-03-08.
Progress by 2027-03-04: 5 finished, 0 under way, 1 not started.

Pinned dates: 5
  Row  Task   Name   Not before  Why
  1    A      A      2027-03-02  it started on this day
  2    M      M      2027-03-03  it started on this day
  3    EARLY  EARLY  2027-03-02  it started on this day
  4    GO     GO     2027-03-01  it started on this day
  5    B      B      2027-03-03  it started on this day

Links with no finish-to-start form: 0

Links out of sequence: 4
  Task   Name   Link
  EARLY  EARLY  FS from A
  EARLY  EARLY  FS from M
  GO     GO     SS from A
  B      B      FS from A

Delays of 3 working days: 2 tried, 0 with different consequences, 0 with a different project finish
