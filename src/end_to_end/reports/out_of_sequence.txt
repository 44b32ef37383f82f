Converted 6 tasks into 9 rows, with finish-to-start links alone.
Every task keeps its dates, working days and cost. The project finishes on 2027-03-19.
Progress by 2027-03-10: 3 finished, 1 under way, 2 not started.
Give the owner's tool a calendar "every day" with no days off, for 2 rows.

Pinned dates: 4
  Row  Task  Name  Not before  Why
  1    GO    GO    2027-03-01  it started on this day
  2    SLAB  SLAB  2027-03-02  it started on this day
  6    DUCT  DUCT  2027-03-08  it started on this day
  8    SIGN  SIGN  2027-03-09  it started on this day

Links with no finish-to-start form: 0

Links out of sequence: 2
  Task  Name  Link
  DUCT  DUCT  FS from FRAME
  SIGN  SIGN  FF from DUCT

Delays of 2 working days: 4 tried, 0 with different consequences, 0 with a different project finish
