Converted 6 tasks into 6 rows, with finish-to-start links alone.
Every task keeps its dates, working days and cost. The project finishes on 2027-03-05.

Pinned dates: 5
  Row  Task  Name  Not before  Why
  1    B     B     2027-03-02  the original has this limit too
  2    C     C     2027-03-02  the original has this limit too
  3    D     D     2027-03-02  the original has this limit too
  4    A     A     2027-03-02  the original has this limit too
  6    Y     Y     2027-03-05  the original has this limit too

Links with no finish-to-start form: 0

Delays of 3 working days: 11 tried, 0 with different consequences, 0 with a different project finish
