Converted 2 tasks into 3 rows, with finish-to-start links alone.
Every task keeps its dates, working days and cost. The project finishes on 2027-03-12.

Pinned dates: 1
  Row  Task  Name  Not before  Why
  3    B     B     2027-03-08  the original has this limit too

Links with no finish-to-start form: 0

Leads that may not pass on a delay: 1
  Task  Name  Link
  B     B     FS-3 from A

Delays of 3 working days: 4 tried, 0 with different consequences, 0 with a different project finish
