Converted 3 tasks into 5 rows, with finish-to-start links alone.
Every task keeps its dates, working days and cost. The project finishes on 2027-03-07.
Give the owner's tool a calendar "every day" with no days off, for 1 row.

Pinned dates: 0

Links with no finish-to-start form: 0

Delays of 3 working days: 6 tried, 1 with different consequences, 0 with a different project finish
  Task  Delay    Original slip  New slip  Tasks off  Furthest off
  A     overrun  +7             +7        1          B starts 3 days earlier
  A slip is how many calendar days later the project finishes.
