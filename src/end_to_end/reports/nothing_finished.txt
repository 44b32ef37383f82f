Converted 2 tasks into 3 rows, with finish-to-start links alone.
Every task keeps its dates, working days and cost. The project finishes on 2027-03-08.

Pinned dates: 0

Links with no finish-to-start form: 0

Delays of 3 working days: 4 tried, 0 with different consequences, 0 with a different project finish
