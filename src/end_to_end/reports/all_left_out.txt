Converted 0 tasks into 0 rows, with finish-to-start links alone.
Every task keeps its dates, working days and cost. The project finishes on 2027-03-08.
Progress by 2027-03-10: 2 finished and left out, 0 under way, 0 not started.

Pinned dates: 0

Links with no finish-to-start form: 0

Links out of sequence: 0

Delays of 3 working days: 0 tried, 0 with different consequences, 0 with a different project finish
