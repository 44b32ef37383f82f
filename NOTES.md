# Notes

## Open questions about the spec
- Should a lead into a reached milestone overlook days off? A finishes on a Monday, and M follows it by
  `FS-1` or `FF-1`, which is Monday morning. M was reached on the Friday before, and the end of that
  day is earlier. So the link is listed as out of sequence, though no working day lies between.

## Rules that must always hold
1. With no delays, every task of mine starts and finishes on the same dates as it did.
2. A split task's pieces add up to its working days and its cost, to the cent.
3. The new links are all finish-to-start, and never form a loop.
4. I'm told of every date that was pinned, and a date is only pinned if no link holds it.
5. If a delay isn't listed, every task has the same start and finish in both models, and every task
   but one that overruns is worked on the very same days.
6. If a run succeeds, every start and finish that I stated is that task's date in the new schedule.
7. No delay moves work that's done, and no work that's still to do falls before the status date, in
   either schedule.
8. With `--skip-finished`, no row belongs to a finished task, and every other task is there.
9. Every `done` or `done wait` row ends before the status date, and no other row starts before it.

They all hold with progress too, with or without calendars. A started task's working days are those
done plus those remaining. With `--skip-finished`, they're about the tasks and links that are left in,
but a finished task's stated dates are still checked against its actual ones.

## Other rules
- Work that's still to do is as early as it can be, never before the project's start or the status
  date, and is worked without a break. So a link to its finish moves its start too. The only break
  that a task can have is before it resumes.
- A milestone falls on the morning of the first working day that its links allow, so one that follows
  a Friday finish is on Monday. An inserted finish milestone is dated on its task's last day.
- A link to a finish with no lag, or with a lead, ignores days on which neither crew works.
- Tasks that are linked in a circle are refused, whatever the kinds of link. Two tasks may have
  several links in the same direction.
- An overrun never moves the task's own start, or the day that it resumes.
- Both models get the same news of a delay: the date on which the task now starts, or finishes.
- In the new schedule a task starts with its first piece, and finishes with its finish milestone if
  it has one.
- A task's own `not_before` is kept and reported as a pin. A later pin replaces it, and without
  calendars one that holds the task on a day off moves to its first working day. A started task's is
  dropped.
- The status date is only given as a pin's reason if neither a link nor the task's own `not_before`
  gives the same day. A link that `--skip-finished` leaves out comes last: it's only the reason if
  nothing else gives that day.
- A task under way gets a second pin, on its rest, if a link resumes it before its predecessor starts,
  or if only a link that's left out holds the rest.
- With `--skip-finished`, delays are tried on the rows that are written. Without calendars, their days
  off can follow other rows than in the whole schedule, so the delays that are listed can differ.
- An inserted start milestone carries a started task's pin.
- A lag from the start of a task under way only splits the work that's done. A longer one is a waiting
  period after a start milestone, so that it doesn't move with the rest.
- A link that holds a task until a day in its predecessor's break, or the day that it resumes, waits
  after the work that's done.
- A link to the finish of a task under way is never out of sequence.
- A started task still needs `days`, which only says whether it's a milestone.
- No link is invented to save a pin, even where splitting some other task could hold the date.
- Cost is shared by working days, to the cent, and may be negative. Waiting periods and inserted
  milestones cost nothing.
- `--skip-finished` doesn't change the order of the tasks that are left, so a finished task still moves
  its predecessors ahead.
- An unknown field, a schedule with no tasks and a date after the year 9999 are refused.
- A delay may run past that year. The report then gives a day off's year in five digits, but
  `--explain` refuses to list such dates.
- `--out` replaces its file all at once, and can't be the original schedule, or the file that the
  report is redirected to.
