# Notes

## Rules that must always hold
1. With no delays, every task of mine starts and finishes on the same dates as it did. If a run
   succeeds, those are also the dates that I stated.
2. A split task's pieces add up to its working days and its cost, to the cent.
3. The new links are all finish-to-start, and never form a loop.
4. I'm told of every date that was pinned, and a date is only pinned if no link holds it.
5. If a delay isn't listed, every task has the same start and finish in both models, and every task
   but one that overruns is worked on the very same days.
6. No delay moves work that's done, and no work that's still to do falls before the status date, in
   either schedule. Every `done` or `done wait` row ends before that date, and no other row starts
   before it.
7. With `--skip-finished`, no row belongs to a finished task, and every other task is there.

They all hold with or without progress and calendars. With `--skip-finished`, they're about the tasks
and links that are left in, but a finished task's stated dates are still checked against its actual ones.

## Other rules
Dates
- A task is worked without a break, other than one before it resumes. So a link to its finish moves its
  start too. With no lag, or with a lead, such a link ignores days on which neither crew works.
- Work that's still to do never begins before the project's start.
- A milestone falls on the first working day that its links allow, so one that follows a Friday finish
  is on Monday.
- A link to the finish of a task under way is never out of sequence.

Rows
- Cost is shared by working days, and may be negative. Waiting periods and inserted milestones cost
  nothing.
- A lag from the start of a task under way only splits the work that's done. A longer one is a waiting
  period after a start milestone, so that it doesn't move with the rest.
- A link that holds a task until a day in its predecessor's break, or the day that it resumes, waits
  after the work that's done.

Pins
- A task's own `not_before` is reported as a pin. A later pin replaces it, and without calendars one
  that holds the task on a day off moves to its first working day.
- The status date is only given as a pin's reason if neither a link nor the task's own `not_before`
  gives the same day. A link that `--skip-finished` leaves out is only the reason if nothing else does.
- A started task's pin is on its start milestone, if it has one. A task under way gets a second pin, on
  its rest, if a link resumes it before its predecessor starts, or if only a link that's left out holds
  the rest.
- No link is invented to save a pin, even where splitting some other task could hold the date.

Delays
- Both models get the same news of a delay: the date on which the task now starts, or finishes. An
  overrun never moves the task's own start, or the day that it resumes.
- In the new schedule, a task starts with its first piece.
- With `--skip-finished`, delays are tried on the rows that are written. Without calendars, their days
  off can follow other rows than in the whole schedule, so the delays that are listed can differ.
- A delay may run past the year 9999. The report then gives a day off's year in five digits, but
  `--explain` refuses to list such dates.

Files
- An unknown field, a schedule with no tasks and a date after the year 9999 are refused. So are tasks
  that are linked in a circle, whatever the kinds of link, but two tasks may have several links in the
  same direction.
- A started task's `days` only says whether it's a milestone.
- `--out` replaces its file all at once, and can't be the original schedule, or the file that the
  report is redirected to.
