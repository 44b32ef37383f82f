# Notes

## Open questions about the spec
- **Does the owner's tool have calendars?** The spec says that it only understands finish-to-start
  links, so by default every day counts in the new schedule, and a crew's days off become waiting
  periods. If it can give each task a calendar, `--keep-calendars` makes a much shorter schedule
  that responds to delays far more like the original.
- **What is a delay?** The spec gives no kind or size. Each task is tried with a late start and with
  an overrun, of 3 working days unless `--delay` says otherwise.
- **Which files do the two tools use?** The spec names none, so the command reads JSON and writes
  CSV.
- **Is a task off if only its working days differ?** The report compares its start and its finish,
  which is its finish milestone if it has one. Without calendars, that misses two things. Listing
  the first would list most late starts, and `--keep-calendars` avoids both.
  - Five days' work from a Wednesday starts a day late. It still ends on the right day, but is now
    worked on Saturday and not on Monday.
  - B has 2 days, `not_before` Monday 8 March, and FF+6 from a milestone on 1 March, which is then 5
    days late. B's work ends on the 13th and not the 15th, but its finish milestone is on the 15th.
- **When in the day does a milestone fall, in each tool?** Here one that follows a Friday finish is
  on Monday, and can set the project's finish. An inserted finish milestone is on the Friday, and
  only its name marks it out in the CSV. A tool that dates all milestones alike will show one kind
  on another day. Also, an FF link from that Monday milestone to a task that ends on the Friday is
  lost, and reported as lost.
- **Should the original's dates be read, and checked?** They're worked out from its links by the
  rules below. If the managers' tool has other rules, as for lags or milestones, the dates that are
  kept aren't the ones that it shows, and nothing says so.
- **May a link be invented to save a pin?** C finishes with B, which follows A, and C has to start
  while A is under way. It's pinned. Splitting A could hold it, by a link that the original lacks.
- **Will the CSV be opened in a spreadsheet?** Names are written unchanged, for importing, so a
  spreadsheet would take one that begins with `=` as a formula.

## Rules that must always hold
1. With no delays, every task of mine starts and finishes on the same dates as it did.
2. A split task's pieces add up to its working days and its cost, to the cent.
3. The new links are all finish-to-start, and never form a loop.
4. I'm told of every date that was pinned, and a date is only pinned if no link holds it.
5. If a delay moves any task differently in the new schedule, the report says so.

## Other rules
- Every task is as early as it can be, never before the project's start, and is worked without a
  break. So a link to its finish moves its start too.
- A milestone falls on the morning of the first working day that its links allow, so one that follows
  a Friday finish is on Monday. An inserted finish milestone is dated on its task's last day.
- A link to a finish with no lag, or with a lead, ignores days on which neither crew works.
- Tasks that are linked in a circle are refused, whatever the kinds of link. Two tasks may have
  several links in the same direction.
- An overrun never moves the task's own start.
- Both models get the same news of a delay: the date on which the task now starts, or finishes.
- In the new schedule a task starts with its first piece, and finishes with its finish milestone if
  it has one.
- A task's own `not_before` is kept and reported as a pin. A later pin replaces it, and without
  calendars one that holds the task on a day off moves to its first working day.
- Cost is shared by working days, to the cent, and may be negative. Waiting periods and inserted
  milestones cost nothing.
- Rows follow the order of the file, except that predecessors are moved ahead.
- An unknown field, a schedule with no tasks and a date after the year 9999 are refused.
- `--out` replaces its file all at once, and can't be the original schedule, or the file that the
  report is redirected to.
