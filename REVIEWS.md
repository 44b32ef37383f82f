# Reviews

## 2027-01-09, at 4b6bde6
**No bug found.**

### What I tried
- **A separate model** that goes a day at a time, on 10,000 random schedules of up to 8 tasks, three
  quarters of them with a status date. Each ran with and without `--keep-calendars` and
  `--skip-finished`. It agreed on every task's days and cost, the CSV scheduled again, each pin and its
  reason, the links that are lost or out of sequence, and the slips and tasks off for 232,000 delays.
- **Stated dates,** right and a day out, on 1,000 schedules, and 576 mixes of the progress fields.
- **Odd input:** line breaks, quotes and escapes in names, extreme costs and leads, bad dates, repeated
  fields, loops, and JSON that's cut short, doubled or not in UTF-8.
- **Files:** `--out` as the input or the report, by name and through links, pipes, a full disk, the CSV
  as input, and six runs writing one file.
- **Size:** 10,000 tasks as a chain, a fan or a network took up to 3 s. With 60-day tasks on a three-day
  week (1.2 million rows) they took 95 s, as README.md warns. The owner has accepted today's speed.

### For the owner to decide
README.md or NOTES.md allows each of these, but they could hurt. The examples start on Monday
2027-03-01, with a Monday-to-Friday crew.

1. **A delay that isn't listed is only safe at the size that was tried.** A and B take 5 days each. B
   follows A by `FS-3`, and has `not_before` 2027-03-08. With `--keep-calendars`, the report shows no
   lost link and no delay that differs. With `--delay 4`, A's overrun costs 3 days in the original and
   none in the new schedule. Should the report name the links that don't follow an overrun?
2. **A lead from a task under way can stop following that task.** The status date is 2027-03-10. P takes
   5 days. A follows P, but started on 03-08 and has 2 days left. B takes 10 days, and follows A by
   `FS-2`. B then follows A's done work and a fixed wait, so nothing that happens to P or A moves it.
   The delays are listed (+3 against 0), but the link isn't listed as lost. Should it be?
3. **A milestone that's reached on its predecessor's last day is out of sequence.** A finished on 03-03,
   and M, which follows it, was reached on 03-03. Planners often record it so, and such rows could bury
   the real ones. Dating M 03-04 is refused if that's the status date. Should the last day be allowed?
4. **One Saturday's overtime stops the run.** An `actual_finish` of 03-06 is refused, as the ticket
   asked. The planner has to give a false date, or a calendar in which every Saturday is worked. Should
   a calendar be able to list extra working days?
5. **Predecessors that are moved ahead lose the file's order.** The file has X, A, B, C, and X links from
   C, B and A. The rows are C, B, A, X. So a handover milestone at the top of the file can reorder all of
   it. Should they keep their order where the links allow?

I also tried these gaps, and saw little harm. `--skip-finished` changed the table of delays in 1 of
3,000 schedules without calendars. `--explain` stops the run if a delay that differs passes the year
9999. The owner has already settled names that look like formulas, the days on which milestones fall,
and the days that an overrunning task is worked on.

### What's called proved
In a scratch copy, every claim still proved after each of these slips, so README.md now lists those
parts as only tested:
- pinning every task that hasn't started, with the reason `the original has this limit too`
- keeping the calendars without `--keep-calendars`, and taking them out with it
- leaving the links that are lost or out of sequence out of the report.

## 2027-01-09, second review, at 44c2fe7
**No bug found.** I looked where the review above didn't.

### What I tried
- **The rest of the report,** against a new model that goes a day at a time and works from the CSV. It
  agreed on "Furthest off" and its ties, the order of the delays, the heading's counts and every row of
  `--explain`. That was 12,000 schedules of up to 35 tasks, each with no progress, progress as planned
  and progress off plan, and 615,000 delays of 1 to 60 days. They had shutdowns of up to 25 days,
  one-day weeks, repeated links, and dates around 1970, 2100 and a leap day.
- **Monthly handovers.** Recording progress just as planned, at a random status date, never changed a
  date or put a link out of sequence.
- **Earlier versions.** Without `--skip-finished`, both outputs were the same as at 0c40feb, before that
  ticket (18,000 runs). With no status date, they were the same as at c51b351 (12,000 runs).
- **The command line:** options in any order, joined or repeated, `-` as a file, odd file names, closed
  outputs, and `--out` as the file behind standard input or standard error. No file was lost.
- **Input that could be misread:** `10.005`, `1e3`, `5.0`, numbers past 64 bits, nulls, and dates with
  times. Each was read exactly or refused. The loop that's named was a real one in 1,251 random cases.
- **Size:** 10,000 tasks with up to 500,000 links, or 500 holidays a calendar, took 2 to 13 s. One chain
  of 10,000 long tasks (250,000 to 280,000 rows) took 29 to 32 s, a little over README.md's 25.

### For the owner to decide
The documents allow each of these, but they could hurt. The first two depend on the owner's tool, which
I don't have. The examples start on Monday 2027-03-01, with a Monday-to-Friday crew.

1. **With `--keep-calendars`, the file can need a calendar that the planner never defined.** A and B take
   5 days each, and B follows A by `FF`. C takes 2 days on a weekend crew, and follows B. B's finish
   milestone has the calendar `every day`, but README.md only says to give the tool "the same
   calendars". If the tool puts that row on the site's calendar, C starts on 03-13 and not 03-06.
   Should the report list the calendars that the file uses?
2. **Some rows in the past aren't marked `done`.** The status date is 2027-03-10. A started on 03-01 and
   has 3 days left, and B follows it by `SS`. A's first four rows are a `milestone` (03-01), `done`,
   `wait` (03-06) and `done`. A tool that moves every row that isn't done up to the status date would
   push A's rest back. Should start milestones and waits that are over be marked too?
3. **A task that finished out of sequence frees all that follows it.** A takes 10 days, B follows A, and
   C follows B. The status date is 2027-03-02, and only B has been done, on 03-01. C then starts on
   03-02, beside A, in both models. The report lists B's link, but doesn't say that C no longer waits
   for A. Should it?

I also tried this gap, and saw little harm. An `FF` link from a milestone is kept if the milestone falls
on a Friday, but lost if it falls on a Monday, since the task may then end on the Friday before. The
report lists the link and its delays.
