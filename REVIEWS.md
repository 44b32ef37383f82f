# Reviews

## 2027-01-09, at 4b6bde6
**No bug found.**

### What I tried
- **A separate model** that goes a day at a time, on 10,000 random schedules of up to 8 tasks, three
  quarters of them with a status date. Each ran with and without `--keep-calendars` and
  `--skip-finished`. It agreed on every task's days and cost, the CSV scheduled again, each pin and its
  reason, the links that are lost or out of sequence, and the slips and tasks off for 232,000 delays.
- **Stated dates,** right and a day out, on 1,000 schedules, and 576 mixes of the progress fields.
- **Odd input:** line breaks, quotes and escapes in names, extreme costs and leads, bad dates, repeated
  fields, loops, and JSON that's cut short, doubled or not in UTF-8.
- **Files:** `--out` as the input or the report, by name and through links, pipes, a full disk, the CSV
  as input, and six runs writing one file.
- **Size:** 10,000 tasks as a chain, a fan or a network took up to 3 s. With 60-day tasks on a three-day
  week (1.2 million rows) they took 95 s, as README.md warns. The owner has accepted today's speed.

### For the owner to decide
README.md or NOTES.md allows each of these, but they could hurt. The examples start on Monday
2027-03-01, with a Monday-to-Friday crew.

1. **A delay that isn't listed is only safe at the size that was tried.** A and B take 5 days each. B
   follows A by `FS-3`, and has `not_before` 2027-03-08. With `--keep-calendars`, the report shows no
   lost link and no delay that differs. With `--delay 4`, A's overrun costs 3 days in the original and
   none in the new schedule. Should the report name the links that don't follow an overrun?
2. **A lead from a task under way can stop following that task.** The status date is 2027-03-10. P takes
   5 days. A follows P, but started on 03-08 and has 2 days left. B takes 10 days, and follows A by
   `FS-2`. B then follows A's done work and a fixed wait, so nothing that happens to P or A moves it.
   The delays are listed (+3 against 0), but the link isn't listed as lost. Should it be?
3. **A milestone that's reached on its predecessor's last day is out of sequence.** A finished on 03-03,
   and M, which follows it, was reached on 03-03. Planners often record it so, and such rows could bury
   the real ones. Dating M 03-04 is refused if that's the status date. Should the last day be allowed?
4. **One Saturday's overtime stops the run.** An `actual_finish` of 03-06 is refused, as the ticket
   asked. The planner has to give a false date, or a calendar in which every Saturday is worked. Should
   a calendar be able to list extra working days?
5. **Predecessors that are moved ahead lose the file's order.** The file has X, A, B, C, and X links from
   C, B and A. The rows are C, B, A, X. So a handover milestone at the top of the file can reorder all of
   it. Should they keep their order where the links allow?

I also tried these gaps, and saw little harm. `--skip-finished` changed the table of delays in 1 of
3,000 schedules without calendars. `--explain` stops the run if a delay that differs passes the year
9999. The owner has already settled names that look like formulas, the days on which milestones fall,
and the days that an overrunning task is worked on.

### What's called proved
In a scratch copy, every claim still proved after each of these slips, so README.md now lists those
parts as only tested:
- pinning every task that hasn't started, with the reason `the original has this limit too`
- keeping the calendars without `--keep-calendars`, and taking them out with it
- leaving the links that are lost or out of sequence out of the report.
