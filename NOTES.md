# Notes

## Open questions about the spec
- **Does the owner's tool have calendars?** The spec says that it only understands finish-to-start
  links, so by default every day counts in the new schedule, and a crew's days off become waiting
  periods. If it can give each task a calendar, `--keep-calendars` makes a much shorter schedule
  that responds to delays far more like the original.
- **What is a delay?** The spec gives no kind or size. Each task is tried with a late start and with
  an overrun, of 5 working days unless `--delay` says otherwise.
- **Which files do the two tools use?** The spec names none, so the command reads JSON and writes
  CSV.

## Rules that must always hold
1. With no delays, every task of mine starts and finishes on the same dates as it did.
2. A split task's pieces add up to its working days and its cost, to the cent.
3. The new links are all finish-to-start, and never form a loop.
4. I'm told of every date that was pinned, and a date is only pinned if no link holds it.
5. If a delay moves any task differently in the new schedule, the report says so.
