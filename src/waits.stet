// Splits waiting periods at the status date, and marks those before it as done. It's the last step,
// since taking out the calendars adds waiting periods and stretches others.
import ./calendar { Day, Span }
import ./plan { Plan, Row, is_scheduled, latest_finish }
import ./schedule { Task }

pub fn split_waits(source: Plan, status_date: Day) -> Plan {
  proved require source.is_split_except_for_waits(status_date)
  claim result.start == source.start and result.is_split_at(status_date)
  claim every dates: List<Span?> {
    if source.keeps(dates) { result.keeps(dates) }
  }

  claim every tasks: List<Task> {
    if source.suits_crews(tasks) { result.suits_crews(tasks) }
  }

  // No pin is added or lost.
  claim result.pin_count() == source.pin_count()

  var split = Plan(source.start), last_rows = List<Size>()
  for at, row in source.rows {
    invariant split.start == source.start and last_rows.size == at
    invariant split.is_split_at(status_date)
    invariant every done in 0..at {
      stands_for(split, last_rows[done], source, done)
        and split.dates[last_rows[done]].finish == source.dates[done].finish
    }

    invariant every added in 0..split.rows.size {
      any from in 0..at { stands_for(split, added, source, from) }
    }

    // Done work still follows no other task, as the waits that lead to it aren't split.
    invariant every done in 0..at {
      if source.rows[done].is_done
          and source.rows[done].stays_in(source.rows[done].task, source.rows) {
        split.rows[last_rows[done]].stays_in(source.rows[done].task, split.rows)
      }
    }

    span = source.dates[at]
    moved = Row { ..row, after: row.after.map(earlier => last_rows[earlier]) }
    prove latest_finish(split.start, moved.after, split.dates)
      == latest_finish(source.start, row.after, source.dates)
    last_rows.push(
      if row.role is :wait(_) {
        add_wait(edit split, moved, span, status_date)
      } else {
        split.add(moved)
      }
    )

    prove stands_for(split, last_rows[at], source, at)
  }

  split
}

// Adds a wait that runs over `span`, in two rows if the status date is inside it. Returns the last.
fn add_wait(edit split: Plan, take wait: Row, span: Span, status_date: Day) -> Size {
  proved require wait.role is :wait(_) and wait.pin is none and split.has_rows(wait.after)
  proved require is_scheduled(split.start, wait, split.dates, span)
    and split.is_split_at(status_date)
  claim split.extends(old split) and split.is_split_at(status_date)
  claim split.pin_count() == (old split).pin_count()
  claim (old split).rows.size <= result < split.rows.size
    and split.dates[result].finish == span.finish
  claim span.finish > status_date or split.rows[result].after == (old wait).after
  claim every added in (old split).rows.size..split.rows.size {
    is_made_from(split.rows[added], old wait)
  }

  if span.start >= status_date { return split.add(Row { ..wait, is_done: false }) }
  if span.finish <= status_date { return split.add(Row { ..wait, is_done: true }) }

  days_past = wait.calendar.days_between(span.start, status_date)
  past = split.add(Row { ..wait, days: days_past, is_done: true })
  split.add(Row { ..wait, days: wait.days - days_past, after: [past], is_done: false })
}

spec fn is_made_from(row: Row, original: Row) -> Bool {
  row.task == original.task
    and row.role == original.role
    and identical(row.calendar, original.calendar)
}

// Whether the row at `at` is the source's row `from` on the same dates, or a part of that wait.
spec fn stands_for(split: Plan, at: Int, source: Plan, from: Int) -> Bool {
  row = split.rows.get(at) else return false
  original = source.rows.get(from) else return false
  is_made_from(row, original)
    and (row.role is :wait(_)
      or (split.dates[at] == source.dates[from] and row.is_done == original.is_done))
}
