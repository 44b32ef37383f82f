// Splits waiting periods at the status date, so that each row is all in the past or all still to
// come. It's the last step, since taking out the calendars adds waiting periods and stretches
// others.
import ./calendar { Day, Span }
import ./plan { Plan, Row, latest_finish }
import ./schedule { Task }

pub fn split_waits(source: Plan, status_date: Day) -> Plan {
  claim result.start == source.start and result.has_no_wait_across(status_date)
  claim if source.is_split_at(status_date) { result.is_split_at(status_date) }
  claim every dates: List<Span?> {
    if source.keeps(dates) { result.keeps(dates) }
  }

  claim every tasks: List<Task> {
    if source.suits_crews(tasks) { result.suits_crews(tasks) }
  }

  // No pin is added or lost.
  claim result.pin_count() == source.pin_count()

  var split = Plan(source.start), last_rows = List<Size>()
  for at, row in source.rows {
    invariant split.start == source.start and last_rows.size == at
    invariant split.has_no_wait_across(status_date)
    invariant split.pin_count() == source.rows[..at].count(done => done.pin is not none)
    invariant every done in 0..at {
      stands_for(split, last_rows[done], source, done)
        and split.dates[last_rows[done]].finish == source.dates[done].finish
    }

    invariant every added in 0..split.rows.size {
      any from in 0..at { stands_for(split, added, source, from) }
    }

    span = source.dates[at]
    var rest = Row { ..row, after: row.after.map(earlier => last_rows[earlier]) }
    prove latest_finish(split.start, rest.after, split.dates)
      == latest_finish(source.start, row.after, source.dates)
    if row.role is :wait(_) and span.start < status_date < span.finish {
      days_past = row.calendar.days_between(span.start, status_date)
      past = split.add(Row { ..rest, days: days_past })
      rest = Row { ..rest, days: row.days - days_past, after: [past] }
    }

    last_rows.push(split.add(rest))
    prove stands_for(split, last_rows[at], source, at)
    prove split.dates[last_rows[at]].finish == span.finish
  }

  split
}

// Whether the row at `at` is the source's row `from` on the same dates, or a part of that wait.
spec fn stands_for(split: Plan, at: Int, source: Plan, from: Int) -> Bool {
  row = split.rows.get(at) else return false
  original = source.rows.get(from) else return false
  row.task == original.task
    and row.role == original.role
    and row.is_done == original.is_done
    and identical(row.calendar, original.calendar)
    and (row.role is :wait(_) or split.dates[at] == source.dates[from])
}
