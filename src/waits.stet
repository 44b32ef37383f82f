// Splits waiting periods at the status date, so that each row is all in the past or all still to
// come. It's the last step, since taking out the calendars adds waiting periods and stretches
// others.
import ./calendar { Day, Span }
import ./plan { Plan, Row, latest_finish }
import ./schedule { Task }

pub fn split_waits(source: Plan, today: Day) -> Plan {
  claim result.start == source.start and result.has_no_wait_across(today)
  claim if source.is_split_at(today) { result.is_split_at(today) }
  claim every dates: List<Span?> {
    if source.keeps(dates) { result.keeps(dates) }
  }

  claim every tasks: List<Task> {
    if source.suits_crews(tasks) { result.suits_crews(tasks) }
  }

  // No pin is added or lost.
  claim result.pin_count() == source.pin_count()

  var split = Plan(source.start), last_rows = List<Size>()
  for at, row in source.rows {
    span = source.dates[at]
    var rest = Row { ..row, after: row.after.map(earlier => last_rows[earlier]) }
    if row.role is :lag(_) | :days_off and span.start < today < span.finish {
      days_past = row.calendar.days_between(span.start, today)
      past = split.add(Row { ..rest, days: days_past })
      rest = Row { ..rest, days: row.days - days_past, after: [past] }
    }

    last_rows.push(split.add(rest))
  }

  split
}
