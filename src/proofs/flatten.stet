// Why taking the calendars out of a plan leaves each row's work between the same dates.
part of flatten

// Whether the row has no days off of its own, and neither a link nor a pin holds it past `start`.
spec fn can_start(flat: Plan, row: Row, start: Int) -> Bool {
  flat.has_rows(row.after)
    and row.may_follow(flat.rows)
    and (not row.is_done
      or (row.role is not :wait(_)
        and every earlier in row.after { flat.rows[earlier].role is not :wait(_) }))
    and row.may_be_pinned(latest_finish(flat.start, row.after, flat.dates))
    and row.calendar.works_every_day()
    and latest_finish(flat.start, row.after, flat.dates) <= start
    and (row.pin?.day else start) <= start
}

spec fn is_run_of(flat: Plan, at: Int, row: Row) -> Bool {
  0 <= at < flat.rows.size
    and flat.rows[at].task == row.task
    and flat.rows[at].role == row.role
    and flat.rows[at].is_done == row.is_done
}

// Whether the flat row at `at` is a part of `row`, which runs over `span`, or a wait that it needs.
// A part lies on days that `crew` works.
spec fn is_part_of(flat: Plan, at: Int, row: Row, crew: Calendar, span: Span) -> Bool {
  0 <= at < flat.rows.size
    and flat.rows[at].task == row.task
    and flat.rows[at].is_done == row.is_done
    and if flat.rows[at].role is :wait(_) {
      not row.is_done or flat.dates[at].start < flat.dates[at].finish <= span.finish
    } else {
      flat.rows[at].role == row.role
        and flat.rows[at].calendar.works_every_day()
        and crew.works_throughout(flat.dates[at])
        and (flat.dates[at].start == span.start or flat.dates[at].start < span.finish)
        and span.start <= flat.dates[at].start <= flat.dates[at].finish <= span.finish
    }
}

spec fn comes_from(flat: Plan, at: Int, source: Plan) -> Bool {
  any from in 0..source.rows.size {
    is_part_of(flat, at, source.rows[from], source.rows[from].calendar, source.dates[from])
  }
}

proof fn takes_its_days(crew: Calendar, from: Int, to: Int) {
  require from <= to
  decreases to - from
  claim crew.days_worked(from, to) <= to - from

  if from < to { takes_its_days(crew, from, to - 1) }
}

// A run that ends on a working day, and never resumes after a day off, has no day off in it.
proof fn is_unbroken(crew: Calendar, from: Int, to: Int) {
  require from < to, crew.works(to - 1)
  require every day in from + 1..to {
    if crew.works(day) { crew.works(day - 1) }
  }

  decreases to - from
  claim crew.days_worked(from, to) == to - from and every day in from..to { crew.works(day) }

  if from < to - 1 { is_unbroken(crew, from, to - 1) }
}
