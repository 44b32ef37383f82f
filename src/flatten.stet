// Takes the calendars out of a plan, for a tool in which every day counts. Work is split around its
// crew's days off, and those become waiting periods.
import ./calendar { Calendar, Day, Span }
import ./pieces
import ./plan { Pin, Plan, Row }

pub fn flatten(source: Plan) -> Plan {
  every_day = Frozen.of(Calendar.every_day())
  var flat = Plan(source.start), last_rows = List<Size>()
  for at, row in source.rows {
    after = row.after.map(earlier => last_rows[earlier])
    moved = Row { ..row, calendar: every_day, after }
    span = source.dates[at]
    last_rows.push(
      if row.role is :lag(_) {
        flat.add(Row { ..moved, days: span.finish - flat.ready_time(after, flat.dates) })
      } else {
        add_runs(edit flat, moved, row.calendar, span)
      }
    )
  }

  flat
}

// Adds a row for each unbroken run of the crew's working days, and returns the last.
fn add_runs(edit flat: Plan, take row: Row, crew: Calendar, span: Span) -> Size {
  proved require flat.has_rows(row.after)
  claim (old flat).rows.size <= result < flat.rows.size

  var next = row, time = span.start
  for piece in pieces.split(row.days, row.cost, breaks_in(crew, span)) {
    run = crew.place(time, piece.days)
    added = add_at(edit flat, Row { ..next, days: piece.days, cost: piece.cost }, run.start)
    next = Row { ..next, pin: none, after: [added] }
    time = run.finish
  }

  next.after[0]
}

// How many days' work is done each time the crew stops for a day off.
fn breaks_in(crew: Calendar, span: Span) -> List<Int> {
  var breaks = List<Int>()
  for day in span.start + 1..span.finish {
    if crew.is_working(day) and not crew.is_working(day - 1) {
      breaks.push(crew.days_between(span.start, day))
    }
  }

  breaks
}

// Adds a row that has to start at `start`, where only days off keep it from starting sooner.
fn add_at(edit flat: Plan, take row: Row, start: Day) -> Size {
  proved require flat.has_rows(row.after)
  claim (old flat).rows.size <= result < flat.rows.size

  ready = flat.ready_time(row.after, flat.dates)
  if row.pin is some(pin) and pin.day > ready {
    return flat.add(Row { ..row, pin: Pin { ..pin, day: start } })
  }

  if ready == start { return flat.add(row) }

  // Only the rows that run up to the days off lead to them, so that the others keep their float.
  latest = row.after.filter(earlier => flat.dates[earlier].finish == ready)
  others = row.after.filter(earlier => flat.dates[earlier].finish < ready)
  days_off = flat.add(Row {
    task: row.task,
    role: :days_off,
    calendar: row.calendar,
    days: start - ready,
    after: latest,
  })

  flat.add(Row { ..row, after: others + [days_off] })
}
