// Takes the calendars out of a plan, for a tool in which every day counts. Work is split around its
// crew's days off, and those become waiting periods.
import ./calendar { Calendar, Day, Span }
import ./pieces
import ./plan { Pin, Plan, Row, latest_finish }
import ./schedule { Task }

part proofs/flatten

pub fn flatten(source: Plan) -> Plan {
  proved require source.has_no_done_wait()
  claim result.start == source.start
  claim every dates: List<Span?> {
    if source.keeps(dates) { result.keeps(dates) }
  }

  claim every tasks: List<Task> {
    if source.has_calendars_of(tasks) { result.avoids_days_off(tasks) }
  }

  claim every day: Day {
    if source.is_split_except_for_waits(day) { result.is_split_except_for_waits(day) }
  }

  // No pin is added or lost.
  claim result.pin_count() == source.pin_count()

  every_day = Frozen.of(Calendar.every_day())
  var flat = Plan(source.start), last_rows = List<Size>()
  for at, row in source.rows {
    invariant flat.start == source.start and last_rows.size == at
    invariant every done in 0..at {
      last_rows[done] < flat.rows.size
        and flat.dates[last_rows[done]].finish == source.dates[done].finish
        and is_run_of(flat, last_rows[done], source.rows[done])
    }

    // Each flat row so far lies within the row that it was made from.
    invariant every added in 0..flat.rows.size { comes_from(flat, added, source) }
    invariant every done in 0..at {
      if source.rows[done].role is :work { flat.spans(source.rows[done].task, source.dates[done]) }
    }

    spec before = flat
    after = row.after.map(earlier => last_rows[earlier])
    prove latest_finish(flat.start, after, flat.dates)
      == latest_finish(source.start, row.after, source.dates)
    moved = Row { ..row, calendar: every_day, after }
    span = source.dates[at]
    last_rows.push(
      if row.role is :wait(:lag(_)) {
        flat.add(Row { ..moved, days: span.finish - flat.ready_time(after, flat.dates) })
      } else {
        add_runs(edit flat, moved, row.calendar, span)
      }
    )

    prove flat.extends(before)
    prove if row.role is :work { flat.spans(row.task, span) }
  }

  flat
}

// Adds a row for each unbroken run of the crew's working days, and returns the last.
fn add_runs(edit flat: Plan, take row: Row, crew: Calendar, span: Span) -> Size {
  proved require can_start(flat, row, span.start) and crew.is_placed(span, span.start, row.days)
  claim flat.extends(old flat) and (old flat).rows.size <= result < flat.rows.size
  claim flat.dates[result].finish == span.finish and is_run_of(flat, result, old row)
  claim flat.pin_count() == (old flat).pin_count() + Int((old row).pin is not none)
  claim every added in (old flat).rows.size..flat.rows.size {
    is_part_of(flat, added, old row, crew, span)
  }

  claim if (old row).role is :work { flat.spans((old row).task, span) }

  var next = row, time = span.start
  spec var first = 0
  breaks = breaks_in(crew, span)
  parts = pieces.split(row.days, row.cost, breaks)
  for at, piece in parts {
    invariant flat.pin_count() + Int(next.pin is not none)
      == (old flat).pin_count() + Int(row.pin is not none)
    invariant crew.is_placed(
      Span { start: span.start, finish: time },
      span.start,
      parts[..at].sum(part => part.days),
    )

    invariant if at > 0 {
      next.after.size == 1
        and (old flat).rows.size <= next.after[0]
        and is_run_of(flat, next.after[0], row)
        and is_run_of(flat, first, row)
        and flat.dates[first].start == span.start
    }

    invariant if at == parts.size { flat.dates[next.after[0]].finish == span.finish }

    run = crew.place(time, piece.days)
    prove run.finish <= span.finish
    proof takes_its_days(crew, run.start, run.finish)

    // No day off is left in the run, so it ends on the same day without the crew's calendar.
    prove every day in run.start + 1..run.finish {
      if crew.works(day) { crew.works(day - 1) }
    }

    proof if row.days > 0 { is_unbroken(crew, run.start, run.finish) }
    prove crew.works_throughout(run)

    spec before = flat
    latest = add_at(edit flat, Row { ..next, days: piece.days, cost: piece.cost }, run.start)
    prove every added in before.rows.size..latest { is_part_of(flat, added, row, crew, span) }
    prove is_part_of(flat, latest, row, crew, span)
    spec first = if at == 0 { Int(latest) } else { first }
    next = Row { ..next, pin: none, after: [latest] }
    time = run.finish
  }

  next.after[0]
}

// How many days' work is done each time the crew stops for a day off.
fn breaks_in(crew: Calendar, span: Span) -> List<Int> {
  claim every day in span.start + 1..span.finish {
    if crew.works(day) and not crew.works(day - 1) {
      any cut in result { cut == crew.days_worked(span.start, day) }
    }
  }

  var breaks = List<Int>()
  for day in span.start + 1..span.finish {
    if crew.is_working(day) and not crew.is_working(day - 1) {
      breaks.push(crew.days_between(span.start, day))
    }
  }

  breaks
}

// Adds a row that has to start at `start`, where only days off keep it from starting sooner.
fn add_at(edit flat: Plan, take row: Row, start: Day) -> Size {
  proved require can_start(flat, row, start)
  claim flat.extends(old flat) and (old flat).rows.size <= result and result == flat.rows.size - 1
  claim is_run_of(flat, result, old row)
  claim flat.pin_count() == (old flat).pin_count() + Int((old row).pin is not none)
  claim flat.dates[result].start == start and flat.dates[result].finish == start + (old row).days
  claim every added in (old flat).rows.size..result {
    flat.rows[added].task == (old row).task
      and flat.rows[added].role is :wait(:days_off)
      and flat.rows[added].is_done == (old row).is_done
      and flat.dates[added].start < flat.dates[added].finish <= start
  }

  ready = flat.ready_time(row.after, flat.dates)
  if row.pin is some(pin) and pin.day > ready {
    return flat.add(Row { ..row, pin: Pin { ..pin, day: start } })
  }

  if ready == start { return flat.add(row) }

  // Only the rows that run up to the days off lead to them, so that the others keep their float.
  latest = row.after.filter(earlier => flat.dates[earlier].finish == ready)
  others = row.after.filter(earlier => flat.dates[earlier].finish < ready)

  // Days off before done work are done too, since what's done follows nothing that's still to do.
  days_off = flat.add(Row {
    task: row.task,
    role: :wait(:days_off),
    calendar: row.calendar,
    days: start - ready,
    after: latest,
    is_done: row.is_done,
  })

  flat.add(Row { ..row, after: others + [days_off] })
}
