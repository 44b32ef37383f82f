// What each step of the builder needs and leaves, so that a task's rows come out on its dates.
part of builder

// Whether the task at `position` is to have rows, and they can meet these needs.
spec fn Builder.can_add(self, position: Int, needs: Needs) -> Bool {
  needs.end_within(@schedule, @dates, position)
    and not @handover.leaves_out(@schedule.tasks[position])
}

// Whether the route's waiting period, which begins at its anchor's row, ends at `time`.
spec fn Builder.is_end_of(self, route: Route, time: Int) -> Bool {
  row = @anchor_rows.get((route.predecessor, route.anchor)) else return false
  from = @plan.dates[row].finish
  if route.wait_days == 0 { return time == from }
  route.wait_calendar.days_worked(max(@plan.start, from), time) == route.wait_days
    and route.wait_calendar.works(time - 1)
}

// Whether a crew that its links free at `ready` begins at `start`, and needs any new pin for that.
spec fn begins_at(crew: Calendar, ready: Int, pin: Pin?, start: Int) -> Bool {
  from = max(ready, pin?.day else ready)
  is_needed = (pin?.reason else :given) is :given | :started or crew.days_worked(ready, from) > 0
  from <= start and crew.days_worked(from, start) == 0 and is_needed
}

spec fn Builder.starts_at(self, row: Row, crew: Calendar, start: Int) -> Bool {
  begins_at(crew, latest_finish(@plan.start, row.after, @plan.dates), row.pin, start)
}

// Whether a task with the dates `span` has done `days` of its work just at `time`.
spec fn has_done(task: Task, span: Span, days: Int, time: Day) -> Bool {
  if task.progress is :under_way(start, days_done) and days <= days_done {
    task.calendar.is_placed(Span { start, finish: time }, start, days)
  } else {
    task.calendar.is_placed(
      Span { ..span, finish: time },
      span.start,
      days - task.days_before_span(),
    )
  }
}

// Whether the task's first `days` of work are all done.
spec fn are_done(task: Task, days: Int) -> Bool {
  task.progress is :finished(_) or (task.progress is :under_way(_, days_done) and days <= days_done)
}

// What the original schedule says of one task's dates.
proof fn span_is_placed(builder: Builder, position: Int) {
  require 0 <= position < builder.dates.size

  spec task = builder.schedule.tasks[position]
  spec span = builder.dates[position]
  spec status_date = builder.schedule.status_date_or_start()
  claim task.calendar.is_placed(span, span.start, task.days_in_span)
  claim task.progress is :finished(_) or status_date <= span.start <= span.finish
  claim task.progress is :not_started or task.whole(span).start < status_date
  claim task.days_in_span == 0 or span.start < span.finish
}

// No part of a task's work ends after the task does, and none that's done after the status date.
proof fn ends_in_time(builder: Builder, position: Int, days: Int) {
  require 0 <= position < builder.dates.size

  spec task = builder.schedule.tasks[position]
  spec span = builder.dates[position]
  claim every time: Day {
    if 0 <= days <= task.days_before_span() + task.days_in_span
        and has_done(task, span, days, time) {
      time <= span.finish
        and if are_done(task, days) { time <= builder.schedule.status_date_or_start() }
    }
  }
}

// Whether `row` can be added as the task's first piece, and would start when the task does.
spec fn Builder.can_open(self, position: Int, row: Row) -> Bool {
  task = @schedule.tasks.get(position) else return false
  span = @dates.get(position) else return false
  not @handover.leaves_out(task)
    and row.task == position
    and row.role is :work
    and row.days == 0
    and identical(row.calendar, task.calendar)
    and row.is_done == (task.progress is not :not_started)
    and (row.is_done or row.pin?.reason is not some(:started))
    and @plan.has_rows(row.after)
    and row.may_follow(@plan.rows)
    and @starts_at(row, task.calendar, task.whole(span).start)
}

// Whether the row at `at` is the piece that ends the task's first `days` of work.
spec fn Builder.ends_days(self, at: Int, position: Int, days: Int) -> Bool {
  task = @schedule.tasks.get(position) else return false
  span = @dates.get(position) else return false
  @plan.is_piece(at, position)
    and has_done(task, span, days, @plan.dates[at].finish)
    and @plan.rows[at].is_done == are_done(task, days)
}

// Whether a piece of `days`, after `days_before` of the task's, is all done or all still to do.
spec fn fits_in(task: Task, days_before: Int, days: Int) -> Bool {
  days_before + days <= task.total_days()
    and (days > 0 or task.total_days() == 0)
    and not (days_before < task.days_before_span() < days_before + days)
}
