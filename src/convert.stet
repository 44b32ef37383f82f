// Builds the finish-to-start plan for a schedule. Each row keeps its crew's calendar.
import ./calendar { Calendar, Day, Span }
import ./pieces
import ./plan { Pin, Plan, Row, latest_finish }
import ./routes { Anchor, Route }
import ./schedule { Schedule, Task }

// What the links ask of one task.
type Needs {
  to_start: List<Route>,
  to_finish: List<Route>,
  anchors: Set<Anchor> = Set(),  // Where routes to other tasks leave it.
}

// Whether no route would hold the task later than its original dates.
spec fn Needs.end_within(self, schedule: Schedule, dates: [Span], span: Span) -> Bool {
  (every route in @to_start { route.ends_by(schedule, dates, span.start) })
    and every route in @to_finish { route.ends_by(schedule, dates, span.finish) }
}

fn find_needs(schedule: Schedule, dates: [Span]) -> List<Needs> {
  proved require schedule.are_dates(dates)
  claim result.size == dates.size
  claim every at in 0..dates.size { result[at].end_within(schedule, dates, dates[at]) }

  var needs = List<Needs>()
  for at, task in schedule.tasks {
    invariant needs.size == at
    invariant every done in 0..at { needs[done].end_within(schedule, dates, dates[done]) }

    to_start =
      task.open_links().filter_map(link => routes.route_to_start(schedule, dates, at, link))
    to_finish =
      task.open_links().filter_map(link => routes.route_to_finish(schedule, dates, at, link))
    for route in to_start + to_finish { needs[route.predecessor].anchors.add(route.anchor) }
    needs.push(Needs { to_start, to_finish })
  }

  needs
}

type Builder {
  plan: Plan,
  // The row that finishes at each anchor of each task so far.
  anchor_rows: Map<(Size, Anchor), Size> = Map(),
}
  claim every _, row in @anchor_rows { row < @plan.rows.size }

// Whether each anchor's row finishes when the original task reaches that anchor.
spec fn Builder.has_anchors_of(self, schedule: Schedule, dates: [Span]) -> Bool {
  @plan.start == schedule.start and every key, row in @anchor_rows {
    key.0 < dates.size
      and key.0 < schedule.tasks.size
      and schedule.start <= @plan.dates[row].finish
      and key.1.is_at(schedule.tasks[key.0], dates[key.0], @plan.dates[row].finish)
  }
}

// Whether the route's waiting period, which begins at its anchor's row, ends at `time`.
spec fn Builder.is_end_of(self, route: Route, time: Int) -> Bool {
  row = @anchor_rows.get((route.predecessor, route.anchor)) else return false
  from = @plan.dates[row].finish
  if route.wait_days == 0 { return time == from }
  route.wait_calendar.days_worked(max(@plan.start, from), time) == route.wait_days
    and route.wait_calendar.works(time - 1)
}

// Adds any waiting periods that these routes need, and returns the rows that they end with.
fn Builder.follow(edit self, task: Size, wanted: [Route]) -> List<Size> {
  claim @plan.has_rows(result) and @plan.extends(old @plan)
  claim identical(@anchor_rows, old @anchor_rows)
  claim every at in (old @plan).rows.size..@plan.rows.size {
    @plan.rows[at].task == task and @plan.rows[at].role is :lag(_)
  }

  claim every end in result {
    any route in wanted { (old self).is_end_of(route, @plan.dates[end].finish) }
  }

  var ends = List<Size>()
  for route in wanted {
    var end = @anchor_rows.get((route.predecessor, route.anchor)) else panic("it was asked for")
    if route.wait_days > 0 {
      end = @plan.add(Row {
        task,
        role: :lag(route.predecessor),
        calendar: route.wait_calendar,
        days: route.wait_days,
        after: [end],
      })
    }

    ends.push_unique(end)
  }

  ends
}

// Whether a crew that its links free at `ready` begins at `start`, and needs any new pin for that.
spec fn begins_at(crew: Calendar, ready: Int, pin: Pin?, start: Int) -> Bool {
  from = max(ready, pin?.day else ready)
  is_needed = (pin?.reason else :given) is :given | :started or crew.days_worked(ready, from) > 0
  from <= start and crew.days_worked(from, start) == 0 and is_needed
}

// A task keeps its own earliest date. It gets a new pin only if it would otherwise start too soon.
fn choose_pin(schedule: Schedule, dates: [Span], position: Size, ready: Int) -> Pin? {
  spec own = schedule.tasks[position]
  spec is_free = schedule.are_dates(dates) and ready <= dates[position].start
  claim if is_free {
    begins_at(own.calendar, ready, result, dates[position].start)
  }

  // A new pin is on a date that the task's own limit doesn't hold either.
  claim if is_free and result is some(pin) {
    match pin.reason {
      :given => own.not_before == pin.day
      :started => false
      :stands_in_for(_) | :status_date =>
        own.calendar.days_worked(max(ready, own.not_before else ready), pin.day) > 0
    }
  }

  task = schedule.tasks[position]
  start = dates[position].start
  if task.calendar.next_working_day(max(ready, task.not_before else ready)) == start {
    return task.not_before.map(day => Pin { day, reason: :given })
  }

  latest = task.links.max_by(link => schedule.earliest_start(task, link, dates))
  if latest is some(link)
      and task.calendar.next_working_day(schedule.earliest_start(task, link, dates)) == start {
    return Pin { day: start, reason: :stands_in_for(link) }
  }

  Pin { day: start, reason: :status_date }
}

// Whether the pieces from `first` to `last` do `days` of the task's work, beginning at `start`.
spec fn Builder.has_done(
  self,
  position: Int,
  task: Task,
  first: Int,
  last: Int,
  start: Day,
  days: Int,
) -> Bool {
  @plan.is_piece(first, position)
    and @plan.is_piece(last, position)
    and @plan.dates[first].start == start
    and task.calendar.is_placed(Span { start, finish: @plan.dates[last].finish }, start, days)
}

fn Builder.add_task(edit self, schedule: Schedule, dates: [Span], position: Size, needs: Needs) {
  proved require schedule.are_dates(dates) and position < dates.size
  proved require needs.end_within(schedule, dates, dates[position])
  proved require @has_anchors_of(schedule, dates) and @plan.stays_within(dates)
  claim @has_anchors_of(schedule, dates) and @plan.stays_within(dates)
  claim @plan.extends(old @plan) and @plan.spans(position, dates[position])
  claim if (old @plan).has_calendars_of(schedule.tasks) { @plan.has_calendars_of(schedule.tasks) }

  task = schedule.tasks[position]
  spec span = dates[position]
  prove task.calendar.is_placed(span, span.start, task.days) and span.start >= schedule.start
  var after = @follow(position, needs.to_start)
  prove every end in after { @plan.dates[end].finish <= span.start }
  var pin: Pin? = if task.actual_start() is some(day) {
    Pin { day, reason: :started }
  } else {
    choose_pin(schedule, dates, position, @plan.ready_time(after, @plan.dates))
  }

  is_done = task.progress is :finished(_)
  blank = Row { task: position, role: :work, calendar: task.calendar, is_done }

  if task.days > 0 and needs.anchors.has(:start) {
    milestone = @plan.add(Row { ..blank, role: :start_milestone, pin: pin.take(), after })
    @anchor_rows[(position, :start)] = milestone
    after = [milestone]
  }

  var days_done = 0
  parts = pieces.split(task.days, task.cost, cuts_among(needs.anchors))
  spec first = @plan.rows.size
  for at, piece in parts {
    invariant @has_anchors_of(schedule, dates) and @plan.stays_within(dates)
    invariant @plan.extends(old @plan) and @plan.has_rows(after) and @plan.rows.size == first + at
    invariant days_done == parts[..at].sum(part => part.days)
    invariant if at == 0 {
      begins_at(task.calendar, latest_finish(schedule.start, after, @plan.dates), pin, span.start)
    } else {
      pin is none
        and after.size == 1
        and @has_done(position, task, first, after[0], span.start, days_done)
    }

    prove days_done + piece.days <= task.days
    row = @plan.add(Row { ..blank, days: piece.days, cost: piece.cost, pin: pin.take(), after })
    prove @has_done(position, task, first, row, span.start, days_done + piece.days)
    prove span.start <= @plan.dates[row].start <= @plan.dates[row].finish <= span.finish
    days_done += piece.days
    if days_done < task.days { @anchor_rows[(position, :cut(days_done))] = row }
    after = [row]
  }

  spec last = after[0]
  prove @plan.dates[last].finish == span.finish
  if not needs.to_finish.is_empty() {
    after.append(@follow(position, needs.to_finish))

    // On the crew's calendar, this would slip from Friday evening to Monday morning.
    calendar = Frozen.of(Calendar.every_day())
    after = [@plan.add(Row { ..blank, role: :finish_milestone, calendar, after })]
  }

  prove @plan.dates[after[0]].finish == span.finish
  prove @plan.is_piece(last, position) and @plan.dates[last].finish == span.finish
  @anchor_rows[(position, :finish)] = after[0]
  if task.days == 0 { @anchor_rows[(position, :start)] = after[0] }
}

fn cuts_among(anchors: Set<Anchor>) -> List<Int> {
  anchors.keys().filter_map(anchor => if anchor is :cut(days) { Int(days) } else { none })
}

// `dates` are the schedule's own.
pub fn convert(schedule: Schedule, dates: [Span]) -> Plan {
  proved require schedule.are_dates(dates)
  claim result.start == schedule.start and result.keeps(dates)
  claim result.has_calendars_of(schedule.tasks)

  var builder = Builder { plan: Plan(schedule.start) }
  for position, needs in find_needs(schedule, dates) {
    invariant every done in 0..position { builder.plan.spans(done, dates[done]) }

    builder.add_task(schedule, dates, position, needs)
  }

  builder.plan
}
