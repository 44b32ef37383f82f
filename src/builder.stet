// The conversion's first step, which builds finish-to-start rows that keep their crews' calendars.
import ./calendar { Calendar, Day, Span }
import ./handover { Handover }
import ./pieces
import ./plan { Pin, Plan, Row, latest_finish }
import ./routes { Anchor, Route }
import ./schedule { Link, Schedule, Task }

// What the links ask of one task.
type Needs {
  to_start: List<Route>,
  to_finish: List<Route>,
  anchors: Set<Anchor> = Set(),  // Where routes to other tasks leave it.
}

// Whether no route would hold the task later than its original dates, or hold a finished one at
// all, or a milestone's finish.
spec fn Needs.end_within(self, schedule: Schedule, dates: [Span], position: Int) -> Bool {
  task = schedule.tasks.get(position) else return false
  span = dates.get(position) else return false
  (task.progress is not :finished(_) or (@to_start.is_empty() and @to_finish.is_empty()))
    and (task.days_in_span > 0 or @to_finish.is_empty())
    and (every route in @to_start { route.ends_by(schedule, dates, span.start) })
    and every route in @to_finish { route.ends_by(schedule, dates, span.finish) }
}

fn find_needs(schedule: Schedule, dates: [Span], handover: Handover) -> List<Needs> {
  proved require schedule.are_dates(dates)
  claim result.size == dates.size
  claim every at in 0..dates.size { result[at].end_within(schedule, dates, at) }

  var needs = List<Needs>()
  for at, task in schedule.tasks {
    invariant needs.size == at
    invariant every done in 0..at { needs[done].end_within(schedule, dates, done) }

    links = handover.links_to_carry(schedule, task)
    to_start = links.filter_map(link => routes.route_to_start(schedule, dates, at, link))
    to_finish = links.filter_map(link => routes.route_to_finish(schedule, dates, at, link))
    for route in to_start + to_finish { needs[route.predecessor].anchors.add(route.anchor) }
    needs.push(Needs { to_start, to_finish })
  }

  needs
}

type Builder {
  plan: Plan,
  // The row that finishes at each anchor of each task so far.
  anchor_rows: Map<(Size, Anchor), Size> = Map(),
}
  claim every _, row in @anchor_rows { row < @plan.rows.size }

// Whether each anchor's row finishes when the original task reaches that anchor.
spec fn Builder.has_anchors_of(self, schedule: Schedule, dates: [Span]) -> Bool {
  @plan.start == schedule.start and every key, row in @anchor_rows {
    key.0 < dates.size
      and key.0 < schedule.tasks.size
      and schedule.start <= @plan.dates[row].finish
      and key.1.is_at(schedule.tasks[key.0], dates[key.0], @plan.dates[row].finish)
  }
}

// Whether the route's waiting period, which begins at its anchor's row, ends at `time`.
spec fn Builder.is_end_of(self, route: Route, time: Int) -> Bool {
  row = @anchor_rows.get((route.predecessor, route.anchor)) else return false
  from = @plan.dates[row].finish
  if route.wait_days == 0 { return time == from }
  route.wait_calendar.days_worked(max(@plan.start, from), time) == route.wait_days
    and route.wait_calendar.works(time - 1)
}

// Adds any waiting periods that these routes need, and returns the rows that they end with.
fn Builder.follow(edit self, task: Size, wanted: [Route]) -> List<Size> {
  claim @plan.has_rows(result) and @plan.extends(old @plan)
  claim identical(@anchor_rows, old @anchor_rows)
  claim every at in (old @plan).rows.size..@plan.rows.size {
    @plan.rows[at].task == task
      and @plan.rows[at].role is :wait(:lag(_))
      and not @plan.rows[at].is_done
  }

  claim every end in result {
    any route in wanted { (old self).is_end_of(route, @plan.dates[end].finish) }
  }

  var ends = List<Size>()
  for route in wanted {
    var end = @anchor_rows.get((route.predecessor, route.anchor)) else panic("it was asked for")
    if route.wait_days > 0 {
      end = @plan.add(Row {
        task,
        role: :wait(:lag(route.predecessor)),
        calendar: route.wait_calendar,
        days: route.wait_days,
        after: [end],
      })
    }

    ends.push_unique(end)
  }

  ends
}

// Whether a crew that its links free at `ready` begins at `start`, and needs any new pin for that.
spec fn begins_at(crew: Calendar, ready: Int, pin: Pin?, start: Int) -> Bool {
  from = max(ready, pin?.day else ready)
  is_needed = (pin?.reason else :given) is :given | :started or crew.days_worked(ready, from) > 0
  from <= start and crew.days_worked(from, start) == 0 and is_needed
}

// A task keeps its own earliest date. It gets a new pin only if it would otherwise start too soon.
fn choose_pin(
  schedule: Schedule,
  dates: [Span],
  handover: Handover,
  position: Size,
  ready: Int,
) -> Pin? {
  spec own = schedule.tasks[position]
  spec is_free = schedule.are_dates(dates)
    and ready <= dates[position].start
    and own.progress is not :finished(_)
  claim if is_free {
    begins_at(own.calendar, ready, result, dates[position].start)
  }

  // A new pin is on a date that the task's own limit doesn't hold either.
  claim if is_free and result is some(pin) {
    match pin.reason {
      :given => own.not_before == pin.day
      :started => false
      :stands_in_for(_) | :status_date | :left_out(_) =>
        own.calendar.days_worked(max(ready, own.not_before else ready), pin.day) > 0
    }
  }

  task = schedule.tasks[position]
  start = dates[position].start
  if task.calendar.next_working_day(max(ready, task.not_before else ready)) == start {
    return task.not_before.map(day => Pin { day, reason: :given })
  }

  if deciding_link(schedule, dates, position, handover.links_to_carry(schedule, task))
      is some(link) {
    return Pin { day: start, reason: :stands_in_for(link) }
  }

  if task.calendar.next_working_day(schedule.status_date_or_start()) == start {
    return Pin { day: start, reason: :status_date }
  }

  link = deciding_link(schedule, dates, position, task.links) else panic("something sets its date")
  Pin { day: start, reason: :left_out(link) }
}

// The latest of these links to a task, if it gives the task its date.
fn deciding_link(schedule: Schedule, dates: [Span], position: Size, links: [Link]) -> Link? {
  task = schedule.tasks[position]
  latest = try links.max_by(link => schedule.earliest_start(task, link, dates))
  first_day = task.calendar.next_working_day(schedule.earliest_start(task, latest, dates))
  if first_day == dates[position].start { latest } else { none }
}

spec fn Builder.starts_at(self, row: Row, crew: Calendar, start: Int) -> Bool {
  begins_at(crew, latest_finish(@plan.start, row.after, @plan.dates), row.pin, start)
}

// Whether a task with the dates `span` has done `days` of its work just at `time`.
spec fn has_done(task: Task, span: Span, days: Int, time: Day) -> Bool {
  if task.progress is :under_way(start, days_done) and days <= days_done {
    task.calendar.is_placed(Span { start, finish: time }, start, days)
  } else {
    task.calendar.is_placed(
      Span { ..span, finish: time },
      span.start,
      days - task.days_before_span(),
    )
  }
}

// Makes `row` wait for the task's links, as the first of its rows that's still to do.
fn Builder.hold(
  edit self,
  schedule: Schedule,
  dates: [Span],
  handover: Handover,
  needs: Needs,
  take row: Row,
) -> Row {
  spec start = dates[(old row).task].start
  proved require schedule.are_dates(dates) and row.task < dates.size
  proved require schedule.tasks[row.task].progress is not :finished(_)
  proved require needs.end_within(schedule, dates, row.task)
  proved require @has_anchors_of(schedule, dates) and @plan.has_rows(row.after)
  proved require every earlier in row.after { @plan.dates[earlier].finish <= dates[row.task].start }
  claim @plan.has_rows(result.after) and @plan.extends(old @plan)
  claim identical(@anchor_rows, old @anchor_rows)
  claim every at in (old @plan).rows.size..@plan.rows.size {
    @plan.rows[at].task == (old row).task
      and @plan.rows[at].role is :wait(:lag(_))
      and not @plan.rows[at].is_done
  }

  claim identical(result, Row { ..old row, after: result.after, pin: result.pin, is_done: false })
  claim @starts_at(result, schedule.tasks[result.task].calendar, start)
    and result.pin?.reason is not some(:started)

  after = row.after + @follow(row.task, needs.to_start)
  pin = choose_pin(schedule, dates, handover, row.task, @plan.ready_time(after, @plan.dates))
  Row { ..row, after, pin, is_done: false }
}

fn Builder.add_task(
  edit self,
  schedule: Schedule,
  dates: [Span],
  handover: Handover,
  position: Size,
  needs: Needs,
) {
  proved require schedule.are_dates(dates) and position < dates.size
  proved require schedule.could_have_done(schedule.tasks[position])
  proved require not handover.leaves_out(schedule.tasks[position])
  proved require needs.end_within(schedule, dates, position)
  proved require @has_anchors_of(schedule, dates)
    and @plan.stays_within(handover.wholes(schedule, dates))
  claim @has_anchors_of(schedule, dates) and @plan.stays_within(handover.wholes(schedule, dates))
  claim @plan.extends(old @plan)
    and @plan.spans(position, schedule.tasks[position].whole(dates[position]))
  claim if (old @plan).has_calendars_of(schedule.tasks) { @plan.has_calendars_of(schedule.tasks) }
  claim if (old @plan).has_no_done_wait() { @plan.has_no_done_wait() }
  spec status_date = schedule.status_date_or_start()
  claim if (old @plan).is_split_except_for_waits(status_date) {
    @plan.is_split_except_for_waits(status_date)
  }

  task = schedule.tasks[position]
  spec span = dates[position]
  spec whole = task.whole(span)
  prove task.calendar.is_placed(span, span.start, task.days_in_span)
    and schedule.start <= whole.start <= span.start
  prove handover.wholes(schedule, dates)[position] == whole
  prove task.progress is :finished(_) or status_date <= span.start <= span.finish
  blank = Row { task: position, role: :work, calendar: task.calendar }
  var next = if task.actual_start() is some(day) {
    Row { ..blank, pin: Pin { day, reason: :started }, is_done: true }
  } else {
    @hold(schedule, dates, handover, needs, blank)
  }

  if not task.is_milestone() and needs.anchors.has(:start) {
    milestone = @plan.add(Row { ..next, role: :start_milestone })
    @anchor_rows[(position, :start)] = milestone
    next = Row { ..next, pin: none, after: [milestone] }
  }

  var days_done = 0
  cuts = cuts_among(needs.anchors) + [Int(task.days_before_span())]
  parts = pieces.split(task.total_days(), task.cost, cuts)
  spec first = @plan.rows.size
  for at, piece in parts {
    invariant @has_anchors_of(schedule, dates)
      and @plan.stays_within(handover.wholes(schedule, dates))
    invariant days_done == parts[..at].sum(part => part.days)
    invariant next.task == position
      and next.role is :work
      and identical(next.calendar, task.calendar)
    invariant next.may_follow(@plan.rows)
      and next.is_done == match task.progress {
        :not_started => false
        :under_way(_, days) => days_done <= days
        :finished(_) => true
      }

    invariant if (old @plan).is_split_except_for_waits(status_date) {
      @plan.is_split_except_for_waits(status_date)
    }

    invariant if (old @plan).has_no_done_wait() { @plan.has_no_done_wait() }
    invariant if at == 0 {
      @starts_at(next, task.calendar, whole.start)
        and @plan.rows.size == first
        and (next.is_done or next.pin?.reason is not some(:started))
    } else {
      next.pin is none
        and next.after.size == 1
        and @plan.is_piece(first, position)
        and @plan.dates[first].start == whole.start
        and @plan.is_piece(next.after[0], position)
        and has_done(task, span, days_done, @plan.dates[next.after[0]].finish)
    }

    prove days_done + piece.days <= task.total_days()
    prove not (days_done < task.days_before_span() < days_done + piece.days)
    is_resuming = task.progress is :under_way(_, days) and days_done == days
    if is_resuming { next = @hold(schedule, dates, handover, needs, next) }

    row = @plan.add(Row { ..next, days: piece.days, cost: piece.cost })
    prove has_done(task, span, days_done + piece.days, @plan.dates[row].finish)
    prove whole.start <= @plan.dates[row].start <= @plan.dates[row].finish <= span.finish
    prove @plan.rows[row].keeps_its_side(status_date, @plan.dates[row])
    days_done += piece.days
    if days_done < task.total_days() { @anchor_rows[(position, :cut(days_done))] = row }
    next = Row { ..next, pin: none, after: [row] }
  }

  var exit = next.after[0]
  spec last = exit
  prove @plan.dates[last].finish == span.finish
  if not needs.to_finish.is_empty() {
    after = [exit] + @follow(position, needs.to_finish)

    // On the crew's calendar, this would slip from Friday evening to Monday morning.
    calendar = Frozen.of(Calendar.every_day())
    exit = @plan.add(Row { ..blank, role: :finish_milestone, calendar, after })
    prove @plan.rows[exit].keeps_its_side(status_date, @plan.dates[exit])
  }

  prove @plan.dates[exit].finish == span.finish
  prove @plan.is_piece(last, position) and @plan.dates[last].finish == span.finish
  @anchor_rows[(position, :finish)] = exit
  if task.is_milestone() { @anchor_rows[(position, :start)] = exit }
}

fn cuts_among(anchors: Set<Anchor>) -> List<Int> {
  anchors.keys().filter_map(anchor => if anchor is :cut(days) { Int(days) } else { none })
}

// `dates` are the schedule's own.
pub fn build_plan(schedule: Schedule, dates: [Span], handover: Handover) -> Plan {
  proved require schedule.are_dates(dates) and schedule.has_sound_progress()
  claim result.start == schedule.start and result.keeps(handover.wholes(schedule, dates))
  claim result.has_calendars_of(schedule.tasks)
    and result.is_split_except_for_waits(schedule.status_date_or_start())
  claim result.has_no_done_wait()

  var builder = Builder { plan: Plan(schedule.start) }
  for position, needs in find_needs(schedule, dates, handover) {
    invariant every done in 0..position {
      if handover.wholes(schedule, dates)[done] is some(whole) { builder.plan.spans(done, whole) }
    }

    if not handover.leaves_out(schedule.tasks[position]) {
      builder.add_task(schedule, dates, handover, position, needs)
    }
  }

  builder.plan
}
