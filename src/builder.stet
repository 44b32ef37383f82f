// The conversion's first step, which builds finish-to-start rows that keep their crews' calendars.
import ./calendar { Calendar, Day, Span }
import ./handover { Handover }
import ./pieces { Piece }
import ./plan { Pin, Plan, Row, latest_finish }
import ./routes { Anchor, Route }
import ./schedule { Link, Schedule, Task }

part proofs/builder

// What the links ask of one task.
type Needs {
  to_start: List<Route>,
  to_finish: List<Route>,
  anchors: Set<Anchor> = Set(),  // Where routes to other tasks leave it.
}

// Whether no route would hold the task later than its original dates, or hold a finished one at
// all, or a milestone's finish.
spec fn Needs.end_within(self, schedule: Schedule, dates: [Span], position: Int) -> Bool {
  task = schedule.tasks.get(position) else return false
  span = dates.get(position) else return false
  (task.progress is not :finished(_) or (@to_start.is_empty() and @to_finish.is_empty()))
    and (task.days_in_span > 0 or @to_finish.is_empty())
    and (every route in @to_start { route.ends_by(schedule, dates, span.start) })
    and every route in @to_finish { route.ends_by(schedule, dates, span.finish) }
}

fn find_needs(schedule: Schedule, dates: [Span], handover: Handover) -> List<Needs> {
  proved require schedule.are_dates(dates)
  claim result.size == dates.size
  claim every at in 0..dates.size { result[at].end_within(schedule, dates, at) }

  var needs = List<Needs>()
  for at, task in schedule.tasks {
    invariant needs.size == at
    invariant every done in 0..at { needs[done].end_within(schedule, dates, done) }

    links = handover.links_to_carry(schedule, task)
    to_start = links.filter_map(link => routes.route_to_start(schedule, dates, at, link))
    to_finish = links.filter_map(link => routes.route_to_finish(schedule, dates, at, link))
    for route in to_start + to_finish { needs[route.predecessor].anchors.add(route.anchor) }
    needs.push(Needs { to_start, to_finish })
  }

  needs
}

type Builder {
  schedule: read Schedule,
  dates: [Span],
  handover: Handover,
  plan: Plan,
  // The row that finishes at each anchor of each task so far.
  anchor_rows: Map<(Size, Anchor), Size> = Map(),
}
  claim @schedule.are_dates(@dates) and @schedule.has_sound_progress()
  claim @plan.start == @schedule.start and @plan.stays_within(@handover.wholes(@schedule, @dates))
  claim @plan.has_calendars_of(@schedule.tasks) and @plan.has_no_done_wait()
  claim @plan.is_split_except_for_waits(@schedule.status_date_or_start())
  // Each anchor's row finishes when the original task reaches that anchor.
  claim every key, row in @anchor_rows {
    row < @plan.rows.size
      and key.0 < @dates.size
      and @schedule.start <= @plan.dates[row].finish
      and key.1.is_at(@schedule.tasks[key.0], @dates[key.0], @plan.dates[row].finish)
  }

// Adds any waiting periods that these routes need, and returns the rows that they end with.
fn Builder.follow(edit self, task: Size, wanted: [Route]) -> List<Size> {
  proved require task < @dates.size and not @handover.leaves_out(@schedule.tasks[task])
  claim @plan.has_rows(result) and @plan.extends(old @plan)
  claim identical(@anchor_rows, old @anchor_rows)
  claim every at in (old @plan).rows.size..@plan.rows.size {
    @plan.rows[at].task == task
      and @plan.rows[at].role is :wait(:lag(_))
      and not @plan.rows[at].is_done
  }

  claim every end in result {
    any route in wanted { (old self).is_end_of(route, @plan.dates[end].finish) }
  }

  var ends = List<Size>()
  for route in wanted {
    var end = @anchor_rows.get((route.predecessor, route.anchor)) else panic("it was asked for")
    if route.wait_days > 0 {
      end = @plan.add(Row {
        task,
        role: :wait(:lag(route.predecessor)),
        calendar: route.wait_calendar,
        days: route.wait_days,
        after: [end],
      })
    }

    ends.push_unique(end)
  }

  ends
}

// A task keeps its own earliest date. It gets a new pin only if it would otherwise start too soon.
fn choose_pin(
  schedule: Schedule,
  dates: [Span],
  handover: Handover,
  position: Size,
  ready: Int,
) -> Pin? {
  spec own = schedule.tasks[position]
  spec is_free = schedule.are_dates(dates)
    and ready <= dates[position].start
    and own.progress is not :finished(_)
  claim if is_free {
    begins_at(own.calendar, ready, result, dates[position].start)
  }

  // A new pin is on a date that the task's own limit doesn't hold either.
  claim if is_free and result is some(pin) {
    match pin.reason {
      :given => own.not_before == pin.day
      :started => false
      :stands_in_for(_) | :status_date | :left_out(_) =>
        own.calendar.days_worked(max(ready, own.not_before else ready), pin.day) > 0
    }
  }

  task = schedule.tasks[position]
  start = dates[position].start
  if task.calendar.next_working_day(max(ready, task.not_before else ready)) == start {
    return task.not_before.map(day => Pin { day, reason: :given })
  }

  if deciding_link(schedule, dates, position, handover.links_to_carry(schedule, task))
      is some(link) {
    return Pin { day: start, reason: :stands_in_for(link) }
  }

  if task.calendar.next_working_day(schedule.status_date_or_start()) == start {
    return Pin { day: start, reason: :status_date }
  }

  link = deciding_link(schedule, dates, position, task.links) else panic("something sets its date")
  Pin { day: start, reason: :left_out(link) }
}

// The latest of these links to a task, if it gives the task its date.
fn deciding_link(schedule: Schedule, dates: [Span], position: Size, links: [Link]) -> Link? {
  task = schedule.tasks[position]
  latest = try links.max_by(link => schedule.earliest_start(task, link, dates))
  first_day = task.calendar.next_working_day(schedule.earliest_start(task, latest, dates))
  if first_day == dates[position].start { latest } else { none }
}

// Makes `row` wait for the task's links, and pins it if they aren't enough. Links only hold work
// that's still to do, so this is for a task's first row or, if it's under way, the first of its
// rest.
fn Builder.hold(edit self, needs: Needs, take row: Row) -> Row {
  proved require @can_add(row.task, needs) and @plan.has_rows(row.after)
  proved require @schedule.tasks[row.task].progress is not :finished(_)
  proved require every earlier in row.after {
    @plan.dates[earlier].finish <= @dates[row.task].start
  }

  claim @plan.has_rows(result.after) and @plan.extends(old @plan)
  claim identical(@anchor_rows, old @anchor_rows)
  claim every at in (old @plan).rows.size..@plan.rows.size {
    @plan.rows[at].task == (old row).task and @plan.rows[at].role is :wait(:lag(_))
  }

  claim identical(result, Row { ..old row, after: result.after, pin: result.pin, is_done: false })
  claim @starts_at(result, @schedule.tasks[result.task].calendar, @dates[result.task].start)
    and result.pin?.reason is not some(:started)

  after = row.after + @follow(row.task, needs.to_start)
  pin = choose_pin(@schedule, @dates, @handover, row.task, @plan.ready_time(after, @plan.dates))
  Row { ..row, after, pin, is_done: false }
}

// Adds all of a task's rows, and records the anchors that later tasks follow.
fn Builder.add_task(edit self, position: Size, needs: Needs) {
  proved require @can_add(position, needs)
  claim @plan.extends(old @plan)
    and @plan.spans(position, @schedule.tasks[position].whole(@dates[position]))

  task = @schedule.tasks[position]
  proof span_is_placed(self, position)
  var opening = @opening_row(position, needs)
  if needs.anchors.has(:start) and not task.is_milestone() {
    opening = @add_start_milestone(position, opening)
  }

  last_piece = @add_pieces(position, needs, opening)
  exit = if needs.to_finish.is_empty() {
    last_piece
  } else {
    @add_finish_milestone(position, needs, last_piece)
  }

  @anchor_rows[(position, :finish)] = exit
  if task.is_milestone() { @anchor_rows[(position, :start)] = exit }
}

// The row that a task begins with, which has no days yet and isn't added. A task that has started
// is pinned on that day, whatever its links say.
fn Builder.opening_row(edit self, position: Size, needs: Needs) -> Row {
  proved require @can_add(position, needs)
  claim @plan.extends(old @plan) and @can_open(position, result)

  task = @schedule.tasks[position]
  row = Row { task: position, role: :work, calendar: task.calendar }
  day = task.actual_start() else return @hold(needs, row)
  Row { ..row, pin: Pin { day, reason: :started }, is_done: true }
}

// The milestone takes over the opening row's links and pin. Returns that row, which now follows it.
fn Builder.add_start_milestone(edit self, position: Size, opening: Row) -> Row {
  proved require @can_open(position, opening)
  claim @plan.extends(old @plan) and @can_open(position, result)

  milestone = @plan.add(Row { ..opening, role: :start_milestone })
  @anchor_rows[(position, :start)] = milestone
  Row { ..opening, pin: none, after: [milestone] }
}

// Splits the task's work, and adds the pieces one after another. Returns the last.
fn Builder.add_pieces(edit self, position: Size, needs: Needs, opening: Row) -> Size {
  proved require @can_add(position, needs) and @can_open(position, opening)
  claim @plan.extends(old @plan)
    and @plan.spans(position, @schedule.tasks[position].whole(@dates[position]))
  claim @plan.is_piece(result, position) and @plan.dates[result].finish == @dates[position].finish

  // Besides where other tasks leave it, a task under way is cut between what's done and its rest,
  // as only the rest can move. For any other task that cut is at 0, and splits nothing.
  task = @schedule.tasks[position]
  cuts = cuts_among(needs.anchors) + [Int(task.days_before_span())]
  parts = pieces.split(task.total_days(), task.cost, cuts)

  var last = @add_first_piece(position, opening, parts[0]), days_added = Int(parts[0].days)
  for at in 1..parts.size {
    invariant days_added == parts[..at].sum(part => part.days)
    invariant @plan.extends(old @plan) and @ends_days(last, position, days_added)

    prove days_added + parts[at].days <= task.total_days()
    prove not (days_added < task.days_before_span() < days_added + parts[at].days)
    last = @add_next_piece(position, needs, last, days_added, parts[at])
    days_added += parts[at].days
  }

  proof span_is_placed(self, position)
  prove days_added == task.total_days()
  prove @plan.dates[last].finish == @dates[position].finish
  last
}

fn Builder.add_first_piece(edit self, position: Size, opening: Row, piece: Piece) -> Size {
  proved require @can_open(position, opening) and fits_in(@schedule.tasks[position], 0, piece.days)
  claim @plan.extends(old @plan) and @ends_days(result, position, piece.days)
  claim @plan.dates[result].start == @schedule.tasks[position].whole(@dates[position]).start

  proof span_is_placed(self, position)
  proof ends_in_time(self, position, piece.days)
  added = @plan.add(Row { ..opening, days: piece.days, cost: piece.cost })
  prove has_done(@schedule.tasks[position], @dates[position], piece.days, @plan.dates[added].finish)
  added
}

// Adds the piece that follows the row `previous`, which ends the task's first `days_before`.
fn Builder.add_next_piece(
  edit self,
  position: Size,
  needs: Needs,
  previous: Size,
  days_before: Size,
  piece: Piece,
) -> Size {
  proved require @can_add(position, needs) and @ends_days(previous, position, days_before)
  proved require days_before > 0 and fits_in(@schedule.tasks[position], days_before, piece.days)
  claim @plan.extends(old @plan) and @ends_days(result, position, days_before + piece.days)

  task = @schedule.tasks[position]
  @anchor_rows[(position, :cut(days_before))] = previous
  var row = Row {
    task: position,
    role: :work,
    calendar: task.calendar,
    days: piece.days,
    cost: piece.cost,
    after: [previous],
    is_done: @plan.rows[previous].is_done,
  }

  is_resuming = task.progress is :under_way(_, days_done) and days_before == days_done
  if is_resuming { row = @hold(needs, row) }
  proof span_is_placed(self, position)
  proof ends_in_time(self, position, days_before + piece.days)
  added = @plan.add(row)
  prove has_done(task, @dates[position], days_before + piece.days, @plan.dates[added].finish)
  added
}

// The milestone waits for the task's last piece, and for the links to its finish.
fn Builder.add_finish_milestone(edit self, position: Size, needs: Needs, last_piece: Size) -> Size {
  proved require @can_add(position, needs) and not needs.to_finish.is_empty()
  proved require @plan.is_piece(last_piece, position)
    and @plan.dates[last_piece].finish == @dates[position].finish
  claim @plan.extends(old @plan)
  claim result < @plan.rows.size and @plan.dates[result].finish == @dates[position].finish

  proof span_is_placed(self, position)
  after = [last_piece] + @follow(position, needs.to_finish)

  // On the crew's calendar, this would slip from Friday evening to Monday morning.
  calendar = Frozen.of(Calendar.every_day())
  @plan.add(Row { task: position, role: :finish_milestone, calendar, after })
}

fn cuts_among(anchors: Set<Anchor>) -> List<Int> {
  anchors.keys().filter_map(anchor => if anchor is :cut(days) { Int(days) } else { none })
}

// `dates` are the schedule's own.
pub fn build_plan(schedule: Schedule, dates: [Span], handover: Handover) -> Plan {
  proved require schedule.are_dates(dates) and schedule.has_sound_progress()
  claim result.start == schedule.start and result.keeps(handover.wholes(schedule, dates))
  claim result.has_calendars_of(schedule.tasks)
    and result.is_split_except_for_waits(schedule.status_date_or_start())
  claim result.has_no_done_wait()

  var builder = Builder { schedule, dates, handover, plan: Plan(schedule.start) }
  for position, needs in find_needs(schedule, dates, handover) {
    invariant every done in 0..position {
      if handover.wholes(schedule, dates)[done] is some(whole) { builder.plan.spans(done, whole) }
    }

    if not handover.leaves_out(schedule.tasks[position]) { builder.add_task(position, needs) }
  }

  builder.plan
}
