// The new schedule, as the owner's tool sees it: rows that each wait for others to finish.
import ./calendar { Calendar, Day, Span }
import ./schedule { Link, Money, Task }

// What a row does for the original task that it belongs to.
pub type Role =
  | work  // All of the task, or a piece of it. An original milestone is work of no days.
  | start_milestone
  | finish_milestone
  | wait(WaitReason)

pub type WaitReason = lag(predecessor: Size) | days_off

// A date that a row can't start before.
pub data Pin { day: Day, reason: PinReason }

pub type PinReason =
  | given                // The original task had that limit too.
  | stands_in_for(Link)  // The task gets its date from a link that can't hold it.
  | status_date          // Nothing else keeps the task from starting sooner.
  | started              // The task really started on that day.
  | left_out(Link)       // The task gets its date from a finished one that has no rows.

pub data Row {
  task: Size,  // Its position in the original schedule.
  role: Role,
  calendar: Frozen<Calendar>,
  days: Size = 0,
  cost: Money = 0,
  pin: Pin? = none,
  after: List<Size> = [],  // The rows that have to finish first.
  is_done: Bool = false,   // Whether it's over by the status date. See Plan.is_split_at.
}

// Given when its links let it start, a row may only have a new pin if it would start sooner
// without one, or it's on an actual start. A waiting period is never pinned.
pub spec fn Row.may_be_pinned(self, ready: Int) -> Bool {
  pin = @pin else return true
  @role is not :wait(_)
    and (pin.reason is :given
      or (pin.reason is :started and @is_done)
      or @calendar.days_worked(ready, pin.day) > 0)
}

// A wait that's done may follow another task, so long as no done work comes after it.
pub spec fn Row.may_follow(self, rows: [Row]) -> Bool {
  not @is_done or every earlier in @after {
    earlier < rows.size
      and rows[earlier].is_done
      and (@role is :wait(_) or rows[earlier].stays_in(@task, rows))
  }
}

// Whether the row belongs to the task and, if it's a wait, follows only that task's own work.
pub spec fn Row.stays_in(self, task: Int, rows: [Row]) -> Bool {
  @task == task
    and (@role is not :wait(_) or every earlier in @after {
      earlier < rows.size and rows[earlier].task == task and rows[earlier].role is not :wait(_)
    })
}

pub type Plan {
  pub readonly start: Day,
  pub readonly rows: List<Row> = [],
  pub readonly dates: List<Span> = [],  // Each row's, with no delays.
}
  // Every link comes from an earlier row.
  claim every at in 0..@rows.size {
    every earlier in @rows[at].after { earlier < at }
  }
  // What's done follows nothing that's still to do, and done work follows no other task.
  claim every row in @rows { row.may_follow(@rows) }
  // No row has a pin that it could do without, apart from a task's own limit or actual start.
  claim every row in @rows { row.may_be_pinned(latest_finish(@start, row.after, @dates)) }
  // The dates are those that the rows' own links, pins and calendars give them.
  claim @dates.size == @rows.size
  claim every at in 0..@rows.size { is_scheduled(@start, @rows[at], @dates, @dates[at]) }

// The latest of `start` and these rows' finishes.
pub spec fn latest_finish(start: Int, after: [Size], dates: [Span]) -> Int {
  claim start <= result
  claim every earlier in after { earlier >= dates.size or dates[earlier].finish <= result }
  claim result == start
    or any earlier in after { earlier < dates.size and dates[earlier].finish == result }

  last = after.last() else return start
  others = latest_finish(start, after[..after.size - 1], dates)
  if last < dates.size { max(others, dates[last].finish) } else { others }
}

// Whether a finish-to-start tool would put `row` at `span`, in a project that begins at `start`.
pub spec fn is_scheduled(start: Int, row: Row, dates: [Span], span: Span) -> Bool {
  ready = latest_finish(start, row.after, dates)
  row.calendar.is_placed(
    span,
    if row.pin is some(pin) { max(ready, pin.day) } else { ready },
    row.days,
  )
}

pub fn Plan.new(start: Day) -> Plan { Plan { start } }

// Whether each row in `path` has to finish before the next one starts.
pub spec fn is_chain(plan: Plan, path: [Size]) -> Bool {
  (every at in path { at < plan.rows.size })
    and every step in 1..path.size { plan.rows[path[step]].after.has(path[step - 1]) }
}

// No chain of links, however long, comes back to the row that it left.
pub proof fn links_never_loop(plan: Plan, path: [Size]) {
  require path.size >= 2, is_chain(plan, path)
  claim path[0] != path[path.size - 1]

  chain_moves_down(plan, path, path.size - 1)
}

proof fn chain_moves_down(plan: Plan, path: [Size], step: Int) {
  require 1 <= step < path.size, is_chain(plan, path)
  claim path[0] < path[step]

  if step > 1 { chain_moves_down(plan, path, step - 1) }
}

// The time by which the project has begun, and these rows have all finished.
pub fn Plan.ready_time(self, after: [Size], dates: [Span]) -> Day {
  claim result == latest_finish(@start, after, dates)

  var ready = @start
  for earlier in after { ready = max(ready, dates[earlier].finish) }
  ready
}

// Where a row goes, given the dates of the rows that it follows.
pub fn Plan.place(self, row: Row, dates: [Span]) -> Span {
  claim is_scheduled(@start, row, dates, result)

  ready = @ready_time(row.after, dates)
  row.calendar.place(max(ready, row.pin?.day else ready), row.days)
}

pub spec fn Plan.has_rows(self, positions: [Size]) -> Bool {
  every at in positions { at < @rows.size }
}

pub spec fn Plan.pin_count(self) -> Int { @rows.count(row => row.pin is not none) }

// Whether this plan is `earlier` with some rows added.
pub spec fn Plan.extends(self, earlier: Plan) -> Bool {
  @start == earlier.start and earlier.rows.size <= @rows.size and every at in 0..earlier.rows.size {
    identical(@rows[at], earlier.rows[at]) and @dates[at] == earlier.dates[at]
  }
}

// Returns the row's position.
pub fn Plan.add(edit self, take row: Row) -> Size {
  proved require @has_rows(row.after)
    and row.may_follow(@rows)
    and row.may_be_pinned(latest_finish(@start, row.after, @dates))
  claim result == (old @rows).size and @rows.size == result + 1
  claim @extends(old self) and identical(@rows[result], row)
  claim @pin_count() == (old self).pin_count() + Int(row.pin is not none)
  claim is_scheduled(@start, row, old @dates, @dates[result])

  @dates.push(@place(row, @dates))
  @rows.push(row)
  @rows.size - 1
}

// Whether scheduling every other row afresh gives these dates, when one is held at `span`.
pub spec fn Plan.are_dates_if(self, dates: [Span], moved: Int, span: Span) -> Bool {
  dates.size == @rows.size and every at in 0..dates.size {
    if at == moved { dates[at] == span } else { is_scheduled(@start, @rows[at], dates, dates[at]) }
  }
}

// The rows' dates if one that's still to do is put back to `span`.
pub fn Plan.dates_if(self, moved: Size, span: Span) -> List<Span> {
  require not @rows[moved].is_done
  require span.start >= @dates[moved].start and span.finish >= @dates[moved].finish
  claim @are_dates_if(result, moved, span)

  // Nothing that's done moves, and nothing else comes forward.
  claim every at in 0..@rows.size {
    if @rows[at].is_done { result[at] == @dates[at] } else { result[at].start >= @dates[at].start }
  }

  var dates = copy @dates
  dates[moved] = span
  for at in moved + 1..@rows.size {
    invariant dates.size == @dates.size and every other in 0..dates.size {
      dates[other].start >= @dates[other].start and dates[other].finish >= @dates[other].finish
    }

    row = @rows[at]
    if row.after.any(earlier => dates[earlier].finish != @dates[earlier].finish) {
      dates[at] = @place(row, dates)
    }
  }

  dates
}

// Whether a row with the dates `own` belongs to a task with the dates `task`.
pub spec fn Role.fits(self, own: Span, task: Span) -> Bool {
  match self {
    :work => task.start <= own.start <= own.finish <= task.finish
    :start_milestone => own.start == task.start and own.finish == task.start
    :finish_milestone => own.start == task.finish and own.finish == task.finish
    :wait(_) => true
  }
}

// Whether each row's task has dates, and no piece or milestone lies outside them.
pub spec fn Plan.stays_within(self, task_dates: [Span?]) -> Bool {
  every at in 0..@rows.size {
    @rows[at].task < task_dates.size
      and task_dates[@rows[at].task] is some(span)
      and @rows[at].role.fits(@dates[at], span)
  }
}

pub spec fn Plan.is_piece(self, at: Int, task: Int) -> Bool {
  0 <= at < @rows.size and @rows[at].task == task and @rows[at].role is :work
}

// Whether one of the task's pieces starts with `span`, and one finishes with it.
pub spec fn Plan.spans(self, task: Int, span: Span) -> Bool {
  (any at in 0..@rows.size { @is_piece(at, task) and @dates[at].start == span.start })
    and any at in 0..@rows.size { @is_piece(at, task) and @dates[at].finish == span.finish }
}

// Whether every original task starts and finishes here as it does in `task_dates`. One that has
// none there has no rows.
pub spec fn Plan.keeps(self, task_dates: [Span?]) -> Bool {
  @stays_within(task_dates) and every task in 0..task_dates.size {
    if task_dates[task] is some(span) { @spans(task, span) }
  }
}

// Whether a row with these dates is over by the status date if it's done, and otherwise doesn't
// begin before it. A finish milestone goes with the day that it ends.
pub spec fn Row.keeps_its_side(self, status_date: Int, span: Span) -> Bool {
  if @role is :finish_milestone {
    not @is_done and span.start > status_date
  } else if @is_done {
    span.start < status_date and span.finish <= status_date
  } else {
    span.start >= status_date
  }
}

// Whether just the rows that are done lie before the status date, as in the plan that's written.
pub spec fn Plan.is_split_at(self, status_date: Int) -> Bool {
  every at in 0..@rows.size { @rows[at].keeps_its_side(status_date, @dates[at]) }
}

// Until `split_waits` has run, a wait that isn't marked as done may lie anywhere.
pub spec fn Row.is_open_wait(self) -> Bool { @role is :wait(_) and not @is_done }

pub spec fn Plan.is_split_except_for_waits(self, status_date: Int) -> Bool {
  every at in 0..@rows.size {
    @rows[at].is_open_wait() or @rows[at].keeps_its_side(status_date, @dates[at])
  }
}

pub spec fn Plan.has_no_done_wait(self) -> Bool {
  every row in @rows { not (row.role is :wait(_) and row.is_done) }
}

// Whether a piece of the task is worked on `day`, if the rows have these dates.
pub spec fn Plan.works_on(self, dates: [Span], task: Int, day: Int) -> Bool {
  any at in 0..dates.size {
    @is_piece(at, task)
      and dates[at].start <= day < dates[at].finish
      and @rows[at].calendar.works(day)
  }
}

// Whether each piece has its crew's calendar.
pub spec fn Plan.has_calendars_of(self, tasks: [Task]) -> Bool {
  every row in @rows {
    if row.role is :work {
      row.task < tasks.size and identical(row.calendar, tasks[row.task].calendar)
    }
  }
}

// Whether every day counts for each piece, and its dates take in none of its crew's days off.
pub spec fn Plan.avoids_days_off(self, tasks: [Task]) -> Bool {
  every at, row in @rows {
    if row.role is :work {
      row.task < tasks.size
        and row.calendar.works_every_day()
        and tasks[row.task].calendar.works_throughout(@dates[at])
    }
  }
}

// Whether the pieces keep to their crews' working days, in one of those two ways.
pub spec fn Plan.suits_crews(self, tasks: [Task]) -> Bool {
  @has_calendars_of(tasks) or @avoids_days_off(tasks)
}

// Where an original task is among the rows.
pub data Outline {
  entry: Size,  // Its start milestone, or else its first piece.
  first_piece: Size,
  compared_from: Size,  // The piece that it resumes with if it's under way, or else its first.
  last_piece: Size,
  exit: Size,  // Its finish milestone, or else its last piece.
}

spec fn Outline.covers(self, at: Int) -> Bool { @first_piece <= at <= @last_piece }

// Whether no piece lies outside its task's outline.
pub spec fn Plan.is_covered_by(self, outlines: [Outline?]) -> Bool {
  every at, row in @rows {
    if row.role is :work {
      row.task < outlines.size and outlines[row.task] is some(outline) and outline.covers(at)
    }
  }
}

// An Outline for each original task, or none for one that has no pieces here.
pub fn Plan.outlines(self, task_count: Size) -> List<Outline?> {
  claim @is_covered_by(result)

  var outlines: List<Outline?> = List.filled(task_count, none), start_milestone: Size? = none
  for at, row in @rows {
    invariant every found in outlines {
      if found is some(outline) { outline.first_piece <= outline.last_piece < at }
    }

    match row.role {
      :start_milestone => start_milestone = at
      :work => if edit outlines[row.task] is some(outline) {
        is_resuming = @rows[outline.last_piece].is_done and not row.is_done
        if is_resuming { outline.compared_from = at }
        outline.last_piece = at
        outline.exit = at
      } else {
        entry = start_milestone.take() else at
        outlines[row.task] = Outline {
          entry,
          first_piece: at,
          compared_from: at,
          last_piece: at,
          exit: at,
        }
      }
      :finish_milestone => {
        edit outline = outlines[row.task] else panic("a finish milestone follows its task's pieces")
        outline.exit = at
      }
      :wait(_) => {}
    }
  }

  outlines
}

// Each original task's dates with no delays, as they're read back from its rows.
pub fn Plan.task_dates(self, task_count: Size) -> List<Span?> {
  @outlines(task_count).map(outline => outline?.span(@dates))
}

// The original task's dates, given those of the rows.
pub fn Outline.span(self, dates: [Span]) -> Span {
  Span { start: dates[@compared_from].start, finish: dates[@exit].finish }
}
