// The new schedule, as the owner's tool sees it: rows that each wait for others to finish.
import ./calendar { Calendar, Day, Span }
import ./schedule { Link, Money }

// What a row does for the original task that it belongs to.
pub type Role =
  | work  // All of the task, or a piece of it. An original milestone is work of no days.
  | start_milestone
  | finish_milestone
  | lag(predecessor: Size)
  | days_off

// A date that a row can't start before.
pub data Pin { day: Day, reason: PinReason }

// The original task had that limit too, or else it gets its date from a link that can't hold it.
pub type PinReason = given | stands_in_for(Link)

pub data Row {
  task: Size,  // Its position in the original schedule.
  role: Role,
  calendar: Frozen<Calendar>,
  days: Size = 0,
  cost: Money = 0,
  pin: Pin? = none,
  after: List<Size> = [],  // The rows that have to finish first.
}

pub type Plan {
  pub readonly start: Day,
  pub readonly rows: List<Row> = [],
  pub readonly dates: List<Span> = [],  // Each row's, with no delays.
}
  // Every link comes from an earlier row.
  claim every at in 0..@rows.size {
    every earlier in @rows[at].after { earlier < at }
  }

pub fn Plan.new(start: Day) -> Plan { Plan { start } }

// Whether each row in `path` has to finish before the next one starts.
pub spec fn is_chain(plan: Plan, path: [Size]) -> Bool {
  (every at in path { at < plan.rows.size })
    and every step in 1..path.size { plan.rows[path[step]].after.has(path[step - 1]) }
}

// No chain of links, however long, comes back to the row that it left.
pub proof fn links_never_loop(plan: Plan, path: [Size]) {
  require path.size >= 2, is_chain(plan, path)
  claim path[0] != path[path.size - 1]

  chain_moves_down(plan, path, path.size - 1)
}

proof fn chain_moves_down(plan: Plan, path: [Size], step: Int) {
  require 1 <= step < path.size, is_chain(plan, path)
  claim path[0] < path[step]

  if step > 1 { chain_moves_down(plan, path, step - 1) }
}

// The time by which the project has begun, and these rows have all finished.
pub fn Plan.ready_time(self, after: [Size], dates: [Span]) -> Day {
  var ready = @start
  for earlier in after { ready = max(ready, dates[earlier].finish) }
  ready
}

// Where a row goes, given the dates of the rows that it follows.
pub fn Plan.place(self, row: Row, dates: [Span]) -> Span {
  ready = @ready_time(row.after, dates)
  row.calendar.place(max(ready, row.pin?.day else ready), row.days)
}

pub spec fn Plan.has_rows(self, positions: [Size]) -> Bool {
  every at in positions { at < @rows.size }
}

// Returns the row's position.
pub fn Plan.add(edit self, take row: Row) -> Size {
  proved require @has_rows(row.after)
  claim result == (old @rows).size and @rows.size == result + 1

  @dates.push(@place(row, @dates))
  @rows.push(row)
  @rows.size - 1
}

// The rows' dates if one of them moves to `span`.
pub fn Plan.dates_if(self, moved: Size, span: Span) -> List<Span> {
  var dates = copy @dates
  dates[moved] = span
  for at in moved + 1..@rows.size {
    row = @rows[at]
    if row.after.any(earlier => dates[earlier].finish != @dates[earlier].finish) {
      dates[at] = @place(row, dates)
    }
  }

  dates
}

// Where an original task is among the rows.
pub data Outline {
  entry: Size,  // Its start milestone, or else its first piece.
  first_piece: Size,
  last_piece: Size,
  exit: Size,  // Its finish milestone, or else its last piece.
}

// An Outline for each original task.
pub fn Plan.outlines(self) -> List<Outline> {
  var outlines = List<Outline>(), start_milestone: Size? = none
  for at, row in @rows {
    match row.role {
      :start_milestone => start_milestone = at
      :work => if row.task == outlines.size {
        entry = start_milestone.take() else at
        outlines.push(Outline { entry, first_piece: at, last_piece: at, exit: at })
      } else {
        outlines[row.task].last_piece = at
        outlines[row.task].exit = at
      }
      :finish_milestone => outlines[row.task].exit = at
      :lag(_) | :days_off => {}
    }
  }

  outlines
}

// The original task's dates, given those of the rows.
pub fn Outline.span(self, dates: [Span]) -> Span {
  Span { start: dates[@first_piece].start, finish: dates[@exit].finish }
}
