// The original schedule, with its four kinds of link, and the dates that follow from it.
import ./calendar { Calendar, Day, Span }

pub type Money = Decimal(2)

pub type End = start | finish

// A link holds one end of a task until an end of its predecessor has passed.
pub table LinkKind | code: Str | from: End | to: End {
  finish_to_start  | "FS"      | :finish   | :start
  start_to_start   | "SS"      | :start    | :start
  finish_to_finish | "FF"      | :finish   | :finish
  start_to_finish  | "SF"      | :start    | :finish
}

pub data Link {
  predecessor: Size,  // Its position in the schedule.
  kind: LinkKind,
  lag: Int,  // Working days of `lag_calendar`. A negative lag is a lead.
  lag_calendar: Frozen<Calendar>,
}

// A task is worked without a break, on its calendar's working days. With no days, it's a milestone.
pub data Task {
  id: Text,
  name: Text,
  days: Size,
  cost: Money,
  calendar: Frozen<Calendar>,
  not_before: Day?,
  links: List<Link>,
}

// Every task comes after its predecessors.
pub data Schedule { start: Day, tasks: List<Task> }

pub fn End.of(self, span: Span) -> Day {
  match self {
    :start => span.start
    :finish => span.finish
  }
}

// The time that the link waits for, given its predecessor's dates.
pub fn Link.due(self, predecessor: Span) -> Day {
  @lag_calendar.advance(@kind.from.of(predecessor), @lag)
}

// A milestone has only one end, so every link to it holds its start.
pub fn Task.has_finish_held_by(self, link: Link) -> Bool { link.kind.to is :finish and @days > 0 }

// The earliest finish that a link to a task's finish allows. Friday evening is as good as Monday
// morning if neither crew works in between, but a positive lag has to run its whole length.
pub fn Schedule.earliest_finish(self, task: Task, link: Link, dates: [Span]) -> Day {
  due = link.due(dates[link.predecessor])
  if link.lag > 0 { return due }
  max(task.calendar.last_work_end(due), @tasks[link.predecessor].calendar.last_work_end(due))
}

// The earliest start that one of a task's links allows, which may be on a day off.
pub fn Schedule.earliest_start(self, task: Task, link: Link, dates: [Span]) -> Day {
  if not task.has_finish_held_by(link) { return link.due(dates[link.predecessor]) }
  last_day = @earliest_finish(task, link, dates) - 1
  task.calendar.day(task.calendar.rank(last_day) - (task.days - 1))
}

// `dates` has those of the tasks before this one.
fn Schedule.place(self, task: Task, dates: [Span]) -> Span {
  var ready = max(@start, task.not_before else @start)
  for link in task.links { ready = max(ready, @earliest_start(task, link, dates)) }
  task.calendar.place(ready, task.days)
}

// The dates of each task, which is as early as it can be.
pub fn Schedule.dates(self) -> List<Span> {
  var dates = List<Span>()
  for task in @tasks { dates.push(@place(task, dates)) }
  dates
}

// The dates if one task moves to `span`, given the `planned` ones.
pub fn Schedule.dates_if(self, planned: [Span], moved: Size, span: Span) -> List<Span> {
  var dates = copy planned
  dates[moved] = span
  for at in moved + 1..@tasks.size {
    task = @tasks[at]
    if task.links.any(link => dates[link.predecessor] != planned[link.predecessor]) {
      dates[at] = @place(task, dates)
    }
  }

  dates
}
