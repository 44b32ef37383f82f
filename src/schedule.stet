// The original schedule, with its four kinds of link, and the dates that follow from it.
import ./calendar { Calendar, Day, Span }

pub type Money = Decimal(2)

pub table End | verb: Str {
  start       | "starts"
  finish      | "finishes"
}

// A link holds one end of a task until an end of its predecessor has passed.
pub table LinkKind | code: Str | from: End | to: End {
  finish_to_start  | "FS"      | :finish   | :start
  start_to_start   | "SS"      | :start    | :start
  finish_to_finish | "FF"      | :finish   | :finish
  start_to_finish  | "SF"      | :start    | :finish
}

pub data Link {
  predecessor: Size,  // Its position in the schedule.
  kind: LinkKind,
  lag: Int,  // Working days of `lag_calendar`. A negative lag is a lead.
  lag_calendar: Frozen<Calendar>,
}

// How far a task has got by the status date. `start` is the day on which it really started.
pub type Progress = not_started | under_way(start: Day, days_done: Size) | finished(start: Day)

// A task's dates are one Span, which is worked without a break on its calendar's working days.
// That's the whole task, unless it's under way. Then it's just the rest, which may follow a break.
pub data Task {
  id: Text,
  name: Text,
  // The days that are planned if it hasn't started, that remain if it's under way, and that it took
  // if it's finished.
  days_in_span: Size,
  cost: Money,
  calendar: Frozen<Calendar>,
  not_before: Day?,
  links: List<Link>,
  progress: Progress = :not_started,
  // The first and last days that the planner's own tool shows. They're checked, and move nothing.
  stated_start: Day? = none,
  stated_finish: Day? = none,
}

pub fn Task.actual_start(self) -> Day? {
  match @progress {
    :not_started => none
    :under_way(start, _) | :finished(start) => start
  }
}

// Only a task under way has days outside its span, which are those that it has done.
pub fn Task.days_before_span(self) -> Size {
  if @progress is :under_way(_, days_done) { days_done } else { 0 }
}

pub fn Task.total_days(self) -> Int { @days_before_span() + @days_in_span }

pub fn Task.is_milestone(self) -> Bool { @days_in_span == 0 }

pub fn Task.has_days_to_do(self) -> Bool { not @is_milestone() and @progress is not :finished(_) }

// When the whole task starts and finishes, given its dates.
pub fn Task.whole(self, dates: Span) -> Span {
  if @progress is :under_way(start, _) { Span { ..dates, start } } else { dates }
}

// Every task comes after its predecessors. Progress is as of the morning of the status date.
pub data Schedule { start: Day, status_date: Day? = none, tasks: List<Task> }

// Work that's still to do can't begin before this day. A schedule with no status date is as of its
// start, when nothing is done.
pub fn Schedule.status_date_or_start(self) -> Day {
  claim result >= @start and if @status_date is some(day) and day >= @start { result == day }

  max(@start, @status_date else @start)
}

// Whether the task started on a working day of the project, and did its days by the status date.
pub spec fn Schedule.could_have_done(self, task: Task) -> Bool {
  start = task.actual_start() else return true
  status_date = @status_date else return false
  days_passed = task.calendar.days_worked(start, status_date)
  @start <= start < status_date and task.calendar.works(start) and match task.progress {
    :under_way(_, days_done) => days_done == days_passed and task.days_in_span > 0
    else => task.days_in_span <= days_passed
  }
}

pub spec fn Schedule.has_sound_progress(self) -> Bool {
  every task in @tasks { @could_have_done(task) }
}

// Whether the link's lag has run out by `time`, given its predecessor's dates.
pub spec fn Link.is_over(self, predecessor: Span, time: Int) -> Bool {
  from = if @kind is :start_to_start | :start_to_finish {
    predecessor.start
  } else {
    predecessor.finish
  }

  if @lag > 0 { return @lag_calendar.days_worked(from, time) >= @lag }
  if @lag < 0 { return @lag_calendar.days_worked(time + 1, from) < -@lag }
  time >= from
}

// Whether a link lets its task finish at `finish`. Unless it has a lag, it overlooks days on which
// neither crew works.
pub spec fn Schedule.may_finish(self, task: Task, link: Link, earlier: Span, finish: Day) -> Bool {
  link.predecessor < @tasks.size and every day: Day {
    if finish <= day and not link.is_over(earlier, day) {
      link.lag <= 0
        and not task.calendar.works(day)
        and not @tasks[link.predecessor].calendar.works(day)
    }
  }
}

pub spec fn Schedule.link_allows(self, task: Task, link: Link, dates: Span, span: Span) -> Bool {
  // A link from the start of a task under way counts from the day that it really started.
  predecessor = @tasks.get(link.predecessor) else return false
  earlier = if predecessor.progress is :under_way(start, _) {
    Span { start, finish: dates.finish }
  } else {
    dates
  }

  if task.days_in_span > 0 and link.kind is :finish_to_finish | :start_to_finish {
    @may_finish(task, link, earlier, span.finish)
  } else {
    link.is_over(earlier, span.start)
  }
}

// Whether the task could be done in `span`, given the dates of the tasks before it.
pub spec fn Schedule.allows(self, task: Task, before: [Span], span: Span) -> Bool {
  task.calendar.is_placed(span, span.start, task.days_in_span)
    and span.start >= @start
    and span.start >= (@status_date else @start)
    and span.start >= (task.not_before else @start)
    and every link in task.links {
      link.predecessor < before.size and @link_allows(task, link, before[link.predecessor], span)
    }
}

// A finished task has its own dates, whatever its links say.
pub spec fn Schedule.is_earliest(self, task: Task, before: [Span], span: Span) -> Bool {
  opaque
  if task.progress is :finished(start) {
    return task.calendar.is_placed(span, start, task.days_in_span)
  }

  @allows(task, before, span) and every other: Span {
    if @allows(task, before, other) { span.start <= other.start }
  }
}

// Whether every task is as early as it can be.
pub spec fn Schedule.are_dates(self, dates: [Span]) -> Bool {
  dates.size == @tasks.size
    and every at in 0..dates.size { @is_earliest(@tasks[at], dates[..at], dates[at]) }
}

// The same, except that one task is held at `span`.
pub spec fn Schedule.are_dates_if(self, dates: [Span], moved: Int, span: Span) -> Bool {
  dates.size == @tasks.size and every at in 0..dates.size {
    if at == moved { dates[at] == span } else { @is_earliest(@tasks[at], dates[..at], dates[at]) }
  }
}

// Whether finished tasks have their `planned` dates, and no other starts or resumes before the
// status date. What's done of a task under way has no dates here, so nothing can move it.
pub spec fn Schedule.keeps_past(self, planned: [Span], dates: [Span]) -> Bool {
  planned.size == @tasks.size and dates.size == @tasks.size and every at, task in @tasks {
    if task.progress is :finished(_) {
      dates[at] == planned[at]
    } else {
      dates[at].start >= (@status_date else @start)
    }
  }
}

pub proof fn delay_keeps_past(
  schedule: Schedule,
  planned: [Span],
  dates: [Span],
  moved: Int,
  span: Span,
) {
  require schedule.are_dates(planned), schedule.are_dates_if(dates, moved, span)
  require 0 <= moved < planned.size, schedule.tasks[moved].progress is not :finished(_)
  require span.start >= planned[moved].start
  claim schedule.keeps_past(planned, dates)
}

pub fn End.of(self, span: Span) -> Day {
  match self {
    :start => span.start
    :finish => span.finish
  }
}

// The time that the link waits for, given its predecessor's dates.
pub fn Link.due(self, predecessor: Span) -> Day {
  claim every time: Day { @is_over(predecessor, time) == (time >= result) }

  @lag_calendar.advance(@kind.from.of(predecessor), @lag)
}

// When a link's predecessor starts and finishes.
pub fn Schedule.source(self, link: Link, dates: [Span]) -> Span {
  @tasks[link.predecessor].whole(dates[link.predecessor])
}

// A milestone has only one end, so every link to it holds its start.
pub fn Task.has_finish_held_by(self, link: Link) -> Bool {
  link.kind.to is :finish and not @is_milestone()
}

// The earliest finish that a link to a task's finish allows. Friday evening is as good as Monday
// morning if neither crew works in between, but a positive lag has to run its whole length.
pub fn Schedule.earliest_finish(self, task: Task, link: Link, dates: [Span]) -> Day {
  claim link.predecessor < dates.size
  claim if link.predecessor < @tasks.size {
    every finish: Day {
      @may_finish(task, link, @source(link, dates), finish) == (finish >= result)
    }
  }

  due = link.due(@source(link, dates))
  if link.lag > 0 { return due }
  max(task.calendar.last_work_end(due), @tasks[link.predecessor].calendar.last_work_end(due))
}

// The earliest start that one of a task's links allows, which may be on a day off.
pub fn Schedule.earliest_start(self, task: Task, link: Link, dates: [Span]) -> Day {
  claim link.predecessor < dates.size
  claim if link.predecessor < @tasks.size {
    every span: Span {
      if task.calendar.is_placed(span, span.start, task.days_in_span) {
        @link_allows(task, link, dates[link.predecessor], span) == (span.start >= result)
      }
    }
  }

  if not task.has_finish_held_by(link) { return link.due(@source(link, dates)) }
  last_day = @earliest_finish(task, link, dates) - 1
  task.calendar.day(task.calendar.rank(last_day) - (task.days_in_span - 1))
}

// Whether the link leads to an actual start or finish that's earlier than it allows.
pub fn Schedule.is_out_of_sequence(self, task: Task, link: Link, dates: [Span]) -> Bool {
  start = task.actual_start() else return false
  if task.progress is :under_way(_, _) and task.has_finish_held_by(link) { return false }

  // A milestone may have been reached in the evening, once that day's work was finished.
  follows_work = link.kind.from is :finish and not @tasks[link.predecessor].is_milestone()
  time = if task.is_milestone() and follows_work { start + 1 } else { start }
  time < @earliest_start(task, link, dates)
}

// `dates` has those of the tasks before this one.
fn Schedule.place(self, task: Task, dates: [Span]) -> Span {
  claim if dates.size <= @tasks.size { @is_earliest(task, dates, result) }

  if task.progress is :finished(start) { return task.calendar.place(start, task.days_in_span) }

  var ready = max(@status_date_or_start(), task.not_before else @start)
  for at, link in task.links {
    invariant every done in task.links[..at] { done.predecessor < dates.size }
    invariant every span: Span {
      if dates.size <= @tasks.size
          and task.calendar.is_placed(span, span.start, task.days_in_span) {
        (span.start >= ready)
          == (span.start >= @status_date_or_start()
            and span.start >= (task.not_before else @start)
            and every done in task.links[..at] {
              @link_allows(task, done, dates[done.predecessor], span)
            })
      }
    }

    ready = max(ready, @earliest_start(task, link, dates))
  }

  task.calendar.place(ready, task.days_in_span)
}

// The dates of each task, which is as early as it can be.
pub fn Schedule.dates(self) -> List<Span> {
  claim @are_dates(result)

  var dates = List<Span>()
  for task in @tasks { dates.push(@place(task, dates)) }
  dates
}

// The dates if one task moves to `span`, given the `planned` ones.
pub fn Schedule.dates_if(self, planned: [Span], moved: Size, span: Span) -> List<Span> {
  claim if @are_dates(planned) { @are_dates_if(result, moved, span) }

  var dates = copy planned
  dates[moved] = span
  for at in moved + 1..@tasks.size {
    // Each task so far, other than the one that's held, is as early as it can be.
    invariant if @are_dates(planned) {
      every done in 0..at {
        done == moved or @is_earliest(@tasks[done], dates[..done], dates[done])
      }
    }

    task = @tasks[at]
    if task.links.any(link => dates[link.predecessor] != planned[link.predecessor]) {
      dates[at] = @place(task, dates[..at])
    }
  }

  dates
}
