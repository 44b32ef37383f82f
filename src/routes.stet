// Restates each link as a point in its predecessor, followed by a waiting period.
import ./calendar { Calendar, Day, Span }
import ./handover { Handover }
import ./schedule { Link, Schedule, Task }

// A point in a task. A cut comes after that many working days, with some still to go.
pub type Anchor = start | cut(Size) | finish

pub data Route {
  predecessor: Size,
  anchor: Anchor,
  wait_days: Size,
  wait_calendar: Frozen<Calendar>,
}

// Whether a task with the dates `span` reaches the anchor at `time`.
pub spec fn Anchor.is_at(self, task: Task, span: Span, time: Int) -> Bool {
  match self {
    :start => time == task.whole(span).start
    :cut(days) => if days > task.days_before_span() {
      ends_work(task.calendar, span.start, days - task.days_before_span(), time)
    } else {
      ends_work(task.calendar, task.whole(span).start, days, time)
    }
    :finish => time == span.finish
  }
}

// Whether `days` of work that begin at `from` end at `time`.
spec fn ends_work(crew: Calendar, from: Int, days: Int, time: Int) -> Bool {
  crew.days_worked(from, time) == days and crew.works(time - 1) and from < time
}

// Whether the route's waiting period is over by `limit`, with no delays.
pub spec fn Route.ends_by(self, schedule: Schedule, dates: [Span], limit: Int) -> Bool {
  @predecessor < dates.size and @predecessor < schedule.tasks.size and every time: Day {
    if @anchor.is_at(schedule.tasks[@predecessor], dates[@predecessor], time) {
      time <= limit and @wait_days <= @wait_calendar.days_worked(time, limit)
    }
  }
}

// Whether `dates` are the schedule's own, and the task at `position` has this link to obey.
pub spec fn is_link_of(schedule: Schedule, dates: [Span], position: Int, link: Link) -> Bool {
  schedule.are_dates(dates)
    and 0 <= position < dates.size
    and schedule.tasks[position].links.has(link)
    and schedule.tasks[position].progress is not :finished(_)
}

// The route that holds a task's start where the link does. There's none if that's before the
// predecessor starts, since a finish-to-start link can't reach back in time.
pub fn route_to_start(schedule: Schedule, dates: [Span], position: Size, link: Link) -> Route? {
  claim if is_link_of(schedule, dates, position, link) and result is some(route) {
    route.ends_by(schedule, dates, dates[position].start)
  }

  task = schedule.tasks[position]
  if link.lag >= 0 and not task.has_finish_held_by(link) { return route_by_lag(schedule, link) }
  earliest = schedule.earliest_start(task, link, dates)
  route_by_date(schedule, dates, task, link, earliest)
    else route_by_date(schedule, dates, task, link, task.calendar.next_working_day(earliest))
}

// The route that keeps a task from finishing before the link allows, for a link to its finish.
// Holding its start isn't enough for that, since the predecessor may overrun once it has begun.
pub fn route_to_finish(schedule: Schedule, dates: [Span], position: Size, link: Link) -> Route? {
  claim if is_link_of(schedule, dates, position, link) and result is some(route) {
    route.ends_by(schedule, dates, dates[position].finish)
  }

  task = schedule.tasks[position]
  if not task.has_finish_held_by(link) { return none }
  if link.lag >= 0 and link.due(schedule.source(link, dates)) <= dates[position].finish {
    return route_by_lag(schedule, link)
  }

  route_by_date(schedule, dates, task, link, schedule.earliest_finish(task, link, dates))
}

// Whether the plan should stand for this link to the task at `position`, and nothing in it does.
pub fn is_lost(
  schedule: Schedule,
  dates: [Span],
  handover: Handover,
  position: Size,
  link: Link,
) -> Bool {
  handover.carries(schedule, schedule.tasks[position], link)
    and route_to_start(schedule, dates, position, link) is none
    and route_to_finish(schedule, dates, position, link) is none
}

// Whether the plan has this link as a lead that an overrun may not reach. A lead from a finish
// leaves its predecessor before the last piece, which is the one that overruns.
pub fn may_miss_overrun(
  schedule: Schedule,
  dates: [Span],
  handover: Handover,
  position: Size,
  link: Link,
) -> Bool {
  link.kind.from is :finish
    and link.lag < 0
    and schedule.tasks[link.predecessor].has_days_to_do()
    and handover.carries(schedule, schedule.tasks[position], link)
    and not is_lost(schedule, dates, handover, position, link)
}

// A route that counts the link's own lag, and so stays right wherever the predecessor moves.
fn route_by_lag(schedule: Schedule, link: Link) -> Route {
  earlier = schedule.tasks[link.predecessor]
  route = Route {
    predecessor: link.predecessor,
    anchor: if link.kind.from is :start { :start } else { :finish },
    wait_days: link.lag,
    wait_calendar: link.lag_calendar,
  }

  // The rest of a task under way can move without its start, so only what's done measures a lag.
  last_cut = if earlier.progress is :under_way(_, days_done) {
    Int(days_done)
  } else {
    earlier.days_in_span - 1
  }

  is_part_of_work =
    route.anchor is :start and 0 < link.lag <= last_cut and link.lag_calendar == earlier.calendar
  if is_part_of_work { Route { ..route, anchor: :cut(link.lag), wait_days: 0 } } else { route }
}

// A route that's measured on the undelayed dates, to end as near to `time` as the task's crew can
// tell. It never leaves from the finish for a link from the start, or an overrun would move it.
fn route_by_date(schedule: Schedule, dates: [Span], task: Task, link: Link, time: Day) -> Route? {
  claim if result is some(route) { route.ends_by(schedule, dates, time) }

  start = schedule.source(link, dates).start
  if time < start { return none }

  (anchor, anchor_time) = if link.kind.from is :start {
    (Anchor.start, start)
  } else {
    last_anchor_by(schedule.tasks[link.predecessor], dates[link.predecessor], time)
  }

  Route {
    predecessor: link.predecessor,
    anchor,
    wait_days: task.calendar.days_between(anchor_time, time),
    wait_calendar: task.calendar,
  }
}

// The last point in a task that it has reached by `time`, and when it got there.
fn last_anchor_by(task: Task, span: Span, time: Day) -> (Anchor, Day) {
  if time >= span.finish { return (:finish, span.finish) }

  days = task.calendar.days_between(span.start, time)
  if days > 0 {
    return (:cut(task.days_before_span() + days), task.calendar.advance(span.start, days))
  }

  // No work is done in the break before a task resumes.
  start = task.whole(span).start
  days_done = min(task.calendar.days_between(start, time), task.days_before_span())
  if days_done == 0 { return (:start, start) }
  (:cut(days_done), task.calendar.advance(start, days_done))
}
