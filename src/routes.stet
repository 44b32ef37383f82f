// Restates each link as a point in its predecessor, followed by a waiting period.
import ./calendar { Calendar, Day, Span }
import ./schedule { Link, Schedule, Task }

// A point in a task. A cut comes after that many working days, with some still to go.
pub type Anchor = start | cut(Size) | finish

pub data Route {
  predecessor: Size,
  anchor: Anchor,
  wait_days: Size,
  wait_calendar: Frozen<Calendar>,
}

// Whether a task that's done in `span` reaches the anchor at `time`.
pub spec fn Anchor.is_at(self, task: Task, span: Span, time: Int) -> Bool {
  match self {
    :start => time == span.start
    :cut(days) => task.calendar.days_worked(span.start, time) == days
      and task.calendar.works(time - 1)
      and span.start < time
    :finish => time == span.finish
  }
}

// Whether the route's waiting period is over by `limit`, with no delays.
pub spec fn Route.ends_by(self, schedule: Schedule, dates: [Span], limit: Int) -> Bool {
  @predecessor < dates.size and @predecessor < schedule.tasks.size and every time: Day {
    if @anchor.is_at(schedule.tasks[@predecessor], dates[@predecessor], time) {
      time <= limit and @wait_days <= @wait_calendar.days_worked(time, limit)
    }
  }
}

// Whether `dates` are the schedule's own, and the task at `position` has this link to obey.
pub spec fn is_link_of(schedule: Schedule, dates: [Span], position: Int, link: Link) -> Bool {
  schedule.are_dates(dates)
    and 0 <= position < dates.size
    and schedule.tasks[position].links.has(link)
    and schedule.tasks[position].progress is not :finished(_)
}

// The route that holds a task's start where the link does. There's none if that's before the
// predecessor starts, since a finish-to-start link can't reach back in time.
pub fn route_to_start(schedule: Schedule, dates: [Span], position: Size, link: Link) -> Route? {
  claim if is_link_of(schedule, dates, position, link) and result is some(route) {
    route.ends_by(schedule, dates, dates[position].start)
  }

  task = schedule.tasks[position]
  if link.lag >= 0 and not task.has_finish_held_by(link) { return route_by_lag(schedule, link) }
  earliest = schedule.earliest_start(task, link, dates)
  route_by_date(schedule, dates, task, link, earliest)
    else route_by_date(schedule, dates, task, link, task.calendar.next_working_day(earliest))
}

// The route that keeps a task from finishing before the link allows, for a link to its finish.
// Holding its start isn't enough for that, since the predecessor may overrun once it has begun.
pub fn route_to_finish(schedule: Schedule, dates: [Span], position: Size, link: Link) -> Route? {
  claim if is_link_of(schedule, dates, position, link) and result is some(route) {
    route.ends_by(schedule, dates, dates[position].finish)
  }

  task = schedule.tasks[position]
  if not task.has_finish_held_by(link) { return none }
  if link.lag >= 0 and link.due(dates[link.predecessor]) <= dates[position].finish {
    return route_by_lag(schedule, link)
  }

  route_by_date(schedule, dates, task, link, schedule.earliest_finish(task, link, dates))
}

// Whether nothing in the plan stands for this link to the task at `position`.
pub fn is_dropped(schedule: Schedule, dates: [Span], position: Size, link: Link) -> Bool {
  route_to_start(schedule, dates, position, link) is none
    and route_to_finish(schedule, dates, position, link) is none
}

// A route that counts the link's own lag, and so stays right wherever the predecessor moves.
fn route_by_lag(schedule: Schedule, link: Link) -> Route {
  earlier = schedule.tasks[link.predecessor]
  route = Route {
    predecessor: link.predecessor,
    anchor: if link.kind.from is :start { :start } else { :finish },
    wait_days: link.lag,
    wait_calendar: link.lag_calendar,
  }

  is_part_of_work =
    route.anchor is :start and 0 < link.lag < earlier.days and link.lag_calendar == earlier.calendar
  if is_part_of_work { Route { ..route, anchor: :cut(link.lag), wait_days: 0 } } else { route }
}

// A route that's measured on today's dates, to end as near to `time` as the task's crew can tell.
// It never leaves from the finish for a link from the start, or an overrun would move it.
fn route_by_date(schedule: Schedule, dates: [Span], task: Task, link: Link, time: Day) -> Route? {
  claim if result is some(route) { route.ends_by(schedule, dates, time) }

  span = dates[link.predecessor]
  if time < span.start { return none }

  calendar = schedule.tasks[link.predecessor].calendar
  days_done = calendar.days_between(span.start, time)
  (anchor, anchor_time) = if link.kind.from is :start or days_done == 0 {
    (Anchor.start, span.start)
  } else if time >= span.finish {
    (Anchor.finish, span.finish)
  } else {
    (Anchor.cut(days_done), calendar.advance(span.start, days_done))
  }

  Route {
    predecessor: link.predecessor,
    anchor,
    wait_days: task.calendar.days_between(anchor_time, time),
    wait_calendar: task.calendar,
  }
}
