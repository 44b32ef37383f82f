// Reads a schedule from JSON, and refuses one that has no dates.
import graph
import json { Json }
import time
import ./calendar { Calendar, Day, Weekday }
import ./schedule { Link, LinkKind, Money, Progress, Schedule, Task }

// Anything longer couldn't fit between the years 0 and 9999.
pub const max_days = 3_652_425

type Days = Int where 0 <= it <= max_days
type Lag = Int where -max_days <= it <= max_days
type Name = Text where not it.is_blank(), "can't be blank"

data ScheduleFile is Json {
  start: time.Date,
  status_date: time.Date?,
  calendars: List<CalendarEntry>,
  tasks: List<TaskEntry>,
}

data CalendarEntry is Json { name: Name, week: List<Weekday>, holidays: List<time.Date> = [] }

data TaskEntry is Json {
  id: Name,
  name: Text?,
  days: Days,
  cost: Money = 0,
  calendar: Text?,
  not_before: time.Date?,
  start: time.Date?,
  finish: time.Date?,
  actual_start: time.Date?,
  actual_finish: time.Date?,
  remaining: Int?,
  links: List<LinkEntry> = [],
}

data LinkEntry is Json { from: Text, kind: Text = "FS", lag: Lag = 0, lag_calendar: Text? }

pub type Problem =
  | no_tasks
  | no_calendars
  | early_status_date
  | repeated_task(Text)
  | repeated_calendar(Text)
  | no_working_days(Text)
  | unknown_calendar(task: Text, calendar: Text)
  | unknown_predecessor(task: Text, predecessor: Text)
  | unknown_kind(task: Text, kind: Text)
  | circular(ids: List<Text>)
  | bad_progress(task: Text, ProgressMistake)

pub table ProgressMistake  | message: Str {
  no_status_date           | "it has progress, but the schedule has no status_date"
  wrong_fields             | "progress is an actual_start with either an actual_finish or remaining"
  bad_remaining            | "remaining is from 1 to 3,652,425 working days"
  milestone_under_way      | "a milestone can't be under way"
  finish_before_start      | "its actual_finish is before its actual_start"
  milestone_with_two_dates | "a milestone's actual_start and actual_finish are the same day"
  before_project           | "an actual date is before the project's start"
  on_day_off               | "an actual date is on its crew's day off"
  too_late                 | "an actual date isn't before the status date"
}

pub Problem is Shown {
  fn text(self) -> Text {
    match self {
      :no_tasks => "there are no tasks"
      :no_calendars => "there are no calendars"
      :early_status_date => "the status date is before the project's start"
      :repeated_task(id) => "two tasks have the id \"{id}\""
      :repeated_calendar(name) => "there is already a calendar called \"{name}\""
      :no_working_days(name) => "the calendar \"{name}\" has no working days"
      :unknown_calendar(task, name) => "task {task}: there is no calendar \"{name}\""
      :unknown_predecessor(task, id) => "task {task}: there is no task \"{id}\" to link from"
      :unknown_kind(task, kind) => "task {task}: a link is FS, SS, FF or SF, and not \"{kind}\""
      :circular(ids) => "the links form a loop: {ids.join(" -> ")}"
      :bad_progress(task, mistake) => "task {task}: {mistake.message}"
    }
  }
}

type Calendars { by_name: Map<Text, Frozen<Calendar>>, first: Frozen<Calendar> }

fn Calendars.new(entries: [CalendarEntry]) -> Calendars {
  first = entries.first() else fail Problem.no_calendars
  every_day = Calendar.every_day()
  var by_name = Map.of_pairs([(every_day.name, Frozen.of(every_day))])
  for entry in entries {
    if by_name.has(entry.name) { fail Problem.repeated_calendar(entry.name) }
    holidays: List<Int> = entry.holidays.map(date => Int(date.day_number()))
    made =
      Calendar.of(entry.name, entry.week, holidays) else fail Problem.no_working_days(entry.name)
    by_name[entry.name] = Frozen.of(made)
  }

  Calendars { first: by_name.get(first.name) else panic("it was just added"), by_name }
}

// The calendar that a task names, if it names one.
fn Calendars.named(self, name: Text?, task: TaskEntry) -> Frozen<Calendar>? {
  wanted = try name
  @by_name.get(wanted) else fail Problem.unknown_calendar(task.id, wanted)
}

// Each entry has an edge to each of its predecessors.
fn dependencies_of(entries: [TaskEntry]) -> graph.Graph {
  var positions = Map<Text, Int>()
  for position, entry in entries {
    if positions.has(entry.id) { fail Problem.repeated_task(entry.id) }
    positions[entry.id] = position
  }

  predecessors = entries.map(entry => entry.links.map(link => {
    positions.get(link.from) else fail Problem.unknown_predecessor(entry.id, link.from)
  }))

  graph.Graph.of_lists(predecessors)
}

// Takes each task in the file's order, after those that it depends on and that aren't placed yet.
// Of these, the next is always the first whose own predecessors are all placed. A task that's in a
// loop, or that depends on one, is never placed.
fn predecessors_first(depends_on: graph.Graph) -> List<Int> {
  tasks = List.filled_by(depends_on.node_count, task => Int(task))
  leads_to = depends_on.reversed()

  // A task is placed in the turn of the first one that depends on it, unless its own comes sooner.
  turns = leads_to.first_goal(tasks).map(turn => turn else panic("a task reaches itself"))
  var links_open = tasks.map(task => Int(depends_on.successors(task).size))
  free = tasks.filter(task => links_open[task] == 0).map(task => (turns[task], task))
  var ready = Heap.of(free, (a, b) => a < b), order = List<Int>()
  while ready.pop((a, b) => a < b) is some((_, task)) {
    order.push(task)
    for later in leads_to.successors(task) {
      links_open[later] -= 1
      if links_open[later] == 0 { ready.push((turns[later], Int(later)), (a, b) => a < b) }
    }
  }

  order
}

// The ids around one of the graph's loops, in the order of its links and back to the first.
fn ids_in_loop(entries: [TaskEntry], depends_on: graph.Graph) -> List<Text> {
  // A sort is how the library finds a loop.
  _ = depends_on.reverse_toposort() catch cycle {
    ids = cycle.nodes.reversed().map(node => Text(entries[node].id))
    return ids + [ids[0]]
  }

  panic("only a loop keeps a task from being placed")
}

fn day_of(date: time.Date?) -> Day? { date.map(given => Int(given.day_number())) }

// The task's progress, and the working days in its span.
fn progress_of(
  entry: TaskEntry,
  crew: Calendar,
  project_start: Day,
  status_date: Day?,
) -> (Progress, Size) {
  (actual_start, actual_finish) = (day_of(entry.actual_start), day_of(entry.actual_finish))
  if actual_start is none and actual_finish is none and entry.remaining is none {
    return (:not_started, entry.days)
  }

  status = status_date else fail ProgressMistake.no_status_date
  start = actual_start else fail ProgressMistake.wrong_fields
  if (actual_finish is none) == (entry.remaining is none) { fail ProgressMistake.wrong_fields }
  last_day = actual_finish else start
  for day in [start, last_day] {
    if day < project_start { fail ProgressMistake.before_project }
    if day >= status { fail ProgressMistake.too_late }
    if not crew.is_working(day) { fail ProgressMistake.on_day_off }
  }

  if entry.remaining is some(remaining) {
    if entry.days == 0 { fail ProgressMistake.milestone_under_way }
    if remaining < 1 or remaining > max_days { fail ProgressMistake.bad_remaining }
    return (:under_way(start, crew.days_between(start, status)), remaining)
  }

  if last_day < start { fail ProgressMistake.finish_before_start }
  if entry.days > 0 {
    return (:finished(start), crew.days_between(start, last_day + 1))
  }

  if last_day != start { fail ProgressMistake.milestone_with_two_dates }
  (:finished(start), 0)
}

pub fn read(source: [u8]) -> Schedule {
  claim if succeeds { result.has_sound_progress() }

  // Some Windows programs begin a file with a byte-order mark.
  file = json.decode_strict<ScheduleFile>(source.strip_prefix("\u{feff}") else source)
  if file.tasks.is_empty() { fail Problem.no_tasks }
  start: Day = file.start.day_number()
  status_date = day_of(file.status_date)
  if (status_date else start) < start { fail Problem.early_status_date }
  calendars = Calendars(file.calendars)
  depends_on = dependencies_of(file.tasks)
  order = predecessors_first(depends_on)
  if order.size < file.tasks.size { fail Problem.circular(ids_in_loop(file.tasks, depends_on)) }

  var tasks = List<Task>(), positions = Map<Text, Size>()
  for listed_at in order {
    entry = file.tasks[listed_at]
    links = entry.links.map(link => {
      predecessor = positions.get(link.from) else panic("predecessors come first")
      kind = LinkKind.all.first_where(kind => kind.code == link.kind)
        else fail Problem.unknown_kind(entry.id, link.kind)
      lag_calendar = calendars.named(link.lag_calendar, entry) else tasks[predecessor].calendar
      Link { predecessor, kind, lag: link.lag, lag_calendar }
    })

    crew = calendars.named(entry.calendar, entry) else calendars.first
    (progress, days_in_span) = progress_of(entry, crew, start, status_date) catch mistake {
      fail Problem.bad_progress(entry.id, mistake)
    }

    positions[entry.id] = tasks.size
    tasks.push(Task {
      id: entry.id,
      name: entry.name else entry.id,
      days_in_span,
      cost: entry.cost,
      calendar: crew,
      not_before: if progress is :not_started { day_of(entry.not_before) } else { none },
      links,
      progress,
      stated_start: day_of(entry.start),
      stated_finish: day_of(entry.finish),
    })
  }

  Schedule { start, status_date, tasks }
}
