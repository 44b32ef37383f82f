// Reads a schedule from JSON, and refuses one that has no dates.
import graph
import json { Json }
import time
import ./calendar { Calendar, Day, Weekday }
import ./schedule { Link, LinkKind, Money, Schedule, Task }

// Anything longer couldn't fit between the years 0 and 9999.
pub const max_days = 3_652_425

type Days = Int where 0 <= it <= max_days
type Lag = Int where -max_days <= it <= max_days
type Name = Text where not it.is_blank(), "can't be blank"

data ScheduleFile is Json {
  start: time.Date,
  status_date: time.Date?,
  calendars: List<CalendarEntry>,
  tasks: List<TaskEntry>,
}

data CalendarEntry is Json { name: Name, week: List<Weekday>, holidays: List<time.Date> = [] }

data TaskEntry is Json {
  id: Name,
  name: Text?,
  days: Days,
  cost: Money = 0,
  calendar: Text?,
  not_before: time.Date?,
  start: time.Date?,
  finish: time.Date?,
  links: List<LinkEntry> = [],
}

data LinkEntry is Json { from: Text, kind: Text = "FS", lag: Lag = 0, lag_calendar: Text? }

pub type Problem =
  | no_tasks
  | no_calendars
  | early_status_date
  | repeated_task(Text)
  | repeated_calendar(Text)
  | no_working_days(Text)
  | unknown_calendar(task: Text, calendar: Text)
  | unknown_predecessor(task: Text, predecessor: Text)
  | unknown_kind(task: Text, kind: Text)
  | circular(ids: List<Text>)

pub Problem is Shown {
  fn text(self) -> Text {
    match self {
      :no_tasks => "there are no tasks"
      :no_calendars => "there are no calendars"
      :early_status_date => "the status date is before the project's start"
      :repeated_task(id) => "two tasks have the id \"{id}\""
      :repeated_calendar(name) => "there is already a calendar called \"{name}\""
      :no_working_days(name) => "the calendar \"{name}\" has no working days"
      :unknown_calendar(task, name) => "task {task}: there is no calendar \"{name}\""
      :unknown_predecessor(task, id) => "task {task}: there is no task \"{id}\" to link from"
      :unknown_kind(task, kind) => "task {task}: a link is FS, SS, FF or SF, and not \"{kind}\""
      :circular(ids) => "the links form a loop: {ids.join(" -> ")}"
    }
  }
}

type Calendars { by_name: Map<Text, Frozen<Calendar>>, first: Frozen<Calendar> }

fn Calendars.new(entries: [CalendarEntry]) -> Calendars {
  first = entries.first() else fail Problem.no_calendars
  every_day = Calendar.every_day()
  var by_name = Map.of_pairs([(every_day.name, Frozen.of(every_day))])
  for entry in entries {
    if by_name.has(entry.name) { fail Problem.repeated_calendar(entry.name) }
    holidays: List<Int> = entry.holidays.map(date => Int(date.day_number()))
    made =
      Calendar.of(entry.name, entry.week, holidays) else fail Problem.no_working_days(entry.name)
    by_name[entry.name] = Frozen.of(made)
  }

  Calendars { first: by_name.get(first.name) else panic("it was just added"), by_name }
}

// The calendar that a task names, if it names one.
fn Calendars.named(self, name: Text?, task: TaskEntry) -> Frozen<Calendar>? {
  wanted = try name
  @by_name.get(wanted) else fail Problem.unknown_calendar(task.id, wanted)
}

// The entries' positions, with each after those of its predecessors, and otherwise as listed.
fn working_order(entries: [TaskEntry]) -> List<u32> {
  var positions = Map<Text, Int>()
  for position, entry in entries {
    if positions.has(entry.id) { fail Problem.repeated_task(entry.id) }
    positions[entry.id] = position
  }

  predecessors = entries.map(entry => entry.links.map(link => {
    positions.get(link.from) else fail Problem.unknown_predecessor(entry.id, link.from)
  }))

  graph.Graph.of_lists(predecessors).reverse_toposort() catch cycle {
    ids = cycle.nodes.reversed().map(node => Text(entries[node].id))
    fail Problem.circular(ids + [ids[0]])
  }
}

fn day_of(date: time.Date?) -> Day? { date.map(given => Int(given.day_number())) }

pub fn read(source: [u8]) -> Schedule {
  // Some Windows programs begin a file with a byte-order mark.
  file = json.decode_strict<ScheduleFile>(source.strip_prefix("\u{feff}") else source)
  if file.tasks.is_empty() { fail Problem.no_tasks }
  start: Day = file.start.day_number()
  status_date = day_of(file.status_date)
  if (status_date else start) < start { fail Problem.early_status_date }
  calendars = Calendars(file.calendars)
  var tasks = List<Task>(), positions = Map<Text, Size>()
  for listed_at in working_order(file.tasks) {
    entry = file.tasks[listed_at]
    links = entry.links.map(link => {
      predecessor = positions.get(link.from) else panic("predecessors come first")
      kind = LinkKind.all.first_where(kind => kind.code == link.kind)
        else fail Problem.unknown_kind(entry.id, link.kind)
      lag_calendar = calendars.named(link.lag_calendar, entry) else tasks[predecessor].calendar
      Link { predecessor, kind, lag: link.lag, lag_calendar }
    })

    positions[entry.id] = tasks.size
    tasks.push(Task {
      id: entry.id,
      name: entry.name else entry.id,
      days: entry.days,
      cost: entry.cost,
      calendar: calendars.named(entry.calendar, entry) else calendars.first,
      not_before: day_of(entry.not_before),
      links,
      stated_start: day_of(entry.start),
      stated_finish: day_of(entry.finish),
    })
  }

  Schedule { start, status_date, tasks }
}
