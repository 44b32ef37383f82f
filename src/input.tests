import ./calendar { Span, date_of }
import ./samples { Crew, Few, Job, Status, monday, schedule_of, span }
import ./schedule_files { schedule_json, site }

// What's wrong with the file, in the planner's words.
fn problem_in(file: Str) -> Text {
  _ = read(file) catch e { return "{e}" }
  "accepted"
}

fn problem_with(tasks: [Str], calendars: [Str] = [site]) -> Text {
  problem_in(schedule_json(tasks, calendars: calendars))
}

test "tasks may be listed in any order, and a lag counts on the predecessor's calendar" {
  schedule = read(
    schedule_json(
      [
        `{"id": "B", "days": 1, "cost": 10.5, "links": [{"from": "A", "lag": 2}]}`,
        `{"id": "A", "name": "Pour", "days": 2, "calendar": "short", "not_before": "2027-03-02"}`,
        `{"id": "C", "days": 1, "links": [{"from": "B", "kind": "SS", "lag": 3, "lag_calendar": "every day"}]}`,
      ],
      calendars: [site, `{"name": "short", "week": ["tue", "mon"], "holidays": ["2027-03-08"]}`],
    )
  )

  expect schedule.tasks.map(task => task.name) == ["Pour", "B", "C"]
  expect schedule.tasks[1].cost == 10.50
  expect schedule.dates() == [span(1, 9), span(16, 17), span(21, 22)]
}

expect read("\u{feff}" + schedule_json([`{"id": "A", "days": 1}`])).tasks.size == 1

test "mistakes in the tasks are named" {
  expect problem_with([]) == "there are no tasks"
  expect problem_with([`{"id": "A", "days": 1}`, `{"id": "A", "days": 2}`])
    == `two tasks have the id "A"`
  expect problem_with([`{"id": "A", "days": 1, "calendar": "x"}`])
    == `task A: there is no calendar "x"`
  expect problem_with([`{"id": "A", "days": 1, "links": [{"from": "Z"}]}`])
    == `task A: there is no task "Z" to link from`
  expect problem_with([
    `{"id": "A", "days": 1}`,
    `{"id": "B", "days": 1, "links": [{"from": "A", "kind": "XX"}]}`,
  ]) == `task B: a link is FS, SS, FF or SF, and not "XX"`
}

test "a value that's out of range or a misspelled field is refused" {
  expect problem_with([`{"id": "A", "days": N}`.replace("N", each("-1", "1.5", "3652426"))])
    .contains("tasks[0].days")
  expect problem_with([`{"id": "A", "days": 1, "cost": 0.001}`]).contains("tasks[0].cost")
  expect problem_with([`{"id": " ", "days": 1}`]).contains("can't be blank")
  expect problem_with([`{"id": "A", "days": 1, "link": []}`]).contains("link")
}

test "a malformed stated date is refused like any other" {
  field = each("start", "finish")
  task = `{"id": "A", "days": 1, "not_before": D}`.replace(
    "D",
    each(`"2027-02-30"`, `"1/3/27"`, `""`, "5"),
  )
  expect problem_with([task]).contains("tasks[0].not_before")
  expect problem_with([task.replace("not_before", field)])
    == problem_with([task]).replace("not_before", field)
}

test "the status date can't be before the project's start" {
  task = `{"id": "A", "days": 1}`
  expect problem_in(schedule_json([task], status_date: "2027-02-28"))
    == "the status date is before the project's start"
  expect read(schedule_json([task], status_date: "2027-03-01")).status_date == monday
}

// A schedule whose status date is Wednesday 2027-03-10, and whose one task has these fields.
fn file_with_progress(fields: Str) -> Text {
  schedule_json(["\{\"id\": \"A\", {fields}}"], status_date: "2027-03-10")
}

fn finished_file(days: Int, first: Str, last: Str) -> Text {
  file_with_progress(
    "\"days\": {days}, \"actual_start\": \"{first}\", \"actual_finish\": \"{last}\""
  )
}

test "a finished task has its actual dates, whatever its days" {
  expect read(finished_file(each(1, 9), "2027-03-04", "2027-03-09")).dates() == [span(3, 9)]
  expect read(finished_file(3, "2027-03-01", "2027-03-01")).dates() == [span(0, 1)]
  expect read(finished_file(0, "2027-03-09", "2027-03-09")).dates() == [span(8, 8)]
}

fn under_way_file(days: Int, first: Str, remaining: Int) -> Text {
  file_with_progress("\"days\": {days}, \"actual_start\": \"{first}\", \"remaining\": {remaining}")
}

test "a task under way has the days that are done and those that remain" {
  schedule = read(under_way_file(each(1, 99), "2027-03-05", 4))
  expect schedule.tasks[0].total_days() == 7 and schedule.dates() == [span(9, 15)]
}

test "a milestone can't be under way, and nor can a task with no days left" {
  expect problem_in(under_way_file(0, "2027-03-05", 1)) == "task A: a milestone can't be under way"
  expect problem_in(under_way_file(3, "2027-03-05", each(-1, 0, max_days + 1)))
    == "task A: remaining is from 1 to {max_days.with_commas()} working days"
}

test "progress needs a status date, and one of the two pairs of fields" {
  start = each("", `, "actual_start": "2027-03-02"`)
  finish = each("", `, "actual_finish": "2027-03-03"`)
  remaining = each("", `, "remaining": 2`)
  given = [start, finish, remaining].map(field => field != "")
  task = "\{\"id\": \"A\", \"days\": 2{start}{finish}{remaining}}"
  expect problem_with([task])
    == if given.has(true) {
      "task A: it has progress, but the schedule has no status_date"
    } else {
      "accepted"
    }

  expect problem_in(schedule_json([task], status_date: "2027-03-10")) == match given {
    [false, false, false] | [true, true, false] | [true, false, true] => "accepted"
    else => "task A: progress is an actual_start with either an actual_finish or remaining"
  }
}

test "actual dates that can't be true are refused" {
  expect problem_in(finished_file(1, "2027-03-03", "2027-03-02"))
    == "task A: its actual_finish is before its actual_start"
  expect problem_in(finished_file(0, "2027-03-02", "2027-03-03"))
    == "task A: a milestone's actual_start and actual_finish are the same day"
  expect problem_in(finished_file(1, "2027-02-26", "2027-03-02"))
    == "task A: an actual date is before the project's start"
  expect problem_in(finished_file(1, "2027-03-08", "2027-03-10"))
    == "task A: an actual date isn't before the status date"

  (first, last) = each(("2027-03-06", "2027-03-08"), ("2027-03-05", "2027-03-07"))
  expect problem_in(finished_file(1, first, last))
    == "task A: an actual date is on its crew's day off"
}

test "mistakes in the calendars are named" {
  task = `{"id": "A", "days": 1}`
  expect problem_with([task], []) == "there are no calendars"
  expect problem_with([task], [site, site]) == `there is already a calendar called "site"`
  expect problem_with([task], [site.replace("site", "every day")])
    == `there is already a calendar called "every day"`
  expect problem_with([task], [`{"name": "idle", "week": []}`])
    == `the calendar "idle" has no working days`
}

test "a loop is shown in the order of its links" {
  expect problem_with([`{"id": "A", "days": 1, "links": [{"from": "A"}]}`])
    == "the links form a loop: A -> A"
  expect problem_with([
    `{"id": "A", "days": 1, "links": [{"from": "C", "kind": "FF"}]}`,
    `{"id": "B", "days": 1, "links": [{"from": "A"}]}`,
    `{"id": "C", "days": 1, "links": [{"from": "B"}]}`,
  ]) == "the links form a loop: B -> C -> A -> B"
}

fn quoted_date(day: Int) -> Text { "\"{date_of(day)}\"" }

fn calendar_json(name: Str, week: [Weekday], holidays: [Int]) -> Text {
  days = week.map(weekday => "\"{weekday.name}\"").join(", ")
  dates = holidays.map(day => quoted_date(day)).join(", ")
  "\{\"name\": \"{name}\", \"week\": [{days}], \"holidays\": [{dates}]}"
}

// A started task is given `days` and a limit that have to be ignored.
fn timing_json(task: Task, dates: Span) -> Text {
  ignored = "\"days\": {task.days_in_span * 2}, \"not_before\": \"2027-06-01\""
  match task.progress {
    :not_started => {
      limit = if task.not_before is some(day) { quoted_date(day) } else { "null" }
      "\"days\": {task.days_in_span}, \"not_before\": {limit}"
    }
    :under_way(start, _) =>
      "{ignored}, \"actual_start\": {quoted_date(start)}, \"remaining\": {task.days_in_span}"
    :finished(start) => "{ignored}, \"actual_start\": {quoted_date(start)}, "
      + "\"actual_finish\": {quoted_date(dates.last_day())}"
  }
}

fn task_json(task: Task, dates: Span) -> Text {
  links = task.links.map(link => {
    kind = ["FS", "SS", "FF", "SF"][Int(link.kind)]
    "\{\"from\": \"T{link.predecessor}\", \"kind\": \"{kind}\", \"lag\": {link.lag}, "
      + "\"lag_calendar\": \"{link.lag_calendar.name}\"}"
  })

  "\{\"id\": \"{task.id}\", \"name\": \"{task.name}\", \"cost\": {task.cost}, "
    + "\"calendar\": \"{task.calendar.name}\", {timing_json(task, dates)}, "
    + "\"links\": [{links.join(", ")}]}"
}

fn read_back(tasks: [Text], calendars: [Text], status: Status?) -> Schedule {
  status_date = status.map(day => "{date_of(monday + day)}")
  read(schedule_json(tasks, calendars: calendars, status_date: status_date))
}

// The proofs start from what was read, so they wouldn't notice a link that's lost here.
test "a schedule reads back whole, and its tasks keep their dates in any order" (
  first: Job,
  others: List<Job>,
  status: Status?,
) {
  schedule = schedule_of([copy first] + others, status)
  calendars =
    Crew.all.map(crew => calendar_json(crew.name, crew.weekdays_worked(), crew.holidays()))
  dates = schedule.dates()
  tasks = List.filled_by(dates.size, at => task_json(schedule.tasks[at], dates[at]))
  expect read_back(tasks, calendars, status) == schedule

  backward = read_back(tasks.reversed(), calendars, status)
  expect dates_by_id(backward) == dates_by_id(schedule)
}

fn dates_by_id(schedule: Schedule) -> Map<Text, Span> {
  var by_id = Map<Text, Span>()
  for at, dates in schedule.dates() { by_id[schedule.tasks[at].id] = dates }
  by_id
}

// A task that links from some of those that were drawn before it, and is listed by its `place`.
data Drawn { place: Few, links: List<Few> }

fn predecessors_of(drawn: [Drawn], task: Int) -> List<Int> {
  if task == 0 { [] } else { drawn[task].links.map(link => link % task) }
}

// The order that's read from a file with these tasks, each given as its number and its
// predecessors.
fn order_read(tasks: [(Int, List<Int>)]) -> List<Int> {
  entries = tasks.map(((task, predecessors)) => {
    links = predecessors.map(earlier => "\{\"from\": \"{earlier}\"}").join(", ")
    "\{\"id\": \"{task}\", \"days\": 1, \"links\": [{links}]}"
  })

  read(schedule_json(entries)).tasks.map(task => task.id.to_int() else panic("a number"))
}

// Follows the owner's words, a task at a time.
fn model_order(drawn: [Drawn], listed: [Int]) -> List<Int> {
  var placed = List<Int>()
  for task in listed {
    var needed = Set.of([task])
    for later in reverse 0..drawn.size {
      if needed.has(later) { needed.extend(predecessors_of(drawn, later)) }
    }

    while not placed.has(task) {
      next = listed.first_where(other => {
        needed.has(other)
          and not placed.has(other)
          and predecessors_of(drawn, other).all(earlier => placed.has(earlier))
      })

      placed.push(next else panic("there's no loop"))
    }
  }

  placed
}

test "tasks keep the file's order, and so do the predecessors that are moved ahead of one" (
  first: Drawn,
  others: List<Drawn>,
) {
  drawn = [copy first] + others
  listed =
    List.filled_by(drawn.size, task => Int(task)).sorted_by(task => (drawn[task].place, -task))
  expect order_read(listed.map(task => (task, predecessors_of(drawn, task))))
    == model_order(drawn, listed)
}

test "a handover that waits for every task changes no order, wherever it's listed" (
  drawn: List<Drawn>,
  place: Few,
) {
  in_order = List.filled_by(drawn.size, task => Int(task))
  var tasks = in_order.map(task => (task, predecessors_of(drawn, task)))
  handover = Int(drawn.size)
  tasks.insert(place % (drawn.size + 1), (handover, in_order.sorted_by(task => drawn[task].place)))
  expect order_read(tasks) == in_order + [handover]
}

test "a calendar keeps all of its holidays, in whatever order they're listed" (
  first: Weekday,
  others: List<Weekday>,
  offsets: List<Few>,
) {
  week = others + [first]
  holidays: List<Int> = offsets.map(offset => monday + offset)
  crew = read(schedule_json([`{"id": "A", "days": 1}`], calendars: [
    calendar_json("any", week, holidays),
  ])).tasks[0].calendar
  for day in monday..monday + 14 {
    expect crew.is_working(day)
      == (week.has(Weekday.all[(day - monday) % 7]) and not holidays.has(day))
  }
}
