import ./conversion { plan_for }
import ./handover { Handover, Target }
import ./samples { Crew, Job, Status, Tie, model_dates, monday, schedule_of }

fn csv_for(
  jobs: [Job],
  target: Target,
  status: Status? = none,
  skips_finished: Bool = false,
) -> Text {
  schedule = schedule_of(jobs, status)
  to_csv(schedule, plan_for(schedule, Handover { target, skips_finished }))
}

test "each kind of row has its name and dates" {
  ties = [Tie { kind: :start_to_start }, Tie { kind: :finish_to_finish, lag: 1 }]
  jobs = [Job { days: 6, cents: 600, not_before: 1 }, Job { days: 1, crew: :nonstop, ties }]
  expect csv_for(jobs, :without_calendars).lines() == [
    "id,name,kind,original,days,cost,calendar,predecessors,not_before,start,finish",
    "1,Task 0: start,milestone,T0,0,0.00,every day,,2027-03-02,2027-03-02,2027-03-02",
    "2,Task 0 (1 of 2),task,T0,4,4.00,every day,1,,2027-03-02,2027-03-05",
    "3,Task 0: days off,wait,T0,2,0.00,every day,2,,2027-03-06,2027-03-07",
    "4,Task 0 (2 of 2),task,T0,2,2.00,every day,3,,2027-03-08,2027-03-09",
    "5,Task 1,task,T1,1,0.00,every day,1;4,,2027-03-10,2027-03-10",
    "6,Task 1: wait after Task 0,wait,T1,1,0.00,every day,4,,2027-03-10,2027-03-10",
    "7,Task 1: finish,finish milestone,T1,0,0.00,every day,5;6,,2027-03-10,2027-03-10",
  ]
}

// Schedules the file as the owner's tool would, from its days, calendars, links and pins alone.
fn imported_dates(lines: [Line]) -> List<Span> {
  var dates = List<Span>()
  for line in lines {
    expect line.id == dates.size + 1
    crew = Crew.from_name(line.calendar) else :nonstop
    var start = if line.not_before is some(date) { Int(date.day_number()) } else { monday }
    for id in line.predecessors.split(';').filter_map(word => word.to_int()) {
      expect id < line.id
      start = max(start, dates[id - 1].finish)
    }

    while not crew.works(start) { start += 1 }
    dates.push(Span { start, finish: crew.walk(start, line.days) })
  }

  dates
}

test "the imported file gives every task its dates, days and cost" (
  jobs: List<Job>,
  status: Status?,
  target: Target,
) {
  skips_finished = each(false, true)
  lines = csv.decode<Line>(csv_for(jobs, target, status, skips_finished), ',')
  dates = imported_dates(lines)
  for position, planned in model_dates(jobs, status) {
    job = jobs[position]
    if job.is_left_out(status, skips_finished) {
      expect lines.all(line => line.original != "T{position}")
      continue
    }

    expected = job.whole(status, planned)
    own = lines.filter(
      line => line.original == "T{position}" and line.kind is not :wait | :done_wait
    )
    expect own.map(line => dates[line.id - 1].start).min() == expected.start
    expect own.map(line => dates[line.id - 1].finish).max() == expected.finish
    expect own.map(line => line.start).min() == date_of(expected.start)
    expect own.map(line => line.finish).max() == date_of(max(expected.start, expected.finish - 1))
    expect own.sum(line => line.days) == job.days_behind(status).size + job.days
    expect own.sum(line => line.cost.units) == job.cents
  }

  expect lines.all(
    line => line.kind is not :wait | :done_wait or (line.cost == 0 and line.days > 0)
  )
}

test "just the work that's been done is before the status date, and it follows no other task" (
  jobs: List<Job>,
  status: Status,
  target: Target,
) {
  lines = csv.decode<Line>(csv_for(jobs, target, status), ',')
  for position, job in jobs {
    own = lines.filter(line => line.original == "T{position}")
    days_done = if job.progress(status) is :finished(_) {
      Int(job.days)
    } else {
      job.days_behind(status).size
    }

    expect own.filter(line => line.kind is :done).sum(line => line.days) == days_done
    expect own.all(line => line.kind is not :done or line.finish < date_of(monday + status))
    expect own.all(line => line.kind is not :task or line.start >= date_of(monday + status))

    last_done = own.find_last_where(line => line.kind is :done) else continue
    for line in own[..last_done + 1] {
      for id in line.predecessors.split(';').filter_map(word => word.to_int()) {
        expect lines[id - 1].original == line.original
      }
    }
  }
}

test "an update, which moves each row that isn't done up to the status date, moves nothing" (
  jobs: List<Job>,
  status: Status,
  target: Target,
) {
  status_date = date_of(monday + status)
  lines = csv.decode<Line>(csv_for(jobs, target, status, skips_finished: each(false, true)), ',')
  var updated = copy lines
  for edit line in updated {
    if line.kind is :done | :done_wait {
      expect line.finish < status_date
    } else {
      expect line.start >= status_date
      line.not_before = max(line.not_before else status_date, status_date)
    }
  }

  expect imported_dates(updated) == imported_dates(lines)
}

test "leaving finished tasks out changes no other task's pieces" (
  jobs: List<Job>,
  status: Status,
  target: Target,
) {
  whole = csv.decode<Line>(csv_for(jobs, target, status), ',')
  what_is_left = csv.decode<Line>(csv_for(jobs, target, status, skips_finished: true), ',')
  for position, job in jobs {
    if job.progress(status) is :finished(_) { continue }
    expect pieces_of(what_is_left, position) == pieces_of(whole, position)
  }
}

// A job's lines other than waits and finish milestones, without their numbers, links and pins.
fn pieces_of(lines: [Line], position: Int) -> List<Line> {
  lines
    .filter(line => line.original == "T{position}")
    .filter(line => line.kind is not :wait | :done_wait | :finish_milestone)
    .map(line => Line { ..line, id: 0, predecessors: "", not_before: none })
}

test "every line shows the kind, the dates and the links that importing it gives" (
  jobs: List<Job>,
  status: Status?,
  target: Target,
) {
  schedule = schedule_of(jobs, status)
  plan = plan_for(schedule, Handover { target, skips_finished: each(false, true) })
  lines = csv.decode<Line>(to_csv(schedule, plan), ',')
  dates = imported_dates(lines)
  expect dates == plan.dates
  for at, line in lines {
    is_wait = line.name.contains(": wait after") or line.name.ends_with(": days off")
    is_past = status is some(day) and dates[at].start < monday + day
    expect (line.kind is :done) == (is_past and not is_wait)
    expect (line.kind is :done_wait) == (is_past and is_wait)
    expect (line.kind is :wait) == (not is_past and is_wait)
    expect (line.kind is :milestone | :finish_milestone)
      == (line.days == 0 and line.kind is not :done)
    expect (line.kind is :finish_milestone) == line.name.ends_with(": finish")

    (start, finish) = (dates[at].start, dates[at].finish)
    shown = if line.name.ends_with(": finish") {
      (start - 1, start - 1)
    } else {
      (start, max(start, finish - 1))
    }

    expect line.start == date_of(shown.0) and line.finish == date_of(shown.1)

    // A tool may refuse a link that's given twice.
    ids = line.predecessors.split(';').filter_map(word => word.to_int())
    for next in 1..ids.size { expect ids[next - 1] < ids[next] }
  }
}
