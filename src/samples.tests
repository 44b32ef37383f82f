// Small schedules for tests, and a slow model of their dates that shares no code with the program.
import ./calendar { Calendar, Span, Weekday }
import ./conversion { plan_for }
import ./delays { Models }
import ./handover { Handover, Target }
import ./plan { Plan }
import ./schedule { Link, LinkKind, Money, Progress, Schedule, Task }

// Monday, 2027-03-01. The samples count their days from here.
pub const monday = 20_878

// Each week has a letter for every day that's worked, from Monday on.
pub table Crew | week: Str | holiday: Int? {
  weekdays     | "MTWTF--" | none
  six_days     | "MTWTFS-" | 9
  weekends     | "-----SS" | 12
  part_time    | "M-W-F--" | 2
  nonstop      | "MTWTFSS" | none
}

pub type Few = Int where 0 <= it <= 9
pub type Lag = Int where -7 <= it <= 9

// How many days after the project's start the status date is.
pub type Status = Int where 0 <= it <= 16

// `back` is how many tasks to skip on the way back to the predecessor, and wraps around.
pub data Tie { back: Few = 0, kind: LinkKind, lag: Lag = 0, lag_crew: Crew? = none }

// `began` is how many of its crew's days the job let pass before it started, and wraps around.
// The `days` of a job under way are those that remain.
pub type Stage = not_started | under_way(began: Few) | finished(began: Few)

pub data Job {
  days: Few,
  crew: Crew = :weekdays,
  cents: i32 = 0,
  not_before: Few? = none,
  ties: List<Tie> = [],
  stage: Stage = :not_started,
}

// A job hasn't started if there's no status date, or no room before it for the job's stage.
pub fn Job.progress(self, status: Status?) -> Progress {
  past = @crew.days_in(span(0, status else 0))
  match @stage {
    :under_way(began) if past.size > 0 and @days > 0 =>
      :under_way(past[began % past.size], past.size - began % past.size)
    :finished(began) if past.size >= max(@days, 1) =>
      :finished(past[began % (past.size - max(@days, 1) + 1)])
    else => :not_started
  }
}

pub fn Job.is_left_out(self, status: Status?, skips_finished: Bool) -> Bool {
  skips_finished and @progress(status) is :finished(_)
}

// The first job has nothing before it, so its ties are ignored.
pub fn predecessor_of(position: Int, tie: Tie) -> Int? {
  if position == 0 { none } else { position - 1 - tie.back % position }
}

pub fn Crew.weekdays_worked(self) -> List<Weekday> {
  Weekday.all.filter(weekday => @week[Int(weekday)] != '-')
}

pub fn Crew.holidays(self) -> List<Int> {
  if @holiday is some(day) { [monday + day] } else { [] }
}

pub fn Crew.calendar(self) -> Frozen<Calendar> {
  Frozen.of(Calendar.of(@name, @weekdays_worked(), @holidays()) else panic("every crew works"))
}

// The days on which a job under way was worked before the status date.
pub fn Job.days_behind(self, status: Status?) -> List<Int> {
  :under_way(start, _) = @progress(status) else return []
  @crew.days_in(span(start - monday, status else 0))
}

// The whole job's start and finish, given the dates that the model has for it.
pub fn Job.whole(self, status: Status?, dates: Span) -> Span {
  Span { ..dates, start: @days_behind(status).first() else dates.start }
}

pub fn schedule_of(jobs: [Job], status: Status? = none) -> Schedule {
  var tasks = List<Task>()
  for position, job in jobs {
    links = job.ties.filter_map(tie => {
      predecessor = try predecessor_of(position, tie)
      lag_crew = tie.lag_crew else jobs[predecessor].crew
      Link { predecessor, kind: tie.kind, lag: tie.lag, lag_calendar: lag_crew.calendar() }
    })

    progress = job.progress(status)
    tasks.push(Task {
      id: "T{position}",
      name: "Task {position}",
      days_in_span: job.days,
      cost: Money.units(Int(job.cents)),
      calendar: job.crew.calendar(),
      not_before: if progress is :not_started {
        job.not_before.map(day => monday + day)
      } else {
        none
      },
      links,
      progress,
    })
  }

  Schedule { start: monday, status_date: status.map(day => monday + day), tasks }
}

// The jobs' schedule, together with the program's conversion of it.
pub fn models_for(
  jobs: [Job],
  target: Target = :with_calendars,
  status: Status? = none,
  skips_finished: Bool = false,
) -> Models {
  schedule = schedule_of(jobs, status)
  handover = Handover { target, skips_finished }
  Models(schedule, handover, plan_for(schedule, handover))
}

pub fn span(start: Int, finish: Int) -> Span {
  Span { start: monday + start, finish: monday + finish }
}

pub fn Crew.works(self, day: Int) -> Bool {
  @week[(day - monday).floor_mod(7)] != '-' and @holiday != day - monday
}

pub fn Crew.days_in(self, within: Span) -> List<Int> {
  List.filled_by(within.finish - within.start, at => within.start + at).filter(day => @works(day))
}

pub fn Crew.walk(self, from: Int, days: Int) -> Int {
  var time = from, left = days.abs()
  while left > 0 {
    if @works(if days > 0 { time } else { time - 1 }) { left -= 1 }
    time += days.sign()
  }

  time
}

pub fn allows(tie: Tie, earlier: Job, earlier_span: Span, job: Job, tried: Span) -> Bool {
  is_from_start = tie.kind is :start_to_start | :start_to_finish
  from = if is_from_start { earlier_span.start } else { earlier_span.finish }
  due = (tie.lag_crew else earlier.crew).walk(from, tie.lag)
  if job.days == 0 or tie.kind is :finish_to_start | :start_to_start { return tried.start >= due }

  for day in tried.finish..due {
    if tie.lag > 0 or earlier.crew.works(day) or job.crew.works(day) { return false }
  }

  true
}

// Tries each start in turn, until every link allows it. `moved` sets one job's dates. A job under
// way has the dates of its rest.
pub fn model_dates(jobs: [Job], status: Status? = none, moved: (Int, Span)? = none) -> List<Span> {
  var dates = List<Span>()
  for position, job in jobs {
    if moved is some((moved_job, moved_to)) and moved_job == position {
      dates.push(moved_to)
      continue
    }

    if job.progress(status) is :finished(began) {
      dates.push(Span { start: began, finish: job.crew.walk(began, job.days) })
      continue
    }

    limit: Int = if job.progress(status) is :not_started { job.not_before else 0 } else { 0 }
    sources = List.filled_by(position, at => jobs[at].whole(status, dates[at]))
    var start = monday + max(limit, status else 0)
    loop {
      tried = Span { start, finish: job.crew.walk(start, job.days) }
      is_allowed = job.crew.works(start) and job.ties.all(tie => {
        earlier = predecessor_of(position, tie) else return true
        allows(tie, jobs[earlier], sources[earlier], job, tried)
      })

      if is_allowed {
        dates.push(tried)
        break
      }

      start += 1
    }
  }

  dates
}

// The dates that the new schedule should have for each job, or none for one that's left out.
pub fn model_handover(jobs: [Job], status: Status?, skips_finished: Bool) -> List<Span?> {
  dates = model_dates(jobs, status)
  List.filled_by(jobs.size, at => if jobs[at].is_left_out(status, skips_finished) {
    none
  } else {
    dates[at]
  })
}

// The job's ties that its actual start or finish breaks, with the predecessor of each.
pub fn model_out_of_sequence(jobs: [Job], status: Status?, position: Int) -> List<(Tie, Int)> {
  dates = model_dates(jobs, status)
  job = jobs[position]
  job.ties.filter_map(tie => {
    earlier = try predecessor_of(position, tie)
    is_actual = match job.progress(status) {
      :not_started => false
      :under_way(_, _) => tie.kind is :finish_to_start | :start_to_start
      :finished(_) => true
    }

    source = jobs[earlier].whole(status, dates[earlier])
    var actual = job.whole(status, dates[position])

    // After the finish of some work, a milestone counts from the end of its day.
    if job.days == 0
        and jobs[earlier].days > 0
        and tie.kind is :finish_to_start | :finish_to_finish {
      actual = Span { start: actual.start + 1, finish: actual.finish + 1 }
    }

    is_allowed = allows(tie, jobs[earlier], source, job, actual)
    if is_actual and not is_allowed { (tie, earlier) } else { none }
  })
}

// A line for each row, such as "T1 work 3 after [0, 2] pinned 7".
pub fn sketch(plan: Plan) -> List<Text> {
  plan.rows.map(row => {
    role = if row.role is :wait(reason) { "{reason}" } else { "{row.role}" }
    var line = "T{row.task} {role} {row.days}"
    if row.is_done { line += " done" }
    if not row.after.is_empty() { line += " after {row.after}" }
    if row.pin is some(pin) { line += " pinned {pin.day - monday}" }
    line
  })
}
