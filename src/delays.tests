import ./handover { Target }
import ./routes
import ./samples { Crew, Few, Job, Status, Tie, model_dates, models_for, monday, span }

test "a split passes on a late start, but hides an overrun" {
  ties = [Tie { kind: :finish_to_start, lag: -2 }]
  models = models_for([Job { days: 4 }, Job { days: 5, ties }])
  expect models.findings(models.delays(1)) == [
    Finding {
      delay: Delay { task: 0, kind: :overrun, days: 1 },
      original_slip: 1,
      converted_slip: 0,
      tasks_differing: 1,
      largest: Difference { task: 1, original: span(3, 10), converted: span(2, 9) },
    },
  ]
}

test "a pinned task doesn't follow a late start" {
  ties = [Tie { kind: :start_to_start, lag: -1 }]
  models = models_for([Job { days: 1, not_before: 2 }, Job { days: 1, ties }])
  expect models.outcome(Delay { task: 0, kind: :late_start, days: 2 }).differences
    == [Difference { task: 1, original: span(3, 4), converted: span(1, 2) }]
}

test "without calendars, delayed work can land on a weekend" {
  models = models_for([Job { days: 5 }], :without_calendars)
  expect models.outcome(Delay { task: 0, kind: :late_start, days: 1 }) == Outcome {
    original_slip: 3,
    converted_slip: 1,
    differences: [Difference { task: 0, original: span(1, 8), converted: span(1, 6) }],
  }
}

test "the delay that most misjudges the project's end comes first" {
  lead = Tie { kind: :finish_to_start, lag: -1 }
  models = models_for([
    Job { days: 2 },
    Job { days: 1, ties: [lead] },
    Job { days: 2 },
    Job { days: 9, ties: [lead] },
  ])

  expect models.findings(models.delays(1)).map(finding => finding.delay.task) == [2, 0]
}

test "the project finishes with its latest task, which needn't be the last one listed" {
  models = models_for([Job { days: 3 }, Job { days: 1 }], each(Target.all))
  expect models.outcome(Delay { task: 0, kind: :overrun, days: 1 })
    == Outcome { original_slip: 1, converted_slip: 1, differences: [] }
  expect models.outcome(Delay { task: 1, kind: :overrun, days: 1 })
    == Outcome { original_slip: 0, converted_slip: 0, differences: [] }
}

test "a task can be the furthest off by its start alone" {
  ties = [Tie { kind: :finish_to_finish }]
  lead = [Tie { kind: :finish_to_start, lag: -1, back: 1 }]
  models = models_for([Job { days: 2 }, Job { days: 1, ties }, Job { days: 1, ties: lead }])
  expect models.finding(Delay { task: 0, kind: :overrun, days: 2 })?.largest
    == Difference { task: 1, original: span(3, 4), converted: span(1, 4) }
}

// Schedules every row again, a day at a time, with the delay keyed into the task's rows.
fn model_rows(plan: Plan, delay: Delay, delayed: Span) -> List<Span> {
  var row_dates = List<Span>()
  last_piece = plan.rows.find_last_where(row => row.task == delay.task and row.role is :work)
  for at, row in plan.rows {
    crew = Crew.from_name(row.calendar.name) else :nonstop
    is_waiting = row.role is :wait(_)
    var start = row.pin?.day else monday
    start = max(start, row.after.map(earlier => row_dates[earlier].finish).max() else monday)
    if delay.kind is :late_start and row.task == delay.task and not is_waiting {
      start = max(start, delayed.start)
    }

    while not crew.works(start) { start += 1 }
    is_overrun = delay.kind is :overrun and last_piece == at
    finish = if is_overrun { delayed.finish } else { crew.walk(start, row.days) }
    row_dates.push(Span { start, finish })
  }

  row_dates
}

// A task under way counts from the day that it resumes. One with no rows stays as it was `planned`.
fn model_task_dates(plan: Plan, row_dates: [Span], planned: [Span]) -> List<Span> {
  var task_dates = copy planned, last_task: Int? = none, was_done = false
  for at, row in plan.rows {
    if row.role is :wait(_) { continue }
    if last_task != row.task or (was_done and not row.is_done) {
      task_dates[row.task].start = row_dates[at].start
    }

    task_dates[row.task].finish = row_dates[at].finish
    last_task = row.task
    was_done = row.is_done
  }

  task_dates
}

// Each day on which the new schedule works a piece of the task.
fn model_days_worked(plan: Plan, row_dates: [Span], task: Int) -> List<Int> {
  var days = List<Int>()
  for at, row in plan.rows {
    if row.task == task and row.role is :work {
      days.append((Crew.from_name(row.calendar.name) else :nonstop).days_in(row_dates[at]))
    }
  }

  days
}

fn model_delayed(jobs: [Job], status: Status?, delay: Delay) -> Span {
  job = jobs[delay.task]
  var start = model_dates(jobs, status)[delay.task].start
  if delay.kind is :late_start { start = job.crew.walk(start, delay.days + 1) - 1 }
  finish = job.crew.walk(start, job.days + if delay.kind is :overrun { delay.days } else { 0 })
  Span { start, finish }
}

// The last day on which any task is worked, or a milestone falls.
fn model_last_day(dates: [Span]) -> Int {
  var last_day = monday
  for each_span in dates {
    last_day = max(last_day, max(each_span.start, each_span.finish - 1))
  }

  last_day
}

fn model_outcome(jobs: [Job], status: Status?, plan: Plan, delay: Delay) -> Outcome {
  planned = model_dates(jobs, status)
  delayed = model_delayed(jobs, status, delay)
  original = model_dates(jobs, status, (delay.task, delayed))
  row_dates = model_rows(plan, delay, delayed)
  converted = model_task_dates(plan, row_dates, planned)
  Outcome {
    original_slip: model_last_day(original) - model_last_day(planned),
    converted_slip: model_last_day(converted) - model_last_day(planned),
    differences: List
      .filled_by(jobs.size, at => {
        is_exempt = delay.kind is :overrun and delay.task == at
        day_off: Int? = if is_exempt or original[at] != converted[at] {
          none
        } else {
          model_days_worked(plan, row_dates, at).filter(day => not jobs[at].crew.works(day)).min()
        }

        Difference { task: at, original: original[at], converted: converted[at], day_off }
      })
      .filter(
        difference => difference.original != difference.converted or difference.day_off is not none
      ),
  }
}

fn model_gap(difference: Difference) -> Int {
  (was, now) = (difference.original, difference.converted)
  max((now.start - was.start).abs(), (now.finish - was.finish).abs())
}

test "just the delays and tasks that differ in a slow model are found, with the worst first" (
  first: Job,
  others: List<Job>,
  status: Status?,
  target: Target,
  extra: Few,
) {
  jobs = [copy first] + others
  models = models_for(jobs, target, status, skips_finished: each(false, true))
  days = extra + 1
  var expected = List<Finding>()
  for task, job in jobs {
    for kind in DelayKind.all {
      if kind is :overrun and job.days == 0 { continue }
      if job.progress(status) is :finished(_) { continue }
      if kind is :late_start and job.progress(status) is not :not_started { continue }
      delay = Delay { task, kind, days }
      outcome = model_outcome(jobs, status, models.plan, delay)
      expect models.outcome(delay) == outcome

      moved = outcome.differences.filter(difference => model_gap(difference) > 0)
      furthest = moved.max_by(difference => model_gap(difference)) else outcome.differences.min_by(
        difference => difference.day_off else panic("it has no gap")
      )
      largest = furthest else continue
      expected.push(Finding {
        delay,
        original_slip: outcome.original_slip,
        converted_slip: outcome.converted_slip,
        tasks_differing: outcome.differences.size,
        largest,
      })
    }
  }

  // The sorts are stable, so the second one leaves its ties in the order of the first.
  expected.sort_by(finding => -model_gap(finding.largest))
  expected.sort_by(finding => -(finding.original_slip - finding.converted_slip).abs())
  expect models.findings(models.delays(days)) == expected
}

// This asks which days are worked, and not whether any is a day off, so it doesn't share that rule.
test "a delay is unlisted just if every task has the same dates, and is worked on the same days" (
  first: Job,
  others: List<Job>,
  status: Status?,
  target: Target,
  extra: Few,
) {
  jobs = [copy first] + others
  skips_finished = each(false, true)
  models = models_for(jobs, target, status, skips_finished)
  planned = model_dates(jobs, status)
  tried = models.delays(extra + 1)
  listed = models.findings(tried).map(finding => finding.delay)
  for delay in tried {
    delayed = model_delayed(jobs, status, delay)
    original = model_dates(jobs, status, (delay.task, delayed))
    row_dates = model_rows(models.plan, delay, delayed)
    var is_safe = model_task_dates(models.plan, row_dates, planned) == original
    for task, job in jobs {
      if delay.kind is :overrun and task == delay.task { continue }
      if job.is_left_out(status, skips_finished) { continue }
      is_safe = is_safe
        and model_days_worked(models.plan, row_dates, task)
          == job.days_behind(status) + job.crew.days_in(original[task])
    }

    expect is_safe == not listed.has(delay)
  }
}

// This goes by the dates alone, and not by which rows or tasks are marked as done.
test "no delay changes the past, in either schedule" (
  first: Job,
  others: List<Job>,
  status: Status,
  target: Target,
  extra: Few,
) {
  models = models_for([copy first] + others, target, status, skips_finished: each(false, true))
  is_past =
    List.filled_by(models.plan.rows.size, at => models.plan.dates[at].start < monday + status)
  for delay in models.delays(extra + 1) {
    delayed = models.delayed_span(delay)
    for task, dates in models.schedule.dates_if(models.dates, delay.task, delayed) {
      expect min(dates.start, models.dates[task].start) >= monday + status
        or dates == models.dates[task]
    }

    for at, dates in models.row_dates(delay, delayed) {
      expect if is_past[at] {
        dates == models.plan.dates[at]
      } else {
        dates.start >= monday + status
      }
    }
  }
}

test "with calendars, leaving finished tasks out changes no delay's consequences" (
  first: Job,
  others: List<Job>,
  status: Status,
  extra: Few,
) {
  jobs = [copy first] + others
  whole = models_for(jobs, status: status)
  what_is_left = models_for(jobs, status: status, skips_finished: true)
  expect what_is_left.delays(extra + 1) == whole.delays(extra + 1)
  for delay in whole.delays(extra + 1) {
    expect what_is_left.outcome(delay) == whole.outcome(delay)
  }
}

test "with calendars, links to a start with no lead respond to every delay as they did" (
  first: Job,
  others: List<Job>,
  status: Status?,
  extra: Few,
) {
  var jobs = [copy first] + others
  for edit job in jobs {
    job.ties.retain(tie => tie.kind.to is :start and tie.lag >= 0)
  }

  models = models_for(jobs, status: status)
  expect models.findings(models.delays(extra + 1)) == []
}

test "on one calendar, a late start only differs where a link can't hold a start" (
  first: Job,
  others: List<Job>,
  extra: Few,
) {
  var jobs = [copy first] + others
  for edit job in jobs {
    job.crew = :nonstop
    for edit tie in job.ties { tie.lag_crew = none }
  }

  models = models_for(jobs)
  for at, task in models.schedule.tasks {
    for link in task.links {
      if routes.route_to_start(models.schedule, models.dates, at, link) is none { return }
    }
  }

  expect models.findings(models.delays(extra + 1)).all(finding => finding.delay.kind is :overrun)
}

test "an overrun moves no task that's only linked from a start" (
  first: Job,
  others: List<Job>,
  status: Status?,
  target: Target,
  extra: Few,
) {
  var jobs = [copy first] + others
  for edit job in jobs { job.ties.retain(tie => tie.kind.from is :start) }

  models = models_for(jobs, target, status)
  expect models.findings(models.delays(extra + 1)).all(finding => finding.delay.kind is :late_start)
}
