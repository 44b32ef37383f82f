import ./conversion { Target, plan_for }
import ./routes
import ./samples { Crew, Few, Job, Tie, model_dates, monday, schedule_of, span }

fn models_for(jobs: [Job], target: Target = :with_calendars) -> Models {
  schedule = schedule_of(jobs)
  Models(schedule, plan_for(schedule, target))
}

test "a split passes on a late start, but hides an overrun" {
  ties = [Tie { kind: :finish_to_start, lag: -2 }]
  models = models_for([Job { days: 4 }, Job { days: 5, ties }])
  expect models.findings(models.delays(1)) == [
    Finding {
      delay: Delay { task: 0, kind: :overrun, days: 1 },
      original_slip: 1,
      converted_slip: 0,
      tasks_differing: 1,
      largest: Difference { task: 1, original: span(3, 10), converted: span(2, 9) },
    },
  ]
}

test "a pinned task doesn't follow a late start" {
  ties = [Tie { kind: :start_to_start, lag: -1 }]
  models = models_for([Job { days: 1, not_before: 2 }, Job { days: 1, ties }])
  expect models.outcome(Delay { task: 0, kind: :late_start, days: 2 }).differences
    == [Difference { task: 1, original: span(3, 4), converted: span(1, 2) }]
}

test "without calendars, delayed work can land on a weekend" {
  models = models_for([Job { days: 5 }], :without_calendars)
  expect models.outcome(Delay { task: 0, kind: :late_start, days: 1 }) == Outcome {
    original_slip: 3,
    converted_slip: 1,
    differences: [Difference { task: 0, original: span(1, 8), converted: span(1, 6) }],
  }
}

test "the delay that most misjudges the project's end comes first" {
  lead = Tie { kind: :finish_to_start, lag: -1 }
  models = models_for([
    Job { days: 2 },
    Job { days: 1, ties: [lead] },
    Job { days: 2 },
    Job { days: 9, ties: [lead] },
  ])

  expect models.findings(models.delays(1)).map(finding => finding.delay.task) == [2, 0]
}

// Schedules every row again, a day at a time, with the delay keyed into the task's rows.
fn model_converted(plan: Plan, delay: Delay, delayed: Span) -> List<Span> {
  var row_dates = List<Span>(), task_dates = List<Span>()
  last_piece = plan.rows.find_last_where(row => row.task == delay.task and row.role is :work)
  for at, row in plan.rows {
    crew = Crew.from_name(row.calendar.name) else :nonstop
    is_waiting = row.role is :lag(_) | :days_off
    var start = row.pin?.day else monday
    start = max(start, row.after.map(earlier => row_dates[earlier].finish).max() else monday)
    if delay.kind is :late_start and row.task == delay.task and not is_waiting {
      start = max(start, delayed.start)
    }

    while not crew.works(start) { start += 1 }
    is_overrun = delay.kind is :overrun and last_piece == at
    finish = if is_overrun { delayed.finish } else { crew.walk(start, row.days) }
    row_dates.push(Span { start, finish })
    if is_waiting { continue }
    if row.task == task_dates.size { task_dates.push(Span { start, finish }) }
    task_dates[row.task].finish = finish
  }

  task_dates
}

test "just the delays and tasks that differ in a slow model are found" (
  first: Job,
  others: List<Job>,
  target: Target,
  extra: Few,
) {
  jobs = [copy first] + others
  models = models_for(jobs, target)
  planned = model_dates(jobs)
  days = extra + 1
  findings = models.findings(models.delays(days))
  for task, job in jobs {
    for kind in DelayKind.all {
      delay = Delay { task, kind, days }
      finding = findings.first_where(finding => finding.delay == delay)
      if kind is :overrun and job.days == 0 {
        expect finding is none
        continue
      }

      var start = planned[task].start
      if kind is :late_start { start = job.crew.walk(start, days + 1) - 1 }
      finish = job.crew.walk(start, job.days + if kind is :overrun { days } else { 0 })
      original = model_dates(jobs, (task, Span { start, finish }))
      converted = model_converted(models.plan, delay, Span { start, finish })
      expected = List
        .filled_by(jobs.size, at => {
          Difference { task: at, original: original[at], converted: converted[at] }
        })
        .filter(difference => difference.original != difference.converted)

      expect models.outcome(delay).differences == expected
      expect (finding?.tasks_differing else 0) == expected.size
    }
  }
}

test "with calendars, links to a start with no lead respond to every delay as they did" (
  first: Job,
  others: List<Job>,
  extra: Few,
) {
  var jobs = [copy first] + others
  for edit job in jobs {
    job.ties.retain(tie => tie.kind.to is :start and tie.lag >= 0)
  }

  models = models_for(jobs)
  expect models.findings(models.delays(extra + 1)) == []
}

test "on one calendar, a late start only differs where a link can't hold a start" (
  first: Job,
  others: List<Job>,
  extra: Few,
) {
  var jobs = [copy first] + others
  for edit job in jobs {
    job.crew = :nonstop
    for edit tie in job.ties { tie.lag_crew = none }
  }

  models = models_for(jobs)
  for at, task in models.schedule.tasks {
    for link in task.links {
      if routes.route_to_start(models.schedule, models.dates, at, link) is none { return }
    }
  }

  expect models.findings(models.delays(extra + 1)).all(finding => finding.delay.kind is :overrun)
}
