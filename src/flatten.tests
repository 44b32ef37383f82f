import ./builder { build_plan }
import ./handover { Handover }
import ./samples { Job, Status, Tie, model_dates, schedule_of, sketch }

fn flat_plan_for(jobs: [Job], status: Status? = none) -> Plan {
  schedule = schedule_of(jobs, status)
  flatten(build_plan(schedule, schedule.dates(), Handover { target: :without_calendars }))
}

test "work is split around a weekend, and its cost with it" {
  plan = flat_plan_for([Job { days: 8, cents: 800 }])
  expect sketch(plan) == ["T0 work 5", "T0 days_off 2 after [0]", "T0 work 3 after [1]"]
  expect plan.rows.map(row => row.cost.units) == [500, 0, 300]
}

test "the weekend before a task follows only its latest predecessor" {
  ties = [Tie { kind: :finish_to_start, back: 1 }, Tie { kind: :finish_to_start }]
  expect sketch(flat_plan_for([Job { days: 5 }, Job { days: 2 }, Job { days: 1, ties }]))
    == ["T0 work 5", "T1 work 2", "T2 days_off 2 after [0]", "T2 work 1 after [1, 2]"]
}

test "a lag takes in the days off that it spans" {
  ties = [Tie { kind: :finish_to_start, lag: 2 }]
  expect sketch(flat_plan_for([Job { days: 5 }, Job { days: 1, ties }]))
    == ["T0 work 5", "T1 lag(0) 4 after [0]", "T1 work 1 after [1]"]
}

test "a crew that's off when the project starts waits, and isn't pinned" {
  expect sketch(flat_plan_for([Job { days: 1, crew: :weekends }]))
    == ["T0 days_off 5", "T0 work 1 after [0]"]
}

test "an earliest date on a day off moves to the first working day" {
  expect sketch(flat_plan_for([Job { days: 1, not_before: 5 }])) == ["T0 work 1 pinned 7"]
}

test "every task keeps its dates, and is worked on just its crew's days" (
  jobs: List<Job>,
  status: Status?,
) {
  plan = flat_plan_for(jobs, status)
  dates = model_dates(jobs, status)
  expect plan.task_dates(jobs.size) == dates.map(span => some(span))
  expect plan.rows.all(row => row.calendar == Frozen.of(Calendar.every_day()))

  var worked = List<(Int, Int)>(), expected = List<(Int, Int)>()
  for at, row in plan.rows {
    if row.role is not :work { continue }
    for day in plan.dates[at].start..plan.dates[at].finish { worked.push((row.task, day)) }
  }

  for task, job in jobs {
    for day in job.days_behind(status) { expected.push((task, day)) }
    for day in dates[task].start..dates[task].finish {
      if job.crew.works(day) { expected.push((task, day)) }
    }
  }

  expect worked == expected
}

test "only the first piece of a pinned task is pinned" {
  expect sketch(flat_plan_for([Job { days: 6, not_before: 2 }]))
    == ["T0 work 3 pinned 2", "T0 days_off 2 after [0]", "T0 work 3 after [1]"]
}
