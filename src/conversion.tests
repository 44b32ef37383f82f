import ./calendar { DateOutOfRange }
import ./samples { Job, schedule_of }

test "every schedule passes the checks" (jobs: List<Job>, target: Target) {
  expect plan_for(schedule_of(jobs), target).outlines().size == jobs.size
}

test "the checks notice a task that moved, shrank or changed its cost" {
  job = Job { days: 3, cents: 100 }
  plan = plan_for(schedule_of([job]), each(Target.all))
  expect not keeps_dates(schedule_of([Job { ..job, not_before: 1 }]), plan)
  expect not keeps_dates(schedule_of([Job { ..job, days: 4 }]), plan)
  expect not keeps_totals(schedule_of([Job { ..job, days: 4 }]), plan)
  expect not keeps_totals(schedule_of([Job { ..job, cents: 101 }]), plan)
  expect not keeps_dates(schedule_of([job, job]), plan)
}

test "a schedule that runs past the year 9999 is refused" {
  var schedule = schedule_of([Job { days: 1 }])
  schedule.tasks[0].days = 3_000_000
  expect plan_for(schedule, each(Target.all)) fails DateOutOfRange {}
}
