import ./builder { build_plan }
import ./delays { Models }
import ./flatten { flatten }
import ./handover { Handover, Target }
import ./samples { Few, Job, Status, monday, schedule_of }

test "only a wait across the status date gains a row, and no delay's consequences change" (
  first: Job,
  others: List<Job>,
  status: Status,
  skips_finished: Bool,
  extra: Few,
) {
  schedule = schedule_of([copy first] + others, status)
  handover = Handover { target: each(Target.all), skips_finished }
  with_calendars = build_plan(schedule, schedule.dates(), handover)
  plan = if handover.target is :with_calendars { with_calendars } else { flatten(with_calendars) }
  whole = Models(schedule, handover, plan)
  status_date = monday + status
  split = Models(schedule, handover, split_waits(whole.plan, status_date))

  across = whole.plan.dates.count(span => span.start < status_date < span.finish)
  expect split.plan.rows.size == whole.plan.rows.size + across
  for at, row in split.plan.rows {
    expect row.is_done == (split.plan.dates[at].start < status_date)
  }

  for delay in whole.delays(extra + 1) { expect split.outcome(delay) == whole.outcome(delay) }
}
