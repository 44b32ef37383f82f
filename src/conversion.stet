// The whole conversion. It runs builder.stet, flatten.stet and waits.stet in turn, and checks their
// result before anything is written.
import time
import ./calendar { Day, Span, date_of }
import ./builder { build_plan }
import ./flatten { flatten }
import ./handover { Handover }
import ./plan { Plan, Row }
import ./schedule { End, Schedule, Task }
import ./waits { split_waits }

// A date that the planner stated, and that isn't the one that was worked out.
pub data Mismatch { task: Text, end: End, worked_out: time.Date, stated: time.Date }

pub Mismatch is Shown {
  fn text(self) -> Text { "{@task} {@end.verb} on {@worked_out}, not {@stated}" }
}

pub fn plan_for(schedule: Schedule, handover: Handover) -> Plan {
  proved require schedule.has_sound_progress()

  // Every task keeps its dates. This follows from the conversion itself, and not from the checks.
  claim if succeeds {
    result.start == schedule.start and result.keeps(handover.wholes(schedule, schedule.dates()))
  }

  // A task has rows unless it's finished and those are skipped, and then it has none of any kind.
  claim if succeeds {
    every at, task in schedule.tasks {
      (any row in result.rows { row.task == at })
        == (task.progress is not :finished(_) or not handover.skips_finished)
    }
  }

  // With no delays, no piece is worked on a day off.
  claim if succeeds { result.suits_crews(schedule.tasks) }

  // Each row that's done is over by the status date, and no other begins before it.
  claim if succeeds { result.is_split_at(schedule.status_date_or_start()) }

  // The checks also cover the outlines, by which delays are compared.
  claim if succeeds {
    reads_back_same_dates(schedule, handover, result) and keeps_totals(schedule, handover, result)
  }

  // Those dates are the ones that the planner stated.
  claim if succeeds { are_as_stated(schedule.tasks, schedule.dates()) }

  dates = schedule.dates()

  // Refusing a schedule that runs past the year 9999 also bounds how many rows a task can become.
  for span in dates { _ = date_of(span.last_day()) }

  check_stated_dates(schedule, dates)

  var plan = build_plan(schedule, dates, handover)
  if handover.target is :without_calendars { plan = flatten(plan) }
  if schedule.status_date is not none { plan = split_waits(plan, schedule.status_date_or_start()) }
  if not reads_back_same_dates(schedule, handover, plan) { panic("the conversion moved a task") }
  if not keeps_totals(schedule, handover, plan) {
    panic("the conversion changed a task's days or cost")
  }

  plan
}

// A stated finish is the last day that's worked, or a milestone's one day.
spec fn are_as_stated(tasks: [Task], dates: [Span]) -> Bool {
  tasks.size == dates.size and every at, task in tasks {
    first_day = if task.progress is :under_way(start, _) { start } else { dates[at].start }
    last_day = if task.days_in_span == 0 { dates[at].start } else { dates[at].finish - 1 }
    (task.stated_start else first_day) == first_day
      and (task.stated_finish else last_day) == last_day
  }
}

// Predecessors come first, so the first mismatch is a cause and not one of its effects.
fn check_stated_dates(schedule: Schedule, dates: [Span]) {
  proved require schedule.are_dates(dates)
  claim succeeds == are_as_stated(schedule.tasks, dates)

  for at, task in schedule.tasks {
    check_stated(task, :start, task.whole(dates[at]).start, task.stated_start)
    check_stated(task, :finish, dates[at].last_day(), task.stated_finish)
  }
}

fn check_stated(task: Task, end: End, worked_out: Day, stated: Day?) {
  if stated is some(day) and day != worked_out {
    fail Mismatch { task: task.id, end, worked_out: date_of(worked_out), stated: date_of(day) }
  }
}

// Whether the outlines, by which delays are compared, give each task the dates of its span.
fn reads_back_same_dates(schedule: Schedule, handover: Handover, plan: Plan) -> Bool {
  dates = schedule.dates()
  expected: List<Span?> = List.filled_by(
    dates.size,
    at => if handover.leaves_out(schedule.tasks[at]) { none } else { dates[at] },
  )
  plan.task_dates(schedule.tasks.size) == expected
}

// Waiting periods and milestones count toward the cost, so they have to be free.
fn keeps_totals(schedule: Schedule, handover: Handover, plan: Plan) -> Bool {
  claim if result {
    every task in 0..schedule.tasks.size {
      handover.leaves_out(schedule.tasks[task])
        or (days_in_pieces(plan.rows, task) == schedule.tasks[task].total_days()
          and cents_charged(plan.rows, task) == schedule.tasks[task].cost.units)
    }
  }

  var days = List.filled(schedule.tasks.size, 0), cents = List.filled(schedule.tasks.size, 0)
  for at, row in plan.rows {
    invariant every task in 0..schedule.tasks.size {
      days[task] == days_in_pieces(plan.rows[..at], task)
        and cents[task] == cents_charged(plan.rows[..at], task)
    }

    if row.role is :work { days[row.task] += row.days }
    cents[row.task] += row.cost.units
  }

  for at, task in schedule.tasks {
    if handover.leaves_out(task) { continue }
    if days[at] != task.total_days() or cents[at] != task.cost.units { return false }
  }

  true
}

spec fn days_in_pieces(rows: [Row], task: Int) -> Int {
  rows.sum(row => if row.task == task and row.role is :work { Int(row.days) } else { 0 })
}

spec fn cents_charged(rows: [Row], task: Int) -> Int {
  rows.sum(row => if row.task == task { row.cost.units } else { 0 })
}
