import ./calendar { DateOutOfRange }
import ./export { to_csv }
import ./handover { Target }
import ./plan { Pin, PinReason }
import ./samples { Job, Status, Tie, model_dates, monday, schedule_of }

test "every schedule passes the checks" (jobs: List<Job>, status: Status?, target: Target) {
  skips_finished = each(false, true)
  outlines =
    plan_for(schedule_of(jobs, status), Handover { target, skips_finished }).outlines(jobs.size)
  expect outlines.map(outline => outline is none)
    == jobs.map(job => job.is_left_out(status, skips_finished))
}

test "the checks notice a task that's wrongly left out, or wrongly left in" {
  schedule = schedule_of([Job { days: 1, stage: :finished(0) }, Job { days: 1 }], 2)
  whole = Handover { target: each(Target.all) }
  what_is_left = Handover { ..whole, skips_finished: true }
  expect not reads_back_same_dates(schedule, whole, plan_for(schedule, what_is_left))
  expect not keeps_totals(schedule, whole, plan_for(schedule, what_is_left))
  expect not reads_back_same_dates(schedule, what_is_left, plan_for(schedule, whole))
}

test "the checks notice a task that moved, shrank or changed its cost" {
  job = Job { days: 3, cents: 100 }
  handover = Handover { target: each(Target.all) }
  plan = plan_for(schedule_of([job]), handover)
  expect not reads_back_same_dates(schedule_of([Job { ..job, not_before: 1 }]), handover, plan)
  expect not reads_back_same_dates(schedule_of([Job { ..job, days: 4 }]), handover, plan)
  expect not keeps_totals(schedule_of([Job { ..job, days: 4 }]), handover, plan)
  expect not keeps_totals(schedule_of([Job { ..job, cents: 101 }]), handover, plan)
  expect not reads_back_same_dates(schedule_of([job, job]), handover, plan)
}

test "a schedule that runs past the year 9999 is refused" {
  var schedule = schedule_of([Job { days: 1 }])
  schedule.tasks[0].days_in_span = 3_000_000
  expect plan_for(schedule, Handover { target: each(Target.all) }) fails DateOutOfRange {}
}

test "besides its actual start, a task has at most one pin: its own limit or a date that no link holds" (
  jobs: List<Job>,
  status: Status?,
  target: Target,
) {
  skips_finished = each(false, true)
  plan = plan_for(schedule_of(jobs, status), Handover { target, skips_finished })
  dates = model_dates(jobs, status)
  for task, job in jobs {
    if job.is_left_out(status, skips_finished) {
      expect plan.rows.all(row => row.task != task)
      continue
    }

    progress = job.progress(status)
    done = plan.rows.filter(row => row.task == task and row.is_done and row.role is not :wait(_))
    if progress is :under_way(day, _) | :finished(day) {
      expect done[0].pin == Pin { day, reason: :started } and done[1..].all(row => row.pin is none)
    } else {
      expect done.is_empty()
    }

    others = plan.rows.filter(row => row.task == task and (not row.is_done or row.role is :wait(_)))
    pinned = others.filter(row => row.pin is not none)
    limit: Int? = if progress is :not_started {
      job.not_before.map(day => monday + day)
    } else {
      none
    }

    [row] = pinned else {
      expect pinned.is_empty() and limit is none
      continue
    }

    pin = row.pin else panic("it's pinned")
    first = others.first_where(own => own.role is :work | :start_milestone)
    expect first == row

    // The first working day on which the links and the task's own limit would let it start.
    ready = row.after.map(earlier => plan.dates[earlier].finish).max() else monday
    unpinned = job.crew.walk(max(ready, limit else monday), 1) - 1
    match pin.reason {
      :given => {
        expect unpinned == dates[task].start
        is_moved = target is :without_calendars and (limit else monday) > ready
        expect limit is some(day) and pin.day == if is_moved { unpinned } else { day }
      }
      :stands_in_for(link) | :left_out(link) => {
        expect unpinned < dates[task].start and pin.day == dates[task].start
        earlier = jobs[link.predecessor]
        if pin.reason is :left_out(_) {
          expect earlier.is_left_out(status, skips_finished)
          expect status is some(day) and pin.day > job.crew.walk(monday + day, 1) - 1
        } else {
          expect dates[task].start < earlier.whole(status, dates[link.predecessor]).start
        }

        // The link that's named would give the task its date without any of the others.
        var alone = schedule_of(jobs, status)
        expect alone.tasks[task].links.has(link)
        alone.tasks[task].links = [link]
        expect alone.dates()[task] == dates[task]
      }
      :started => panic("it's still to do")
      :status_date => {
        expect unpinned < dates[task].start and pin.day == dates[task].start
        expect status is some(day) and pin.day == job.crew.walk(monday + day, 1) - 1
      }
    }
  }
}

test "the status date is only a pin's reason if nothing else gives the same day" {
  ties = [Tie { kind: :start_to_start, lag: -1 }]
  jobs = [Job { days: 1, not_before: 3 }, Job { days: 1, ties }]
  reasons = plan_for(schedule_of(jobs, 2), Handover { target: each(Target.all) }).rows
    .map(row => row.pin?.reason)
  expect reasons is [some(:given), some(:stands_in_for(_))]

  later = plan_for(schedule_of(jobs, 3), Handover { target: each(Target.all) }).rows
    .map(row => row.pin?.reason)
  expect later is [some(:given), some(:status_date)]
}

test "a link that's left out is only a pin's reason if nothing else gives the same day" {
  finished = Job { days: 2, stage: :finished(0) }
  cure = Tie { kind: :finish_to_start, lag: 1, back: 1 }
  lead = Tie { kind: :start_to_start, lag: -1 }
  expect last_reason([finished, Job { days: 1, ties: [cure] }]) is some(:left_out(_))
  expect last_reason([finished, Job { days: 1, ties: [cure], not_before: 3 }]) is some(:given)
  expect last_reason([finished, Job { days: 1, ties: [Tie { ..cure, lag: 0 }] }])
    is some(:status_date)
  expect last_reason([
    finished,
    Job { days: 1, not_before: 4 },
    Job { days: 1, ties: [lead, cure] },
  ]) is some(:stands_in_for(_))
}

// Why the last row is pinned, if the status date is the first Wednesday and finished jobs are
// skipped.
fn last_reason(jobs: [Job]) -> PinReason? {
  handover = Handover { target: :with_calendars, skips_finished: true }
  plan_for(schedule_of(jobs, 2), handover).rows.last()?.pin?.reason
}

// How many days a stated date is from the true one.
type Error = Int where -2 <= it <= 2

data StatedJob { job: Job, start: Error?, finish: Error? }

test "each wrong stated date is named in turn, and the right ones change nothing" (
  stated: List<StatedJob>,
  status: Status?,
  target: Target,
) {
  jobs = stated.map(entry => entry.job)
  plain = schedule_of(jobs, status)
  handover = Handover { target, skips_finished: each(false, true) }
  dates = model_dates(jobs, status)
  wholes = List.filled_by(jobs.size, at => jobs[at].whole(status, dates[at]))
  days = wholes.map(span => (span.start, max(span.start, span.finish - 1)))
  var schedule = copy plain
  for at, (first, last) in days {
    schedule.tasks[at].stated_start = stated[at].start.map(error => first + error)
    schedule.tasks[at].stated_finish = stated[at].finish.map(error => last + error)
  }

  for at, (first, last) in days {
    if schedule.tasks[at].stated_start is some(day) and day != first {
      expect mismatch_in(schedule, handover)
        == "T{at} starts on {date_of(first)}, not {date_of(day)}"
      schedule.tasks[at].stated_start = first
    }

    if schedule.tasks[at].stated_finish is some(day) and day != last {
      expect mismatch_in(schedule, handover)
        == "T{at} finishes on {date_of(last)}, not {date_of(day)}"
      schedule.tasks[at].stated_finish = last
    }
  }

  expect to_csv(schedule, plan_for(schedule, handover)) == to_csv(plain, plan_for(plain, handover))
}

fn mismatch_in(schedule: Schedule, handover: Handover) -> Text {
  _ = plan_for(schedule, handover) catch e { return "{e}" }
  "accepted"
}
