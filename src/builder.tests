import ./samples { Job, Status, Tie, model_dates, model_handover, schedule_of, sketch }

// The plan as it's first built, with its calendars and with no wait split.
fn built_plan(jobs: [Job], status: Status? = none, skips_finished: Bool = false) -> Plan {
  schedule = schedule_of(jobs, status)
  build_plan(schedule, schedule.dates(), Handover { target: :with_calendars, skips_finished })
}

// The rows for a five-day task in week two, and a task that's tied to it.
fn rows_for(tie: Tie, days: Int = 2) -> List<Text> {
  sketch(built_plan([Job { days: 5, not_before: 7 }, Job { days, ties: [tie] }]))
}

test "a plain link stays as it is, and a lag becomes a waiting period" {
  expect rows_for(Tie { kind: :finish_to_start }) == ["T0 work 5 pinned 7", "T1 work 2 after [0]"]
  expect rows_for(Tie { kind: :finish_to_start, lag: 3 })
    == ["T0 work 5 pinned 7", "T1 lag(0) 3 after [0]", "T1 work 2 after [1]"]
}

test "an overlap splits the predecessor" {
  overlap = each(Tie { kind: :finish_to_start, lag: -2 }, Tie { kind: :start_to_start, lag: 3 })
  expect rows_for(overlap) == ["T0 work 3 pinned 7", "T0 work 2 after [0]", "T1 work 2 after [0]"]
}

test "tasks that start together follow a milestone" {
  expect rows_for(Tie { kind: :start_to_start })
    == ["T0 start_milestone 0 pinned 7", "T0 work 5 after [0]", "T1 work 2 after [0]"]
}

test "a lag from the start that the work can't measure waits after a milestone" {
  tie = each(
    Tie { kind: :start_to_start, lag: 5 },
    Tie { kind: :start_to_start, lag: 3, lag_crew: :nonstop },
  )

  expect rows_for(tie) == [
    "T0 start_milestone 0 pinned 7",
    "T0 work 5 after [0]",
    "T1 lag(0) {tie.lag} after [0]",
    "T1 work 2 after [2]",
  ]
}

test "a task that starts before its predecessor does is pinned" {
  expect rows_for(Tie { kind: :start_to_start, lag: -2 })
    == ["T0 work 5 pinned 7", "T1 work 2 pinned 3"]
}

test "tasks that finish together meet at a milestone, and a split holds the second one's start" {
  expect rows_for(Tie { kind: :finish_to_finish }) == [
    "T0 work 3 pinned 7",
    "T0 work 2 after [0]",
    "T1 work 2 after [0]",
    "T1 finish_milestone 0 after [2, 1]",
  ]
}

test "a long task that finishes with a short one is pinned, but still waits for it" {
  expect rows_for(Tie { kind: :finish_to_finish }, days: 8)
    == ["T0 work 5 pinned 7", "T1 work 8 pinned 2", "T1 finish_milestone 0 after [1, 0]"]
}

test "a task that can't finish until another is under way waits for its first piece" {
  expect rows_for(Tie { kind: :start_to_finish, lag: 2 }) == [
    "T0 start_milestone 0 pinned 7",
    "T0 work 2 after [0]",
    "T0 work 3 after [1]",
    "T1 work 2 after [0]",
    "T1 finish_milestone 0 after [3, 1]",
  ]
}

test "a lead to a finish waits for the piece that ends that many days early" {
  expect rows_for(Tie { kind: :finish_to_finish, lag: -1 }, days: 8) == [
    "T0 work 4 pinned 7",
    "T0 work 1 after [0]",
    "T1 work 8 pinned 1",
    "T1 finish_milestone 0 after [2, 0]",
  ]
}

test "a task that outlasts its predecessor's start still has to wait for it" {
  expect rows_for(Tie { kind: :start_to_finish }, days: 9) == [
    "T0 start_milestone 0 pinned 7",
    "T0 work 5 after [0]",
    "T1 work 9",
    "T1 finish_milestone 0 after [2, 0]",
  ]
}

// T1 was worked on the Wednesday, Thursday and Friday before the status date. Its last four days
// wait for T0, which takes that Monday and Tuesday. The rows for those, and a task that's tied to
// T1.
fn rows_after_break(tie: Tie) -> List<Text> {
  under_way = Job { days: 4, stage: :under_way(2), ties: [Tie { kind: :finish_to_start }] }
  jobs = [Job { days: 2 }, under_way, Job { days: 2, ties: [tie] }]
  copy sketch(built_plan(jobs, 7))[1..]
}

test "a lag from the start of a task under way only splits what's done" {
  expect rows_after_break(Tie { kind: :start_to_start, lag: 3 })
    == ["T1 work 3 done pinned 2", "T1 work 4 after [1, 0]", "T2 work 2 after [1]"]
  expect rows_after_break(Tie { kind: :start_to_start, lag: 4 }) == [
    "T1 start_milestone 0 done pinned 2",
    "T1 work 3 done after [1]",
    "T1 work 4 after [2, 0]",
    "T2 lag(1) 4 after [1]",
    "T2 work 2 after [4]",
  ]
}

test "a lead reaches back into a task's rest, its break or what's done" {
  expect rows_after_break(Tie { kind: :finish_to_start, lag: -3 }) == [
    "T1 work 3 done pinned 2",
    "T1 work 1 after [1, 0]",
    "T1 work 3 after [2]",
    "T2 work 2 after [2]",
  ]
  expect rows_after_break(Tie { kind: :finish_to_start, lag: -5 }) == [
    "T1 work 3 done pinned 2",
    "T1 work 4 after [1, 0]",
    "T2 lag(1) 1 after [1]",
    "T2 work 2 after [3]",
  ]
  expect rows_after_break(Tie { kind: :finish_to_start, lag: -7 }) == [
    "T1 work 2 done pinned 2",
    "T1 work 1 done after [1]",
    "T1 work 4 after [2, 0]",
    "T2 work 2 after [1] pinned 7",
  ]
}

test "a task that resumes before its predecessor starts has its rest pinned too" {
  ties = [Tie { kind: :start_to_start, lag: -1 }]
  jobs = [Job { days: 1, not_before: 4 }, Job { days: 2, stage: :under_way(0), ties }]
  expect sketch(built_plan(jobs, 1))
    == ["T0 work 1 pinned 4", "T1 work 1 done pinned 0", "T1 work 2 after [1] pinned 3"]
}

// T0 was worked on the Monday and Tuesday before the status date, which is that Wednesday, and is
// left out. The rows for the jobs after it.
fn rows_after_finished(jobs: [Job]) -> List<Text> {
  sketch(built_plan([Job { days: 2, stage: :finished(0) }] + jobs, 2, skips_finished: true))
}

test "a pin replaces the waiting period after a task that's left out" {
  ties = [Tie { kind: :finish_to_start, lag: 4 }]
  expect rows_after_finished([Job { days: 2, ties }]) == ["T1 work 2 pinned 8"]
  expect rows_after_finished([Job { days: 2, ties, stage: :under_way(1) }])
    == ["T1 work 1 done pinned 1", "T1 work 2 after [0] pinned 8"]

  // There's no need for one if another link holds the same day.
  also_held = Job { days: 2, ties: [Tie { ..ties[0], back: 1 }, Tie { kind: :finish_to_start }] }
  expect rows_after_finished([Job { days: 4 }, also_held])
    == ["T1 work 4 pinned 2", "T2 work 2 after [0]"]
}

test "a finish milestone only stays if it waits for a task that isn't left out" {
  from_finished = Tie { kind: :finish_to_finish, lag: 1, back: 1 }
  expect rows_after_finished([Job { days: 1 }, Job { days: 2, ties: [from_finished] }])
    == ["T1 work 1 pinned 2", "T2 work 2 pinned 2"]

  ties = [from_finished, Tie { kind: :finish_to_finish }]
  expect rows_after_finished([Job { days: 1 }, Job { days: 2, ties }])
    == ["T1 work 1 pinned 2", "T2 work 2 pinned 2", "T2 finish_milestone 0 after [1, 0]"]
}

test "every task keeps the dates that the model gives it" (
  jobs: List<Job>,
  status: Status?,
  skips_finished: Bool,
) {
  plan = built_plan(jobs, status, skips_finished)
  expect plan.task_dates(jobs.size) == model_handover(jobs, status, skips_finished)
}

test "a new pin is only for a task that starts before a predecessor, and would move without it" (
  jobs: List<Job>,
  status: Status?,
  skips_finished: Bool,
) {
  plan = built_plan(jobs, status, skips_finished)
  dates = model_dates(jobs, status)
  for at, row in plan.rows {
    if row.pin?.reason is not some(:stands_in_for(_)) { continue }
    expect plan.place(Row { ..row, pin: none }, plan.dates).start < plan.dates[at].start
    expect row.pin?.reason is some(:stands_in_for(link))
      and dates[row.task].start < dates[link.predecessor].start
  }
}
