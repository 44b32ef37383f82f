import ./samples { Job, Status, Tie, model_dates, schedule_of, sketch }

fn plan_for(jobs: [Job], status: Status? = none) -> Plan {
  schedule = schedule_of(jobs, status)
  convert(schedule, schedule.dates())
}

// The rows for a five-day task in week two, and a task that's tied to it.
fn rows_for(tie: Tie, days: Int = 2) -> List<Text> {
  sketch(plan_for([Job { days: 5, not_before: 7 }, Job { days, ties: [tie] }]))
}

test "a plain link stays as it is, and a lag becomes a waiting period" {
  expect rows_for(Tie { kind: :finish_to_start }) == ["T0 work 5 pinned 7", "T1 work 2 after [0]"]
  expect rows_for(Tie { kind: :finish_to_start, lag: 3 })
    == ["T0 work 5 pinned 7", "T1 lag(0) 3 after [0]", "T1 work 2 after [1]"]
}

test "an overlap splits the predecessor" {
  overlap = each(Tie { kind: :finish_to_start, lag: -2 }, Tie { kind: :start_to_start, lag: 3 })
  expect rows_for(overlap) == ["T0 work 3 pinned 7", "T0 work 2 after [0]", "T1 work 2 after [0]"]
}

test "tasks that start together follow a milestone" {
  expect rows_for(Tie { kind: :start_to_start })
    == ["T0 start_milestone 0 pinned 7", "T0 work 5 after [0]", "T1 work 2 after [0]"]
}

test "a lag from the start that the work can't measure waits after a milestone" {
  tie = each(
    Tie { kind: :start_to_start, lag: 5 },
    Tie { kind: :start_to_start, lag: 3, lag_crew: :nonstop },
  )

  expect rows_for(tie) == [
    "T0 start_milestone 0 pinned 7",
    "T0 work 5 after [0]",
    "T1 lag(0) {tie.lag} after [0]",
    "T1 work 2 after [2]",
  ]
}

test "a task that starts before its predecessor does is pinned" {
  expect rows_for(Tie { kind: :start_to_start, lag: -2 })
    == ["T0 work 5 pinned 7", "T1 work 2 pinned 3"]
}

test "tasks that finish together meet at a milestone, and a split holds the second one's start" {
  expect rows_for(Tie { kind: :finish_to_finish }) == [
    "T0 work 3 pinned 7",
    "T0 work 2 after [0]",
    "T1 work 2 after [0]",
    "T1 finish_milestone 0 after [2, 1]",
  ]
}

test "a long task that finishes with a short one is pinned, but still waits for it" {
  expect rows_for(Tie { kind: :finish_to_finish }, days: 8)
    == ["T0 work 5 pinned 7", "T1 work 8 pinned 2", "T1 finish_milestone 0 after [1, 0]"]
}

test "a task that can't finish until another is under way waits for its first piece" {
  expect rows_for(Tie { kind: :start_to_finish, lag: 2 }) == [
    "T0 start_milestone 0 pinned 7",
    "T0 work 2 after [0]",
    "T0 work 3 after [1]",
    "T1 work 2 after [0]",
    "T1 finish_milestone 0 after [3, 1]",
  ]
}

test "a lead to a finish waits for the piece that ends that many days early" {
  expect rows_for(Tie { kind: :finish_to_finish, lag: -1 }, days: 8) == [
    "T0 work 4 pinned 7",
    "T0 work 1 after [0]",
    "T1 work 8 pinned 1",
    "T1 finish_milestone 0 after [2, 0]",
  ]
}

test "a task that outlasts its predecessor's start still has to wait for it" {
  expect rows_for(Tie { kind: :start_to_finish }, days: 9) == [
    "T0 start_milestone 0 pinned 7",
    "T0 work 5 after [0]",
    "T1 work 9",
    "T1 finish_milestone 0 after [2, 0]",
  ]
}

test "every task keeps the dates that the model gives it" (jobs: List<Job>, status: Status?) {
  plan = plan_for(jobs, status)
  expect plan.outlines().map(outline => outline.span(plan.dates)) == model_dates(jobs, status)
}

test "a new pin is only for a task that starts before a predecessor, and would move without it" (
  jobs: List<Job>,
  status: Status?,
) {
  plan = plan_for(jobs, status)
  dates = model_dates(jobs, status)
  for at, row in plan.rows {
    if row.pin?.reason is not some(:stands_in_for(_)) { continue }
    expect plan.place(Row { ..row, pin: none }, plan.dates).start < plan.dates[at].start
    expect row.pin?.reason is some(:stands_in_for(link))
      and dates[row.task].start < dates[link.predecessor].start
  }
}
