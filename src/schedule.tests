import ./samples {
  Crew, Few, Job, Status, Tie, model_dates, model_out_of_sequence, schedule_of, span,
}

// The dates of a two-day task that's tied to one that's worked from Monday to Friday of week two.
fn dates_after(tie: Tie, crew: Crew = :weekdays) -> Span {
  jobs = [Job { days: 5, not_before: 7 }, Job { days: 2, crew, ties: [tie] }]
  schedule_of(jobs).dates()[1]
}

test "each kind of link, with a lag and with a lead" {
  expect dates_after(Tie { kind: :finish_to_start }) == span(14, 16)
  expect dates_after(Tie { kind: :finish_to_start, lag: 2 }) == span(16, 18)
  expect dates_after(Tie { kind: :finish_to_start, lag: -1 }) == span(11, 15)
  expect dates_after(Tie { kind: :start_to_start, lag: 1 }) == span(8, 10)
  expect dates_after(Tie { kind: :start_to_start, lag: -2 }) == span(3, 5)
  expect dates_after(Tie { kind: :finish_to_finish }) == span(10, 12)
  expect dates_after(Tie { kind: :finish_to_finish, lag: 1 }) == span(11, 15)
  expect dates_after(Tie { kind: :start_to_finish, lag: 3 }) == span(8, 10)
}

test "a lag counts on its own calendar" {
  expect dates_after(Tie { kind: :finish_to_start, lag: 3, lag_crew: :nonstop }) == span(15, 17)
}

test "a weekend is only a gap before a handover if one of the crews works it" {
  expect dates_after(Tie { kind: :start_to_finish }) == span(3, 5)
  expect dates_after(Tie { kind: :start_to_finish }, :nonstop) == span(5, 7)
}

test "a lead doesn't reach back before the project's start" {
  expect dates_after(Tie { kind: :start_to_start, lag: -7 }) == span(0, 2)
}

test "dates agree with trying each day in turn" (jobs: List<Job>, status: Status?) {
  expect schedule_of(jobs, status).dates() == model_dates(jobs, status)
}

// This goes by the two dates that the planner wrote down.
test "a milestone after some work is out of sequence just if it's dated before the work's last day" (
  work: Job,
  crew: Crew,
  began: Few,
) {
  ties = [Tie { kind: each(LinkKind.finish_to_start, LinkKind.finish_to_finish) }]
  jobs = [
    Job { ..work, stage: :finished(began) },
    Job { days: 0, crew, ties, stage: :finished(each(0..10)) },
  ]

  schedule = schedule_of(jobs, 16)
  (milestone, dates) = (schedule.tasks[1], schedule.dates())
  expect schedule.is_out_of_sequence(milestone, milestone.links[0], dates)
    == (dates[1].start < dates[0].last_day())
}

// Whole schedules that are drawn seldom have a milestone on just the day that decides this.
test "a link to a reached milestone is judged as in the model, on each of its days" (
  earlier: Job,
  tie: Tie,
  crew: Crew,
) {
  jobs = [copy earlier, Job { days: 0, crew, ties: [tie], stage: :finished(each(0..10)) }]
  schedule = schedule_of(jobs, 12)
  milestone = schedule.tasks[1]
  expect schedule.is_out_of_sequence(milestone, milestone.links[0], schedule.dates())
    == not model_out_of_sequence(jobs, 12, 1).is_empty()
}
