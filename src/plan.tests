import ./samples { Crew, monday, span }

fn row(task: Size, role: Role, days: Size, after: List<Size> = []) -> Row {
  Row { task, role, calendar: Crew.weekdays.calendar(), days, after }
}

test "a row waits for all that it follows, for its pin and for a working day" {
  var plan = Plan(monday)
  short = plan.add(row(0, :work, 2))
  long = plan.add(row(1, :work, 5))
  _ = plan.add(row(2, :work, 1, [long, short]))
  _ = plan.add(Row { ..row(3, :work, 1, [short]), pin: Pin { day: monday + 3, reason: :given } })
  _ = plan.add(Row { ..row(4, :work, 1, [long]), pin: Pin { day: monday + 3, reason: :given } })
  expect plan.dates == [span(0, 2), span(0, 5), span(7, 8), span(3, 4), span(7, 8)]
}

test "a task runs from its first piece to its finish milestone" {
  var plan = Plan(monday)
  _ = plan.add(row(0, :start_milestone, 0))
  _ = plan.add(row(0, :work, 1, [0]))
  _ = plan.add(row(0, :work, 1, [1]))
  _ = plan.add(row(1, :work, 1, [1]))
  _ = plan.add(row(1, :wait(:lag(0)), 1, [2]))
  _ = plan.add(row(1, :finish_milestone, 0, [3, 4]))
  expect plan.outlines(2) == [
    Outline { entry: 0, first_piece: 1, compared_from: 1, last_piece: 2, exit: 2 },
    Outline { entry: 3, first_piece: 3, compared_from: 3, last_piece: 3, exit: 5 },
  ]
  expect plan.task_dates(2) == [span(0, 2), span(1, 3)]
}

test "a task with no rows has no dates, and the others keep their positions" {
  var plan = Plan(monday)
  _ = plan.add(row(1, :work, 2))
  expect plan.task_dates(3) == [none, span(0, 2), none]
}
