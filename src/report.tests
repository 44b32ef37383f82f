import csv
import ./conversion { Target, plan_for }
import ./export { to_csv }
import ./samples { Job, Tie, schedule_of }

fn models_for(jobs: [Job], target: Target = :with_calendars) -> Models {
  schedule = schedule_of(jobs)
  Models(schedule, plan_for(schedule, target))
}

test "a schedule that loses nothing has a short report" {
  models = models_for([Job { days: 2 }, Job { days: 0, ties: [Tie { kind: :finish_to_start }] }])
  expect report(models, 1).lines() == [
    "Converted 2 tasks into 2 rows, with finish-to-start links alone.",
    "Every task keeps its dates, working days and cost. The project finishes on 2027-03-03.",
    "",
    "Pinned dates: 0",
    "",
    "Links with no finish-to-start form: 0",
    "",
    "Delays of 1 working day: 3 tried, 0 with different consequences, 0 with a different project finish",
  ]
}

test "a link that reaches back shows as a pin, a lost link and a delay that differs" {
  ties = [Tie { kind: :start_to_start, lag: -1 }]
  models = models_for([Job { days: 1, not_before: 2 }, Job { days: 4, ties }])
  expect report(models, 2).lines()[3..] == [
    "Pinned dates: 2",
    "  Row  Task  Name    Not before  Why",
    "  1    T0    Task 0  2027-03-03  the original has this limit too",
    "  2    T1    Task 1  2027-03-02  SS-1 from T0 starts it before its predecessor",
    "",
    "Links with no finish-to-start form: 1",
    "  Task  Name    Link",
    "  T1    Task 1  SS-1 from T0",
    "",
    "Delays of 2 working days: 4 tried, 1 with different consequences, 1 with a different project finish",
    "  Task  Delay       Original slip  New slip  Tasks off  Furthest off",
    "  T0    late start  +4             0         1          T1 finishes 4 days earlier",
    "  A slip is how many calendar days later the project finishes.",
  ]
}

test "the report lists just the dates that are pinned in the file" (
  first: Job,
  others: List<Job>,
  target: Target,
) {
  models = models_for([copy first] + others, target)
  lines = csv.rows(to_csv(models.schedule, models.plan), ',')
  in_file = lines[1..].filter(cells => cells[8] != "").map(cells => "{cells[0]} {cells[8]}")
  in_report = pins_section(models).lines().filter_map(line => {
    words = line.words().list()
    "{words[0]} {try words.first_where(word => word.count("-") == 2)}"
  })

  expect in_report == in_file
}
