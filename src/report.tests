import csv
import ./calendar { Calendar }
import ./conversion { plan_for }
import ./delays { DelayKind }
import ./export { to_csv }
import ./handover { Target }
import ./samples {
  Crew, Few, Job, Status, Tie, allows, model_dates, model_out_of_sequence, models_for,
  predecessor_of, schedule_of,
}

test "a schedule that loses nothing has a short report" {
  models = models_for([Job { days: 2 }, Job { days: 0, ties: [Tie { kind: :finish_to_start }] }])
  expect report(models, 1).lines() == [
    "Converted 2 tasks into 2 rows, with finish-to-start links alone.",
    "Every task keeps its dates, working days and cost. The project finishes on 2027-03-03.",
    "",
    "Pinned dates: 0",
    "",
    "Links with no finish-to-start form: 0",
    "",
    "Delays of 1 working day: 3 tried, 0 with different consequences, 0 with a different project finish",
  ]
}

test "the summary counts the new rows, and gives the latest task's last day" {
  models = models_for([Job { days: 6 }, Job { days: 1 }], :without_calendars)
  expect summary(models).lines() == [
    "Converted 2 tasks into 4 rows, with finish-to-start links alone.",
    "Every task keeps its dates, working days and cost. The project finishes on 2027-03-08.",
  ]
}

test "a pin's link is shown with its lag" {
  ties = [Tie { kind: :finish_to_finish, lag: 1 }]
  models = models_for([Job { days: 1, not_before: 3 }, Job { days: 4, ties }])
  expect table_rows(pins_section(models))[1][4] == "FF+1 from T0 starts it before its predecessor"
}

test "a link that reaches back shows as a pin, a lost link and a delay that differs" {
  ties = [Tie { kind: :start_to_start, lag: -1 }]
  models = models_for([Job { days: 1, not_before: 2 }, Job { days: 4, ties }])
  expect report(models, 2).lines()[3..] == [
    "Pinned dates: 2",
    "  Row  Task  Name    Not before  Why",
    "  1    T0    Task 0  2027-03-03  the original has this limit too",
    "  2    T1    Task 1  2027-03-02  SS-1 from T0 starts it before its predecessor",
    "",
    "Links with no finish-to-start form: 1",
    "  Task  Name    Link",
    "  T1    Task 1  SS-1 from T0",
    "",
    "Delays of 2 working days: 4 tried, 1 with different consequences, 1 with a different project finish",
    "  Task  Delay       Original slip  New slip  Tasks off  Furthest off",
    "  T0    late start  +4             0         1          T1 finishes 4 days earlier",
    "  A slip is how many calendar days later the project finishes.",
  ]
}

test "the report lists just the dates that are pinned in the file" (
  first: Job,
  others: List<Job>,
  status: Status?,
  target: Target,
) {
  models = models_for([copy first] + others, target, status, skips_finished: each(false, true))
  lines = csv.rows(to_csv(models.schedule, models.plan), ',')
  in_file = lines[1..].filter(cells => cells[8] != "").map(cells => "{cells[0]} {cells[8]}")
  in_report = pins_section(models).lines().filter_map(line => {
    words = line.words().list()
    "{words[0]} {try words.first_where(word => word.count("-") == 2)}"
  })

  expect in_report == in_file
}

test "with calendars, the report asks for each one in the file that the planner didn't define" (
  first: Job,
  others: List<Job>,
  status: Status?,
  skips_finished: Bool,
) {
  var schedule = schedule_of([copy first] + others, status)

  // A planner may define a calendar with no days off, or give tasks and lags the built-in one.
  if each(false, true) {
    built_in = Frozen.of(Calendar.every_day())
    for edit task in schedule.tasks {
      if task.calendar.name == "nonstop" { task.calendar = built_in }
      for edit link in task.links {
        if link.lag_calendar.name == "nonstop" { link.lag_calendar = built_in }
      }
    }
  }

  handover = Handover { target: :with_calendars, skips_finished }
  models = Models(schedule, handover, plan_for(schedule, handover))
  var undefined = Map<Text, Int>()
  for cells in csv.rows(to_csv(schedule, models.plan), ',')[1..] {
    if Crew.from_name(cells[6]) is none { undefined.increment(cells[6]) }
  }

  usual_lines = if status is none { 2 } else { 3 }
  expect summary(models).lines()[usual_lines..].map(line => Text(line))
    == undefined.map((name, rows) => {
      "Give the owner's tool a calendar \"{name}\" with no days off, for {rows.with_noun("row")}."
    })
}

test "a project finish is also different if the new schedule slips more" {
  ties = [Tie { kind: :finish_to_start, lag: -1 }]
  jobs = [Job { days: 3, not_before: 3 }, Job { days: 1, ties }]
  expect delays_section(models_for(jobs, :without_calendars), 4).lines()[..4] == [
    "Delays of 4 working days: 4 tried, 2 with different consequences, 1 with a different project finish",
    "  Task  Delay       Original slip  New slip  Tasks off  Furthest off",
    "  T0    late start  +4             +6        2          T0 finishes 2 days later",
    "  T0    overrun     +4             +4        1          T1 finishes 4 days earlier",
  ]
}

// The cells of each row of a section's table, which are at least two spaces apart.
fn table_rows(text: Str) -> List<List<Text>> {
  lines: List<List<Text>> = text.lines().map(line => {
    line.split_text("  ").filter_map(cell => if cell.is_blank() { none } else { Text(cell.trim()) })
  })

  rows = lines.filter(cells => cells.size > 1)
  copy rows[min(1, rows.size)..]
}

test "every delay that differs has its own line, and is counted in the heading" (
  first: Job,
  others: List<Job>,
  status: Status?,
  target: Target,
  extra: Few,
) {
  jobs = [copy first] + others
  models = models_for(jobs, target, status)
  days = extra + 2
  findings = models.findings(models.delays(days))
  text = delays_section(models, days)
  expect report(models, days).ends_with(text)

  open = jobs.filter(job => job.progress(status) is not :finished(_))
  tried = open.count(job => job.progress(status) is :not_started) + open.count(job => job.days > 0)
  same_finish = findings.count(finding => finding.original_slip == finding.converted_slip)
  expect text.lines()[0]
    == "Delays of {days} working days: {tried} tried, {findings.size} with different consequences, "
      + "{findings.size - same_finish} with a different project finish"

  rows = table_rows(text)
  expect rows.size == findings.size
  for at, finding in findings {
    [task, kind, original_slip, converted_slip, tasks_off, furthest] =
      rows[at] else panic("6 cells")
    expect task == "T{finding.delay.task}" and kind == finding.delay.kind.name.replace("_", " ")
    expect original_slip.to_int() == finding.original_slip
    expect converted_slip.to_int() == finding.converted_slip
    expect tasks_off.to_int() == finding.tasks_differing

    if finding.largest.day_off is some(day) {
      expect furthest == "T{finding.largest.task} works on {date_of(day)}, a day off"
      continue
    }

    // As in "T1 starts 2 days earlier", which has to be true, and of the end that moved most.
    [id, verb, count, _, direction] = furthest.words().list() else panic("5 words")
    moved = (count.to_int() else panic("a number")) * if direction == "later" { 1 } else { -1 }
    (was, now) = (finding.largest.original, finding.largest.converted)
    expect id == "T{finding.largest.task}"
    is_under_way = jobs[finding.largest.task].progress(status) is :under_way(_, _)
    expect verb == "finishes" or verb == if is_under_way { "resumes" } else { "starts" }
    expect moved == if verb != "finishes" { now.start - was.start } else { now.finish - was.finish }
    expect moved.abs() == max((now.start - was.start).abs(), (now.finish - was.finish).abs())
  }
}

// The lost links of a task that's tied to one that's worked from Monday to Friday of week two.
fn lost_links(tie: Tie, days: Few) -> List<Text> {
  jobs = [Job { days: 5, not_before: 7 }, Job { days, ties: [tie] }]
  table_rows(lost_links_section(models_for(jobs))).map(cells => Text(cells[2]))
}

test "a link to a finish is only lost if it can hold neither end, whatever its lag" {
  expect lost_links(Tie { kind: :finish_to_finish, lag: -1 }, days: 8) == []
  expect lost_links(Tie { kind: :finish_to_finish, lag: -6 }, days: 2) == ["FF-6 from T0"]
  expect lost_links(Tie { kind: :start_to_finish, lag: 1 }, days: 2) == []

  // This one finishes on the Friday before its predecessor starts.
  expect lost_links(Tie { kind: :start_to_finish }, days: 2) == ["SF from T0"]
}

test "a link is listed as lost just if it leaves no link in the new schedule" (
  first: Job,
  others: List<Job>,
  status: Status?,
  target: Target,
) {
  jobs = [copy first] + others
  skips_finished = each(false, true)
  models = models_for(jobs, target, status, skips_finished)
  rows = models.plan.rows
  text = lost_links_section(models)
  listed = table_rows(text)
  expect text.lines()[0] == "Links with no finish-to-start form: {listed.size}"
  for at, task in models.schedule.tasks {
    for earlier in 0..at {
      links = task.links.count(link => link.predecessor == earlier)
      lost = listed.count(cells => cells[0] == "T{at}" and cells[2].ends_with(" from T{earlier}"))
      is_linked =
        rows.any(row => row.task == at and row.after.any(end => rows[end].task == earlier))
      if task.progress is :finished(_) or jobs[earlier].is_left_out(status, skips_finished) {
        expect lost == 0 and not is_linked
      } else {
        expect lost <= links and is_linked == (lost < links)
      }
    }
  }
}

// A tie's row in a table of links.
fn link_cells(at: Int, tie: Tie, earlier: Int) -> List<Text> {
  lag = if tie.lag == 0 { "" } else { signed(tie.lag) }
  ["T{at}", "Task {at}", "{tie.kind.code}{lag} from T{earlier}"]
}

// This asks what an overrun does, and not which links are leads. It's of any size, and not the one
// that the report tries.
test "with calendars, an overrun only breaks a link from its task if the report names that link" (
  first: Job,
  others: List<Job>,
  status: Status?,
  extra: Few,
) {
  jobs = [copy first] + others
  models = models_for(jobs, status: status, skips_finished: each(false, true))
  named = report(models, 1)
    .split_text("\n\n")
    .filter(text => not text.starts_with("Links out of sequence"))
    .flat_map(text => table_rows(text))
  planned = model_dates(jobs, status)
  for delay in models.delays(extra + 1).filter(delay => delay.kind is :overrun) {
    late = jobs[delay.task]
    finish = late.crew.walk(planned[delay.task].finish, delay.days)
    overrun = late.whole(status, Span { ..planned[delay.task], finish })
    for off in models.outcome(delay).differences {
      job = jobs[off.task]
      for tie in job.ties.filter(tie => predecessor_of(off.task, tie) == delay.task) {
        expect allows(tie, late, overrun, job, off.converted)
          or named.has(link_cells(off.task, tie, delay.task))
      }
    }
  }
}

test "just the leads from days still to do into an unfinished task are listed, unless they're lost" (
  first: Job,
  others: List<Job>,
  status: Status?,
  target: Target,
) {
  jobs = [copy first] + others
  models = models_for(jobs, target, status, skips_finished: each(false, true))
  var expected = List<List<Text>>()
  for at, job in jobs {
    for tie in job.ties {
      earlier = predecessor_of(at, tie) else continue
      is_lead = tie.kind is :finish_to_start | :finish_to_finish and tie.lag < 0
      is_finished = [at, earlier].any(end => jobs[end].progress(status) is :finished(_))
      if is_lead and jobs[earlier].days > 0 and not is_finished {
        expected.push(link_cells(at, tie, earlier))
      }
    }
  }

  // Two links can look the same, and differ in the calendar of their lag.
  lost = table_rows(lost_links_section(models))
  text = leads_section(models) else ""
  listed = table_rows(text)
  expect listed.all(cells => expected.has(cells))
  for cells in expected {
    expect (listed + lost).count(row => row == cells) == expected.count(row => row == cells)
  }

  expect listed.filter(cells => not lost.has(cells))
    == expected.filter(cells => not lost.has(cells))
  expect if listed.is_empty() {
    not report(models, 1).contains("Leads")
  } else {
    text.lines()[0] == "Leads that may not pass on a delay: {listed.size}"
  }
}

test "just the links that an actual date breaks are out of sequence" (
  first: Job,
  others: List<Job>,
  status: Status,
) {
  jobs = [copy first] + others
  var expected = List<List<Text>>()
  for at in 0..jobs.size {
    for (tie, earlier) in model_out_of_sequence(jobs, status, at) {
      expected.push(link_cells(at, tie, earlier))
    }
  }

  text =
    out_of_sequence_section(models_for(jobs, status: status, skips_finished: each(false, true)))
  expect text.lines()[0] == "Links out of sequence: {expected.size}"
    and table_rows(text) == expected
}

test "an explanation lists every task that's off after that task's delays" (
  first: Job,
  others: List<Job>,
  status: Status?,
  target: Target,
  chosen: Few,
) {
  jobs = [copy first] + others
  models = models_for(jobs, target, status)
  task = chosen % jobs.size
  if jobs[task].progress(status) is :finished(_) {
    expect explain(models, task, 2) == "T{task} is finished.\n"
    return
  }

  parts = explain(models, task, 2).split_text("\n\n").list()
  var kinds = List<DelayKind>()
  if jobs[task].progress(status) is :not_started { kinds.push(:late_start) }
  if jobs[task].days > 0 { kinds.push(:overrun) }
  expect parts.size == kinds.size
  for at, text in parts {
    kind = kinds[at]
    off = models.outcome(Delay { task, kind, days: 2 }).differences
    expect text.lines()[0]
      == "T{task}, {kind.label} of 2 working days: {off.size.with_noun("task")} off"

    expected: List<List<Text>> = off.map(each_off => [
      "T{each_off.task}",
      "Task {each_off.task}",
      describe_span(each_off.original),
      describe_span(each_off.converted)
        + (each_off.day_off.map(day => ", works on {date_of(day)}") else ""),
    ])

    expect table_rows(text) == expected
  }
}

test "a task's id or name can't add lines to the report, or send codes to the terminal" {
  ties = [Tie { kind: :start_to_start, lag: -1 }]
  plain = models_for([Job { days: 1, not_before: 2 }, Job { days: 4, ties }])
  var schedule = copy plain.schedule
  for edit task in schedule.tasks {
    task.id += "\n\u{1b}[2J"
    task.name += "\n\u{1b}[2J"
  }

  odd = Models(schedule, plain.handover, plain.plan)
  text = report(odd, 2) + explain(odd, 0, 2)
  expect text.lines().size == (report(plain, 2) + explain(plain, 0, 2)).lines().size
  expect not text.contains("\u{1b}")
}
