// Tells the planner what the conversion did, and what it couldn't keep.
import printf { replace_control_chars }
import unicode
import ./calendar { Calendar, Span, date_of, date_text }
import ./delays { Delay, Difference, Models }
import ./export { row_id }
import ./handover { Handover }
import ./plan { Pin, Plan }
import ./routes
import ./schedule { Link, Schedule }

pub fn report(models: Models, delay_days: Size) -> Text {
  claim if succeeds {
    any delays_section(of, days) returned text {
      identical(of, models) and days == delay_days and result.ends_with(text)
    }
  }

  claim if succeeds {
    any pins_section(of) returned text { identical(of, models) and result.contains(text) }
  }

  var sections: List<Text> = [summary(models), pins_section(models), lost_links_section(models)]
  if leads_section(models) is some(leads) { sections.push(leads) }
  if models.schedule.status_date is not none { sections.push(out_of_sequence_section(models)) }
  sections.push(delays_section(models, delay_days))

  whole = sections.join("\n")
  prove appears_at(whole, sections[1], sections[0].size + 1)
  whole
}

fn summary(models: Models) -> Text {
  tasks = models.tasks_with_rows().with_noun("task")
  rows = models.plan.rows.size.with_noun("row")
  "Converted {tasks} into {rows}, with finish-to-start links alone.\n"
    + "Every task keeps its dates, working days and cost. "
    + "The project finishes on {date_of(models.last_day)}.\n"
    + progress_line(models.schedule, models.handover)
    + if models.handover.target is :with_calendars {
      built_in_calendar_line(models.plan)
    } else {
      ""
    }
}

fn progress_line(schedule: Schedule, handover: Handover) -> Text {
  status_date = schedule.status_date else return ""
  finished = schedule.tasks.count(task => task.progress is :finished(_))
  under_way = schedule.tasks.count(task => task.progress is :under_way(_, _))
  not_started = schedule.tasks.count(task => task.progress is :not_started)
  left_out = if handover.skips_finished { " and left out" } else { "" }
  "Progress by {date_of(status_date)}: "
    + "{finished} finished{left_out}, {under_way} under way, {not_started} not started.\n"
}

// The planner hands over their own calendars, none of which can have the built-in one's name.
fn built_in_calendar_line(plan: Plan) -> Text {
  name = Calendar.every_day().name
  rows = plan.rows.count(row => row.calendar.name == name)
  if rows == 0 { return "" }
  "Give the owner's tool a calendar \"{name}\" with no days off, for {rows.with_noun("row")}.\n"
}

// A heading, with a table below it unless there are no rows.
fn section(heading: Str, columns: List<Text>, rows: List<List<Text>>) -> Text {
  var text = "{heading}\n"
  if rows.is_empty() { return text }
  for line in unicode.format_table([copy columns] + rows, []).lines() { text.add("  {line}\n") }
  text
}

fn signed(number: Int) -> Text {
  if number > 0 { "+{number}" } else { "{number}" }
}

// Such as "SS+2 from A".
fn describe_link(models: Models, link: Link) -> Text {
  lag = if link.lag == 0 { "" } else { signed(link.lag) }
  "{link.kind.code}{lag} from {models.schedule.tasks[link.predecessor].id}"
}

data PinnedRow { at: Size, pin: Pin }

fn pinned_rows(plan: Plan) -> List<PinnedRow> {
  // Every pin is listed with its own row and date, and nothing else is.
  claim every at in 0..plan.rows.size {
    if plan.rows[at].pin is some(pin) {
      any listed in result { listed.at == at and listed.pin.day == pin.day }
    }
  }

  claim every listed in result {
    listed.at < plan.rows.size and plan.rows[listed.at].pin?.day == listed.pin.day
  }

  claim result.size == plan.pin_count()

  var pinned = List<PinnedRow>()
  for at, row in plan.rows {
    if row.pin is some(pin) { pinned.push(PinnedRow { at, pin }) }
  }

  pinned
}

fn pins_section(models: Models) -> Text {
  // Each pin has a row in the table, which names its task.
  claim if succeeds {
    any section(_, _, rows) returned shown {
      result == shown and rows.size == models.plan.pin_count() and every row in models.plan.rows {
        if row.pin is not none {
          row.task < models.schedule.tasks.size and any cells in rows {
            cells.size >= 2 and cells[1] == models.schedule.tasks[row.task].id
          }
        }
      }
    }
  }

  pins = pinned_rows(models.plan)
  rows: List<List<Text>> = pins.map(pinned => {
    task = models.schedule.tasks[models.plan.rows[pinned.at].task]
    why = match pinned.pin.reason {
      :given => "the original has this limit too"
      :stands_in_for(link) => "{describe_link(models, link)} starts it before its predecessor"
      :status_date => "the status date holds it"
      :started => "it started on this day"
      :left_out(link) => "{describe_link(models, link)} holds it, and that task is left out"
    }

    ["{row_id(pinned.at)}", task.id, task.name, "{date_of(pinned.pin.day)}", why]
  })

  prove every at, pinned in pins {
    task = models.plan.rows[pinned.at].task
    task < models.schedule.tasks.size
      and rows[at].size >= 2
      and rows[at][1] == models.schedule.tasks[task].id
  }

  section("Pinned dates: {rows.size}", ["Row", "Task", "Name", "Not before", "Why"], rows)
}

// A row for each of the original's links that `is_listed` picks, given its task's position.
fn link_rows(models: Models, is_listed: fn(Size, Link) -> Bool) -> List<List<Text>> {
  var rows = List<List<Text>>()
  for at, task in models.schedule.tasks {
    for link in task.links {
      if is_listed(at, link) { rows.push([task.id, task.name, describe_link(models, link)]) }
    }
  }

  rows
}

fn links_section(title: Str, rows: List<List<Text>>) -> Text {
  section("{title}: {rows.size}", ["Task", "Name", "Link"], rows)
}

fn lost_links_section(models: Models) -> Text {
  rows = link_rows(models, (at, link) => {
    routes.is_lost(models.schedule, models.dates, models.handover, at, link)
  })

  links_section("Links with no finish-to-start form", rows)
}

// There's no section if there are no such leads.
fn leads_section(models: Models) -> Text? {
  rows = link_rows(models, (at, link) => {
    routes.may_miss_overrun(models.schedule, models.dates, models.handover, at, link)
  })

  if rows.is_empty() { none } else { links_section("Leads that may not pass on a delay", rows) }
}

fn out_of_sequence_section(models: Models) -> Text {
  rows = link_rows(models, (at, link) => {
    models.schedule.is_out_of_sequence(models.schedule.tasks[at], link, models.dates)
  })

  links_section("Links out of sequence", rows)
}

// Such as "B starts 2 days earlier".
fn describe_difference(models: Models, difference: Difference) -> Text {
  task = models.schedule.tasks[difference.task]
  id = task.id
  if difference.day_off is some(day) { return "{id} works on {date_text(day)}, a day off" }

  (verb, gap) = if difference.start_gap().abs() > difference.finish_gap().abs() {
    (if task.progress is :under_way(_, _) { "resumes" } else { "starts" }, difference.start_gap())
  } else {
    ("finishes", difference.finish_gap())
  }

  "{id} {verb} {gap.abs().with_noun("day")} {if gap < 0 { "earlier" } else { "later" }}"
}

fn delays_section(models: Models, days: Size) -> Text {
  // Each delay after which any task is off has a row in the table.
  claim if succeeds {
    any section(_, _, rows) returned shown {
      result.starts_with(shown) and every delay: Delay {
        if delay.days == days
            and models.can_happen(delay)
            and models.outcome(delay).differences.size > 0 {
          any row in rows {
            row.size >= 2
              and row[0] == models.schedule.tasks[delay.task].id
              and row[1] == delay.kind.label
          }
        }
      }
    }
  }

  tried = models.delays(days)
  findings = models.findings(tried)
  at_the_end = findings.count(finding => finding.original_slip != finding.converted_slip)
  heading = "Delays of {days.with_noun("working day")}: {tried.size} tried, "
    + "{findings.size} with different consequences, {at_the_end} with a different project finish"
  rows: List<List<Text>> = findings.map(finding => [
    models.schedule.tasks[finding.delay.task].id,
    finding.delay.kind.label,
    signed(finding.original_slip),
    signed(finding.converted_slip),
    "{finding.tasks_differing}",
    describe_difference(models, finding.largest),
  ])

  columns: List<Text> = ["Task", "Delay", "Original slip", "New slip", "Tasks off", "Furthest off"]
  text = section(heading, columns, rows)
  if rows.is_empty() { return text }
  text + "  A slip is how many calendar days later the project finishes.\n"
}

// Lists every task that's off after each delay of one task.
pub fn explain(models: Models, task: Size, days: Size) -> Text {
  id = replace_control_chars(models.schedule.tasks[task].id)
  if models.schedule.tasks[task].progress is :finished(_) { return "{id} is finished.\n" }
  models.delays(days)
    .filter(delay => delay.task == task)
    .map(delay => {
      rows: List<List<Text>> = models.outcome(delay).differences.map(difference => {
        other = models.schedule.tasks[difference.task]
        day_off = if difference.day_off is some(day) { ", works on {date_of(day)}" } else { "" }
        [
          other.id,
          other.name,
          describe_span(difference.original),
          describe_span(difference.converted) + day_off,
        ]
      })

      heading = "{id}, {delay.kind.label} of {days.with_noun("working day")}: "
        + "{rows.size.with_noun("task")} off"
      section(heading, ["Task", "Name", "In the original", "In the new schedule"], rows)
    })
    .join("\n")
}

fn describe_span(span: Span) -> Text { "{date_of(span.start)} to {date_of(span.last_day())}" }
