// Writes a plan as CSV, for the owner's tool to import.
import csv
import time
import ./calendar { Span, date_of }
import ./plan { Plan, Row }
import ./schedule { Money, Schedule }

type Kind = task | done | milestone | finish_milestone | wait | done_wait

Kind is csv.Csv {
  finish_milestone as "finish milestone", done_wait as "done wait"
}

data Line {
  id: Int,
  name: Text,
  kind: Kind,
  original: Text,
  days: Int,
  cost: Money,
  calendar: Text,
  predecessors: Text,
  not_before: time.Date?,
  start: time.Date,
  finish: time.Date,
}

Line is csv.Csv

// Planning tools number their rows from 1.
pub fn row_id(position: Size) -> Int { position + 1 }

fn kind_of(row: Row) -> Kind {
  match row.role {
    :work => if row.is_done { :done } else if row.days > 0 { :task } else { :milestone }
    :start_milestone => if row.is_done { :done } else { :milestone }
    :finish_milestone => :finish_milestone
    :wait(_) => if row.is_done { :done_wait } else { :wait }
  }
}

fn row_names(schedule: Schedule, plan: Plan) -> List<Text> {
  var piece_counts = List.filled(schedule.tasks.size, 0)
  for row in plan.rows {
    if row.role is :work { piece_counts[row.task] += 1 }
  }

  var pieces_named = List.filled(schedule.tasks.size, 0)
  plan.rows.map(row => {
    name = schedule.tasks[row.task].name
    match row.role {
      :work => {
        pieces_named[row.task] += 1
        count = piece_counts[row.task]
        if count == 1 { name } else { "{name} ({pieces_named[row.task]} of {count})" }
      }
      :start_milestone => "{name}: start"
      :finish_milestone => "{name}: finish"
      :wait(:lag(predecessor)) => "{name}: wait after {schedule.tasks[predecessor].name}"
      :wait(:days_off) => "{name}: days off"
    }
  })
}

// The first and last days to show. A finish milestone goes with the day that it ends.
fn shown_days(row: Row, span: Span) -> (Int, Int) {
  if row.role is :finish_milestone { return (span.start - 1, span.start - 1) }
  (span.start, span.last_day())
}

fn line_for(schedule: Schedule, plan: Plan, at: Size, take name: Text) -> Line {
  proved require plan.is_split_at(schedule.status_date_or_start())

  // A line that's marked as done ends before the status date, and no other starts before it.
  claim if succeeds {
    if result.kind is :done | :done_wait {
      result.finish.day_number() < schedule.status_date_or_start()
    } else {
      result.start.day_number() >= schedule.status_date_or_start()
    }
  }

  row = plan.rows[at]
  (first_day, last_day) = shown_days(row, plan.dates[at])
  Line {
    id: row_id(at),
    name,
    kind: kind_of(row),
    original: schedule.tasks[row.task].id,
    days: row.days,
    cost: row.cost,
    calendar: row.calendar.name,
    predecessors: row.after.sorted().map(earlier => "{row_id(earlier)}").join(";"),
    not_before: row.pin.map(pin => date_of(pin.day)),
    start: date_of(first_day),
    finish: date_of(last_day),
  }
}

pub fn to_csv(schedule: Schedule, plan: Plan) -> Text {
  proved require plan.is_split_at(schedule.status_date_or_start())

  var writer = csv.Writer.for_programs(',')
  writer.write_header<Line>()
  for at, name in row_names(schedule, plan) {
    line = line_for(schedule, plan, at, name)
    writer.write_record(line) catch e { panic("a Line has just the header's columns: {e}") }
  }

  writer.take_text()
}
