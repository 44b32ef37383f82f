// Builds the finish-to-start plan for a schedule. Each row keeps its crew's calendar.
import ./calendar { Calendar, Span }
import ./pieces
import ./plan { Pin, Plan, Row }
import ./routes { Anchor, Route }
import ./schedule { Schedule, Task }

// What the links ask of one task.
type Needs {
  to_start: List<Route>,
  to_finish: List<Route>,
  anchors: Set<Anchor> = Set(),  // Where routes to other tasks leave it.
}

fn find_needs(schedule: Schedule, dates: [Span]) -> List<Needs> {
  var needs = List<Needs>()
  for at, task in schedule.tasks {
    to_start = task.links.filter_map(link => routes.route_to_start(schedule, dates, at, link))
    to_finish = task.links.filter_map(link => routes.route_to_finish(schedule, dates, at, link))
    for route in to_start + to_finish { needs[route.predecessor].anchors.add(route.anchor) }
    needs.push(Needs { to_start, to_finish })
  }

  needs
}

type Builder {
  plan: Plan,
  // The row that finishes at each anchor of each task so far.
  anchor_rows: Map<(Size, Anchor), Size> = Map(),
}
  claim every _, row in @anchor_rows { row < @plan.rows.size }

// Adds any waiting periods that these routes need, and returns the rows that they end with.
fn Builder.follow(edit self, task: Size, wanted: [Route]) -> List<Size> {
  claim @plan.has_rows(result) and @plan.rows.size >= (old @plan).rows.size

  var ends = List<Size>()
  for route in wanted {
    var end = @anchor_rows.get((route.predecessor, route.anchor)) else panic("it was asked for")
    if route.wait_days > 0 {
      end = @plan.add(Row {
        task,
        role: :lag(route.predecessor),
        calendar: route.wait_calendar,
        days: route.wait_days,
        after: [end],
      })
    }

    ends.push_unique(end)
  }

  ends
}

// A task keeps its own earliest date. It gets a new pin only if it would otherwise start too soon.
fn choose_pin(schedule: Schedule, dates: [Span], position: Size, ready: Int) -> Pin? {
  task = schedule.tasks[position]
  start = dates[position].start
  if task.calendar.next_working_day(max(ready, task.not_before else ready)) == start {
    return task.not_before.map(day => Pin { day, reason: :given })
  }

  link = task.links.max_by(link => schedule.earliest_start(task, link, dates))
    else panic("only a link can hold a task later")
  Pin { day: start, reason: :stands_in_for(link) }
}

fn Builder.add_task(edit self, schedule: Schedule, dates: [Span], position: Size, needs: Needs) {
  task = schedule.tasks[position]
  var after = @follow(position, needs.to_start)
  var pin = choose_pin(schedule, dates, position, @plan.ready_time(after, @plan.dates))
  blank = Row { task: position, role: :work, calendar: task.calendar }

  if task.days > 0 and needs.anchors.has(:start) {
    milestone = @plan.add(Row { ..blank, role: :start_milestone, pin: pin.take(), after })
    @anchor_rows[(position, :start)] = milestone
    after = [milestone]
  }

  var days_done = 0
  for piece in pieces.split(task.days, task.cost, cuts_among(needs.anchors)) {
    row = @plan.add(Row { ..blank, days: piece.days, cost: piece.cost, pin: pin.take(), after })
    days_done += piece.days
    if days_done < task.days { @anchor_rows[(position, :cut(days_done))] = row }
    after = [row]
  }

  if not needs.to_finish.is_empty() {
    after.append(@follow(position, needs.to_finish))

    // On the crew's calendar, this would slip from Friday evening to Monday morning.
    calendar = Frozen.of(Calendar.every_day())
    after = [@plan.add(Row { ..blank, role: :finish_milestone, calendar, after })]
  }

  @anchor_rows[(position, :finish)] = after[0]
  if task.days == 0 { @anchor_rows[(position, :start)] = after[0] }
}

fn cuts_among(anchors: Set<Anchor>) -> List<Int> {
  anchors.keys().filter_map(anchor => if anchor is :cut(days) { Int(days) } else { none })
}

// `dates` are the schedule's own.
pub fn convert(schedule: Schedule, dates: [Span]) -> Plan {
  var builder = Builder { plan: Plan(schedule.start) }
  for position, needs in find_needs(schedule, dates) {
    builder.add_task(schedule, dates, position, needs)
  }

  builder.plan
}
