// Delays each original task in both models, and compares what follows.
import cores
import ./calendar { Day, Span }
import ./handover { Handover }
import ./plan { Outline, Plan }
import ./schedule { Schedule, delay_keeps_past }

pub table DelayKind | label: Str {
  late_start        | "late start"
  overrun           | "overrun"
}

// `days` are working days of the task's own crew.
pub data Delay { task: Size, kind: DelayKind, days: Size }

// A task that overruns is only given a new finish, so the days that it's worked on aren't compared.
fn Delay.overruns(self, task: Int) -> Bool { @kind is :overrun and @task == task }

// A task that's off. Either its dates aren't the same in the two models, or else `day_off` is the
// first day on which the new schedule works it and its crew doesn't work. A task under way is
// compared from the day that it resumes.
pub data Difference { task: Size, original: Span, converted: Span, day_off: Day? = none }

pub data Outcome {
  // How many calendar days the end of the project slips by.
  original_slip: Int,
  converted_slip: Int,
  differences: List<Difference>,
}

// What the report keeps of a delay with differences. All of them would take memory that grows with
// the square of the schedule's size.
pub data Finding {
  delay: Delay,
  original_slip: Int,
  converted_slip: Int,
  tasks_differing: Size,
  largest: Difference,
}

pub type Models {
  pub readonly schedule: Schedule,
  pub readonly dates: List<Span>,
  pub readonly handover: Handover,
  pub readonly plan: Plan,
  pub readonly last_day: Day,
  outlines: List<Outline?>,
}
  claim @schedule.are_dates(@dates) and is_last_day(@dates, @last_day)
  claim @plan.suits_crews(@schedule.tasks) and @plan.is_covered_by(@outlines)
  claim @plan.is_split_except_for_waits(@schedule.status_date_or_start())

// The last day on which any task is worked, or a milestone falls.
spec fn is_last_day(dates: [Span], day: Int) -> Bool {
  (every span in dates { span.start <= day and span.finish - 1 <= day })
    and any span in dates { span.start == day or span.finish - 1 == day }
}

pub fn Models.new(take schedule: Schedule, handover: Handover, take plan: Plan) -> Models {
  proved require plan.suits_crews(schedule.tasks)
    and plan.is_split_except_for_waits(schedule.status_date_or_start())

  dates = schedule.dates()
  outlines = plan.outlines(schedule.tasks.size)
  Models { last_day: last_day_of(dates), outlines, schedule, dates, handover, plan }
}

pub fn Models.tasks_with_rows(self) -> Size { @outlines.count(outline => outline is not none) }

fn last_day_of(dates: [Span]) -> Day {
  claim is_last_day(dates, result)

  dates.map(span => span.last_day()).max() else panic("a schedule has tasks")
}

// A task can start late until it has started, and overrun until it's finished. A milestone has no
// work to overrun.
pub spec fn Models.can_happen(self, delay: Delay) -> Bool {
  task = @schedule.tasks.get(delay.task) else return false
  match delay.kind {
    :late_start => task.progress is :not_started
    :overrun => task.progress is not :finished(_) and task.days_in_span > 0
  }
}

pub fn Models.delays(self, days: Size) -> List<Delay> {
  // Every delay of this size is tried, and no other.
  claim every delay: Delay {
    result.has(delay) == (delay.days == days and @can_happen(delay))
  }

  var delays = List<Delay>()
  for task in 0..@schedule.tasks.size {
    progress = @schedule.tasks[task].progress
    if progress is :finished(_) { continue }
    if progress is :not_started { delays.push(Delay { task, kind: :late_start, days }) }
    if not @schedule.tasks[task].is_milestone() {
      delays.push(Delay { task, kind: :overrun, days })
    }
  }

  delays
}

// The delayed task's new dates in the original. An overrun shows once the work is under way, so it
// leaves the start alone, even where a link to the finish would let a longer task begin sooner.
fn Models.delayed_span(self, delay: Delay) -> Span {
  spec crew = @schedule.tasks[delay.task].calendar
  spec work = @schedule.tasks[delay.task].days_in_span
  spec planned = @dates[delay.task].start
  claim result.start >= planned
  claim match delay.kind {
    :late_start => crew.days_worked(planned, result.start) == delay.days
      and crew.is_placed(result, result.start, work)
    :overrun => result.start == planned and crew.is_placed(result, planned, work + delay.days)
  }

  task = @schedule.tasks[delay.task]
  start = @dates[delay.task].start
  match delay.kind {
    :late_start => task.calendar.place(task.calendar.advance(start, delay.days), task.days_in_span)
    :overrun => task.calendar.place(start, task.days_in_span + delay.days)
  }
}

// Gives the plan the same news as the original: the date on which the task now starts, or the date
// on which its last piece now finishes. Returns the dates of the rows.
fn Models.row_dates(self, delay: Delay, delayed: Span) -> List<Span> {
  outline = @outlines[delay.task] else panic("a task that can be delayed has rows")
  match delay.kind {
    :late_start => {
      row = @plan.rows[outline.entry]
      @plan.dates_if(outline.entry, row.calendar.place(delayed.start, row.days))
    }
    :overrun => {
      start = @plan.dates[outline.last_piece].start
      @plan.dates_if(outline.last_piece, Span { start, finish: delayed.finish })
    }
  }
}

// No delay to the rows moves a task that has none.
fn Models.task_dates(self, row_dates: [Span]) -> List<Span> {
  List.filled_by(@outlines.size, task => @outlines[task]?.span(row_dates) else @dates[task])
}

spec fn Models.works_a_day_off(self, task: Size, row_dates: [Span]) -> Bool {
  task < @schedule.tasks.size and any day: Day {
    @plan.works_on(row_dates, task, day) and not @schedule.tasks[task].calendar.works(day)
  }
}

// The first of its crew's days off on which a piece of the task is worked.
fn Models.day_off_worked(self, task: Size, row_dates: [Span]) -> Day? {
  claim (result is not none) == @works_a_day_off(task, row_dates)
  claim if result is some(day) {
    @plan.works_on(row_dates, task, day) and not @schedule.tasks[task].calendar.works(day)
  }

  outline = try @outlines[task]
  for at in outline.first_piece..outline.last_piece + 1 {
    // A piece keeps clear of them if it hasn't moved, or if it still has its crew's calendar.
    if row_dates[at] == @plan.dates[at] { continue }
    row = @plan.rows[at]
    if row.task != task or row.role is not :work or row.calendar.has_days_off() { continue }
    if @schedule.tasks[task].calendar.first_day_off(row_dates[at]) is some(day) { return day }
  }

  none
}

spec fn Models.is_off(
  self,
  task: Size,
  delay: Delay,
  original: Span,
  converted: Span,
  row_dates: [Span],
) -> Bool {
  original != converted
    or (@works_a_day_off(task, row_dates) and (delay.kind is :late_start or delay.task != task))
}

fn Models.compare(
  self,
  delay: Delay,
  original: [Span],
  converted: [Span],
  row_dates: [Span],
) -> List<Difference> {
  require original.size == converted.size

  // A task is listed if, and only if, it's off.
  claim every task in 0..original.size {
    @is_off(task, delay, original[task], converted[task], row_dates)
      == any listed in result { listed.task == task }
  }

  var differences = List<Difference>()
  for task in 0..original.size {
    difference = Difference { task, original: original[task], converted: converted[task] }
    if original[task] != converted[task] {
      differences.push(difference)
    } else if not delay.overruns(task) and @day_off_worked(task, row_dates) is some(day) {
      differences.push(Difference { ..difference, day_off: day })
    }
  }

  differences
}

pub fn Models.outcome(self, delay: Delay) -> Outcome {
  spec moved = @delayed_span(delay)
  spec in_original = @schedule.dates_if(@dates, delay.task, moved)
  spec in_rows = @row_dates(delay, moved)
  spec in_plan = @task_dates(in_rows)
  claim every task in 0..@schedule.tasks.size {
    @is_off(task, delay, in_original[task], in_plan[task], in_rows)
      == any listed in result.differences { listed.task == task }
  }

  // No delay moves work that's done, or puts any other before the status date, in either schedule.
  spec status_date = @schedule.status_date_or_start()
  claim if @can_happen(delay) { @schedule.keeps_past(@dates, in_original) }
  claim every at, row in @plan.rows {
    (row.is_open_wait() or row.keeps_its_side(status_date, in_rows[at]))
      and if row.is_done { in_rows[at] == @plan.dates[at] }
  }

  claim is_last_day(in_original, @last_day + result.original_slip)
  claim is_last_day(in_plan, @last_day + result.converted_slip)

  delayed = @delayed_span(delay)
  original = @schedule.dates_if(@dates, delay.task, delayed)
  proof if @can_happen(delay) {
    delay_keeps_past(@schedule, @dates, original, delay.task, delayed)
  }

  row_dates = @row_dates(delay, delayed)
  converted = @task_dates(row_dates)
  Outcome {
    original_slip: last_day_of(original) - @last_day,
    converted_slip: last_day_of(converted) - @last_day,
    differences: @compare(delay, original, converted, row_dates),
  }
}

// How many calendar days later the task is in the new schedule. Negative means earlier.
pub fn Difference.start_gap(self) -> Int { @converted.start - @original.start }
pub fn Difference.finish_gap(self) -> Int { @converted.finish - @original.finish }

fn Difference.largest_gap(self) -> Int { max(@start_gap().abs(), @finish_gap().abs()) }

// The task that's furthest off has the largest gap or, if none has a gap, the earliest day off.
fn Difference.severity(self) -> (Int, Int) {
  if @day_off is some(day) { (0, -day) } else { (@largest_gap(), 0) }
}

fn Models.finding(self, delay: Delay) -> Finding? {
  claim (result is none) == @outcome(delay).differences.is_empty()
  claim if result is some(found) { found.delay == delay }

  outcome = @outcome(delay)
  Finding {
    delay,
    original_slip: outcome.original_slip,
    converted_slip: outcome.converted_slip,
    tasks_differing: outcome.differences.size,
    largest: try outcome.differences.max_by(difference => difference.severity()),
  }
}

// The delays whose consequences differ, with those that most misjudge the project's end first.
// Those that only put work on a day off have no gap, so they come last, in the order of `delays`.
pub fn Models.findings(self, delays: [Delay]) -> List<Finding> {
  // No delay that differs is left out, and no other is put in.
  claim if succeeds {
    every delay in delays {
      @outcome(delay).differences.is_empty() or any found in result { found.delay == delay }
    }
  }

  claim if succeeds {
    every found in result {
      delays.has(found.delay) and not @outcome(found.delay).differences.is_empty()
    }
  }

  cores.map(delays, delay => @finding(delay)).filter_map(finding => finding).sorted_by(finding => {
    (-(finding.converted_slip - finding.original_slip).abs(), -finding.largest.largest_gap())
  })
}
