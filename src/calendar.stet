// Work calendars, and counting in working days.
//
// A time is the midnight at which a day begins, so one number stands for both a day and its start.
// A task that works on Friday alone runs from Friday to Saturday.
import time

part proofs/calendar

// A day, or the midnight that begins it, counted from 1970-01-01.
pub type Day = Int

pub type Weekday = mon | tue | wed | thu | fri | sat | sun

// A calendar numbers its working days in order, and calls such a number a rank. Adding working days
// is then adding ranks, however many weekends and holidays lie between.
pub type Calendar {
  pub readonly name: Text,
  week: Week,
  // In order, and only those that the week would otherwise work.
  holidays: List<Day>,
}
  claim is_rising(@holidays)
  claim every holiday in @holidays { @week.works(holiday) }

// The days that are worked in every week, in order, counted from Thursday as day 0 was one.
type Week { worked: List<Int> } where not worked.is_empty()
  claim is_rising(@worked) and every day in @worked { 0 <= day < 7 }

spec fn is_rising(days: [Int]) -> Bool {
  every later in 0..days.size {
    every earlier in 0..later { days[earlier] < days[later] }
  }
}

spec fn Week.works(self, day: Int) -> Bool { @worked.has(day.floor_mod(7)) }

// Whether the crew works on this day. The claims on dates come down to this.
pub spec fn Calendar.works(self, day: Int) -> Bool { @week.works(day) and not @holidays.has(day) }

pub spec fn Calendar.works_every_day(self) -> Bool {
  @holidays.is_empty() and every day in 0..7 { @week.worked.has(day) }
}

pub spec fn Calendar.works_throughout(self, span: Span) -> Bool {
  every day in span.start..span.finish { @works(day) }
}

// How many days are worked from one time to another, counted a day at a time.
pub spec fn Calendar.days_worked(self, from: Int, to: Int) -> Int {
  decreases to - from

  if to <= from { 0 } else { @days_worked(from, to - 1) + Int(@works(to - 1)) }
}

// 1970-01-01 was a Thursday.
pub spec fn falls_on(day: Int, weekday: Weekday) -> Bool {
  day.floor_mod(7) == (Int(weekday) - Int(Weekday.thu)).floor_mod(7)
}

// Returns none for a week with no working day, in which nothing could ever be done.
pub fn Calendar.of(name: Str, weekdays: [Weekday], holidays: [Day] = []) -> Calendar? {
  claim (result is none) == weekdays.is_empty()
  claim if result is some(made) {
    every day: Day {
      made.works(day) == (weekdays.any(weekday => falls_on(day, weekday)) and not holidays.has(day))
    }
  }

  var worked = weekdays.map(weekday => (Int(weekday) + 4) % 7).sorted()
  worked.dedup()
  if worked.is_empty() { return none }

  prove every day: Day {
    worked.has(day.floor_mod(7)) == weekdays.any(weekday => falls_on(day, weekday))
  } by {
    prove every weekday in weekdays {
      falls_on(day, weekday) == (day.floor_mod(7) == (Int(weekday) + 4) % 7)
    }

    prove worked.has(day.floor_mod(7))
      == weekdays.map(weekday => (Int(weekday) + 4) % 7).has(day.floor_mod(7))
  }

  var days_lost = holidays.filter(day => worked.has(day.floor_mod(7))).sorted()
  days_lost.dedup()
  Calendar { name, week: Week { worked }, holidays: days_lost }
}

// The calendar with no days off, as for concrete that cures.
pub fn Calendar.every_day() -> Calendar {
  claim result.works_every_day()

  Calendar { name: "every day", week: Week { worked: [0, 1, 2, 3, 4, 5, 6] }, holidays: [] }
}

spec fn below(days: [Int], limit: Int) -> Int { days.count(day => day < limit) }

spec fn Week.exact_rank(self, day: Int) -> Int {
  opaque
  day.floor_div(7) * @worked.size + below(@worked, day.floor_mod(7))
}

// A day's rank, for proofs. `rank_steps` shows that it goes up by one after each working day.
pub spec fn Calendar.exact_rank(self, day: Int) -> Int {
  opaque
  @week.exact_rank(day) - below(@holidays, day)
}

fn Week.rank(self, day: Day) -> Int {
  claim result == @exact_rank(day)

  day_of_week = day.floor_mod(7)
  day.floor_div(7) * @worked.size + @worked.count(worked => worked < day_of_week)
}

fn Week.day(self, rank: Int) -> Day {
  claim @works(result) and @exact_rank(result) == rank

  proof week_day_has_rank(self, rank.floor_div(@worked.size), rank.floor_mod(@worked.size))
  rank.floor_div(@worked.size) * 7 + @worked[rank.floor_mod(@worked.size)]
}

// The rank of the first working day on or after `day`.
pub fn Calendar.rank(self, day: Day) -> Int {
  claim result == @exact_rank(day)

  proof count_below(@holidays, day, @holidays.partition_point(holiday => holiday < day))
  @week.rank(day) - @holidays.partition_point(holiday => holiday < day)
}

// The working day that has this rank.
pub fn Calendar.day(self, rank: Int) -> Day {
  claim @works(result) and @exact_rank(result) == rank

  holidays_before = @holidays.partition_point(holiday => @rank(holiday) <= rank)
  day = @week.day(rank + holidays_before)
  proof day_has_rank(self, rank, holidays_before, day)
  day
}

// This is negative if `to` comes first.
pub fn Calendar.days_between(self, from: Day, to: Day) -> Int {
  claim result == if from <= to { @days_worked(from, to) } else { -@days_worked(to, from) }

  @rank(to) - @rank(from)
}

pub fn Calendar.is_working(self, day: Day) -> Bool {
  claim result == @works(day)

  @days_between(day, day + 1) == 1
}

pub fn Calendar.next_working_day(self, from: Day) -> Day {
  claim from <= result and @works(result) and @days_worked(from, result) == 0

  @day(@rank(from))
}

pub fn Calendar.has_days_off(self) -> Bool {
  claim result == not @works_every_day()

  @week.worked.size < 7 or not @holidays.is_empty()
}

// The first day in `span` that isn't worked. However long that is, it looks at no more than a week.
pub fn Calendar.first_day_off(self, span: Span) -> Day? {
  claim (result is none) == @works_throughout(span)
  claim if result is some(day) {
    span.start <= day < span.finish
      and not @works(day)
      and @works_throughout(Span { ..span, finish: day })
  }

  holiday = @holidays.get(@holidays.partition_point(day => day < span.start))
  end = min(span.finish, holiday else span.finish)
  for day in span.start..min(end, span.start + 7) {
    if not @week.worked.has(day.floor_mod(7)) { return day }
  }

  // Any later day falls on one of the weekdays that were tried.
  prove every day in span.start..end { @week.works(day) } by {
    prove @week.works(span.start + (day - span.start).floor_mod(7))
  }

  if end < span.finish { end } else { none }
}

// The end of the last working day that's over by `time`.
pub fn Calendar.last_work_end(self, time: Day) -> Day {
  claim result <= time and @works(result - 1) and @days_worked(result, time) == 0

  @day(@rank(time) - 1) + 1
}

// The end of `days` working days that begin at `from`. For a negative count, the start of that many
// that end at `from`.
pub fn Calendar.advance(self, from: Day, days: Int) -> Day {
  claim if days == 0 { result == from }
  claim if days > 0 { @days_worked(from, result) == days and @works(result - 1) }
  claim if days < 0 { @days_worked(result, from) == -days and @works(result) }

  if days == 0 { return from }
  rank = @rank(from) + days
  if days > 0 { @day(rank - 1) + 1 } else { @day(rank) }
}

// When some work starts and finishes. The two are equal for a milestone.
pub data Span { start: Day, finish: Day }

// Work starts on the first working day once it's ready, and finishes as soon as its days are done.
pub spec fn Calendar.is_placed(self, span: Span, ready: Int, days: Int) -> Bool {
  ready <= span.start
    and @works(span.start)
    and @days_worked(ready, span.start) == 0
    and @days_worked(span.start, span.finish) == days
    and if days == 0 { span.finish == span.start } else { @works(span.finish - 1) }
}

// Places `days` of work as early as possible, given that it can't start before `ready`.
pub fn Calendar.place(self, ready: Day, days: Int) -> Span {
  claim if days >= 0 { @is_placed(result, ready, days) }

  start = @next_working_day(ready)
  Span { start, finish: @advance(start, days) }
}

// The finish date that a planner would give: the last day worked, or a milestone's own day.
pub fn Span.last_day(self) -> Day { max(@start, @finish - 1) }

pub data DateOutOfRange {}

pub fn date_of(day: Day) -> time.Date {
  number = time.DayNumber.of(day) else fail DateOutOfRange {}
  time.Date.from_day_number(number)
}

// Dates repeat every 400 years.
const days_in_400_years = 146_097

// Writes a date even if it's past the year 9999, where a delay can take it.
pub fn date_text(day: Day) -> Text {
  date = time.Date.from_day_number(day.floor_mod(days_in_400_years))
  year = date.year + 400 * day.floor_div(days_in_400_years)
  "{year.zero_pad(4)}-{date.month.zero_pad(2)}-{date.day.zero_pad(2)}"
}
