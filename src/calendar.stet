// Work calendars, and counting in working days.
//
// A time is the midnight at which a day begins, so one number stands for both a day and its start.
// A task that works on Friday alone runs from Friday to Saturday.
import time

// A day, or the midnight that begins it, counted from 1970-01-01.
pub type Day = Int

pub type Weekday = mon | tue | wed | thu | fri | sat | sun

// A calendar numbers its working days in order, and calls such a number a rank. Adding working days
// is then adding ranks, however many weekends and holidays lie between.
pub type Calendar {
  pub readonly name: Text,
  week: Week,
  // In order, and only those that the week would otherwise work.
  holidays: List<Day>,
}

// The days that are worked in every week, in order, counted from Thursday as day 0 was one.
type Week { worked: List<Int> } where not worked.is_empty()

// Returns none for a week with no working day, in which nothing could ever be done.
pub fn Calendar.of(name: Str, weekdays: [Weekday], holidays: [Day] = []) -> Calendar? {
  var worked = weekdays.map(weekday => (Int(weekday) + 4) % 7).sorted()
  worked.dedup()
  if worked.is_empty() { return none }

  var days_lost = holidays.filter(day => worked.has(day.floor_mod(7))).sorted()
  days_lost.dedup()
  Calendar { name, week: Week { worked }, holidays: days_lost }
}

// The calendar with no days off, as for concrete that cures.
pub fn Calendar.every_day() -> Calendar {
  Calendar { name: "every day", week: Week { worked: [0, 1, 2, 3, 4, 5, 6] }, holidays: [] }
}

fn Week.rank(self, day: Day) -> Int {
  day_of_week = day.floor_mod(7)
  day.floor_div(7) * @worked.size + @worked.count(worked => worked < day_of_week)
}

fn Week.day(self, rank: Int) -> Day {
  rank.floor_div(@worked.size) * 7 + @worked[rank.floor_mod(@worked.size)]
}

// The rank of the first working day on or after `day`.
pub fn Calendar.rank(self, day: Day) -> Int {
  @week.rank(day) - @holidays.partition_point(holiday => holiday < day)
}

// The working day that has this rank.
pub fn Calendar.day(self, rank: Int) -> Day {
  holidays_before = @holidays.partition_point(holiday => @rank(holiday) <= rank)
  @week.day(rank + holidays_before)
}

pub fn Calendar.days_between(self, from: Day, to: Day) -> Int { @rank(to) - @rank(from) }

pub fn Calendar.is_working(self, day: Day) -> Bool { @days_between(day, day + 1) == 1 }

pub fn Calendar.next_working_day(self, from: Day) -> Day { @day(@rank(from)) }

// The end of the last working day that's over by `time`.
pub fn Calendar.last_work_end(self, time: Day) -> Day { @day(@rank(time) - 1) + 1 }

// The end of `days` working days that begin at `from`. For a negative count, the start of that many
// that end at `from`.
pub fn Calendar.advance(self, from: Day, days: Int) -> Day {
  if days == 0 { return from }
  rank = @rank(from) + days
  if days > 0 { @day(rank - 1) + 1 } else { @day(rank) }
}

// When some work starts and finishes. The two are equal for a milestone.
pub data Span { start: Day, finish: Day }

// Places `days` of work as early as possible, given that it can't start before `ready`.
pub fn Calendar.place(self, ready: Day, days: Int) -> Span {
  start = @next_working_day(ready)
  Span { start, finish: @advance(start, days) }
}

// The finish date that a planner would give: the last day worked, or a milestone's own day.
pub fn Span.last_day(self) -> Day { max(@start, @finish - 1) }

pub data DateOutOfRange {}

pub fn date_of(day: Day) -> time.Date {
  number = time.DayNumber.of(day) else fail DateOutOfRange {}
  time.Date.from_day_number(number)
}
