// Why adding and subtracting ranks gives the same answers as counting a day at a time.
part of calendar

proof fn count_below(days: [Int], limit: Int, count: Int) {
  require is_rising(days), 0 <= count <= days.size
  require count == 0 or days[count - 1] < limit, count == days.size or days[count] >= limit
  claim below(days, limit) == count
}

proof fn week_rank_steps(week: Week, day: Int) {
  claim week.exact_rank(day + 1) == week.exact_rank(day) + Int(week.works(day))
}

proof fn week_day_has_rank(week: Week, weeks: Int, at: Int) {
  require 0 <= at < week.worked.size
  claim week.works(weeks * 7 + week.worked[at])
  claim week.exact_rank(weeks * 7 + week.worked[at]) == weeks * week.worked.size + at

  count_below(week.worked, week.worked[at], at)
}

// If a day has `count` holidays before it by rank, it lies strictly between two of them.
proof fn day_has_rank(calendar: Calendar, rank: Int, count: Int, day: Int) {
  spec holidays = calendar.holidays

  require 0 <= count <= holidays.size
  require count == 0 or calendar.exact_rank(holidays[count - 1]) <= rank
  require count == holidays.size or calendar.exact_rank(holidays[count]) > rank
  require calendar.week.works(day), calendar.week.exact_rank(day) == rank + count

  claim calendar.works(day) and calendar.exact_rank(day) == rank

  // A holiday's own position in the list is the number of holidays before it.
  if count > 0 { count_below(holidays, holidays[count - 1], count - 1) }
  if count < holidays.size { count_below(holidays, holidays[count], count) }
}

pub proof fn rank_steps(calendar: Calendar, day: Int) {
  about calendar.works(day)
  claim calendar.exact_rank(day + 1) == calendar.exact_rank(day) + Int(calendar.works(day))

  week_rank_steps(calendar.week, day)
}

pub proof fn ranks_count_days(calendar: Calendar, from: Int, to: Int) {
  about calendar.days_worked(from, to)

  decreases to - from

  claim if from <= to {
    calendar.days_worked(from, to) == calendar.exact_rank(to) - calendar.exact_rank(from)
  }

  if from < to { ranks_count_days(calendar, from, to - 1) }
}

pub proof fn rank_rises(calendar: Calendar, from: Int, to: Int) {
  about calendar.exact_rank(from), calendar.exact_rank(to)

  decreases to - from

  claim if from <= to { calendar.exact_rank(from) <= calendar.exact_rank(to) }

  if from < to {
    rank_rises(calendar, from, to - 1)
    rank_steps(calendar, to - 1)
  }
}

pub proof fn every_day_counts(calendar: Calendar, from: Int, to: Int) {
  about calendar.works_every_day(), calendar.days_worked(from, to)

  decreases to - from

  claim if calendar.works_every_day() and from <= to { calendar.days_worked(from, to) == to - from }

  if from < to { every_day_counts(calendar, from, to - 1) }
}
