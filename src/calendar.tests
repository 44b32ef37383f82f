fn day_of(date: Str) -> Day { (time.Date.read(date) else panic("not a date")).day_number() }

fn weekdays(holidays: [Day] = []) -> Calendar {
  Calendar.of("weekdays", [:mon, :tue, :wed, :thu, :fri], holidays) else panic("it has days")
}

test "work skips weekends and holidays" {
  calendar = weekdays([day_of("2027-03-08")])
  span = calendar.place(day_of("2027-03-04"), 3)
  expect span.start == day_of("2027-03-04") and span.last_day() == day_of("2027-03-09")
  expect calendar.place(day_of("2027-03-06"), 0).last_day() == day_of("2027-03-09")
  expect calendar.advance(day_of("2027-03-10"), -2) == day_of("2027-03-05")
}

expect Calendar.of("idle", []) is none
expect date_of(day_of("9999-12-31") + 1) fails DateOutOfRange {}

// These lie on both sides of day 0, and are close enough for holidays to repeat and to form runs.
type NearbyDay = Int where -15 <= it <= 15

test "counting agrees with walking a day at a time" (
  week: List<Weekday>,
  holidays: List<NearbyDay>,
  from: NearbyDay,
) {
  calendar = Calendar.of("any", week, holidays.map(day => Int(day))) else {
    expect week.is_empty()
    return
  }

  var worked = 0
  for day in from..from + 50 {
    expect calendar.days_between(from, day) == worked
    if not week.has(Weekday.all[date_of(day).weekday() - 1]) or holidays.any(each => each == day) {
      continue
    }

    if worked == 0 { expect calendar.next_working_day(from) == day }
    worked += 1
    expect calendar.advance(from, worked) == day + 1
    expect calendar.advance(day + 1, -worked) == calendar.next_working_day(from)
    expect calendar.last_work_end(calendar.next_working_day(day + 1)) == day + 1
  }
}

test "the first day off agrees with walking a day at a time" (
  rested: List<Weekday>,
  holidays: List<NearbyDay>,
  start: NearbyDay,
) {
  week = Weekday.all.filter(weekday => not rested.has(weekday))
  calendar = Calendar.of("any", week, holidays.map(day => Int(day))) else return
  var first: Day? = none
  for finish in start..start + 40 {
    expect calendar.first_day_off(Span { start, finish }) == first
    if first is none and not calendar.is_working(finish) { first = finish }
  }
}

test "a seven-day crew's first day off may be a holiday that's weeks away" {
  calendar = Calendar.of("nonstop", Weekday.all, [-1, 30, 40]) else panic("it has days")
  expect calendar.first_day_off(Span { start: 0, finish: 30 }) is none
  expect calendar.first_day_off(Span { start: 0, finish: 50 }) == 30
}

test "a date's text is the usual one, up to the year 9999" (day: time.DayNumber) {
  expect date_text(day) == "{date_of(day)}"
}

expect date_text(day_of("9999-12-31") + 60) == "10000-02-29"
