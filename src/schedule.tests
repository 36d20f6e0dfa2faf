fn fixed(month: time.Month, day: time.Day) -> DateRule { DateRule { anchor: :yearly(month, day) } }
fn from_easter(shift: dates.Shift) -> DateRule { DateRule { anchor: :easter, shift } }

fn once(year: time.Year, month: time.Month, day: time.Day) -> DateRule {
  DateRule { anchor: :once(Date { year, month, day }) }
}

// The days in the year, each as month/day.
fn days_in(year: time.Year, schedule: Schedule) -> Text {
  found = schedule.occurrences(whole_years(year, year))
  found.map(it => "{it.date.month}/{it.date.day}").join(" ")
}

fn sundays_in(season: Season) -> Schedule {
  Schedule { days: :weekly([:sunday]), within: [season] }
}

test "a season includes both its ends, and exceptions are taken out" {
  lent = Season.new(from_easter(-42), from_easter(-7))
  expect days_in(2028, sundays_in(lent)) == "3/5 3/12 3/19 3/26 4/2 4/9"

  mothering_sunday = Season.new(from_easter(-21), from_easter(-21))
  expect days_in(2028, Schedule { ..sundays_in(lent), except: [mothering_sunday] })
    == "3/5 3/12 3/19 4/2 4/9"
}

test "a season that crosses the new year covers both ends of a year" {
  expect days_in(2028, sundays_in(Season.new(fixed(12, 25), fixed(1, 9)))) == "1/2 1/9 12/31"
}

test "a season ends at the next of its ends, even one that's counted from the year before" {
  candlemas = DateRule { anchor: :yearly(12, 25), shift: 39 }
  expect days_in(2028, sundays_in(Season.new(fixed(1, 6), candlemas))) == "1/9 1/16 1/23 1/30"

  second_sunday_of_christmas = DateRule { anchor: :yearly(12, 25), shift: 8, weekday: :sunday }
  expect days_in(2029, sundays_in(Season.new(fixed(1, 1), second_sunday_of_christmas))) == "1/7"
}

test "a season that an early Easter squeezes out is empty" {
  before_lent = sundays_in(Season.new(fixed(2, 9), from_easter(-47)))
  expect days_in(2028, before_lent) == "2/13 2/20 2/27"
  expect days_in(2008, before_lent) == ""
  expect days_in(2009, before_lent) == "2/15 2/22"
}

test "a season with years runs once, however long it is" {
  repairs = sundays_in(Season.new(once(2020, 7, 1), once(2028, 1, 10)))
  expect days_in(2028, repairs) == "1/2 1/9"
  expect days_in(2029, repairs) == ""
}

test "a season doesn't wait four years for a leap day" {
  day_after = DateRule { anchor: :yearly(2, 29), shift: 1 }
  expect days_in(2029, sundays_in(Season.new(day_after, fixed(2, 29)))) == ""
}

test "a monthly schedule has the weeks of the month that it names" {
  expect days_in(2028, Schedule { days: :monthly([:fifth], :tuesday) }) == "2/29 5/30 8/29 10/31"

  spring = Season.new(fixed(2, 1), fixed(3, 31))
  expect days_in(2028, Schedule { days: :monthly([:first, :last], :tuesday), within: [spring] })
    == "2/1 2/29 3/7 3/28"
}

test "a yearly date can miss a year, or fall in one twice" {
  rule = DateRule { anchor: :yearly(12, 25), shift: 1, weekday: :sunday }
  expect days_in(2033, Schedule { days: :yearly(rule) }) == ""

  found = Schedule { days: :yearly(rule) }.occurrences(whole_years(2034, 2034))
  expect found.map(it => "{it.date} of {it.counted_from else 0}").join(", ")
    == "2034-01-01 of 2033, 2034-12-31 of 2034"
}

// The model goes by the dates themselves, whatever year they're counted from.
fn dates_of(rule: DateRule) -> List<Date> {
  var found = List<Date>()
  for year in 2000..2400 {
    if rule.for_year(year) is some(date) { found.push(date) }
  }

  found
}

// Whether there's just one end from each start up to the next, so that no year is squeezed out.
fn take_turns(starts: [Date], ends: [Date]) -> Bool {
  for i in 5..starts.size - 5 {
    ended = ends.partition_point(end => end < starts[i])
    if ends.partition_point(end => end < starts[i + 1]) != ended + 1 { return false }
  }

  true
}

test "a season runs from each start to the next end, and never past one" (
  first: DateRule,
  last: DateRule,
  after_2010: u8,
) {
  (starts, ends) = (dates_of(first), dates_of(last))
  if starts.size < 400 or ends.size < 400 { return }  // They don't come round every year.

  year = whole_years(2010 + Int(after_2010), 2010 + Int(after_2010))
  expected = year.first.through(year.last).filter(date => {
    start = starts.last_where(it => it <= date) else panic("it has begun before")
    not ends.any(end => start <= end < date)
  })

  daily = Schedule { days: :weekly(Weekday.all), within: [Season.new(first, last)] }
  found = daily.occurrences(year).map(it => it.date)
  if take_turns(starts, ends) {
    expect found == expected
  } else {
    expect found.all(date => expected.has(date))
  }
}

test "a year's days don't depend on how many years are asked for" (
  first: DateRule,
  last: DateRule,
  is_weekly: Bool,
  after_2000: u8,
) {
  // Dates with a year of their own don't come round, and have their own test above.
  if first.anchor is :once(_) or last.anchor is :once(_) { return }
  year = 2000 + Int(after_2000)
  schedule = if is_weekly {
    sundays_in(Season.new(first, last))
  } else {
    Schedule { days: :yearly(first) }
  }

  expect schedule.occurrences(whole_years(year, year))
    == schedule.occurrences(whole_years(year - 5, year + 5)).filter(it => it.date.year == year)
}

test "a date can be counted across two new years" {
  rule = DateRule { anchor: :yearly(12, 31), shift: 365, weekday: :sunday }
  found = Schedule { days: :yearly(rule) }.occurrences(whole_years(2028, 2028))
  expect found[0] == Occurrence { date: Date { year: 2028, month: 1, day: 2 }, counted_from: 2026 }
}
