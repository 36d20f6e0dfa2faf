// The days on which something happens: a date in each year or days of the week, within seasons.
import time { Date }
import ./dates { DateRule, Weekday }

// A run of days, which includes both its ends.
pub data Span { first: Date, last: Date }

pub fn Span.has(self, date: Date) -> Bool { @first <= date <= @last }

pub fn whole_years(first: time.Year, last: time.Year) -> Span {
  Span {
    first: Date { year: first, month: 1, day: 1 },
    last: Date { year: last, month: 12, day: 31 },
  }
}

// The years whose anchors can put a date in the span. A shift and then a search for a weekday can
// together cross two new years.
fn Span.anchor_years(self) -> List<time.Year> {
  var years = List<time.Year>()
  for year in @first.year - 2..=@last.year + 2 { years.push(year) }
  years
}

// The end is counted from the anchor that's `years_to_end` after the start's. That's 1 for "25 Dec
// to 6 Jan", and -1 for "6 Jan to 25 Dec + 39".
pub type Season { first: DateRule, last: DateRule, years_to_end: Int }

// These years have every date of Easter, and every way that a year's weekdays can fall.
const sample_years = List.filled_by(400, i => 2000 + i)

// A season has the earliest end that ever follows its start. So one that an early Easter squeezes
// out, such as 9 February to Shrove Tuesday, is empty that year, not a year long.
pub fn Season.new(first: DateRule, last: DateRule) -> Season {
  // These ends don't come round every year, so there's no next one to choose.
  if last.anchor is :once(_) | :yearly(2, 29) { return Season { first, last, years_to_end: 0 } }

  // A date falls from one year before its anchor's to two years after.
  for years_to_end in -3..=4 {
    season = Season { first, last, years_to_end }
    if sample_years.any(year => season.has_days(year)) { return season }
  }

  // One of its dates never comes round.
  Season { first, last, years_to_end: 0 }
}

// Whether it may as well mean nearly a whole year as a few days. The Sunday after 25 December is
// sometimes 1 January, so "1 Jan to Sunday after 25 Dec" does.
pub fn Season.is_ambiguous(self) -> Bool {
  @years_to_end < 0 and not sample_years.all(year => @has_days(year))
}

// Whether it's counted from Easter, and would run from Easter Day or earlier round to an earlier
// day still. That's easily typed, since before Easter the larger number comes first.
pub fn Season.is_backwards(self) -> Bool {
  if @first.anchor is not :easter or @last.anchor is not :easter { return false }

  // Easter is always a Sunday, so these days are as far from it in every year.
  year = sample_years[0]
  @first.for_year(year) is some(first)
    and @last.for_year(year) is some(last)
    and last < first <= dates.easter(year)
}

fn Season.has_days(self, year: time.Year) -> Bool {
  @run(year) is some(run) and run.first <= run.last
}

// The run of the season that's counted from this year.
fn Season.run(self, year: time.Year) -> Span? {
  last_year = if @last.anchor is :once(date) { date.year } else { year + @years_to_end }
  Span { first: try @first.for_year(year), last: try @last.for_year(last_year) }
}

// Includes every run of the season that touches the span.
fn Season.runs_near(self, span: Span) -> List<Span> {
  years: List<time.Year> = if @first.anchor is :once(date) {
    [date.year]
  } else {
    whole_years(span.first.year - 1, span.last.year).anchor_years()
  }

  years.filter_map(year => @run(year))
}

pub table Ordinal | number: Int? {
  first           | 1
  second          | 2
  third           | 3
  fourth          | 4
  fifth           | 5
  last            | none
}

// Whether the date is, say, the second Sunday of its month.
fn Ordinal.matches(self, date: Date) -> Bool {
  if @number is some(number) {
    (date.day + 6) / 7 == number
  } else {
    date.day + 7 > time.days_in_month(date.year, date.month)
  }
}

pub type Days =
  | yearly(DateRule)
  | weekly(List<Weekday>)
  | monthly(weeks: List<Ordinal>, weekday: Weekday)

// If `within` is empty, the schedule runs all year.
pub data Schedule { days: Days, within: List<Season> = [], except: List<Season> = [] }

// `counted_from` is the year of the anchor, for something that happens once a year.
pub data Occurrence { date: Date, counted_from: time.Year? = none }

// The occurrences are in order of date.
pub fn Schedule.occurrences(self, span: Span) -> List<Occurrence> {
  within = @within.flat_map(season => season.runs_near(span))
  except = @except.flat_map(season => season.runs_near(span))
  @days.occurrences(span).filter(found => {
    is_in_season = @within.is_empty() or within.any(run => run.has(found.date))
    is_in_season and not except.any(run => run.has(found.date))
  })
}

fn Days.occurrences(self, span: Span) -> List<Occurrence> {
  match self {
    :yearly(rule) => span.anchor_years().filter_map(year => {
      date = try rule.for_year(year)
      if span.has(date) { Occurrence { date, counted_from: year } } else { none }
    })
    :weekly(weekdays) => span.days_where(date => weekdays.has(dates.weekday_of(date)))
    :monthly(weeks, weekday) => span.days_where(date => {
      dates.weekday_of(date) == weekday and weeks.any(week => week.matches(date))
    })
  }
}

fn Span.days_where(self, is_wanted: fn(Date) -> Bool) -> List<Occurrence> {
  @first.through(@last).filter(is_wanted).map(date => Occurrence { date })
}
