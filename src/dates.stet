// Dates that come round once a year, whether fixed or counted from Easter.
import time { Date }

// The Gregorian calendar's first whole year is 1583. A year's calendar looks at dates up to nine
// years on, and iCalendar's years have four digits.
pub type Year = Int where 1583 <= it <= 9990, "has to be from 1583 to 9990"

// The most days that a date can be from the one that it's counted from.
pub const max_shift = 365

pub type Shift = Int where -max_shift <= it <= max_shift

pub table Weekday | title: Str {
  monday          | "Monday"
  tuesday         | "Tuesday"
  wednesday       | "Wednesday"
  thursday        | "Thursday"
  friday          | "Friday"
  saturday        | "Saturday"
  sunday          | "Sunday"
}

pub fn weekday_of(date: Date) -> Weekday { Weekday.all[date.weekday() - 1] }

pub type Anchor =
  | easter
  | yearly(month: time.Month, day: time.Day)
  | month_end(time.Month)
  | once(Date)

// The date that's `shift` days from the anchor. With a weekday, it's the first such day from then
// on, so "the Sunday before 25 Dec" has a shift of -7.
pub data DateRule { anchor: Anchor, shift: Shift = 0, weekday: Weekday? = none }

// Returns the date that's counted from this year's anchor, though it may fall in the year before or
// after. It's none if the year has no such anchor, as with 29 February.
pub fn DateRule.for_year(self, year: time.Year) -> Date? {
  anchor = match @anchor {
    :easter => easter(year)
    :yearly(month, day) => try Date.of(year, month, day)
    :month_end(month) => time.YearMonth { year, month }.last_day()
    :once(date) => if date.year == year { date } else { return none }
  }

  shifted = plus_days(anchor, @shift)
  if @weekday is some(weekday) { on_or_after(shifted, weekday) } else { shifted }
}

// The one day that it means, if it's counted from a date with its year.
pub fn DateRule.only_day(self) -> Date? {
  if @anchor is :once(date) { @for_year(date.year) } else { none }
}

// Western Easter is the Sunday after the Paschal full moon.
pub fn easter(year: time.Year) -> Date {
  claim result.weekday() == 7
  claim 1 <= result.day_number() - march_21(year).day_number() <= 35

  full_moon = plus_days(march_21(year), days_to_paschal_moon(year))
  on_or_after(plus_days(full_moon, 1), :sunday)
}

fn march_21(year: time.Year) -> Date { Date { year, month: 3, day: 21 } }

// Counts from 21 March, by the tables of the Gregorian reform.
fn days_to_paschal_moon(year: time.Year) -> Int {
  claim 0 <= result <= 28

  lunar_cycle_year = year % 19
  century = year / 100
  skipped_leap_days = century - century / 4
  moon_correction = (8 * century + 13) / 25
  days = (19 * lunar_cycle_year + 15 + skipped_leap_days - moon_correction).floor_mod(30)
  if days == 29 or (days == 28 and lunar_cycle_year > 10) { days - 1 } else { days }
}

fn on_or_after(date: Date, weekday: Weekday) -> Date {
  claim result.weekday() == Int(weekday) + 1
  claim 0 <= result.day_number() - date.day_number() < 7

  plus_days(date, (Int(weekday) + 1 - date.weekday()).floor_mod(7))
}

pub fn plus_days(date: Date, days: Int) -> Date {
  claim result.day_number() == date.day_number() + days

  date.plus_days(days) else panic("Year leaves room for every date that's counted from it")
}

pub fn month_name(month: time.Month) -> Str { time.month_names[month - 1] }

// As in "Sunday 16 April 2028".
pub fn in_words(date: Date) -> Text { "{without_year(date)} {date.year}" }

// As in "Sunday 16 April".
pub fn without_year(date: Date) -> Text { "{weekday_of(date).title} {day_and_month(date)}" }

pub fn day_and_month(date: Date) -> Text { "{date.day} {month_name(date.month)}" }

// As in "26 December 2026".
pub fn with_year(date: Date) -> Text { "{day_and_month(date)} {date.year}" }

// For a date that's mentioned under another day, whose year a reader would take it to have.
pub fn seen_from(date: Date, day: Date) -> Text {
  if date.year == day.year { day_and_month(date) } else { with_year(date) }
}
