// Reads dates, seasons, days of the week and times, as a person types them.
import time { Date }
import unicode
import ./dates { Anchor, DateRule, Weekday }
import ./mistakes { Mistake, mistake }
import ./parish { ClockTime, Times }
import ./schedule { Days, Ordinal, Season, Span }

// Phrases ignore case and spacing, and take a word processor's dashes for a minus.
fn normalize(phrase: Str) -> Text {
  plain = phrase.lower_ascii().replace("–", "-").replace("−", "-")
  unicode.words(plain.replace("+", " + ").replace("-", " - ")).join(" ")
}

// A name may be cut down to its first three letters or more.
fn abbreviates(word: Str, name: Str) -> Bool {
  word.size >= 3 and name.lower_ascii().starts_with(word)
}

fn weekday_named(word: Str) -> Weekday? {
  Weekday.all.first_where(weekday => abbreviates(word, "{weekday.title}s"))
}

fn month_named(word: Str) -> time.Month? {
  time.Month.of(1 + (try time.month_names.find_where(name => abbreviates(word, name))))
}

// Reads "3", "3rd" or "third".
fn position(word: Str) -> Int? {
  if Ordinal.from_name(word) is some(ordinal) { return ordinal.number }
  digits = word.bytes.find_where(byte => not byte.is_digit()) else word.size
  if word.bytes[digits..].utf8() is not some("" | "st" | "nd" | "rd" | "th") { return none }
  word.bytes[..digits].parse_digits(10)
}

fn ordinal_named(word: Str) -> Ordinal? {
  if word == "last" { return :last }
  number = try position(word)
  Ordinal.all.first_where(ordinal => ordinal.number == number)
}

// A date whose shift hasn't been checked against its limit yet.
data Counted { anchor: Anchor, shift: i128 = 0, weekday: Weekday? = none }

pub fn read_date(phrase: Str) -> DateRule {
  text = normalize(phrase)
  words = text.words().list()
  counted = plain_date(words)
    else weekday_of_month(words)
    else weekday_near_date(words)
    else fail mistake(
      "\"{phrase}\" isn't a date like 25 Dec, Easter + 49, Sunday after 6 Jan or last Sunday of Oct"
    )

  // Is "Sunday before 25 Dec - 1" a Saturday, or the Sunday before Christmas Eve?
  if counted.weekday is not none and (words.has("+") or words.has("-")) {
    fail mistake("\"{phrase}\" could be read two ways, so use a weekday or a + or -, but not both")
  }

  // Is "Dec 17-23" a week, or 23 days before the 17th?
  if words is [month, _, "-", _] and month_named(month) is not none {
    fail mistake(
      "\"{phrase}\" could be read two ways, so write it like 17 Dec to 23 Dec, or like 1 Mar - 1"
    )
  }

  shift = dates.Shift.of(counted.shift)
    else fail mistake("\"{phrase}\" counts more than {dates.max_shift} days")
  DateRule { anchor: counted.anchor, shift, weekday: counted.weekday }
}

// "25 Dec", "17 Jun 2028" or "Easter - 46"
fn plain_date(words: [Str]) -> Counted? {
  if words is [.., sign, digits] and sign is "+" | "-" {
    days = i128(try digits.parse_digits(10))
    anchor = try anchor_named(words[..words.size - 2])
    return Counted { anchor, shift: if sign == "+" { days } else { -days } }
  }

  Counted { anchor: try anchor_named(words) }
}

fn anchor_named(words: [Str]) -> Anchor? {
  match words {
    ["easter"] => :easter
    [first, second] => {
      // A leap year has every day that can come round.
      date = try date_in_year(first, second, 2000)
      :yearly(date.month, date.day)
    }
    [first, second, digits] => {
      year = try dates.Year.of(try digits.parse_digits(10))
      :once(try date_in_year(first, second, year))
    }
    else => none
  }
}

// The day and the month may come in either order.
fn date_in_year(first: Str, second: Str, year: Int) -> Date? {
  if month_named(first) is some(month) { return Date.of(year, month, try position(second)) }
  Date.of(year, try month_named(second), try position(first))
}

// "second Sunday of May". There's no fifth, since most years wouldn't have it.
fn weekday_of_month(words: [Str]) -> Counted? {
  [week, day, "of" | "in", month_word] = words else return none
  weekday = try weekday_named(day)
  month = try month_named(month_word)
  match (try ordinal_named(week)).number {
    none => Counted { anchor: :month_end(month), shift: -6, weekday }
    some(5) => none
    some(number) => Counted { anchor: :yearly(month, 1), shift: 7 * (number - 1), weekday }
  }
}

// "Sunday after 6 Jan", "fourth Sunday before 25 Dec" or "Sunday nearest 30 Nov"
fn weekday_near_date(words: [Str]) -> Counted? {
  number = position(try words.first())
  rest = if number is none { words } else { words[1..] }
  weekday = try weekday_named(try rest.first())
  if number == 0 { return none }
  extra_days = 7 * (i128(number else 1) - 1)
  (shift, date_words) = match rest {
    [_, "after", ..] => (1 + extra_days, rest[2..])
    [_, "before", ..] => (-7 - extra_days, rest[2..])
    [_, "on", "or", "after", ..] => (extra_days, rest[4..])
    [_, "on", "or", "before", ..] => (-6 - extra_days, rest[4..])
    [_, "nearest", ..] if number is none => (i128(-3), rest[2..])
    else => return none
  }

  date = try plain_date(date_words)
  Counted { anchor: date.anchor, shift: date.shift + shift, weekday }
}

// Cuts "1 Jun to 31 Aug" into its two ends. A single date has no second one.
pub fn cut_ends(phrase: Str) -> (Str, Str?) {
  text = phrase.lower_ascii()
  (first, some(last)) = text.cut_text(" to ") else return (phrase, none)
  (phrase[..first.size], phrase[phrase.size - last.size..])
}

// For a run whose ends both have their year.
fn check_order(phrase: Str, first: Date, last: Date) {
  if first > last { fail mistake("\"{phrase}\" ends before it begins") }
}

// Reads "1 Jun to 31 Aug", or a single date as a season of one day.
pub fn read_season(phrase: Str) -> Season {
  (first_text, last_text) = cut_ends(phrase)
  first = read_date(first_text)
  last = read_date(last_text else return Season.new(first, first))
  if first.anchor is :yearly(2, 29) or last.anchor is :yearly(2, 29) {
    fail mistake("most years have no 29 February, so for the end of that month write 1 Mar - 1")
  }

  match (first.only_day(), last.only_day()) {
    (some(start), some(end)) => check_order(phrase, start, end)
    (none, none) => {}
    else => fail mistake("\"{phrase}\" needs a year at both ends or neither")
  }

  season = Season.new(first, last)
  if season.is_ambiguous() {
    fail mistake("\"{phrase}\" could last days or a year, so count both ends from the same year")
  }

  if season.is_backwards() { fail typed_backwards(phrase) }
  season
}

fn typed_backwards(phrase: Str) -> Mistake {
  mistake("\"{phrase}\" ends before it begins, so its ends may be the wrong way round")
}

// Whether it's a date or a run of days, even one that's typed backwards from Easter.
pub fn names_days(phrase: Str) -> Bool {
  _ = read_season(phrase) catch e { return e == typed_backwards(phrase) }
  true
}

// Reads a date that comes only once, such as "7 Mar 2027".
pub fn read_day(phrase: Str) -> Date {
  rule: DateRule? = read_date(phrase) catch _ { none }
  rule?.only_day() else fail mistake("\"{phrase}\" isn't one day with its year, like 7 Mar 2027")
}

// Reads "1 Aug 2027 to 29 Aug 2027", or a single day as a run of one.
pub fn read_run(phrase: Str) -> Span {
  (first_text, last_text) = cut_ends(phrase)
  first = read_day(first_text)
  last = if last_text is some(it) { read_day(it) } else { first }
  check_order(phrase, first, last)
  Span { first, last }
}

// Reads what follows "every": "day", "Sunday", "Mon to Wed, Sat" or "first Friday of the month".
pub fn read_repeat(phrase: Str) -> Days {
  text = normalize(phrase.replace(",", " , ")).replace(" and ", " , ")
  days = if text.strip_suffix(" of the month") is some(rest) { monthly(rest) } else { weekly(text) }
  days else fail mistake(
    "\"every {phrase}\" isn't like every Sunday, every Mon to Fri or every first Friday of the month"
  )
}

fn weekly(text: Str) -> Days? {
  var weekdays = List<Weekday>()
  for part in text.split(',') {
    words = part.words().list()
    (first, last) = match words {
      ["day"] => (Weekday.monday, Weekday.sunday)
      [day] => (try weekday_named(day), try weekday_named(day))
      [first_day, "to" | "-", last_day] =>
        (try weekday_named(first_day), try weekday_named(last_day))
      else => return none
    }

    for step in 0..=(Int(last) - Int(first)).floor_mod(7) {
      weekdays.push_unique(Weekday.all[(Int(first) + step) % 7])
    }
  }

  :weekly(weekdays)
}

fn monthly(text: Str) -> Days? {
  (ordinals, day) = text.cut_last(' ')
  var weeks = List<Ordinal>()
  for part in ordinals.split(',') { weeks.push(try ordinal_named(part.trim())) }
  :monthly(weeks, try weekday_named(try day))
}

// An end that's on the next day, and later than this, was probably typed on the 12-hour clock.
const max_overnight_hours = 12

// Reads "10:30" or "10:30-11:45".
pub fn read_times(phrase: Str) -> Times {
  // A service that ends on the next day lasts 12 hours at most.
  claim if succeeds and result.end is some(end) {
    end > result.start or end + 24 * 60 - result.start <= 12 * 60
  }

  text = normalize(phrase)
  times = times_named(text.words().list())
    else fail mistake("\"{phrase}\" isn't a time on the 24-hour clock, like 18:30 or 9:00-10:15")
  if times.end == times.start { fail mistake("\"{phrase}\" ends when it begins") }
  if times.end is some(end) and end < times.start and times.minutes() > max_overnight_hours * 60 {
    fail mistake(
      "\"{phrase}\" would end the next day, more than {max_overnight_hours} hours after it starts. Use the 24-hour clock, where 1 pm is 13:00, or type a longer vigil as two services"
    )
  }

  times
}

pub fn read_start(phrase: Str) -> ClockTime {
  clock_time(phrase)
    else fail mistake("\"{phrase}\" isn't a start time on the 24-hour clock, like 18:30")
}

// Whether it was probably meant as a time, as "11" and "6.30PM" were. A word is a run of letters.
pub fn looks_like_time(phrase: Str) -> Bool {
  characters = phrase.lower_ascii().char_list()
  words = characters.split_where(it => not unicode.is_letter(it))
  characters is ['0'..='9', ..]
    and words.all(word => word is [] | ['a', 'm'] | ['p', 'm'] | ['t', 'o'])
}

fn times_named(words: [Str]) -> Times? {
  match words {
    [start] => Times { start: try clock_time(start) }
    [start, "-" | "to", end] => Times { start: try clock_time(start), end: try clock_time(end) }
    else => none
  }
}

fn clock_time(word: Str) -> ClockTime? {
  (hour_digits, some(minute_digits)) = word.cut(':') else return none
  hour = try time.Hour.of(try hour_digits.parse_digits(10))
  minute = try time.MinuteOrSecond.of(try minute_digits.parse_digits(10))
  if minute_digits.size == 2 { hour * 60 + minute } else { none }
}
