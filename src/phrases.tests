// The date in 2028, when Easter is on 16 April, or else the mistake.
fn date_of(phrase: Str) -> Text {
  rule = read_date(phrase) catch e { return e.message }
  if rule.for_year(2028) is some(date) { "{date}" } else { "none" }
}

test "a fixed date is read with its day or its month first, and with or without a year" {
  expect date_of(each("25 Dec", "25th  DECEMBER", "Dec 25", "25 Dec 2028")) == "2028-12-25"
  expect date_of("25 Dec 2027") == "none"
  expect date_of("29 Feb") == "2028-02-29"
  expect date_of("1 Mar - 1") == "2028-02-29"
}

test "a date is counted from Easter in days or in weekdays" {
  expect date_of("Easter") == "2028-04-16"
  expect date_of(each("easter+49", "Easter + 49", "7th Sunday after Easter")) == "2028-06-04"
  expect date_of(each("Easter-46", "Easter – 46", "7th Wednesday before Easter")) == "2028-03-01"
}

test "a weekday is found before, after or nearest a date" {
  // 1 October 2028 is a Sunday.
  expect date_of("Sunday after 1 Oct") == "2028-10-08"
  expect date_of("Sunday before 1 Oct") == "2028-09-24"
  expect date_of(each("Sun on or after 1 Oct", "Sun on or before 1 Oct")) == "2028-10-01"
  expect date_of(each("Sun on or after 25 Sep", "Sun on or before 7 Oct")) == "2028-10-01"
  expect date_of(each("Sunday nearest 28 Sept", "Sunday nearest 4 Oct")) == "2028-10-01"
  expect date_of("fourth Sunday before 25 Dec") == "2028-12-03"
}

test "a weekday is found by its place in a month" {
  expect date_of("first Sunday of Oct") == "2028-10-01"
  expect date_of("4th Saturday in October") == "2028-10-28"
  expect date_of("last Tuesday of Oct") == "2028-10-31"
  expect date_of("last Wednesday of Oct") == "2028-10-25"
}

test "what isn't a date is refused" {
  phrase = each(
    "",
    "30 Feb",
    "29 Feb 2027",
    "1 Ma",
    "25 Dec 28",
    "Easter +",
    "Easter 49",
    "Sunday",
    "3é Dec",
    "fifth Sunday of May",
    "0th Sunday after Easter",
    "second Sunday nearest 1 May",
  )
  expect date_of(phrase).contains("isn't a date")
}

test "a weekday with a count of days is refused, since it could be read two ways" {
  phrase = each("Wednesday before Easter - 42", "fourth Sunday before 25 Dec - 1")
  expect date_of(phrase).contains("could be read two ways")
}

test "a date can't be counted for more than a year" {
  expect date_of("Easter + 365") == "2029-04-16"
  phrase = each(
    "Easter + 366",
    "Easter - 9223372036854775807",
    "9223372036854775807th Sunday after Easter",
  )
  expect date_of(phrase).contains("counts more than 365 days")
}

test "the search for a weekday can take a date past the limit of 365 days" {
  rule = read_date("53rd Sunday after 3 Jan 2027")
  expect rule.for_year(2027) == Date { year: 2028, month: 1, day: 9 }
}

test "a season has two ends, or is one day" {
  expect read_season("1 Jun TO Easter") == Season.new(read_date("1 Jun"), read_date("Easter"))
  expect read_season("29 Feb") == Season.new(read_date("29 Feb"), read_date("29 Feb"))
  expect read_season(
    each("1 Dec to 29 Feb", "1 Jun 2028 to 1 Jul", "2 Jun 2028 to 1 Jun 2028")
  ) fails Mistake { .. }
}

test "a season that could last a few days or a whole year is refused" {
  phrase = each("1 Jan to Sunday after 25 Dec", "6 Jan to second Sunday after 25 Dec")
  expect read_season(phrase) fails Mistake { .. }
  _ = read_season(each("1 Jan to second Sunday after 25 Dec", "1 Jan 2028 to 25 Dec 2027 + 12"))
}

test "a run of days with a dash isn't taken for a count backward" {
  expect read_season(each("Dec 17-23", "August 1 – 7")) fails Mistake { .. }
  expect date_of("Dec 24-25").contains("could be read two ways")
}

test "a dash after a month or a year counts backward" {
  expect date_of("24 Dec-26") == "2028-11-28"
  expect date_of("Dec 17 2028-23") == "2028-11-24"
}

type DayOfAnyMonth = Int where 1 <= it <= 28

test "however a run of days is typed, it's read as those days or refused" (
  month: time.Month,
  one: DayOfAnyMonth,
  other: DayOfAnyMonth,
) {
  (first, last, name) = (min(one, other), max(one, other), dates.month_name(month))
  meant = Season.new(
    DateRule { anchor: :yearly(month, first) },
    DateRule { anchor: :yearly(month, last) },
  )

  expect read_season("{first} {name} to {last} {name}") == meant
  for joint in ["-", " - ", "–", " to ", "/", " "] {
    for phrase in [
      "{first}{joint}{last} {name}",
      "{name} {first}{joint}{last}",
      "{first} {name}{joint}{last} {name}",
      "{name} {first}{joint}{name} {last}",
    ] {
      season = read_season(phrase) catch _ { continue }
      expect (phrase, season) == (phrase, meant)
    }
  }
}

test "days of the week are read singly, in lists, in runs and by week of the month" {
  expect read_repeat(each("Sunday", "sundays", "Sun, Sun")) == :weekly([:sunday])
  expect read_repeat("Tues,Thurs and Sat") == :weekly([:tuesday, :thursday, :saturday])
  expect read_repeat(each("Sat to Mon", "Sat-Mon")) == :weekly([:saturday, :sunday, :monday])
  expect read_repeat("day") == read_repeat("Monday to Sunday")
  expect read_repeat("2nd and last Friday of the month") == :monthly([:second, :last], :friday)
  expect read_repeat(
    each("", "Su", "Mon,", "second Sunday", "6th Sunday of the month")
  ) fails Mistake { .. }
}

test "times are read on the 24-hour clock, with or without an end" {
  expect "{read_times("9:05")}" == "09:05"
  expect "{read_times(each("0:00-23:59", "00:00 to 23:59", "0:00–23:59"))}" == "00:00–23:59"
  expect read_times("9:05").minutes() == 60
  expect read_times("23:30-0:45").minutes() == 75
  expect read_times(
    each("9", "9:5", "9:60", "24:00", "6:30pm", "9:00-", "9:00-9:00")
  ) fails Mistake { .. }
}

type Afternoon = Int where 13 * 60 <= it < 24 * 60
type UnderTwelveHours = Int where 0 < it < 12 * 60

fn typed_time(minutes: Int) -> Text { "{minutes / 60}:{(minutes % 60).zero_pad(2)}" }

test "an afternoon's or evening's end that's typed on the 12-hour clock is refused" (
  end: Afternoon,
  length: UnderTwelveHours,
) {
  start = typed_time(end - length)
  expect read_times("{start}-{typed_time(end)}").minutes() == length
  expect read_times("{start}-{typed_time(end - 12 * 60)}") fails Mistake { .. }
}

test "from every start, a service can last to the end of its day, or 12 hours, and no longer" {
  for start in 0..24 * 60 {
    longest = max(24 * 60 - 1 - start, 12 * 60)
    expect read_times("{typed_time(start)}-{typed_time((start + longest) % (24 * 60))}").minutes()
      == longest
    expect read_times(
      "{typed_time(start)}-{typed_time((start + longest + 1) % (24 * 60))}"
    ) fails Mistake { .. }
  }
}
