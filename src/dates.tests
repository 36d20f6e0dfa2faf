fn shown(rule: DateRule, year: time.Year) -> Text {
  if rule.for_year(year) is some(date) { "{date}" } else { "none" }
}

test "Easter falls on its published dates, including the earliest and the latest" {
  expect "{easter(2027)} {easter(2028)} {easter(2029)}" == "2027-03-28 2028-04-16 2029-04-01"
  expect "{easter(1818)} {easter(2285)} {easter(2038)}" == "1818-03-22 2285-03-22 2038-04-25"

  // These are years in which the tables bring the full moon forward by a day.
  expect "{easter(1954)} {easter(1981)} {easter(2049)}" == "1954-04-18 1981-04-19 2049-04-18"
}

test "Easter agrees with Butcher's formula in every year" {
  for year in 1583..=9999 {
    (a, b, c) = (year % 19, year / 100, year % 100)
    h = (19 * a + b - b / 4 - (b - (b + 8) / 25 + 1) / 3 + 15) % 30
    l = (32 + 2 * (b % 4) + 2 * (c / 4) - h - c % 4) % 7
    n = h + l - 7 * ((a + 11 * h + 22 * l) / 451) + 114
    expect Date.of(year, n / 31, n % 31 + 1) == easter(year)
  }
}

test "dates are counted from Easter across a leap day" {
  expect shown(DateRule { anchor: :easter, shift: -47 }, 2028) == "2028-02-29"
  expect shown(DateRule { anchor: :easter, shift: 49 }, 2028) == "2028-06-04"
}

test "a weekday is found from the shifted date on, even in the next year" {
  after_christmas = DateRule { anchor: :yearly(12, 25), shift: 1, weekday: :sunday }
  expect shown(after_christmas, 2027) == "2027-12-26"
  expect shown(after_christmas, 2033) == "2034-01-01"
  expect shown(DateRule { anchor: :month_end(2), shift: -6, weekday: :tuesday }, 2028)
    == "2028-02-29"
}

test "a leap day, or a date with its own year, has no day in other years" {
  expect shown(DateRule { anchor: :yearly(2, 29) }, 2028) == "2028-02-29"
  expect shown(DateRule { anchor: :yearly(2, 29) }, 2100) == "none"
  expect shown(DateRule { anchor: :once(easter(2028)) }, 2028) == "2028-04-16"
  expect shown(DateRule { anchor: :once(easter(2028)) }, 2029) == "none"
}

expect in_words(easter(2028)) == "Sunday 16 April 2028"
