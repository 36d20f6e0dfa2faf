import ./parish { Times }
import ./samples { agenda_of, file_with, mistakes_in }

fn ids(lines: Str, year: Int = 2028) -> List<Uuid> {
  agenda_of(file_with(lines), year).events.map(event => event.id)
}

const sundays = """
  service Evensong | every Sunday | 18:00
  service Mass | every Sunday | 10:00 | rank Sunday
  """

const patronal = "observance St Anne | on 26 Jul | rank Festival\n  service Mass | 19:00"

test "a transferred observance and its services keep their identifiers" {
  both = "{patronal}\nobservance Great | on 26 Jul | rank Principal | unlisted"
  expect ids(both) == ids(patronal)
}

test "correcting a yearly date, or renaming under the old id, keeps the identifiers" {
  expect ids(patronal.replace("26 Jul", "Sunday after 27 Jul")) == ids(patronal)
  expect ids(patronal.replace("St Anne", "Saint Anne | id st anne")) == ids(patronal)
}

test "each year has identifiers of its own" {
  lines = "{sundays}\n{patronal}"
  expect not Set.of(ids(lines, 2028)).has_any(Set.of(ids(lines, 2029)))
}

fn masses(early: Times, late: Times, is_swapped: Bool) -> List<(Date, Text, Uuid)> {
  var lines: List<Text> = [
    "service Mass | every Sunday | {early}",
    "service Mass | every Sunday | {late} | id late",
  ]

  if is_swapped { lines.reverse() }
  events =
    agenda_of(file_with(lines.join("\n")), 2028).events.map(it => (it.date, it.label.id, it.id))
  events.sorted_by(it => (it.0, it.1))
}

test "identifiers outlast any change of times, and of the order of lines" (
  early: parish.ClockTime,
  late: parish.ClockTime,
  is_swapped: Bool,
) {
  expect masses(Times { start: early }, Times { start: late }, is_swapped)
    == masses(Times { start: 480 }, Times { start: 600, end: 660 }, false)
}

const needs_an_id = "so give this line an id of its own, as in | id second"

test "two lines that would share an identifier are refused" {
  expect mistakes_in(file_with("{sundays}\nservice MASS | every day | 8:00"), 2028)
    == ["8: a calendar couldn't tell \"Mass\" on 2028-01-02 from the one on line 7, {needs_an_id}"]
}

test "of two namesakes in one year, the later line is refused and the later event is named" {
  lines = "service Fair | on 1 Jun | 9:00\nservice FAIR | on 1 May | 9:00"
  expect mistakes_in(file_with(lines), 2028)
    == ["7: a calendar couldn't tell \"Fair\" on 2028-06-01 from the one on line 6, {needs_an_id}"]
}

test "two events that are four years apart can't share an identifier, and no other year is refused" {
  lines = """
    observance Jubilee | every day | in 2 Jan 2027 to 31 Dec 2027 | rank Principal
    observance Twin | on 1 Jan 2025 - 1 | rank Festival
    observance Twin | on 53rd Sunday after 31 Dec 2025 | rank Festival
    """

  (year, date) = each((2024, "2027-01-03"), (2028, "2028-01-01"))
  expect mistakes_in(file_with(lines), year)
    == ["8: a calendar couldn't tell \"Twin\" on {date} from the one on line 7, {needs_an_id}"]
  for other in [2023, 2025, 2026, 2027, 2029] {
    expect mistakes_in(file_with(lines), other).is_empty()
  }
}

test "two every lines can't share an identifier when a clash carries one over the new year" {
  lines = """
    observance Twin | every day | in 31 Dec 2027 | rank Festival | unlisted
      service Mass | 9:00
    observance Twin | every Friday | in 31 Dec 2027 | rank Festival | unlisted
      service Mass | 10:00
    """

  year = each(2027, 2028)
  expect mistakes_in(file_with(lines), year)
    == ["9: a calendar couldn't tell \"Mass\" on 2028-01-01 from the one on line 7, {needs_an_id}"]
  expect mistakes_in(file_with(lines).replace("Mass | 10:00", "Vespers | 18:00"), year).is_empty()
}

test "looking for namesakes in the first and last years causes no panic" {
  lines = """
    season Late | from 53rd Sunday after 31 Dec to 52nd Sunday before 1 Jan
    season Wide | from 31 Dec + 365 to 30 Dec + 365
    service Twin | on 53rd Sunday after 31 Dec | 9:00 | in Late, Wide
    service Twin | on 1 Jan - 365 | 9:00 | in Late, Wide
    """

  expect mistakes_in(file_with(lines), each(1583, 9990)).size == 1
}
