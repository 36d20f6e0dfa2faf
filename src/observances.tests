import ./model
import ./parish_file
import ./samples { parish_with }

// Each observance that's kept in the year, with its day.
fn kept(year: dates.Year, lines: Str) -> Text {
  parish = parish_with(lines)
  placements = place(parish, year)
  days = placements.year.first.through(placements.year.last)
  found = days.filter_map(date => {
    holder = try placements.holder(date)
    some("{date.month}/{date.day} {holder.observance.label.name}")
  })

  found.join(", ")
}

test "a feast in the Triduum waits until after Easter" {
  lines = """
    observance Annunciation | on 25 Mar | rank Festival
    observance Triduum | every day | in Easter - 3 to Easter | rank Principal
    observance Saint | on 29 Mar | rank Memorial
    """

  expect kept(2027, lines)
    == "3/25 Triduum, 3/26 Triduum, 3/27 Triduum, 3/28 Triduum, 3/29 Annunciation"
}

test "of two observances that wait, the one that was due first goes first" {
  lines = """
    observance Later | on 2 May | rank Festival
    observance Earlier | on 1 May | rank Festival
    observance Great | every day | in 1 May to 2 May | rank Principal
    """

  expect kept(2028, lines) == "5/1 Great, 5/2 Great, 5/3 Earlier, 5/4 Later"
}

test "a transfer across the new year is in one year only" {
  lines = """
    observance Holy Family | on Sunday after 25 Dec | rank Principal
    observance Sylvester | on 31 Dec | rank Festival
    observance Naming | on 1 Jan | rank Festival
    """

  expect kept(2028, lines) == "1/1 Naming, 12/31 Holy Family"
  expect kept(2029, lines) == "1/1 Naming, 1/2 Sylvester, 12/30 Holy Family, 12/31 Sylvester"
}

test "a transfer line moves any rank, either way, and the old day goes on as if it weren't due" {
  lines = """
    observance Anne | on 26 Jul | rank Festival
    observance Joachim | on 26 Jul | rank Memorial
    observance Nicholas | on 6 Dec | rank Memorial
    transfer ANNE | on 26 Jul 2027 | to 28 Jul 2027
    transfer Nicholas | on 6 Dec 2027 | to 4 Dec 2027
    """

  expect kept(2027, lines) == "7/26 Joachim, 7/28 Anne, 12/4 Nicholas"
  expect kept(2028, lines) == "7/26 Anne, 12/6 Nicholas"
}

test "a transfer line can have a day that another frees, so two observances can swap" {
  lines = """
    observance A | on 1 May | rank {each("Principal", "Festival", "Memorial")}
    observance B | on 8 May | rank Festival
    transfer A | on 1 May 2027 | to 8 May 2027
    transfer B | on 8 May 2027 | to 1 May 2027
    """

  expect kept(2027, lines) == "5/1 B, 5/8 A"
}

test "a transfer line moves just one day of an every line, and a lower rank that waits passes it" {
  lines = """
    observance Great | every day | in 1 May to 3 May | rank Principal
    observance Saint | on 3 May | rank Festival
    transfer Great | on 1 May 2027 | to 4 May 2027
    """

  expect kept(2027, lines) == "5/2 Great, 5/3 Great, 5/4 Great, 5/5 Saint"
}

test "the transfer lines of both years count for a transfer across their new year" {
  lines = """
    observance Patron | on 26 Jul 2027 | rank Principal
    observance Sylvester | on 31 Dec 2027 | rank Festival
    observance Naming | on 1 Jan 2028 | rank Festival
    transfer Patron | on 26 Jul 2027 | to 31 Dec 2027
    transfer Naming | on 1 Jan 2028 | to 2 Jan 2028
    """

  expect kept(2028, lines) == "1/1 Sylvester, 1/2 Naming"
  parish = parish_with(lines)
  new_year = Date { year: 2028, month: 1, day: 1 }
  expect place(parish, 2027).holder(new_year)?.observance.label.name == "Sylvester"
}

test "another year's transfer line that fails is passed over, and so is one that relied on it" {
  lines = """
    observance Great | on 1 May 2027 | rank Principal
    observance A | on 30 Dec 2027 | rank Festival
    observance B | on 31 Dec 2027 | rank Festival
    observance C | on 31 Dec 2027 | rank Festival
    transfer C | on 31 Dec 2027 | to 30 Dec 2027
    transfer Nobody | on 1 Jun 2027 | to 2 Jun 2027
    """

  expect kept(2028, "{lines}\ntransfer A | on 30 Dec 2027 | to 2 May 2027") == ""
  expect kept(2028, "{lines}\ntransfer A | on 30 Dec 2027 | to 1 May 2027") == "1/1 C"
}

// The later run doesn't see what has been waiting since 2026, so it may differ before that day.
test "two years' runs agree on every day after one that's empty" (drawn: model.Parish) {
  parish = parish_file.read(drawn.mended().typed())
  (earlier, later) = (place(parish, 2027), place(parish, 2028))
  days = earlier.year.first.through(later.year.last)
  empty = days.find_where(date => earlier.holder(date) is none) else return
  for date in days[empty..] {
    expect earlier.holder(date)?.observance.label == later.holder(date)?.observance.label
    expect earlier.holder(date)?.due == later.holder(date)?.due
  }
}

test "no transfer line delays or drops an observance of equal or higher rank" (
  drawn: model.Parish,
  year: model.Year,
) {
  set_time_limit(120s)
  parish = parish_file.read(drawn.mended().typed())
  after = place(parish, year)
  days = Map.of(after.all, it => ((it.observance.label.line, it.due.date), it.kept_on))
  for moved in after.all {
    line = moved.asked_by else continue
    if line.due.year != year { continue }
    without = Parish { ..parish, transfers: parish.transfers.filter(it => it.line != line.line) }

    // Without this line, another may be refused for the day that this one frees.
    before = place(without, year) catch _ { continue }
    for it in before.all {
      is_same = it.observance.label == moved.observance.label and it.due == moved.due
      if is_same or it.observance.rank > moved.observance.rank { continue }
      if it.kept_on is some(had) and before.year.has(had) {
        expect days.get((it.observance.label.line, it.due.date)) is some(some(has)) and has <= had
      }
    }
  }
}

fn too_full_line(year: dates.Year, lines: Str) -> Int? {
  parish = parish_with(lines)
  too_full(parish, place(parish, year))?.line
}

const all_2027 = "observance Jubilee | every day | in 1 Jan 2027 to 31 Dec 2027 | rank Principal"

test "an observance waits from the end of the day that it lost until its new day" {
  expect too_full_line(2027, "{all_2027}\nobservance A | on 1 Jan 2027 | rank Festival") == 7
  expect too_full_line(2027, "{all_2027}\nobservance A | on 2 Jan 2027 | rank Festival") is none
  expect too_full_line(2027, "{all_2027}\nobservance A | on 1 Jan 2027 | rank Memorial") is none

  shorter = all_2027.replace("31 Dec", "30 Dec")
  expect too_full_line(2027, "{shorter}\nobservance A | on 1 Jan 2027 | rank Festival") is none
}

test "an observance that a transfer line moves is never waiting" {
  lines = """
    {all_2027.replace("31 Dec", "30 Dec")}
    observance A | on 1 Jan 2027 | rank Festival
    observance B | on 31 Dec 2027 | rank Festival
    """

  expect too_full_line(2027, lines) == 7
  asked = lines.replace("1 Jan 2027 | rank Festival", "1 Jan 2027 | rank Principal")
  expect too_full_line(2027, "{asked}\ntransfer A | on 1 Jan 2027 | to 31 Dec 2027") is none
}

test "a year is too full though no one observance waits throughout, and the earliest line is named" {
  lines = """
    observance Spring | on 1 Jan 2027 | rank Festival
    observance Winter | on 1 Dec 2027 | rank Festival
    observance Summer | on 1 Jun 2027 | rank Festival
    {all_2027} | except 1 Jul
    """

  expect too_full_line(2027, lines) == 7
  expect too_full_line(2027, lines.replace("1 Jun", "2 Jul")) is none
  expect too_full_line(each(2026, 2028), lines) is none
}

test "the furthest dates in the first and last years cause no panic" {
  lines = """
    season Long | from 53rd Sunday after 31 Dec to 53rd Sunday after 30 Dec
    season Wide | from 31 Dec + 365 to Sunday after 1 Jan
    observance Late | on 53rd Sunday after 31 Dec | rank Festival | except Long, Wide
    observance Early | on 52nd Sunday before 1 Jan | rank Festival | in Long, Wide
    """

  _ = kept(each(1583, 9990), lines)
}
