// These tests run the real main on a simulated machine.
import server/scenarios { CommandResult, check_concurrent, read_file, run_command, write_file }
import ./readers
import ./samples { st_annes }

const typed = "{samples.heading}\nservice Mass | on 1 May | 10:00\n"

fn with_tool(scene: fn()) {
  scenarios.run(main, autostart: false, files: [("in", typed)], scene)
}

// A heading of four lines, so a test's own lines begin at 5.
const three_ranks = """
  parish St Anne's | id stannes.example | zone Europe/London | at Church
  rank Great
  rank Feast | moves
  rank Sunday
  """

fn run_with(heading: Str, lines: Str, year: Int) -> CommandResult {
  write_file("in", "{heading}\n{lines}\n")
  run_command("in {year} -o out")
}

// Expects the command to refuse the file and write nothing, and returns the first thing that it
// says.
fn refusal(heading: Str, lines: Str, year: Int) -> Text {
  refused = run_with(heading, lines, year)
  expect refused.exit_code == 1 and refused.stdout == ""
  expect read_file("out/{year}.ics") is none
  refused.stderr.lines()[0].strip_prefix("parish-year: ") else panic("it gives its name first")
}

fn lines_starting(prefix: Str, path: Str) -> List<Text> {
  text = read_file(path) else panic("{path} wasn't written")
  text.lines().filter(line => line.starts_with(prefix)).map(line => copy line)
}

// Writing a year

test "a run writes the calendar, the note and every month" with scenarios {
  with_tool(() => {
    expect run_command("in 2028 --out site") == CommandResult {
      stdout: "Wrote 2028.ics with 1 event, and 12 monthly lists.\n2028-clashes.txt explains 0 clashes.\n",
    }

    expect read_file("site/2028-clashes.txt") == "St Anne's: 0 clashes in 2028\n"
    for month in 1..=12 {
      services = lines_starting("<li", "site/2028-{month.zero_pad(2)}.html")
      expect services.size == if month == 5 { 1 } else { 0 }
    }
  })
}

test "a later run stamps its events as newer" with scenarios {
  with_tool(() => {
    expect run_command("in 2028 -o out").exit_code == 0
    first = lines_starting("DTSTAMP", "out/2028.ics")
    scenarios.wait(1m)
    expect run_command("in 2028 -o out").exit_code == 0
    expect lines_starting("DTSTAMP", "out/2028.ics") > first
  })
}

test "a season, a run across the new year and one that Easter cuts short each give their days"
    with scenarios {
  lines = """
    season Summer | from 1 Jun to 31 Aug
    service Healing | every first and third Friday of the month | 19:00 | except Summer
    service Crib Prayers | every day | 12:00 | in 25 Dec to 6 Jan
    service Compline | every day | 21:00 | in 9 Feb to Easter - 47
    """

  with_tool(() => {
    expect run_with(three_ranks, lines, 2027) == CommandResult {
      stdout: "Wrote 2027.ics with 32 events, and 12 monthly lists.\n2027-clashes.txt explains 0 clashes.\n",
    }
  })
}

test "a year in which no line is due is refused" with scenarios {
  with_tool(() => {
    expect refusal(three_ranks, "observance St Oswald | on 29 Feb | rank Feast", 2027)
      == "there are no events in 2027, so nothing was written"
  })
}

// Mistakes in the file

test "mistakes are reported, and what's published is left alone" with scenarios {
  with_tool(() => {
    write_file("out/2028.ics", "published")
    write_file("in", "{typed}rank Sunday\nservice Vespers | every Sunday\n")
    expect run_command("in 2028 -o out") == CommandResult {
      exit_code: 1,
      stderr: """
        parish-year: line 7: there's already a rank "Sunday"
        parish-year: line 8: "time" is missing, as in | 10:30
        parish-year: nothing was written

        """,
    }

    write_file("in", samples.heading)
    expect run_command("in 2028 -o out") == CommandResult {
      exit_code: 1,
      stderr: "parish-year: there are no events in 2028, so nothing was written\n",
    }

    expect read_file("out/2028.ics") == "published"
  })
}

test "an end at 1:00 for 13:00 is refused, but not a night's watch or a long day" with scenarios {
  with_tool(() => {
    write_file(
      "in",
      """
        parish St Anne's | id stannes.example | zone Europe/London | at Church
        rank Festival
        service Mass | every Sunday | 10:00
        observance Harvest | on first Sunday of Oct | rank Festival
          service Eucharist and Lunch | 11:00-1:00
        """,
    )
    expect run_command("in 2027 -o out") == CommandResult {
      exit_code: 1,
      stderr: """
        parish-year: line 5: "11:00-1:00" would end the next day, more than 12 hours after it starts. Use the 24-hour clock, where 1 pm is 13:00, or type a longer vigil as two services
        parish-year: nothing was written

        """,
    }

    // The clocks go back that night, so the watch really lasts 13 hours.
    write_file(
      "in",
      """
        parish St Anne's | id stannes.example | zone Europe/London | at Church
        service Night Watch | on 30 Oct | 20:00-8:00
        service Day of Prayer | on 4 Sep | 8:00-21:00
        """,
    )
    expect run_command("in 2027 -o out") == CommandResult {
      stdout: "Wrote 2027.ics with 2 events, and 12 monthly lists.\n2027-clashes.txt explains 0 clashes.\n",
    }
  })
}

test "Holy Week or Lent that's typed backwards is refused, in any year" with scenarios {
  year = each(2027, 2028)
  with_tool(() => {
    holy_week = "service Mass | every day | 10:00 | in Easter - 1 to Easter - 6"
    expect refusal(three_ranks, holy_week, year)
      == `line 5: no season above is called "Easter - 1 to Easter - 6", and "Easter - 1 to Easter - 6" ends before it begins, so its ends may be the wrong way round`

    lent = """
      season Lent | from Saturday before Easter to Easter - 46
      service Stations | every Friday | 19:00 | in Lent
      """

    expect refusal(three_ranks, lent, year)
      == `line 5: "Saturday before Easter to Easter - 46" ends before it begins, so its ends may be the wrong way round`
  })
}

test "a stand-in under a commented-out cancel line doesn't join the feast above" with scenarios {
  lines = """
    observance St Anne | on 26 Jul | rank Feast
    # cancel Evensong | on 7 Mar 2027
      service Said Prayer | 16:00
    """

  with_tool(() => {
    expect refusal(three_ranks, lines, 2027)
      == "line 7: the cancel on line 6 is commented out, so comment this out too, or move it"
  })
}

test "a run, a namesake, a comment and a place that only look mistaken are published"
    with scenarios {
  lines = """
    service Mass | every Sunday | 10:00 | in Easter + 50 to Easter - 47
    service Compline | every day | 21:00 | in Easter - 6 to Easter - 1
    service Sung Mass | on 25 Dec | 10:00
    service Sung Mass | on 25 Dec + 7 | 11:00 | id octave
    service Concert | on 18 Dec 2027 | 19:00
    service Concert | on 8 Jan 2028 | 19:00
    observance St Anne | on 26 Jul | rank Feast
      service Said Prayer | 8:00
    #  service Vespers | 16:00
    # change this next year
      service Patronal Mass | 19:30
    change Mass | on 6 Jun 2027 | at 10 Amble Road
    """

  with_tool(() => {
    expect run_with(three_ranks, lines, 2027) == CommandResult {
      stdout: """
        Wrote 2027.ics with 50 events, and 12 monthly lists.
        2027-clashes.txt explains 0 clashes.
        Services: 0 cancelled, 1 changed.
        2027-clashes.txt also lists 1 line that isn't due.

        """,
    }
  })
}

// Identifiers

test "a corrected time changes the event and not its identifier" with scenarios {
  with_tool(() => {
    expect run_command("in 2028 --out site/calendar").exit_code == 0
    ids = lines_starting("UID", "site/calendar/2028.ics")
    expect ids.size == 1

    write_file("in", typed.replace("10:00", "11:30"))
    expect run_command("in 2028 --out site/calendar").exit_code == 0
    expect lines_starting("UID", "site/calendar/2028.ics") == ids
    expect lines_starting("DTSTART", "site/calendar/2028.ics") == ["DTSTART:20280501T103000Z"]
  })
}

test "two events that would share an identifier across a new year are refused in both years"
    with scenarios {
  masses = """
    service Sung Mass | on 25 Dec | 10:00
    service Sung Mass | on 25 Dec + 7 | 11:00
    """

  feasts = """
    observance Year's End | on 31 Dec | rank Great
    observance Our Lady | on 8 Dec 2027 | rank Feast
    observance Our Lady | on 31 Dec 2027 | rank Feast
    """

  (lines, name, line) = each((masses, "Sung Mass", 6), (feasts, "Our Lady", 7))
  with_tool(() => {
    for year in 2027..=2028 {
      mistake = refusal(three_ranks, lines, year)
      expect mistake.starts_with("line {line}: a calendar couldn't tell \"{name}\" on ")
      expect mistake.ends_with(
        " from the one on line {line - 1}, so give this line an id of its own, as in | id second"
      )

      expect run_with(three_ranks, "{lines} | id second", year).exit_code == 0
    }
  })
}

// Clashes

test "a feast that's transferred from another year gives that year" with scenarios {
  with_tool(() => {
    lines = """
      service Mass | every Sunday | 10:00 | at Hall
      observance Year's End | on 31 Dec | rank Great
      observance St Sylvester | on 31 Dec | rank Feast
      observance St Basil | on 1 Jan | rank Sunday
      change Mass | on 7 May 2028 | at Church
      """

    expect run_with(three_ranks, lines, 2028) == CommandResult {
      stdout: """
        Wrote 2028.ics with 55 events, and 12 monthly lists.
        2028-clashes.txt explains 3 clashes.
        Services: 0 cancelled, 1 changed.

        """,
    }

    expect readers.read_page(read_file("out/2028-01.html") else "")[0]
      == "2028-01-01 St Sylvester Transferred from 31 December 2027"
    expect lines_starting("  The day goes to St Sylvester", "out/2028-clashes.txt") == [
      "  The day goes to St Sylvester (Feast, line 7), transferred from 31 December 2027, because it ranks higher.",
    ]
  })
}

test "the command counts overlaps and starts that the clocks skip or repeat as clashes"
    with scenarios {
  lines = """
    service Watch | every Sunday | 1:30
    service Tea | on 1 May | 10:00
    service Talk | on 1 May | 10:15
    """

  // Tea has no typed end, so the Talk isn't seen to overlap it.
  with_tool(() => {
    expect run_with(three_ranks, lines, 2027) == CommandResult {
      stdout: "Wrote 2027.ics with 54 events, and 12 monthly lists.\n2027-clashes.txt explains 2 clashes.\n",
    }
  })
}

const jubilee = """
  parish St Anne's | id stannes.example | zone Europe/London | at Church
  rank Top
  rank Festival | moves
  observance Jubilee | every day | in 1 Dec 2026 to 30 Dec 2027 | rank Top
  observance St Stephen | on 26 Dec | rank Festival
  service Mass | every Sunday | 10:00
  """

fn dedication_on(date: Str) -> Text {
  jubilee
    .replace("1 Dec 2026 to 30 Dec 2027", "1 Jan 2027 to 31 Dec 2027")
    .replace("St Stephen | on 26 Dec", "Dedication | on {date}")
}

test "a year that's too full for its transfers is refused, and the one before isn't"
    with scenarios {
  with_tool(() => {
    write_file("in", jubilee)
    expect run_command("in 2027 -o out") == CommandResult {
      exit_code: 1,
      stderr: """
        parish-year: line 5: 2027 is too full for its transfers: every day ends with an observance waiting for a free day, and "St Stephen" is still waiting on 31 December
        parish-year: nothing was written

        """,
    }

    expect read_file("out/2027.ics") is none
    expect run_command("in 2026 -o out") == CommandResult {
      stdout: "Wrote 2026.ics with 83 events, and 12 monthly lists.\n2026-clashes.txt explains 1 clash.\n",
    }
  })
}

test "a year with an observance on every day needs one day that ends with none waiting"
    with scenarios {
  with_tool(() => {
    write_file("in", dedication_on("1 Jan 2027"))
    refused = run_command("in 2027 -o out")
    expect refused.exit_code == 1 and refused.stdout == "" and refused.stderr.contains("line 5: ")

    write_file("in", dedication_on("2 Jan 2027"))
    expect run_command("in 2027 -o out") == CommandResult {
      stdout: "Wrote 2027.ics with 417 events, and 12 monthly lists.\n2027-clashes.txt explains 1 clash.\n",
    }
  })
}

// `transfer` lines

// After st_annes and these two, a test's own lines begin at 15.
const patron = """
  observance St Anne | on 26 Jul | rank Feast
    service Patronal Eucharist | 10:30-12:00
  """

const to_sunday = "transfer St Anne | on 26 Jul 2027 | to 25 Jul 2027"

test "the command counts a transfer line as a clash, and in another year as not due"
    with scenarios {
  with_tool(() => {
    expect run_with(st_annes, "{patron}\n{to_sunday}", 2027) == CommandResult {
      stdout: "Wrote 2027.ics with 166 events, and 12 monthly lists.\n2027-clashes.txt explains 4 clashes.\n",
    }

    expect lines_starting("", "out/2027-clashes.txt").last_items(4).join("\n") == """
      Monday 26 July 2027
      - St Anne (Feast, line 13) is transferred to Sunday 25 July 2027.
        Line 15 asks for it.
        Its Patronal Eucharist at 10:30–12:00 moves with it.
      """

    expect run_with(st_annes, "{patron}\n{to_sunday}", 2028) == CommandResult {
      stdout: """
        Wrote 2028.ics with 170 events, and 12 monthly lists.
        2028-clashes.txt explains 1 clash.
        2028-clashes.txt also lists 1 line that isn't due.

        """,
    }

    expect lines_starting("- transfer", "out/2028-clashes.txt") == ["- transfer St Anne (line 15)"]
  })
}

test "a transfer line overrides a clash's, and moves a rank that doesn't move" with scenarios {
  with_tool(() => {
    overriding = """
      {patron}
      transfer the  annunciation | on 25 Mar 2027 | to 5 Apr 2027
      change Sung Eucharist | on 5 Apr 2027 | 19:00
      """

    expect run_with(st_annes, overriding, 2027) == CommandResult {
      stdout: """
        Wrote 2027.ics with 167 events, and 12 monthly lists.
        2027-clashes.txt explains 2 clashes.
        Services: 0 cancelled, 1 changed.

        """,
    }

    memorials = """
      {patron}
      rank Memorial
      observance St Joachim | on 26 Jul | rank Memorial
      observance St Nicholas | on 6 Dec | rank Memorial
      transfer St Anne | on 26 Jul 2027 | to 28 Jul 2027
      transfer St Nicholas | on 6 Dec 2027 | to 4 Dec 2027
      """

    expect run_with(st_annes, memorials, 2027) == CommandResult {
      stdout: "Wrote 2027.ics with 169 events, and 12 monthly lists.\n2027-clashes.txt explains 4 clashes.\n",
    }
  })
}

test "two feasts swap days, and the list doesn't say that an unlisted one was transferred"
    with scenarios {
  lines = """
    service Mass | every Sunday | 10:00 | rank Sunday
    observance St James | on 25 Jul | rank Feast
    observance St Anne | on 26 Jul | rank Feast | unlisted
      service Patronal Mass | 10:30
    transfer St Anne | on 26 Jul 2027 | to 25 Jul 2027
    transfer St James | on 25 Jul 2027 | to 26 Jul 2027
    """

  with_tool(() => {
    expect run_with(three_ranks, lines, 2027) == CommandResult {
      stdout: "Wrote 2027.ics with 53 events, and 12 monthly lists.\n2027-clashes.txt explains 3 clashes.\n",
    }

    expect readers.read_page(read_file("out/2027-07.html") else "").last_items(2)
      == ["2027-07-25 10:30 Patronal Mass", "2027-07-26 St James Transferred from 25 July"]
  })
}

test "a mistaken transfer line is named, and nothing is written" with scenarios {
  (lines, year, named) = each(
    ("transfer The Annunciation | on 29 Mar 2027 | to 5 Apr 2027", 2027, 15),
    ("{to_sunday}\ntransfer St Anne | on 26 Jul 2027 | to 1 Aug 2027", 2027, 16),
    ("transfer St Anne | on 26 Jul 2027 | to 2 Jan 2028", 2028, 15),
    ("transfer St Anne | on 26 Jul 2027 | to 28 Mar 2027", 2027, 15),
    ("{to_sunday}\ncancel Patronal Eucharist | on 26 Jul 2027", 2027, 16),
    ("{to_sunday}\n  service Said Prayer | 16:00", 2027, 16),
    ("cancel Evensong | on 7 Mar 2027\n  service Said Prayer | 16:00", 2027, 16),
  )

  with_tool(() => {
    expect refusal(st_annes, "{patron}\n{lines}", year).starts_with("line {named}: ")
  })
}

test "a transfer line can't have the day that a clash gives to an equal" with scenarios {
  lines = """
    observance Dedication | on 1 May | rank Great
    observance St Philip | on 1 May | rank Feast
    observance St Anne | on 26 Jul | rank Feast
    transfer St Anne | on 26 Jul 2027 | to 2 May 2027
    """

  with_tool(() => {
    expect refusal(three_ranks, lines, 2027)
      .starts_with(`line 8: Sunday 2 May 2027 is taken by "St Philip"`)
  })
}

test "last year's transfer line is passed over if an earlier one for its feast and day fails"
    with scenarios {
  lines = """
    observance Christmas Day | on 25 Dec | rank Great
    observance Year's End | on 31 Dec | rank Great
    observance St Sylvester | on 31 Dec | rank Feast
    transfer St Sylvester | on 31 Dec 2027 | to 25 Dec 2027
    transfer St Sylvester | on 31 Dec 2027 | to 30 Dec 2027
    """

  with_tool(() => {
    expect run_with(three_ranks, lines, 2028) == CommandResult {
      stdout: """
        Wrote 2028.ics with 3 events, and 12 monthly lists.
        2028-clashes.txt explains 2 clashes.
        2028-clashes.txt also lists 2 lines that aren't due.

        """,
    }
  })
}

// `cancel` and `change` lines

test "the command counts the services that are cancelled and changed" with scenarios {
  with_tool(() => {
    mostly_changed = """
      cancel Evensong | on 7 Mar 2027 | note The choir is away
      change Mass | on 14 Mar 2027 | usually 10:30 | 11:00-12:15 | at the Hall
      change Evensong | on 21 Mar 2027 | to 20 Mar 2027
      change Evensong | in 1 Aug 2027 to 29 Aug 2027 | at the Hall
      change sung  eucharist | on 29 Mar 2027 | note The Bishop preaches
      """

    expect run_with(st_annes, mostly_changed, 2027) == CommandResult {
      stdout: """
        Wrote 2027.ics with 165 events, and 12 monthly lists.
        2027-clashes.txt explains 2 clashes.
        Services: 1 cancelled, 8 changed.

        """,
    }

    at_easter = """
      cancel Festal Eucharist | on 28 Mar 2027
      change Mass | on 21 Mar 2027 | usually 10:30 | to 28 Mar 2027 | 18:00
      cancel Mass | on 28 Mar 2027
      """

    expect run_with(st_annes, at_easter, 2027) == CommandResult {
      stdout: """
        Wrote 2027.ics with 165 events, and 12 monthly lists.
        2027-clashes.txt explains 2 clashes.
        Services: 2 cancelled, 1 changed.

        """,
    }
  })
}

test "the list names the usual place when a change moves a service to it" with scenarios {
  with_tool(() => {
    lines = "service Mass | every Sunday | 10:00 | at Hall\nchange Mass | on 7 May 2028 | at Church"
    expect run_with(three_ranks, lines, 2028).exit_code == 0
    expect readers.read_page(read_file("out/2028-05.html") else "") == [
      "2028-05-07 10:00 Mass At Church Changed from Sunday 7 May 2028, 10:00, Hall",
      "2028-05-14 10:00 Mass At Hall",
      "2028-05-21 10:00 Mass At Hall",
      "2028-05-28 10:00 Mass At Hall",
    ]
  })
}

test "a change can make an overlap, but not with a cancelled service" with scenarios {
  with_tool(() => {
    lines = """
      change Evensong | on 7 Mar 2027 | 11:00-11:50
      change Evensong | on 14 Mar 2027 | 11:00-11:50
      cancel Mass | on 14 Mar 2027 | id Mass
      change Evensong | on 21 Mar 2027 | 11:00-11:50 | at the Hall
      """

    expect run_with(st_annes, lines, 2027) == CommandResult {
      stdout: """
        Wrote 2027.ics with 165 events, and 12 monthly lists.
        2027-clashes.txt explains 3 clashes.
        Services: 1 cancelled, 3 changed.

        """,
    }

    expect lines_starting("- Evensong", "out/2027-clashes.txt") == [
      "- Evensong at 11:00–11:50 (line 7) overlaps Mass at 10:30–11:45 (line 6), in the same place.",
    ]
  })
}

test "last year's change can make an overlap on 1 January, and still isn't due" with scenarios {
  lines = """
    service Watchnight | on 31 Dec | 22:00-23:45
    service Mass | on 1 Jan | 0:30
    change Watchnight | on 31 Dec 2027 | 23:00-00:45
    """

  with_tool(() => {
    expect run_with(three_ranks, lines, 2028) == CommandResult {
      stdout: """
        Wrote 2028.ics with 2 events, and 12 monthly lists.
        2028-clashes.txt explains 1 clash.
        2028-clashes.txt also lists 1 line that isn't due.

        """,
    }
  })
}

test "a mistaken cancel or change line is named, and nothing is written" with scenarios {
  (lines, named) = each(
    ("cancel Mass | on 7 Mar 2027", 13),
    ("cancel Evensong | on 7 Mar 2027\ncancel Sung Eucharist | on 25 Mar 2027", 14),
    (
      "cancel Evensong | on 15 Aug 2027\nchange Evensong | in 1 Aug 2027 to 29 Aug 2027 | at the Hall",
      14,
    ),
    ("change Evensong | on 26 Dec 2027 | to 1 Jan 2028", 13),
    ("cancel Evensong | on 7 Mar 2027\n  service Said Prayer | 16:00", 14),
  )

  with_tool(() => {
    expect refusal(st_annes, lines, 2027).starts_with("line {named}: ")
  })
}

test "a new time that's typed with \"at\" is refused, in any year" with scenarios {
  lines = "service Mass | every Sunday | 10:00\nchange Mass | on 14 Mar 2027 | at 11:00"
  year = each(2027, 2028)
  with_tool(() => {
    expect refusal(three_ranks, lines, year)
      == `line 6: "11:00" isn't a place, and a time is typed without "at", as in | 11:00`
  })
}

// Lines that aren't due

test "the note ends with the lines that aren't due, and the command counts them" with scenarios {
  with_tool(() => {
    write_file(
      "in",
      """
        parish St Anne's | id stannes.example | zone Europe/London | at Church
        rank Festival
        service Mass | every Sunday | 10:00
        service Confirmation | on 17 Jun 2072 | 15:00
        observance St Oswald | on 29 Feb | rank Festival
          service Said Eucharist | 9:00
        observance St Anne | on 26 Jul | rank Festival
        observance St Joachim | on 26 Jul | rank Festival
        """,
    )
    expect run_command("in 2027 -o out") == CommandResult {
      stdout: """
        Wrote 2027.ics with 53 events, and 12 monthly lists.
        2027-clashes.txt explains 1 clash.
        2027-clashes.txt also lists 2 lines that aren't due.

        """,
    }

    expect read_file("out/2027-clashes.txt") == """
      St Anne's: 1 clash in 2027

      Monday 26 July 2027
      - St Joachim (Festival, line 8) is not kept, since its rank doesn't move.
        The day goes to St Anne (Festival, line 7), because it has the same rank and an earlier line.

      Not due in 2027
      - Confirmation (line 4)
      - St Oswald (line 5)

      """
  })
}

test "every kind of line that isn't due is listed, in the file's order" with scenarios {
  lines = """
    transfer St Oswald | on 29 Feb 2028 | to 1 Mar 2028
    service Mass | every Sunday | 10:00
    cancel Mas | in 26 Dec 2027 to 2 Jan 2028
    observance St Oswald | on 29 Feb | rank Feast
    change Mass | on 5 Mar 2028 | 11:00
    service Confirmation | on 17 Jun 2028 | 15:00
    change Mass | on 14 Mar 2027 | at 11 a.m.
    """

  with_tool(() => {
    expect run_with(three_ranks, lines, 2027) == CommandResult {
      stdout: """
        Wrote 2027.ics with 52 events, and 12 monthly lists.
        2027-clashes.txt explains 0 clashes.
        Services: 0 cancelled, 1 changed.
        2027-clashes.txt also lists 5 lines that aren't due.

        """,
    }

    expect lines_starting("", "out/2027-clashes.txt").last_items(6).join("\n") == """
      Not due in 2027
      - transfer St Oswald (line 5)
      - cancel Mas (line 7)
      - St Oswald (line 8)
      - change Mass (line 9)
      - Confirmation (line 10)
      """
  })
}

test "an observance that's moved into the year isn't listed as not due" with scenarios {
  with_tool(() => {
    write_file("in", dedication_on("2 Jan 2027"))
    expect run_command("in 2028 -o out") == CommandResult {
      stdout: """
        Wrote 2028.ics with 54 events, and 12 monthly lists.
        2028-clashes.txt explains 1 clash.
        2028-clashes.txt also lists 1 line that isn't due.

        """,
    }

    expect lines_starting("- ", "out/2028-clashes.txt") == [
      "- Dedication (Festival, line 5) is transferred to Saturday 1 January 2028.",
      "- Jubilee (line 4)",
    ]
  })
}

test "a cancel or change line with nothing to touch in the year isn't due" with scenarios {
  with_tool(() => {
    lines = """
      change Mass | on 7 Mar 2027 | 9:00
      cancel Evensong | in 26 Dec 2027 to 2 Jan 2028
      cancel Mass | in 26 Dec 2027 to 1 Jan 2028 | id early
      """

    expect run_with(st_annes, lines, 2028) == CommandResult {
      stdout: """
        Wrote 2028.ics with 168 events, and 12 monthly lists.
        2028-clashes.txt explains 1 clash.
        Services: 1 cancelled, 0 changed.
        2028-clashes.txt also lists 2 lines that aren't due.

        """,
    }
  })
}

// The command line and the disk

test "a wrong command line or a missing file exits with 2, and a folder that can't be made with 3"
    with scenarios {
  with_tool(() => {
    expect run_command("--help").stdout.contains("usage")
    expect run_command("in 28 -o out").stderr.contains("has to be from 1583 to 9990")
    expect run_command("in 9991 -o out").exit_code == 2
    expect run_command("x 2028 -o out")
      == CommandResult { exit_code: 2, stderr: "parish-year: \"x\": no such file or folder\n" }
    expect run_command("in 2028 -o in").exit_code == 3
  })
}

test "the parish's own file is never overwritten" with scenarios {
  with_tool(() => {
    write_file("out/2028.ics", typed)
    expect run_command("out/2028.ics 2028 -o out") == CommandResult {
      exit_code: 2,
      stderr: "parish-year: 2028.ics would overwrite the parish's own file\n",
    }

    expect read_file("out/2028.ics") == typed
  })
}

test "a full disk is reported, and leaves the published calendar whole" with scenarios {
  with_tool(() => {
    write_file("out/2028.ics", "published")
    scenarios.set_disk_fault(:full)
    outcome = run_command("in 2028 -o out")
    expect outcome.exit_code == 3 and outcome.stderr.contains("not every file was written")
    expect read_file("out/2028.ics") == "published"
  })
}

test "a run that's cut off leaves the old calendar or the new one" with scenarios {
  with_tool(() => {
    write_file("out/2028.ics", "published")
    var others: List<Text> = ["out/2028-clashes.txt"]
    for month in 1..=12 { others.push("out/2028-{month.zero_pad(2)}.html") }
    scenarios.check_all_or_nothing("in 2028 -o out", ignored_files: others)
  })
}

test "two runs at once act as if one ran after the other" with scenarios {
  with_tool(() => {
    write_file("other", typed.replace("10:00", "11:30"))
    check_concurrent("in 2028 -o out", "other 2028 -o out")
  })
}
