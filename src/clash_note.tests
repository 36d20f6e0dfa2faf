import time
import ./readers
import ./samples { note_for }

test "a transfer is explained, with the days that it passes and all that it displaces" {
  expect note_for(2027, """
    observance Annunciation | on 25 Mar | rank Festival
      service Sung Mass | 19:00
    observance Triduum | every day | in Easter - 3 to Easter - 1 | rank Principal
    observance Easter Day | on Easter | rank Principal
    observance St Gladys | on 29 Mar | rank Memorial
      service Prayers | 12:00
    service Said Mass | on 29 Mar | 9:00 | rank Memorial
    """)
    == """
      St Anne's: 3 clashes in 2027

      Thursday 25 March 2027
      - Annunciation (Festival, line 6) is transferred to Monday 29 March 2027.
        The day goes to Triduum (Principal, line 8), because it ranks higher.
        26 March to 27 March are taken by Triduum (Principal, line 8).
        28 March is taken by Easter Day (Principal, line 9).
        Its Sung Mass at 19:00 moves with it.

      Monday 29 March 2027
      - St Gladys (Memorial, line 10) is not kept, since its rank doesn't move.
        The day goes to Annunciation (Festival, line 6), transferred from 25 March, because it ranks higher.
        Its Prayers at 12:00 is not held.
      - Said Mass at 09:00 (Memorial, line 12) is not held.
        It's replaced by the services of Annunciation (Festival, line 6), transferred from 25 March, because that ranks higher.
      """
}

test "a tie is explained, in both years if the transfer crosses the new year" {
  lines = """
    observance A | on 31 Dec 2027 | rank Festival
    observance B | on 31 Dec 2027 | rank Festival
    """

  (year, ending) = each((2027, ""), (2028, "\n\nNot due in 2028\n- A (line 6)"))
  expect note_for(year, lines) == """
    St Anne's: 1 clash in {year}

    Friday 31 December 2027
    - B (Festival, line 7) is transferred to Saturday 1 January 2028.
      The day goes to A (Festival, line 6), because it has the same rank and an earlier line.{ending}
    """
  expect note_for(2026, lines)
    == "St Anne's: 0 clashes in 2026\n\nNot due in 2026\n- A (line 6)\n- B (line 7)"
}

test "a run of taken days that ends in a later year gives both years" {
  note = note_for(2026, """
    observance Jubilee | every day | in 1 Dec 2026 to 30 Dec 2027 | rank Principal
    observance St Stephen | on 26 Dec | rank Festival
    """)
  expect note.lines().last()
    == "  27 December 2026 to 30 December 2027 are taken by Jubilee (Principal, line 6)."
}

// A feast is due in the last days of 2026, and a closure takes that day and some after it.
type DayOfDecember = Int where 27 <= it <= 31
type RunLength = Int where 2 <= it <= 364

test "a run of taken days has its years just when it ends in a later one than it begins" (
  day: DayOfDecember,
  length: RunLength,
) {
  due = Date { year: 2026, month: 12, day }
  (first, last) = (dates.plus_days(due, 1), dates.plus_days(due, length))
  note = note_for(2026, """
    observance Closure | every day | in {day} Dec 2026 to {day} Dec 2026 + {length} | rank Principal
    observance Feast | on {day} Dec 2026 | rank Festival
    """)

  ends = [first, last].map(date => {
    "{date.day} {time.month_names[date.month - 1]}"
      + if first.year == last.year { "" } else { " {date.year}" }
  })

  expect note.lines().last() == "  {ends.join(" to ")} are taken by Closure (Principal, line 6)."
}

test "an observance that finds no free day is explained" {
  lines = "observance A | every day | rank Principal\nobservance B | on 1 May 2028 | rank Festival"
  expect note_for(2028, lines).contains(
    "B (Festival, line 7) is not kept, since no day is free for it up to the end of 2029."
  )
}

test "an overlap across the new year is pointed out in the year that it happens" {
  lines = """
    service Watchnight | on 31 Dec 2027 | 23:00-00:45
    service Mass | on 1 Jan 2028 | 0:00
    """

  expect note_for(2027, lines) == "St Anne's: 0 clashes in 2027\n\nNot due in 2027\n- Mass (line 7)"
  expect note_for(2028, lines) == """
    St Anne's: 1 clash in 2028

    Saturday 1 January 2028
    - Mass at 00:00 (line 7) overlaps Watchnight at 23:00–00:45 (line 6), in the same place.
      Both are listed, so please check.

    Not due in 2028
    - Watchnight (line 6)
    """
}

test "last year's final night has the services that its observance left it" {
  note = note_for(2028, """
    observance Great | on 30 Dec | rank Principal
    observance Saint | on 30 Dec | rank Festival
      service Vigil | 23:00-00:30
    service Watchnight | on 31 Dec | 23:00-02:00 | rank Memorial
    service Mass | on 1 Jan | 0:00
    """)
  expect note.contains("Mass at 00:00 (line 10) overlaps Vigil at 23:00–00:30 (line 8)")
}

test "last year's final night has the services that a transfer line put there" {
  note = note_for(2028, """
    observance Saint | on 1 Jun | rank Festival
      service Vigil | 23:00-00:30
    service Mass | on 1 Jan | 0:00
    transfer Saint | on 1 Jun 2027 | to 31 Dec 2027
    """)
  expect note.contains("Mass at 00:00 (line 8) overlaps Vigil at 23:00–00:30 (line 7)")
}

test "a start that the clocks skip or repeat is pointed out" {
  note = note_for(2027, "service Watch | every Sunday | 1:30")
  expect note.starts_with("St Anne's: 2 clashes")
  expect note.contains("28 March 2027\n- Watch at 01:30 (line 6) starts at a time that is skipped")
  expect note.contains(
    "31 October 2027\n- Watch at 01:30 (line 6) starts at a time that comes twice"
  )
}

test "clashes of every kind are in order of date, and a day's lost services in order of time" {
  note = note_for(2028, """
    observance Great | on 2 May | rank Principal
      service High Mass | 11:00
    observance Greater | on 3 May | rank Principal
    observance Saint | on 3 May | rank Memorial
    service Vespers | on 2 May | 18:00 | rank Memorial
    service Lauds | on 2 May | 7:00 | rank Memorial
    service Tea | on 1 May | 16:00
    service Bells | on 1 May | 16:00
    """)
  entries = note.lines().filter_map(line => line.strip_prefix("- "))
  expect entries.map(entry => entry.cut(' ').0).join(" ") == "Bells Lauds Vespers Saint"
}

test "changes come between the clashes and the lines that aren't due, in their old order" {
  expect note_for(2027, """
    change Mass | on 14 Mar 2027 | to 1 Mar 2027 | 7:00
    cancel  evensong | on 5 Mar 2028
    service Mass | every Sunday | 9:00-9:45
    service Children | every Sunday | 9:00 | at the Hall
    service Evensong | every Sunday | 16:00
    service Confirmation | on 1 May 2072 | 15:00
    observance A | on 1 May | rank Memorial
    observance B | on 1 May | rank Memorial
    cancel EVENSONG | in 7 Mar 2027 to 14 Mar 2027
    change Children | on 14 Mar 2027 | 6:00
    CHANGE Mass | in 27 Dec 2027 to 2 Jan 2028 | at the Hall
    """)
    == """
      St Anne's: 1 clash in 2027

      Saturday 1 May 2027
      - B (Memorial, line 13) is not kept, since its rank doesn't move.
        The day goes to A (Memorial, line 12), because it has the same rank and an earlier line.

      Changes in 2027
      - Sunday 7 March: Evensong at 16:00 is cancelled (line 14)
      - Sunday 14 March: Mass at 09:00 is changed (line 6)
      - Sunday 14 March: Children at 09:00 is changed (line 15)
      - Sunday 14 March: Evensong at 16:00 is cancelled (line 14)

      Not due in 2027
      - cancel evensong (line 7)
      - Confirmation (line 11)
      - change Mass (line 16)
      """
}

fn clashes_in(year: dates.Year, lines: Str) -> List<Text> {
  entries = readers.read_note(note_for(year, lines))
  entries.filter(it => not it.starts_with("Changes in") and not it.starts_with("Not due in"))
}

test "changes of the clocks go by the services as changed" {
  expect clashes_in(2027, """
    service Watch | every Sunday | 1:30
    service Lauds | every Monday | 6:00 | at the Chapel
    cancel Watch | on 28 Mar 2027
    change Watch | on 31 Oct 2027 | 3:00
    change Lauds | on 29 Mar 2027 | to 28 Mar 2027 | 1:15
    """)
      is [clash]
    and clash.starts_with(
      "Sunday 28 March 2027: Lauds at 01:15 (line 7) starts at a time that is skipped"
    )
}

test "an overlap across the new year goes by last year's final night as changed" {
  (amendment, overlapped) = each(
    ("cancel Watch | on 24 Dec 2027", "Watch at 23:00–00:45 (line 6)"),
    ("cancel Watch | in 24 Dec 2027 to 31 Dec 2027", ""),
    ("change Watch | on 31 Dec 2027 | 22:00-23:45", ""),
    ("change Watch | on 31 Dec 2027 | at the Hall", ""),
    ("change Watch | on 31 Dec 2027 | to 30 Dec 2027", ""),
    ("change Vigil | on 1 Jun 2027 | to 31 Dec 2027 | 22:00-1:00", "Vigil at 22:00–01:00 (line 9)"),
    (
      "change Watch | on 24 Dec 2027 | to 31 Dec 2027 | 23:30-2:00",
      "Watch at 23:30–02:00 (line 6)",
    ),
  )

  clashes = clashes_in(2028, """
    service Watch | every Friday | 23:00-00:45
    service Mass | on 1 Jan | 0:30
    observance Saint | on 1 Jun | rank Festival
      service Vigil | 19:00
    {amendment}
    """)
  if overlapped.is_empty() {
    expect clashes.is_empty()
  } else {
    expect clashes is [clash] and clash.contains("Mass at 00:30 (line 7) overlaps {overlapped}")
  }
}

test "a transfer line is one clash under its old day, and what it displaces is explained" {
  expect note_for(2027, """
    transfer St Anne | on 26 Jul 2027 | to 25 Jul 2027
    observance St Anne | on 26 Jul | rank Principal
      service Patronal Eucharist | 10:30-12:00
    observance St James | on 25 Jul | rank Festival
    service Mass | every Sunday | 10:30 | rank Sunday
    """)
    == """
      St Anne's: 3 clashes in 2027

      Sunday 25 July 2027
      - St James (Festival, line 9) is transferred to Monday 26 July 2027.
        The day goes to St Anne (Principal, line 7), transferred from 26 July, because it ranks higher.
      - Mass at 10:30 (Sunday, line 10) is not held.
        It's replaced by the services of St Anne (Principal, line 7), transferred from 26 July, because that ranks higher.

      Monday 26 July 2027
      - St Anne (Principal, line 7) is transferred to Sunday 25 July 2027.
        Line 6 asks for it.
        Its Patronal Eucharist at 10:30–12:00 moves with it.
      """
}
