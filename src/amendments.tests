import ./samples { agenda_of, mistakes_in, st_annes }

fn services_on(date: Str, lines: Str) -> List<Text> {
  events = agenda_of("{st_annes}\n{lines}", 2027).events
  events.filter(event => "{event.date}" == date).filter_map(event => {
    source = if event.amended is some(it) { " by {it.by.line}" } else { "" }
    "{try event.times} {event.label.name}, {event.place else ""}{source}"
  })
}

test "a change keeps what it doesn't give, and the day is put in order again" {
  expect services_on(
    "2027-03-14",
    """
      change MASS | on 14 Mar 2027 | usually 10:30 | 7:00
      change Mass | on 14 Mar 2027 | id Early | at the Hall
      """,
  )
    == [
      "07:00 Mass, Church by 13",
      "08:00–08:40 Mass, the Hall by 14",
      "16:00–16:50 Evensong, Church",
    ]
}

test "a cancel line's run of days includes both its ends" {
  events = agenda_of("{st_annes}\ncancel Evensong | in 1 Aug 2027 to 15 Aug 2027", 2027).events
  expect events.filter(it => it.amended is not none).map(it => "{it.date.day}").join(" ")
    == "1 8 15"
}

test "change lines go by the calendar as it was before any of them, so two services can swap" {
  lines = """
    change Evensong | on 7 Mar 2027 | to 14 Mar 2027 | at the Hall
    change Evensong | on 14 Mar 2027 | to 7 Mar 2027
    """

  expect services_on("2027-03-07", lines)[2..] == ["16:00–16:50 Evensong, Church by 14"]
  expect services_on("2027-03-14", lines)[2..] == ["16:00–16:50 Evensong, the Hall by 13"]
}

test "a service can move to a day whose observance would replace it, and the replaced one stays off" {
  expect services_on(
    "2027-03-28",
    """
      cancel Festal Eucharist | on 28 Mar 2027
      change Mass | on 21 Mar 2027 | usually 10:30 | to 28 Mar 2027 | 18:00
      """,
  )
    == [
      "08:00–08:40 Mass, Church",
      "10:30–12:00 Festal Eucharist, Church by 13",
      "16:00–16:50 Evensong, Church",
      "18:00 Mass, Church by 14",
    ]
}

test "a cancel line that matches two services on one day is refused" {
  expect mistakes_in("{st_annes}\ncancel Mass | in 28 Mar 2027 to 4 Apr 2027", 2027) == [
    `13: it matches both "Mass" (line 5) and "Mass" (line 6) on Sunday 4 April 2027, so choose one by its start or its id, as in | usually 10:30 or | id early`,
  ]
}

test "a change line that matches two services is told so, even if an earlier line has one of them" {
  lines = "cancel Mass | on 7 Mar 2027 | id early\nchange Mass | on 7 Mar 2027 | 11:00"
  expect mistakes_in("{st_annes}\n{lines}", 2027) is [mistake]
    and mistake.starts_with("14: it matches both")
}

test "each later change line that touches the same service on the same day is refused" {
  expect mistakes_in(
    """
      {st_annes}
      cancel Evensong | on 15 Aug 2027
      change Evensong | in 1 Aug 2027 to 29 Aug 2027 | at the Hall
      change Evensong | on 29 Aug 2027 | 17:00
      """,
    2027,
  )
    == [
      `14: "Evensong" on Sunday 15 August 2027 is already cancelled by line 13`,
      `15: "Evensong" on Sunday 29 August 2027 is already changed by line 14`,
    ]
}

test "a cancel line that touches nothing is refused, if all its days are in the year" {
  expect mistakes_in(
    """
      {st_annes}
      cancel Sung Eucharist | on 25 Mar 2027
      cancel Easter Day | on 28 Mar 2027
      cancel Mass | in 1 Jan 2027 to 31 Dec 2027 | usually 8:00 | id Mass
      cancel Vespers | in 31 Dec 2026 to 31 Dec 2027
      cancel Vespers | in 1 Jan 2027 to 1 Jan 2028
      """,
    2027,
  )
    == [
      `13: no service called "Sung Eucharist" is held on Thursday 25 March 2027, once the clashes are settled`,
      `14: no service called "Easter Day" is held on Sunday 28 March 2027, once the clashes are settled`,
      `15: no service called "Mass" with the id "mass" is held at 08:00 from Friday 1 January 2027 to Friday 31 December 2027, once the clashes are settled`,
    ]
}

test "a mistaken cancel line is refused only in its own year" {
  lines = """
    cancel Mass | on 26 Dec 2027
    cancel Mass | on 26 Dec 2027 | id early
    cancel Vespers | on 31 Dec 2027
    """

  expect mistakes_in("{st_annes}\n{lines}", 2027).size == 3
  expect mistakes_in("{st_annes}\n{lines}", each(2026, 2028)).is_empty()
}
