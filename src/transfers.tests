import ./samples { heading, mistakes_in }

// The feasts are on lines 6 to 9. A clash transfers Saint to 2 May.
const feasts = """
  {heading}
  observance Great | on 1 May | rank Principal
  observance Saint | on 1 May | rank Festival
  observance Patron | on 26 Jul | rank Festival
  observance Martyr | on 10 Aug | rank Festival
  """

test "a transfer line has to name one observance that's due, and that no earlier line has" {
  expect mistakes_in(
    """
      {feasts}
      observance MARTYR | on 10 Aug | rank Memorial | id second
      service Fair | on 1 Jun | 14:00
      transfer Saint | on 2 May 2027 | to 3 May 2027
      transfer Fair | on 1 Jun 2027 | to 2 Jun 2027
      transfer Martyr | on 10 Aug 2027 | to 25 Jul 2027
      transfer Patron | on 26 Jul 2027 | to 25 Jul 2027
      transfer patron | on 26 Jul 2027 | to 25 Jul 2027
      """,
    2027,
  )
    == [
      `12: no observance called "Saint" is due on Sunday 2 May 2027, before any clash`,
      `13: no observance called "Fair" is due on Tuesday 1 June 2027, before any clash`,
      `14: it matches both "Martyr" (line 9) and "MARTYR" (line 10) on Tuesday 10 August 2027, so rename one, and keep its old name as its id`,
      `16: "Patron" (line 8) on Monday 26 July 2027 is already transferred by line 15`,
    ]
}

const never_displaces = "and a transfer never displaces an equal or a higher rank"

test "a transfer line is refused if an equal or a higher rank has its day" {
  (to, holder) = each(
    ("1 May", `Saturday 1 May 2027 is taken by "Great" (line 6)`),
    ("10 Aug", `Tuesday 10 August 2027 is taken by "Martyr" (line 9)`),
    (
      "2 May",
      `Sunday 2 May 2027 is taken by "Saint" (line 7), which a clash transfers there from Saturday 1 May 2027`,
    ),
  )

  expect mistakes_in("{feasts}\ntransfer Patron | on 26 Jul 2027 | to {to} 2027", 2027)
    == ["10: {holder}, {never_displaces}"]
}

test "of two transfer lines to one day, the lower rank's is refused, and in a tie the later" {
  (second, refused, holder) = each(
    ("Patron | on 26 Jul", 11, `"Martyr" (line 9), which line 10`),
    ("Great | on 1 May", 10, `"Great" (line 6), which line 11`),
  )

  expect mistakes_in(
    """
      {feasts}
      transfer Martyr | on 10 Aug 2027 | to 1 Sep 2027
      transfer {second} 2027 | to 1 Sep 2027
      """,
    2027,
  )
    == [
      "{refused}: Wednesday 1 September 2027 is taken by {holder} transfers there, {never_displaces}",
    ]
}

test "a weekly observance can't be transferred onto its own next day" {
  weekly = "{heading}\nobservance Our Lady | every Saturday | rank Memorial"
  expect mistakes_in("{weekly}\ntransfer Our Lady | on 1 May 2027 | to 8 May 2027", 2027)
      is [mistake]
    and mistake.starts_with(`7: Saturday 8 May 2027 is taken by "Our Lady" (line 6)`)
}

test "a transfer line that can't be carried out is refused only in its own year" {
  typed = """
    {feasts}
    transfer Nobody | on 26 Jul 2027 | to 25 Jul 2027
    transfer Patron | on 26 Jul 2027 | to 1 May 2027
    transfer Patron | on 26 Jul 2027 | to 25 Jul 2027
    """

  expect mistakes_in(typed, 2027).size == 3
  expect mistakes_in(typed, each(1583, 2026, 2028, 9990)).is_empty()
}

test "last year's transfer lines decide whether an equal from that year has the day that's asked for" {
  typed = """
    {heading}
    observance Great | on 31 Dec | rank Principal
    observance Saint | on 31 Dec | rank Festival
    observance Patron | on 26 Jul | rank Festival
    transfer Patron | on 26 Jul 2027 | to 1 Jan 2027
    transfer Saint | on 31 Dec 2026 | to 30 Dec 2026
    """

  expect mistakes_in(typed, 2027).is_empty()
  expect mistakes_in("{typed}\nobservance Eve | on 30 Dec | rank Principal", 2027) is [mistake]
    and mistake.starts_with(`9: Friday 1 January 2027 is taken by "Saint" (line 7)`)
}
