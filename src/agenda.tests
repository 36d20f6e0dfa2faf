import ./samples { agenda_of, file_with }

fn events_on(date: Str, lines: Str) -> Text {
  events = agenda_of(file_with(lines), 2028).events.filter(event => "{event.date}" == date)
  shown = events.map(event => {
    if event.times is some(times) { "{times} {event.label.name}" } else { event.label.name }
  })

  shown.join(", ")
}

// 1 October 2028 is a Sunday.
const sundays = """
  service Evensong | every Sunday | 18:00
  service Mass | every Sunday | 10:00 | rank Sunday
  """

test "a higher observance's own services replace the ranked ones, and leave the others" {
  feast = "observance Dedication | on 1 Oct | rank Festival\n  service High Mass | 11:00"
  expect events_on("2028-10-01", "{sundays}\n{feast}")
    == "Dedication, 11:00 High Mass, 18:00 Evensong"
  expect agenda_of(file_with("{sundays}\n{feast}"), 2028).replaced.map(it => "{it.date}")
    == ["2028-10-01"]
}

test "an equal or a lower observance replaces no service" {
  rank = each("Sunday", "Memorial")
  feast = "observance Harvest | on 1 Oct | rank {rank}\n  service Supper | 19:30"
  expect events_on("2028-10-01", "{sundays}\n{feast}")
    == "Harvest, 10:00 Mass, 18:00 Evensong, 19:30 Supper"
}

test "an observance with no services leaves the usual ones, and can be left unlisted" {
  feast = "observance Dedication | on 1 Oct | rank Principal"
  expect events_on("2028-10-01", "{sundays}\n{feast}") == "Dedication, 10:00 Mass, 18:00 Evensong"
  expect events_on("2028-10-01", "{sundays}\n{feast} | unlisted") == "10:00 Mass, 18:00 Evensong"
}

test "a transferred observance takes its services along" {
  lines = """
    observance St Anne | on 26 Jul | rank Festival
      service Mass | 19:00
    observance Great | on 26 Jul | rank Principal | unlisted
    """

  expect events_on("2028-07-26", lines) == ""
  expect events_on("2028-07-27", lines) == "St Anne, 19:00 Mass"
}

test "a namesake that's dropped in the same year needs no id" {
  lines = """
    observance Twin | on 31 Dec | rank Festival
    observance Twin | on 31 Dec | rank Memorial
    """

  expect events_on("2028-12-31", lines) == "Twin"
}

test "one name can have different times in different seasons" {
  lines = """
    season Summer | from 1 Jun to 31 Aug
    service Evensong | every Sunday | 18:00 | except Summer
    service Evensong | every Sunday | 19:00 | in Summer
    """

  expect events_on("2028-05-28", lines) == "18:00 Evensong"
  expect events_on("2028-06-04", lines) == "19:00 Evensong"
}
