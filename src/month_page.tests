import ./agenda
import ./amendments
import ./observances
import ./readers
import ./samples

fn page(month: time.Month) -> Text {
  parish = samples.parish_with("""
    observance Great | on 31 Jul | rank Principal
    observance Joachim & Anne | on 31 Jul | rank Festival
      service Mass | 19:00-20:15 | at the Hall | note <b>Tea</b> after
    service Lauds | on 1 Aug | 7:00
    """)
  events = agenda.draw_up(parish, observances.place(parish, 2028)).events
  render(parish, YearMonth { year: 2028, month }, events, "2028.ics")
}

test "a month lists its own days, in order and escaped" {
  expect page(8).contains("""
    <main>
    <section class="day">
    <h2><time datetime="2028-08-01">Tuesday 1</time></h2>
    <ul>
    <li class='observance'><strong>Joachim &amp; Anne</strong> <small>Transferred from 31 July</small></li>
    <li class='service'><span class='times'>07:00</span> Lauds</li>
    <li class='service'><span class='times'>19:00–20:15</span> Mass <small>At the Hall</small> <small>&lt;b&gt;Tea&lt;/b&gt; after</small></li>
    </ul>
    </section>
    </main>
    """)
  expect page(7).contains("Great") and not page(7).contains("Joachim")
  expect page(9).contains("Nothing is listed")
}

test "pages link to the calendar, and to their neighbors within the year" {
  expect page(1).contains("./2028.ics") and page(1).contains("./2028-02.html")
  expect not page(1).contains("2027") and not page(12).contains("2029")
  expect page(12).contains("./2028-11.html")
}

fn items_with(lines: Str, month: time.Month) -> List<Text> {
  parish = samples.parish_with("""
    service Mass | on 30 Apr | 10:00-10:45 | note Sung
    service Evensong | on 30 Apr | 16:00
    {lines}
    """)
  placements = observances.place(parish, 2028)
  events = amendments.apply(parish, placements.year, agenda.draw_up(parish, placements)).events
  readers.read_page(render(parish, YearMonth { year: 2028, month }, events, "2028.ics"))
}

test "a cancelled service is struck through, and a changed one says what it was" {
  lines = """
    cancel Mass | on 30 Apr 2028 | note <No> heating
    change Evensong | on 30 Apr 2028 | 9:00 | at the Hall | to 30 Apr 2028
    """

  expect items_with(lines, 4) == [
    "2028-04-30 09:00 Evensong At the Hall Changed from Sunday 30 April 2028, 16:00",
    "2028-04-30 ~10:00–10:45~ ~Cancelled: Mass~ Sung <No> heating",
  ]
}

test "a moved service is struck through on its old day, even in another month" {
  lines = "change Mass | on 30 Apr 2028 | to 1 May 2028 | 19:00 | note Tea"
  expect items_with(lines, 4)
    == ["2028-04-30 ~10:00–10:45~ ~Mass~ Moved to Monday 1 May", "2028-04-30 16:00 Evensong"]
  expect items_with(lines, 5)
    == ["2028-05-01 19:00 Mass Changed from Sunday 30 April 2028, 10:00 Sung Tea"]
}
