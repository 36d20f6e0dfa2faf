import ./observances
import ./samples

fn page(month: time.Month) -> Text {
  parish = samples.parish_with("""
    observance Great | on 31 Jul | rank Principal
    observance Joachim & Anne | on 31 Jul | rank Festival
      service Mass | 19:00-20:15 | at the Hall | note <b>Tea</b> after
    service Lauds | on 1 Aug | 7:00
    """)
  events = agenda.draw_up(parish, observances.place(parish, 2028)).events
  render(parish, YearMonth { year: 2028, month }, events, "2028.ics")
}

test "a month lists its own days, in order and escaped" {
  expect page(8).contains("""
    <main>
    <section class="day">
    <h2><time datetime="2028-08-01">Tuesday 1</time></h2>
    <ul>
    <li class='observance'><strong>Joachim &amp; Anne</strong> <small>Transferred from 31 July</small></li>
    <li class='service'><span class='times'>07:00</span> Lauds</li>
    <li class='service'><span class='times'>19:00–20:15</span> Mass <small>At the Hall</small> <small>&lt;b&gt;Tea&lt;/b&gt; after</small></li>
    </ul>
    </section>
    </main>
    """)
  expect page(7).contains("Great") and not page(7).contains("Joachim")
  expect page(9).contains("Nothing is listed")
}

test "pages link to the calendar, and to their neighbors within the year" {
  expect page(1).contains("./2028.ics") and page(1).contains("./2028-02.html")
  expect not page(1).contains("2027") and not page(12).contains("2029")
  expect page(12).contains("./2028-11.html")
}
