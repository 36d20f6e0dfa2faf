import ./outputs
import ./readers
import ./samples

fn page_of(lines: Str, month: time.Month) -> Text {
  made = outputs.make(samples.file_with(lines), 2028, Moment.epoch())
  readers.contents_of(made, "2028-{month.zero_pad(2)}.html")
}

const summer = """
  observance Great | on 31 Jul | rank Principal
  observance Joachim & Anne | on 31 Jul | rank Festival
    service Mass | 19:00-20:15 | at the Hall | note <b>Tea</b> after
  service Lauds | on 1 Aug | 7:00
  """

test "a month lists its own days, in order and escaped" {
  expect page_of(summer, 8).contains("""
    <main>
    <section class="day">
    <h2><time datetime="2028-08-01">Tuesday 1</time></h2>
    <ul>
    <li class='observance'><strong>Joachim &amp; Anne</strong> <small>Transferred from 31 July</small></li>
    <li class='service'><span class='times'>07:00</span> Lauds</li>
    <li class='service'><span class='times'>19:00–20:15</span> Mass <small>At the Hall</small> <small>&lt;b&gt;Tea&lt;/b&gt; after</small></li>
    </ul>
    </section>
    </main>
    """)
  expect page_of(summer, 7).contains("Great") and not page_of(summer, 7).contains("Joachim")
  expect page_of(summer, 9).contains("Nothing is listed")
}

test "pages link to the calendar, and to their neighbors within the year" {
  expect page_of(summer, 1).contains("./2028.ics") and page_of(summer, 1).contains("./2028-02.html")
  expect not page_of(summer, 1).contains("2027") and not page_of(summer, 12).contains("2029")
  expect page_of(summer, 12).contains("./2028-11.html")
}

const last_of_april = """
  service Mass | on 30 Apr | 10:00-10:45 | note Sung
  service Evensong | on 30 Apr | 16:00
  """

test "a cancelled service is struck through, and a changed one says what it was" {
  lines = """
    {last_of_april}
    cancel Mass | on 30 Apr 2028 | note <No> heating
    change Evensong | on 30 Apr 2028 | 9:00 | at the Hall | to 30 Apr 2028
    """

  expect readers.read_page(page_of(lines, 4)) == [
    "2028-04-30 09:00 Evensong At the Hall Changed from Sunday 30 April 2028, 16:00",
    "2028-04-30 ~10:00–10:45~ ~Cancelled: Mass~ Sung <No> heating",
  ]
}

test "a moved service is struck through on its old day, even in another month" {
  lines = "{last_of_april}\nchange Mass | on 30 Apr 2028 | to 1 May 2028 | 19:00 | note Tea"
  expect readers.read_page(page_of(lines, 4))
    == ["2028-04-30 ~10:00–10:45~ ~Mass~ Moved to Monday 1 May", "2028-04-30 16:00 Evensong"]
  expect readers.read_page(page_of(lines, 5))
    == ["2028-05-01 19:00 Mass Changed from Sunday 30 April 2028, 10:00 Sung Tea"]
}
