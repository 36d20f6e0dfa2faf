// A month's list of observances and services, as a page for the website.
import markup
import time { Date, YearMonth }
import ./dates
import ./event { Amended, Event }
import ./parish { Parish, Times }

const style: Html = embed "month_style.html"

pub fn file_name(month: YearMonth) -> Text { "{month}.html" }

// `events` are the whole year's, in order.
pub fn render(parish: Parish, month: YearMonth, events: [Event], calendar_name: Str) -> Text {
  rows = rows_of(parish, month, events)
  var days = rows.chunks_by(row => row.date).map(day => day_section(day))
  if days.is_empty() { days.push("<p>Nothing is listed for this month.</p>\n") }

  title = "{dates.month_name(month.month)} {month.year}"
  page: Html = """
    <!doctype html>
    <html lang="en">
    <meta charset="utf-8">
    <meta name="viewport" content="width=device-width, initial-scale=1">
    <title>{parish.name}: {title}</title>
    {style}<p class="parish">{parish.name}</p>
    <h1>{title}</h1>
    <nav>{neighbor_links(month)}<a href="./{calendar_name}">Calendar file</a></nav>
    <main>
    {days}</main>
    </html>

    """

  page.text()
}

data Row { date: Date, order: (Date, Int, Int), item: Html }

// A service that's moved has a row on its old day too.
fn rows_of(parish: Parish, month: YearMonth, events: [Event]) -> List<Row> {
  var rows = List<Row>()
  for event in events {
    if event.date.year_month() == month {
      rows.push(Row { date: event.date, order: event.order(), item: item(parish, event) })
    }

    if event.amended is some(was)
        and was.old_date != event.date
        and was.old_date.year_month() == month {
      rows.push(Row { date: was.old_date, order: event.old_order(), item: moved_item(event, was) })
    }
  }

  rows.sort_by(row => row.order)
  rows
}

// There's no link to another year's pages, since they may not have been written.
fn neighbor_links(month: YearMonth) -> List<Html> {
  var links = List<Html>()
  if month.plus_months(-1) is some(previous) and previous.year == month.year {
    links.push("<a href='./{file_name(previous)}'>← {dates.month_name(previous.month)}</a> ")
  }

  if month.plus_months(1) is some(next) and next.year == month.year {
    links.push("<a href='./{file_name(next)}'>{dates.month_name(next.month)} →</a> ")
  }

  links
}

fn day_section(rows: [Row]) -> Html {
  date = rows[0].date
  weekday = dates.weekday_of(date)
  classes = if weekday is :sunday { "day sunday" } else { "day" }
  """
    <section class="{classes}">
    <h2><time datetime="{date}">{weekday.title} {date.day}</time></h2>
    <ul>
    {rows.map(row => row.item)}</ul>
    </section>

    """
}

fn item(parish: Parish, event: Event) -> Html {
  var details = List<Html>()
  if event.transferred_from is some(due) and event.times is none {
    details.push(" <small>Transferred from {dates.seen_from(due, event.date)}</small>")
  }

  // The usual place goes without saying, unless "Changed from" names another.
  if event.place is some(place) and (event.place != parish.place or event.has_new_place()) {
    details.push(" <small>At {place}</small>")
  }

  if event.changed_from() is some(words) { details.push(" <small>{words}</small>") }
  if event.label.note is some(note) { details.push(" <small>{note}</small>") }
  if event.amended?.by.note is some(note) { details.push(" <small>{note}</small>") }
  if event.times is some(times) {
    service_item(times, event.title(), details, is_struck: event.is_cancelled())
  } else {
    "<li class='observance'><strong>{event.label.name}</strong>{details}</li>\n"
  }
}

fn moved_item(event: Event, was: Amended) -> Html {
  moved: Html = " <small>Moved to {dates.without_year(event.date)}</small>"
  service_item(was.old_times, event.label.name, [moved], is_struck: true)
}

fn service_item(times: Times, title: Str, details: [Html], is_struck: Bool) -> Html {
  if is_struck {
    // The times float, so a line through the whole item would miss them.
    "<li class='service'><span class='times'><s>{times}</s></span> <s>{title}</s>{details}</li>\n"
  } else {
    "<li class='service'><span class='times'>{times}</span> {title}{details}</li>\n"
  }
}
