// A month's list of observances and services, as a page for the website.
import markup
import time { YearMonth }
import ./agenda { Event }
import ./dates
import ./parish { Parish }

const style: Html = embed "month_style.html"

pub fn file_name(month: YearMonth) -> Text { "{month}.html" }

// `events` are the whole year's, in order.
pub fn render(parish: Parish, month: YearMonth, events: [Event], calendar_name: Str) -> Text {
  in_month = events.filter(event => event.date.year_month() == month)
  var days = in_month.chunks_by(event => event.date).map(day => day_section(parish, day))
  if days.is_empty() { days.push("<p>Nothing is listed for this month.</p>\n") }

  title = "{dates.month_name(month.month)} {month.year}"
  page: Html = """
    <!doctype html>
    <html lang="en">
    <meta charset="utf-8">
    <meta name="viewport" content="width=device-width, initial-scale=1">
    <title>{parish.name}: {title}</title>
    {style}<p class="parish">{parish.name}</p>
    <h1>{title}</h1>
    <nav>{neighbor_links(month)}<a href="./{calendar_name}">Calendar file</a></nav>
    <main>
    {days}</main>
    </html>

    """

  page.text()
}

// There's no link to another year's pages, since they may not have been written.
fn neighbor_links(month: YearMonth) -> List<Html> {
  var links = List<Html>()
  if month.plus_months(-1) is some(previous) and previous.year == month.year {
    links.push("<a href='./{file_name(previous)}'>← {dates.month_name(previous.month)}</a> ")
  }

  if month.plus_months(1) is some(next) and next.year == month.year {
    links.push("<a href='./{file_name(next)}'>{dates.month_name(next.month)} →</a> ")
  }

  links
}

fn day_section(parish: Parish, events: [Event]) -> Html {
  date = events[0].date
  weekday = dates.weekday_of(date)
  classes = if weekday is :sunday { "day sunday" } else { "day" }
  """
    <section class="{classes}">
    <h2><time datetime="{date}">{weekday.title} {date.day}</time></h2>
    <ul>
    {events.map(event => item(parish, event))}</ul>
    </section>

    """
}

fn item(parish: Parish, event: Event) -> Html {
  var details = List<Html>()
  if event.transferred_from is some(due) and event.times is none {
    details.push(" <small>Transferred from {due.day} {dates.month_name(due.month)}</small>")
  }

  // The usual place goes without saying.
  if event.place is some(place) and event.place != parish.place {
    details.push(" <small>At {place}</small>")
  }

  if event.label.note is some(note) { details.push(" <small>{note}</small>") }
  if event.times is some(times) {
    "<li class='service'><span class='times'>{times}</span> {event.label.name}{details}</li>\n"
  } else {
    "<li class='observance'><strong>{event.label.name}</strong>{details}</li>\n"
  }
}
