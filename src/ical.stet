// Writes events as an iCalendar file (RFC 5545).
import time { Date }
import zone
import ./agenda { Event }
import ./clock
import ./content_line { Name, Property }
import ./dates
import ./parish { Parish }

// `now` stamps every event, which is how a calendar knows that it has a newer version of one.
pub fn render(parish: Parish, year: dates.Year, events: [Event], now: Moment) -> Text {
  var sections: List<List<Property>> = [heading(parish, year)]
  for event in events { sections.push(event_section(parish, event, now)) }
  sections.push([property(:end, "VCALENDAR")])
  content_line.write(sections.flat_map(section => section))
}

fn property(name: Name, take value: Text) -> Property { Property { name, value } }

fn heading(parish: Parish, year: dates.Year) -> List<Property> {
  [
    property(:begin, "VCALENDAR"),
    property(:version, "2.0"),
    property(:product, "-//Parish Year Calendar Writer//EN"),
    property(:scale, "GREGORIAN"),
    property(:title, "{parish.name} {year}"),
  ]
}

fn event_section(parish: Parish, event: Event, now: Moment) -> List<Property> {
  var lines: List<Property> = [
    property(:begin, "VEVENT"),
    property(:uid, "{event.id}"),
    property(:stamp, utc_value(now)),
  ]
  if event.times is some(times) {
    (start, end) = clock.start_and_end(parish.zone, event.date, times)
    lines.push(property(:start_time, utc_value(start)))
    lines.push(property(:end_time, utc_value(end)))
  } else {
    lines.push(property(:start_date, date_value(event.date)))
    lines.push(property(:end_date, date_value(dates.plus_days(event.date, 1))))

    // Subscribers aren't marked as busy all day.
    lines.push(property(:transparency, "TRANSPARENT"))
  }

  lines.push(property(:summary, event.label.name))
  if event.place is some(place) { lines.push(property(:location, place)) }
  details = description(event)
  if not details.is_empty() { lines.push(property(:description, details)) }
  lines.push(property(:end, "VEVENT"))
  lines
}

fn description(event: Event) -> Text {
  var lines = List<Text>()
  if event.part_of is some(observance) { lines.push(observance) }
  if event.transferred_from is some(due) { lines.push("Transferred from {dates.in_words(due)}") }
  if event.label.note is some(note) { lines.push(note) }
  lines.join("\n")
}

fn utc_value(moment: Moment) -> Text { zone.format("%Y%m%dT%H%M%SZ", moment) }

fn date_value(date: Date) -> Text { "{date.year}{date.month.zero_pad(2)}{date.day.zero_pad(2)}" }
