// Writes events as an iCalendar file (RFC 5545).
import time { Date }
import zone
import ./agenda { Event }
import ./clock
import ./content_line { escape, fold }
import ./dates
import ./parish { Parish }

// `now` stamps every event, which is how a calendar knows that it has a newer version of one.
pub fn render(parish: Parish, year: dates.Year, events: [Event], now: Moment) -> Text {
  var lines: List<Text> = [
    "BEGIN:VCALENDAR",
    "VERSION:2.0",
    "PRODID:-//Parish Year Calendar Writer//EN",
    "CALSCALE:GREGORIAN",
    "X-WR-CALNAME:{escape(parish.name)} {year}",
  ]

  for event in events { lines.append(event_lines(parish, event, now)) }
  lines.push("END:VCALENDAR")
  lines.map(line => fold(line)).join("")
}

fn event_lines(parish: Parish, event: Event, now: Moment) -> List<Text> {
  var lines: List<Text> = ["BEGIN:VEVENT", "UID:{event.id}", "DTSTAMP:{utc_value(now)}"]
  if event.times is some(times) {
    (start, end) = clock.start_and_end(parish.zone, event.date, times)
    lines.push("DTSTART:{utc_value(start)}")
    lines.push("DTEND:{utc_value(end)}")
  } else {
    lines.push("DTSTART;VALUE=DATE:{date_value(event.date)}")
    lines.push("DTEND;VALUE=DATE:{date_value(dates.plus_days(event.date, 1))}")
    lines.push("TRANSP:TRANSPARENT")  // A feast doesn't mark its subscribers as busy all day.
  }

  lines.push("SUMMARY:{escape(event.label.name)}")
  if event.place is some(place) { lines.push("LOCATION:{escape(place)}") }
  details = description(event)
  if not details.is_empty() { lines.push("DESCRIPTION:{escape(details)}") }
  lines.push("END:VEVENT")
  lines
}

fn description(event: Event) -> Text {
  var lines = List<Text>()
  if event.part_of is some(observance) { lines.push(observance) }
  if event.transferred_from is some(due) { lines.push("Transferred from {dates.in_words(due)}") }
  if event.label.note is some(note) { lines.push(note) }
  lines.join("\n")
}

fn utc_value(moment: Moment) -> Text { zone.format("%Y%m%dT%H%M%SZ", moment) }

fn date_value(date: Date) -> Text { "{date.year}{date.month.zero_pad(2)}{date.day.zero_pad(2)}" }
