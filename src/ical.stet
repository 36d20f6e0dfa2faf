// Writes events as an iCalendar file (RFC 5545).
import time { Date }
import zone
import ./clock
import ./content_line { Name, Property }
import ./dates
import ./event { Event }
import ./parish { Parish }

// `now` stamps every event, which is how a calendar knows that it has a newer version of one.
pub fn render(parish: Parish, year: dates.Year, events: [Event], now: Moment) -> Text {
  claim lists(result.bytes, parish, year, events)

  var sections: List<List<Property>> = [heading(parish, year)]
  for at, event in events {
    invariant sections.size == at + 1 and is_heading(sections[0], parish, year)
    invariant every i in 0..at { describes(sections[i + 1], events[i]) }

    sections.push(event_section(parish, event, now))
  }

  sections.push([property(:end, "VCALENDAR")])
  content_line.write(sections.flat_map(section => section))
}

fn property(name: Name, take value: Text) -> Property { Property { name, value } }

fn heading(parish: Parish, year: dates.Year) -> List<Property> {
  [
    property(:begin, "VCALENDAR"),
    property(:version, "2.0"),
    property(:product, "-//Parish Year Calendar Writer//EN"),
    property(:scale, "GREGORIAN"),
    property(:title, "{parish.name} {year}"),
  ]
}

fn event_section(parish: Parish, event: Event, now: Moment) -> List<Property> {
  claim describes(result, event)

  var lines: List<Property> = [
    property(:begin, "VEVENT"),
    property(:uid, "{event.id}"),
    property(:stamp, utc_value(now)),
  ]
  if event.times is some(times) {
    (start, end) = clock.start_and_end(parish.zone, event.date, times)
    lines.push(property(:start_time, utc_value(start)))
    lines.push(property(:end_time, utc_value(end)))
  } else {
    lines.push(property(:start_date, date_value(event.date)))
    lines.push(property(:end_date, date_value(dates.plus_days(event.date, 1))))

    // Subscribers aren't marked as busy all day.
    lines.push(property(:transparency, "TRANSPARENT"))
  }

  if event.is_cancelled() { lines.push(property(:status, "CANCELLED")) }
  lines.push(property(:summary, event.title()))
  if event.place is some(place) { lines.push(property(:location, place)) }
  details = description(event)
  if not details.is_empty() { lines.push(property(:description, details)) }
  lines.push(property(:end, "VEVENT"))
  lines
}

fn description(event: Event) -> Text {
  claim result.bytes.ends_with(notes_of(event))

  var lines = List<Text>()
  if event.part_of is some(observance) { lines.push(observance) }
  if event.transferred_from is some(due) { lines.push("Transferred from {dates.in_words(due)}") }
  if event.changed_from() is some(words) { lines.push(words) }
  if event.label.note is some(note) { lines.push(note) }
  if event.amended?.by.note is some(note) { lines.push(note) }
  lines.join("\n")
}

fn utc_value(moment: Moment) -> Text { zone.format("%Y%m%dT%H%M%SZ", moment) }

fn date_value(date: Date) -> Text { "{date.year}{date.month.zero_pad(2)}{date.day.zero_pad(2)}" }

// A calendar program finds a heading, these events and no others, and the calendar's end.
pub spec fn lists(file: [u8], parish: Parish, year: dates.Year, events: [Event]) -> Bool {
  any sections: List<List<Property>> {
    content_line.reads_as(file, sections.flat_map(section => section))
      and sections.size == events.size + 2
      and is_heading(sections[0], parish, year)
      and (every i, event in events { describes(sections[i + 1], event) })
      and sections[events.size + 1] is [last]
      and last.name is :end
      and last.value == "VCALENDAR"
  }
}

spec fn is_heading(section: [Property], parish: Parish, year: dates.Year) -> Bool {
  opaque
  says(section, :begin, "VCALENDAR")
    and lacks(section, :end)
    and says(section, :title, "{parish.name} {year}")
}

// It leaves out a service's times, which depend on the time zone.
spec fn describes(section: [Property], event: Event) -> Bool {
  opaque
  section.first()?.name == Name.begin
    and section.last()?.name == Name.end
    and says(section, :begin, "VEVENT")
    and says(section, :end, "VEVENT")
    and says(section, :uid, "{event.id}")
    and (if event.amended is some(it) and it.by.change is none {
      says(section, :status, "CANCELLED")
        and says(section, :summary, "Cancelled: {event.label.name}")
    } else {
      lacks(section, :status) and says(section, :summary, event.label.name)
    })
    and (if event.place is some(place) {
      says(section, :location, place)
    } else {
      lacks(section, :location)
    })
    and (if event.times is none {
      says(section, :start_date, date_value(event.date))
    } else {
      lacks(section, :start_date)
    })
    and (notes_of(event).size == 0 or any it in section {
      it.name is :description and it.value.bytes.ends_with(notes_of(event))
    })
}

// The event's own note, and then that of the line that touched it.
spec fn notes_of(event: Event) -> [u8] {
  match (event.label.note, event.amended?.by.note) {
    (some(own), some(added)) => own.bytes + ['\n'] + added.bytes
    (some(only), none) | (none, some(only)) => only.bytes
    (none, none) => []
  }
}

// The section has this property, and no other value for it.
spec fn says(section: [Property], name: Name, value: [u8]) -> Bool {
  not lacks(section, name) and every it in section { it.name != name or it.value.bytes == value }
}

spec fn lacks(section: [Property], name: Name) -> Bool {
  every it in section { it.name != name }
}
