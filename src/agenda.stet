// Lists what happens in a year, once its observances have their days.
import sha256
import time { Date }
import uuid { Uuid }
import ./observances { Placement, Placements }
import ./parish { Label, Parish, ScheduledService, Service, Times }
import ./parish_file { LineMistake, Mistakes }
import ./schedule { Occurrence }

pub data Event {
  id: Uuid,
  label: Label,
  date: Date,
  times: Times? = none,  // An observance has none, since it lasts all day.
  place: Text? = none,
  part_of: Text? = none,  // The name of the observance, for one of its own services.
  transferred_from: Date? = none,
}

// A service that gave way to the services of the observance that has its day.
pub data Replaced { date: Date, service: Service, rank: Size }

// Both lists are in order of date. A day's observance comes first, and then its services by time.
pub data Agenda { events: List<Event>, replaced: List<Replaced> }

pub fn draw_up(parish: Parish, placements: Placements) -> Agenda {
  claim if succeeds { have_distinct_ids(result.events) }

  var events = List<Event>(), replaced = List<Replaced>()
  for placement in placements.all {
    if placement.kept_on is some(date) and placements.year.has(date) {
      events.append(observance_events(parish, placement, date))
    }
  }

  for scheduled in parish.services {
    for due in scheduled.schedule.occurrences(placements.year) {
      if scheduled.rank is some(rank)
          and placements.holder(due.date) is some(holder)
          and gives_way(rank, holder.observance) {
        replaced.push(Replaced { date: due.date, service: scheduled.service, rank })
      } else {
        events.push(service_event(parish, scheduled.service, none, due, due.date))
      }
    }
  }

  events.sort_by(event => (event.date, event.times?.start else -1, event.label.line))
  replaced.sort_by(it => (it.date, it.service.times.start))
  check_ids(events)
  Agenda { events, replaced }
}

// An observance with no services of its own replaces none, or a feast on a Sunday would leave the
// church shut.
fn gives_way(service_rank: Size, observance: parish.Observance) -> Bool {
  observance.rank < service_rank and not observance.services.is_empty()
}

fn observance_events(parish: Parish, placement: Placement, date: Date) -> List<Event> {
  observance = placement.observance
  var events = observance.services.map(service => {
    service_event(parish, service, observance.label, placement.due, date)
  })

  if observance.is_listed {
    id = identify(parish.id, observance.label.id, "", placement.due)
    transferred_from = unless_same(placement.due.date, date)
    events.push(Event { id, label: observance.label, date, transferred_from })
  }

  events
}

fn service_event(
  parish: Parish,
  service: Service,
  observance: Label?,
  due: Occurrence,
  date: Date,
) -> Event {
  Event {
    id: identify(parish.id, observance?.id else "", service.label.id, due),
    label: service.label,
    date,
    times: service.times,
    place: service.place else parish.place,
    part_of: observance?.name,
    transferred_from: unless_same(due.date, date),
  }
}

fn unless_same(due: Date, kept_on: Date) -> Date? {
  if due == kept_on { none } else { due }
}

// Subscribers' calendars hold these, so any change to the recipe gives them duplicates. Something
// that happens once a year is known by its year, so that its date can be corrected too. No id holds
// a line break, so the parts can't run together.
fn identify(parish_id: Str, observance_id: Str, service_id: Str, due: Occurrence) -> Uuid {
  occasion = if due.counted_from is some(year) { "{year}" } else { "{due.date}" }
  uuid.of_version(8, sha256.sha256("{parish_id}\n{observance_id}\n{service_id}\n{occasion}"))
}

// A service keeps its identifier when its times, place, note or line change, or it's transferred.
pub proof fn corrections_keep_the_id(
  parish: Parish,
  typed: Service,
  corrected: Service,
  observance: Label?,
  due: Occurrence,
  first_date: Date,
  second_date: Date,
) {
  require corrected.label.id == typed.label.id
  claim service_event(parish, typed, observance, due, first_date).id
    == service_event(parish, corrected, observance, due, second_date).id
}

// Two lines of one name are refused and not numbered, since a number would change with their order.
fn check_ids(events: [Event]) {
  claim if succeeds { have_distinct_ids(events) }

  var first_lines = Map<Uuid, Int>(), mistakes = Map<Int, Text>()
  for at, event in events {
    invariant every earlier in events[..at] { first_lines.has(earlier.id) }
    invariant if mistakes.is_empty() { have_distinct_ids(events[..at]) }

    if first_lines.get(event.id) is some(other) {
      line = max(other, event.label.line)
      if not mistakes.has(line) {
        mistakes[line] = "a calendar couldn't tell \"{event.label.name}\" on {event.date} from the one on line {min(other, event.label.line)}, so give this line an id of its own, as in | id second"
      }
    } else {
      first_lines[event.id] = event.label.line
    }
  }

  if not mistakes.is_empty() {
    lines = mistakes.map((line, message) => LineMistake { line, message })
    fail Mistakes { lines: lines.sorted_by(mistake => mistake.line) }
  }
}

spec fn have_distinct_ids(events: [Event]) -> Bool {
  every j in 0..events.size {
    every i in 0..j { events[i].id != events[j].id }
  }
}
