// Makes the identifiers by which subscribers' calendars know events, and refuses two lines whose
// events would share one.
import sha256
import time { Date }
import uuid { Uuid }
import ./event { Event }
import ./mistakes { Mistakes }
import ./parish { Label, Observance, Parish, Service }
import ./placements { Placements }
import ./schedule { Occurrence, Schedule, Span, whole_years }

pub fn of_observance(parish: Parish, observance: Label, due: Occurrence) -> Uuid {
  identify(parish.id, observance.id, "", due)
}

// `observance` is the one that the service is indented under, if there is one.
pub fn of_service(parish: Parish, service: Service, observance: Label?, due: Occurrence) -> Uuid {
  identify(parish.id, observance?.id else "", service.label.id, due)
}

// Subscribers' calendars hold these, so any change to the recipe gives them duplicates. Something
// that happens once a year is known by its year, so that its date can be corrected too. No id holds
// a line break, so the parts can't run together.
pub fn identify(parish_id: Str, observance_id: Str, service_id: Str, due: Occurrence) -> Uuid {
  occasion = if due.counted_from is some(year) { "{year}" } else { "{due.date}" }
  uuid.of_version(8, sha256.sha256("{parish_id}\n{observance_id}\n{service_id}\n{occasion}"))
}

// A line gives this identifier to its event on this date.
data Use { id: Uuid, label: read Label, date: Date }

fn use_by(event: Event) -> Use { Use { id: event.id, label: event.label, date: event.date } }

// Compares the year's events with each other, and with what other years' calendars could hold. Two
// lines of one name are refused and not numbered, since a number would change with their order.
pub fn check(parish: Parish, placements: Placements, events: [Event]) {
  claim if succeeds { have_distinct_ids(events) }

  var firsts = Map<Uuid, Size>(), found = Mistakes(), asked = Set<Int>()
  for at, event in events {
    invariant every earlier in events[..at] { firsts.has(earlier.id) }
    invariant if found.lines.is_empty() { asked.is_empty() and have_distinct_ids(events[..at]) }

    if firsts.get(event.id) is some(first) {
      ask_for_id(edit found, edit asked, use_by(events[first]), use_by(event))
    } else {
      firsts[event.id] = at
    }
  }

  // If the line is the same, so is the event, which a clash has carried into this year.
  for other in uses_elsewhere(parish, placements) {
    event = events[firsts.get(other.id) else continue]
    if event.label.line != other.label.line {
      ask_for_id(edit found, edit asked, use_by(event), other)
    }
  }

  found.fail_if_any()
}

// The later of the two lines is the one to mend, and `asked` has those that have been told so. The
// message names that line's event, unless both events are in one year, when it names the second.
fn ask_for_id(edit found: Mistakes, edit asked: Set<Int>, first: Use, second: Use) {
  (earlier, later) = if first.label.line < second.label.line {
    (first, second)
  } else {
    (second, first)
  }

  if asked.has(later.label.line) { return }
  asked.add(later.label.line)
  named = if first.date.year == second.date.year { second } else { later }
  found.add(
    later.label.line,
    "a calendar couldn't tell \"{named.label.name}\" on {named.date} from the one on line {earlier.label.line}, so give this line an id of its own, as in | id second",
  )
}

// Includes every use that another year's calendar could make of an identifier of this year's. Those
// years aren't all settled, so a line counts when it's due in one, whatever it would lose to.
fn uses_elsewhere(parish: Parish, placements: Placements) -> List<Use> {
  year = placements.year
  var line_counts = Map<Text, Int>(), uses = List<Use>()
  for it in parish.observances { line_counts.increment(it.label.id) }
  for it in parish.services { line_counts.increment(it.service.label.id) }

  for observance in parish.observances {
    if line_counts.get(observance.label.id) == 1 { continue }
    for due in due_elsewhere(observance.schedule, year) {
      uses.append(observance_uses(parish, observance, due, due.date))
    }
  }

  for it in placements.all {
    if year.has(it.due.date) and it.kept_on is some(date) and not year.has(date) {
      uses.append(observance_uses(parish, it.observance, it.due, date))
    }
  }

  // A service on an `every` line is known by its day, and never leaves that day's year.
  for it in parish.services {
    if line_counts.get(it.service.label.id) == 1 or it.schedule.days is not :yearly(_) { continue }
    for due in due_elsewhere(it.schedule, year) {
      id = of_service(parish, it.service, none, due)
      uses.push(Use { id, label: it.service.label, date: due.date })
    }
  }

  uses
}

fn observance_uses(
  parish: Parish,
  observance: Observance,
  due: Occurrence,
  date: Date,
) -> List<Use> {
  from observance

  var uses = List<Use>()
  for service in observance.services {
    id = of_service(parish, service, observance.label, due)
    uses.push(Use { id, label: service.label, date })
  }

  if observance.is_listed {
    uses.push(Use {
      id: of_observance(parish, observance.label, due),
      label: observance.label,
      date,
    })
  }

  uses
}

// A year's events were due in it or in the year before. An `on` line is due from one year before
// the year that it's known by to two years after, so two of them can be three years further apart.
fn due_elsewhere(schedule: Schedule, year: Span) -> List<Occurrence> {
  reach = if schedule.days is :yearly(_) { 3 } else { 0 }
  years = whole_years(year.first.year - 1 - reach, year.last.year + reach)
  schedule.occurrences(years).filter(due => not year.has(due.date))
}

// A service keeps its identifier when its times, place, note or line change. The day that it's
// transferred to doesn't go into one at all.
pub proof fn corrections_keep_the_id(
  parish: Parish,
  typed: Service,
  corrected: Service,
  observance: Label?,
  due: Occurrence,
) {
  require corrected.label.id == typed.label.id
  claim of_service(parish, typed, observance, due) == of_service(parish, corrected, observance, due)
}

// Besides the ids, an identifier depends only on the year of an `on` line, or the day of an
// `every`.
pub proof fn a_corrected_date_keeps_the_id(
  parish_id: Str,
  observance_id: Str,
  service_id: Str,
  typed: Occurrence,
  corrected: Occurrence,
) {
  require typed.counted_from is not none, corrected.counted_from == typed.counted_from
  claim identify(parish_id, observance_id, service_id, typed)
    == identify(parish_id, observance_id, service_id, corrected)
}

pub spec fn have_distinct_ids(events: [Event]) -> Bool {
  every j in 0..events.size {
    every i in 0..j { events[i].id != events[j].id }
  }
}
