// Lists what happens in a year, once its observances have their days.
import sha256
import time { Date }
import unicode
import uuid { Uuid }
import ./dates
import ./event { Event }
import ./observances { Placement, Placements }
import ./parish { Label, Parish, ScheduledService, Service }
import ./parish_file { LineMistake, Mistakes }
import ./schedule { Occurrence, Schedule, Span, whole_years }

// A service that gave way to the services of the observance that has its day.
pub data Replaced { date: Date, service: Service, rank: Size }

// Both lists are in order of date. A day's observance comes first, and then its services by time.
pub data Agenda { events: List<Event>, replaced: List<Replaced> }

pub fn draw_up(parish: Parish, placements: Placements) -> Agenda {
  claim if succeeds { have_distinct_ids(result.events) }

  // An observance that's kept in the year is there, on the day that it got, with its own services.
  claim if succeeds {
    every placement in placements.all {
      if is_kept_in_year(placements, placement) { are_shown(result.events, parish, placement) }
    }
  }

  // Any other service is held on every day that it's due, or else recorded as replaced.
  claim if succeeds {
    every scheduled in parish.services {
      every due in scheduled.schedule.occurrences(placements.year) {
        is_held_or_replaced(result.events, result.replaced, parish, placements, scheduled, due)
      }
    }
  }

  // There are no other events.
  claim if succeeds {
    every event in result.events {
      is_of_an_observance(event, parish, placements) or is_scheduled(event, parish, placements)
    }
  }

  claim if succeeds { are_in_order_of_date(result.events) }

  var events = List<Event>(), replaced = List<Replaced>()
  for placement in placements.all {
    invariant every event in events { is_of_an_observance(event, parish, placements) }

    if placement.kept_on is some(date) and placements.year.has(date) {
      events.append(observance_events(parish, placement, date))
    }
  }

  for scheduled in parish.services {
    invariant every done in placements.all {
      if is_kept_in_year(placements, done) { are_shown(events, parish, done) }
    }

    (held, not_held) = scheduled_events(parish, placements, scheduled, placements.year)
    events.append(held)
    replaced.append(not_held)
  }

  events.sort_by(event => event.order())
  replaced.sort_by(it => (it.date, it.service.times.start))
  check_ids(events, events_elsewhere(parish, placements))
  Agenda { events, replaced }
}

// The events of one day, which may be in the year before.
pub fn day_events(parish: Parish, placements: Placements, date: Date) -> List<Event> {
  var events = List<Event>()
  if placements.holder(date) is some(holder) { events = observance_events(parish, holder, date) }
  for scheduled in parish.services {
    (held, _) = scheduled_events(parish, placements, scheduled, Span { first: date, last: date })
    events.append(held)
  }

  events
}

fn scheduled_events(
  parish: Parish,
  placements: Placements,
  scheduled: ScheduledService,
  days: Span,
) -> (List<Event>, List<Replaced>) {
  claim every due in scheduled.schedule.occurrences(days) {
    is_held_or_replaced(result.0, result.1, parish, placements, scheduled, due)
  }

  claim every event in result.0 { is_held(event, parish, placements, scheduled, days) }

  var events = List<Event>(), replaced = List<Replaced>()
  occurrences = scheduled.schedule.occurrences(days)
  for at, due in occurrences {
    invariant every done in occurrences[..at] {
      is_held_or_replaced(events, replaced, parish, placements, scheduled, done)
    }

    if scheduled.rank is some(rank)
        and placements.holder(due.date) is some(holder)
        and gives_way(rank, holder.observance) {
      replaced.push(Replaced { date: due.date, service: scheduled.service, rank })
    } else {
      events.push(service_event(parish, scheduled.service, none, due, due.date))
    }
  }

  (events, replaced)
}

// An observance with no services of its own replaces none, or a feast on a Sunday would leave the
// church shut.
fn gives_way(service_rank: Size, observance: parish.Observance) -> Bool {
  observance.rank < service_rank and not observance.services.is_empty()
}

fn observance_events(parish: Parish, placement: Placement, date: Date) -> List<Event> {
  proved require placement.kept_on == date
  claim are_shown(result, parish, placement)
  claim every event in result { belongs_to(event, parish, placement) }

  observance = placement.observance
  var events = observance.services.map(service => {
    service_event(parish, service, observance.label, placement.due, date)
  })

  if observance.is_listed {
    id = identify(parish.id, observance.label.id, "", placement.due)
    transferred_from = unless_same(placement.due.date, date)
    events.push(Event { id, label: observance.label, date, transferred_from })
  }

  events
}

fn service_event(
  parish: Parish,
  service: Service,
  observance: Label?,
  due: Occurrence,
  date: Date,
) -> Event {
  Event {
    id: identify(parish.id, observance?.id else "", service.label.id, due),
    label: service.label,
    date,
    times: service.times,
    place: service.place else parish.place,
    part_of: observance?.name,
    transferred_from: unless_same(due.date, date),
  }
}

fn unless_same(due: Date, kept_on: Date) -> Date? {
  if due == kept_on { none } else { due }
}

// Subscribers' calendars hold these, so any change to the recipe gives them duplicates. Something
// that happens once a year is known by its year, so that its date can be corrected too. No id holds
// a line break, so the parts can't run together.
fn identify(parish_id: Str, observance_id: Str, service_id: Str, due: Occurrence) -> Uuid {
  occasion = if due.counted_from is some(year) { "{year}" } else { "{due.date}" }
  uuid.of_version(8, sha256.sha256("{parish_id}\n{observance_id}\n{service_id}\n{occasion}"))
}

// A service keeps its identifier when its times, place, note or line change, or it's transferred.
pub proof fn corrections_keep_the_id(
  parish: Parish,
  typed: Service,
  corrected: Service,
  observance: Label?,
  due: Occurrence,
  first_date: Date,
  second_date: Date,
) {
  require corrected.label.id == typed.label.id
  claim service_event(parish, typed, observance, due, first_date).id
    == service_event(parish, corrected, observance, due, second_date).id
}

// Besides the ids, an identifier depends only on the year of an `on` line, or the day of an
// `every`.
pub proof fn a_corrected_date_keeps_the_id(
  parish_id: Str,
  observance_id: Str,
  service_id: Str,
  typed: Occurrence,
  corrected: Occurrence,
) {
  require typed.counted_from is not none, corrected.counted_from == typed.counted_from
  claim identify(parish_id, observance_id, service_id, typed)
    == identify(parish_id, observance_id, service_id, corrected)
}

// Nothing is listed as transferred to a day on which a line of equal or higher rank is due, unless
// a `transfer` line takes that one away.
pub proof fn transfers_displace_no_equal(parish: Parish, year: dates.Year) {
  claim if observances.place(parish, year) returns placements {
    if draw_up(parish, placements) returns agenda {
      every event in agenda.events {
        if event.transferred_from is not none {
          any moved in parish.observances {
            (event.label == moved.label or moved.services.any(it => event.label == it.label))
              and every other in parish.observances {
                every due in other.schedule.occurrences(placements.period) {
                  if due.date == event.date {
                    other.rank > moved.rank or is_asked_away(parish, other, due.date)
                  }
                }
              }
          }
        }
      }
    }
  }
}

// Includes every event that another year's calendar could hold with an identifier of this year's.
// Those years aren't all settled, so a line counts when it's due in one, whatever it would lose to.
fn events_elsewhere(parish: Parish, placements: Placements) -> List<Event> {
  year = placements.year
  var line_counts = Map<Text, Int>(), events = List<Event>()
  for it in parish.observances { line_counts.increment(it.label.id) }
  for it in parish.services { line_counts.increment(it.service.label.id) }

  for observance in parish.observances {
    if line_counts.get(observance.label.id) == 1 { continue }
    for due in due_elsewhere(observance.schedule, year) {
      placement = Placement { observance, due, kept_on: due.date }
      events.append(observance_events(parish, placement, due.date))
    }
  }

  for placement in placements.all {
    if year.has(placement.due.date) and placement.kept_on is some(date) and not year.has(date) {
      events.append(observance_events(parish, placement, date))
    }
  }

  // A service on an `every` line is known by its day, and never leaves that day's year.
  for it in parish.services {
    if line_counts.get(it.service.label.id) == 1 or it.schedule.days is not :yearly(_) { continue }
    for due in due_elsewhere(it.schedule, year) {
      events.push(service_event(parish, it.service, none, due, due.date))
    }
  }

  events
}

// A year's events were due in it or in the year before. An `on` line is due from one year before
// the year that it's known by to two years after, so two of them can be three years further apart.
fn due_elsewhere(schedule: Schedule, year: Span) -> List<Occurrence> {
  reach = if schedule.days is :yearly(_) { 3 } else { 0 }
  years = whole_years(year.first.year - 1 - reach, year.last.year + reach)
  schedule.occurrences(years).filter(due => not year.has(due.date))
}

// Two lines of one name are refused and not numbered, since a number would change with their order.
fn check_ids(events: [Event], elsewhere: [Event]) {
  claim if succeeds { have_distinct_ids(events) }

  var firsts = Map<Uuid, Size>(), mistakes = Map<Int, Text>()
  for at, event in events {
    invariant every earlier in events[..at] { firsts.has(earlier.id) }
    invariant if mistakes.is_empty() { have_distinct_ids(events[..at]) }

    if firsts.get(event.id) is some(first) {
      ask_for_id(edit mistakes, event, events[first].label.line)
    } else {
      firsts[event.id] = at
    }
  }

  // If the line is the same, so is the event, which a clash has carried into this year.
  for other in elsewhere {
    event = events[firsts.get(other.id) else continue]
    if event.label.line > other.label.line { ask_for_id(edit mistakes, event, other.label.line) }
    if other.label.line > event.label.line { ask_for_id(edit mistakes, other, event.label.line) }
  }

  if not mistakes.is_empty() {
    lines = mistakes.map((line, message) => LineMistake { line, message })
    fail Mistakes { lines: lines.sorted_by(mistake => mistake.line) }
  }
}

// The later of the two lines is the one to mend.
fn ask_for_id(edit mistakes: Map<Int, Text>, event: Event, other_line: Int) {
  line = max(other_line, event.label.line)
  if not mistakes.has(line) {
    mistakes[line] = "a calendar couldn't tell \"{event.label.name}\" on {event.date} from the one on line {min(other_line, event.label.line)}, so give this line an id of its own, as in | id second"
  }
}

spec fn is_asked_away(parish: Parish, observance: parish.Observance, date: Date) -> Bool {
  any line in parish.transfers {
    line.due == date and unicode.name_key(line.name) == unicode.name_key(observance.label.name)
  }
}

pub spec fn are_in_order_of_date(events: [Event]) -> Bool {
  every j in 0..events.size {
    every i in 0..j { events[i].date <= events[j].date }
  }
}

spec fn have_distinct_ids(events: [Event]) -> Bool {
  every j in 0..events.size {
    every i in 0..j { events[i].id != events[j].id }
  }
}

spec fn is_kept_in_year(placements: Placements, placement: Placement) -> Bool {
  placement.kept_on is some(date) and placements.year.first <= date <= placements.year.last
}

spec fn is_held_or_replaced(
  events: [Event],
  replaced: [Replaced],
  parish: Parish,
  placements: Placements,
  scheduled: ScheduledService,
  due: Occurrence,
) -> Bool {
  if is_outranked(placements, scheduled, due.date) {
    any it in replaced { it.date == due.date and it.service == scheduled.service }
  } else {
    any event in events { shows_scheduled(event, parish, scheduled, due) }
  }
}

spec fn is_of_an_observance(event: Event, parish: Parish, placements: Placements) -> Bool {
  any placement in placements.all {
    is_kept_in_year(placements, placement) and belongs_to(event, parish, placement)
  }
}

spec fn is_scheduled(event: Event, parish: Parish, placements: Placements) -> Bool {
  any scheduled in parish.services {
    is_held(event, parish, placements, scheduled, placements.year)
  }
}

spec fn is_held(
  event: Event,
  parish: Parish,
  placements: Placements,
  scheduled: ScheduledService,
  days: Span,
) -> Bool {
  any due in scheduled.schedule.occurrences(days) {
    shows_scheduled(event, parish, scheduled, due)
      and not is_outranked(placements, scheduled, due.date)
  }
}

// The day's observance ranks higher than the service, and has services of its own.
spec fn is_outranked(placements: Placements, scheduled: ScheduledService, date: Date) -> Bool {
  scheduled.rank is some(rank) and any holder in placements.all {
    holder.kept_on == date and holder.observance.rank < rank and holder.observance.services.size > 0
  }
}

spec fn are_shown(events: [Event], parish: Parish, placement: Placement) -> Bool {
  (not placement.observance.is_listed
      or any event in events { shows_observance(event, parish, placement) })
    and every service in placement.observance.services {
      any event in events { shows_own_service(event, parish, placement, service) }
    }
}

spec fn belongs_to(event: Event, parish: Parish, placement: Placement) -> Bool {
  (placement.observance.is_listed and shows_observance(event, parish, placement))
    or any service in placement.observance.services {
      shows_own_service(event, parish, placement, service)
    }
}

// In these three, the identifier comes from ids and from when the line is due. No time, place,
// note, rank, line number or transfer goes into it.
spec fn shows_observance(event: Event, parish: Parish, placement: Placement) -> Bool {
  opaque

  claim if result { event.label == placement.observance.label }

  event.id == identify(parish.id, placement.observance.label.id, "", placement.due)
    and event.label == placement.observance.label
    and event.times is none
    and event.place is none
    and event.amended is none
    and event.part_of is none
    and is_on_its_day(event, placement)
}

spec fn shows_own_service(
  event: Event,
  parish: Parish,
  placement: Placement,
  service: Service,
) -> Bool {
  opaque
  event.id == identify(parish.id, placement.observance.label.id, service.label.id, placement.due)
    and is_as_typed(event, parish, service)
    and event.part_of == placement.observance.label.name
    and is_on_its_day(event, placement)
}

spec fn shows_scheduled(
  event: Event,
  parish: Parish,
  scheduled: ScheduledService,
  due: Occurrence,
) -> Bool {
  opaque

  claim if result { event.label == scheduled.service.label }

  event.id == identify(parish.id, "", scheduled.service.label.id, due)
    and is_as_typed(event, parish, scheduled.service)
    and event.part_of is none
    and event.date == due.date
    and event.transferred_from is none
}

spec fn is_as_typed(event: Event, parish: Parish, service: Service) -> Bool {
  event.label == service.label
    and event.amended is none
    and event.times == service.times
    and event.place == if service.place is none { parish.place } else { service.place }
}

spec fn is_on_its_day(event: Event, placement: Placement) -> Bool {
  placement.kept_on == event.date
    and if event.date == placement.due.date {
      event.transferred_from is none
    } else {
      event.transferred_from == placement.due.date
    }
}
