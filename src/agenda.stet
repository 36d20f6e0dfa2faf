// Lists what happens in a year, once its observances have their days.
import time { Date }
import unicode
import ./dates
import ./event { Event }
import ./identifiers { have_distinct_ids, identify }
import ./observances
import ./parish { Label, Parish, ScheduledService, Service }
import ./placements { Placement, Placements }
import ./schedule { Occurrence, Span }

// A service that gave way to the services of the observance that has its day.
pub data Replaced { date: Date, service: Service, rank: Size }

// Both lists are in order of date. A day's observance comes first, and then its services by time.
pub data Agenda { events: List<Event>, replaced: List<Replaced> }

pub fn draw_up(parish: Parish, placements: Placements) -> Agenda {
  claim if succeeds { have_distinct_ids(result.events) }

  // An observance that's kept in the year is there, on the day that it got, with its own services.
  claim if succeeds {
    every placement in placements.all {
      if is_kept_in_year(placements, placement) { are_shown(result.events, parish, placement) }
    }
  }

  // Any other service is held on every day that it's due, or else recorded as replaced.
  claim if succeeds {
    every scheduled in parish.services {
      every due in scheduled.schedule.occurrences(placements.year) {
        is_held_or_replaced(result.events, result.replaced, parish, placements, scheduled, due)
      }
    }
  }

  // There are no other events.
  claim if succeeds {
    every event in result.events {
      is_of_an_observance(event, parish, placements) or is_scheduled(event, parish, placements)
    }
  }

  claim if succeeds { are_in_order_of_date(result.events) }

  var events = List<Event>(), replaced = List<Replaced>()
  for placement in placements.all {
    invariant every event in events { is_of_an_observance(event, parish, placements) }

    if placement.kept_on is some(date) and placements.year.has(date) {
      events.append(observance_events(parish, placement, date))
    }
  }

  for scheduled in parish.services {
    invariant every done in placements.all {
      if is_kept_in_year(placements, done) { are_shown(events, parish, done) }
    }

    (held, not_held) = scheduled_events(parish, placements, scheduled, placements.year)
    events.append(held)
    replaced.append(not_held)
  }

  events.sort_by(event => event.order())
  replaced.sort_by(it => (it.date, it.service.times.start))
  identifiers.check(parish, placements, events)
  Agenda { events, replaced }
}

// The events of one day, which may be in the year before.
pub fn day_events(parish: Parish, placements: Placements, date: Date) -> List<Event> {
  var events = List<Event>()
  if placements.holder(date) is some(holder) { events = observance_events(parish, holder, date) }
  for scheduled in parish.services {
    (held, _) = scheduled_events(parish, placements, scheduled, Span { first: date, last: date })
    events.append(held)
  }

  events
}

fn scheduled_events(
  parish: Parish,
  placements: Placements,
  scheduled: ScheduledService,
  days: Span,
) -> (List<Event>, List<Replaced>) {
  claim every due in scheduled.schedule.occurrences(days) {
    is_held_or_replaced(result.0, result.1, parish, placements, scheduled, due)
  }

  claim every event in result.0 { is_held(event, parish, placements, scheduled, days) }

  var events = List<Event>(), replaced = List<Replaced>()
  occurrences = scheduled.schedule.occurrences(days)
  for at, due in occurrences {
    invariant every done in occurrences[..at] {
      is_held_or_replaced(events, replaced, parish, placements, scheduled, done)
    }

    if scheduled.rank is some(rank)
        and placements.holder(due.date) is some(holder)
        and gives_way(rank, holder.observance) {
      replaced.push(Replaced { date: due.date, service: scheduled.service, rank })
    } else {
      events.push(service_event(parish, scheduled.service, none, due, due.date))
    }
  }

  (events, replaced)
}

// An observance with no services of its own replaces none, or a feast on a Sunday would leave the
// church shut.
fn gives_way(service_rank: Size, observance: parish.Observance) -> Bool {
  observance.rank < service_rank and not observance.services.is_empty()
}

fn observance_events(parish: Parish, placement: Placement, date: Date) -> List<Event> {
  proved require placement.kept_on == date
  claim are_shown(result, parish, placement)
  claim every event in result { belongs_to(event, parish, placement) }

  observance = placement.observance
  var events = observance.services.map(service => {
    service_event(parish, service, observance.label, placement.due, date)
  })

  if observance.is_listed {
    id = identifiers.of_observance(parish, observance.label, placement.due)
    transferred_from = unless_same(placement.due.date, date)
    events.push(Event { id, label: observance.label, date, transferred_from })
  }

  events
}

fn service_event(
  parish: Parish,
  service: Service,
  observance: Label?,
  due: Occurrence,
  date: Date,
) -> Event {
  claim result.id == identifiers.of_service(parish, service, observance, due)

  Event {
    id: identifiers.of_service(parish, service, observance, due),
    label: service.label,
    date,
    times: service.times,
    place: service.place else parish.place,
    part_of: observance?.name,
    transferred_from: unless_same(due.date, date),
  }
}

fn unless_same(due: Date, kept_on: Date) -> Date? {
  if due == kept_on { none } else { due }
}

// Nothing is listed as transferred to a day on which a line of equal or higher rank is due, unless
// a `transfer` line takes that one away.
pub proof fn transfers_displace_no_equal(parish: Parish, year: dates.Year) {
  claim if observances.place(parish, year) returns placements {
    if draw_up(parish, placements) returns agenda {
      every event in agenda.events {
        if event.transferred_from is not none {
          any moved in parish.observances {
            (event.label == moved.label or moved.services.any(it => event.label == it.label))
              and every other in parish.observances {
                every due in other.schedule.occurrences(placements.period) {
                  if due.date == event.date {
                    other.rank > moved.rank or is_asked_away(parish, other, due.date)
                  }
                }
              }
          }
        }
      }
    }
  }
}

spec fn is_asked_away(parish: Parish, observance: parish.Observance, date: Date) -> Bool {
  any line in parish.transfers {
    line.due == date and unicode.name_key(line.name) == unicode.name_key(observance.label.name)
  }
}

pub spec fn are_in_order_of_date(events: [Event]) -> Bool {
  every j in 0..events.size {
    every i in 0..j { events[i].date <= events[j].date }
  }
}

spec fn is_kept_in_year(placements: Placements, placement: Placement) -> Bool {
  placement.kept_on is some(date) and placements.year.first <= date <= placements.year.last
}

spec fn is_held_or_replaced(
  events: [Event],
  replaced: [Replaced],
  parish: Parish,
  placements: Placements,
  scheduled: ScheduledService,
  due: Occurrence,
) -> Bool {
  if is_outranked(placements, scheduled, due.date) {
    any it in replaced { it.date == due.date and it.service == scheduled.service }
  } else {
    any event in events { shows_scheduled(event, parish, scheduled, due) }
  }
}

spec fn is_of_an_observance(event: Event, parish: Parish, placements: Placements) -> Bool {
  any placement in placements.all {
    is_kept_in_year(placements, placement) and belongs_to(event, parish, placement)
  }
}

spec fn is_scheduled(event: Event, parish: Parish, placements: Placements) -> Bool {
  any scheduled in parish.services {
    is_held(event, parish, placements, scheduled, placements.year)
  }
}

spec fn is_held(
  event: Event,
  parish: Parish,
  placements: Placements,
  scheduled: ScheduledService,
  days: Span,
) -> Bool {
  any due in scheduled.schedule.occurrences(days) {
    shows_scheduled(event, parish, scheduled, due)
      and not is_outranked(placements, scheduled, due.date)
  }
}

// The day's observance ranks higher than the service, and has services of its own.
spec fn is_outranked(placements: Placements, scheduled: ScheduledService, date: Date) -> Bool {
  scheduled.rank is some(rank) and any holder in placements.all {
    holder.kept_on == date and holder.observance.rank < rank and holder.observance.services.size > 0
  }
}

spec fn are_shown(events: [Event], parish: Parish, placement: Placement) -> Bool {
  (not placement.observance.is_listed
      or any event in events { shows_observance(event, parish, placement) })
    and every service in placement.observance.services {
      any event in events { shows_own_service(event, parish, placement, service) }
    }
}

spec fn belongs_to(event: Event, parish: Parish, placement: Placement) -> Bool {
  (placement.observance.is_listed and shows_observance(event, parish, placement))
    or any service in placement.observance.services {
      shows_own_service(event, parish, placement, service)
    }
}

// In these three, the identifier comes from ids and from when the line is due. No time, place,
// note, rank, line number or transfer goes into it.
spec fn shows_observance(event: Event, parish: Parish, placement: Placement) -> Bool {
  opaque

  claim if result { event.label == placement.observance.label }

  event.id == identify(parish.id, placement.observance.label.id, "", placement.due)
    and event.label == placement.observance.label
    and event.times is none
    and event.place is none
    and event.amended is none
    and event.part_of is none
    and is_on_its_day(event, placement)
}

spec fn shows_own_service(
  event: Event,
  parish: Parish,
  placement: Placement,
  service: Service,
) -> Bool {
  opaque
  event.id == identify(parish.id, placement.observance.label.id, service.label.id, placement.due)
    and is_as_typed(event, parish, service)
    and event.part_of == placement.observance.label.name
    and is_on_its_day(event, placement)
}

spec fn shows_scheduled(
  event: Event,
  parish: Parish,
  scheduled: ScheduledService,
  due: Occurrence,
) -> Bool {
  opaque

  claim if result { event.label == scheduled.service.label }

  event.id == identify(parish.id, "", scheduled.service.label.id, due)
    and is_as_typed(event, parish, scheduled.service)
    and event.part_of is none
    and event.date == due.date
    and event.transferred_from is none
}

spec fn is_as_typed(event: Event, parish: Parish, service: Service) -> Bool {
  event.label == service.label
    and event.amended is none
    and event.times == service.times
    and event.place == if service.place is none { parish.place } else { service.place }
}

spec fn is_on_its_day(event: Event, placement: Placement) -> Bool {
  placement.kept_on == event.date
    and if event.date == placement.due.date {
      event.transferred_from is none
    } else {
      event.transferred_from == placement.due.date
    }
}
