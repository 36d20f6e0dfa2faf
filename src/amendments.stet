// Applies the `cancel` and `change` lines to a year whose clashes are settled.
import time { Date }
import unicode
import ./agenda { Agenda, are_in_order_of_date }
import ./dates { in_words }
import ./event { Amended, Event }
import ./mistakes { Mistakes }
import ./parish { Amendment, Parish }
import ./placements { Placements }
import ./schedule { Span }

pub fn apply(parish: Parish, year: Span, take planned: Agenda) -> Agenda {
  proved require are_in_order_of_date(planned.events)

  // The three mistakes are refused, and nothing else is.
  claim succeeds == every i in 0..parish.amendments.size {
    is_sound(parish.amendments, i, year, (old planned).events)
  }

  // Subscribers lose no event and get no duplicate.
  claim if succeeds {
    is_permutation(result.events.map(it => it.id), (old planned).events.map(it => it.id))
  }

  // Each event is there as its line says, or as it was if it has none, and there are no others.
  claim if succeeds {
    every before in (old planned).events {
      any after in result.events { becomes(before, parish.amendments, after) }
    }
  }

  claim if succeeds {
    every after in result.events {
      any before in (old planned).events { becomes(before, parish.amendments, after) }
    }
  }

  claim if succeeds { result.replaced == (old planned).replaced }

  if parish.amendments.is_empty() { return planned }
  index = Index(planned.events)
  earliest = earliest_lines(parish.amendments, index)
  check(parish.amendments, year, index, earliest)
  var events = amend_all(parish.amendments, planned.events, earliest)
  events.sort_by(event => event.order())
  Agenda { events, replaced: planned.replaced }
}

// The events of the day before the year begins, which may run on into it. They're in order of time,
// and as changed, though last year's mistakes aren't looked for.
pub fn eve_of_year(parish: Parish, placements: Placements) -> List<Event> {
  eve = dates.plus_days(placements.year.first, -1)
  var days: List<Date> = [eve]
  for it in parish.amendments {
    if it.change?.date == eve { days.push_unique(it.days.first) }
  }

  settled =
    days.flat_map(date => agenda.day_events(parish, placements, date)).sorted_by(it => it.date)
  events = amend_all(parish.amendments, settled, earliest_lines(parish.amendments, Index(settled)))
  events.filter(event => event.date == eve).sorted_by(event => event.times?.start else -1)
}

// Finds a line's services without going through the whole year.
type Index { events: [Event], names: List<Text> }
  claim are_in_order_of_date(@events)
  claim @names.size == @events.size
  claim every at, event in @events { @names[at] == unicode.name_key(event.label.name) }

fn Index.new(events: [Event]) -> Index {
  proved require are_in_order_of_date(events)
  claim result.events == events

  Index { events, names: events.map(event => unicode.name_key(event.label.name)) }
}

// Returns positions in `events`.
fn Index.touched_by(self, amendment: Amendment) -> List<Size> {
  claim every at in result { at < @events.size and touches(amendment, @events[at]) }
  claim every at, event in @events {
    if touches(amendment, event) { result.has(at) }
  }

  claim every j in 0..result.size {
    every i in 0..j { result[i] < result[j] }
  }

  name = unicode.name_key(amendment.name)
  first = @events.partition_point(event => event.date < amendment.days.first)
  end = @events.partition_point(event => event.date <= amendment.days.last)
  var touched = List<Size>()
  for at in first..end {
    if @names[at] == name and is_chosen(amendment, @events[at]) { touched.push(at) }
  }

  touched
}

fn is_chosen(amendment: Amendment, event: Event) -> Bool {
  times = event.times else return false
  (amendment.usual_start is none or amendment.usual_start == times.start)
    and (amendment.service_id is none or amendment.service_id == event.label.id)
}

// For each event, the position in `amendments` of the first that touches it.
fn earliest_lines(amendments: [Amendment], index: Index) -> List<Size?> {
  claim are_earliest(result, amendments, index.events)

  var earliest: List<Size?> = List.filled(index.events.size, none)
  for i, amendment in amendments {
    invariant are_earliest(earliest, amendments[..i], index.events)

    spec before = earliest
    touched = index.touched_by(amendment)
    for done, at in touched {
      invariant every other in 0..before.size {
        earliest[other]
          == if before[other] is none and touched[..done].has(other) {
            some(i)
          } else {
            before[other]
          }
      }

      if earliest[at] is none { earliest[at] = i }
    }
  }

  earliest
}

fn check(amendments: [Amendment], year: Span, index: Index, earliest: [Size?]) {
  proved require are_earliest(earliest, amendments, index.events)
  claim succeeds == every i in 0..amendments.size { is_sound(amendments, i, year, index.events) }

  var found = Mistakes()
  for i, amendment in amendments {
    invariant found.lines.is_empty()
      == every done in 0..i { is_sound(amendments, done, year, index.events) }

    if objection(amendments, i, year, index, earliest) is some(message) {
      found.add(amendment.line, message)
    }
  }

  found.fail_if_any()
}

fn objection(
  amendments: [Amendment],
  i: Size,
  year: Span,
  index: Index,
  earliest: [Size?],
) -> Text? {
  proved require i < amendments.size, are_earliest(earliest, amendments, index.events)
  claim (result is none) == is_sound(amendments, i, year, index.events)

  amendment = amendments[i]
  touched = index.touched_by(amendment)
  if touched.is_empty() and year.has(amendment.days.first) and year.has(amendment.days.last) {
    return touches_nothing(amendment)
  }

  var by_day = Map<Date, Size>()
  for done, at in touched {
    invariant every seen in touched[..done] { by_day.get(index.events[seen].date) == seen }
    invariant every date, seen in by_day {
      touched[..done].has(seen) and index.events[seen].date == date
    }

    event = index.events[at]
    if by_day.get(event.date) is some(other) { return matches_two(index.events[other], event) }
    by_day[event.date] = at
  }

  for at in touched {
    if earliest[at] is some(first) and first != i {
      return is_taken(index.events[at], amendments[first])
    }
  }

  none
}

fn touches_nothing(amendment: Amendment) -> Text {
  (first, last) = (amendment.days.first, amendment.days.last)
  start = if amendment.usual_start is some(it) { " at {parish.clock_text(it)}" } else { "" }
  id = if amendment.service_id is some(it) { " with the id \"{it}\"" } else { "" }
  days = if first == last {
    "on {in_words(first)}"
  } else {
    "from {in_words(first)} to {in_words(last)}"
  }

  "no service called \"{amendment.name}\"{id} is held{start} {days}, once the clashes are settled"
}

fn matches_two(one: Event, other: Event) -> Text {
  "it matches both \"{one.label.name}\" (line {one.label.line}) and \"{other.label.name}\" (line {other.label.line}) on {in_words(one.date)}, so choose one by its start or its id, as in | usually 10:30 or | id early"
}

fn is_taken(event: Event, earlier: Amendment) -> Text {
  "\"{event.label.name}\" on {in_words(event.date)} is already {earlier.outcome()} by line {earlier.line}"
}

fn amend_all(amendments: [Amendment], events: [Event], earliest: [Size?]) -> List<Event> {
  var amended = List<Event>()
  for at, event in events {
    amended.push(if earliest[at] is some(i) { amend(event, amendments[i]) } else { event })
  }

  amended
}

fn amend(take event: Event, amendment: Amendment) -> Event {
  times = event.times else panic("only a service is touched")
  event.amended = Frozen.of(Amended {
    by: amendment,
    old_date: event.date,
    old_times: times,
    old_place: event.place,
  })

  if amendment.change is some(change) {
    if change.date is some(date) { event.date = date }
    if change.times is not none { event.times = change.times }
    if change.place is not none { event.place = change.place }
  }

  event
}

spec fn touches(amendment: Amendment, event: Event) -> Bool {
  event.times is some(times)
    and unicode.name_key(event.label.name) == unicode.name_key(amendment.name)
    and amendment.days.first <= event.date <= amendment.days.last
    and (if amendment.usual_start is some(start) { times.start == start } else { true })
    and if amendment.service_id is some(id) { event.label.id == id } else { true }
}

// Line `i` has none of the three mistakes.
spec fn is_sound(amendments: [Amendment], i: Int, year: Span, events: [Event]) -> Bool {
  amendment = amendments.get(i) else return false
  days = amendment.days
  is_within_year = year.first <= days.first <= year.last and year.first <= days.last <= year.last
  (not is_within_year or any event in events { touches(amendment, event) })
    and (every b in 0..events.size {
      every a in 0..b {
        not (touches(amendment, events[a])
          and touches(amendment, events[b])
          and events[a].date == events[b].date)
      }
    })
    and every event in events {
      every earlier in 0..i {
        not (touches(amendment, event) and touches(amendments[earlier], event))
      }
    }
}

spec fn are_earliest(earliest: [Size?], amendments: [Amendment], events: [Event]) -> Bool {
  earliest.size == events.size and every at, event in events {
    match earliest[at] {
      none => every it in amendments { not touches(it, event) }
      some(i) => i < amendments.size
        and touches(amendments[i], event)
        and every earlier in 0..i { not touches(amendments[earlier], event) }
    }
  }
}

spec fn becomes(before: Event, amendments: [Amendment], after: Event) -> Bool {
  opaque

  claim if result { after.label == before.label }

  (after == before or any it in amendments { touches(it, before) }) and every it in amendments {
    if touches(it, before) { is_amended(before, it, after) }
  }
}

spec fn is_amended(before: Event, amendment: Amendment, after: Event) -> Bool {
  after.id == before.id
    and after.label == before.label
    and after.part_of == before.part_of
    and after.transferred_from == before.transferred_from
    and after.date == (amendment.change?.date else before.date)
    and after.times == (amendment.change?.times else before.times)
    and after.place == (amendment.change?.place else before.place)
    and after.amended is some(was)
    and was.by == amendment
    and was.old_date == before.date
    and was.old_times == before.times
    and was.old_place == before.place
}
