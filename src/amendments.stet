// Applies the `cancel` and `change` lines to a year whose clashes are settled.
import time { Date }
import unicode
import ./agenda { Agenda, Amended, Event }
import ./dates { in_words }
import ./observances { Placements }
import ./parish { Amendment, Parish }
import ./parish_file { LineMistake, Mistakes }
import ./schedule { Span }

pub fn apply(parish: Parish, year: Span, take planned: Agenda) -> Agenda {
  if parish.amendments.is_empty() { return planned }
  index = Index(planned.events)
  earliest = earliest_lines(parish.amendments, index)
  check(parish.amendments, year, index, earliest)
  var events = amend_all(parish.amendments, planned.events, earliest)
  events.sort_by(event => event.order())
  Agenda { events, replaced: planned.replaced }
}

// The events of the day before the year begins, which may run on into it. They're in order of time,
// and as changed, though last year's mistakes aren't looked for.
pub fn eve_of_year(parish: Parish, placements: Placements) -> List<Event> {
  eve = dates.plus_days(placements.year.first, -1)
  var days: List<Date> = [eve]
  for it in parish.amendments {
    if it.change?.date == eve { days.push_unique(it.days.first) }
  }

  settled = days.sorted().flat_map(date => agenda.day_events(parish, placements, date))
  events = amend_all(parish.amendments, settled, earliest_lines(parish.amendments, Index(settled)))
  events.filter(event => event.date == eve).sorted_by(event => event.times?.start else -1)
}

// Finds a line's services without going through the whole year. The events are in order of date.
type Index { events: [Event], names: List<Text> }

fn Index.new(events: [Event]) -> Index {
  Index { events, names: events.map(event => unicode.name_key(event.label.name)) }
}

// Returns positions in `events`.
fn Index.touched_by(self, amendment: Amendment) -> List<Size> {
  name = unicode.name_key(amendment.name)
  first = @events.partition_point(event => event.date < amendment.days.first)
  end = @events.partition_point(event => event.date <= amendment.days.last)
  var touched = List<Size>()
  for at in first..end {
    if @names[at] == name and is_chosen(amendment, @events[at]) { touched.push(at) }
  }

  touched
}

fn is_chosen(amendment: Amendment, event: Event) -> Bool {
  times = event.times else return false
  (amendment.usual_start is none or amendment.usual_start == times.start)
    and (amendment.service_id is none or amendment.service_id == event.label.id)
}

// For each event, the position in `amendments` of the first that touches it.
fn earliest_lines(amendments: [Amendment], index: Index) -> List<Size?> {
  var earliest: List<Size?> = List.filled(index.events.size, none)
  for i, amendment in amendments {
    for at in index.touched_by(amendment) {
      if earliest[at] is none { earliest[at] = i }
    }
  }

  earliest
}

fn check(amendments: [Amendment], year: Span, index: Index, earliest: [Size?]) {
  var lines = List<LineMistake>()
  for i, amendment in amendments {
    if objection(amendments, i, year, index, earliest) is some(message) {
      lines.push(LineMistake { line: amendment.line, message })
    }
  }

  if not lines.is_empty() { fail Mistakes { lines } }
}

fn objection(
  amendments: [Amendment],
  i: Size,
  year: Span,
  index: Index,
  earliest: [Size?],
) -> Text? {
  amendment = amendments[i]
  touched = index.touched_by(amendment)
  if touched.is_empty() and year.has(amendment.days.first) and year.has(amendment.days.last) {
    return touches_nothing(amendment)
  }

  var by_day = Map<Date, Size>()
  for at in touched {
    event = index.events[at]
    if by_day.get(event.date) is some(other) { return matches_two(index.events[other], event) }
    by_day[event.date] = at
  }

  for at in touched {
    if earliest[at] is some(first) and first != i {
      return is_taken(index.events[at], amendments[first])
    }
  }

  none
}

fn touches_nothing(amendment: Amendment) -> Text {
  (first, last) = (amendment.days.first, amendment.days.last)
  start = if amendment.usual_start is some(it) { " at {parish.clock_text(it)}" } else { "" }
  id = if amendment.service_id is some(it) { " with the id \"{it}\"" } else { "" }
  days = if first == last {
    "on {in_words(first)}"
  } else {
    "from {in_words(first)} to {in_words(last)}"
  }

  "no service called \"{amendment.name}\"{id} is held{start} {days}, once the clashes are settled"
}

fn matches_two(one: Event, other: Event) -> Text {
  "it matches both \"{one.label.name}\" (line {one.label.line}) and \"{other.label.name}\" (line {other.label.line}) on {in_words(one.date)}, so choose one by its start or its id, as in | usually 10:30 or | id early"
}

fn is_taken(event: Event, earlier: Amendment) -> Text {
  "\"{event.label.name}\" on {in_words(event.date)} is already {earlier.outcome()} by line {earlier.line}"
}

fn amend_all(amendments: [Amendment], events: [Event], earliest: [Size?]) -> List<Event> {
  var amended = List<Event>()
  for at, event in events {
    amended.push(if earliest[at] is some(i) { amend(event, amendments[i]) } else { event })
  }

  amended
}

fn amend(take event: Event, amendment: Amendment) -> Event {
  times = event.times else panic("only a service is touched")
  event.amended = Frozen.of(Amended {
    by: amendment,
    old_date: event.date,
    old_times: times,
    old_place: event.place,
  })

  if amendment.change is some(change) {
    if change.date is some(date) { event.date = date }
    if change.times is not none { event.times = change.times }
    if change.place is not none { event.place = change.place }
  }

  event
}
