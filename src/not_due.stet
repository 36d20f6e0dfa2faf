// Finds the lines of the parish's file that have no bearing on a year.
import ./event { Event }
import ./parish { Amendment, Label, Observance, Parish, ScheduledService, TransferLine }
import ./placements { Placements }

// A line that may or may not be due. An indented service goes by its observance.
pub type Line =
  | observance(read Observance)
  | service(read ScheduledService)
  | amendment(read Amendment)
  | transfer(read TransferLine)

pub fn Line.number(self) -> Int {
  match self {
    :observance(it) => it.label.line
    :service(it) => it.service.label.line
    :amendment(it) => it.line
    :transfer(it) => it.line
  }
}

pub fn Line.title(self) -> Text {
  match self {
    :observance(it) => it.label.name
    :service(it) => it.service.label.name
    :amendment(it) => "{if it.cancels() { "cancel" } else { "change" }} {it.name}"
    :transfer(it) => "transfer {it.name}"
  }
}

// Returns the lines that aren't due, in the file's order.
pub fn find(parish: Parish, placements: Placements, events: [Event]) -> List<Line> {
  from parish
  claim result.map(line => line.number()).is_sorted()
  claim every line in result {
    is_typed(parish, line) and not is_due(line, placements, events)
  }

  claim every line: Line {
    if is_typed(parish, line) { result.has(line) or is_due(line, placements, events) }
  }

  present = observances_of_year(placements)
  used = Set.of(events.filter_map(event => event.amended?.by))
  var absent = lines_of(parish).filter(line => match line {
    :observance(it) => not present.has(it.label)
    :service(it) => it.schedule.occurrences(placements.year).is_empty()
    :amendment(it) => not used.has(it)
    :transfer(it) => not placements.year.has(it.due)
  })

  absent.sort_by(line => line.number())
  absent
}

fn lines_of(parish: Parish) -> List<Line> {
  claim every line: Line { result.has(line) == is_typed(parish, line) }

  parish.observances.map(it => Line.observance(it))
    + parish.services.map(it => Line.service(it))
    + parish.amendments.map(it => Line.amendment(it))
    + parish.transfers.map(it => Line.transfer(it))
}

fn observances_of_year(placements: Placements) -> Set<Label> {
  claim every label: Label { result.has(label) == touches_year(placements, label) }

  var labels = Set<Label>()
  for at, placement in placements.all {
    invariant every label in labels { touches_year(placements, label) }
    invariant every done in placements.all[..at] {
      if done.is_of(placements.year) { labels.has(done.observance.label) }
    }

    if placement.is_of(placements.year) { labels.add(placement.observance.label) }
  }

  labels
}

// An observance or a service is listed by its own name and line.
pub proof fn lines_are_named_as_typed(observance: Observance, scheduled: ScheduledService) {
  claim Line.observance(observance).title() == observance.label.name
  claim Line.observance(observance).number() == observance.label.line
  claim Line.service(scheduled).title() == scheduled.service.label.name
  claim Line.service(scheduled).number() == scheduled.service.label.line
}

spec fn is_typed(parish: Parish, line: Line) -> Bool {
  match line {
    :observance(it) => parish.observances.has(it)
    :service(it) => parish.services.has(it)
    :amendment(it) => parish.amendments.has(it)
    :transfer(it) => parish.transfers.has(it)
  }
}

spec fn is_due(line: Line, placements: Placements, events: [Event]) -> Bool {
  match line {
    :observance(it) => touches_year(placements, it.label)
    :service(it) => not it.schedule.occurrences(placements.year).is_empty()
    :amendment(it) => is_used(it, events)
    :transfer(it) => placements.year.first <= it.due <= placements.year.last
  }
}

spec fn is_used(amendment: Amendment, events: [Event]) -> Bool {
  any event in events { event.amended is some(it) and it.by == amendment }
}

// The observance is due in the year, or kept in it.
spec fn touches_year(placements: Placements, label: Label) -> Bool {
  (first, last) = (placements.year.first, placements.year.last)
  any it in placements.all {
    it.observance.label == label
      and (first <= it.due.date <= last or (it.kept_on is some(date) and first <= date <= last))
  }
}
