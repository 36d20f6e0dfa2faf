// Tells the person who keeps the file of the year's clashes and changes, and each line that isn't
// due.
import time { Date }
import unicode
import ./agenda { Agenda, Replaced }
import ./amendments
import ./clock
import ./dates { day_and_month, in_words, with_year }
import ./event { Event }
import ./observances { Placement, Placements }
import ./parish { Amendment, Label, Parish, Times, Transfer }
import ./schedule { Span }

pub data Clash { date: Date, lines: List<Text> }

// In order of date.
pub fn find(parish: Parish, placements: Placements, agenda: Agenda) -> List<Clash> {
  // Each loss has an entry, in the year that the observance was due and in the one that it moved
  // to.
  claim every placement in placements.all {
    if needs_explaining(placement, placements.year) {
      result.has(lost_day(parish, placements, placement))
    }
  }

  claim every placement in placements.all {
    if needs_explaining(placement, placements.year)
        and placement.asked_by is some(line)
        and line.due == placement.due.date {
      any clash in result { tells_of(clash, line.value) }
    }
  }

  claim every replaced in agenda.replaced {
    result.has(replaced_service(parish, placements, replaced))
  }

  var clashes = List<Clash>()
  for placement in placements.all {
    if is_of_year(placement, placements.year) and placement.kept_on != placement.due.date {
      clashes.push(lost_day(parish, placements, placement))
    }
  }

  clashes.append(agenda.replaced.map(replaced => replaced_service(parish, placements, replaced)))
  overlapping = overlaps(amendments.eve_of_year(parish, placements) + agenda.events)
  clashes.append(overlapping.filter(clash => placements.year.has(clash.date)))
  clashes.append(agenda.events.filter_map(event => clock_change(parish, event)))
  clashes.sort_by(clash => clash.date)
  clashes
}

// A line for each service that's cancelled or changed, in the order that they had before.
pub fn changes(events: [Event]) -> List<Text> {
  claim result.size == events.count(event => event.amended is not none)
  claim every event in events {
    if event.amended is not none { result.has(describe_change(event)) }
  }

  touched = events.filter(event => event.amended is not none)
  touched.sorted_by(event => event.old_order()).map(event => describe_change(event))
}

// The observances and unindented services that are due on no day of the year, and aren't moved into
// it, the `cancel` and `change` lines that touch none of its events, and other years' `transfer`
// lines.
pub fn not_due(parish: Parish, placements: Placements, events: [Event]) -> List<Label> {
  claim result.map(label => label.line).is_sorted()
  claim every label in result {
    (any it in parish.observances { it.label == label and not touches_year(placements, label) })
      or (any it in parish.services {
        it.service.label == label and it.schedule.occurrences(placements.year).is_empty()
      })
      or (any it in parish.amendments { label_of(it) == label and not is_used(it, events) })
      or any it in parish.transfers {
        transfer_label(it) == label and not placements.year.has(it.due)
      }
  }

  claim every it in parish.observances {
    result.has(it.label) or touches_year(placements, it.label)
  }

  claim every it in parish.services {
    result.has(it.service.label) or not it.schedule.occurrences(placements.year).is_empty()
  }

  claim every it in parish.amendments { result.has(label_of(it)) or is_used(it, events) }
  claim every it in parish.transfers {
    result.has(transfer_label(it)) or placements.year.has(it.due)
  }

  present = observances_of_year(placements)
  feasts = parish.observances.filter(it => not present.has(it.label))
  services = parish.services.filter(it => it.schedule.occurrences(placements.year).is_empty())
  used = Set.of(events.filter_map(event => event.amended?.by))
  unused = parish.amendments.filter(it => not used.has(it))
  of_other_years = transfers_of_other_years(parish, placements.year)
  labels = feasts.map(it => it.label)
    + services.map(it => it.service.label)
    + unused.map(it => label_of(it))
    + of_other_years
  sorted = labels.sorted_by(label => label.line)

  // Saying where each label came from spares the prover a long search.
  prove every label in sorted {
    (any it in feasts { it.label == label })
      or (any it in services { it.service.label == label })
      or (any it in unused { label_of(it) == label })
      or any it in parish.transfers {
        transfer_label(it) == label and not placements.year.has(it.due)
      }
  }

  sorted
}

fn label_of(amendment: Amendment) -> Label {
  kind = if amendment.cancels() { "cancel" } else { "change" }
  Label { line: amendment.line, name: "{kind} {amendment.name}", id: "" }
}

fn transfers_of_other_years(parish: Parish, year: Span) -> List<Label> {
  claim every label in result {
    any it in parish.transfers { transfer_label(it) == label and not year.has(it.due) }
  }

  claim every it in parish.transfers { result.has(transfer_label(it)) or year.has(it.due) }

  parish.transfers.filter(it => not year.has(it.due)).map(it => transfer_label(it))
}

fn transfer_label(transfer: Transfer) -> Label {
  Label { line: transfer.line, name: "transfer {transfer.name}", id: "" }
}

fn observances_of_year(placements: Placements) -> Set<Label> {
  claim every label: Label { result.has(label) == touches_year(placements, label) }

  var labels = Set<Label>()
  for at, placement in placements.all {
    invariant every label in labels { touches_year(placements, label) }
    invariant every done in placements.all[..at] {
      if is_of_year(done, placements.year) { labels.has(done.observance.label) }
    }

    if is_of_year(placement, placements.year) { labels.add(placement.observance.label) }
  }

  labels
}

fn is_of_year(placement: Placement, year: Span) -> Bool {
  year.has(placement.due.date) or (placement.kept_on is some(date) and year.has(date))
}

// Each observance is an event or is in the note, unless it's unlisted and keeps its day.
pub proof fn no_observance_is_lost(
  parish: Parish,
  placements: Placements,
  typed: parish.Observance,
) {
  require parish.observances.has(typed)
  claim if agenda.draw_up(parish, placements) returns settled
      and amendments.apply(parish, placements.year, settled) returns planned
      and find(parish, placements, planned) returns clashes
      and not_due(parish, placements, planned.events) returns absent {
    absent.has(typed.label)
      or (any event in planned.events { event.label == typed.label })
      or any it in placements.all {
        it.observance.label == typed.label
          and if it.kept_on == it.due.date {
            placements.year.has(it.due.date) and not it.observance.is_listed
          } else {
            clashes.has(lost_day(parish, placements, it))
          }
      }
  }
}

// So is each service that isn't indented.
pub proof fn no_service_is_lost(
  parish: Parish,
  placements: Placements,
  typed: parish.ScheduledService,
) {
  require parish.services.has(typed)
  claim if agenda.draw_up(parish, placements) returns settled
      and amendments.apply(parish, placements.year, settled) returns planned
      and find(parish, placements, planned) returns clashes
      and not_due(parish, placements, planned.events) returns absent {
    absent.has(typed.service.label)
      or (any event in planned.events { event.label == typed.service.label })
      or any it in planned.replaced {
        it.service == typed.service and clashes.has(replaced_service(parish, placements, it))
      }
  }

  // Any one day that it's due will do.
  prove if agenda.draw_up(parish, placements) returns settled
      and typed.schedule.occurrences(placements.year).first() is some(due) {
    (any event in settled.events { event.label == typed.service.label })
      or any it in settled.replaced { it.date == due.date and it.service == typed.service }
  }
}

// Each `cancel` or `change` line is in the note, unless the file is refused.
pub proof fn no_amendment_is_lost(
  parish: Parish,
  placements: Placements,
  events: [Event],
  typed: Amendment,
) {
  require parish.amendments.has(typed)
  claim if changes(events) returns changed and not_due(parish, placements, events) returns absent {
    absent.has(label_of(typed)) or any event in events {
      event.amended?.by == typed and changed.has(describe_change(event))
    }
  }
}

// So is each `transfer` line: in its own year as a clash under its old day, and else as not due.
pub proof fn no_transfer_is_lost(
  parish: Parish,
  year: dates.Year,
  planned: Agenda,
  typed: Transfer,
) {
  require parish.transfers.has(typed)
  claim if observances.place(parish, year) returns placements
      and find(parish, placements, planned) returns clashes
      and not_due(parish, placements, planned.events) returns absent {
    if typed.due.year == year {
      any clash in clashes { tells_of(clash, typed) }
    } else {
      absent.has(transfer_label(typed))
    }
  }
}

pub fn render(
  parish: Parish,
  year: dates.Year,
  clashes: [Clash],
  changed: [Text],
  absent: [Label],
) -> Text {
  claim every clash in clashes { result.contains("- {clash.lines.join("\n  ")}\n") }
  claim every change in changed { result.contains("- {change}\n") }
  claim every label in absent { result.contains("- {label.name} (line {label.line})\n") }

  var note = "{parish.name}: {clashes.size.with_noun("clash", "clashes")} in {year}\n"
  for i, clash in clashes {
    if i == 0 or clashes[i - 1].date != clash.date { note.add("\n{in_words(clash.date)}\n") }
    note.add("- {clash.lines.join("\n  ")}\n")
  }

  if not changed.is_empty() { note.add("\nChanges in {year}\n") }
  for change in changed { note.add("- {change}\n") }
  if not absent.is_empty() { note.add("\nNot due in {year}\n") }
  for label in absent { note.add("- {label.name} (line {label.line})\n") }
  note
}

fn lost_day(parish: Parish, placements: Placements, loser: Placement) -> Clash {
  claim if loser.asked_by is some(line) and line.due == loser.due.date {
    tells_of(result, line.value)
  }

  fate = if loser.kept_on is some(date) {
    "is transferred to {in_words(date)}"
  } else if parish.ranks[loser.observance.rank].moves {
    "is not kept, since no day is free for it up to the end of {placements.period.last.year}"
  } else {
    "is not kept, since its rank doesn't move"
  }

  var lines: List<Text> = ["{describe(parish, loser)} {fate}."]
  if loser.asked_by is some(transfer) {
    lines.push("Line {transfer.line} asks for it.")
  } else {
    lines.append(why_lost(parish, placements, loser))
  }

  for service in loser.observance.services {
    service_fate = if loser.kept_on is none { "is not held" } else { "moves with it" }
    lines.push("Its {service.label.name} at {service.times} {service_fate}.")
  }

  Clash { date: loser.due.date, lines }
}

fn why_lost(parish: Parish, placements: Placements, loser: Placement) -> List<Text> {
  winner = holder_of(placements, loser.due.date)
  reason = if winner.observance.rank < loser.observance.rank {
    "it ranks higher"
  } else {
    "it has the same rank and an earlier line"
  }

  var lines: List<Text> = ["The day goes to {describe_holder(parish, winner)}, because {reason}."]
  if loser.kept_on is some(date) {
    lines.append(days_passed(parish, placements, loser.due.date, date))
  }

  lines
}

// Says who has the days between, with one line for each run of days that one observance has.
fn days_passed(parish: Parish, placements: Placements, due: Date, kept_on: Date) -> List<Text> {
  between = dates.plus_days(due, 1).through(dates.plus_days(kept_on, -1))
  between.chunks_by(date => holder_of(placements, date).observance.label.line).map(run => {
    holder = describe(parish, holder_of(placements, run[0]))
    (first, last) = (run[0], run[run.size - 1])
    if run.size == 1 {
      "{day_and_month(first)} is taken by {holder}."
    } else if first.year == last.year {
      "{day_and_month(first)} to {day_and_month(last)} are taken by {holder}."
    } else {
      "{with_year(first)} to {with_year(last)} are taken by {holder}."
    }
  })
}

fn replaced_service(parish: Parish, placements: Placements, replaced: Replaced) -> Clash {
  label = replaced.service.label
  winner = describe_holder(parish, holder_of(placements, replaced.date))
  Clash {
    date: replaced.date,
    lines: [
      "{label.name} at {replaced.service.times} {source(parish, replaced.rank, label)} is not held.",
      "It's replaced by the services of {winner}, because that ranks higher.",
    ],
  }
}

// A service's end, in minutes since 1970 by the parish's clock, and the words for it.
data Booking { end: Int, description: Text }

// Ranks don't settle these, so both services stay. An end that wasn't typed isn't guessed at.
fn overlaps(events: [Event]) -> List<Clash> {
  var clashes = List<Clash>(), last_to_end = Map<Text, Booking>()
  for event in events {
    times = event.times else continue
    if event.is_cancelled() { continue }
    start = event.date.day_number() * parish.minutes_per_day + times.start
    end = start + if times.end is none { 1 } else { times.minutes() }
    booking = Booking { end, description: describe_service(event.label, times) }
    place = unicode.name_key(event.place else "")
    if last_to_end.get(place) is some(earlier) and start < earlier.end {
      overlap = "{booking.description} overlaps {earlier.description}, in the same place."
      clashes.push(Clash {
        date: event.date,
        lines: [overlap, "Both are listed, so please check."],
      })

      if end <= earlier.end { continue }
    }

    last_to_end[place] = booking
  }

  clashes
}

fn clock_change(parish: Parish, event: Event) -> Clash? {
  times = try event.times
  if event.is_cancelled() { return none }
  problem = match parish.zone.to_moment(clock.local_start(event.date, times)) {
    :unique(_) => return none
    :ambiguous(_, _) => "comes twice as the clocks go back. The calendar has the first"
    :skipped(_, _) => "is skipped as the clocks go forward. The calendar puts it forward too"
  }

  Clash {
    date: event.date,
    lines: ["{describe_service(event.label, times)} starts at a time that {problem}."],
  }
}

fn holder_of(placements: Placements, date: Date) -> read Placement {
  placements.holder(date) else panic("a day is only lost or passed if an observance has it")
}

fn describe(parish: Parish, placement: Placement) -> Text {
  label = placement.observance.label
  "{label.name} {source(parish, placement.observance.rank, label)}"
}

fn describe_holder(parish: Parish, holder: Placement) -> Text {
  if holder.kept_on is some(day) and holder.is_transferred() {
    "{describe(parish, holder)}, transferred from {dates.seen_from(holder.due.date, day)}"
  } else {
    describe(parish, holder)
  }
}

fn describe_service(label: Label, times: Times) -> Text {
  "{label.name} at {times} (line {label.line})"
}

fn describe_change(event: Event) -> Text {
  was = event.amended else panic("only a service that's touched is listed")
  service = "{event.label.name} at {parish.clock_text(was.old_times.start)}"
  "{dates.without_year(was.old_date)}: {service} is {was.by.outcome()} (line {was.by.line})"
}

fn source(parish: Parish, rank: Size, label: Label) -> Text {
  "({parish.ranks[rank].name}, line {label.line})"
}

spec fn needs_explaining(placement: Placement, year: Span) -> Bool {
  due = placement.due.date
  kept_on = placement.kept_on else return year.first <= due <= year.last
  kept_on != due and (year.first <= due <= year.last or year.first <= kept_on <= year.last)
}

spec fn tells_of(clash: Clash, transfer: Transfer) -> Bool {
  clash.date == transfer.due and any it in clash.lines { it == "Line {transfer.line} asks for it." }
}

spec fn is_used(amendment: Amendment, events: [Event]) -> Bool {
  any event in events { event.amended is some(it) and it.by == amendment }
}

// The observance is due in the year, or kept in it.
spec fn touches_year(placements: Placements, label: Label) -> Bool {
  (first, last) = (placements.year.first, placements.year.last)
  any it in placements.all {
    it.observance.label == label
      and (first <= it.due.date <= last or (it.kept_on is some(date) and first <= date <= last))
  }
}
