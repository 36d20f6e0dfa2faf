// Words the note, which tells the person who keeps the file of the year's clashes and changes, and
// of each line that isn't due.
part no_line_is_lost

import time { Date }
import ./agenda { Agenda, Replaced }
import ./amendments
import ./clock
import ./dates { day_and_month, in_words, with_year }
import ./event { Event }
import ./not_due
import ./observances
import ./overlaps { Overlap }
import ./parish { Amendment, Label, Parish, Times, TransferLine }
import ./placements { Placement, Placements }
import ./schedule { Span }

pub data Clash { date: Date, lines: List<Text> }

pub data Note { clashes: List<Clash>, changes: List<Text>, not_due: List<not_due.Line> }

pub fn gather(parish: Parish, placements: Placements, agenda: Agenda) -> Note {
  from parish

  Note {
    clashes: find(parish, placements, agenda),
    changes: changes(agenda.events),
    not_due: not_due.find(parish, placements, agenda.events),
  }
}

pub fn render(parish: Parish, year: dates.Year, note: Note) -> Text {
  claim every clash in note.clashes { result.contains("- {clash.lines.join("\n  ")}\n") }
  claim every change in note.changes { result.contains("- {change}\n") }
  claim every line in note.not_due { result.contains("- {line.title()} (line {line.number()})\n") }

  clashes = note.clashes
  var text = "{parish.name}: {clashes.size.with_noun("clash", "clashes")} in {year}\n"
  for i, clash in clashes {
    if i == 0 or clashes[i - 1].date != clash.date { text.add("\n{in_words(clash.date)}\n") }
    text.add("- {clash.lines.join("\n  ")}\n")
  }

  if not note.changes.is_empty() { text.add("\nChanges in {year}\n") }
  for change in note.changes { text.add("- {change}\n") }
  if not note.not_due.is_empty() { text.add("\nNot due in {year}\n") }
  for line in note.not_due { text.add("- {line.title()} (line {line.number()})\n") }
  text
}

// In order of date.
pub fn find(parish: Parish, placements: Placements, agenda: Agenda) -> List<Clash> {
  // Each loss has an entry, in the year that the observance was due and in the one that it moved
  // to.
  claim every placement in placements.all {
    if needs_explaining(placement, placements.year) {
      result.has(lost_day(parish, placements, placement))
    }
  }

  claim every placement in placements.all {
    if needs_explaining(placement, placements.year)
        and placement.asked_by is some(line)
        and line.due == placement.due.date {
      any clash in result { tells_of(clash, line.value) }
    }
  }

  claim every replaced in agenda.replaced {
    result.has(replaced_service(parish, placements, replaced))
  }

  var clashes = List<Clash>()
  for placement in placements.all {
    if placement.is_of(placements.year) and placement.kept_on != placement.due.date {
      clashes.push(lost_day(parish, placements, placement))
    }
  }

  clashes.append(agenda.replaced.map(replaced => replaced_service(parish, placements, replaced)))
  clashes.append(overlapping_services(parish, placements, agenda.events))
  clashes.append(agenda.events.filter_map(event => odd_start(parish, event)))
  clashes.sort_by(clash => clash.date)
  clashes
}

// A line for each service that's cancelled or changed, in the order that they had before.
pub fn changes(events: [Event]) -> List<Text> {
  claim result.size == events.count(event => event.amended is not none)
  claim every event in events {
    if event.amended is not none { result.has(describe_change(event)) }
  }

  touched = events.filter(event => event.amended is not none)
  touched.sorted_by(event => event.old_order()).map(event => describe_change(event))
}

fn lost_day(parish: Parish, placements: Placements, loser: Placement) -> Clash {
  claim if loser.asked_by is some(line) and line.due == loser.due.date {
    tells_of(result, line.value)
  }

  fate = if loser.kept_on is some(date) {
    "is transferred to {in_words(date)}"
  } else if parish.ranks[loser.observance.rank].moves {
    "is not kept, since no day is free for it up to the end of {placements.period.last.year}"
  } else {
    "is not kept, since its rank doesn't move"
  }

  var lines: List<Text> = ["{describe(parish, loser)} {fate}."]
  if loser.asked_by is some(transfer) {
    lines.push("Line {transfer.line} asks for it.")
  } else {
    lines.append(why_lost(parish, placements, loser))
  }

  for service in loser.observance.services {
    service_fate = if loser.kept_on is none { "is not held" } else { "moves with it" }
    lines.push("Its {service.label.name} at {service.times} {service_fate}.")
  }

  Clash { date: loser.due.date, lines }
}

fn why_lost(parish: Parish, placements: Placements, loser: Placement) -> List<Text> {
  winner = holder_of(placements, loser.due.date)
  reason = if winner.observance.rank < loser.observance.rank {
    "it ranks higher"
  } else {
    "it has the same rank and an earlier line"
  }

  var lines: List<Text> = ["The day goes to {describe_holder(parish, winner)}, because {reason}."]
  if loser.kept_on is some(date) {
    lines.append(days_passed(parish, placements, loser.due.date, date))
  }

  lines
}

// Says who has the days between, with one line for each run of days that one observance has.
fn days_passed(parish: Parish, placements: Placements, due: Date, kept_on: Date) -> List<Text> {
  between = dates.plus_days(due, 1).through(dates.plus_days(kept_on, -1))
  between.chunks_by(date => holder_of(placements, date).observance.label.line).map(run => {
    holder = describe(parish, holder_of(placements, run[0]))
    (first, last) = (run[0], run[run.size - 1])
    if run.size == 1 {
      "{day_and_month(first)} is taken by {holder}."
    } else if first.year == last.year {
      "{day_and_month(first)} to {day_and_month(last)} are taken by {holder}."
    } else {
      "{with_year(first)} to {with_year(last)} are taken by {holder}."
    }
  })
}

fn replaced_service(parish: Parish, placements: Placements, replaced: Replaced) -> Clash {
  label = replaced.service.label
  winner = describe_holder(parish, holder_of(placements, replaced.date))
  Clash {
    date: replaced.date,
    lines: [
      "{label.name} at {replaced.service.times} {source(parish, replaced.rank, label)} is not held.",
      "It's replaced by the services of {winner}, because that ranks higher.",
    ],
  }
}

// A service on the last night of the year before may run on into this one.
fn overlapping_services(parish: Parish, placements: Placements, events: [Event]) -> List<Clash> {
  from_eve = amendments.eve_of_year(parish, placements) + events
  overlaps.find(from_eve)
    .filter(it => placements.year.has(it.later.event.date))
    .map(it => overlapping_service(it))
}

// Ranks don't settle these, so both services stay.
fn overlapping_service(overlap: Overlap) -> Clash {
  later = describe_service(overlap.later.event.label, overlap.later.times)
  earlier = describe_service(overlap.earlier.event.label, overlap.earlier.times)
  Clash {
    date: overlap.later.event.date,
    lines: ["{later} overlaps {earlier}, in the same place.", "Both are listed, so please check."],
  }
}

fn odd_start(parish: Parish, event: Event) -> Clash? {
  times = try event.held_times()
  problem = match try clock.change_at_start(parish.zone, event.date, times) {
    :back => "comes twice as the clocks go back. The calendar has the first"
    :forward => "is skipped as the clocks go forward. The calendar puts it forward too"
  }

  Clash {
    date: event.date,
    lines: ["{describe_service(event.label, times)} starts at a time that {problem}."],
  }
}

fn holder_of(placements: Placements, date: Date) -> read Placement {
  placements.holder(date) else panic("a day is only lost or passed if an observance has it")
}

fn describe(parish: Parish, placement: Placement) -> Text {
  label = placement.observance.label
  "{label.name} {source(parish, placement.observance.rank, label)}"
}

fn describe_holder(parish: Parish, holder: Placement) -> Text {
  if holder.kept_on is some(day) and holder.is_transferred() {
    "{describe(parish, holder)}, transferred from {dates.seen_from(holder.due.date, day)}"
  } else {
    describe(parish, holder)
  }
}

fn describe_service(label: Label, times: Times) -> Text {
  "{label.name} at {times} (line {label.line})"
}

fn describe_change(event: Event) -> Text {
  was = event.amended else panic("only a service that's touched is listed")
  service = "{event.label.name} at {parish.clock_text(was.old_times.start)}"
  "{dates.without_year(was.old_date)}: {service} is {was.by.outcome()} (line {was.by.line})"
}

fn source(parish: Parish, rank: Size, label: Label) -> Text {
  "({parish.ranks[rank].name}, line {label.line})"
}

spec fn needs_explaining(placement: Placement, year: Span) -> Bool {
  due = placement.due.date
  kept_on = placement.kept_on else return year.first <= due <= year.last
  kept_on != due and (year.first <= due <= year.last or year.first <= kept_on <= year.last)
}

spec fn tells_of(clash: Clash, transfer: TransferLine) -> Bool {
  clash.date == transfer.due and any it in clash.lines { it == "Line {transfer.line} asks for it." }
}
