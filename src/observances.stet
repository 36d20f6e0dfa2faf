// Puts a parish's observances on the days of a year.
import time { Date }
import ./dates
import ./parish { Label, Parish, TransferLine }
import ./placements { Placement, Placements }
import ./precedence
import ./schedule { Span }
import ./transfers

// The years on both sides are settled too, so that a transfer across the new year shows up in
// exactly one year's calendar, unless `too_full` refuses one of the two years.
pub fn place(parish: Parish, year: dates.Year) -> Placements {
  claim if succeeds { result.year == schedule.whole_years(year, year) }
  claim if succeeds { result.period == schedule.whole_years(year - 1, year + 1) }

  claim if succeeds { has_all_that_are_due(parish, result.period, result.all) }
  claim if succeeds {
    every placement in result.all {
      if placement.asked_by is none { goes_by_rank(parish, result, placement) }
    }
  }

  // Any other is where a line that names it asks.
  claim if succeeds {
    every placement in result.all {
      if placement.asked_by is some(line) {
        parish.transfers.has(line.value)
          and transfers.names(line.value, placement)
          and placement.kept_on == line.to
      }
    }
  }

  // Each of the year's lines names just one observance, and is the line that moves it.
  claim if succeeds {
    every line in parish.transfers {
      if line.due.year == year { transfers.is_carried_out(line, result.all) }
    }
  }

  // The year is settled again for as long as `transfer` lines drop out.
  var lines = transfers.lines_near(parish, year)
  loop {
    invariant every line in lines { parish.transfers.has(line) }
    invariant every line in parish.transfers { line.due.year != year or lines.has(line) }

    placements = place_with(parish, year, lines)
    left = transfers.still_counting(lines, year, placements)
    if left.size == lines.size {
      transfers.check(lines, placements)
      return placements
    }

    lines = left
  }
}

// An observance gets no day if its line asks for one that it can't have.
fn place_with(parish: Parish, year: dates.Year, lines: [TransferLine]) -> Placements {
  from parish
  claim result.year == schedule.whole_years(year, year)
  claim result.period == schedule.whole_years(year - 1, year + 1)
  claim has_all_that_are_due(parish, result.period, result.all)
  claim every placement in result.all {
    if placement.asked_by is none { goes_by_rank(parish, result, placement) }
  }

  claim every placement in result.all { transfers.is_asked_rightly(lines, placement) }

  period = schedule.whole_years(year - 1, year + 1)
  var all = all_that_are_due(parish, period)
  transfers.attach(lines, edit all)
  prove has_all_that_are_due(parish, period, all)

  all.sort_by_int(placement => transfers.turn_of(placement))
  prove has_all_that_are_due(parish, period, all)
  bids = all.map(placement => transfers.bid_of(parish, period, placement))
  day_count = time.days_between(period.first, period.last) + 1
  settlement = precedence.settle(bids, transfers.half_rank_count(parish), day_count)
  for i, day in settlement.days {
    all[i].kept_on = day.map(offset => dates.plus_days(period.first, offset))
  }

  placements = Placements(schedule.whole_years(year, year), period, all, settlement.holders)

  // Taking the rule in parts spares the prover a long search.
  prove every i, it in placements.all { bids[i] == transfers.bid_of(parish, period, it) }
  prove every it in placements.all {
    it.asked_by is not none or has_day_or_lost_fairly(placements, it)
  }

  prove every it in placements.all {
    if it.asked_by is none and rank_moves(parish, it) { passes_no_free_day(placements, it) }
  }

  placements
}

// They're in order of the day that they're due, and then of line.
fn all_that_are_due(parish: Parish, period: Span) -> List<Placement> {
  claim has_all_that_are_due(parish, period, result)
  claim every placement in result { placement.asked_by is none }

  var all = List<Placement>()
  for at, observance in parish.observances {
    invariant every it in all { it.asked_by is none and is_due(parish, period, it) }
    invariant every done in parish.observances[..at] {
      every due in done.schedule.occurrences(period) {
        any it in all { it.observance == done and it.due == due }
      }
    }

    occurrences = observance.schedule.occurrences(period)
    all.append(occurrences.map(due => Placement { observance, due, kept_on: none }))
  }

  all.sort_by_int(placement => placement.due.date.day_number())
  all
}

// If every day of the year ends with some observance waiting, returns the earliest line that still
// waits on the last. Next year's run starts from this 1 January with nothing waiting, so it only
// falls into step with this one after a day that ends that way.
pub fn too_full(parish: Parish, placements: Placements) -> Label? {
  claim (result is not none) == is_never_clear(parish, placements)
  claim if result is some(named) {
    (any it in placements.all {
      it.observance.label == named and is_waiting(parish, it, placements.year.last)
    })
      and every it in placements.all {
        if is_waiting(parish, it, placements.year.last) { named.line <= it.observance.label.line }
      }
  }

  year = placements.year
  delayed = placements.all.filter(it => {
    parish.ranks[it.observance.rank].moves and it.asked_by is none and it.kept_on != it.due.date
  })

  for date in year.first.through(year.last) {
    if not delayed.any(it => is_outstanding(it, date)) { return none }
  }

  left = delayed.filter(it => is_outstanding(it, year.last))
  left.min_by(it => it.observance.label.line)?.observance.label
}

// It has been due by the end of this day, and hasn't been kept.
fn is_outstanding(placement: Placement, date: Date) -> Bool {
  placement.due.date <= date and not (placement.kept_on is some(day) and day <= date)
}

pub spec fn is_never_clear(parish: Parish, placements: Placements) -> Bool {
  every date in placements.year.first.through(placements.year.last) {
    any placement in placements.all { is_waiting(parish, placement, date) }
  }
}

// One is waiting when the day that it lost ends, but not when its new day ends. One that a
// `transfer` line moves has lost no day.
spec fn is_waiting(parish: Parish, placement: Placement, date: Date) -> Bool {
  rank_moves(parish, placement) and placement.asked_by is none and match placement.kept_on {
    some(new_day) => placement.due.date <= date < new_day
    none => placement.due.date <= date
  }
}

spec fn rank_moves(parish: Parish, placement: Placement) -> Bool {
  parish.ranks.get(placement.observance.rank) is some(rank) and rank.moves
}

// Every day that a typed line is due takes part, and no other.
spec fn has_all_that_are_due(parish: Parish, period: Span, all: [Placement]) -> Bool {
  (every observance in parish.observances {
    every due in observance.schedule.occurrences(period) {
      any placement in all { placement.observance == observance and placement.due == due }
    }
  }) and every placement in all { is_due(parish, period, placement) }
}

spec fn is_due(parish: Parish, period: Span, placement: Placement) -> Bool {
  parish.observances.has(placement.observance)
    and placement.observance.schedule.occurrences(period).has(placement.due)
}

// It only leaves its day if it loses it and its rank moves, and then for the very next free day.
spec fn goes_by_rank(parish: Parish, placements: Placements, placement: Placement) -> Bool {
  has_day_or_lost_fairly(placements, placement)
    and (if placement.kept_on is some(date) and date != placement.due.date {
      rank_moves(parish, placement) and date > placement.due.date
    } else {
      true
    })
    and (not rank_moves(parish, placement) or passes_no_free_day(placements, placement))
}

// Its own day goes to a higher rank, or to one of its own rank that's due on it, such as itself.
spec fn has_day_or_lost_fairly(placements: Placements, placement: Placement) -> Bool {
  any winner in placements.all {
    winner.kept_on == placement.due.date
      and (winner.observance.rank < placement.observance.rank
        or (winner.observance.rank == placement.observance.rank
          and winner.due.date == placement.due.date
          and winner.asked_by is none))
  }
}

// An equal or a higher rank has every day from its own until the one that it got. If it got none,
// that's so of all the days that were left. No `transfer` line for an equal keeps it waiting.
spec fn passes_no_free_day(placements: Placements, placement: Placement) -> Bool {
  first = placements.period.first
  last = placement.kept_on else placements.period.last
  every day in time.days_between(first, placement.due.date)..=time.days_between(first, last) {
    placements.holders.get(day) is some(some(index))
      and placements.all.get(index) is some(holder)
      and (holder.observance.rank < placement.observance.rank
        or (holder.observance.rank == placement.observance.rank and holder.asked_by is none))
  }
}
