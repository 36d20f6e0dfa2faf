// Puts a parish's observances on the days of a year.
import time { Date }
import ./dates
import ./parish { Observance, Parish }
import ./precedence { Bid }
import ./schedule { Occurrence, Span }

// One occurrence of an observance, and the day that it got.
pub data Placement { observance: read Observance, due: Occurrence, kept_on: Date? }

pub fn Placement.is_transferred(self) -> Bool { @kept_on is some(day) and day != @due.date }

pub type Placements {
  pub readonly year: Span,
  pub readonly period: Span,          // The year, with the one before and the one after.
  pub readonly all: List<Placement>,  // In order of the day that they're due, and then of line.
  holders: List<Size?>,
}

// The years on both sides are settled too, so that a transfer across the new year shows up in
// exactly one year's calendar. NOTES.md says how a year with no free day can defeat that.
pub fn place(parish: Parish, year: dates.Year) -> Placements {
  period = schedule.whole_years(year - 1, year + 1)
  var all = List<Placement>()
  for observance in parish.observances {
    for due in observance.schedule.occurrences(period) {
      all.push(Placement { observance, due, kept_on: none })
    }
  }

  all.sort_by_int(placement => placement.due.date.day_number())
  bids = all.map(placement => Bid {
    due: time.days_between(period.first, placement.due.date),
    rank: placement.observance.rank,
    moves: parish.ranks[placement.observance.rank].moves,
  })

  day_count = time.days_between(period.first, period.last) + 1
  settlement = precedence.settle(bids, parish.ranks.size, day_count)
  for i, day in settlement.days {
    all[i].kept_on = day.map(offset => dates.plus_days(period.first, offset))
  }

  Placements { year: schedule.whole_years(year, year), period, all, holders: settlement.holders }
}

// The observance that's kept on a day of the period.
pub fn Placements.holder(self, date: Date) -> read Placement? {
  index = try @holders[time.days_between(@period.first, date)]
  @all[index]
}
