// The days that observances get, once a year's clashes are settled.
import time { Date }
import ./parish { Observance, TransferLine }
import ./schedule { Occurrence, Span }

// One occurrence of an observance, and the day that it got.
pub data Placement {
  observance: read Observance,
  due: Occurrence,
  kept_on: Date?,
  asked_by: Frozen<TransferLine>? = none,  // The line that chose its day, if one did.
}

pub fn Placement.is_transferred(self) -> Bool { @kept_on is some(day) and day != @due.date }

// Whether it's due in the year or kept in it.
pub fn Placement.is_of(self, year: Span) -> Bool {
  year.has(@due.date) or (@kept_on is some(date) and year.has(date))
}

pub type Placements {
  pub readonly year: Span,
  pub readonly period: Span,  // The year, with the one before and the one after.
  // By the day that they're due and their line, and last those with a `transfer`, by its line.
  pub readonly all: List<Placement>,
  pub readonly holders: List<Size?>,  // For each day of the period, a position in `all`.
}
  claim @year.first <= @year.last
  claim holders_agree(@period, @all, @holders)
  claim displace_no_equal(@all)

pub fn Placements.new(
  year: Span,
  period: Span,
  take all: List<Placement>,
  take holders: List<Size?>,
) -> Placements {
  proved require year.first <= year.last,
    holders_agree(period, all, holders),
    displace_no_equal(all)

  Placements { year, period, all, holders }
}

// The observance that's kept on a day of the period.
pub fn Placements.holder(self, date: Date) -> read Placement? {
  claim if result is some(holder) { @all.has(holder) and holder.kept_on == date }
  claim every placement in @all {
    if placement.kept_on == date { result == placement }
  }

  index = try @holders[time.days_between(@period.first, date)]
  @all[index]
}

// `holders` agrees with `all`, so no day has two observances.
spec fn holders_agree(period: Span, all: [Placement], holders: [Size?]) -> Bool {
  (every i, placement in all {
    if placement.kept_on is some(date) {
      holders.get(time.days_between(period.first, date)) == some(some(i))
    }
  })
    and every day, holder in holders {
      if holder is some(i) {
        i < all.size
          and all[i].kept_on is some(date)
          and time.days_between(period.first, date) == day
      }
    }
}

// A transferred observance never takes a day on which one of equal or higher rank is due, unless a
// line transfers that one away.
spec fn displace_no_equal(all: [Placement]) -> Bool {
  every moved in all {
    every other in all {
      if moved.kept_on == other.due.date
          and other.due.date != moved.due.date
          and other.asked_by is none {
        other.observance.rank > moved.observance.rank
      }
    }
  }
}
