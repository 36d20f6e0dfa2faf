// The rule for `transfer` lines: which of them count, which observance each one names, how that one
// bids for its new day, and why a line can't be carried out.
import time
import unicode
import ./dates { in_words }
import ./mistakes { Mistakes }
import ./parish { Parish, TransferLine }
import ./placements { Placement, Placements }
import ./precedence { Bid }
import ./schedule { Span }

// The years on both sides are settled with a year, so their lines count too.
pub fn lines_near(parish: Parish, year: dates.Year) -> List<TransferLine> {
  parish.transfers.filter(it => year - 1 <= it.due.year <= year + 1)
}

// Another year's line that can't be carried out is left out. Its observance then wants its old day
// again, which may be what another line asks for, so the rest have to be tried afresh.
pub fn still_counting(
  lines: [TransferLine],
  year: dates.Year,
  placements: Placements,
) -> List<TransferLine> {
  lines.filter(it => it.due.year == year or objection(it, placements) is none)
}

// Gives each line to the observance that it names, unless it names two or an earlier line has it.
pub fn attach(lines: [TransferLine], edit all: List<Placement>) {
  proved require every it in all { it.asked_by is none }
  claim is_attached(lines, old all, all)

  for line in lines {
    if named_by(line, all) is [at] and all[at].asked_by is none {
      all[at].asked_by = Frozen.of(line)
    }
  }
}

// A line can take the day of a lower rank, but never of an equal, even one that a clash has moved
// there. So each of the parish's ranks is split in two, and an observance with a line bids in the
// lower half, for its new day alone.
const halves_per_rank = 2

pub fn half_rank_count(parish: Parish) -> Size { halves_per_rank * parish.ranks.size }

pub fn bid_of(parish: Parish, period: Span, placement: Placement) -> Bid {
  rank = placement.observance.rank
  upper_half = halves_per_rank * rank
  if placement.asked_by is some(line) {
    return Bid { due: time.days_between(period.first, line.to), rank: upper_half + 1, moves: false }
  }

  due = time.days_between(period.first, placement.due.date)
  Bid { due, rank: upper_half, moves: parish.ranks[rank].moves }
}

// Bids are made in this order, so of two lines that ask for one day for one rank, the earlier wins.
pub fn turn_of(placement: Placement) -> Int { placement.asked_by?.line else 0 }

pub fn check(lines: [TransferLine], placements: Placements) {
  claim succeeds == every line in lines { is_carried_out(line, placements.all) }

  var found = Mistakes()
  for line in lines {
    if objection(line, placements) is some(message) { found.add(line.line, message) }
  }

  found.fail_if_any()
}

// Why a line that `attach` was given isn't carried out, if it isn't.
fn objection(line: TransferLine, placements: Placements) -> Text? {
  claim (result is none) == is_carried_out(line, placements.all)

  named = match named_by(line, placements.all) {
    [] => return matches_none(line)
    [at] => placements.all[at]
    [one, other, ..] => return matches_two(placements.all[one], placements.all[other])
  }

  earliest = named.asked_by else panic("the first line to name just one observance is given to it")
  if earliest.value != line { return is_taken(named, earliest) }
  if named.kept_on == line.to { return none }
  holder = placements.holder(line.to) else panic("a day is only lost if an observance has it")
  would_displace(line, holder)
}

// Returns positions in `all`.
fn named_by(line: TransferLine, all: [Placement]) -> List<Size> {
  claim every at in result { at < all.size and names(line, all[at]) }
  claim every at, it in all {
    if names(line, it) { result.has(at) }
  }

  claim every j in 0..result.size {
    every i in 0..j { result[i] < result[j] }
  }

  name = unicode.name_key(line.name)
  var named = List<Size>()
  for at, it in all {
    if it.due.date == line.due and unicode.name_key(it.observance.label.name) == name {
      named.push(at)
    }
  }

  named
}

fn matches_none(line: TransferLine) -> Text {
  "no observance called \"{line.name}\" is due on {in_words(line.due)}, before any clash"
}

fn matches_two(one: Placement, other: Placement) -> Text {
  "it matches both {describe(one)} and {describe(other)} on {in_words(one.due.date)}, so rename one, and keep its old name as its id"
}

fn is_taken(named: Placement, earlier: TransferLine) -> Text {
  "{describe(named)} on {in_words(earlier.due)} is already transferred by line {earlier.line}"
}

fn would_displace(line: TransferLine, holder: Placement) -> Text {
  cause = if holder.asked_by is some(other) {
    ", which line {other.line} transfers there"
  } else if holder.is_transferred() {
    ", which a clash transfers there from {in_words(holder.due.date)}"
  } else {
    ""
  }

  "{in_words(line.to)} is taken by {describe(holder)}{cause}, and a transfer never displaces an equal or a higher rank"
}

fn describe(placement: Placement) -> Text {
  "\"{placement.observance.label.name}\" (line {placement.observance.label.line})"
}

pub spec fn names(line: TransferLine, placement: Placement) -> Bool {
  placement.due.date == line.due
    and unicode.name_key(placement.observance.label.name) == unicode.name_key(line.name)
}

// The line names just one observance, which it has moved to the day that it asks for.
pub spec fn is_carried_out(line: TransferLine, all: [Placement]) -> Bool {
  any at, it in all {
    names(line, it)
      and it.asked_by?.value == line
      and it.kept_on == line.to
      and every other in 0..all.size { other == at or not names(line, all[other]) }
  }
}

// If it has a line, that's one of these, and names it.
pub spec fn is_asked_rightly(lines: [TransferLine], placement: Placement) -> Bool {
  line = placement.asked_by else return true
  lines.has(line.value) and names(line.value, placement)
}

spec fn is_attached(lines: [TransferLine], before: [Placement], after: [Placement]) -> Bool {
  after.size == before.size and every at in 0..before.size {
    after[at].observance == before[at].observance
      and after[at].due == before[at].due
      and is_asked_rightly(lines, after[at])
  }
}
