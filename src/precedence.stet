// Decides which observance has each day. Days are counted from the start of the period that's being
// settled, and an observance is known by its position in the list of bids.

// An observance that asks for its own day. Rank 0 is the highest.
pub data Bid { due: Size, rank: Size, moves: Bool }

pub data Settlement {
  holders: List<Size?>,  // For each day, the bid that has it.
  days: List<Size?>,     // For each bid, the day that it got.
}

// Of two bids of one rank, the earlier in the list is served first.
pub fn settle(bids: [Bid], rank_count: Size, day_count: Size) -> Settlement {
  require every bid in bids { bid.due < day_count and bid.rank < rank_count }
  claim result.holders.size == day_count and is_one_to_one(bids, result)

  // A transferred observance never takes a day on which one of equal or higher rank is due.
  claim every i, bid in bids {
    if result.days[i] is some(day) and day != bid.due {
      every other in bids {
        if other.due == day { other.rank > bid.rank }
      }
    }
  }

  // An observance only leaves its day if its rank moves, and never for an earlier day.
  claim every i, bid in bids {
    if result.days[i] is some(day) and day != bid.due { bid.moves and day > bid.due }
  }

  claim every i in 0..bids.size { has_day_or_lost_fairly(bids, result, i) }
  claim every i in 0..bids.size { passes_no_free_day(bids, result, i) }

  var settlement = Settlement {
    holders: List.filled(day_count, none),
    days: List.filled(bids.size, none),
  }

  // Ranks are served from the top, so every day that's taken is held by an equal or a higher rank.
  // A whole rank gets its own days before any of it moves, or a transfer could displace an equal.
  for rank in 0..rank_count {
    invariant every j in 0..bids.size {
      if bids[j].rank < rank { is_served(bids, settlement, j) } else { settlement.days[j] is none }
    }

    settlement.give_own_days(bids, rank)
    settlement.give_later_days(bids, rank)
  }

  settlement
}

fn Settlement.give_own_days(edit self, bids: [Bid], rank: Size) {
  proved require is_one_to_one(bids, self), every bid in bids { bid.due < @holders.size }
  proved require every j in 0..bids.size {
    if bids[j].rank >= rank { @days[j] is none }
  }

  claim is_one_to_one(bids, self) and only_adds(old self, self)
  claim every j in 0..bids.size {
    if bids[j].rank == rank {
      has_day_or_lost_fairly(bids, self, j) and (@days[j] is none or @days[j] == bids[j].due)
    } else {
      @days[j] == (old @days)[j]
    }
  }

  for i, bid in bids {
    if bid.rank == rank and @holders[bid.due] is none { @give(bid.due, i) }
  }
}

fn Settlement.give_later_days(edit self, bids: [Bid], rank: Size) {
  proved require is_one_to_one(bids, self), every bid in bids { bid.due < @holders.size }
  proved require every j in 0..bids.size {
    (if bids[j].rank <= rank { has_day_or_lost_fairly(bids, self, j) } else { @days[j] is none })
      and (if bids[j].rank == rank { @days[j] is none or @days[j] == bids[j].due } else { true })
  }

  claim is_one_to_one(bids, self) and only_adds(old self, self)
  claim every j in 0..bids.size {
    if bids[j].rank == rank { is_served(bids, self, j) } else { @days[j] == (old @days)[j] }
  }

  for i, bid in bids {
    if bid.rank == rank and bid.moves and @days[i] is none {
      if @next_free_day(bid.due) is some(day) { @give(day, i) }
    }
  }
}

fn Settlement.give(edit self, day: Size, bid: Size) {
  @holders[day] = bid
  @days[bid] = day
}

fn Settlement.next_free_day(self, start: Size) -> Size? {
  claim if result is some(day) { start <= day < @holders.size and @holders[day] is none }
  claim every day in start..(result else @holders.size) { @holders[day] is not none }

  for day in start..@holders.size {
    if @holders[day] is none { return day }
  }

  none
}

// The two lists agree, so no day has two observances and no observance has two days.
spec fn is_one_to_one(bids: [Bid], settlement: Settlement) -> Bool {
  settlement.days.size == bids.size
    and (every i, got in settlement.days {
      if got is some(day) {
        day < settlement.holders.size and settlement.holders[day] == i
      }
    })
    and (every day, holder in settlement.holders {
      if holder is some(i) { i < bids.size and settlement.days[i] == day }
    })
}

// A bid's own day goes to itself, to a higher rank, or to an earlier equal that's due on it too.
spec fn has_day_or_lost_fairly(bids: [Bid], settlement: Settlement, i: Int) -> Bool {
  bid = bids.get(i) else return false
  some(some(holder)) = settlement.holders.get(bid.due) else return false
  winner = bids.get(holder) else return false
  winner.rank < bid.rank or (winner.rank == bid.rank and winner.due == bid.due and holder <= i)
}

// A bid that moves only passes days that an equal or a higher rank holds. If it got no day, that's
// so of all the days that were left.
spec fn passes_no_free_day(bids: [Bid], settlement: Settlement, i: Int) -> Bool {
  bid = bids.get(i) else return false
  got = settlement.days.get(i) else return false
  if bid.moves {
    every day in bid.due..(got else settlement.holders.size) {
      settlement.holders.get(day) is some(some(holder))
        and bids.get(holder) is some(winner)
        and winner.rank <= bid.rank
    }
  } else {
    true
  }
}

// Days were only given out, and none was taken back.
spec fn only_adds(before: Settlement, after: Settlement) -> Bool {
  after.holders.size == before.holders.size
    and every day, holder in before.holders { holder is none or after.holders[day] == holder }
}

// All that's promised about one bid, which stays true while lower ranks are served.
spec fn is_served(bids: [Bid], settlement: Settlement, i: Int) -> Bool {
  bid = bids.get(i) else return false
  got = settlement.days.get(i) else return false
  has_day_or_lost_fairly(bids, settlement, i)
    and passes_no_free_day(bids, settlement, i)
    and if got is some(day) and day != bid.due {
      bid.moves
        and day > bid.due
        and every other in bids { other.due != day or other.rank > bid.rank }
    } else {
      true
    }
}
