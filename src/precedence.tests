fn moving(due: Size, rank: Size) -> Bid { Bid { due, rank, moves: true } }
fn staying(due: Size, rank: Size) -> Bid { Bid { due, rank, moves: false } }

// The day that each bid gets in a week, or - if it gets none.
fn outcome(bids: [Bid]) -> Text {
  settle(bids, 3, 7).days.map(got => if got is some(day) { "{day}" } else { "-" }).join(" ")
}

test "the higher rank has the day, whichever comes first" {
  expect outcome([staying(2, 1), staying(2, 0)]) == "- 2"
  expect outcome([staying(2, 0), moving(2, 1)]) == "2 3"
  expect outcome([]) == ""
}

test "a tie goes to the earlier bid" {
  expect outcome([moving(2, 1), moving(2, 1), moving(2, 1)]) == "2 3 4"
}

test "a transfer passes over equal and higher ranks" {
  expect outcome([moving(0, 1), staying(0, 0), moving(1, 1), staying(2, 0)]) == "3 0 1 2"
}

test "a transfer displaces a lower rank, which may move in its turn" {
  expect outcome([staying(0, 0), moving(0, 1), moving(1, 2), staying(2, 2)]) == "0 1 3 2"
  expect outcome([staying(0, 0), moving(0, 1), staying(1, 2)]) == "0 1 -"
}

test "a transfer that finds no free day gets none" {
  expect outcome([staying(5, 0), staying(6, 0), moving(5, 1)]) == "5 6 -"
}

type DayOfWeek = Int where 0 <= it < 7
type SmallRank = Int where 0 <= it < 3

// Walks through the week, and gives each day to the best of those who are due or still waiting.
fn day_by_day(bids: [Bid]) -> List<Size?> {
  var days: List<Size?> = List.filled(bids.size, none)
  for day in 0..7 {
    var waiting = List<Size>()
    for i, bid in bids {
      if days[i] is none and (bid.due == day or (bid.moves and bid.due < day)) { waiting.push(i) }
    }

    if waiting.min_by(i => (bids[i].rank, bids[i].due != day, i)) is some(best) { days[best] = day }
  }

  days
}

test "bids are settled as in a model that goes day by day" (
  drawn: List<(DayOfWeek, SmallRank, Bool)>,
) {
  bids = drawn.map(((due, rank, moves)) => Bid { due, rank, moves })
  expect settle(bids, 3, 7).days == day_by_day(bids)
}
