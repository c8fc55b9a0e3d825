fn events_at_noon(count: Int, floor: Int?) -> Network {
  var network = Network.new()
  for _ in 0..count { _ = network.add_event(720, floor) }
  network
}

fn Network.times(self) -> List<Int> { @events.map(event => event.time) }

test "a limit on waiting drags a later event along, and undo puts it back" {
  var network = events_at_noon(3, none)
  network.add_tie(Tie { earlier: 0, later: 1, gap: 10 })
  network.add_tie(Tie { earlier: 1, later: 0, gap: -15 })
  mark = network.mark()
  network.add_tie(Tie { earlier: 0, later: 2, gap: 60 })
  expect network.times() == [660, 675, 720]

  network.undo(mark)
  expect network.times() == [710, 720, 720]
}

test "a circle of ties blames only the choices in it" {
  var network = events_at_noon(3, none)
  network.add_tie(Tie { earlier: 1, later: 2, gap: 10 }, choice: 0)
  network.add_tie(Tie { earlier: 0, later: 1, gap: 10 }, choice: 1)
  expect network.add_tie(Tie { earlier: 1, later: 0, gap: -9 }, choice: 2) fails Contradiction {
    choices: [1, 2],
  }
}

test "a tie that closes a circle and also breaks a floor is refused" {
  var network = events_at_noon(3, 705)
  network.add_tie(Tie { earlier: 2, later: 0, gap: 10 }, choice: 0)
  network.add_tie(Tie { earlier: 1, later: 0, gap: 1 }, choice: 1)
  expect network.add_tie(Tie { earlier: 0, later: 1, gap: 5 }, choice: 2) fails Contradiction {
    choices: [1, 2],
  }
}

type Index = Int where 0 <= it < 4
type Gap = Int where -6 <= it <= 6

// Moves events a minute at a time until every tie holds. Returns none if an event falls below 705.
fn settle(ties: [Tie]) -> List<Int>? {
  var times = List.filled(4, 720)
  while ties.first_where(tie => times[tie.earlier] > times[tie.later] - tie.gap) is some(tie) {
    times[tie.earlier] -= 1
    if times[tie.earlier] < 705 { return none }
  }

  times
}

test "times match a slow model, and the ties that are blamed can't hold" (
  drawn: List<(Index, Index, Gap)>,
) {
  var network = events_at_noon(4, 705), kept = List<Tie>()
  for (earlier, later, gap) in drawn {
    tie = Tie { earlier, later, gap }
    mark = network.mark()
    kept.push(tie)
    network.add_tie(tie, choice: kept.size - 1) catch contradiction {
      expect settle(contradiction.choices.map(choice => kept[choice])) is none
      network.undo(mark)
      _ = kept.pop()
    }

    expect settle(kept) == network.times()
  }
}
