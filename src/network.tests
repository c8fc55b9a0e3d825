import random
import ./menu { Menu }
import ./model
import ./samples { slow_tick }

fn events_at_noon(count: Int, floor: Int?) -> Network {
  var network = Network.new(Away.new(Menu { dinner: 720, dishes: [], steps: [] }))
  for _ in 0..count { _ = network.add_event(720, floor) }
  network
}

fn Network.times(self) -> List<Int> { @events.map(event => event.time) }

test "a limit on waiting drags a later event along, and undo puts it back" {
  var network = events_at_noon(3, none)
  network.add_tie(Tie { earlier: 0, later: 1, gap: 10 })
  network.add_tie(Tie { earlier: 1, later: 0, gap: -15 })
  mark = network.mark()
  network.add_tie(Tie { earlier: 0, later: 2, gap: 60 })
  expect network.times() == [660, 675, 720]

  network.undo(mark)
  expect network.times() == [710, 720, 720]
}

test "a circle of ties blames only the choices in it" {
  var network = events_at_noon(3, none)
  network.add_tie(Tie { earlier: 1, later: 2, gap: 10 }, choice: 0)
  network.add_tie(Tie { earlier: 0, later: 1, gap: 10 }, choice: 1)
  expect network.add_tie(Tie { earlier: 1, later: 0, gap: -9 }, choice: 2) fails Contradiction {
    choices: [1, 2],
  }
}

test "a tie that closes a circle and also breaks a floor is refused" {
  var network = events_at_noon(3, 705)
  network.add_tie(Tie { earlier: 2, later: 0, gap: 10 }, choice: 0)
  network.add_tie(Tie { earlier: 1, later: 0, gap: 1 }, choice: 1)
  expect network.add_tie(Tie { earlier: 0, later: 1, gap: 5 }, choice: 2) fails Contradiction {
    choices: [1, 2],
  }
}

type Index = Int where 0 <= it < 4
type Gap = Int where -6 <= it <= 6

// Moves events a minute at a time until every tie holds. Returns none if an event falls below 705.
fn settle(ties: [Tie]) -> List<Int>? {
  var times = List.filled(4, 720)
  while ties.first_where(tie => times[tie.earlier] > times[tie.later] - tie.gap) is some(tie) {
    times[tie.earlier] -= 1
    if times[tie.earlier] < 705 { return none }
  }

  times
}

test "times match a slow model, and the ties that are blamed can't hold" (
  drawn: List<(Index, Index, Gap)>,
) {
  var network = events_at_noon(4, 705), kept = List<Tie>()
  for (earlier, later, gap) in drawn {
    tie = Tie { earlier, later, gap }
    mark = network.mark()
    kept.push(tie)
    network.add_tie(tie, choice: kept.size - 1) catch contradiction {
      expect settle(contradiction.choices.map(choice => kept[choice])) is none
      network.undo(mark)
      _ = kept.pop()
    }

    expect settle(kept) == network.times()
  }
}

// Moves four jobs a tick at a time until every tie holds and none is in an absence. Dinner is the
// fifth event. Returns none once one has gone back further than four could need to.
fn settle_around(menu: Menu, lengths: [Int], ties: [Tie]) -> List<Int>? {
  var times = List.filled(5, Int(menu.dinner))
  while ties.first_where(tie => {
    time = times[tie.earlier]
    time > times[tie.later] - tie.gap
      or not model.is_home(menu, slow_tick, time, time + lengths[tie.earlier])
  }) is some(tie) {
    times[tie.earlier] -= slow_tick
    if times[tie.earlier] < -12 * 24 * 60 { return none }
  }

  times
}

test "times match a slow model around absences, with no floor to stop a circle of ties" {
  set_time_limit(120s)
  for seed in 0..500 {
    var rng = random.new(u64(seed))
    menu = samples.slow_menu(u64(seed), most_steps: 2)
    lengths = List.filled_by(4, _ => slow_tick * rng.between(1, 3))
    var network = Network.new(Away.new(menu)), required = List<Tie>(), chosen = List<Tie>()
    for end in lengths {
      _ = network.add_event(menu.dinner, none, needs: Span { start: 0, end })
    }

    dinner = network.add_event(menu.dinner, menu.dinner)
    for event, gap in lengths { required.push(Tie { earlier: event, later: dinner, gap }) }
    if settle_around(menu, lengths, required) is none { continue }
    for tie in required { network.add_tie(tie) }

    for _ in 0..10 {
      // Half of the ties limit the wait that the one before began.
      gap = slow_tick * rng.below(14)
      tie = if chosen.last() is some(last) and rng.chance(0.5) {
        Tie { earlier: last.later, later: last.earlier, gap: -last.gap - gap % 360 }
      } else {
        Tie { earlier: rng.below(4), later: rng.below(4), gap }
      }

      mark = network.mark()
      chosen.push(tie)
      network.add_tie(tie, choice: chosen.size - 1) catch contradiction {
        blamed = contradiction.choices.map(choice => chosen[choice])
        expect settle_around(menu, lengths, required + blamed) is none
        network.undo(mark)
        _ = chosen.pop()
      }

      expect settle_around(menu, lengths, required + chosen) == network.times()
    }
  }
}
