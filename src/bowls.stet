// Shares out the bowls, and decides which of them need washing.
//
// Each use of a bowl is followed by a wash. That starts out after dinner, where it's in nobody's
// way, and is only brought forward if the bowls run short.
import ./menu { Menu }
import ./network { Clash, Network, Tie }
import ./timetable { Span, Timetable, Wash }

// A run of steps in one bowl, from `first` to `last`, and the event at which its wash begins.
type Use { first: Size, last: Size, wash: Size }

pub type Bowls { count: Int, washing: Int, uses: List<Use> = [] }

pub fn Bowls.lay_out(menu: Menu, dinner: Size, edit network: Network) -> Bowls {
  var bowls = Bowls { count: menu.kitchen.bowls, washing: menu.kitchen.washing }, first: Size = 0
  for step in 0..menu.steps.size {
    if menu.takes_bowl(step) { first = step }
    if not menu.empties_bowl(step) { continue }

    // The washes queue up after dinner, so that those that stay there don't clash with each other.
    needs = Span { start: 0, end: bowls.washing }
    wash = network.add_event(menu.dinner + bowls.uses.size * bowls.washing, none, needs)
    network.add_tie(Tie { earlier: menu.next_step(step) else dinner, later: wash, gap: 0 })
    bowls.uses.push(Use { first, last: step, wash })
  }

  bowls
}

pub fn Bowls.wash_events(self) -> List<Size> { @uses.map(use => use.wash) }

// Looks for a time at which a bowl is wanted while all of them are full or dirty.
pub fn Bowls.worst_shortage(self, network: Network) -> Clash? {
  var worst: Clash? = none
  latest_first = @uses.sorted_by(use => -network.time(use.first))
  for i, wanted in latest_first {
    time = network.time(wanted.first)
    holders = latest_first[i..].filter(use => network.time(use.wash) + @washing > time)
    if holders.size <= @count { continue }
    urgency = network.urgency(wanted.first, holders[1].wash, time)
    if worst is some(clash) and clash.urgency >= urgency { continue }
    worst = Clash { urgency, ways: @handovers(holders[..=@count]) }
  }

  worst
}

// Of more uses than there are bowls, one has to be washed up before another begins.
fn Bowls.handovers(self, uses: [Use]) -> List<Tie> {
  var ways = List<Tie>()
  for giver in uses {
    for taker in uses {
      if giver != taker {
        ways.push(Tie { earlier: giver.wash, later: taker.first, gap: @washing })
      }
    }
  }

  ways
}

// Gives each use a bowl, from a network that has no shortage. Unused bowls go first, so that
// there's no more washing than there has to be.
pub fn Bowls.hand_out(self, network: Network, edit day: Timetable) {
  var washed_at = List<Int>()  // For each bowl that has been used, when its next wash would begin.
  for use in @uses.sorted_by(use => network.time(use.first)) {
    var index = washed_at.size
    if index < @count {
      washed_at.push(network.time(use.wash))
    } else {
      index = washed_at.find_min_by(time => time) else panic("there's at least one bowl")
      day.washes.push(Wash { start: washed_at[index], bowl: index + 1 })
      washed_at[index] = network.time(use.wash)
    }

    for step in use.first..=use.last { day.slots[step].bowl = index + 1 }
  }
}
