// A menu as events in a network: what ties them together, where they clash, and the timetable that
// they make once they don't. Step i's event is its start, and is number i.
import ./bowls { Bowls }
import ./menu { Degrees, Menu }
import ./network { Clash, Contradiction, Network, Tie }
import ./timetable { Heat, Slot, Timetable }

// Something that takes up the cook or the oven. `degrees` is none for the cook.
type Job { event: Size, minutes: Int, degrees: Degrees? = none }

pub type Jobs {
  step_count: Size,
  preheating: Int,
  hands: List<Job>,
  bakes: List<Job>,
  bowls: Bowls,
}

// Adds the menu's events to an empty network. Fails if a recipe is too long to begin by `earliest`.
pub fn Jobs.lay_out(menu: Menu, earliest: Int?, edit network: Network) -> Jobs {
  var hands = List<Job>(), bakes = List<Job>()
  for step in menu.steps {
    lead = if step.oven is none { 0 } else { menu.kitchen.preheating }
    floor = earliest.map(time => time + lead)
    if floor is some(time) and time > menu.dinner { fail Contradiction { choices: [] } }
    event = network.add_event(menu.dinner, floor)
    if step.hands { hands.push(Job { event, minutes: step.minutes }) }
    if step.oven is some(degrees) { bakes.push(Job { event, minutes: step.minutes, degrees }) }
  }

  dinner = network.add_event(menu.dinner, menu.dinner)
  for i, step in reverse menu.steps {
    next = menu.next_step(i) else dinner
    network.add_tie(Tie { earlier: i, later: next, gap: step.minutes })
    if step.may_wait is some(wait) {
      network.add_tie(Tie { earlier: next, later: i, gap: -(step.minutes + wait) })
    }
  }

  bowls = Bowls.lay_out(menu, dinner, edit network)
  for event in bowls.wash_events() { hands.push(Job { event, minutes: menu.kitchen.washing }) }

  Jobs { step_count: menu.steps.size, preheating: menu.kitchen.preheating, hands, bakes, bowls }
}

// Returns the ways of settling the clash that's nearest to dinner, or none if there's no clash.
pub fn Jobs.last_clash(self, network: Network) -> List<Tie>? {
  clashes = [
    last_overlap(@hands, 0, network),
    last_overlap(@bakes, @preheating, network),
    @bowls.last_shortage(network),
  ]
  clashes.filter_map(clash => clash).max_by(clash => clash.time)?.ways
}

// Roughly how much work one call of `last_clash` is.
pub fn Jobs.comparisons(self) -> Int { (@step_count + @hands.size + @bakes.size).pow(2) / 4 + 200 }

// Looks for two jobs that are less than `rest` apart, and aren't bakes at the same temperature.
fn last_overlap(jobs: [Job], rest: Int, network: Network) -> Clash? {
  var last: Clash? = none
  starts = jobs.map(job => network.time(job.event))
  for i, first in jobs {
    for j, second in jobs[..i] {
      end = min(starts[i] + first.minutes, starts[j] + second.minutes)
      if end + rest <= max(starts[i], starts[j]) { continue }
      if first.degrees is not none and first.degrees == second.degrees { continue }
      if last is some(clash) and clash.time >= end { continue }
      last = Clash { time: end, ways: [first.before(second, rest), second.before(first, rest)] }
    }
  }

  last
}

fn Job.before(self, other: Job, rest: Int) -> Tie {
  Tie { earlier: @event, later: other.event, gap: @minutes + rest }
}

// Returns a score that's higher if the day begins later, or else if its steps do.
pub fn Jobs.lateness(self, network: Network) -> (Int, Int) {
  var begins = Int.max_value(), total = 0
  for step in 0..@step_count {
    begins = min(begins, network.time(step))
    total += network.time(step)
  }

  for bake in @bakes { begins = min(begins, network.time(bake.event) - @preheating) }

  (begins, total)
}

// Reads the timetable off a network that has no clashes.
pub fn Jobs.timetable(self, menu: Menu, network: Network) -> Timetable {
  slots = List.filled_by(menu.steps.size, step => Slot { start: network.time(step) })
  var day = Timetable { slots, heats: @heats(network) }
  @bowls.hand_out(network, edit day)
  day
}

// The oven stays on between bakes at one temperature, unless it would stand empty for more than
// twice its preheating time.
fn Jobs.heats(self, network: Network) -> List<Heat> {
  var heats = List<Heat>()
  for bake in @bakes.sorted_by(job => network.time(job.event)) {
    degrees = bake.degrees else panic("every bake has a temperature")
    start = network.time(bake.event)
    end = start + bake.minutes
    if edit heats.last() is some(heat)
        and heat.degrees == degrees
        and start - heat.end <= 2 * @preheating {
      heat.end = max(heat.end, end)
    } else {
      heats.push(Heat { start: start - @preheating, end, degrees })
    }
  }

  heats
}
