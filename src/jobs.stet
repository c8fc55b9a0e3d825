// A menu as events in a network: what ties them together, where they clash, and the timetable that
// they make once they don't. Step i's event is its start, and is number i.
import ./bowls { Bowls }
import ./menu { Degrees, Menu }
import ./network { Clash, Contradiction, Network, Tie }
import ./timetable { Heat, Slot, Span, Timetable }

// Something that takes up the cook or the oven. The last two fields are only for the oven.
type Job { event: Size, minutes: Int, degrees: Degrees? = none, preheating: Int = 0 }

pub type Jobs { step_count: Size, hands: List<Job>, bakes: List<Job>, bowls: Bowls }

// Adds the menu's events to an empty network. Fails if a recipe is too long to begin by `earliest`,
// can't be fitted around the cook's absences, or can't wait through his spare time.
pub fn Jobs.lay_out(menu: Menu, earliest: Int?, edit network: Network) -> Jobs {
  var hands = List<Job>(), bakes = List<Job>()
  for i, step in menu.steps {
    preheating = menu.preheating_for(i)
    floor = earliest.map(time => time + preheating)
    if floor is some(time) and time > menu.dinner { fail Contradiction { choices: [] } }
    is_attended = step.hands or step.is_on_heat()
    needs = Span { start: -preheating, end: if is_attended { step.minutes } else { 0 } }
    event = network.add_event(menu.dinner, floor, needs)
    if step.hands { hands.push(Job { event, minutes: step.minutes }) }
    if step.oven is some(degrees) {
      bakes.push(Job { event, minutes: step.minutes, degrees, preheating })
    }
  }

  dinner = network.add_event(menu.dinner, menu.dinner)
  for i, step in reverse menu.steps {
    next = menu.next_step(i) else dinner
    spare = if next == dinner { menu.spare } else { 0 }
    network.add_tie(Tie { earlier: i, later: next, gap: step.minutes + spare })
    if step.may_wait is some(wait) {
      network.add_tie(Tie { earlier: next, later: i, gap: -(step.minutes + wait) })
    }
  }

  bowls = Bowls.lay_out(menu, dinner, edit network)
  for event in bowls.wash_events() { hands.push(Job { event, minutes: menu.kitchen.washing }) }

  Jobs { step_count: menu.steps.size, hands, bakes, bowls }
}

// Returns the ways of settling the clash that's most urgent, or none if there's no clash.
pub fn Jobs.worst_clash(self, network: Network) -> List<Tie>? {
  clashes = [
    worst_overlap(@hands, network),
    worst_overlap(@bakes, network),
    @bowls.worst_shortage(network),
  ]
  clashes.filter_map(clash => clash).max_by(clash => clash.urgency)?.ways
}

// Roughly how much work one call of `worst_clash` is.
pub fn Jobs.comparisons(self) -> Int { (@step_count + @hands.size + @bakes.size).pow(2) / 4 + 200 }

// Looks for two jobs that overlap, counting their preheating, and aren't bakes at the same
// temperature.
fn worst_overlap(jobs: [Job], network: Network) -> Clash? {
  var worst: Clash? = none
  spans = jobs.map(job => job.span(network))
  for i, first in jobs {
    for j, second in jobs[..i] {
      if not spans[i].overlaps(spans[j]) { continue }
      if first.degrees is not none and first.degrees == second.degrees { continue }
      urgency = network.urgency(first.event, second.event, min(spans[i].end, spans[j].end))
      if worst is some(clash) and clash.urgency >= urgency { continue }
      worst = Clash { urgency, ways: [first.before(second), second.before(first)] }
    }
  }

  worst
}

fn Job.span(self, network: Network) -> Span {
  start = network.time(@event)
  Span { start: start - @preheating, end: start + @minutes }
}

fn Job.before(self, other: Job) -> Tie {
  Tie { earlier: @event, later: other.event, gap: @minutes + other.preheating }
}

// Returns a score that's higher if the day begins later, or else if its steps do.
pub fn Jobs.lateness(self, network: Network) -> (Int, Int) {
  var begins = Int.max_value(), total = 0
  for step in 0..@step_count {
    begins = min(begins, network.time(step))
    total += network.time(step)
  }

  for bake in @bakes { begins = min(begins, bake.span(network).start) }

  (begins, total)
}

// Reads the timetable off a network that has no clashes.
pub fn Jobs.timetable(self, menu: Menu, network: Network) -> Timetable {
  slots = List.filled_by(menu.steps.size, step => Slot { start: network.time(step) })
  var day = Timetable { slots, heats: @heats(menu.kitchen.preheating, network) }
  @bowls.hand_out(network, edit day)
  day
}

// The oven stays on between bakes at one temperature, unless it could be off for more than
// `longest_idle` before it has to preheat again, or the cook goes away.
fn Jobs.heats(self, longest_idle: Int, network: Network) -> List<Heat> {
  var heats = List<Heat>()
  for bake in @bakes.sorted_by(job => job.span(network).start) {
    degrees = bake.degrees else panic("every bake has a temperature")
    Span { start, end } = bake.span(network)
    if edit heats.last() is some(heat)
        and heat.degrees == degrees
        and start - heat.end <= longest_idle
        and network.away.between(heat.end, start).is_empty() {
      heat.end = max(heat.end, end)
    } else {
      heats.push(Heat { start, end, degrees })
    }
  }

  heats
}
