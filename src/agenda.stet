// Everything that the cook does, in the order of doing it. The checklist and the animation both
// come from this.
import ./duties
import ./menu { Degrees }
import ./plan { Plan }

pub type Action =
  | take_off_heat(step: Size)
  | turn_oven_off
  | preheat(Degrees)
  | turn_dial(Degrees)  // With a dish still inside.
  | begin(step: Size)
  | wash(bowl: Int)
  | serve

pub data Entry { time: Int, action: Action }

pub fn agenda(plan: Plan) -> List<Entry> {
  // Every step is listed once, at its own time, and the list is in order of time.
  claim every step in 0..plan.menu.steps.size {
    result.count(entry => entry.action == :begin(step)) == 1
  }

  claim every entry in result {
    if entry.action is :begin(step) {
      step < plan.day.slots.size and entry.time == plan.day.slots[step].start
    }
  }

  claim every i in 1..result.size { result[i - 1].time <= result[i].time }

  // So is everything else that the timetable has, and nothing is made up.
  claim duties.lists_every_wash(plan.day, result)
  claim duties.lists_every_setting(plan.day, result)
  claim duties.lists_every_turning_off(plan.day, result)
  claim duties.lists_every_taking_off(plan.menu, plan.day, result)
  claim every entry in result { duties.is_called_for(plan.menu, plan.day, entry) }

  // Within one minute, nothing is listed above what has to be done before it.
  claim every j, second in result {
    every first in result[..j] {
      if first.time == second.time { not duties.has_to_precede(second.action, first.action) }
    }
  }

  claim duties.no_job_buries_a_line(plan.menu, result)

  claim duties.no_bake_is_spoiled(plan.menu, plan.day, result) by {
    duties.heats_protect_bakes(plan.menu, plan.day, result)
  }

  claim duties.oven_is_never_left_on(plan.menu, result) by {
    duties.last_heat_turns_it_off(plan.menu, plan.day, result)
  }

  claim result.last() == Entry { time: plan.menu.dinner, action: :serve }

  var entries = chores(plan)
  for step, slot in plan.day.slots {
    entries.push(Entry { time: slot.start, action: :begin(step) })
  }

  entries.sorted_by(entry => (entry.time, turn(entry.action)))
}

// The order of what falls in one minute. A step comes before a wash, since it may empty the bowl.
table turn(action: Action) -> Int {
  :take_off_heat(_)                              => 0
  :turn_oven_off or :preheat(_) or :turn_dial(_) => 1
  :begin(_)                                      => 2
  :wash(_)                                       => 3
  :serve                                         => 4
}

// Returns all that isn't a step of a recipe.
fn chores(plan: Plan) -> List<Entry> {
  claim every entry in result { entry.action is not :begin(_) }
  claim result.has(Entry { time: plan.menu.dinner, action: :serve })
  claim duties.lists_every_wash(plan.day, result)
  claim duties.lists_every_setting(plan.day, result)
  claim duties.lists_every_turning_off(plan.day, result)
  claim duties.lists_every_taking_off(plan.menu, plan.day, result)
  claim every entry in result { duties.is_called_for(plan.menu, plan.day, entry) }

  var entries: List<Entry> = [Entry { time: plan.menu.dinner, action: :serve }]
  for step in 0..plan.menu.steps.size {
    if comes_off_heat(plan, step) {
      entries.push(Entry { time: plan.span(step).end, action: :take_off_heat(step) })
    }
  }

  for heat in plan.day.heats {
    action: Action = if is_oven_in_use(plan, heat.start) {
      :turn_dial(heat.degrees)
    } else {
      :preheat(heat.degrees)
    }

    entries.push(Entry { time: heat.start, action })
    if not plan.day.heats.any(next => next.start == heat.end) {
      entries.push(Entry { time: heat.end, action: :turn_oven_off })
    }
  }

  for wash in plan.day.washes {
    entries.push(Entry { time: wash.start, action: :wash(wash.bowl) })
  }

  entries
}

// A dish never waits in the oven or on the hob. It only stays if its next step carries straight on
// there.
fn comes_off_heat(plan: Plan, step: Size) -> Bool {
  require step < plan.menu.steps.size
  claim result == duties.has_to_come_off(plan.menu, plan.day, step)

  this = plan.menu.steps[step]
  if not this.hob and this.oven is none { return false }
  next = plan.menu.next_step(step) else return true
  if plan.wait_after(step) > 0 { return true }
  if this.hob { not plan.menu.steps[next].hob } else { plan.menu.steps[next].oven is none }
}

fn is_oven_in_use(plan: Plan, time: Int) -> Bool {
  claim result == duties.is_baking(plan.menu, plan.day, time)

  for i, step in plan.menu.steps {
    if step.oven is not none and plan.span(i).has(time) { return true }
  }

  false
}
