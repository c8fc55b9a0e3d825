// Everything that the cook does, in the order of doing it. The checklist and the animation both
// come from this.
import ./duties
import ./menu { Degrees, Menu }
import ./plan { Plan }

pub type Action =
  | take_off_heat(step: Size)
  | turn_oven_off
  | preheat(Degrees)
  | turn_dial(Degrees)  // With a dish still inside.
  | begin(step: Size)
  | wash(bowl: Int)
  | serve

pub data Entry { time: Int, action: Action }

pub fn agenda(plan: Plan) -> List<Entry> {
  // Every step is listed once, at its own time, and the list is in order of time.
  claim every step in 0..plan.menu.steps.size {
    result.count(entry => entry.action == :begin(step)) == 1
  }

  claim every entry in result {
    if entry.action is :begin(step) {
      step < plan.day.slots.size and entry.time == plan.day.slots[step].start
    }
  }

  claim every i in 1..result.size { result[i - 1].time <= result[i].time }

  // So is everything else that the timetable has, and nothing is made up.
  claim duties.lists_every_wash(plan.day, result)
  claim duties.lists_every_setting(plan.day, result)
  claim duties.lists_every_turning_off(plan.day, result)
  claim duties.lists_every_taking_off(plan.menu, plan.day, result)
  claim every entry in result { duties.is_called_for(plan.menu, plan.day, entry) }

  // Within one minute, nothing is listed above what has to be done before it.
  claim every j, second in result {
    every first in result[..j] {
      if first.time == second.time { not duties.has_to_precede(second.action, first.action) }
    }
  }

  claim duties.no_job_buries_a_line(plan.menu, result) by {
    duties.jobs_begin_apart(plan.menu, plan.day, result)
  }

  claim duties.no_bake_is_spoiled(plan.menu, plan.day, result) by {
    duties.heats_protect_bakes(plan.menu, plan.day, result)
  }

  claim duties.spare_time_is_left_free(plan.menu, result)
  claim duties.no_line_falls_while_away(plan.menu, result)
  claim duties.oven_is_off_while_away(plan.menu, result) by {
    duties.heats_end_before_leaving(plan.menu, plan.day, result)
  }

  claim result.last() == Entry { time: plan.menu.dinner, action: :serve }

  var entries = chores(plan)
  for step, slot in plan.day.slots {
    entries.push(Entry { time: slot.start, action: :begin(step) })
  }

  entries.sorted_by(
    entry => (
      entry.time,
      turn(entry.action, is_hands_on: hands_on_minutes(plan.menu, entry.action) > 0),
    )
  )
}

// The order of what falls in one minute. A hands-on job comes after the rest, since the cook stops
// reading once he has begun it.
table turn(action: Action, is_hands_on: Bool) -> Int {
  :take_off_heat(_)                              | _     => 0
  :turn_oven_off or :preheat(_) or :turn_dial(_) | _     => 1
  :begin(_)                                      | false => 2
  :begin(_)                                      | true  => 3
  :wash(_)                                       | _     => 4
  :serve                                         | _     => 5
}

// Returns the minutes at which the cook has to break off from an entry, if it's a hands-on job.
pub fn break_offs(menu: Menu, entries: [Entry], job: Entry) -> List<Int> {
  // Each minute in which something interrupts the job is given once, in order, and no other is.
  claim every entry in entries {
    if duties.interrupts(menu, job, entry) { result.has(entry.time) }
  }

  claim every time in result {
    any entry in entries { entry.time == time and duties.interrupts(menu, job, entry) }
  }

  claim every i in 1..result.size { result[i - 1] < result[i] }

  end = job.time + hands_on_minutes(menu, job.action)
  var times = entries.filter(entry => job.time < entry.time < end).map(entry => entry.time)
  times.sort()
  times.dedup()
  times
}

fn hands_on_minutes(menu: Menu, action: Action) -> Int {
  match action {
    :begin(step) if menu.steps[step].hands => menu.steps[step].minutes
    :wash(_) => menu.kitchen.washing
    else => 0
  }
}

// Returns all that isn't a step of a recipe.
fn chores(plan: Plan) -> List<Entry> {
  claim every entry in result { entry.action is not :begin(_) }
  claim result.has(Entry { time: plan.menu.dinner, action: :serve })
  claim duties.lists_every_wash(plan.day, result)
  claim duties.lists_every_setting(plan.day, result)
  claim duties.lists_every_turning_off(plan.day, result)
  claim duties.lists_every_taking_off(plan.menu, plan.day, result)
  claim every entry in result { duties.is_called_for(plan.menu, plan.day, entry) }

  var entries: List<Entry> = [Entry { time: plan.menu.dinner, action: :serve }]
  for step in 0..plan.menu.steps.size {
    if comes_off_heat(plan, step) {
      entries.push(Entry { time: plan.span(step).end, action: :take_off_heat(step) })
    }
  }

  for heat in plan.day.heats {
    action: Action = if is_oven_in_use(plan, heat.start) {
      :turn_dial(heat.degrees)
    } else {
      :preheat(heat.degrees)
    }

    entries.push(Entry { time: heat.start, action })
    if not plan.day.heats.any(next => next.start == heat.end) {
      entries.push(Entry { time: heat.end, action: :turn_oven_off })
    }
  }

  for wash in plan.day.washes {
    entries.push(Entry { time: wash.start, action: :wash(wash.bowl) })
  }

  entries
}

// A dish never waits in the oven or on the hob. It only stays if its next step carries straight on
// there.
fn comes_off_heat(plan: Plan, step: Size) -> Bool {
  require step < plan.menu.steps.size
  claim result == duties.has_to_come_off(plan.menu, plan.day, step)

  this = plan.menu.steps[step]
  if not this.is_on_heat() { return false }
  next = plan.menu.next_step(step) else return true
  if plan.wait_after(step) > 0 { return true }
  if this.hob { not plan.menu.steps[next].hob } else { plan.menu.steps[next].oven is none }
}

fn is_oven_in_use(plan: Plan, time: Int) -> Bool {
  claim result == duties.is_baking(plan.menu, plan.day, time)

  for i, step in plan.menu.steps {
    if step.oven is not none and plan.span(i).has(time) { return true }
  }

  false
}
