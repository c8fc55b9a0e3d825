// What the cook has to be told besides the steps, for the prover. Like rules, this calls none of
// the program's code.
import ./agenda { Action, Entry }
import ./menu { Menu }
import ./rules { end, has_next, is_already_in, start }
import ./timetable { Heat, Timetable }

pub spec fn lists_every_wash(day: Timetable, entries: [Entry]) -> Bool {
  every wash in day.washes {
    any entry in entries {
      entry.time == wash.start and entry.action == :wash(wash.bowl)
    }
  }
}

pub spec fn lists_every_setting(day: Timetable, entries: [Entry]) -> Bool {
  every heat in day.heats {
    any entry in entries {
      entry.time == heat.start and sets_oven_to(entry.action, heat.degrees)
    }
  }
}

pub spec fn lists_every_turning_off(day: Timetable, entries: [Entry]) -> Bool {
  every heat in day.heats {
    if not is_set_at(day, heat.end) {
      any entry in entries { entry.time == heat.end and entry.action == :turn_oven_off }
    }
  }
}

pub spec fn lists_every_taking_off(menu: Menu, day: Timetable, entries: [Entry]) -> Bool {
  every step in 0..menu.steps.size {
    if has_to_come_off(menu, day, step) {
      any entry in entries {
        entry.time == end(menu, day, step) and entry.action == :take_off_heat(step)
      }
    }
  }
}

// The entry is something that the timetable has at that time.
pub spec fn is_called_for(menu: Menu, day: Timetable, entry: Entry) -> Bool {
  time = entry.time
  match entry.action {
    :begin(step) => step < menu.steps.size and time == start(day, step)
    :take_off_heat(step) =>
      step < menu.steps.size and has_to_come_off(menu, day, step) and time == end(menu, day, step)
    :wash(bowl) => any wash in day.washes { wash.start == time and wash.bowl == bowl }
    :preheat(degrees) => is_set_to(day, time, degrees) and not is_baking(menu, day, time)
    :turn_dial(degrees) => is_set_to(day, time, degrees) and is_baking(menu, day, time)
    :turn_oven_off => (any heat in day.heats { heat.end == time }) and not is_set_at(day, time)
    :serve => time == menu.dinner
  }
}

// Within one minute, the first has to be done before the second.
pub spec fn has_to_precede(first: Action, second: Action) -> Bool {
  // A dish comes out before the dial is touched or its next step begins. The dial is set before a
  // dish goes in, and a step empties its bowl before that's washed.
  (first is :take_off_heat(_) and (touches_dial(second) or second is :begin(_)))
    or (touches_dial(first) and second is :begin(_))
    or (first is :begin(_) and second is :wash(_))
    or (first is not :serve and second is :serve)
}

// The next five are the harms that the rules above are there to prevent.

// Whatever else is listed below a hands-on job is for a later minute.
pub spec fn no_job_buries_a_line(menu: Menu, entries: [Entry]) -> Bool {
  every j, below in entries {
    every job in entries[..j] {
      if hands_on_minutes(menu, job.action) > 0 and below != job { job.time < below.time }
    }
  }
}

// The cook is told to set the oven in time for each bake, and never to change it or turn it off
// between then and the end of that bake.
pub spec fn no_bake_is_spoiled(menu: Menu, day: Timetable, entries: [Entry]) -> Bool {
  every i, step in menu.steps {
    if step.oven is some(degrees) {
      any setting in entries {
        sets_oven_to(setting.action, degrees)
          and setting.time + (if is_already_in(menu, i) { 0 } else { menu.kitchen.preheating })
            <= start(day, i)
          and every other in entries {
            if touches_dial(other.action) and setting.time <= other.time < end(menu, day, i) {
              other.time == setting.time and sets_oven_to(other.action, degrees)
            }
          }
      }
    }
  }
}

// Once the spare time has begun, all that's left to do is to sit down, at the time that was
// written.
pub spec fn spare_time_is_left_free(menu: Menu, entries: [Entry]) -> Bool {
  every entry in entries {
    if entry.action == :serve {
      entry.time == menu.dinner
    } else {
      entry.time + hands_on_minutes(menu, entry.action) + menu.spare <= menu.dinner
    }
  }
}

pub spec fn no_line_falls_while_away(menu: Menu, entries: [Entry]) -> Bool {
  every entry in entries {
    rules.is_within_reach(menu, entry.time)
      and rules.is_home(menu, entry.time, entry.time + hands_on_minutes(menu, entry.action))
  }
}

// Once the cook has set the oven, he's told to turn it off, and before he next goes away. Since the
// spare time is left free, that's also by the time that the cooking has to be over.
pub spec fn oven_is_off_while_away(menu: Menu, entries: [Entry]) -> Bool {
  every setting in entries {
    if setting.action is :preheat(_) | :turn_dial(_) {
      is_off_before_leaving(menu, entries, setting.time)
    }
  }
}

spec fn is_off_before_leaving(menu: Menu, entries: [Entry], set_at: Int) -> Bool {
  any off in entries {
    off.action == :turn_oven_off and set_at < off.time and rules.is_home(menu, set_at, off.time)
  }
}

// The entry falls after a hands-on job begins, and before it ends.
pub spec fn interrupts(menu: Menu, job: Entry, entry: Entry) -> Bool {
  job.time < entry.time < job.time + hands_on_minutes(menu, job.action)
}

spec fn hands_on_minutes(menu: Menu, action: Action) -> Int {
  match action {
    :begin(step) if step < menu.steps.size and menu.steps[step].hands => menu.steps[step].minutes
    :wash(_) => menu.kitchen.washing
    else => 0
  }
}

pub spec fn touches_dial(action: Action) -> Bool {
  action is :preheat(_) | :turn_dial(_) | :turn_oven_off
}

pub spec fn sets_oven_to(action: Action, degrees: Int) -> Bool {
  action is :preheat(set) | :turn_dial(set) and set == degrees
}

pub spec fn has_to_come_off(menu: Menu, day: Timetable, step: Int) -> Bool {
  goes_straight_on = has_next(menu, step) and start(day, step + 1) == end(menu, day, step)
  if menu.steps[step].hob {
    not (goes_straight_on and menu.steps[step + 1].hob)
  } else {
    menu.steps[step].oven is not none
      and not (goes_straight_on and menu.steps[step + 1].oven is not none)
  }
}

pub spec fn is_baking(menu: Menu, day: Timetable, time: Int) -> Bool {
  any i, step in menu.steps {
    step.oven is not none and start(day, i) <= time < end(menu, day, i)
  }
}

spec fn is_set_at(day: Timetable, time: Int) -> Bool {
  any heat in day.heats { heat.start == time }
}

spec fn is_set_to(day: Timetable, time: Int, degrees: Int) -> Bool {
  any heat in day.heats { heat.start == time and heat.degrees == degrees }
}

// Heats don't overlap, so nothing else touches the dial during the one that a bake is in.
pub proof fn heats_protect_bakes(menu: Menu, day: Timetable, entries: [Entry]) {
  require day.slots.size == menu.steps.size
  require rules.chores_end_in_time(menu, day), rules.oven_is_preheated(menu, day)
  require lists_every_setting(day, entries)
  require every entry in entries { is_called_for(menu, day, entry) }
  claim no_bake_is_spoiled(menu, day, entries)
}

// Every setting of the oven begins a heat.
pub proof fn heats_end_before_leaving(menu: Menu, day: Timetable, entries: [Entry]) {
  require day.slots.size == menu.steps.size, rules.work_avoids_absences(menu, day)
  require rules.chores_end_in_time(menu, day), lists_every_turning_off(day, entries)
  require every entry in entries { is_called_for(menu, day, entry) }
  claim oven_is_off_while_away(menu, entries)

  prove every heat in day.heats { is_off_before_leaving(menu, entries, heat.start) } by {
    follow_heats(menu, day, entries, heat)
  }
}

// The cook is home for each heat, and each is either turned off or runs straight into another.
proof fn follow_heats(menu: Menu, day: Timetable, entries: [Entry], heat: Heat) {
  require day.slots.size == menu.steps.size, rules.work_avoids_absences(menu, day)
  require rules.chores_end_in_time(menu, day), lists_every_turning_off(day, entries)
  require day.heats.has(heat)
  claim is_off_before_leaving(menu, entries, heat.start)
  decreases menu.dinner - heat.start

  if day.heats.first_where(other => other.start == heat.end) is some(next) {
    follow_heats(menu, day, entries, next)
  }
}

// No two hands-on jobs begin in one minute, and none begins at dinner.
pub proof fn jobs_begin_apart(menu: Menu, day: Timetable, entries: [Entry]) {
  require day.slots.size == menu.steps.size, rules.one_job_at_a_time(menu, day)
  require rules.steps_are_in_order(menu, day), rules.chores_end_in_time(menu, day)
  require every entry in entries { is_called_for(menu, day, entry) }
  claim every job in entries {
    every other in entries {
      if hands_on_minutes(menu, job.action) > 0 and other.time == job.time and other != job {
        hands_on_minutes(menu, other.action) == 0 and other.action is not :serve
      }
    }
  }
}
