// The rules in NOTES.md, for the prover. They call none of the program's code, so that a slip there
// can't change what they mean.
import ./absence { Absence }
import ./menu { Menu }
import ./timetable { Timetable }

pub spec fn all_hold(menu: Menu, day: Timetable) -> Bool {
  day.slots.size == menu.steps.size
    and steps_are_in_order(menu, day)
    and starts_late_enough(menu, day)
    and chores_end_in_time(menu, day)
    and no_dish_waits_too_long(menu, day)
    and one_job_at_a_time(menu, day)
    and oven_is_preheated(menu, day)
    and oven_is_shared_at_one_temperature(menu, day)
    and no_bake_begins_cold(menu, day)
    and bowls_go_around(menu, day)
    and bowls_are_washed(menu, day)
    and work_avoids_absences(menu, day)
    and nothing_is_left_cooking(menu, day)
}

pub spec fn steps_are_in_order(menu: Menu, day: Timetable) -> Bool {
  every i, step in menu.steps {
    end(menu, day, i) <= deadline(menu) and every j in i + 1..menu.steps.size {
      if menu.steps[j].dish == step.dish { end(menu, day, i) <= start(day, j) }
    }
  }
}

pub spec fn starts_late_enough(menu: Menu, day: Timetable) -> Bool {
  if menu.earliest is some(earliest) {
    (every slot in day.slots { earliest <= slot.start })
      and (every wash in day.washes { earliest <= wash.start })
      and (every heat in day.heats { earliest <= heat.start })
  } else {
    true
  }
}

// Nobody has to wash a bowl or turn the oven off in the spare time, or get up from the table for
// it.
pub spec fn chores_end_in_time(menu: Menu, day: Timetable) -> Bool {
  (every wash in day.washes { wash.start + menu.kitchen.washing <= deadline(menu) })
    and (every heat in day.heats { heat.start < heat.end <= deadline(menu) })
}

pub spec fn no_dish_waits_too_long(menu: Menu, day: Timetable) -> Bool {
  every i, step in menu.steps {
    if step.may_wait is some(limit) { moves_on(menu, day, i) - end(menu, day, i) <= limit }
  }
}

pub spec fn one_job_at_a_time(menu: Menu, day: Timetable) -> Bool {
  (every i, step in menu.steps {
    if step.hands {
      (every j in 0..i {
        if menu.steps[j].hands { are_apart(menu, day, i, j) }
      })
        and every wash in day.washes {
          wash.start + menu.kitchen.washing <= start(day, i) or end(menu, day, i) <= wash.start
        }
    }
  })
    and every i, wash in day.washes {
      every j in 0..i {
        (wash.start - day.washes[j].start).abs() >= menu.kitchen.washing
      }
    }
}

pub spec fn oven_is_preheated(menu: Menu, day: Timetable) -> Bool {
  (every i, step in menu.steps {
    if step.oven is some(degrees) {
      any heat in day.heats {
        heat.degrees == degrees
          and heat.start + (if is_already_in(menu, i) { 0 } else { menu.kitchen.preheating })
            <= start(day, i)
          and end(menu, day, i) <= heat.end
      }
    }
  })
    and every i, heat in day.heats {
      every j in 0..i {
        heat.end <= day.heats[j].start or day.heats[j].end <= heat.start
      }
    }
}

// The next two are the harms that the rule above is there to prevent. The code never tests them
// directly.

pub spec fn oven_is_shared_at_one_temperature(menu: Menu, day: Timetable) -> Bool {
  every i, first in menu.steps {
    every j, second in menu.steps {
      if first.oven is some(a) and second.oven is some(b) and a != b { are_apart(menu, day, i, j) }
    }
  }
}

pub spec fn no_bake_begins_cold(menu: Menu, day: Timetable) -> Bool {
  every i, step in menu.steps {
    if step.oven is not none { is_hot_for(menu, day, i) or was_asked_to_stay(menu, i) }
  }
}

// The dial is at the step's temperature from a whole preheating before it begins until it ends.
spec fn is_hot_for(menu: Menu, day: Timetable, step: Int) -> Bool {
  every minute in start(day, step) - menu.kitchen.preheating..end(menu, day, step) {
    any heat in day.heats {
      heat.degrees == menu.steps[step].oven and heat.start <= minute < heat.end
    }
  }
}

// The cook wrote `stays in` where the dial was turned to this step's temperature, and the dish
// hasn't been out since.
spec fn was_asked_to_stay(menu: Menu, step: Int) -> Bool {
  if step <= 0 or not has_next(menu, step - 1) { return false }
  before = menu.steps[step - 1]
  if before.oven == menu.steps[step].oven {
    before.may_wait == 0 and was_asked_to_stay(menu, step - 1)
  } else {
    before.oven is not none and before.stays_in
  }
}

// A step that needs a bowl has one of the cook's, and has it to itself until its dish moves on.
pub spec fn bowls_go_around(menu: Menu, day: Timetable) -> Bool {
  every i, step in menu.steps {
    if day.slots[i].bowl is some(bowl) {
      step.bowl
        and 1 <= bowl <= menu.kitchen.bowls
        and (every j in 0..i {
          if day.slots[j].bowl == bowl {
            moves_on(menu, day, i) <= start(day, j) or moves_on(menu, day, j) <= start(day, i)
          }
        })
        and every wash in day.washes {
          if wash.bowl == bowl {
            wash.start + menu.kitchen.washing <= start(day, i)
              or moves_on(menu, day, i) <= wash.start
          }
        }
    } else {
      not step.bowl
    }
  }
}

// After a step in a bowl, its dish either stays in that bowl, or leaves it to be washed before any
// later step uses it.
pub spec fn bowls_are_washed(menu: Menu, day: Timetable) -> Bool {
  every i, slot in day.slots {
    if slot.bowl is some(bowl) {
      if has_next(menu, i) and menu.steps[i + 1].bowl {
        day.slots[i + 1].bowl == bowl
      } else {
        every later in day.slots {
          if later.bowl == bowl and later.start > slot.start {
            any wash in day.washes {
              wash.bowl == bowl
                and moves_on(menu, day, i) <= wash.start
                and wash.start + menu.kitchen.washing <= later.start
            }
          }
        }
      }
    }
  }
}

// No step begins in the middle of an absence, and the cook is there for the whole of anything that
// takes his hands, the hob or the oven.
pub spec fn work_avoids_absences(menu: Menu, day: Timetable) -> Bool {
  (every i, step in menu.steps {
    is_within_reach(menu, start(day, i))
      and if step.hands or step.hob { is_home(menu, start(day, i), end(menu, day, i)) }
  })
    and (every wash in day.washes { is_home(menu, wash.start, wash.start + menu.kitchen.washing) })
    and every heat in day.heats { is_home(menu, heat.start, heat.end) }
}

// This is the harm that the rule above is there to prevent.
pub spec fn nothing_is_left_cooking(menu: Menu, day: Timetable) -> Bool {
  every i, step in menu.steps {
    every minute in start(day, i)..end(menu, day, i) {
      if is_away(menu, minute) { not step.hob and step.oven is none }
    }
  }
}

// The cook is home, or is just leaving.
pub spec fn is_within_reach(menu: Menu, time: Int) -> Bool {
  not is_away(menu, time) or not is_away(menu, time - 1)
}

pub spec fn is_home(menu: Menu, from: Int, until: Int) -> Bool {
  every minute in from..until { not is_away(menu, minute) }
}

// This is about the whole minute that begins at this time.
pub spec fn is_away(menu: Menu, minute: Int) -> Bool {
  any absence in menu.absences { covers(absence, minute) }
}

pub spec fn covers(absence: Absence, minute: Int) -> Bool {
  match absence.reason {
    :out => absence.start <= minute < absence.end
    :asleep => (minute - absence.start).floor_mod(24 * 60) < absence.end - absence.start
  }
}

pub spec fn deadline(menu: Menu) -> Int { menu.dinner - menu.spare }

pub spec fn start(day: Timetable, step: Int) -> Int { day.slots[step].start }

pub spec fn end(menu: Menu, day: Timetable, step: Int) -> Int {
  start(day, step) + menu.steps[step].minutes
}

spec fn are_apart(menu: Menu, day: Timetable, a: Int, b: Int) -> Bool {
  end(menu, day, a) <= start(day, b) or end(menu, day, b) <= start(day, a)
}

pub spec fn has_next(menu: Menu, step: Int) -> Bool {
  step + 1 < menu.steps.size and menu.steps[step + 1].dish == menu.steps[step].dish
}

pub spec fn is_already_in(menu: Menu, step: Int) -> Bool {
  if step <= 0 or not has_next(menu, step - 1) { return false }
  before = menu.steps[step - 1]
  before.oven is not none
    and before.may_wait == 0
    and (before.stays_in or before.oven == menu.steps[step].oven)
}

spec fn moves_on(menu: Menu, day: Timetable, step: Int) -> Int {
  if has_next(menu, step) { start(day, step + 1) } else { menu.dinner }
}

// A bake that gets no preheating of its own follows straight on from one that's covered.
pub proof fn heats_warm_bakes(menu: Menu, day: Timetable, count: Int) {
  require day.slots.size == menu.steps.size, 0 <= count <= menu.steps.size
  require steps_are_in_order(menu, day), no_dish_waits_too_long(menu, day)
  require oven_is_preheated(menu, day)
  claim every i in 0..count {
    if menu.steps[i].oven is not none { is_hot_for(menu, day, i) or was_asked_to_stay(menu, i) }
  }

  if count > 0 { heats_warm_bakes(menu, day, count - 1) }
}

// A dish that can't wait through the spare time is enough to make the dinner impossible.
pub proof fn dishes_wait_through_spare_time(menu: Menu, day: Timetable) {
  require all_hold(menu, day)
  claim every i, step in menu.steps {
    if not has_next(menu, i) and step.may_wait is some(wait) { wait >= menu.spare }
  }
}
