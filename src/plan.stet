// The only way to offer a schedule. The search may propose anything, and this check decides.
import ./menu { Menu }
import ./rules
import ./timetable { Span, Timetable }

pub type Plan {
  pub readonly menu: Menu,
  pub readonly day: Timetable,
  // The search sets this once it has ruled out a later beginning, which the check can't do.
  pub is_known_shortest: Bool = false,
}
  claim rules.all_hold(@menu, @day)

pub type BrokenRule =
  | step_count
  | order
  | too_early
  | too_late
  | wait
  | hands
  | oven
  | bowls
  | washing
  | away

pub fn Plan.checked(menu: Menu, day: Timetable) -> Plan {
  // A day that keeps the rules is never turned down.
  claim succeeds == rules.all_hold(menu, day)
  claim if succeeds { result.menu == menu and result.day == day }

  if day.slots.size != menu.steps.size { fail BrokenRule.step_count }
  if not is_in_order(menu, day) { fail BrokenRule.order }
  if not starts_late_enough(menu, day) { fail BrokenRule.too_early }
  if not ends_chores(menu, day) { fail BrokenRule.too_late }
  if not keeps_waits(menu, day) { fail BrokenRule.wait }
  if not keeps_hands_free(menu, day) { fail BrokenRule.hands }
  if not heats_oven(menu, day) { fail BrokenRule.oven }
  if not shares_bowls(menu, day) { fail BrokenRule.bowls }
  if not washes_bowls(menu, day) { fail BrokenRule.washing }
  if not avoids_absences(menu, day) { fail BrokenRule.away }

  // `heats_oven` only looks one step back, so this follows a run of bakes to where it began.
  prove rules.no_bake_begins_cold(menu, day) by {
    rules.heats_warm_bakes(menu, day, menu.steps.size)
  }

  Plan { menu, day }
}

// Returns when the first step or the first preheating begins. A wash always follows a step.
pub fn Plan.begins(self) -> Int {
  starts = @day.slots.map(slot => slot.start) + @day.heats.map(heat => heat.start)
  starts.min() else @menu.dinner
}

pub fn Plan.span(self, step: Size) -> Span { @day.span(@menu, step) }

pub fn Plan.stay(self, step: Size) -> Span { @day.stay(@menu, step) }

pub fn Plan.wait_after(self, step: Size) -> Int { @stay(step).end - @span(step).end }

// Returns each stretch in which the cook's hands are busy.
pub fn Plan.hands_on(self) -> List<Span> {
  var jobs = @day.washes.map(wash => wash.span(@menu))
  for i, step in @menu.steps {
    if step.hands { jobs.push(@span(i)) }
  }

  jobs
}

fn is_in_order(menu: Menu, day: Timetable) -> Bool {
  proved require day.slots.size == menu.steps.size
  claim result == rules.steps_are_in_order(menu, day)

  for i, step in menu.steps {
    end = day.span(menu, i).end
    if end > menu.deadline() { return false }
    for j in i + 1..menu.steps.size {
      if menu.steps[j].dish == step.dish and day.slots[j].start < end { return false }
    }
  }

  true
}

fn starts_late_enough(menu: Menu, day: Timetable) -> Bool {
  claim result == rules.starts_late_enough(menu, day)

  earliest = menu.earliest else return true
  day.slots.all(slot => slot.start >= earliest)
    and day.washes.all(wash => wash.start >= earliest)
    and day.heats.all(heat => heat.start >= earliest)
}

fn ends_chores(menu: Menu, day: Timetable) -> Bool {
  claim result == rules.chores_end_in_time(menu, day)

  day.washes.all(wash => wash.span(menu).end <= menu.deadline())
    and day.heats.all(heat => heat.start < heat.end <= menu.deadline())
}

fn keeps_waits(menu: Menu, day: Timetable) -> Bool {
  proved require day.slots.size == menu.steps.size
  claim result == rules.no_dish_waits_too_long(menu, day)

  for i, step in menu.steps {
    waited = day.stay(menu, i).end - day.span(menu, i).end
    if step.may_wait is some(limit) and waited > limit { return false }
  }

  true
}

fn keeps_hands_free(menu: Menu, day: Timetable) -> Bool {
  proved require day.slots.size == menu.steps.size
  claim result == rules.one_job_at_a_time(menu, day)

  for i, step in menu.steps {
    if not step.hands { continue }
    job = day.span(menu, i)
    if day.washes.any(wash => wash.span(menu).overlaps(job)) { return false }
    for j in 0..i {
      if menu.steps[j].hands and day.span(menu, j).overlaps(job) { return false }
    }
  }

  for i, wash in day.washes {
    for j in 0..i {
      if day.washes[j].span(menu).overlaps(wash.span(menu)) { return false }
    }
  }

  true
}

fn heats_oven(menu: Menu, day: Timetable) -> Bool {
  proved require day.slots.size == menu.steps.size
  claim result == rules.oven_is_preheated(menu, day)

  for i, step in menu.steps {
    degrees = step.oven else continue
    bake = day.span(menu, i)
    is_hot = day.heats.any(heat => {
      is_ready = heat.start + menu.preheating_for(i) <= bake.start
      heat.degrees == degrees and is_ready and bake.end <= heat.end
    })

    if not is_hot { return false }
  }

  for i, heat in day.heats {
    for j in 0..i {
      if day.heats[j].span().overlaps(heat.span()) { return false }
    }
  }

  true
}

fn shares_bowls(menu: Menu, day: Timetable) -> Bool {
  proved require day.slots.size == menu.steps.size
  claim result == rules.bowls_go_around(menu, day)

  for i, step in menu.steps {
    if step.bowl != (day.slots[i].bowl is not none) { return false }
    bowl = day.slots[i].bowl else continue
    if not 1 <= bowl <= menu.kitchen.bowls { return false }
    stay = day.stay(menu, i)
    if day.washes.any(wash => wash.bowl == bowl and wash.span(menu).overlaps(stay)) { return false }
    for j in 0..i {
      if day.slots[j].bowl == bowl and day.stay(menu, j).overlaps(stay) { return false }
    }
  }

  true
}

fn washes_bowls(menu: Menu, day: Timetable) -> Bool {
  proved require day.slots.size == menu.steps.size
  claim result == rules.bowls_are_washed(menu, day)

  for i, slot in day.slots {
    bowl = slot.bowl else continue
    if menu.next_step(i) is some(next) and menu.steps[next].bowl {
      if day.slots[next].bowl != bowl { return false }
      continue
    }

    emptied = day.stay(menu, i).end
    for later in day.slots {
      if later.bowl != bowl or later.start <= slot.start { continue }
      is_washed = day.washes.any(wash => {
        wash.bowl == bowl and emptied <= wash.start and wash.span(menu).end <= later.start
      })

      if not is_washed { return false }
    }
  }

  true
}

// This reads the menu's own lines, and not the merged absences that the search uses.
fn avoids_absences(menu: Menu, day: Timetable) -> Bool {
  proved require day.slots.size == menu.steps.size
  claim result == rules.work_avoids_absences(menu, day)

  for i, step in menu.steps {
    Span { start, end } = day.span(menu, i)
    if not is_home(menu, start - 1, start) and not is_home(menu, start, start + 1) { return false }
    if (step.hands or step.hob) and not is_home(menu, start, end) { return false }
  }

  day.washes.all(wash => is_home(menu, wash.start, wash.span(menu).end))
    and day.heats.all(heat => is_home(menu, heat.start, heat.end))
}

fn is_home(menu: Menu, from: Int, until: Int) -> Bool {
  claim result == rules.is_home(menu, from, until)

  not menu.absences.any(absence => absence.takes_any(from, until))
}
