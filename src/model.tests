// A slow model of the kitchen, written from the spec. It tries every start for every step, and then
// lives through the day a minute at a time. It calls none of the program's code.
import ./menu { Menu }

// Returns the latest time at which a workable day can begin. If all of the menu's times and lengths
// are multiples of `tick`, it can live through that many minutes at a time.
pub fn latest_beginning(menu: Menu, tick: Int = 1) -> Int? {
  var starts = List.filled(menu.steps.size, 0), best: Int? = none
  try_starts(menu, tick, menu.steps.size, edit starts, edit best)
  best
}

// Tries every start for the first `count` steps, given those of the rest.
fn try_starts(menu: Menu, tick: Int, count: Int, edit starts: List<Int>, edit best: Int?) {
  earliest = menu.earliest else 0
  if count == 0 {
    if bowls_suffice(menu, tick, starts, earliest, menu.kitchen.bowls, 0) {
      best = List.filled_by(starts.size, i => starts[i] - warm_up(menu, i)).min()
    }

    return
  }

  i = count - 1
  step = menu.steps[i]
  latest = moves_on(menu, starts, i) - step.minutes
  for wait in 0..=(step.may_wait else (menu.dinner - earliest)) by tick {
    starts[i] = latest - wait
    begins = starts[i] - warm_up(menu, i)
    if begins < earliest or (best is some(time) and begins <= time) { return }
    if starts[i] + step.minutes > menu.dinner - menu.spare { continue }
    if is_there_for(menu, tick, starts, i) and gets_along(menu, tick, starts, i) {
      try_starts(menu, tick, i, edit starts, edit best)
    }
  }
}

pub fn is_away(menu: Menu, minute: Int) -> Bool {
  menu.absences.any(absence => {
    var time = minute
    while absence.reason == :asleep and time < absence.start { time += 24 * 60 }
    absence.start <= time < absence.end
  })
}

// A step may begin as he leaves or comes back. He has to stay for work, the hob and the oven.
fn is_there_for(menu: Menu, tick: Int, starts: [Int], i: Int) -> Bool {
  step = menu.steps[i]
  if is_away(menu, starts[i] - 1) and is_away(menu, starts[i]) { return false }
  if not step.hands and not step.hob and step.oven is none { return true }
  is_home(menu, tick, starts[i] - warm_up(menu, i), starts[i] + step.minutes)
}

pub fn is_home(menu: Menu, tick: Int, from: Int, until: Int) -> Bool {
  for minute in from..until by tick {
    if is_away(menu, minute) { return false }
  }

  true
}

fn is_followed(menu: Menu, i: Int) -> Bool {
  i >= 0 and menu.steps.get(i + 1)?.dish == menu.steps[i].dish
}

fn moves_on(menu: Menu, starts: [Int], i: Int) -> Int {
  if is_followed(menu, i) { starts[i + 1] } else { menu.dinner }
}

fn warm_up(menu: Menu, i: Int) -> Int {
  is_in = is_followed(menu, i - 1)
    and menu.steps[i - 1].oven is not none
    and (menu.steps[i - 1].stays_in
      or (menu.steps[i - 1].may_wait == 0 and menu.steps[i - 1].oven == menu.steps[i].oven))
  if menu.steps[i].oven is none or is_in { 0 } else { menu.kitchen.preheating }
}

// Whether step i leaves the cook and the oven free whenever a later step in the list needs them.
fn gets_along(menu: Menu, tick: Int, starts: [Int], i: Int) -> Bool {
  mine = menu.steps[i]
  for j in i + 1..starts.size {
    other = menu.steps[j]
    for minute in starts[i] - warm_up(menu, i)..starts[i] + mine.minutes by tick {
      if minute >= starts[j] + other.minutes { break }
      if mine.hands and other.hands and minute >= starts[i] and minute >= starts[j] { return false }
      is_set_otherwise =
        mine.oven is not none and other.oven is not none and mine.oven != other.oven
      if is_set_otherwise and minute >= starts[j] - warm_up(menu, j) { return false }
    }
  }

  true
}

// Lives through the rest of the day, trying each free stretch both with a wash and without.
// `washed_at` is when the wash that's under way will end.
fn bowls_suffice(
  menu: Menu,
  tick: Int,
  starts: [Int],
  minute: Int,
  clean_before: Int,
  dirty_before: Int,
  washed_at: Int = Int.min_value(),
) -> Bool {
  if minute == menu.dinner { return true }
  var clean = clean_before + if minute == washed_at { 1 } else { 0 }, dirty = dirty_before
  var is_busy = false
  for i, step in menu.steps {
    if step.hands and starts[i] <= minute < starts[i] + step.minutes { is_busy = true }
    if starts[i] != minute { continue }
    was_in_bowl = is_followed(menu, i - 1) and menu.steps[i - 1].bowl
    if step.bowl and not was_in_bowl { clean -= 1 }
    if was_in_bowl and not step.bowl { dirty += 1 }
  }

  is_washing = minute < washed_at
  if clean < 0 or (is_busy and is_washing) { return false }
  if bowls_suffice(menu, tick, starts, minute + tick, clean, dirty, washed_at) { return true }
  can_wash = dirty > 0 and not is_busy and not is_washing
  washed = minute + menu.kitchen.washing
  can_wash
    and washed <= menu.dinner - menu.spare
    and is_home(menu, tick, minute, washed)
    and bowls_suffice(menu, tick, starts, minute + tick, clean, dirty - 1, washed)
}
