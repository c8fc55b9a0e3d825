// A slow model of the kitchen, written from the spec. It tries every start for every step, and then
// lives through the day a minute at a time. It calls none of the program's code.
import ./menu { Menu }

// Returns the latest time at which a workable day can begin.
pub fn latest_beginning(menu: Menu) -> Int? {
  var starts = List.filled(menu.steps.size, 0), best: Int? = none
  try_starts(menu, menu.steps.size, edit starts, edit best)
  best
}

// Tries every start for the first `count` steps, given those of the rest.
fn try_starts(menu: Menu, count: Int, edit starts: List<Int>, edit best: Int?) {
  if count == 0 {
    if bowls_suffice(menu, starts, 0, menu.kitchen.bowls, 0) {
      best = List.filled_by(starts.size, i => starts[i] - warm_up(menu, i)).min()
    }

    return
  }

  i = count - 1
  step = menu.steps[i]
  latest = moves_on(menu, starts, i) - step.minutes
  for wait in 0..=(step.may_wait else menu.dinner) {
    starts[i] = latest - wait
    begins = starts[i] - warm_up(menu, i)
    if begins < (menu.earliest else 0) or (best is some(time) and begins <= time) { return }
    if gets_along(menu, starts, i) { try_starts(menu, i, edit starts, edit best) }
  }
}

fn is_followed(menu: Menu, i: Int) -> Bool {
  i >= 0 and menu.steps.get(i + 1)?.dish == menu.steps[i].dish
}

fn moves_on(menu: Menu, starts: [Int], i: Int) -> Int {
  if is_followed(menu, i) { starts[i + 1] } else { menu.dinner }
}

fn warm_up(menu: Menu, i: Int) -> Int {
  is_in = is_followed(menu, i - 1)
    and menu.steps[i - 1].oven is not none
    and (menu.steps[i - 1].stays_in
      or (menu.steps[i - 1].may_wait == 0 and menu.steps[i - 1].oven == menu.steps[i].oven))
  if menu.steps[i].oven is none or is_in { 0 } else { menu.kitchen.preheating }
}

// Whether step i leaves the cook and the oven free whenever a later step in the list needs them.
fn gets_along(menu: Menu, starts: [Int], i: Int) -> Bool {
  mine = menu.steps[i]
  for j in i + 1..starts.size {
    other = menu.steps[j]
    for minute in starts[i] - warm_up(menu, i)..starts[i] + mine.minutes {
      if minute >= starts[j] + other.minutes { break }
      if mine.hands and other.hands and minute >= starts[i] and minute >= starts[j] { return false }
      is_set_otherwise =
        mine.oven is not none and other.oven is not none and mine.oven != other.oven
      if is_set_otherwise and minute >= starts[j] - warm_up(menu, j) { return false }
    }
  }

  true
}

// Lives through the rest of the day, trying each free stretch both with a wash and without.
// `washed_at` is when the wash that's under way will end.
fn bowls_suffice(
  menu: Menu,
  starts: [Int],
  minute: Int,
  clean_before: Int,
  dirty_before: Int,
  washed_at: Int = -1,
) -> Bool {
  if minute == menu.dinner { return true }
  var clean = clean_before + if minute == washed_at { 1 } else { 0 }, dirty = dirty_before
  var is_busy = false
  for i, step in menu.steps {
    if step.hands and starts[i] <= minute < starts[i] + step.minutes { is_busy = true }
    if starts[i] != minute { continue }
    was_in_bowl = is_followed(menu, i - 1) and menu.steps[i - 1].bowl
    if step.bowl and not was_in_bowl { clean -= 1 }
    if was_in_bowl and not step.bowl { dirty += 1 }
  }

  is_washing = minute < washed_at
  if clean < 0 or (is_busy and is_washing) { return false }
  if bowls_suffice(menu, starts, minute + 1, clean, dirty, washed_at) { return true }
  can_wash = dirty > 0 and not is_busy and not is_washing
  can_wash
    and bowls_suffice(menu, starts, minute + 1, clean, dirty - 1, minute + menu.kitchen.washing)
}
