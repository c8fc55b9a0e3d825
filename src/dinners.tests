// Generated dinners of a real size, which are known to be possible. A day is cooked forward at
// random, and the menu is then written to fit it, with hardly any slack.
import random { Rng }
import ./absence { Absence }
import ./menu { Degrees, Kitchen, Menu, Step }
import ./plan { Plan }
import ./search
import ./timetable { Heat, Slot, Span, Timetable, Wash }

// Tests aren't optimized, so the search gets a small part of its usual effort.
pub const effort = search.usual_effort / 100

const names: List<Text> = [
  "Bread",
  "Leek soup",
  "Apple pie",
  "Mac & cheese",
  "Rolls, brown",
  "Crème brûlée",
  "Gravy",
  "Margaret's <best> roast",
]

// A recipe often has the same title twice, and the last is too long for one line of a caption.
const titles: List<Text> = [
  "Mix",
  "Rise",
  "Bake",
  "Stir; gently",
  "Start the sauce",
  "Check the recipe",
  "Add 2 eggs, beaten",
  "Do just what it says on the back of the card with the torn corner, and don't hurry over it",
]

// Returns a menu of 15 to 40 steps, with one schedule for it that owes nothing to the search.
pub fn real_dinner(seed: u64, with_absences: Bool = false) -> Plan {
  var rng = random.new(seed)
  kitchen = Kitchen {
    bowls: rng.between(1, 3),
    washing: rng.between(2, 8),
    preheating: rng.between(5, 20),
  }

  step_count = rng.between(15, 40)
  dish_count = min(rng.between(step_count / 7 + 1, step_count / 4), names.size)
  var day = Day {
    rng,
    kitchen,
    recipes: List.filled(dish_count, List<Done>()),
    bowls: List.filled(kitchen.bowls, Bowl.unused),
  }

  for number in 0..step_count {
    if with_absences and number > 0 and day.rng.chance(0.1) { day.go_away() }
    day.add_step(if number < dish_count { number } else { day.next_dish() })
  }

  day.finish()
}

// Puts a real dinner off, and asks for just that much spare time. The cook may be out for some of
// it.
pub fn real_dinner_with_spare(seed: u64) -> Plan {
  var rng = random.new(~seed)
  known = real_dinner(seed, with_absences: rng.chance(0.5))
  spare = rng.between(1, if rng.chance(0.5) { 20 } else { 300 })
  var menu = copy known.menu
  dinner = menu.dinner + spare
  if dinner >= 24 * 60 { return known }  // It would fall on the next day.

  menu.absences.retain(absence => absence.allows(dinner))
  menu.dinner = dinner
  menu.spare = spare
  for i, step in known.menu.steps {
    if menu.next_step(i) is none {
      menu.steps[i].may_wait = step.may_wait.map(wait => wait + spare)
    }
  }

  if rng.chance(0.5) {
    start = dinner - rng.between(1, spare)
    menu.absences.push(Absence { reason: :out, start, end: rng.between(start + 1, dinner) })
  }

  Plan.checked(menu, known.day) catch rule { panic("the later dinner breaks a rule: {rule.name}") }
}

type Done { step: Step, slot: Slot }

fn Done.end(self) -> Int { @slot.start + @step.minutes }

type Bowl = unused | full | emptied(at: Int)

// Its times count from when the cooking may begin, until `finish` moves them.
type Day {
  rng: Rng,
  kitchen: Kitchen,
  recipes: List<List<Done>>,
  bowls: List<Bowl>,
  hands_free_at: Int = 0,
  washes: List<Wash> = [],
  heats: List<Heat> = [],
  trips: List<Span> = [],
}

fn Day.back_at(self) -> Int { @trips.last()?.end else 0 }

// He leaves in the first minute that nothing needs him.
fn Day.go_away(edit self) {
  var start = @hands_free_at
  for recipe in @recipes {
    for done in recipe {
      is_on_heat = done.step.hob or done.step.oven is not none
      start = max(start, if is_on_heat { done.end() } else { done.slot.start })
    }
  }

  @trips.push(Span { start, end: start + @rng.between(1, if @rng.chance(0.5) { 60 } else { 600 }) })
  @hands_free_at = @back_at()
}

fn Day.ready_at(self, dish: Size) -> Int { @recipes[dish].last()?.end() else 0 }

// Mostly the dish that's ready first, which keeps the waits short and the cook busy.
fn Day.next_dish(edit self) -> Size {
  if @rng.chance(0.2) { return @rng.below(@recipes.size) }
  List.filled_by(@recipes.size, dish => @ready_at(dish)).find_min_by(time => time)
    else panic("there's a dish")
}

fn Day.add_step(edit self, dish: Size) {
  before = copy @recipes[dish].last()
  is_overnight = @rng.chance(0.015)
  var step = Step {
    dish,
    title: titles[@rng.below(titles.size)],
    minutes: if is_overnight { @rng.between(600, 3600) } else { @rng.between(1, 40) },
    may_wait: none,
    hands: not is_overnight and @rng.chance(0.45),
  }

  var slot = Slot { start: max(@ready_at(dish), @back_at()) }
  if @rng.chance(0.3) {
    slot.bowl = before?.slot.bowl else @fetch_bowl(edit slot.start)
  }

  step.bowl = slot.bowl is not none
  if step.hands { slot.start = max(slot.start, @hands_free_at) }

  was_in_oven = before?.step.oven is not none
  if @rng.chance(if was_in_oven { 0.4 } else { 0.2 }) {
    degrees = 180 + 20 * @rng.below(3)
    step.oven = degrees
    may_stay_in = was_in_oven and slot.start == @ready_at(dish)
    slot.start = @heat_oven(degrees, slot.start, step.minutes, may_stay_in)
  } else {
    step.hob = @rng.chance(0.25)
  }

  if step.hands { @hands_free_at = slot.start + step.minutes }
  if before?.slot.bowl is some(bowl) and not step.bowl { @bowls[bowl - 1] = :emptied(slot.start) }
  @recipes[dish].push(Done { step, slot })
}

// Washes the bowl if need be, which may put off `start`. Returns none if every bowl is full.
fn Day.fetch_bowl(edit self, edit start: Int) -> Int? {
  index = try @bowls.find_where(bowl => bowl != :full)
  if @bowls[index] is :emptied(at) {
    wash = Wash { start: max(at, @hands_free_at), bowl: index + 1 }
    @washes.push(wash)
    @hands_free_at = wash.start + @kitchen.washing
    start = max(start, @hands_free_at)
  }

  @bowls[index] = :full
  index + 1
}

// Returns when the bake can begin.
fn Day.heat_oven(edit self, degrees: Degrees, wanted: Int, minutes: Int, may_stay_in: Bool) -> Int {
  preheating = @kitchen.preheating
  back_at = @back_at()
  if edit @heats.last() is some(heat) and heat.degrees == degrees and heat.start >= back_at {
    start = max(wanted, heat.start + preheating)
    heat.end = max(heat.end, start + minutes)
    return start
  }

  free_at = max(@heats.last()?.end else 0, back_at)
  warm_up = if may_stay_in and free_at == wanted { 0 } else { preheating }
  start = max(wanted, free_at + warm_up)
  @heats.push(Heat { start: start - warm_up, end: start + minutes, degrees })
  start
}

fn Day.finish(edit self) -> Plan {
  all = @recipes.flat_map(recipe => copy recipe)
  length = all.map(done => done.end()).max() else 0
  dinner = if @rng.chance(0.7) { @rng.between(17 * 60, 24 * 60 - 1) } else { @rng.below(12 * 60) }
  shift = dinner - length

  var steps = List<Step>()
  for i, done in all {
    next = if all.get(i + 1)?.step.dish == done.step.dish { all.get(i + 1) } else { none }
    waited = (next?.slot.start else length) - done.end()
    carries_on = waited == 0 and done.step.oven is not none and next?.step.oven is not none
    may_wait: Int? = match if carries_on { 0 } else { @rng.below(10) } {
      0..=5 => waited
      6..=8 => waited + @rng.below(15)
      else => none
    }

    // At one temperature, `no wait` does as well.
    stays_in = carries_on and (next?.step.oven != done.step.oven or i % 2 == 0)
    steps.push(Step { ..done.step, may_wait, stays_in })
  }

  var menu = Menu {
    dinner,
    earliest: if shift >= 0 and @rng.chance(0.7) { shift } else { none },
    kitchen: @kitchen,
    dishes: @rng.sample(names, @recipes.size),
    steps,
  }

  day = Timetable {
    slots: all.map(done => Slot { ..done.slot, start: done.slot.start + shift }),
    washes: @washes.map(wash => Wash { ..wash, start: wash.start + shift }),
    heats: @heats.map(heat => Heat { ..heat, start: heat.start + shift, end: heat.end + shift }),
  }

  // A trip becomes a daily sleep if the other days allow that, or else an outing if it's recent.
  for trip in @trips {
    start = trip.start + shift
    minutes = trip.end - trip.start
    bedtime = start.floor_mod(24 * 60)
    sleep = Absence { reason: :asleep, start: bedtime, end: bedtime + minutes }
    if @rng.chance(0.6) and sleep.allows(dinner) and add_if_harmless(edit menu, sleep, day) {
      continue
    }

    if start >= -24 * 60 {
      _ = add_if_harmless(edit menu, Absence { reason: :out, start, end: start + minutes }, day)
    }
  }

  Plan.checked(menu, day) catch rule { panic("the generated day breaks a rule: {rule.name}") }
}

// Even an outing can do harm, if it touches another absence just where a step begins.
fn add_if_harmless(edit menu: Menu, absence: Absence, day: Timetable) -> Bool {
  _ = Plan.checked(Menu { ..menu, absences: menu.absences + [absence] }, day) catch _ {
    return false
  }

  menu.absences.push(absence)
  true
}

test "real dinners have plenty of everything that makes a day hard" {
  plans = List.filled_by(200, seed => real_dinner(u64(seed)))
  expect plans.all(plan => 15 <= plan.menu.steps.size <= 40)
  expect plans.count(plan => plan.menu.earliest is not none) > 40
  expect plans.count(plan => plan.begins() < 0) > 40
  expect plans.count(plan => plan.begins() < -24 * 60) > 4
  expect plans.count(plan => plan.day.washes.size >= 2) > 40
  expect plans.count(plan => plan.day.heats.size >= 3) > 40
}

test "real dinners with absences have plenty of both nights and outings" {
  menus = List.filled_by(200, seed => real_dinner(u64(seed), with_absences: true).menu)
  expect menus.count(menu => menu.absences.any(absence => absence.reason == :asleep)) > 80
  expect menus.count(menu => menu.absences.any(absence => absence.reason == :out)) > 80
}

test "most real dinners that are put off have spare time, and many have an outing in it" {
  menus = List.filled_by(200, seed => real_dinner_with_spare(u64(seed)).menu)
  expect menus.count(menu => menu.spare > 0) > 150
  expect menus.count(
    menu => menu.absences.last() is some(last)
      and last.reason == :out
      and last.end > menu.deadline()
  ) > 50
}
