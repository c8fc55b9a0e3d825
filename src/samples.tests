// Small generated menus, with steps of a few minutes, so that they're always in each other's way.
import random
import ./absence { Absence, Reason }
import ./menu { Degrees, Kitchen, Menu, Step }

pub fn small_menu(seed: u64, most_steps: Int) -> Menu {
  var rng = random.new(seed), dishes = List<Text>(), steps = List<Step>()
  for number in 0..2 + rng.below(most_steps - 1) {
    if dishes.is_empty() or rng.below(2) == 0 { dishes.push("Dish {dishes.size}") }
    oven: Degrees? = if rng.below(3) == 0 { 180 + 40 * rng.below(2) } else { none }
    steps.push(Step {
      dish: dishes.size - 1,
      title: "Step {number}.",
      minutes: 1 + rng.below(3),
      may_wait: if rng.below(3) == 0 { none } else { rng.below(2) * rng.below(7) },
      hands: rng.below(2) == 0,
      bowl: rng.below(5) < 2,
      hob: oven is none and rng.below(4) == 0,
      oven,
    })
  }

  kitchen = Kitchen {
    bowls: 1 + rng.below(2),
    washing: 1 + rng.below(2),
    preheating: 1 + rng.below(2),
  }

  var menu = Menu { dinner: 2 * most_steps - 2, earliest: rng.below(3), kitchen, dishes, steps }

  // The reader would refuse some of those that don't stay in, but the search has to be safe too.
  for i in 0..menu.steps.size {
    if menu.can_stay_in(i) and menu.steps[i].may_wait == 0 {
      menu.steps[i].stays_in = rng.chance(0.8)
    }
  }

  menu
}

// A small menu in which the cook is away for a few of its minutes.
pub fn interrupted_menu(seed: u64, most_steps: Int) -> Menu {
  var rng = random.new(~seed), menu = small_menu(seed, most_steps)
  menu.dinner += 6
  menu.absences = List.filled_by(rng.between(1, 3), _ => {
    start = rng.below(menu.dinner)
    reason: Reason = if rng.chance(0.5) { :asleep } else { :out }
    Absence { reason, start, end: min(start + rng.between(1, 4), menu.dinner) }
  })

  menu
}

// Every time and length in a slow menu is a multiple of this.
pub const slow_tick = 120

// A small menu whose steps take hours, so that it's cooked over several days, between nights and
// outings. It has no `start`.
pub fn slow_menu(seed: u64, most_steps: Int) -> Menu {
  var rng = random.new(~seed), absences = List<Absence>()
  small = small_menu(seed, most_steps)
  ticks = 24 * 60 / slow_tick
  for number in 0..rng.between(1, 3) {
    reason: Reason = if rng.chance(if number == 0 { 0.9 } else { 0.3 }) { :asleep } else { :out }
    start = slow_tick * rng.between(if reason == :out { -ticks } else { 0 }, ticks - 1)
    absences.push(Absence { reason, start, end: start + slow_tick * rng.between(1, 6) })
  }

  dinner = slow_tick * rng.below(ticks)
  Menu {
    dinner,
    absences: absences.filter(absence => absence.allows(dinner)),
    kitchen: Kitchen {
      ..small.kitchen,
      washing: slow_tick * small.kitchen.washing,
      preheating: slow_tick * small.kitchen.preheating,
    },
    dishes: small.dishes,
    steps: small.steps.map(step => {
      is_long = not step.hands and not step.hob and step.oven is none and rng.chance(0.5)
      Step {
        ..step,
        minutes: slow_tick * if is_long { rng.between(4, 14) } else { step.minutes },
        may_wait: step.may_wait.map(wait => slow_tick * wait),
      }
    }),
  }
}

// Asks for up to `most` ticks of spare time. Most dishes are allowed to wait that much longer.
pub fn with_spare(menu: Menu, seed: u64, most: Int = 4, tick: Int = 1) -> Menu {
  var rng = random.new(seed ^ 0x5555), changed = copy menu
  changed.spare = tick * rng.between(1, most)
  for i, step in menu.steps {
    if menu.next_step(i) is none and rng.chance(0.85) {
      changed.steps[i].may_wait = step.may_wait.map(wait => wait + changed.spare)
    }
  }

  changed
}

// A slow menu whose spare time may have nights in it.
pub fn slow_menu_with_spare(seed: u64, most_steps: Int) -> Menu {
  with_spare(slow_menu(seed, most_steps), seed, most: 24, tick: slow_tick)
}
