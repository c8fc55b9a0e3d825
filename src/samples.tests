// Small generated menus, with steps of a few minutes, so that they're always in each other's way.
import random
import ./menu { Degrees, Kitchen, Menu, Step }

pub fn small_menu(seed: u64, most_steps: Int) -> Menu {
  var rng = random.new(seed), dishes = List<Text>(), steps = List<Step>()
  for number in 0..2 + rng.below(most_steps - 1) {
    if dishes.is_empty() or rng.below(2) == 0 { dishes.push("Dish {dishes.size}") }
    oven: Degrees? = if rng.below(3) == 0 { 180 + 40 * rng.below(2) } else { none }
    steps.push(Step {
      dish: dishes.size - 1,
      title: "Step {number}.",
      minutes: 1 + rng.below(3),
      may_wait: if rng.below(3) == 0 { none } else { rng.below(2) * rng.below(7) },
      hands: rng.below(2) == 0,
      bowl: rng.below(5) < 2,
      hob: oven is none and rng.below(4) == 0,
      oven,
    })
  }

  kitchen = Kitchen {
    bowls: 1 + rng.below(2),
    washing: 1 + rng.below(2),
    preheating: 1 + rng.below(2),
  }

  var menu = Menu { dinner: 2 * most_steps - 2, earliest: rng.below(3), kitchen, dishes, steps }

  // The reader would refuse some of those that don't stay in, but the search has to be safe too.
  for i in 0..menu.steps.size {
    if menu.can_stay_in(i) and menu.steps[i].may_wait == 0 {
      menu.steps[i].stays_in = rng.chance(0.8)
    }
  }

  menu
}
