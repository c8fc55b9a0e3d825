import ./agenda
import ./samples
import ./schedules
import ./search

// Kneading begins at minute 500.
fn bread() -> Plan {
  schedules.for_text("""
    dinner 10:00
    recipe Bread
      Knead: 10 min, hands, bowl, no wait
      First rise: 40 min, bowl, no wait
      Shape: 10 min, hands, no wait
      Prove: 20 min, no wait
      Bake: 20 min, oven 220, no wait
    """)
}

test "dough rises, is knocked back, rises again and browns" {
  plan = bread()
  scene = Scene.new(plan)
  expect [510, 530, 550, 560, 580, 600].map(time => scene.size(0, time).to_fixed(1))
    == ["0.6", "0.8", "1.0", "0.6", "1.0", "1.0"]
  expect [580, 590, 600].map(time => scene.doneness(0, time)) == [0.0, 0.5, 1.0]
}

expect mentions("Let it RISE, covered", rising_words)
expect not mentions("Improve the surprise", rising_words)

test "the oven heats, is ready and goes off" {
  plan = bread()
  scene = Scene.new(plan)
  expect [564, 565, 580, 600].map(time => scene.oven_state(time))
    == [:off, :heating(220), :ready(220), :off]
}

test "the cook is there for the opening title, even if the day begins as he gets up" {
  plan = schedules.for_text("""
    dinner 10:00
    asleep 22:00 to 09:00
    out 09:10 to 09:20
    recipe Jelly
      Set: 1 h, no wait
    """)
  scene = Scene.new(plan)
  expect [539, 540, 549, 550, 559, 560].filter(time => scene.cook_state(time) == :away)
    == [550, 559]
}

test "the scene shows each thing that the checklist says, when it says it" {
  for seed in 0..500 {
    menu = samples.small_menu(u64(seed), most_steps: 10)
    :found(plan) = search.shortest_day(menu) else continue
    scene = Scene.new(plan)
    for entry in agenda.agenda(plan) {
      expect scene.turning_points().has(entry.time)
      expect_shown(scene, entry.action, entry.time)
    }
  }
}

fn expect_shown(scene: Scene, action: agenda.Action, time: Int) {
  plan = scene.plan
  match action {
    :begin(i) => {
      step = plan.menu.steps[i]
      expect scene.current_step(step.dish, time) == i
      expect (scene.cook_state(time) == :working(step.dish)) == step.hands
      expect (scene.station(step.dish, time) == :hob) == step.hob
      expect (scene.station(step.dish, time) == :oven) == (step.oven is not none)
      if step.oven is some(degrees) and not plan.menu.stays_in_oven(i) {
        expect scene.oven_state(time) == :ready(degrees)
      }

      if plan.day.slots[i].bowl is some(bowl) {
        expect scene.bowl_state(bowl, time) == :holding(step.dish)
        before = scene.bowl_state(bowl, time - 1)
        if plan.menu.takes_bowl(i) { expect before is :clean | :being_washed }
      }
    }
    :take_off_heat(i) => {
      dish = plan.menu.steps[i].dish
      expect scene.station(dish, time - 1) is :oven | :hob
      expect scene.station(dish, time) != scene.station(dish, time - 1)
    }
    :wash(bowl) =>
      expect scene.bowl_state(bowl, time) == :being_washed and scene.cook_state(time) == :washing
    :preheat(degrees) | :turn_dial(degrees) => expect scene.oven_state(time) == :heating(degrees)
    :turn_oven_off => expect scene.oven_state(time) == :off
    :serve => expect scene.cook_state(time) == :dining and scene.station(0, time) == :table
  }
}

test "nothing moves between turning points" (seed: u64) {
  menu = samples.small_menu(seed, most_steps: 10)
  :found(plan) = search.shortest_day(menu) else return
  scene = Scene.new(plan)
  points = scene.turning_points()
  for time in plan.begins()..=menu.dinner {
    if points.has(time) { continue }
    expect scene.cook_state(time) == scene.cook_state(time - 1)
    expect scene.oven_state(time) == scene.oven_state(time - 1)
    for bowl in 1..=2 {
      expect scene.bowl_state(bowl, time) == scene.bowl_state(bowl, time - 1)
    }

    for dish in 0..menu.dishes.size {
      expect scene.station(dish, time) == scene.station(dish, time - 1)
    }
  }
}
