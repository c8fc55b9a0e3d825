import ./agenda
import ./reader
import ./samples
import ./search

// Kneading begins at minute 500.
fn bread() -> Plan {
  menu = reader.read_menu("""
    dinner 10:00
    recipe Bread
      Knead: 10 min, hands, bowl, no wait
      First rise: 40 min, bowl, no wait
      Shape: 10 min, hands, no wait
      Prove: 20 min, no wait
      Bake: 20 min, oven 220, no wait
    """)
  :found(plan) = search.shortest_day(menu) else panic("no schedule was found")
  plan
}

test "dough rises, is knocked back, rises again and browns" {
  plan = bread()
  expect [510, 530, 550, 560, 580, 600].map(time => size(plan, 0, time).to_fixed(1))
    == ["0.6", "0.8", "1.0", "0.6", "1.0", "1.0"]
  expect [580, 590, 600].map(time => doneness(plan, 0, time)) == [0.0, 0.5, 1.0]
}

expect mentions("Let it RISE, covered", rising_words)
expect not mentions("Improve the surprise", rising_words)

test "the oven heats, is ready and goes off" {
  plan = bread()
  expect [564, 565, 580, 600].map(time => oven_state(plan, time))
    == [:off, :heating(220), :ready(220), :off]
}

test "the scene shows each thing that the checklist says, when it says it" {
  for seed in 0..500 {
    menu = samples.small_menu(u64(seed), most_steps: 10)
    :found(plan) = search.shortest_day(menu) else continue
    for entry in agenda.agenda(plan) {
      expect turning_points(plan).has(entry.time)
      expect_shown(plan, entry.action, entry.time)
    }
  }
}

fn expect_shown(plan: Plan, action: agenda.Action, time: Int) {
  match action {
    :begin(i) => {
      step = plan.menu.steps[i]
      expect current_step(plan, step.dish, time) == i
      expect (cook_state(plan, time) == :working(step.dish)) == step.hands
      expect (station(plan, step.dish, time) == :hob) == step.hob
      expect (station(plan, step.dish, time) == :oven) == (step.oven is not none)
      if step.oven is some(degrees) and not plan.menu.stays_in_oven(i) {
        expect oven_state(plan, time) == :ready(degrees)
      }

      if plan.day.slots[i].bowl is some(bowl) {
        expect bowl_state(plan, bowl, time) == :holding(step.dish)
        before = bowl_state(plan, bowl, time - 1)
        if plan.menu.takes_bowl(i) { expect before is :clean | :being_washed }
      }
    }
    :take_off_heat(i) => {
      dish = plan.menu.steps[i].dish
      expect station(plan, dish, time - 1) is :oven | :hob
      expect station(plan, dish, time) != station(plan, dish, time - 1)
    }
    :wash(bowl) =>
      expect bowl_state(plan, bowl, time) == :being_washed and cook_state(plan, time) == :washing
    :preheat(degrees) | :turn_dial(degrees) => expect oven_state(plan, time) == :heating(degrees)
    :turn_oven_off => expect oven_state(plan, time) == :off
    :serve => expect cook_state(plan, time) == :dining and station(plan, 0, time) == :table
  }
}

test "nothing moves between turning points" (seed: u64) {
  menu = samples.small_menu(seed, most_steps: 10)
  :found(plan) = search.shortest_day(menu) else return
  points = turning_points(plan)
  for time in plan.begins()..=menu.dinner {
    if points.has(time) { continue }
    expect cook_state(plan, time) == cook_state(plan, time - 1)
    expect oven_state(plan, time) == oven_state(plan, time - 1)
    for bowl in 1..=2 {
      expect bowl_state(plan, bowl, time) == bowl_state(plan, bowl, time - 1)
    }

    for dish in 0..menu.dishes.size {
      expect station(plan, dish, time) == station(plan, dish, time - 1)
    }
  }
}
