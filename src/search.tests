import ./dinners
import ./menu { Step }
import ./model
import ./reader
import ./samples
import ./schedules
import ./timetable { Heat, Wash }

// Dinner is at 10:00, which is minute 600.
fn outcome(recipes: Str) -> Outcome { shortest_day(reader.read_menu("dinner 10:00\n{recipes}")) }

fn planned(recipes: Str) -> Plan { schedules.for_text("dinner 10:00\n{recipes}") }

fn starts(recipes: Str) -> List<Int> { planned(recipes).day.slots.map(slot => slot.start) }

// ---- Steps and hands ----

test "a recipe by itself ends at dinner, and never waits" {
  expect starts("recipe A\nMix: 10 min, hands, wait any\nRest: 30 min, wait any") == [560, 570]
}

test "of two hands-on jobs, the one that can wait goes first" {
  expect starts("recipe A\nA: 10 min, hands, no wait\nrecipe B\nB: 20 min, hands, wait 10 min")
    == [590, 570]
  expect outcome("recipe A\nA: 10 min, hands, no wait\nrecipe B\nB: 20 min, hands, wait 9 min")
    is :impossible
}

// ---- The oven ----

test "dishes at one temperature share the oven and its preheating" {
  day = planned(
    "recipe A\nA: 30 min, oven 200, no wait\nrecipe B\nB: 20 min, oven 200, no wait"
  ).day
  expect day.heats == [Heat { start: 555, end: 600, degrees: 200 }]
}

test "a change of temperature gets its own preheating" {
  recipes = "recipe A\nA: 30 min, oven 200, no wait\nrecipe B\nB: 20 min, oven 180, wait "
  expect planned(recipes + "45 min").day.heats
    == [Heat { start: 520, end: 555, degrees: 180 }, Heat { start: 555, end: 600, degrees: 200 }]
  expect outcome(recipes + "44 min") is :impossible
}

test "the oven is turned off for a long gap, but not for a short one" {
  (gap, heats) = each((30, 1), (31, 2))
  bake = "Bake: 10 min, oven 200, no wait"
  expect planned("recipe A\n{bake}\nCool: {gap} min, no wait\n{bake}").day.heats.size == heats
}

test "a dish can stay in while the oven is turned down, but another has to wait for it to settle" {
  pie = "recipe Pie\nA: 10 min, oven 220, stays in\nB: 40 min, oven 180, no wait"
  expect planned(pie).day.heats
    == [Heat { start: 535, end: 560, degrees: 220 }, Heat { start: 560, end: 600, degrees: 180 }]
  expect outcome("{pie}\nrecipe Rolls\nA: 25 min, oven 180, no wait") is :found(_)
  expect outcome("{pie}\nrecipe Rolls\nA: 26 min, oven 180, no wait") is :impossible
}

test "at one temperature, a dish that stayed in for the dial carries straight on" {
  pie =
    "recipe Pie\nA: 10 min, oven 220, stays in\nB: 5 min, oven 180, {each("no wait", "stays in")}"
  expect starts("{pie}\nC: 25 min, oven 180, no wait") == [560, 570, 575]
}

test "preheating counts against the earliest start" {
  expect starts("start 9:15\nrecipe A\nA: 30 min, oven 200, no wait") == [570]
  expect outcome("start {each("9:16", "9:59")}\nrecipe A\nA: 30 min, oven 200, no wait")
    is :impossible
}

// ---- Bowls ----

const two_mixes: Str = """
  recipe A
    Mix: 10 min, hands, bowl, wait any
    Rest: 20 min, bowl, no wait
    Chill: 5 min, wait any
  recipe B
    Soak: 15 min, bowl, no wait
  """

test "a bowl is washed between dishes, but not within one or after the last" {
  day = planned(two_mixes).day
  expect day.slots.map(slot => slot.start) == [550, 560, 580, 585]
  expect day.slots.map(slot => slot.bowl) == [1, 1, none, 1]
  expect day.washes == [Wash { start: 580, bowl: 1 }]
}

test "nothing is washed while there's an unused bowl" {
  expect planned("bowls 2\n{two_mixes}").day.washes.is_empty()
}

test "a dish that ends in a bowl keeps it until dinner" {
  salads = "recipe A\nToss: 5 min, bowl, wait any\nrecipe B\nToss: 5 min, bowl, wait any"
  expect outcome(salads) is :impossible
  expect outcome("bowls 2\n{salads}") is :found(_)
}

test "a dish that comes back to its bowl has to wait for it to be washed" {
  (wait, fits) = each((4, true), (3, false))
  found = outcome("recipe A\nA: 5m, bowl, no wait\nB: 1m, wait {wait}m\nC: 5m, bowl, no wait")
  expect (found is :found(_)) == fits
}

// ---- Absences ----

test "a step that needs nothing may go on and end while I'm away, but can't begin" {
  rise = "recipe A\nRise: 1 h, wait 2 h"
  expect starts("out 09:00 to 10:00\n{rise}") == [540]
  expect starts("out 08:30 to 09:00\n{rise}") == [540]
  expect starts("out 08:30 to 09:00\nout 09:00 to 09:30\n{rise}") == [510]
  expect starts("out 07:00 to 09:30\n{rise}") == [420]
  expect outcome("out 06:59 to 09:30\n{rise}") is :impossible
}

test "the oven is off while I'm away, and gets its whole preheating afterward" {
  pie = "recipe A\nA: 10m, oven 200, no wait\nCool: 30m, no wait"
  bakes = "{pie}\nrecipe B\nB: 10m, oven 200, wait any"
  first = Heat { start: 545, end: 570, degrees: 200 }
  expect planned("out 09:30 to 09:35\n{bakes}").day.heats
    == [first, Heat { start: 575, end: 600, degrees: 200 }]
  expect planned("out 09:30 to 09:36\n{bakes}").day.heats == [first]
}

test "a step that fits in no waking day is impossible, however long it may wait" {
  (needs, longest) = each(("hands", 900), ("hob", 900), ("oven 110", 885))
  pork = "asleep 22:00 to 07:00\nrecipe Pork\nRoast: _ min, {needs}, wait any"
  expect starts(pork.replace("_", "{longest}")) == [-120 - longest]
  expect outcome(pork.replace("_", "{longest + 1}")) is :impossible
}

test "a recipe that has a step at night on whichever day it's begun is impossible" {
  loaf =
    "asleep 20:00 to 09:00\nrecipe A\nA: 5m, hands, no wait\nB: _, no wait\nC: 5m, hob, wait any"
  days = each("", "364 days")
  expect outcome(loaf.replace("_", "{days} 12 h")) is :impossible
  expect outcome(loaf.replace("_", "{days} 13 h")) is :found(_)
}

test "a wash that fits in no waking day only matters if the bowl is needed again" {
  settings = "asleep 22:00 to 07:00\nwashing 16 h"
  expect outcome("{settings}\n{two_mixes}") is :impossible
  expect outcome("{settings}\nbowls 2\n{two_mixes}") is :found(_)
}

// ---- Spare time ----

fn outcome_with_spare(spare: Int, recipes: Str) -> Outcome {
  shortest_day(Menu { ..reader.read_menu("dinner 10:00\n{recipes}"), spare })
}

test "even cooling is over before the spare time, and the dish has to be able to wait through it" {
  bread = "recipe Bread\nCool: 30 min, wait 15 min"
  expect outcome_with_spare(15, bread) is :found(found) and found.begins() == 555
  expect outcome_with_spare(16, bread) is :impossible
}

test "a year of spare time ends the cooking on an evening, if it would begin at night" {
  ham = "asleep 22:00 to 07:00\nrecipe Ham\nBoil: 1 h, hob, wait any"
  days = each(1, 364)
  expect outcome_with_spare((24 * days + 5) * 60, ham) is :found(found)
    and found.begins() == -(24 * days + 3) * 60
}

// ---- Small menus, against trying every timetable ----

// Returns whether the menu can be cooked.
fn agrees_with_model(menu: Menu) -> Bool {
  expected = model.latest_beginning(menu)
  match shortest_day(menu) {
    :found(found) => {
      expect found.begins() == expected
      uses = List.filled_by(menu.steps.size, step => menu.takes_bowl(step)).count(takes => takes)
      expect found.day.washes.size == max(uses - menu.kitchen.bowls, 0)
    }
    :impossible => expect expected is none
    :undecided => panic("a small menu was left undecided")
  }

  expected is not none
}

fn beginning(menu: Menu) -> Int? {
  match shortest_day(menu) {
    :found(found) => found.begins()
    :impossible => none
    :undecided => panic("a small menu was left undecided")
  }
}

// Compares each menu with the model. Returns how many begin at another time than they do `without`
// the setting that's being tested, and how many that setting makes impossible.
fn agrees_on_all(menus: [Menu], without: fn(Menu) -> Menu) -> (Int, Int) {
  var moved = 0, spoiled = 0
  for menu in menus {
    is_possible = agrees_with_model(menu)
    if beginning(menu) == beginning(without(menu)) { continue }
    if is_possible { moved += 1 } else { spoiled += 1 }
  }

  (moved, spoiled)
}

test "the search finds the shortest day whenever trying every timetable finds one" (seed: u64) {
  _ = agrees_with_model(samples.small_menu(seed, most_steps: 7))
}

test "the search agrees with the model on a fixed set, of which plenty are impossible" {
  set_time_limit(120s)
  var possible = 0
  for seed in 0..2000 {
    if agrees_with_model(samples.small_menu(u64(seed), most_steps: 7)) { possible += 1 }
  }

  expect 500 < possible < 1500
}

// The model needs a `start`, so the search gets the same menu without one, moved to midnight.
test "the search agrees with the model when the day may begin the night before" {
  set_time_limit(120s)
  for seed in 0..1000 {
    menu = samples.small_menu(u64(seed), most_steps: 7)
    moved =
      beginning(Menu { ..menu, dinner: 1, earliest: none }).map(time => time + menu.dinner - 1)
    is_in_time = moved is some(time) and menu.earliest is some(earliest) and time >= earliest
    expect model.latest_beginning(menu) == if is_in_time { moved } else { none }
  }
}

test "the search agrees with the model when I'm away for a few minutes" (seed: u64) {
  _ = agrees_with_model(samples.interrupted_menu(seed, most_steps: 6))
}

test "the search agrees with the model on a fixed set in which my absences often matter" {
  set_time_limit(120s)
  menus = List.filled_by(1500, seed => samples.interrupted_menu(u64(seed), most_steps: 6))
  (moved, spoiled) = agrees_on_all(menus, menu => Menu { ..menu, absences: [] })
  expect moved > 150 and spoiled > 150
}

test "the search agrees with the model when I ask for spare time" (seed: u64) {
  _ = agrees_with_model(samples.with_spare(samples.small_menu(seed, most_steps: 7), seed))
  _ = agrees_with_model(samples.with_spare(samples.interrupted_menu(seed, most_steps: 6), seed))
}

test "the search agrees with the model on a fixed set in which the spare time often matters" {
  set_time_limit(120s)
  menus = List.filled_by(
    1500,
    seed => samples.with_spare(samples.interrupted_menu(u64(seed), most_steps: 6), u64(seed)),
  )
  (moved, spoiled) = agrees_on_all(menus, menu => Menu { ..menu, spare: 0 })
  expect moved > 150 and spoiled > 150
}

// ---- Menus that take days, against trying every timetable ----

// The model looks back three days before dinner day, and the search as far as it likes.
fn agrees_over_days(menu: Menu) -> Int? {
  horizon = -3 * 24 * 60
  limited = Menu { ..menu, earliest: horizon }
  expected = model.latest_beginning(limited, tick: samples.slow_tick)
  expect beginning(limited) == expected
  found = beginning(menu)
  expect expected == if found is some(time) and time >= horizon { found } else { none }
  found
}

test "the search agrees with the model when the cooking takes days" (seed: u64) {
  _ = agrees_over_days(samples.slow_menu(seed, most_steps: 5))
}

test "the search agrees with the model on a fixed set of long days and impossible ones" {
  set_time_limit(120s)
  found =
    List.filled_by(2000, seed => agrees_over_days(samples.slow_menu(u64(seed), most_steps: 5)))
  expect found.count(begins => begins is none) > 400
  expect found.count(begins => begins is some(time) and time < -24 * 60) > 100
}

test "the search agrees with the model when the spare time has nights in it" {
  set_time_limit(120s)
  found = List.filled_by(
    1000,
    seed => agrees_over_days(samples.slow_menu_with_spare(u64(seed), most_steps: 5)),
  )
  expect found.count(begins => begins is none) > 200
  expect found.count(begins => begins is some(time) and time < -24 * 60) > 200
}

// ---- Menus that are too large for the model ----

// These menus are too large for the model, and large enough for the search to start over.
test "the order in which the recipes are listed makes no difference" {
  set_time_limit(120s)
  var possible = 0
  for seed in 0..300 {
    menu = samples.small_menu(u64(seed), most_steps: 14)
    steps = menu.steps.map(step => Step { ..step, dish: menu.dishes.size - 1 - step.dish })
    expected = beginning(menu)
    expect beginning(Menu { ..menu, steps: steps.sorted_by(step => step.dish) }) == expected
    if expected is not none { possible += 1 }
  }

  expect 75 < possible < 225
}

// Returns whether the search found a day at least as short as the one that's known.
fn matches_known_day(known: Plan) -> Bool {
  var effort = dinners.effort
  expect find(known.menu, earliest: known.begins(), edit effort) is not :impossible

  outcome = shortest_day(known.menu, dinners.effort)
  expect outcome is not :impossible
  outcome is :found(found) and found.begins() >= known.begins()
}

test "a real dinner that can be cooked is never called impossible" (seed: u64) {
  _ = matches_known_day(dinners.real_dinner(seed))
}

// The few that don't are those on which the tests' small effort runs out.
test "of a fixed set of real dinners, none is called impossible, and 98% get as short a day" {
  set_time_limit(120s)
  var matched = 0
  for seed in 0..500 {
    if matches_known_day(dinners.real_dinner(u64(seed))) { matched += 1 }
  }

  expect matched >= 490
}

test "a real dinner that can be cooked around my absences is never called impossible" (seed: u64) {
  _ = matches_known_day(dinners.real_dinner(seed, with_absences: true))
}

// The few that aren't are those on which the tests' small effort runs out.
test "no real dinner of a fixed set with absences is called impossible, and 96% are as short" {
  set_time_limit(120s)
  known = List.filled_by(300, seed => dinners.real_dinner(u64(seed), with_absences: true))
  expect known.count(plan => matches_known_day(plan)) >= 288
}

test "a real dinner that leaves the spare time is never called impossible" (seed: u64) {
  _ = matches_known_day(dinners.real_dinner_with_spare(seed))
}

// ---- Running out of effort ----

test "a search that runs out of effort doesn't call the dinner impossible" {
  two = reader.read_menu(
    "dinner 6pm\nrecipe A\nA: 5m, hands, wait any\nrecipe B\nB: 5m, hands, wait any"
  )
  expect shortest_day(two, effort: 1) is :undecided
}

test "a day that was only found without its `start` is as sure to be the shortest as it was there" {
  set_time_limit(120s)
  var answers = List<Bool>()
  for seed in 0..1000 {
    menu = Menu { ..dinners.real_dinner(u64(seed)).menu, earliest: none }
    for doublings in 0..9 {
      effort = 10_000 * 2.pow(doublings)
      :found(loose) = shortest_day(menu, effort) else continue
      tight = Menu { ..menu, earliest: loose.begins() }
      if find_and_shorten(tight, effort) is not :undecided { continue }
      expect shortest_day(tight, effort) is :found(found)
        and found.is_known_shortest == loose.is_known_shortest
      answers.push(loose.is_known_shortest)
    }
  }

  expect answers.count(is_known => not is_known) >= 10
}
