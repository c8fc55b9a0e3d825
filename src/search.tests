import ./reader
import ./timetable { Heat }

// Dinner is at 10:00, which is minute 600.
fn outcome(recipes: Str) -> Outcome { shortest_day(reader.read_menu("dinner 10:00\n{recipes}")) }

fn planned(recipes: Str) -> Plan {
  :found(found) = outcome(recipes) else panic("no schedule was found")
  found
}

fn starts(recipes: Str) -> List<Int> { planned(recipes).day.slots.map(slot => slot.start) }

test "a recipe by itself ends at dinner, and never waits" {
  expect starts("recipe A\nMix: 10 min, hands, wait any\nRest: 30 min, wait any") == [560, 570]
}

test "of two hands-on jobs, the one that can wait goes first" {
  expect starts("recipe A\nA: 10 min, hands, no wait\nrecipe B\nB: 20 min, hands, wait 10 min")
    == [590, 570]
  expect outcome("recipe A\nA: 10 min, hands, no wait\nrecipe B\nB: 20 min, hands, wait 9 min")
    is :impossible
}

test "dishes at one temperature share the oven and its preheating" {
  day = planned(
    "recipe A\nA: 30 min, oven 200, no wait\nrecipe B\nB: 20 min, oven 200, no wait"
  ).day
  expect day.heats == [Heat { start: 555, end: 600, degrees: 200 }]
}

test "a change of temperature gets its own preheating" {
  recipes = "recipe A\nA: 30 min, oven 200, no wait\nrecipe B\nB: 20 min, oven 180, wait "
  expect planned(recipes + "45 min").day.heats
    == [Heat { start: 520, end: 555, degrees: 180 }, Heat { start: 555, end: 600, degrees: 200 }]
  expect outcome(recipes + "44 min") is :impossible
}

test "the oven is turned off for a long gap, but not for a short one" {
  (gap, heats) = each((30, 1), (31, 2))
  bake = "Bake: 10 min, oven 200, no wait"
  expect planned("recipe A\n{bake}\nCool: {gap} min, no wait\n{bake}").day.heats.size == heats
}

test "preheating counts against the earliest start" {
  expect starts("start 9:15\nrecipe A\nA: 30 min, oven 200, no wait") == [570]
  expect outcome("start {each("9:16", "9:59")}\nrecipe A\nA: 30 min, oven 200, no wait")
    is :impossible
}

test "a search that runs out of effort doesn't call the dinner impossible" {
  two = reader.read_menu(
    "dinner 6pm\nrecipe A\nA: 5m, hands, wait any\nrecipe B\nB: 5m, hands, wait any"
  )
  expect shortest_day(two, effort: 1) is :undecided
}
