import ./reader
import ./samples

fn advice_for(recipes: Str) -> Text { explain(reader.read_menu("dinner 10:00\n{recipes}")) }

test "names the dishes that clash, and the least wait that would do" {
  expect advice_for("""
    recipe Pie
      Bake: 30 min, oven 200, no wait
    recipe Soup
      Simmer: 30 min, hob, no wait
    recipe Bread
      Bake: 20 min, oven 180, wait 30 min
    """)
    == """
      Pie and Bread can't be made together in this kitchen and time. Any one of these would do it:
        - If it won't spoil, let Bread wait 45 min after "Bake".
        - If it won't spoil, let Pie wait 35 min after "Bake".
        - Leave out Pie.
        - Leave out Bread.
      """
}

test "suggests a bowl when that's what's short" {
  expect advice_for("recipe A\nToss: 5m, bowl, no wait\nrecipe B\nToss: 5m, bowl, no wait")
    .contains("- Borrow another bowl, and write `bowls 2`.")
}

test "suggests an earlier start, even on the day before" {
  expect advice_for("start 9:00\nrecipe Stew\nSimmer: 2 h, no wait")
    .ends_with(":\n  - Start at 08:00.")
  expect advice_for("start 9:00\nrecipe Stew\nSimmer: 12 h, no wait")
    .ends_with("Remove the `start` line, and begin at 22:00 the day before.")
}

test "suggests nothing if no single change is enough" {
  recipes = ["A", "B", "C"].map(name => "recipe {name}\nStir: 5 min, hands, no wait")
  expect advice_for(recipes.join("\n"))
    == "B and C can't be made together in this kitchen and time."
}

test "an undecided dinner gets an earlier start, if there's one that works" {
  stew = "recipe Stew\nSimmer: 2 h, no wait"
  expect explain_undecided(reader.read_menu("dinner 10:00\nstart 9:00\n{stew}"))
    == "no schedule was found, though there may be one. Start at 08:00."
  expect explain_undecided(reader.read_menu("dinner 10:00\n{stew}")).ends_with("or longer waits.")
}

test "any impossible menu gets an explanation that names a dish" (seed: u64) {
  menu = samples.small_menu(seed, most_steps: 7)
  if search.shortest_day(menu) is :impossible { expect explain(menu).starts_with("Dish ") }
}
