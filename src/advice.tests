import random
import ./absence { Absence }
import ./dinners
import ./menu { Step }
import ./model
import ./reader
import ./samples
import ./typing

fn advice_for(recipes: Str) -> Text { explain(reader.read_menu("dinner 10:00\n{recipes}")) }

// ---- Which dishes clash ----

test "the advice names the dishes that clash, and the least wait that would do" {
  expect advice_for("""
    recipe Pie
      Bake: 30 min, oven 200, no wait
    recipe Soup
      Simmer: 30 min, hob, no wait
    recipe Bread
      Bake: 20 min, oven 180, wait 30 min
    """)
    == """
      Pie and Bread can't be made together in this kitchen and time. Any one of these would do it:
        - If it won't spoil, let Bread wait 45 min after "Bake".
        - If it won't spoil, let Pie wait 35 min after "Bake".
        - Leave out Pie.
        - Leave out Bread.
      """
}

test "the advice suggests nothing if no single change is enough" {
  recipes = ["A", "B", "C"].map(name => "recipe {name}\nStir: 5 min, hands, no wait")
  expect advice_for(recipes.join("\n"))
    == "B and C can't be made together in this kitchen and time."
}

test "any impossible menu gets an explanation that names a dish" (seed: u64) {
  menu = samples.small_menu(seed, most_steps: 7)
  if search.shortest_day(menu) is :impossible { expect explain(menu).starts_with("Dish ") }
}

// ---- An earlier start, or another bowl ----

test "the advice suggests an earlier start, even on the day before" {
  expect advice_for("start 9:00\nrecipe Stew\nSimmer: 2 h, no wait")
    .ends_with(":\n  - Start at 08:00.")
  expect advice_for("start 9:00\nrecipe Stew\nSimmer: 12 h, no wait")
    .ends_with("Remove the `start` line, and begin at 22:00 the day before.")
}

test "an undecided dinner gets an earlier start, if there's one that works" {
  stew = "recipe Stew\nSimmer: 2 h, no wait"
  expect explain_undecided(reader.read_menu("dinner 10:00\nstart 9:00\n{stew}"))
    == "no schedule was found, though there may be one. Start at 08:00."
  expect explain_undecided(reader.read_menu("dinner 10:00\n{stew}")).ends_with("or longer waits.")
}

test "the advice suggests a bowl when that's what's short" {
  expect advice_for("recipe A\nToss: 5m, bowl, no wait\nrecipe B\nToss: 5m, bowl, no wait")
    .contains("- Borrow another bowl, and write `bowls 2`.")
}

// ---- Longer waits, and staying in the oven ----

test "a step whose title comes twice in its recipe is told apart" {
  expect advice_for("""
    recipe Pie
      Bake: 10 min, oven 200, no wait
      Fill: 5 min, no wait
      Bake: 30 min, oven 200, no wait
    recipe Bread
      Bake: 20 min, oven 180, no wait
    """)
    .contains("let Pie wait 35 min after \"Bake\" (step 3).")
}

test "a pie that only needs the oven turned down isn't just told to stand on the counter" {
  expect advice_for("""
    start 9:00
    recipe Pie
      Bake hot: 15 min, oven 220, wait 15 min
      Bake low: 30 min, oven 180, wait 1 h
    """)
    == """
      Pie can't be made in this kitchen and time. Any one of these would do it:
        - Start at 08:45.
        - Write `stays in`, if you can let Pie stay in the oven after "Bake hot".
      """
}

test "a dish that stays in can be told to wait instead" {
  expect advice_for("""
    recipe Pie
      Brown: 15 min, hands, oven 220, stays in
      Bake: 10 min, oven 180, no wait
    recipe Sauce
      Stir: 30 min, hands, no wait
    """)
    .contains("let Pie wait 20 min after \"Brown\".")
}

// ---- Shorter absences ----

test "a roast that fits in no waking day is helped at either end of the night" {
  pork = "recipe Pork\nSlow roast: 16 h, oven 110, wait any"
  expect explain(reader.read_menu("dinner 18:00\nasleep 22:00 to 07:00\n{pork}")) == """
    Pork can't be made in this kitchen and time. Any one of these would do it:
      - Go to bed 1 h 15 min later, and change the line to `asleep 23:15 to 07:00`.
      - Get up 1 h 15 min sooner, and change the line to `asleep 22:00 to 05:45`.
    """
}

test "an absence is rewritten on the 24-hour clock, for the day on which it now begins" {
  expect advice_for("asleep 10 pm to 7 am\nrecipe Pork\nRoast: 18 h, hob, wait any")
    .contains("3 h later, and change the line to `asleep 01:00 to 07:00`.")
  expect advice_for("out 11 pm to 9 am the day before\nrecipe Ham\nCure: 9 h, no wait").contains("""
      - Go out 2 h later, and change the line to `out 01:00 to 09:00`.
      - Come back 8 h sooner, and change the line to `out 23:00 to 01:00 the day before`.
    """)
}

test "removing an absence is only suggested if no shorter one would do" {
  expect advice_for(
    "out 9am to 9:30am\nout 7am to 8:10am\nrecipe Stew\nSimmer: 1 h 45 min, hob, no wait"
  ) == """
    Stew can't be made in this kitchen and time. Any one of these would do it:
      - Remove the line `out 09:00 to 09:30`.
      - If it won't spoil, let Stew wait 3 h after "Simmer".
    """
}

// ---- Dishes that can't wait through the spare time ----

// Returns the lines that the cook is owed about dishes that can't wait through his spare time.
fn owed_reasons(menu: Menu) -> Text {
  var owed = ""
  for dish, name in menu.dishes {
    recipe = menu.steps.filter(step => step.dish == dish)
    last = recipe[recipe.size - 1]
    wait = last.may_wait else continue
    if wait >= menu.spare { continue }
    is_repeated = recipe[..recipe.size - 1].any(step => step.title == last.title)
    number = if is_repeated { " (step {recipe.size})" } else { "" }
    owed.add("\n{name} can't wait through your {length_text(menu.spare)} of spare time")
    owed.add(" after \"{last.title}\"{number}.")
  }

  owed
}

test "a dish that can't wait through the spare time is told how long it has to" {
  expect advice_for("spare 15 min\nrecipe Soup\nSimmer: 30 min, hob, wait 5 min") == """
    Soup can't be made in this kitchen and time. Any one of these would do it:
      - If it won't spoil, let Soup wait 15 min after "Simmer".
    Soup can't wait through your 15 min of spare time after "Simmer".
    """
  expect advice_for("spare 365 days\nrecipe Soup\nSimmer: 30 min, hob, no wait")
    .contains("let Soup wait 8760 h after")
}

test "only a last wait that's shorter than the spare time gets a line" {
  expect advice_for("""
    spare 90 min
    recipe Soup
      Simmer: 30 min, hob, wait 89 min
    recipe Bread
      Bake: 30 min, oven 200, no wait
      Cool: 10 min, wait 90 min
    recipe Pie
      Bake: 10 min, oven 200, wait any
      Bake: 20 min, oven 200, no wait
    """)
    == """
      Pie can't be made in this kitchen and time.
      Soup can't wait through your 1 h 30 min of spare time after "Simmer".
      Pie can't wait through your 1 h 30 min of spare time after "Bake" (step 2).
      """
}

test "however many dishes of a real dinner can't wait through the spare time, I'm told of each" (
  seed: u64,
) {
  menu = Menu { ..dinners.real_dinner(seed).menu, spare: random.new(~seed).between(1, 120) }
  reasons = owed_reasons(menu)
  if reasons.is_empty() { return }

  // Even a search that has no effort to spend mustn't leave this undecided.
  expect search.shortest_day(menu, effort: 0) is :impossible
  expect explain(menu, effort: 0).ends_with("in this kitchen and time.{reasons}")
}

// ---- Helpers that follow the advice as a cook would, and judge it ----

// Makes the change as the cook would, from the words alone.
fn following(menu: Menu, suggestion: Str) -> Menu {
  var changed = copy menu
  match suggestion.cut(' ').0 {
    "Start" =>
      changed.earliest = clock.parse_time(between(suggestion, "at ", ".")) else panic("when?")
    "Remove" if suggestion.contains("`start`") => changed.earliest = none
    "Remove" => {
      index = menu.absences.find(absence_quoted(menu, suggestion)) else panic("which line?")
      _ = changed.absences.remove(index)
    }
    "Go" | "Get" | "Come" => {
      rewritten = absence_quoted(menu, suggestion)
      index = menu.absences.find_where(
        before => suggestion.starts_with(difference(before, rewritten))
      ) else panic("which line?")
      changed.absences[index] = rewritten
    }
    "Borrow" => {
      changed.kitchen.bowls += 1
      expect suggestion.ends_with("`bowls {changed.kitchen.bowls}`.")
    }
    "If" => {
      wait = clock.parse_length(between(suggestion, " wait ", " after")) else panic("how long?")
      step = step_meant(menu, suggestion, " wait ")
      changed.steps[step] = Step { ..menu.steps[step], may_wait: wait, stays_in: false }
    }
    "Write" => {
      step = step_meant(menu, suggestion, " stay ")
      expect suggestion.starts_with("Write `stays in`")
      changed.steps[step] = Step { ..menu.steps[step], may_wait: 0, stays_in: true }
    }
    "Leave" => return with_only(menu, menu.dishes.filter(name => suggestion != "Leave out {name}."))
    else => panic("what does `{suggestion}` mean?")
  }

  expect is_accepted(changed) or not is_accepted(menu)
  changed
}

fn between(text: Str, before: Str, after: Str) -> Str {
  (text.cut_text(before).1 else panic("`{text}` has no `{before}`")).cut_text(after).0
}

fn with_only(menu: Menu, dishes: [Text]) -> Menu {
  Menu { ..menu, steps: menu.steps.filter(step => dishes.has(menu.dishes[step.dish])) }
}

fn absence_quoted(menu: Menu, suggestion: Str) -> Absence {
  line = between(suggestion, "`", "`")
  reader.read_menu(
    "dinner {clock.time_text(menu.dinner)}\n{line}\nrecipe A\nA: 1m, no wait"
  ).absences[0]
}

// Says how the second differs from the first, if it's shorter at just one end.
fn difference(before: Absence, after: Absence) -> Text {
  minutes = (before.end - before.start) - (after.end - after.start)
  if before.reason != after.reason or minutes <= 0 { return "?" }
  is_asleep = before.reason == :asleep
  if before.start == after.start {
    "{if is_asleep { "Get up" } else { "Come back" }} {length_text(minutes)} sooner"
  } else if before.end == after.end or (is_asleep and before.end == after.end + 24 * 60) {
    "{if is_asleep { "Go to bed" } else { "Go out" }} {length_text(minutes)} later"
  } else {
    "?"
  }
}

fn step_meant(menu: Menu, suggestion: Str, verb: Str) -> Size {
  dish = menu.dishes.find(between(suggestion, "let ", verb)) else panic("which dish?")
  var meant = List<Size>()
  for i, step in menu.steps_of(dish) {
    named = "after \"{menu.steps[step].title}\""
    if suggestion.ends_with("{named}.") or suggestion.ends_with("{named} (step {i + 1}).") {
      meant.push(step)
    }
  }

  expect meant.size == 1
  meant[0]
}

fn is_accepted(menu: Menu) -> Bool {
  _ = reader.read_menu(typing.typed(menu, seed: 0)) catch _ { return false }
  true
}

// Judges the advice for an impossible menu by `can_cook`. Returns the dishes that it names, and its
// suggestions.
fn judge(menu: Menu, can_cook: fn(Menu) -> Bool) -> (List<Text>, List<Text>) {
  text = explain(menu)
  reasons = owed_reasons(menu)
  expect text.ends_with(reasons)

  lines = text.trim_suffix(reasons).lines().map(line => "{line}")
  named = menu.dishes.filter(name => lines[0].contains(name))
  expect not can_cook(with_only(menu, named))
  for spared in named {
    expect can_cook(with_only(menu, named.filter(name => name != spared)))
  }

  suggestions = lines[1..].map(line => "{line.trim_prefix("  - ")}")
  for suggestion in suggestions {
    changed = following(menu, suggestion)
    :found(plan) = search.shortest_day(changed, search.usual_effort / 40)
      else panic("`{suggestion}` gives no schedule")
    if changed.earliest != menu.earliest {
      expect suggestion.ends_with(" at {moment_text(plan.begins())}.")
    } else {
      expect can_cook(changed)
    }
  }

  (named, suggestions)
}

fn expect_every_kind(suggestions: [Text]) {
  for kind in ["Start", "Remove", "Borrow", "If", "Leave"] {
    expect suggestions.count(suggestion => suggestion.starts_with(kind)) >= 3
  }
}

fn model_can_cook(menu: Menu) -> Bool {
  menu.steps.is_empty() or model.latest_beginning(menu) is not none
}

fn search_can_cook(menu: Menu) -> Bool {
  var effort = search.usual_effort
  outcome = search.find(menu, menu.earliest, edit effort)
  expect outcome is not :undecided
  outcome is :found(_)
}

// Allows no wait after a step, and between two bakes, leaves the dish in.
fn hurry(edit menu: Menu, step: Size) {
  menu.steps[step] = Step { ..menu.steps[step], may_wait: 0, stays_in: menu.can_stay_in(step) }
}

// Takes away something that a real dinner may well need. Returns the dish that it changed, if it
// changed only one.
fn spoil(edit menu: Menu, seed: u64) -> Size? {
  var rng = random.new(seed)
  match rng.below(3) {
    0 => menu.earliest = max(menu.dinner - rng.between(120, 300), 0)
    1 => menu.kitchen.bowls = 1
    else => {
      dish = rng.below(menu.dishes.size)
      for step in menu.steps_of(dish) { hurry(edit menu, step) }
      return dish
    }
  }

  none
}

// ---- Small menus, judged by trying every timetable ----

test "by the model, the dishes named really clash, none is named needlessly, and each change works" {
  set_time_limit(120s)
  var given = List<Text>()
  for seed in 0..600 {
    menu = samples.small_menu(u64(seed), most_steps: 7)
    if model_can_cook(menu) { continue }
    (named, suggestions) = judge(menu, model_can_cook)
    given += suggestions

    // Nor is a simple way out overlooked.
    for name in named {
      rest = with_only(menu, menu.dishes.filter(other => other != name))
      expect suggestions.has("Leave out {name}.")
        == (not rest.steps.is_empty() and model_can_cook(rest))
    }
  }

  expect_every_kind(given)
}

// A cook wouldn't think of allowing less, so he has to be told.
test "by the model, wherever a shorter wait makes a dinner possible, it's suggested" {
  set_time_limit(120s)
  var helped = 0
  for seed in 0..3000 {
    menu = samples.small_menu(u64(seed), most_steps: 7)
    if model_can_cook(menu) { continue }
    for i, step in menu.steps {
      var stricter = copy menu
      hurry(edit stricter, i)
      if stricter.steps[i] == step or not model_can_cook(stricter) { continue }
      (_, suggestions) = judge(menu, model_can_cook)
      expect suggestions.any(suggestion => following(menu, suggestion) == stricter)
      helped += 1
    }
  }

  expect helped >= 10
}

// Tries every shorter absence on the model, and returns the changes that the cook is owed.
fn owed_changes(menu: Menu) -> List<Menu> {
  var owed = List<Menu>()
  for i, absence in menu.absences {
    var changed = copy menu, is_helped = false
    for (later, sooner) in [(1, 0), (0, 1)] {
      for minutes in 1..absence.end - absence.start {
        changed.absences[i] = Absence {
          ..absence,
          start: absence.start + later * minutes,
          end: absence.end - sooner * minutes,
        }

        if not model_can_cook(changed) { continue }
        owed.push(changed)
        is_helped = true
        break
      }
    }

    _ = changed.absences.remove(i)
    if not is_helped and model_can_cook(changed) { owed.push(changed) }
  }

  owed
}

// Judges the advice for each menu that's impossible, and expects its absences to be cut by the
// fewest minutes. Returns all of the suggestions.
fn judge_around_absences(menus: [Menu]) -> List<Text> {
  var given = List<Text>()
  for menu in menus {
    if model_can_cook(menu) { continue }
    (_, suggestions) = judge(menu, model_can_cook)
    given += suggestions
    changes = suggestions.map(suggestion => following(menu, suggestion))
    expect changes.filter(changed => changed.absences != menu.absences) == owed_changes(menu)
  }

  given
}

test "by the model, all advice works around my absences, and each is cut by the fewest minutes" {
  set_time_limit(120s)
  menus = List.filled_by(800, seed => samples.interrupted_menu(u64(seed), most_steps: 5))
  given = judge_around_absences(menus)
  expect_every_kind(given)
  for kind in ["Go to bed", "Get up", "Go out", "Come back", "Remove the line"] {
    expect given.count(suggestion => suggestion.starts_with(kind)) >= 10
  }
}

test "by the model, all advice leaves the spare time, and cuts an absence by the fewest minutes" {
  set_time_limit(120s)
  menus = List.filled_by(
    800,
    seed => samples.with_spare(samples.interrupted_menu(u64(seed), most_steps: 5), u64(seed)),
  )
  expect_every_kind(judge_around_absences(menus))
}

// ---- Larger menus, judged by the search ----

test "for a spoiled real dinner, the dishes named really clash, and each change works" {
  set_time_limit(120s)
  var given = List<Text>()
  for seed in 0..100 {
    var menu = dinners.real_dinner(u64(seed)).menu
    spoiled = spoil(edit menu, u64(seed))
    if search.shortest_day(menu, dinners.effort) is not :impossible { continue }
    (named, suggestions) = judge(menu, search_can_cook)
    given += suggestions

    // The others are known to be possible together.
    if spoiled is some(dish) { expect named.has(menu.dishes[dish]) }
  }

  expect_every_kind(given)
}

test "advice works when the cooking takes days" (seed: u64) {
  menu = samples.slow_menu(seed, most_steps: 6)
  if not search_can_cook(menu) { _ = judge(menu, search_can_cook) }
}

test "advice works when the spare time has nights in it" (seed: u64) {
  menu = samples.slow_menu_with_spare(seed, most_steps: 6)
  if not search_can_cook(menu) { _ = judge(menu, search_can_cook) }
}

// ---- Dinners that the search can barely decide ----

// With so little effort, the search often gives up on a dinner that's only a little different from
// one that it can schedule. Returns the suggestions.
fn follow_with_little_effort(seed: u64, with_absences: Bool = false) -> List<Text> {
  var menu = dinners.real_dinner(seed, with_absences).menu, rng = random.new(seed)
  if rng.chance(0.7) { _ = spoil(edit menu, seed) }
  effort = 10_000 * 2.pow(rng.below(9))
  advice = match search.shortest_day(menu, effort) {
    :found(_) => return []
    :impossible => explain(menu, effort).lines()[1..].map(line => "{line.trim_prefix("  - ")}")
    :undecided => ["{between(explain_undecided(menu, effort), "may be one. ", "\n")}"]
  }

  suggestions = advice.filter(line => not line.starts_with("Try "))
  for suggestion in suggestions {
    changed = following(menu, suggestion)
    expect changed != menu
    if changed.earliest is some(start) and menu.earliest is some(before) { expect start <= before }

    // Only a new start is worked out with the search's whole effort.
    allowed = if changed.earliest == menu.earliest { effort / question_share } else { effort }
    expect search.shortest_day(changed, allowed) is :found(_)
  }

  suggestions
}

test "however hard the dinner is for the search, a suggestion gives a schedule" (seed: u64) {
  _ = follow_with_little_effort(seed)
}

test "each suggestion gives a schedule, on a fixed set of hard dinners that gets every kind" {
  set_time_limit(120s)
  var given = List<Text>()
  for seed in 0..5000 { given += follow_with_little_effort(u64(seed)) }
  expect_every_kind(given)
}

test "however hard a dinner with absences is for the search, a suggestion gives a schedule" (
  seed: u64,
) {
  _ = follow_with_little_effort(seed, with_absences: true)
}
