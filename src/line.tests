test "a line that begins with a keyword is a step if it ends as one does" {
  title = each("Dinner rolls", "Start the dough", "Washing", "Spare 2 eggs", "Out", "Mix")
  expect classify("{title}: 5 min, no wait", is_in_recipe: true) == :step(title, " 5 min, no wait")
}

test "a keyword is followed by its value, with or without a colon" {
  (text, line) = each(
    ("recipe: Ham", Line.recipe("Ham")),
    ("Dinner: 18:30", Line.setting(:dinner, "18:30")),
    ("spare 15 min", Line.setting(:spare, "15 min")),
    ("out 10:00 to 11:30", Line.absence(:out, "10:00 to 11:30")),
  )
  expect classify(text, is_in_recipe: each(false, true)) == line
}

test "a line that could be a step is only taken for a setting or an absence above the recipes" {
  expect classify("Washing: 10 min", is_in_recipe: false) == :setting(:washing, "10 min")
  expect classify("Washing: 10 min", is_in_recipe: true) == :refused(:setting_or_step)
  expect classify("out at noon", is_in_recipe: false) == :absence(:out, "at noon")
  expect classify("out at noon", is_in_recipe: true) == :refused(:unknown)
}

test "a line with two slips is refused for the one that's listed first" {
  (text, is_in_recipe, slip) = each(
    ("#1 Kn\u{1b}ead", true, Slip.comment_or_step),
    ("Recipe \u{1b}: 5 min", true, Slip.hidden_character),
    ("Recipe 1: Ham: 5 min", true, Slip.recipe_or_step),
    ("Washing: 1:30 min", true, Slip.setting_or_step),
    ("Knead", false, Slip.unknown),
    ("Rise 1:30 h, no wait", false, Slip.step_without_recipe),
    ("Rise: 1:30 h, no wait", true, Slip.colon_in_length),
    ("Rise: 1: 30 h, no wait", true, Slip.colon_in_length_or_title),
    ("Step 1: Knead: 5 min, no wait", true, Slip.colon_in_name),
  )
  expect classify(text, is_in_recipe) == :refused(slip)
}
