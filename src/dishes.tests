import ./schedules

expect ["Margaret's PIE", "Pea soup", "Bread rolls", "Roast"].map(name => food.look_of(name))
  == [:pie, :soup, :bread, :casserole]

test "a dish goes from its ingredients to the table" {
  plan = schedules.for_text("""
    dinner 10:00
    recipe Pie
      Peel: 10 min, hands, no wait
      Mix: 10 min, bowl, no wait
      Chill: 5 min, no wait
      Roll: 5 min, hands, no wait
      Bake: 30 min, oven 200, no wait
      Cool: 30 min, no wait
    """)
  scene = Scene.new(plan)
  times = [509, 510, 520, 530, 535, 540, 570, 600]
  expect times.map(time => form(scene, 0, time))
    == [:ingredients, :ingredients, :mixed, :pastry, :shaped, :shaped, :shaped, :shaped]
  expect times.map(time => status(scene, 0, time))
    == ["not begun", "Peel", "Mix", "Chill", "Roll", "Bake", "Cool", "on the table"]
  expect times.filter(time => is_hot(scene, 0, time)) == [570]
}

test "a long title is wrapped and then cut off" {
  expect lines("Roll out the pastry very thinly indeed", top: 0, most: 2).text()
    == "<text y='0'>Roll out the</text><text y='19'>pastry very thin…</text>"
}
