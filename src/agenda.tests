import ./schedules

fn listed(recipes: Str) -> List<(Int, Action)> {
  plan = schedules.for_text("dinner 10:00\n{recipes}")
  agenda(plan).map(entry => (entry.time, entry.action))
}

test "a dish comes out before the oven is set for the next" {
  expect listed("recipe A\nA: 20 min, oven 180, wait 1 h\nrecipe B\nB: 30 min, oven 200, no wait")
    == [
      (520, :preheat(180)),
      (535, :begin(0)),
      (555, :take_off_heat(0)),
      (555, :preheat(200)),
      (570, :begin(1)),
      (600, :take_off_heat(1)),
      (600, :turn_oven_off),
      (600, :serve),
    ]
}

test "a dish stays on the heat between steps that follow straight on" {
  expect listed("""
    recipe Pie
      Fry: 5 min, hob, no wait
      Simmer: 5 min, hob, no wait
      Brown: 10 min, oven 220, stays in
      Bake: 10 min, oven 180, no wait
    """)
    == [
      (565, :preheat(220)),
      (570, :begin(0)),
      (575, :begin(1)),
      (580, :take_off_heat(1)),
      (580, :begin(2)),
      (590, :turn_dial(180)),
      (590, :begin(3)),
      (600, :take_off_heat(3)),
      (600, :turn_oven_off),
      (600, :serve),
    ]
}

test "a bowl is emptied before it's washed" {
  expect listed("recipe A\nA: 5m, bowl, no wait\nB: 5m, no wait\nC: 5m, bowl, no wait")
    == [(585, :begin(0)), (590, :begin(1)), (590, :wash(1)), (595, :begin(2)), (600, :serve)]
}
