import ./schedules

test "the cook goes to whatever needs his hands" {
  plan = schedules.for_text("""
    dinner 10:00
    recipe Sauce
      Whisk: 10 min, hands, bowl, no wait
      Rest: 5 min, no wait
      Stir: 10 min, hands, hob, bowl, no wait
    """)
  scene = Scene.new(plan)
  layout = Layout.new(plan.menu)
  expect [575, 585, 590, 600].map(time => position(scene, layout, time))
    == [layout.counter.middle(), sink_x + 16, layout.cooker.middle(), layout.table.middle()]
}
