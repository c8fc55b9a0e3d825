import ./reader
import ./search

test "the cook goes to whatever needs his hands" {
  menu = reader.read_menu("""
    dinner 10:00
    recipe Sauce
      Whisk: 10 min, hands, bowl, no wait
      Rest: 5 min, no wait
      Stir: 10 min, hands, hob, bowl, no wait
    """)
  :found(plan) = search.shortest_day(menu) else panic("no schedule was found")
  scene = Scene.new(plan)
  layout = Layout.new(menu)
  expect [575, 585, 590, 600].map(time => position(scene, layout, time))
    == [layout.counter.middle(), sink_x + 16, layout.cooker.middle(), layout.table.middle()]
}
