// It's 400 wide, from 190 to 590.
fn chart(times: [Int]) -> Timeline { Timeline.new(times, dish_count: 1, picture_width: 626) }

test "ticks fall on round times, even before midnight" {
  expect chart([583, 600]).tick_times() == [585, 590, 595, 600]
  expect chart([-70, 130]).tick_times() == [-60, 0, 60, 120]
  expect chart([-500_000, 600]).tick_times().size <= 6
}

test "a rise overnight leaves room for the rest of the day" {
  timeline = chart([-600, -580, 540, 600])
  expect [-601, -580, -20, 540, 600].map(time => number(timeline.x(time)))
    == ["190", "230", "350", "470", "590"]
}

test "a bar is placed by its time, and a label that doesn't fit is left out" {
  timeline = chart([500, 600])
  wide = timeline.bar(0, Span { start: 525, end: 575 }, "red", "Knead").into_text()
  expect wide.contains("x='290'") and wide.contains("width='200'") and wide.contains(">Knead<")
  expect not timeline.bar(0, Span { start: 525, end: 526 }, "red", "Knead").text().contains("Kn")
}
