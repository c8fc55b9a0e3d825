fn ticks_between(start: Int, end: Int) -> List<Text> {
  html = Timeline { day: Span { start, end }, width: 400, rows: 3 }.ticks()
  html.text().split_text("</text>").filter_map(part => part.cut_last('>').1.map(label => "{label}"))
}

test "ticks fall on round times, even before midnight" {
  expect ticks_between(583, 600) == ["09:45", "09:50", "09:55", "10:00"]
  expect ticks_between(-70, 130) == ["23:00", "00:00", "01:00", "02:00"]
  expect ticks_between(-500_000, 600).size <= 6
}

test "a bar is placed by its time, and a label that doesn't fit is left out" {
  timeline = Timeline { day: Span { start: 500, end: 600 }, width: 400, rows: 3 }
  wide = timeline.bar(0, Span { start: 525, end: 575 }, "red", "Knead").into_text()
  expect wide.contains("x='290'") and wide.contains("width='200'") and wide.contains(">Knead<")
  expect not timeline.bar(0, Span { start: 525, end: 526 }, "red", "Knead").text().contains("Kn")
}
