// Watches the saved picture beside a beginner who follows the printed checklist, and fails the test
// if they ever differ. The time is read off the clock on the wall, and a thing's place off the
// furniture that's drawn under it.
import ./beginner { Beginner, Place }
import ./clock
import ./menu { Menu }
import ./model { is_away }
import ./viewer { Pose, Viewer }

// The film is also looked at this often between the chart's jumps.
const glance_ms = 1700

pub fn expect_same_day(menu: Menu, checklist: Str, svg: Str) {
  day = beginner.follow(menu, checklist)
  film = Viewer.new(svg)

  var stops = List<Int>()
  for id in film.all_ids() {
    ms = id.strip_prefix("jump-")?.to_int() else continue
    time = minute_shown(film, ms)
    stops.push(time)
    cook = day.last_where(then => then.time <= time) else continue
    expect_moment(film, ms, cook, time)
    expect_chart(film, ms, id, cook, time)
  }

  // Every line of the checklist gets its turn, in order.
  expect stops.is_sorted() and day.all(cook => stops.has(cook.time))

  // So does each minute in which he leaves or comes back.
  for time in day[0].time + 1..=menu.dinner {
    if is_away(menu, time) != is_away(menu, time - 1) { expect stops.has(time) }
  }

  has_marks = film.has("away-0")
  expect film.text("chart", 0).contains("gray is when you're away") == has_marks

  // While the clock runs, nothing is still on its way.
  for ms in 1..film.length by glance_ms {
    if not hand(film, ms - 1) < hand(film, ms) < hand(film, ms + 1) { continue }
    time = minute_shown(film, ms)
    if day.last_where(then => then.time <= time) is some(cook) {
      expect_moment(film, ms, cook, time)
    }
  }
}

fn hand(film: Viewer, ms: Int) -> F64 { film.pose("minute-hand", ms).degrees }

fn minute_shown(film: Viewer, ms: Int) -> Int {
  expect is_near(12.0 * film.pose("hour-hand", ms).degrees, hand(film, ms))
  (hand(film, ms) / 6.0).floor().to_int() else panic("the clock shows no time")
}

fn is_near(a: F64, b: F64) -> Bool { (a - b).abs() < 0.5 }

// `cook` is how things stood after the last line that he has read by `time`.
fn expect_moment(film: Viewer, ms: Int, cook: Beginner, time: Int) {
  expect film.text("captions", ms) == caption(cook, time).words().list().join(" ")

  dial = match cook.oven {
    none => "oven off"
    some(oven) => if time < oven.ready_at { "going to {oven.degrees}°" } else { "{oven.degrees}°" }
  }

  expect film.text("dial", ms) == dial
  for dish in 0..cook.dishes.size { expect_dish(film, ms, cook, time, dish) }
  for bowl in 1..=cook.bowls.size { expect_bowl(film, ms, cook, time, bowl) }
  expect_cook(film, ms, cook, time)
}

// A caption is put up whenever he has something to read, leaves or comes back.
fn caption(cook: Beginner, time: Int) -> Text {
  is_gone = is_away(cook.menu, time)
  var since = time, back = time
  while since > cook.time and is_away(cook.menu, since - 1) == is_gone { since -= 1 }
  while is_away(cook.menu, back) { back += 1 }

  var text = "{clock.time_text(since)} {if since < 0 { clock.day_text(since) } else { "" }}"
  if since == cook.time { text.add(cook.just_read) }
  if is_gone { return "{text} You're away until {clock.moment_text(back)}." }
  if since == cook.time { text } else { "{text} You're back." }
}

fn place_shown(film: Viewer, ms: Int, id: Str) -> Place? {
  at = film.pose(id, ms)
  if is_at_sink(film, ms, id) { return none }
  Place.all.first_where(place => {
    edge = film.edge(place.name)
    depth = at.y - edge.top
    edge.spans(at.x) and if place == :oven { 0.0 < depth < 100.0 } else { -15.0 < depth < 0.5 }
  })
}

fn is_at_sink(film: Viewer, ms: Int, id: Str) -> Bool {
  at = film.pose(id, ms)
  film.edge("sink").spans(at.x) and at.y >= film.edge("sink").top
}

fn are_together(film: Viewer, ms: Int, a: Str, b: Str) -> Bool {
  is_near(film.pose(a, ms).x, film.pose(b, ms).x)
    and is_near(film.pose(a, ms).y, film.pose(b, ms).y)
}

fn expect_dish(film: Viewer, ms: Int, cook: Beginner, time: Int, index: Size) {
  dish = cook.dishes[index]
  id = "dish-{index}"
  expect film.is_in_sight(id, ms) and place_shown(film, ms, id) == dish.place
  for other in 0..index { expect not are_together(film, ms, id, "dish-{other}") }

  // Its card is what tells the viewer which dish it is.
  card = "card-{index}"
  if dish.place == :counter { expect is_near(film.pose(id, ms).x, film.pose(card, ms).x) }
  status: Text = match dish.latest {
    none => "not begun"
    some(_) if dish.place == :table => "on the table"
    some(step) if time < dish.ends_at => step.title
    some(_) => if dish.to_do.is_empty() { "ready" } else { "waiting" }
  }

  whole = "{cook.menu.dishes[index]} {status}"
  shown = film.text(card, ms)
  expect shown == whole or (shown.strip_suffix("…") is some(part) and whole.starts_with(part))
}

fn expect_bowl(film: Viewer, ms: Int, cook: Beginner, time: Int, number: Int) {
  id = "bowl-{number}"
  state = cook.bowls[number - 1]
  if state == :unused and not film.has(id) { return }
  expect film.is_in_sight(id, ms)
  expect film.text(id, ms) == if cook.bowls.size == 1 { "" } else { "{number}" }
  expect is_at_sink(film, ms, id) == (state == :dirty or (state is :washed(by) and time < by))
  for dish in 0..cook.dishes.size {
    expect are_together(film, ms, id, "dish-{dish}") == (state == :holding(dish))
  }
}

fn expect_cook(film: Viewer, ms: Int, cook: Beginner, time: Int) {
  Pose { x, opacity, .. } = film.pose("cook", ms)
  expect (opacity - if is_away(cook.menu, time) { 0.0 } else { 1.0 }).abs() < 0.01
  expect film.edge("table").spans(x) == cook.has_served
  if cook.has_served { return }
  job = if cook.job is some(latest) and time < latest.until { latest } else { none }
  expect film.edge("sink").spans(x) == (job is some(washing) and washing.dish is none)
  if job?.dish is some(dish) {
    expect is_near(x, film.pose("dish-{dish}", ms).x)
  } else {
    for dish in 0..cook.dishes.size { expect not is_near(x, film.pose("dish-{dish}", ms).x) }
  }
}

// A click on the chart jumps to the time that's under it, where there's a bar for all that goes on.
fn expect_chart(film: Viewer, ms: Int, strip_id: Str, cook: Beginner, time: Int) {
  strip = film.edge(strip_id)
  expect is_near(film.pose("now", ms).x, strip.left)

  var busy = List<Text>()
  for i, dish in cook.dishes {
    if dish.latest is not none and time < dish.ends_at { busy.push(cook.menu.dishes[i]) }
  }

  is_gone = is_away(cook.menu, time)
  if is_gone or (cook.job is some(job) and time < job.until) { busy.push("Your hands") }
  if cook.oven is not none { busy.push("Oven") }
  middle = strip.left + strip.width / 2.0
  expect film.all_ids().any(id => id.starts_with("away-") and film.edge(id).spans(middle))
    == is_gone
  rows = film.rows_with_bars("chart", middle)
  expect rows.size == busy.size
  for i, row in rows { expect busy[i].starts_with(row.trim_suffix("…")) }
}
