import ./agenda
import ./audience
import ./checklist
import ./samples
import ./schedules { Kind }
import ./search
import ./viewer { Viewer }

fn svg_for(text: Str) -> Text { svg(schedules.for_text(text)) }

// ---- The file ----

test "names can't break the picture" {
  drawn = svg_for("dinner 6pm\nrecipe Mac & <b>cheese\nStir </svg>: 5 min, hands, no wait")
  expect drawn.contains("Mac &amp; &lt;b&gt;cheese: Stir &lt;/svg&gt;")
  expect not drawn.contains("<b>") and drawn.count("</svg>") == 1
}

// A browser silently ignores an animation that breaks these rules.
test "each animation has a time for each value, rising from 0 to 1" (seed: u64) {
  :found(plan) = search.shortest_day(samples.small_menu(seed, most_steps: 10)) else return
  for tag in svg(plan).split('<') {
    (_, some(rest)) = tag.cut_text("keyTimes='") else continue
    times = rest.cut('\'').0.split(';').map(time => time.to_float() else panic("not a number"))
    expect times[0] == 0.0 and times[times.size - 1] == 1.0
    for i in 1..times.size { expect times[i - 1] <= times[i] }
    expect tag.count(";") == 2 * (times.size - 1)
  }
}

test "the saved picture can be played, and has the parts that the tests look for" {
  viewer = Viewer.new(svg_for("dinner 6pm\nrecipe Margaret's pie\nMix: 5 min, bowl, no wait"))
  expect viewer.text("captions", 0)
    == "Ready? Margaret's pie A rehearsal of the day, from 17:55 until dinner at 18:00."
  expect viewer.text("card-0", 0) == "Margaret's pie not begun"
  expect viewer.text("dial", 0) == "oven off"
  for (ms, furniture) in [(0, "counter"), (viewer.length, "table")] {
    dish = viewer.pose("dish-0", ms)
    expect viewer.edge(furniture).spans(dish.x) and viewer.edge(furniture).top == dish.y
  }
}

// ---- The captions ----

test "every line of the checklist is a caption, in the same order" (seed: u64) {
  :found(plan) = search.shortest_day(samples.small_menu(seed, most_steps: 10)) else return
  drawn = svg(plan)
  var rest = drawn[..]
  for entry in agenda.agenda(plan) {
    headline = wording.headline(plan, entry)
    rest = rest.cut_text(">{headline}</tspan>").1 else panic("no caption says {headline}")
  }

  expect rest.ends_with("</svg>\n")
}

test "the opening title keeps the time of dinner" {
  film = Viewer.new(svg_for("dinner 6pm\nspare 15 min\nrecipe Pie\nMix: 5 min, wait any"))
  expect film.text("captions", 0).ends_with("from 17:40 until dinner at 18:00.")
  expect film.text("captions", film.length) == "18:00 Dinner is ready. Sit down and enjoy it."
}

// ---- A night ----

test "the dough goes on rising through a night that passes in a few seconds" {
  film = Viewer.new(svg_for("""
    dinner 08:00
    asleep 22:00 to 07:00
    recipe Loaf
      Rise: 10 h, no wait
    """))
  night = List
    .filled_by(film.length / 100, i => 100 * i)
    .filter(ms => film.pose("cook", ms).opacity < 0.01)
  expect 30 < night.size < 70
  expect film.text("captions", night[10]).ends_with("You're away until 07:00.")
  sizes =
    [night[0], night[night.size - 20], night[night.size - 1]].map(ms => film.scale("dish-0", ms))
  expect sizes[0] < sizes[1] < sizes[2]
}

// ---- The picture against the checklist ----

fn watch(kind: Kind, seed: u64) {
  for plan in schedules.offered(kind, seed) {
    audience.expect_same_day(plan.menu, checklist.checklist(plan), svg(plan))
  }
}

test "the picture and the checklist show the same day" (seed: u64) { watch(:plain, seed) }

test "the picture and the checklist show the same day for a fixed set of dinners" {
  set_time_limit(120s)
  for seed in 0..60 { watch(:plain, u64(seed)) }
}

test "the picture and the checklist show the same day around the cook's absences" (seed: u64) {
  watch(:with_absences, seed)
}

test "the picture and the checklist show the same day for a fixed set with absences" {
  set_time_limit(120s)
  for seed in 0..30 { watch(:with_absences, u64(seed)) }
}

test "the picture and the checklist show the same spare time" (seed: u64) {
  watch(:with_spare, seed)
}

test "the picture and the checklist show the same day for a fixed set with spare time" {
  set_time_limit(120s)
  for seed in 0..20 { watch(:with_spare, u64(seed)) }
}
