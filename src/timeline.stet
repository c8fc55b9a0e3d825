// The chart below the kitchen, with a row for each dish, the cook's hands and the oven.
import markup
import unicode
import ./captions
import ./clock
import ./dishes
import ./film { Film, number }
import ./scene { Scene }
import ./timetable { Span }

const left = 190
const top = 36
const row_height = 30
const font_size = 14
const tick_spacing = 70.0
const away_color: Str = "#d5d3dc"

// A stretch in which nothing happens is drawn no longer than this many minutes, so that a rise
// overnight doesn't crush the rest of the day.
const longest_stretch = 120

// The time between two turning points, and where it's drawn.
type Stretch { span: Span, x: F64, minute_width: F64 }

pub type Timeline { stretches: List<Stretch>, width: Int, rows: Int }

// `times` are the day's turning points, from its beginning to dinner.
pub fn Timeline.new(times: [Int], dish_count: Int, picture_width: Int) -> Timeline {
  require times.size >= 2

  width = picture_width - left - 36
  spans = List.filled_by(times.size - 1, i => Span { start: times[i], end: times[i + 1] })
  total = spans.sum(span => drawn_minutes(span))
  var stretches = List<Stretch>(), x = F64(left)
  for span in spans {
    drawn_width = F64(width * drawn_minutes(span)) / F64(total)
    stretches.push(Stretch { span, x, minute_width: drawn_width / F64(span.end - span.start) })
    x += drawn_width
  }

  Timeline { stretches, width, rows: dish_count + 2 }
}

fn drawn_minutes(span: Span) -> Int { min(span.end - span.start, longest_stretch) }

pub fn Timeline.height(self) -> Int { top + row_height * @rows + 36 }

// The film opens a minute before the day does, and that's shown at the left edge too.
fn Timeline.x(self, time: Int) -> F64 {
  within = @stretches.last_where(stretch => stretch.span.start <= time) else return F64(left)
  within.x + within.minute_width * F64(time - within.span.start)
}

pub fn Timeline.draw(self, scene: Scene, film: Film) -> Html {
  plan = scene.plan
  hands_row = @rows - 2
  oven_row = @rows - 1
  var html = Html.join(@tick_times().map(time => @tick(time)))
  for row, name in plan.menu.dishes + ["Your hands", "Oven"] {
    html.add(
      "<text x='{left - 12}' y='{row_top(row) + 18}' text-anchor='end' font-size='16'>{unicode.truncate(name, 18)}</text>"
    )
  }

  for i, absence in scene.absences {
    html.add(@band("away-{i}", absence))
    html.add(@bar(hands_row, absence, away_color, "Away"))
  }

  for i, step in plan.menu.steps {
    color = dishes.color(step.dish)
    html.add(@wait(step.dish, Span { start: plan.span(i).end, end: plan.stay(i).end }))
    html.add(@bar(step.dish, plan.span(i), color, step.title))
    if step.hands { html.add(@bar(hands_row, plan.span(i), color, step.title)) }
  }

  for wash in plan.day.washes {
    html.add(@bar(hands_row, wash.span(plan.menu), "#9fd6f0", "Wash"))
  }

  for heat in plan.day.heats {
    ready = heat.ready_at(plan.menu)
    html.add(
      @bar(oven_row, Span { start: heat.start, end: ready }, "#fbdfae", "to {heat.degrees}°")
    )
    html.add(@bar(oven_row, Span { start: ready, end: heat.end }, "#f59e5b", "{heat.degrees}°"))
  }

  marker: Html = "<path id='now' d='M0 {top - 4}V{row_top(@rows)}M-5 {top - 9}h10l-5 7z' stroke='#b5483c' stroke-width='3' fill='#b5483c'/>"
  html.add(film.slide(marker, time => @x(time)))
  html.add(@click_targets(film))
  html
}

fn row_top(row: Int) -> Int { top + row_height * row }

// Returns round times, as close together as their labels allow.
fn Timeline.tick_times(self) -> List<Int> {
  var times = List<Int>()
  for stretch in @stretches {
    var interval = 5
    while F64(interval) * stretch.minute_width < tick_spacing {
      interval = [15, 30, 60, 180, 360].first_where(longer => longer > interval) else (2 * interval)
    }

    var time = -(-stretch.span.start).floor_div(interval) * interval
    while time <= stretch.span.end {
      if times.last() is not some(last) or @x(time) - @x(last) >= tick_spacing { times.push(time) }
      time += interval
    }
  }

  times
}

fn Timeline.tick(self, time: Int) -> Html {
  x = number(@x(time))
  """
    <path d='M{x} {top - 6}V{row_top(@rows)}' stroke='#e3d7c2'/>
    <text x='{x}' y='{top - 13}' text-anchor='middle' font-size='{font_size}' fill='#75655a'>{clock.time_text(time)}</text>
    """
}

fn Timeline.bar(self, row: Int, span: Span, color: Str, label: Str) -> Html {
  if span.end == span.start { return "" }
  x = @x(span.start)
  width = @x(span.end) - x
  columns = ((width - 4.0) / captions.text_width("n", font_size)).to_int_clamped(0, 200)
  shown = if columns < 4 { "" } else { unicode.truncate(label, columns) }
  """
    <rect x='{number(x)}' y='{row_top(row)}' width='{number(width)}' height='25' rx='5' fill='{color}' stroke='#fffaf0'/>
    <text x='{number(x + width / 2.0)}' y='{row_top(row) + 17}' text-anchor='middle' font-size='{font_size}'>{shown}</text>

    """
}

// It goes behind every row.
fn Timeline.band(self, id: Str, span: Span) -> Html {
  x = @x(span.start)
  "<path id='{id}' d='M{number(x)} {top - 4}h{number(@x(span.end) - x)}l0 {row_height * @rows + 4}H{number(x)}z' fill='{away_color}'/>"
}

fn Timeline.wait(self, row: Int, span: Span) -> Html {
  if span.end == span.start { return "" }
  "<path d='M{number(@x(span.start))} {row_top(row) + 13}H{number(@x(span.end))}' stroke='#a08f7f' stroke-width='2' stroke-dasharray='2 5'/>"
}

// Invisible strips, one for each beat, which tell the script in controls.html where to jump to.
fn Timeline.click_targets(self, film: Film) -> Html {
  Html.join(List.filled_by(film.beats.size, i => {
    beat = film.beats[i]
    x = @x(beat.time)
    width = if film.beats.get(i + 1) is some(next) { @x(next.time) - x } else { 36.0 }
    "<rect id='jump-{beat.settles}' x='{number(x)}' width='{number(width)}' height='{row_top(@rows)}' opacity='0' cursor='pointer'/>"
  }))
}

pub fn Timeline.footer(self, scene: Scene) -> Html {
  key = if scene.absences.is_empty() {
    "A dotted line is a dish waiting, and pale blue is washing a bowl."
  } else {
    "A dotted line is a dish waiting, pale blue is washing, and gray is when you're away."
  }

  """
    <g transform='translate({left} {row_top(@rows) + 22})' font-size='15' fill='#75655a'>
      <text>{key}</text>
      <text id='help' x='{@width}' text-anchor='end'></text>
    </g>
    """
}
