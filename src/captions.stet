// The band above the kitchen, which shows the checklist's lines as their time comes.
import markup
import unicode
import unicode/wrapping
import ./agenda
import ./clock
import ./film { Film }
import ./scene { Scene }
import ./wording

const left = 190
const row_height = 29
const font_size = 20

data Row { bold: Text = "", plain: Text = "" }

// It stays up from `time` until the next one's.
type Caption { time: Int, rows: List<Row> }

pub type Captions { all: List<Caption> }

// The first caption introduces the film at `opening`, which is before anything begins.
pub fn Captions.new(scene: Scene, opening: Int, picture_width: Int) -> Captions {
  plan = scene.plan
  width = picture_width - left - 24
  introduction = "A rehearsal of the day, from {clock.moment_text(plan.begins())} until dinner at {clock.time_text(plan.menu.dinner)}."
  var all: List<Caption> = [
    Caption {
      time: opening,
      rows: rows_for(wording.listed(plan.menu.dishes), introduction, width),
    },
  ]
  for entries in agenda.agenda(plan).chunks_by(entry => entry.time) {
    rows = entries.flat_map(
      entry => rows_for(wording.headline(plan, entry), wording.details(plan, entry), width)
    )
    all.push(Caption { time: entries[0].time, rows })
  }

  for absence in scene.absences {
    rows = rows_for("You're away until {clock.moment_text(absence.end)}.", "", width)
    caption_at(edit all, absence.start).rows += rows
    edit back = caption_at(edit all, absence.end)
    if back.rows.is_empty() { back.rows = rows_for("You're back.", "", width) }
  }

  Captions { all }
}

// Adds an empty caption if there's none for this time.
fn caption_at(edit all: List<Caption>, time: Int) -> edit Caption {
  index = all.partition_point(caption => caption.time < time)
  if all.get(index)?.time != time { all.insert(index, Caption { time, rows: [] }) }
  all[index]
}

// A generous estimate, since the viewer chooses the font.
pub fn text_width(text: Str, size: Int) -> F64 { 0.54 * F64(unicode.display_width(text) * size) }

fn rows_for(headline: Str, details: Str, width: Int) -> List<Row> {
  if text_width("{headline}  {details}", font_size) <= F64(width) {
    return [Row { bold: headline, plain: details }]
  }

  wrapped(headline, width).map(bold => Row { bold })
    + wrapped(details, width).map(plain => Row { plain })
}

fn wrapped(text: Str, width: Int) -> List<Text> {
  if text.is_empty() { return [] }
  wrapping.at_spaces(text, F64(width), part => text_width(part, font_size))
}

pub fn Captions.new_rows_at(self, time: Int) -> Int {
  @all.first_where(caption => caption.time == time)?.rows.size else 0
}

pub fn Captions.height(self) -> Int {
  var rows = 2
  for caption in @all { rows = max(rows, caption.rows.size) }
  30 + row_height * rows
}

pub fn Captions.draw(self, film: Film) -> List<Html> {
  var drawn = List<Html>()
  for i, caption in @all {
    until = @all.get(i + 1)?.time else Int.max_value()
    content = caption.draw(@height() / 2, is_opening: i == 0)
    drawn.push(film.show(content, time => caption.time <= time < until))
  }

  drawn
}

fn Caption.draw(self, middle: Int, is_opening: Bool) -> Html {
  time = if is_opening { "Ready?" } else { clock.time_text(@time) }
  day = if @time < 0 and not is_opening { clock.day_text(@time) } else { "" }
  var html: Html = """
    <g text-anchor='middle' fill='#b5483c'>
      <text x='{left / 2}' y='{middle + 13}' font-size='40' font-weight='bold'>{time}</text>
      <text x='{left / 2}' y='{middle + 33}' font-size='16'>{day}</text>
    </g>
    """
  for i, row in @rows {
    y = middle + 7 + row_height * (2 * i + 1 - @rows.size) / 2
    gap = if row.bold.is_empty() { 0 } else { 14 }
    html.add("""
      <text x='{left}' y='{y}' font-size='{font_size}'><tspan font-weight='bold'>{row.bold}</tspan><tspan dx='{gap}' fill='#75655a'>{row.plain}</tspan></text>
      """)
  }

  html
}
