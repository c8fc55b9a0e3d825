// Turns functions of the kitchen's time into SVG animation.
//
// The film has a beat for each minute in which something happens. In a beat, the clock first stands
// still while things are carried to their places, and then runs on to the next beat. So a short
// step doesn't flash by, and a long rise isn't dull.
import markup
import ./timetable { Span }

pub data Point { x: Int, y: Int }

// `time` is on the kitchen's clock, and the rest are milliseconds into the film. It `settles` when
// everything has been carried to its place, and the clock starts to run.
pub data Beat { time: Int, starts: Int, settles: Int, ends: Int }

pub type Film { pub readonly beats: List<Beat>, length: Int }

const carry_ms = 900
const fade_ms = 250
const reading_ms = 2500  // For one line of a caption.
const absence_ms = 4000  // For the clock to run through an absence, however many beats it has.

// `cues` has each time at which something happens, in order, with how many lines there are to read.
// Each of the cook's `absences` has a cue at both ends.
pub fn Film.new(cues: [(Int, Int)], absences: [Span] = []) -> Film {
  require not cues.is_empty()

  var beats = List<Beat>(), starts = 0
  for i, (time, lines) in cues {
    minutes = cues.get(i + 1).map(next => next.0 - time)
    (still_ms, run_ms) = pace(time, minutes, lines, absences)
    ends = starts + still_ms + run_ms
    beats.push(Beat { time, starts, settles: starts + still_ms, ends })
    starts = ends
  }

  Film { beats, length: starts }
}

// Returns how long the clock stands still in a beat, and how long it runs. The last beat has no
// `minutes`.
fn pace(time: Int, minutes: Int?, lines: Int, absences: [Span]) -> (Int, Int) {
  reading = reading_ms * lines
  passing = minutes else return (carry_ms, max(4000, reading))
  absence = absences.first_where(span => span.has(time))
    else return (carry_ms, max(600 + 400 * min(passing, 100).isqrt(), reading))

  // A long caption is begun before the clock runs. Nothing is carried once the cook has gone.
  still_ms = if time == absence.start { carry_ms + max(reading - absence_ms, 0) } else { fade_ms }
  (still_ms, (absence_ms * passing).ceil_div(absence.end - absence.start))
}

// These three change while the clock stands still.

// Things are lifted by `hop` on their way.
pub fn Film.place(self, content: Html, hop: Int, spot: fn(Int) -> Point) -> Html {
  var from = spot(@beats[0].time)
  var keys: List<Key> = [Key { at: 0, value: "{from.x} {from.y}" }]
  for beat in @beats {
    to = spot(beat.time)
    if to == from { continue }
    for part in 0..=6 {
      along = (1.0 - (F64(part) * 30.0).to_radians().cos()) / 2.0
      lift = F64(hop) * 4.0 * along * (1.0 - along)
      x = F64(from.x) + F64(to.x - from.x) * along
      y = F64(from.y) + F64(to.y - from.y) * along - lift
      keys.push(Key { at: beat.starts + carry_ms * part / 6, value: "{number(x)} {number(y)}" })
    }

    from = to
  }

  @transformed(content, :translate, keys)
}

pub fn Film.resize(self, content: Html, size: fn(Int) -> F64) -> Html {
  @transformed(content, :scale, @stepped(carry_ms, time => number(size(time))))
}

pub fn Film.show(self, content: Html, is_shown: fn(Int) -> Bool) -> Html {
  @faded(content, @stepped(fade_ms, time => if is_shown(time) { "1" } else { "0" }))
}

// These four change as the clock runs.

pub fn Film.grow(self, content: Html, size: fn(Int) -> F64) -> Html {
  @transformed(content, :scale, @flowing(time => number(size(time))))
}

pub fn Film.turn(self, content: Html, degrees: fn(Int) -> F64) -> Html {
  @transformed(content, :rotate, @flowing(time => number(degrees(time))))
}

pub fn Film.slide(self, content: Html, x: fn(Int) -> F64) -> Html {
  @transformed(content, :translate, @flowing(time => "{number(x(time))} 0"))
}

pub fn Film.fade(self, content: Html, opacity: fn(Int) -> F64) -> Html {
  @faded(content, @flowing(time => number(opacity(time))))
}

pub fn number(value: F64) -> Text { "{(value * 100.0).round() / 100.0}" }

type Key { at: Int, value: Text }

fn Film.stepped(self, change_ms: Int, value_at: fn(Int) -> Text) -> List<Key> {
  var keys: List<Key> = [Key { at: 0, value: value_at(@beats[0].time) }]
  for beat in @beats {
    change(edit keys, beat.starts, beat.starts + change_ms, value_at(beat.time))
  }

  keys
}

fn Film.flowing(self, value_at: fn(Int) -> Text) -> List<Key> {
  var keys: List<Key> = [Key { at: 0, value: value_at(@beats[0].time) }]
  for i, next in @beats[1..] {
    // A long beat is sampled about hourly, so that night can fall and lift within it.
    beat = @beats[i]
    minutes = next.time - beat.time
    parts = min(minutes.ceil_div(60), 48)
    var from = beat.settles
    for part in 1..=parts {
      passed = minutes * part / parts
      until = beat.settles + (beat.ends - beat.settles) * passed / minutes
      change(edit keys, from, until, value_at(beat.time + passed))
      from = until
    }
  }

  keys
}

fn change(edit keys: List<Key>, from: Int, until: Int, value: Str) {
  held = keys[keys.size - 1].value
  if value == held { return }
  keys.push(Key { at: from, value: held })
  keys.push(Key { at: until, value })
}

type Transform = translate | scale | rotate

// The group also has its first value, for viewers that don't animate.
fn Film.transformed(self, content: Html, transform: Transform, keys: [Key]) -> Html {
  animation = @animation("animateTransform attributeName='transform' type='{transform.name}'", keys)
  "<g transform='{transform}({keys[0].value})'>{animation}{content}</g>\n"
}

fn Film.faded(self, content: Html, keys: [Key]) -> Html {
  if keys.size == 1 and keys[0].value == "0" { return "" }
  animation = @animation("animate attributeName='opacity'", keys)
  "<g opacity='{keys[0].value}'>{animation}{content}</g>\n"
}

// A template won't fill in an animation's `values`, so this isn't escaped. That's safe as long as
// keys hold nothing but the numbers that this module formats.
fn Film.animation(self, element: Str, keys: [Key]) -> Html {
  if keys.size == 1 { return "" }
  all_keys = keys + [Key { at: @length, value: keys[keys.size - 1].value }]
  values = all_keys.map(key => key.value).join(";")
  times = all_keys.map(key => (F64(key.at) / F64(@length)).to_fixed(6)).join(";")
  markup.any_html(
    "<{element} values='{values}' keyTimes='{times}' dur='{@length}ms' repeatCount='indefinite'/>"
  )
}
