// Reads a menu from the text that the cook typed. README.md describes the format.
import unicode
import ./absence { Absence, Reason }
import ./clock { Minutes, TimeOfDay, minutes_per_day }
import ./line { Setting, Slip, classify, split_word }
import ./menu { BowlCount, Degrees, Kitchen, Length, Menu, Step }

// `line` is none if the mistake is in the file as a whole.
pub data Mistake { line: Int?, message: Text }

// A mistake whose line isn't known yet.
type Problem { message: Text }

// Some mistakes only show once the whole menu has been read, and are reported with their line.
type OnLine<T> { line: Int, item: T }

// What has been read so far.
type Reader {
  settings_seen: List<Setting> = [],
  dinner: TimeOfDay? = none,
  start: TimeOfDay? = none,
  start_as_typed: Text = "",
  spare: Minutes = 0,
  absences: List<OnLine<Absence>> = [],
  kitchen: Kitchen = Kitchen {},
  dishes: List<Text> = [],
  steps: List<OnLine<Step>> = [],
}
  claim names_have_no_colon(@dishes, @steps.map(step => step.item))

// A colon comes before a step's length and needs, which would be lost if they were in a name.
spec fn names_have_no_colon(dishes: [Text], steps: [Step]) -> Bool {
  (every name in dishes { not name.has(':') }) and every step in steps { not step.title.has(':') }
}

pub fn read_menu(text: Str) -> Menu {
  claim if succeeds { names_have_no_colon(result.dishes, result.steps) }

  var reader = Reader {}
  tidied = text.trim_prefix("\u{feff}").replace("\r\n", "\n")
  for index, typed in unicode.split_where(tidied, ends_line) {
    reader.add_line(typed, line: index + 1) catch problem {
      fail Mistake { line: index + 1, message: problem.message }
    }
  }

  if reader.dinner is some(dinner) {
    for absence in reader.absences {
      if not absence.item.allows(dinner) {
        fail Mistake { line: absence.line, message: misses_dinner(absence.item.reason) }
      }
    }
  }

  menu = reader.finish() catch problem { fail Mistake { line: none, message: problem.message } }

  // This needs the next step, and the preheating time, which may be set further down.
  for index, step in reader.steps {
    check_oven_wait(menu, index) catch problem {
      fail Mistake { line: step.line, message: problem.message }
    }
  }

  menu
}

// Text that's pasted from a word processor may have any of these.
fn ends_line(c: Char) -> Bool { c is '\n'..='\r' | '\u{85}' | '\u{2028}' | '\u{2029}' }

fn problem(message: Str) -> Problem { Problem { message } }

fn Reader.add_line(edit self, typed: Str, line: Int) {
  text = unicode.words(typed).join(" ")
  match classify(text, is_in_recipe: not @dishes.is_empty()) {
    :ignored => {}
    :refused(slip) => fail problem(remedy(slip))
    :recipe(name) => @add_recipe(name)
    :setting(setting, value) => @set(setting, value.lower_ascii())
    :absence(reason, times) =>
      @absences.push(OnLine { line, item: read_absence(reason, times.lower_ascii()) })
    :step(title, details) =>
      @steps.push(OnLine { line, item: read_step(@dishes.size - 1, title, details.lower_ascii()) })
  }
}

const colon_remedy: Str = "take the colon out, or give each step its own line"

table remedy(slip: Slip) -> Text {
  :comment_or_step          => "take the `#` off if this is a step, or put a space after it if it's a comment"
  :hidden_character         => "this line has a hidden control character, so please type it again"
  :recipe_or_step           => "{colon_remedy}, and don't begin its title with `recipe`"
  :setting_or_step          => "put a setting above the recipes, or if this is a step, say how long it may wait"
  :unknown                  => "expected a setting, a recipe, or a step such as `Knead: 10 min, hands, no wait`"
  :step_without_recipe      => "a step needs a line such as `recipe Bread` above it"
  :colon_in_length          => "write a length as `1 h 30 min`, with a space between it and the title's colon"
  :colon_in_length_or_title => "write a length as `1 h 30 min`, and if that isn't one, {colon_remedy}"
  :colon_in_name            => "a step's title or a recipe's name can't have a colon in it, so {colon_remedy}"
}

fn Reader.add_recipe(edit self, name: Str) {
  proved require not name.has(':')

  if name.is_empty() { fail problem("a recipe needs a name, as in `recipe Bread`") }
  if @dishes.any(other => unicode.equals_no_case(other, name)) {
    fail problem("there's already a recipe called {name}")
  }

  @dishes.push(name)
}

fn Reader.set(edit self, setting: Setting, value: Str) {
  if @settings_seen.has(setting) { fail problem("`{setting.name}` is given twice") }
  @settings_seen.push(setting)
  match setting {
    :dinner => @dinner = read_clear_time("dinner", value)
    :start => {
      @start = read_time(value)
      @start_as_typed = value
    }
    :spare => @spare = read_length(value)
    :washing => @kitchen.washing = read_length(value)
    :preheating => @kitchen.preheating = read_length(value)
    :bowls => @kitchen.bowls = read_bowl_count(value)
  }
}

fn Reader.finish(self) -> Menu {
  dinner = @dinner else fail problem("say when dinner is, with a line such as `dinner 18:30`")
  if @start is some(start) and start >= dinner {
    fail problem("`start` has to be earlier in the day than `dinner`")
  }

  if @start is some(start) and clock.may_lack_pm(@start_as_typed) and start + 12 * 60 < dinner {
    fail unclear_time("start", @start_as_typed)
  }

  if @dishes.is_empty() {
    fail problem("add a recipe, with a line such as `recipe Bread`")
  }

  for dish, name in @dishes {
    if not @steps.any(step => step.item.dish == dish) { fail problem("{name} has no steps") }
  }

  Menu {
    dinner,
    earliest: @start,
    spare: @spare,
    absences: @absences.map(absence => absence.item),
    kitchen: @kitchen,
    dishes: @dishes,
    steps: @steps.map(step => step.item),
  }
}

// Between two temperatures, a dish either stays in, or may stand out until the oven is ready.
fn check_oven_wait(menu: Menu, index: Size) {
  step = menu.steps[index]
  preheating = menu.kitchen.preheating
  if not menu.can_stay_in(index) {
    if step.stays_in {
      fail problem("`stays in` needs both this step and the next of its recipe to be in the oven")
    }
  } else if not step.stays_in
      and step.oven != menu.steps[index + 1].oven
      and step.may_wait is some(wait)
      and wait < preheating {
    fail problem(
      "the next step is at another temperature, so in place of this wait, write `stays in` to leave the dish in while the dial is turned, or at least `wait {clock.length_text(preheating)}` to take it out until the oven is ready"
    )
  }
}

// Reads details such as "35 min, oven 220, wait 2 h". The duration comes first.
fn read_step(dish: Size, title: Str, details: Str) -> Step {
  if title.is_empty() { fail problem("a step needs a title before its colon") }
  parts = details.split(',').map(part => part.trim())
  var step = Step { dish, title, minutes: read_length(parts[0]), may_wait: none }
  var seen = List<Text>()
  for part in parts[1..] {
    (word, value) = split_word(if part == "no wait" { "wait 0 min" } else { part })
    if seen.has(word) { fail problem("`{word}` is given twice") }
    seen.push(word)
    match word {
      "hands" if value.is_empty() => step.hands = true
      "bowl" if value.is_empty() => step.bowl = true
      "hob" if value.is_empty() => step.hob = true
      "oven" => step.oven = read_degrees(value)
      "wait" => step.may_wait = read_wait(value)
      "stays" if value == "in" => {}
      else => fail problem(
        "expected `hands`, `bowl`, `hob`, `oven`, `wait` or `stays in`, but found `{part}`"
      )
    }
  }

  if seen.has("stays") {
    if seen.has("wait") {
      fail problem("write `stays in` in place of a wait, and not beside one")
    }

    step = Step { ..step, may_wait: 0, stays_in: true }
  }

  // No default is safe: none at all makes most dinners impossible, and any other could spoil a
  // dish.
  if not seen.has("wait") and not step.stays_in {
    fail problem("say how long it may wait afterward: `wait 10 min`, `no wait` or `wait any`")
  }

  if step.hob and step.oven is not none {
    fail problem("a dish can't be on the hob and in the oven at once")
  }

  step
}

// Reads times such as "22:00 to 07:00" or "7 pm to 11 pm the day before".
fn read_absence(reason: Reason, text: Str) -> Absence {
  times = text.trim_suffix(" the day before")
  is_day_before = times != text
  if is_day_before and reason == :asleep {
    fail problem("`asleep` holds every day, so leave off `the day before`")
  }

  (from, some(until)) = times.cut_text(" to ") else fail problem(
    "expected two times, as in `asleep 22:00 to 07:00` or `out 19:00 to 23:00 the day before`"
  )
  leaves = read_absence_time(reason, from, other: until)
  returns = read_absence_time(reason, until, other: from)
  if leaves == returns { fail problem("`{reason.name}` needs two different times") }
  start = if is_day_before { leaves - minutes_per_day } else { leaves }
  Absence { reason, start, end: start + (returns - leaves).floor_mod(minutes_per_day) }
}

// Beside an am or a pm, "22:30" and "09:30" are plainly on the 24-hour clock, but "10:30" isn't.
fn read_absence_time(reason: Reason, text: Str, other: Str) -> TimeOfDay {
  time = read_clear_time(reason.name, text)
  if clock.has_am_or_pm(other) and not clock.has_am_or_pm(text) and 10 <= time / 60 <= 12 {
    fail unclear_time(reason.name, text)
  }

  time
}

table misses_dinner(reason: Reason) -> Str {
  :asleep => "`asleep` can't have dinner in it, or begin at dinner"
  :out    => "`out` has to be over by dinner, so add `the day before` if that's when it begins"
}

fn read_clear_time(setting: Str, text: Str) -> TimeOfDay {
  time = read_time(text)
  if clock.may_lack_pm(text) { fail unclear_time(setting, text) }
  time
}

fn read_time(text: Str) -> TimeOfDay {
  clock.parse_time(text) else fail problem("expected a time such as 18:30 or 6:30 pm")
}

fn unclear_time(setting: Str, typed: Str) -> Problem {
  problem("say whether `{setting}` is `{typed} am` or `{typed} pm`")
}

fn read_length(text: Str) -> Length {
  refuse_repeated_unit(text)
  if clock.parse_length(text) is some(minutes) and minutes >= 1 { return minutes }
  fail problem("expected a length from 1 min to a year, such as `1 h 30 min`, but found `{text}`")
}

fn read_wait(text: Str) -> Minutes? {
  if text == "any" { return none }
  refuse_repeated_unit(text)
  clock.parse_length(text) else fail problem("expected `wait 10 min`, `no wait` or `wait any`")
}

fn refuse_repeated_unit(text: Str) {
  if clock.looks_like_length(text) and clock.parse_length(text) is none {
    fail problem("give each unit of a length only once, as in `1 h 30 min`, and not `{text}`")
  }
}

fn read_bowl_count(text: Str) -> BowlCount {
  if text.to_int() is some(count) and count >= 1 { return count }
  fail problem("expected how many bowls you own, from 1 up, as in `bowls 2`")
}

fn read_degrees(text: Str) -> Degrees {
  if text.trim_suffix("°").to_int() is some(n) and Degrees.of(n) is some(degrees) { return degrees }
  fail problem("expected just the number on the oven's dial, from 1 to 999, as in `oven 200`")
}
