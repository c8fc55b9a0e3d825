import random
import ./dinners
import ./typing

const sunday: Str = embed "../examples/sunday.txt"

// Most of these begin with one of the format's own words.
const odd_titles: List<Text> = [
  "Dinner rolls",
  "start",
  "Bowls",
  "Washing",
  "Preheating",
  "Out",
  "Out of the freezer",
  "out 10 am to 11 am or so",
  "Asleep",
  "Spare",
  "Spare ribs",
  "spare 15 min",
  "recipes",
  "Read recipe 2",
  "hands",
  "10 min",
  "No wait, oven 200",
  "Mix; well",
  "Add 2 eggs, beaten",
  "Rise 2",
  "焼く",
]

fn complaint(text: Str) -> Text {
  _ = read_menu(text) catch mistake { return "{mistake.line else 0}: {mistake.message}" }
  "accepted"
}

// ---- Whole menus ----

test "reads every part of the format" {
  read = read_menu("""
    # A comment
    Dinner: 6:30 PM
    start 9:00
    spare 1 h 10 min
    bowls 2
    washing 3 min
    preheating 20 min

    Recipe Bread, brown
    \tStart  the dough: 10 min, Hands, bowl, no wait
      Bake until hollow: 1 h, wait any, oven 220°
    recipe Soup
      Simmer: 30 min, hob, wait 1 h 5 min
    """)

  expect read == Menu {
    dinner: 1110,
    earliest: 540,
    spare: 70,
    kitchen: Kitchen { bowls: 2, washing: 3, preheating: 20 },
    dishes: ["Bread, brown", "Soup"],
    steps: [
      Step { dish: 0, title: "Start the dough", minutes: 10, may_wait: 0, hands: true, bowl: true },
      Step { dish: 0, title: "Bake until hollow", minutes: 60, may_wait: none, oven: 220 },
      Step { dish: 1, title: "Simmer", minutes: 30, may_wait: 65, hob: true },
    ],
  }
}

test "every step of a real dinner arrives with its own length, wait and needs" {
  with_absences = each(false, true)
  for seed in 0..500 {
    meant = dinners.real_dinner(u64(seed), with_absences).menu
    expect read_menu(typing.typed(meant, u64(seed))) == meant
  }
}

test "a step with any numbers and an odd title arrives as it was meant" (
  drawn: List<Step>,
  kitchen: Kitchen,
  dinner: TimeOfDay,
  start: TimeOfDay,
  spare: Minutes,
  seed: u64,
) {
  if drawn.is_empty() { return }
  var dishes = List<Text>(), steps = List<Step>()
  for i, step in drawn {
    if i == 0 or step.dish % 3 == 0 { dishes.push("Dish {dishes.size}") }
    title = odd_titles[(step.dish + i) % odd_titles.size]
    steps.push(Step { ..step, dish: dishes.size - 1, title, hob: step.hob and step.oven is none })
  }

  var meant = Menu {
    dinner,
    earliest: if start < dinner { start } else { none },
    spare,
    kitchen,
    dishes,
    steps,
  }

  // Where the reader asks for `stays in`, it's written, and where it refuses that, it's left out.
  for i, step in steps {
    is_rushed = step.may_wait is some(wait) and wait < kitchen.preheating
    if not meant.can_stay_in(i) {
      meant.steps[i].stays_in = false
    } else if is_rushed and step.oven != steps[i + 1].oven {
      meant.steps[i] = Step { ..step, may_wait: 0, stays_in: true }
    }
  }

  expect read_menu(typing.typed(meant, seed)) == meant
}

test "reads a file that was saved on Windows" {
  expect read_menu("\u{feff}" + sunday.replace("\n", "\r\n")) == read_menu(sunday)
}

// A word processor puts these in for a line break, and they come along with pasted text.
test "whatever ends a line on the screen ends it here" {
  ending = each("\r", "\u{b}", "\u{c}", "\u{85}", "\u{2028}", "\u{2029}")
  expect read_menu(sunday.replace("\n", ending)) == read_menu(sunday)
}

// ---- Where a mistake is reported ----

test "a mistake in a line is reported with its number" {
  (line, words) = each(
    ("Knead", "expected a setting"),
    (": 5 min, no wait", "needs a title"),
    ("Knead: 0 min, no wait", "from 1 min"),
    ("Knead: 5 min 10 min, no wait", "only once"),
    ("Knead: 5 min, wait 1 h 2 hours", "only once"),
    ("Knead: hands, no wait", "found `hands`"),
    ("Knead: 5 min, hands", "how long it may wait"),
    ("Knead: 5 min, wait soon", "expected `wait 10 min`"),
    ("Knead: 5 min, no wait, wait 1 h", "`wait` is given twice"),
    ("Knead: 5 min, feet, no wait", "found `feet`"),
    ("Knead: 5 min, bowl 2, no wait", "found `bowl 2`"),
    ("Bake: 5 min, oven 400F, no wait", "oven's dial"),
    ("Bake: 5 min, oven 200, hob, no wait", "at once"),
    ("Bake: 5 min, oven 200, stays in, no wait", "in place of a wait"),
    ("Bake: 5 min, oven 200, wait any, stays in", "in place of a wait"),
    ("Bake: 5 min, oven 200, stays in, stays in", "given twice"),
    ("Bake: 5 min, oven 200, stays out", "found `stays out`"),
    ("Bake: 5 min, oven 200, stays in", "both this step and the next"),
    ("Bake: 5 min, oven 200, stays in\nCool: 5 min, no wait", "both this step and the next"),
    ("Fry: 5 min, hob, stays in\nBake: 5 min, oven 200, no wait", "both this step and the next"),
    ("Bake: 5m, oven 200, stays in\nrecipe Pie\nBake: 5m, oven 200, no wait", "next of its recipe"),
    ("Kn\u{1b}ead: 5 min, no wait", "control character"),
    ("Rise: 1:30 h, no wait", "as `1 h 30 min`"),
    ("Rise: 1: 30 h, no wait", "as `1 h 30 min`"),
    ("Rise 1:30 min, no wait", "as `1 h 30 min`"),
    ("Bake: 30 min, oven 200, no wait Cool: 10 min, no wait", "its own line"),
    ("Recipe check: 5 min no wait", "its own line"),
    ("Recipe check: hands, 5m, no wait", "its own line"),
    ("recipe", "needs a name"),
    ("recipe BREAD", "already a recipe"),
    ("dinner 19:00", "given twice"),
    ("start 6", "expected a time"),
    ("bowls 0", "from 1 up"),
  )
  found = complaint("dinner 18:00\nrecipe Bread\n{line}")
  expect found.starts_with("3: ") and found.contains(words)
}

test complaint {
  ""                       => "0: say when dinner is, with a line such as `dinner 18:30`"
  "dinner 6pm"             => "0: add a recipe, with a line such as `recipe Bread`"
  "dinner 6pm\nrecipe Pie" => "0: Pie has no steps"
  "dinner 6pm\nstart 6pm"  => "0: `start` has to be earlier in the day than `dinner`"
  "Mix: 5 min, no wait"    => "1: a step needs a line such as `recipe Bread` above it"
}

// ---- Comments ----

test "a numbered step doesn't vanish as a comment" {
  soup = "recipe Soup\n  #1 Chop: 15 min, hands, wait any\n  Simmer: 30 min, hob, no wait"
  expect complaint("dinner 18:00\n{soup}").starts_with("3: ")
}

test "wherever it is, a line that begins with # is a comment unless a digit comes straight after" {
  lines = ["dinner 18:00", "recipe Soup", "Boil #2: 30 min, hob, no wait"]
  at = each(0..=lines.size)
  indent = each("", "  ", "\t")
  rest = each("", " Chop: 15 min, no wait", "2. recipe Pie")
  for byte in u8(' ')..=u8('~') {
    line = "{indent}#{Char(byte)}{rest}"
    text =
      "{lines[..at].join("\n")}{if at > 0 { "\n" } else { "" }}{line}\n{lines[at..].join("\n")}"
    if byte is '0'..='9' {
      expect complaint(text).starts_with("{at + 1}: ")
    } else {
      expect read_menu(text) == read_menu(lines.join("\n"))
    }
  }
}

// ---- Telling a step from a recipe, a setting or an absence ----

test "a step whose title begins with the word recipe isn't taken for a recipe" {
  bread = "dinner 6pm\nrecipe: Bread, brown"
  line = each("Recipe check", "recipe", "Recipe 2") + each(": 5 min, no wait", ": 5 min")
  expect complaint("{bread}\n{line}\nMix: 5 min, no wait").starts_with("3: ")

  read = read_menu("{bread}\nRecipes check: 5 min, no wait")
  expect read.dishes == ["Bread, brown"] and read.steps[0].title == "Recipes check"
}

test "a setting may come below the recipes, if it can't be a step" {
  read = read_menu("recipe Pie\nMix: 5 min, no wait\nwashing 3 min\nBowls: 2\nDinner: 18:00")
  expect read.kitchen == Kitchen { bowls: 2, washing: 3 } and read.dinner == 1080
}

test "a line that could be either a step or something else is refused" {
  line = each(
    "recipe Gravy: 10 min, hands, hob, no wait",
    "recipe Soup Chop: 10 min, hands, no wait",
    "Washing: 10 min",
    "Spare: 10 min",
  )
  expect complaint("dinner 18:00\nrecipe Pie\nBake: 15 min, oven 220, wait 5 min\n{line}")
    .starts_with("4: ")
}

test "a step that has only its length is refused, whatever its title" {
  line = "{odd_titles[each(0..odd_titles.size)]}{each(": ", " : ")}{each("10 min", "1h")}"
  expect complaint("recipe Pie\nMix: 5 min, no wait\n{line}").starts_with("3: ")
}

test "a step with a mistake gets the same words, whether or not it begins with Out or Asleep" {
  rest = each(
    " of the tin",
    " of the tin: hands, 5 min, no wait",
    " to cool: 5 min no wait",
    " 2 tins: 5 min",
    ": 5 min",
    ": 5 mns, no wait",
    ": 1:30 h, no wait",
    ": soon",
  )
  above = "dinner 18:00\nrecipe Bread"
  expect complaint("{above}\n{each("Out", "Asleep")}{rest}") == complaint("{above}\nMix{rest}")
}

test "a step with a mistake gets the same words, whether or not it begins with Spare" {
  rest = each(
    " ribs",
    " ribs: 1 h",
    " ribs:1 h oven 180",
    " ribs: oven 180, 1 h, no wait",
    " 2 eggs: 5 min",
    " (if any): 5 min no wait",
    ": hands, 5 min, no wait",
    ": 5 mns, no wait",
    ": 1:30 h, no wait",
  )
  above = "dinner 18:00" + each("", "\nrecipe Pork", "\nspare 5 min\nrecipe Pork")
  expect complaint("{above}\nSpare{rest}") == complaint("{above}\nMix{rest}")
}

// ---- Colons in titles and names ----

test "wherever a colon is put in a title or a name, I'm told to take it out" {
  name = each("Fold turn 1", "Add 2 eggs, beaten", "Out 1000 to 11 am", "Soak 12 h.", "Spare ribs")
  line = each("_: 30 min, no wait", "recipe _", "recipe: _")
  for at in 0..=name.size {
    typed = line.replace("_", "{name[..at]}:{name[at..]}")
    found = complaint("dinner 18:00\nrecipe Bread\n{typed}")
    expect found.starts_with("3: ")
    expect found.contains("take the colon out, or give each step its own line")
  }
}

test "any two lines that have run together are refused" (seed: u64) {
  text = typing.typed(dinners.real_dinner(seed).menu, seed)
  lines = text.lines().filter(line => not line.is_blank() and not line.starts_with("#"))
  glue = each(" ", "; ", ". ")
  for i in 1..lines.size {
    joined = "{lines[..i].join("\n")}{glue}{lines[i..].join("\n")}"
    expect complaint(joined).starts_with("{i}: ")
  }
}

test "an hour and a half with a space after its colon isn't 30 hours" {
  expect complaint("dinner 18:00\nrecipe Bread\n  Rise: 1: 30 h, no wait").starts_with("3: ")
}

test "however its colons are spaced, half of a length is never taken for the end of a title" {
  title = odd_titles[each(0..odd_titles.size)]
  colons: List<Text> = [":", ": ", " :", " :\t"]
  for hours in ["0", "1", "01", "12", "1.5", "9".repeat(30)].list() {
    for first in colons {
      for second in colons {
        line = "{title}{first}{hours}{second}30 h, no wait"
        expect complaint("dinner 18:00\nrecipe Bread\n{line}").starts_with("3: ")
      }
    }
  }
}

test "even a length that gives a unit twice can't be taken for part of a name" {
  line = each("recipe: _", "recipe Gravy: _", "Mix: _, no wait Boil: 5 min, no wait")
  for (length, _) in compound_lengths() {
    expect complaint("dinner 18:00\nrecipe Soup\n{line.replace("_", length)}").starts_with("3: ")
  }
}

test "a title may have a number anywhere" {
  title = each("Fold 1", "1", "Fold turn 1", "Fold 2nd", "Stage 1 fold", "Add 2 eggs", "Fold")
  read = read_menu("dinner 18:00\nrecipe Bread\n{title}: 30 min, no wait")
  expect read.steps == [Step { dish: 0, title, minutes: 30, may_wait: 0 }]
}

// ---- Lengths ----

test "two lengths in a row aren't added up" {
  expect complaint("dinner 18:00\nrecipe Soup\n  Simmer: 30 min 40 min, hob, no wait")
    .starts_with("3: ")
}

// Returns every length of two or three parts, with its minutes, or none if it gives a unit twice.
fn compound_lengths() -> List<(Text, Int?)> {
  parts: List<(Text, Int, Int)> = [
    ("0 min", 0, 1),
    ("40m", 40, 1),
    ("1 h", 1, 60),
    ("2hours", 2, 60),
    ("1 day", 1, 1440),
  ]
  pairs = parts.flat_map(first => parts.map(second => [first, second].list()))
  triples = pairs.flat_map(pair => parts.map(third => pair + [third]))
  (pairs + triples).flat_map(chosen => {
    is_clear = Set.of(chosen.map(part => part.2)).size == chosen.size
    minutes: Int? = if is_clear { chosen.sum(part => part.1 * part.2) } else { none }
    ["", " "].map(gap => (chosen.map(part => part.0).join(gap), minutes))
  })
}

test "wherever a length is written, it's refused just if it gives a unit twice" {
  line = each("Mix: _, no wait", "Mix: 5 min, wait _", "washing _", "preheating _", "spare _")
  around = "dinner 18:00\nrecipe Soup\n{line}\nBoil: 5 min, no wait"
  for (length, meant) in compound_lengths() {
    if meant is some(minutes) {
      expect read_menu(around.replace("_", length)) == read_menu(around.replace("_", "{minutes}m"))
    } else {
      expect complaint(around.replace("_", length)).starts_with("3: ")
    }
  }
}

// ---- Times of day, with and without am or pm ----

fn on_the_dial(hour: Int, has_half: Bool) -> Text {
  half = if not has_half { "" } else if hour < 12 { " am" } else { " pm" }
  "{(hour + 11) % 12 + 1}:30{half}"
}

test "an afternoon time without its pm isn't taken for the small hours" {
  stew = "recipe Stew\nSimmer: 6 h, hob, no wait"
  expect complaint("dinner 6:30 pm\nstart 2:00\n{stew}").contains("`2:00 pm`")
  expect complaint("dinner 6:30\n{stew}").contains("`6:30 pm`")
}

// From 10 on, an hour with no am or pm is on the 24-hour clock.
test "whichever am or pm is left off, a day that ends before 10 pm is read as meant or refused" {
  for dinner in 1..22 {
    for start in 1..dinner {
      for (start_has_half, dinner_has_half) in [(false, true), (true, false), (false, false)] {
        settings = "start {on_the_dial(start, start_has_half)}\ndinner {on_the_dial(dinner, dinner_has_half)}"
        read = read_menu("{settings}\nrecipe Stew\nSimmer: 1 h, no wait") catch _ {
          // A morning start that can't be meant for the afternoon doesn't need its am.
          expect not (dinner_has_half and dinner - 12 <= start <= 12)
          continue
        }

        expect read.earliest == 60 * start + 30 and read.dinner == 60 * dinner + 30
      }
    }
  }
}

test "whichever of an absence's am and pm is left off, it's read as meant or refused" {
  line = each("asleep _", "out _", "out _ the day before")
  around = "{line}\ndinner {each("09:00", "18:00", "23:59")}\nrecipe Stew\nSimmer: 1 h, no wait"
  order = each("BARE to WHOLE", "WHOLE to BARE")
  is_24_hour = each(false, true)
  for hour in 0..24 {
    bare = if is_24_hour { "{hour.zero_pad(2)}:30" } else { on_the_dial(hour, false) }
    for other in 0..24 {
      text = around.replace("_", order).replace("WHOLE", on_the_dial(other, true))
      read = read_menu(text.replace("BARE", bare)) catch _ { continue }
      expect read.absences == read_menu(text.replace("BARE", on_the_dial(hour, true))).absences
    }
  }
}

test "a time of an absence that needs no am or pm, and has none, is on the 24-hour clock" {
  (times, start, end) = each(
    ("22:00 to 7 am", 1320, 1860),
    ("09:00 to 9 pm", 540, 1260),
    ("09:59 to 11 am", 599, 660),
    ("11 am to 13:00", 660, 780),
    ("11 pm to 0:30", 1380, 1470),
    ("10:00 to 11:30", 600, 690),
    ("10:30 to 07:00", 630, 1860),
  )
  expect read_menu("dinner 08:00\nasleep {times}\nrecipe Soup\nBoil: 5 min, no wait").absences
    == [Absence { reason: :asleep, start, end }]
}

// ---- Absences ----

test "reads any number of absences, wherever they are" {
  read = read_menu("""
    asleep 10 pm to 7 am
    Out: 19:00 TO 01:00 The Day Before
    recipe Soup
      Out of the freezer: 5 min, hands, no wait
    out 10:00 to 11:30
    asleep 12:30 to 13:00
    dinner 13:00
    """)
  expect read.steps.size == 1
  expect read.absences == [
    Absence { reason: :asleep, start: 1320, end: 1860 },
    Absence { reason: :out, start: -300, end: 60 },
    Absence { reason: :out, start: 600, end: 690 },
    Absence { reason: :asleep, start: 750, end: 780 },
  ]
}

test "a mistake in an absence is reported with its line, above or below the rest" {
  (line, words) = each(
    ("asleep 22:00 to 7:00", "`7:00 am` or `7:00 pm`"),
    ("out 9:00 to 11:00", "`9:00 am` or `9:00 pm`"),
    ("out 10:00 to 1pm", "`10:00 am` or `10:00 pm`"),
    ("out 9 AM to 12:59", "`12:59 am` or `12:59 pm`"),
    ("asleep 22 to 7", "expected a time"),
    ("asleep 22:00-07:00", "expected two times"),
    ("out 10:00", "expected two times"),
    ("out 10:00 to 11:00 to 12:00", "expected a time"),
    ("out 10:00 to 11:00 yesterday", "expected a time"),
    ("asleep 22:00 to 07:00 the day before", "every day"),
    ("asleep 22:00 to 10 pm", "two different times"),
    ("out 10:00 to 10:00 the day before", "two different times"),
    ("out 17:00 to 18:01", "over by dinner"),
    ("out 18:00 to 19:00", "over by dinner"),
    ("out 22:00 to 07:00", "over by dinner"),
    ("out 19:00 to 18:01 the day before", "over by dinner"),
    ("asleep 18:00 to 19:00", "dinner in it"),
    ("asleep 19:00 to 18:01", "dinner in it"),
  )
  soup = "dinner 18:00\nrecipe Soup\nSimmer: 40 min, hob, no wait"
  for (text, number) in [("{line}\n{soup}", 1), ("{soup}\n{line}", 4)] {
    expect complaint(text).starts_with("{number}: ") and complaint(text).contains(words)
  }
}

test "however it's typed, an absence is refused just if it would make me miss dinner" (seed: u64) {
  var rng = random.new(seed)
  soup = read_menu("dinner {rng.below(24).zero_pad(2)}:00\nrecipe Soup\nBoil: 5 min, no wait")
  reason: Reason = if rng.chance(0.5) { :asleep } else { :out }
  start = 60 * rng.between(if reason == :out { -24 } else { 0 }, 23)
  absence = Absence { reason, start, end: start + 60 * rng.between(1, 23) }
  is_missed = match reason {
    :out => absence.end > soup.dinner
    :asleep => [soup.dinner, soup.dinner + 1440].any(time => start <= time < absence.end)
  }

  if is_missed {
    day = if start < 0 { " the day before" } else { "" }
    line = "{reason.name} {clock.time_text(start)} to {clock.time_text(absence.end)}{day}"
    expect complaint("{line}\n{typing.typed(soup, seed)}").starts_with("1: ")
  } else {
    meant = Menu { ..soup, absences: [absence] }
    expect read_menu(typing.typed(meant, seed)) == meant
  }
}

// ---- Spare time ----

test "spare time is from a minute to a year, above or below the recipes" {
  (length, minutes) = each(("1 min", 1), ("365 days", 365 * 24 * 60))
  soup = "dinner 18:00\nrecipe Soup\nSimmer: 40 min, hob, no wait"
  text = each("spare _\n{soup}", "Spare: _\n{soup}", "{soup}\nspare _")
  expect read_menu(text.replace("_", length)) == Menu { ..read_menu(soup), spare: minutes }
}

test "a mistake in the spare time is reported with its line, above or below the rest" {
  (line, words) = each(
    ("spare 0 min", "from 1 min to a year"),
    ("spare 365 days 1 min", "from 1 min to a year"),
    ("spare -5 min", "from 1 min to a year"),
    ("spare 15", "from 1 min to a year"),
    ("spare 1:30", "from 1 min to a year"),
    ("spare 15 min, no wait", "from 1 min to a year"),
    ("spare", "from 1 min to a year"),
    ("spare 5 min 10 min", "only once"),
    ("spare ten minutes", "expected a setting"),
  )
  soup = "dinner 18:00\nrecipe Soup\nSimmer: 40 min, hob, no wait"
  for (text, number) in [("{line}\n{soup}", 1), ("{soup}\n{line}", 4)] {
    expect complaint(text).starts_with("{number}: ") and complaint(text).contains(words)
  }
}

// ---- Waits between bakes ----

test "two bakes in a row are refused just if the oven couldn't be ready for the second" {
  (wait, minutes) = each(
    ("no wait", 0),
    ("wait 0 min", 0),
    ("wait 4 min", 4),
    ("wait 5 min", 5),
    ("wait 14 min", 14),
    ("wait 15 min", 15),
    ("wait 1 h", 60),
    ("wait any", Int.max_value()),
  )
  (above, below, preheating) = each(
    ("", "", 15),
    ("preheating 5 min", "", 5),
    ("", "preheating 5 min", 5),
    ("", "preheating 61 min", 61),
  )
  degrees = each(35, 200, 240)
  between = each("", "# A comment", "recipe Rolls", "Fill: 1 min, no wait")
  found = complaint("""
    dinner 18:00
    {above}
    recipe Pie
    First: 20 min, oven 200, {wait}
    {between}
    Second: 20 min, oven {degrees}, no wait
    {below}
    """)

  if between is "" | "# A comment" and degrees != 200 and minutes < preheating {
    expect found.starts_with("4: ") and found.contains("`stays in`")
    expect found.contains("`wait {clock.length_text(preheating)}`")
  } else {
    expect found == "accepted"
  }
}
