// Types a menu out, in any of the ways that README.md allows. It calls none of the program's code.
import random { Rng }
import ./absence { Absence }
import ./menu { Menu, Step }

type Typist { rng: Rng }

pub fn typed(menu: Menu, seed: u64) -> Text {
  var typist = Typist { rng: random.new(seed) }
  var lines = typist.settings(menu)
  for dish, name in menu.dishes {
    lines.push("{typist.keyword("recipe")} {name}")
    for step in menu.steps {
      if step.dish == dish { lines.push(typist.step(step)) }
    }
  }

  ending = typist.one_of(["\n", "\r\n"])
  var text = ""
  for line in lines {
    text.add(typist.one_of(["", "", "", ending, "# Rest: 5 min, no wait{ending}"]))
    text.add(typist.one_of(["", "  ", "\t"]) + line + typist.one_of(["", " "]) + ending)
  }

  if typist.rng.chance(0.5) { text } else { text.trim_end() }
}

fn Typist.one_of(edit self, choices: [Text]) -> Text { choices[@rng.below(choices.size)] }

fn Typist.any_case(edit self, text: Str) -> Text { @one_of([text, text, text.upper_ascii()]) }

fn Typist.keyword(edit self, word: Str) -> Text { @any_case(word) + @one_of(["", ":"]) }

// A setting that has its usual value may be left out.
fn Typist.settings(edit self, menu: Menu) -> List<Text> {
  var lines: List<Text> = ["{@keyword("dinner")} {@time(menu.dinner, pm_is_possible: true)}"]
  if menu.earliest is some(start) {
    lines.push("{@keyword("start")} {@time(start, pm_is_possible: start + 720 < menu.dinner)}")
  }

  if menu.spare > 0 { lines.push("{@keyword("spare")} {@length(menu.spare)}") }

  kitchen = menu.kitchen
  if kitchen.bowls != 1 or @rng.chance(0.5) { lines.push("{@keyword("bowls")} {kitchen.bowls}") }
  if kitchen.washing != 5 or @rng.chance(0.5) {
    lines.push("{@keyword("washing")} {@length(kitchen.washing)}")
  }

  if kitchen.preheating != 15 or @rng.chance(0.5) {
    lines.push("{@keyword("preheating")} {@length(kitchen.preheating)}")
  }

  @rng.shuffle(edit lines)

  // The absences keep their order, wherever they are among the rest.
  var at = 0
  for absence in menu.absences {
    at = @rng.between(at, lines.size)
    lines.insert(at, @absence(absence))
    at += 1
  }

  lines
}

fn Typist.absence(edit self, absence: Absence) -> Text {
  ends = [absence.start, absence.end].map(time => time.floor_mod(1440))
  var times = ends.map(time => @time(time, pm_is_possible: true))

  // Beside an am or a pm, a time from 10:00 to 12:59 needs its own.
  if times.any(time => time.lower_ascii().ends_with("m")) {
    for i, time in ends {
      if 600 <= time < 780 { times[i] = @twelve_hour_time(time) }
    }
  }

  day = if absence.reason == :out and absence.start < 0 { " the day before" } else { "" }
  "{@keyword(absence.reason.name)} {times[0]} {@any_case("to")} {times[1]}{@any_case(day)}"
}

fn Typist.step(edit self, step: Step) -> Text {
  var needs: List<Text> = [if step.stays_in { "stays in" } else { @wait(step.may_wait) }]
  if step.hands { needs.push("hands") }
  if step.bowl { needs.push("bowl") }
  if step.hob { needs.push("hob") }
  if step.oven is some(degrees) { needs.push("oven {degrees}{@one_of(["", "°"])}") }
  @rng.shuffle(edit needs)

  details = ([@length(step.minutes)] + needs).join(@one_of([", ", ",", " ,  "]))
  step.title + @one_of([": ", " : ", ":\t"]) + @any_case(details)
}

fn Typist.wait(edit self, limit: Int?) -> Text {
  minutes = limit else return "wait any"
  if minutes == 0 and @rng.chance(0.8) { "no wait" } else { "wait {@length(minutes)}" }
}

fn Typist.length(edit self, total: Int) -> Text {
  var parts = List<Text>(), minutes = total
  gap = @one_of(["", " "])
  if minutes >= 1440 and @rng.chance(0.5) {
    parts.push("{minutes / 1440}{gap}{@one_of(["day", "days"])}")
    minutes %= 1440
  }

  if minutes >= 60 and @rng.chance(0.8) {
    parts.push("{minutes / 60}{gap}{@one_of(["h", "hr", "hrs", "hour", "hours"])}")
    minutes %= 60
  }

  if minutes > 0 or parts.is_empty() {
    parts.push("{minutes}{gap}{@one_of(["m", "min", "mins", "minute", "minutes"])}")
  }

  parts.join(gap)
}

// "06:30" may only lose its zero if it couldn't then be meant for 6:30 pm.
fn Typist.time(edit self, time: Int, pm_is_possible: Bool) -> Text {
  hour = time / 60
  fewest_digits = if pm_is_possible and hour > 0 { 2 } else { 1 }
  if @rng.chance(0.5) {
    return "{hour.zero_pad(@rng.between(fewest_digits, 2))}:{(time % 60).zero_pad(2)}"
  }

  @twelve_hour_time(time)
}

fn Typist.twelve_hour_time(edit self, time: Int) -> Text {
  hour = time / 60
  minute = (time % 60).zero_pad(2)
  half = @one_of(["", " "]) + @any_case(if hour < 12 { "am" } else { "pm" })
  on_the_dial = (hour + 11) % 12 + 1
  if minute == "00" { "{on_the_dial}{half}" } else { "{on_the_dial}:{minute}{half}" }
}
