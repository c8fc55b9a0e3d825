// Explains a dinner that can't be cooked. A change is only suggested once a schedule has been found
// with it.
import ./absence { Cut, Reason }
import ./clock { length_text, moment_text }
import ./menu { Kitchen, Menu, Step }
import ./rules
import ./search { Outcome }
import ./wording

// The advice asks the search many questions, and each gets a small part of its effort.
const question_share = 40

const most_waits_suggested = 3

// `effort` is what the search will have when the cook runs it again.
type Adviser { menu: Menu, effort: Int, spent: Int = 0 }

pub fn explain(menu: Menu, effort: Int = search.usual_effort) -> Text {
  var adviser = Adviser { menu, effort }
  culprits = adviser.culprits()
  names = wording.listed(culprits.map(dish => menu.dishes[dish]))
  trouble = if culprits.size == 1 {
    "{names} can't be made"
  } else {
    "{names} can't be made together"
  }

  changes = [adviser.earlier_start(), adviser.another_bowl()].filter_map(change => change)
    + adviser.shorter_absences()
    + adviser.stay_in_suggestions(culprits)
    + adviser.longer_waits(culprits)
    + adviser.omissions(culprits)
  ending = if changes.is_empty() { "" } else { " Any one of these would do it:" }
  reasons = steps_that_cannot_wait(menu).map(
    step => "\n{menu.dish_name(step)} can't wait through your {length_text(menu.spare)} of spare time after {step_name(menu, step)}."
  )
  "{trouble} in this kitchen and time.{ending}"
    + changes.map(change => "\n  - {change}").join("")
    + reasons.join("")
}

// Returns the last step of each dish that can't wait through the spare time, in the menu's order.
fn steps_that_cannot_wait(menu: Menu) -> List<Size> {
  claim every i, step in menu.steps {
    result.has(i)
      == (not rules.has_next(menu, i) and step.may_wait is some(wait) and wait < menu.spare)
  }

  var found = List<Size>()
  for i, step in menu.steps {
    if menu.next_step(i) is none and step.may_wait is some(wait) and wait < menu.spare {
      found.push(i)
    }
  }

  found
}

// For a dinner that the search could neither schedule nor rule out.
pub fn explain_undecided(menu: Menu, effort: Int = search.usual_effort) -> Text {
  change = Adviser { menu, effort }.earlier_start() else "Try fewer recipes, or longer waits."
  "no schedule was found, though there may be one. {change}"
}

fn Adviser.ask(edit self, menu: Menu) -> Outcome {
  if @spent >= @effort { return :undecided }
  allowed = @effort / question_share
  var effort_left = allowed
  outcome = search.find(menu, menu.earliest, edit effort_left)
  @spent += allowed - effort_left
  outcome
}

fn Adviser.works(edit self, menu: Menu) -> Bool { @ask(menu) is :found(_) }

fn without(menu: Menu, dish: Size) -> Menu {
  Menu { ..menu, steps: menu.steps.filter(step => step.dish != dish) }
}

// Drops each dish without which the rest are still impossible, and returns those that are left.
fn Adviser.culprits(edit self) -> List<Size> {
  var rest = @menu, kept = List<Size>()
  for dish in 0..@menu.dishes.size {
    fewer = without(rest, dish)
    if @ask(fewer) is :impossible { rest = fewer } else { kept.push(dish) }
  }

  kept
}

// The search falls back on this same day if it gives up on the start that's suggested.
fn Adviser.earlier_start(self) -> Text? {
  if @menu.earliest is none { return none }
  :found(plan) = search.shortest_day(Menu { ..@menu, earliest: none }, @effort) else return none
  if plan.begins() >= 0 { return "Start at {moment_text(plan.begins())}." }
  "Remove the `start` line, and begin at {moment_text(plan.begins())}."
}

fn Adviser.another_bowl(edit self) -> Text? {
  // With a bowl for every step, one more can't help.
  if @menu.kitchen.bowls >= @menu.steps.size { return none }
  kitchen = Kitchen { ..@menu.kitchen, bowls: @menu.kitchen.bowls + 1 }
  if @works(Menu { ..@menu, kitchen }) {
    "Borrow another bowl, and write `bowls {kitchen.bowls}`."
  } else {
    none
  }
}

fn Adviser.shorter_absences(edit self) -> List<Text> {
  var found = List<Text>()
  for i, absence in copy @menu.absences {
    var rest = copy @menu
    _ = rest.absences.remove(i)
    removed = @ask(rest)
    if removed is :impossible { continue }

    var cuts = List<Text>()
    for cut in Cut.all {
      minutes = @cut_needed(i, cut) else continue
      line = absence.shortened(cut, minutes).line()
      cuts.push(
        "{cut_text(absence.reason, cut, length_text(minutes))}, and change the line to `{line}`."
      )
    }

    if cuts.is_empty() and removed is :found(_) {
      found.push("Remove the line `{absence.line()}`.")
    }

    found += cuts
  }

  found
}

table cut_text(reason: Reason, cut: Cut, length: Str) -> Text {
  :asleep | :leave_later   | _ => "Go to bed {length} later"
  :asleep | :return_sooner | _ => "Get up {length} sooner"
  :out    | :leave_later   | _ => "Go out {length} later"
  :out    | :return_sooner | _ => "Come back {length} sooner"
}

// Finds by halving how many minutes have to come off this end of an absence. One has to be left.
fn Adviser.cut_needed(edit self, index: Size, cut: Cut) -> Int? {
  absence = copy @menu.absences[index]
  var changed = copy @menu, too_few = 0, enough = absence.end - absence.start - 1
  changed.absences[index] = absence.shortened(cut, enough)
  if not @works(changed) { return none }
  while enough - too_few > 1 {
    middle = (too_few + enough) / 2
    changed.absences[index] = absence.shortened(cut, middle)
    if @works(changed) { enough = middle } else { too_few = middle }
  }

  enough
}

// A dish that stays in needn't wait for the oven, so that can help where a longer wait wouldn't.
fn Adviser.stay_in_suggestions(edit self, dishes: [Size]) -> List<Text> {
  var found = List<Text>()
  for i, step in copy @menu.steps {
    if not dishes.has(step.dish) or not @menu.can_stay_in(i) or @menu.stays_in_oven(i + 1) {
      continue
    }

    var changed = copy @menu
    changed.steps[i] = Step { ..step, may_wait: 0, stays_in: true }
    if @works(changed) {
      found.push(
        "Write `stays in`, if you can let {@menu.dish_name(i)} stay in the oven after {step_name(@menu, i)}."
      )
    }
  }

  found
}

// Suggests the waits that need the least added to them.
fn Adviser.longer_waits(edit self, dishes: [Size]) -> List<Text> {
  var found = List<(Int, Text)>()
  for i, step in copy @menu.steps {
    if dishes.has(step.dish)
        and step.may_wait is some(allowed)
        and @wait_needed(i, allowed) is some(needed) {
      found.push(
        (
          needed - allowed,
          "If it won't spoil, let {@menu.dish_name(i)} wait {length_text(needed)} after {step_name(@menu, i)}.",
        )
      )
    }
  }

  found.sorted_by(((extra, _)) => extra).first_items(most_waits_suggested).map(((_, text)) => text)
}

// A recipe may have a title twice, and then only one of those waits will help.
fn step_name(menu: Menu, step: Size) -> Text {
  title = menu.steps[step].title
  recipe = menu.steps_of(menu.steps[step].dish)
  is_alone = recipe.count(other => menu.steps[other].title == title) == 1
  if is_alone { "\"{title}\"" } else { "\"{title}\" (step {step - recipe[0] + 1})" }
}

// Finds by halving how long a wait after this step makes the dinner possible.
fn Adviser.wait_needed(edit self, step: Size, allowed: Int) -> Int? {
  var changed = copy @menu
  changed.steps[step] = Step { ..@menu.steps[step], may_wait: clock.max_minutes, stays_in: false }
  :found(plan) = @ask(changed) else return none

  // That plan was found with no limit, and the search may not find it again with one. So its own
  // wait has to be tried like any other.
  var too_short = allowed, beyond = plan.wait_after(step) + 1, needed: Int? = none
  while beyond - too_short > 1 {
    middle = (too_short + beyond) / 2
    changed.steps[step].may_wait = middle
    if @works(changed) {
      needed = middle
      beyond = middle
    } else {
      too_short = middle
    }
  }

  needed
}

fn Adviser.omissions(edit self, dishes: [Size]) -> List<Text> {
  if @menu.dishes.size == 1 { return [] }
  dishes.filter(dish => @works(without(@menu, dish))).map(dish => "Leave out {@menu.dishes[dish]}.")
}
