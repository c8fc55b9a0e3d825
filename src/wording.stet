// What the cook is told to do, in the same words for the checklist and the animation.
import ./agenda { Entry }
import ./clock { length_text, moment_text }
import ./plan { Plan }

pub fn headline(plan: Plan, entry: Entry) -> Text {
  match entry.action {
    :begin(step) => "{plan.menu.dish_name(step)}: {plan.menu.steps[step].title}"
    :take_off_heat(step) => {
      place = if plan.menu.steps[step].hob { "off the hob" } else { "out of the oven" }
      "{plan.menu.dish_name(step)}: Take it {place}"
    }
    :preheat(degrees) => "Preheat the oven to {degrees}°"
    :turn_dial(degrees) => "Turn the oven to {degrees}°"
    :turn_oven_off => "Turn the oven off"
    :wash(bowl) => "Wash {bowl_name(plan, bowl)}"
    :serve => "Dinner is ready. Sit down and enjoy it."
  }
}

// Returns what else there is to know, or "" if the headline says it all.
pub fn details(plan: Plan, entry: Entry) -> Text {
  match entry.action {
    :begin(step) => step_details(plan, step)
    :preheat(_) => "It's ready at {moment_text(entry.time + plan.menu.kitchen.preheating)}."
    :wash(_) => "{length_text(plan.menu.kitchen.washing)}, hands on."
    :take_off_heat(_) | :turn_dial(_) | :turn_oven_off | :serve => ""
  }
}

fn step_details(plan: Plan, index: Size) -> Text {
  step = plan.menu.steps[index]
  var parts: List<Text> = [length_text(step.minutes)]
  if step.hands { parts.push("hands on") }
  if plan.day.slots[index].bowl is some(bowl) { parts.push("in {bowl_name(plan, bowl)}") }
  if step.hob { parts.push("on the hob") }
  if step.oven is some(degrees) { parts.push("in the oven at {degrees}°") }
  parts.push("until {moment_text(plan.span(index).end)}.")

  text = parts.join(", ")
  wait = plan.wait_after(index)
  if wait == 0 { return text }
  limit = if step.may_wait is some(most) { " ({length_text(most)} at most)" } else { "" }
  "{text} Then it waits {length_text(wait)}{limit}."
}

fn bowl_name(plan: Plan, bowl: Int) -> Text {
  if plan.menu.kitchen.bowls == 1 { "the bowl" } else { "bowl {bowl}" }
}

// Joins names as in "bread, soup and pie".
pub fn listed(names: [Text]) -> Text {
  if names.size < 2 { return names.join("") }
  "{names[..names.size - 1].join(", ")} and {names[names.size - 1]}"
}
