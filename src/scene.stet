// Where everything in the kitchen is at a given minute, and what state it's in.
import unicode
import ./away { Away }
import ./menu { Degrees, Step }
import ./plan { Plan }
import ./timetable { Span }

pub type Station = counter | hob | oven | table
pub type BowlState = clean | holding(dish: Size) | dirty | being_washed
pub type CookState = resting | working(dish: Size) | washing | away | dining
pub type OvenState = off | heating(Degrees) | ready(Degrees)

// Returns the absences between the first line of the checklist and dinner.
pub fn absences(plan: Plan) -> List<Span> {
  Away.new(plan.menu).between(plan.begins(), plan.menu.dinner)
}

// Returns every time at which the scene changes, in order, after one at which nothing has begun.
pub fn turning_points(plan: Plan) -> List<Int> {
  var times: List<Int> = [plan.begins() - 1, plan.menu.dinner]
  spans = List.filled_by(plan.menu.steps.size, step => plan.span(step)) + plan.hands_on()
  for span in spans + absences(plan) { times.extend([span.start, span.end]) }
  for heat in plan.day.heats {
    times.extend([heat.start, heat.ready_at(plan.menu), heat.end])
  }

  times.sort()
  times.dedup()
  times
}

// Returns the step that a dish is in or is waiting after, or none if it hasn't been begun.
pub fn latest_step(plan: Plan, dish: Size, time: Int) -> Size? {
  var latest: Size? = none
  for step in plan.menu.steps_of(dish) {
    if plan.span(step).start <= time { latest = step }
  }

  latest
}

pub fn current_step(plan: Plan, dish: Size, time: Int) -> Size? {
  step = try latest_step(plan, dish, time)
  if plan.span(step).has(time) { step } else { none }
}

pub fn station(plan: Plan, dish: Size, time: Int) -> Station {
  if time >= plan.menu.dinner { return :table }
  step = plan.menu.steps[current_step(plan, dish, time) else return :counter]
  if step.oven is not none { :oven } else if step.hob { :hob } else { :counter }
}

pub fn bowl_of(plan: Plan, dish: Size, time: Int) -> Int? {
  plan.day.slots[try latest_step(plan, dish, time)].bowl
}

pub fn bowl_state(plan: Plan, bowl: Int, time: Int) -> BowlState {
  var last_used: Size? = none
  for step, slot in plan.day.slots {
    is_later = last_used is not some(other) or plan.day.slots[other].start < slot.start
    if slot.bowl == bowl and slot.start <= time and is_later { last_used = step }
  }

  step = last_used else return :clean
  dish = plan.menu.steps[step].dish
  if latest_step(plan, dish, time) == step { return :holding(dish) }
  wash = plan.day.washes.first_where(
    wash => wash.bowl == bowl and plan.span(step).start < wash.start <= time
  ) else return :dirty
  if wash.span(plan.menu).has(time) { :being_washed } else { :clean }
}

pub fn cook_state(plan: Plan, time: Int) -> CookState {
  if time >= plan.menu.dinner { return :dining }
  is_away = plan.menu.absences.any(absence => absence.takes_any(time, time + 1))
  if is_away and time >= plan.begins() { return :away }
  for i, step in plan.menu.steps {
    if step.hands and plan.span(i).has(time) { return :working(step.dish) }
  }

  if plan.day.washes.any(wash => wash.span(plan.menu).has(time)) { :washing } else { :resting }
}

pub fn oven_state(plan: Plan, time: Int) -> OvenState {
  heat = plan.day.heats.first_where(heat => heat.span().has(time)) else return :off
  if time < heat.ready_at(plan.menu) { :heating(heat.degrees) } else { :ready(heat.degrees) }
}

const unrisen = 0.6

// Returns a dish's size, where 1 is fully risen. Handling a dough between two rises knocks it back.
pub fn size(plan: Plan, dish: Size, time: Int) -> F64 {
  steps = plan.menu.steps_of(dish)
  last_rise = steps.last_where(step => is_rise(plan.menu.steps[step])) else return 1.0
  var now = unrisen
  for step in steps {
    if is_rise(plan.menu.steps[step]) {
      now += (1.0 - now) * progress(plan.span(step), time)
    } else if plan.menu.steps[step].hands and step < last_rise {
      now += (unrisen - now) * progress(plan.span(step), time)
    }
  }

  now
}

const rising_words: List<Text> = [
  "rise", "rises", "rising", "prove", "proving", "proof", "proofing", "ferment",
]

fn is_rise(step: Step) -> Bool { mentions(step.title, rising_words) }

// Whether the text has one of these lower-case words.
pub fn mentions(text: Str, words: [Text]) -> Bool {
  unicode
    .split_where(text, c => not unicode.is_letter(c))
    .any(word => words.has(word.lower_ascii()))
}

// Returns the share of its time in the oven or on the hob that a dish has had.
pub fn doneness(plan: Plan, dish: Size, time: Int) -> F64 {
  var done = 0.0, total = 0.0
  for i in plan.menu.steps_of(dish) {
    step = plan.menu.steps[i]
    if not step.is_on_heat() { continue }
    done += F64(step.minutes) * progress(plan.span(i), time)
    total += F64(step.minutes)
  }

  if total == 0.0 { 0.0 } else { done / total }
}

pub fn progress(span: Span, time: Int) -> F64 {
  (F64(time - span.start) / F64(span.end - span.start)).clamp(0.0, 1.0)
}
