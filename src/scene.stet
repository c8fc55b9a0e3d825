// Where everything in the kitchen is at a given minute, and what state it's in.
import unicode
import ./away { Away }
import ./menu { Degrees, Step }
import ./plan { Plan }
import ./timetable { Span }

pub type Station = counter | hob | oven | table
pub type BowlState = clean | holding(dish: Size) | dirty | being_washed
pub type CookState = resting | working(dish: Size) | washing | away | dining
pub type OvenState = off | heating(Degrees) | ready(Degrees)

pub type Scene {
  pub readonly plan: read Plan,
  // Those between the first line of the checklist and dinner, in order, as the checklist has them.
  pub readonly absences: List<Span>,
}

pub fn Scene.new(plan: Plan) -> Scene {
  Scene { plan, absences: Away.new(plan.menu).between(plan.begins(), plan.menu.dinner) }
}

// Returns every time at which the scene changes, in order, after one at which nothing has begun.
pub fn Scene.turning_points(self) -> List<Int> {
  var times: List<Int> = [@plan.begins() - 1, @plan.menu.dinner]
  spans = List.filled_by(@plan.menu.steps.size, step => @plan.span(step)) + @plan.hands_on()
  for span in spans + @absences { times.extend([span.start, span.end]) }
  for heat in @plan.day.heats {
    times.extend([heat.start, heat.ready_at(@plan.menu), heat.end])
  }

  times.sort()
  times.dedup()
  times
}

// Returns the step that a dish is in or is waiting after, or none if it hasn't been begun.
pub fn Scene.latest_step(self, dish: Size, time: Int) -> Size? {
  var latest: Size? = none
  for step in @plan.menu.steps_of(dish) {
    if @plan.span(step).start <= time { latest = step }
  }

  latest
}

pub fn Scene.current_step(self, dish: Size, time: Int) -> Size? {
  step = try @latest_step(dish, time)
  if @plan.span(step).has(time) { step } else { none }
}

pub fn Scene.station(self, dish: Size, time: Int) -> Station {
  if time >= @plan.menu.dinner { return :table }
  step = @plan.menu.steps[@current_step(dish, time) else return :counter]
  if step.oven is not none { :oven } else if step.hob { :hob } else { :counter }
}

pub fn Scene.bowl_of(self, dish: Size, time: Int) -> Int? {
  @plan.day.slots[try @latest_step(dish, time)].bowl
}

pub fn Scene.bowl_state(self, bowl: Int, time: Int) -> BowlState {
  var last_used: Size? = none
  for step, slot in @plan.day.slots {
    is_later = last_used is not some(other) or @plan.day.slots[other].start < slot.start
    if slot.bowl == bowl and slot.start <= time and is_later { last_used = step }
  }

  step = last_used else return :clean
  dish = @plan.menu.steps[step].dish
  if @latest_step(dish, time) == step { return :holding(dish) }
  wash = @plan.day.washes.first_where(
    wash => wash.bowl == bowl and @plan.span(step).start < wash.start <= time
  ) else return :dirty
  if wash.span(@plan.menu).has(time) { :being_washed } else { :clean }
}

pub fn Scene.cook_state(self, time: Int) -> CookState {
  if time >= @plan.menu.dinner { return :dining }
  if @is_away(time) { return :away }
  for i, step in @plan.menu.steps {
    if step.hands and @plan.span(i).has(time) { return :working(step.dish) }
  }

  if @plan.day.washes.any(wash => wash.span(@plan.menu).has(time)) { :washing } else { :resting }
}

// Nothing begins in the middle of an absence, so none of them has the opening title in it.
fn Scene.is_away(self, time: Int) -> Bool {
  @absences.get(@absences.partition_point(span => span.end <= time))?.has(time) == true
}

pub fn Scene.oven_state(self, time: Int) -> OvenState {
  heat = @plan.day.heats.first_where(heat => heat.span().has(time)) else return :off
  if time < heat.ready_at(@plan.menu) { :heating(heat.degrees) } else { :ready(heat.degrees) }
}

const unrisen = 0.6

// Returns a dish's size, where 1 is fully risen. Handling a dough between two rises knocks it back.
pub fn Scene.size(self, dish: Size, time: Int) -> F64 {
  steps = @plan.menu.steps_of(dish)
  last_rise = steps.last_where(step => is_rise(@plan.menu.steps[step])) else return 1.0
  var now = unrisen
  for step in steps {
    if is_rise(@plan.menu.steps[step]) {
      now += (1.0 - now) * progress(@plan.span(step), time)
    } else if @plan.menu.steps[step].hands and step < last_rise {
      now += (unrisen - now) * progress(@plan.span(step), time)
    }
  }

  now
}

const rising_words: List<Text> = [
  "rise", "rises", "rising", "prove", "proving", "proof", "proofing", "ferment",
]

fn is_rise(step: Step) -> Bool { mentions(step.title, rising_words) }

// Whether the text has one of these lower-case words.
pub fn mentions(text: Str, words: [Text]) -> Bool {
  unicode
    .split_where(text, c => not unicode.is_letter(c))
    .any(word => words.has(word.lower_ascii()))
}

// Returns the share of its time in the oven or on the hob that a dish has had.
pub fn Scene.doneness(self, dish: Size, time: Int) -> F64 {
  var done = 0.0, total = 0.0
  for i in @plan.menu.steps_of(dish) {
    step = @plan.menu.steps[i]
    if not step.is_on_heat() { continue }
    done += F64(step.minutes) * progress(@plan.span(i), time)
    total += F64(step.minutes)
  }

  if total == 0.0 { 0.0 } else { done / total }
}

pub fn progress(span: Span, time: Int) -> F64 {
  (F64(time - span.start) / F64(span.end - span.start)).clamp(0.0, 1.0)
}
