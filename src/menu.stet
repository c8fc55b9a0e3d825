// What the cook wants to make, and the kitchen that it's made in.
import ./absence { Absence }
import ./clock { Minutes, TimeOfDay }

pub type Length = Int where 1 <= it <= clock.max_minutes
pub type Degrees = Int where 1 <= it <= 999
pub type BowlCount = Int where it >= 1

pub data Step {
  dish: Size,  // An index into the menu's dishes.
  title: Text,
  minutes: Length,
  // How long the dish may stand after this step, until its next step or dinner. None is no limit.
  may_wait: Minutes?,
  hands: Bool = false,
  bowl: Bool = false,
  hob: Bool = false,
  oven: Degrees? = none,
  stays_in: Bool = false,  // The dish is left in the oven while the dial is set for its next step.
} where not stays_in or may_wait == 0

// Whether the dish is on the hob or in the oven.
pub fn Step.is_on_heat(self) -> Bool { @hob or @oven is not none }

pub data Kitchen {
  bowls: BowlCount = 1,
  washing: Length = 5,      // For one bowl.
  preheating: Length = 15,  // To reach any temperature, from cold or from another one.
}

pub data Menu {
  dinner: TimeOfDay,
  earliest: Int? = none,  // Nothing may begin before this time.
  spare: Minutes = 0,     // The cooking is over at least this long before dinner.
  absences: List<Absence> = [],
  kitchen: Kitchen = Kitchen {},
  dishes: List<Text>,
  steps: List<Step>,  // Each dish's steps are together, in recipe order.
}
  where (every i in 1..steps.size { steps[i - 1].dish <= steps[i].dish })
    and every absence in absences { absence.allows(dinner) }

// Returns the time by which the cooking has to be over. The dishes still wait until dinner.
pub fn Menu.deadline(self) -> Int { @dinner - @spare }

// Returns the step that follows this one in its recipe.
pub fn Menu.next_step(self, step: Size) -> Size? {
  if step + 1 < @steps.size and @steps[step + 1].dish == @steps[step].dish {
    step + 1
  } else {
    none
  }
}

// A dish stays in one bowl through a run of steps that need one. These say where a run has its
// ends.
pub fn Menu.takes_bowl(self, step: Size) -> Bool {
  is_carried_on = step > 0 and @steps[step - 1].dish == @steps[step].dish and @steps[step - 1].bowl
  @steps[step].bowl and not is_carried_on
}

pub fn Menu.empties_bowl(self, step: Size) -> Bool {
  @steps[step].bowl and not (@next_step(step) is some(next) and @steps[next].bowl)
}

// Whether this step and the next of its recipe are both in the oven.
pub fn Menu.can_stay_in(self, step: Size) -> Bool {
  @steps[step].oven is not none and @next_step(step) is some(next) and @steps[next].oven is not none
}

// Whether the dish is left in the oven from the step before, because the cook asked for that, or
// because it carries straight on at one temperature.
pub fn Menu.stays_in_oven(self, step: Size) -> Bool {
  if step == 0 or not @can_stay_in(step - 1) { return false }
  before = @steps[step - 1]
  before.stays_in or (before.may_wait == 0 and before.oven == @steps[step].oven)
}

// Returns how long before a step the oven has to be set.
pub fn Menu.preheating_for(self, step: Size) -> Minutes {
  if @steps[step].oven is none or @stays_in_oven(step) { 0 } else { @kitchen.preheating }
}

pub fn Menu.dish_name(self, step: Size) -> Str { @dishes[@steps[step].dish] }

pub fn Menu.steps_of(self, dish: Size) -> List<Size> {
  first = @steps.partition_point(step => step.dish < dish)
  end = @steps.partition_point(step => step.dish <= dish)
  List.filled_by(end - first, i => first + i)
}
