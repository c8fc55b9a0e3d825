// When everything happens. Nothing here says that a timetable is any good: see rules and plan.
import ./menu { Degrees, Menu }

// When a step begins, and which bowl it's in. Bowls are numbered from 1.
pub data Slot { start: Int, bowl: Int? = none }

pub data Wash { start: Int, bowl: Int }

// The oven is set to a temperature at `start`, has reached it after the kitchen's preheating time,
// and stays there until `end`.
pub data Heat { start: Int, end: Int, degrees: Degrees }

pub data Timetable {
  slots: List<Slot>,  // One for each of the menu's steps, in the same order.
  washes: List<Wash> = [],
  heats: List<Heat> = [],
}

// The time from `start` up to `end`, but not including it.
pub data Span { start: Int, end: Int }

pub fn Span.overlaps(self, other: Span) -> Bool { @start < other.end and other.start < @end }

pub fn Span.has(self, time: Int) -> Bool { @start <= time < @end }

pub fn Wash.span(self, menu: Menu) -> Span {
  Span { start: @start, end: @start + menu.kitchen.washing }
}

pub fn Heat.span(self) -> Span { Span { start: @start, end: @end } }

// Returns when the oven has reached this temperature. If the dish stayed in for a short step, the
// heat may end first, and then it returns that end.
pub fn Heat.ready_at(self, menu: Menu) -> Int { min(@start + menu.kitchen.preheating, @end) }

pub fn Timetable.span(self, menu: Menu, step: Size) -> Span {
  Span { start: @slots[step].start, end: @slots[step].start + menu.steps[step].minutes }
}

// Returns the step together with the wait after it, which ends at the next step or at dinner.
pub fn Timetable.stay(self, menu: Menu, step: Size) -> Span {
  end = if menu.next_step(step) is some(next) { @slots[next].start } else { menu.dinner }
  Span { start: @slots[step].start, end }
}
