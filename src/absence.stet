// One `asleep` or `out` line of a menu.
import ./clock { TimeOfDay, minutes_per_day, time_text }
import ./rules

pub type Reason = asleep | out

// The cook leaves at `start` and is back at `end`. If he's asleep, that happens every day, and
// these are the times that begin on dinner day.
pub data Absence { reason: Reason, start: Int, end: Int }
  where -minutes_per_day <= start < end < start + minutes_per_day
    and (reason == :out or 0 <= start < minutes_per_day)

// Whether the cook is away for any of the minutes from `from` up to `until`.
pub fn Absence.takes_any(self, from: Int, until: Int) -> Bool {
  claim result == any minute in from..until { rules.covers(self, minute) }

  first = @first_minute(from) else return false
  prove rules.covers(self, first)
  first < until
}

// Returns the first minute from this time on in which the cook is away.
fn Absence.first_minute(self, from: Int) -> Int? {
  if @reason == :out {
    return if from < @end { max(from, @start) } else { none }
  }

  since_leaving = (from - @start).floor_mod(minutes_per_day)
  if since_leaving < @end - @start { from } else { from - since_leaving + minutes_per_day }
}

// The cook may come back just in time for dinner, but he can't leave as it's served.
pub fn Absence.allows(self, dinner: TimeOfDay) -> Bool {
  if @reason == :out { @end <= dinner } else { not @takes_any(dinner, dinner + 1) }
}

pub type Cut = leave_later | return_sooner

pub fn Absence.shortened(self, cut: Cut, minutes: Int) -> Absence {
  require 0 <= minutes < @end - @start

  if cut == :return_sooner { return Absence { ..self, end: @end - minutes } }
  start = @start + minutes
  shift = if @reason == :asleep and start >= minutes_per_day { minutes_per_day } else { 0 }
  Absence { reason: @reason, start: start - shift, end: @end - shift }
}

// Returns it as a line of a menu.
pub fn Absence.line(self) -> Text {
  day = if @start < 0 { " the day before" } else { "" }
  "{@reason.name} {time_text(@start)} to {time_text(@end)}{day}"
}
