// When the cook is away before dinner, with absences that overlap or touch counted as one.
import ./clock { minutes_per_day }
import ./menu { Menu }
import ./timetable { Span }

// No `out` reaches this many days back from dinner, so until then one day is just like another.
pub const irregular_days = 2

// `spans` are in order. They cover the irregular days and two regular ones, so that any time in the
// later of those two has a whole day before it.
pub type Away { spans: List<Span> = [], regular_until: Int = 0 }

pub fn Away.new(menu: Menu) -> Away {
  regular_until = menu.dinner - irregular_days * minutes_per_day
  var all = List<Span>()
  for absence in menu.absences {
    days = if absence.reason == :asleep { irregular_days + 2 } else { 0 }
    for back in 0..=days {
      shift = back * minutes_per_day
      all.push(Span { start: absence.start - shift, end: absence.end - shift })
    }
  }

  // He's always in at dinner time on a regular day, so these limits cut no absence in two.
  all.retain(span => regular_until - 2 * minutes_per_day < span.start < menu.dinner)
  var spans = List<Span>()
  for span in all.sorted_by(span => span.start) {
    if edit spans.last() is some(last) and span.start <= last.end {
      last.end = max(last.end, span.end)
    } else {
      spans.push(span)
    }
  }

  Away { spans, regular_until }
}

pub fn Away.is_never(self) -> Bool { @spans.is_empty() }

// Returns the last absence that begins before this time.
fn Away.last_before(self, time: Int) -> Span? {
  shift = max(@regular_until - time, 0) / minutes_per_day * minutes_per_day
  span = try @spans.get(@spans.partition_point(span => span.start < time + shift) - 1)
  Span { start: span.start - shift, end: span.end - shift }
}

// Returns the absences that take any of the time between these two, in order.
pub fn Away.between(self, from: Int, until: Int) -> List<Span> {
  var found = List<Span>()
  while @last_before(found.last()?.start else until) is some(span) and span.end > from {
    found.push(span)
  }

  found.reversed()
}

// Returns how many minutes earlier a job has to be for the cook to be there throughout, or none if
// there's no room for it on any day. A job may take no time at all.
pub fn Away.shift_needed(self, job: Span) -> Int? {
  var shift = 0
  while @last_before(job.end - shift) is some(span) and span.end > job.start - shift {
    shift = job.end - span.start
    if span.start < min(job.end, @regular_until) - minutes_per_day { return none }
  }

  shift
}
