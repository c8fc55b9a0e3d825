import random
import ./absence { Absence, Reason }
import ./reader

fn away(settings: Str) -> Away {
  Away.new(reader.read_menu("dinner 13:00\n{settings}\nrecipe Soup\nBoil: 5 min, no wait"))
}

fn hours(start: Int, end: Int) -> Span { Span { start: 60 * start, end: 60 * end } }

test "absences that overlap or touch are one" {
  expect away("asleep 10pm to 7am\nout 7pm to 11pm the day before\nout 7am to 8am\nout 9am to 1pm")
      .between(-30 * 60, 13 * 60)
    == [hours(-26, -17), hours(-5, 8), hours(9, 13)]
}

test "sleep comes every day, however far back, and an outing only once" {
  long_ago = hours(-24_000, -23_976)
  expect away("asleep 1am to 7am").between(long_ago.start, long_ago.end)
    == [hours(-23_999, -23_993)]
  expect away("out 1am to 7am").between(long_ago.start, 13 * 60) == [hours(1, 7)]
}

test "a job may touch an absence at either end, but may be too long for any day" {
  nights = away("asleep 22:00 to 07:00")
  expect [hours(7, 8), hours(-2, -2), hours(7, 7), hours(6, 6), hours(-4, 11), hours(-5, 11)].map(
    job => nights.shift_needed(job)
  ) == [0, 0, 0, 8 * 60, 13 * 60, none]
}

test "the merged absences, and the room for a job, agree with looking at every hour" (seed: u64) {
  var rng = random.new(seed), absences = List<Absence>()
  dinner = rng.below(24)
  for _ in 0..rng.below(7) {
    reason: Reason = if rng.chance(0.5) { :asleep } else { :out }
    start = rng.between(if reason == :out { -24 } else { 0 }, 23)
    end = start + rng.between(1, if rng.chance(0.5) { 4 } else { 23 })
    absences.push(Absence { reason, start: 60 * start, end: 60 * end })
  }

  absences.retain(absence => absence.allows(60 * dinner))
  found = Away.new(Menu { dinner: 60 * dinner, absences, dishes: [], steps: [] })
  for end in -170..=dinner {
    length = rng.below(30) * rng.below(2)
    expect found.shift_needed(hours(end - length, end))
      == List
        .filled_by(100, n => 60 * n)
        .first_where(shift => fits(absences, end - shift / 60, length))
  }

  spans = found.between(60 * -170, 60 * dinner)
  for hour in -170..dinner {
    expect spans.any(span => span.has(60 * hour)) == is_away(absences, hour)
  }

  for i in 1..spans.size { expect spans[i - 1].end < spans[i].start }
}

fn is_away(absences: [Absence], hour: Int) -> Bool {
  absences.any(absence => {
    days = if absence.reason == :asleep { 15 } else { 1 }
    any day in 0..days { absence.start <= 60 * (hour + 24 * day) < absence.end }
  })
}

fn fits(absences: [Absence], end: Int, length: Int) -> Bool {
  if length == 0 {
    return not (is_away(absences, end - 1) and is_away(absences, end))
  }

  every hour in end - length..end { not is_away(absences, hour) }
}
