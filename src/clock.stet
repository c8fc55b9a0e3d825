// Times of day and lengths of time, as people write them.
//
// A time is a count of minutes from the midnight that begins dinner day, so it's negative on the
// days before.

pub const minutes_per_day = 24 * 60

// No recipe takes a year over one step, and the bound keeps sums of these far from overflowing.
pub const max_minutes = 365 * minutes_per_day

pub type Minutes = Int where 0 <= it <= max_minutes
pub type TimeOfDay = Int where 0 <= it < minutes_per_day

table minutes_in(unit: Str) -> Int? {
  "m" or "min" or "mins" or "minute" or "minutes" => 1
  "h" or "hr" or "hrs" or "hour" or "hours" => 60
  "day" or "days"                           => minutes_per_day
  else                                      => none
}

const digits = ascii_set_where(c => c is '0'..='9')
const letters = ascii_set_where(c => c is 'a'..='z')

// Reads lower-case text such as "20 min", "2h" or "1 hour 30 minutes". No unit may come twice.
pub fn parse_length(text: Str) -> Minutes? {
  sum = try add_up(text)
  if sum.repeats_unit { none } else { sum.total }
}

// Also true of "30 min 40 min", which is meant as a length, though it's unclear which.
pub fn looks_like_length(text: Str) -> Bool { add_up(text) is not none }

type Sum { total: Minutes, repeats_unit: Bool }

fn add_up(text: Str) -> Sum? {
  var rest = text.trim(), total: Minutes = 0, units = Set<Int>(), repeats_unit = false
  loop {
    number_end = rest.skip(0, digits)
    count = try Minutes.of(try rest[..number_end].to_int())
    rest = rest[number_end..].trim()
    unit_end = rest.skip(0, letters)
    unit = try minutes_in(rest[..unit_end])
    if units.has(unit) { repeats_unit = true }
    units.add(unit)
    total = try Minutes.of(total + count * unit)
    rest = rest[unit_end..].trim()
    if rest.is_empty() { return Sum { total, repeats_unit } }
  }
}

// Reads lower-case text such as "18:30", "6:30 pm" or "6pm".
pub fn parse_time(text: Str) -> TimeOfDay? {
  is_pm = text.ends_with("pm")
  is_twelve_hour = has_am_or_pm(text)
  (hour_text, minute_text) = text.trim_suffix(if is_pm { "pm" } else { "am" }).trim().cut(':')

  // A bare "6" could be morning or evening.
  if minute_text is none and not is_twelve_hour { return none }
  minute_digits = minute_text else "00"
  hour = try hour_text.parse_digits(10)
  minute = try minute_digits.parse_digits(10)
  if minute_digits.size != 2 or minute > 59 or hour > 23 { return none }
  if not is_twelve_hour { return Int(hour * 60 + minute) }
  if not 1 <= hour <= 12 { return none }
  Int((hour % 12 + if is_pm { 12 } else { 0 }) * 60 + minute)
}

pub fn has_am_or_pm(text: Str) -> Bool { text.ends_with("am") or text.ends_with("pm") }

// Whether a time is written like "6:30", which may be on the 24-hour clock or may lack its pm.
pub fn may_lack_pm(text: Str) -> Bool { text.bytes is ['1'..='9', ':', _, _] }

pub fn length_text(minutes: Int) -> Text {
  if minutes < 60 { return "{minutes} min" }
  if minutes % 60 == 0 { "{minutes / 60} h" } else { "{minutes / 60} h {minutes % 60} min" }
}

// Returns what a 24-hour clock shows, whatever the day.
pub fn time_text(time: Int) -> Text {
  minute = time.floor_mod(minutes_per_day)
  "{(minute / 60).zero_pad(2)}:{(minute % 60).zero_pad(2)}"
}

pub fn day_text(time: Int) -> Text {
  match -time.floor_div(minutes_per_day) {
    0 => "on the day"
    1 => "the day before"
    days => "{days} days before"
  }
}

// Returns the time, with its day if that isn't dinner day.
pub fn moment_text(time: Int) -> Text {
  if time < 0 { "{time_text(time)} {day_text(time)}" } else { time_text(time) }
}
