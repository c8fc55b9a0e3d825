// The timed checklist, as plain text to print and tick off.
import ./agenda
import ./away { Away }
import ./clock { day_text, length_text, moment_text, time_text }
import ./plan { Plan }
import ./wording

// Any less isn't worth sitting down for.
const shortest_free_time = 10

const indent = "           "

pub fn checklist(plan: Plan) -> Text {
  var text = summary(plan) + shorter_day_line(plan)
  entries = agenda.agenda(plan)
  away = Away.new(plan.menu)
  for i, entry in entries {
    is_new_day = i == 0 or day_text(entries[i - 1].time) != day_text(entry.time)
    if plan.begins() < 0 and is_new_day { text.add("\n{day_text(entry.time).upper_ascii()}\n") }
    if i == 0 or entries[i - 1].time != entry.time { text.add("\n") }

    text.add("[ ] {time_text(entry.time)}  {wording.headline(plan, entry)}\n")
    details = wording.details(plan, entry)
    if not details.is_empty() { text.add("{indent}{details}\n") }
    text.add(break_off_line(agenda.break_offs(plan.menu, entries, entry)))
    if entries.get(i + 1) is some(next) {
      text.add(free_and_away_lines(plan, away, entry.time, next.time))
    }
  }

  text
}

fn summary(plan: Plan) -> Text {
  whole = length_text(plan.menu.dinner - plan.begins())
  busy = length_text(plan.hands_on().sum(job => job.end - job.start))
  """
    {wording.listed(plan.menu.dishes)}
    Begin at {moment_text(plan.begins())} for dinner at {time_text(plan.menu.dinner)}.
    That's {whole}, and your hands are busy for {busy} of it.

    """
}

fn shorter_day_line(plan: Plan) -> Text {
  if plan.is_known_shortest { return "" }
  "A shorter day may be possible. Try a later `start`, or the recipes in another order.\n"
}

fn break_off_line(times: [Int]) -> Text {
  if times.is_empty() { return "" }
  "{indent}-- Break off at {wording.listed(times.map(time => time_text(time)))}. --\n"
}

// Points out the cook's absences between two entries, and the free time around them.
fn free_and_away_lines(plan: Plan, away: Away, from: Int, until: Int) -> Text {
  var text = "", free_from = plan.hands_on().first_where(job => job.has(from))?.end else from
  for absence in away.between(from, until) {
    text.add(free_line(free_from, absence.start))
    text.add(away_line(absence.start, absence.end))
    free_from = absence.end
  }

  text + free_line(free_from, until)
}

fn away_line(from: Int, until: Int) -> Text {
  is_long = until - from >= clock.minutes_per_day
  ends = [from, until].map(time => time_text(time) + if is_long { " {day_text(time)}" } else { "" })
  "{indent}-- You're away from {ends[0]} until {ends[1]}. --\n"
}

fn free_line(from: Int, until: Int) -> Text {
  if until - from < shortest_free_time { return "" }
  "{indent}-- You're free from {time_text(from)} for {length_text(until - from)}. --\n"
}
