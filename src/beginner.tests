// A pretend cook, who has his recipes and the printed checklist, and does just what each line says,
// from the top. The test fails if he can't, or if anything spoils. He never sees the plan, and all
// that he shares with the program is how clock writes a time.
import ./clock { day_text, length_text, moment_text, time_text }
import ./menu { Menu, Step }
import ./model { is_away }

pub const shorter_day_note: Str =
  "A shorter day may be possible. Try a later `start`, or the recipes in another order."

// A box to tick, and what's printed under it.
data Item {
  time: Int,
  headline: Text,
  details: Text = "",
  warning: Text = "",
  gap_notes: Text = "",
}

pub type Place = counter | hob | oven | table

pub data Dish {
  to_do: List<Step>,
  latest: Step? = none,
  ends_at: Int = 0,
  moves_on_at: Int = 0,  // As the checklist promised.
  place: Place = :counter,
  bowl: Int? = none,
}

pub type Bowl = unused | holding(dish: Size) | dirty | washed(by: Int)

// `opened_at` is when a dish last went in or came out at this temperature.
pub data Oven { degrees: Int, ready_at: Int, opened_at: Int? = none }

// `dish` is none for washing.
pub data Job { dish: Size?, until: Int }

pub data Beginner {
  menu: Menu,
  time: Int,
  dishes: List<Dish>,
  bowls: List<Bowl>,
  oven: Oven? = none,
  last_oven: Oven? = none,  // How it was when it was last turned off.
  job: Job? = none,
  minutes_busy: Int = 0,
  just_read: Text = "",  // All that the checklist says to do in this minute.
  has_served: Bool = false,
}

// Returns how things stand after each minute in which the checklist has something to do.
pub fn follow(menu: Menu, checklist: Str) -> List<Beginner> {
  items = read_items(checklist)
  var cook = Beginner {
    menu,
    time: items[0].time,
    dishes: List.filled_by(menu.dishes.size, dish => Dish {
      to_do: menu.steps.filter(step => step.dish == dish),
    }),
    bowls: List.filled(menu.kitchen.bowls, Bowl.unused),
  }

  var day = List<Beginner>()
  for i, item in items {
    job_before = cook.job
    cook.obey(item)
    if cook.job != job_before and cook.job is some(job) {
      expect_nothing_buried(item, job, items[i + 1..])
    } else {
      expect item.warning == ""
    }

    until = items.get(i + 1)?.time else item.time
    expect item.gap_notes == cook.gap_notes_before(until)
    if until != item.time or cook.has_served { day.push(cook) }
    cook.wait_until(until)
  }

  expect cook.has_served
  begins = items[0].time
  if menu.earliest is some(earliest) { expect begins >= earliest }
  summary = checklist.lines()
  expect summary[1] == "Begin at {moment_text(begins)} for dinner at {time_text(menu.dinner)}."
  expect summary[2]
    == "That's {length_text(menu.dinner - begins)}, and your hands are busy for {length_text(cook.minutes_busy)} of it."
  day
}

// Once his hands are busy, he only reads on at the times that he was warned of.
fn expect_nothing_buried(item: Item, job: Job, below: [Item]) {
  var minutes = List<Int>()
  for other in below {
    expect other.time > item.time
    if other.time < job.until { minutes.push_unique(other.time) }
  }

  times = minutes.map(minute => time_text(minute))
  expect item.warning == match times {
    [] => ""
    [only] => "-- Break off at {only}. --"
    else => "-- Break off at {times[..times.size - 1].join(", ")} and {times[times.size - 1]}. --"
  }
}

fn number(text: Str) -> Int { text.to_int() else panic("`{text}` isn't a number") }

// Every line below the summary has to mean something.
fn read_items(checklist: Str) -> List<Item> {
  var items = List<Item>(), days_before = 0
  lines = checklist.lines()
  summary_size = if lines[3] == shorter_day_note { 4 } else { 3 }
  for line in lines[summary_size..] {
    if line.strip_prefix("[ ] ") is some(box) {
      time = 60 * number(box[..2]) + number(box[3..5]) - 24 * 60 * days_before
      items.push(Item { time, headline: box[7..] })
    } else if line.starts_with(" ") {
      edit item = items.last() else panic("there's no box above `{line}`")
      if line.starts_with("           -- Break off ") {
        expect item.details != "" and item.gap_notes == ""
        item.warning.add(line.trim())
      } else {
        edit note = if line.trim().starts_with("--") { item.gap_notes } else { item.details }
        note.add(line.trim())
      }
    } else if not line.is_empty() {
      days_before = match line {
        "ON THE DAY" => 0
        "THE DAY BEFORE" => 1
        else => number(line.trim_suffix(" DAYS BEFORE"))
      }
    }
  }

  items
}

fn Beginner.obey(edit self, item: Item) {
  expect not @has_served
  expect not is_away(@menu, @time) or not is_away(@menu, @time - 1)
  @just_read.add(" {item.headline} {item.details}")
  for dish, name in copy @menu.dishes {
    match item.headline.strip_prefix("{name}: ") else continue {
      "Take it out of the oven" => @take_off(dish, :oven)
      "Take it off the hob" => @take_off(dish, :hob)
      title => @begin(dish, title, item.details)
    }

    return
  }

  match item.headline.trim_suffix("°").words().list() {
    ["Preheat", "the", "oven", "to", degrees] => {
      @set_oven(number(degrees), has_dish: false)
      expect item.details == "It's ready at {moment_text(@time + @menu.kitchen.preheating)}."
    }
    ["Turn", "the", "oven", "to", degrees] => @set_oven(number(degrees), has_dish: true)
    ["Turn", "the", "oven", "off"] => @turn_oven_off()
    ["Wash", ..] => @wash(@bowl_in(item.headline), item.details)
    ["Dinner", "is", "ready.", ..] => @serve()
    else => panic("what does `{item.headline}` mean?")
  }
}

// Nothing is left on the heat after its time, at the wrong temperature, or while he's away.
fn Beginner.wait_until(edit self, time: Int) {
  expect time >= @time
  if time == @time { return }
  for dish in @dishes {
    if dish.place is :oven | :hob { expect time <= dish.ends_at }
    if dish.place == :oven { expect @oven?.degrees == dish.latest?.oven }
  }

  for minute in @time..time {
    if not is_away(@menu, minute) { continue }
    expect @oven is none and @dishes.all(dish => dish.place == :counter)
    if @job is some(job) { expect job.until <= minute }
    @last_oven = none  // Turning it off wasn't needless.
  }

  if time > @menu.dinner - @menu.spare { @expect_all_done() }
  @time = time
  @just_read = ""
}

// The cooking is over when his spare time begins.
fn Beginner.expect_all_done(self) {
  deadline = @menu.dinner - @menu.spare
  expect @time <= deadline and @oven is none
  if @job is some(job) { expect job.until <= deadline }
  for dish in @dishes {
    expect dish.to_do.is_empty() and dish.ends_at <= deadline and dish.place == :counter
  }
}

fn Beginner.gap_notes_before(self, until: Int) -> Text {
  var notes = "", from = max(@time, @job?.until else @time)
  for end in from + 1..=until {
    is_gone = is_away(@menu, from)
    if end < until and is_away(@menu, end) == is_gone { continue }
    if is_gone and end - from >= 24 * 60 {
      notes.add("-- You're away from {time_text(from)} {day_text(from)}")
      notes.add(" until {time_text(end)} {day_text(end)}. --")
    } else if is_gone {
      notes.add("-- You're away from {time_text(from)} until {time_text(end)}. --")
    } else if end - from >= 10 {
      notes.add("-- You're free from {time_text(from)} for {length_text(end - from)}. --")
    }

    from = end
  }

  notes
}

fn Beginner.use_hands(edit self, dish: Size?, minutes: Int) {
  if @job is some(job) { expect job.until <= @time }
  @job = Job { dish, until: @time + minutes }
  @minutes_busy += minutes
}

fn Beginner.begin(edit self, index: Size, title: Str, details: Str) {
  expect @dishes[index].to_do.first()?.title == title
  step = @dishes[index].to_do.remove(0)
  @expect_ready(@dishes[index])
  if step.hands { @use_hands(index, step.minutes) }
  @change_bowl(index, if step.bowl { @bowl_in(details) } else { none })
  @move(index, step)

  waits = if details.cut_text("Then it waits ").1 is some(rest) {
    clock.parse_length(rest.cut_in(ascii_set("(.")).0) else panic("how long is `{rest}`?")
  } else {
    0
  }

  expect details == @recipe_says(step, @dishes[index].bowl, waits)
  edit dish = @dishes[index]
  dish.latest = step
  dish.ends_at = @time + step.minutes
  dish.moves_on_at = dish.ends_at + waits
}

// The dish has finished its latest step, and has stood no longer than it may.
fn Beginner.expect_ready(self, dish: Dish) {
  latest = dish.latest else return
  expect dish.ends_at <= @time and dish.moves_on_at == @time
  if latest.may_wait is some(limit) { expect @time - dish.ends_at <= limit }
}

fn Beginner.recipe_says(self, step: Step, bowl: Int?, waits: Int) -> Text {
  var text = length_text(step.minutes)
  if step.hands { text.add(", hands on") }
  if bowl is some(n) {
    text.add(if @bowls.size == 1 { ", in the bowl" } else { ", in bowl {n}" })
  }

  if step.hob { text.add(", on the hob") }
  if step.oven is some(degrees) { text.add(", in the oven at {degrees}°") }
  text.add(", until {moment_text(@time + step.minutes)}.")
  if waits == 0 { return text }
  text.add(" Then it waits {length_text(waits)}")
  if step.may_wait is some(limit) { text.add(" ({length_text(limit)} at most)") }
  "{text}."
}

// He only takes a dish off the heat when he's told to.
fn Beginner.move(edit self, index: Size, step: Step) {
  dish = copy @dishes[index]
  place: Place = if step.hob { :hob } else if step.oven is not none { :oven } else { :counter }
  expect dish.place == :counter or dish.place == place
  if step.oven is some(degrees) {
    edit oven = @oven else panic("the oven is off for {step.title}")
    stays_in = dish.place == :oven and dish.latest?.may_wait == 0
    expect oven.degrees == degrees and (stays_in or oven.ready_at <= @time)
    if oven.opened_at is some(since) and @dishes.all(other => other.place != :oven) {
      expect @time - since <= 2 * @menu.kitchen.preheating
    }

    oven.opened_at = @time
  }

  @dishes[index].place = place
}

fn Beginner.take_off(edit self, index: Size, place: Place) {
  expect @dishes[index].place == place and @dishes[index].ends_at == @time
  @dishes[index].place = :counter
  if place == :oven and edit @oven is some(oven) { oven.opened_at = @time }
}

fn Beginner.set_oven(edit self, degrees: Int, has_dish: Bool) {
  expect @dishes.any(dish => dish.place == :oven) == has_dish
  expect @dishes.all(dish => dish.place != :oven or dish.latest?.stays_in == true)
  if @oven is some(oven) {
    expect oven.degrees != degrees and (has_dish or oven.opened_at == @time)
  } else if @last_oven is some(last) and last.degrees == degrees {
    expect last.opened_at is some(since) and @time - since > @menu.kitchen.preheating
  }

  @oven = Oven { degrees, ready_at: @time + @menu.kitchen.preheating }
}

fn Beginner.turn_oven_off(edit self) {
  expect @oven?.opened_at == @time and @dishes.all(dish => dish.place != :oven)
  @last_oven = @oven.take()
}

fn Beginner.bowl_in(self, text: Str) -> Int {
  if @bowls.size == 1 and text.contains("the bowl") { return 1 }
  number((text.cut_text("bowl ").1 else panic("`{text}` names no bowl")).cut(',').0)
}

fn Beginner.change_bowl(edit self, dish: Size, wanted: Int?) {
  if @dishes[dish].bowl is some(held) {
    if wanted is none { @bowls[held - 1] = :dirty } else { expect wanted == held }
  } else if wanted is some(bowl) {
    state = @bowls[bowl - 1]
    expect state == :unused or (state is :washed(by) and by <= @time)
    @bowls[bowl - 1] = :holding(dish)
  }

  @dishes[dish].bowl = wanted
}

fn Beginner.wash(edit self, bowl: Int, details: Str) {
  minutes = @menu.kitchen.washing
  expect @bowls[bowl - 1] == :dirty and details == "{length_text(minutes)}, hands on."
  @use_hands(none, minutes)
  @bowls[bowl - 1] = :washed(@time + minutes)
}

fn Beginner.serve(edit self) {
  expect @time == @menu.dinner and @oven is none
  for dish in @dishes {
    expect dish.to_do.is_empty() and dish.place == :counter
    @expect_ready(dish)
  }

  // No wash was for nothing.
  expect @bowls.all(bowl => bowl is not :washed(_))
  for edit dish in @dishes { dish.place = :table }
  @has_served = true
}
