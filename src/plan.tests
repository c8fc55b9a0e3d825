import ./clock { time_text }
import ./reader
import ./timetable { Heat, Slot, Wash }

fn two_dishes() -> Menu {
  reader.read_menu("""
    dinner 02:00
    start 0:10
    preheating 10 min
    recipe Bread
      Knead: 10 min, hands, bowl, wait 5 min
      Rise: 20 min, bowl, wait 5 min
      Bake: 20 min, oven 220, wait 1 h
    recipe Pie
      Fill: 10 min, hands, bowl, wait 30 min
      Bake: 30 min, oven 180, wait 5 min
    """)
}

fn good_day() -> Timetable {
  Timetable {
    slots: [
      Slot { start: 30, bowl: 1 },
      Slot { start: 40, bowl: 1 },
      Slot { start: 60 },
      Slot { start: 80, bowl: 1 },
      Slot { start: 90 },
    ],
    washes: [Wash { start: 75, bowl: 1 }],
    heats: [Heat { start: 50, end: 80, degrees: 220 }, Heat { start: 80, end: 120, degrees: 180 }],
  }
}

fn verdict(
  change: fn(edit Timetable),
  menu: Menu = two_dishes(),
  take day: Timetable = good_day(),
) -> BrokenRule? {
  change(edit day)
  _ = Plan.checked(menu, day) catch rule { return rule }
  none
}

fn unchanged(edit _day: Timetable) {}

test "a day that only just keeps the rules is accepted" {
  expect verdict((edit day) => day.slots[0].start = 25) is none
  expect verdict((edit day) => day.washes[0].start = 60) is none
}

test "steps can't be lost, early, late or left waiting" {
  expect verdict((edit day) => day.slots.truncate(4)) == :step_count
  expect verdict((edit day) => day.slots[0].start = 31) == :order
  expect verdict((edit day) => day.slots[4].start = 91) == :order
  expect verdict((edit day) => day.heats[0].start = 9) == :too_early
  expect verdict((edit day) => day.slots[0].start = 24) == :wait
}

test "the washing is done and the oven is off by dinner" {
  expect verdict((edit day) => day.heats[1].end = 121) == :too_late
  expect verdict((edit day) => day.heats.push(Heat { start: 20, end: 20, degrees: 90 }))
    == :too_late
  expect verdict((edit day) => day.washes.push(Wash { start: 116, bowl: 1 })) == :too_late
  expect verdict((edit day) => day.washes.push(Wash { start: 115, bowl: 1 })) is none
}

// The good day ends at minute 120, and its pie may then wait 5 minutes.
fn put_off(spare: Int) -> Menu { Menu { ..two_dishes(), dinner: 120 + spare, spare } }

test "no step, washing or heat runs into the spare time" {
  expect verdict((edit day) => day.slots[4].start = 91, put_off(spare: 5)) == :order
  expect verdict((edit day) => day.heats[1].end = 121, put_off(spare: 5)) == :too_late
  start = each(115, 116)
  expect verdict((edit day) => day.washes.push(Wash { start, bowl: 1 }), put_off(spare: 5))
    == if start == 116 { :too_late } else { none }
}

test "a dish's last wait runs through the spare time" {
  expect verdict(unchanged, put_off(spare: 6)) == :wait
}

test "washing takes hands" {
  expect verdict((edit day) => day.washes[0].start = 76) == :hands
  expect verdict((edit day) => day.washes.push(Wash { start: 71, bowl: 1 })) == :hands
}

test "the oven has to be ready, and at one temperature" {
  expect verdict((edit day) => day.heats[0].start = 51) == :oven
  expect verdict((edit day) => day.heats[0].end = 79) == :oven
  expect verdict((edit day) => day.heats[1].start = 79) == :oven
  expect verdict((edit day) => day.heats[1].degrees = 220) == :oven
}

test "a bowl has to be owned, free and clean" {
  expect verdict((edit day) => day.slots[3].bowl = 2) == :bowls
  expect verdict((edit day) => day.slots[3].bowl = none) == :bowls
  expect verdict((edit day) => day.washes[0].start = 59) == :bowls
  expect verdict((edit day) => day.washes.clear()) == :washing
}

fn soup_with(lines: Str) -> Menu {
  reader.read_menu("""
    dinner 02:00
    preheating 10 min
    {lines}
    recipe Soup
      Chop: 10 min, hands, bowl, wait any
      Soak: 10 min, wait any
      Boil: 10 min, hob, wait any
      Bake: 10 min, oven 200, bowl, wait any
    """)
}

fn soup_day() -> Timetable {
  Timetable {
    slots: [
      Slot { start: 0, bowl: 1 },
      Slot { start: 20 },
      Slot { start: 40 },
      Slot { start: 90, bowl: 1 },
    ],
    washes: [Wash { start: 60, bowl: 1 }],
    heats: [Heat { start: 80, end: 100, degrees: 200 }],
  }
}

test "I may be away for every minute in which nothing needs me, and for no other" {
  reason = each("asleep", "out")
  for minute in 0..120 {
    is_needed = minute is 0..=9 | 40..=49 | 60..=64 | 80..=99
    expect verdict(
      unchanged,
      soup_with("{reason} {time_text(minute)} to {time_text(minute + 1)}"),
      soup_day(),
    ) == if is_needed { :away } else { none }
  }
}

test "a step can't begin in an absence, or where two of them touch" {
  expect verdict(unchanged, soup_with("out 00:19 to 00:21"), soup_day()) == :away
  expect verdict(unchanged, soup_with("out 00:10 to 00:20\nasleep 00:20 to 00:30"), soup_day())
    == :away
  expect verdict(unchanged, soup_with("asleep 23:00 to 00:01"), soup_day()) == :away
  expect verdict(
    unchanged,
    soup_with("asleep 23:00 to 00:00\nout 00:10 to 00:59 the day before"),
    soup_day(),
  ) is none
}
