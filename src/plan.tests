import ./reader
import ./timetable { Heat, Slot, Wash }

fn two_dishes() -> Menu {
  reader.read_menu("""
    dinner 02:00
    start 0:10
    preheating 10 min
    recipe Bread
      Knead: 10 min, hands, bowl, wait 5 min
      Rise: 20 min, bowl, wait 5 min
      Bake: 20 min, oven 220, wait 1 h
    recipe Pie
      Fill: 10 min, hands, bowl, wait 30 min
      Bake: 30 min, oven 180, wait 5 min
    """)
}

fn good_day() -> Timetable {
  Timetable {
    slots: [
      Slot { start: 30, bowl: 1 },
      Slot { start: 40, bowl: 1 },
      Slot { start: 60 },
      Slot { start: 80, bowl: 1 },
      Slot { start: 90 },
    ],
    washes: [Wash { start: 75, bowl: 1 }],
    heats: [Heat { start: 50, end: 80, degrees: 220 }, Heat { start: 80, end: 120, degrees: 180 }],
  }
}

fn verdict(change: fn(edit Timetable)) -> BrokenRule? {
  dishes = two_dishes()
  var day = good_day()
  change(edit day)
  _ = Plan.checked(dishes, day) catch rule { return rule }
  none
}

test "a day that only just keeps the rules is accepted" {
  expect verdict((edit day) => day.slots[0].start = 25) is none
  expect verdict((edit day) => day.washes[0].start = 60) is none
}

test "steps can't be lost, early, late or left waiting" {
  expect verdict((edit day) => day.slots.truncate(4)) == :step_count
  expect verdict((edit day) => day.slots[0].start = 31) == :order
  expect verdict((edit day) => day.slots[4].start = 91) == :order
  expect verdict((edit day) => day.heats[0].start = 9) == :too_early
  expect verdict((edit day) => day.slots[0].start = 24) == :wait
}

test "the washing is done and the oven is off by dinner" {
  expect verdict((edit day) => day.heats[1].end = 121) == :too_late
  expect verdict((edit day) => day.heats.push(Heat { start: 20, end: 20, degrees: 90 }))
    == :too_late
  expect verdict((edit day) => day.washes.push(Wash { start: 116, bowl: 1 })) == :too_late
  expect verdict((edit day) => day.washes.push(Wash { start: 115, bowl: 1 })) is none
}

test "washing takes hands" {
  expect verdict((edit day) => day.washes[0].start = 76) == :hands
  expect verdict((edit day) => day.washes.push(Wash { start: 71, bowl: 1 })) == :hands
}

test "the oven has to be ready, and at one temperature" {
  expect verdict((edit day) => day.heats[0].start = 51) == :oven
  expect verdict((edit day) => day.heats[0].end = 79) == :oven
  expect verdict((edit day) => day.heats[1].start = 79) == :oven
  expect verdict((edit day) => day.heats[1].degrees = 220) == :oven
}

test "a bowl has to be owned, free and clean" {
  expect verdict((edit day) => day.slots[3].bowl = 2) == :bowls
  expect verdict((edit day) => day.slots[3].bowl = none) == :bowls
  expect verdict((edit day) => day.washes[0].start = 59) == :bowls
  expect verdict((edit day) => day.washes.clear()) == :washing
}
