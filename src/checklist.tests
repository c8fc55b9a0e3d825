import random
import ./absence { Absence }
import ./beginner
import ./dinners
import ./menu { Menu }
import ./model
import ./reader
import ./samples
import ./schedules { Kind }
import ./search

fn checklist_for(text: Str) -> Text { checklist(schedules.for_text(text)) }

// ---- Steps and days ----

test "each step has one line, at its time, in recipe order" (seed: u64) {
  menu = samples.small_menu(seed, most_steps: 7)
  :found(plan) = search.shortest_day(menu) else return
  lines = checklist(plan).lines().map(line => "{line}")
  var previous = -1
  for i, step in menu.steps {
    expect lines.count(line => line.contains(step.title)) == 1
    expected = "[ ] 00:{plan.day.slots[i].start.zero_pad(2)}  Dish {step.dish}: {step.title}"
    at = lines.find(expected) else panic("no line says {expected}")
    if i > 0 and menu.steps[i - 1].dish == step.dish { expect at > previous }
    previous = at
  }
}

test "a day that begins the night before has a heading for each day" {
  expect checklist_for("""
    dinner 09:00
    bowls 2
    recipe Rolls
      Knead: 10 min, hands, bowl, no wait
      Rise: 10 h, bowl, no wait
      Bake: 20 min, oven 220, wait 1 h
    recipe Custard
      Bake: 10 min, oven 150, no wait
    """)
    == """
      Rolls and Custard
      Begin at 22:05 the day before for dinner at 09:00.
      That's 10 h 55 min, and your hands are busy for 10 min of it.

      THE DAY BEFORE

      [ ] 22:05  Rolls: Knead
                 10 min, hands on, in bowl 1, until 22:15 the day before.

      [ ] 22:15  Rolls: Rise
                 10 h, in bowl 1, until 08:15.
                 -- You're free from 22:15 for 9 h 45 min. --

      ON THE DAY

      [ ] 08:00  Preheat the oven to 220°
                 It's ready at 08:15.
                 -- You're free from 08:00 for 15 min. --

      [ ] 08:15  Rolls: Bake
                 20 min, in the oven at 220°, until 08:35. Then it waits 25 min (1 h at most).
                 -- You're free from 08:15 for 20 min. --

      [ ] 08:35  Rolls: Take it out of the oven
      [ ] 08:35  Preheat the oven to 150°
                 It's ready at 08:50.
                 -- You're free from 08:35 for 15 min. --

      [ ] 08:50  Custard: Bake
                 10 min, in the oven at 150°, until 09:00.
                 -- You're free from 08:50 for 10 min. --

      [ ] 09:00  Custard: Take it out of the oven
      [ ] 09:00  Turn the oven off
      [ ] 09:00  Dinner is ready. Sit down and enjoy it.

      """
}

// ---- Titles that begin with a keyword ----

test "titles that begin with the format's own words are steps, and a setting may follow them" {
  expect checklist_for("""
    dinner 6 pm
    start 9:00
    recipe Dinner rolls
      Start the dough: 10 min, hands, bowl, no wait
      Washing: 5 min, hands, no wait
      Spare 2 eggs: 5 min, no wait
      Out: 20 min, no wait
    Bowls: 2
    """)
    == """
      Dinner rolls
      Begin at 17:20 for dinner at 18:00.
      That's 40 min, and your hands are busy for 15 min of it.

      [ ] 17:20  Dinner rolls: Start the dough
                 10 min, hands on, in bowl 1, until 17:30.

      [ ] 17:30  Dinner rolls: Washing
                 5 min, hands on, until 17:35.

      [ ] 17:35  Dinner rolls: Spare 2 eggs
                 5 min, until 17:40.

      [ ] 17:40  Dinner rolls: Out
                 20 min, until 18:00.
                 -- You're free from 17:40 for 20 min. --

      [ ] 18:00  Dinner is ready. Sit down and enjoy it.

      """
}

test "spare ribs aren't spare time" {
  expect checklist_for("""
    dinner 18:30
    recipe Spare ribs
      Spare ribs in the oven: 1 h, oven 180, no wait
    """)
    == """
      Spare ribs
      Begin at 17:15 for dinner at 18:30.
      That's 1 h 15 min, and your hands are busy for 0 min of it.

      [ ] 17:15  Preheat the oven to 180°
                 It's ready at 17:30.
                 -- You're free from 17:15 for 15 min. --

      [ ] 17:30  Spare ribs: Spare ribs in the oven
                 1 h, in the oven at 180°, until 18:30.
                 -- You're free from 17:30 for 1 h. --

      [ ] 18:30  Spare ribs: Take it out of the oven
      [ ] 18:30  Turn the oven off
      [ ] 18:30  Dinner is ready. Sit down and enjoy it.

      """
}

// ---- The oven ----

test "a dish that stays in is left there while the dial is turned" {
  expect checklist_for("""
    dinner 18:00
    recipe Pie
      Brown: 15 min, oven 220, stays in
      Bake: 30 min, oven 180, no wait
    """)
    == """
      Pie
      Begin at 17:00 for dinner at 18:00.
      That's 1 h, and your hands are busy for 0 min of it.

      [ ] 17:00  Preheat the oven to 220°
                 It's ready at 17:15.
                 -- You're free from 17:00 for 15 min. --

      [ ] 17:15  Pie: Brown
                 15 min, in the oven at 220°, until 17:30.
                 -- You're free from 17:15 for 15 min. --

      [ ] 17:30  Turn the oven to 180°
      [ ] 17:30  Pie: Bake
                 30 min, in the oven at 180°, until 18:00.
                 -- You're free from 17:30 for 30 min. --

      [ ] 18:00  Pie: Take it out of the oven
      [ ] 18:00  Turn the oven off
      [ ] 18:00  Dinner is ready. Sit down and enjoy it.

      """
}

test "a dish that doesn't stay in comes out until the oven is ready" {
  expect checklist_for("""
    dinner 18:00
    recipe Pie
      #Glaze: 5 min, hands, no wait
      Bake 1: 15 min, oven 220, wait 5 min
      Bake 2: 30 min, oven 180, no wait
    preheating 5 min
    """)
    == """
      Pie
      Begin at 17:05 for dinner at 18:00.
      That's 55 min, and your hands are busy for 0 min of it.

      [ ] 17:05  Preheat the oven to 220°
                 It's ready at 17:10.

      [ ] 17:10  Pie: Bake 1
                 15 min, in the oven at 220°, until 17:25. Then it waits 5 min (5 min at most).
                 -- You're free from 17:10 for 15 min. --

      [ ] 17:25  Pie: Take it out of the oven
      [ ] 17:25  Preheat the oven to 180°
                 It's ready at 17:30.

      [ ] 17:30  Pie: Bake 2
                 30 min, in the oven at 180°, until 18:00.
                 -- You're free from 17:30 for 30 min. --

      [ ] 18:00  Pie: Take it out of the oven
      [ ] 18:00  Turn the oven off
      [ ] 18:00  Dinner is ready. Sit down and enjoy it.

      """
}

test "the oven stays on through a gap of twice its preheating, and is off in a longer one" {
  expect checklist_for("""
    dinner 18:00
    recipe Biscotti
      Bake: 10 min, oven 160, no wait
      Cool: 30 min, no wait
      Toast: 10 min, oven 160, no wait
      Rest: 31 min, no wait
      Crisp: 10 min, oven 160, no wait
    """)
    == """
      Biscotti
      Begin at 16:14 for dinner at 18:00.
      That's 1 h 46 min, and your hands are busy for 0 min of it.

      [ ] 16:14  Preheat the oven to 160°
                 It's ready at 16:29.
                 -- You're free from 16:14 for 15 min. --

      [ ] 16:29  Biscotti: Bake
                 10 min, in the oven at 160°, until 16:39.
                 -- You're free from 16:29 for 10 min. --

      [ ] 16:39  Biscotti: Take it out of the oven
      [ ] 16:39  Biscotti: Cool
                 30 min, until 17:09.
                 -- You're free from 16:39 for 30 min. --

      [ ] 17:09  Biscotti: Toast
                 10 min, in the oven at 160°, until 17:19.
                 -- You're free from 17:09 for 10 min. --

      [ ] 17:19  Biscotti: Take it out of the oven
      [ ] 17:19  Turn the oven off
      [ ] 17:19  Biscotti: Rest
                 31 min, until 17:50.
                 -- You're free from 17:19 for 16 min. --

      [ ] 17:35  Preheat the oven to 160°
                 It's ready at 17:50.
                 -- You're free from 17:35 for 15 min. --

      [ ] 17:50  Biscotti: Crisp
                 10 min, in the oven at 160°, until 18:00.
                 -- You're free from 17:50 for 10 min. --

      [ ] 18:00  Biscotti: Take it out of the oven
      [ ] 18:00  Turn the oven off
      [ ] 18:00  Dinner is ready. Sit down and enjoy it.

      """
}

test "the oven is off for even a short absence, between bakes at one temperature" {
  expect checklist_for("""
    dinner 18:00
    out 17:00 to 17:05
    recipe Pie
      Bake: 35 min, oven 200, no wait
    recipe Tart
      Bake: 45 min, oven 200, wait 1 h
    """)
    == """
      Pie and Tart
      Begin at 16:00 for dinner at 18:00.
      That's 2 h, and your hands are busy for 0 min of it.

      [ ] 16:00  Preheat the oven to 200°
                 It's ready at 16:15.
                 -- You're free from 16:00 for 15 min. --

      [ ] 16:15  Tart: Bake
                 45 min, in the oven at 200°, until 17:00. Then it waits 1 h (1 h at most).
                 -- You're free from 16:15 for 45 min. --

      [ ] 17:00  Tart: Take it out of the oven
      [ ] 17:00  Turn the oven off
                 -- You're away from 17:00 until 17:05. --

      [ ] 17:10  Preheat the oven to 200°
                 It's ready at 17:25.
                 -- You're free from 17:10 for 15 min. --

      [ ] 17:25  Pie: Bake
                 35 min, in the oven at 200°, until 18:00.
                 -- You're free from 17:25 for 35 min. --

      [ ] 18:00  Pie: Take it out of the oven
      [ ] 18:00  Turn the oven off
      [ ] 18:00  Dinner is ready. Sit down and enjoy it.

      """
}

// ---- Hands-on jobs, and breaking off ----

test "a hands-on job comes last in its minute, and says when to break off" {
  expect checklist_for("""
    dinner 18:00
    washing 10 min
    recipe Risotto
      Grate: 10 min, hands, bowl, no wait
      Stir: 40 min, hands, hob, no wait
    recipe Pie
      Mix: 10 min, hands, bowl, no wait
      Rest: 20 min, no wait
      Bake: 25 min, oven 200, no wait
      Cool: 15 min, no wait
    recipe Rolls
      Warm: 10 min, oven 200, no wait
    """)
    == """
      Risotto, Pie and Rolls
      Begin at 16:50 for dinner at 18:00.
      That's 1 h 10 min, and your hands are busy for 1 h 10 min of it.

      [ ] 16:50  Pie: Mix
                 10 min, hands on, in the bowl, until 17:00.

      [ ] 17:00  Pie: Rest
                 20 min, until 17:20.
      [ ] 17:00  Wash the bowl
                 10 min, hands on.
                 -- Break off at 17:05. --

      [ ] 17:05  Preheat the oven to 200°
                 It's ready at 17:20.

      [ ] 17:10  Risotto: Grate
                 10 min, hands on, in the bowl, until 17:20.

      [ ] 17:20  Pie: Bake
                 25 min, in the oven at 200°, until 17:45.
      [ ] 17:20  Risotto: Stir
                 40 min, hands on, on the hob, until 18:00.
                 -- Break off at 17:45 and 17:50. --

      [ ] 17:45  Pie: Take it out of the oven
      [ ] 17:45  Pie: Cool
                 15 min, until 18:00.

      [ ] 17:50  Rolls: Warm
                 10 min, in the oven at 200°, until 18:00.

      [ ] 18:00  Risotto: Take it off the hob
      [ ] 18:00  Rolls: Take it out of the oven
      [ ] 18:00  Turn the oven off
      [ ] 18:00  Dinner is ready. Sit down and enjoy it.

      """
}

test "each minute to break off is given once, as a bare time, and the job's own ends aren't" {
  expect checklist_for("""
    dinner 00:10
    recipe Risotto
      Stir: 30 min, hands, no wait
    recipe Soup
      Boil: 5 min, hob, no wait
      Rest: 15 min, no wait
      Warm: 5 min, hob, no wait
      Settle: 5 min, no wait
    """)
    .contains("until 00:10.\n           -- Break off at 23:45, 00:00 and 00:05. --\n\n[ ] 23:45")
}

test "a job that lasts for days is broken off at one clock time on each" {
  expect checklist_for("""
    dinner 18:00
    recipe Ox
      Turn the spit: 3 days, hands, no wait
    recipe Pickle
      Salt: 1 day, no wait
      Press: 1 day, no wait
    """)
    .contains("-- Break off at 18:00 and 18:00. --")
}

test "the cook isn't called free while a job that began earlier goes on" {
  text =
    checklist_for("dinner 09:00\nrecipe A\nStir: 50m, hands, no wait\nrecipe B\nSit: 30m, no wait")
  expect not text.contains("free")
}

// ---- Absences ----

test "a loaf rises overnight, and an absence isn't free time" {
  expect checklist_for("""
    dinner 18:00
    asleep 22:00 to 07:00
    recipe Loaf
      Mix: 15 min, hands, bowl, no wait
      Rise: 14 h, bowl, wait 8 h
      Shape: 10 min, hands, no wait
      Bake: 35 min, oven 220, no wait
    """)
    == """
      Loaf
      Begin at 21:45 the day before for dinner at 18:00.
      That's 20 h 15 min, and your hands are busy for 25 min of it.

      THE DAY BEFORE

      [ ] 21:45  Loaf: Mix
                 15 min, hands on, in the bowl, until 22:00 the day before.

      [ ] 22:00  Loaf: Rise
                 14 h, in the bowl, until 12:00. Then it waits 5 h 15 min (8 h at most).
                 -- You're away from 22:00 until 07:00. --
                 -- You're free from 07:00 for 10 h 10 min. --

      ON THE DAY

      [ ] 17:10  Preheat the oven to 220°
                 It's ready at 17:25.

      [ ] 17:15  Loaf: Shape
                 10 min, hands on, until 17:25.

      [ ] 17:25  Loaf: Bake
                 35 min, in the oven at 220°, until 18:00.
                 -- You're free from 17:25 for 35 min. --

      [ ] 18:00  Loaf: Take it out of the oven
      [ ] 18:00  Turn the oven off
      [ ] 18:00  Dinner is ready. Sit down and enjoy it.

      """
}

test "a soup is off the hob before I go out, and a step's title may begin with Out" {
  expect checklist_for("""
    dinner 18:00
    start 12:00
    asleep 22:00 to 07:00
    out 17:00 to 17:30
    recipe Soup
      Out of the freezer: 5 min, hands, no wait
      Simmer: 40 min, hob, wait 2 h
    """)
    == """
      Soup
      Begin at 16:15 for dinner at 18:00.
      That's 1 h 45 min, and your hands are busy for 5 min of it.

      [ ] 16:15  Soup: Out of the freezer
                 5 min, hands on, until 16:20.

      [ ] 16:20  Soup: Simmer
                 40 min, on the hob, until 17:00. Then it waits 1 h (2 h at most).
                 -- You're free from 16:20 for 40 min. --

      [ ] 17:00  Soup: Take it off the hob
                 -- You're away from 17:00 until 17:30. --
                 -- You're free from 17:30 for 30 min. --

      [ ] 18:00  Dinner is ready. Sit down and enjoy it.

      """
}

test "absences that touch are one, and the washing is done before I leave" {
  expect checklist_for("""
    dinner 12:00
    out 11:00 to 11:38
    out 10:05 to 11:00
    recipe Jelly
      Mix: 10 min, hands, bowl, no wait
      Set: 2 h, no wait
    recipe Salad
      Toss: 20 min, hands, bowl, no wait
    """)
    == """
      Jelly and Salad
      Begin at 09:50 for dinner at 12:00.
      That's 2 h 10 min, and your hands are busy for 35 min of it.

      [ ] 09:50  Jelly: Mix
                 10 min, hands on, in the bowl, until 10:00.

      [ ] 10:00  Jelly: Set
                 2 h, until 12:00.
      [ ] 10:00  Wash the bowl
                 5 min, hands on.
                 -- You're away from 10:05 until 11:38. --

      [ ] 11:40  Salad: Toss
                 20 min, hands on, in the bowl, until 12:00.

      [ ] 12:00  Dinner is ready. Sit down and enjoy it.

      """
}

test "each night is shown, and one that runs on from an outing is joined to it" {
  expect checklist_for("""
    dinner 1 pm
    asleep 10 pm to 7 am
    out 19:00 to 23:00 the day before
    recipe Ham
      Rub: 10 min, hands, no wait
      Cure: 36 h, wait 12 h
      Simmer: 1 h, hob, no wait
    """)
    == """
      Ham
      Begin at 21:50 2 days before for dinner at 13:00.
      That's 39 h 10 min, and your hands are busy for 10 min of it.

      2 DAYS BEFORE

      [ ] 21:50  Ham: Rub
                 10 min, hands on, until 22:00 2 days before.

      [ ] 22:00  Ham: Cure
                 36 h, until 10:00. Then it waits 2 h (12 h at most).
                 -- You're away from 22:00 until 07:00. --
                 -- You're free from 07:00 for 12 h. --
                 -- You're away from 19:00 until 07:00. --
                 -- You're free from 07:00 for 5 h. --

      ON THE DAY

      [ ] 12:00  Ham: Simmer
                 1 h, on the hob, until 13:00.
                 -- You're free from 12:00 for 1 h. --

      [ ] 13:00  Ham: Take it off the hob
      [ ] 13:00  Dinner is ready. Sit down and enjoy it.

      """
}

test "an absence of 33 hours doesn't read as one night" {
  expect checklist_for("""
    dinner 13:00
    asleep 22:00 to 07:00
    out 07:00 to 22:00 the day before
    recipe Ham
      Brine: 20 h, wait any
      Glaze: 10 min, hands, no wait
    """)
    == """
      Ham
      Begin at 22:00 2 days before for dinner at 13:00.
      That's 39 h, and your hands are busy for 10 min of it.

      2 DAYS BEFORE

      [ ] 22:00  Ham: Brine
                 20 h, until 18:00 the day before. Then it waits 18 h 50 min.
                 -- You're away from 22:00 2 days before until 07:00 on the day. --
                 -- You're free from 07:00 for 5 h 50 min. --

      ON THE DAY

      [ ] 12:50  Ham: Glaze
                 10 min, hands on, until 13:00.

      [ ] 13:00  Dinner is ready. Sit down and enjoy it.

      """
}

test "two outings that make just 24 hours get their days, and a shorter one doesn't" {
  expect checklist_for("""
    dinner 13:00
    out 09:00 to 9 pm the day before
    out 21:00 to 9 am the day before
    out 10:00 to 11:30
    recipe: Ham
      Rub: 10 min, hands, no wait
      Brine: 20 h, wait any
      Glaze: 10 min, hands, no wait
    """)
    == """
      Ham
      Begin at 08:50 the day before for dinner at 13:00.
      That's 28 h 10 min, and your hands are busy for 20 min of it.

      THE DAY BEFORE

      [ ] 08:50  Ham: Rub
                 10 min, hands on, until 09:00 the day before.

      [ ] 09:00  Ham: Brine
                 20 h, until 05:00. Then it waits 7 h 50 min.
                 -- You're away from 09:00 the day before until 09:00 on the day. --
                 -- You're free from 09:00 for 1 h. --
                 -- You're away from 10:00 until 11:30. --
                 -- You're free from 11:30 for 1 h 20 min. --

      ON THE DAY

      [ ] 12:50  Ham: Glaze
                 10 min, hands on, until 13:00.

      [ ] 13:00  Dinner is ready. Sit down and enjoy it.

      """
}

// ---- Spare time ----

test "the pie is out before my spare time, which is free time like any other" {
  expect checklist_for("""
    dinner 18:30
    start 17:15
    spare 15 min
    recipe Pie
      Fill: 15 min, hands, no wait
      Bake: 45 min, oven 190, wait 45 min
    """)
    == """
      Pie
      Begin at 17:15 for dinner at 18:30.
      That's 1 h 15 min, and your hands are busy for 15 min of it.

      [ ] 17:15  Preheat the oven to 190°
                 It's ready at 17:30.
      [ ] 17:15  Pie: Fill
                 15 min, hands on, until 17:30.

      [ ] 17:30  Pie: Bake
                 45 min, in the oven at 190°, until 18:15. Then it waits 15 min (45 min at most).
                 -- You're free from 17:30 for 45 min. --

      [ ] 18:15  Pie: Take it out of the oven
      [ ] 18:15  Turn the oven off
                 -- You're free from 18:15 for 15 min. --

      [ ] 18:30  Dinner is ready. Sit down and enjoy it.

      """
}

test "a few spare minutes get no note" {
  expect checklist_for("""
    dinner 18:30
    spare 5 min
    recipe Scones
      Mix: 10 min, hands, bowl, no wait
      Bake: 20 min, oven 220, wait 1 h
    recipe Salad
      Toss: 15 min, hands, bowl, wait 10 min
    """)
    == """
      Scones and Salad
      Begin at 17:50 for dinner at 18:30.
      That's 40 min, and your hands are busy for 30 min of it.

      [ ] 17:50  Preheat the oven to 220°
                 It's ready at 18:05.

      [ ] 17:55  Scones: Mix
                 10 min, hands on, in the bowl, until 18:05.

      [ ] 18:05  Scones: Bake
                 20 min, in the oven at 220°, until 18:25. Then it waits 5 min (1 h at most).
      [ ] 18:05  Wash the bowl
                 5 min, hands on.

      [ ] 18:10  Salad: Toss
                 15 min, hands on, in the bowl, until 18:25. Then it waits 5 min (10 min at most).

      [ ] 18:25  Scones: Take it out of the oven
      [ ] 18:25  Turn the oven off

      [ ] 18:30  Dinner is ready. Sit down and enjoy it.

      """
}

test "even cooling is over before my spare time, and I may be out for some of that time" {
  expect checklist_for("""
    dinner 13:00
    spare 30 min
    out 12:40 to 12:50
    recipe Bread
      Bake: 35 min, oven 220, no wait
      Cool: 30 min, wait 3 h
    """)
    == """
      Bread
      Begin at 11:10 for dinner at 13:00.
      That's 1 h 50 min, and your hands are busy for 0 min of it.

      [ ] 11:10  Preheat the oven to 220°
                 It's ready at 11:25.
                 -- You're free from 11:10 for 15 min. --

      [ ] 11:25  Bread: Bake
                 35 min, in the oven at 220°, until 12:00.
                 -- You're free from 11:25 for 35 min. --

      [ ] 12:00  Bread: Take it out of the oven
      [ ] 12:00  Turn the oven off
      [ ] 12:00  Bread: Cool
                 30 min, until 12:30. Then it waits 30 min (3 h at most).
                 -- You're free from 12:00 for 40 min. --
                 -- You're away from 12:40 until 12:50. --
                 -- You're free from 12:50 for 10 min. --

      [ ] 13:00  Dinner is ready. Sit down and enjoy it.

      """
}

test "spare time can move the baking to the evening before" {
  expect checklist_for("""
    dinner 08:00
    asleep 22:00 to 07:00
    spare 30 min
    recipe Muffins
      Mix: 15 min, hands, bowl, no wait
      Bake: 25 min, oven 190, wait any
    """)
    == """
      Muffins
      Begin at 21:20 the day before for dinner at 08:00.
      That's 10 h 40 min, and your hands are busy for 15 min of it.

      THE DAY BEFORE

      [ ] 21:20  Preheat the oven to 190°
                 It's ready at 21:35 the day before.
      [ ] 21:20  Muffins: Mix
                 15 min, hands on, in the bowl, until 21:35 the day before.

      [ ] 21:35  Muffins: Bake
                 25 min, in the oven at 190°, until 22:00 the day before. Then it waits 10 h.
                 -- You're free from 21:35 for 25 min. --

      [ ] 22:00  Muffins: Take it out of the oven
      [ ] 22:00  Turn the oven off
                 -- You're away from 22:00 until 07:00. --
                 -- You're free from 07:00 for 1 h. --

      ON THE DAY

      [ ] 08:00  Dinner is ready. Sit down and enjoy it.

      """
}

// ---- The warning that a shorter day may be possible ----

// Returns when the day that's offered begins, and whether the checklist doubts that it's the
// shortest. With little effort, the search stops at every stage of shortening it.
fn offer_with(menu: Menu, effort: Int) -> (Int, Bool)? {
  :found(plan) = search.shortest_day(menu, effort) else return none
  (plan.begins(), checklist(plan).lines()[3] == beginner.shorter_day_note)
}

test "by the model, a day begins as late as any could, or the checklist says that it may not" {
  set_time_limit(120s)
  var too_long = 0
  for seed in 0..1000 {
    interrupted = samples.interrupted_menu(u64(seed), most_steps: 6)
    small = samples.small_menu(u64(seed), most_steps: 7)
    for menu in [small, interrupted, samples.with_spare(interrupted, u64(seed))] {
      latest = model.latest_beginning(menu) else continue
      expect offer_with(menu, search.usual_effort) == (latest, false)
      for doublings in 0..8 {
        (begins, is_warned) = offer_with(menu, 100 * 2.pow(doublings)) else continue
        expect begins == latest or is_warned
        if begins < latest { too_long += 1 }
      }
    }
  }

  expect too_long >= 20
}

test "a real dinner begins as late as a known day does, or the checklist says that it may not" {
  set_time_limit(120s)
  var too_long = 0, unwarned = 0
  for seed in 0..1000 {
    known = dinners.real_dinner(u64(seed), with_absences: seed % 2 == 0)
    (begins, is_warned) = offer_with(known.menu, 10_000 * 2.pow(seed % 9)) else continue
    expect begins >= known.begins() or is_warned
    if begins < known.begins() { too_long += 1 }
    if not is_warned { unwarned += 1 }
  }

  expect too_long >= 20 and unwarned >= 200
}

// ---- A beginner follows the checklist ----

// Has the beginner follow each checklist for this seed, and returns them.
fn followed(kind: Kind, seed: u64) -> List<Text> {
  schedules.offered(kind, seed).map(plan => {
    text = checklist(plan)
    _ = beginner.follow(plan.menu, text)
    text
  })
}

fn followed_set(kind: Kind, seed_count: Int) -> List<Text> {
  List.filled_by(seed_count, seed => followed(kind, u64(seed))).join([])
}

test "a beginner who does just what the checklist says gets dinner on the table" (seed: u64) {
  _ = followed(:plain, seed)
}

test "a beginner can follow a fixed set of checklists with plenty of every kind of line" {
  set_time_limit(120s)
  printed = followed_set(:plain, seed_count: 400).join("")
  kinds = [
    "Wash the bowl", "Wash bowl 2", "Preheat", "Turn the oven to", "oven off", "out of the oven",
    "off the hob", "at most", "You're free", "THE DAY BEFORE", "DAYS BEFORE", "Break off",
  ]
  expect kinds.filter(kind => printed.count(kind) < 20) == []
}

test "a beginner can follow the checklist around his absences" (seed: u64) {
  _ = followed(:with_absences, seed)
}

test "a beginner can follow a fixed set of checklists with absences among the free time" {
  set_time_limit(120s)
  printed = followed_set(:with_absences, seed_count: 400).join("")
  kinds = [
    "oven off\n{indent}-- You're away",
    "hands on.\n{indent}-- You're away",
    "--\n{indent}-- You're away",
    "--\n{indent}-- You're free",
  ]
  expect kinds.filter(kind => printed.count(kind) < 10) == []
}

test "a beginner knows which day he's back, however his nights and outings run together" {
  set_time_limit(120s)
  var notes = List<Text>()
  for seed in 0..400 {
    var rng = random.new(u64(seed))
    var menu = reader.read_menu("dinner 18:00\nrecipe Ham\nCure: 3 days, wait any")
    bedtime = 60 * rng.between(19, 23)
    menu.absences.push(Absence {
      reason: :asleep,
      start: bedtime,
      end: bedtime + 60 * rng.between(1, 18),
    })

    for _ in 0..2 {
      start = -60 * rng.between(6, 24)
      end = start + 60 * rng.between(1, 23) + rng.between(-1, 1)
      menu.absences.push(Absence { reason: :out, start, end })
    }

    text = checklist(schedules.for_menu(menu))
    _ = beginner.follow(menu, text)
    for line in text.lines() {
      if line.contains("You're away") { notes.push(line) }
    }
  }

  kinds = ["days before until", "day before until", "on the day. --"]
  expect kinds.filter(kind => notes.count(note => note.contains(kind)) < 10) == []
}

test "a beginner who follows the checklist has the spare time that he asked for" (seed: u64) {
  _ = followed(:with_spare, seed)
}

test "a beginner can follow a fixed set of checklists with every use of the spare time" {
  set_time_limit(120s)
  last_notes =
    followed_set(:with_spare, seed_count: 200).map(text => "{text.lines().reversed()[2]}")
  kinds = ["You're away", "You're free", "ON THE DAY", "[ ] "]
  expect kinds.filter(kind => last_notes.count(note => note.contains(kind)) < 10) == []
}
