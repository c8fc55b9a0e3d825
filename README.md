# Baking Day Rehearsal

This program helps a beginner to cook several recipes for one dinner, with one pair of hands and one oven. You write down the steps of each recipe. It works backward from dinner, adds washing and preheating where they're needed, and gives you a timed checklist. It also draws an animation of the kitchen, so that you can watch the day before you attempt it.

## Running it

You describe the dinner in a text file, which is called a menu. This one is examples/supper.txt:

    dinner 18:30

    recipe Scones
      Mix: 10 min, hands, bowl, no wait
      Bake: 20 min, oven 220, wait 30 min

    recipe Salad
      Toss: 5 min, hands, bowl, wait 10 min

From the project's folder, build the program, and then give it the menu and a folder to save in:

    stet build -o tmp/rehearse
    tmp/rehearse examples/supper.txt tmp/supper

It prints this checklist:

    Scones and Salad
    Begin at 17:55 for dinner at 18:30.
    That's 35 min, and your hands are busy for 20 min of it.

    [ ] 17:55  Preheat the oven to 220°
               It's ready at 18:10.

    [ ] 18:00  Scones: Mix
               10 min, hands on, in the bowl, until 18:10.

    [ ] 18:10  Scones: Bake
               20 min, in the oven at 220°, until 18:30.
               -- You're free from 18:10 for 10 min. --

    [ ] 18:20  Wash the bowl
               5 min, hands on.

    [ ] 18:25  Salad: Toss
               5 min, hands on, in the bowl, until 18:30.

    [ ] 18:30  Scones: Take it out of the oven
    [ ] 18:30  Turn the oven off
    [ ] 18:30  Dinner is ready. Sit down and enjoy it.

Follow the checklist from the top. The day begins as late as it can. If something has to be done in the middle of a hands-on job, you're warned under that job, as in `-- Break off at 17:40. --`.

The checklist is also saved in tmp/supper as `checklist.txt`, beside the animation, `kitchen.svg`. Open that in a web browser. Click the kitchen to pause it, or the chart below it to jump to another part of the day.

For a whole dinner of bread, soup and pie, try examples/sunday.txt.

## Writing a menu

A menu has some settings, and then the recipes, with each step on a line of its own:

    # Lines like this one are ignored.
    dinner 6:30 pm
    start 12:00
    bowls 1
    washing 5 min
    preheating 15 min

    recipe Bread
      Mix and knead: 15 min, hands, bowl, wait 5 min
      Rise: 1 h 15 min, bowl, wait 20 min
      Bake: 35 min, oven 220, wait 3 h

    recipe Soup
      Chop: 20 min, hands, wait any
      Simmer: 35 min, hob, no wait

Of the settings, only `dinner` is required. Write a time with am or pm, or on the 24-hour clock, as `06:30` or `18:30`. `start` is the earliest that you're willing to begin, on the same day. Without it, the cooking may begin the day before. `bowls`, `washing` (for one bowl) and `preheating` are as above unless you change them.

A step is a title, a colon and how long it takes, followed by these, with commas between:

| Write | If |
|-|-|
| `hands` | you can't do anything else meanwhile |
| `bowl` | it's in a mixing bowl. Steps in a row share one |
| `oven 220` | it's in the oven, with the dial at that number |
| `hob` | it's on the hob |
| `wait 10 min`, `no wait` or `wait any` | the dish may stand that long afterward, until its next step or dinner. Every step needs one of these, or `stays in` |
| `stays in` | it's left in the oven for its next step. Write this in place of a wait |

To turn the oven up or down with a dish still in it, write two oven steps, with `stays in` on the first, as in `Brown: 15 min, oven 220, stays in`. The second is timed from when you turn the dial. Otherwise the dish comes out until the oven has reached the new temperature, so the menu is refused unless it may wait for at least the preheating time.

## When you're asleep or out

Say when you're away from the kitchen, in as many lines as you like. This loaf, from examples/overnight.txt, is mixed at 21:45, rises overnight, and is out of the oven in time for church:

    dinner 13:00
    asleep 22:00 to 07:00
    out 10:00 to 11:30

    recipe Sourdough loaf
      Mix: 15 min, hands, bowl, no wait
      Rise: 10 h, bowl, wait 4 h
      Shape: 10 min, hands, no wait
      Prove: 1 h, wait 15 min
      Bake: 40 min, oven 230, no wait
      Cool: 30 min, wait any

`asleep` holds every day. `out` holds once, and begins on the day of the dinner, unless you write it as `out 19:00 to 23:00 the day before`. If the second time is earlier than the first, it runs past midnight. You have to be back by dinner.

While you're away, no step begins, you have nothing to do, the oven is off and nothing is on the hob. A step such as a rise goes on, and may end, so give it a wait that's long enough. The checklist says `-- You're away from 22:00 until 07:00. --`, and the chart shows that time in gray. If absences overlap or touch, and come to 24 hours or more, it gives both days: `-- You're away from 22:00 2 days before until 07:00 on the day. --`.

## A few minutes in hand

To have time to lay the table or answer the door, add `spare`, once, with a length from 1 minute to a year:

    dinner 18:30
    spare 15 min

    recipe Pie
      Fill: 15 min, hands, no wait
      Bake: 45 min, oven 190, wait 45 min

By 18:15, every step has ended, even one such as cooling, any washing on the checklist is done, nothing is on the hob and the oven is off. Dinner is still at 18:30. The minutes between are free time like any other, and you may be out for them. A bowl that isn't needed again stays in the sink until after dinner.

The dishes stand until dinner, so each recipe's last step has to allow a wait of at least the spare time. One that ends in `no wait` makes the dinner impossible, and so does a `start`, `asleep` or `out` that leaves no room. Below any advice, you're told of every dish that can't wait that long. The advice never suggests less spare time, so try that yourself if nothing else suits.

## If there's no schedule

If the dinner can't be cooked, you're told which dishes clash, and what would help, such as an earlier start, another bowl, a longer wait, or leaving later or coming back sooner.

## If the menu has a mistake

The program refuses a menu that it could misread, and says what to change, with the line if the mistake is in one. These refusals may surprise you:

- A step's title or a recipe's name can't have a colon in it, not even `Step 1: Knead`, since part of a step could be lost in it. `recipe: Ham` is fine, and names Ham.
- An hour and a half has to be written as `1 h 30 min`, and not as `1:30`.
- A line can't begin with `#` and a digit, as `#1 Chop` does, since that could be a step or a comment.
- If one of an absence's two times has am or pm, and the other is from `10:00` to `12:59`, that needs its am or pm too. So `asleep 10:30 to 7 am` is refused, and `asleep 22:00 to 7 am` is fine.

## Exit codes

The exit code is 0 for a schedule, 1 for an impossible dinner, 2 for a mistake in the menu or the command, 3 if the files weren't saved, and 4 if the search gave up.

## Limits

The kitchen is simpler than a real one:

- Moving a dish or turning the dial is taken to need no time or hands. If you want time for it, add a step with `hands`.
- Any hands-on job may be broken off for such a move, even one that shouldn't be, such as whisking a sauce.
- The oven and the hob are taken to hold any number of dishes, so check that yours will fit.
- Nothing can be left cooking while you're away, not even in a low oven. A roast that's longer than your waking day makes the dinner impossible.
- Work may fall at night, unless you write an `asleep` line.

Some slips in a menu aren't caught:

- A `#` before a `recipe` line alone gives its steps to the recipe above. To leave a recipe out, put a `#` before each of its lines.
- Only the ordinary `:` counts as a colon. A look-alike such as `：` is just part of a title or a name.
- In `asleep 10:30 to 07:00`, both times are on the 24-hour clock, so that bedtime is in the morning. For the evening, write `22:30` or `10:30 pm`.

The search for a schedule doesn't always finish:

- A few recipes take less than a second. With ten or more, or a very tight day, the search may give up after several seconds, and says that it did.
- It may give up even on a plainly impossible day, if that has many hands-on jobs.
- On a large menu, it may stop before it has ruled out a later beginning. The checklist then says under its summary: ``A shorter day may be possible. Try a later `start`, or the recipes in another order.`` That can save hours, or the day may be the shortest already.

The animation has two rough edges:

- A click on the chart goes to the last thing that happened before that time, and not to the very minute.
- With `asleep`, a step of some weeks crushes the chart and makes a long film.

## What's proved and what's only tested

A rule that's proved holds for every menu, while one that's tested has held for the menus that were tried. In short, it's proved that any schedule you're offered keeps the rules of the kitchen, and that the list of things to do matches it. Finding a schedule, putting it into words and drawing it are only tested, and so is nearly all of reading the menu.

To check both, run `stet prove --thorough` and `stet test --thorough --scripts`.

### Checked on every run

The search for a schedule isn't proved. So each schedule has to pass a check before it's offered, and it's proved that in any schedule that passes (src/rules.stet):

- You never have two hands-on jobs at once, counting washing. Moving a dish or the dial isn't counted as a job, so you may have to break off for it.
- Dishes share the oven only at the same temperature. No bake begins before the oven has reached it, unless `stays in` kept that dish there while the dial was turned.
- Every step has exactly one time, in recipe order, between `start` and dinner.
- No dish waits longer than allowed, counting the spare time.
- A step that needs a bowl has one of yours to itself. An emptied bowl is washed before it's used again.
- Every step and every planned wash has ended, and the oven is off, by dinner. With `spare`, that's so at least that long before dinner.
- While you're asleep or out, no step begins, no hands-on job or washing goes on, the oven is off and nothing is on the hob. A step may begin in the very minute that you leave or come back.

It's also proved that the check turns down no schedule that keeps the rules.

### Proved

The checklist and the captions are written from one list of things to do. These are proved of that list (src/agenda.stet and src/duties.stet):

- It has every step exactly once, and every wash, preheating, turn of the dial, turning off and "take it out" that the schedule calls for. Each is at its scheduled time, and nothing is made up.
- It's in order of time, and ends with dinner, at the time that you wrote.
- Within a minute, dishes come off the heat, then the dial is set, and then steps begin. A hands-on job or a wash comes last.
- The times to break off from a hands-on job are just those at which something else is listed in the middle of it. Each is given once, in order.
- The oven is set in time for each bake, and the dial is left alone until that bake ends. The oven is turned off before you next go out or to bed, and after the last bake.
- Nothing is listed in the middle of an absence or of the spare time, and no hands-on job runs into either. You may have something to do as they begin, such as taking out a pie.

Three other things are proved:

- A run that finds no schedule writes no files.
- The dishes that are picked out as unable to wait through the spare time are just those whose last wait is shorter than it, and any one of them rules out every schedule (src/advice.stet). That each gets its line, in the menu's order, is only tested.
- No menu is accepted with a colon in a step's title or a recipe's name (src/reader.stet).

### Only tested

The rest is tested, mostly on generated menus. The "real dinners" among them have 15 to 40 steps, and many begin a day or more ahead.

- **The menu is read as it was meant.** Menus are typed out in many ways, and have to read back the same. The refusals are tested too, including those about am and pm, absences, `spare`, `stays in` and too short a wait between two temperatures.
- **The printed checklist can be followed.** A pretend cook follows it line by line, with nothing else but his recipes. That also tests that no chore is listed twice, that each warning to break off is printed under its job, that the notes of absences and free time are right, and that nothing is washed needlessly.
- **A dinner that's called impossible really is.** Menus of up to 7 steps are compared with trying every timetable, and so are menus of up to 6 with absences, some of which take days. Each kind is also tried with spare time. Real dinners are built around a schedule, with and without absences and spare time, and must never be called impossible.
- **The day is the shortest there is, unless the checklist says that it may not be.** Small menus are compared with trying every timetable, and real dinners with the schedule that they were built around. Both are also tried with the search cut short.
- **An empty oven is turned off in a long gap between bakes while you're at home.** That's tested on examples.
- **The advice works.** Each suggestion is followed, and has to give a menu that's accepted and a schedule, even on dinners that the search can barely decide. The dishes that are named have to be impossible together. On small menus that's judged by trying every timetable, and on real dinners by the search itself. On small menus, every shorter absence is tried too, to check that the fewest minutes are suggested.
- **The animation shows the same day as the checklist.** The tests play the SVG, and compare its clock, captions, dishes, bowls, cook, oven dial and chart with the pretend cook's day. They use a small viewer of their own, so how it looks in a browser, and pausing and jumping there, were only tried by hand, in Chromium. Rising, browning and how quickly a night passes have just a few examples.
- **The checklist is never left beside another day's picture.** That's tested with simulated crashes and disk failures, and with two runs at once.
