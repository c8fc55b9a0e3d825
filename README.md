# Baking Day Rehearsal

Fits several recipes around one cook and one oven. It works backward from dinner, adds washing and preheating where they're needed, and writes a timed checklist and an animation of the kitchen, so that you can watch the day before you attempt it.

    stet build -o tmp/rehearse
    tmp/rehearse examples/sunday.txt tmp/sunday

That prints the checklist, and saves `checklist.txt` and `kitchen.svg` in tmp/sunday. Open `kitchen.svg` in a web browser. Click the kitchen to pause it, or the chart below to jump to a time.

## Writing a menu

    # Lines like this one are ignored.
    dinner 6:30 pm
    start 12:00
    bowls 1
    washing 5 min
    preheating 15 min

    recipe Bread
      Mix and knead: 15 min, hands, bowl, wait 5 min
      Rise: 1 h 15 min, bowl, wait 20 min
      Bake: 35 min, oven 220, wait 3 h

    recipe Soup
      Chop: 20 min, hands, wait any
      Simmer: 35 min, hob, no wait

Of the settings, only `dinner` is required. `start` is the earliest that you're willing to begin, on the same day. Without it, the cooking may begin the day before. `bowls`, `washing` (for one bowl) and `preheating` are as above unless you change them.

A step is a title, a colon and how long it takes, followed by these, with commas between:

| Write | If |
|-|-|
| `hands` | you can't do anything else meanwhile |
| `bowl` | it's in a mixing bowl. Steps in a row share one |
| `oven 220` | it's in the oven, with the dial at that number |
| `hob` | it's on the hob |
| `wait 10 min`, `no wait` or `wait any` | the dish may stand that long afterward, until its next step or dinner. Every step needs one of these |

If the dinner can't be cooked, you're told which dishes clash, and what would help, such as an earlier start, another bowl or a longer wait. A few recipes take less than a second. With dozens, or a very tight day, the search may give up after a few seconds, and says that it did.

The exit code is 0 for a schedule, 1 for an impossible dinner, 2 for a mistake in the menu or the command, 3 if the files weren't saved, and 4 if the search gave up.

## How sure it is

**Checked on every run.** The search itself isn't proved. Each schedule has to pass a check before it's offered, and it's proved that in any schedule that passes (src/rules.stet):

- The cook never has two hands-on jobs at once, counting washing.
- Dishes share the oven only at the same temperature, and it's preheated before a dish goes in.
- Every step has exactly one time, in recipe order, between `start` and dinner.
- No dish waits longer than allowed.
- A step that needs a bowl has one of yours to itself, which was washed if it had been used and emptied.

**Proved.** The list of jobs behind the checklist and the captions has every step exactly once, at its scheduled time, and is in order of time.

**Only tested.**

- Reading the menu, wording the checklist, its lines about the oven and washing, the advice, and the animation.
- That "impossible" is true, that the day is the shortest there is, and that nothing is washed needlessly. On small menus, these are compared with trying every timetable. On a large menu, the day is just the shortest that was found.
- Pausing and jumping were only tried by hand, in Chromium.
