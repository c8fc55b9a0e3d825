# Notes

## Rules that must always hold
1. I never have two hands-on jobs at once, and washing a bowl is one.
2. Dishes share the oven only at the same temperature, and no bake begins before the oven has reached it, unless I wrote `stays in` to keep that dish there while the dial is turned.
3. Every step appears exactly once, in recipe order.
4. Dinner is served at the time that I wrote. By then, or by the beginning of my spare time if I asked for some, every step is over, so is the washing that I'm told to do, the oven is off and nothing is on the hob.
5. No dish waits longer than I allowed, in any schedule that I'm offered, and I'm told of every dish that can't wait through my spare time.
6. I never need more bowls than I own, and a bowl is washed before anything new goes in it.
7. While I'm asleep or out, I have nothing to do, the oven is off and nothing is on the hob.
8. I'm never told that a dinner is impossible when it could be cooked around my absences.
9. The day that I'm offered begins as late as any could, or the checklist says that it may not.
10. Before I begin a hands-on job, the checklist has shown me everything else for that minute, and it warns me of every minute at which I must break off.
11. The checklist and the animation show the same day.
12. No step or recipe is accepted with a colon in its title or name.

## Other rules
These are the ones that neither SPEC.md nor README.md gives.

### Reading the menu
- A temperature is just the number on the dial, from 1 to 999, and is never converted. A length is whole minutes, up to a year, and may give days, hours and minutes once each, in any order. Clock changes are ignored.
- A time from `1:00` to `9:59` with no am, pm or leading zero is refused, unless it's a `start` that would be too late for dinner if it were pm.
- An absence with two equal times is refused, as are an `asleep` that has dinner in it or at its very start, and `the day before` on an `asleep`.
- `stays in` allows no wait. It's refused beside a wait, or unless its step and the next of that recipe are both in the oven, though they may be at one temperature.
- A line that could be misread is refused: a step whose title begins with the word "recipe", and `Washing: 10 min` or the like inside a recipe, which could be a step or a setting.
- A line that begins with "Out" or "Asleep" and reads as a step is a step, even if its title has times in it.
- A line that begins with "Spare" is only the setting if no word comes next and it doesn't go on as a step does. So `spare ten minutes` is refused as any unknown line is.

### The schedule
- The schedule that's offered is the one that begins latest of those that were found, and the same menu always gets the same one. It leaves no slack between jobs.
- If the schedule that's found without `start` begins late enough, then adding `start` never leaves me without one.
- Absences that overlap or touch count as one. Dinner may be in the very minute that I come back.
- If a step ends while I'm away, its wait counts from that end.
- A dish waits on the counter, never in the oven or on the hob.
- A dish keeps its bowl while it waits, and gives it up as its next step without a bowl begins. If its last step is in a bowl, it's served in it.
- A bowl isn't washed while an unused one is left.
- Reaching a temperature takes the same time from cold as from another temperature, up or down.
- Once a dish has stayed in for a turn of the dial, its further steps at that temperature may follow with `no wait`, even if the oven is still on its way there.
- The oven is turned off between bakes at one temperature if it would stand empty for more than twice its preheating time, or if I'm away in between. It then gets its whole preheating after I'm back.

### The checklist and the animation
- Each new minute of the checklist has a blank line above it, even if dinner is all that's in it.
- A warning to break off gives bare clock times, so a job of more than a day can have one time twice. The captions have the checklist's order, but not its warnings.
- The checklist points out free time of 10 minutes or more, and every absence between its first line and dinner, in order of time and with bare clock times, unless an absence lasts 24 hours or more. An absence splits the free time around it.
- The animation shows those same absences, and each passes in a few seconds. The cook is gone from the minute that he leaves until the minute that he's back, and the caption says when that is. He's always there for the opening title.
- The drawing takes its cues from words: a recipe's name (bread, soup, pie and the like) chooses its picture, and a step whose title has a word such as "rise" or "prove" makes it rise. They don't affect the schedule.

### The advice
- Advice is only given if a schedule was found with that one change. If it's about a step whose title comes twice in its recipe, it gives the step's number too, and so does the line about a dish that can't wait through the spare time.
- The advice tries each `asleep` and `out` line by itself. It suggests leaving later and coming back sooner, each by the fewest minutes that would do, and removing the line only if neither would. Lines are quoted on the 24-hour clock, and an `out` that no longer begins before midnight loses `the day before`.

### Saving
- A run that finds no schedule leaves the files from an earlier run as they were. A run that finds one replaces them, but never the menu itself.
- If saving is cut short, kitchen.svg may just say so. Runs that save in one folder take turns.
