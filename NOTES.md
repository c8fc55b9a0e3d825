# Notes

## Open questions about the spec
None.

## Rules that must always hold
1. I never have two hands-on jobs at once, and washing a bowl is one.
2. Dishes share the oven only at the same temperature, and no bake begins before the oven has reached it, unless I wrote `stays in` to keep that dish there while the dial is turned.
3. Every step appears exactly once, in recipe order, and is over by dinner, or by the beginning of my spare time if I asked for some. So is the washing that I'm told to do, and by then the oven is off and nothing is on the hob.
4. No dish waits longer than I allowed, in any schedule that I'm offered.
5. I never need more bowls than I own, and a bowl is washed before anything new goes in it.
6. I'm never told that a dinner is impossible when it could be cooked around my absences.
7. The checklist and the animation show the same day.
8. Before I begin a hands-on job, the checklist has shown me everything else for that minute, and it warns me of every minute at which I must break off.
9. While I'm asleep or out, I have nothing to do, the oven is off and nothing is on the hob.
10. Dinner is served at the time that I wrote, whatever the spare time.
11. A menu without `spare` gets the answer that it got before there was such a setting, except for what rules 12 and 14 ask, the refusal of a bare `10:30` beside an am or pm, and the days in the note of a long absence.
12. No step or recipe is accepted with a colon in its title or name.
13. I'm told of every dish that can't wait through my spare time.
14. The day that I'm offered begins as late as any could, or the checklist says that it may not.

## Other rules
- A wait comes after its step: it's how long the dish may stand until its next step, or until dinner. The spare time counts toward it, so a dish whose last wait is shorter than that makes the dinner impossible.
- Moving a dish or the dial takes no time or hands, so it may fall in the middle of another job.
- The oven and the hob hold any number of dishes.
- Work may fall at night, unless I say that I'm asleep.
- Absences that overlap or touch count as one. A line of the checklist may fall in the very minute that I leave or come back, and dinner may be in the minute that I come back.
- Two equal times are refused, as are an `out` that isn't over by dinner, an `asleep` that has dinner in it or at its very start, and `the day before` on an `asleep`.
- A line that begins with "Out" or "Asleep" and reads as a step is a step, even if its title has times in it.
- A line that begins with "Spare" is only the setting if no word comes next and it doesn't go on as a step does. So `spare ten minutes` is refused as any unknown line is.
- A step that needs no hands, hob or oven may go on and end while I'm away, and its wait counts from that end.
- The schedule that's offered is the one that begins latest of those that were found, and the same menu always gets the same one. It leaves no slack between jobs.
- If the schedule that's found without `start` begins late enough, then adding `start` never leaves the cook without one.
- A dish keeps its bowl while it waits, and gives it up as its next step without a bowl begins. If its last step is in a bowl, it's served in it.
- A bowl is only washed if it's needed again and no unused one is left. The rest stay in the sink until after dinner.
- Reaching a temperature takes the same time from cold as from another temperature, up or down.
- `stays in` allows no wait. It's refused beside a wait, or unless its step and the next of that recipe are both in the oven, though they may be at one temperature.
- Once a dish has stayed in for a turn of the dial, its further steps at that temperature may follow with `no wait`, even if the oven is still on its way there.
- The oven is turned off between bakes at one temperature if it would stand empty for more than twice its preheating time, or if I'm away in between. It then gets its whole preheating after I'm back.
- A dish waits on the counter, never in the oven or on the hob.
- A temperature is just the number on the dial, from 1 to 999, and is never converted. A length is whole minutes, up to a year, and may give days, hours and minutes once each, in any order. Clock changes are ignored.
- A line that could be misread is refused: a length written as `1:30`; a step whose title begins with the word "recipe"; and `Washing: 10 min` or the like inside a recipe, which could be a step or a setting.
- A time from `1:00` to `9:59` with no am, pm or leading zero is refused, unless it's a `start` that would be too late for dinner if it were pm. So is one from `10:00` to `12:59` in an absence whose other time has am or pm. Any other time without am or pm is on the 24-hour clock.
- Each new minute of the checklist has a blank line above it, and so has dinner, however short the spare time.
- A warning to break off gives bare clock times, so a job of more than a day can have one time twice. The captions have the checklist's order, but not its warnings.
- The checklist points out free time of 10 minutes or more, and every absence between its first line and dinner, in order of time and with bare clock times, unless an absence lasts 24 hours or more. An absence splits the free time around it.
- The animation shows those same absences, and each passes in a few seconds. The cook is gone from the minute that he leaves until the minute that he's back, and the caption says when that is. He's always there for the opening title.
- Advice is only given if a schedule was found with that one change. If it's about a step whose title comes twice in its recipe, it gives the step's number too, and so does the line about a dish that can't wait through the spare time.
- The advice keeps the spare time as I wrote it, and never suggests less.
- The advice tries each `asleep` and `out` line by itself. It suggests leaving later and coming back sooner, each by the fewest minutes that would do, and removing the line only if neither would. Lines are quoted on the 24-hour clock, and an `out` that no longer begins before midnight loses `the day before`.
- A run that finds no schedule writes nothing, so files from an earlier run stay as they were. A run that finds one replaces them, but never the menu itself.
- If saving is cut short, kitchen.svg may just say so. It never shows another day than checklist.txt does. Runs that save in one folder take turns.
- The drawing takes its cues from words: a recipe's name (bread, soup, pie and the like) chooses its picture, and a step whose title has a word such as "rise" or "prove" makes it rise. They don't affect the schedule.
