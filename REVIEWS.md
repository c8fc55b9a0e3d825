# Reviews

## 2027-01-08, at 3899d52 (after `spare`)

**No bug found.**

### What was tried
All of it went through the built program.
- 64,700 generated menus of 1 to 10 recipes, which mix `spare`, `start`, absences, bowls and `stays in`, against a separately written solver. That gave up on 12. On the rest, the two agreed on what's impossible and on when the day begins. Every suggestion was followed and gave a schedule, and every picture was well-formed XML.
- About 2,000 menus with many hands-on jobs, most of them run again with a later `start`. The slowest run took about 5 s.
- 1,500 menus without `spare`, with names such as "Spare ribs" and "Spare 2 eggs", against the program from before that ticket. The output, errors, exit codes and pictures were the same.
- The given cases, ways of mistyping `spare`, a dinner at 00:05, the largest lengths, and markup, emoji and bad UTF-8 in names.
- An empty menu, a recipe given twice, the program piped into itself, a menu that's linked to an output file, a linked or blocked output, and four runs at once in one folder.
- Four frames in Chromium, of a day with an outing in its spare time.

### For the owner to decide
README.md or NOTES.md allows each of these, but they could hurt a user. The worst is first.

1. **Adding `spare` can give "impossible" with no reason and no advice.** That happens when two dishes can't wait through it, and it's natural to end a recipe in `no wait`. This menu cooks without its second line. With it, all that's said is `Soup can't be made in this kitchen and time.` (exit 1). Nothing mentions the pie, the waits or the spare time. Should it?

       dinner 18:30
       spare 5 min
       recipe Pie
         Bake: 45 min, oven 190, no wait
       recipe Soup
         Simmer: 35 min, hob, no wait

2. **An absence of more than a day reads as one night.** With `dinner 13:00`, `asleep 22:00 to 07:00`, `out 07:00 to 22:00 the day before` and the steps `Brine: 20 h, wait any` and `Glaze: 10 min, hands, no wait`, the checklist says `You're away from 22:00 until 07:00` of 33 hours, and then `You're free from 07:00`. Bare clock times were asked for. Should a long absence give its day?
3. **`out 10:00 to 11:30 pm the day before` begins at 10 in the morning,** since only 1:00 to 9:59 have to say am or pm. A 20-hour brine with `no wait`, for dinner at 13:00, is then impossible. Should a bare `10:00` beside a pm be refused?
4. **No job is safe from being broken off.** With `dinner 18:30`, one dish of `Whisk without stopping: 20 min, hands, hob, no wait` and another of `Bake: 10 min, oven 190, no wait`, the cook has to leave the pan at 18:20 to fill the oven. He's warned, but the only way to forbid it is to add a hands-on step for each move.
5. **With many hands-on jobs, the day may not be the one that begins latest, and nothing says so.** On 5 of 260 such menus, with 5 to 8 recipes and 26 to 38 steps, adding a later `start` found a day that was 3 to 10 minutes shorter.
6. **The search can give up on a dinner that's plainly impossible.** Four recipes of four steps, each `8 min, hands, wait any`, with `start 16:30`, `spare 15 min` and `dinner 18:30`, need 128 minutes and have 105. After 3.5 s it says that there may be a schedule (exit 4), though it does suggest the right start.
7. **"The washing is done" leaves bowls in the sink.** With `spare 10 min`, examples/sunday.txt ends with its bowl dirty, since a bowl is only washed to be used again. Did the `spare` ticket mean all of them?
8. **The `spare` ticket's second case still differs,** by the blank line above dinner. That's the open question in NOTES.md. The other 23 given cases match.

## 2027-01-08, at 2c7946c (a second look, at the same code)

**One bug found.** It has since been fixed.

### The bug: two steps on one line can be taken for one, and the first is lost

    dinner 18:30
    recipe Bread
      Mix: 10 min, hands, no wait
      Rise: 2 h; knock back: 5 min, hands, no wait
      Bake: 30 min, oven 220, wait 1 h

**The right answer** is to refuse line 4 (exit 2). NOTES.md says that "a title or a recipe's name that has a length after a colon, as two steps on one line do" is refused. With a comma or a space in place of the semicolon, it is.

**The program** gives a schedule with no warning (exit 0). It has one step of 5 minutes called `Rise: 2 h; knock back`, and no time for the rise, so the bread goes into the oven 5 minutes after it's mixed. The day begins at 17:45. With the two steps on their own lines, it begins at 15:45.

These are accepted too, and each loses its first length:
- `Rise: 90 min. Knock back: 5 min, hands, no wait`
- `Knock back (rise first: 2 h): 5 min, hands, no wait`
- `Rise: 1.5 h, no wait Knock back: 5 min, hands, no wait`, and the same with `60-90 min`. On a line of its own, `Rise: 1.5 h, no wait` is refused.
- `recipe Ham. Soak: 12 h.`, though it's refused without its last period.

### What else was tried
All of it went through the built program, and showed no bug.
- The pictures of 400 generated menus, in Chromium. At each of their 5,560 moments, the captions, clock, dial, dishes, cards, bowls in use, cook and chart marker agreed with the checklist and the menu. No script failed.
- Real clicks and keys in Chromium: pausing, playing, and each part of the chart of examples/sunday.txt. Also long names in capitals, and a pudding that matures for six weeks.
- 145,000 pairs of menus that differ in the order of recipes, or by one more bowl, one recipe's longer waits or one recipe fewer. No such change made a possible dinner impossible.
- About 360,000 menus of 2 to 12 recipes, many with steps of a day and absences, for time and panics. The slowest took under 3 s, and none panicked. The search gave up on 16, the smallest of which had 6 recipes.
- About 75 hand-typed lines and files: noon and midnight, notes after a step, invisible characters, UTF-16 and old line endings.
- A menu cut short at 30 places, a save that runs out of room, a full standard output, odd folder names, and a menu that's read from checklist.txt through /dev/stdin.

### For the owner to decide
These add to the list above. The worst is first.

1. **The order of the recipes can change the day by hours.** This is number 5 above, but larger than it was seen there. A menu of 8 recipes and 29 steps began at 17:00 the day before, and at 14:24 with its recipes in another order. It's rare: 25 of the 81,000 pairs in which both had a schedule showed a day that wasn't the shortest, and none of those had under 5 recipes. Should the checklist say when the search stopped early?
2. **Other slips in typing also change the dinner without a word.** `Brown: oven 220, time: 10 min, wait any` is a step on the counter, and the oven is never lit. A `#` before `recipe Soup`, but not before its steps, gives those steps to the recipe above. Should a title with `oven 220` after a colon be refused?
3. **A click on the chart goes back to the last thing that happened.** In examples/sunday.txt, a click at 16:00 jumps to 14:50, where the rise begins. README.md says that it jumps "to a time".
4. **With `asleep`, a step of some weeks crushes the chart.** After `Mature: 42 days`, the cooking on the day is a few pixels wide, and every time on the chart reads 00:00.
