# Reviews

## 2027-01-08, at 3899d52 (after `spare`)

**No bug found.**

### What was tried
All of it went through the built program.
- 64,700 generated menus of 1 to 10 recipes, which mix `spare`, `start`, absences, bowls and `stays in`, against a separately written solver. That gave up on 12. On the rest, the two agreed on what's impossible and on when the day begins. Every suggestion was followed and gave a schedule, and every picture was well-formed XML.
- About 2,000 menus with many hands-on jobs, most of them run again with a later `start`. The slowest run took about 5 s.
- 1,500 menus without `spare`, with names such as "Spare ribs" and "Spare 2 eggs", against the program from before that ticket. The output, errors, exit codes and pictures were the same.
- The given cases, ways of mistyping `spare`, a dinner at 00:05, the largest lengths, and markup, emoji and bad UTF-8 in names.
- An empty menu, a recipe given twice, the program piped into itself, a menu that's linked to an output file, a linked or blocked output, and four runs at once in one folder.
- Four frames in Chromium, of a day with an outing in its spare time.

### For the owner to decide
README.md or NOTES.md allows each of these, but they could hurt a user. The worst is first.

1. **Adding `spare` can give "impossible" with no reason and no advice.** That happens when two dishes can't wait through it, and it's natural to end a recipe in `no wait`. This menu cooks without its second line. With it, all that's said is `Soup can't be made in this kitchen and time.` (exit 1). Nothing mentions the pie, the waits or the spare time. Should it?

       dinner 18:30
       spare 5 min
       recipe Pie
         Bake: 45 min, oven 190, no wait
       recipe Soup
         Simmer: 35 min, hob, no wait

2. **An absence of more than a day reads as one night.** With `dinner 13:00`, `asleep 22:00 to 07:00`, `out 07:00 to 22:00 the day before` and the steps `Brine: 20 h, wait any` and `Glaze: 10 min, hands, no wait`, the checklist says `You're away from 22:00 until 07:00` of 33 hours, and then `You're free from 07:00`. Bare clock times were asked for. Should a long absence give its day?
3. **`out 10:00 to 11:30 pm the day before` begins at 10 in the morning,** since only 1:00 to 9:59 have to say am or pm. A 20-hour brine with `no wait`, for dinner at 13:00, is then impossible. Should a bare `10:00` beside a pm be refused?
4. **No job is safe from being broken off.** With `dinner 18:30`, one dish of `Whisk without stopping: 20 min, hands, hob, no wait` and another of `Bake: 10 min, oven 190, no wait`, the cook has to leave the pan at 18:20 to fill the oven. He's warned, but the only way to forbid it is to add a hands-on step for each move.
5. **With many hands-on jobs, the day may not be the one that begins latest, and nothing says so.** On 5 of 260 such menus, with 5 to 8 recipes and 26 to 38 steps, adding a later `start` found a day that was 3 to 10 minutes shorter.
6. **The search can give up on a dinner that's plainly impossible.** Four recipes of four steps, each `8 min, hands, wait any`, with `start 16:30`, `spare 15 min` and `dinner 18:30`, need 128 minutes and have 105. After 3.5 s it says that there may be a schedule (exit 4), though it does suggest the right start.
7. **"The washing is done" leaves bowls in the sink.** With `spare 10 min`, examples/sunday.txt ends with its bowl dirty, since a bowl is only washed to be used again. Did the `spare` ticket mean all of them?
8. **The `spare` ticket's second case still differs,** by the blank line above dinner. That's the open question in NOTES.md. The other 23 given cases match.
