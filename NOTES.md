# Notes

## Open questions about the spec
- **Does moving a dish count as a hands-on job?** We assume not. Turning the oven's dial, and putting a dish in or taking it out, take no time, and may fall in the middle of another job. A cook who wants time for them can enter a step with `hands`.
- **Is "how long it may wait" before a step or after it?** We assume after: it's how long the dish may stand until its next step, or until dinner if that was the last.
- **May a dish stay in while the temperature changes?** We assume so, since recipes often say "then turn the oven down". If an oven step has `no wait` and the next is an oven step too, the dial is just turned between them. Any other dish still waits for the preheating.
- **How many dishes fit in the oven or on the hob?** The spec gives no number, so there's no limit.

## Rules that must always hold
1. I never have two hands-on jobs at once, and washing a bowl is one.
2. Dishes share the oven only at the same temperature, and the oven has reached it before they go in.
3. Every step appears exactly once, in recipe order, and is over by dinner.
4. No dish waits longer than I allowed, in any schedule that I'm offered.
5. I never need more bowls than I own, and a bowl is washed before anything new goes in it.
6. I'm never told that a dinner is impossible when it could be cooked.
7. The checklist and the animation show the same day.
