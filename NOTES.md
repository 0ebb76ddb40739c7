# Notes

## Open questions about the spec
- **Which clock?** The spec gives a latitude and no longitude or time zone, so times are sun time,
  with the sun highest at 12:00. A plan may say when that is on the local clock.
- **Is night shade?** We say no. Only daylight is counted, as sunny or as shaded.
- **Is a tree an obstacle?** Its trunk is, and so is a treetop that hangs too low to walk under.
  A bench may stand under any other treetop.

## Rules that must always hold
1. For every ground cell, sunny and shaded minutes add up to the day's sampled daylight.
2. Where shadows overlap, a minute of shade counts once.
3. A suggested bench never overlaps an obstacle, and never sticks out of the playground.
4. No tested position has more shade than the one ranked first.
5. Shadows point away from the sun, and are as long as its height makes them.
6. Whatever is named as giving shade really does shade that spot in those hours.
7. A run never overwrites my plan.
