# Notes

## Open questions about the spec
None.

## Rules that must always hold
1. For every ground cell, sunny and shaded minutes add up to the day's sampled daylight.
2. Where shadows overlap, a minute of shade counts once.
3. A suggested bench never overlaps an obstacle, even a bare tree, and never sticks out of the
   playground.
4. No tested position has more shade than the one ranked first.
5. Shadows point away from the sun, and are as long as its height makes them.
6. Whatever is named as giving shade really does shade that spot in those hours.
7. A run never overwrites my plan.
8. Every grid position that's on the ground and overlaps nothing is tested.
9. No share is over 100%, and 100% means that no cell whose middle is under the spot has any sun.
10. A `--cell` that I give is always obeyed. Rules 3 and 4 also hold of one that's chosen for me.
11. A share that rests on fewer than 10 cells across the bench never comes without its warning.
12. A space after a position's comma never moves an obstacle.
13. A spot's shade on each judged date is just what a plan with that date would count for it, and the
    season's is their sum.
14. No tested position has more shade over the season than the first.
15. No judged date gives a spot a lower share than its "Least".
16. A tree gives no shade on a date when it's bare, and on every other date just what it would give
    without `leaves`.
17. A plan without `leaves` gets the same report and picture as it did before trees could have them,
    except for its line ends, the message that there's no room, and the rules below. Maple Street's
    stay the same.
18. A measurement that I write as README.md shows, on an obstacle's line, is used or refused. Only a
    position before the first colon can be part of a name.
19. No spot is credited to something under 2 m high without the warning.
20. Exit 0 means that the report and any picture were written.

## Other rules
- Times are sun time, with the sun highest at 12:00, unless the plan gives `noon`.
- Night isn't shade. Only daylight is counted, as sunny or as shaded.
- The sun is sampled halfway through every minute. A cell is shaded if its middle is, so ground
  inside a building is always shaded. A trunk shades only the half of its foot that's away from the
  sun.
- The ground's cells are those whose middles are on it, and the map carries their colours out to its
  edge. Ground that's no more than half a cell wide or deep has none, and is refused.
- A day is the 24 hours around `noon`. `--hours` can't run past midnight.
- A treetop is a ball, flattened if need be to leave 2 m under it, or half the tree's height if
  that's less. A bench may stand under one that leaves 2 m. Any lower blocks all the ground below it.
- A tree's `leaves MM-DD..MM-DD` has both ends in leaf, in every year, and runs over New Year if the
  second comes before the first. `02-29` falls between 28 February and 1 March in any year, so
  `02-29..02-29` is bare all through a year that has no such day.
- On any other date, the plan's or a season's, the tree casts no shadow, not even its trunk's. It's
  named for a spot only for its shade while in leaf, but that's a share of all the judged dates.
  A day that runs past midnight is in leaf or bare as a whole, by the date of its noon.
- A bare tree blocks just the ground that it does in leaf.
- Any other form of `leaves`, a day that no year has, or `leaves` on a building or a wall is refused
  by naming the line and `leaves`.
- In a name, `at`, `from` or `to` counts as after a colon only if that word itself is, so
  `Meet at: 5` is a name. Only ASCII spaces, tabs and colons part a name's words.
- A line ends at LF, CR LF, CR, a vertical tab, a form feed, U+0085, U+2028 or U+2029, wherever it
  stands, and each counts once in line numbers.
- A trunk that isn't given is no thicker than the treetop's radius.
- A bench may touch an obstacle. It has to be more than half a cell wide and deep.
- A tie goes to the spot with more shade over the whole day (totalled over a season's dates, even
  dark ones), then to the way round that was given, then to the leftmost, and then to the lowest.
  A spot within `--apart` of a better suggested one, in both x and y, is passed over.
- Percentages are of the daylight in the chosen hours, and are rounded down. Shade that would round
  to nothing is "under 0.1%".
- A season's judged dates run from FROM in steps of `--every`, and end with TO. It has at most 366
  days. Every minute of daylight in the hours weighs the same, in a month as in the season.
- "Least" compares shares before rounding, and is the earliest of equals. A dark date is never the
  least, and a month with only dark dates is left out. It's exit 1 only if all the dates are dark.
- Every count of minutes has its comma, as in 1,296, even in the map's legend.
- The picture has a frame every 5 minutes, and shadows slide straight from one to the next. Its list
  names up to three obstacles for each spot, or as many as fit, and cuts a name to 36 letters.
- The list has the report's warnings, even if it has no room to name the obstacle that's under 2 m.
  A tree's height, for that warning, is to its top.
- A shared name's `(line 7)` comes after those 36. Names that differ only in capitals aren't shared.
- An obstacle that shows in the shadows' panel has its label wholly inside it, cut as in the list.
  A label that has to slide in stops short of the compass. Labels aren't kept apart from each other.
  The label of an obstacle that doesn't show isn't cut, and the panel may clip it.
- A tree that's bare on the plan's date has its top as an unfilled outline, and keeps its trunk. Its
  label ends with "(bare)", after any cut name or line. Its name in the list and the report doesn't.
- With a season, the shadows and the map are of the plan's date. The list has the season's shares,
  and each spot's least and a chart of its share, from 0% to 100%, with a gap for dark dates. The
  chart's line runs straight between judged dates, which have dots if there are at most 60.
- The map has at most 36 snapshots and 37 colours, and is drawn from at most 300 cells across. It
  blends between cells' middles, so the dark inside a building shows up to a cell outside it.
- A viewer that can't animate shows midday's shadows, and the whole day's map.
- Measurements are whole millimetres, up to 10 km. A grid has at most 4,000,000 cells, which take
  about 1 GB, and 10 seconds with 20 obstacles. More obstacles and more `--spots` take longer.
  The most cells that are chosen for a bench take about 250 MB, and 4 seconds with 44 obstacles.
- A season may take as long as a run for each date would, but with up to 100 spots, at most twice
  one run's memory. With more it may take more, since each keeps up to 3 KB, or 10 KB with a picture.
- The exit code is 1 if no spot can be suggested (no picture is saved then), 2 for a mistake in the
  plan or the options, and 3 if output can't be written, even to standard error.
- The picture is written before the report, so it's whole even if the report is lost. With
  `--out day.svg > day.svg 2>&1` it replaces the file that the report would go to, so that's exit 3.
