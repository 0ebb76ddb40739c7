# Notes

## Open questions about the spec
None.

## Rules that must always hold
1. For every ground cell, sunny and shaded minutes add up to the day's sampled daylight. Where
   shadows overlap, a minute of shade counts once.
2. Shadows point away from the sun, and are as long as its height makes them.
3. A tree gives no shade on a date when it's bare, and on every other date just what it would give
   without `leaves`.
4. The tested positions are just those on the grid that stay inside the playground and overlap no
   obstacle, even a bare tree, and only they are suggested. The grid has the `--cell` that I give, or
   else the one that's chosen for me.
5. No tested position has more shade than the one ranked first, on one date or over a season.
6. Whatever is named as giving shade really does shade that spot in those hours.
7. No share is over 100%, and 100% means that no cell whose middle is under the spot has any sun.
8. A spot's shade on each judged date is just what a plan with that date would count for it, and the
   season's is their sum. No judged date gives it a lower share than its "Least".
9. A share never comes without its warning if it rests on fewer than 10 cells across the bench, or if
   the spot is credited to something under 2 m high.
10. A measurement that I write as README.md shows, on an obstacle's line, is used or refused, and a
    space after a position's comma never moves the obstacle. Only a position before the first colon
    can be part of a name.
11. A run never overwrites my plan.
12. Exit 0 means that the report and any picture were written.

## Other rules

### Reading a plan
- A line ends at LF, CR LF, CR, a vertical tab, a form feed, U+0085, U+2028 or U+2029, wherever it
  stands, and each counts once in line numbers.
- Measurements are whole millimetres, up to 10 km.
- A trunk that isn't given is no thicker than the treetop's radius.
- In a name, `at`, `from` or `to` counts as after a colon only if that word itself is, so
  `Meet at: 5` is a name. Only ASCII spaces, tabs and colons part a name's words.
- `leaves` in a wrong form, with a day that no year has, or on a building or a wall is refused by
  naming the line and `leaves`.

### Sun and shade
- A day is the 24 hours around `noon`. One that runs past midnight is in leaf or bare as a whole, by
  the date of its noon. `--hours` can't run past midnight.
- The sun is sampled halfway through every minute of daylight. Night is neither sunny nor shaded.
- Ground inside a building is always shaded. A trunk shades only the half of its foot that's away
  from the sun.
- A treetop is a ball, flattened if need be to leave 2 m under it, or half the tree's height if
  that's less.
- Ground that's no more than half a cell wide or deep has no cells, and is refused.

### The ranking
- A bench may touch an obstacle. It has to be more than half a cell wide and deep.
- The whole day's shade, which breaks a tie, is totalled over a season's dates, even dark ones. A tie
  in that too goes to the way round that was given, then to the leftmost, and then to the lowest.
- A spot within `--apart` of a better suggested one, in both x and y, is passed over.
- Every minute of daylight in the hours weighs the same, in a month as in the season. A tree that's
  bare on some judged dates is named with its share of them all.
- Shade that would round down to nothing is "under 0.1%".
- A tree's height, for the warning about low things, is to its top.
- Every count of minutes has its comma, as in 1,296, even in the map's legend.

### The picture
- It has a frame every 5 minutes, and shadows slide straight from one to the next. A viewer that
  can't animate shows midday's shadows, and the whole day's map.
- The map has at most 36 snapshots and 37 colours, and is drawn from at most 300 cells across. It
  carries the cells' colours out to the ground's edge, and blends between their middles, so the dark
  inside a building shows up to a cell outside it.
- The list names up to three obstacles for each spot, or as many as fit. It has the report's
  warnings, even if it has no room to name the obstacle that's under 2 m.
- The list cuts a name to 36 letters, and a shared name's `(line 7)` comes after those.
- An obstacle that shows in the shadows' panel has its label wholly inside it, cut as in the list.
  A label that has to slide in stops short of the compass. Labels aren't kept apart from each other.
  The label of an obstacle that doesn't show isn't cut, and the panel may clip it.
- A bare tree keeps its trunk. Its label has "(bare)" after any cut name or line, but its name in the
  list and the report doesn't.
- A spot's chart runs from 0% to 100%, with a gap for dark dates. Its line runs straight between
  judged dates, which have dots if there are at most 60.

### Size, output and exit codes
- A grid has at most 4,000,000 cells, which take about 1 GB, and 10 seconds with 20 obstacles. More
  obstacles and more `--spots` take longer. The most cells that are chosen for a bench take about
  250 MB, and 4 seconds with 44 obstacles.
- With up to 100 spots, a season takes at most twice one run's memory. With more it may take more,
  since each keeps up to 3 KB, or 10 KB with a picture.
- The exit code is 1 if no spot can be suggested (no picture is saved then), 2 for a mistake in the
  plan or the options, and 3 if output can't be written, even to standard error. Dark dates give
  exit 1 only if all the judged dates are dark.
- The picture is written before the report, so it's whole even if the report is lost. With
  `--out day.svg > day.svg 2>&1` it replaces the file that the report would go to, so that's exit 3.
