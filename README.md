# Shadows Across the Playground

This command is for parents who are planning a playground. You describe its buildings, walls and
trees, and it finds where a bench or a sandbox stays shaded through the hours that matter. It also
draws an animated picture of the day's shadows.

## Try it
Build the program, and ask where a 2.5 × 2.5 m sandbox would be shadiest from 11:00 to 17:00 in the
example playground:

    stet build
    tmp/main examples/maple-street.txt --out tmp/day.svg --bench 2.5x2.5 --hours 11-17 --spots 2

```
Maple Street playground, 21 June 2027, 51.5° north
The sun is up from 04:48 to 21:12 (984 minutes), and reaches 62°.
The sunniest ground has 984 minutes of sun and 0 of shade.

Shadiest spots for 2.5 × 2.5 m, from 11:00 to 17:00 (360 minutes of daylight):
1. 97.1% shade at x 8 to 10.5, y 6 to 8.5
     School hall: 97.1%, within 11:00 to 17:00
2. 92.3% shade at x 19 to 21.5, y 14.5 to 17
     Old oak: 92.3%, within 11:00 to 17:00
```

Open tmp/day.svg in a browser to see the shadows move, with a clock, a map of sunny minutes that
fills in as the day passes, and the suggested spots. Under each spot in the report is the shade
that each obstacle would give it alone, so where shadows overlap, those add up to more.

## Describe your playground
A plan is a text file like the one below. Save yours as plan.txt, and give that name to the command
in place of the example's.

Lengths are in metres. x runs right and y runs up, from the ground's bottom left corner. Each
setting, obstacle or comment has a line to itself. An obstacle's line has its kind, a name of your
choice, a colon, and then its measurements. Obstacles may stand outside the ground, as a neighbour's
house does.

```
# These three are needed. The latitude is negative south of the equator.
latitude 51.5
date 2027-06-21
ground 36x26

title Maple Street playground
# When your clock has the sun at its highest, halfway from sunrise to sunset (12:00 if left out).
noon 13:00
# How many degrees clockwise north is from the top of the plan (0 if left out).
north 15

# A building is placed by its bottom left corner. For one at an angle, use a thick wall.
building School hall: at 0,0 size 13x6 height 7.5
# The thickness is 0.2 if left out.
wall Garden wall: from 19,1 to 35,5 height 2.4 thickness 0.3
# The radius is the treetop's, the height is to its top, and the trunk is 0.4 across if left out.
tree Old oak: at 19,14 radius 4.5 height 11 trunk 0.8
# A tree is always in leaf, unless it says when.
tree Birch: at 9,21 radius 2.2 height 8 leaves 05-01..10-31
```

`leaves MM-DD..MM-DD` gives a tree's first and last days in leaf, in every year. If the second comes
before the first, as in `10-01..04-30`, the leaves last over New Year. On any other date, the tree
is bare and casts no shadow.

## Choose the options
The values in brackets are used if you leave an option out.

| Option | What it does |
|-|-|
| `--out FILE` | Saves the animated SVG. With `/dev/stdout` it's printed, and the report goes to standard error. |
| `--bench SIZE` with `--hours FROM-TO` | Ranks spots for something of that size, tried both ways round at every corner of the grid. |
| `--season FROM..TO` | Ranks the spots over those dates, and not on the plan's. It needs `--bench`. |
| `--every DAYS` | The days between a season's judged dates (7). |
| `--spots N` | How many spots to suggest (5). |
| `--apart METRES` | The least gap between suggested spots (2). |
| `--cell METRES` | The side of a ground cell (0.25, or with `--bench`, 0.25, 0.1 or 0.05 to suit it). |

## Rank spots over a whole season
A bench stays all summer, and shadows change. Add `--season 2027-05-01..2027-09-15` to the command
under "Try it", and the ranking becomes:

```
Shadiest spots for 2.5 × 2.5 m, from 11:00 to 17:00 (7,560 minutes of daylight):
Season: 1 May 2027 to 15 September 2027, on 21 dates.
1. 99% shade at x 8.25 to 10.75, y 6 to 8.5
   Least on 19 June 2027: 97.1%
   By month: May 99.3%, June 97.4%, July 98.6%, August 99.9%, September 100%
     School hall: 99%, within 11:00 to 17:00
2. 94.6% shade at x 3.75 to 6.25, y 6 to 8.5
   Least on 19 June 2027: 91.4%
   By month: May 94.3%, June 91.6%, July 93%, August 96.7%, September 98.9%
     School hall: 94.6%, within 11:00 to 17:00
```

The *judged dates* run from FROM in steps of `--every`, and always end with TO. A share is of all
the daylight in your hours on those dates. "Least" is the spot's worst judged date, and an
obstacle's times are the earliest and the latest on any of them.

The report's first three lines, the shadows and the map still show the plan's date. The picture's
list has the season's shares, and each spot's least and a chart.

## Limits to know before you build
**Shade is measured on the ground,** behind low things and taller things alike, and a child sits
above it. Behind a 1.3 m fence, a bench can get 100% where its seat gets 75% and a child's head 33%.
If anything that's named under a suggested spot is under 2 m high, the report and the picture's list
say so once, after the last spot. Anything of 2 m or more brings no warning, but near the edge of
its shadow a child may still get less than the ground does.

**Shade is measured at the middles of cells,** the small squares that the ground is divided into. So
a bench's edges can be in the sun even at 100%. What goes unmeasured is a strip half a cell wide
along its left and bottom edges, one up to a whole cell wide along its right and top edges, and any
streak of sun that passes between middles. With 10 cells or more across, two opposite strips come to
at most a seventh of the bench, and neither is as much as a tenth. A 1.8 × 0.6 m bench on 0.05 m
cells has 2.5 cm unmeasured all round.

With under 10 cells across, whoever chose them, much more can be missed. The report and the
picture's list then end by saying that the shares are rough. Try a smaller `--cell` before you
build.

**A season is measured only on its judged dates.** A date between two of them can be a little worse
than "Least", or much worse if a tree is bare only then. A month's share can miss those bare days
too. `--every 1` finds them.

**The plan's `noon` holds on every date.** If the clocks change during your season, your hours are
an hour out on one side of the change, so rank the two parts separately, each with its own `noon`.
The sun's own noon also drifts, by up to half an hour through the year.

**Any tree of 4 m or more is taken to have room for a bench under it,** even a fir whose branches
reach the ground.

**Leaves let no light through, and a bare tree casts no shadow,** not even its trunk's. Real bare
branches give a little shade, but not enough to protect a child.

**The ground is taken to be flat, and the air's bending of light is left out.** Without that
bending, sunrise and sunset are a few minutes inside an almanac's, and more near the poles.

## Fine print

### Names and positions
A position may have spaces after its comma, as in `at 5, 3`. Obstacles that have exactly the same
name are shown with their lines in the plan, as in `Oak (line 7)`.

An obstacle's name is all that stands between its kind and the line's last colon, and it can't have
a measurement in it. Taking its colons as spaces, a name is refused if it has `size`, `radius`,
`height`, `thickness`, `trunk` or `leaves` just before a word that starts with a number, such as 3,
.5 or +2. After a colon in the name, that goes for `at`, `from` and `to` too. So `Oak at 5,5`,
`Wall from 1990` and `Plot 3: size of a shed` are names, but `Oak radius 3` and `Oak: at 5,5` aren't.
Nor is one like `Oak: at B2`, with `at`, `from` or `height` after a colon, and then a space and any
word that has a digit.

### Leaves
Equal ends mean one day in leaf, and `02-29` falls between 28 February and 1 March in any year.
Buildings and walls can't have `leaves`.

A tree is bare or in leaf by the plan's date, or by each of a season's. Even when it's bare, a bench
can't stand on its trunk or under a top that's too low. If it's bare on the plan's date, the picture
shows its top as an outline, and its label ends with "(bare)".

### The size of the cells
With `--bench` and no `--cell`, the cell steps down from 0.25 m to 0.1 and then to 0.05, for as long
as the bench's shorter side is under 10 cells long. No step is taken that would give the ground over
1,000,000 cells. The picture uses the same cells.

If there's no room at any corner of the grid, the message gives the cell that was used, since a
smaller `--cell` may find some. It leaves that out if the bench is too big even for the empty
ground, both ways round.

### Seasons
A season has up to 366 days, and may cross New Year. It takes up to as long as a run for each of its
dates would. A *dark* date, with no daylight in your hours, is never the least, and a month that has
only those is left out.

## What's proved, and what's only tested
The proofs take three things on trust: the plan and the options as they were read, the sun's
position at each time on the clock, and which cells each shadow covers. They end at the numbers that
go into the report and the picture. So a plan that's misread can still give a wrong answer.

A bench's *counted cells* are those whose middles it covers, and its *shade* is their shaded minutes
added up. With a season, shade is added up over the judged dates. Nothing is proved of the dates
between them.

These are proved of the ground:
- Its cells are exactly those whose middles are on it.
- For every cell, sunny and shaded minutes add up to the minutes that were sampled.
- A cell is shaded in exactly the minutes when some shadow covers it. Overlapping shadows count
  once.
- A tree with `leaves` is in leaf from their first day to their last, in any year, and bare on the
  other days. In leaf, it shades the same cells as it would without `leaves`. Bare, it shades none.
  Nothing else is ever bare.

These are proved of the ranking:
- It uses the `--cell` that you give, or else the one that the steps above lead to. With no
  `--cell`, a bench that's at least 0.5 m each way, on ground of up to 50 × 50 m, gets at least 10
  across.
- The bench is tested both ways round at every corner of the grid where it fits, and only those
  positions are suggested. It fits if it's inside the ground, overlaps no building, wall or trunk,
  and is under no treetop that leaves less than 2 m of headroom. Bare trees are in its way too.
- No tested position has more shade in your hours than the one ranked first. A tie goes to the one
  with more shade over the whole day. The other suggestions follow in order of shade in your hours.
- You get a suggestion whenever the bench fits somewhere, it's more than half a cell wide and deep,
  and the sun is up in your hours on some judged date.
- The answer that there's no room at all, which names no cell, is given only if the bench is too big
  for the empty ground both ways round.
- A spot's share is rounded down to 0.1%, and is never over 100%. It's 100% exactly when no counted
  cell has any sun in your hours.
- If the bench has fewer than 10 counted cells along either side, the ranking's text ends with a
  warning.
- If anything that's named for a spot is under 2 m high, the ranking's text ends with the warning
  about that, and then any about rough shares.
- An obstacle is named for a spot exactly when it shades a counted cell in your hours, so a tree
  that's bare on every judged date is never named. It's listed with the shade that it would give
  alone, which is never more than the spot's, and the earliest and latest times when it gives any.

These are proved of a season:
- The judged dates run from FROM in steps of `--every`, and end with TO.
- A spot's shade on each of them is what a plan with that date would give it, and the season's
  shade is their sum.
- "Least" is the judged date with the spot's lowest share before rounding, leaving out dark dates.
  A tie goes to the earliest. That share is never above the season's.

These are proved of saving:
- The picture is saved only after a check that its file isn't the plan. Another program could still
  swap the files between the check and the save.
- Once the options are accepted, exit 0 comes only if writing the report succeeded, and so did
  saving any picture. That both arrive whole where you sent them is only tested. If the shell opens
  one file twice, as in `> day.svg 2> day.svg`, the report can overwrite the picture's start.

The rest is only tested:
- The sun's position and the length of the day are compared with known values.
- Tests check the two warnings' wording, their printing and the picture's copies of them, and that
  each comes only once, and only when it should. They also check the wording of the messages that
  there's no room.
- The cells that a shadow covers are compared with a model that follows rays, and a treetop's shape
  is tested on examples.
- Tests cover reading the plan and the options, the sunniest ground, which spots come after the
  first, the gap between them, the order of the names, the lines that go with shared names, and the
  report's text. The whole command's ranking is compared with that of a slow search that uses the
  rays, with and without a season and bare trees. That also covers the shares by month, which aren't
  proved.
- A checksum guards every byte of one report and one picture of the example.
- Behind a long fence, a share that isn't called rough is tested to be within 10 percentage points
  of the shade on the whole bench.
- A small SVG viewer in the tests reads the picture's frames by its own clock and legend, and
  compares the shadows, the map, the obstacles, the listed spots and their charts with the rays. It
  checks that labels are inside the panel by the widths of one wide font's letters. No test uses a
  browser, or looks at the shadows between frames. A bare tree's picture is compared with that of
  the plan without it.

A season's time and memory are only measured by hand.

The program checks as it runs that indexes are in range and sums don't overflow. A run that broke
one of those would stop with a panic, and it isn't proved that none does.