# Shadows Across the Playground

Animates a day of shadows from buildings, walls and trees, and finds where a bench or a sandbox
stays shaded through the hours that matter.

    stet build
    tmp/main examples/maple-street.txt --out tmp/day.svg --bench 2.5x2.5 --hours 11-17 --spots 2

```
Maple Street playground, 21 June 2027, 51.5° north
The sun is up from 04:48 to 21:12 (984 minutes), and reaches 62°.
The sunniest ground has 984 minutes of sun and 0 of shade.

Shadiest spots for 2.5 × 2.5 m, from 11:00 to 17:00 (360 minutes of daylight):
1. 97.1% shade at x 8 to 10.5, y 6 to 8.5
     School hall: 97.1%, within 11:00 to 17:00
2. 92.3% shade at x 19 to 21.5, y 14.5 to 17
     Old oak: 92.3%, within 11:00 to 17:00
```

Open tmp/day.svg in a browser to see the shadows move, with a clock, a map of sunny minutes that
fills in as the day passes, and the suggested spots. Under each spot in the report is the shade
that each obstacle would give it alone, so where shadows overlap, those add up to more.

| Option | |
|-|-|
| `--out FILE` | Saves the animated SVG. |
| `--bench SIZE` with `--hours FROM-TO` | Ranks spots for something of that size, tried both ways round at every corner of the grid. |
| `--spots N` | How many spots to suggest (5). |
| `--apart METRES` | The least gap between suggested spots (2). |
| `--cell METRES` | The side of a ground cell (0.25). |

## Describing a playground
Lengths are in metres. x runs right and y runs up, from the ground's bottom left corner. Obstacles
may stand outside the ground, as a neighbour's house does.

```
# These three are needed. The latitude is negative south of the equator.
latitude 51.5
date 2027-06-21
ground 36x26

title Maple Street playground
# When your clock has the sun at its highest, halfway from sunrise to sunset (12:00 if left out).
noon 13:00
# How many degrees clockwise north is from the top of the plan (0 if left out).
north 15

# A building is placed by its bottom left corner. For one at an angle, use a thick wall.
building School hall: at 0,0 size 13x6 height 7.5
# The thickness is 0.2 if left out.
wall Garden wall: from 19,1 to 35,5 height 2.4 thickness 0.3
# The radius is the treetop's, the height is to its top, and the trunk is 0.4 across if left out.
tree Old oak: at 19,14 radius 4.5 height 11 trunk 0.8
```

The ground is flat and treetops let no light through. Sunrise and sunset are a few minutes inside
an almanac's (more near the poles), since the air's bending of light is left out.

## What's proved, and what's only tested
Proved:
- For every cell, sunny and shaded minutes add up to the minutes that were sampled.
- In each minute, a cell gains one minute of shade if it's among the cells that any shadow was
  found to cover, however many those are, and otherwise none.
- A suggested bench is inside the ground, and no point of it, to the millimetre, is inside a
  building, a wall, a trunk or a low treetop.
- Of all the grid positions that are found to be free, either way round, none has more shade than
  the one ranked first, and one is suggested if there are any. A position's shade is the total of
  the shaded minutes of the cells whose middles it covers.
- The picture isn't saved until its file has been found not to be the plan.

Only tested:
- The sun's position, against known values.
- Which cells a shadow covers, and which obstacles are named, against a model that follows rays.
- That a position that's really free is found to be free, and how low a treetop hangs.
- Reading the plan, picking out the hours' minutes, the order of ties, the gap between spots, the
  percentages and other wording of the report, and the picture.
