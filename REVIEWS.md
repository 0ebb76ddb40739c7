# Reviews

## 2027-01-08, of fbae8de
One bug, in reading the plan. None found in the shade, the ranking or the picture.

Tried:
- 600 random plans against a separate ray tracer and search, at any latitude, `noon` and `north`,
  with seasons and `leaves` (over New Year, and on 02-29). Every spot, share, least, month and named
  obstacle agreed, and so did each "no spot". The two share the sun's formula.
- Odd plans: colons, comments, decimal commas, control characters, markup and bad forms of `leaves`.
- `--out` aimed at the plan by its name, a link, a hard link, /dev/stdin and `>>`. The plan survived.
- The limits: 4,000,000 cells, square and thin (8 to 14 s, at most 1.1 GB), 1,547 spots, the years 0
  and 9999, and the greatest `--every`. Every day of 2027 at Maple Street, for a 1.8 × 0.6 m bench,
  took 96 s. With 100 spots I stopped it at 150 s, when it had used no more memory than one run.
- Two pictures in Chromium, in mid-animation: a season with bare trees, and the sun overhead.

Unless it says otherwise, each case below has this plan, and one more line:

    latitude 51.5
    date 2027-03-15
    ground 20x20

It's run with `--bench 2.5x2.5 --hours 11-13 --spots 1`.

### Bug: `leaves`, `thickness` or `trunk` between two colons is dropped without a word
    tree Oak: leaves 05-01..10-31: at 10,5 radius 4.5 height 11

- Right: exit 2, naming line 4. NOTES.md says that "a line with measurements between two colons is
  refused", and the ticket counts `leaves` among a tree's measurements, and refuses any other form
  of it. Without the second colon, the oak is bare on 15 March and the answer is 0%.
- Seen: exit 0 and "100% shade at x 8.75 to 11.25, y 8.5 to 11", from a tree that's always in leaf
  and is named "Oak: leaves 05-01..10-31". Its label doesn't say "(bare)".

The same slip in a wall puts the bench inside it, against rule 3:

    wall W: thickness 3: from 0,5 to 20,5 height 3

- Right: exit 2. The wall as written covers y 3.5 to 6.5.
- Seen: exit 0 and "100% shade at x 8.75 to 11.25, y 5.25 to 7.75".

`tree Oak: trunk 3: at …` and `wall W: leaves 05-01..10-31: from …` are accepted too.

### For the owner to decide
Each of these is as README.md or NOTES.md describes, but promises more shade than a child would get,
and the report gives no warning.
1. **Bare days between judged dates.** With `tree Oak: at 10,5 radius 4.5 height 11 leaves
   05-06..10-31` and `--season 2027-04-29..2027-06-30`, the report says "May 100%", though the oak is
   bare for five days of May. `--every 1` gives 83.8%. With `leaves 06-08..06-01` and `--season
   2027-05-04..2027-07-31`, even "Least" is 100%, and is 0% with `--every 1`. README.md warns of
   this for "Least", but not for the months. Should the days on which leaves come and go be judged?
2. **A change of clocks in a season.** On `ground 2.5x2.5`, with `tree Pine: at 1.25,-6 radius 3
   height 9`, `--hours 12-14` and `--season 2027-03-01..2027-03-27`, summer's `noon 13:00` gives
   94.3%. Those dates' real `noon 12:00` gives 58.8%. Maple Street's plan has summer's noon, and the
   ticket's season starts on 15 March. Should a plan be able to say when the clocks change?
3. **100% with sun on the bench's edges.** On 2027-06-21 and `ground 4x2.625`, with `wall W: from
   -20,-0.1 to 30,-0.1 height 4.55`, `--bench 2.625x2.625 --hours 11:30-12:30` gives 100%, and isn't
   called rough. `--cell 0.005` gives the same spot 92.1%. Is that near enough?

Two more can put a bench where it can't stand, or lose an obstacle:

4. **Any tree of 4 m or more has room under it.** On 2027-06-21, with `tree Fir: at 10,10 radius 3
   height 4`, a 1.8 × 0.6 m bench is put against the trunk. A plan can't say that a fir's or a big
   shrub's branches reach the ground. Should it?
5. **Measurements before the first colon are part of the name.** `tree Oak leaves 05-01..10-31: at
   10,5 radius 4.5 height 11` is always in leaf, and gives 100% in March. `tree Oak at 5,5 radius 3
   height 9 tree Elm: at 18,18 radius 1 height 5` is read as one tree. Should such names be refused?

## 2027-01-08, of de2f658
A second look at the same code, where the first didn't look. One small new bug, and more cases of the
one above, which is still open. None found in the sun, the shade or the picture.

Tried:
- The sun against NOAA's formula, with real longitudes and a declination that moves through the day:
  eight cities from Auckland to Tromsø, on 24 dates each. The day's length agreed within 2 minutes,
  and the first spot's share within 0.4 points.
- Chromium's pixels against rays, in 48 screenshots on and between frames, with the sun overhead, in
  the south, and on a day of 58 minutes. Shadows differed on under 2% of the open ground just after
  sunrise, and under 1% otherwise. Outside buildings, the map was within one step of colour.
- 3,000 random plans of extreme values (1 mm to 10 km, the poles, days of a few minutes, `noon` at
  midnight), and about 211,000 different characters in names and titles. There was no panic, and
  every picture was well-formed.
- `--out` to a FIFO, a dangling link, a folder and an appended log, and full or closed outputs. A save
  that was cut short left the old picture in place.
- A 10 × 8 m sandbox on 3,700,000 cells (10 to 16 s), 300 trees (9 s), 240 fence posts (3 s), and every
  day of a year with 97 spots on the usual cells (42 s, and 13 MB like a single run).

Unless it says otherwise, each case below has this plan, and one more line:

    latitude 51.5
    date 2027-06-21
    ground 20x20

It's run with `--bench 2.5x2.5 --hours 11-13 --spots 1`.

### More of the bug above: `size` and `radius` between two colons are dropped too
    building Hall: size 20x6: at 0,0 size 2x2 height 5

- Right: exit 2, naming line 4, since "a line with measurements between two colons is refused".
- Seen: exit 0 and "75.3% shade at x 0 to 2.5, y 2 to 4.5", which is inside a hall of 20 × 6 m.

`tree Oak: radius 4: at 18,18 radius 1 height 5` is accepted too.

### Bug (small): a report that can't be written is lost with exit 0, if the picture is printed
    tmp/main examples/maple-street.txt --bench 1x1 --hours 11-17 --cell 1 \
      --out /dev/stdout > day.svg 2> /dev/full

- Right: exit 3. The report goes to standard error here, and NOTES.md gives "3 if output can't be
  written". With `--out day.svg > /dev/full`, losing the report does give 3.
- Seen: exit 0, with no report. A closed standard error (`2>&-`) also gives 0.

### For the owner to decide
These go on from the five above.

6. **Shade is measured on the ground, and a child sits above it.** With `wall Fence: from 0,-0.1 to
   20,-0.1 height 1.3` and `--bench 1.8x0.6`, the report says 100%. A seat 0.45 m up gets at best 75%,
   and a head 0.9 m up 33.3% (found by lowering the fence by that much). On 2027-12-21, even `wall
   Kerb: from 0,0 to 20,0 height 0.3` gives 100%, though it's lower than the seat. SPEC.md asks for
   shadows on the ground, but nothing warns of this. Should a bench have a height, or a warning?
7. **"There's no room" where there's room between the grid's corners.** On `ground 2.7x10`, with
   `wall W: from 0,0 to 0,10 height 2`, it's exit 1 and "there's no room for a bench of that size".
   `--cell 0.1` finds a spot. Should the message suggest a smaller `--cell`?
8. **A comment can swallow the next line.** If it ends with U+2029, U+0085, a vertical tab or a form
   feed, the obstacle after it is lost without a word, so a bench can be put inside it. With `# the
   hall`, U+2029 and `building Hall: at 0,0 size 20x6 height 7`, the spot is at x 0 to 2.5, y 0 to 2.5.
   NOTES.md ends a line at U+2028, but not at these. They're rare. Should they end it, or be refused?
