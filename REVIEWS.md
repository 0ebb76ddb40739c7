# Reviews

## 2027-01-08, of fbae8de
One bug, in reading the plan. None found in the shade, the ranking or the picture.

Tried:
- 600 random plans against a separate ray tracer and search, at any latitude, `noon` and `north`,
  with seasons and `leaves` (over New Year, and on 02-29). Every spot, share, least, month and named
  obstacle agreed, and so did each "no spot". The two share the sun's formula.
- Odd plans: colons, comments, decimal commas, control characters, markup and bad forms of `leaves`.
- `--out` aimed at the plan by its name, a link, a hard link, /dev/stdin and `>>`. The plan survived.
- The limits: 4,000,000 cells, square and thin (8 to 14 s, at most 1.1 GB), 1,547 spots, the years 0
  and 9999, and the greatest `--every`. Every day of 2027 at Maple Street, for a 1.8 × 0.6 m bench,
  took 96 s. With 100 spots I stopped it at 150 s, when it had used no more memory than one run.
- Two pictures in Chromium, in mid-animation: a season with bare trees, and the sun overhead.

Unless it says otherwise, each case below has this plan, and one more line:

    latitude 51.5
    date 2027-03-15
    ground 20x20

It's run with `--bench 2.5x2.5 --hours 11-13 --spots 1`.

### Bug: `leaves`, `thickness` or `trunk` between two colons is dropped without a word
    tree Oak: leaves 05-01..10-31: at 10,5 radius 4.5 height 11

- Right: exit 2, naming line 4. NOTES.md says that "a line with measurements between two colons is
  refused", and the ticket counts `leaves` among a tree's measurements, and refuses any other form
  of it. Without the second colon, the oak is bare on 15 March and the answer is 0%.
- Seen: exit 0 and "100% shade at x 8.75 to 11.25, y 8.5 to 11", from a tree that's always in leaf
  and is named "Oak: leaves 05-01..10-31". Its label doesn't say "(bare)".

The same slip in a wall puts the bench inside it, against rule 3:

    wall W: thickness 3: from 0,5 to 20,5 height 3

- Right: exit 2. The wall as written covers y 3.5 to 6.5.
- Seen: exit 0 and "100% shade at x 8.75 to 11.25, y 5.25 to 7.75".

`tree Oak: trunk 3: at …` and `wall W: leaves 05-01..10-31: from …` are accepted too.

### For the owner to decide
Each of these is as README.md or NOTES.md describes, but promises more shade than a child would get,
and the report gives no warning.
1. **Bare days between judged dates.** With `tree Oak: at 10,5 radius 4.5 height 11 leaves
   05-06..10-31` and `--season 2027-04-29..2027-06-30`, the report says "May 100%", though the oak is
   bare for five days of May. `--every 1` gives 83.8%. With `leaves 06-08..06-01` and `--season
   2027-05-04..2027-07-31`, even "Least" is 100%, and is 0% with `--every 1`. README.md warns of
   this for "Least", but not for the months. Should the days on which leaves come and go be judged?
2. **A change of clocks in a season.** On `ground 2.5x2.5`, with `tree Pine: at 1.25,-6 radius 3
   height 9`, `--hours 12-14` and `--season 2027-03-01..2027-03-27`, summer's `noon 13:00` gives
   94.3%. Those dates' real `noon 12:00` gives 58.8%. Maple Street's plan has summer's noon, and the
   ticket's season starts on 15 March. Should a plan be able to say when the clocks change?
3. **100% with sun on the bench's edges.** On 2027-06-21 and `ground 4x2.625`, with `wall W: from
   -20,-0.1 to 30,-0.1 height 4.55`, `--bench 2.625x2.625 --hours 11:30-12:30` gives 100%, and isn't
   called rough. `--cell 0.005` gives the same spot 92.1%. Is that near enough?

Two more can put a bench where it can't stand, or lose an obstacle:

4. **Any tree of 4 m or more has room under it.** On 2027-06-21, with `tree Fir: at 10,10 radius 3
   height 4`, a 1.8 × 0.6 m bench is put against the trunk. A plan can't say that a fir's or a big
   shrub's branches reach the ground. Should it?
5. **Measurements before the first colon are part of the name.** `tree Oak leaves 05-01..10-31: at
   10,5 radius 4.5 height 11` is always in leaf, and gives 100% in March. `tree Oak at 5,5 radius 3
   height 9 tree Elm: at 18,18 radius 1 height 5` is read as one tree. Should such names be refused?
