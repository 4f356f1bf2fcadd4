# Notes

## Rules that must always hold
1. A section that I didn't resurvey or drop keeps exactly its shape, even if it copied one that
   changed or was dropped.
2. Thinning never removes a crest, a bank marker or the channel's lowest point.
3. The count on each header is the number of pairs written under it.
4. A resurveyed section has my survey where I surveyed, and its old ground elsewhere.
5. I'm never told that a crest is above the flood when it's at or below it, with any datum shift.
6. My input files are never changed, and I never get half a deck.
7. Every rise of the levee height is compared in each section that's compared, and thinning never
   removes its peak.
8. A refused run writes nothing.
9. Every shot is placed at the nearest place on its line, within the allowed distance, or the run is
   refused. None is silently left out.
10. Shots given by coordinates make the same deck and crests as they would given by station.
11. The river is as long as it was between any two sections that stay, in each of the three reach
    lengths.
12. Just the sections that I named are gone.
13. Every line of shots in my survey is used, or the run is refused.
14. On a side with no mark, a survey can't make an old rise go uncompared, unless a crest nearer the
    river is compared.
15. Giving a shot twice never removes old ground that giving it once keeps.

## Other rules
These are the rules that neither SPEC.md nor README.md gives.

### Reading the files
- A blank field is 0, and spaces around a number are ignored. Free-format cards are refused.
- A wrong count, stations out of order, or a bank off the ground refuses the deck, in any section.
- A width factor stretches a section about its first point, worked to seven decimal places.
- A copy repeats the previous section as it stands after that section's own offset and width factor,
  so offsets add up along a chain of copies. A bank of 0 on a copy means that it inherits that bank.
- A CSV file is refused if it has an unknown column, no rows, or a section that the deck lacks. So is
  a survey of a number that two sections share, and a second flood height for one section. A lone
  carriage return in a quoted cell counts as a line break.
- A levee height or a flood height is refused if it has more than seven decimal places, and a shot if
  its station or its shifted elevation is too large for a card.

### Stretches, lines and joins
- A stretch may run either way, but is refused if it overlaps or touches another, or if it's given
  by station and turns back. One that's all at one station faces the way that the old wall there did.
  If there was none, its rows are taken as running from left to right.
- With `--split-gap`, the parts of a survey by station may come in any order. But one that leaves a
  part and comes back to it, as 100, 310, 160 does with a gap of 100, is refused as out of order.
- Shots are sorted, and gaps are measured, by their stations as they're written in the deck.
- A line's stations are rounded to fit a card, as a survey's are. Its rows needn't be together in the
  file. Every line is checked, even one that no shot is on.
- A shot that names its section is measured against that line alone. `--max-distance` does nothing
  without `--lines`.
- A join's step is measured from the old ground with its offset and width factor applied, and its
  stations rounded. At an old point, that point's elevation isn't rounded.

### Splicing and thinning
- A resurveyed section's old stations and banks are rounded before the survey goes in, so a shot at
  10344.379 replaces an old point there. A bank that's rounded is listed as having moved.
- If the new ground has no point at a bank, or at an old station that an NH, NK or BT card names, one
  is added on its line, rounded down to a hundredth. No other card is taken to name stations.
- Where a stretch ends at an old vertical wall, its shots there take the place of one of the wall's
  points, and the rest of the wall stays. That's the first point that the stretch comes to. If the
  stretch is all at the wall, it's the top if they have the new top, and otherwise the point that's
  nearest to the highest shot. A shot is the new top if it's marked as a crest, or no point of the wall
  is nearer to it than the top. Shots that are all the same count as one, though each is written.

  | The shots | Without the new top | With the new top |
  |-|-|-|
  | One | It takes even the top's place, if the stretch comes from the top's side. | Nothing stays above it. |
  | Several | The top always stays, with what lies beyond it. | They replace all of the wall. |
- The climb from a marked crest is judged by the next old point alone, however far away it is, and
  before any point is added on the way.
- A step from one shot to the next is refused if it passes over the channel's old lowest point, across
  more than half of the channel's width and above half of its depth. Ground is near the bed if it's
  between the banks, and within a tenth of the depth of that point. If no shot of the stretch is near
  the bed, a fifth of the width and a tenth of the depth are enough. A step that's above half of the
  depth counts as passing over the lowest point if the line of the old ground is near the bed anywhere
  between its stations. A wall at either station isn't between them.
- Thinning takes out repeated shots first, even at a crest or a bank. But if the ground comes back to a
  shot and goes on from there, as at the two level feet of a floodwall, those are two points and not a
  repeat. Besides the crests, the peaks, the banks and the lowest point, it keeps both ends, each
  side's highest ground, the crests that a marked side would have had without its marks, and any point
  at a station that an NH, NK or BT card names. If those are over the limit, it refuses. Any room that's
  left goes to the points that would be missed most, measured vertically.

### Crests
- A resurveyed section has to have a flood height.
- A crest is compared as it's written in the deck, rounded down, so one that was surveyed less than
  0.01 above the flood may be reported as at or below it.
- If several points of the channel are lowest, the leftmost divides the sides.
- If the ground climbs to a bank and goes on up inside it, a crest may be inferred on that rise.
- A rise's fall toward the river may end anywhere across the section, even past the far bank.
- Once a peak inside a bank counts, so does every rise between it and that bank, even on a side with a
  mark. At an old bank that has no point, the ground is on the line between its neighbors.
- On a side with no marked crest, a sunken levee is looked for from halfway down its old back slope to
  the bank. Halfway down is the first old point that's at least that far down, and if several new
  points are highest, the crest is the farthest from the river. Two kinds of levee are looked for:
  - The one that stood out most, however low it was, gets a row if something behind it now stands out
    more. Its back slope runs down to the lowest land anywhere behind it.
  - Each old rise is judged by itself, so two that have both sunk may each get a row. Its back slope
    ends where the ground next climbs, once it has fallen by the levee height. The top of an old wall
    that stands halfway down belongs to the ground behind. If the bank is behind the old peak, the
    search goes on to the first new point at or past that peak.

### Writing the deck
- A resurveyed section's factor and offset are folded into its points. An expanded one keeps its own,
  unless its stations then wouldn't fit. It then gets the exact factor that's nearest to those of its
  chain multiplied together. One that would match only by a chance rounding isn't looked for.
- Only the first copy after a resurveyed or dropped section is expanded, and it's never thinned. It's
  expanded even if the section that it would now copy has the same shape.
- If an elevation is too wide for field 1, such as 5280.25, the section is written from a datum that
  goes in its offset field. A number that still doesn't fit is refused.
- A section with X4 points, or a copy of one, is refused if it has to be rewritten. Otherwise the
  report names it as not compared.
- A change is refused if it clears a width factor that NH, NK or BT cards depend on, even those of a
  later copy, or changes the offset of a section that repeats a bridge table.
- A survey is refused if it carries the ground on to the right, past the last station of the NH or NK
  table in force, or at all if that table can't be read. A table holds until the next one, or until
  an NC card that gives a roughness.

### Dropping sections
- A reach length that isn't a number is refused only if it's part of a sum. Only the whole sum has to
  fit its field, and a field that gains nothing keeps its spelling.
- A dropped section's line still takes the shots that are near it, and it then counts as surveyed.
- An X2 card that repeats a bridge takes the table of the last section before it that stays.
- A later run takes all the NH or NK cards between two sections as one table. So until a dropped
  section's spare table is deleted, that run may keep more points in the next section, or refuse to
  widen it.
