# Notes

## Rules that must always hold
1. A section that I didn't resurvey or drop keeps exactly its shape, even if it copied one that
   changed or was dropped.
2. Thinning never removes a crest, a bank marker or the channel's lowest point.
3. The count on each header is the number of pairs written under it.
4. A resurveyed section has my survey where I surveyed, and its old ground elsewhere.
5. I'm never told that a crest is above the flood when it's at or below it, with any datum shift.
6. My input files are never changed, and I never get half a deck.
7. Every rise of the levee height is compared in each section that's compared, and thinning never
   removes its peak.
8. A refused run writes nothing.
9. Every shot is placed at the nearest place on its line, within the allowed distance, or the run is
   refused. None is silently left out.
10. Shots given by coordinates make the same deck and crests as they would given by station.
11. The river is as long as it was between any two sections that stay, in each of the three reach
    lengths.
12. Just the sections that I named are gone.
13. Every line of shots in my survey is used, or the run is refused.
14. On a side with no mark, a survey can't make an old rise go uncompared, unless a crest nearer the
    river is compared.
15. Giving a shot twice never removes old ground that giving it once keeps.

## Other rules
- A blank field is 0, and spaces around a number are ignored. Free-format cards are refused.
- Whatever follows an ER card is only text.
- A wrong count, stations out of order, or a bank off the ground refuses the deck, in any section.
- A bank of 0 on a copy means that it inherits that bank.
- A width factor stretches a section about its first point, worked to seven decimal places.
- A copy repeats the previous section as it stands after that section's own offset and width factor,
  so offsets add up along a chain of copies.
- A resurveyed section's factor and offset are folded into its points. An expanded one keeps its own,
  unless its stations then wouldn't fit. It then gets the exact factor that's nearest to those of its
  chain multiplied together. One that would match only by a chance rounding isn't looked for.
- Only the first copy after a resurveyed or dropped section is expanded, and it's never thinned. It's
  expanded even if the section that it would now copy has the same shape.
- A reach length that isn't a number is refused only if it's part of a sum. Only the whole sum has to
  fit its field, and a field that gains nothing keeps its spelling.
- A dropped section's NH or NK table stays, even if no other section used it. A later run takes all
  the cards between two sections as one table, so it may keep more points there, or refuse to widen
  the next section, until the spare table is deleted by hand.
- A dropped section's rows in `--floods` and `--lines` are checked like any others. Its line still
  takes the shots that are near it, and it then counts as surveyed.
- A resurveyed section's old stations and banks are rounded before the survey goes in, so a shot at
  10344.379 replaces an old point there. A bank that's rounded is listed as having moved.
- An old elevation is never rounded. If one is too wide for field 1, such as 5280.25, the section
  is written from a datum that goes in its offset field. A number that still doesn't fit is refused.
- A crest is compared as it's written in the deck, rounded down, so one that was surveyed less than
  0.01 above the flood may be reported as at or below it.
- If the ground climbs to a bank and goes on up inside it, a crest may be inferred on that rise.
- If a survey leaves an unmarked levee standing out less than something behind it, both are compared.
  The levee's crest is then the highest ground from halfway down its old back slope to the bank.
- An old rise's back slope ends where the ground next climbs, once it has fallen by the levee height.
  Halfway down is the first old point that's at least that far down. The top of an old wall that
  stands there belongs to the ground behind.
- If the bank is behind an old rise's peak, what's left of the rise is looked for as far as the first
  new point at or past that peak. If several points are highest, it's the farthest from the river.
- Each old rise is judged by itself, so two that have both sunk may each get a row.
- A side counts as marked only if it has a marked crest. A marked bank makes no difference.
- A levee height, like a flood height, is refused if it has more than seven decimal places.
- Once a peak inside a bank counts, so does every rise between it and that bank, even on a side with a
  mark. At an old bank that has no point, the ground is on the line between its neighbors.
- If several points of the channel are lowest, the leftmost divides the sides.
- A rise's fall toward the river may end anywhere across the section, even past the far bank.
- Thinning keeps a rise's peak even if another crest stands for it in the report.
- A stretch may run either way, but is refused if it overlaps or touches another, or if it's given
  by station and turns back.
- With `--split-gap`, each part goes by its own first and last rows, just as if it had a name of its
  own. In a survey by station, the parts may come in any order. But one that leaves a part and comes
  back to it, as 100, 310, 160 does with a gap of 100, is refused as out of order.
- A line's stations are rounded to fit a card, as a survey's are. Its rows needn't be together in the
  file. Every line is checked, even one that no shot is on.
- A shot with no section is measured against the whole of each line, including where it runs on past
  its ends. One that names its section is measured against that line alone.
- `--max-distance` does nothing without `--lines`.
- Shots are sorted, and gaps are measured, by their stations as they're written in the deck.
- A step is measured from the old ground with its offset and width factor applied, and its stations
  rounded. At an old point, that point's elevation isn't rounded.
- A shot is refused if its station, or its shifted elevation, is too large for a card.
- The climb from a marked crest is judged by the next old point alone, however far away it is. A point
  that's added on the way, as at a bank, makes no difference.
- One step of a survey is refused if it passes over the old lowest point, across more than half of
  the channel's width and above half of its depth. That's usually two levees given as one stretch.
  If the stretch has no shot between the banks within a tenth of that depth of the old bed, a step
  across a fifth of the width and above a tenth of the depth is refused too.
- A step that's above half of the depth counts as passing over the lowest point if, between its
  stations and between the banks, the old ground comes within a tenth of that depth of the lowest.
  That's the line of the ground, and not just its points. A wall at either station isn't between them.
- A stretch that ends with a single shot at an old vertical wall leaves the rest of the wall in place.
  If that shot is marked as a crest, or no point of the wall is nearer to it than the top, it's the
  wall's new top. A lower one takes the top's place too, if the stretch comes from the top's side.
  Shots there that are all the same count as one, though each is written.
- Several different shots at the end of a stretch replace all of an old wall there, if one of them
  alone would be its new top. Otherwise they take the place of the point that the highest of them
  would, and the top always stays.
- In a section that's over its limit, repeated shots are thinned first, even at a crest or a bank. But
  if the ground comes back to a shot and goes on from there, as at the two level feet of a floodwall,
  those are two points and not a repeat.
- A stretch that's all at one station faces the way that the old wall there did. If there was none,
  its rows are taken as running from left to right.
- A bank stays at its station unless one is marked. If the new ground has no point there, one is
  added on its line, rounded down. The same goes for an old station that an NH, NK or BT card names.
- Thinning also keeps any point at a station that those cards name, both ends and each side's highest
  ground, and then the points that would be missed most, measured vertically. If what has to stay is
  over the limit, it refuses.
- A section with X4 points, or a copy of one, is refused if it has to be rewritten. Otherwise the
  report names it as not compared.
- Only NH, NK and BT cards are taken to name stations, so look at any others that do, such as KH or
  CI, after a run.
- A change is refused if it clears a width factor that NH, NK or BT cards depend on, even those of a
  later copy, or changes the offset of a section that repeats a bridge table.
- A survey is refused if it carries the ground on to the right, past the last station of the NH or NK
  table in force, or at all if that table can't be read. A table holds until the next one, or until
  an NC card that gives a roughness.
- An X2 card that repeats a bridge takes the table of the last section before it that stays.
- Every section that stays and has a flood height is compared, and a resurveyed one has to have one.
- A CSV file is refused if it has an unknown column, no rows, or a section that the deck lacks. So is
  a survey of a number that two sections share, and a second flood height for one section.
- A quoted cell may not hold a lone carriage return, since an editor shows that as a line break.
