# xsupdate

Splices new levee surveys into the fixed-column cards of a HEC-2 river model. It updates each
resurveyed section's point count and banks, writes the revised deck, and compares each levee crest
with a flood height. It can also drop sections. A section that copied a resurveyed or dropped one is
given its old ground, so the change doesn't spread.

## Running it
Build it with `stet release -o out/xsupdate`, and then try the example:

    out/xsupdate example/willow.dat example/survey.csv --floods example/floods.csv --out revised.dat

```
Section  Change      Points    Thinned  Banks                 Channel low
1        resurveyed  10 -> 13  0        200, 300 -> 204, 300  95
2        expanded    10        0        200, 300              95.4

Section  Side   Found     Station  Crest   Flood  Freeboard  Result
1        left   marked    130      113.85  112.2  1.65       ok
1        right  marked    371      112.1   112.2  -0.1       OVERTOPPED
2        left   inferred  130      112.4   112.4  0          NO FREEBOARD
2        right  inferred  370      112.9   112.4  0.5        ok
3        left   inferred  130      112.8   112.6  0.2        ok
3        right  inferred  370      113.3   112.6  0.7        ok

Crests at or below the flood: 2 of 6
```

- `--floods FILE` is a CSV of `section,elevation`, and `--flood HEIGHT` is one height for every
  section that it doesn't list. Give either or both.
- `--max-points N` thins each resurveyed section to N points. It's 100 by default.
- `--levee-height H` is how tall a rise has to be to count as a levee. It's 3 by default, and has to
  be above 0.
- `--drop LIST` [takes sections out of the deck](#dropping-sections).
- `--lines FILE`, `--max-distance D`, `--split-gap G` and `--datum-shift S` are for
  [a crew's file](#a-crews-file).

| Exit code | Meaning |
|-|-|
| 0 | The deck was written, each section that stays and has a flood height was compared, and every crest is above it. |
| 1 | The deck was written, and a crest is at or below the flood. |
| 2 | Something was refused or failed, and the message says what. |
| 3 | The deck was written, but the report couldn't be printed. |
| 4 | As 0, but a section with a flood height wasn't compared, because it has X4 points. |

### The deck
Columns 1 and 2 name a card, field 1 has the next six, and fields 2 to 10 have eight each. An `X1`
card starts a section, with its number (field 1), its count of points (2), its bank stations (3 and
4), a width factor (8) and an elevation offset (9). `GR` cards follow, with five pairs of elevation
and station each. A count of 0 copies the previous section. All other cards, and the sections that
needn't change, are written back as they were.

A section that wasn't resurveyed is never rounded. If an expanded copy's stations are too long for
their fields, it's written with another width factor that gives exactly its shape. If there's none,
or its roughness or bridge cards depend on the old one, the run is refused.

### The survey
It's a CSV file with a row for each point, in the deck's own units and stationing.

| Column | Holds |
|-|-|
| `section` | The number on the section's X1 card. |
| `station`, `elevation` | The point, as it really is. No offset or factor is applied to it. |
| `mark` (optional) | `crest`, `left_bank` or `right_bank`, or several with spaces between. |
| `stretch` (optional) | A name for one unbroken line of ground, such as the west levee. |
| `point`, `description` (optional) | Anything. They're ignored, so a description doesn't mark a crest. |

In every CSV file, a quoted cell has to close on the line where it opens, so a ditto mark (`"`) is
refused.

Stations are rounded only if they need more than a card's eight columns. That goes for a resurveyed
section's old stations and banks too, which a width factor can lengthen. Surveyed elevations are
rounded down to a hundredth, so that a crest is never lifted above the flood.

Each stretch replaces the old ground from its first station to its last, and no further. So survey a
levee from toe to toe, or its old crest may stay in the deck. If you surveyed both levees and not the
river between them, give them different names. A stretch that lies wholly beyond either end of the
old ground is refused. To widen a section, start at its end station or inside it. A marked crest at
either end of its stretch is refused if the ground then climbs straight to an old point.

Where a stretch ends with several shots at an old vertical wall, the wall's top stays, and so does
what lies beyond it, unless one of them is its new top. A shot is the new top if it's marked as a
crest, or no point of the wall is nearer to it than the top. Repeating a shot removes nothing more.

### A crew's file
example/crew.csv has map coordinates in no order, on a datum that reads 2.6 higher than the deck's:

```
point,northing,easting,elevation,description
101,2010079.12,6700104.66,115.954,LEVEE TOP
102,2010222.4,6700298.2,114.607,LEVEE TOP
103,2010623.6,6699994.8,116.3,LEVEE TOP
104,2010059.4,6700074.2,108.1,TOE
...
```

example/lines.csv says where the sections lie on the map:

```
section,station,northing,easting
1,130,2010078,6700104
1,370,2010222,6700296
3,130,2010478,6699804
3,370,2010622,6699996
```

    out/xsupdate example/willow.dat example/crew.csv --lines example/lines.csv \
      --split-gap 100 --datum-shift -2.6 --flood 112.2 --out revised.dat

```
Section  From  To   Shots  Left step  Right step
1        95    165  3      -0.02      -0.02
1        338   410  3      0.05       0
3        340   415  3      0          0

Section  Change      Points    Thinned  Banks     Channel low
1        resurveyed  10 -> 11  0        200, 300  95
2        expanded    10        0        200, 300  95.4
3        resurveyed  10 -> 11  0        200, 300  95.8

Section  Side   Found     Station  Crest   Flood  Freeboard  Result
1        left   inferred  131.2    113.35  112.2  1.15       ok
1        right  inferred  372      112     112.2  -0.2       OVERTOPPED
2        left   inferred  130      112.4   112.2  0.2        ok
2        right  inferred  370      112.9   112.2  0.7        ok
3        left   inferred  130      112.8   112.2  0.6        ok
3        right  inferred  370      113.7   112.2  1.5        ok

Crests at or below the flood: 1 of 6
```

**Lines.** A section's rows in `--lines` are the corners of its line, with rising stations as a survey
would give them. Straight legs join them, and the first and last run on past their outer ends. A
section is refused if the deck lacks it or it has only one row. So is a leg whose length on the map is
under half or over twice its difference in stations, as when the map is in meters and the deck in feet.

**Shots.** With `--lines`, the survey has `northing` and `easting` in place of `station`. Coordinates
in both files have up to eight whole digits, and are rounded to thousandths. A shot goes to the nearest
place on its section's line, and on a tie to the lowest station. Its station is in proportion along
that leg, rounded to hundredths and then to fit a card. Halves round to even.

A shot is refused if its section has no line, or it's more than 10 from it. `--max-distance D` replaces
the 10. If its section is blank, or there's no such column, it belongs to the one line within that
distance, and is refused if there's none or more than one.

Each stretch's shots are then sorted by station. Those at one station keep the file's order, reversed
if the stretch's last row has a lower station than its first. A survey by station is never sorted.

**Gaps.** `--split-gap G` breaks a stretch wherever neighboring shots are more than G apart in station.
Each part is a stretch of its own, for every rule.

**Datum.** `--datum-shift S` is added to every surveyed elevation before it's rounded down. The deck
and the flood heights aren't shifted.

Those two work with a survey by station too. D and G have to be above 0, S may be negative or 0, and
each has at most seven decimal places.

**Joins.** With `--lines`, `--split-gap` or `--datum-shift`, the report begins with a row for each
stretch, giving its end stations and its count of shots before thinning. A step is how far an end shot,
shifted and rounded, is above the old ground at its station, or `none` beyond the old ground. Between
old points, the ground is on their line, rounded down to a hundredth. Where shots or old points share
the station, the highest of each counts. Steps don't affect the exit code, so read them: if they're all
about the same and not near 0, the shift is probably wrong. `--datum-shift 0` shows them for any survey.

### Dropping sections
`--drop` takes section numbers with commas between, in any order, as in `--drop 4,2.5`. It may be
given more than once, and a number that's given twice counts once. A survey is still needed. With
`--drop 2`, the first example's table of changes is:

```
Section  Change      Points    Thinned  Banks                 Channel low
1        resurveyed  10 -> 13  0        200, 300 -> 204, 300  95
2        dropped     10        0        200, 300              95.4
3        expanded    10        0        200, 300              95.8
```

A dropped section's X1 and GR cards are left out, and cards of other kinds stay where they are. Its
reach lengths (fields 5, 6 and 7 of the X1 card) are added exactly to those of the next section that
stays, if there is one, so section 3's go from 500 to 1000. That alone gives a section no row. Here,
section 3 has one because it copied section 2. A dropped section isn't compared with the flood, and
any flood height for it is ignored.

The run is refused if:
- the deck lacks a number, or two sections share it
- the section is the deck's first, or the survey has shots in it
- it has an X2, X3, X4, X5, BT, CI, RC, SB or SC card between its X1 and the next
- a sum of reach lengths doesn't fit its field
- its copy can't be expanded, for any reason that would stop the copy of a resurveyed section

If a dropped section had an NH or NK table to itself, that stays too, so delete it by hand.

### The crests
Mark your crests. On a side with no mark, the crest is inferred: it's the point that stands highest
above the land behind it. A levee that the survey shows to have sunk is compared as well. A deck
doesn't record marks, so they last for just one run.

Besides those, each rise that stands the levee height or more above the ground on both sides is listed
as inferred, even on a side that has a mark. Its peak is a point, usually at or outside a bank, from
which the ground falls that far toward the river before it's as high again, and away from the river
before it's higher. Peaks are found before thinning, and are never thinned. A rise gets no row of its
own if one of the crests above is at its peak, or comes before either fall. A side's rows run from
left to right.

A peak may also be inside the banks, on its side of the channel's lowest point. It counts if, going
away from the river, the ground is the levee height lower somewhere at or outside that bank, before
it's anywhere higher than the peak. So a low bar gets no row, but a tall island may. That side's crests
are then inferred as if the bank were at the innermost such peak. The bank itself doesn't move.

On a side with no mark, every rise that the old ground had is still compared, however low it now is.
If no crest has a row between halfway down its old back slope and the bank, the highest new point
there gets one, as inferred, and isn't thinned.

### What it can miss
- **A lower rise.** An unmarked levee that falls by less than the levee height on either side, as where
  the section ends on top of it, can be hidden by a ridge or another crest. It's then not compared,
  and can be thinned away.
- **A levee inside the banks** is taken for a bar if the ground behind it is higher than its top before
  it's the levee height lower at or outside the bank, as when a taller levee stands on the bank. It's
  also missed if the channel's lowest point is behind it, as in a deep borrow pit.
- **A sunken levee, on a side with a mark or in a later run.** An old rise is known only to the run
  that lowers it, and a marked crest anywhere on its side turns that off. So does any crest nearer the river,
  or one that's no more than halfway down its back slope. A slope with no old point in its lower half
  counts all the way to its toe.
- **An unmarked lone shot beside an old crest.** It leaves the old crest in the deck, and it's the old
  one that's compared. A marked shot leaves it too, if a lower or level old point lies between them.
- **Part of a wall.** Two different shots of a wall's top replace all of it, so shoot its foot too. A
  wall that has lost more than half of its height may keep its old top unless you mark the new one. A
  lone shot of its foot removes its top, if the stretch comes from the top's side.
- **A gap that's too small.** If `--split-gap` breaks a stretch on a levee, the old ground between the
  parts stays, and that may be the old crest. The joins show where it was broken.
- **A mistyped station, with `--split-gap`.** If it's more than the gap from every other shot, and so
  are the rows on either side of it from each other, it becomes a stretch of one shot in the joins.
- **A narrow ditch inside one stretch.** Two levees given as one stretch are usually refused, since the
  line between them would fill in the river. But a ditch 20 feet wide and 3 deep between 25-foot
  levees gets through, and shows only in the report's Channel low.
- **A channel that's filled in by short or low steps.** Each step from one shot to the next is judged
  by itself. One is never refused if it crosses no more than a fifth of the channel's width, or no more
  than half if the stretch has a shot near the old bed. One that's no higher than half of the depth
  gets through unless it passes over the very lowest point, which on a level bed is the leftmost.
- **A second channel.** One whose bed is more than a tenth of the depth above the lowest point, or that
  lies outside the banks, can be filled in, and that doesn't show in Channel low.

## How far it's checked
Here, "the saved deck" is the new cards as the program's own reader takes them, and a section's shape
is its GR points and its banks. "A section" is one that isn't dropped.

**Checked on every run.** The new cards are read back before they're saved, and it's proved that
nothing is written unless these hold:
- Just the sections that you named in `--drop` are gone, and the rest are in their order.
- Between any two sections, each of the three reach lengths adds up to what it did. A field that isn't
  a number counts as 0 there, and that it's refused in a sum is only tested.
- A section that wasn't resurveyed has exactly its old shape, through any chain of copies, even of
  dropped sections. An offset raises each point by just that much. What a width factor does is only
  tested.
- A resurveyed section has the shape that was worked out for it. The proofs below rest on this.

The reader also checks that every count matches its pairs, and that the stations are in order.

**Proved,** of every run. The proofs start once the files have been read, and stop before the report
is printed. So it's only tested that a file is split into the right rows or cards, that their numbers
and marks are read rightly, and that the flood heights and point limit are the ones that you gave.
The proofs don't say that good input is accepted, or that the program never panics.

*The survey*
- Every row that's read goes into one of its section's stretches, and a crest keeps its mark. That a
  stretch has just the right shots, in the right order, is only tested.
- A shot given by coordinates goes to the nearest place on its section's line, which is within the
  allowed distance. If it names no section, no other line is within that distance. Its station is the
  nearest hundredth to that place's, before it's fitted to a card. Making a line's legs from its rows,
  and which way a tie or a half goes, are only tested.
- A surveyed elevation is the crew's reading, taken to seven places, plus the shift that you gave, and
  is then lowered by less than a hundredth or not at all. That taking it to seven places can't lift it
  past a flood height is only tested.
- No stretch that's accepted lies wholly beyond the old ground.

*A resurveyed section, in the saved deck*
- Its old ground is rounded first, and "old" below means after that. The rounding changes no elevation
  and no station that fits its field, and moves no other station by more than a half. That it picks
  the nearest that fits is only tested.
- It has every marked crest, and no old point is left above one at its station.
- It has a point at each bank. A bank is where you marked it, or else where it was.
- Its channel is as deep as any surveyed point between the banks, and any old one there that no
  stretch covers. A stretch that passes over the river can still fill it in.
- It's within the point limit. Unless it's at the limit, it has every surveyed point, and every old
  one that no stretch covers. An old wall at the very end of a stretch counts as covered, so what's
  left of that wall is only tested.
- Its only other points are those of such a wall, and any added where a bank or another card needs
  one. An added point's elevation is only tested.
- It keeps a point at each old or surveyed station that its roughness or bridge cards name, and isn't
  widened to the right past its roughness table. Finding the cards that apply is only tested.

*The crests*
- Each section that has a flood height is compared with that height on both sides, or is listed as
  having X4 points. Telling apart sections that share a number is only tested.
- Every marked crest is compared, and every crest that's compared is a point of its section in the
  saved deck. Which other points are inferred to be crests is only tested.
- In each section that's compared, every [rise](#the-crests) of the levee height is compared, and its
  peak is in the saved deck. It's compared at that peak, or at a crest on the rise that's no higher.
  That includes rises inside the banks, though finding the ground that's low enough at or outside the
  bank is only tested. So are which crest gets the row, and the order of the rows.
- For each rise of a resurveyed section's old ground, its side has a marked crest, or else a crest is
  compared on its back slope or nearer the river. That it's no more than halfway down, and is the
  highest point there, are only tested.
- A crest is judged to be above the flood just when it's higher. The exit code is 0 only if every one
  that's compared is above it, and no section with a flood height was left out.

*Dropping, and your files*
- Each number in `--drop` was that of exactly one section, which wasn't the first and had no shots.
  None of those is compared with the flood.
- The only file that's written is `--out`, and only after it's been found to be none of the inputs.
  A run whose input is refused writes nothing.

**Only tested**
- Against a separate model, on generated rivers: reading and writing the columns, the exact ground of
  each section, which surveys are accepted and which refused, that other cards are unchanged, and the
  printed table of crests. The rivers have several stretches to a section, marked banks, walls, copies
  with banks of their own, fractional width factors, roughness and bridge cards, and levee heights
  from 1 to 100. They're also run with sections dropped, and the model measures their reach lengths.
- Against a second model, on generated lines that bend and cross: each shot's section and station, and
  which shots are refused.
- On the generated rivers: that a survey by coordinates, shuffled, split and shifted, makes the same
  deck and crests as one worked out by hand, and that the table of joins agrees with the model.
- On the generated rivers: that giving shots twice changes no ground, with or without thinning.
- Against known answers, on generated valleys: that a levee is still compared when it has sunk, even in
  front of a ridge, or stands inside its bank, that a sunken crest that's marked is refused unless the
  old one goes, that two levees in one stretch are refused, on a pointed bed or a flat one, and that
  rounding a station never leaves an old point under a stretch.
- On generated CSV files with quotes: that every line is read as a row, or the file is refused.
- On generated decks that are known to have an exact width factor: that an expanded copy gets one.
- By examples: damaged input, which lines are refused, X4 cards, repeated bridges, which other points
  thinning keeps, the table of changes, which cards and sums stop a section from being dropped, that a
  link to an input is recognized, and that a crash never leaves half a deck.

It has not been run against HEC-2 itself.
