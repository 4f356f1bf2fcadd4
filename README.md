# xsupdate

A levee district keeps a flood model of its river, in the old HEC-2 format. When a crew surveys the
levees again, xsupdate puts the new ground into that model, and tells you which levees a flood would
reach. It writes a revised copy of the model, and never changes your own files.

## The words that it uses
- A **deck** is the model's file. Each of its lines is a **card**, with numbers in fixed columns.
- A **section** is one slice across the river. Its ground is a line of points, each with an elevation
  and a **station**, which is its distance across the slice from the left. A section may be a **copy**,
  which repeats the one before it, perhaps raised or widened.
- A **bank** is the station at either edge of the river. The **channel** is what lies between the two.
- A **shot** is one point that the crew measured.
- A **stretch** is a run of shots along one unbroken piece of ground, such as the west levee.
- A **crest** is the top of a levee, and a **toe** is the bottom of either of its slopes.
- **Freeboard** is how far a crest stands above the flood. It's negative if the crest is under water.

## Putting a survey into a deck
You need a deck, a survey and the flood's height. The folder example/ has all three. Its deck,
willow.dat, has three sections, of which the second and third are copies. Its survey has two stretches
in section 1, with each crest and a new left bank marked:

```
section,station,elevation,mark,stretch
1,95,105.4,,west
1,124,113.6,,west
1,130,113.85,crest,west
1,136,113.7,,west
1,165,105.9,,west
1,204,104.8,left_bank,west
1,338,106.1,,east
1,371,112.1,crest,east
1,410,105.6,,east
```

Its floods.csv gives each section a flood height:

```
section,elevation
1,112.2
2,112.4
3,112.6
```

From the top of this project, build the program and run it:

    stet release -o out/xsupdate
    out/xsupdate example/willow.dat example/survey.csv --floods example/floods.csv --out revised.dat

It writes the new deck to revised.dat, and prints this report:

```
Section  Change      Points    Thinned  Banks                 Channel low
1        resurveyed  10 -> 13  0        200, 300 -> 204, 300  95
2        expanded    10        0        200, 300              95.4

Section  Side   Found     Station  Crest   Flood  Freeboard  Result
1        left   marked    130      113.85  112.2  1.65       ok
1        right  marked    371      112.1   112.2  -0.1       OVERTOPPED
2        left   inferred  130      112.4   112.4  0          NO FREEBOARD
2        right  inferred  370      112.9   112.4  0.5        ok
3        left   inferred  130      112.8   112.6  0.2        ok
3        right  inferred  370      113.3   112.6  0.7        ok

Crests at or below the flood: 2 of 6
```

The first table lists the sections that were rewritten. In section 1, each stretch has replaced the old
ground from its first shot to its last. Section 2 copied section 1, so it was **expanded**: it now has
its old ground as points of its own, and the change doesn't spread to it or to section 3. "Thinned"
counts the points that were left out to fit a limit, and "Channel low" is the channel's lowest
elevation.

The second table compares each crest with the flood. A crest is "marked" if the survey says that it is
one, and "inferred" if the program found it from the shape of the ground. Two crests here are at or
below the flood, so the exit code is 1.

For your own survey, shoot each levee from toe to toe, give each levee a stretch of its own, and mark
its crest. Before you rely on an all clear, read [what it can miss](#what-it-can-miss) and
[what is proved and what is only tested](#what-is-proved-and-what-is-only-tested).

### Options
- `--out FILE` says where to write the revised deck.
- `--floods FILE` is a CSV of `section,elevation`, and `--flood HEIGHT` is one height for every
  section that it doesn't list. Give either or both.
- `--max-points N` thins each resurveyed section to at most N points. It's 100 by default. Thinning
  never removes a crest, a bank or the channel's lowest point.
- `--levee-height H` is how tall a [rise in the ground](#the-crests) has to be to count as a levee.
  It's 3 by default, and has to be above 0.
- `--drop LIST` [takes sections out of the deck](#dropping-sections).
- `--lines FILE`, `--max-distance D`, `--split-gap G` and `--datum-shift S` are for
  [a crew's file](#a-crews-file).

### Exit codes
| Exit code | Meaning |
|-|-|
| 0 | The deck was written, each section that stays and has a flood height was compared, and every crest is above it. |
| 1 | The deck was written, and a crest is at or below the flood. |
| 2 | Something was refused or failed, and the message says what. |
| 3 | The deck was written, but the report couldn't be printed. |
| 4 | It would be 0, but a section with a flood height wasn't compared, because X4 cards add points to it. |

## The rules in detail
### The deck
Columns 1 and 2 name a card, field 1 has the next six, and fields 2 to 10 have eight each. An `X1`
card starts a section, with its number (field 1), its count of points (2), its bank stations (3 and
4), its reach lengths, which are three distances back to the section before (5 to 7), a width factor
(8) and an elevation offset (9). `GR` cards follow, with five pairs of elevation and station each. Two
points at one station make a vertical wall. A count of 0 copies the previous section. All other cards,
such as those for roughness (`NH`, `NK`) and bridges (`BT`), are written back as they were, and so are
the sections that needn't change.

A section that wasn't resurveyed is never rounded. If an expanded copy's stations are too long for
their fields, it's written with another width factor that gives exactly its shape. If there's none,
or its roughness or bridge cards depend on the old one, the run is refused.

### The survey
It's a CSV file with a row for each point, in the deck's own units and stationing.

| Column | Holds |
|-|-|
| `section` | The number on the section's X1 card. |
| `station`, `elevation` | The point, as it really is. No offset or factor is applied to it. |
| `mark` (optional) | `crest`, `left_bank` or `right_bank`, or several with spaces between. |
| `stretch` (optional) | A name for one unbroken line of ground, such as the west levee. |
| `point`, `description` (optional) | The crew's own notes. They're ignored, so a description doesn't mark a crest. |

In every CSV file, a quoted cell has to close on the line where it opens, so a ditto mark (`"`) is
refused.

Stations are rounded only if they need more than a card's eight columns. That goes for a resurveyed
section's old stations and banks too, which a width factor can lengthen. Surveyed elevations are
rounded down to a hundredth, so that a crest is never lifted above the flood.

Each stretch replaces the old ground from its first station to its last, and no further. So survey a
levee from toe to toe, or its old crest may stay in the deck. If you surveyed both levees and not the
river between them, give them different names. A stretch that lies wholly beyond either end of the
old ground is refused. To widen a section, start at its end station or inside it. A marked crest at
either end of its stretch is refused if the ground then climbs straight to an old point.

Where a stretch ends at an old vertical wall, the part of the wall that you didn't shoot usually stays.
[NOTES.md](NOTES.md) has the exact rule for that, and the other fine rules.

### The crests
Mark your crests. On a side with no mark, the crest is inferred: it's the point that stands highest
above the land behind it. A levee that the survey shows to have sunk is compared as well. A deck
doesn't record marks, so they last for just one run.

Besides those, each rise that stands the levee height or more above the ground on both sides is listed
as inferred, even on a side that has a mark. Its peak is a point, usually at or outside a bank, from
which the ground falls that far toward the river before it's as high again, and away from the river
before it's higher. Peaks are found before thinning, and are never thinned. A rise gets no row of its
own if one of the crests above is at its peak, or comes before either fall. A side's rows run from
left to right.

A peak may also be inside the banks, on its side of the channel's lowest point. It counts if, going
away from the river, the ground is the levee height lower somewhere at or outside that bank, before
it's anywhere higher than the peak. So a low bar gets no row, but a tall island may. That side's crests
are then inferred as if the bank were at the innermost such peak. The bank itself doesn't move.

On a side with no mark, every rise that the old ground had is still compared, however low it now is.
If no crest has a row between halfway down its old back slope and the bank, the highest new point
there gets one, as inferred, and isn't thinned.

### A crew's file
A survey may also be given as the crew delivers it. The file example/crew.csv has map coordinates in no
order, and its datum, the level that its elevations are measured from, makes them read 2.6 higher than
the deck's:

```
point,northing,easting,elevation,description
101,2010079.12,6700104.66,115.954,LEVEE TOP
102,2010222.4,6700298.2,114.607,LEVEE TOP
103,2010623.6,6699994.8,116.3,LEVEE TOP
104,2010059.4,6700074.2,108.1,TOE
...
```

The file example/lines.csv says where the sections lie on the map:

```
section,station,northing,easting
1,130,2010078,6700104
1,370,2010222,6700296
3,130,2010478,6699804
3,370,2010622,6699996
```

This command places each shot on its section, tells the two levees apart by the gap between them, and
corrects the elevations:

    out/xsupdate example/willow.dat example/crew.csv --lines example/lines.csv \
      --split-gap 100 --datum-shift -2.6 --flood 112.2 --out revised.dat

```
Section  From  To   Shots  Left step  Right step
1        95    165  3      -0.02      -0.02
1        338   410  3      0.05       0
3        340   415  3      0          0

Section  Change      Points    Thinned  Banks     Channel low
1        resurveyed  10 -> 11  0        200, 300  95
2        expanded    10        0        200, 300  95.4
3        resurveyed  10 -> 11  0        200, 300  95.8

Section  Side   Found     Station  Crest   Flood  Freeboard  Result
1        left   inferred  131.2    113.35  112.2  1.15       ok
1        right  inferred  372      112     112.2  -0.2       OVERTOPPED
2        left   inferred  130      112.4   112.2  0.2        ok
2        right  inferred  370      112.9   112.2  0.7        ok
3        left   inferred  130      112.8   112.2  0.6        ok
3        right  inferred  370      113.7   112.2  1.5        ok

Crests at or below the flood: 1 of 6
```

**Lines.** A section's rows in `--lines` are the corners of its line, with rising stations as a survey
would give them. Straight legs join them, and the first and last run on past their outer ends. A
section is refused if the deck lacks it or it has only one row. So is a leg whose length on the map is
under half or over twice its difference in stations, as when the map is in meters and the deck in feet.

**Shots.** With `--lines`, the survey has `northing` and `easting` in place of `station`. Coordinates
in both files have up to eight whole digits, and are rounded to thousandths. A shot goes to the nearest
place on its section's line, and on a tie to the lowest station. Its station is in proportion along
that leg, rounded to hundredths and then to fit a card. Halves round to even.

A shot is refused if its section has no line, or it's more than 10 from it. `--max-distance D` replaces
the 10. If its section is blank, or there's no such column, it belongs to the one line within that
distance, and is refused if there's none or more than one.

Each stretch's shots are then sorted by station. Those at one station keep the file's order, reversed
if the stretch's last row has a lower station than its first. A survey by station is never sorted.

**Gaps.** `--split-gap G` breaks a stretch wherever neighboring shots are more than G apart in station.
Each part is a stretch of its own, for every rule.

**Datum.** `--datum-shift S` is added to every surveyed elevation before it's rounded down. The deck
and the flood heights aren't shifted.

The gap and the shift work with a survey by station too. D and G have to be above 0, S may be negative or 0, and
each has at most seven decimal places.

**Joins.** With `--lines`, `--split-gap` or `--datum-shift`, the report begins with a row for each
stretch, giving its end stations and its count of shots before thinning. A step is how far an end shot,
shifted and rounded, is above the old ground at its station, or `none` beyond the old ground. Between
old points, the ground is on their line, rounded down to a hundredth. Where shots or old points share
the station, the highest of each counts. Steps don't affect the exit code, so read them: if they're all
about the same and not near 0, the shift is probably wrong. `--datum-shift 0` shows them for any survey.

### Dropping sections
`--drop` takes section numbers with commas between, in any order, as in `--drop 4,2.5`. It may be
given more than once, and a number that's given twice counts once. A survey is still needed. With
`--drop 2`, the first example's table of changes is:

```
Section  Change      Points    Thinned  Banks                 Channel low
1        resurveyed  10 -> 13  0        200, 300 -> 204, 300  95
2        dropped     10        0        200, 300              95.4
3        expanded    10        0        200, 300              95.8
```

A dropped section's X1 and GR cards are left out, and cards of other kinds stay where they are. Its
reach lengths (fields 5, 6 and 7 of the X1 card) are added exactly to those of the next section that
stays, if there is one, so section 3's go from 500 to 1000. That alone gives a section no row. Here,
section 3 has one because it copied section 2. A dropped section isn't compared with the flood, and
any flood height for it is ignored.

The run is refused if:
- the deck lacks a number, or two sections share it
- the section is the deck's first, or the survey has shots in it
- it has an X2, X3, X4, X5, BT, CI, RC, SB or SC card between its X1 and the next
- a sum of reach lengths doesn't fit its field
- its copy can't be expanded, for any reason that would stop the copy of a resurveyed section

If a dropped section had an NH or NK table to itself, that stays too, so delete it by hand.

## What it can miss
### Crests
- **A low levee can be hidden.** An unmarked levee that falls by less than the levee height on either
  side, as where the section ends on top of it, can be hidden by a ridge or another crest. It's then
  not compared, and can be thinned away.
- **A levee inside the banks** is taken for a bar if the ground behind it is higher than its top before
  it's the levee height lower at or outside the bank, as when a taller levee stands on the bank. It's
  also missed if the channel's lowest point is behind it, as in a deep borrow pit.
- **A sunken levee can be missed on a side with a mark, or in a later run.** An old rise is known only
  to the run that lowers it, and a marked crest anywhere on its side turns that off. So does any crest
  nearer the river, or one that's no more than halfway down its back slope. A slope with no old point
  in its lower half counts all the way to its toe.
- **A borrow pit can make the river's bank a crest.** With a pit between the levee and the river, the
  bank stands out like a levee, and may be reported as overtopped.
- **A crest that's marked twice is counted twice,** if two rows of the survey give the same shot.

### Old ground that stays or goes
- **An unmarked lone shot beside an old crest leaves that crest in the deck,** and it's the old one
  that's compared. A marked shot leaves it too, if a lower or level old point lies between them.
- **Capitals matter in a stretch's name.** `West` and `west` are two stretches, and an old crest
  between them stays.
- **A gap can be too small.** If `--split-gap` breaks a stretch on a levee, the old ground between the
  parts stays, and that may be the old crest. The joins show where it was broken.
- **Shooting part of a wall can change the rest.** Two different shots of a wall's top replace all of
  it, so shoot its foot too. A wall that has lost more than half of its height may keep its old top
  unless you mark the new one. A lone shot of its foot removes its top, if the stretch comes from the
  top's side.
- **A silted bed can take the top off a wall,** if it meets the wall nearer its top than its foot.
- **A mistyped station can get through `--split-gap`.** If it's more than the gap from every other
  shot, and so are the rows on either side of it from each other, it becomes a stretch of one shot in
  the joins.
- **Lines run on without end,** so a far control point that happens to be in line with a section can
  widen it.

### A channel that's filled in
- **A narrow ditch can be lost.** Two levees given as one stretch are usually refused, since the
  line between them would fill in the river. But a ditch 20 feet wide and 3 deep between 25-foot
  levees gets through, and shows only in the report's Channel low.
- **Short or low steps can fill in a channel.** Each step from one shot to the next is judged
  by itself. One is never refused if it crosses no more than a fifth of the channel's width, or no more
  than half if the stretch has a shot near the old bed. One that's no higher than half of the depth
  gets through unless it passes over the very lowest point, which on a level bed is the leftmost.
- **A second channel can be filled in,** if its bed is more than a tenth of the depth above the lowest
  point, or it lies outside the banks. That doesn't show in Channel low.

### Files and options
- **A second `--floods`, `--flood` or `--datum-shift` replaces the first,** with no warning.
- **Any line that starts with "ER" ends the deck,** in capitals or not, even a note such as "Erosion
  repaired". What follows is only text, so its sections aren't compared or expanded.
- **A file that's cut short may be accepted,** if what's left of it still makes sense.
- **A description can't be quite anything.** A bare quote, as in `24" RCP`, is refused, and so is a CSV
  file that isn't UTF-8.
- **`--drop` takes a deck to be one river,** with no second job or tributary.
- **The stations on other cards can go stale,** so look at them after a run. That goes for X3, KH and
  CI cards, and for a bridge that's repeated after a plain section.

## What is proved and what is only tested
What's proved holds for every input, and the compiler checks the proof. What's tested has held on the
inputs that were tried. In short, the program reads each new deck back before it saves it, to check
that the sections that you didn't resurvey kept their shapes. It's proved that thinning keeps the
crests, the banks and the channel's depth, and that a crest that's compared is never called above a
flood that reaches it. Reading your files, choosing the inferred crests, refusing doubtful surveys and
printing the report are for the most part only tested. It has not been run against HEC-2 itself.

Here, "the saved deck" is the new cards as the program's own reader takes them, and a section's shape
is its GR points and its banks. "A section" is one that isn't dropped.

### Checked on every run
The new cards are read back before they're saved, and it's proved that
nothing is written unless these hold:
- Just the sections that you named in `--drop` are gone, and the rest are in their order.
- Between any two sections, each of the three reach lengths adds up to what it did. A field that isn't
  a number counts as 0 there, and that it's refused in a sum is only tested.
- A section that wasn't resurveyed has exactly its old shape, through any chain of copies, even of
  dropped sections. An offset raises each point by just that much. What a width factor does is only
  tested.
- A resurveyed section has the shape that was worked out for it. The proofs below rest on this.

The reader also checks that every count matches its pairs, and that the stations are in order.

### Proved of every run
The proofs start once the files have been read, and stop before the report
is printed. So it's only tested that a file is split into the right rows or cards, that their numbers
and marks are read rightly, and that the flood heights and point limit are the ones that you gave.
The proofs don't say that good input is accepted, or that the program never panics.

*The survey*
- Every row that's read goes into one of its section's stretches, and a crest keeps its mark. That a
  stretch has just the right shots, in the right order, is only tested.
- A shot given by coordinates goes to the nearest place on its section's line, which is within the
  allowed distance. If it names no section, no other line is within that distance. Its station is the
  nearest hundredth to that place's, before it's fitted to a card. Making a line's legs from its rows,
  and which way a tie or a half goes, are only tested.
- A surveyed elevation is the crew's reading, taken to seven places, plus the shift that you gave, and
  is then lowered by less than a hundredth or not at all. That taking it to seven places can't lift it
  past a flood height is only tested.
- No stretch that's accepted lies wholly beyond the old ground.

*A resurveyed section, in the saved deck*
- Its old ground is rounded first, and "old" below means after that. The rounding changes no elevation
  and no station that fits its field, and moves no other station by more than a half. That it picks
  the nearest that fits is only tested.
- It has every marked crest, and no old point is left above one at its station.
- It has a point at each bank. A bank is where you marked it, or else where it was.
- Its channel is as deep as any surveyed point between the banks, and any old one there that no
  stretch covers. A stretch that passes over the river can still fill it in.
- It's within the point limit. Unless it's at the limit, it has every surveyed point, and every old
  one that no stretch covers. An old wall at the very end of a stretch counts as covered, so what's
  left of that wall is only tested.
- Its only other points are those of such a wall, and any added where a bank or another card needs
  one. An added point's elevation is only tested.
- It keeps a point at each old or surveyed station that its roughness or bridge cards name, and isn't
  widened to the right past its roughness table. Finding the cards that apply is only tested.

*The crests*
- Each section that has a flood height is compared with that height on both sides, or is listed as
  having X4 points. Telling apart sections that share a number is only tested.
- Every marked crest is compared, and every crest that's compared is a point of its section in the
  saved deck. Which other points are inferred to be crests is only tested.
- In each section that's compared, every [rise](#the-crests) of the levee height is compared, and its
  peak is in the saved deck. It's compared at that peak, or at a crest on the rise that's no higher.
  That includes rises inside the banks, though finding the ground that's low enough at or outside the
  bank is only tested. So are which crest gets the row, and the order of the rows.
- For each rise of a resurveyed section's old ground, its side has a marked crest, or else a crest is
  compared on its back slope or nearer the river. That it's no more than halfway down, and is the
  highest point there, are only tested.
- A crest is judged to be above the flood just when it's higher. The exit code is 0 only if every one
  that's compared is above it, and no section with a flood height was left out.

*Dropping, and your files*
- Each number in `--drop` was that of exactly one section, which wasn't the first and had no shots.
  None of those is compared with the flood.
- The only file that's written is `--out`, and only after it's been found to be none of the inputs.
  A run whose input is refused writes nothing.

### Only tested
- A separate model is run on generated rivers. The program has to agree with it on reading and writing
  the columns, the exact ground of each section, which surveys are accepted and which refused, that
  other cards are unchanged, and the printed table of crests. The rivers have several stretches to a
  section, marked banks, walls, copies with banks of their own, fractional width factors, roughness and
  bridge cards, and levee heights from 1 to 100. They're also run with sections dropped, and the model
  measures their reach lengths.
- A second model is run on generated lines that bend and cross. The program has to agree with it on
  each shot's section and station, and on which shots are refused.
- On the generated rivers, a survey by coordinates that's shuffled, split and shifted makes the same
  deck and crests as one worked out by hand, and the table of joins agrees with the model. Giving shots
  twice changes no ground there, with or without thinning.
- On generated valleys with known answers, a levee is still compared when it has sunk, even in front of
  a ridge, or stands inside its bank. A sunken crest that's marked is refused unless the old one goes.
  Two levees in one stretch are refused, on a pointed bed or a flat one, and rounding a station never
  leaves an old point under a stretch.
- In generated CSV files with quotes, every line is read as a row, or the file is refused.
- In generated decks that are known to have an exact width factor, an expanded copy gets one.
- Examples cover damaged input, which lines are refused, X4 cards, repeated bridges, which other points
  thinning keeps, the table of changes, and which cards and sums stop a section from being dropped.
  They also show that a link to an input is recognized, and that a crash never leaves half a deck.

## Finding your way in the code
The code is in src/. The whole job is in revision.stet, and only main.stet touches files. update.stet
applies the surveys to a deck, and resurvey.stet does so for one section, by calling splice.stet,
crest.stet and thin.stet. Each module's tests are beside it, and those of the whole command are in
main.tests and command/. To check a change, run `stet prove --thorough` and then
`stet test --thorough --scripts`.
