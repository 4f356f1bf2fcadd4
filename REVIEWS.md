# Reviews

## 2027-01-09, of fcef0cd
I ran the built program on odd CSV text, walls, repeated rows, links and pipes, a full disk, two jobs
in one deck, and the known gaps that are listed at the end. I also checked 58,000 random runs against
a separate reader, with copies, factors, offsets and `--drop`. None panicked, and none that was
accepted had a wrong reach length, lost a section or changed one that wasn't resurveyed. The slowest
run took 10 s, for 100,000 shots with no section on 2,000 lines.

### Bugs, worst first
Each run is `xsupdate DECK SURVEY --flood 111 --out new`. Bugs 2 and 3 use this deck, whose channel
is 100 wide and 10 deep, between vertical walls:

```
X1     1      11     200     300
GR   106       0   105.5     100     112     130     106     160     105     200
GR    95     200      95     300     105     300     106     340   112.5     370
GR 105.5     420
EJ
ER
```

**1. Two ditto marks hide the rows between them, and an overtopped levee is called ok.** With
example/willow.dat:

```
section,station,elevation,stretch,description
1,100,105.5,west,TOE
1,130,113,west,TOP
1,160,106,west,TOE
1,165,106,west,"
1,340,106,east,TOE
1,370,110,east,TOP
1,400,105.7,east,TOE
1,420,105.5,east,"
```

- Right: the east crest is 110 and OVERTOPPED, with exit code 1, as it is with `TOE` for each `"`.
  A refusal would do too. README.md says that a description may be anything, and that no row is left
  out. Strict CSV does read this as one cell of five lines, but nobody who typed it meant that.
- Seen: the last four rows are left out with no warning. The deck keeps the old east levee, and the
  report has `1 right inferred 370 112.5 111 1.5 ok`, with exit code 0.

**2. Two levees in one stretch fill in a channel that has vertical walls.**

```
section,station,elevation,mark
1,100,105.5,
1,130,112,crest
1,200,105,
1,300,105,
1,370,112.5,crest
1,420,105.5,
```

- Right: refused, as "the survey jumps over the channel". The step from 200 to 300 crosses the whole
  bed at the full depth above it, which NOTES.md rules out. It's refused with 199.9 and 299.9 in place
  of 200 and 300.
- Seen: exit code 0, and the new deck has no river. The only sign is Channel low, `95 -> 105`. The same
  happens with 200.1 and 300.1, with 200.1 and 299.9, and with 200 and 340.

**3. A shot that's given twice at a wall deletes the rest of the wall.**

```
section,station,elevation,mark
1,200,95,
1,200,95,
1,250,94,
```

- Right: the wall's top, 105 at station 200, stays, as it does when the row is given once. Nothing
  above the foot was surveyed, and rule 4 in NOTES.md keeps the old ground elsewhere.
- Seen: exit code 0, and the top is gone. The ground now slopes from 106 at 160 down to 95 at 200,
  outside the stretch, and the table of changes is the same as for the good run. A check shot of
  95.02 does it too. With `--lines`, a survey of the bed that's pasted in twice loses both walls. A
  floodwall that's drawn at one station (106, 112, 106) vanishes if its foot is given twice.

### For the owner to decide
I saw each of these, and each can end with exit code 0. Most are deliberate, or already written down.
Stations and elevations are those of example/willow.dat, unless another deck is named.

- **The old crest is compared in place of a sunken one.** A lone unmarked shot of 110 at 131 leaves
  112 at 130, which is "ok" for a flood of 111. So do shots at 100, 125 and 160 with `--split-gap 30`.
  A crest that's marked at 120, in a stretch that ends a little lower at 128, is compared, but the old
  112 stays in the deck. Should an old crest that's just beside a stretch be refused?
- **A low levee isn't compared.** One of 110 that stands 2 above the land, with a ridge of 113 behind
  it, gets no row for a flood of 111. Is 3 the right default for `--levee-height`?
- **A ditch is filled in.** One that's 20 wide and 3 deep, between 25-foot levees in one stretch,
  shows only as Channel low `97 -> 100`. Should a large rise in the channel's low be refused?
- **A mistyped station becomes a spike.** With `--split-gap 50`, the stations 100, 130, 16, 190 put
  the third shot at 16.
- **A silted bed takes the top off a wall.** On the deck above, a survey of the bed from 200 to 300
  that meets the walls at 100.5 removes both tops at 105, since it's nearer to them than to the feet.
  Should only a marked crest lower a wall?
- **`--drop` leaves cards to the next section.** A dropped section's NH table ends up just ahead of
  the next one's own (the open question in NOTES.md), and so does its ET card.
- **`--drop` takes a deck to be one river.** With a second job after an EJ card, dropping the first
  job's last section adds its reach lengths to the second job's first, and that one may itself be
  dropped. Section 2 may also be dropped while a section -2 stays, which in HEC-2 usually starts a
  tributary from it. If your decks have either, should these be refused?
- **Other cards' stations can go stale.** A resurvey removes a point that a KH card names, or that a
  bridge names if an X2 card repeats it with a plain section between. It also clears a width factor
  and leaves the section's X3 stations as they were.
- **Some ordinary descriptions refuse the survey** (exit code 2), though README.md says "anything":
  `24" RCP` without quotes around it, and a `°` in a file that isn't UTF-8.

## 2027-01-09, of 8277a81
The code is the same as in the review above, and its findings still stand. I looked where it didn't:
at how unmarked crests are inferred, thinning, repeated options and columns, odd spellings of numbers,
files cut short, and 20 runs at once to one `--out`. I ran 15,000 random sections with walls and marks,
each also in mirror image and, if accepted, a second time on its own output. None panicked. Mirroring
changed the result only with thinning, or with a crest marked at the channel's lowest point. The
slowest large run took 2 s, to thin 20,000 shots to 10,000. Decks of 20,000 sections took under 1 s.

### Bugs, worst first
Each run is `xsupdate DECK SURVEY --flood 111 --out new`.

**1. A levee that has sunk isn't compared if a taller ridge is behind it, so the run is all clear.**
The ridge is 114 at station 40, and the levee is 112 at 130:

```
X1     1      12     200     300
GR   105       0     114      40   105.5      80   105.5     100     112     130
GR   106     160     105     200      95     250     105     300     106     340
GR 112.5     370   105.5     420
EJ
ER
```

```
section,station,elevation
1,100,105.5
1,130,108
1,160,106
```

- Right: a row for 108 at 130, OVERTOPPED, and exit code 1. The levee has a row before it sinks.
  README.md says "A levee that the survey shows to have sunk is compared as well", and NOTES.md says
  that if a survey leaves an unmarked levee standing out less than something behind it, both are
  compared. README.md's "A lower rise" does warn that a ridge can hide a levee, but it doesn't take
  back that promise. The levee is compared if it sinks only to 108.5, or if the ridge is 112.
- Seen: the left side's only row is `1 left inferred 40 114 111 3 ok`, with exit code 0. A ridge of
  112.1 does it too. With `--max-points 9`, the levee is also thinned out of the deck.
- It can happen to a levee that's still taller than `--levee-height`. Put the left bank at 130, on the
  old crest, and give a level top of 110 at 125 and at 135 in place of the shot at 130. That has no row
  either, and the exit code is 0.

**2. A side's only levee isn't compared if it's rebuilt inside its bank.** Use example/willow.dat, with
section 1's banks on the old crests, at 130 and 370:

```
section,station,elevation
1,100,105.5
1,130,105.4
1,160,113
1,190,105
```

- Right: the left crest is 113 at 160, and ok, with exit code 0, as it is with 105.6 in place of 105.4.
  It's "the point that stands highest above the land behind it". README.md says that a levee that has
  moved past its bank is still compared, and warns only of a second levee there.
- Seen: the levee has no row. The flat land, 106 at 0 and 105.5 at 100, is listed as two OVERTOPPED
  crests, with exit code 1. With `--max-points 6`, the real crest is thinned away, which SPEC.md rules
  out.
- It can end in a false all clear. Make the deck's first point a bluff of 115, and the new levee 110.
  This run still has no row for the levee. The next run on the new deck, with the one shot `3,130,113`,
  gives section 1's left side just `115 ... ok`, with exit code 0.

**3. Two levees in one stretch fill in a flat-bottomed channel.** This widens bug 2 of the review
above: it doesn't need vertical walls, so try its fix on this deck too.

```
X1     1      11     200     300
GR   106       0   105.5     100     112     130     106     160     105     200
GR    95     210      95     290     105     300     106     340   112.5     370
GR 105.5     420
```

```
section,station,elevation
1,100,105.5
1,130,112
1,200,105
1,212,103
1,295,103
1,300,105
1,370,112.5
1,420,105.5
```

- Right: refused. The step from 212 to 295 passes over the lowest ground, across 83% of the channel's
  width and above 80% of its depth, which NOTES.md rules out. Its mirror image, 205 to 288, is refused.
- Seen: exit code 0, and the river is 2 deep in place of 10. The only sign is Channel low, `95 -> 103`.

### For the owner to decide
I saw each of these. They use example/willow.dat and a flood of 111, unless they say otherwise.

- **A slip in a stretch's name keeps the old crest.** Shots at 100 and 125 named `West`, and at 135 and
  160 named `west`, are two stretches. The new top is 110, but the old 112 at 130 stays and is "ok",
  with exit code 0. Should names that differ only in capitals be refused?
- **Running the same survey again can clear its warning.** With a ridge of 111.5 in bug 1, the sunken
  levee is OVERTOPPED. Run that survey on the new deck, and it has no row, and the exit code is 0.
- **A second `--floods` silently replaces the first.** `--drop` adds up, so one might expect this to.
  With `--flood 111` as well, a section whose height of 113 is in the first file is "ok" against 111,
  with exit code 0. `--flood` and `--datum-shift` also keep just the last. Should a repeat be refused?
- **A note that starts with "Er" ends the deck.** With the line `Erosion repaired 1987` after section 1,
  sections 2 and 3 are taken as text. They aren't compared or expanded, so they copy the new ground
  once the note is deleted. The report doesn't say so, and the exit code is 0. Should X1 cards after an
  ER card get a warning?
- **A file that's cut short is accepted.** A deck that stops partway along section 2's X1 card loses its
  offset and section 3, and a flood height of `2,11` gives 101.4 of freeboard, each with exit code 0.
  Should a deck with no EJ or ER card be refused?
- **A faraway control point widens a section.** With `--lines` and no `--split-gap`, a shot that
  happens to be in line with section 1, about 1,600 past its end, joins the east levee's stretch. The
  section then ends at 2003.2, with exit code 0, and the joins are the only sign of where. Should a
  line run on only so far?
- **A borrow pit gives a false alarm.** A pit down to 97, between the levee and the river, makes the
  river's bank an inferred crest. It's OVERTOPPED, with exit code 1, though the levee is ok at 112.
