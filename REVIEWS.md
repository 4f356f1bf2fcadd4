# Reviews

## 2027-01-09, of fcef0cd
I ran the built program on odd CSV text, walls, repeated rows, links and pipes, a full disk, two jobs
in one deck, and the known gaps that are listed at the end. I also checked 58,000 random runs against
a separate reader, with copies, factors, offsets and `--drop`. None panicked, and none that was
accepted had a wrong reach length, lost a section or changed one that wasn't resurveyed. The slowest
run took 10 s, for 100,000 shots with no section on 2,000 lines.

### Bugs, worst first
Each run is `xsupdate DECK SURVEY --flood 111 --out new`. Bugs 2 and 3 use this deck, whose channel
is 100 wide and 10 deep, between vertical walls:

```
X1     1      11     200     300
GR   106       0   105.5     100     112     130     106     160     105     200
GR    95     200      95     300     105     300     106     340   112.5     370
GR 105.5     420
EJ
ER
```

**1. Two ditto marks hide the rows between them, and an overtopped levee is called ok.** With
example/willow.dat:

```
section,station,elevation,stretch,description
1,100,105.5,west,TOE
1,130,113,west,TOP
1,160,106,west,TOE
1,165,106,west,"
1,340,106,east,TOE
1,370,110,east,TOP
1,400,105.7,east,TOE
1,420,105.5,east,"
```

- Right: the east crest is 110 and OVERTOPPED, with exit code 1, as it is with `TOE` for each `"`.
  A refusal would do too. README.md says that a description may be anything, and that no row is left
  out. Strict CSV does read this as one cell of five lines, but nobody who typed it meant that.
- Seen: the last four rows are left out with no warning. The deck keeps the old east levee, and the
  report has `1 right inferred 370 112.5 111 1.5 ok`, with exit code 0.

**2. Two levees in one stretch fill in a channel that has vertical walls.**

```
section,station,elevation,mark
1,100,105.5,
1,130,112,crest
1,200,105,
1,300,105,
1,370,112.5,crest
1,420,105.5,
```

- Right: refused, as "the survey jumps over the channel". The step from 200 to 300 crosses the whole
  bed at the full depth above it, which NOTES.md rules out. It's refused with 199.9 and 299.9 in place
  of 200 and 300.
- Seen: exit code 0, and the new deck has no river. The only sign is Channel low, `95 -> 105`. The same
  happens with 200.1 and 300.1, with 200.1 and 299.9, and with 200 and 340.

**3. A shot that's given twice at a wall deletes the rest of the wall.**

```
section,station,elevation,mark
1,200,95,
1,200,95,
1,250,94,
```

- Right: the wall's top, 105 at station 200, stays, as it does when the row is given once. Nothing
  above the foot was surveyed, and rule 4 in NOTES.md keeps the old ground elsewhere.
- Seen: exit code 0, and the top is gone. The ground now slopes from 106 at 160 down to 95 at 200,
  outside the stretch, and the table of changes is the same as for the good run. A check shot of
  95.02 does it too. With `--lines`, a survey of the bed that's pasted in twice loses both walls. A
  floodwall that's drawn at one station (106, 112, 106) vanishes if its foot is given twice.

### For the owner to decide
I saw each of these, and each can end with exit code 0. Most are deliberate, or already written down.
Stations and elevations are those of example/willow.dat, unless another deck is named.

- **The old crest is compared in place of a sunken one.** A lone unmarked shot of 110 at 131 leaves
  112 at 130, which is "ok" for a flood of 111. So do shots at 100, 125 and 160 with `--split-gap 30`.
  A crest that's marked at 120, in a stretch that ends a little lower at 128, is compared, but the old
  112 stays in the deck. Should an old crest that's just beside a stretch be refused?
- **A low levee isn't compared.** One of 110 that stands 2 above the land, with a ridge of 113 behind
  it, gets no row for a flood of 111. Is 3 the right default for `--levee-height`?
- **A ditch is filled in.** One that's 20 wide and 3 deep, between 25-foot levees in one stretch,
  shows only as Channel low `97 -> 100`. Should a large rise in the channel's low be refused?
- **A mistyped station becomes a spike.** With `--split-gap 50`, the stations 100, 130, 16, 190 put
  the third shot at 16.
- **A silted bed takes the top off a wall.** On the deck above, a survey of the bed from 200 to 300
  that meets the walls at 100.5 removes both tops at 105, since it's nearer to them than to the feet.
  Should only a marked crest lower a wall?
- **`--drop` leaves cards to the next section.** A dropped section's NH table ends up just ahead of
  the next one's own (the open question in NOTES.md), and so does its ET card.
- **`--drop` takes a deck to be one river.** With a second job after an EJ card, dropping the first
  job's last section adds its reach lengths to the second job's first, and that one may itself be
  dropped. Section 2 may also be dropped while a section -2 stays, which in HEC-2 usually starts a
  tributary from it. If your decks have either, should these be refused?
- **Other cards' stations can go stale.** A resurvey removes a point that a KH card names, or that a
  bridge names if an X2 card repeats it with a plain section between. It also clears a width factor
  and leaves the section's X3 stations as they were.
- **Some ordinary descriptions refuse the survey** (exit code 2), though README.md says "anything":
  `24" RCP` without quotes around it, and a `°` in a file that isn't UTF-8.
