# Notes

## Open questions
- **Which format is the deck in?** The spec names none. Its description fits HEC-2's X1 and GR cards,
  so that is what's read. No real deck or manual was at hand to check against.
- **Do offsets add up?** A copy is taken to repeat the previous section as it stands after that
  section's own offset and width factor, so they add up along a chain of copies.
- **What is a crest?** A deck doesn't mark them. The survey can, and elsewhere one is inferred on each
  side of the channel. The highest ground won't do, since a bluff would then hide a low levee.
- **What is the point limit?** It's 100, as in HEC-2, unless the command line gives another.

## Rules that must always hold
1. A section that I didn't resurvey keeps exactly its shape, even if it copied one that changed.
2. Thinning never removes a crest, a bank marker or the channel's lowest point.
3. The count on each header is the number of pairs written under it.
4. A resurveyed section has my survey where I surveyed, and its old ground elsewhere.
5. I'm never told that a crest is above the flood when it's at or below it.
6. My input files are never changed, and I never get half a deck.
