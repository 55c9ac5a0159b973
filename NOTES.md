# Notes

## Open questions
- **Is a defect repaired when its stretch was examined and it wasn't recorded?** The files can't
  tell a repair from an oversight. The report closes it as "presumed repaired".
- **Must the examined stretch reach past a defect by the tolerance to close it?** We say no. It's
  enough that all of the defect's last known stretch was examined.
- **What is a defect's size?** We take a crack's length and a corroded patch's area. Crack width
  and section loss aren't tracked.

## Rules that must always hold
1. A defect in a stretch nobody examined stays open and is marked as unseen. It's never reported as
   repaired unless all of its stretch was examined.
2. When cracks grow into one, I see both histories, and the absorbed crack's length isn't counted as
   fresh growth.
3. If two matches are equally plausible, I'm told so, and a defect isn't closed for losing the tie.
4. A defect is only matched to one of its own kind, on its own element, within my tolerance.
5. Inspectors' labels, and the order in which I name the files, never change a match.
6. Nothing that an inspector recorded is lost or counted twice.
