# Notes

## Rules that must always hold
1. A defect in a stretch nobody examined stays open and is marked as unseen. It's never reported as
   repaired unless all of its stretch was examined, and so was all the ground within my tolerance of
   it that was examined when it was last recorded. If a repair covers it, that has to be since the
   repair.
2. When cracks grow into one, I see both histories, and the absorbed crack's length isn't counted as
   fresh growth. Nor is any size that one of them was recorded with at or since its last full
   measurement.
3. If two matches are equally plausible, I'm told so, and a defect isn't closed for losing the tie.
   A match is only listed as ambiguous if matching or joining found that tie.
4. A defect is only matched to one of its own kind, on its own element, within my tolerance. A
   replacement changes no match on any other element.
5. Inspectors' labels, and the order in which I name the files, never change a match.
6. Nothing that an inspector recorded is lost or counted twice.
7. Parts that are joined give the same growth as one finding with their total size, at that
   inspection and every later one.
8. No merger rests on a partly examined defect of which at most the tolerance was seen.
9. A small fragment that shares no length with a defect is no candidate for it, so it can't tie in
   the pairing either. Apart from that, sizes never make a lower-scoring pairing win, and never hide
   a tie from me.
10. Growth is never counted across a replacement, or across a repair that covers the defect.
11. An overlooked defect that's found again keeps its history, and its earlier size is never fresh
    growth.
12. No defect is presumed repaired at an inspection where a finding has spread onto it.

## Other rules
These are the ones that neither SPEC.md nor README.md gives.

### Files
- Names of bridges and elements are compared without regard to case or extra spaces.
- Files for different bridges, two files with one date, and an element that's twice in a file are
  refused. Any mistake in a file stops the whole report.
- Positions, sizes and the tolerance are whole numbers up to 1,000,000,000, and a size is above 0.

### Examined ground
- An examined stretch that only touches one end of a defect doesn't show any of it. Likewise, one
  that begins exactly the tolerance away isn't ground that has to be examined again.
- A partial measurement counts as a defect's last record, for which ground has to be examined again.
- A defect that's wholly unexamined isn't matched even to a finding within the tolerance. That
  finding is a new defect, marked as near the old one.
- A wholly examined defect that loses a tie is shown as ambiguous, and not as partly unseen, even if
  the ground around it was skipped.

### Parts and gaps
- There are no splits. If a defect's parts aren't joined, one continues it and the others are new.
- Each side of an unexamined gap is matched by itself, by position alone, so no fragment is ruled
  out there for its size. A tie for a piece is listed as ambiguous. A defect whose own finding
  doesn't reach the gap gets the unmatched one there that has most in common with it. Its joined
  parts on that side of the gap count as one finding.
- A new defect that's joined across an unexamined gap is simply first seen. Later growth counts from
  its recorded total, and is marked as partly where nobody looked.
- `[in 2 parts]` comes before a line's other marks, wherever those are shown. It counts every
  recorded part, including pieces that were joined across a gap. Empty labels are left out.

### Matching
- Defects are numbered as they're first seen, so adding a later inspection renumbers none.
- Where sizes settle a tie, a match's change is from the size that the defect's growth counts from,
  even if only part of it was examined. An unmatched defect or finding adds no change.
- A sliver is judged by all that was examined of it, on both sides of any gap. It doesn't share
  another defect's piece at a gap, and is listed as ambiguous with that instead.
- A defect that a sliver would have absorbed stays open even if a finding with a lower score could
  have absorbed it too. A sliver doesn't stop other defects from merging with one another, but their
  merger is listed as ambiguous if the sliver tied for its finding, and so might have prevented it.
- A larger partial measurement changes a merger's growth, but not whether there's a merger. If the
  merger was only partly examined, later growth counts from the total and the date that it used.

### Overlooked defects
- A presumed repaired defect that a tie reopened is still marked as overlooked when it's found. If
  it was closed twice since it was last recorded, the mark has the later date.
- Each overlooked defect in a merger has its own mark, lowest number first. Those marks come before
  `[back after repair of D1]`. The growing list only shows them for the line of the latest rate.

### Repairs and replacements
- A repair that's a point, or only touches a defect's end, shares no length with it, so it's never
  partial.
- A repair's or a replacement's "previous inspection" is the bridge's, even if that one left the
  element out. A replacement on the day of an inspection came after it, so that inspection saw the
  old element.
- Repairs are in order of position by their starts, and then their ends. If one is written twice, the
  second finds its defects already covered. At one date and position, a row with no defect is last.
- A defect that's still unchecked after one replacement keeps that one, and gets no line or row for
  the next.
- Damage can be back before its repair is checked. The REPAIRS row says so, but the covered defect is
  open until it's checked, and only then counts as repaired, or as one that came back. Damage that
  came back before a replacement still counts.
- Whether damage is back goes by whole last known stretches, examined or not. Every return is marked,
  and not just the earliest. It keeps the number that it had then, even if it's absorbed later.
- Defects on the new element can be "near" one another, or "back after repair of" one another.
  "Back" takes the place of "new since replacement", as it does of "not there".

### Growth
- A defect that's measured smaller has negative growth. A merger that's smaller than its parts is
  marked.
- A year is 365.25 days. The latest rate runs from the last full measurement, and for a merger from
  the most recent of the dates that it uses for its parts. The overall rate runs from the first
  sighting.
- A defect is listed as growing if it's open and its latest or overall growth is above 0. Cracks come
  before corrosion, and each is ranked by its latest rate.
- Until a merger's growth is known, each of its parts is listed by its own rates, and an absorbed one
  is marked as merged. That one has `[repair not checked]` if the defect that absorbed it is covered,
  but only has `[partly repaired]` for its own past.
- Growth that reaches into a stretch that wasn't examined at the last measurement is counted, and
  marked, since some of it may be older. That mark, and `[ambiguous]`, stay on the defect in the
  list of growing ones, because its overall rate still depends on them.
