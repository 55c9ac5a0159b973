# Defect Progression Tracker

`defects` follows cracks and corrosion through a bridge's inspections. It matches them by element
and position, never by the inspectors' labels, and reports growth, mergers, doubtful matches and
damage that nobody went back to look at.

    stet build -o tmp/defects
    tmp/defects --tolerance 50 example/*.txt

The tolerance is how far a recorded position may be off, in mm. Name the files in any order. The
report begins like this, and ends with every defect's history (test/example.out has all of it):

    Mill Lane: 3 inspections from 2021-05-12 to 2025-05-20, tolerance 50 mm
    5 open defects (1 wholly or partly unseen), 1 merged into others, 1 presumed repaired, 1 ambiguous match

    GROWING, FASTEST FIRST
                                                         latest       overall  measured
      D1  Beam 1        crack at 1180..1850         +56.0 mm/yr   +54.7 mm/yr  2025-05-20
      D4  Pier 2        crack at 380..960           +38.9 mm/yr   +38.9 mm/yr  2023-06-02  [unseen]
      D5  Deck panel 4  crack at 986                +10.2 mm/yr    +7.5 mm/yr  2025-05-20  [ambiguous]
      D3  Beam 1        corrosion at 11380..11900  +76.3 cm2/yr  +59.7 cm2/yr  2025-05-20

    FIRST SEEN AT THE LAST INSPECTION
      D7  Deck panel 4  crack at 1025  290 mm [not there on 2023-06-02] [near D5] [ambiguous]

    UNSEEN AT THE LAST INSPECTION, STILL OPEN
      D4  Pier 2  crack at 380..960  not examined; last recorded 2023-06-02

    MERGERS
      D1  Beam 1  2025-05-20  merged with D2 (260 mm); fresh growth +110 mm since 2023-06-02 (+56.0 mm/yr)

    AMBIGUOUS MATCHES
      D5  Deck panel 4  2025-05-20  could equally be the crack at 1025 (290 mm, DP4-b), which is listed as D7

It exits with 0 after a report, 1 for a mistake in the files, 2 for a wrong option or a file that
can't be read, and 3 if the report couldn't be written.

## An inspection file
Each inspection is a UTF-8 text file, with its own date.

    bridge Mill Lane
    date 2025-05-20

    # A line that begins with # is a comment.
    element Beam 1
    examined 0..4000
    examined 4500..12000
    crack 1180..1850 690mm B1-a
    crack 3000 240mm
    corrosion 11380..11900 560cm2 at the bearing plate

- A position is in whole mm from the start of the element. It's a stretch, `FROM..TO`, or one point,
  as for a crack that runs straight across. To keep an element's faces apart, give each its own
  name, such as `element Beam 1 soffit`.
- `examined` lists what was actually looked at, and every defect has to lie inside that. An element
  that's left out, or has no `examined` line, wasn't examined.
- A crack's size is its length in `mm`, and corrosion's is its area in `cm2`. The rest of the line
  is the inspector's label, which is only shown.

## A defect that's recorded in parts
Inspectors may write one crack, or one patch of corrosion, down in lengths. These are joined before
anything is matched.
- A finding is a **possible part** of a known open defect of its kind if it's a stretch, not a point,
  and its middle lies in that defect's last known stretch, ends included. Its middle must also be
  further than the tolerance from every other open defect of that kind on the element.
- If a defect has two or more possible parts and no two overlap, they're one finding. They may touch,
  or be any distance apart. If any two overlap, this rule joins none of them.
- Then, where a known defect runs right through an unexamined gap, the pieces that end within the
  tolerance of the gap's two edges are joined, whether or not they're possible parts.

The joined finding runs from the first start to the last end. Its size is the total, and its labels
are joined by ` + ` in order of position. It's matched, merged and measured like any other, and is a
partial measurement of its known defect if some of it wasn't examined. Its line is marked with the
number of recorded parts:

    2021-06-01  980..1640   640 mm  a + b  +40 mm since 2019-06-01 (+20.0 mm/yr) [in 2 parts]

**The rule's limit.** The files can't always tell one defect in parts from two defects, so it can be
wrong either way.
- Separate defects within a known one's stretch are joined if they don't overlap, as when the middle
  of a crack was repaired. A new one there then counts as the old one's growth.
- True parts stay apart if they overlap. So does one that's a point, or whose middle is beyond the
  last known stretch or near another defect, and so do the parts of a defect that's seen for the
  first time. The report may then show shrinkage and a new defect, and later a merger.

## How defects are matched
1. **Candidates.** A finding may be a known defect if they're the same kind, on the same element,
   and no further apart than the tolerance. Only the examined part of the defect counts. If some
   candidates come within the tolerance of its middle, the others are dropped. A fragment, which is
   under half the length of a defect that's over twice the tolerance long, is dropped too if another
   candidate covers the defect from end to end, within the tolerance. It's kept if some other known
   defect that isn't a fragment already lay on the middle.
2. **Scores.** Both stretches are widened by the tolerance, and a candidate scores the percentage by
   which they overlap. A point and a stretch that's over twice the tolerance long score at most 50,
   which is less than any two points do. The one-to-one pairing with the highest total wins.
3. **Mergers.** A defect that's left over has merged into a finding that has spread over its middle.
   It has also merged if the finding comes within the tolerance of its middle, and is nearer in size
   to the two defects together than to the larger one. The oldest defect keeps its number, and fresh
   growth is the new size less all the earlier sizes.
4. **Ties.** If another pairing comes within 5 points, its matches are listed as ambiguous. So is
   a merger that only one of the two pairings would give, or that would be made if the defect weren't
   matched to a finding under half its length. The histories follow the best pairing and mark the
   lines in doubt, and a defect that lost stays open.
5. **The rest.** A defect that wasn't recorded is presumed repaired only if all of its stretch was
   examined. Otherwise it stays open, as unseen. If only part of a defect could be measured, its
   growth is given as "at least" or as unknown.

## What's proved, and what's tested
These are proved of the functions that match defects and add to their histories:
- A defect that nobody looked at is never matched or merged. One that is matched or merged is within
  the tolerance of its finding.
- An unmatched defect is closed exactly when every millimetre of it was examined and it didn't lose
  a tie. If none of it was examined, it stays open and is marked as unseen.
- A merger keeps every history that it's given. Its growth is the new size less the sizes of all its
  parts, so cracks that merely add up show no growth.
- A partial measurement of a known defect never becomes the size that later growth is counted from.
- The test for a possible part accepts exactly the findings that the rule above describes.
- Joining parts, and pieces across an unexamined gap, doesn't change the total recorded size.

The rest is only tested: reading the files, passing each element's defects to those functions,
choosing which possible parts and pieces to join, choosing the best pairing, finding ties and
mergers, the rates, and the report's text. Joining is compared with a plain version of the rule,
pairings and ties with a search of every pairing, and whole series with a simulated cracking beam.
That beam has to show the same growth whether its defects are written down whole or in parts.

Thirty inspections of 20,000 defects take about 2 seconds and 600 MB. Memory grows with the square
of the longest chain of defects that are each within the tolerance of the next: 2,000 take 400 MB.
