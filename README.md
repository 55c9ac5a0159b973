# Defect Progression Tracker

`defects` is a command for bridge engineers who need to know which damage is getting worse. It reads
a bridge's inspection files, and follows each crack and patch of corrosion from one inspection to the
next. It reports how fast each is growing, which have grown together, which were repaired, and which
nobody went back to look at.

Inspectors' labels change between visits, so it matches defects by element and position. Where two
matches are equally plausible, it says so.

## Running it
From the top of this project, build the command and run it on the three files in example/:

    stet build -o tmp/defects
    tmp/defects --tolerance 50 example/*.txt

The tolerance is how far two records of one position may differ, in mm. So if each may be 25 mm off
either way, give 50. You can name the files in any order. The report begins like this:

    Mill Lane: 3 inspections from 2021-05-12 to 2025-05-20, tolerance 50 mm
    5 open defects (1 wholly or partly unseen), 1 merged into others, 1 presumed repaired, 1 ambiguous match

    GROWING, FASTEST FIRST
                                                         latest       overall  measured
      D1  Beam 1        crack at 1180..1850         +56.0 mm/yr   +54.7 mm/yr  2025-05-20
      D4  Pier 2        crack at 380..960           +38.9 mm/yr   +38.9 mm/yr  2023-06-02  [unseen]
      D5  Deck panel 4  crack at 986                +10.2 mm/yr    +7.5 mm/yr  2025-05-20  [ambiguous]
      D3  Beam 1        corrosion at 11380..11900  +76.3 cm2/yr  +59.7 cm2/yr  2025-05-20

    FIRST SEEN AT THE LAST INSPECTION
      D7  Deck panel 4  crack at 1025  290 mm [not there on 2023-06-02] [near D5] [ambiguous]

    UNSEEN AT THE LAST INSPECTION, STILL OPEN
      D4  Pier 2  crack at 380..960  not examined; last recorded 2023-06-02

    MERGERS
      D1  Beam 1  2025-05-20  merged with D2 (260 mm); fresh growth +110 mm since 2023-06-02 (+56.0 mm/yr)

    AMBIGUOUS MATCHES
      D5  Deck panel 4  2025-05-20  could equally be the crack at 1025 (290 mm, DP4-b), which is listed as D7

The program numbers the defects D1, D2 and so on, and a mark in brackets says what to know before
trusting a line. The report ends with every defect's history, and test/example.out has all of it.

The command exits with 0 after a report, 1 for a mistake in the files, 2 for a wrong option or a file
that can't be read, and 3 if the report couldn't be written.

## Writing an inspection file
Each inspection is a UTF-8 text file, with its own date. An element is one beam, pier or deck panel.

    bridge Mill Lane
    date 2025-05-20

    # A line that begins with # is a comment.
    element Beam 1
    examined 0..4000
    examined 4500..12000
    crack 1180..1850 690mm B1-a
    crack 3000 240mm
    corrosion 11380..11900 560cm2 at the bearing plate
    repair crack 5000..5900 2024-09-15 resin injection

- A position is in whole mm from the start of the element. It's a stretch, `FROM..TO`, or one point,
  as for a crack that runs straight across. To keep an element's faces apart, give each its own
  name, such as `element Beam 1 soffit`.
- `examined` lists what was actually looked at, and every defect has to lie inside that. An element
  that's left out, or has no `examined` line, wasn't examined.
- A crack's size is its length in `mm`, and corrosion's is its area in `cm2`. The rest of the line
  is the inspector's label, which is only shown. Crack width and section loss aren't tracked.
- A `repair` has a kind, a position, a date and an optional label. The position may be a point, and
  needn't have been examined. The date must be before this inspection, and not before the previous
  one.
- `replaced 2020-09-15 new precast panel` says that the whole element was replaced. Its date follows
  the rules for a repair's, and its label is optional. An element has at most one in a file.

**Three mistakes in a file go unnoticed.**
- A file needs no `end` line, so one that's cut short at the end of a line is accepted. The defects
  that are lost from its last element may be presumed repaired.
- A lone carriage return, form feed or U+2028 doesn't end a line. The next crack then becomes part
  of a label, and may be presumed repaired.
- A misspelled element is a different one, so its old defects are unseen and its findings are new.
  `Pier1` isn't `Pier 1`, and nor is `Pier 1 # north`, or `Pier 1` with a zero-width space in it.

## What's proved, and what's only tested
A **finding** is what one inspection recorded, and a **defect** is the damage that's followed through
them all. A defect is **open** until it's closed, either as repaired or, if it has just gone, as
presumed repaired. When two defects grow into one, that's a **merger**, and the older absorbs the
other. The numbers in parentheses are the rules in NOTES.md that a line bears on, and it may prove
only part of a rule.

The proofs start from the inspections as they were read, and end at the histories and ambiguous
matches that the report is made from. They don't show that a run finishes.

**These are proved for every inspection of any series.**
- No history is lost. Each open defect is found again, absorbed or recorded as absent, and keeps its
  history. The same goes for a presumed repaired one that's matched, merged, listed as ambiguous or
  covered by a repair. Any other closed defect is left alone (6, 11).
- For each kind and date, the sizes in the histories add up to the sizes in the files, and no defect
  is in the histories twice (6).
- A defect is only closed if it isn't listed as ambiguous, and its ground was examined. That's all of
  its last known stretch, and whatever was examined within the tolerance of it when it was last
  recorded. If none of an open defect was examined, or its element is left out, it stays open as
  unseen (1, 3).
- A defect is only matched or merged if somebody looked at some of it, and with a finding of its own
  kind that's within the tolerance (1, 4).
- Growth is the new size less the last fully measured sizes of the defect and of all that were found
  to have merged with it. In a merger, a larger partial measurement since then takes the place of
  that size. So a merger's fresh growth includes no size that one of its defects was recorded with
  at or since its last full measurement (2, 11).
- A known defect becomes covered just when one of the file's repairs covers it, or the file replaces
  its element. From then on it's never found again or absorbed, and its rates don't change. Only a
  covered defect closes as `repaired` (1, 10).
- The inspections are sorted into one order, by date, however the files are named (5).

**These are only tested.**
- The tests check that matching picks the best pairing, and that its rules give the true growth and
  mergers on a simulated beam. The files can't always settle what happened, so **a match can be
  wrong**. Each rule below gives its limits.
- They check that the right parts of a defect are joined, and that labels, the order of a file's
  lines and the other elements change nothing (4, 5, 7).
- They check how files are read and names are compared, the date that growth counts from, the rates,
  the marks, which defects are listed as growing, and the report's text.
- They check two things that the proofs above rely on. A new defect starts with its recorded position
  and size, and isn't covered. A measurement is judged full or partial by the stretches that its own
  file lists as examined.

The rest of this page has the rules in detail, and then what's proved and tested of each.

## How defects are matched
At each inspection, the file's repairs are applied, and any parts of one defect are joined. Later
sections describe both. The findings are then matched to the **tracked** defects, which are those
that are open or presumed repaired, and that no repair covers. There are five steps.

1. **Candidates.** A finding may be a tracked defect if they're the same kind, on the same element,
   and no further apart than the tolerance. Only the examined part of the defect counts. A
   **fragment** is a finding under half the length of a defect that's over twice the tolerance long.
   - A fragment is **ruled out** if it shares no length with the defect and has under half the size
     that the defect's growth counts from. A point shares no length.
   - If a candidate that isn't a fragment comes within the tolerance of the defect's middle, those
     that don't come that near are dropped. Fragments are dropped too if it covers the defect from
     end to end, within the tolerance, unless another known defect that isn't a fragment already lay
     on the middle.
2. **Scores.** Both stretches are widened by the tolerance, and a candidate scores the percentage by
   which they overlap. A point and a stretch that's over twice the tolerance long score at most 50,
   which is less than any two points do. The one-to-one pairing with the highest total wins. If
   several have exactly that total, it's one whose matches have the least total change in size,
   ignoring sign. The others are still listed as ties.
3. **Mergers.** A defect that's left over has merged into a candidate that's matched to another
   defect in any of three cases.
   - The finding **newly covers its middle**, which the finding's own defect didn't.
   - The finding comes within the tolerance of its middle, and is nearer in size to the two defects
     together than to the larger one.
   - The finding has spread onto it, and covers its examined part from end to end, within the
     tolerance. A matched finding has **spread onto** another defect if it covers more than the
     tolerance of that defect's last known stretch, counting only examined ground outside the
     matched defect's.

   The oldest defect keeps its number, and fresh growth is the new size less all the earlier sizes. A
   **sliver** is a partly examined defect whose examined lengths total at most the tolerance. It may
   be matched, but it neither absorbs nor is absorbed at that inspection. The defect that would have
   been absorbed stays open.
4. **Ties.** The histories follow the best pairing and mark the lines in doubt, and a defect that
   lost stays open. Matching lists a defect as ambiguous with a finding in eight cases.
   - They're matched in another pairing that comes within 5 points, unless it's the same merger
     either way round.
   - The finding scores within 5 points of the one that absorbed the defect, and could have absorbed it too.
   - They would have merged, but for a sliver.
   - They merge in only one of two pairings that tie, or would merge if the defect weren't matched to
     a finding under half its length.
   - The finding went to a presumed repaired defect, but is nearer to this one in size (see
     "Overlooked defects").
   - The defect is left over, and the finding is a new one within the tolerance of it.
   - The defect is matched, and a neighbor's finding newly covers its middle. Ends count as covering,
     and only examined parts count. That doesn't apply if the defect or that finding is a point.
   - The defect is neither matched nor merged, and the finding has spread onto it, whether or not it
     was partly repaired.
5. **The rest.** A defect that wasn't recorded is presumed repaired only if all of its stretch was
   examined, and so was the ground within the tolerance of it. Only ground that was examined when it
   was last recorded counts, so a defect at an element's end can still close. Otherwise it stays
   open, as wholly or partly unseen. If only part of a defect could be measured, its growth is given
   as "at least" or as unknown.

A merger's earlier sizes are those that each defect's growth counts from. But if a partial
measurement since a defect's last full one showed more, the merger uses that size and date for it:
the largest, and of equal ones the latest. That goes for the defect that keeps its number too, and
for the size after "merged with". Overall growth still counts from first sightings.

### The limits of matching
- **Position can't always tell a new crack from a known one.** If a crack is absorbed just as a new
  one that's at least half as long appears on its middle, the new one takes its history. The merger
  is then only listed as ambiguous, where step 4 says so.
- **Not every small finding is ruled out (step 1).** A new defect can still take an overlooked one's
  history, with no warning, if it shares any length with it, has half its size or isn't a fragment.
  And if all that's left of a defect is written down as a small point, or just beyond its tip,
  that's listed as a new defect, and as ambiguous with the old one.
- **Overlapping defects can hide growth (step 3).** If one is gone and its neighbor grows over all
  of its stretch, that's shown as a merger, which hides the growth. Length that the two had side by
  side is subtracted twice, so a real merger can be `[smaller than its parts]` and hide growth too.
  A defect whose middle lay on its neighbor, and that reached no more than the tolerance beyond it,
  merges only if the sizes show it. Otherwise it can still be presumed repaired.
- **Spreading onto a defect is only a warning (step 4).** A remainder that the neighbor has taken in
  still counts as the neighbor's growth. The warning is given once: if the next inspection records
  the same, that ground is the neighbor's, and the defect is presumed repaired. A remainder of at
  most the tolerance gives no warning, and a defect that's really gone may get one.

### The limits of growth
- In a merger, a partial measurement is only a lower bound, and several aren't added up. So what grew
  out of sight still counts as fresh, and may be older than the date that's shown. One that was too
  large hides fresh growth.
- A second, smaller partial measurement lowers a known "at least" growth.
- The GONE row has the last full size, even after a larger partial measurement.
- A crack that grows up to unexamined ground counts as fully measured, though it may run on.
- If a crack's new length is first recorded by itself, that's a new defect. Their merger then shows
  no growth, so a crack can double and never be listed as growing.
- A quick second visit upsets the ranking. A week later, 5 mm of difference is over 260 mm a year.

## Overlooked defects
A presumed repaired defect takes part in later joining, matching, mergers and ties, just like an open
one. If it's matched, merged or listed as ambiguous, it's open again. Otherwise it stays as it is,
with no new line. The line that finds or absorbs it has the date when it was closed:

    2023-06-01  900..1800   900 mm    +600 mm since 2019-06-01 (+150.0 mm/yr) [D1 overlooked on 2021-06-01]

It may really be gone, and the finding a neighbor's. So when it's matched, each open defect that has
that finding as a candidate, hasn't merged into it and is strictly nearer to it in size is listed as
ambiguous with it. That goes by their states before this inspection, and the sizes that their growth
counts from. The pairing doesn't change.

**The limits.** That's only a warning, so the histories and rates still follow the pairing.
There's none if the neighbor is no nearer in size, as when it has grown a lot, or if both defects
were open or both presumed repaired. One that's gone is still open if it lost a tie when it went
missing. A defect that really was overlooked may get one.

## A defect that's recorded in parts
Inspectors may write one crack, or one patch of corrosion, down in lengths. These are joined before
anything is matched.
- A finding is a **possible part** of a tracked defect of its kind if it's a stretch, not a point,
  and its middle lies in that defect's last known stretch, ends included. Its middle must also be
  further than the tolerance from every other tracked defect of that kind on the element.
- If a defect has two or more possible parts and no two overlap, they're one finding. They may touch,
  or be any distance apart. If any two overlap, this rule joins none of them.
- Then, where a known defect runs right through an unexamined gap, its pieces that end within the
  tolerance of the gap's two edges are joined, whether or not they're possible parts. A point is
  never such a piece, and neither is a finding that belongs to another defect.

The joined finding runs from the first start to the last end. Its size is the total, and its labels
are joined by ` + ` in order of position. It's matched, merged and measured like any other, and is a
partial measurement of its known defect if some of it wasn't examined. Its line is marked with the
number of recorded parts:

    2021-06-01  980..1640   640 mm  a + b  +40 mm since 2019-06-01 (+20.0 mm/yr) [in 2 parts]

**The limits.** The files can't always tell one defect in parts from two defects, so the rule can be
wrong either way.
- Separate defects within a known one's stretch are joined if they don't overlap, as when the middle
  of a crack was repaired. A new one there then counts as the old one's growth.
- True parts stay apart if they overlap. So does one that's a point, or whose middle is beyond the
  last known stretch or near another defect, and so do the parts of a defect that's seen for the
  first time. The report may then show shrinkage and a new defect, and later a merger. The overall
  rate then stays wrong for good.
- A part that was joined once can be marked "not there" next time, if a crack across it stops the
  joining.
- Cracks that run side by side, with inexact positions, can swap pieces across an unexamined gap,
  and nothing is listed as ambiguous.

## Repairs
A file's repairs apply before its findings, in order of date and then position. Each is judged alone,
so two that each mend half of a crack are both partial.
- A repair **covers** each tracked defect of its kind and element whose last known stretch lies
  inside its own, widened by the tolerance, ends included. Later repairs, joining, matching, mergers
  and ties all ignore that defect.
- A covered defect closes as `repaired` once an inspection examines the ground in step 5. Until then
  it's open and wholly or partly unseen, and its rows in the growing and unseen lists end
  `[repair not checked]`.
- A repair is **partial** if it shares some length with a tracked defect without covering it. The
  defect is tracked as before, so it may seem to shrink. In the growing list it's marked
  `[partly repaired]` from then on, and so is a defect that absorbs it.
- Either way, the defect's history gets a line on the repair's date.
- A covered defect's damage is **back** if a new defect of its kind appears within the tolerance of
  it. That line is marked `[back after repair of D1]`, in place of "not there", "not fully examined"
  and "near". It's also back if a finding covers its middle, none of the defects that the finding
  continues did, and neither it nor the finding is a point. That line gains the same mark.

The REPAIRS section has a row for each repair and each defect that it covers or partly covers:

    D1  Beam 1  2020-09-15  crack at 1000..1900  back as D2 by 2021-06-01 (at least +564.1 mm/yr)

A row gives the first of these that applies: `partial`, the earliest return, `checked` with its date,
or `not checked`. If the return is a new defect, the rate is its size over the time since the repair.
A repair that has no such defect gets one row, `covers no known defect`. If there's any repair line,
the totals gain a count such as `1 repaired (0 came back)`. Those that came back have the status
`repaired, back as D2`.

**The limits.**
- A repair covers close neighbors too. Every defect of its kind that lies inside its widened stretch
  is covered, even if nobody touched it. If that's recorded again, it shows as damage that's back.
- An unrecorded repair looks like an oversight. Damage that returns there continues the old history,
  so it may show as shrinking, and a neighbor that absorbs the old defect shows too little growth.
- A partial repair can hide growth at the other tip, since only the change in size is counted.
- Two partial repairs that together mend a crack hide its return. It continues the old history.
- A presumed repaired neighbor can hide a failed repair. Damage that's back may be matched to that
  neighbor as overlooked, and the repair then stays `checked`.

## Replaced elements
A `replaced` line is a repair that covers every tracked defect on its element, of both kinds. It
applies among the file's repairs by date, after any of the same date, so a defect that a repair
already covers keeps that repair. The histories, the REPAIRS section and the totals show it like any
other repair:

    D1  Panel 4  2020-09-15  element replaced  checked 2021-06-01

- The old defects close as `repaired` at that inspection, **if it examined their ground**, as in
  step 5. So list the new element's `examined` stretches too. A defect whose ground was skipped is
  open, unseen and `not checked` until a later inspection examines it.
- Checked or not, an old defect is never matched again, and nothing on the new element is marked as
  near it or as back after its repair.
- A defect that's first seen afterward is marked `[new since replacement on 2020-09-15]`, with the
  latest replacement's date, in place of "not there" or "not fully examined". It's still marked "not
  there" if an earlier inspection examined all of its stretch on the new element. The first
  inspection's lines have no marks.

**The limits.**
- An old defect can stay in the growing list until it's checked, even one that was presumed repaired.
  If the new element is shorter, one that's beyond its end or near it stays open until a file lists
  that ground as examined.
- A true date is refused if it's before the previous inspection, even if that one didn't examine the
  element. Add the line to the first file that's dated after it.

## The proofs and tests in detail
**These are proved of matching, once parts have been joined.**
- A defect doesn't become presumed repaired while a finding within the tolerance of it is listed as
  new. That's listed as ambiguous instead (3).
- A defect that's neither matched nor merged is listed as ambiguous with each finding that has
  spread onto it, and so isn't presumed repaired (12).
- No defect is matched to a small fragment that step 1 rules out, or merged into one (9, 11).
- A matched defect is listed as ambiguous with each neighbor's finding that has newly covered its
  middle, as in step 4, and that rule lists nothing else (3).
- No sliver (step 3) absorbs or is absorbed (8).
- A defect is only absorbed by the rule in step 3. Where that rule holds, the defect is absorbed,
  unless it was matched to some other finding, or a merger with a sliver in it is listed as ambiguous
  instead (2). **That rule can miss a real merger**, as after a partial repair. That's then at most
  listed as ambiguous.
- If two defects score within 5 points for one finding, or two findings for one defect, and the loser
  is left unmatched, that's listed as ambiguous. So are two findings that score within 5 points to
  have absorbed one defect. Two defects that would merge whichever of them won aren't listed (3).
- If a presumed repaired defect is matched, each open one that's strictly nearer to that finding in
  size is listed as ambiguous with it, unless it has merged into it (3). That this rule lists
  nothing else is only tested.

The last three don't promise a merger or a listing for a finding that's no candidate, that's a
fragment of the defect, or that's at its tip while another is on its middle. They also take the
scores as given. Of the scores, it's only proved that equal stretches get 100, two points get over
50, and neither side is favored.

**Of joining, it's proved** that the possible parts are exactly those that the rule describes, and
that joining doesn't change the total size (6, 7). That the right findings are joined is only tested.

**Of recording ties, it's proved** that each tie that matching found is recorded as ambiguous. So is
each that joining found, unless that match was made. That step records no others (3).

**Of a measurement that's judged partial, it's proved** that only a merger can make later growth
count from it.

**It's checked on every call** that a finding has at most one matched defect, and a defect at most
one matched finding. The solvers that give the pairing have no proof, and the program stops if one
breaks that.

**These are only tested.**
- A search of every pairing checks that the pairing is the best one, that sizes only settle exact
  ties and hide none (9), and the ties that run through a chain of matches. Mergers that depend on a
  tie are checked by matching the same cracks in both orders.
- Generated series check that a defect is only ambiguous with a finding that's within the tolerance
  of it (3).
- The simulated beam has positions that are off by up to half the tolerance, and cracks that run
  across it. Where stretches are skipped, the test is only that no crack is closed, shrinks or is new
  twice.
- A plain version of the rule checks which possible parts and pieces are joined. The beam has to show
  the same growth whole or in parts, with and without unexamined stretches (7).
- Cracks that run side by side through an unexamined gap have to keep their own pieces, or be listed
  as ambiguous (3). That test has exact positions and no growth.
- An overlooked crack has to be the one that's matched or merged, so that none of its length is new
  or fresh growth (11). That beam is fully examined, and has exact positions.
- Drawn pairs of defects of both kinds check that an overlooked defect keeps its history beside a
  small new one (11), that two overlapping defects that grow into one are merged (2), and that one
  that's gone doesn't take a steady neighbor's record without a warning (3).
- Plain versions of the rules check the date that each growth counts from, which repair or
  replacement is listed for which defect, which repairs are partial, when damage is back and when
  it's new since a replacement.
- A repair or a replacement has to be refused if it's older than the previous inspection. The code
  that reads its line is proved to refuse a date that's too late.
- A new element has to be matched, measured and marked as if the old one had had no defects, and a
  replacement has to change nothing on another element (4).

## Time and memory
Thirty inspections of 20,000 defects take about 2 seconds and 600 MB, or 7 seconds and 1.4 GB if
every element is replaced each time. Memory grows with the square of the largest group of defects
that are linked by being within the tolerance of one another, such as a long crack and all that
cross it. 2,000 take 400 MB, and 5,000 take 2 GB. Overlapping defects are slower if the element also
has thousands of `examined` lines: 600 of them with 2,000 lines take about 8 seconds.

## Finding your way in the code
In src/, inspections.stet reads a file, tracking.stet follows the defects through the series, and
report.stet and its parts write the text. Steps 1 to 4 of matching are candidates.stet, scores.stet,
mergers.stet and ties.stet, which matching.stet calls in turn. Step 5 and growth are in defects.stet,
and parts are joined in pieces.stet.

The tests are filed by rule, with whole reports in the files that end in `_reports.tests`. They share
helpers.tests and generators.tests. To check a change, run `stet prove --thorough` and then
`stet test --thorough --scripts`.
