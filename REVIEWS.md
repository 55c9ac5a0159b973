# Reviews

## 2027-01-06: independent review
I read the spec, the code and its claims, and ran the built program on cases made by hand and on
thousands of generated series: unchanging and growing cracks, side by side and across, with
stretches skipped and positions off. I also tried extreme sizes and tolerances, odd dates, names and
labels, a pipe, a link, a folder, two files in one, and a file cut short. Nothing crashed.

In the examples, the tolerance is 50, a crack's size is its length unless it's given, and the whole
beam is examined unless it says otherwise.

### Bugs, worst first
All five are fixed, and each has a test.
1. **Another crack was joined across an unexamined gap.** Cracks at 1000..3000 and 1480 (300 mm).
   Then, with 1500..1600 skipped: 1000..1400, 1480 and 1600..3000. Both cracks are still there, but
   the report called the one at 1480 repaired, and gave the other "at least +100 mm". Cracks side by
   side also swapped pieces, which gave false growth and mergers, and ties for a piece weren't
   listed.
2. **A crack that was still recorded was called repaired.** Cracks at 1000..2000 and 1500 (80 mm).
   Then 1000..1400 and 1500. The first has been partly repaired, and keeps its history if the second
   isn't there. The report closed it, and called 1000..1400 new, with no doubt listed.
3. **A growing crack dropped off the list of growing defects.** 1000..1200 stays the same while
   1400..2000 grows to 1300..3000. Then only 0..1500 is examined, and shows 1000..1500. The growth of
   275 mm a year is still the last that's known, but the report listed nothing as growing.
4. **An overall rate lost its warning.** 800..1000, with only 0..1000 examined. Then 800..3000,
   twice. It may never have grown, but was listed at +250 mm a year with no mark.
5. **Old damage could pass for new.** A crack on an element that earlier files left out was listed
   as first seen, without "stretch not fully examined before".

README.md and `--help` also described the tolerance wrongly (the second item below), and are
corrected.

### For the owner to decide
The program did all of these at the time of the review. The owner has since decided each one, and
README.md and NOTES.md have today's rules.
- **A file that's cut short closes defects.** The first five lines of example/2025.txt, after
  2021.txt, report all three of Beam 1's defects as presumed repaired.
- **The tolerance is between two records.** A crack across at 1000 that's recorded at 950 and then
  1050 is presumed repaired and seen as new, with no mark that links the two.
- **A new crack can hide a merger.** 1000..1300 and 1400..1600, then 1000..1620 and 1450..1560. The
  report has +320 mm and -90 mm, with no doubt. If the first two merged, the growth is +120 mm.
- **A barely examined crack can be absorbed.** 800..980 and 1000..3000. Then only 0..1010 is
  examined, and the first is recorded at 820..1008 (180 mm). They're merged for good, on 10 mm of
  evidence.
- **A new defect that's joined across a gap isn't marked as unseen.** 1000..2000. Then, with
  1700..1800 skipped: 0..1600, 1610..1640 and 1900..1950. The last two are one new defect at
  1610..1950, which isn't in the unseen list.
- **A crack near the edge of what was examined can be closed.** One that's recorded at 990 but is
  really at 1010 is presumed repaired when 0..1000 is examined. NOTES.md has this as a settled rule.
- **Sizes don't settle a tie.** Two unchanged cracks at 1000, of 100 mm and 500 mm, are shown as
  +400 mm and -400 mm. Both are listed as ambiguous.
- **A long crack that 5,000 others cross takes 2 GB and 7 to 11 seconds.** Memory grows with the
  square of their number.

## 2027-01-06: second review, after repairs and replacements
I read the spec, the code and its claims, and ran the built program on:
- cases made by hand where partial measurements, mergers, repairs and replacements meet;
- 20,000 generated series with known growth, and 6,000 arbitrary ones with repairs and replacements.
  None crashed or counted growth across a replacement. In the 6,000, neither the order of a file's
  lines nor an old element's defects changed a new element's histories;
- wrong and boundary dates, control characters, a byte-order mark, other line ends and encodings, a
  link, a pipe, the same file twice, and 4,000 cracks with 2,000 gaps (0.4 seconds).

In the examples, the tolerance is 50 and inspections are on June 1. A crack's size is its length
unless it's given, and 0..6000 is examined unless it says otherwise.

### Bugs, worst first
Bug 1 is fixed, and bug 2 is now listed as ambiguous. The owner asked for no change on the rest of
this review.
1. **An absorbed crack's recorded length counts as fresh growth.**
   - Input: in 2019, 1000..1300 and 2000..2300. In 2021, with only 0..2290 examined, 1000..1300 and
     1320..2290. In 2023, 1000..2290.
   - Right: 1,270 mm was recorded in 2021 and 1,290 mm in 2023, so at most 20 mm is fresh since 2021
     (SPEC.md, rule 2). "+690 mm since 2019" would also be true.
   - Got: `merged with D2 (300 mm); fresh growth +690 mm since 2021-06-01 (+345.2 mm/yr)`, and that
     rate in the growing list, with no mark. NOTES.md's rules give this size and this date, but
     together they state something that the files rule out.
2. **A partly repaired crack that merges is called repaired, and its remainder is fresh growth.**
   - Input: in 2019, 1000..3000 and 3100..3300. In 2021, `repair crack 1000..2700 2020-01-01`, and a
     crack at 2700..3300.
   - Right: a merger with both histories, or at least a doubt (SPEC.md, rule 2). The unrepaired
     2700..3000 is still recorded, and only 100 mm is new. With an inspection between the repair and
     the merger, the program does show a merger and +100 mm.
   - Got: D1 is `presumed repaired` and `[near D2]`, though its repair is listed as `partial`. D2 has
     `+400 mm` (+199.9 mm/yr) with no mark. There's no merger and no ambiguous match. This follows
     README.md's step 3, but isn't among its limits.
3. **A second partial look wipes out growth that's already known.**
   - Input: in 2019, 2000..2300. In 2021, with only 0..2290 examined, 1320..2290. In 2023, with only
     1980..2290 examined, 1980..2290.
   - Right: it has still grown by at least 670 mm since 2019, as its 2021 line says. Nothing in 2023
     goes against that. If only 2000..2290 is examined and recorded then, the program keeps the 670.
   - Got: `overall at least +10 mm since 2019-06-01`. Both rates in the growing list fall from at
     least +334.8 to at least +2.5 mm/yr, so it ranks below a crack that grows by 5 mm a year.
4. **A closed crack is listed with a size that's out of date.**
   - Input: 2019 and 2021 as in bug 3. In 2023, nothing is recorded.
   - Right: it was at least 970 mm when it was last seen.
   - Got: `crack at 1320..2300  was 300 mm`, which is 2021's stretch with 2019's size.

### For the owner to decide
I ran each of these. All but the first are named in README.md or NOTES.md. The limits that were
settled after the first review aren't repeated.
- **A crack that grows up to unexamined ground counts as fully measured.** 680..830, and then 630..900
  with only 0..900 examined, is +120 mm with no "at least" and no mark. It may run on much further.
- **A partial repair can hide fast growth.** 1000..3000, a repair of 1000..2000, and then 2000..3900.
  The tip has moved 900 mm, but it shows -100 mm and isn't listed as growing.
- **Two repairs that together mend a crack hide its return.** 1000..2000, repairs of 1000..1500 and
  1500..2000, and then 1000..1900 five months later. It shows -100 mm and `0 came back`.
- **A crack that's gone can cancel a neighbor's growth.** 1000..3000 and one across at 2000 (300 mm),
  which is gone next time. When the first then grows to 3200, it shows a merger with -100 mm, and
  isn't listed as growing.
- **Parts that overlap by 10 mm spoil the overall rate for good.** 1000..1600, then 980..1310 and
  1300..1640, then 950..1700. It grew by 150 mm, but shows -190 mm overall, marked as ambiguous.
- **An untouched neighbor makes a good repair look failed.** 1000..2000 and one across at 2040
  (100 mm). The first is repaired a month before the second is recorded again. Both are `back`, at
  "at least +1178.2 mm/yr".
- **A replaced element's cracks can stay in the growing list** (NOTES.md's open question). If the new
  element isn't examined, even a crack that was presumed repaired is open and listed again. One at
  5500..5990 stays listed for good if the new element is 0..5995, though it lies inside that.
- **A true replacement date can be refused.** If 2021 didn't examine the element, 2023's
  `replaced 2020-01-01` exits with 1. The line has to be added to 2021's file.

## 2027-01-06: third review, where the second didn't look
The code is unchanged since the second review, so its four bugs stand and aren't repeated. I read the
spec, the code and its claims, and ran the built program on:
- cases made by hand where overlooked, long gone and new cracks meet, and where cracks overlap;
- 15,000 arbitrary series, with tolerances of 0, 50 and 150. None crashed. Growth and counts stayed
  the same when a series was moved to the largest positions, turned into corrosion, given an empty
  inspection or had its `examined` lines cut up. Repeating the last inspection found bug 4;
- 30,000 pairs of inspections measured from the other end, and 60,000 series of growing or merging
  cracks with a stretch skipped, which found bug 3;
- wrong tolerances, a full disk, comments and invisible characters in names, 1,000 overlapping cracks
  (1 second) and 20,000 cracks on one element (1.4 seconds).

In the examples, the tolerance is 50, and inspections are on June 1 of 2019, 2021 and 2023. A crack's
size is its length unless it's given, and 0..6000 is examined unless it says otherwise.

### Bugs, worst first
Bugs 1 and 2 are fixed. Bug 3 is now listed as ambiguous, and so is a crack that's gone and takes a
neighbor's record, below. The owner asked for no change on the rest. At the time, each bug followed
README.md's steps, and in none was a match listed as ambiguous.
1. **An overlooked crack loses its history to a small new one.**
   - Input: in 2019, 1000..3000. In 2021, only a crack across at 2900 (80 mm). In 2023, that one and
     1000..4000.
   - Right: the long crack keeps its history, and has grown by 1,000 mm (rule 13), or at least there's
     a doubt. If 2021 records nothing, the program does give +250.0 mm/yr.
   - Got: D1 becomes the 80 mm crack, with `-1920 mm` and no mark. The 3,000 mm crack is `first seen`
     in 2023, and nothing is listed as growing.
   - Its earlier size can also be fresh growth. 1000..3000, then only 3020..3100, then 1000..3100
     gives `+2020 mm since 2021-06-01`, and +1010.7 mm/yr in the growing list, with no mark.
2. **Overlapping cracks that grow into one aren't merged, and one is called repaired.**
   - Input: in 2019, 1000..3000 and 2400..3500, whose ends run side by side. In 2021, 1000..3500.
   - Right: a merger with both histories and no fresh growth, or at least a doubt (SPEC.md, rule 2).
     The one crack has just the ground that the two had. If the second starts at 2600, the program
     does show a merger.
   - Got: D2 is `presumed repaired` and `[near D1]`, though all of its stretch is still cracked. Its
     last 500 mm is D1's growth, at +249.8 mm/yr with no mark.
3. **A merger beside an unexamined gap is missed, and the absorbed length is fresh growth.**
   - Input: in 2019, 1000..2000 and 2100..3320. In 2021, with 2600..3300 skipped, 1000..2600. The
     second crack's far tip isn't seen, since 2019 put it 20 mm too far, which is within the tolerance.
   - Right: a partly examined merger (SPEC.md, rule 2). 2100..2600 was already cracked, so only 100 mm
     is new. If 2019 has 2100..3300, the program does show that merger.
   - Got: D1 has `+600 mm` as a full measurement, and +299.8 mm/yr in the growing list, with no mark.
     D2 is `not recorded, but its stretch was only partly examined`.
4. **A crack is called "not there" on a date when it was recorded.**
   - Input: in 2019, 1000..3000. In 2021, 1000..2400, 2400..3000 and one across at 2700 (100 mm). In
     2023, the same three lines.
   - Right: nothing changed. README.md warns that true parts can stay apart, but even then the report
     shouldn't deny a line of 2021's file.
   - Got: `crack at 2400..3000  600 mm [not there on 2021-06-01]` among the new defects, and
     `-600 mm` for D1, whose 2021 line has both parts.

### For the owner to decide
I ran each of these. They follow from the rules in README.md or NOTES.md, but for the last.
- **A crack can double and never be listed as growing.** 1000..2000, then 2000..3000 with only
  2000..6000 examined, then 1000..3000. It shows a new defect, a merger and `overall 0 mm`. So it does
  if 2021 examines everything, and writes the crack down as 1000..2000 and 2000..3000.
- **A crack that's gone can take an unchanged neighbor's record.** Cracks across at 1000 (100 mm) and
  1040 (900 mm). The first is gone in 2021, and 2023 adds one at 1080 (60 mm). The first is then
  "overlooked" with +800 mm, and the second has -840 mm, with no doubt listed.
- **A crack that's gone can hide a failed repair.** 1000..2000 and 2040..2200. The first has a repair,
  and both are gone in 2021. In 2023, 1550..2000 lies wholly inside the repair, but is the second
  crack, "overlooked". The repair stays `checked`, with `0 came back`.
- **A quick second visit upsets the ranking.** If it's a week later, 5 mm of difference is
  +260.9 mm/yr, and ranks above a crack that grew by 1,000 mm in the two years before.
- **Names that look alike can be different elements.** `element Beam 1 # north`, or `Beam 1` with a
  pasted zero-width space, isn't `Beam 1`. Its cracks are new, and the old ones are unseen.
- **One odd line end can close a crack.** A lone carriage return, form feed or U+2028 after a crack
  makes the next line part of its label. The crack on that line is presumed repaired.
