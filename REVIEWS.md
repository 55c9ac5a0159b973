# Reviews

## 2027-01-06: independent review
I read the spec, the code and its claims, and ran the built program on cases made by hand and on
thousands of generated series: unchanging and growing cracks, side by side and across, with
stretches skipped and positions off. I also tried extreme sizes and tolerances, odd dates, names and
labels, a pipe, a link, a folder, two files in one, and a file cut short. Nothing crashed.

In the examples, the tolerance is 50, a crack's size is its length unless it's given, and the whole
beam is examined unless it says otherwise.

### Bugs, worst first
All five are fixed, and each has a test.
1. **Another crack was joined across an unexamined gap.** Cracks at 1000..3000 and 1480 (300 mm).
   Then, with 1500..1600 skipped: 1000..1400, 1480 and 1600..3000. Both cracks are still there, but
   the report called the one at 1480 repaired, and gave the other "at least +100 mm". Cracks side by
   side also swapped pieces, which gave false growth and mergers, and ties for a piece weren't
   listed.
2. **A crack that was still recorded was called repaired.** Cracks at 1000..2000 and 1500 (80 mm).
   Then 1000..1400 and 1500. The first has been partly repaired, and keeps its history if the second
   isn't there. The report closed it, and called 1000..1400 new, with no doubt listed.
3. **A growing crack dropped off the list of growing defects.** 1000..1200 stays the same while
   1400..2000 grows to 1300..3000. Then only 0..1500 is examined, and shows 1000..1500. The growth of
   275 mm a year is still the last that's known, but the report listed nothing as growing.
4. **An overall rate lost its warning.** 800..1000, with only 0..1000 examined. Then 800..3000,
   twice. It may never have grown, but was listed at +250 mm a year with no mark.
5. **Old damage could pass for new.** A crack on an element that earlier files left out was listed
   as first seen, without "stretch not fully examined before".

README.md and `--help` also described the tolerance wrongly (the second item below), and are
corrected.

### For the owner to decide
The program did all of these at the time of the review. The owner has since decided each one, and
README.md and NOTES.md have today's rules.
- **A file that's cut short closes defects.** The first five lines of example/2025.txt, after
  2021.txt, report all three of Beam 1's defects as presumed repaired.
- **The tolerance is between two records.** A crack across at 1000 that's recorded at 950 and then
  1050 is presumed repaired and seen as new, with no mark that links the two.
- **A new crack can hide a merger.** 1000..1300 and 1400..1600, then 1000..1620 and 1450..1560. The
  report has +320 mm and -90 mm, with no doubt. If the first two merged, the growth is +120 mm.
- **A barely examined crack can be absorbed.** 800..980 and 1000..3000. Then only 0..1010 is
  examined, and the first is recorded at 820..1008 (180 mm). They're merged for good, on 10 mm of
  evidence.
- **A new defect that's joined across a gap isn't marked as unseen.** 1000..2000. Then, with
  1700..1800 skipped: 0..1600, 1610..1640 and 1900..1950. The last two are one new defect at
  1610..1950, which isn't in the unseen list.
- **A crack near the edge of what was examined can be closed.** One that's recorded at 990 but is
  really at 1010 is presumed repaired when 0..1000 is examined. NOTES.md has this as a settled rule.
- **Sizes don't settle a tie.** Two unchanged cracks at 1000, of 100 mm and 500 mm, are shown as
  +400 mm and -400 mm. Both are listed as ambiguous.
- **A long crack that 5,000 others cross takes 2 GB and 7 to 11 seconds.** Memory grows with the
  square of their number.
