// Whole reports on which matches are listed as ambiguous.
import ./helpers { report_on }

test "unchanged cracks at one position keep their sizes, and are listed as ambiguous" {
  expect report_on([
    "examined 0..6000; crack 1000 100mm; crack 1000 500mm",
    "examined 0..6000; crack 1000 500mm; crack 1000 100mm",
  ]) == """
    B: 2 inspections from 2019-06-01 to 2021-06-01, tolerance 50 mm
    2 open defects (0 wholly or partly unseen), 0 merged into others, 0 presumed repaired, 2 ambiguous matches

    AMBIGUOUS MATCHES
      D1  Beam 1  2021-06-01  could equally be the crack at 1000 (500 mm), which is listed as D2
      D2  Beam 1  2021-06-01  could equally be the crack at 1000 (100 mm), which is listed as D1

    HISTORIES
      D1  Beam 1, crack: open
        2019-06-01  1000  100 mm    first seen
        2021-06-01  1000  100 mm    0 mm since 2019-06-01 (0.0 mm/yr) [ambiguous]
        overall 0 mm since 2019-06-01 (0.0 mm/yr)

      D2  Beam 1, crack: open
        2019-06-01  1000  500 mm    first seen
        2021-06-01  1000  500 mm    0 mm since 2019-06-01 (0.0 mm/yr) [ambiguous]
        overall 0 mm since 2019-06-01 (0.0 mm/yr)

    """
}

test "a matched crack is in doubt once, when a neighbor grows over its middle" {
  expect report_on([
    "examined 0..6000; crack 1000..1300 300mm; crack 1400..1600 200mm",
    "examined 0..6000; crack 1000..1620 620mm; crack 1450..1560 110mm",
    "examined 0..6000; crack 1000..1620 620mm; crack 1450..1560 110mm",
  ]) == """
    B: 3 inspections from 2019-06-01 to 2023-06-01, tolerance 50 mm
    2 open defects (0 wholly or partly unseen), 0 merged into others, 0 presumed repaired, 1 ambiguous match

    GROWING, FASTEST FIRST
                                          latest      overall  measured
      D1  Beam 1  crack at 1000..1620  0.0 mm/yr  +80.0 mm/yr  2023-06-01  [ambiguous]

    AMBIGUOUS MATCHES
      D2  Beam 1  2021-06-01  could equally be the crack at 1000..1620 (620 mm), which is listed as D1

    HISTORIES
      D1  Beam 1, crack: open
        2019-06-01  1000..1300  300 mm    first seen
        2021-06-01  1000..1620  620 mm    +320 mm since 2019-06-01 (+159.9 mm/yr) [ambiguous]
        2023-06-01  1000..1620  620 mm    0 mm since 2021-06-01 (0.0 mm/yr)
        overall +320 mm since 2019-06-01 (+80.0 mm/yr)

      D2  Beam 1, crack: open
        2019-06-01  1400..1600  200 mm    first seen
        2021-06-01  1450..1560  110 mm    -90 mm since 2019-06-01 (-45.0 mm/yr) [ambiguous]
        2023-06-01  1450..1560  110 mm    0 mm since 2021-06-01 (0.0 mm/yr)
        overall -90 mm since 2019-06-01 (-22.5 mm/yr)

    """
}

test "a crack that runs across isn't in doubt when a neighbor grows past it" {
  expect report_on([
    "examined 0..6000; crack 1000..1300 300mm; crack 1500 200mm",
    "examined 0..6000; crack 1000..1620 620mm; crack 1500 200mm",
  ]) == """
    B: 2 inspections from 2019-06-01 to 2021-06-01, tolerance 50 mm
    2 open defects (0 wholly or partly unseen), 0 merged into others, 0 presumed repaired, 0 ambiguous matches

    GROWING, FASTEST FIRST
                                             latest       overall  measured
      D1  Beam 1  crack at 1000..1620  +159.9 mm/yr  +159.9 mm/yr  2021-06-01

    HISTORIES
      D1  Beam 1, crack: open
        2019-06-01  1000..1300  300 mm    first seen
        2021-06-01  1000..1620  620 mm    +320 mm since 2019-06-01 (+159.9 mm/yr)
        overall +320 mm since 2019-06-01 (+159.9 mm/yr)

      D2  Beam 1, crack: open
        2019-06-01  1500  200 mm    first seen
        2021-06-01  1500  200 mm    0 mm since 2019-06-01 (0.0 mm/yr)
        overall 0 mm since 2019-06-01 (0.0 mm/yr)

    """
}

test "a partly repaired crack stays open when a neighbor's finding takes in what's left" {
  expect report_on([
    "examined 0..6000; crack 1000..3000 2000mm; crack 3100..3300 200mm",
    "examined 0..6000; repair crack 1000..2700 2020-01-01; crack 2700..3300 600mm",
  ]) == """
    B: 2 inspections from 2019-06-01 to 2021-06-01, tolerance 50 mm
    2 open defects (0 wholly or partly unseen), 0 merged into others, 0 presumed repaired, 0 repaired (0 came back), 1 ambiguous match

    GROWING, FASTEST FIRST
                                             latest       overall  measured
      D2  Beam 1  crack at 2700..3300  +199.9 mm/yr  +199.9 mm/yr  2021-06-01  [ambiguous]

    REPAIRS
      D1  Beam 1  2020-01-01  crack at 1000..2700  partial

    AMBIGUOUS MATCHES
      D1  Beam 1  2021-06-01  could equally be the crack at 2700..3300 (600 mm), which is listed as D2

    HISTORIES
      D1  Beam 1, crack: open, ambiguous
        2019-06-01  1000..3000  2000 mm    first seen
        2020-01-01  1000..2700             partial repair recorded
        2021-06-01                         not matched, but may have been recorded [ambiguous]

      D2  Beam 1, crack: open
        2019-06-01  3100..3300  200 mm    first seen
        2021-06-01  2700..3300  600 mm    +400 mm since 2019-06-01 (+199.9 mm/yr) [ambiguous]
        overall +400 mm since 2019-06-01 (+199.9 mm/yr)

    """
}

test "a partly examined crack is in doubt when a neighbor spreads onto it without covering it" {
  expect report_on([
    "examined 0..6000; crack 1000..2000 1000mm; crack 2100..3320 1220mm",
    "examined 0..2600; examined 3300..6000; crack 1000..2600 1600mm",
  ]).contains("D2  Beam 1  2021-06-01  could equally be the crack at 1000..2600 (1600 mm)")
}

test "half the size, the tolerance's length and an equally near size all change nothing" {
  expect report_on([
    "examined 0..6000; crack 1000..1400 400mm;"
      + "element Beam 2; examined 0..6000; crack 1000..3000 2000mm; crack 3100..3300 200mm;"
      + "element Beam 3; examined 0..6000; crack 1000 300mm; crack 1040 100mm",
    "examined 0..6000; crack 1000..1400 400mm;"
      + "element Beam 2; examined 0..6000; crack 1000..3000 2000mm; crack 3100..3300 200mm;"
      + "element Beam 3; examined 0..6000; crack 1040 100mm",
    "examined 0..6000; crack 1200 200mm;"
      + "element Beam 2; examined 0..6000; crack 2950..3300 350mm;"
      + "element Beam 3; examined 0..6000; crack 1015 200mm",
  ]) == """
    B: 3 inspections from 2019-06-01 to 2023-06-01, tolerance 50 mm
    3 open defects (0 wholly or partly unseen), 0 merged into others, 2 presumed repaired, 0 ambiguous matches

    GROWING, FASTEST FIRST
                                            latest      overall  measured
      D3  Beam 2  crack at 2950..3300  +75.1 mm/yr  +37.5 mm/yr  2023-06-01

    GONE AT THE LAST INSPECTION, PRESUMED REPAIRED
      D2  Beam 2  crack at 1000..3000  was 2000 mm [near D3]
      D5  Beam 3  crack at 1040        was 100 mm [near D4]

    HISTORIES
      D1  Beam 1, crack: open
        2019-06-01  1000..1400  400 mm    first seen
        2021-06-01  1000..1400  400 mm    0 mm since 2019-06-01 (0.0 mm/yr)
        2023-06-01  1200        200 mm    -200 mm since 2021-06-01 (-100.1 mm/yr)
        overall -200 mm since 2019-06-01 (-50.0 mm/yr)

      D2  Beam 2, crack: presumed repaired
        2019-06-01  1000..3000  2000 mm    first seen
        2021-06-01  1000..3000  2000 mm    0 mm since 2019-06-01 (0.0 mm/yr)
        2023-06-01                         not recorded, though its stretch was examined [near D3]
        overall 0 mm since 2019-06-01 (0.0 mm/yr)

      D3  Beam 2, crack: open
        2019-06-01  3100..3300  200 mm    first seen
        2021-06-01  3100..3300  200 mm    0 mm since 2019-06-01 (0.0 mm/yr)
        2023-06-01  2950..3300  350 mm    +150 mm since 2021-06-01 (+75.1 mm/yr)
        overall +150 mm since 2019-06-01 (+37.5 mm/yr)

      D4  Beam 3, crack: open
        2019-06-01  1000  300 mm    first seen
        2021-06-01                  not recorded, though its stretch was examined [near D5]
        2023-06-01  1015  200 mm    -100 mm since 2019-06-01 (-25.0 mm/yr) [D4 overlooked on 2021-06-01]
        overall -100 mm since 2019-06-01 (-25.0 mm/yr)

      D5  Beam 3, crack: presumed repaired
        2019-06-01  1040  100 mm    first seen
        2021-06-01  1040  100 mm    0 mm since 2019-06-01 (0.0 mm/yr)
        2023-06-01                  not recorded, though its stretch was examined [near D4]
        overall 0 mm since 2019-06-01 (0.0 mm/yr)

    """
}

test "a fragment that's no candidate can't tie, even with the same score" {
  expect report_on([
    "examined 0..6000; crack 1000..3000 2000mm",
    "examined 0..6000; crack 1100 1500mm; crack 2900 80mm",
  ]) == """
    B: 2 inspections from 2019-06-01 to 2021-06-01, tolerance 50 mm
    2 open defects (0 wholly or partly unseen), 0 merged into others, 0 presumed repaired, 0 ambiguous matches

    FIRST SEEN AT THE LAST INSPECTION
      D2  Beam 1  crack at 2900  80 mm [not there on 2019-06-01]

    HISTORIES
      D1  Beam 1, crack: open
        2019-06-01  1000..3000  2000 mm    first seen
        2021-06-01  1100        1500 mm    -500 mm since 2019-06-01 (-249.8 mm/yr)
        overall -500 mm since 2019-06-01 (-249.8 mm/yr)

      D2  Beam 1, crack: open
        2021-06-01  2900  80 mm    first seen [not there on 2019-06-01]

    """
}
