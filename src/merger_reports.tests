// Whole reports on which defects merge, and on a merger's fresh growth.
import ./helpers { report_on }

test "overlapping cracks that grow into one are merged" {
  expect report_on([
    "examined 0..6000; crack 1000..3000 2000mm; crack 2400..3500 1100mm",
    "examined 0..6000; crack 1000..3500 2500mm",
  ]) == """
    B: 2 inspections from 2019-06-01 to 2021-06-01, tolerance 50 mm
    1 open defect (0 wholly or partly unseen), 1 merged into others, 0 presumed repaired, 0 ambiguous matches

    MERGERS
      D1  Beam 1  2021-06-01  merged with D2 (1100 mm); fresh growth -600 mm since 2019-06-01 (-299.8 mm/yr) [smaller than its parts]

    HISTORIES
      D1  Beam 1, crack: open
        2019-06-01  1000..3000  2000 mm    first seen
        2021-06-01  1000..3500  2500 mm    merged with D2 (1100 mm); fresh growth -600 mm since 2019-06-01 (-299.8 mm/yr) [smaller than its parts]
        overall -600 mm since 2019-06-01 (-299.8 mm/yr)
        D2  Beam 1, crack: merged into D1 by 2021-06-01
          2019-06-01  2400..3500  1100 mm    first seen

    """
}

test "a crack of which only a sliver was examined isn't absorbed" {
  expect report_on([
    "examined 0..6000; crack 800..980 180mm; crack 1000..3000 2000mm",
    "examined 0..1010; crack 820..1008 180mm",
    "examined 0..6000; crack 800..980 180mm; crack 1000..3100 2100mm",
  ]) == """
    B: 3 inspections from 2019-06-01 to 2023-06-01, tolerance 50 mm
    2 open defects (0 wholly or partly unseen), 0 merged into others, 0 presumed repaired, 1 ambiguous match

    GROWING, FASTEST FIRST
                                            latest      overall  measured
      D2  Beam 1  crack at 1000..3100  +25.0 mm/yr  +25.0 mm/yr  2023-06-01  [ambiguous]

    AMBIGUOUS MATCHES
      D2  Beam 1  2021-06-01  could equally be the crack at 820..1008 (180 mm), which is listed as D1

    HISTORIES
      D1  Beam 1, crack: open
        2019-06-01  800..980   180 mm    first seen
        2021-06-01  820..1008  180 mm    0 mm since 2019-06-01 (0.0 mm/yr) [ambiguous]
        2023-06-01  800..980   180 mm    0 mm since 2021-06-01 (0.0 mm/yr)
        overall 0 mm since 2019-06-01 (0.0 mm/yr)

      D2  Beam 1, crack: open
        2019-06-01  1000..3000  2000 mm    first seen
        2021-06-01                         not recorded, but its stretch was only partly examined [ambiguous]
        2023-06-01  1000..3100  2100 mm    +100 mm since 2019-06-01 (+25.0 mm/yr)
        overall +100 mm since 2019-06-01 (+25.0 mm/yr)

    """
}

test "a sliver is at most the tolerance long" {
  expect report_on([
    "examined 0..6000; crack 800..980 180mm; crack 1000..2000 1000mm;"
      + "crack 3800..3980 180mm; crack 4000..5000 1000mm",
    "examined 0..1050; examined 3000..4051; crack 800..1050 250mm; crack 3800..4051 251mm",
  ]) == """
    B: 2 inspections from 2019-06-01 to 2021-06-01, tolerance 50 mm
    3 open defects (2 wholly or partly unseen), 1 merged into others, 0 presumed repaired, 1 ambiguous match

    GROWING, FASTEST FIRST
                                           latest      overall  measured
      D1  Beam 1  crack at 800..1050  +35.0 mm/yr  +35.0 mm/yr  2021-06-01  [ambiguous]

    UNSEEN AT THE LAST INSPECTION, STILL OPEN
      D2  Beam 1  crack at 1000..2000  only partly examined; last recorded 2019-06-01
      D3  Beam 1  crack at 3800..5000  only partly examined; last recorded 2021-06-01

    MERGERS
      D3  Beam 1  2021-06-01  only partly examined; merged with D4 (1000 mm); growth unknown

    AMBIGUOUS MATCHES
      D2  Beam 1  2021-06-01  could equally be the crack at 800..1050 (250 mm), which is listed as D1

    HISTORIES
      D1  Beam 1, crack: open
        2019-06-01  800..980   180 mm    first seen
        2021-06-01  800..1050  250 mm    +70 mm since 2019-06-01 (+35.0 mm/yr) [ambiguous]
        overall +70 mm since 2019-06-01 (+35.0 mm/yr)

      D2  Beam 1, crack: open, partly unseen
        2019-06-01  1000..2000  1000 mm    first seen
        2021-06-01                         not recorded, but its stretch was only partly examined [ambiguous]

      D3  Beam 1, crack: open, partly unseen
        2019-06-01  3800..3980  180 mm    first seen
        2021-06-01  3800..4051  251 mm    only partly examined; merged with D4 (1000 mm); growth unknown
        D4  Beam 1, crack: merged into D3 by 2021-06-01
          2019-06-01  4000..5000  1000 mm    first seen

    """
}

test "an absorbed crack's partly measured length isn't fresh growth" {
  expect report_on([
    "examined 0..6000; crack 1000..1300 300mm; crack 2000..2300 300mm",
    "examined 0..2290; crack 1000..1300 300mm; crack 1320..2290 970mm",
    "examined 0..6000; crack 1000..2290 1290mm",
  ]) == """
    B: 3 inspections from 2019-06-01 to 2023-06-01, tolerance 50 mm
    1 open defect (0 wholly or partly unseen), 1 merged into others, 0 presumed repaired, 0 ambiguous matches

    GROWING, FASTEST FIRST
                                            latest       overall  measured
      D1  Beam 1  crack at 1000..2290  +10.0 mm/yr  +172.5 mm/yr  2023-06-01

    MERGERS
      D1  Beam 1  2023-06-01  merged with D2 (970 mm); fresh growth +20 mm since 2021-06-01 (+10.0 mm/yr)

    HISTORIES
      D1  Beam 1, crack: open
        2019-06-01  1000..1300   300 mm    first seen
        2021-06-01  1000..1300   300 mm    0 mm since 2019-06-01 (0.0 mm/yr)
        2023-06-01  1000..2290  1290 mm    merged with D2 (970 mm); fresh growth +20 mm since 2021-06-01 (+10.0 mm/yr)
        overall +690 mm since 2019-06-01 (+172.5 mm/yr)
        D2  Beam 1, crack: merged into D1 by 2023-06-01
          2019-06-01  2000..2300  300 mm    first seen
          2021-06-01  1320..2290  970 mm    only partly examined; at least +670 mm since 2019-06-01 (at least +334.8 mm/yr)
          overall at least +670 mm since 2019-06-01 (at least +334.8 mm/yr)

    """
}

test "the partly measured length of the crack that keeps its number isn't fresh growth" {
  expect report_on([
    "examined 0..6000; crack 1000..1300 300mm; crack 2000..2300 300mm",
    "examined 1010..6000; crack 1010..1980 970mm; crack 2000..2300 300mm",
    "examined 0..6000; crack 1010..2300 1290mm",
  ]).contains("merged with D2 (300 mm); fresh growth +20 mm since 2021-06-01")
}

test "overlapping corrosion merges too, and is listed after a crack that grows more slowly" {
  expect report_on([
    "examined 0..6000; corrosion 1000..3000 500cm2; corrosion 2400..3500 200cm2; crack 5000..5100 100mm",
    "examined 0..6000; corrosion 1000..3500 760cm2; crack 5000..5110 110mm",
  ]) == """
    B: 2 inspections from 2019-06-01 to 2021-06-01, tolerance 50 mm
    2 open defects (0 wholly or partly unseen), 1 merged into others, 0 presumed repaired, 0 ambiguous matches

    GROWING, FASTEST FIRST
                                                 latest       overall  measured
      D1  Beam 1  crack at 5000..5110        +5.0 mm/yr    +5.0 mm/yr  2021-06-01
      D2  Beam 1  corrosion at 1000..3500  +30.0 cm2/yr  +30.0 cm2/yr  2021-06-01

    MERGERS
      D2  Beam 1  2021-06-01  merged with D3 (200 cm2); fresh growth +60 cm2 since 2019-06-01 (+30.0 cm2/yr)

    HISTORIES
      D1  Beam 1, crack: open
        2019-06-01  5000..5100  100 mm    first seen
        2021-06-01  5000..5110  110 mm    +10 mm since 2019-06-01 (+5.0 mm/yr)
        overall +10 mm since 2019-06-01 (+5.0 mm/yr)

      D2  Beam 1, corrosion: open
        2019-06-01  1000..3000  500 cm2    first seen
        2021-06-01  1000..3500  760 cm2    merged with D3 (200 cm2); fresh growth +60 cm2 since 2019-06-01 (+30.0 cm2/yr)
        overall +60 cm2 since 2019-06-01 (+30.0 cm2/yr)
        D3  Beam 1, corrosion: merged into D2 by 2021-06-01
          2019-06-01  2400..3500  200 cm2    first seen

    """
}
