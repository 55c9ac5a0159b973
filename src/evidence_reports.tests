// Whole reports on defects that could be closed, merged or swapped on too little evidence.
import ./helpers { report_on }

test "a crack near the edge of what was examined stays open, and is matched later" {
  expect report_on([
    "examined 0..6000; crack 990 200mm",
    "examined 0..1000",
    "examined 0..6000; crack 1010 300mm",
  ]) == """
    B: 3 inspections from 2019-06-01 to 2023-06-01, tolerance 50 mm
    1 open defect (0 wholly or partly unseen), 0 merged into others, 0 presumed repaired, 0 ambiguous matches

    GROWING, FASTEST FIRST
                                      latest      overall  measured
      D1  Beam 1  crack at 1010  +25.0 mm/yr  +25.0 mm/yr  2023-06-01

    HISTORIES
      D1  Beam 1, crack: open
        2019-06-01  990   200 mm    first seen
        2021-06-01                  not recorded, but its stretch was only partly examined
        2023-06-01  1010  300 mm    +100 mm since 2019-06-01 (+25.0 mm/yr)
        overall +100 mm since 2019-06-01 (+25.0 mm/yr)

    """
}

test "a crack is closed once the ground around it is examined, as far as the element's end" {
  expect report_on([
    "examined 0..6000; crack 950 100mm; crack 2049..2249 200mm; crack 5990 300mm",
    "examined 0..1000; examined 2000..6000",
  ]) == """
    B: 2 inspections from 2019-06-01 to 2021-06-01, tolerance 50 mm
    1 open defect (1 wholly or partly unseen), 0 merged into others, 2 presumed repaired, 0 ambiguous matches

    UNSEEN AT THE LAST INSPECTION, STILL OPEN
      D2  Beam 1  crack at 2049..2249  only partly examined; last recorded 2019-06-01

    GONE AT THE LAST INSPECTION, PRESUMED REPAIRED
      D1  Beam 1  crack at 950   was 100 mm
      D3  Beam 1  crack at 5990  was 300 mm

    HISTORIES
      D1  Beam 1, crack: presumed repaired
        2019-06-01  950  100 mm    first seen
        2021-06-01                 not recorded, though its stretch was examined

      D2  Beam 1, crack: open, partly unseen
        2019-06-01  2049..2249  200 mm    first seen
        2021-06-01                        not recorded, but its stretch was only partly examined

      D3  Beam 1, crack: presumed repaired
        2019-06-01  5990  300 mm    first seen
        2021-06-01                  not recorded, though its stretch was examined

    """
}

test "a crack of which only a sliver was examined isn't absorbed" {
  expect report_on([
    "examined 0..6000; crack 800..980 180mm; crack 1000..3000 2000mm",
    "examined 0..1010; crack 820..1008 180mm",
    "examined 0..6000; crack 800..980 180mm; crack 1000..3100 2100mm",
  ]) == """
    B: 3 inspections from 2019-06-01 to 2023-06-01, tolerance 50 mm
    2 open defects (0 wholly or partly unseen), 0 merged into others, 0 presumed repaired, 1 ambiguous match

    GROWING, FASTEST FIRST
                                            latest      overall  measured
      D2  Beam 1  crack at 1000..3100  +25.0 mm/yr  +25.0 mm/yr  2023-06-01  [ambiguous]

    AMBIGUOUS MATCHES
      D2  Beam 1  2021-06-01  could equally be the crack at 820..1008 (180 mm), which is listed as D1

    HISTORIES
      D1  Beam 1, crack: open
        2019-06-01  800..980   180 mm    first seen
        2021-06-01  820..1008  180 mm    0 mm since 2019-06-01 (0.0 mm/yr) [ambiguous]
        2023-06-01  800..980   180 mm    0 mm since 2021-06-01 (0.0 mm/yr)
        overall 0 mm since 2019-06-01 (0.0 mm/yr)

      D2  Beam 1, crack: open
        2019-06-01  1000..3000  2000 mm    first seen
        2021-06-01                         not recorded, but its stretch was only partly examined [ambiguous]
        2023-06-01  1000..3100  2100 mm    +100 mm since 2019-06-01 (+25.0 mm/yr)
        overall +100 mm since 2019-06-01 (+25.0 mm/yr)

    """
}

test "a sliver is at most the tolerance long" {
  expect report_on([
    "examined 0..6000; crack 800..980 180mm; crack 1000..2000 1000mm;"
      + "crack 3800..3980 180mm; crack 4000..5000 1000mm",
    "examined 0..1050; examined 3000..4051; crack 800..1050 250mm; crack 3800..4051 251mm",
  ]) == """
    B: 2 inspections from 2019-06-01 to 2021-06-01, tolerance 50 mm
    3 open defects (2 wholly or partly unseen), 1 merged into others, 0 presumed repaired, 1 ambiguous match

    GROWING, FASTEST FIRST
                                           latest      overall  measured
      D1  Beam 1  crack at 800..1050  +35.0 mm/yr  +35.0 mm/yr  2021-06-01  [ambiguous]

    UNSEEN AT THE LAST INSPECTION, STILL OPEN
      D2  Beam 1  crack at 1000..2000  only partly examined; last recorded 2019-06-01
      D3  Beam 1  crack at 3800..5000  only partly examined; last recorded 2021-06-01

    MERGERS
      D3  Beam 1  2021-06-01  only partly examined; merged with D4 (1000 mm); growth unknown

    AMBIGUOUS MATCHES
      D2  Beam 1  2021-06-01  could equally be the crack at 800..1050 (250 mm), which is listed as D1

    HISTORIES
      D1  Beam 1, crack: open
        2019-06-01  800..980   180 mm    first seen
        2021-06-01  800..1050  250 mm    +70 mm since 2019-06-01 (+35.0 mm/yr) [ambiguous]
        overall +70 mm since 2019-06-01 (+35.0 mm/yr)

      D2  Beam 1, crack: open, partly unseen
        2019-06-01  1000..2000  1000 mm    first seen
        2021-06-01                         not recorded, but its stretch was only partly examined [ambiguous]

      D3  Beam 1, crack: open, partly unseen
        2019-06-01  3800..3980  180 mm    first seen
        2021-06-01  3800..4051  251 mm    only partly examined; merged with D4 (1000 mm); growth unknown
        D4  Beam 1, crack: merged into D3 by 2021-06-01
          2019-06-01  4000..5000  1000 mm    first seen

    """
}

test "a matched crack is in doubt once, when a neighbor grows over its middle" {
  expect report_on([
    "examined 0..6000; crack 1000..1300 300mm; crack 1400..1600 200mm",
    "examined 0..6000; crack 1000..1620 620mm; crack 1450..1560 110mm",
    "examined 0..6000; crack 1000..1620 620mm; crack 1450..1560 110mm",
  ]) == """
    B: 3 inspections from 2019-06-01 to 2023-06-01, tolerance 50 mm
    2 open defects (0 wholly or partly unseen), 0 merged into others, 0 presumed repaired, 1 ambiguous match

    GROWING, FASTEST FIRST
                                          latest      overall  measured
      D1  Beam 1  crack at 1000..1620  0.0 mm/yr  +80.0 mm/yr  2023-06-01  [ambiguous]

    AMBIGUOUS MATCHES
      D2  Beam 1  2021-06-01  could equally be the crack at 1000..1620 (620 mm), which is listed as D1

    HISTORIES
      D1  Beam 1, crack: open
        2019-06-01  1000..1300  300 mm    first seen
        2021-06-01  1000..1620  620 mm    +320 mm since 2019-06-01 (+159.9 mm/yr) [ambiguous]
        2023-06-01  1000..1620  620 mm    0 mm since 2021-06-01 (0.0 mm/yr)
        overall +320 mm since 2019-06-01 (+80.0 mm/yr)

      D2  Beam 1, crack: open
        2019-06-01  1400..1600  200 mm    first seen
        2021-06-01  1450..1560  110 mm    -90 mm since 2019-06-01 (-45.0 mm/yr) [ambiguous]
        2023-06-01  1450..1560  110 mm    0 mm since 2021-06-01 (0.0 mm/yr)
        overall -90 mm since 2019-06-01 (-22.5 mm/yr)

    """
}

test "a crack that runs across isn't in doubt when a neighbor grows past it" {
  expect report_on([
    "examined 0..6000; crack 1000..1300 300mm; crack 1500 200mm",
    "examined 0..6000; crack 1000..1620 620mm; crack 1500 200mm",
  ]) == """
    B: 2 inspections from 2019-06-01 to 2021-06-01, tolerance 50 mm
    2 open defects (0 wholly or partly unseen), 0 merged into others, 0 presumed repaired, 0 ambiguous matches

    GROWING, FASTEST FIRST
                                             latest       overall  measured
      D1  Beam 1  crack at 1000..1620  +159.9 mm/yr  +159.9 mm/yr  2021-06-01

    HISTORIES
      D1  Beam 1, crack: open
        2019-06-01  1000..1300  300 mm    first seen
        2021-06-01  1000..1620  620 mm    +320 mm since 2019-06-01 (+159.9 mm/yr)
        overall +320 mm since 2019-06-01 (+159.9 mm/yr)

      D2  Beam 1, crack: open
        2019-06-01  1500  200 mm    first seen
        2021-06-01  1500  200 mm    0 mm since 2019-06-01 (0.0 mm/yr)
        overall 0 mm since 2019-06-01 (0.0 mm/yr)

    """
}

test "unchanged cracks at one position keep their sizes, and are listed as ambiguous" {
  expect report_on([
    "examined 0..6000; crack 1000 100mm; crack 1000 500mm",
    "examined 0..6000; crack 1000 500mm; crack 1000 100mm",
  ]) == """
    B: 2 inspections from 2019-06-01 to 2021-06-01, tolerance 50 mm
    2 open defects (0 wholly or partly unseen), 0 merged into others, 0 presumed repaired, 2 ambiguous matches

    AMBIGUOUS MATCHES
      D1  Beam 1  2021-06-01  could equally be the crack at 1000 (500 mm), which is listed as D2
      D2  Beam 1  2021-06-01  could equally be the crack at 1000 (100 mm), which is listed as D1

    HISTORIES
      D1  Beam 1, crack: open
        2019-06-01  1000  100 mm    first seen
        2021-06-01  1000  100 mm    0 mm since 2019-06-01 (0.0 mm/yr) [ambiguous]
        overall 0 mm since 2019-06-01 (0.0 mm/yr)

      D2  Beam 1, crack: open
        2019-06-01  1000  500 mm    first seen
        2021-06-01  1000  500 mm    0 mm since 2019-06-01 (0.0 mm/yr) [ambiguous]
        overall 0 mm since 2019-06-01 (0.0 mm/yr)

    """
}

test "a tie for a piece at a gap doesn't keep a distant crack open" {
  expect report_on([
    "examined 0..6000; crack 200..300 100mm; crack 1000..3000 2000mm",
    "examined 0..1900; examined 2100..6000;"
      + "crack 1000..1900 900mm; crack 1020..1900 880mm; crack 2100..3000 900mm",
  ]) == """
    B: 2 inspections from 2019-06-01 to 2021-06-01, tolerance 50 mm
    2 open defects (1 wholly or partly unseen), 0 merged into others, 1 presumed repaired, 1 ambiguous match

    FIRST SEEN AT THE LAST INSPECTION
      D3  Beam 1  crack at 1020..1900  880 mm [not there on 2019-06-01] [near D2] [ambiguous]

    UNSEEN AT THE LAST INSPECTION, STILL OPEN
      D2  Beam 1  crack at 1000..3000  only partly examined; last recorded 2021-06-01

    GONE AT THE LAST INSPECTION, PRESUMED REPAIRED
      D1  Beam 1  crack at 200..300  was 100 mm

    AMBIGUOUS MATCHES
      D2  Beam 1  2021-06-01  could equally be the crack at 1020..1900 (880 mm), which is listed as D3

    HISTORIES
      D1  Beam 1, crack: presumed repaired
        2019-06-01  200..300  100 mm    first seen
        2021-06-01                      not recorded, though its stretch was examined

      D2  Beam 1, crack: open, partly unseen
        2019-06-01  1000..3000  2000 mm    first seen
        2021-06-01  1000..3000  1800 mm    only partly examined; growth unknown [in 2 parts] [ambiguous]

      D3  Beam 1, crack: open
        2021-06-01  1020..1900  880 mm    first seen [not there on 2019-06-01] [near D2] [ambiguous]

    """
}
