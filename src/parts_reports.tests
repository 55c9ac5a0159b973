// Whole reports on defects that are recorded in parts, or only look as if they were.
import ./helpers { report_on }

test "a crack that was once recorded in two parts" {
  expect report_on([
    "examined 0..6000; crack 1000..1600 600mm C1",
    "examined 0..6000; crack 980..1290 310mm a; crack 1310..1640 330mm b",
    "examined 0..6000; crack 950..1700 750mm 7",
  ]) == """
    B: 3 inspections from 2019-06-01 to 2023-06-01, tolerance 50 mm
    1 open defect (0 wholly or partly unseen), 0 merged into others, 0 presumed repaired, 0 ambiguous matches

    GROWING, FASTEST FIRST
                                           latest      overall  measured
      D1  Beam 1  crack at 950..1700  +55.0 mm/yr  +37.5 mm/yr  2023-06-01

    HISTORIES
      D1  Beam 1, crack: open
        2019-06-01  1000..1600  600 mm  C1     first seen
        2021-06-01  980..1640   640 mm  a + b  +40 mm since 2019-06-01 (+20.0 mm/yr) [in 2 parts]
        2023-06-01  950..1700   750 mm  7      +110 mm since 2021-06-01 (+55.0 mm/yr)
        overall +150 mm since 2019-06-01 (+37.5 mm/yr)

    """
}

test "corrosion in three parts, in any order" {
  expect report_on([
    "examined 0..6000; corrosion 2000..3000 500cm2",
    "examined 0..6000; corrosion 2700..3100 260cm2 east;"
      + "corrosion 1950..2300 200cm2 west; corrosion 2300..2500 100cm2",
  ]) == """
    B: 2 inspections from 2019-06-01 to 2021-06-01, tolerance 50 mm
    1 open defect (0 wholly or partly unseen), 0 merged into others, 0 presumed repaired, 0 ambiguous matches

    GROWING, FASTEST FIRST
                                                 latest       overall  measured
      D1  Beam 1  corrosion at 1950..3100  +30.0 cm2/yr  +30.0 cm2/yr  2021-06-01  [in 3 parts]

    HISTORIES
      D1  Beam 1, corrosion: open
        2019-06-01  2000..3000  500 cm2               first seen
        2021-06-01  1950..3100  560 cm2  west + east  +60 cm2 since 2019-06-01 (+30.0 cm2/yr) [in 3 parts]
        overall +60 cm2 since 2019-06-01 (+30.0 cm2/yr)

    """
}

test "parts that take in a neighbor" {
  expect report_on([
    "examined 0..6000; crack 1000..2000 1000mm; crack 2100..2400 300mm",
    "examined 0..6000; crack 1000..1400 400mm a; crack 1420..2400 980mm b",
  ]) == """
    B: 2 inspections from 2019-06-01 to 2021-06-01, tolerance 50 mm
    1 open defect (0 wholly or partly unseen), 1 merged into others, 0 presumed repaired, 0 ambiguous matches

    GROWING, FASTEST FIRST
                                            latest      overall  measured
      D1  Beam 1  crack at 1000..2400  +40.0 mm/yr  +40.0 mm/yr  2021-06-01  [in 2 parts]

    MERGERS
      D1  Beam 1  2021-06-01  merged with D2 (300 mm); fresh growth +80 mm since 2019-06-01 (+40.0 mm/yr) [in 2 parts]

    HISTORIES
      D1  Beam 1, crack: open
        2019-06-01  1000..2000  1000 mm         first seen
        2021-06-01  1000..2400  1380 mm  a + b  merged with D2 (300 mm); fresh growth +80 mm since 2019-06-01 (+40.0 mm/yr) [in 2 parts]
        overall +80 mm since 2019-06-01 (+40.0 mm/yr)
        D2  Beam 1, crack: merged into D1 by 2021-06-01
          2019-06-01  2100..2400  300 mm    first seen

    """
}

test "parts that are far from an unexamined gap between them" {
  expect report_on([
    "examined 0..6000; crack 1000..2000 1000mm",
    "examined 0..1400; examined 1600..6000; crack 1000..1200 200mm a; crack 1700..2000 300mm b",
    "examined 0..6000; crack 980..2040 1060mm",
  ]) == """
    B: 3 inspections from 2019-06-01 to 2023-06-01, tolerance 50 mm
    1 open defect (0 wholly or partly unseen), 0 merged into others, 0 presumed repaired, 0 ambiguous matches

    GROWING, FASTEST FIRST
                                           latest      overall  measured
      D1  Beam 1  crack at 980..2040  +15.0 mm/yr  +15.0 mm/yr  2023-06-01

    HISTORIES
      D1  Beam 1, crack: open
        2019-06-01  1000..2000  1000 mm         first seen
        2021-06-01  1000..2000   500 mm  a + b  only partly examined; growth unknown [in 2 parts]
        2023-06-01  980..2040   1060 mm         +60 mm since 2019-06-01 (+15.0 mm/yr)
        overall +60 mm since 2019-06-01 (+15.0 mm/yr)

    """
}

test "a part whose middle is on the defect's end, and one just beyond" {
  expect report_on([
    "examined 0..6000; crack 1000..2000 1000mm; crack 4000..5000 1000mm",
    "examined 0..6000; crack 1000..1880 880mm; crack 1900..2100 200mm;"
      + "crack 4000..4880 880mm; crack 4900..5102 202mm",
  ]) == """
    B: 2 inspections from 2019-06-01 to 2021-06-01, tolerance 50 mm
    3 open defects (0 wholly or partly unseen), 0 merged into others, 0 presumed repaired, 0 ambiguous matches

    GROWING, FASTEST FIRST
                                            latest      overall  measured
      D1  Beam 1  crack at 1000..2100  +40.0 mm/yr  +40.0 mm/yr  2021-06-01  [in 2 parts]

    FIRST SEEN AT THE LAST INSPECTION
      D3  Beam 1  crack at 4900..5102  202 mm [not there on 2019-06-01] [near D2]

    HISTORIES
      D1  Beam 1, crack: open
        2019-06-01  1000..2000  1000 mm    first seen
        2021-06-01  1000..2100  1080 mm    +80 mm since 2019-06-01 (+40.0 mm/yr) [in 2 parts]
        overall +80 mm since 2019-06-01 (+40.0 mm/yr)

      D2  Beam 1, crack: open
        2019-06-01  4000..5000  1000 mm    first seen
        2021-06-01  4000..4880   880 mm    -120 mm since 2019-06-01 (-60.0 mm/yr)
        overall -120 mm since 2019-06-01 (-60.0 mm/yr)

      D3  Beam 1, crack: open
        2021-06-01  4900..5102  202 mm    first seen [not there on 2019-06-01] [near D2]

    """
}

test "overlapping cracks and points aren't parts" {
  expect report_on([
    "examined 0..6000; crack 1000..2000 1000mm; crack 4000..5000 1000mm",
    "examined 0..6000; crack 1000..2040 1040mm; crack 1100..1300 200mm beside;"
      + "crack 4000..4950 950mm; crack 4980 150mm across",
  ]) == """
    B: 2 inspections from 2019-06-01 to 2021-06-01, tolerance 50 mm
    4 open defects (0 wholly or partly unseen), 0 merged into others, 0 presumed repaired, 0 ambiguous matches

    GROWING, FASTEST FIRST
                                            latest      overall  measured
      D1  Beam 1  crack at 1000..2040  +20.0 mm/yr  +20.0 mm/yr  2021-06-01

    FIRST SEEN AT THE LAST INSPECTION
      D3  Beam 1  crack at 1100..1300  200 mm [not there on 2019-06-01] [near D1]
      D4  Beam 1  crack at 4980        150 mm [not there on 2019-06-01] [near D2]

    HISTORIES
      D1  Beam 1, crack: open
        2019-06-01  1000..2000  1000 mm    first seen
        2021-06-01  1000..2040  1040 mm    +40 mm since 2019-06-01 (+20.0 mm/yr)
        overall +40 mm since 2019-06-01 (+20.0 mm/yr)

      D2  Beam 1, crack: open
        2019-06-01  4000..5000  1000 mm    first seen
        2021-06-01  4000..4950   950 mm    -50 mm since 2019-06-01 (-25.0 mm/yr)
        overall -50 mm since 2019-06-01 (-25.0 mm/yr)

      D3  Beam 1, crack: open
        2021-06-01  1100..1300  200 mm  beside  first seen [not there on 2019-06-01] [near D1]

      D4  Beam 1, crack: open
        2021-06-01  4980  150 mm  across  first seen [not there on 2019-06-01] [near D2]

    """
}

test "a finding on another defect isn't a part" {
  expect report_on([
    "examined 0..6000; crack 1000..2000 1000mm; crack 1700..1900 200mm",
    "examined 0..6000; crack 1000..1650 1010mm; crack 1690..1910 220mm",
  ]) == """
    B: 2 inspections from 2019-06-01 to 2021-06-01, tolerance 50 mm
    2 open defects (0 wholly or partly unseen), 0 merged into others, 0 presumed repaired, 0 ambiguous matches

    GROWING, FASTEST FIRST
                                            latest      overall  measured
      D2  Beam 1  crack at 1690..1910  +10.0 mm/yr  +10.0 mm/yr  2021-06-01
      D1  Beam 1  crack at 1000..1650   +5.0 mm/yr   +5.0 mm/yr  2021-06-01

    HISTORIES
      D1  Beam 1, crack: open
        2019-06-01  1000..2000  1000 mm    first seen
        2021-06-01  1000..1650  1010 mm    +10 mm since 2019-06-01 (+5.0 mm/yr)
        overall +10 mm since 2019-06-01 (+5.0 mm/yr)

      D2  Beam 1, crack: open
        2019-06-01  1700..1900  200 mm    first seen
        2021-06-01  1690..1910  220 mm    +20 mm since 2019-06-01 (+10.0 mm/yr)
        overall +20 mm since 2019-06-01 (+10.0 mm/yr)

    """
}

test "a tie for a piece at a gap doesn't keep a distant crack open" {
  expect report_on([
    "examined 0..6000; crack 200..300 100mm; crack 1000..3000 2000mm",
    "examined 0..1900; examined 2100..6000;"
      + "crack 1000..1900 900mm; crack 1020..1900 880mm; crack 2100..3000 900mm",
  ]) == """
    B: 2 inspections from 2019-06-01 to 2021-06-01, tolerance 50 mm
    2 open defects (1 wholly or partly unseen), 0 merged into others, 1 presumed repaired, 1 ambiguous match

    FIRST SEEN AT THE LAST INSPECTION
      D3  Beam 1  crack at 1020..1900  880 mm [not there on 2019-06-01] [near D2] [ambiguous]

    UNSEEN AT THE LAST INSPECTION, STILL OPEN
      D2  Beam 1  crack at 1000..3000  only partly examined; last recorded 2021-06-01

    GONE AT THE LAST INSPECTION, PRESUMED REPAIRED
      D1  Beam 1  crack at 200..300  was 100 mm

    AMBIGUOUS MATCHES
      D2  Beam 1  2021-06-01  could equally be the crack at 1020..1900 (880 mm), which is listed as D3

    HISTORIES
      D1  Beam 1, crack: presumed repaired
        2019-06-01  200..300  100 mm    first seen
        2021-06-01                      not recorded, though its stretch was examined

      D2  Beam 1, crack: open, partly unseen
        2019-06-01  1000..3000  2000 mm    first seen
        2021-06-01  1000..3000  1800 mm    only partly examined; growth unknown [in 2 parts] [ambiguous]

      D3  Beam 1, crack: open
        2021-06-01  1020..1900  880 mm    first seen [not there on 2019-06-01] [near D2] [ambiguous]

    """
}
