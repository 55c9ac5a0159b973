// Reports on defects that were presumed repaired, and then found again.
import ./helpers { report_on, whole }

test "a crack that was overlooked and has tripled is listed as growing" {
  expect report_on([
    "examined 0..6000; crack 1000..1300 300mm; crack 4000 150mm",
    "examined 0..6000",
    "examined 0..6000; crack 900..1800 900mm",
  ]) == """
    B: 3 inspections from 2019-06-01 to 2023-06-01, tolerance 50 mm
    1 open defect (0 wholly or partly unseen), 0 merged into others, 1 presumed repaired, 0 ambiguous matches

    GROWING, FASTEST FIRST
                                            latest       overall  measured
      D1  Beam 1  crack at 900..1800  +150.0 mm/yr  +150.0 mm/yr  2023-06-01  [D1 overlooked on 2021-06-01]

    HISTORIES
      D1  Beam 1, crack: open
        2019-06-01  1000..1300  300 mm    first seen
        2021-06-01                        not recorded, though its stretch was examined
        2023-06-01  900..1800   900 mm    +600 mm since 2019-06-01 (+150.0 mm/yr) [D1 overlooked on 2021-06-01]
        overall +600 mm since 2019-06-01 (+150.0 mm/yr)

      D2  Beam 1, crack: presumed repaired
        2019-06-01  4000  150 mm    first seen
        2021-06-01                  not recorded, though its stretch was examined

    """
}

test "an overlooked crack that's absorbed isn't fresh growth" {
  expect report_on([
    "examined 0..6000; crack 1000..1300 300mm; crack 1400..1600 200mm",
    "examined 0..6000; crack 1000..1320 320mm",
    "examined 0..6000; crack 1000..1650 650mm",
  ]) == """
    B: 3 inspections from 2019-06-01 to 2023-06-01, tolerance 50 mm
    1 open defect (0 wholly or partly unseen), 1 merged into others, 0 presumed repaired, 0 ambiguous matches

    GROWING, FASTEST FIRST
                                            latest      overall  measured
      D1  Beam 1  crack at 1000..1650  +65.0 mm/yr  +37.5 mm/yr  2023-06-01  [D2 overlooked on 2021-06-01]

    MERGERS
      D1  Beam 1  2023-06-01  merged with D2 (200 mm); fresh growth +130 mm since 2021-06-01 (+65.0 mm/yr) [D2 overlooked on 2021-06-01]

    HISTORIES
      D1  Beam 1, crack: open
        2019-06-01  1000..1300  300 mm    first seen
        2021-06-01  1000..1320  320 mm    +20 mm since 2019-06-01 (+10.0 mm/yr)
        2023-06-01  1000..1650  650 mm    merged with D2 (200 mm); fresh growth +130 mm since 2021-06-01 (+65.0 mm/yr) [D2 overlooked on 2021-06-01]
        overall +150 mm since 2019-06-01 (+37.5 mm/yr)
        D2  Beam 1, crack: merged into D1 by 2023-06-01
          2019-06-01  1400..1600  200 mm    first seen
          2021-06-01                        not recorded, though its stretch was examined

    """
}

test "each overlooked defect in a merger is marked with its own date" {
  expect report_on([
    whole + "crack 1000..1300 300mm; crack 1400..1600 200mm",
    whole + "crack 1000..1300 300mm",
    whole,
    whole + "crack 1000..1600 400mm",
  ])
    .contains(
      "[smaller than its parts] [D1 overlooked on 2023-06-01] [D2 overlooked on 2021-06-01]\n"
    )
}

test "only the line that finds an overlooked defect is marked" {
  found = whole + "crack 1000 300mm"
  report = report_on([found, whole, whole, found, found])
  expect report.count("overlooked") == 1
  expect report.contains("since 2019-06-01 (0.0 mm/yr) [D1 overlooked on 2021-06-01]\n")
}

test "the mark for an overlooked defect comes before the one for a tie" {
  expect report_on([whole + "crack 1000 300mm", whole, whole + "crack 980 300mm; crack 1021 300mm"])
    .contains("(0.0 mm/yr) [D1 overlooked on 2021-06-01] [ambiguous]\n")
}

test "a defect that a tie reopened is marked once it's found" {
  both = whole + "crack 980 300mm; crack 1021 300mm"
  report = report_on([both, whole + "crack 980 300mm", whole + "crack 1000 300mm", both])
  expect report.contains("not matched, but may have been recorded [ambiguous]\n")
  expect report.contains("since 2019-06-01 (0.0 mm/yr) [D2 overlooked on 2021-06-01]\n")
}

test "an overlooked crack doesn't lose its history to a small new one across it" {
  expect report_on([
    "examined 0..6000; crack 1000..3000 2000mm",
    "examined 0..6000; crack 2900 80mm",
    "examined 0..6000; crack 2900 80mm; crack 1000..4000 3000mm",
  ]) == """
    B: 3 inspections from 2019-06-01 to 2023-06-01, tolerance 50 mm
    2 open defects (0 wholly or partly unseen), 0 merged into others, 0 presumed repaired, 1 ambiguous match

    GROWING, FASTEST FIRST
                                             latest       overall  measured
      D1  Beam 1  crack at 1000..4000  +250.0 mm/yr  +250.0 mm/yr  2023-06-01  [ambiguous]

    AMBIGUOUS MATCHES
      D1  Beam 1  2021-06-01  could equally be the crack at 2900 (80 mm), which is listed as D2

    HISTORIES
      D1  Beam 1, crack: open
        2019-06-01  1000..3000  2000 mm    first seen
        2021-06-01                         not matched, but may have been recorded [ambiguous]
        2023-06-01  1000..4000  3000 mm    +1000 mm since 2019-06-01 (+250.0 mm/yr)
        overall +1000 mm since 2019-06-01 (+250.0 mm/yr)

      D2  Beam 1, crack: open
        2021-06-01  2900  80 mm    first seen [not there on 2019-06-01] [near D1] [ambiguous]
        2023-06-01  2900  80 mm    0 mm since 2021-06-01 (0.0 mm/yr)
        overall 0 mm since 2021-06-01 (0.0 mm/yr)

    """
}

test "an overlooked crack's length isn't the growth of a small new one at its tip" {
  expect report_on([
    "examined 0..6000; crack 1000..3000 2000mm",
    "examined 0..6000; crack 3020..3100 80mm",
    "examined 0..6000; crack 1000..3100 2100mm",
  ]) == """
    B: 3 inspections from 2019-06-01 to 2023-06-01, tolerance 50 mm
    1 open defect (0 wholly or partly unseen), 1 merged into others, 0 presumed repaired, 1 ambiguous match

    GROWING, FASTEST FIRST
                                            latest     overall  measured
      D1  Beam 1  crack at 1000..3100  +10.0 mm/yr  +5.0 mm/yr  2023-06-01  [ambiguous]

    MERGERS
      D1  Beam 1  2023-06-01  merged with D2 (80 mm); fresh growth +20 mm since 2021-06-01 (+10.0 mm/yr)

    AMBIGUOUS MATCHES
      D1  Beam 1  2021-06-01  could equally be the crack at 3020..3100 (80 mm), which is listed as D2

    HISTORIES
      D1  Beam 1, crack: open
        2019-06-01  1000..3000  2000 mm    first seen
        2021-06-01                         not matched, but may have been recorded [ambiguous]
        2023-06-01  1000..3100  2100 mm    merged with D2 (80 mm); fresh growth +20 mm since 2021-06-01 (+10.0 mm/yr)
        overall +20 mm since 2019-06-01 (+5.0 mm/yr)
        D2  Beam 1, crack: merged into D1 by 2023-06-01
          2021-06-01  3020..3100  80 mm    first seen [not there on 2019-06-01] [near D1] [ambiguous]

    """
}

test "a neighbor is in doubt when a crack that was gone takes a record that's nearer its size" {
  expect report_on([
    "examined 0..6000; crack 1000 300mm; crack 1040 100mm",
    "examined 0..6000; crack 1040 100mm",
    "examined 0..6000; crack 1015 110mm",
  ]) == """
    B: 3 inspections from 2019-06-01 to 2023-06-01, tolerance 50 mm
    2 open defects (0 wholly or partly unseen), 0 merged into others, 0 presumed repaired, 1 ambiguous match

    AMBIGUOUS MATCHES
      D2  Beam 1  2023-06-01  could equally be the crack at 1015 (110 mm), which is listed as D1

    HISTORIES
      D1  Beam 1, crack: open
        2019-06-01  1000  300 mm    first seen
        2021-06-01                  not recorded, though its stretch was examined [near D2]
        2023-06-01  1015  110 mm    -190 mm since 2019-06-01 (-47.5 mm/yr) [D1 overlooked on 2021-06-01] [ambiguous]
        overall -190 mm since 2019-06-01 (-47.5 mm/yr)

      D2  Beam 1, crack: open, ambiguous
        2019-06-01  1040  100 mm    first seen
        2021-06-01  1040  100 mm    0 mm since 2019-06-01 (0.0 mm/yr)
        2023-06-01                  not matched, but may have been recorded [ambiguous]
        overall 0 mm since 2019-06-01 (0.0 mm/yr)

    """
}

test "a neighbor that's nearer in size is in doubt even if it's matched to another finding" {
  expect report_on([
    "examined 0..6000; crack 1000 100mm; crack 1040 900mm",
    "examined 0..6000; crack 1040 900mm",
    "examined 0..6000; crack 1040 900mm; crack 1080 60mm",
  ]) == """
    B: 3 inspections from 2019-06-01 to 2023-06-01, tolerance 50 mm
    2 open defects (0 wholly or partly unseen), 0 merged into others, 0 presumed repaired, 1 ambiguous match

    GROWING, FASTEST FIRST
                                       latest       overall  measured
      D1  Beam 1  crack at 1040  +200.0 mm/yr  +200.0 mm/yr  2023-06-01  [D1 overlooked on 2021-06-01] [ambiguous]

    AMBIGUOUS MATCHES
      D2  Beam 1  2023-06-01  could equally be the crack at 1040 (900 mm), which is listed as D1

    HISTORIES
      D1  Beam 1, crack: open
        2019-06-01  1000  100 mm    first seen
        2021-06-01                  not recorded, though its stretch was examined [near D2]
        2023-06-01  1040  900 mm    +800 mm since 2019-06-01 (+200.0 mm/yr) [D1 overlooked on 2021-06-01] [ambiguous]
        overall +800 mm since 2019-06-01 (+200.0 mm/yr)

      D2  Beam 1, crack: open
        2019-06-01  1040  900 mm    first seen
        2021-06-01  1040  900 mm    0 mm since 2019-06-01 (0.0 mm/yr)
        2023-06-01  1080   60 mm    -840 mm since 2021-06-01 (-420.3 mm/yr) [ambiguous]
        overall -840 mm since 2019-06-01 (-210.0 mm/yr)

    """
}
