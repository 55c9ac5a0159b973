// Reports on series that have repair lines.
import ./generators { mended_series, replaced_series }
import ./helpers { report_of, report_on, rows_in, section_of, whole }
import ./tracking { track }

test "a repair's line follows that of an inspection on the same day, and has none of its marks" {
  report = report_on([
    whole,
    whole + "crack 1000..1900 900mm",
    "repair crack 1000..1900 2022-01-01 resin; repair crack 1500..1900 2021-06-01",
    whole,
  ])
  expect section_of(report, "HISTORIES") == """
    D1  Beam 1, crack: repaired
      2021-06-01  1000..1900  900 mm         first seen [not there on 2019-06-01]
      2021-06-01  1500..1900                 partial repair recorded
      2022-01-01  1000..1900          resin  repair recorded
      2023-06-01                             unseen: its stretch wasn't examined
      2025-06-01                             examined after its repair
    """
  expect not report.contains("GONE")
}

test "a defect that absorbs a partly repaired one is marked, before any unchecked repair" {
  visits: List<Str> = [
    "examined 0..6000; crack 1000..1300 300mm; crack 1400..2000 600mm",
    "examined 0..6000; crack 800..1800 1000mm; repair crack 1800..2000 2020-01-01",
    "examined 0..1000; repair crack 800..1800 2022-01-01",
  ]
  expect report_on(visits[..2]).contains("2021-06-01  [partly repaired]\n")
  report = report_on(visits)
  expect report.contains("2021-06-01  [unseen] [partly repaired] [repair not checked]\n")
  expect report.contains("only partly examined; last recorded 2021-06-01 [repair not checked]\n")
}

test "repairs are listed by element, date, position and defect" {
  report = report_on([
    whole
      + "crack 1000..1900 900mm; crack 1200 80mm; corrosion 1100 9cm2; crack 5000 70mm;"
      + "element Abutment; repair crack 5 1990-01-01",
    "examined 0..3000; crack 1400..1900 500mm; repair crack 1000..1400 2020-09-15;"
      + "repair corrosion 1000..1400 2020-09-15; repair crack 5000 2020-01-01;"
      + "repair crack 5000 2020-01-01",
  ])
  expect section_of(report, "REPAIRS") == """
    D3  Beam 1    2020-01-01  crack at 5000            not checked
    -   Beam 1    2020-01-01  crack at 5000            covers no known defect
    D1  Beam 1    2020-09-15  crack at 1000..1400      partial
    D2  Beam 1    2020-09-15  crack at 1000..1400      checked 2021-06-01
    D4  Beam 1    2020-09-15  corrosion at 1000..1400  checked 2021-06-01
    -   Abutment  1990-01-01  crack at 5               covers no known defect
    """
}

test "a repair covers only its own kind, and is checked" {
  expect report_on([
    "examined 0..6000; crack 1000..1900 900mm; corrosion 1200..1500 90cm2",
    "examined 0..6000; repair corrosion 4000 2020-09-15; repair crack 1050..1850 2020-09-15 resin injection",
  ]) == """
    B: 2 inspections from 2019-06-01 to 2021-06-01, tolerance 50 mm
    0 open defects (0 wholly or partly unseen), 0 merged into others, 1 presumed repaired, 1 repaired (0 came back), 0 ambiguous matches

    GONE AT THE LAST INSPECTION, PRESUMED REPAIRED
      D2  Beam 1  corrosion at 1200..1500  was 90 cm2

    REPAIRS
      D1  Beam 1  2020-09-15  crack at 1050..1850  checked 2021-06-01
      -   Beam 1  2020-09-15  corrosion at 4000    covers no known defect

    HISTORIES
      D1  Beam 1, crack: repaired
        2019-06-01  1000..1900  900 mm                   first seen
        2020-09-15  1050..1850          resin injection  repair recorded
        2021-06-01                                       examined after its repair

      D2  Beam 1, corrosion: presumed repaired
        2019-06-01  1200..1500  90 cm2    first seen
        2021-06-01                        not recorded, though its stretch was examined

    """
}

test "a crack that reopens after its repair is back, and hasn't shrunk" {
  expect report_on([
    "examined 0..6000; crack 1000..1900 900mm",
    "examined 0..6000; crack 1200..1600 400mm; repair crack 1000..1900 2020-09-15 resin injection",
  ]) == """
    B: 2 inspections from 2019-06-01 to 2021-06-01, tolerance 50 mm
    1 open defect (0 wholly or partly unseen), 0 merged into others, 0 presumed repaired, 1 repaired (1 came back), 0 ambiguous matches

    FIRST SEEN AT THE LAST INSPECTION
      D2  Beam 1  crack at 1200..1600  400 mm [back after repair of D1]

    REPAIRS
      D1  Beam 1  2020-09-15  crack at 1000..1900  back as D2 by 2021-06-01 (at least +564.1 mm/yr)

    HISTORIES
      D1  Beam 1, crack: repaired, back as D2
        2019-06-01  1000..1900  900 mm                   first seen
        2020-09-15  1000..1900          resin injection  repair recorded
        2021-06-01                                       examined after its repair

      D2  Beam 1, crack: open
        2021-06-01  1200..1600  400 mm    first seen [back after repair of D1]

    """
}

test "a repair that nobody has examined leaves its defect open" {
  expect report_on([
    "examined 0..6000; crack 1000..1600 600mm",
    "examined 0..6000; crack 1000..1900 900mm",
    "examined 3000..6000; repair crack 900..2000 2021-06-01",
  ]) == """
    B: 3 inspections from 2019-06-01 to 2023-06-01, tolerance 50 mm
    1 open defect (1 wholly or partly unseen), 0 merged into others, 0 presumed repaired, 0 repaired (0 came back), 0 ambiguous matches

    GROWING, FASTEST FIRST
                                             latest       overall  measured
      D1  Beam 1  crack at 1000..1900  +149.9 mm/yr  +149.9 mm/yr  2021-06-01  [unseen] [repair not checked]

    UNSEEN AT THE LAST INSPECTION, STILL OPEN
      D1  Beam 1  crack at 1000..1900  not examined; last recorded 2021-06-01 [repair not checked]

    REPAIRS
      D1  Beam 1  2021-06-01  crack at 900..2000  not checked

    HISTORIES
      D1  Beam 1, crack: open, unseen
        2019-06-01  1000..1600  600 mm    first seen
        2021-06-01  1000..1900  900 mm    +300 mm since 2019-06-01 (+149.9 mm/yr)
        2021-06-01  900..2000             repair recorded
        2023-06-01                        unseen: its stretch wasn't examined
        overall +300 mm since 2019-06-01 (+149.9 mm/yr)

    """
}

test "a partly repaired crack is tracked as before" {
  expect report_on([
    "examined 0..6000; crack 1000..1900 900mm",
    "examined 0..6000; repair crack 1500..1900 2020-09-15; crack 950..1500 550mm",
    "examined 0..6000; crack 800..1500 700mm",
  ]) == """
    B: 3 inspections from 2019-06-01 to 2023-06-01, tolerance 50 mm
    1 open defect (0 wholly or partly unseen), 0 merged into others, 0 presumed repaired, 0 repaired (0 came back), 0 ambiguous matches

    GROWING, FASTEST FIRST
                                           latest      overall  measured
      D1  Beam 1  crack at 800..1500  +75.1 mm/yr  -50.0 mm/yr  2023-06-01  [partly repaired]

    REPAIRS
      D1  Beam 1  2020-09-15  crack at 1500..1900  partial

    HISTORIES
      D1  Beam 1, crack: open
        2019-06-01  1000..1900  900 mm    first seen
        2020-09-15  1500..1900            partial repair recorded
        2021-06-01  950..1500   550 mm    -350 mm since 2019-06-01 (-174.9 mm/yr)
        2023-06-01  800..1500   700 mm    +150 mm since 2021-06-01 (+75.1 mm/yr)
        overall -200 mm since 2019-06-01 (-50.0 mm/yr)

    """
}

test "damage is back when a neighbor grows over the repair" {
  expect report_on([
    "examined 0..6000; crack 1000..1300 300mm; crack 1400..1600 200mm",
    "examined 0..6000; crack 1000..1320 320mm",
    "examined 0..6000; repair crack 1400..1600 2022-03-01; crack 1000..1650 650mm",
  ]) == """
    B: 3 inspections from 2019-06-01 to 2023-06-01, tolerance 50 mm
    1 open defect (0 wholly or partly unseen), 0 merged into others, 0 presumed repaired, 1 repaired (1 came back), 0 ambiguous matches

    GROWING, FASTEST FIRST
                                             latest      overall  measured
      D1  Beam 1  crack at 1000..1650  +165.1 mm/yr  +87.5 mm/yr  2023-06-01  [back after repair of D2]

    REPAIRS
      D2  Beam 1  2022-03-01  crack at 1400..1600  back as D1 by 2023-06-01

    HISTORIES
      D1  Beam 1, crack: open
        2019-06-01  1000..1300  300 mm    first seen
        2021-06-01  1000..1320  320 mm    +20 mm since 2019-06-01 (+10.0 mm/yr)
        2023-06-01  1000..1650  650 mm    +330 mm since 2021-06-01 (+165.1 mm/yr) [back after repair of D2]
        overall +350 mm since 2019-06-01 (+87.5 mm/yr)

      D2  Beam 1, crack: repaired, back as D1
        2019-06-01  1400..1600  200 mm    first seen
        2021-06-01                        not recorded, though its stretch was examined
        2022-03-01  1400..1600            repair recorded
        2023-06-01                        examined after its repair

    """
}

// Returns the report on two visits that examine everything, with 1400..1600 repaired in between.
fn around_repair(before: Str, after: Str) -> Text {
  report_on([whole + before, whole + "repair crack 1400..1600 2020-06-01;" + after])
}

test "a new defect is damage that's back if it's of the same kind, and within the tolerance" {
  known = "crack 1400..1600 200mm"
  expect around_repair(known, each("crack 1650 9mm", "crack 1000..1350 9mm"))
    .contains("first seen [back after repair of D1]\n")
  expect around_repair(known, each("crack 1651 9mm", "corrosion 1500 9cm2"))
    .contains("1 repaired (0 came back)")
}

test "a known defect only brings damage back by newly covering its middle, if neither is a point" {
  known = "crack 1000..1300 300mm; crack 1400..1600 200mm"
  expect around_repair(known, "crack 1000..1500 500mm").contains("1 repaired (1 came back)")
  for report in [
    around_repair(known, "crack 1000..1499 499mm"),
    around_repair(known + "; crack 1450..2000 550mm", "crack 1000..2000 1000mm"),
    around_repair("crack 1000..1500 500mm; crack 1400..1600 200mm", "crack 1000..1700 700mm"),
    around_repair("crack 1000..1300 300mm; crack 1500 200mm", "crack 1000..1700 700mm"),
  ] {
    expect report.contains("1 repaired (0 came back)")
  }
}

test "damage can be back before its repair is checked, and the defect is then still open" {
  report = report_on([
    whole + "crack 1000..1900 900mm",
    "examined 0..1200; crack 1000..1100 100mm; repair crack 1000..1900 2021-05-31",
  ])
  expect report.contains("0 repaired (0 came back)")
  expect report.contains("D1  Beam 1, crack: open, partly unseen\n")
  expect section_of(report, "REPAIRS")
    .ends_with("back as D2 by 2021-06-01 (at least +36525.0 mm/yr)")
}

test "a row has the earliest return, and a line names every repair that it's back after" {
  report = report_on([
    whole + "crack 1000..1900 900mm",
    whole + "crack 1100 50mm; crack 1800 90mm; repair crack 1000..1900 2020-06-01",
    whole + "crack 1100 70mm; crack 1800 90mm; repair crack 1100 2022-06-01",
  ])
  expect report.contains("70 mm    first seen [back after repair of D1, D2]\n")
  expect section_of(report, "REPAIRS") == """
    D1  Beam 1  2020-06-01  crack at 1000..1900  back as D2 by 2021-06-01 (at least +50.0 mm/yr)
    D2  Beam 1  2022-06-01  crack at 1100        back as D4 by 2023-06-01 (at least +70.0 mm/yr)
    """
}

test "the report shows each repair's rows and lines once, in any order of a file's lines" (
  seed: u64,
) {
  var series = each(mended_series(seed), replaced_series(seed))
  text = report_of(series)
  applied = track(series, 50)[0].repairs
  histories = rows_in(section_of(text, "HISTORIES"))
  expect rows_in(section_of(text, "REPAIRS")).size == applied.size
  for label, effects in applied.group_by(one => one.repair.label) {
    expect histories.count(row => row.has(label))
      == effects.count(one => one.effect is not :no_defect)
  }

  for edit visit in series { visit.elements[0].repairs.reverse() }
  expect report_of(series) == text
}
