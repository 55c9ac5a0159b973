// Which defects are listed as growing, in what order and with what marks.
import random
import ./generators { faithful_inspection, patchy_series, some_cells }
import ./helpers { report_of, report_on, rows_in, section_of, with_absorbed }
import ./tracking { track }

test "only open defects that have grown are ranked, by their latest rate" {
  report = report_on([
    "examined 0..900; crack 100 10mm; crack 300 10mm; crack 500 10mm; crack 700 10mm",
    "examined 0..900; crack 100 90mm; crack 300 10mm; crack 500 10mm; crack 700 99mm",
    "examined 0..900; crack 100 90mm; crack 300 18mm; crack 500 10mm",
  ])
  expect section_of(report, "GROWING").lines()[1..] == [
    "D2  Beam 1  crack at 300  +4.0 mm/yr   +2.0 mm/yr  2023-06-01",
    "D1  Beam 1  crack at 100   0.0 mm/yr  +20.0 mm/yr  2023-06-01",
  ]
}

test "a growing crack stays listed until the merger that took it in has been measured" {
  visits: List<Str> = [
    "examined 0..9000; crack 1000..1200 200mm; crack 1400..2000 600mm",
    "examined 0..9000; crack 1000..1200 200mm; crack 1300..3000 1700mm",
    "examined 0..1500; crack 1000..1500 500mm",
    "examined 0..9000; crack 1000..3100 2100mm",
  ]
  expect section_of(report_on(visits[..3]), "GROWING").lines()[1..] == [
    "D2  Beam 1  crack at 1300..3000  +549.6 mm/yr  +549.6 mm/yr  2021-06-01  [merged into D1] [unseen]",
  ]
  expect section_of(report_on(visits), "GROWING").lines()[1..]
    == ["D1  Beam 1  crack at 1000..3100  +50.0 mm/yr  +216.6 mm/yr  2025-06-01"]
}

test "a rate stays marked after the inspection that had the tie" {
  report = report_on([
    "examined 0..900; crack 100 10mm",
    "examined 0..900; crack 90 10mm; crack 111 10mm",
    "examined 0..900; crack 90 50mm; crack 111 10mm",
  ])
  expect section_of(report, "GROWING").ends_with("+10.0 mm/yr  2023-06-01  [ambiguous]")
}

test "a rate stays marked after the inspection that first saw the rest of the crack" {
  report = report_on([
    "examined 0..1000; crack 800..1000 200mm",
    "examined 0..9000; crack 800..3000 2200mm",
    "examined 0..9000; crack 800..3000 2200mm",
  ])
  expect section_of(report, "GROWING")
    .ends_with("0.0 mm/yr  +500.0 mm/yr  2023-06-01  [partly where nobody looked on 2019-06-01]")
}

fn growing_in(series: [Inspection]) -> List<List<Text>> {
  rows_in(section_of(report_of(series), "GROWING"))
}

test "a crack that has grown stays listed as growing, by itself or in a merger" (seed: u64) {
  series = patchy_series(seed)
  for count in 1..series.size {
    listed = growing_in(series[..count + 1]).map(row => row[0])
    before = growing_in(series[..count]).map(row => row[0])
    for defect in track(series[..count + 1], 50)[0].defects {
      family = with_absorbed([defect]).map(part => "D{part.id}")
      if family.any(id => before.has(id)) { expect family.any(id => listed.has(id)) }
    }
  }
}

test "a crack that never changes isn't listed as growing without a warning" (seed: u64) {
  var rng = random.new(seed)
  cracked = ~some_cells(edit rng)
  series = List.filled_by(4, index => faithful_inspection(index, cracked, ~some_cells(edit rng)))
  for count in 1..=series.size {
    for row in growing_in(series[..count]) {
      expect row[0] == "latest" or row.join(" ").contains("[partly where nobody looked on ")
    }
  }
}

test "a crack that's absorbed in a partly examined merger is listed by its own rates" {
  expect report_on([
    "examined 0..6000; crack 1000..1200 200mm; crack 1400..2000 600mm",
    "examined 0..6000; crack 1000..1200 200mm; crack 1300..3000 1700mm",
    "examined 0..1500; crack 1000..1500 500mm",
  ]) == """
    B: 3 inspections from 2019-06-01 to 2023-06-01, tolerance 50 mm
    1 open defect (1 wholly or partly unseen), 1 merged into others, 0 presumed repaired, 0 ambiguous matches

    GROWING, FASTEST FIRST
                                             latest       overall  measured
      D2  Beam 1  crack at 1300..3000  +549.6 mm/yr  +549.6 mm/yr  2021-06-01  [merged into D1] [unseen]

    UNSEEN AT THE LAST INSPECTION, STILL OPEN
      D1  Beam 1  crack at 1000..3000  only partly examined; last recorded 2023-06-01

    MERGERS
      D1  Beam 1  2023-06-01  only partly examined; merged with D2 (1700 mm); growth unknown

    HISTORIES
      D1  Beam 1, crack: open, partly unseen
        2019-06-01  1000..1200  200 mm    first seen
        2021-06-01  1000..1200  200 mm    0 mm since 2019-06-01 (0.0 mm/yr)
        2023-06-01  1000..1500  500 mm    only partly examined; merged with D2 (1700 mm); growth unknown
        overall 0 mm since 2019-06-01 (0.0 mm/yr)
        D2  Beam 1, crack: merged into D1 by 2023-06-01
          2019-06-01  1400..2000   600 mm    first seen
          2021-06-01  1300..3000  1700 mm    +1100 mm since 2019-06-01 (+549.6 mm/yr)
          overall +1100 mm since 2019-06-01 (+549.6 mm/yr)

    """
}

test "an overall rate keeps the mark for ground where nobody looked" {
  expect report_on([
    "examined 0..1000; crack 800..1000 200mm",
    "examined 0..6000; crack 800..3000 2200mm",
    "examined 0..6000; crack 800..3000 2200mm",
  ]) == """
    B: 3 inspections from 2019-06-01 to 2023-06-01, tolerance 50 mm
    1 open defect (0 wholly or partly unseen), 0 merged into others, 0 presumed repaired, 0 ambiguous matches

    GROWING, FASTEST FIRST
                                         latest       overall  measured
      D1  Beam 1  crack at 800..3000  0.0 mm/yr  +500.0 mm/yr  2023-06-01  [partly where nobody looked on 2019-06-01]

    HISTORIES
      D1  Beam 1, crack: open
        2019-06-01  800..1000   200 mm    first seen
        2021-06-01  800..3000  2200 mm    +2000 mm since 2019-06-01 (+999.3 mm/yr) [partly where nobody looked on 2019-06-01]
        2023-06-01  800..3000  2200 mm    0 mm since 2021-06-01 (0.0 mm/yr)
        overall +2000 mm since 2019-06-01 (+500.0 mm/yr)

    """
}
