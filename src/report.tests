// The report's layout, its lists and the marks on its lines.
import ./generators { Visits, arbitrary_series, busy_visits }
import ./helpers { report_of, report_on, rows_in, section_of, series_of, with_absorbed }
import ./tracking { track }

test "a history has a line for each inspection" {
  report = report_on([
    "examined 0..900; crack 100..200 100mm C1; corrosion 700 90cm2",
    "examined 0..900; crack 100..240 140mm C7",
    "",
    "examined 0..900; crack 100..230 132mm",
    "examined 0..150",
  ])
  expect section_of(report, "HISTORIES") == """
    D1  Beam 1, crack: open, partly unseen
      2019-06-01  100..200  100 mm  C1  first seen
      2021-06-01  100..240  140 mm  C7  +40 mm since 2019-06-01 (+20.0 mm/yr)
      2023-06-01                        unseen: its stretch wasn't examined
      2025-06-01  100..230  132 mm      -8 mm since 2021-06-01 (-2.0 mm/yr)
      2027-06-01                        not recorded, but its stretch was only partly examined
      overall +32 mm since 2019-06-01 (+5.3 mm/yr)

    D2  Beam 1, corrosion: presumed repaired
      2019-06-01  700  90 cm2    first seen
      2021-06-01                 not recorded, though its stretch was examined
    """
}

test "a file can't send control characters to the terminal" {
  var series = series_of(["element \u{1b}[2J; examined 0..9; crack 5 5mm \u{1b}[2J"])
  series[0].bridge = "\u{1b}[2J"
  expect not report_of(series).contains("\u{1b}")
}

test "a merger shows both histories" {
  report = report_on([
    "examined 0..900; crack 100..200 100mm; crack 400..500 100mm",
    "examined 0..900; crack 100..220 120mm; crack 360..500 140mm",
    "examined 0..900; crack 100..500 400mm",
  ])
  expect section_of(report, "HISTORIES") == """
    D1  Beam 1, crack: open
      2019-06-01  100..200  100 mm    first seen
      2021-06-01  100..220  120 mm    +20 mm since 2019-06-01 (+10.0 mm/yr)
      2023-06-01  100..500  400 mm    merged with D2 (140 mm); fresh growth +140 mm since 2021-06-01 (+70.0 mm/yr)
      overall +200 mm since 2019-06-01 (+50.0 mm/yr)
      D2  Beam 1, crack: merged into D1 by 2023-06-01
        2019-06-01  400..500  100 mm    first seen
        2021-06-01  360..500  140 mm    +40 mm since 2019-06-01 (+20.0 mm/yr)
        overall +40 mm since 2019-06-01 (+20.0 mm/yr)
    """
}

test "a tie is listed, and marked in the histories on both sides" {
  report = report_on([
    "examined 0..2000; crack 1000 300mm",
    "examined 0..2000; crack 980 300mm A; crack 1021 340mm B",
  ])
  expect section_of(report, "AMBIGUOUS MATCHES")
    == "D1  Beam 1  2021-06-01  could equally be the crack at 1021 (340 mm, B), which is listed as D2"
  expect section_of(report, "HISTORIES") == """
    D1  Beam 1, crack: open
      2019-06-01  1000  300 mm     first seen
      2021-06-01  980   300 mm  A  0 mm since 2019-06-01 (0.0 mm/yr) [ambiguous]
      overall 0 mm since 2019-06-01 (0.0 mm/yr)

    D2  Beam 1, crack: open
      2021-06-01  1021  340 mm  B  first seen [not there on 2019-06-01] [near D1] [ambiguous]
    """
}

test "a partial measurement gives at most a lower bound on growth" {
  report = report_on([
    "examined 0..900; crack 500..800 300mm",
    "examined 0..700; crack 500..700 200mm",
    "examined 0..700; crack 320..700 380mm",
  ])
  expect section_of(report, "HISTORIES") == """
    D1  Beam 1, crack: open, partly unseen
      2019-06-01  500..800  300 mm    first seen
      2021-06-01  500..700  200 mm    only partly examined; growth unknown
      2023-06-01  320..700  380 mm    only partly examined; at least +80 mm since 2019-06-01 (at least +20.0 mm/yr)
      overall at least +80 mm since 2019-06-01 (at least +20.0 mm/yr)
    """
}

test "a defect is only called new if its stretch was examined before" {
  report = report_on([
    "examined 0..1000",
    "examined 2000..3000",
    "examined 0..3000; crack 500 10mm; crack 900..1100 200mm",
  ])
  expect report.contains("10 mm    first seen [not there on 2019-06-01]\n")
  expect report.contains("200 mm    first seen [stretch not fully examined before]\n")
}

test "growth into a stretch that wasn't examined before is marked" {
  report = report_on([
    "examined 0..1000; crack 800..1000 200mm",
    "examined 0..3000; crack 800..1400 600mm",
  ])
  expect report.contains("(+199.9 mm/yr) [partly where nobody looked on 2019-06-01]\n")
}

test "a defect that vanishes or appears beside another points to its neighbors" {
  report = report_on([
    "examined 0..900; crack 100 50mm; crack 140 50mm; corrosion 100 5cm2",
    "examined 0..900; crack 100 50mm; corrosion 100 5cm2",
    "examined 0..900; crack 100 50mm; crack 140 50mm; crack 180 60mm; corrosion 100 5cm2",
  ])
  expect report.contains("though its stretch was examined [near D1]\n")
  expect report.contains("60 mm    first seen [not there on 2021-06-01] [near D2]\n")
}

test "the unseen list has every defect that wasn't wholly examined" {
  report = report_on([
    "examined 0..3000; crack 100 9mm; crack 900..1100 200mm; crack 1900..2100 200mm; crack 1500 9mm",
    "examined 1000..2000; crack 1900..2000 100mm; crack 1500 9mm",
  ])
  expect section_of(report, "UNSEEN") == """
    D1  Beam 1  crack at 100         not examined; last recorded 2019-06-01
    D2  Beam 1  crack at 900..1100   only partly examined; last recorded 2019-06-01
    D4  Beam 1  crack at 1900..2100  only partly examined; last recorded 2021-06-01
    """
}

test "a merger stays listed after its survivor is absorbed" {
  report = report_on([
    "examined 0..900; crack 0..100 100mm; crack 300..400 100mm; crack 500..600 100mm",
    "examined 0..900; crack 0..100 100mm; crack 300..600 300mm",
    "examined 0..900; crack 0..600 600mm",
  ])
  expect report.lines()[1].starts_with("1 open defect (0 wholly or partly unseen), 2 merged")
  expect section_of(report, "MERGERS") == """
    D2  Beam 1  2021-06-01  merged with D3 (100 mm); fresh growth +100 mm since 2019-06-01 (+50.0 mm/yr)
    D1  Beam 1  2023-06-01  merged with D2 (300 mm); fresh growth +200 mm since 2021-06-01 (+100.1 mm/yr)
    """
}

test "a sound bridge gets a short report" {
  expect report_on(["examined 0..900"]) == """
    B: 1 inspection on 2019-06-01, tolerance 50 mm
    0 open defects (0 wholly or partly unseen), 0 merged into others, 0 presumed repaired, 0 ambiguous matches

    """
}

test "a merger that's smaller than its parts is marked" {
  report = report_on([
    "examined 0..900; crack 100 300mm; crack 130 50mm",
    "examined 0..900; crack 100 330mm",
  ])
  expect section_of(report, "MERGERS")
    .ends_with("fresh growth -20 mm since 2019-06-01 (-10.0 mm/yr) [smaller than its parts]")
}

test "the defects that the last inspection closed are listed" {
  report = report_on([
    "examined 0..900; crack 100 300mm; crack 130 50mm; crack 500 70mm; crack 800 20mm",
    "examined 0..900; crack 100 300mm; crack 130 50mm; crack 800 20mm",
    "examined 0..700; crack 100 300mm",
  ])
  expect section_of(report, "GONE") == "D2  Beam 1  crack at 130  was 50 mm [near D1]"
}

test "a doubtful merger is listed as ambiguous" {
  report = report_on([
    "examined 0..2000; crack 1000..1220 220mm; crack 1000..1720 720mm",
    "examined 0..2000; crack 1000..1410 410mm",
  ])
  expect section_of(report, "AMBIGUOUS")
    == "D2  Beam 1  2021-06-01  could equally be the crack at 1000..1410 (410 mm), which is listed as a merger"
}

test "the mark for parts comes before any other" {
  report = report_on([
    "examined 0..2000; crack 1000..2000 1000mm",
    "examined 0..9000; crack 1000..1500 500mm; crack 1600..2100 540mm",
    "",
  ])
  marks = "[in 2 parts] [partly where nobody looked on 2019-06-01]"
  expect section_of(report, "GROWING").ends_with("2021-06-01  {marks} [unseen]")
  expect section_of(report, "HISTORIES").contains("(+20.0 mm/yr) {marks}\n")
}

test "parts that are joined and then not matched are one new defect" {
  report = report_on([
    "examined 0..9000; crack 1000..2000 1000mm",
    "examined 0..9000; crack 1000..3100 2100mm; crack 1100..1200 100mm; crack 1300..1400 100mm",
  ])
  expect section_of(report, "FIRST SEEN")
    == "D2  Beam 1  crack at 1100..1400  200 mm [in 2 parts] [not there on 2019-06-01] [near D1]"
}

test "the mark counts every recorded part, on both sides of a gap" {
  report = report_on([
    "examined 0..9000; crack 1000..1700 700mm",
    "examined 0..1500; examined 1600..9000;"
      + "crack 1000..1300 300mm; crack 1300..1500 200mm; crack 1600..2000 400mm",
  ])
  expect report.contains("at least +200 mm since 2019-06-01 (at least +99.9 mm/yr) [in 3 parts]\n")
}

test "a defect on an element that's inspected for the first time may be old" {
  report = report_on(["examined 0..900", "element Pier; examined 0..900; crack 100 50mm"])
  expect section_of(report, "FIRST SEEN")
    == "D1  Pier  crack at 100  50 mm [stretch not fully examined before]"
}

test "the report shows every finding, unseen defect, merger and tie once" (
  visits: Visits,
  seed: u64,
) {
  series = arbitrary_series(each(visits, busy_visits(seed)))
  beam = track(series, 50)[0]
  text = report_of(series)
  histories = rows_in(section_of(text, "HISTORIES"))
  for visit in series {
    for finding in visit.elements[0].findings {
      rows = histories.filter(row => row.has(finding.label))
      expect rows.size == 1 and rows[0][0] == "{visit.date}"
    }
  }

  all = with_absorbed(beam.defects)
  for defect in all { expect histories.count(row => row[0] == "D{defect.id}") == 1 }

  var mergers = List<Text>()
  for defect in all {
    for entry in defect.history {
      :found_again(reading) = entry.event else continue
      if not reading.absorbed.is_empty() { mergers.push("D{defect.id}") }
    }
  }

  unseen = beam.defects.filter(defect => defect.is_unseen()).map(defect => "D{defect.id}")
  closed = beam.defects.filter(defect => not defect.is_open()).map(defect => "D{defect.id}")
  expect rows_in(section_of(text, "MERGERS")).map(row => row[0]).sorted() == mergers.sorted()
  expect rows_in(section_of(text, "UNSEEN")).map(row => row[0]) == unseen
  expect histories.filter(row => row.has("repaired")).map(row => row[0]) == closed
  expect rows_in(section_of(text, "GONE")).all(row => closed.has(row[0]))
  expect rows_in(section_of(text, "AMBIGUOUS")).map(row => row[0])
    == beam.doubts.map(doubt => "D{doubt.defect}")
}
