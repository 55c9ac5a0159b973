// Reports on series in which an element is replaced.
import ./helpers { report_on, section_of, whole }

fn panel_report(visits: [Str]) -> Text { report_on(visits, "Panel 4") }

test "a replacement closes defects of both kinds" {
  expect panel_report([
    "examined 0..6000; crack 1000..1900 900mm; corrosion 4000..4400 300cm2",
    "examined 0..6000; replaced 2020-09-15 new precast panel",
  ]) == """
    B: 2 inspections from 2019-06-01 to 2021-06-01, tolerance 50 mm
    0 open defects (0 wholly or partly unseen), 0 merged into others, 0 presumed repaired, 2 repaired (0 came back), 0 ambiguous matches

    REPAIRS
      D1  Panel 4  2020-09-15  element replaced  checked 2021-06-01
      D2  Panel 4  2020-09-15  element replaced  checked 2021-06-01

    HISTORIES
      D1  Panel 4, crack: repaired
        2019-06-01  1000..1900  900 mm                     first seen
        2020-09-15                      new precast panel  element replaced
        2021-06-01                                         examined after its repair

      D2  Panel 4, corrosion: repaired
        2019-06-01  4000..4400  300 cm2                     first seen
        2020-09-15                       new precast panel  element replaced
        2021-06-01                                          examined after its repair

    """
}

test "a replacement applies among the repairs by date, after those of its own" {
  expect panel_report([
    "examined 0..6000; crack 1000..1300 300mm; crack 3000..3400 400mm",
    "examined 0..6000; repair crack 1000..1300 2021-01-10;"
      + "replaced 2020-09-15; repair crack 3000..3400 2020-09-15",
  ]) == """
    B: 2 inspections from 2019-06-01 to 2021-06-01, tolerance 50 mm
    0 open defects (0 wholly or partly unseen), 0 merged into others, 0 presumed repaired, 2 repaired (0 came back), 0 ambiguous matches

    REPAIRS
      D2  Panel 4  2020-09-15  crack at 3000..3400  checked 2021-06-01
      D1  Panel 4  2020-09-15  element replaced     checked 2021-06-01
      -   Panel 4  2021-01-10  crack at 1000..1300  covers no known defect

    HISTORIES
      D1  Panel 4, crack: repaired
        2019-06-01  1000..1300  300 mm    first seen
        2020-09-15                        element replaced
        2021-06-01                        examined after its repair

      D2  Panel 4, crack: repaired
        2019-06-01  3000..3400  400 mm    first seen
        2020-09-15  3000..3400            repair recorded
        2021-06-01                        examined after its repair

    """
}

test "a crack is not there on an inspection that examined the new element" {
  expect panel_report([
    "examined 0..6000; crack 1000..1900 900mm",
    "examined 0..6000; replaced 2019-06-01",
    "examined 0..6000; crack 1000..1200 200mm",
  ]) == """
    B: 3 inspections from 2019-06-01 to 2023-06-01, tolerance 50 mm
    1 open defect (0 wholly or partly unseen), 0 merged into others, 0 presumed repaired, 1 repaired (0 came back), 0 ambiguous matches

    FIRST SEEN AT THE LAST INSPECTION
      D2  Panel 4  crack at 1000..1200  200 mm [not there on 2021-06-01]

    REPAIRS
      D1  Panel 4  2019-06-01  element replaced  checked 2021-06-01

    HISTORIES
      D1  Panel 4, crack: repaired
        2019-06-01  1000..1900  900 mm    first seen
        2019-06-01                        element replaced
        2021-06-01                        examined after its repair

      D2  Panel 4, crack: open
        2023-06-01  1000..1200  200 mm    first seen [not there on 2021-06-01]

    """
}

test "a replaced defect stays open and unseen until its ground is examined" {
  visits: List<Str> = [
    whole + "crack 1000..1300 300mm; crack 3000..3400 400mm; crack 5000 80mm",
    "examined 0..3420; replaced 2020-09-15",
    whole,
  ]
  expect panel_report(visits[..2]).cut_text("\nHISTORIES").0 == """
    B: 2 inspections from 2019-06-01 to 2021-06-01, tolerance 50 mm
    2 open defects (2 wholly or partly unseen), 0 merged into others, 0 presumed repaired, 1 repaired (0 came back), 0 ambiguous matches

    UNSEEN AT THE LAST INSPECTION, STILL OPEN
      D2  Panel 4  crack at 3000..3400  only partly examined; last recorded 2019-06-01 [repair not checked]
      D3  Panel 4  crack at 5000        not examined; last recorded 2019-06-01 [repair not checked]

    REPAIRS
      D1  Panel 4  2020-09-15  element replaced  checked 2021-06-01
      D2  Panel 4  2020-09-15  element replaced  not checked
      D3  Panel 4  2020-09-15  element replaced  not checked

    """
  expect panel_report(visits)
    .contains("D3  Panel 4  2020-09-15  element replaced  checked 2023-06-01\n")
}

test "an unchecked defect keeps the repair or replacement that first covered it" {
  report = panel_report([
    whole + "crack 1000..1300 300mm; crack 3000..3400 400mm",
    "repair crack 1000..1300 2020-01-01; repair crack 3300..3400 2020-01-01; replaced 2020-09-15",
    whole + "replaced 2022-04-01",
  ])
  expect section_of(report, "REPAIRS") == """
    D1  Panel 4  2020-01-01  crack at 1000..1300  checked 2023-06-01
    D2  Panel 4  2020-01-01  crack at 3300..3400  partial
    D2  Panel 4  2020-09-15  element replaced     checked 2023-06-01
    -   Panel 4  2022-04-01  element replaced     covers no known defect
    """
}

test "nothing on the new element is back after, or near, a defect on the old one" {
  visits: List<Str> = [
    whole + "crack 1000..3000 2000mm; crack 4000..4400 400mm",
    "examined 0..1500; crack 500..1100 600mm; repair crack 4000..4400 2020-01-01;"
      + "replaced 2020-09-15; crack 1400 80mm",
    "examined 0..1500; examined 3500..6000; crack 500..1100 600mm; crack 4200 90mm",
    whole + "crack 500..2500 2000mm; crack 4200 90mm",
  ]
  expect panel_report(visits[..3]).contains("D4  Panel 4  crack at 1400  was 80 mm\n")
  report = panel_report(visits)
  expect report.contains("2 repaired (0 came back)")
  expect not report.contains("[back") and not report.contains("[near")
}

test "damage can come back before a replacement, and on the new element after it" {
  report = panel_report([
    whole + "crack 1000 300mm",
    whole + "crack 1000 100mm; repair crack 1000 2020-01-01",
    whole + "crack 1000 200mm; replaced 2022-01-01",
    whole + "crack 1000 50mm; repair crack 1000 2024-01-01",
  ])
  expect report.contains("3 repaired (2 came back)")
  expect report.contains("100 mm    first seen [back after repair of D1]\n")
  expect report.contains("50 mm    first seen [back after repair of D3]\n")
}

test "a crack on the new element is new, and other elements are tracked as before" {
  expect panel_report([
    "examined 0..6000; crack 1000..1900 900mm;"
      + "element Beam 1; examined 0..6000; crack 1000..1300 300mm",
    "examined 0..6000; crack 1200..1600 400mm; replaced 2020-09-15;"
      + "element Beam 1; examined 0..6000; crack 1000..1400 400mm",
  ]) == """
    B: 2 inspections from 2019-06-01 to 2021-06-01, tolerance 50 mm
    2 open defects (0 wholly or partly unseen), 0 merged into others, 0 presumed repaired, 1 repaired (0 came back), 0 ambiguous matches

    GROWING, FASTEST FIRST
                                            latest      overall  measured
      D2  Beam 1  crack at 1000..1400  +50.0 mm/yr  +50.0 mm/yr  2021-06-01

    FIRST SEEN AT THE LAST INSPECTION
      D3  Panel 4  crack at 1200..1600  400 mm [new since replacement on 2020-09-15]

    REPAIRS
      D1  Panel 4  2020-09-15  element replaced  checked 2021-06-01

    HISTORIES
      D1  Panel 4, crack: repaired
        2019-06-01  1000..1900  900 mm    first seen
        2020-09-15                        element replaced
        2021-06-01                        examined after its repair

      D3  Panel 4, crack: open
        2021-06-01  1200..1600  400 mm    first seen [new since replacement on 2020-09-15]

      D2  Beam 1, crack: open
        2019-06-01  1000..1300  300 mm    first seen
        2021-06-01  1000..1400  400 mm    +100 mm since 2019-06-01 (+50.0 mm/yr)
        overall +100 mm since 2019-06-01 (+50.0 mm/yr)

    """
}

test "a replacement closes a presumed repaired defect, and ends a repaired one's returns" {
  expect panel_report([
    "examined 0..6000; crack 1000..1300 300mm; crack 3000..3400 400mm",
    "examined 0..6000; repair crack 3000..3400 2020-09-15",
    "examined 0..6000; replaced 2022-04-01; crack 1000..1300 300mm; crack 3000..3200 200mm",
  ]) == """
    B: 3 inspections from 2019-06-01 to 2023-06-01, tolerance 50 mm
    2 open defects (0 wholly or partly unseen), 0 merged into others, 0 presumed repaired, 2 repaired (0 came back), 0 ambiguous matches

    FIRST SEEN AT THE LAST INSPECTION
      D3  Panel 4  crack at 1000..1300  300 mm [new since replacement on 2022-04-01]
      D4  Panel 4  crack at 3000..3200  200 mm [new since replacement on 2022-04-01]

    REPAIRS
      D2  Panel 4  2020-09-15  crack at 3000..3400  checked 2021-06-01
      D1  Panel 4  2022-04-01  element replaced     checked 2023-06-01

    HISTORIES
      D1  Panel 4, crack: repaired
        2019-06-01  1000..1300  300 mm    first seen
        2021-06-01                        not recorded, though its stretch was examined
        2022-04-01                        element replaced
        2023-06-01                        examined after its repair

      D2  Panel 4, crack: repaired
        2019-06-01  3000..3400  400 mm    first seen
        2020-09-15  3000..3400            repair recorded
        2021-06-01                        examined after its repair

      D3  Panel 4, crack: open
        2023-06-01  1000..1300  300 mm    first seen [new since replacement on 2022-04-01]

      D4  Panel 4, crack: open
        2023-06-01  3000..3200  200 mm    first seen [new since replacement on 2022-04-01]

    """
}

test "a replacement that covers no defect has a row, and still marks new ones" {
  expect panel_report([
    "examined 0..6000",
    "examined 0..6000; replaced 2020-09-15; crack 500 120mm",
  ]) == """
    B: 2 inspections from 2019-06-01 to 2021-06-01, tolerance 50 mm
    1 open defect (0 wholly or partly unseen), 0 merged into others, 0 presumed repaired, 0 repaired (0 came back), 0 ambiguous matches

    FIRST SEEN AT THE LAST INSPECTION
      D1  Panel 4  crack at 500  120 mm [new since replacement on 2020-09-15]

    REPAIRS
      -  Panel 4  2020-09-15  element replaced  covers no known defect

    HISTORIES
      D1  Panel 4, crack: open
        2021-06-01  500  120 mm    first seen [new since replacement on 2020-09-15]

    """
}

// Returns the marks on a crack at 1000..1200 that's first seen at the last visit.
fn marks_after(visits: [Str], last: Str = "") -> Text {
  final = "{whole} crack 1000..1200 200mm; {last}"
  report = panel_report(visits + [final[..]])
  rest =
    report.cut_text("1000..1200  200 mm    first seen").1 else panic("it isn't new in {report}")
  rest.lines()[0].trim()
}

test "a defect is new since the latest replacement, unless all of its stretch was examined since" {
  since = "[new since replacement on 2020-09-15]"
  expect marks_after([whole, each("", "examined 0..1199;") + "replaced 2020-09-15"]) == since
  expect marks_after([whole, "replaced 2020-09-15", whole, ""]) == "[not there on 2023-06-01]"
  expect marks_after([whole, whole + "replaced 2020-09-15"], "replaced 2021-06-01")
    == "[new since replacement on 2021-06-01]"
  expect marks_after(
    ["", "replaced 2020-09-15; examined 1250..6000; crack 1250 9mm"],
    "crack 1250 9mm",
  ) == "{since} [near D1]"
}

test "a replacement in the first file marks only later defects" {
  expect marks_after([], "replaced 1990-01-01") == ""
  expect marks_after(["replaced 1990-01-01"]) == "[new since replacement on 1990-01-01]"
  expect marks_after([whole + "replaced 1990-01-01"]) == "[not there on 2019-06-01]"
}
