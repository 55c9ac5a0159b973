// Reports on series that have repair lines.
import ./helpers { report_on }

const whole = "examined 0..6000;"

test "a repair's line follows that of an inspection on the same day, and has none of its marks" {
  report = report_on([
    whole,
    whole + "crack 1000..1900 900mm",
    "repair crack 1000..1900 2022-01-01 resin; repair crack 1500..1900 2021-06-01",
    whole,
  ])
  expect report.cut_text("HISTORIES\n").1 == """
      D1  Beam 1, crack: repaired
        2021-06-01  1000..1900  900 mm         first seen [not there on 2019-06-01]
        2021-06-01  1500..1900                 partial repair recorded
        2022-01-01  1000..1900          resin  repair recorded
        2023-06-01                             unseen: its stretch wasn't examined
        2025-06-01                             examined after its repair

    """
  expect not report.contains("GONE")
}

test "a defect that absorbs a partly repaired one is marked, before any unchecked repair" {
  visits: List<Str> = [
    "examined 0..6000; crack 1000..1300 300mm; crack 1400..2000 600mm",
    "examined 0..6000; crack 800..1800 1000mm; repair crack 1800..2000 2020-01-01",
    "examined 0..1000; repair crack 800..1800 2022-01-01",
  ]
  expect report_on(visits[..2]).contains("2021-06-01  [partly repaired]\n")
  report = report_on(visits)
  expect report.contains("2021-06-01  [unseen] [partly repaired] [repair not checked]\n")
  expect report.contains("only partly examined; last recorded 2021-06-01 [repair not checked]\n")
}

fn repairs_section(report: Str) -> Text {
  rest = report.cut_text("\nREPAIRS\n").1 else panic("no repairs in {report}")
  rest.cut_text("\n\n").0
}

test "repairs are listed by element, date, position and defect" {
  expect repairs_section(report_on([
    whole
      + "crack 1000..1900 900mm; crack 1200 80mm; corrosion 1100 9cm2; crack 5000 70mm;"
      + "element Abutment; repair crack 5 1990-01-01",
    "examined 0..3000; crack 1400..1900 500mm; repair crack 1000..1400 2020-09-15;"
      + "repair corrosion 1000..1400 2020-09-15; repair crack 5000 2020-01-01;"
      + "repair crack 5000 2020-01-01",
  ])) == """
      D3  Beam 1    2020-01-01  crack at 5000            not checked
      -   Beam 1    2020-01-01  crack at 5000            covers no known defect
      D1  Beam 1    2020-09-15  crack at 1000..1400      partial
      D2  Beam 1    2020-09-15  crack at 1000..1400      checked 2021-06-01
      D4  Beam 1    2020-09-15  corrosion at 1000..1400  checked 2021-06-01
      -   Abutment  1990-01-01  crack at 5               covers no known defect
    """
}
