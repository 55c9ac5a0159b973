// Reports on series that have repair lines.
import ./helpers { report_on }

const whole = "examined 0..6000;"

test "a repair's line follows that of an inspection on the same day, and has none of its marks" {
  report = report_on([
    whole,
    whole + "crack 1000..1900 900mm",
    "repair crack 1000..1900 2022-01-01 resin; repair crack 1500..1900 2021-06-01",
    whole,
  ])
  expect report.cut_text("HISTORIES\n").1 == """
      D1  Beam 1, crack: repaired
        2021-06-01  1000..1900  900 mm         first seen [not there on 2019-06-01]
        2021-06-01  1500..1900                 partial repair recorded
        2022-01-01  1000..1900          resin  repair recorded
        2023-06-01                             unseen: its stretch wasn't examined
        2025-06-01                             examined after its repair

    """
  expect not report.contains("GONE")
}

test "a defect that absorbs a partly repaired one is marked, before any unchecked repair" {
  visits: List<Str> = [
    "examined 0..6000; crack 1000..1300 300mm; crack 1400..2000 600mm",
    "examined 0..6000; crack 800..1800 1000mm; repair crack 1800..2000 2020-01-01",
    "examined 0..1000; repair crack 800..1800 2022-01-01",
  ]
  expect report_on(visits[..2]).contains("2021-06-01  [partly repaired]\n")
  report = report_on(visits)
  expect report.contains("2021-06-01  [unseen] [partly repaired] [repair not checked]\n")
  expect report.contains("only partly examined; last recorded 2021-06-01 [repair not checked]\n")
}
