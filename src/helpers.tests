// What the tests share: series that are written out as text, and ways to read the results.
import time
import ./inspections { Inspection }
import ./report
import ./stretches { Millimetres, Stretch }
import ./tracking

pub fn span(from: Millimetres, to: Millimetres) -> Stretch { Stretch { from, to } }

pub fn new_year(year: Int) -> time.Date { time.Date.of(year, 1, 1) else panic("that's a date") }

// Makes an inspection of the element for each visit, on June 1 of every second year from 2019. A
// visit's lines are separated by semicolons.
pub fn series_of(visits: [Str], element: Str = "Beam 1") -> List<Inspection> {
  List.filled_by(visits.size, index => {
    lines = visits[index].replace(";", "\n")
    inspections.parse(
      "bridge B\ndate {2019 + 2 * index}-06-01\nelement {element}\n{lines}"
    ) catch mistake {
      panic("the test's input is wrong: {mistake}")
    }
  })
}

pub fn report_of(series: [Inspection], tolerance: Millimetres = 50) -> Text {
  report.render(series, tolerance, tracking.track(series, tolerance))
}

pub fn report_on(visits: [Str], element: Str = "Beam 1") -> Text {
  report_of(series_of(visits, element))
}
