import time
import ./inspections { Inspection }
import ./report
import ./stretches { Millimetres, Stretch }
import ./tracking

pub fn span(from: Millimetres, to: Millimetres) -> Stretch { Stretch { from, to } }

pub fn new_year(year: Int) -> time.Date { time.Date.of(year, 1, 1) else panic("that's a date") }

// Makes an inspection of the element Beam for each visit, every four years from 2000, so that
// rates come out even. A visit's lines are separated by semicolons.
pub fn beam_series(visits: [Str]) -> List<Inspection> {
  List.filled_by(visits.size, index => {
    lines = visits[index].replace(";", "\n")
    inspections.parse(
      "bridge B\ndate {new_year(2000 + 4 * index)}\nelement Beam\n{lines}"
    ) catch mistake {
      panic("the test's input is wrong: {mistake}")
    }
  })
}

// An element is inspected every two years from 2019. A visit's lines are separated by semicolons.
pub fn report_on(visits: [Str], element: Str = "Beam 1") -> Text {
  series = List.filled_by(visits.size, index => {
    lines = visits[index].replace(";", "\n")
    inspections.parse(
      "bridge B\ndate {2019 + 2 * index}-06-01\nelement {element}\n{lines}"
    ) catch mistake {
      panic("the test's input is wrong: {mistake}")
    }
  })

  report.render(series, 50, tracking.track(series, 50))
}
