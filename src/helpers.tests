import time
import ./inspections { Inspection }
import ./stretches { Millimetres, Stretch }

pub fn span(from: Millimetres, to: Millimetres) -> Stretch { Stretch { from, to } }

pub fn new_year(year: Int) -> time.Date { time.Date.of(year, 1, 1) else panic("that's a date") }

// Makes an inspection of the element Beam for each visit, every four years from 2000, so that
// rates come out even. A visit's lines are separated by semicolons.
pub fn beam_series(visits: [Str]) -> List<Inspection> {
  List.filled_by(visits.size, index => {
    lines = visits[index].replace(";", "\n")
    inspections.parse(
      "bridge B\ndate {new_year(2000 + 4 * index)}\nelement Beam\n{lines}"
    ) catch mistake {
      panic("the test's input is wrong: {mistake}")
    }
  })
}
