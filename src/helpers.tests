// What the tests share: series that are written out as text, and ways to read the results.
import time
import ./inspections { Inspection }
import ./report
import ./stretches { Millimetres, Stretch }
import ./tracking

// How a visit begins if it examined all of a short beam, or all of a long one but for a drainpipe.
pub const whole = "examined 0..6000;"
pub const behind_pipe = "examined 0..1500; examined 1600..9000;"

pub fn span(from: Millimetres, to: Millimetres) -> Stretch { Stretch { from, to } }

pub fn new_year(year: Int) -> time.Date { time.Date.of(year, 1, 1) else panic("that's a date") }

// Makes an inspection of the element for each visit, on June 1 of every second year from 2019. A
// visit's lines are separated by semicolons.
pub fn series_of(visits: [Str], element: Str = "Beam 1") -> List<Inspection> {
  List.filled_by(visits.size, index => {
    lines = visits[index].replace(";", "\n")
    inspections.parse(
      "bridge B\ndate {2019 + 2 * index}-06-01\nelement {element}\n{lines}"
    ) catch mistake {
      panic("the test's input is wrong: {mistake}")
    }
  })
}

pub fn report_of(series: [Inspection], tolerance: Millimetres = 50) -> Text {
  report.render(series, tolerance, tracking.track(series, tolerance))
}

pub fn report_on(visits: [Str], element: Str = "Beam 1") -> Text {
  report_of(series_of(visits, element))
}

// Returns the lines under the title that starts with `title`, without their indent. It's empty if
// the report has no such section.
pub fn section_of(report: Str, title: Str) -> Text {
  rest = report.cut_text("\n{title}").1 else return ""
  lines = rest.lines()[1..]
  end = lines.find_where(line => not line.is_empty() and not line.starts_with(" ")) else lines.size
  lines[..end].map(line => line.trim_prefix("  ")).join("\n").trim_end()
}

// Returns the words of each line that has any.
pub fn rows_in(section: Str) -> List<List<Text>> {
  section.lines()
    .filter(line => not line.is_empty())
    .map(line => line.words().map(word => copy word))
}

// A plain version of `Stretch.reaches_middle`, with no tolerance.
pub fn has_middle_of(stretch: Stretch, other: Stretch) -> Bool {
  F64(stretch.from) <= F64(other.from + other.to) / 2.0 <= F64(stretch.to)
}
