// What the tests share: series that are written out as text, ways to read the results, and plain
// versions of what a stretch holds.
import time
import ./defects { Defect, Event }
import ./inspections { Finding, Inspection, Kind }
import ./report
import ./stretches { Millimetres, Stretch }
import ./tracking { ElementHistory, track }

// How a visit begins if it examined all of a short beam, or all of a long one but for a drainpipe.
pub const whole = "examined 0..6000;"
pub const behind_pipe = "examined 0..1500; examined 1600..9000;"

pub fn span(from: Millimetres, to: Millimetres) -> Stretch { Stretch { from, to } }

pub fn new_year(year: Int) -> time.Date { time.Date.of(year, 1, 1) else panic("that's a date") }

// Makes an inspection of the element for each visit, on June 1 of every second year from 2019. A
// visit's lines are separated by semicolons.
pub fn series_of(visits: [Str], element: Str = "Beam 1") -> List<Inspection> {
  List.filled_by(visits.size, index => {
    lines = visits[index].replace(";", "\n")
    inspections.parse(
      "bridge B\ndate {2019 + 2 * index}-06-01\nelement {element}\n{lines}"
    ) catch mistake {
      panic("the test's input is wrong: {mistake}")
    }
  })
}

pub fn report_of(series: [Inspection], tolerance: Millimetres = 50) -> Text {
  report.render(series, tolerance, tracking.track(series, tolerance))
}

pub fn report_on(visits: [Str], element: Str = "Beam 1") -> Text {
  report_of(series_of(visits, element))
}

// Returns the lines under the title that starts with `title`, without their indent. It's empty if
// the report has no such section.
pub fn section_of(report: Str, title: Str) -> Text {
  rest = report.cut_text("\n{title}").1 else return ""
  lines = rest.lines()[1..]
  end = lines.find_where(line => not line.is_empty() and not line.starts_with(" ")) else lines.size
  lines[..end].map(line => line.trim_prefix("  ")).join("\n").trim_end()
}

// Returns the words of each line that has any.
pub fn rows_in(section: Str) -> List<List<Text>> {
  section.lines()
    .filter(line => not line.is_empty())
    .map(line => line.words().map(word => copy word))
}

fn summary(event: Event) -> Text {
  match event {
    :first_seen(finding) => "new {finding.size}"
    :found_again(reading) => {
      merged = reading.absorbed.map(part => "absorbed [{story(part)}] ").join("")
      growth = reading.growth.map(growth => "grew {growth.amount}") else "seen"
      "{merged}{growth}{if reading.is_partial { " in part" } else { "" }}"
    }
    :unseen => "unseen"
    :partly_examined => "partly_examined"
    :contested => "contested"
    :presumed_repaired => "repaired"
    :repair_checked => "checked"
  }
}

fn story(defect: Defect) -> Text { defect.history.map(entry => summary(entry.event)).join(", ") }

// Returns a line for each defect, with a tolerance of 50 mm.
pub fn stories_of(series: [Inspection]) -> List<Text> {
  track(series, 50).flat_map(element => element.defects).map(story)
}

pub fn stories(visits: [Str]) -> List<Text> { stories_of(series_of(visits)) }

// Returns these defects and all that they've absorbed.
pub fn with_absorbed(defects: [Defect]) -> List<Defect> {
  var all = copy defects
  for defect in defects {
    for entry in defect.history {
      if entry.event is :found_again(reading) { all.append(with_absorbed(reading.absorbed)) }
    }
  }

  all
}

pub fn finding_in(event: Event) -> Finding? {
  match event {
    :first_seen(finding) => finding
    :found_again(reading) => reading.finding
    else => none
  }
}

// Returns all that's reported of a defect's position, size and growth.
pub fn measurements(defect: Defect) -> Text {
  entries = defect.history.map(entry => {
    finding = finding_in(entry.event)
    growth = if entry.event is :found_again(reading) { reading.growth } else { none }
    (entry.date, finding?.stretch, finding?.size, growth)
  })

  "{(entries, defect.trend)}"
}

// Returns all that's decided of each defect, with no labels or numbers.
pub fn decisions(history: ElementHistory) -> List<Text> {
  all = with_absorbed(history.defects)
  places = Map.of_pairs(List.filled_by(all.size, index => (all[index].id, index)))
  doubts = history.doubts.map(
    doubt => "{(doubt.date, places[doubt.defect], doubt.finding.stretch, places[doubt.listed_as])}"
  )

  doubts + all.map(defect => "{(defect.kind, defect.is_open(), measurements(defect))}")
}

// Returns whether each millimetre of the stretch was examined.
pub fn examined_points(stretch: Stretch, examined: [Stretch]) -> List<Bool> {
  if stretch.from == stretch.to {
    return [examined.any(part => part.from <= stretch.from <= part.to)]
  }

  List.filled_by(
    stretch.to - stretch.from,
    offset => examined.any(part => part.from <= stretch.from + offset < part.to),
  )
}

// Whether some millimetre within 50 mm of the stretch was examined `then`, and isn't `now`.
pub fn skips_ground_near(stretch: Stretch, then: [Stretch], now: [Stretch]) -> Bool {
  ground = span(max(0, stretch.from - 50), stretch.to + 50)
  seen_now = examined_points(ground, now)
  for index, was_seen in examined_points(ground, then) {
    if was_seen and not seen_now[index] { return true }
  }

  false
}

// A plain version of `Stretch.reaches_middle`, with no tolerance.
pub fn has_middle_of(stretch: Stretch, other: Stretch) -> Bool {
  F64(stretch.from) <= F64(other.from + other.to) / 2.0 <= F64(stretch.to)
}

pub fn finding_along(kind: Kind, from: Millimetres, to: Millimetres) -> Finding {
  Finding { kind, stretch: span(from, to), size: to - from }
}

pub fn finding_across(kind: Kind, at: Millimetres, size: Int) -> Finding {
  Finding { kind, stretch: span(at, at), size }
}

// Tracks a beam that's fully examined at each visit, with a tolerance of 50 mm.
pub fn follow(visits: [List<Finding>]) -> ElementHistory {
  var series = series_of(visits.map(_ => "examined 0..20000"))
  for index, edit visit in series { visit.elements[0].findings = visits[index] }
  track(series, 50)[0]
}
