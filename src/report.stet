// The text that the engineer reads.
import printf
import unicode
import ./defects { Defect, Entry, Id, Reading }
import ./growth { Growth }
import ./inspections { Finding, Inspection, Kind }
import ./stretches { Millimetres }
import ./tracking { ElementHistory }

// A defect, with the name of its element.
type Listed { element: Text, defect: read Defect }

fn name_of(id: Id) -> Text { "D{id}" }

fn size_text(size: Int, kind: Kind) -> Text { "{size} {kind.unit}" }

fn plus_sign(growth: Growth) -> Str {
  if growth.amount > 0 { "+" } else { "" }
}

fn amount_text(growth: Growth, kind: Kind) -> Text {
  "{plus_sign(growth)}{size_text(growth.amount, kind)}"
}

fn rate_text(growth: Growth, kind: Kind) -> Text {
  "{plus_sign(growth)}{growth.rate()} {kind.unit}/yr"
}

fn growth_text(growth: Growth, kind: Kind) -> Text {
  "{amount_text(growth, kind)} since {growth.since} ({rate_text(growth, kind)})"
}

fn indented(text: Str) -> Text { text.lines().map(line => "  {line}\n").join("") }

fn status(defect: Defect) -> Text {
  match defect.latest() {
    :first_seen(_) | :found_again(_) => "open"
    :unseen => "open, unseen"
    :partly_examined => "open, partly unseen"
    :repaired => "presumed repaired"
  }
}

fn finding_cells(finding: Finding) -> List<Text> {
  ["{finding.stretch}", size_text(finding.size, finding.kind), finding.label]
}

fn reading_text(reading: Reading) -> Text {
  growth = growth_text(reading.growth, reading.finding.kind)
  if reading.absorbed.is_empty() { return growth }
  parts = reading.absorbed.map(part => "{name_of(part.id)} ({size_text(part.size, part.kind)})")
  "merged with {parts.join(", ")}; fresh growth {growth}"
}

fn history_row(entry: Entry) -> List<Text> {
  cells: List<Text> = match entry.event {
    :first_seen(finding) => finding_cells(finding) + ["first seen"]
    :found_again(reading) => finding_cells(reading.finding) + [reading_text(reading)]
    :unseen => ["", "", "", "unseen: its stretch wasn't examined"]
    :partly_examined => ["", "", "", "not recorded, but its stretch was only partly examined"]
    :repaired => ["", "", "", "not recorded, though its stretch was examined"]
  }

  ["{entry.date}"] + cells
}

// The histories of the defects that this one absorbed follow its own, indented.
fn history(defect: Defect, element: Str, state: Str) -> Text {
  var body = unicode.format_table(defect.history.map(history_row), [:left, :left, :right])
  if defect.trend is some(trend) {
    body.add("overall {growth_text(trend.overall, defect.kind)}\n")
  }

  for entry in defect.history {
    :found_again(reading) = entry.event else continue
    for part in reading.absorbed {
      body.add(history(part, element, "merged into {name_of(defect.id)} by {entry.date}"))
    }
  }

  "{name_of(defect.id)}  {element}, {defect.kind}: {state}\n{indented(body)}"
}

// Returns nothing for a section that has nothing in it.
fn section(title: Str, body: Str) -> Text {
  if body.is_empty() { "" } else { "\n{title}\n{indented(body).replace("\n  \n", "\n\n")}" }
}

fn heading(series: [Inspection], tolerance: Millimetres) -> Text {
  require series.size > 0

  first = series[0]
  last = series[series.size - 1]
  dates = if series.size == 1 { "on {first.date}" } else { "from {first.date} to {last.date}" }
  bridge = printf.replace_control_chars(last.bridge)
  "{bridge}: {series.size.with_noun("inspection")} {dates}, tolerance {tolerance} mm\n"
}

pub fn render(series: [Inspection], tolerance: Millimetres, elements: [ElementHistory]) -> Text {
  var all = List<Listed>()
  for element in elements {
    name = printf.replace_control_chars(element.name)
    for defect in element.defects { all.push(Listed { element: name, defect }) }
  }

  histories = all.map(listed => history(listed.defect, listed.element, status(listed.defect)))
  heading(series, tolerance) + section("HISTORIES", histories.join("\n"))
}
