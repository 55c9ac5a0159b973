// The text that the engineer reads.
import printf
import unicode
import ./defects { Defect, Entry, Id }
import ./growth { Growth }
import ./inspections { Finding, Inspection, Kind }
import ./stretches { Millimetres }
import ./tracking { ElementHistory }

// A defect, with the name of its element.
type Listed { element: Text, defect: read Defect }

fn name_of(id: Id) -> Text { "D{id}" }

fn size_text(size: Int, kind: Kind) -> Text { "{size} {kind.unit}" }

fn plus_sign(growth: Growth) -> Str {
  if growth.amount > 0 { "+" } else { "" }
}

fn amount_text(growth: Growth, kind: Kind) -> Text {
  "{plus_sign(growth)}{size_text(growth.amount, kind)}"
}

fn rate_text(growth: Growth, kind: Kind) -> Text {
  "{plus_sign(growth)}{growth.rate()} {kind.unit}/yr"
}

fn growth_text(growth: Growth, kind: Kind) -> Text {
  "{amount_text(growth, kind)} since {growth.since} ({rate_text(growth, kind)})"
}

fn indented(text: Str) -> Text { text.lines().map(line => "  {line}\n").join("") }

fn status(defect: Defect) -> Text {
  match defect.latest() {
    :first_seen(_) | :found_again(_) => "open"
    :unseen => "open, unseen"
    :partly_examined => "open, partly unseen"
    :repaired => "presumed repaired"
  }
}

fn finding_cells(finding: Finding) -> List<Text> {
  ["{finding.stretch}", size_text(finding.size, finding.kind), finding.label]
}

fn history_row(entry: Entry, kind: Kind) -> List<Text> {
  cells: List<Text> = match entry.event {
    :first_seen(finding) => finding_cells(finding) + ["first seen"]
    :found_again(reading) => finding_cells(reading.finding) + [growth_text(reading.growth, kind)]
    :unseen => ["", "", "", "unseen: its stretch wasn't examined"]
    :partly_examined => ["", "", "", "not recorded, but its stretch was only partly examined"]
    :repaired => ["", "", "", "not recorded, though its stretch was examined"]
  }

  ["{entry.date}"] + cells
}

fn history(listed: Listed) -> Text {
  defect = listed.defect
  rows = defect.history.map(entry => history_row(entry, defect.kind))
  var body = unicode.format_table(rows, [:left, :left, :right])
  if defect.trend is some(trend) {
    body.add("overall {growth_text(trend.overall, defect.kind)}\n")
  }

  "{name_of(defect.id)}  {listed.element}, {defect.kind}: {status(defect)}\n{indented(body)}"
}

// Returns nothing for a section that has nothing in it.
fn section(title: Str, body: Str) -> Text {
  if body.is_empty() { "" } else { "\n{title}\n{indented(body).replace("\n  \n", "\n\n")}" }
}

fn heading(series: [Inspection], tolerance: Millimetres) -> Text {
  require series.size > 0

  first = series[0]
  last = series[series.size - 1]
  dates = if series.size == 1 { "on {first.date}" } else { "from {first.date} to {last.date}" }
  bridge = printf.replace_control_chars(last.bridge)
  "{bridge}: {series.size.with_noun("inspection")} {dates}, tolerance {tolerance} mm\n"
}

pub fn render(series: [Inspection], tolerance: Millimetres, elements: [ElementHistory]) -> Text {
  var all = List<Listed>()
  for element in elements {
    name = printf.replace_control_chars(element.name)
    for defect in element.defects { all.push(Listed { element: name, defect }) }
  }

  heading(series, tolerance) + section("HISTORIES", all.map(history).join("\n"))
}
