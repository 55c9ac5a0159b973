// The text that the engineer reads.
import printf
import time
import unicode
import ./defects { Defect, Entry, Id, Reading }
import ./growth { Growth }
import ./inspections { Finding, Inspection, Kind }
import ./remarks { Remark }
import ./stretches { Millimetres }
import ./tracking { Doubt, ElementHistory }

// A defect, with the name of its element.
type Listed { element: Text, defect: read Defect }

// What's added in brackets to a defect's line for a date.
type Notes = Map<(Id, time.Date), List<Text>>

fn name_of(id: Id) -> Text { "D{id}" }

fn size_text(size: Int, kind: Kind) -> Text { "{size} {kind.unit}" }

fn plus_sign(growth: Growth) -> Str {
  if growth.amount > 0 { "+" } else { "" }
}

fn at_least(growth: Growth) -> Str {
  if growth.is_at_least { "at least " } else { "" }
}

fn rate_text(growth: Growth, kind: Kind) -> Text {
  "{at_least(growth)}{plus_sign(growth)}{growth.rate()} {kind.unit}/yr"
}

fn growth_text(growth: Growth, kind: Kind) -> Text {
  amount = "{at_least(growth)}{plus_sign(growth)}{size_text(growth.amount, kind)}"
  "{amount} since {growth.since} ({rate_text(growth, kind)})"
}

fn indented(text: Str) -> Text { text.lines().map(line => "  {line}\n").join("") }

fn status(defect: Defect) -> Text {
  match defect.latest() {
    :found_again(reading) if reading.is_partial => "open, partly unseen"
    :first_seen(_) | :found_again(_) => "open"
    :unseen => "open, unseen"
    :partly_examined => "open, partly unseen"
    :contested => "open, ambiguous"
    :repaired => "presumed repaired"
  }
}

fn finding_cells(finding: Finding) -> List<Text> {
  ["{finding.stretch}", size_text(finding.size, finding.kind), finding.label]
}

fn reading_text(reading: Reading) -> Text {
  kind = reading.finding.kind
  var text = if reading.is_partial { "only partly examined; " } else { "" }
  if not reading.absorbed.is_empty() {
    parts = reading.absorbed.map(part => "{name_of(part.id)} ({size_text(part.size, kind)})")
    text.add("merged with {parts.join(", ")}; ")
  }

  growth = reading.growth else return text + "growth unknown"
  if not reading.absorbed.is_empty() { text.add("fresh growth ") }
  text + growth_text(growth, kind)
}

fn remark_text(remark: Remark) -> Text {
  match remark {
    :absent_on(date) => "not there on {date}"
    :first_look => "stretch not fully examined before"
    :new_ground(date) => "partly where nobody looked on {date}"
    :near(ids) => "near {ids.map(name_of).join(", ")}"
  }
}

fn notes_on(elements: [ElementHistory]) -> Notes {
  var notes: Notes = Map()
  for element in elements {
    for line, remarks in element.remarks { notes[line] = remarks.map(remark_text) }
    for doubt in element.doubts {
      for id in [doubt.defect, doubt.listed_as] {
        notes.get_or_insert((id, doubt.date), []).push_unique("ambiguous")
      }
    }
  }

  notes
}

fn bracketed(notes: Notes, id: Id, date: time.Date) -> Text {
  texts = notes.get((id, date)) else return ""
  texts.map(text => " [{text}]").join("")
}

fn history_row(entry: Entry, notes: Str) -> List<Text> {
  var cells: List<Text> = match entry.event {
    :first_seen(finding) => finding_cells(finding) + ["first seen"]
    :found_again(reading) => finding_cells(reading.finding) + [reading_text(reading)]
    :unseen => ["", "", "", "unseen: its stretch wasn't examined"]
    :partly_examined => ["", "", "", "not recorded, but its stretch was only partly examined"]
    :contested => ["", "", "", "not matched, but may have been recorded"]
    :repaired => ["", "", "", "not recorded, though its stretch was examined"]
  }

  cells[3].add(notes)
  ["{entry.date}"] + cells
}

// The histories of the defects that this one absorbed follow its own, indented.
fn history(defect: Defect, element: Str, state: Str, notes: Notes) -> Text {
  rows = defect.history.map(entry => history_row(entry, bracketed(notes, defect.id, entry.date)))
  var body = unicode.format_table(rows, [:left, :left, :right])
  if defect.trend is some(trend) {
    body.add("overall {growth_text(trend.overall, defect.kind)}\n")
  }

  for entry in defect.history {
    :found_again(reading) = entry.event else continue
    for part in reading.absorbed {
      body.add(history(part, element, "merged into {name_of(defect.id)} by {entry.date}", notes))
    }
  }

  "{name_of(defect.id)}  {element}, {defect.kind}: {state}\n{indented(body)}"
}

fn doubt_row(element: Str, doubt: Doubt) -> List<Text> {
  finding = doubt.finding
  label = if finding.label.is_empty() { "" } else { ", {finding.label}" }
  recorded = "{finding.kind} at {finding.stretch} ({size_text(finding.size, finding.kind)}{label})"
  [
    name_of(doubt.defect),
    element,
    "{doubt.date}",
    "could equally be the {recorded}, which is listed as {name_of(doubt.listed_as)}",
  ]
}

// Returns nothing for a section that has nothing in it.
fn section(title: Str, body: Str) -> Text {
  if body.is_empty() { "" } else { "\n{title}\n{indented(body).replace("\n  \n", "\n\n")}" }
}

fn heading(series: [Inspection], tolerance: Millimetres) -> Text {
  require series.size > 0

  first = series[0]
  last = series[series.size - 1]
  dates = if series.size == 1 { "on {first.date}" } else { "from {first.date} to {last.date}" }
  bridge = printf.replace_control_chars(last.bridge)
  "{bridge}: {series.size.with_noun("inspection")} {dates}, tolerance {tolerance} mm\n"
}

pub fn render(series: [Inspection], tolerance: Millimetres, elements: [ElementHistory]) -> Text {
  var all = List<Listed>(), doubt_rows = List<List<Text>>()
  for element in elements {
    name = printf.replace_control_chars(element.name)
    for defect in element.defects { all.push(Listed { element: name, defect }) }
    for doubt in element.doubts { doubt_rows.push(doubt_row(name, doubt)) }
  }

  notes = notes_on(elements)
  histories =
    all.map(listed => history(listed.defect, listed.element, status(listed.defect), notes))
  heading(series, tolerance)
    + section("AMBIGUOUS MATCHES", unicode.format_table(doubt_rows, []))
    + section("HISTORIES", histories.join("\n"))
}
