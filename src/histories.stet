// Each defect's history, with a line for each inspection and repair.
part of report

fn status(defect: Defect, repair_log: RepairLog) -> Text {
  match defect.latest() {
    :found_again(reading) if reading.is_partial => "open, partly unseen"
    :first_seen(_) | :found_again(_) => "open"
    :unseen => "open, unseen"
    :partly_examined => "open, partly unseen"
    :contested => "open, ambiguous"
    :presumed_repaired => "presumed repaired"
    :repair_checked if repair_log.returns.get(defect.id) is some(back) =>
      "repaired, back as {name_of(back.id)}"
    :repair_checked => "repaired"
  }
}

fn finding_cells(finding: Finding) -> List<Text> {
  ["{finding.stretch}", size_text(finding.size, finding.kind), finding.label]
}

fn reading_text(reading: Reading) -> Text {
  kind = reading.finding.kind
  var text = if reading.is_partial { "only partly examined; " } else { "" }
  if not reading.absorbed.is_empty() {
    parts =
      reading.absorbed.map(part => "{name_of(part.id)} ({size_text(part.in_merger().size, kind)})")
    text.add("merged with {parts.join(", ")}; ")
  }

  growth = reading.growth else return text + "growth unknown"
  if not reading.absorbed.is_empty() { text.add("fresh growth ") }
  text + growth_text(growth, kind)
}

fn history_row(entry: Entry, on_line: [Mark]) -> List<Text> {
  var cells: List<Text> = match entry.event {
    :first_seen(finding) => finding_cells(finding) + ["first seen"]
    :found_again(reading) => finding_cells(reading.finding) + [reading_text(reading)]
    :unseen => ["", "", "", "unseen: its stretch wasn't examined"]
    :partly_examined => ["", "", "", "not recorded, but its stretch was only partly examined"]
    :contested => ["", "", "", "not matched, but may have been recorded"]
    :presumed_repaired => ["", "", "", "not recorded, though its stretch was examined"]
    :repair_checked => ["", "", "", "examined after its repair"]
  }

  cells[3].add(bracketed(on_line))
  ["{entry.date}"] + cells
}

fn repair_line(applied: Applied) -> Row {
  repair = applied.repair
  :mending(_, stretch) =
    repair.work else return ["{repair.date}", "", "", repair.label, "element replaced"]
  text = if applied.effect is :partial(_) { "partial repair recorded" } else { "repair recorded" }
  ["{repair.date}", "{stretch}", "", repair.label, text]
}

// The histories of the defects that this one absorbed follow its own, indented.
fn history(
  defect: Defect,
  element: Str,
  state: Str,
  mark_log: MarkLog,
  repair_log: RepairLog,
) -> Text {
  var rows =
    defect.history.map(entry => history_row(entry, mark_log.on_line(defect.id, entry.date)))
  for index, applied in repair_log.of_defect(defect.id) {
    // A repair on the day of an inspection was done after it.
    entries_before = defect.history.count(entry => entry.date <= applied.repair.date)
    rows.insert(entries_before + index, repair_line(applied))
  }

  var body = unicode.format_table(rows, [:left, :left, :right])
  if defect.trend is some(trend) {
    body.add("overall {growth_text(trend.overall, defect.kind)}\n")
  }

  for entry in defect.history {
    :found_again(reading) = entry.event else continue
    for part in reading.absorbed {
      body.add(
        history(
          part,
          element,
          "merged into {name_of(defect.id)} by {entry.date}",
          mark_log,
          repair_log,
        )
      )
    }
  }

  "{name_of(defect.id)}  {element}, {defect.kind}: {state}\n{indented(body)}"
}
