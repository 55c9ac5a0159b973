// Each defect's history, with a line for each inspection and repair.
part of report

// What's added in brackets to a defect's line for a date.
type Notes = Map<(Id, time.Date), List<Text>>

fn status(defect: Defect, log: RepairLog) -> Text {
  match defect.latest() {
    :found_again(reading) if reading.is_partial => "open, partly unseen"
    :first_seen(_) | :found_again(_) => "open"
    :unseen => "open, unseen"
    :partly_examined => "open, partly unseen"
    :contested => "open, ambiguous"
    :presumed_repaired => "presumed repaired"
    :repair_checked if log.returns.get(defect.id) is some(back) =>
      "repaired, back as {name_of(back.id)}"
    :repair_checked => "repaired"
  }
}

fn finding_cells(finding: Finding) -> List<Text> {
  ["{finding.stretch}", size_text(finding.size, finding.kind), finding.label]
}

fn reading_text(reading: Reading) -> Text {
  kind = reading.finding.kind
  var text = if reading.is_partial { "only partly examined; " } else { "" }
  if not reading.absorbed.is_empty() {
    parts =
      reading.absorbed.map(part => "{name_of(part.id)} ({size_text(part.in_merger().size, kind)})")
    text.add("merged with {parts.join(", ")}; ")
  }

  growth = reading.growth else return text + "growth unknown"
  if not reading.absorbed.is_empty() { text.add("fresh growth ") }
  text + growth_text(growth, kind)
}

fn remark_text(remark: Remark) -> Text {
  match remark {
    :in_parts(count) => "in {count} parts"
    :absent_on(date) => "not there on {date}"
    :first_look => "stretch not fully examined before"
    :replaced_on(date) => "new since replacement on {date}"
    :new_ground(date) => "partly where nobody looked on {date}"
    :below_parts => "smaller than its parts"
    :near(ids) => "near {ids.map(name_of).join(", ")}"
    :overlooked(id, date) => "{name_of(id)} overlooked on {date}"
    :back(ids) => "back after repair of {ids.map(name_of).join(", ")}"
  }
}

fn notes_on(elements: [ElementHistory]) -> Notes {
  var notes: Notes = Map()
  for element in elements {
    for line, remarks in element.remarks { notes[line] = remarks.map(remark_text) }
    for doubt in element.doubts {
      for id in [doubt.defect, doubt.listed_as] {
        notes.get_or_insert((id, doubt.date), []).push_unique("ambiguous")
      }
    }
  }

  notes
}

fn notes_for(notes: Notes, id: Id, date: time.Date) -> [Text] { notes.get((id, date)) else [] }

fn bracketed(texts: [Text]) -> Text { texts.map(text => " [{text}]").join("") }

fn history_row(entry: Entry, notes: [Text]) -> List<Text> {
  var cells: List<Text> = match entry.event {
    :first_seen(finding) => finding_cells(finding) + ["first seen"]
    :found_again(reading) => finding_cells(reading.finding) + [reading_text(reading)]
    :unseen => ["", "", "", "unseen: its stretch wasn't examined"]
    :partly_examined => ["", "", "", "not recorded, but its stretch was only partly examined"]
    :contested => ["", "", "", "not matched, but may have been recorded"]
    :presumed_repaired => ["", "", "", "not recorded, though its stretch was examined"]
    :repair_checked => ["", "", "", "examined after its repair"]
  }

  cells[3].add(bracketed(notes))
  ["{entry.date}"] + cells
}

fn repair_line(applied: Applied) -> Row {
  repair = applied.repair
  :mending(_, stretch) =
    repair.work else return ["{repair.date}", "", "", repair.label, "element replaced"]
  text = if applied.effect is :partial(_) { "partial repair recorded" } else { "repair recorded" }
  ["{repair.date}", "{stretch}", "", repair.label, text]
}

// The histories of the defects that this one absorbed follow its own, indented.
fn history(defect: Defect, element: Str, state: Str, notes: Notes, log: RepairLog) -> Text {
  var rows =
    defect.history.map(entry => history_row(entry, notes_for(notes, defect.id, entry.date)))
  for index, applied in log.of_defect(defect.id) {
    // A repair on the day of an inspection was done after it.
    entries_before = defect.history.count(entry => entry.date <= applied.repair.date)
    rows.insert(entries_before + index, repair_line(applied))
  }

  var body = unicode.format_table(rows, [:left, :left, :right])
  if defect.trend is some(trend) {
    body.add("overall {growth_text(trend.overall, defect.kind)}\n")
  }

  for entry in defect.history {
    :found_again(reading) = entry.event else continue
    for part in reading.absorbed {
      body.add(
        history(part, element, "merged into {name_of(defect.id)} by {entry.date}", notes, log)
      )
    }
  }

  "{name_of(defect.id)}  {element}, {defect.kind}: {state}\n{indented(body)}"
}
