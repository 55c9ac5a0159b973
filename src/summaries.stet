// The totals, and the short lists at the top of the report.
part of report

type Row = List<Text>

// Returns the ids of a defect and of all that are merged into it.
fn family(defect: Defect) -> List<Id> {
  var ids: List<Id> = [defect.id]
  for entry in defect.history {
    if entry.event is :found_again(reading) { ids.append(reading.absorbed.flat_map(family)) }
  }

  ids
}

fn totals(all: [Listed], repaired: Text?, doubts: Int) -> Text {
  open = all.count(listed => listed.defect.is_open())
  unseen = all.count(listed => listed.defect.is_unseen())
  merged = all.sum(listed => family(listed.defect).size - 1)
  gone = all.count(listed => listed.defect.latest() is :presumed_repaired)
  var counts: List<Text> = [
    "{open.with_noun("open defect")} ({unseen} wholly or partly unseen)",
    "{merged} merged into others",
    "{gone} presumed repaired",
  ]
  if repaired is some(count) { counts.push(count) }
  counts.push(doubts.with_noun("ambiguous match", "ambiguous matches"))
  "{counts.join(", ")}\n"
}

fn Listed.cells(self) -> Row {
  [name_of(@defect.id), @element, "{@defect.kind} at {@defect.stretch}"]
}

fn new_row(listed: Listed, mark_log: MarkLog) -> Row? {
  :first_seen(finding) = listed.defect.latest() else return none
  shown = bracketed(mark_log.on_line(listed.defect.id, listed.defect.updated_on()))
  listed.cells() + [size_text(finding.size, finding.kind) + shown]
}

fn unseen_row(listed: Listed) -> Row? {
  defect = listed.defect
  if not defect.is_unseen() { return none }
  coverage = if defect.latest() is :unseen { "not examined" } else { "only partly examined" }
  shown = if defect.is_covered { bracketed([:repair_not_checked]) } else { "" }
  listed.cells() + ["{coverage}; last recorded {defect.recorded_on}{shown}"]
}

fn gone_row(listed: Listed, mark_log: MarkLog, last_date: time.Date) -> Row? {
  defect = listed.defect
  if defect.latest() is not :presumed_repaired or defect.updated_on() != last_date { return none }
  shown = bracketed(mark_log.on_line(defect.id, last_date))
  listed.cells() + ["was {size_text(defect.baseline.size, defect.kind)}{shown}"]
}

// Returns a row for each merger in a defect's family, each after those that led up to it.
fn merger_rows(defect: Defect, element: Str, mark_log: MarkLog) -> List<Row> {
  var rows = List<Row>()
  for entry in defect.history {
    :found_again(reading) = entry.event else continue
    if reading.absorbed.is_empty() { continue }
    for part in reading.absorbed { rows.append(merger_rows(part, element, mark_log)) }
    text = reading_text(reading) + bracketed(mark_log.on_line(defect.id, entry.date))
    rows.push([name_of(defect.id), element, "{entry.date}", text])
  }

  rows
}

fn doubt_row(element: Str, doubt: Doubt) -> Row {
  finding = doubt.finding
  label = if finding.label.is_empty() { "" } else { ", {finding.label}" }
  recorded = "{finding.kind} at {finding.stretch} ({size_text(finding.size, finding.kind)}{label})"
  listed = if doubt.is_merged { "a merger" } else { name_of(doubt.listed_as) }
  text = "could equally be the {recorded}, which is listed as {listed}"
  [name_of(doubt.defect), element, "{doubt.date}", text]
}
