// The lists at the top of the report.
part of report

type Row = List<Text>

// Returns the ids of a defect and of all that are merged into it.
fn family(defect: Defect) -> List<Id> {
  var ids: List<Id> = [defect.id]
  for entry in defect.history {
    if entry.event is :found_again(reading) { ids.append(reading.absorbed.flat_map(family)) }
  }

  ids
}

fn totals(all: [Listed], repaired: Text?, doubts: Int) -> Text {
  open = all.count(listed => listed.defect.is_open())
  unseen = all.count(listed => listed.defect.is_unseen())
  merged = all.sum(listed => family(listed.defect).size - 1)
  gone = all.count(listed => listed.defect.latest() is :presumed_repaired)
  var counts: List<Text> = [
    "{open.with_noun("open defect")} ({unseen} wholly or partly unseen)",
    "{merged} merged into others",
    "{gone} presumed repaired",
  ]
  if repaired is some(count) { counts.push(count) }
  counts.push(doubts.with_noun("ambiguous match", "ambiguous matches"))
  "{counts.join(", ")}\n"
}

fn Listed.cells(self) -> Row {
  [name_of(@defect.id), @element, "{@defect.kind} at {@defect.stretch}"]
}

// Returns the defects whose rates stand for this one: itself, and any that it has absorbed since
// its growth was last known, which its own rates leave out.
fn with_unmeasured_parts(defect: Defect) -> List<read Defect> {
  var found: List<read Defect> = [defect]
  for entry in reverse defect.history {
    :found_again(reading) = entry.event else continue
    if reading.growth is not none { break }
    for part in reading.absorbed { found.append(with_unmeasured_parts(part)) }
  }

  found
}

// Returns the marks from anywhere in each defect's past that still bear on its overall rate.
fn lasting_cautions(elements: [ElementHistory]) -> Map<Id, List<Text>> {
  var lasting = Map<Id, List<Text>>()
  for element in elements {
    for (id, _), remarks in element.remarks {
      for remark in remarks {
        if remark is :new_ground(_) { lasting.get_or_insert(id, []).push(remark_text(remark)) }
      }
    }

    for doubt in element.doubts {
      for id in [doubt.defect, doubt.listed_as] {
        lasting.get_or_insert(id, []).push_unique("ambiguous")
      }
    }
  }

  lasting
}

// Lengths and areas don't compare, so cracks come first and then corrosion.
fn growing_table(
  all: [Listed],
  notes: Notes,
  lasting: Map<Id, List<Text>>,
  log: RepairLog,
) -> Text {
  var ranked = List<((Int, growth.Rate), Row)>()
  for listed in all {
    whole = listed.defect
    if not whole.is_open() { continue }
    for defect in with_unmeasured_parts(whole) {
      trend = defect.trend else continue
      if max(trend.latest.amount, trend.overall.amount) <= 0 { continue }

      var cautions = copy notes_for(notes, defect.id, trend.latest.until)
      for id in family(defect) {
        for caution in lasting.get(id) else [] { cautions.push_unique(caution) }
      }

      if defect.id != whole.id { cautions.push("merged into {name_of(whole.id)}") }
      if whole.is_unseen() { cautions.push("unseen") }
      if log.is_partly_repaired(defect) { cautions.push("partly repaired") }
      if whole.is_covered { cautions.push("repair not checked") }

      row = Listed { element: listed.element, defect }.cells() + [
        rate_text(trend.latest, defect.kind),
        rate_text(trend.overall, defect.kind),
        "{trend.latest.until}",
        bracketed(cautions).trim_start(),
      ]
      ranked.push(((Int(defect.kind), -trend.latest.rate()), row))
    }
  }

  if ranked.is_empty() { return "" }
  ranked.sort_by(((rank, _)) => rank)
  header: Row = ["", "", "", "latest", "overall", "measured"]
  unicode.format_table([header] + ranked.map(((_, row)) => row), [
    :left,
    :left,
    :left,
    :right,
    :right,
  ])
}

fn new_row(listed: Listed, notes: Notes) -> Row? {
  :first_seen(finding) = listed.defect.latest() else return none
  remarks = bracketed(notes_for(notes, listed.defect.id, listed.defect.updated_on()))
  listed.cells() + [size_text(finding.size, finding.kind) + remarks]
}

fn unseen_row(listed: Listed) -> Row? {
  defect = listed.defect
  if not defect.is_unseen() { return none }
  coverage = if defect.latest() is :unseen { "not examined" } else { "only partly examined" }
  caution = if defect.is_covered { " [repair not checked]" } else { "" }
  listed.cells() + ["{coverage}; last recorded {defect.recorded_on}{caution}"]
}

fn gone_row(listed: Listed, notes: Notes, last_date: time.Date) -> Row? {
  defect = listed.defect
  if defect.latest() is not :presumed_repaired or defect.updated_on() != last_date { return none }
  remarks = bracketed(notes_for(notes, defect.id, last_date))
  listed.cells() + ["was {size_text(defect.baseline.size, defect.kind)}{remarks}"]
}

// Returns a row for each merger in a defect's family, each after those that led up to it.
fn merger_rows(defect: Defect, element: Str, notes: Notes) -> List<Row> {
  var rows = List<Row>()
  for entry in defect.history {
    :found_again(reading) = entry.event else continue
    if reading.absorbed.is_empty() { continue }
    for part in reading.absorbed { rows.append(merger_rows(part, element, notes)) }
    text = reading_text(reading) + bracketed(notes_for(notes, defect.id, entry.date))
    rows.push([name_of(defect.id), element, "{entry.date}", text])
  }

  rows
}

fn doubt_row(element: Str, doubt: Doubt) -> Row {
  finding = doubt.finding
  label = if finding.label.is_empty() { "" } else { ", {finding.label}" }
  recorded = "{finding.kind} at {finding.stretch} ({size_text(finding.size, finding.kind)}{label})"
  listed = if doubt.is_merged { "a merger" } else { name_of(doubt.listed_as) }
  text = "could equally be the {recorded}, which is listed as {listed}"
  [name_of(doubt.defect), element, "{doubt.date}", text]
}
