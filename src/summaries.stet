// The lists at the top of the report.
part of report

type Row = List<Text>

// Returns the ids of a defect and of all that are merged into it.
fn family(defect: Defect) -> List<Id> {
  var ids: List<Id> = [defect.id]
  for entry in defect.history {
    if entry.event is :found_again(reading) { ids.append(reading.absorbed.flat_map(family)) }
  }

  ids
}

fn totals(all: [Listed], repaired: Text?, doubts: Int) -> Text {
  open = all.count(listed => listed.defect.is_open())
  unseen = all.count(listed => listed.defect.is_unseen())
  merged = all.sum(listed => family(listed.defect).size - 1)
  gone = all.count(listed => listed.defect.latest() is :presumed_repaired)
  var counts: List<Text> = [
    "{open.with_noun("open defect")} ({unseen} wholly or partly unseen)",
    "{merged} merged into others",
    "{gone} presumed repaired",
  ]
  if repaired is some(count) { counts.push(count) }
  counts.push(doubts.with_noun("ambiguous match", "ambiguous matches"))
  "{counts.join(", ")}\n"
}

fn Listed.cells(self) -> Row {
  [name_of(@defect.id), @element, "{@defect.kind} at {@defect.stretch}"]
}

// Returns the defects whose rates stand for this one: itself, and any that it has absorbed since
// its growth was last known, which its own rates leave out.
fn with_unmeasured_parts(defect: Defect) -> List<read Defect> {
  var found: List<read Defect> = [defect]
  for entry in reverse defect.history {
    :found_again(reading) = entry.event else continue
    if reading.growth is not none { break }
    for part in reading.absorbed { found.append(with_unmeasured_parts(part)) }
  }

  found
}

// Lengths and areas don't compare, so cracks come first and then corrosion.
fn growing_table(all: [Listed], mark_log: MarkLog, repair_log: RepairLog) -> Text {
  var ranked = List<((Int, growth.Rate), Row)>()
  for listed in all {
    whole = listed.defect
    if not whole.is_open() { continue }
    for defect in with_unmeasured_parts(whole) {
      trend = defect.trend else continue
      if max(trend.latest.amount, trend.overall.amount) <= 0 { continue }

      var cautions = copy mark_log.on_line(defect.id, trend.latest.until)
      for id in family(defect) {
        for caution in mark_log.lasting_on(id) { cautions.push_unique(caution) }
      }

      if defect.id != whole.id { cautions.push(:merged_into(whole.id)) }
      if whole.is_unseen() { cautions.push(:unseen) }
      if repair_log.is_partly_repaired(defect) { cautions.push(:partly_repaired) }
      if whole.is_covered { cautions.push(:repair_not_checked) }

      row = Listed { element: listed.element, defect }.cells() + [
        rate_text(trend.latest, defect.kind),
        rate_text(trend.overall, defect.kind),
        "{trend.latest.until}",
        bracketed(cautions).trim_start(),
      ]
      ranked.push(((Int(defect.kind), -trend.latest.rate()), row))
    }
  }

  if ranked.is_empty() { return "" }
  ranked.sort_by(((rank, _)) => rank)
  header: Row = ["", "", "", "latest", "overall", "measured"]
  unicode.format_table([header] + ranked.map(((_, row)) => row), [
    :left,
    :left,
    :left,
    :right,
    :right,
  ])
}

fn new_row(listed: Listed, mark_log: MarkLog) -> Row? {
  :first_seen(finding) = listed.defect.latest() else return none
  shown = bracketed(mark_log.on_line(listed.defect.id, listed.defect.updated_on()))
  listed.cells() + [size_text(finding.size, finding.kind) + shown]
}

fn unseen_row(listed: Listed) -> Row? {
  defect = listed.defect
  if not defect.is_unseen() { return none }
  coverage = if defect.latest() is :unseen { "not examined" } else { "only partly examined" }
  shown = if defect.is_covered { bracketed([:repair_not_checked]) } else { "" }
  listed.cells() + ["{coverage}; last recorded {defect.recorded_on}{shown}"]
}

fn gone_row(listed: Listed, mark_log: MarkLog, last_date: time.Date) -> Row? {
  defect = listed.defect
  if defect.latest() is not :presumed_repaired or defect.updated_on() != last_date { return none }
  shown = bracketed(mark_log.on_line(defect.id, last_date))
  listed.cells() + ["was {size_text(defect.baseline.size, defect.kind)}{shown}"]
}

// Returns a row for each merger in a defect's family, each after those that led up to it.
fn merger_rows(defect: Defect, element: Str, mark_log: MarkLog) -> List<Row> {
  var rows = List<Row>()
  for entry in defect.history {
    :found_again(reading) = entry.event else continue
    if reading.absorbed.is_empty() { continue }
    for part in reading.absorbed { rows.append(merger_rows(part, element, mark_log)) }
    text = reading_text(reading) + bracketed(mark_log.on_line(defect.id, entry.date))
    rows.push([name_of(defect.id), element, "{entry.date}", text])
  }

  rows
}

fn doubt_row(element: Str, doubt: Doubt) -> Row {
  finding = doubt.finding
  label = if finding.label.is_empty() { "" } else { ", {finding.label}" }
  recorded = "{finding.kind} at {finding.stretch} ({size_text(finding.size, finding.kind)}{label})"
  listed = if doubt.is_merged { "a merger" } else { name_of(doubt.listed_as) }
  text = "could equally be the {recorded}, which is listed as {listed}"
  [name_of(doubt.defect), element, "{doubt.date}", text]
}
