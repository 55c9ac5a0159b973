// The list of growing defects.
part of report

// `defect` has the rates. It's the `whole` one that's open, or one that's merged into that.
type Growing { whole: read Listed, defect: read Defect, trend: Trend }

fn growing_table(all: [Listed], mark_log: MarkLog, repair_log: RepairLog) -> Text {
  ranked = select_growing(all).sorted_by(growing => growing.rank())
  if ranked.is_empty() { return "" }

  header: Row = ["", "", "", "latest", "overall", "measured"]
  rows = ranked.map(growing => growing.row(growing.marks(mark_log, repair_log)))
  unicode.format_table([header] + rows, [:left, :left, :left, :right, :right])
}

fn select_growing(all: [Listed]) -> List<Growing> {
  var selected = List<Growing>()
  for whole in all {
    if not whole.defect.is_open() { continue }
    for defect in with_unmeasured_parts(whole.defect) {
      trend = defect.trend else continue
      if max(trend.latest.amount, trend.overall.amount) > 0 {
        selected.push(Growing { whole, defect, trend })
      }
    }
  }

  selected
}

// Returns the defects whose rates stand for this one: itself, and any that it has absorbed since
// its growth was last known, which its own rates leave out.
fn with_unmeasured_parts(defect: Defect) -> List<read Defect> {
  var found: List<read Defect> = [defect]
  for entry in reverse defect.history {
    :found_again(reading) = entry.event else continue
    if reading.growth is not none { break }
    for part in reading.absorbed { found.append(with_unmeasured_parts(part)) }
  }

  found
}

// Lengths and areas don't compare, so cracks come first and then corrosion.
fn Growing.rank(self) -> (Int, growth.Rate) { (Int(@defect.kind), -@trend.latest.rate()) }

fn Growing.marks(self, mark_log: MarkLog, repair_log: RepairLog) -> List<Mark> {
  var shown = copy mark_log.on_line(@defect.id, @trend.latest.until)
  for id in family(@defect) {
    for mark in mark_log.lasting_on(id) { shown.push_unique(mark) }
  }

  whole = @whole.defect
  if @defect.id != whole.id { shown.push(:merged_into(whole.id)) }
  if whole.is_unseen() { shown.push(:unseen) }
  if repair_log.is_partly_repaired(@defect) { shown.push(:partly_repaired) }
  if whole.is_covered { shown.push(:repair_not_checked) }
  shown
}

fn Growing.row(self, shown: [Mark]) -> Row {
  Listed { element: @whole.element, defect: @defect }.cells() + [
    rate_text(@trend.latest, @defect.kind),
    rate_text(@trend.overall, @defect.kind),
    "{@trend.latest.until}",
    bracketed(shown).trim_start(),
  ]
}
