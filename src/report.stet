// The text that the engineer reads: what needs attention first, and then every history.
part growing, histories, mark_log, repair_log, summaries

import printf
import time
import unicode
import ./defects { Defect, Entry, Id, Reading, Trend }
import ./growth { Growth }
import ./inspections { Finding, Inspection, Kind, Repair }
import ./marks { Mark }
import ./repairs { Applied }
import ./returned_damage { Return, Returns }
import ./stretches { Millimetres }
import ./tracking { Doubt, ElementHistory }

// A defect, with the name of its element.
type Listed { element: Text, defect: read Defect }

fn name_of(id: Id) -> Text { "D{id}" }

fn size_text(size: Int, kind: Kind) -> Text { "{size} {kind.unit}" }

fn plus_sign(growth: Growth) -> Str {
  if growth.amount > 0 { "+" } else { "" }
}

fn at_least(growth: Growth) -> Str {
  if growth.is_at_least { "at least " } else { "" }
}

fn rate_text(growth: Growth, kind: Kind) -> Text {
  "{at_least(growth)}{plus_sign(growth)}{growth.rate()} {kind.unit}/yr"
}

fn growth_text(growth: Growth, kind: Kind) -> Text {
  amount = "{at_least(growth)}{plus_sign(growth)}{size_text(growth.amount, kind)}"
  "{amount} since {growth.since} ({rate_text(growth, kind)})"
}

fn indented(text: Str) -> Text { text.lines().map(line => "  {line}\n").join("") }

// Returns nothing for a section that has nothing in it.
fn section(title: Str, body: Str) -> Text {
  if body.is_empty() { "" } else { "\n{title}\n{indented(body).replace("\n  \n", "\n\n")}" }
}

fn list_section(title: Str, rows: [Row]) -> Text { section(title, unicode.format_table(rows, [])) }

fn heading(series: [Inspection], tolerance: Millimetres) -> Text {
  require series.size > 0

  first = series[0]
  last = series[series.size - 1]
  dates = if series.size == 1 { "on {first.date}" } else { "from {first.date} to {last.date}" }
  bridge = printf.replace_control_chars(last.bridge)
  "{bridge}: {series.size.with_noun("inspection")} {dates}, tolerance {tolerance} mm\n"
}

pub fn render(series: [Inspection], tolerance: Millimetres, elements: [ElementHistory]) -> Text {
  var all = List<Listed>(), doubt_rows = List<Row>()
  for element in elements {
    name = printf.replace_control_chars(element.name)
    for defect in element.defects { all.push(Listed { element: name, defect }) }
    for doubt in element.doubts { doubt_rows.push(doubt_row(name, doubt)) }
  }

  mark_log = MarkLog(elements)
  repair_log = RepairLog(elements)
  histories = all.map(
    listed => history(
      listed.defect,
      listed.element,
      status(listed.defect, repair_log),
      mark_log,
      repair_log,
    )
  )
  last_date = series[series.size - 1].date
  new_rows = if series.size > 1 { all.filter_map(listed => new_row(listed, mark_log)) } else { [] }
  gone_rows = all.filter_map(listed => gone_row(listed, mark_log, last_date))
  repair_rows = elements.flat_map(element => repair_log.rows(element))
  mergers = all.flat_map(listed => merger_rows(listed.defect, listed.element, mark_log))
  [
    heading(series, tolerance),
    totals(all, if repair_rows.is_empty() { none } else { repair_log.total() }, doubt_rows.size),
    section("GROWING, FASTEST FIRST", growing_table(all, mark_log, repair_log)),
    list_section("FIRST SEEN AT THE LAST INSPECTION", new_rows),
    list_section("UNSEEN AT THE LAST INSPECTION, STILL OPEN", all.filter_map(unseen_row)),
    list_section("GONE AT THE LAST INSPECTION, PRESUMED REPAIRED", gone_rows),
    list_section("REPAIRS", repair_rows),
    list_section("MERGERS", mergers),
    list_section("AMBIGUOUS MATCHES", doubt_rows),
    section("HISTORIES", histories.join("\n")),
  ].join("")
}
