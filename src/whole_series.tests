// Checks the rules in NOTES.md on generated series of inspections.
import random
import time
import ./generators {
  Visits, arbitrary_series, busy_visits, faithful_inspection, inspection, last_replacement,
  mended_series, patchy_series, replaced_series, runs_across, some_cells,
}
import ./helpers {
  decisions, examined_points, finding_in, has_middle_of, report_of, rows_in, section_of,
  skips_ground_near, span, with_absorbed,
}
import ./inspections { Element, Inspection, Repair }
import ./remarks { Remark }
import ./repairs { Applied }
import ./tracking { ElementHistory, track }

test "every finding is in exactly one history, of its own kind" (visits: Visits, seed: u64) {
  series = arbitrary_series(each(visits, busy_visits(seed)))
  var labels = List<Text>()
  all = with_absorbed(track(series, 50)[0].defects)
  for defect in all {
    for finding in defect.history.filter_map(entry => finding_in(entry.event)) {
      expect finding.kind == defect.kind
      expect finding.part_count == finding.label.count(" + ") + 1
      labels.append(finding.label.split_text(" + ").map(label => copy label))
    }
  }

  expect all.map(defect => defect.id).sorted() == List.filled_by(all.size, index => index + 1)
  expect labels.sorted()
    == series
      .flat_map(each_one => each_one.elements[0].findings.map(finding => finding.label))
      .sorted()
}

test "the order of a file's lines doesn't change the report" (visits: Visits, seed: u64) {
  var series = arbitrary_series(each(visits, busy_visits(seed)))
  for edit visit in series {
    for edit finding in visit.elements[0].findings { finding.label = "" }
  }

  expected = report_of(series)
  for edit visit in series {
    visit.elements[0].findings.reverse()
    visit.elements[0].examined.reverse()
  }

  expect report_of(series) == expected
}

test "labels never change a match, even if they're reused for other defects" (
  visits: Visits,
  seed: u64,
) {
  var series = arbitrary_series(each(visits, busy_visits(seed))), rng = random.new(seed)
  expected = decisions(track(series, 50)[0])
  for edit visit in series {
    for edit finding in visit.elements[0].findings { finding.label = "C{rng.below(4)}" }
  }

  expect decisions(track(series, 50)[0]) == expected
}

test "an element's defects are the same whatever is on the others" (seed: u64) {
  var rng = random.new(seed), together = List.filled_by(5, index => inspection(index, [], []))
  var alone = List<List<Inspection>>()
  for name in ["Pier 1", "Pier 2", "Deck"] {
    var series = arbitrary_series(busy_visits(rng.next()))
    for index, edit visit in series {
      if index > 0 and rng.chance(0.3) {
        visit.elements[0] = Element { name: "Beam" }
        continue
      }

      spelling = if rng.chance(0.5) { name.upper_ascii() } else { copy name }
      together[index].elements.push(Element { ..visit.elements[0], name: spelling })
    }

    alone.push(series)
  }

  for edit visit in together[1..] { rng.shuffle(edit visit.elements) }
  expect track(together, 50)[1..].map(decisions)
    == alone.map(series => decisions(track(series, 50)[0]))
}

test "the report shows every finding, unseen defect, merger and tie once" (
  visits: Visits,
  seed: u64,
) {
  series = arbitrary_series(each(visits, busy_visits(seed)))
  beam = track(series, 50)[0]
  text = report_of(series)
  histories = rows_in(section_of(text, "HISTORIES"))
  for visit in series {
    for finding in visit.elements[0].findings {
      rows = histories.filter(row => row.has(finding.label))
      expect rows.size == 1 and rows[0][0] == "{visit.date}"
    }
  }

  all = with_absorbed(beam.defects)
  for defect in all { expect histories.count(row => row[0] == "D{defect.id}") == 1 }

  var mergers = List<Text>()
  for defect in all {
    for entry in defect.history {
      :found_again(reading) = entry.event else continue
      if not reading.absorbed.is_empty() { mergers.push("D{defect.id}") }
    }
  }

  unseen = beam.defects.filter(defect => defect.is_unseen()).map(defect => "D{defect.id}")
  closed = beam.defects.filter(defect => not defect.is_open()).map(defect => "D{defect.id}")
  expect rows_in(section_of(text, "MERGERS")).map(row => row[0]).sorted() == mergers.sorted()
  expect rows_in(section_of(text, "UNSEEN")).map(row => row[0]) == unseen
  expect histories.filter(row => row.has("repaired")).map(row => row[0]) == closed
  expect rows_in(section_of(text, "GONE")).all(row => closed.has(row[0]))
  expect rows_in(section_of(text, "AMBIGUOUS")).map(row => row[0])
    == beam.doubts.map(doubt => "D{doubt.defect}")
}

fn growing_in(series: [Inspection]) -> List<List<Text>> {
  rows_in(section_of(report_of(series), "GROWING"))
}

test "a crack that has grown stays listed as growing, by itself or in a merger" (seed: u64) {
  series = patchy_series(seed)
  for count in 1..series.size {
    listed = growing_in(series[..count + 1]).map(row => row[0])
    before = growing_in(series[..count]).map(row => row[0])
    for defect in track(series[..count + 1], 50)[0].defects {
      family = with_absorbed([defect]).map(part => "D{part.id}")
      if family.any(id => before.has(id)) { expect family.any(id => listed.has(id)) }
    }
  }
}

test "a crack that never changes isn't listed as growing without a warning" (seed: u64) {
  var rng = random.new(seed)
  cracked = ~some_cells(edit rng)
  series = List.filled_by(4, index => faithful_inspection(index, cracked, ~some_cells(edit rng)))
  for count in 1..=series.size {
    for row in growing_in(series[..count]) {
      expect row[0] == "latest" or row.join(" ").contains("[partly where nobody looked on ")
    }
  }
}

test "leaving an element out gives the same report as examining none of it" (seed: u64) {
  var named = arbitrary_series(busy_visits(seed)), rng = random.new(seed)
  var left_out = copy named
  for index in 0..named.size {
    if rng.chance(0.5) { continue }
    named[index].elements = [Element { name: "Beam" }]
    left_out[index].elements.clear()
  }

  expect report_of(left_out) == report_of(named)
}

fn plain_order(repair: Repair) -> (time.Date, Bool, Int, Int, Int) {
  match repair.work {
    :mending(kind, stretch) => (repair.date, false, stretch.from, stretch.to, Int(kind))
    :replacement => (repair.date, true, 0, 0, 0)
  }
}

test "repairs cover, partly cover and close just the defects that a plain version does" (
  seed: u64,
) {
  series = each(mended_series(seed), replaced_series(seed))
  var covered = Set<Int>()
  for count in 1..series.size {
    element = series[count].elements[0]
    before = track(series[..count], 50)[0]
    after = track(series[..count + 1], 50)[0]
    var expected = copy before.repairs
    for repair in element.repairs.sorted_by(plain_order) {
      rows_before = expected.size
      for defect in before.defects {
        if covered.has(defect.id) { continue }
        :mending(kind, stretch) = repair.work else {
          _ = covered.add(defect.id)
          expected.push(Applied { repair, effect: :covered(defect.id) })
          continue
        }

        if defect.kind != kind { continue }
        widened = span(max(0, stretch.from - 50), stretch.to + 50)
        if not examined_points(defect.stretch, [widened]).has(false) {
          _ = covered.add(defect.id)
          expected.push(Applied { repair, effect: :covered(defect.id) })
        } else if examined_points(defect.stretch, [stretch]).has(true) {
          expected.push(Applied { repair, effect: :partial(defect.id) })
        }
      }

      if expected.size == rows_before { expected.push(Applied { repair, effect: :no_defect }) }
    }

    expect after.repairs == expected
    expect after.defects.all(defect => covered.has(defect.id) or not defect.is_repaired())
    expect not after.doubts[before.doubts.size..].any(doubt => covered.has(doubt.defect))
    for was in before.defects.filter(defect => covered.has(defect.id)) {
      now = after.defects.first_where(defect => defect.id == was.id) else panic("it was absorbed")
      then = series[was.recorded_on.year - 2000].elements[0].examined
      is_checked = not examined_points(was.stretch, element.examined).has(false)
        and not skips_ground_near(was.stretch, then, element.examined)
      expect now.trend == was.trend and finding_in(now.latest()) is none
      expect now.is_repaired() == (was.is_repaired() or is_checked)
      expect now.is_repaired() or (now.is_open() and now.is_unseen())
    }
  }
}

test "damage is marked as back just where a plain version of the rule says" (seed: u64) {
  series = each(mended_series(seed), replaced_series(seed))
  for count in 1..series.size {
    date = series[count].date
    new_from = series[last_replacement(series[..count + 1])?.0 else 0].date
    known = track(series[..count], 50)[0].defects
    after = track(series[..count + 1], 50)[0]
    for defect in after.defects {
      finding = finding_in(defect.latest()) else continue
      found = finding.stretch
      sources = known.filter(was => with_absorbed([defect]).any(part => part.id == was.id))
      back = after.defects.filter(mended => {
        site = mended.stretch
        if not mended.is_covered or mended.kind != finding.kind { return false }
        if mended.history[0].date < new_from { return false }
        if sources.is_empty() {
          return max(site.from, found.from) - min(site.to, found.to) <= 50
        }

        if site.from == site.to or runs_across(finding) { return false }
        has_middle_of(found, site) and not sources.any(was => has_middle_of(was.stretch, site))
      })

      var marked = List<Int>()
      for remark in after.remarks[(defect.id, date)] {
        if remark is :back(ids, _) { marked.extend(ids) }
      }

      expect marked == back.map(mended => mended.id)
    }
  }
}

test "the report shows each repair's rows and lines once, in any order of a file's lines" (
  seed: u64,
) {
  var series = each(mended_series(seed), replaced_series(seed))
  text = report_of(series)
  applied = track(series, 50)[0].repairs
  histories = rows_in(section_of(text, "HISTORIES"))
  expect rows_in(section_of(text, "REPAIRS")).size == applied.size
  for label, effects in applied.group_by(one => one.repair.label) {
    expect histories.count(row => row.has(label))
      == effects.count(one => one.effect is not :no_defect)
  }

  for edit visit in series { visit.elements[0].repairs.reverse() }
  expect report_of(series) == text
}

// Returns the remarks on the defects from number `first` on, renumbered so that it's D1.
fn remarks_from(first: Int, beam: ElementHistory) -> List<(Int, time.Date, Remark)> {
  var found = List<(Int, time.Date, Remark)>()
  shift = first - 1
  for (id, date), marks in beam.remarks {
    if id < first { continue }
    for mark in marks {
      found.push(
        (
          id - shift,
          date,
          match mark {
            :near(ids) => :near(ids.map(other => other - shift))
            :back(ids, size) => :back(ids.map(other => other - shift), size)
            :overlooked(other, closed_on) => :overlooked(other - shift, closed_on)
            else => mark
          },
        )
      )
    }
  }

  found
}

test "a new element is matched, measured and marked as if the old one had had no defects" (
  seed: u64,
) {
  series = replaced_series(seed)
  (index, _) = last_replacement(series) else return
  var spotless = copy series
  for edit visit in spotless[..index] { visit.elements[0].findings.clear() }

  beam = track(series, 50)[0]
  fresh = track(spotless, 50)[0]
  is_new = beam.defects.map(defect => defect.history[0].date >= series[index].date)
  new_element = ElementHistory {
    name: "Beam",
    defects: beam.defects[is_new.find(true) else is_new.size..],
    doubts: beam.doubts.filter(doubt => doubt.date >= series[index].date),
  }

  old_count = with_absorbed(beam.defects).size - with_absorbed(new_element.defects).size
  expect decisions(new_element) == decisions(fresh)
  expect remarks_from(old_count + 1, beam) == remarks_from(1, fresh)
}

test "a new defect's origin is marked as a plain version of the rule says" (seed: u64) {
  series = replaced_series(seed)
  beam = track(series, 50)[0]
  for defect in with_absorbed(beam.defects) {
    first = defect.history[0]
    finding = finding_in(first.event) else panic("a history begins with a finding")
    index = first.date.year - 2000
    replacement = last_replacement(series[..index + 1])
    looked = series[replacement?.0 else 0..index].last_where(
      visit => not examined_points(finding.stretch, visit.elements[0].examined).has(false)
    )

    marks = beam.remarks[(defect.id, first.date)]
    origins = marks.filter(mark => mark is :absent_on(_) | :replaced_on(_) | :first_look)
    if index == 0 or marks.any(mark => mark is :back(_, _)) {
      expect origins == []
    } else if looked is some(visit) {
      expect origins == [:absent_on(visit.date)]
    } else if replacement is some((_, date)) {
      expect origins == [:replaced_on(date)]
    } else {
      expect origins == [:first_look]
    }
  }
}

test "a replacement changes nothing on another element" (seed: u64, other_seed: u64) {
  pier = mended_series(other_seed)
  beam = replaced_series(seed)
  together = List.filled_by(5, index => Inspection {
    ..beam[index],
    elements: [beam[index].elements[0], Element { ..pier[index].elements[0], name: "Pier" }],
  })

  expect decisions(track(together, 50)[1]) == decisions(track(pier[..5], 50)[0])
}
