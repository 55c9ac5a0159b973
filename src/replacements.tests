// Generated series in which an element is replaced.
import time
import ./generators { last_replacement, mended_series, replaced_series }
import ./helpers { decisions, examined_points, finding_in, with_absorbed }
import ./inspections { Element, Inspection }
import ./marks { Mark }
import ./returned_damage { Return }
import ./tracking { ElementHistory, track }

// Returns the marks on the defects from number `first` on, renumbered so that it's D1.
fn marks_from(first: Int, beam: ElementHistory) -> List<(Int, time.Date, Mark)> {
  var found = List<(Int, time.Date, Mark)>()
  shift = first - 1
  for (id, date), on_line in beam.marks {
    if id < first { continue }
    for mark in on_line {
      found.push(
        (
          id - shift,
          date,
          match mark {
            :near(ids) => :near(ids.map(other => other - shift))
            :back(ids) => :back(ids.map(other => other - shift))
            :overlooked(other, closed_on) => :overlooked(other - shift, closed_on)
            else => mark
          },
        )
      )
    }
  }

  found
}

// Returns the earliest returns of those defects, renumbered in the same way.
fn returns_from(first: Int, beam: ElementHistory) -> List<(Int, Return)> {
  shift = first - 1
  beam.returns.filter_map((id, back) => if id < first {
    none
  } else {
    (id - shift, Return { ..back, id: back.id - shift })
  })
}

test "a new element is matched, measured and marked as if the old one had had no defects" (
  seed: u64,
) {
  series = replaced_series(seed)
  (index, _) = last_replacement(series) else return
  var spotless = copy series
  for edit visit in spotless[..index] { visit.elements[0].findings.clear() }

  beam = track(series, 50)[0]
  fresh = track(spotless, 50)[0]
  is_new = beam.defects.map(defect => defect.history[0].date >= series[index].date)
  new_element = ElementHistory {
    name: "Beam",
    defects: beam.defects[is_new.find(true) else is_new.size..],
    doubts: beam.doubts.filter(doubt => doubt.date >= series[index].date),
  }

  old_count = with_absorbed(beam.defects).size - with_absorbed(new_element.defects).size
  expect decisions(new_element) == decisions(fresh)
  expect marks_from(old_count + 1, beam) == marks_from(1, fresh)
  expect returns_from(old_count + 1, beam) == returns_from(1, fresh)
}

test "a new defect's origin is marked as a plain version of the rule says" (seed: u64) {
  series = replaced_series(seed)
  beam = track(series, 50)[0]
  for defect in with_absorbed(beam.defects) {
    first = defect.history[0]
    finding = finding_in(first.event) else panic("a history begins with a finding")
    index = first.date.year - 2000
    replacement = last_replacement(series[..index + 1])
    looked = series[replacement?.0 else 0..index].last_where(
      visit => not examined_points(finding.stretch, visit.elements[0].examined).has(false)
    )

    on_line = beam.marks[(defect.id, first.date)]
    origins = on_line.filter(mark => mark is :absent_on(_) | :replaced_on(_) | :first_look)
    if index == 0 or on_line.any(mark => mark is :back(_)) {
      expect origins == []
    } else if looked is some(visit) {
      expect origins == [:absent_on(visit.date)]
    } else if replacement is some((_, date)) {
      expect origins == [:replaced_on(date)]
    } else {
      expect origins == [:first_look]
    }
  }
}

test "a replacement changes nothing on another element" (seed: u64, other_seed: u64) {
  pier = mended_series(other_seed)
  beam = replaced_series(seed)
  together = List.filled_by(5, index => Inspection {
    ..beam[index],
    elements: [beam[index].elements[0], Element { ..pier[index].elements[0], name: "Pier" }],
  })

  expect decisions(track(together, 50)[1]) == decisions(track(pier[..5], 50)[0])
}
