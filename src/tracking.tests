// That nothing is lost, and that labels, the order of lines and other elements change nothing.
import random
import ./generators { Visits, arbitrary_series, busy_visits, inspection }
import ./helpers { decisions, finding_in, report_of, stories, with_absorbed }

test "position decides a match, even when the labels have been swapped" {
  expect stories([
    "examined 0..9000; crack 100..200 100mm A; crack 900..950 50mm B",
    "examined 0..9000; crack 890..960 70mm A; crack 100..230 130mm B",
  ]) == ["new 100, grew 30", "new 50, grew 20"]
}

test "every finding is in exactly one history, of its own kind" (visits: Visits, seed: u64) {
  series = arbitrary_series(each(visits, busy_visits(seed)))
  var labels = List<Text>()
  all = with_absorbed(track(series, 50)[0].defects)
  for defect in all {
    for finding in defect.history.filter_map(entry => finding_in(entry.event)) {
      expect finding.kind == defect.kind
      expect finding.part_count == finding.label.count(" + ") + 1
      labels.append(finding.label.split_text(" + ").map(label => copy label))
    }
  }

  expect all.map(defect => defect.id).sorted() == List.filled_by(all.size, index => index + 1)
  expect labels.sorted()
    == series
      .flat_map(each_one => each_one.elements[0].findings.map(finding => finding.label))
      .sorted()
}

test "labels never change a match, even if they're reused for other defects" (
  visits: Visits,
  seed: u64,
) {
  var series = arbitrary_series(each(visits, busy_visits(seed))), rng = random.new(seed)
  expected = decisions(track(series, 50)[0])
  for edit visit in series {
    for edit finding in visit.elements[0].findings { finding.label = "C{rng.below(4)}" }
  }

  expect decisions(track(series, 50)[0]) == expected
}

test "the order of a file's lines doesn't change the report" (visits: Visits, seed: u64) {
  var series = arbitrary_series(each(visits, busy_visits(seed)))
  for edit visit in series {
    for edit finding in visit.elements[0].findings { finding.label = "" }
  }

  expected = report_of(series)
  for edit visit in series {
    visit.elements[0].findings.reverse()
    visit.elements[0].examined.reverse()
  }

  expect report_of(series) == expected
}

test "an element's defects are the same whatever is on the others" (seed: u64) {
  var rng = random.new(seed), together = List.filled_by(5, index => inspection(index, [], []))
  var alone = List<List<Inspection>>()
  for name in ["Pier 1", "Pier 2", "Deck"] {
    var series = arbitrary_series(busy_visits(rng.next()))
    for index, edit visit in series {
      if index > 0 and rng.chance(0.3) {
        visit.elements[0] = Element { name: "Beam" }
        continue
      }

      spelling = if rng.chance(0.5) { name.upper_ascii() } else { copy name }
      together[index].elements.push(Element { ..visit.elements[0], name: spelling })
    }

    alone.push(series)
  }

  for edit visit in together[1..] { rng.shuffle(edit visit.elements) }
  expect track(together, 50)[1..].map(decisions)
    == alone.map(series => decisions(track(series, 50)[0]))
}

test "leaving an element out gives the same report as examining none of it" (seed: u64) {
  var named = arbitrary_series(busy_visits(seed)), rng = random.new(seed)
  var left_out = copy named
  for index in 0..named.size {
    if rng.chance(0.5) { continue }
    named[index].elements = [Element { name: "Beam" }]
    left_out[index].elements.clear()
  }

  expect report_of(left_out) == report_of(named)
}
