// Step 3 of matching: which defects have grown into one.
import random
import ./generators { arbitrary_series, busy_visits, ragged_series }
import ./helpers {
  behind_pipe, examined_points, finding_along, follow, series_of, span, stories, stories_of,
}
import ./inspections { Finding, Kind }
import ./tracking { track }

test "cracks that have grown together have merged" {
  expect fates([along(1000, 1300), along(1400, 1500), along(1700, 1800)], [along(990, 1790)])
    == [:matched(0), :absorbed(0), :absorbed(0)]
}

test "cracks across the element have merged if the size shows it" {
  expect fates([across(1000), across(1040)], [across(1005, size: 450)])
    == [:matched(0), :absorbed(0)]
  expect fates([across(1000), across(1040)], [across(1005, size: 449)]) == [:matched(0), :unmatched]
}

test "a neighbor that's gone hasn't merged" {
  expect fates([along(1000, 1200), along(1240, 1500)], [along(800, 1210)])
    == [:matched(0), :unmatched]
  expect fates([along(0, 5000), along(3000, 3200)], [along(0, 5050)]) == [:matched(0), :unmatched]
}

test "an overlapping defect has merged if a finding has spread onto it, and covers it" {
  long = along(1000, 3000)
  expect fates([long, along(2400, 3051)], [along(1000, 3051)]) == [:matched(0), :absorbed(0)]
  expect fates([long, along(2400, 3050)], [along(1000, 3100)]) == [:matched(0), :unmatched]
  expect fates([long, along(2400, 3500)], [along(1000, 3450)]) == [:matched(0), :absorbed(0)]
  expect fates([long, along(2400, 3500)], [along(1000, 3449)]) == [:matched(0), :unmatched]
}

test "only examined ground counts toward spreading onto a defect, or has to be covered" {
  defects = [along(1000, 3000), along(2400, 3500)]
  expect match_open(defects, [along(1000, 3051)], [span(0, 3051)]).fates
    == [:matched(0), :absorbed(0)]
  expect match_open(defects, [along(1000, 3500)], [span(0, 3025), span(3474, 9000)]).fates
    == [:matched(0), :absorbed(0)]
  expect match_open(defects, [along(1000, 3500)], [span(0, 3025), span(3475, 9000)]).fates
    == [:matched(0), :unmatched]
}

test "a defect that nobody looked at isn't absorbed" {
  expect match_open([across(980), across(1020)], [across(990, size: 900)], [span(0, 1000)]).fates
    == [:matched(0), :unmatched]
}

test "a sliver's examined lengths are added up, and ground that's listed twice counts once" {
  defects = [along(0, 980), along(1000, 1200)]
  findings = [along(0, 1200)]
  expect match_open(defects, findings, [span(0, 1025), span(1174, 9000)]).fates
    == [:matched(0), :absorbed(0)]
  expect match_open(defects, findings, [span(0, 1025), span(1175, 9000), span(900, 1020)]).fates
    == [:matched(0), :unmatched]
}

test "a short crack that's wholly examined isn't a sliver" {
  expect match_open([along(0, 980), along(1000, 1010)], [along(0, 1010)], [span(0, 1010)]).fates
    == [:matched(0), :absorbed(0)]
}

test "a sliver doesn't stop two other cracks from merging" {
  defects = [along(0, 700), along(800, 980), along(1000, 3000)]
  matches = match_open(defects, [along(0, 1010)], [span(0, 1010)])
  expect matches.fates == [:matched(0), :absorbed(0), :unmatched]
  expect matches.ties.map(link => (link.defect, link.finding)) == [(2, 0)]
}

test "a crack that a sliver would have absorbed stays open, and doesn't go to a worse finding" {
  defects = [along(0, 900), along(960, 980), along(1000, 3000)]
  matches = match_open(defects, [along(0, 975), along(965, 1050)], [span(0, 1050)])
  expect matches.fates == [:matched(0), :unmatched, :matched(1)]
  expect matches.ties.map(link => (link.defect, link.finding)) == [(1, 1)]
}

test "overlapping cracks that grow into one are merged, even if one runs on through a gap" {
  expect stories([
    "examined 0..9000; crack 0..1200 1200mm; crack 800..2000 1200mm",
    behind_pipe + "crack 0..1500 1500mm; crack 1600..2000 400mm",
  ]) == ["new 1200, absorbed [new 1200] seen in part"]
}

test "a sliver doesn't absorb its neighbor" {
  expect stories([
    "examined 0..9000; crack 960..980 20mm; crack 1000..3000 2000mm",
    "examined 0..1050; crack 965..1050 85mm",
  ]) == ["new 20, contested", "new 2000, seen in part"]
}

test "a sliver that runs through a gap doesn't merge the cracks on its two sides" {
  series = series_of([
    "examined 0..9000; crack 1000..1470 470mm; crack 1490..1610 120mm; crack 1630..2000 370mm",
    behind_pipe + "crack 1000..1500 470mm; crack 1600..2000 370mm",
  ])
  expect stories_of(series) == ["new 470, grew 0", "new 120, partly_examined", "new 370, grew 0"]
  expect track(series, 50)[0].doubts.map(doubt => (doubt.defect, doubt.listed_as))
    == [(2, 1), (2, 3)]
}

test "a crack isn't a sliver just because little of it is on one side of a gap" {
  expect stories([
    "examined 0..9000; crack 1000..1470 470mm; crack 1490..3000 1510mm",
    behind_pipe + "crack 1000..1500 500mm; crack 1600..3000 1400mm",
  ]) == ["new 470, absorbed [new 1510] seen in part"]
}

test "every defect in a merger was seen whole, or for more than the tolerance" (seed: u64) {
  series = each(arbitrary_series(busy_visits(seed)), ragged_series(seed))
  for count in 1..series.size {
    known = track(series[..count], 50)[0].defects
    for defect in track(series[..count + 1], 50)[0].defects {
      :found_again(reading) = defect.latest() else continue
      if reading.absorbed.is_empty() { continue }
      for part in known.filter(before => before.id == defect.id) + reading.absorbed {
        seen = examined_points(part.stretch, series[count].elements[0].examined)
        expect not seen.has(false) or seen.count(is_seen => is_seen) > 50
      }
    }
  }
}

// Returns two defects whose ends run side by side. Each has over 50 mm that the other doesn't.
fn overlapping(kind: Kind, edit rng: random.Rng) -> List<Finding> {
  second_from = 5000 + rng.between(51, 2000)
  first_to = second_from + rng.between(1, 2000)
  [
    finding_along(kind, 5000, first_to),
    finding_along(kind, second_from, first_to + rng.between(51, 2000)),
  ]
}

test "overlapping defects that grow into one are merged, and neither's size is fresh growth" (
  kind: Kind,
  seed: u64,
) {
  var rng = random.new(seed)
  parts = overlapping(kind, edit rng)
  growth = each(0, rng.below(1000))
  whole = finding_along(kind, 5000 - growth, parts[1].stretch.to + rng.below(growth + 1))
  beam = follow([parts, [whole]])
  expect beam.defects.size == 1 and beam.doubts == []
  expect beam.defects[0].trend?.latest.amount == whole.size - parts[0].size - parts[1].size
}
