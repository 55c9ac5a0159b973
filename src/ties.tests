// Step 4 of matching: which matches are listed as ambiguous.
import ./generators { arbitrary_series, busy_visits, mended_series, ragged_series }
import ./helpers { examined_points, series_of, stories, stories_of }
import ./stretches { Stretch }
import ./tracking { track }

test "a defect that loses a tie stays open until an inspection settles it" {
  series = series_of([
    "examined 0..2000; crack 980 300mm; crack 1021 300mm",
    "examined 0..2000; crack 1000 300mm",
    "examined 0..2000; crack 1000 300mm; crack 1021 320mm",
  ])
  expect stories_of(series) == ["new 300, grew 0, grew 0", "new 300, contested, grew 20"]
  expect track(series, 50)[0].doubts.map(doubt => (doubt.date.year, doubt.defect, doubt.listed_as))
    == [(2021, 2, 1)]
}

test "a crack that's left at one end isn't closed because another runs beside it" {
  expect stories([
    "examined 0..9000; crack 500..2500 2000mm; crack 1000..2000 1000mm",
    "examined 0..9000; crack 500..2500 2000mm; crack 1000..1400 400mm",
  ]) == ["new 2000, grew 0", "new 1000, contested", "new 400"]
}

test "the middle that a neighbor has to cover is that of all the examined part, across any gap" {
  known = "examined 0..9000; crack 500..1100 600mm; crack 1000..3000 2000mm"
  left = "examined 0..1500; crack 500..1300 800mm; crack 1000..1500 500mm;"
  right = "examined 1600..9000; crack 1600..3000 1400mm"
  expect track(series_of([known, left + right]), 50)[0].doubts == []
  expect track(series_of([known, left]), 50)[0].doubts.map(doubt => (doubt.defect, doubt.listed_as))
    == [(2, 1)]
}

test "a defect is only in doubt with a finding that's near it" (seed: u64) {
  series = each(arbitrary_series(busy_visits(seed)), ragged_series(seed))
  for count in 1..series.size {
    before = track(series[..count], 50)[0]
    doubts = track(series[..count + 1], 50)[0].doubts
    for doubt in doubts[before.doubts.size..] {
      defect = before.defects.first_where(known => known.id == doubt.defect)
        else panic("only a known defect can be in doubt")
      expect examined_points(defect.stretch, series[count].elements[0].examined).has(true)
      expect doubt.finding.stretch.from - defect.stretch.to <= 50
      expect defect.stretch.from - doubt.finding.stretch.to <= 50
    }
  }
}

// Returns how many examined millimetres of `stretch` are in `found`, and in none of its `sources`.
fn newly_covered(stretch: Stretch, found: Stretch, sources: [Stretch], examined: [Stretch]) -> Int {
  var length = 0
  for at in max(stretch.from, found.from)..min(stretch.to, found.to) {
    if examined.any(part => part.from <= at < part.to)
        and not sources.any(part => part.from <= at < part.to) {
      length += 1
    }
  }

  length
}

test "no defect is presumed repaired when a neighbor has newly covered some of it" (seed: u64) {
  series = each(arbitrary_series(busy_visits(seed)), ragged_series(seed), mended_series(seed))
  for count in 1..series.size {
    examined = series[count].elements[0].examined
    after = track(series[..count + 1], 50)[0].defects
    for neighbor in after {
      :found_again(reading) = neighbor.latest() else continue
      sources = [reading.stretch_before] + reading.absorbed.map(part => part.stretch)
      for gone in after {
        if gone.kind != neighbor.kind or gone.latest() is not :presumed_repaired { continue }
        expect newly_covered(gone.stretch, reading.finding.stretch, sources, examined) <= 50
      }
    }
  }
}
