// Draws defects that lie on or beside one another, and checks their histories against what really
// became of them. The tolerance is 50 mm.
import random
import ./helpers { series_of, span }
import ./inspections { Finding, Kind }
import ./stretches { Millimetres }
import ./tracking { ElementHistory, track }

fn along(kind: Kind, from: Millimetres, to: Millimetres) -> Finding {
  Finding { kind, stretch: span(from, to), size: to - from }
}

fn across(kind: Kind, at: Millimetres, size: Int) -> Finding {
  Finding { kind, stretch: span(at, at), size }
}

// Tracks a beam that's fully examined at each visit.
fn follow(visits: [List<Finding>]) -> ElementHistory {
  var series = series_of(visits.map(_ => "examined 0..20000"))
  for index, edit visit in series { visit.elements[0].findings = visits[index] }
  track(series, 50)[0]
}

test "an overlooked defect keeps its history, whatever small one appears across or beside it" (
  kind: Kind,
  seed: u64,
) {
  var rng = random.new(seed)
  end = 5000 + rng.between(101, 3000)
  long = along(kind, 5000, end)
  size = rng.between(1, (long.size - 1) / 2)
  space = rng.between(0, 50)
  small = each(
    across(kind, rng.between(4950, end + 50), size),
    along(kind, end + space, end + space + size),
    along(kind, 5000 - space - size, 5000 - space),
  )

  grown = along(kind, 5000 - rng.below(long.size / 2), end + rng.below(long.size / 2))
  beam = follow([[long], [small], [small, grown]])
  expect beam.defects.map(defect => defect.stretch) == [grown.stretch, small.stretch]
  expect beam.defects[0].trend?.latest.amount == grown.size - long.size
  expect beam.defects[1].trend?.latest.amount == 0
}

// Returns two defects whose ends run side by side. Each has over 50 mm that the other doesn't.
fn overlapping(kind: Kind, edit rng: random.Rng) -> List<Finding> {
  second_from = 5000 + rng.between(51, 2000)
  first_to = second_from + rng.between(1, 2000)
  [along(kind, 5000, first_to), along(kind, second_from, first_to + rng.between(51, 2000))]
}

test "overlapping defects that grow into one are merged, and neither's size is fresh growth" (
  kind: Kind,
  seed: u64,
) {
  var rng = random.new(seed)
  parts = overlapping(kind, edit rng)
  growth = each(0, rng.below(1000))
  whole = along(kind, 5000 - growth, parts[1].stretch.to + rng.below(growth + 1))
  beam = follow([parts, [whole]])
  expect beam.defects.size == 1 and beam.doubts == []
  expect beam.defects[0].trend?.latest.amount == whole.size - parts[0].size - parts[1].size
}

test "a defect that's gone never takes a steady neighbor's record without a warning" (
  kind: Kind,
  seed: u64,
) {
  var rng = random.new(seed)
  neighbor = across(kind, 5000, rng.between(100, 900))
  gone_size = each(rng.between(40, neighbor.size - 40), neighbor.size + rng.between(40, 900))
  gone = across(kind, rng.between(4950, 5050), gone_size)
  again = across(kind, rng.between(4950, 5050), neighbor.size + rng.below(20))
  new = across(kind, rng.between(4900, 5100), rng.between(1, 30))
  beam = follow([[gone, neighbor], [neighbor], each([again], [again, new])])
  taker = beam.defects.first_where(
    defect => defect.history[0].event == :first_seen(gone) and defect.size == again.size
  )
  defect = taker else return
  if defect.history[1].event is :presumed_repaired {
    expect beam.doubts.any(doubt => doubt.listed_as == defect.id and doubt.finding == again)
  } else {
    // It was so near that it tied when it went missing, so it stayed open and the warning came
    // then.
    expect beam.doubts.any(doubt => doubt.defect == defect.id and doubt.finding == neighbor)
  }
}
