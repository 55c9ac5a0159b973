// Defects that were presumed repaired, and may only have been overlooked.
import random
import ./generators { cracks_in, inspection, runs, some_cells }
import ./helpers {
  behind_pipe, examined_points, finding_across, finding_along, finding_in, follow, stories,
  with_absorbed,
}
import ./inspections { Inspection, Kind }
import ./stretches { Stretch }
import ./tracking { track }

test "a presumed repaired defect gets no more lines until it's found again" {
  expect stories([
    "examined 0..9000; crack 100..200 100mm",
    "examined 50..250",
    "",
    "examined 0..9000; crack 100..200 100mm",
  ]) == ["new 100, repaired, grew 0"]
}

test "an overlooked crack's parts are joined, even across a gap" {
  overlooked: List<Str> = ["examined 0..9000; crack 1000..2000 1000mm", "examined 0..9000"]
  parts = "crack 1000..1500 500mm; crack 1600..2200 600mm"
  expect stories(overlooked + ["examined 0..9000; {parts}"]) == ["new 1000, repaired, grew 100"]
  expect stories(overlooked + [behind_pipe + parts]) == ["new 1000, repaired, grew 100 in part"]
}

test "an overlooked crack's length isn't growth, whether it absorbs or is absorbed" {
  both = "examined 0..900; crack 100..200 100mm; crack 400..600 200mm"
  merged = "examined 0..900; crack 100..600 500mm"
  expect stories([both, "examined 0..900; crack 100..200 100mm", merged])
    == ["new 100, grew 0, absorbed [new 200, repaired] grew 200"]
  expect stories([both, "examined 0..900; crack 400..600 200mm", merged])
    == ["new 100, repaired, absorbed [new 200, grew 0] grew 200"]
}

test "a presumed repaired defect that loses a tie is open again, and can close again" {
  expect stories([
    "examined 0..2000; crack 980 300mm; crack 1021 300mm",
    "examined 0..2000; crack 980 300mm",
    "examined 0..2000; crack 1000 300mm",
    "",
    "examined 0..2000; crack 1000 300mm",
  ])[1] == "new 300, repaired, contested, unseen, repaired"
}

test "a presumed repaired defect is open again when a finding spreads onto it" {
  expect stories([
    "examined 0..9000; crack 1000..3000 2000mm; crack 3100..3300 200mm",
    "examined 0..9000; crack 3100..3300 200mm",
    "examined 0..9000; crack 2700..3300 600mm",
  ]) == ["new 2000, repaired, contested", "new 200, grew 0, grew 400"]
}

test "whichever cracks are overlooked, no length that was recorded before is new or fresh growth" (
  seed: u64,
) {
  var series = List<Inspection>(), cracked: u16 = 0, rng = random.new(seed)
  var recorded: List<List<Stretch>> = [[]]
  for index in 0..6 {
    cracked |= some_cells(edit rng)
    noticed = cracks_in(cracked).filter(_ => rng.chance(0.6))
    series.push(inspection(index, runs(0xffff), noticed))
    recorded.push(recorded[index] + noticed.map(crack => crack.stretch))
  }

  for defect in with_absorbed(track(series, 30)[0].defects) {
    for entry in defect.history {
      finding = finding_in(entry.event) else continue
      earlier = examined_points(finding.stretch, recorded[entry.date.year - 2000]).count(was => was)
      if entry.event is :found_again(reading) {
        expect reading.growth?.amount == finding.size - earlier
      } else {
        expect earlier == 0
      }
    }
  }
}

test "an overlooked defect keeps its history, whatever small one appears across or beside it" (
  kind: Kind,
  seed: u64,
) {
  var rng = random.new(seed)
  end = 5000 + rng.between(101, 3000)
  long = finding_along(kind, 5000, end)
  size = rng.between(1, (long.size - 1) / 2)
  space = rng.between(0, 50)
  small = each(
    finding_across(kind, rng.between(4950, end + 50), size),
    finding_along(kind, end + space, end + space + size),
    finding_along(kind, 5000 - space - size, 5000 - space),
  )

  grown = finding_along(kind, 5000 - rng.below(long.size / 2), end + rng.below(long.size / 2))
  beam = follow([[long], [small], [small, grown]])
  expect beam.defects.map(defect => defect.stretch) == [grown.stretch, small.stretch]
  expect beam.defects[0].trend?.latest.amount == grown.size - long.size
  expect beam.defects[1].trend?.latest.amount == 0
}

test "a defect that's gone never takes a steady neighbor's record without a warning" (
  kind: Kind,
  seed: u64,
) {
  var rng = random.new(seed)
  neighbor = finding_across(kind, 5000, rng.between(100, 900))
  gone_size = each(rng.between(40, neighbor.size - 40), neighbor.size + rng.between(40, 900))
  gone = finding_across(kind, rng.between(4950, 5050), gone_size)
  again = finding_across(kind, rng.between(4950, 5050), neighbor.size + rng.below(20))
  new = finding_across(kind, rng.between(4900, 5100), rng.between(1, 30))
  beam = follow([[gone, neighbor], [neighbor], each([again], [again, new])])
  taker = beam.defects.first_where(
    defect => defect.history[0].event == :first_seen(gone) and defect.baseline.size == again.size
  )
  defect = taker else return
  if defect.history[1].event is :presumed_repaired {
    expect beam.doubts.any(doubt => doubt.listed_as == defect.id and doubt.finding == again)
  } else {
    // It was so near that it tied when it went missing, so it stayed open and the warning came
    // then.
    expect beam.doubts.any(doubt => doubt.defect == defect.id and doubt.finding == neighbor)
  }
}
