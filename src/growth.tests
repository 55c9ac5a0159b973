// Rates, and the size and date that growth counts from.
import random
import ./defects { Defect }
import ./generators {
  Years, arbitrary_series, busy_visits, cracked_length, cracks_across, cracks_in,
  faithful_inspection, inspection, misplaced, patchy_series, ragged_series, runs, runs_across,
  some_cells,
}
import ./helpers { finding_in, new_year, series_of, span, stories, stories_of, with_absorbed }
import ./inspections { Finding, Inspection }
import ./tracking { ElementHistory, track }

fn rate_of(amount: Int, years: Int) -> Text {
  Growth { amount, since: new_year(2020), until: new_year(2020 + years) }.rate().text()
}

expect rate_of(100, 4) == "25.0"
expect rate_of(100, 1) == "99.8"  // 2020 had 366 days.
expect rate_of(-30, 4) == "-7.5"
expect rate_of(0, 2) == "0.0"

test "the largest growth in the shortest time" {
  until = new_year(2020).plus_days(1) else panic("that's a date")
  expect Growth { amount: 1_000_000_000, since: new_year(2020), until }.rate() == 365_250_000_000
}

test "a rate spans the inspections that missed the defect" {
  series = series_of([
    "examined 0..900; crack 100 100mm",
    "examined 0..900; crack 100 140mm",
    "",
    "examined 0..900; crack 100 340mm",
  ])
  trend = track(series, 50)[0].defects[0].trend else panic("it was measured again")
  expect trend.latest.rate() == 50 and trend.overall.rate() == 40
}

test "seeing part of a crack isn't shrinkage, and seeing the rest again isn't growth" {
  expect stories([
    "examined 0..9000; crack 1000..3000 2000mm",
    "examined 0..1500; crack 1000..1500 500mm",
    "examined 0..9000; crack 1000..3100 2100mm",
  ]) == ["new 2000, seen in part, grew 100"]
}

test "the older crack absorbs the younger, and only the gap between them is growth" {
  expect stories([
    "examined 0..900; crack 100..150 50mm",
    "examined 0..900; crack 100..160 60mm; crack 300..600 300mm",
    "examined 0..900; crack 100..600 500mm",
    "examined 0..900; crack 100..610 510mm",
  ]) == ["new 50, grew 10, absorbed [new 300] grew 140, grew 10"]
}

test "overall growth leaves out the first size of every crack in a merger of mergers" {
  series = series_of([
    "examined 0..900; crack 0..100 100mm; crack 300..400 100mm; crack 500..600 100mm",
    "examined 200..900; crack 300..600 300mm",
    "examined 0..900; crack 0..600 600mm",
  ])
  expect stories_of(series)
    == ["new 100, unseen, absorbed [new 100, absorbed [new 100] grew 100] grew 200"]
  trend = track(series, 50)[0].defects[0].trend else panic("it was measured again")
  expect trend.overall.amount == 300 and trend.latest.rate().text() == "100.1"
}

test "a crack that merged while partly out of sight isn't counted as growth later" {
  expect stories([
    "examined 0..9000; crack 1000..1200 200mm; crack 1300..3000 1700mm",
    "examined 0..1500; crack 1000..1500 500mm",
    "examined 0..9000; crack 1000..3000 2000mm",
  ]) == ["new 200, absorbed [new 1700] seen in part, grew 100"]
}

// Returns the last growth of a crack that absorbs one at 2000..2300, which these visits partly see.
fn growth_of_merger(visits: [Str]) -> (Int, Int) {
  first: Str = "examined 0..9000; crack 1000..1300 300mm; crack 2000..2300 300mm"
  merged: Str = "examined 0..9000; crack 1000..2300 1300mm"
  trend = track(series_of([first] + visits + [merged]), 50)[0].defects[0].trend
    else panic("it was measured again")
  expect trend.overall.amount == 700 and trend.overall.since.year == 2019
  (trend.latest.amount, trend.latest.since.year)
}

test "a merger uses the largest partial measurement since the last full one, and its date" {
  larger: Str = "examined 1400..2290; crack 1500..2290 790mm"
  smaller: Str = "examined 1400..2290; crack 1600..2290 690mm"
  expect growth_of_merger([larger, smaller]) == (210, 2021)
  expect growth_of_merger([larger, larger]) == (210, 2023)
  expect growth_of_merger([larger, "examined 1400..9000; crack 1600..2300 700mm"]) == (300, 2023)
  expect growth_of_merger(["examined 1400..2290; crack 1990..2290 300mm"]) == (700, 2019)
}

test "a partly measured length isn't growth later, if the merger was only partly examined too" {
  expect growth_of_merger([
    "examined 1400..2290; crack 1500..2290 790mm",
    "examined 0..1800; crack 1000..1800 800mm",
  ]) == (210, 2021)
}

test "on a beam that's fully examined, growth is exactly the length that has newly cracked" (
  years: Years,
) {
  var states = List<u16>(), cracked: u16 = 0
  for year in years {
    cracked |= year.cracks & year.also
    states.push(cracked)
  }

  beam = track(List.filled_by(states.size, i => faithful_inspection(i, states[i], 0xffff)), 30)[0]
  expect beam.doubts == [] and beam.defects.size == runs(cracked).size
  for defect in with_absorbed(beam.defects) {
    for entry in defect.history {
      finding = finding_in(entry.event) else panic("a crack went missing")
      index = entry.date.year - 2000
      earlier = if index == 0 { 0 } else { cracked_length(states[index - 1], finding.stretch) }
      if entry.event is :found_again(reading) {
        expect reading.growth?.amount == finding.size - earlier
      } else {
        expect earlier == 0
      }
    }
  }
}

// Checks each line of every history against the real cracks, which `truth` has for each year.
fn expect_true_growth(beam: ElementHistory, truth: [List<Finding>]) {
  expect beam.defects.size == truth[truth.size - 1].size
  for defect in with_absorbed(beam.defects) {
    for entry in defect.history {
      finding = finding_in(entry.event) else panic("a crack went missing")
      index = entry.date.year - 2000
      real = truth[index].first_where(crack => "{crack.stretch}" == finding.label)
        else panic("cracks were joined")
      earlier = truth.get(index - 1) else []
      parts = earlier.filter(
        crack => runs_across(crack) == runs_across(real)
          and crack.stretch.is_wholly_in([real.stretch])
      )
      if entry.event is :found_again(reading) {
        expect reading.absorbed.size + 1 == parts.size
        expect reading.growth?.amount == real.size - parts.sum(part => part.size)
      } else {
        expect parts == []
      }
    }
  }
}

// Two records of a position are then up to the whole tolerance apart.
test "positions that are off by half the tolerance change no growth and no merger" (
  years: Years,
  seed: u64,
) {
  var truth = List<List<Finding>>(), series = List<Inspection>()
  var cracked: u16 = 0, rng = random.new(seed)
  for index, year in years {
    cracked |= year.cracks & year.also
    cracks = cracks_in(cracked)
    recorded = cracks.map(crack => misplaced(crack, runs(0xffff), 15, edit rng))
    series.push(inspection(index, runs(0xffff), recorded))
    truth.push(cracks)
  }

  beam = track(series, 30)[0]
  expect beam.doubts == []
  expect_true_growth(beam, truth)
}

test "cracks that run across change no growth and no merger, and keep their own" (seed: u64) {
  var truth = List<List<Finding>>(), series = List<Inspection>()
  var cracked: u16 = 0, crossed: u16 = 0, rng = random.new(seed)
  offset = rng.below(100)
  for index in 0..6 {
    cracked |= some_cells(edit rng)
    crossed |= some_cells(edit rng)
    cracks = cracks_in(cracked) + cracks_across(crossed, offset, 50 + 7 * index)
    recorded = cracks.map(crack => misplaced(crack, runs(0xffff), 15, edit rng))
    series.push(inspection(index, runs(0xffff), recorded))
    truth.push(cracks)
  }

  expect_true_growth(track(series, 30)[0], truth)
}

test "where stretches are skipped, cracks that run across and along are still kept apart" (
  seed: u64,
) {
  var series = List<Inspection>(), cracked: u16 = 0, crossed: u16 = 0, rng = random.new(seed)
  var recorded: List<u16> = [0]
  offset = rng.between(1, 99)
  for index in 0..6 {
    cracked |= some_cells(edit rng)
    crossed |= some_cells(edit rng)
    examined = ~some_cells(edit rng)
    across = cracks_across(crossed & examined, offset, 50 + 7 * index)
    series.push(inspection(index, runs(examined), cracks_in(cracked & examined) + across))
    recorded.push(recorded[index] | (cracked & examined))
  }

  for defect in with_absorbed(track(series, 30)[0].defects) {
    expect defect.is_open()
    first = finding_in(defect.history[0].event) else panic("a history begins with a finding")
    expect cracked_length(recorded[defect.history[0].date.year - 2000], first.stretch) == 0
    for entry in defect.history {
      :found_again(reading) = entry.event else continue
      expect runs_across(reading.finding) == runs_across(first)
      expect (reading.growth?.amount else 0) >= 0
      if runs_across(first) {
        expect reading.finding.stretch == first.stretch and reading.absorbed == []
      }
    }
  }
}

test "cracks that are recorded just as before haven't grown, however many share a position" (
  seed: u64,
) {
  var rng = random.new(seed)
  cracks = List.filled_by(rng.between(2, 12), _ => {
    from = rng.below(3) * 40
    Finding {
      kind: :crack,
      stretch: span(from, from + rng.below(2) * 200),
      size: rng.between(1, 900),
    }
  })

  beam = track(List.filled_by(3, index => inspection(index, runs(0xffff), cracks)), 50)[0]
  expect beam.defects.size == cracks.size
  for defect in beam.defects {
    expect defect.trend?.latest.amount == 0 and defect.trend?.overall.amount == 0
  }
}

// Checks each growth in a defect's family. Returns the size and date that a merger would use for
// it.
fn expect_plain_growth(defect: Defect) -> (Int, time.Date) {
  // What growth counts from, and then each partial measurement that has shown more since.
  var records = List<(Int, time.Date)>()
  for entry in defect.history {
    finding = finding_in(entry.event) else continue
    if entry.event is :found_again(reading) {
      if not reading.absorbed.is_empty() {
        parts = [records.sorted()[records.size - 1]] + reading.absorbed.map(expect_plain_growth)
        latest = parts.map(part => part.1).max() else panic("a merger has parts")
        records = [(parts.sum(part => part.0), latest)]
      }

      (size, date) = records[0]
      if reading.is_partial and finding.size <= size {
        expect reading.growth is none
        continue
      }

      expect reading.growth?.amount == finding.size - size and reading.growth?.since == date
      if not reading.is_partial { records.clear() }
    }

    records.push((finding.size, entry.date))
  }

  records.max() else panic("a history begins with a finding")
}

test "growth counts from the size and date that a plain version of the rules gives" (seed: u64) {
  series = each(arbitrary_series(busy_visits(seed)), ragged_series(seed), patchy_series(seed))
  for defect in track(series, 50)[0].defects { _ = expect_plain_growth(defect) }
}
