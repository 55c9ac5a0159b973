// Series in which a defect is recorded in parts, or in pieces on both sides of an unexamined gap.
import random
import ./generators {
  Year, cracks_across, cracks_in, examined_pieces, inspection, overlapping_cracks, runs, some_cells,
}
import ./helpers { behind_pipe, finding_in, measurements, series_of, span, stories, with_absorbed }
import ./inspections { Finding, Inspection, Kind }
import ./stretches { Stretch }
import ./tracking { track }

test "a crack that's recorded in two parts keeps its growth" {
  expect stories([
    "examined 0..6000; crack 1000..1600 600mm",
    "examined 0..6000; crack 980..1290 310mm; crack 1310..1640 330mm",
    "examined 0..6000; crack 950..1700 750mm",
  ]) == ["new 600, grew 40, grew 110"]
}

test "a defect of another kind doesn't keep parts from being joined" {
  expect stories([
    "examined 0..9000; crack 1000..2000 1000mm; corrosion 1700..1800 9cm2",
    "examined 0..9000; crack 1000..1400 400mm; crack 1400..2100 700mm; corrosion 1700..1800 9cm2",
  ]) == ["new 1000, grew 100", "new 9, grew 0"]
}

test "a presumed repaired defect keeps parts from being joined, as an open one does" {
  expect stories([
    "examined 0..9000; crack 1000..2000 1000mm; crack 1200 80mm; corrosion 1700..1800 9cm2",
    "examined 0..9000; crack 1000..2000 1000mm; corrosion 1700..1800 9cm2",
    "examined 0..9000; crack 1000..1400 400mm; crack 1400..2100 700mm; corrosion 1700..1800 9cm2",
  ]) == ["new 1000, grew 0, grew -300", "new 80, repaired, grew 320", "new 9, grew 0, grew 0"]
}

test "a defect that's unexamined between another's parts stays unseen" {
  expect stories([
    "examined 0..9000; crack 1000..2000 1000mm; crack 1500 80mm",
    "examined 0..1400; examined 1600..9000; crack 1000..1200 200mm; crack 1700..2000 300mm",
  ]) == ["new 1000, seen in part", "new 80, unseen"]
}

test "the pieces of a crack that runs behind obstacles are one defect" {
  expect stories([
    "examined 0..9000; crack 1000..3000 2000mm",
    "examined 0..1500; examined 1600..2000; examined 2100..9000;"
      + "crack 2100..3400 1300mm; crack 1000..1480 480mm; crack 1610..2000 390mm",
    "examined 0..9000; crack 1000..3400 2400mm",
  ]) == ["new 2000, grew 170 in part, grew 400"]
}

test "cracks on each side of a gap stay apart if no known crack runs through it" {
  expect stories([
    "examined 0..9000; crack 1000..1500 500mm; crack 1600..2000 400mm",
    "examined 0..1500; examined 1600..9000; crack 1000..1500 500mm; crack 1600..2000 400mm",
  ]) == ["new 500, grew 0", "new 400, grew 0"]
}

test "a small crack beside the gap isn't taken for a piece" {
  expect stories([
    "examined 0..9000; crack 1000..3000 2000mm; crack 1490 80mm",
    "examined 0..1500; examined 1600..9000;"
      + "crack 1000..1500 500mm; crack 1490 90mm; crack 1600..3000 1400mm",
  ]) == ["new 2000, seen in part", "new 80, grew 10"]
}

test "a crack that runs across beside a gap isn't a piece of the one that runs through it" {
  pieces = behind_pipe + "crack 1000..1400 400mm; crack 1480 300mm; crack 1600..3000 1400mm"
  expect stories(["examined 0..9000; crack 1000..3000 2000mm; crack 1480 300mm", pieces])
    == ["new 2000, seen in part", "new 300, grew 0"]
  expect stories(["examined 0..9000; crack 1000..3000 2000mm", pieces])
    == ["new 2000, seen in part", "new 300"]
}

test "a crack that ends in a gap isn't a piece of the one beside it" {
  expect stories([
    "examined 0..9000; crack 500..1550 1050mm; crack 1200..1700 500mm",
    behind_pipe + "crack 500..1500 1000mm; crack 1200..1500 300mm; crack 1600..1700 100mm",
    "examined 0..9000; crack 500..1550 1050mm; crack 1200..1700 500mm",
  ]) == ["new 1050, seen in part, grew 0", "new 500, seen in part, grew 0"]
}

test "cracks that run side by side through a gap don't swap pieces" {
  expect stories([
    "examined 0..9000; crack 1200..2000 800mm",
    "examined 0..9000; crack 1200..2000 800mm; crack 1000..3000 2000mm",
    behind_pipe
      + "crack 1200..1500 300mm; crack 1600..2000 400mm;"
      + "crack 1000..1500 500mm; crack 1600..3000 1400mm",
  ]) == ["new 800, grew 0, seen in part", "new 2000, seen in part"]
}

test "a tie for a piece at a gap is listed" {
  series = series_of([
    "examined 0..9000; crack 1000..1490 900mm; crack 1010..3000 2000mm",
    behind_pipe + "crack 1000..1500 500mm; crack 1010..1490 900mm; crack 1600..3000 1400mm",
  ])
  expect track(series, 50)[0].doubts.map(doubt => (doubt.defect, doubt.listed_as))
    == [(1, 2), (2, 1)]
}

test "whatever is skipped, a crack gets all of its own pieces and no others, or is in doubt" (
  seed: u64,
) {
  var rng = random.new(seed)
  for _ in 0..20 {
    cracks = overlapping_cracks(edit rng)
    examined = runs(~some_cells(edit rng))
    pieces = cracks.flat_map(crack => examined_pieces(crack, examined))
    beam = track([inspection(0, runs(0xffff), cracks), inspection(1, examined, pieces)], 30)[0]
    doubted = beam.doubts.flat_map(doubt => [doubt.defect, doubt.listed_as])
    for defect in with_absorbed(beam.defects) {
      if doubted.has(defect.id) { continue }
      first = finding_in(defect.history[0].event) else panic("a history begins with a finding")
      own = pieces.filter(piece => piece.label == first.label)
      expect defect.history.size == 2 and defect.is_open()
      expect (finding_in(defect.latest())?.label else "")
        == own.map(piece => piece.label).join(" + ")
    }
  }
}

// An inspector who may start a new length in each cell of `cells`, after a space of `space` mm.
type Space = Int where 0 <= it <= 90
type Habit { cells: u16, space: Space }
type YearsInLengths = List<(Year, Habit)> where 2 <= it.size <= 6

// Writes a defect down in lengths that add up to its size. It's left whole unless they're all
// centred on one of the `known` defects and clear of the rest, since the files couldn't tell them
// from other damage.
fn in_lengths(whole: Finding, habit: Habit, known: [Stretch]) -> List<Finding> {
  var lengths = List<Finding>(), rest = whole
  for cell in whole.stretch.from / 100..whole.stretch.to / 100 {
    if ((habit.cells >> cell) & 1) == 0 { continue }
    cut = cell * 100 + 5
    size = cut - rest.stretch.from
    lengths.push(Finding { ..rest, stretch: span(rest.stretch.from, cut), size })
    rest = Finding {
      ..rest,
      stretch: span(cut + habit.space, rest.stretch.to),
      size: rest.size - size,
    }
  }

  lengths.push(rest)
  middles = lengths.map(length => F64(length.stretch.from + length.stretch.to) / 2.0)
  is_on_one = known.any(run => middles.all(middle => F64(run.from) <= middle <= F64(run.to)))
  near = known.count(run => middles.any(middle => F64(run.from - 30) <= middle <= F64(run.to + 30)))
  if is_on_one and near == 1 { lengths } else { [whole] }
}

fn progress(series: [Inspection]) -> List<Text> {
  with_absorbed(track(series, 30)[0].defects).map(defect => "{defect.id} {measurements(defect)}")
}

test "a defect's growth is the same whether it's written down whole or in lengths" (
  kind: Kind,
  years: YearsInLengths,
) {
  var whole = List<Inspection>(), divided = List<Inspection>(), damaged: u16 = 0
  for index, (year, habit) in years {
    known = runs(damaged)
    damaged |= year.cracks & year.also
    findings = runs(damaged).map(run => Finding { kind, stretch: run, size: run.to - run.from })
    lengths = findings.flat_map(finding => in_lengths(finding, habit, known))
    whole.push(inspection(index, runs(0xffff), findings))
    divided.push(inspection(index, runs(0xffff), lengths))
  }

  expect progress(divided) == progress(whole)
}

test "growth is the same in lengths too where stretches are skipped, and cracks run across" (
  seed: u64,
) {
  var whole = List<Inspection>(), divided = List<Inspection>()
  var cracked: u16 = 0, crossed: u16 = 0, rng = random.new(seed)
  offset = rng.below(100)
  for index in 0..6 {
    known = track(whole, 30).flat_map(beam => beam.defects).map(defect => defect.stretch)
    cracked |= some_cells(edit rng) | some_cells(edit rng)
    crossed |= some_cells(edit rng) & some_cells(edit rng)
    examined = ~some_cells(edit rng)
    findings = cracks_in(cracked & examined) + cracks_across(crossed & examined, offset, 50)
    habit = Habit { cells: u16.wrap(rng.next()), space: rng.below(91) }
    lengths = findings.flat_map(finding => in_lengths(finding, habit, known))
    whole.push(inspection(index, runs(examined), findings))
    divided.push(inspection(index, runs(examined), lengths))
  }

  expect progress(divided) == progress(whole)
}
