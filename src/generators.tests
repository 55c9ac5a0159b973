// Generated series of inspections. A simulated beam has real cracks, which a test can compare the
// histories with. An arbitrary series has records that needn't agree with one another.
import random
import time
import ./helpers { new_year, span }
import ./inspections { Element, Finding, Inspection, Kind, Repair }
import ./stretches { Stretch }

// Makes an inspection on January 1 of the year 2000 + `index`.
pub fn inspection(
  index: Int,
  take examined: List<Stretch>,
  take findings: List<Finding>,
) -> Inspection {
  Inspection {
    bridge: "B",
    date: new_year(2000 + index),
    elements: [Element { name: "Beam", examined, findings }],
  }
}

// A beam of 16 cells, each 100 mm long. Bit n of a mask stands for cell n.
pub fn runs(mask: u16) -> List<Stretch> {
  var runs = List<Stretch>()
  for cell in 0..16 {
    if ((mask >> cell) & 1) == 0 { continue }
    if runs.last()?.to == cell * 100 {
      runs[runs.size - 1] = span(runs[runs.size - 1].from, cell * 100 + 100)
    } else {
      runs.push(span(cell * 100, cell * 100 + 100))
    }
  }

  runs
}

pub fn cracked_length(mask: u16, within: Stretch) -> Int {
  runs(mask).sum(run => max(0, min(run.to, within.to) - max(run.from, within.from)))
}

pub fn cracks_in(mask: u16) -> List<Finding> {
  runs(mask).map(run => Finding { kind: :crack, stretch: run, size: run.to - run.from })
}

// An inspector who records exactly the cracks in the cells that are examined.
pub fn faithful_inspection(index: Int, cracked: u16, examined: u16) -> Inspection {
  inspection(index, runs(examined), cracks_in(cracked & examined))
}

// Cells crack and never heal. Two masks are combined so that only about a quarter crack each year.
pub data Year { cracks: u16, also: u16, examined: u16 }
pub type Years = List<Year> where 1 <= it.size <= 6

// Returns about a quarter of the cells. Generated masks tend to be nearly empty or nearly full, and
// then two things seldom happen to one crack in one year.
pub fn some_cells(edit rng: random.Rng) -> u16 { u16.wrap(rng.next() & rng.next()) }

// Returns a crack that runs straight across each of these cells, `offset` mm into it.
pub fn cracks_across(mask: u16, offset: Int, size: Int) -> List<Finding> {
  var cracks = List<Finding>()
  for cell in 0..16 {
    if ((mask >> cell) & 1) == 0 { continue }
    at = cell * 100 + offset
    cracks.push(Finding { kind: :crack, stretch: span(at, at), size: size + cell })
  }

  cracks
}

pub fn runs_across(crack: Finding) -> Bool { crack.stretch.from == crack.stretch.to }

// Returns a finding as it's written down, with each end up to `error` mm off, and often by just
// that much. Its label says where it really is.
pub fn misplaced(
  finding: Finding,
  examined: [Stretch],
  error: Int,
  edit rng: random.Rng,
) -> Finding {
  truth = finding.stretch
  seen = examined.first_where(part => truth.is_wholly_in([part])) else panic("it was examined")
  ends = [truth.from, truth.to].map(end => {
    offset = rng.between(-2 * error, 2 * error).clamp(-error, error)
    (end + offset).clamp(seen.from, seen.to)
  })

  stretch = span(ends[0], if runs_across(finding) { ends[0] } else { ends[1] })
  Finding { ..finding, stretch, label: "{truth}" }
}

// Returns a series in which cracks spread and merge, and some stretches are skipped each year.
pub fn patchy_series(seed: u64) -> List<Inspection> {
  var cracked: u16 = 0, rng = random.new(seed)
  List.filled_by(6, index => {
    cracked |= some_cells(edit rng)
    faithful_inspection(index, cracked, ~some_cells(edit rng))
  })
}

// Returns a few cracks that may run side by side or across. Each has a label of its own.
pub fn overlapping_cracks(edit rng: random.Rng) -> List<Finding> {
  List.filled_by(rng.between(2, 4), number => {
    from = rng.below(100) * 10
    length = max(0, rng.between(-15, 60)) * 10
    size = if length == 0 { 300 } else { length }
    Finding { kind: :crack, stretch: span(from, from + length), size, label: "{number}" }
  })
}

// Returns what an inspector sees of a crack.
pub fn examined_pieces(crack: Finding, examined: [Stretch]) -> List<Finding> {
  examined.filter_map(run => {
    stretch = try crack.stretch.examined_part([run])
    size = if runs_across(crack) { crack.size } else { stretch.to - stretch.from }
    Finding { ..crack, stretch, size }
  })
}

// Returns arbitrary cracks, in examined stretches that may overlap and often end near one of them.
pub fn ragged_series(seed: u64) -> List<Inspection> {
  var rng = random.new(seed)
  List.filled_by(8, index => {
    examined = List.filled_by(rng.between(1, 6), _ => {
      from = rng.below(80) * 10 + rng.below(2)
      span(from, from + rng.between(1, 50) * 10)
    })

    cracks = overlapping_cracks(edit rng)
    pieces = cracks.flat_map(crack => examined_pieces(crack, stretches.runs(examined)))
    inspection(index, examined, pieces)
  })
}

// Arbitrary records on a short beam, which are crowded, overlap and contradict each other.
pub type Step = Int where 0 <= it <= 12
pub type Sketch { is_crack: Bool, from: Step, length: Step, size: Step }
pub type Sketches = List<Sketch> where it.size <= 8
pub type Visits = List<(u16, Sketches)> where 1 <= it.size <= 5

// Generated visits tend to be quiet, so each test also gets five that are as crowded as can be.
pub fn busy_visits(seed: u64) -> Visits {
  var rng = random.new(seed)
  List.filled_by(5, _ => {
    sketches = List.filled_by(8, _ => Sketch {
      is_crack: rng.chance(0.8),
      from: rng.below(13),
      length: max(0, rng.between(-4, 12)),
      size: rng.below(13),
    })

    (some_cells(edit rng) & some_cells(edit rng), sketches)
  })
}

pub fn arbitrary_series(visits: Visits) -> List<Inspection> {
  List.filled_by(visits.size, index => {
    (skipped, sketches) = visits[index]
    examined = runs(~skipped)
    findings = List.filled_by(sketches.size, number => {
      sketch = sketches[number]
      Finding {
        kind: if sketch.is_crack { :crack } else { :corrosion },
        stretch: span(sketch.from * 40, sketch.from * 40 + sketch.length * 30),
        size: 1 + sketch.size * 50,
        label: "F{index}.{number}",
      }
    })

    inspection(index, examined, findings.filter(finding => finding.stretch.is_wholly_in(examined)))
  })
}

// Returns an arbitrary series with a few repairs before each inspection. Many share a date.
pub fn mended_series(seed: u64) -> List<Inspection> {
  var rng = random.new(seed)
  var series = if rng.chance(0.5) {
    arbitrary_series(busy_visits(seed))
  } else {
    ragged_series(seed)
  }

  for index, edit visit in series {
    visit.elements[0].repairs = List.filled_by(rng.below(4), number => {
      from = rng.below(20) * 30
      kind: Kind = if rng.chance(0.8) { :crack } else { :corrosion }
      Repair {
        work: :mending(kind, span(from, from + max(0, rng.between(-5, 40)) * 10)),
        date: time.Date.of(1999 + index, rng.between(1, 2), 1) else panic("that's a date"),
        label: "R{index}.{number}",
        line_number: number,
      }
    })
  }

  series
}

// Returns a mended series in which the beam is often replaced, at times on the day of a repair or
// of the previous inspection.
pub fn replaced_series(seed: u64) -> List<Inspection> {
  var series = mended_series(seed), rng = random.new(~seed)
  for index, edit visit in series {
    if not rng.chance(0.3) { continue }
    date = time.Date.of(1999 + index, rng.between(1, 2), 1) else panic("that's a date")
    replacement = Repair { work: :replacement, date, label: "N{index}", line_number: 9 }
    visit.elements[0].repairs.insert(0, replacement)
  }

  series
}

// Returns the index of the latest inspection that lists a replacement, and that replacement's date.
pub fn last_replacement(series: [Inspection]) -> (Int, time.Date)? {
  for index, visit in reverse series {
    for repair in visit.elements[0].repairs {
      if repair.work is :replacement { return (index, repair.date) }
    }
  }

  none
}
