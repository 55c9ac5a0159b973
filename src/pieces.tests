import ./helpers { behind_pipe, series_of, span }

// Returns what a visit's findings become, given the known defects, with a tolerance of 50 mm.
fn joins(known: [Stretch], visit: Str) -> List<Text> {
  beam = series_of([visit])[0].elements[0]
  join(beam.findings, known, beam.examined, 50).findings
    .map(finding => "{finding.stretch} {finding.size} {finding.label}")
}

fn labels(known: [Stretch], visit: Str) -> List<Text> {
  joins(known, visit).map(line => line.words().list()[2..].join(" "))
}

test "parts may touch or be far apart, and their labels are in order of position" {
  expect joins(
    [span(1000, 5000)],
    "examined 0..9000; crack 4800..5100 7mm a; crack 900..1200 20mm b; crack 1200..1300 100mm",
  ) == ["900..5100 127 b + a"]
}

test "a part's middle may be on either end of the defect, and not half a millimetre beyond" {
  known = [span(1000, 2000)]
  expect labels(known, "examined 0..9000; crack 900..1100 9mm a; crack 1900..2100 9mm b")
    == ["a + b"]
  expect labels(known, "examined 0..9000; crack 899..1100 9mm a; crack 1900..2100 9mm b")
    == ["a", "b"]
  expect labels(known, "examined 0..9000; crack 900..1100 9mm a; crack 1900..2101 9mm b")
    == ["a", "b"]
}

test "a part's middle is further than the tolerance from every other defect" {
  known = [span(1000, 2000), span(2000, 2500)]
  expect labels(known, "examined 0..9000; crack 1000..1800 9mm a; crack 1900..2000 9mm b")
    == ["a", "b"]
  expect labels(known, "examined 0..9000; crack 1000..1800 9mm a; crack 1899..2000 9mm b")
    == ["a + b"]
}

test "if any two possible parts overlap, none are joined" {
  expect labels(
    [span(1000, 2000)],
    "examined 0..9000; crack 1000..1200 9mm a; crack 1300..1601 9mm b; crack 1600..2000 9mm c",
  ) == ["a", "b", "c"]
}

test "a finding that isn't a possible part doesn't keep the others apart" {
  expect labels(
    [span(1000, 2000)],
    "examined 0..9000; crack 1000..1400 9mm a; crack 1200 9mm point; crack 1500..2000 9mm b;"
      + "crack 1900..2900 9mm beyond",
  ) == ["a + b", "point", "beyond"]
}

test "the pieces at a gap are joined even if possible parts overlap" {
  expect labels(
    [span(1000, 3000)],
    behind_pipe + "crack 1000..1500 9mm a; crack 1100..1200 9mm beside; crack 1600..3000 9mm b",
  ) == ["a + b", "beside"]
}

test "a piece that isn't a possible part is joined to the parts across the gap" {
  expect labels(
    [span(1000, 1700)],
    behind_pipe + "crack 1000..1300 9mm a; crack 1320..1500 9mm b; crack 1600..3000 9mm c",
  ) == ["a + b + c"]

  // The middle of b is on a crack that runs across.
  expect labels(
    [span(1000, 3000), span(2000, 2000)],
    behind_pipe + "crack 1000..1500 9mm a; crack 1600..2400 9mm b; crack 2450..3000 9mm c",
  ) == ["a + b + c"]
}

test "small cracks at a gap aren't taken for pieces of a crack whose parts are joined" {
  expect labels(
    [span(1000, 3000), span(1450, 1450), span(1610, 1610)],
    behind_pipe
      + "crack 1000..1200 9mm a; crack 1220..1500 9mm b; crack 1600..3000 9mm c;"
      + "crack 1400..1495 9mm left; crack 1610 9mm right",
  ) == ["a + b + c", "left", "right"]
}

test "a piece that's no defect's match is joined if the defect's own doesn't reach the gap" {
  // The middle of b is on a crack that runs across, so b isn't a possible part.
  expect labels(
    [span(1000, 3000), span(1450, 1450)],
    behind_pipe
      + "crack 1000..1400 9mm a; crack 1400..1500 9mm b; crack 1600..3000 9mm c;"
      + "crack 1450 9mm across",
  ) == ["a + b + c", "across"]
}

test "two cracks that run through one gap each keep their pieces" {
  known = each([span(1000, 3000), span(1400, 1700)], [span(1400, 1700), span(1000, 3000)])
  expect labels(
    known,
    behind_pipe
      + "crack 1000..1500 9mm a; crack 1600..3000 9mm b;"
      + "crack 1400..1500 9mm c; crack 1600..1700 9mm d",
  ) == ["a + b", "c + d"]
}

test "cracks that have grown together still take in a piece that's between the second one's parts" {
  // The middle of e is on a crack that runs across, so e is only joined at its gaps.
  expect labels(
    [span(0, 600), span(700, 1600), span(1350, 1350)],
    "examined 0..200; examined 300..400; examined 500..800; examined 900..1200;"
      + "examined 1300..1400; examined 1500..1600;"
      + "crack 0..200 9mm a; crack 300..400 9mm b; crack 500..800 9mm c;"
      + "crack 900..1200 9mm d; crack 1300..1400 9mm e; crack 1500..1600 9mm f",
  ) == ["a + b + c + d + e + f"]
}

// Short stretches on a coarse grid, so that they often touch, overlap and share their ends.
type Start = Int where 0 <= it <= 40
type Length = Int where 0 <= it <= 8
type Places = List<(Start, Length)> where it.size <= 8
type KnownPlaces = List<(Start, Length)> where 1 <= it.size <= 3

fn known_at(places: KnownPlaces) -> List<Stretch> {
  places.map(((start, length)) => span(start * 10, start * 10 + length * 50))
}

// Each size is a different bit, so a total says which findings are in it.
fn findings_at(places: Places) -> List<Finding> {
  List.filled_by(places.size, index => {
    (start, length) = places[index]
    Finding { kind: :crack, stretch: span(start * 10, (start + length) * 10), size: 1 << index }
  })
}

fn distance_from_middle(finding: Finding, defect: Stretch) -> F64 {
  middle = F64(finding.stretch.from + finding.stretch.to) / 2.0
  max(0.0, max(F64(defect.from) - middle, middle - F64(defect.to)))
}

// The rule for parts as README.md words it, with a tolerance of 20 mm.
fn plain_join(findings: [Finding], known: [Stretch]) -> List<Finding> {
  var joined = copy findings
  for index, defect in known {
    others = known[..index] + known[index + 1..]
    parts = findings.filter(
      finding => finding.stretch.from < finding.stretch.to
        and distance_from_middle(finding, defect) == 0.0
        and others.all(other => distance_from_middle(finding, other) > 20.0)
    )
    have_overlap = parts.any(
      a => parts.any(
        b => a != b and a.stretch.from < b.stretch.to and b.stretch.from < a.stretch.to
      )
    )
    if parts.size < 2 or have_overlap { continue }

    ends = parts.flat_map(part => [part.stretch.from, part.stretch.to]).sorted()
    joined.retain(finding => not parts.has(finding))
    joined.push(Finding {
      kind: :crack,
      stretch: span(ends[0], ends[ends.size - 1]),
      size: parts.sum(part => part.size),
      part_count: parts.size,
    })
  }

  joined.sorted_by(finding => (finding.stretch.from, finding.stretch.to, finding.size))
}

test "where all was examined, exactly the rule's parts are joined" (
  defects: KnownPlaces,
  places: Places,
) {
  known = known_at(defects)
  findings = findings_at(places)
  expect join(findings, known, [span(0, 9000)], 20).findings == plain_join(findings, known)
}

test "a gap never separates the rule's parts, and no finding is lost or counted twice" (
  defects: KnownPlaces,
  places: Places,
  gaps: (Start, Start),
) {
  first = min(gaps.0, gaps.1) * 10 + 10
  second = max(gaps.0, gaps.1) * 10 + 30
  examined = [span(0, first), span(first + 10, second), span(second + 10, 9000)]
  known = known_at(defects)
  findings = findings_at(places).filter(finding => finding.stretch.is_wholly_in(examined))
  joined = join(findings, known, examined, 20).findings
  for one in findings + plain_join(findings, known) {
    expect joined.count(finding => (finding.size & one.size) != 0) == 1
    expect joined.any(finding => (finding.size & one.size) == one.size)
  }
}
