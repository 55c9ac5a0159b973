// A defect that runs behind something, such as a drainpipe, is recorded as a piece on each side.
// If one piece were taken for a new defect, its size would be counted twice once they were seen
// together again.
import ./inspections { Finding }
import ./stretches { Millimetres, Stretch }

fn overlap(a: Stretch, b: Stretch) -> Int { min(a.to, b.to) - max(a.from, b.from) }

// Returns the index of the finding that has most in common with `known`, among those that qualify.
fn best_piece(findings: [Finding], known: Stretch, qualifies: pure fn(Stretch) -> Bool) -> Int? {
  claim if result is some(index) {
    0 <= index < findings.size and qualifies(findings[index].stretch)
  }

  var indexes = List<Int>()
  for index, finding in findings {
    if qualifies(finding.stretch) { indexes.push(index) }
  }

  indexes.max_by(index => overlap(findings[index].stretch, known))
}

fn joined(before: Finding, after: Finding) -> Finding {
  Finding {
    kind: before.kind,
    stretch: before.stretch.joined(after.stretch),
    size: before.size + after.size,
    label: [before.label, after.label].filter(label => not label.is_empty()).join(" + "),
  }
}

// Wherever a known defect runs right through a gap in what was examined, makes one finding of the
// pieces that reach the gap's two edges.
pub fn join_across_gaps(
  edit findings: List<Finding>,
  known: [Stretch],
  examined: [Stretch],
  tolerance: Millimetres,
) {
  claim findings.sum(finding => finding.size) == (old findings).sum(finding => finding.size)

  for gap in stretches.gaps(examined) {
    for defect in known {
      if gap.from <= defect.from or defect.to <= gap.to { continue }
      before =
        best_piece(findings, defect, piece => 0 <= gap.from - piece.to <= tolerance) else continue
      after =
        best_piece(findings, defect, piece => 0 <= piece.from - gap.to <= tolerance) else continue
      findings[before] = joined(findings[before], findings[after])
      _ = findings.remove(after)
    }
  }
}
