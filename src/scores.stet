// Step 2 of matching: how well each candidate fits, and which are paired.
part of matching

// How much two stretches overlap once each is widened by the tolerance, as a percentage of their
// mean length, rounded up. Both ends count, so that a point has a length.
fn score(a: Stretch, b: Stretch, tolerance: Millimetres) -> Score {
  require a.is_near(b, tolerance)
  claim if a == b { result == 100 }
  claim if a.from == a.to and b.from == b.to { result > 50 }

  widening = 2 * tolerance + 1
  overlap = min(a.to, b.to) - max(a.from, b.from) + widening
  lengths = a.to - a.from + b.to - b.from + 2 * widening
  percentage = (2 * pairing.max_score * overlap).ceil_div(lengths)

  // Two points always score over half. So a crack that runs across keeps its history, even if it's
  // recorded a little off and a new one runs along the element just where it was.
  is_crossing = (a.from == a.to or b.from == b.to) and lengths - 2 * widening > 2 * tolerance
  if is_crossing { min(percentage, pairing.max_score / 2) } else { percentage }
}

// Neither side is favored, so findings that are equally far to each side of a defect do tie.
pub proof fn mirrored_findings_tie(
  defect: Stretch,
  left: Stretch,
  right: Stretch,
  tolerance: Millimetres,
) {
  require defect.is_near_spec(left, tolerance)
  require defect.from - left.from == right.to - defect.to
  require defect.to - left.to == right.from - defect.from
  claim score(defect, left, tolerance) == score(defect, right, tolerance)
}

// Marks each pair's defect as matched. Returns the defect that each of their findings has.
fn pair_off(
  edit fates: List<Fate>,
  pairs: [Link],
  examined_parts: Map<Size, Outline>,
) -> Map<Size, Outline> {
  proved require pairing.is_one_to_one(pairs)
  claim fates.size == old fates.size
  claim every index, fate in fates {
    fate == (old fates)[index]
      or any pair in pairs { pair.defect == index and fate == :matched(pair.finding) }
  }

  claim every pair in pairs {
    fates[pair.defect] == :matched(pair.finding)
      and result.get(pair.finding) == examined_parts[pair.defect]
  }

  claim every finding, _ in result {
    any pair in pairs { pair.finding == finding }
  }

  var partners = Map<Size, Outline>()
  for pair in pairs {
    fates[pair.defect] = :matched(pair.finding)
    partners[pair.finding] = examined_parts[pair.defect]
  }

  partners
}
