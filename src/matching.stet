// Decides what became of each known defect, among those of one kind on one element.
import ./pairing { Link, Score }
import ./stretches { Millimetres, Stretch }

// All that matching knows of a defect or a finding. It has no label, so a label can't sway it.
pub data Outline { stretch: Stretch, size: Int }

// What became of a defect. The number is a finding's index.
pub type Fate = matched(Size) | unmatched

// How much two stretches overlap once each is widened by the tolerance, as a percentage of their
// mean length, rounded up. Both ends count, so that a point has a length.
fn score(a: Stretch, b: Stretch, tolerance: Millimetres) -> Score {
  require a.is_near(b, tolerance)

  widening = 2 * tolerance + 1
  overlap = min(a.to, b.to) - max(a.from, b.from) + widening
  lengths = a.to - a.from + b.to - b.from + 2 * widening
  (2 * pairing.max_score * overlap).ceil_div(lengths)
}

// Returns the findings that could be the defect, whose visible part is `stretch`.
fn candidates(
  defect: Size,
  stretch: Stretch,
  findings: [Outline],
  tolerance: Millimetres,
) -> List<Link> {
  var links = List<Link>()
  for index, finding in findings {
    if not stretch.is_near(finding.stretch, tolerance) { continue }
    links.push(Link { defect, finding: index, score: score(stretch, finding.stretch, tolerance) })
  }

  links
}

// Returns a fate for each defect.
pub fn match_up(
  defects: [Outline],
  findings: [Outline],
  examined: [Stretch],
  tolerance: Millimetres,
) -> List<Fate> {
  var links = List<Link>()
  for index, defect in defects {
    visible = defect.stretch.visible_part(examined) else continue
    links.append(candidates(index, visible, findings, tolerance))
  }

  var fates = List.filled(defects.size, Fate.unmatched)
  for pair in pairing.best_pairs(links) { fates[pair.defect] = :matched(pair.finding) }
  fates
}
