// Decides what became of each known defect, among those of one kind on one element.
import ./pairing { Link, Score }
import ./stretches { Millimetres, Stretch }

// All that matching knows of a defect or a finding. It has no label, so a label can't sway it.
pub data Outline { stretch: Stretch, size: Int }

// What became of a defect. The number is a finding's index.
pub type Fate = matched(Size) | absorbed(Size) | unmatched

pub data Matches {
  fates: List<Fate>,   // one for each defect
  rivals: List<Link>,  // matches that weren't made, but are as plausible as those that were
}

// How much two stretches overlap once each is widened by the tolerance, as a percentage of their
// mean length, rounded up. Both ends count, so that a point has a length.
fn score(a: Stretch, b: Stretch, tolerance: Millimetres) -> Score {
  require a.is_near(b, tolerance)

  widening = 2 * tolerance + 1
  overlap = min(a.to, b.to) - max(a.from, b.from) + widening
  lengths = a.to - a.from + b.to - b.from + 2 * widening
  percentage = (2 * pairing.max_score * overlap).ceil_div(lengths)

  // Two points always score over half. So a crack that runs across keeps its history, even if it's
  // recorded a little off and a new one runs along the element just where it was.
  is_crossing = (a.from == a.to or b.from == b.to) and lengths - 2 * widening > 2 * tolerance
  if is_crossing { min(percentage, pairing.max_score / 2) } else { percentage }
}

// Whether the gap between two stretches, if there is one, is no wider than the tolerance.
spec fn within(a: Stretch, b: Stretch, tolerance: Int) -> Bool {
  max(a.from, b.from) - min(a.to, b.to) <= tolerance
}

// Whether `stretch` comes within the tolerance of the middle of `defect`.
spec fn is_on_middle(stretch: Stretch, defect: Stretch, tolerance: Int) -> Bool {
  twice_middle = defect.from + defect.to
  max(2 * stretch.from - twice_middle, twice_middle - 2 * stretch.to) <= 2 * tolerance
}

// Whether a finding has to be considered for a defect: it's on the middle and isn't a fragment, or
// it's at the tip and nothing is on the middle.
spec fn is_contender(index: Int, defect: Stretch, findings: [Outline], tolerance: Int) -> Bool {
  stretch = findings[index].stretch
  length = defect.to - defect.from
  if is_on_middle(stretch, defect, tolerance) {
    return length <= 2 * tolerance or length <= 2 * (stretch.to - stretch.from)
  }

  within(defect, stretch, tolerance)
    and every other in findings { not is_on_middle(other.stretch, defect, tolerance) }
}

// Returns the findings that could be the defect, whose visible part is `stretch`.
fn candidates(
  defect: Size,
  stretch: Stretch,
  defects: [Outline],
  findings: [Outline],
  tolerance: Millimetres,
) -> List<Link> {
  claim every link in result {
    link.defect == defect
      and link.finding < findings.size
      and within(stretch, findings[link.finding].stretch, tolerance)
      and link.score == score(stretch, findings[link.finding].stretch, tolerance)
  }

  claim every index in 0..findings.size {
    if is_contender(index, stretch, findings, tolerance) {
      any link in result { link.finding == index }
    }
  }

  var links = List<Link>()
  for index, finding in findings {
    if not stretch.is_near(finding.stretch, tolerance) { continue }
    links.push(Link { defect, finding: index, score: score(stretch, finding.stretch, tolerance) })
  }

  // A finding at the defect's tip is a last resort. Otherwise a small new crack there could take
  // the history of one that has merged, and the merger would look like growth.
  central = links.filter(link => findings[link.finding].stretch.reaches_middle(stretch, tolerance))
  if central.is_empty() { return links }

  // A new crack on its middle, such as one that runs across, could do the same. So a fragment isn't
  // the defect if some finding covers it, unless that may be a neighbor that was there already.
  whole =
    central.filter(link => not is_fragment(findings[link.finding].stretch, stretch, tolerance))
  is_covered = whole.any(link => findings[link.finding].stretch.covers(stretch, tolerance))
  if whole.size == central.size or not is_covered { return central }
  if has_neighbor_on_middle(defect, stretch, defects, tolerance) { central } else { whole }
}

// Whether `part` is far too short to be all of a defect. Positions can't show that of a short one.
fn is_fragment(part: Stretch, defect: Stretch, tolerance: Millimetres) -> Bool {
  defect.to - defect.from > 2 * max(part.to - part.from, tolerance)
}

// Whether another known defect, and not just a fragment, lies on the middle of this one's
// `stretch`.
fn has_neighbor_on_middle(
  defect: Size,
  stretch: Stretch,
  defects: [Outline],
  tolerance: Millimetres,
) -> Bool {
  for index, other in defects {
    if index == defect or is_fragment(other.stretch, stretch, tolerance) { continue }
    if other.stretch.reaches_middle(stretch, 0) { return true }
  }

  false
}

// Whether `finding`, which is matched to `partner`, has taken in `defect` too. Being near isn't
// enough, since a repaired neighbor would then cancel out real growth. The finding has to have
// spread over the defect, or be nearer in size to the two together than to the larger alone.
fn has_absorbed(
  finding: Outline,
  partner: Outline,
  defect: Outline,
  tolerance: Millimetres,
) -> Bool {
  has_spread = finding.stretch.reaches_middle(defect.stretch, 0)
    and not partner.stretch.reaches_middle(defect.stretch, 0)
  has_grown = 2 * (finding.size - max(partner.size, defect.size)) >= min(partner.size, defect.size)
  has_spread or (has_grown and finding.stretch.reaches_middle(defect.stretch, tolerance))
}

spec fn may_be(
  defect: Outline,
  finding: Int,
  findings: [Outline],
  examined: [Stretch],
  tolerance: Int,
) -> Bool {
  stretches.looked_at_any(examined, defect.stretch)
    and 0 <= finding < findings.size
    and within(defect.stretch, findings[finding].stretch, tolerance)
}

// README.md's rule on when `finding`, which is matched to `partner`, has taken in `defect` too.
spec fn is_merger(finding: Outline, partner: Outline, defect: Outline, tolerance: Int) -> Bool {
  together = partner.size + defect.size
  larger = max(partner.size, defect.size)
  (is_on_middle(finding.stretch, defect.stretch, 0)
      and not is_on_middle(partner.stretch, defect.stretch, 0))
    or (is_on_middle(finding.stretch, defect.stretch, tolerance)
      and together - finding.size <= finding.size - larger)
}

// Returns a defect without its unexamined ends, or none if nobody looked at any of it.
fn Outline.visible(self, examined: [Stretch]) -> Outline? {
  Outline { stretch: try @stretch.visible_part(examined), size: @size }
}

// Returns the visible part of each defect that has one, and the candidates of them all.
fn all_candidates(
  defects: [Outline],
  findings: [Outline],
  examined: [Stretch],
  tolerance: Millimetres,
) -> (Map<Size, Outline>, List<Link>) {
  claim every index, defect in defects { result.0.get(index) == defect.visible(examined) }
  claim every link in result.1 {
    link.defect < defects.size
      and may_be(defects[link.defect], link.finding, findings, examined, tolerance)
      and result.0.get(link.defect) is some(defect)
      and within(defect.stretch, findings[link.finding].stretch, tolerance)
      and link.score == score(defect.stretch, findings[link.finding].stretch, tolerance)
  }

  claim every index, defect in result.0 {
    every finding in 0..findings.size {
      if is_contender(finding, defect.stretch, findings, tolerance) {
        any link in result.1 { link.defect == index and link.finding == finding }
      }
    }
  }

  var visible = Map<Size, Outline>(), links = List<Link>()
  for index, defect in defects {
    invariant every done in 0..index { visible.get(done) == defects[done].visible(examined) }
    invariant every done, _ in visible { done < index }

    outline = defect.visible(examined) else continue
    visible[index] = outline
    links.append(candidates(index, outline.stretch, defects, findings, tolerance))
  }

  (visible, links)
}

// Gives each defect that has a possible merger to its best host. Returns the mergers that tie with
// those.
fn absorb(edit fates: List<Fate>, mergers: [Link]) -> List<Link> {
  claim fates.size == old fates.size
  claim every index, fate in fates {
    fate == (old fates)[index]
      or any link in mergers { link.defect == index and fate == :absorbed(link.finding) }
  }

  claim every link in mergers { fates[link.defect] is :absorbed(_) }

  var rivals = List<Link>()
  for defect, hosts in mergers.group_by(link => link.defect) {
    host = hosts.max_by(link => link.score) else panic("a group isn't empty")
    fates[defect] = :absorbed(host.finding)
    rivals.extend(
      hosts.filter(other => other != host and host.score - other.score <= pairing.tie_margin)
    )
  }

  rivals
}

pub fn match_up(
  defects: [Outline],
  findings: [Outline],
  examined: [Stretch],
  tolerance: Millimetres,
) -> Matches {
  claim result.fates.size == defects.size

  // Only a defect that somebody looked at is matched or merged, and only within the tolerance.
  claim every index, fate in result.fates {
    if fate is :matched(finding) | :absorbed(finding) {
      may_be(defects[index], finding, findings, examined, tolerance)
    }
  }

  // A finding has at most one matched defect.
  claim every a, fate in result.fates {
    every b in 0..a { not (fate is :matched(_) and result.fates[b] == fate) }
  }

  // A defect is only absorbed by the rule for mergers.
  claim every index, fate in result.fates {
    if fate is :absorbed(finding) {
      any other in 0..defects.size {
        result.fates[other] == :matched(finding)
          and defects[index].visible(examined) is some(defect)
          and defects[other].visible(examined) is some(partner)
          and is_merger(findings[finding], partner, defect, tolerance)
      }
    }
  }

  // No merger is missed.
  claim every index in 0..defects.size {
    every other, fate in result.fates {
      if fate is :matched(finding)
          and defects[index].visible(examined) is some(defect)
          and defects[other].visible(examined) is some(partner)
          and is_contender(finding, defect.stretch, findings, tolerance)
          and is_merger(findings[finding], partner, defect, tolerance) {
        result.fates[index] is not :unmatched
      }
    }
  }

  (visible, links) = all_candidates(defects, findings, examined, tolerance)

  var fates = List.filled(defects.size, Fate.unmatched), partners = Map<Size, Outline>()
  best = pairing.pair_up(links)
  for done, pair in best.pairs {
    invariant every index, fate in fates {
      fate is :unmatched or any made in best.pairs[..done] {
        made.defect == index and fate == :matched(made.finding)
      }
    }

    invariant every made in best.pairs[..done] {
      fates[made.defect] == :matched(made.finding)
        and partners.get(made.finding) == visible.get(made.defect)
    }

    invariant every finding, _ in partners {
      any made in best.pairs[..done] { made.finding == finding }
    }

    fates[pair.defect] = :matched(pair.finding)
    partners[pair.finding] = visible[pair.defect]
  }

  // Each of these links has a partner, or the pairing would have used it.
  mergers = links.filter(
    link => fates[link.defect] is :unmatched
      and has_absorbed(
        findings[link.finding],
        partners[link.finding],
        visible[link.defect],
        tolerance,
      )
  )

  prove every link in mergers { partners.has(link.finding) }
  prove every link in mergers {
    any made in best.pairs {
      made.finding == link.finding
        and is_merger(findings[link.finding], visible[made.defect], visible[link.defect], tolerance)
    }
  }

  var rivals = Set.of(absorb(edit fates, mergers))
  prove every made in best.pairs { fates[made.defect] == :matched(made.finding) }
  for link in best.rivals {
    // Which part of a merger was paired doesn't matter, if it's a merger either way round.
    is_same_merger = fates[link.defect] == :absorbed(link.finding)
      and has_absorbed(
        findings[link.finding],
        visible[link.defect],
        partners[link.finding],
        tolerance,
      )
    if not is_same_merger { rivals.add(link) }
  }

  Matches { fates, rivals: rivals.keys() }
}
