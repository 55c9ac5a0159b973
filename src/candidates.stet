// Step 1 of matching: which findings could be a defect.
part of matching

// Returns a defect without its unexamined ends, or none if nobody looked at any of it.
fn Known.examined_part(self, examined: [Stretch]) -> Outline? {
  Outline { stretch: try @stretch.examined_part(examined), size: @size }
}

// Whether a defect is over twice as long as `part`, and over twice the tolerance too.
spec fn is_fragment_spec(part: Stretch, defect: Stretch, tolerance: Int) -> Bool {
  length = defect.to - defect.from
  length > 2 * tolerance and length > 2 * (part.to - part.from)
}

fn is_under_half_length(part: Stretch, of: Stretch) -> Bool {
  2 * (part.to - part.from) < of.to - of.from
}

// Whether `part` is far too short to be all of a defect. Positions can't show that of a short one.
fn is_fragment(part: Stretch, defect: Stretch, tolerance: Millimetres) -> Bool {
  is_under_half_length(part, defect) and defect.to - defect.from > 2 * tolerance
}

// README.md's rule on when a fragment is no candidate for a defect.
spec fn is_ruled_out_spec(finding: Outline, defect: Outline, tolerance: Int) -> Bool {
  found = finding.stretch
  is_fragment_spec(found, defect.stretch, tolerance)
    and (found.from == found.to
      or found.to <= defect.stretch.from
      or defect.stretch.to <= found.from)
    and 2 * finding.size < defect.size
}

// Whether a finding is a small fragment that only crosses the defect or lies at its tip. That's
// other damage, which would take the history of a defect that was overlooked.
fn is_ruled_out(finding: Outline, defect: Outline, tolerance: Millimetres) -> Bool {
  is_fragment(finding.stretch, defect.stretch, tolerance)
    and not finding.stretch.shares_length_with(defect.stretch)
    and 2 * finding.size < defect.size
}

// Whether another known defect, and not just a fragment, lies on the middle of this one's
// `stretch`.
fn has_neighbor_on_middle(
  defect: Size,
  stretch: Stretch,
  defects: [Known],
  tolerance: Millimetres,
) -> Bool {
  for index, other in defects {
    if index == defect or is_fragment(other.stretch, stretch, tolerance) { continue }
    if other.stretch.reaches_middle(stretch, 0) { return true }
  }

  false
}

// Returns a link to each finding that's within the tolerance of the defect's `stretch`.
fn near_links(
  defect: Size,
  stretch: Stretch,
  findings: [Outline],
  tolerance: Millimetres,
) -> List<Link> {
  claim every link in result {
    link.defect == defect
      and link.finding < findings.size
      and stretch.is_near_spec(findings[link.finding].stretch, tolerance)
      and link.score == score(stretch, findings[link.finding].stretch, tolerance)
  }

  claim every index, finding in findings {
    if stretch.is_near_spec(finding.stretch, tolerance) {
      any link in result { link.finding == index }
    }
  }

  var links = List<Link>()
  for index, finding in findings {
    if not stretch.is_near(finding.stretch, tolerance) { continue }
    links.push(Link { defect, finding: index, score: score(stretch, finding.stretch, tolerance) })
  }

  links
}

// Whether a finding has to be considered for a defect: it's on the middle and isn't a fragment, or
// it's at the tip, isn't ruled out, and nothing is on the middle.
spec fn must_be_candidate(
  index: Int,
  defect: Outline,
  findings: [Outline],
  tolerance: Int,
) -> Bool {
  stretch = findings[index].stretch
  if stretch.reaches_middle_spec(defect.stretch, tolerance) {
    return not is_fragment_spec(stretch, defect.stretch, tolerance)
  }

  defect.stretch.is_near_spec(stretch, tolerance)
    and not is_ruled_out_spec(findings[index], defect, tolerance)
    and every other in findings {
      not other.stretch.reaches_middle_spec(defect.stretch, tolerance)
    }
}

// Returns the findings that could be the defect, whose examined part is `seen`.
fn candidates(
  defect: Size,
  seen: Outline,
  defects: [Known],
  findings: [Outline],
  tolerance: Millimetres,
) -> List<Link> {
  claim every link in result {
    link.defect == defect
      and link.finding < findings.size
      and seen.stretch.is_near_spec(findings[link.finding].stretch, tolerance)
      and not is_ruled_out_spec(findings[link.finding], seen, tolerance)
      and link.score == score(seen.stretch, findings[link.finding].stretch, tolerance)
  }

  claim every index in 0..findings.size {
    if must_be_candidate(index, seen, findings, tolerance) {
      any link in result { link.finding == index }
    }
  }

  stretch = seen.stretch
  links = near_links(defect, stretch, findings, tolerance)
    .filter(link => not is_ruled_out(findings[link.finding], seen, tolerance))

  // A finding at the defect's tip is a last resort. Otherwise a small new crack there could take
  // the history of one that has merged, and the merger would look like growth. A mere fragment on
  // the middle, such as a crack that runs across, is no better than that.
  central = links.filter(link => findings[link.finding].stretch.reaches_middle(stretch, tolerance))
  whole =
    central.filter(link => not is_fragment(findings[link.finding].stretch, stretch, tolerance))
  if whole.is_empty() { return links }

  // A new crack on its middle could take the history too. So a fragment isn't the defect if some
  // finding covers it, unless that may be a neighbor that was there already.
  is_covered = whole.any(link => findings[link.finding].stretch.covers(stretch, tolerance))
  if whole.size == central.size or not is_covered { return central }
  if has_neighbor_on_middle(defect, stretch, defects, tolerance) { central } else { whole }
}

spec fn may_be(
  defect: Known,
  finding: Int,
  findings: [Outline],
  examined: [Stretch],
  tolerance: Int,
) -> Bool {
  stretches.looked_at_any(examined, defect.stretch)
    and 0 <= finding < findings.size
    and defect.stretch.is_near_spec(findings[finding].stretch, tolerance)
}

// Returns the examined part of each defect that has one, and the candidates of them all.
fn all_candidates(
  defects: [Known],
  findings: [Outline],
  examined: [Stretch],
  tolerance: Millimetres,
) -> (Map<Size, Outline>, List<Link>) {
  claim every index, defect in defects { result.0.get(index) == defect.examined_part(examined) }
  claim every link in result.1 {
    link.defect < defects.size
      and may_be(defects[link.defect], link.finding, findings, examined, tolerance)
      and result.0.get(link.defect) is some(defect)
      and defect.stretch.is_near_spec(findings[link.finding].stretch, tolerance)
      and not is_ruled_out_spec(findings[link.finding], defect, tolerance)
      and link.score == score(defect.stretch, findings[link.finding].stretch, tolerance)
  }

  claim every index, defect in result.0 {
    every finding in 0..findings.size {
      if must_be_candidate(finding, defect, findings, tolerance) {
        any link in result.1 { link.defect == index and link.finding == finding }
      }
    }
  }

  var examined_parts = Map<Size, Outline>(), links = List<Link>()
  for index, defect in defects {
    invariant every done, _ in examined_parts { done < index }

    outline = defect.examined_part(examined) else continue
    examined_parts[index] = outline
    links.append(candidates(index, outline, defects, findings, tolerance))
  }

  (examined_parts, links)
}
