// Step 1 of matching: which findings could be a defect.
part of matching

type Candidates {
  examined_parts: Map<Size, Outline>,  // of each defect that has one
  links: List<Link>,
}

fn View.find_candidates(self) -> Candidates {
  claim @has_candidates(result)

  var examined_parts = Map<Size, Outline>(), links = List<Link>()
  for index, defect in @defects {
    invariant every done, _ in examined_parts { done < index }

    part = defect.examined_part(@in_view) else continue
    examined_parts[index] = part
    links.append(candidates_for(index, part, @defects, @findings, @tolerance))
  }

  Candidates { examined_parts, links }
}

// Returns the findings that could be the defect, whose examined part is `part`.
fn candidates_for(
  defect: Size,
  part: Outline,
  defects: [Known],
  findings: [Outline],
  tolerance: Millimetres,
) -> List<Link> {
  claim every link in result {
    link.defect == defect
      and link.finding < findings.size
      and part.stretch.is_near_spec(findings[link.finding].stretch, tolerance)
      and not is_ruled_out_spec(findings[link.finding], part, tolerance)
      and link.score == score(part.stretch, findings[link.finding].stretch, tolerance)
  }

  claim every index in 0..findings.size {
    if must_be_candidate(index, part, findings, tolerance) {
      any link in result { link.finding == index }
    }
  }

  stretch = part.stretch
  links = near_links(defect, stretch, findings, tolerance)
    .filter(link => not is_ruled_out(findings[link.finding], part, tolerance))

  // A finding at the defect's tip is a last resort. Otherwise a small new crack there could take
  // the history of one that has merged, and the merger would look like growth. A mere fragment on
  // the middle, such as a crack that runs across, is no better than that.
  central = links.filter(link => findings[link.finding].stretch.reaches_middle(stretch, tolerance))
  whole =
    central.filter(link => not is_fragment(findings[link.finding].stretch, stretch, tolerance))
  if whole.is_empty() { return links }

  // A new crack on its middle could take the history too. So a fragment isn't the defect if some
  // finding covers it, unless that may be a neighbor that was there already.
  is_covered = whole.any(link => findings[link.finding].stretch.covers(stretch, tolerance))
  if whole.size == central.size or not is_covered { return central }
  if has_neighbor_on_middle(defect, stretch, defects, tolerance) { central } else { whole }
}

// Returns a link to each finding that's within the tolerance of the defect's `stretch`.
fn near_links(
  defect: Size,
  stretch: Stretch,
  findings: [Outline],
  tolerance: Millimetres,
) -> List<Link> {
  claim every link in result {
    link.defect == defect
      and link.finding < findings.size
      and stretch.is_near_spec(findings[link.finding].stretch, tolerance)
      and link.score == score(stretch, findings[link.finding].stretch, tolerance)
  }

  claim every index, finding in findings {
    if stretch.is_near_spec(finding.stretch, tolerance) {
      any link in result { link.finding == index }
    }
  }

  var links = List<Link>()
  for index, finding in findings {
    if not stretch.is_near(finding.stretch, tolerance) { continue }
    links.push(Link { defect, finding: index, score: score(stretch, finding.stretch, tolerance) })
  }

  links
}

// Whether another known defect, and not just a fragment, lies on the middle of this one's
// `stretch`.
fn has_neighbor_on_middle(
  defect: Size,
  stretch: Stretch,
  defects: [Known],
  tolerance: Millimetres,
) -> Bool {
  for index, other in defects {
    if index == defect or is_fragment(other.stretch, stretch, tolerance) { continue }
    if other.stretch.reaches_middle(stretch, 0) { return true }
  }

  false
}

fn is_under_half_length(part: Stretch, of: Stretch) -> Bool {
  2 * (part.to - part.from) < of.to - of.from
}

// Whether `part` is far too short to be all of a defect. Positions can't show that of a short one.
fn is_fragment(part: Stretch, defect: Stretch, tolerance: Millimetres) -> Bool {
  claim result == is_fragment_spec(part, defect, tolerance)

  is_under_half_length(part, defect) and defect.to - defect.from > 2 * tolerance
}

// Whether a finding is a small fragment that only crosses the defect or lies at its tip. That's
// other damage, which would take the history of a defect that was overlooked.
fn is_ruled_out(finding: Outline, defect: Outline, tolerance: Millimetres) -> Bool {
  claim result == is_ruled_out_spec(finding, defect, tolerance)

  is_fragment(finding.stretch, defect.stretch, tolerance)
    and not finding.stretch.shares_length_with(defect.stretch)
    and 2 * finding.size < defect.size
}

// Returns a defect without its unexamined ends, or none if nobody looked at any of it.
fn Known.examined_part(self, examined: [Stretch]) -> Outline? {
  Outline { stretch: try @stretch.examined_part(examined), size: @size }
}

// The rules, for the claims.

// Whether a defect is over twice as long as `part`, and over twice the tolerance too.
spec fn is_fragment_spec(part: Stretch, defect: Stretch, tolerance: Int) -> Bool {
  length = defect.to - defect.from
  length > 2 * tolerance and length > 2 * (part.to - part.from)
}

// README.md's rule on when a fragment is no candidate for a defect.
spec fn is_ruled_out_spec(finding: Outline, defect: Outline, tolerance: Int) -> Bool {
  found = finding.stretch
  is_fragment_spec(found, defect.stretch, tolerance)
    and (found.from == found.to
      or found.to <= defect.stretch.from
      or defect.stretch.to <= found.from)
    and 2 * finding.size < defect.size
}

// Whether a finding has to be considered for a defect: it's on the middle and isn't a fragment, or
// it's at the tip, isn't ruled out, and nothing is on the middle.
spec fn must_be_candidate(
  index: Int,
  defect: Outline,
  findings: [Outline],
  tolerance: Int,
) -> Bool {
  stretch = findings[index].stretch
  if stretch.reaches_middle_spec(defect.stretch, tolerance) {
    return not is_fragment_spec(stretch, defect.stretch, tolerance)
  }

  defect.stretch.is_near_spec(stretch, tolerance)
    and not is_ruled_out_spec(findings[index], defect, tolerance)
    and every other in findings {
      not other.stretch.reaches_middle_spec(defect.stretch, tolerance)
    }
}

spec fn View.may_be(self, defect: Int, finding: Int) -> Bool {
  0 <= defect < @defects.size
    and 0 <= finding < @findings.size
    and stretches.looked_at_any(@in_view, @defects[defect].stretch)
    and @defects[defect].stretch.is_near_spec(@findings[finding].stretch, @tolerance)
}

// Whether each link is a candidate with its right score, and none that must be is missing.
spec fn View.has_candidates(self, candidates: Candidates) -> Bool {
  parts = candidates.examined_parts
  (every index, defect in @defects { parts.get(index) == defect.examined_part(@in_view) })
    and (every link in candidates.links {
      @may_be(link.defect, link.finding)
        and parts.get(link.defect) is some(defect)
        and defect.stretch.is_near_spec(@findings[link.finding].stretch, @tolerance)
        and not is_ruled_out_spec(@findings[link.finding], defect, @tolerance)
        and link.score == score(defect.stretch, @findings[link.finding].stretch, @tolerance)
    })
    and every index, defect in parts {
      every finding in 0..@findings.size {
        if must_be_candidate(finding, defect, @findings, @tolerance) {
          has_link(candidates.links, index, finding)
        }
      }
    }
}

// Only a defect that somebody looked at is matched or merged, and only within the tolerance.
spec fn View.matches_only_what_is_near(self, fates: [Fate]) -> Bool {
  every index, fate in fates {
    if fate is :matched(finding) | :absorbed(finding) { @may_be(index, finding) }
  }
}

// No defect is matched to a fragment that's ruled out, or merged into one.
spec fn View.matches_nothing_ruled_out(self, fates: [Fate]) -> Bool {
  every index, fate in fates {
    if fate is :matched(finding) | :absorbed(finding) {
      @defects[index].examined_part(@in_view) is some(defect)
        and not is_ruled_out_spec(@findings[finding], defect, @tolerance)
    }
  }
}
