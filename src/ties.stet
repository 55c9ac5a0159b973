// Step 4 of matching: which matches are listed as ambiguous.
part of matching

// Returns the mergers that would be made, or wouldn't, if a doubtful match had gone the other way.
fn mergers_in_doubt(
  links: [Link],
  ties: [Link],
  fates: [Fate],
  findings: [Outline],
  examined_parts: Map<Size, Outline>,
  partners: Map<Size, Outline>,
  in_view: [Stretch],
  tolerance: Millimetres,
  is_sliver: pure fn(Size) -> Bool,
) -> List<Link> {
  losers = ties.group_by(tie => tie.finding)
  links.filter(link => {
    if fates[link.defect] == :matched(link.finding) { return false }
    defect = examined_parts[link.defect]
    finding = findings[link.finding]
    partner = partners.get(link.finding) else return false
    is_merger_now = is_merger(finding, partner, defect, in_view, tolerance)
    if fates[link.defect] is :matched(own) {
      // Its own finding may be a new crack, if that's so much shorter. Or it may have lost that in
      // a tie, and then this one would be as good a host.
      matched = findings[own].stretch
      is_as_good = link.score + pairing.tie_margin >= score(defect.stretch, matched, tolerance)
      return is_merger_now
        and (is_under_half_length(matched, defect.stretch) or (losers.has(own) and is_as_good))
    }

    // The finding would have had another partner to be compared with.
    is_absorbed = fates[link.defect] == :absorbed(link.finding)
    (losers.get(link.finding) else []).any(
      loser => loser.defect != link.defect
        and (is_merger(finding, examined_parts[loser.defect], defect, in_view, tolerance)
            != is_merger_now
          or (is_absorbed and is_sliver(loser.defect)))
    )
  })
}

// Whether `finding` is matched to a `partner` that was presumed repaired, though `defect` is open
// and nearer to it in size.
fn is_overlooked_tie(defect: Known, partner: Known, finding: Outline) -> Bool {
  partner.is_presumed_repaired
    and not defect.is_presumed_repaired
    and (finding.size - defect.size).abs() < (finding.size - partner.size).abs()
}

// Returns a link from each defect that's left over to each new finding that's near it. That finding
// wasn't a candidate, but those that were turned out to be other defects.
fn new_finding_ties(
  fates: [Fate],
  findings: [Outline],
  examined_parts: Map<Size, Outline>,
  tolerance: Millimetres,
) -> List<Link> {
  claim every index, fate in fates {
    every other, finding in findings {
      if fate is :unmatched
          and not fates.has(:matched(other))
          and examined_parts.get(index) is some(defect)
          and defect.stretch.is_near_spec(finding.stretch, tolerance) {
        any link in result { link.defect == index and link.finding == other }
      }
    }
  }

  var links = List<Link>()
  for index, fate in fates {
    if fate is not :unmatched { continue }
    defect = examined_parts.get(index) else continue
    links.append(
      near_links(index, defect.stretch, findings, tolerance)
        .filter(link => not fates.has(:matched(link.finding)))
    )
  }

  links
}

// A match, with the examined part of the defect and the stretch of its finding.
type Match { defect: Size, finding: Size, was: Stretch, now: Stretch }

fn Match.twice_middle(self) -> Int { @was.from + @was.to }

fn matches_in(
  fates: [Fate],
  defects: [Known],
  findings: [Outline],
  examined: [Stretch],
) -> List<Match> {
  claim every made in result {
    fates.get(made.defect) == :matched(made.finding)
      and defects.get(made.defect)?.examined_part(examined) is some(seen)
      and seen.stretch == made.was
      and findings.get(made.finding)?.stretch == made.now
  }

  claim every index, fate in fates {
    if fate is :matched(_) {
      any made in result { made.defect == index }
    }
  }

  var all = List<Match>()
  for defect, fate in fates {
    :matched(finding) = fate else continue
    seen = defects[defect].examined_part(examined) else panic("a matched defect was looked at")
    all.push(Match { defect, finding, was: seen.stretch, now: findings[finding].stretch })
  }

  all
}

// Returns a link to this finding from each of the `others` whose middle it newly covers.
fn Match.ties_for_middles(self, others: [Match], tolerance: Millimetres) -> List<Link> {
  proved require every a in 0..others.size {
    every b in a..others.size { others[a].twice_middle() <= others[b].twice_middle() }
  }

  claim every link in result {
    link.finding == @finding and any other in others {
      other.defect == link.defect and newly_covers_middle(@now, @was, other.was)
    }
  }

  claim every other in others {
    if newly_covers_middle(@now, @was, other.was) {
      any link in result { link.defect == other.defect }
    }
  }

  first = others.partition_point(other => other.twice_middle() < 2 * @now.from)
  end = others.partition_point(other => other.twice_middle() <= 2 * @now.to)
  others[first..end].filter(other => newly_covers_middle(@now, @was, other.was)).map(other => Link {
    defect: other.defect,
    finding: @finding,
    score: score(other.was, @now, tolerance),
  })
}

// README.md's rule on when a matched defect is listed with the finding of a `neighbor`.
spec fn is_covered_middle_tie(
  index: Int,
  neighbor: Int,
  finding: Int,
  fates: [Fate],
  defects: [Known],
  findings: [Outline],
  examined: [Stretch],
) -> Bool {
  fates.get(index) is some(:matched(_))
    and fates.get(neighbor) is some(:matched(theirs))
    and theirs == finding
    and defects.get(index)?.examined_part(examined) is some(defect)
    and defects.get(neighbor)?.examined_part(examined) is some(partner)
    and findings.get(finding) is some(found)
    and defect.stretch.from < defect.stretch.to
    and found.stretch.from < found.stretch.to
    and found.stretch.reaches_middle_spec(defect.stretch, 0)
    and not partner.stretch.reaches_middle_spec(defect.stretch, 0)
}

// Returns a link from each matched defect to each neighbor's finding that newly covers its
// middle. The defect may have merged into that, and its own finding may be a new crack.
fn covered_middle_ties(
  fates: [Fate],
  defects: [Known],
  findings: [Outline],
  examined: [Stretch],
  tolerance: Millimetres,
) -> List<Link> {
  claim every link in result {
    any neighbor in 0..fates.size {
      is_covered_middle_tie(link.defect, neighbor, link.finding, fates, defects, findings, examined)
    }
  }

  claim every index in 0..fates.size {
    every neighbor, fate in fates {
      if fate is :matched(finding)
          and is_covered_middle_tie(index, neighbor, finding, fates, defects, findings, examined) {
        any link in result { link.defect == index and link.finding == finding }
      }
    }
  }

  all = matches_in(fates, defects, findings, examined)

  // A point is a crack that runs across, which others grow past without merging.
  along = all.filter(own => own.was.from < own.was.to).sorted_by(own => own.twice_middle())

  var links = List<Link>()
  for at, neighbor in all {
    invariant every done in all[..at] {
      every own in along {
        if done.now.from < done.now.to and newly_covers_middle(done.now, done.was, own.was) {
          any link in links { link.defect == own.defect and link.finding == done.finding }
        }
      }
    }

    if neighbor.now.from == neighbor.now.to { continue }
    links.append(neighbor.ties_for_middles(along, tolerance))
  }

  links
}

// README.md's rule on when a left-over defect is listed with the finding of a `neighbor`.
spec fn is_spread_onto_tie(
  index: Int,
  neighbor: Int,
  finding: Int,
  fates: [Fate],
  defects: [Known],
  findings: [Outline],
  examined: [Stretch],
  tolerance: Int,
) -> Bool {
  fates.get(index) is some(:unmatched)
    and fates.get(neighbor) is some(:matched(theirs))
    and theirs == finding
    and defects.get(index) is some(defect)
    and defects.get(neighbor) is some(partner)
    and findings.get(finding) is some(found)
    and has_spread_onto_spec(found.stretch, partner.stretch, defect.stretch, examined, tolerance)
}

// Returns a link from each defect that's left over to each finding that has spread onto it. Some of
// that finding may be what's left of the defect.
fn spread_onto_ties(
  fates: [Fate],
  defects: [Known],
  findings: [Outline],
  examined: [Stretch],
  tolerance: Millimetres,
) -> List<Link> {
  claim every link in result {
    any neighbor in 0..fates.size {
      is_spread_onto_tie(
        link.defect, neighbor, link.finding, fates, defects, findings, examined, tolerance,
      )
    }
  }

  claim every index in 0..fates.size {
    every neighbor, fate in fates {
      if fate is :matched(finding)
          and is_spread_onto_tie(
            index, neighbor, finding, fates, defects, findings, examined, tolerance,
          ) {
        any link in result { link.defect == index and link.finding == finding }
      }
    }
  }

  var left_over = List<Size>()
  for index, fate in fates {
    invariant every done in left_over { done < fates.size and fates[done] is :unmatched }
    invariant every done in 0..index { fates[done] is not :unmatched or left_over.has(done) }

    if fate is :unmatched { left_over.push(index) }
  }

  var links = List<Link>()
  for neighbor, fate in fates {
    invariant every index in left_over {
      every done in 0..neighbor {
        if fates[done] is :matched(theirs)
            and is_spread_onto_tie(
              index, done, theirs, fates, defects, findings, examined, tolerance,
            ) {
          any link in links { link.defect == index and link.finding == theirs }
        }
      }
    }

    :matched(finding) = fate else continue
    found = findings[finding].stretch
    partner = defects[neighbor].stretch
    links.append(
      left_over
        .filter(
          index => has_spread_onto(found, partner, defects[index].stretch, examined, tolerance)
        )
        .map(defect => Link {
          defect,
          finding,
          score: score(defects[defect].stretch, found, tolerance),
        })
    )
  }

  links
}
