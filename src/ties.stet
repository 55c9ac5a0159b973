// Step 4 of matching: which matches are listed as ambiguous. There are eight sorts of tie, and the
// first two functions gather them all.
part of matching

// Lists the six sorts that any view can show. Step 3 has found two of them.
fn View.list_ties(self, candidates: Candidates, pairs: Pairs, mergers: Mergers) -> Matches {
  proved require @has_candidates(candidates) and @has_pairs(candidates, pairs)
  proved require pairs.has_direct_ties(candidates.links)
    and pairs.lead_to(mergers.fates, candidates)
  claim result.fates == mergers.fates
  claim every tie in mergers.ties { result.lists(tie.defect, tie.finding) }
  claim every tie in mergers.withheld { result.lists(tie.defect, tie.finding) }
  claim @lists_each_defect_that_tied(result.fates, result.ties)
  claim @lists_each_finding_that_tied(result.fates, result.ties)
  claim @lists_each_overlooked_tie(result.fates, result.ties)
  claim @lists_each_new_finding_tie(result.fates, result.ties)

  fates = mergers.fates
  var ties = List<Link>()
  ties.extend(mergers.ties)
  ties.extend(mergers.withheld)
  ties.extend(@pairing_ties(fates, candidates, pairs))
  ties.extend(@doubtful_merger_ties(fates, candidates, pairs))
  ties.extend(@overlooked_ties(fates, candidates, pairs))
  var matches = Matches(fates, ties)
  matches.add_ties(@new_finding_ties(fates, candidates.examined_parts))
  matches
}

// Lists the two sorts that need all of the examined ground in view. One side of a gap would put a
// defect's middle elsewhere, or leave over one that's matched.
fn View.add_neighbor_ties(self, edit matches: Matches) {
  proved require matches.fates.size == @defects.size and @matches_only_what_is_near(matches.fates)
  proved require matches_each_finding_once(matches.fates)
  claim @adds_only_neighbor_ties(matches, old matches)
  claim @lists_each_covered_middle_tie(matches.fates, matches.ties)
  claim @lists_each_spread_onto_tie(matches.fates, matches.ties)

  matches.add_ties(@covered_middle_ties(matches.fates))
  matches.add_ties(@spread_onto_ties(matches.fates))
}

// Returns the matches of each pairing that's nearly as good. Which part of a merger was paired
// doesn't matter, if it's a merger either way round.
fn View.pairing_ties(self, fates: [Fate], candidates: Candidates, pairs: Pairs) -> List<Link> {
  proved require @has_candidates(candidates) and @has_pairs(candidates, pairs)
  proved require pairs.has_direct_ties(candidates.links) and pairs.lead_to(fates, candidates)
  claim @lists_each_defect_that_tied(fates, result)
  claim @lists_each_finding_that_tied(fates, result)

  parts = candidates.examined_parts
  ties = pairs.ties.filter(
    link => fates[link.defect] != :absorbed(link.finding)
      or not @is_merger(
        @findings[link.finding],
        parts[link.defect],
        parts[pairs.partners[link.finding]],
      )
  )
  proof @direct_ties_are_listed(candidates, pairs, fates, ties)
  ties
}

// Returns the mergers that would be made, or wouldn't, if a doubtful match had gone the other way.
fn View.doubtful_merger_ties(
  self,
  fates: [Fate],
  candidates: Candidates,
  pairs: Pairs,
) -> List<Link> {
  parts = candidates.examined_parts
  losers = pairs.ties.group_by(tie => tie.finding)
  candidates.links.filter(link => {
    if fates[link.defect] == :matched(link.finding) { return false }
    defect = parts[link.defect]
    finding = @findings[link.finding]
    partner = pairs.partners.get(link.finding) else return false
    is_merger_now = @is_merger(finding, parts[partner], defect)
    if fates[link.defect] is :matched(own) {
      // Its own finding may be a new crack, if that's so much shorter. Or it may have lost that in
      // a tie, and then could as well have merged into this one.
      matched = @findings[own].stretch
      is_as_good = link.score + pairing.tie_margin >= score(defect.stretch, matched, @tolerance)
      return is_merger_now
        and (is_under_half_length(matched, defect.stretch) or (losers.has(own) and is_as_good))
    }

    // The finding would have had another partner to be compared with.
    is_absorbed = fates[link.defect] == :absorbed(link.finding)
    (losers.get(link.finding) else []).any(
      loser => loser.defect != link.defect
        and (@is_merger(finding, parts[loser.defect], defect) != is_merger_now
          or (is_absorbed and @is_sliver(@defects[loser.defect])))
    )
  })
}

// Returns a link from each open defect to each candidate that's matched to a presumed repaired one,
// though it's nearer to the open one in size. The other may really be gone, and not overlooked.
fn View.overlooked_ties(self, fates: [Fate], candidates: Candidates, pairs: Pairs) -> List<Link> {
  proved require @has_candidates(candidates) and @has_pairs(candidates, pairs)
  proved require pairs.lead_to(fates, candidates)
  claim @lists_each_overlooked_tie(fates, result)

  candidates.links.filter(link => {
    if fates[link.defect] == :absorbed(link.finding) { return false }
    index = pairs.partners.get(link.finding) else return false
    partner = @defects[index]
    defect = @defects[link.defect]
    size = @findings[link.finding].size
    partner.is_presumed_repaired
      and not defect.is_presumed_repaired
      and (size - defect.size).abs() < (size - partner.size).abs()
  })
}

// Returns a link from each defect that's left over to each new finding that's near it. That finding
// wasn't a candidate, but those that were turned out to be other defects.
fn View.new_finding_ties(self, fates: [Fate], examined_parts: Map<Size, Outline>) -> List<Link> {
  claim every index, fate in fates {
    every other, finding in @findings {
      if fate is :unmatched
          and not fates.has(:matched(other))
          and examined_parts.get(index) is some(defect)
          and defect.stretch.is_near_spec(finding.stretch, @tolerance) {
        any link in result { link.defect == index and link.finding == other }
      }
    }
  }

  var links = List<Link>()
  for index, fate in fates {
    if fate is not :unmatched { continue }
    defect = examined_parts.get(index) else continue
    links.append(
      near_links(index, defect.stretch, @findings, @tolerance)
        .filter(link => not fates.has(:matched(link.finding)))
    )
  }

  links
}

// Returns a link from each matched defect to each neighbor's finding that newly covers its
// middle. The defect may have merged into that, and its own finding may be a new crack.
fn View.covered_middle_ties(self, fates: [Fate]) -> List<Link> {
  claim every link in result {
    any neighbor in 0..fates.size {
      @is_covered_middle_tie(link.defect, neighbor, link.finding, fates)
    }
  }

  claim every index in 0..fates.size {
    every neighbor, fate in fates {
      if fate is :matched(finding) and @is_covered_middle_tie(index, neighbor, finding, fates) {
        any link in result { link.defect == index and link.finding == finding }
      }
    }
  }

  all = @matches_in(fates)

  // A point is a crack that runs across, which others grow past without merging.
  along = all.filter(own => own.was.from < own.was.to).sorted_by(own => own.twice_middle())

  var links = List<Link>()
  for at, neighbor in all {
    invariant every done in all[..at] {
      every own in along {
        if done.now.from < done.now.to and newly_covers_middle(done.now, done.was, own.was) {
          any link in links { link.defect == own.defect and link.finding == done.finding }
        }
      }
    }

    if neighbor.now.from == neighbor.now.to { continue }
    links.append(neighbor.ties_for_middles(along, @tolerance))
  }

  links
}

// A match, with the examined part of the defect and the stretch of its finding.
type Match { defect: Size, finding: Size, was: Stretch, now: Stretch }

fn Match.twice_middle(self) -> Int { @was.from + @was.to }

fn View.matches_in(self, fates: [Fate]) -> List<Match> {
  claim every made in result {
    fates.get(made.defect) == :matched(made.finding)
      and @defects.get(made.defect)?.examined_part(@in_view) is some(part)
      and part.stretch == made.was
      and @findings.get(made.finding)?.stretch == made.now
  }

  claim every index, fate in fates {
    if fate is :matched(_) {
      any made in result { made.defect == index }
    }
  }

  var all = List<Match>()
  for defect, fate in fates {
    :matched(finding) = fate else continue
    part = @defects[defect].examined_part(@in_view) else panic("a matched defect was looked at")
    all.push(Match { defect, finding, was: part.stretch, now: @findings[finding].stretch })
  }

  all
}

// Returns a link to this finding from each of the `others` whose middle it newly covers.
fn Match.ties_for_middles(self, others: [Match], tolerance: Millimetres) -> List<Link> {
  proved require every a in 0..others.size {
    every b in a..others.size { others[a].twice_middle() <= others[b].twice_middle() }
  }

  claim every link in result {
    link.finding == @finding and any other in others {
      other.defect == link.defect and newly_covers_middle(@now, @was, other.was)
    }
  }

  claim every other in others {
    if newly_covers_middle(@now, @was, other.was) {
      any link in result { link.defect == other.defect }
    }
  }

  first = others.partition_point(other => other.twice_middle() < 2 * @now.from)
  end = others.partition_point(other => other.twice_middle() <= 2 * @now.to)
  others[first..end].filter(other => newly_covers_middle(@now, @was, other.was)).map(other => Link {
    defect: other.defect,
    finding: @finding,
    score: score(other.was, @now, tolerance),
  })
}

// Returns a link from each defect that's left over to each finding that has spread onto it. Some of
// that finding may be what's left of the defect.
fn View.spread_onto_ties(self, fates: [Fate]) -> List<Link> {
  claim every link in result {
    any neighbor in 0..fates.size {
      @is_spread_onto_tie(link.defect, neighbor, link.finding, fates)
    }
  }

  claim every index in 0..fates.size {
    every neighbor, fate in fates {
      if fate is :matched(finding) and @is_spread_onto_tie(index, neighbor, finding, fates) {
        any link in result { link.defect == index and link.finding == finding }
      }
    }
  }

  var left_over = List<Size>()
  for index, fate in fates {
    invariant every done in left_over { done < fates.size and fates[done] is :unmatched }
    invariant every done in 0..index { fates[done] is not :unmatched or left_over.has(done) }

    if fate is :unmatched { left_over.push(index) }
  }

  var links = List<Link>()
  for neighbor, fate in fates {
    invariant every index in left_over {
      every done in 0..neighbor {
        if fates[done] is :matched(theirs) and @is_spread_onto_tie(index, done, theirs, fates) {
          any link in links { link.defect == index and link.finding == theirs }
        }
      }
    }

    :matched(finding) = fate else continue
    found = @findings[finding].stretch
    partner = @defects[neighbor].stretch
    links.append(
      left_over
        .filter(
          index => has_spread_onto(found, partner, @defects[index].stretch, @in_view, @tolerance)
        )
        .map(defect => Link {
          defect,
          finding,
          score: score(@defects[defect].stretch, found, @tolerance),
        })
    )
  }

  links
}

// The rules, for the claims.

// Where two defects tie for a finding, the loser is listed, unless it's a merger whichever of them
// wins.
spec fn View.lists_each_defect_that_tied(self, fates: [Fate], ties: [Link]) -> Bool {
  every index, fate in fates {
    every winner, won in fates {
      if fate is not :matched(_)
          and won is :matched(finding)
          and @defects[index].examined_part(@in_view) is some(loser)
          and @defects[winner].examined_part(@in_view) is some(partner)
          and must_be_candidate(finding, loser, @findings, @tolerance)
          and score(loser.stretch, @findings[finding].stretch, @tolerance) + 5
            >= score(partner.stretch, @findings[finding].stretch, @tolerance) {
        has_link(ties, index, finding)
          or (fate == :absorbed(finding) and @is_merger_spec(@findings[finding], loser, partner))
      }
    }
  }
}

// Where two findings tie for a defect, the one that's left as new is listed.
spec fn View.lists_each_finding_that_tied(self, fates: [Fate], ties: [Link]) -> Bool {
  every index, fate in fates {
    every other in 0..@findings.size {
      if fate is :matched(finding)
          and not fates.has(:matched(other))
          and @defects[index].examined_part(@in_view) is some(defect)
          and must_be_candidate(other, defect, @findings, @tolerance)
          and score(defect.stretch, @findings[other].stretch, @tolerance) + 5
            >= score(defect.stretch, @findings[finding].stretch, @tolerance) {
        has_link(ties, index, other)
      }
    }
  }
}

// Where a presumed repaired defect gets a finding, each open one that's nearer to it in size is
// listed, unless it has merged into that.
spec fn View.lists_each_overlooked_tie(self, fates: [Fate], ties: [Link]) -> Bool {
  every index, open in @defects {
    every other, fate in fates {
      if fate is :matched(finding)
          and @defects[other].is_presumed_repaired
          and not open.is_presumed_repaired
          and open.examined_part(@in_view) is some(defect)
          and must_be_candidate(finding, defect, @findings, @tolerance)
          and (open.size - @findings[finding].size).abs()
            < (@defects[other].size - @findings[finding].size).abs() {
        fates[index] == :absorbed(finding) or has_link(ties, index, finding)
      }
    }
  }
}

// Whatever the scores, a defect isn't quietly left over while a finding near it is left as new.
spec fn View.lists_each_new_finding_tie(self, fates: [Fate], ties: [Link]) -> Bool {
  every index, fate in fates {
    every other, finding in @findings {
      if fate is :unmatched
          and not fates.has(:matched(other))
          and @defects[index].examined_part(@in_view) is some(defect)
          and defect.stretch.is_near_spec(finding.stretch, @tolerance) {
        has_link(ties, index, other)
      }
    }
  }
}

// README.md's rule on when a matched defect is listed with the finding of a `neighbor`.
spec fn View.is_covered_middle_tie(
  self,
  index: Int,
  neighbor: Int,
  finding: Int,
  fates: [Fate],
) -> Bool {
  fates.get(index) is some(:matched(_))
    and fates.get(neighbor) is some(:matched(theirs))
    and theirs == finding
    and @defects.get(index)?.examined_part(@in_view) is some(defect)
    and @defects.get(neighbor)?.examined_part(@in_view) is some(partner)
    and @findings.get(finding) is some(found)
    and defect.stretch.from < defect.stretch.to
    and found.stretch.from < found.stretch.to
    and found.stretch.reaches_middle_spec(defect.stretch, 0)
    and not partner.stretch.reaches_middle_spec(defect.stretch, 0)
}

spec fn View.lists_each_covered_middle_tie(self, fates: [Fate], ties: [Link]) -> Bool {
  every index in 0..@defects.size {
    every neighbor, fate in fates {
      if fate is :matched(finding) and @is_covered_middle_tie(index, neighbor, finding, fates) {
        has_link(ties, index, finding)
      }
    }
  }
}

// README.md's rule on when a left-over defect is listed with the finding of a `neighbor`.
spec fn View.is_spread_onto_tie(
  self,
  index: Int,
  neighbor: Int,
  finding: Int,
  fates: [Fate],
) -> Bool {
  fates.get(index) is some(:unmatched)
    and fates.get(neighbor) is some(:matched(theirs))
    and theirs == finding
    and @defects.get(index) is some(defect)
    and @defects.get(neighbor) is some(partner)
    and @findings.get(finding) is some(found)
    and has_spread_onto_spec(found.stretch, partner.stretch, defect.stretch, @in_view, @tolerance)
}

// No defect is quietly left over, and so closed, when a finding has spread onto it.
spec fn View.lists_each_spread_onto_tie(self, fates: [Fate], ties: [Link]) -> Bool {
  every index, fate in fates {
    every neighbor, theirs in fates {
      if fate is :unmatched
          and theirs is :matched(finding)
          and has_spread_onto_spec(
            @findings[finding].stretch,
            @defects[neighbor].stretch,
            @defects[index].stretch,
            @in_view,
            @tolerance,
          ) {
        has_link(ties, index, finding)
      }
    }
  }
}

// Whether `after` is `before` with more ties, and those are all of the last two sorts.
spec fn View.adds_only_neighbor_ties(self, after: Matches, before: Matches) -> Bool {
  after.fates == before.fates
    and before.ties.is_prefix_of(after.ties)
    and every tie in after.ties[before.ties.size..] {
      any neighbor in 0..@defects.size {
        @is_covered_middle_tie(tie.defect, neighbor, tie.finding, after.fates)
          or @is_spread_onto_tie(tie.defect, neighbor, tie.finding, after.fates)
      }
    }
}
