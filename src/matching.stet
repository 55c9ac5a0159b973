// Decides what became of each known defect, among those of one kind on one element.
part candidates, scores, mergers, ties

import ./pairing { Link, Score }
import ./stretches { Millimetres, Stretch }

// All that matching knows of a finding, or of the examined part of a defect. It has no label, so a
// label can't sway a match.
pub data Outline { stretch: Stretch, size: Int }

// A tracked defect, with its last known stretch and the size that its growth counts from.
pub data Known { stretch: Stretch, size: Int, is_presumed_repaired: Bool = false }

// What became of a defect. The number is a finding's index.
pub type Fate = matched(Size) | absorbed(Size) | unmatched

pub fn Fate.finding(self) -> Size? {
  if self is :matched(finding) | :absorbed(finding) { finding } else { none }
}

pub data Matches {
  fates: List<Fate>,  // one for each defect
  ties: List<Link>,   // matches that weren't made, but are as plausible as those that were
}

// A tie that's given more than once is listed once.
fn Matches.new(take fates: List<Fate>, ties: [Link]) -> Matches {
  claim result.fates == old fates
  claim every tie in ties { result.lists(tie.defect, tie.finding) }

  Matches { fates, ties: Set.of(ties).keys() }
}

pub spec fn Matches.lists(self, defect: Int, finding: Int) -> Bool {
  any tie in @ties { tie.defect == defect and tie.finding == finding }
}

pub spec fn Matches.is_tied(self, defect: Int) -> Bool {
  any tie in @ties { tie.defect == defect }
}

// Whether this is `before` with just these ties added. Each is listed once, unless that match was
// made.
pub spec fn Matches.adds_just(self, before: Matches, ties: [Link]) -> Bool {
  @fates == before.fates
    and before.ties.is_prefix_of(@ties)
    and (every tie in ties { @has_made(tie) or @lists(tie.defect, tie.finding) })
    and every at in before.ties.size..@ties.size {
      added = @ties[at]
      ties.has(added) and not @has_made(added) and every earlier in 0..at {
        @ties[earlier].defect != added.defect or @ties[earlier].finding != added.finding
      }
    }
}

spec fn Matches.has_made(self, link: Link) -> Bool {
  @fates.get(link.defect)?.finding() == link.finding
}

// Lists each of these ties, unless that match was made or is listed already.
pub fn Matches.add_ties(edit self, ties: [Link]) {
  claim @adds_just(old self, ties)
  claim every tie in old @ties { @lists(tie.defect, tie.finding) }
  claim every tie in ties {
    @fates[tie.defect].finding() == tie.finding or @lists(tie.defect, tie.finding)
  }

  var listed = Set.of(@ties.map(tie => (tie.defect, tie.finding)))
  for index, tie in ties {
    invariant every pair in listed { @lists(pair.0, pair.1) }
    invariant every tie in @ties { listed.has((tie.defect, tie.finding)) }
    invariant @adds_just(old self, ties[..index])
    invariant every done in ties[..index] {
      @fates[done.defect].finding() == done.finding or listed.has((done.defect, done.finding))
    }

    if @fates[tie.defect].finding() != tie.finding and listed.add((tie.defect, tie.finding)) {
      @ties.push(tie)
    }
  }
}

// Matches what's `in_view`, which is all or some of what was `examined`.
pub fn match_in_view(
  defects: [Known],
  findings: [Outline],
  in_view: [Stretch],
  examined: [Stretch],
  tolerance: Millimetres,
) -> Matches {
  claim result.fates.size == defects.size

  // Only a defect that somebody looked at is matched or merged, and only within the tolerance.
  claim every index, fate in result.fates {
    if fate is :matched(finding) | :absorbed(finding) {
      may_be(defects[index], finding, findings, in_view, tolerance)
    }
  }

  // No defect is matched to a fragment that's ruled out, or merged into one.
  claim every index, fate in result.fates {
    if fate is :matched(finding) | :absorbed(finding) {
      defects[index].examined_part(in_view) is some(defect)
        and not is_ruled_out_spec(findings[finding], defect, tolerance)
    }
  }

  // A finding has at most one matched defect.
  claim every a, fate in result.fates {
    every b in 0..a { not (fate is :matched(_) and result.fates[b] == fate) }
  }

  // A defect is only absorbed by the rule for mergers.
  claim every index, fate in result.fates {
    if fate is :absorbed(finding) {
      any other in 0..defects.size {
        result.fates[other] == :matched(finding)
          and defects[index].examined_part(in_view) is some(defect)
          and defects[other].examined_part(in_view) is some(partner)
          and is_merger_spec(findings[finding], partner, defect, in_view, tolerance)
      }
    }
  }

  // No merger has a sliver in it.
  claim every index, fate in result.fates {
    every other, theirs in result.fates {
      if fate is :absorbed(finding) and theirs == :matched(finding) {
        not defects[index].is_sliver_spec(examined, tolerance)
          and not defects[other].is_sliver_spec(examined, tolerance)
      }
    }
  }

  // No merger is missed, unless one with a sliver is listed in its place.
  claim every index in 0..defects.size {
    every other, fate in result.fates {
      if fate is :matched(finding)
          and defects[index].examined_part(in_view) is some(defect)
          and defects[other].examined_part(in_view) is some(partner)
          and must_be_candidate(finding, defect, findings, tolerance)
          and is_merger_spec(findings[finding], partner, defect, in_view, tolerance) {
        result.fates[index] is not :unmatched or any neighbor, theirs in result.fates {
          theirs is :matched(host)
            and result.lists(index, host)
            and defects[neighbor].examined_part(in_view) is some(outline)
            and is_merger_spec(findings[host], outline, defect, in_view, tolerance)
            and (defects[index].is_sliver_spec(examined, tolerance)
              or defects[neighbor].is_sliver_spec(examined, tolerance))
        }
      }
    }
  }

  // Whatever the scores, a defect isn't quietly left over while a finding near it is left as new.
  claim every index, fate in result.fates {
    every other, finding in findings {
      if fate is :unmatched
          and not result.fates.has(:matched(other))
          and defects[index].examined_part(in_view) is some(defect)
          and defect.stretch.is_near_spec(finding.stretch, tolerance) {
        result.lists(index, other)
      }
    }
  }

  // Where two defects tie for a finding, the loser is listed, unless it's a merger whichever of
  // them wins.
  claim every index, fate in result.fates {
    every winner, won in result.fates {
      if fate is not :matched(_)
          and won is :matched(finding)
          and defects[index].examined_part(in_view) is some(loser)
          and defects[winner].examined_part(in_view) is some(partner)
          and must_be_candidate(finding, loser, findings, tolerance)
          and score(loser.stretch, findings[finding].stretch, tolerance) + 5
            >= score(partner.stretch, findings[finding].stretch, tolerance) {
        result.lists(index, finding)
          or (fate == :absorbed(finding)
            and is_merger_spec(findings[finding], loser, partner, in_view, tolerance))
      }
    }
  }

  // Where two findings tie for a defect, the one that's left as new is listed.
  claim every index, fate in result.fates {
    every other in 0..findings.size {
      if fate is :matched(finding)
          and not result.fates.has(:matched(other))
          and defects[index].examined_part(in_view) is some(defect)
          and must_be_candidate(other, defect, findings, tolerance)
          and score(defect.stretch, findings[other].stretch, tolerance) + 5
            >= score(defect.stretch, findings[finding].stretch, tolerance) {
        result.lists(index, other)
      }
    }
  }

  // Where two findings tie to have absorbed a defect, the one that didn't is listed.
  claim every index, fate in result.fates {
    every neighbor, theirs in result.fates {
      if fate is :absorbed(host)
          and theirs is :matched(other)
          and other != host
          and defects[index].examined_part(in_view) is some(defect)
          and defects[neighbor].examined_part(in_view) is some(partner)
          and must_be_candidate(other, defect, findings, tolerance)
          and is_merger_spec(findings[other], partner, defect, in_view, tolerance)
          and score(defect.stretch, findings[other].stretch, tolerance) + 5
            >= score(defect.stretch, findings[host].stretch, tolerance) {
        result.lists(index, other)
      }
    }
  }

  // Where a presumed repaired defect gets a finding, each open one that's nearer to it in size is
  // listed, unless it has merged into that.
  claim every index, open in defects {
    every other, fate in result.fates {
      if fate is :matched(finding)
          and defects[other].is_presumed_repaired
          and not open.is_presumed_repaired
          and open.examined_part(in_view) is some(defect)
          and must_be_candidate(finding, defect, findings, tolerance)
          and (open.size - findings[finding].size).abs()
            < (defects[other].size - findings[finding].size).abs() {
        result.fates[index] == :absorbed(finding) or result.lists(index, finding)
      }
    }
  }

  (examined_parts, links) = all_candidates(defects, findings, in_view, tolerance)

  best = pairing.pair_up(links, link => findings[link.finding].size - defects[link.defect].size)
  var fates = List.filled(defects.size, Fate.unmatched)
  partners = pair_off(edit fates, best.pairs, examined_parts)

  prove every link in links {
    every made in best.pairs {
      if fates[link.defect] is :unmatched
          and made.finding == link.finding
          and link.score + 5 >= made.score {
        pairing.ties_directly(link, best.pairs) and best.ties.has(link)
      }
    }
  }

  prove every link in links {
    every made in best.pairs {
      if made.defect == link.defect
          and not partners.has(link.finding)
          and link.score + 5 >= made.score {
        pairing.ties_directly(link, best.pairs) and best.ties.has(link)
      }
    }
  }

  // Each of these links has a partner, or the pairing would have used it.
  mergers = links.filter(
    link => fates[link.defect] is :unmatched
      and is_merger(
        findings[link.finding],
        partners[link.finding],
        examined_parts[link.defect],
        in_view,
        tolerance,
      )
  )

  prove every link in mergers { partners.has(link.finding) }
  prove every link in mergers {
    any made in best.pairs {
      made.finding == link.finding
        and is_merger_spec(
          findings[link.finding],
          examined_parts[made.defect],
          examined_parts[link.defect],
          in_view,
          tolerance,
        )
    }
  }

  host_ties = absorb(edit fates, mergers)
  withheld = withhold_mergers(edit fates, mergers, best.pairs, defects, examined, tolerance)
  prove every made in best.pairs { fates[made.defect] == :matched(made.finding) }

  // Which part of a merger was paired doesn't matter, if it's a merger either way round.
  pair_ties = best.ties.filter(
    link => fates[link.defect] != :absorbed(link.finding)
      or not is_merger(
        findings[link.finding],
        examined_parts[link.defect],
        partners[link.finding],
        in_view,
        tolerance,
      )
  )

  doubtful_mergers = mergers_in_doubt(
    links,
    best.ties,
    fates,
    findings,
    examined_parts,
    partners,
    in_view,
    tolerance,
    index => defects[index].is_sliver(examined, tolerance),
  )

  // A defect that seemed to be gone may really be, and this finding a neighbor's.
  partner_of = Map.of(best.pairs, pair => (pair.finding, pair.defect))
  overlooked_ties = links.filter(
    link => fates[link.defect] != :absorbed(link.finding)
      and partner_of.get(link.finding) is some(partner)
      and is_overlooked_tie(defects[link.defect], defects[partner], findings[link.finding])
  )

  var ties = List<Link>()
  ties.extend(host_ties)
  ties.extend(withheld)
  ties.extend(pair_ties)
  ties.extend(doubtful_mergers)
  ties.extend(overlooked_ties)
  var matches = Matches(fates, ties)
  prove every link in withheld { matches.lists(link.defect, link.finding) }
  prove every link in mergers {
    if matches.fates[link.defect] is :unmatched {
      any host in withheld { host.defect == link.defect }
    }
  }

  prove every host in withheld {
    any made in best.pairs {
      made.finding == host.finding
        and is_merger_spec(
          findings[host.finding],
          examined_parts[made.defect],
          examined_parts[host.defect],
          in_view,
          tolerance,
        )
        and has_sliver(host, made, defects, examined, tolerance)
    }
  }

  prove every link in pair_ties { matches.lists(link.defect, link.finding) }
  prove every link in host_ties { matches.lists(link.defect, link.finding) }
  prove every index, fate in matches.fates {
    if fate is :matched(finding) {
      any made in best.pairs { made.defect == index and made.finding == finding }
    }
  }

  prove every link in links {
    every made in best.pairs {
      if matches.fates[link.defect] is not :matched(_)
          and made.finding == link.finding
          and link.score + 5 >= made.score {
        matches.lists(link.defect, link.finding)
          or (matches.fates[link.defect] == :absorbed(link.finding)
            and is_merger_spec(
              findings[link.finding],
              examined_parts[link.defect],
              examined_parts[made.defect],
              in_view,
              tolerance,
            ))
      }
    }
  }

  prove every link in links {
    every made in best.pairs {
      if made.defect == link.defect
          and not matches.fates.has(:matched(link.finding))
          and link.score + 5 >= made.score {
        matches.lists(link.defect, link.finding)
      }
    }
  }

  prove every link in mergers {
    every host in links {
      if host.defect == link.defect
          and matches.fates[link.defect] == :absorbed(host.finding)
          and host.finding != link.finding
          and link.score + 5 >= host.score {
        matches.lists(link.defect, link.finding)
      }
    }
  }

  matches.add_ties(new_finding_ties(matches.fates, findings, examined_parts, tolerance))
  matches
}

// Matches all that was examined. Only this looks for defects that a neighbor has newly covered or
// spread onto, since a narrower view would put their middles elsewhere, or leave over one that's
// matched.
pub fn match_up(
  defects: [Known],
  findings: [Outline],
  examined: [Stretch],
  tolerance: Millimetres,
) -> Matches {
  // All that's claimed of `match_in_view` holds of this too.
  spec before = match_in_view(defects, findings, examined, examined, tolerance)
  claim result.fates == before.fates and before.ties.is_prefix_of(result.ties)

  // The further ties are just the defects that a neighbor has newly covered or spread onto.
  claim every tie in result.ties[before.ties.size..] {
    any neighbor in 0..defects.size {
      is_covered_middle_tie(
        tie.defect, neighbor, tie.finding, result.fates, defects, findings, examined,
      )
        or is_spread_onto_tie(
          tie.defect, neighbor, tie.finding, result.fates, defects, findings, examined, tolerance,
        )
    }
  }

  claim every index in 0..defects.size {
    every neighbor, fate in result.fates {
      if fate is :matched(finding)
          and is_covered_middle_tie(
            index, neighbor, finding, result.fates, defects, findings, examined,
          ) {
        result.lists(index, finding)
      }
    }
  }

  // No defect is quietly left over, and so closed, when a finding has spread onto it.
  claim every index, fate in result.fates {
    every neighbor, theirs in result.fates {
      if fate is :unmatched
          and theirs is :matched(finding)
          and has_spread_onto_spec(
            findings[finding].stretch,
            defects[neighbor].stretch,
            defects[index].stretch,
            examined,
            tolerance,
          ) {
        result.lists(index, finding)
      }
    }
  }

  var matches = match_in_view(defects, findings, examined, examined, tolerance)
  matches.add_ties(covered_middle_ties(matches.fates, defects, findings, examined, tolerance))
  matches.add_ties(spread_onto_ties(matches.fates, defects, findings, examined, tolerance))
  matches
}
