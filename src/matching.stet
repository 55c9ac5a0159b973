// Decides what became of each known defect, among those of one kind on one element. Each of
// README.md's first four steps is a part, with its code and the rules that are proved of it. Step 5
// is `Defect.record_absence`.
//
// A function whose name ends in `_spec` says a rule again, for the claims. It's kept apart from the
// code of that name, so that one slip can't change both.
part candidates, scores, mergers, ties, matching_lemmas

import ./pairing { Link, Score }
import ./stretches { Millimetres, Stretch }

// All that matching knows of a finding, or of the examined part of a defect. It has no label, so a
// label can't sway a match.
pub data Outline { stretch: Stretch, size: Int }

// A tracked defect, with its last known stretch and the size that its growth counts from.
pub data Known { stretch: Stretch, size: Int, is_presumed_repaired: Bool = false }

// What's to be matched. Only the ground that's `in_view` counts, which is either all that was
// `examined` or one side of a gap in it.
pub data View {
  defects: [Known],
  findings: [Outline],
  in_view: [Stretch],
  examined: [Stretch],
  tolerance: Millimetres,
}

// What became of a defect. The number is a finding's index.
pub type Fate = matched(Size) | absorbed(Size) | unmatched

pub fn Fate.finding(self) -> Size? {
  if self is :matched(finding) | :absorbed(finding) { finding } else { none }
}

pub data Matches {
  fates: List<Fate>,  // one for each defect
  ties: List<Link>,   // matches that weren't made, but are as plausible as those that were
}

// A tie that's given more than once is listed once.
fn Matches.new(take fates: List<Fate>, ties: [Link]) -> Matches {
  claim result.fates == old fates
  claim every tie in ties { result.lists(tie.defect, tie.finding) }

  Matches { fates, ties: Set.of(ties).keys() }
}

spec fn has_link(links: [Link], defect: Int, finding: Int) -> Bool {
  any link in links { link.defect == defect and link.finding == finding }
}

pub spec fn Matches.lists(self, defect: Int, finding: Int) -> Bool {
  has_link(@ties, defect, finding)
}

pub spec fn Matches.is_tied(self, defect: Int) -> Bool {
  any tie in @ties { tie.defect == defect }
}

// Whether this is `before` with just these ties added. Each is listed once, unless that match was
// made.
pub spec fn Matches.adds_just(self, before: Matches, ties: [Link]) -> Bool {
  @fates == before.fates
    and before.ties.is_prefix_of(@ties)
    and (every tie in ties { @has_made(tie) or @lists(tie.defect, tie.finding) })
    and every at in before.ties.size..@ties.size {
      added = @ties[at]
      ties.has(added) and not @has_made(added) and every earlier in 0..at {
        @ties[earlier].defect != added.defect or @ties[earlier].finding != added.finding
      }
    }
}

spec fn Matches.has_made(self, link: Link) -> Bool {
  @fates.get(link.defect)?.finding() == link.finding
}

// Lists each of these ties, unless that match was made or is listed already.
pub fn Matches.add_ties(edit self, ties: [Link]) {
  claim @adds_just(old self, ties)
  claim every tie in old @ties { @lists(tie.defect, tie.finding) }
  claim every tie in ties {
    @fates[tie.defect].finding() == tie.finding or @lists(tie.defect, tie.finding)
  }

  var listed = Set.of(@ties.map(tie => (tie.defect, tie.finding)))
  for index, tie in ties {
    invariant every pair in listed { @lists(pair.0, pair.1) }
    invariant every tie in @ties { listed.has((tie.defect, tie.finding)) }
    invariant every done in ties[..index] {
      @fates[done.defect].finding() == done.finding or listed.has((done.defect, done.finding))
    }

    if @fates[tie.defect].finding() != tie.finding and listed.add((tie.defect, tie.finding)) {
      @ties.push(tie)
    }
  }
}

// Takes the four steps. Each rule that's claimed here is spelled out in its step's part.
pub fn match_in_view(view: View) -> Matches {
  claim result.fates.size == view.defects.size
  claim view.matches_only_what_is_near(result.fates)
  claim view.matches_nothing_ruled_out(result.fates)
  claim matches_each_finding_once(result.fates)
  claim view.merges_only_by_rule(result.fates)
  claim view.merges_no_sliver(result.fates)
  claim view.misses_no_merger(result.fates, result.ties)
  claim view.lists_each_merger_that_tied(result.fates, result.ties)
  claim view.lists_each_defect_that_tied(result.fates, result.ties)
  claim view.lists_each_finding_that_tied(result.fates, result.ties)
  claim view.lists_each_overlooked_tie(result.fates, result.ties)
  claim view.lists_each_new_finding_tie(result.fates, result.ties)

  candidates = view.find_candidates()
  pairs = view.pair_off(candidates)
  mergers = view.find_mergers(candidates, pairs)
  view.list_ties(candidates, pairs, mergers)
}

// Matches all that was examined.
pub fn match_up(
  defects: [Known],
  findings: [Outline],
  examined: [Stretch],
  tolerance: Millimetres,
) -> Matches {
  // All that's claimed of `match_in_view` holds of this too.
  spec whole = View { defects, findings, in_view: examined, examined, tolerance }
  claim whole.adds_only_neighbor_ties(result, match_in_view(whole))
  claim whole.lists_each_covered_middle_tie(result.fates, result.ties)
  claim whole.lists_each_spread_onto_tie(result.fates, result.ties)

  view = View { defects, findings, in_view: examined, examined, tolerance }
  var matches = match_in_view(view)
  view.add_neighbor_ties(edit matches)
  matches
}
