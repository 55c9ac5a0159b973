// Decides what became of each known defect, among those of one kind on one element.
import ./pairing { Link, Score }
import ./stretches { Millimetres, Stretch }

// All that matching knows of a finding, or of the examined part of a defect. It has no label, so a
// label can't sway a match.
pub data Outline { stretch: Stretch, size: Int }

// A tracked defect, with its last known stretch and the size that its growth counts from.
pub data Known { stretch: Stretch, size: Int, is_presumed_repaired: Bool = false }

// What became of a defect. The number is a finding's index.
pub type Fate = matched(Size) | absorbed(Size) | unmatched

pub fn Fate.finding(self) -> Size? {
  if self is :matched(finding) | :absorbed(finding) { finding } else { none }
}

pub data Matches {
  fates: List<Fate>,  // one for each defect
  ties: List<Link>,   // matches that weren't made, but are as plausible as those that were
}

// A tie that's given more than once is listed once.
fn Matches.new(take fates: List<Fate>, ties: [Link]) -> Matches {
  claim result.fates == old fates
  claim every tie in ties { result.lists(tie.defect, tie.finding) }

  Matches { fates, ties: Set.of(ties).keys() }
}

pub spec fn Matches.lists(self, defect: Int, finding: Int) -> Bool {
  any tie in @ties { tie.defect == defect and tie.finding == finding }
}

pub spec fn Matches.is_tied(self, defect: Int) -> Bool {
  any tie in @ties { tie.defect == defect }
}

// Whether this is `before` with just these ties added. Each is listed once, unless that match was
// made.
pub spec fn Matches.adds_just(self, before: Matches, ties: [Link]) -> Bool {
  @fates == before.fates
    and before.ties.is_prefix_of(@ties)
    and (every tie in ties { @has_made(tie) or @lists(tie.defect, tie.finding) })
    and every at in before.ties.size..@ties.size {
      added = @ties[at]
      ties.has(added) and not @has_made(added) and every earlier in 0..at {
        @ties[earlier].defect != added.defect or @ties[earlier].finding != added.finding
      }
    }
}

spec fn Matches.has_made(self, link: Link) -> Bool {
  @fates.get(link.defect)?.finding() == link.finding
}

// Lists each of these ties, unless that match was made or is listed already.
pub fn Matches.add_ties(edit self, ties: [Link]) {
  claim @adds_just(old self, ties)
  claim every tie in old @ties { @lists(tie.defect, tie.finding) }
  claim every tie in ties {
    @fates[tie.defect].finding() == tie.finding or @lists(tie.defect, tie.finding)
  }

  var listed = Set.of(@ties.map(tie => (tie.defect, tie.finding)))
  for index, tie in ties {
    invariant every pair in listed { @lists(pair.0, pair.1) }
    invariant every tie in @ties { listed.has((tie.defect, tie.finding)) }
    invariant @adds_just(old self, ties[..index])
    invariant every done in ties[..index] {
      @fates[done.defect].finding() == done.finding or listed.has((done.defect, done.finding))
    }

    if @fates[tie.defect].finding() != tie.finding and listed.add((tie.defect, tie.finding)) {
      @ties.push(tie)
    }
  }
}

// How much two stretches overlap once each is widened by the tolerance, as a percentage of their
// mean length, rounded up. Both ends count, so that a point has a length.
fn score(a: Stretch, b: Stretch, tolerance: Millimetres) -> Score {
  require a.is_near(b, tolerance)
  claim if a == b { result == 100 }
  claim if a.from == a.to and b.from == b.to { result > 50 }

  widening = 2 * tolerance + 1
  overlap = min(a.to, b.to) - max(a.from, b.from) + widening
  lengths = a.to - a.from + b.to - b.from + 2 * widening
  percentage = (2 * pairing.max_score * overlap).ceil_div(lengths)

  // Two points always score over half. So a crack that runs across keeps its history, even if it's
  // recorded a little off and a new one runs along the element just where it was.
  is_crossing = (a.from == a.to or b.from == b.to) and lengths - 2 * widening > 2 * tolerance
  if is_crossing { min(percentage, pairing.max_score / 2) } else { percentage }
}

// Neither side is favored, so findings that are equally far to each side of a defect do tie.
pub proof fn mirrored_findings_tie(
  defect: Stretch,
  left: Stretch,
  right: Stretch,
  tolerance: Millimetres,
) {
  require defect.is_near_spec(left, tolerance)
  require defect.from - left.from == right.to - defect.to
  require defect.to - left.to == right.from - defect.from
  claim score(defect, left, tolerance) == score(defect, right, tolerance)
}

// Whether a defect is over twice as long as `part`, and over twice the tolerance too.
spec fn is_fragment_spec(part: Stretch, defect: Stretch, tolerance: Int) -> Bool {
  length = defect.to - defect.from
  length > 2 * tolerance and length > 2 * (part.to - part.from)
}

// README.md's rule on when a fragment is no candidate for a defect.
spec fn is_ruled_out_spec(finding: Outline, defect: Outline, tolerance: Int) -> Bool {
  found = finding.stretch
  is_fragment_spec(found, defect.stretch, tolerance)
    and (found.from == found.to
      or found.to <= defect.stretch.from
      or defect.stretch.to <= found.from)
    and 2 * finding.size < defect.size
}

// Whether a finding has to be considered for a defect: it's on the middle and isn't a fragment, or
// it's at the tip, isn't ruled out, and nothing is on the middle.
spec fn must_be_candidate(
  index: Int,
  defect: Outline,
  findings: [Outline],
  tolerance: Int,
) -> Bool {
  stretch = findings[index].stretch
  if stretch.reaches_middle_spec(defect.stretch, tolerance) {
    return not is_fragment_spec(stretch, defect.stretch, tolerance)
  }

  defect.stretch.is_near_spec(stretch, tolerance)
    and not is_ruled_out_spec(findings[index], defect, tolerance)
    and every other in findings {
      not other.stretch.reaches_middle_spec(defect.stretch, tolerance)
    }
}

// Returns a link to each finding that's within the tolerance of the defect's `stretch`.
fn near_links(
  defect: Size,
  stretch: Stretch,
  findings: [Outline],
  tolerance: Millimetres,
) -> List<Link> {
  claim every link in result {
    link.defect == defect
      and link.finding < findings.size
      and stretch.is_near_spec(findings[link.finding].stretch, tolerance)
      and link.score == score(stretch, findings[link.finding].stretch, tolerance)
  }

  claim every index, finding in findings {
    if stretch.is_near_spec(finding.stretch, tolerance) {
      any link in result { link.finding == index }
    }
  }

  var links = List<Link>()
  for index, finding in findings {
    if not stretch.is_near(finding.stretch, tolerance) { continue }
    links.push(Link { defect, finding: index, score: score(stretch, finding.stretch, tolerance) })
  }

  links
}

// Returns the findings that could be the defect, whose examined part is `seen`.
fn candidates(
  defect: Size,
  seen: Outline,
  defects: [Known],
  findings: [Outline],
  tolerance: Millimetres,
) -> List<Link> {
  claim every link in result {
    link.defect == defect
      and link.finding < findings.size
      and seen.stretch.is_near_spec(findings[link.finding].stretch, tolerance)
      and not is_ruled_out_spec(findings[link.finding], seen, tolerance)
      and link.score == score(seen.stretch, findings[link.finding].stretch, tolerance)
  }

  claim every index in 0..findings.size {
    if must_be_candidate(index, seen, findings, tolerance) {
      any link in result { link.finding == index }
    }
  }

  stretch = seen.stretch
  links = near_links(defect, stretch, findings, tolerance)
    .filter(link => not is_ruled_out(findings[link.finding], seen, tolerance))

  // A finding at the defect's tip is a last resort. Otherwise a small new crack there could take
  // the history of one that has merged, and the merger would look like growth. A mere fragment on
  // the middle, such as a crack that runs across, is no better than that.
  central = links.filter(link => findings[link.finding].stretch.reaches_middle(stretch, tolerance))
  whole =
    central.filter(link => not is_fragment(findings[link.finding].stretch, stretch, tolerance))
  if whole.is_empty() { return links }

  // A new crack on its middle could take the history too. So a fragment isn't the defect if some
  // finding covers it, unless that may be a neighbor that was there already.
  is_covered = whole.any(link => findings[link.finding].stretch.covers(stretch, tolerance))
  if whole.size == central.size or not is_covered { return central }
  if has_neighbor_on_middle(defect, stretch, defects, tolerance) { central } else { whole }
}

fn is_under_half_length(part: Stretch, of: Stretch) -> Bool {
  2 * (part.to - part.from) < of.to - of.from
}

// Whether `part` is far too short to be all of a defect. Positions can't show that of a short one.
fn is_fragment(part: Stretch, defect: Stretch, tolerance: Millimetres) -> Bool {
  is_under_half_length(part, defect) and defect.to - defect.from > 2 * tolerance
}

// Whether a finding is a small fragment that only crosses the defect or lies at its tip. That's
// other damage, which would take the history of a defect that was overlooked.
fn is_ruled_out(finding: Outline, defect: Outline, tolerance: Millimetres) -> Bool {
  is_fragment(finding.stretch, defect.stretch, tolerance)
    and not finding.stretch.shares_length_with(defect.stretch)
    and 2 * finding.size < defect.size
}

// Whether another known defect, and not just a fragment, lies on the middle of this one's
// `stretch`.
fn has_neighbor_on_middle(
  defect: Size,
  stretch: Stretch,
  defects: [Known],
  tolerance: Millimetres,
) -> Bool {
  for index, other in defects {
    if index == defect or is_fragment(other.stretch, stretch, tolerance) { continue }
    if other.stretch.reaches_middle(stretch, 0) { return true }
  }

  false
}

// Whether `finding` covers the middle of `defect`, and the `partner` that it's matched to didn't.
fn newly_covers_middle(finding: Stretch, partner: Stretch, defect: Stretch) -> Bool {
  finding.reaches_middle(defect, 0) and not partner.reaches_middle(defect, 0)
}

// README.md's rule on when `finding`, which is matched to `partner`, has spread onto `defect`.
spec fn has_spread_onto_spec(
  finding: Stretch,
  partner: Stretch,
  defect: Stretch,
  examined: [Stretch],
  tolerance: Int,
) -> Bool {
  from = max(finding.from, defect.from)
  to = min(finding.to, defect.to)
  stretches.length_looked_at(examined, from, min(to, partner.from))
      + stretches.length_looked_at(examined, max(from, partner.to), to)
    > tolerance
}

// Whether `finding` covers more than the tolerance of `defect`, on examined ground outside the
// `partner` that it's matched to.
fn has_spread_onto(
  finding: Stretch,
  partner: Stretch,
  defect: Stretch,
  examined: [Stretch],
  tolerance: Millimetres,
) -> Bool {
  claim result == has_spread_onto_spec(finding, partner, defect, examined, tolerance)

  if not finding.shares_length_with(defect) { return false }
  shared = Stretch { from: max(finding.from, defect.from), to: min(finding.to, defect.to) }
  var length = 0
  if shared.from < partner.from {
    length += Stretch { ..shared, to: min(shared.to, partner.from) }.examined_length(examined)
  }

  if partner.to < shared.to {
    length += Stretch { ..shared, from: max(shared.from, partner.to) }.examined_length(examined)
  }

  length > tolerance
}

// Whether `finding`, which is matched to `partner`, has taken in `defect` too. Being near isn't
// enough, since a repaired neighbor would then cancel out real growth. The finding has to newly
// cover the defect's middle, be nearer in size to the two together than to the larger alone,
// or have spread onto the defect and cover all of it.
fn is_merger(
  finding: Outline,
  partner: Outline,
  defect: Outline,
  examined: [Stretch],
  tolerance: Millimetres,
) -> Bool {
  claim result == is_merger_spec(finding, partner, defect, examined, tolerance)

  has_both_sizes =
    2 * (finding.size - max(partner.size, defect.size)) >= min(partner.size, defect.size)
  newly_covers_middle(finding.stretch, partner.stretch, defect.stretch)
    or (has_both_sizes and finding.stretch.reaches_middle(defect.stretch, tolerance))
    or (finding.stretch.covers(defect.stretch, tolerance)
      and has_spread_onto(finding.stretch, partner.stretch, defect.stretch, examined, tolerance))
}

spec fn may_be(
  defect: Known,
  finding: Int,
  findings: [Outline],
  examined: [Stretch],
  tolerance: Int,
) -> Bool {
  stretches.looked_at_any(examined, defect.stretch)
    and 0 <= finding < findings.size
    and defect.stretch.is_near_spec(findings[finding].stretch, tolerance)
}

// README.md's rule on when `finding`, which is matched to `partner`, has taken in `defect` too.
spec fn is_merger_spec(
  finding: Outline,
  partner: Outline,
  defect: Outline,
  examined: [Stretch],
  tolerance: Int,
) -> Bool {
  together = partner.size + defect.size
  larger = max(partner.size, defect.size)
  (finding.stretch.reaches_middle_spec(defect.stretch, 0)
      and not partner.stretch.reaches_middle_spec(defect.stretch, 0))
    or (finding.stretch.reaches_middle_spec(defect.stretch, tolerance)
      and together - finding.size <= finding.size - larger)
    or (finding.stretch.from - tolerance <= defect.stretch.from
      and defect.stretch.to <= finding.stretch.to + tolerance
      and has_spread_onto_spec(
        finding.stretch, partner.stretch, defect.stretch, examined, tolerance,
      ))
}

// Whether some of a defect went unexamined, and no more of it than the tolerance was seen.
spec fn Known.is_sliver_spec(self, examined: [Stretch], tolerance: Int) -> Bool {
  not stretches.looked_at_all(examined, @stretch)
    and stretches.length_looked_at(examined, @stretch.from, @stretch.to) <= tolerance
}

// Whether so little of a defect was examined that a neighbor that's recorded a little off could
// seem to have grown over it.
fn Known.is_sliver(self, examined: [Stretch], tolerance: Millimetres) -> Bool {
  claim result == @is_sliver_spec(examined, tolerance)

  not @stretch.is_wholly_in(examined) and @stretch.examined_length(examined) <= tolerance
}

// Returns a defect without its unexamined ends, or none if nobody looked at any of it.
fn Known.examined_part(self, examined: [Stretch]) -> Outline? {
  Outline { stretch: try @stretch.examined_part(examined), size: @size }
}

// Returns the examined part of each defect that has one, and the candidates of them all.
fn all_candidates(
  defects: [Known],
  findings: [Outline],
  examined: [Stretch],
  tolerance: Millimetres,
) -> (Map<Size, Outline>, List<Link>) {
  claim every index, defect in defects { result.0.get(index) == defect.examined_part(examined) }
  claim every link in result.1 {
    link.defect < defects.size
      and may_be(defects[link.defect], link.finding, findings, examined, tolerance)
      and result.0.get(link.defect) is some(defect)
      and defect.stretch.is_near_spec(findings[link.finding].stretch, tolerance)
      and not is_ruled_out_spec(findings[link.finding], defect, tolerance)
      and link.score == score(defect.stretch, findings[link.finding].stretch, tolerance)
  }

  claim every index, defect in result.0 {
    every finding in 0..findings.size {
      if must_be_candidate(finding, defect, findings, tolerance) {
        any link in result.1 { link.defect == index and link.finding == finding }
      }
    }
  }

  var examined_parts = Map<Size, Outline>(), links = List<Link>()
  for index, defect in defects {
    invariant every done, _ in examined_parts { done < index }

    outline = defect.examined_part(examined) else continue
    examined_parts[index] = outline
    links.append(candidates(index, outline, defects, findings, tolerance))
  }

  (examined_parts, links)
}

// Marks each pair's defect as matched. Returns the defect that each of their findings has.
fn pair_off(
  edit fates: List<Fate>,
  pairs: [Link],
  examined_parts: Map<Size, Outline>,
) -> Map<Size, Outline> {
  proved require pairing.is_one_to_one(pairs)
  claim fates.size == old fates.size
  claim every index, fate in fates {
    fate == (old fates)[index]
      or any pair in pairs { pair.defect == index and fate == :matched(pair.finding) }
  }

  claim every pair in pairs {
    fates[pair.defect] == :matched(pair.finding)
      and result.get(pair.finding) == examined_parts[pair.defect]
  }

  claim every finding, _ in result {
    any pair in pairs { pair.finding == finding }
  }

  var partners = Map<Size, Outline>()
  for pair in pairs {
    fates[pair.defect] = :matched(pair.finding)
    partners[pair.finding] = examined_parts[pair.defect]
  }

  partners
}

// Whether a possible merger was made, lost clearly to the one that was, or is among the `ties`.
spec fn is_settled(link: Link, mergers: [Link], fates: [Fate], ties: [Link]) -> Bool {
  any host in mergers {
    host.defect == link.defect
      and fates.get(link.defect) == :absorbed(host.finding)
      and (link == host or link.score + 5 < host.score or ties.has(link))
  }
}

// Gives each defect that has a possible merger to its best host. Returns the mergers that tie with
// those.
fn absorb(edit fates: List<Fate>, mergers: [Link]) -> List<Link> {
  claim fates.size == old fates.size
  claim every index, fate in fates {
    fate == (old fates)[index]
      or any link in mergers { link.defect == index and fate == :absorbed(link.finding) }
  }

  claim every link in mergers { is_settled(link, mergers, fates, result) }

  var ties = List<Link>()
  by_defect = mergers.group_by(link => link.defect)
  for defect, hosts in by_defect {
    invariant every link in mergers {
      _rest.has(link.defect) or is_settled(link, mergers, fates, ties)
    }

    host = hosts.max_by(link => link.score) else panic("a group isn't empty")
    fates[defect] = :absorbed(host.finding)
    ties.extend(
      hosts.filter(other => other != host and host.score - other.score <= pairing.tie_margin)
    )
  }

  ties
}

spec fn has_sliver(
  merger: Link,
  pair: Link,
  defects: [Known],
  examined: [Stretch],
  tolerance: Int,
) -> Bool {
  (defects.get(merger.defect) is some(absorbed) and absorbed.is_sliver_spec(examined, tolerance))
    or (defects.get(pair.defect) is some(partner) and partner.is_sliver_spec(examined, tolerance))
}

// Undoes each merger in which the absorbed defect or the finding's partner is a sliver, and returns
// those mergers.
fn withhold_mergers(
  edit fates: List<Fate>,
  mergers: [Link],
  pairs: [Link],
  defects: [Known],
  examined: [Stretch],
  tolerance: Millimetres,
) -> List<Link> {
  proved require pairing.is_one_to_one(pairs)
  claim fates.size == old fates.size
  claim every index, fate in fates {
    fate == (old fates)[index]
      or (fate is :unmatched and any link in result { link.defect == index })
  }

  claim every link in result {
    mergers.has(link)
      and (old fates).get(link.defect) == :absorbed(link.finding)
      and every pair in pairs {
        pair.finding != link.finding or has_sliver(link, pair, defects, examined, tolerance)
      }
  }

  claim every link in mergers {
    every pair in pairs {
      if fates.get(link.defect) == :absorbed(link.finding) and pair.finding == link.finding {
        not has_sliver(link, pair, defects, examined, tolerance)
      }
    }
  }

  partner_of = Map.of(pairs, pair => (pair.finding, pair.defect))
  withheld = mergers.filter(
    link => fates[link.defect] == :absorbed(link.finding)
      and (defects[link.defect].is_sliver(examined, tolerance)
        or defects[partner_of[link.finding]].is_sliver(examined, tolerance))
  )
  for link in withheld { fates[link.defect] = :unmatched }
  withheld
}

// Returns the mergers that would be made, or wouldn't, if a doubtful match had gone the other way.
fn mergers_in_doubt(
  links: [Link],
  ties: [Link],
  fates: [Fate],
  findings: [Outline],
  examined_parts: Map<Size, Outline>,
  partners: Map<Size, Outline>,
  in_view: [Stretch],
  tolerance: Millimetres,
  is_sliver: pure fn(Size) -> Bool,
) -> List<Link> {
  losers = ties.group_by(tie => tie.finding)
  links.filter(link => {
    if fates[link.defect] == :matched(link.finding) { return false }
    defect = examined_parts[link.defect]
    finding = findings[link.finding]
    partner = partners.get(link.finding) else return false
    is_merger_now = is_merger(finding, partner, defect, in_view, tolerance)
    if fates[link.defect] is :matched(own) {
      // Its own finding may be a new crack, if that's so much shorter. Or it may have lost that in
      // a tie, and then this one would be as good a host.
      matched = findings[own].stretch
      is_as_good = link.score + pairing.tie_margin >= score(defect.stretch, matched, tolerance)
      return is_merger_now
        and (is_under_half_length(matched, defect.stretch) or (losers.has(own) and is_as_good))
    }

    // The finding would have had another partner to be compared with.
    is_absorbed = fates[link.defect] == :absorbed(link.finding)
    (losers.get(link.finding) else []).any(
      loser => loser.defect != link.defect
        and (is_merger(finding, examined_parts[loser.defect], defect, in_view, tolerance)
            != is_merger_now
          or (is_absorbed and is_sliver(loser.defect)))
    )
  })
}

// Whether `finding` is matched to a `partner` that was presumed repaired, though `defect` is open
// and nearer to it in size.
fn is_overlooked_tie(defect: Known, partner: Known, finding: Outline) -> Bool {
  partner.is_presumed_repaired
    and not defect.is_presumed_repaired
    and (finding.size - defect.size).abs() < (finding.size - partner.size).abs()
}

// Returns a link from each defect that's left over to each new finding that's near it. That finding
// wasn't a candidate, but those that were turned out to be other defects.
fn new_finding_ties(
  fates: [Fate],
  findings: [Outline],
  examined_parts: Map<Size, Outline>,
  tolerance: Millimetres,
) -> List<Link> {
  claim every index, fate in fates {
    every other, finding in findings {
      if fate is :unmatched
          and not fates.has(:matched(other))
          and examined_parts.get(index) is some(defect)
          and defect.stretch.is_near_spec(finding.stretch, tolerance) {
        any link in result { link.defect == index and link.finding == other }
      }
    }
  }

  var links = List<Link>()
  for index, fate in fates {
    if fate is not :unmatched { continue }
    defect = examined_parts.get(index) else continue
    links.append(
      near_links(index, defect.stretch, findings, tolerance)
        .filter(link => not fates.has(:matched(link.finding)))
    )
  }

  links
}

// Matches what's `in_view`, which is all or some of what was `examined`.
pub fn match_in_view(
  defects: [Known],
  findings: [Outline],
  in_view: [Stretch],
  examined: [Stretch],
  tolerance: Millimetres,
) -> Matches {
  claim result.fates.size == defects.size

  // Only a defect that somebody looked at is matched or merged, and only within the tolerance.
  claim every index, fate in result.fates {
    if fate is :matched(finding) | :absorbed(finding) {
      may_be(defects[index], finding, findings, in_view, tolerance)
    }
  }

  // No defect is matched to a fragment that's ruled out, or merged into one.
  claim every index, fate in result.fates {
    if fate is :matched(finding) | :absorbed(finding) {
      defects[index].examined_part(in_view) is some(defect)
        and not is_ruled_out_spec(findings[finding], defect, tolerance)
    }
  }

  // A finding has at most one matched defect.
  claim every a, fate in result.fates {
    every b in 0..a { not (fate is :matched(_) and result.fates[b] == fate) }
  }

  // A defect is only absorbed by the rule for mergers.
  claim every index, fate in result.fates {
    if fate is :absorbed(finding) {
      any other in 0..defects.size {
        result.fates[other] == :matched(finding)
          and defects[index].examined_part(in_view) is some(defect)
          and defects[other].examined_part(in_view) is some(partner)
          and is_merger_spec(findings[finding], partner, defect, in_view, tolerance)
      }
    }
  }

  // No merger has a sliver in it.
  claim every index, fate in result.fates {
    every other, theirs in result.fates {
      if fate is :absorbed(finding) and theirs == :matched(finding) {
        not defects[index].is_sliver_spec(examined, tolerance)
          and not defects[other].is_sliver_spec(examined, tolerance)
      }
    }
  }

  // No merger is missed, unless one with a sliver is listed in its place.
  claim every index in 0..defects.size {
    every other, fate in result.fates {
      if fate is :matched(finding)
          and defects[index].examined_part(in_view) is some(defect)
          and defects[other].examined_part(in_view) is some(partner)
          and must_be_candidate(finding, defect, findings, tolerance)
          and is_merger_spec(findings[finding], partner, defect, in_view, tolerance) {
        result.fates[index] is not :unmatched or any neighbor, theirs in result.fates {
          theirs is :matched(host)
            and result.lists(index, host)
            and defects[neighbor].examined_part(in_view) is some(outline)
            and is_merger_spec(findings[host], outline, defect, in_view, tolerance)
            and (defects[index].is_sliver_spec(examined, tolerance)
              or defects[neighbor].is_sliver_spec(examined, tolerance))
        }
      }
    }
  }

  // Whatever the scores, a defect isn't quietly left over while a finding near it is left as new.
  claim every index, fate in result.fates {
    every other, finding in findings {
      if fate is :unmatched
          and not result.fates.has(:matched(other))
          and defects[index].examined_part(in_view) is some(defect)
          and defect.stretch.is_near_spec(finding.stretch, tolerance) {
        result.lists(index, other)
      }
    }
  }

  // Where two defects tie for a finding, the loser is listed, unless it's a merger whichever of
  // them wins.
  claim every index, fate in result.fates {
    every winner, won in result.fates {
      if fate is not :matched(_)
          and won is :matched(finding)
          and defects[index].examined_part(in_view) is some(loser)
          and defects[winner].examined_part(in_view) is some(partner)
          and must_be_candidate(finding, loser, findings, tolerance)
          and score(loser.stretch, findings[finding].stretch, tolerance) + 5
            >= score(partner.stretch, findings[finding].stretch, tolerance) {
        result.lists(index, finding)
          or (fate == :absorbed(finding)
            and is_merger_spec(findings[finding], loser, partner, in_view, tolerance))
      }
    }
  }

  // Where two findings tie for a defect, the one that's left as new is listed.
  claim every index, fate in result.fates {
    every other in 0..findings.size {
      if fate is :matched(finding)
          and not result.fates.has(:matched(other))
          and defects[index].examined_part(in_view) is some(defect)
          and must_be_candidate(other, defect, findings, tolerance)
          and score(defect.stretch, findings[other].stretch, tolerance) + 5
            >= score(defect.stretch, findings[finding].stretch, tolerance) {
        result.lists(index, other)
      }
    }
  }

  // Where two findings tie to have absorbed a defect, the one that didn't is listed.
  claim every index, fate in result.fates {
    every neighbor, theirs in result.fates {
      if fate is :absorbed(host)
          and theirs is :matched(other)
          and other != host
          and defects[index].examined_part(in_view) is some(defect)
          and defects[neighbor].examined_part(in_view) is some(partner)
          and must_be_candidate(other, defect, findings, tolerance)
          and is_merger_spec(findings[other], partner, defect, in_view, tolerance)
          and score(defect.stretch, findings[other].stretch, tolerance) + 5
            >= score(defect.stretch, findings[host].stretch, tolerance) {
        result.lists(index, other)
      }
    }
  }

  // Where a presumed repaired defect gets a finding, each open one that's nearer to it in size is
  // listed, unless it has merged into that.
  claim every index, open in defects {
    every other, fate in result.fates {
      if fate is :matched(finding)
          and defects[other].is_presumed_repaired
          and not open.is_presumed_repaired
          and open.examined_part(in_view) is some(defect)
          and must_be_candidate(finding, defect, findings, tolerance)
          and (open.size - findings[finding].size).abs()
            < (defects[other].size - findings[finding].size).abs() {
        result.fates[index] == :absorbed(finding) or result.lists(index, finding)
      }
    }
  }

  (examined_parts, links) = all_candidates(defects, findings, in_view, tolerance)

  best = pairing.pair_up(links, link => findings[link.finding].size - defects[link.defect].size)
  var fates = List.filled(defects.size, Fate.unmatched)
  partners = pair_off(edit fates, best.pairs, examined_parts)

  prove every link in links {
    every made in best.pairs {
      if fates[link.defect] is :unmatched
          and made.finding == link.finding
          and link.score + 5 >= made.score {
        pairing.ties_directly(link, best.pairs) and best.ties.has(link)
      }
    }
  }

  prove every link in links {
    every made in best.pairs {
      if made.defect == link.defect
          and not partners.has(link.finding)
          and link.score + 5 >= made.score {
        pairing.ties_directly(link, best.pairs) and best.ties.has(link)
      }
    }
  }

  // Each of these links has a partner, or the pairing would have used it.
  mergers = links.filter(
    link => fates[link.defect] is :unmatched
      and is_merger(
        findings[link.finding],
        partners[link.finding],
        examined_parts[link.defect],
        in_view,
        tolerance,
      )
  )

  prove every link in mergers { partners.has(link.finding) }
  prove every link in mergers {
    any made in best.pairs {
      made.finding == link.finding
        and is_merger_spec(
          findings[link.finding],
          examined_parts[made.defect],
          examined_parts[link.defect],
          in_view,
          tolerance,
        )
    }
  }

  host_ties = absorb(edit fates, mergers)
  withheld = withhold_mergers(edit fates, mergers, best.pairs, defects, examined, tolerance)
  prove every made in best.pairs { fates[made.defect] == :matched(made.finding) }

  // Which part of a merger was paired doesn't matter, if it's a merger either way round.
  pair_ties = best.ties.filter(
    link => fates[link.defect] != :absorbed(link.finding)
      or not is_merger(
        findings[link.finding],
        examined_parts[link.defect],
        partners[link.finding],
        in_view,
        tolerance,
      )
  )

  doubtful_mergers = mergers_in_doubt(
    links,
    best.ties,
    fates,
    findings,
    examined_parts,
    partners,
    in_view,
    tolerance,
    index => defects[index].is_sliver(examined, tolerance),
  )

  // A defect that seemed to be gone may really be, and this finding a neighbor's.
  partner_of = Map.of(best.pairs, pair => (pair.finding, pair.defect))
  overlooked_ties = links.filter(
    link => fates[link.defect] != :absorbed(link.finding)
      and partner_of.get(link.finding) is some(partner)
      and is_overlooked_tie(defects[link.defect], defects[partner], findings[link.finding])
  )

  var ties = List<Link>()
  ties.extend(host_ties)
  ties.extend(withheld)
  ties.extend(pair_ties)
  ties.extend(doubtful_mergers)
  ties.extend(overlooked_ties)
  var matches = Matches(fates, ties)
  prove every link in withheld { matches.lists(link.defect, link.finding) }
  prove every link in mergers {
    if matches.fates[link.defect] is :unmatched {
      any host in withheld { host.defect == link.defect }
    }
  }

  prove every host in withheld {
    any made in best.pairs {
      made.finding == host.finding
        and is_merger_spec(
          findings[host.finding],
          examined_parts[made.defect],
          examined_parts[host.defect],
          in_view,
          tolerance,
        )
        and has_sliver(host, made, defects, examined, tolerance)
    }
  }

  prove every link in pair_ties { matches.lists(link.defect, link.finding) }
  prove every link in host_ties { matches.lists(link.defect, link.finding) }
  prove every index, fate in matches.fates {
    if fate is :matched(finding) {
      any made in best.pairs { made.defect == index and made.finding == finding }
    }
  }

  prove every link in links {
    every made in best.pairs {
      if matches.fates[link.defect] is not :matched(_)
          and made.finding == link.finding
          and link.score + 5 >= made.score {
        matches.lists(link.defect, link.finding)
          or (matches.fates[link.defect] == :absorbed(link.finding)
            and is_merger_spec(
              findings[link.finding],
              examined_parts[link.defect],
              examined_parts[made.defect],
              in_view,
              tolerance,
            ))
      }
    }
  }

  prove every link in links {
    every made in best.pairs {
      if made.defect == link.defect
          and not matches.fates.has(:matched(link.finding))
          and link.score + 5 >= made.score {
        matches.lists(link.defect, link.finding)
      }
    }
  }

  prove every link in mergers {
    every host in links {
      if host.defect == link.defect
          and matches.fates[link.defect] == :absorbed(host.finding)
          and host.finding != link.finding
          and link.score + 5 >= host.score {
        matches.lists(link.defect, link.finding)
      }
    }
  }

  matches.add_ties(new_finding_ties(matches.fates, findings, examined_parts, tolerance))
  matches
}

// A match, with the examined part of the defect and the stretch of its finding.
type Match { defect: Size, finding: Size, was: Stretch, now: Stretch }

fn Match.twice_middle(self) -> Int { @was.from + @was.to }

fn matches_in(
  fates: [Fate],
  defects: [Known],
  findings: [Outline],
  examined: [Stretch],
) -> List<Match> {
  claim every made in result {
    fates.get(made.defect) == :matched(made.finding)
      and defects.get(made.defect)?.examined_part(examined) is some(seen)
      and seen.stretch == made.was
      and findings.get(made.finding)?.stretch == made.now
  }

  claim every index, fate in fates {
    if fate is :matched(_) {
      any made in result { made.defect == index }
    }
  }

  var all = List<Match>()
  for defect, fate in fates {
    :matched(finding) = fate else continue
    seen = defects[defect].examined_part(examined) else panic("a matched defect was looked at")
    all.push(Match { defect, finding, was: seen.stretch, now: findings[finding].stretch })
  }

  all
}

// Returns a link to this finding from each of the `others` whose middle it newly covers.
fn Match.ties_for_middles(self, others: [Match], tolerance: Millimetres) -> List<Link> {
  proved require every a in 0..others.size {
    every b in a..others.size { others[a].twice_middle() <= others[b].twice_middle() }
  }

  claim every link in result {
    link.finding == @finding and any other in others {
      other.defect == link.defect and newly_covers_middle(@now, @was, other.was)
    }
  }

  claim every other in others {
    if newly_covers_middle(@now, @was, other.was) {
      any link in result { link.defect == other.defect }
    }
  }

  first = others.partition_point(other => other.twice_middle() < 2 * @now.from)
  end = others.partition_point(other => other.twice_middle() <= 2 * @now.to)
  others[first..end].filter(other => newly_covers_middle(@now, @was, other.was)).map(other => Link {
    defect: other.defect,
    finding: @finding,
    score: score(other.was, @now, tolerance),
  })
}

// README.md's rule on when a matched defect is listed with the finding of a `neighbor`.
spec fn is_covered_middle_tie(
  index: Int,
  neighbor: Int,
  finding: Int,
  fates: [Fate],
  defects: [Known],
  findings: [Outline],
  examined: [Stretch],
) -> Bool {
  fates.get(index) is some(:matched(_))
    and fates.get(neighbor) is some(:matched(theirs))
    and theirs == finding
    and defects.get(index)?.examined_part(examined) is some(defect)
    and defects.get(neighbor)?.examined_part(examined) is some(partner)
    and findings.get(finding) is some(found)
    and defect.stretch.from < defect.stretch.to
    and found.stretch.from < found.stretch.to
    and found.stretch.reaches_middle_spec(defect.stretch, 0)
    and not partner.stretch.reaches_middle_spec(defect.stretch, 0)
}

// Returns a link from each matched defect to each neighbor's finding that newly covers its
// middle. The defect may have merged into that, and its own finding may be a new crack.
fn covered_middle_ties(
  fates: [Fate],
  defects: [Known],
  findings: [Outline],
  examined: [Stretch],
  tolerance: Millimetres,
) -> List<Link> {
  claim every link in result {
    any neighbor in 0..fates.size {
      is_covered_middle_tie(link.defect, neighbor, link.finding, fates, defects, findings, examined)
    }
  }

  claim every index in 0..fates.size {
    every neighbor, fate in fates {
      if fate is :matched(finding)
          and is_covered_middle_tie(index, neighbor, finding, fates, defects, findings, examined) {
        any link in result { link.defect == index and link.finding == finding }
      }
    }
  }

  all = matches_in(fates, defects, findings, examined)

  // A point is a crack that runs across, which others grow past without merging.
  along = all.filter(own => own.was.from < own.was.to).sorted_by(own => own.twice_middle())

  var links = List<Link>()
  for at, neighbor in all {
    invariant every done in all[..at] {
      every own in along {
        if done.now.from < done.now.to and newly_covers_middle(done.now, done.was, own.was) {
          any link in links { link.defect == own.defect and link.finding == done.finding }
        }
      }
    }

    if neighbor.now.from == neighbor.now.to { continue }
    links.append(neighbor.ties_for_middles(along, tolerance))
  }

  links
}

// README.md's rule on when a left-over defect is listed with the finding of a `neighbor`.
spec fn is_spread_onto_tie(
  index: Int,
  neighbor: Int,
  finding: Int,
  fates: [Fate],
  defects: [Known],
  findings: [Outline],
  examined: [Stretch],
  tolerance: Int,
) -> Bool {
  fates.get(index) is some(:unmatched)
    and fates.get(neighbor) is some(:matched(theirs))
    and theirs == finding
    and defects.get(index) is some(defect)
    and defects.get(neighbor) is some(partner)
    and findings.get(finding) is some(found)
    and has_spread_onto_spec(found.stretch, partner.stretch, defect.stretch, examined, tolerance)
}

// Returns a link from each defect that's left over to each finding that has spread onto it. Some of
// that finding may be what's left of the defect.
fn spread_onto_ties(
  fates: [Fate],
  defects: [Known],
  findings: [Outline],
  examined: [Stretch],
  tolerance: Millimetres,
) -> List<Link> {
  claim every link in result {
    any neighbor in 0..fates.size {
      is_spread_onto_tie(
        link.defect, neighbor, link.finding, fates, defects, findings, examined, tolerance,
      )
    }
  }

  claim every index in 0..fates.size {
    every neighbor, fate in fates {
      if fate is :matched(finding)
          and is_spread_onto_tie(
            index, neighbor, finding, fates, defects, findings, examined, tolerance,
          ) {
        any link in result { link.defect == index and link.finding == finding }
      }
    }
  }

  var left_over = List<Size>()
  for index, fate in fates {
    invariant every done in left_over { done < fates.size and fates[done] is :unmatched }
    invariant every done in 0..index { fates[done] is not :unmatched or left_over.has(done) }

    if fate is :unmatched { left_over.push(index) }
  }

  var links = List<Link>()
  for neighbor, fate in fates {
    invariant every index in left_over {
      every done in 0..neighbor {
        if fates[done] is :matched(theirs)
            and is_spread_onto_tie(
              index, done, theirs, fates, defects, findings, examined, tolerance,
            ) {
          any link in links { link.defect == index and link.finding == theirs }
        }
      }
    }

    :matched(finding) = fate else continue
    found = findings[finding].stretch
    partner = defects[neighbor].stretch
    links.append(
      left_over
        .filter(
          index => has_spread_onto(found, partner, defects[index].stretch, examined, tolerance)
        )
        .map(defect => Link {
          defect,
          finding,
          score: score(defects[defect].stretch, found, tolerance),
        })
    )
  }

  links
}

// Matches all that was examined. Only this looks for defects that a neighbor has newly covered or
// spread onto, since a narrower view would put their middles elsewhere, or leave over one that's
// matched.
pub fn match_up(
  defects: [Known],
  findings: [Outline],
  examined: [Stretch],
  tolerance: Millimetres,
) -> Matches {
  // All that's claimed of `match_in_view` holds of this too.
  spec before = match_in_view(defects, findings, examined, examined, tolerance)
  claim result.fates == before.fates and before.ties.is_prefix_of(result.ties)

  // The further ties are just the defects that a neighbor has newly covered or spread onto.
  claim every tie in result.ties[before.ties.size..] {
    any neighbor in 0..defects.size {
      is_covered_middle_tie(
        tie.defect, neighbor, tie.finding, result.fates, defects, findings, examined,
      )
        or is_spread_onto_tie(
          tie.defect, neighbor, tie.finding, result.fates, defects, findings, examined, tolerance,
        )
    }
  }

  claim every index in 0..defects.size {
    every neighbor, fate in result.fates {
      if fate is :matched(finding)
          and is_covered_middle_tie(
            index, neighbor, finding, result.fates, defects, findings, examined,
          ) {
        result.lists(index, finding)
      }
    }
  }

  // No defect is quietly left over, and so closed, when a finding has spread onto it.
  claim every index, fate in result.fates {
    every neighbor, theirs in result.fates {
      if fate is :unmatched
          and theirs is :matched(finding)
          and has_spread_onto_spec(
            findings[finding].stretch,
            defects[neighbor].stretch,
            defects[index].stretch,
            examined,
            tolerance,
          ) {
        result.lists(index, finding)
      }
    }
  }

  var matches = match_in_view(defects, findings, examined, examined, tolerance)
  matches.add_ties(covered_middle_ties(matches.fates, defects, findings, examined, tolerance))
  matches.add_ties(spread_onto_ties(matches.fates, defects, findings, examined, tolerance))
  matches
}
