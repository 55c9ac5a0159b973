// Step 3 of matching: which left-over defects have merged into another's finding.
part of matching

type Mergers {
  fates: List<Fate>,
  ties: List<Link>,      // mergers that score within 5 points of the one that a defect got
  withheld: List<Link>,  // mergers that weren't made, since they'd have a sliver in them
}

fn View.find_mergers(self, candidates: Candidates, pairs: Pairs) -> Mergers {
  proved require @has_candidates(candidates) and @has_pairs(candidates, pairs)
  claim pairs.lead_to(result.fates, candidates)
  claim @merges_only_by_rule(result.fates)
  claim @merges_no_sliver(result.fates)
  claim @misses_no_merger(result.fates, result.withheld)
  claim @lists_each_merger_that_tied(result.fates, result.ties)

  // A left-over defect's candidates all have partners, or the pairing would have used one.
  parts = candidates.examined_parts
  possible = candidates.links.filter(
    link => pairs.fates[link.defect] is :unmatched
      and @is_merger(
        @findings[link.finding],
        parts[pairs.partners[link.finding]],
        parts[link.defect],
      )
  )

  var fates = copy pairs.fates
  ties = absorb(edit fates, possible)
  withheld = @withhold_slivers(edit fates, possible, pairs.partners)
  proof @possible_mergers_are_made(candidates, pairs, possible, fates, withheld)
  proof @tied_mergers_are_listed(candidates, pairs, possible, fates, ties)
  Mergers { fates, ties, withheld }
}

// Makes each defect's possible merger that has the best score. Returns the others that tie with
// those.
fn absorb(edit fates: List<Fate>, mergers: [Link]) -> List<Link> {
  claim fates.size == old fates.size
  claim every index, fate in fates {
    fate == (old fates)[index]
      or any link in mergers { link.defect == index and fate == :absorbed(link.finding) }
  }

  claim every link in mergers { is_settled(link, mergers, fates, result) }

  var ties = List<Link>()
  by_defect = mergers.group_by(link => link.defect)
  for defect, options in by_defect {
    invariant every link in mergers {
      _rest.has(link.defect) or is_settled(link, mergers, fates, ties)
    }

    best = options.max_by(link => link.score) else panic("a group isn't empty")
    fates[defect] = :absorbed(best.finding)
    ties.extend(
      options.filter(other => other != best and best.score - other.score <= pairing.tie_margin)
    )
  }

  ties
}

// Undoes each merger in which the absorbed defect or the finding's partner is a sliver, and returns
// those mergers.
fn View.withhold_slivers(
  self,
  edit fates: List<Fate>,
  mergers: [Link],
  partners: Map<Size, Size>,
) -> List<Link> {
  claim fates.size == old fates.size
  claim every index, fate in fates {
    fate == (old fates)[index]
      or (fate is :unmatched and any link in result { link.defect == index })
  }

  claim every link in result {
    mergers.has(link)
      and (old fates).get(link.defect) == :absorbed(link.finding)
      and @has_sliver(link, partners)
  }

  claim every link in mergers {
    if fates.get(link.defect) == :absorbed(link.finding) { not @has_sliver(link, partners) }
  }

  withheld = mergers.filter(
    link => fates[link.defect] == :absorbed(link.finding)
      and (@is_sliver(@defects[link.defect]) or @is_sliver(@defects[partners[link.finding]]))
  )
  for link in withheld { fates[link.defect] = :unmatched }
  withheld
}

// Whether `finding`, which is matched to `partner`, has taken in `defect` too. Being near isn't
// enough, since a repaired neighbor would then cancel out real growth. The finding has to newly
// cover the defect's middle, be nearer in size to the two together than to the larger alone,
// or have spread onto the defect and cover all of it.
fn View.is_merger(self, finding: Outline, partner: Outline, defect: Outline) -> Bool {
  claim result == @is_merger_spec(finding, partner, defect)

  has_both_sizes =
    2 * (finding.size - max(partner.size, defect.size)) >= min(partner.size, defect.size)
  newly_covers_middle(finding.stretch, partner.stretch, defect.stretch)
    or (has_both_sizes and finding.stretch.reaches_middle(defect.stretch, @tolerance))
    or (finding.stretch.covers(defect.stretch, @tolerance)
      and has_spread_onto(finding.stretch, partner.stretch, defect.stretch, @in_view, @tolerance))
}

// Whether `finding` covers the middle of `defect`, and the `partner` that it's matched to didn't.
fn newly_covers_middle(finding: Stretch, partner: Stretch, defect: Stretch) -> Bool {
  finding.reaches_middle(defect, 0) and not partner.reaches_middle(defect, 0)
}

// Whether `finding` covers more than the tolerance of `defect`, on examined ground outside the
// `partner` that it's matched to.
fn has_spread_onto(
  finding: Stretch,
  partner: Stretch,
  defect: Stretch,
  examined: [Stretch],
  tolerance: Millimetres,
) -> Bool {
  claim result == has_spread_onto_spec(finding, partner, defect, examined, tolerance)

  if not finding.shares_length_with(defect) { return false }
  shared = Stretch { from: max(finding.from, defect.from), to: min(finding.to, defect.to) }
  var length = 0
  if shared.from < partner.from {
    length += Stretch { ..shared, to: min(shared.to, partner.from) }.examined_length(examined)
  }

  if partner.to < shared.to {
    length += Stretch { ..shared, from: max(shared.from, partner.to) }.examined_length(examined)
  }

  length > tolerance
}

// Whether so little of a defect was examined that a neighbor that's recorded a little off could
// seem to have grown over it.
fn View.is_sliver(self, defect: Known) -> Bool {
  claim result == @is_sliver_spec(defect)

  stretch = defect.stretch
  not stretch.is_wholly_in(@examined) and stretch.examined_length(@examined) <= @tolerance
}

// The rules, for the claims.

// README.md's rule on when `finding`, which is matched to `partner`, has spread onto `defect`.
spec fn has_spread_onto_spec(
  finding: Stretch,
  partner: Stretch,
  defect: Stretch,
  examined: [Stretch],
  tolerance: Int,
) -> Bool {
  from = max(finding.from, defect.from)
  to = min(finding.to, defect.to)
  stretches.length_looked_at(examined, from, min(to, partner.from))
      + stretches.length_looked_at(examined, max(from, partner.to), to)
    > tolerance
}

// README.md's rule on when `finding`, which is matched to `partner`, has taken in `defect` too.
spec fn View.is_merger_spec(self, finding: Outline, partner: Outline, defect: Outline) -> Bool {
  together = partner.size + defect.size
  larger = max(partner.size, defect.size)
  (finding.stretch.reaches_middle_spec(defect.stretch, 0)
      and not partner.stretch.reaches_middle_spec(defect.stretch, 0))
    or (finding.stretch.reaches_middle_spec(defect.stretch, @tolerance)
      and together - finding.size <= finding.size - larger)
    or (finding.stretch.from - @tolerance <= defect.stretch.from
      and defect.stretch.to <= finding.stretch.to + @tolerance
      and has_spread_onto_spec(
        finding.stretch, partner.stretch, defect.stretch, @in_view, @tolerance,
      ))
}

// Whether some of a defect went unexamined, and no more of it than the tolerance was seen.
spec fn View.is_sliver_spec(self, defect: Known) -> Bool {
  not stretches.looked_at_all(@examined, defect.stretch)
    and stretches.length_looked_at(@examined, defect.stretch.from, defect.stretch.to) <= @tolerance
}

// Whether a possible merger was made, lost clearly to the one that was, or is among the `ties`.
spec fn is_settled(link: Link, mergers: [Link], fates: [Fate], ties: [Link]) -> Bool {
  any made in mergers {
    made.defect == link.defect
      and fates.get(link.defect) == :absorbed(made.finding)
      and (link == made or link.score + 5 < made.score or ties.has(link))
  }
}

spec fn View.has_sliver(self, merger: Link, partners: Map<Size, Size>) -> Bool {
  (@defects.get(merger.defect) is some(absorbed) and @is_sliver_spec(absorbed))
    or (partners.get(merger.finding) is some(index)
      and @defects.get(index) is some(partner)
      and @is_sliver_spec(partner))
}

// Whether all that has changed since the pairing is that left-over defects merged into candidates.
spec fn Pairs.lead_to(self, fates: [Fate], candidates: Candidates) -> Bool {
  fates.size == @fates.size and every index, fate in fates {
    if fate is :absorbed(finding) {
      @fates[index] is :unmatched and has_link(candidates.links, index, finding)
    } else {
      fate == @fates[index]
    }
  }
}

// A defect is only absorbed by the rule for mergers.
spec fn View.merges_only_by_rule(self, fates: [Fate]) -> Bool {
  every index, fate in fates {
    if fate is :absorbed(finding) {
      any other in 0..@defects.size {
        fates[other] == :matched(finding)
          and @defects[index].examined_part(@in_view) is some(defect)
          and @defects[other].examined_part(@in_view) is some(partner)
          and @is_merger_spec(@findings[finding], partner, defect)
      }
    }
  }
}

// No merger has a sliver in it.
spec fn View.merges_no_sliver(self, fates: [Fate]) -> Bool {
  every index, fate in fates {
    every other, theirs in fates {
      if fate is :absorbed(finding) and theirs == :matched(finding) {
        not @is_sliver_spec(@defects[index]) and not @is_sliver_spec(@defects[other])
      }
    }
  }
}

// No merger is missed, unless one with a sliver is listed in its place.
spec fn View.misses_no_merger(self, fates: [Fate], ties: [Link]) -> Bool {
  every index in 0..@defects.size {
    every other, fate in fates {
      if fate is :matched(finding)
          and @defects[index].examined_part(@in_view) is some(defect)
          and @defects[other].examined_part(@in_view) is some(partner)
          and must_be_candidate(finding, defect, @findings, @tolerance)
          and @is_merger_spec(@findings[finding], partner, defect) {
        fates[index] is not :unmatched or any neighbor, theirs in fates {
          theirs is :matched(listed)
            and has_link(ties, index, listed)
            and @defects[neighbor].examined_part(@in_view) is some(outline)
            and @is_merger_spec(@findings[listed], outline, defect)
            and (@is_sliver_spec(@defects[index]) or @is_sliver_spec(@defects[neighbor]))
        }
      }
    }
  }
}

// Where two findings tie to have absorbed a defect, the one that didn't is listed.
spec fn View.lists_each_merger_that_tied(self, fates: [Fate], ties: [Link]) -> Bool {
  every index, fate in fates {
    every neighbor, theirs in fates {
      if fate is :absorbed(finding)
          and theirs is :matched(other)
          and other != finding
          and @defects[index].examined_part(@in_view) is some(defect)
          and @defects[neighbor].examined_part(@in_view) is some(partner)
          and must_be_candidate(other, defect, @findings, @tolerance)
          and @is_merger_spec(@findings[other], partner, defect)
          and score(defect.stretch, @findings[other].stretch, @tolerance) + 5
            >= score(defect.stretch, @findings[finding].stretch, @tolerance) {
        has_link(ties, index, other)
      }
    }
  }
}
