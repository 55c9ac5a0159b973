// Step 3 of matching: which left-over defects have merged into another's finding.
part of matching

// Whether `finding` covers the middle of `defect`, and the `partner` that it's matched to didn't.
fn newly_covers_middle(finding: Stretch, partner: Stretch, defect: Stretch) -> Bool {
  finding.reaches_middle(defect, 0) and not partner.reaches_middle(defect, 0)
}

// README.md's rule on when `finding`, which is matched to `partner`, has spread onto `defect`.
spec fn has_spread_onto_spec(
  finding: Stretch,
  partner: Stretch,
  defect: Stretch,
  examined: [Stretch],
  tolerance: Int,
) -> Bool {
  from = max(finding.from, defect.from)
  to = min(finding.to, defect.to)
  stretches.length_looked_at(examined, from, min(to, partner.from))
      + stretches.length_looked_at(examined, max(from, partner.to), to)
    > tolerance
}

// Whether `finding` covers more than the tolerance of `defect`, on examined ground outside the
// `partner` that it's matched to.
fn has_spread_onto(
  finding: Stretch,
  partner: Stretch,
  defect: Stretch,
  examined: [Stretch],
  tolerance: Millimetres,
) -> Bool {
  claim result == has_spread_onto_spec(finding, partner, defect, examined, tolerance)

  if not finding.shares_length_with(defect) { return false }
  shared = Stretch { from: max(finding.from, defect.from), to: min(finding.to, defect.to) }
  var length = 0
  if shared.from < partner.from {
    length += Stretch { ..shared, to: min(shared.to, partner.from) }.examined_length(examined)
  }

  if partner.to < shared.to {
    length += Stretch { ..shared, from: max(shared.from, partner.to) }.examined_length(examined)
  }

  length > tolerance
}

// README.md's rule on when `finding`, which is matched to `partner`, has taken in `defect` too.
spec fn is_merger_spec(
  finding: Outline,
  partner: Outline,
  defect: Outline,
  examined: [Stretch],
  tolerance: Int,
) -> Bool {
  together = partner.size + defect.size
  larger = max(partner.size, defect.size)
  (finding.stretch.reaches_middle_spec(defect.stretch, 0)
      and not partner.stretch.reaches_middle_spec(defect.stretch, 0))
    or (finding.stretch.reaches_middle_spec(defect.stretch, tolerance)
      and together - finding.size <= finding.size - larger)
    or (finding.stretch.from - tolerance <= defect.stretch.from
      and defect.stretch.to <= finding.stretch.to + tolerance
      and has_spread_onto_spec(
        finding.stretch, partner.stretch, defect.stretch, examined, tolerance,
      ))
}

// Whether `finding`, which is matched to `partner`, has taken in `defect` too. Being near isn't
// enough, since a repaired neighbor would then cancel out real growth. The finding has to newly
// cover the defect's middle, be nearer in size to the two together than to the larger alone,
// or have spread onto the defect and cover all of it.
fn is_merger(
  finding: Outline,
  partner: Outline,
  defect: Outline,
  examined: [Stretch],
  tolerance: Millimetres,
) -> Bool {
  claim result == is_merger_spec(finding, partner, defect, examined, tolerance)

  has_both_sizes =
    2 * (finding.size - max(partner.size, defect.size)) >= min(partner.size, defect.size)
  newly_covers_middle(finding.stretch, partner.stretch, defect.stretch)
    or (has_both_sizes and finding.stretch.reaches_middle(defect.stretch, tolerance))
    or (finding.stretch.covers(defect.stretch, tolerance)
      and has_spread_onto(finding.stretch, partner.stretch, defect.stretch, examined, tolerance))
}

// Whether some of a defect went unexamined, and no more of it than the tolerance was seen.
spec fn Known.is_sliver_spec(self, examined: [Stretch], tolerance: Int) -> Bool {
  not stretches.looked_at_all(examined, @stretch)
    and stretches.length_looked_at(examined, @stretch.from, @stretch.to) <= tolerance
}

// Whether so little of a defect was examined that a neighbor that's recorded a little off could
// seem to have grown over it.
fn Known.is_sliver(self, examined: [Stretch], tolerance: Millimetres) -> Bool {
  claim result == @is_sliver_spec(examined, tolerance)

  not @stretch.is_wholly_in(examined) and @stretch.examined_length(examined) <= tolerance
}

// Whether a possible merger was made, lost clearly to the one that was, or is among the `ties`.
spec fn is_settled(link: Link, mergers: [Link], fates: [Fate], ties: [Link]) -> Bool {
  any host in mergers {
    host.defect == link.defect
      and fates.get(link.defect) == :absorbed(host.finding)
      and (link == host or link.score + 5 < host.score or ties.has(link))
  }
}

// Gives each defect that has a possible merger to its best host. Returns the mergers that tie with
// those.
fn absorb(edit fates: List<Fate>, mergers: [Link]) -> List<Link> {
  claim fates.size == old fates.size
  claim every index, fate in fates {
    fate == (old fates)[index]
      or any link in mergers { link.defect == index and fate == :absorbed(link.finding) }
  }

  claim every link in mergers { is_settled(link, mergers, fates, result) }

  var ties = List<Link>()
  by_defect = mergers.group_by(link => link.defect)
  for defect, hosts in by_defect {
    invariant every link in mergers {
      _rest.has(link.defect) or is_settled(link, mergers, fates, ties)
    }

    host = hosts.max_by(link => link.score) else panic("a group isn't empty")
    fates[defect] = :absorbed(host.finding)
    ties.extend(
      hosts.filter(other => other != host and host.score - other.score <= pairing.tie_margin)
    )
  }

  ties
}

spec fn has_sliver(
  merger: Link,
  pair: Link,
  defects: [Known],
  examined: [Stretch],
  tolerance: Int,
) -> Bool {
  (defects.get(merger.defect) is some(absorbed) and absorbed.is_sliver_spec(examined, tolerance))
    or (defects.get(pair.defect) is some(partner) and partner.is_sliver_spec(examined, tolerance))
}

// Undoes each merger in which the absorbed defect or the finding's partner is a sliver, and returns
// those mergers.
fn withhold_mergers(
  edit fates: List<Fate>,
  mergers: [Link],
  pairs: [Link],
  defects: [Known],
  examined: [Stretch],
  tolerance: Millimetres,
) -> List<Link> {
  proved require pairing.is_one_to_one(pairs)
  claim fates.size == old fates.size
  claim every index, fate in fates {
    fate == (old fates)[index]
      or (fate is :unmatched and any link in result { link.defect == index })
  }

  claim every link in result {
    mergers.has(link)
      and (old fates).get(link.defect) == :absorbed(link.finding)
      and every pair in pairs {
        pair.finding != link.finding or has_sliver(link, pair, defects, examined, tolerance)
      }
  }

  claim every link in mergers {
    every pair in pairs {
      if fates.get(link.defect) == :absorbed(link.finding) and pair.finding == link.finding {
        not has_sliver(link, pair, defects, examined, tolerance)
      }
    }
  }

  partner_of = Map.of(pairs, pair => (pair.finding, pair.defect))
  withheld = mergers.filter(
    link => fates[link.defect] == :absorbed(link.finding)
      and (defects[link.defect].is_sliver(examined, tolerance)
        or defects[partner_of[link.finding]].is_sliver(examined, tolerance))
  )
  for link in withheld { fates[link.defect] = :unmatched }
  withheld
}
