// Step 2 of matching: how well each candidate fits, and which are paired.
part of matching

type Pairs {
  fates: List<Fate>,          // No defect is absorbed yet.
  partners: Map<Size, Size>,  // the defect that each matched finding has
  ties: List<Link>,           // the other candidates that are in a pairing that's nearly as good
}

fn View.pair_off(self, candidates: Candidates) -> Pairs {
  proved require @has_candidates(candidates)
  claim @has_pairs(candidates, result)
  claim result.has_direct_ties(candidates.links)

  best = pairing.pair_up(
    candidates.links,
    link => @findings[link.finding].size - @defects[link.defect].size,
  )
  Pairs.of(best, @defects.size)
}

fn Pairs.of(best: pairing.Pairing, defect_count: Size) -> Pairs {
  proved require pairing.is_one_to_one(best.pairs)
  claim result.fates.size == defect_count and result.ties == best.ties
  claim every index, fate in result.fates {
    fate is :unmatched
      or any pair in best.pairs { pair.defect == index and fate == :matched(pair.finding) }
  }

  claim every pair in best.pairs {
    result.fates[pair.defect] == :matched(pair.finding)
      and result.partners.get(pair.finding) == pair.defect
  }

  claim every finding, defect in result.partners { has_link(best.pairs, defect, finding) }

  var fates = List.filled(defect_count, Fate.unmatched), partners = Map<Size, Size>()
  for pair in best.pairs {
    fates[pair.defect] = :matched(pair.finding)
    partners[pair.finding] = pair.defect
  }

  Pairs { fates, partners, ties: best.ties }
}

// How much two stretches overlap once each is widened by the tolerance, as a percentage of their
// mean length, rounded up. Both ends count, so that a point has a length.
fn score(a: Stretch, b: Stretch, tolerance: Millimetres) -> Score {
  require a.is_near(b, tolerance)
  claim if a == b { result == 100 }
  claim if a.from == a.to and b.from == b.to { result > 50 }

  widening = 2 * tolerance + 1
  overlap = min(a.to, b.to) - max(a.from, b.from) + widening
  lengths = a.to - a.from + b.to - b.from + 2 * widening
  percentage = (2 * pairing.max_score * overlap).ceil_div(lengths)

  // Two points always score over half. So a crack that runs across keeps its history, even if it's
  // recorded a little off and a new one runs along the element just where it was.
  is_crossing = (a.from == a.to or b.from == b.to) and lengths - 2 * widening > 2 * tolerance
  if is_crossing { min(percentage, pairing.max_score / 2) } else { percentage }
}

// The rules, for the claims.

// Neither side is favored, so findings that are equally far to each side of a defect do tie.
pub proof fn mirrored_findings_tie(
  defect: Stretch,
  left: Stretch,
  right: Stretch,
  tolerance: Millimetres,
) {
  require defect.is_near_spec(left, tolerance)
  require defect.from - left.from == right.to - defect.to
  require defect.to - left.to == right.from - defect.from
  claim score(defect, left, tolerance) == score(defect, right, tolerance)
}

// Whether every match is a candidate, and `partners` has just the same matches.
spec fn View.has_pairs(self, candidates: Candidates, pairs: Pairs) -> Bool {
  pairs.fates.size == @defects.size
    and (every index, fate in pairs.fates {
      match fate {
        :matched(finding) =>
          pairs.partners.get(finding) == index and has_link(candidates.links, index, finding)
        :absorbed(_) => false
        :unmatched => true
      }
    })
    and every finding, defect in pairs.partners { pairs.fates.get(defect) == :matched(finding) }
}

// Whether each link is a tie if it scores within 5 points of a match that has one of its ends, and
// its other end is free.
spec fn Pairs.has_direct_ties(self, links: [Link]) -> Bool {
  every link in links {
    every made in links {
      if @fates.get(made.defect) == :matched(made.finding)
          and link.score + 5 >= made.score
          and ((link.finding == made.finding and @fates.get(link.defect) == :unmatched)
            or (link.defect == made.defect and not @partners.has(link.finding))) {
        @ties.has(link)
      }
    }
  }
}

// A finding has at most one matched defect.
spec fn matches_each_finding_once(fates: [Fate]) -> Bool {
  every a, fate in fates {
    every b in 0..a { not (fate is :matched(_) and fates[b] == fate) }
  }
}
