// Proofs that lead from what a step knows of its links to a rule about defects and findings.
part of matching

// Every match, merger and necessary candidate is among the links, with its score.
proof fn View.candidates_are_links(self, candidates: Candidates, pairs: Pairs, fates: [Fate]) {
  require @has_candidates(candidates) and @has_pairs(candidates, pairs)
  require pairs.lead_to(fates, candidates)
  claim every index, fate in fates {
    if fate is :matched(finding) { pairs.partners.get(finding) == index }
  }

  claim every index, fate in fates {
    every finding in 0..@findings.size {
      if @defects[index].examined_part(@in_view) is some(defect)
          and (fate == :matched(finding)
            or fate == :absorbed(finding)
            or must_be_candidate(finding, defect, @findings, @tolerance)) {
        candidates.examined_parts[index] == defect and any link in candidates.links {
          link.defect == index
            and link.finding == finding
            and link.score == score(defect.stretch, @findings[finding].stretch, @tolerance)
        }
      }
    }
  }
}

// Whether these are just the mergers that the rule allows, of the defects that are left over.
spec fn View.are_possible_mergers(
  self,
  links: [Link],
  candidates: Candidates,
  pairs: Pairs,
) -> Bool {
  parts = candidates.examined_parts
  (every link in links {
    candidates.links.has(link) and pairs.partners.has(link.finding)
  })
    and every link in candidates.links {
      if pairs.partners.get(link.finding) is some(partner) {
        links.has(link)
          == (pairs.fates[link.defect] is :unmatched
            and @is_merger_spec(@findings[link.finding], parts[partner], parts[link.defect]))
      }
    }
}

// Each defect that has a possible merger is absorbed, or has one that's withheld for a sliver.
proof fn View.possible_mergers_are_made(
  self,
  candidates: Candidates,
  pairs: Pairs,
  possible: [Link],
  fates: [Fate],
  withheld: [Link],
) {
  require @has_candidates(candidates) and @has_pairs(candidates, pairs)
  require pairs.lead_to(fates, candidates)
  require @are_possible_mergers(possible, candidates, pairs)
  require every link in withheld { possible.has(link) and @has_sliver(link, pairs.partners) }
  require every link in possible {
    fates[link.defect] is not :unmatched or any other in withheld { other.defect == link.defect }
  }

  claim @misses_no_merger(fates, withheld)

  @candidates_are_links(candidates, pairs, fates)
  prove every link in withheld {
    neighbor = pairs.partners[link.finding]
    fates[neighbor] == :matched(link.finding)
      and has_link(withheld, link.defect, link.finding)
      and @defects[link.defect].examined_part(@in_view) is some(defect)
      and @defects[neighbor].examined_part(@in_view) is some(partner)
      and @is_merger_spec(@findings[link.finding], partner, defect)
      and (@is_sliver_spec(@defects[link.defect]) or @is_sliver_spec(@defects[neighbor]))
  }
}

// `ties` has each possible merger that ties with one that's made.
proof fn View.tied_mergers_are_listed(
  self,
  candidates: Candidates,
  pairs: Pairs,
  possible: [Link],
  fates: [Fate],
  ties: [Link],
) {
  require @has_candidates(candidates) and @has_pairs(candidates, pairs)
  require pairs.lead_to(fates, candidates)
  require @are_possible_mergers(possible, candidates, pairs)
  require every link in possible {
    candidates.links.has(link)
      and (fates[link.defect] is :unmatched or is_settled(link, possible, fates, ties))
  }

  claim @lists_each_merger_that_tied(fates, ties)

  @candidates_are_links(candidates, pairs, fates)
  prove every link in possible {
    every made in candidates.links {
      if made.defect == link.defect
          and fates[link.defect] == :absorbed(made.finding)
          and made.finding != link.finding
          and link.score + 5 >= made.score {
        ties.has(link)
      }
    }
  }
}

// `ties` has each of the pairing's ties, but for those that are a merger either way round.
proof fn View.direct_ties_are_listed(
  self,
  candidates: Candidates,
  pairs: Pairs,
  fates: [Fate],
  ties: [Link],
) {
  require @has_candidates(candidates) and @has_pairs(candidates, pairs)
  require pairs.has_direct_ties(candidates.links) and pairs.lead_to(fates, candidates)

  spec parts = candidates.examined_parts

  require every link in candidates.links {
    not pairs.ties.has(link)
      or ties.has(link)
      or (fates[link.defect] == :absorbed(link.finding)
        and pairs.partners.get(link.finding) is some(partner)
        and @is_merger_spec(@findings[link.finding], parts[link.defect], parts[partner]))
  }

  claim @lists_each_defect_that_tied(fates, ties)
  claim @lists_each_finding_that_tied(fates, ties)

  @candidates_are_links(candidates, pairs, fates)
  prove every finding, defect in pairs.partners { fates[defect] == :matched(finding) }

  prove every link in candidates.links {
    every made in candidates.links {
      if fates[made.defect] == :matched(made.finding)
          and made.defect == link.defect
          and not fates.has(:matched(link.finding))
          and link.score + 5 >= made.score {
        has_link(ties, link.defect, link.finding)
      }
    }
  }
}
