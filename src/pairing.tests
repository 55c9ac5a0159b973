import random

type Index = Int where 0 <= it < 4

// Few scores, some of them close together, so that ties are common.
table Grade | score: Score {
  least     | 1
  low       | 6
  half      | 50
  fair      | 55
  good      | 56
  exact     | 100
}

fn links_of(cells: [(Index, Index, Grade)]) -> List<Link> {
  Map
    .of(cells, ((defect, finding, grade)) => ((defect, finding), grade.score))
    .map((pair, score) => Link { defect: pair.0, finding: pair.1, score })
}

fn by_score(links: [Link]) -> Pairing { pair_up(links, _ => 0) }

fn compatible_with(taken: Link, links: [Link]) -> List<Link> {
  links.filter(link => link.defect != taken.defect and link.finding != taken.finding)
}

// Tries every pairing.
fn best_total(links: [Link]) -> Int {
  first = links.first() else return 0
  max(best_total(links[1..]), first.score + best_total(compatible_with(first, links)))
}

test "the pairs use nothing twice, and no pairing has a better total" (
  cells: List<(Index, Index, Grade)>,
) {
  links = links_of(cells)
  pairs = by_score(links).pairs
  for pair in pairs {
    expect links.has(pair) and compatible_with(pair, pairs).size == pairs.size - 1
  }

  expect pairs.sum(pair => Int(pair.score)) == best_total(links)
}

test "two fair matches beat one good one, and one exact match beats two poor ones" {
  expect by_score(links_of([(0, 0, :half), (1, 0, :good), (1, 1, :half)])).pairs
    == links_of([(0, 0, :half), (1, 1, :half)])
  expect by_score(links_of([(0, 0, :low), (1, 0, :exact), (1, 1, :low)])).pairs
    == links_of([(1, 0, :exact)])
}

test "a link is a tie just when some pairing with it comes within 5 of the best" (
  cells: List<(Index, Index, Grade)>,
) {
  links = links_of(cells)
  pairing = by_score(links)
  for link in links {
    is_plausible = link.score + best_total(compatible_with(link, links)) >= best_total(links) - 5
    expect pairing.ties.has(link) == (is_plausible and not pairing.pairs.has(link))
  }
}

test "the margin for a tie is exact" {
  expect by_score(links_of([(0, 0, :half), (0, 1, :fair)])).ties == links_of([(0, 0, :half)])
  expect by_score(links_of([(0, 0, :half), (0, 1, :good)])).ties == []
}

// Tries every pairing. Returns the highest total, and the least change that gives it, negated.
fn best_outcome(links: [Link], changes: Map<Link, Int>) -> (Int, Int) {
  first = links.first() else return (0, 0)
  (total, saving) = best_outcome(compatible_with(first, links), changes)
  taken = (total + first.score, saving - changes[first].abs())
  left = best_outcome(links[1..], changes)
  if taken > left { taken } else { left }
}

test "sizes choose among the pairings with the highest total, and hide no tie" (seed: u64) {
  var rng = random.new(seed)
  scores: List<Score> = each([100], [50, 100], [49, 50, 51, 94, 100])

  // A finding that's joined from parts can be far larger than one line of a file.
  largest = each(5, 1_000_000_000_000_000)
  var links = List<Link>()
  for defect in 0..rng.between(1, 6) {
    for finding in 0..5 {
      if rng.chance(0.4) { continue }
      links.push(Link { defect, finding, score: scores[rng.below(scores.size)] })
    }
  }

  changes = Map.of(links, link => (link, rng.between(-largest, largest)))
  Pairing { pairs, ties } = pair_up(links, link => changes[link])
  expect (pairs.sum(pair => Int(pair.score)), -pairs.sum(pair => changes[pair].abs()))
    == best_outcome(links, changes)

  plain = by_score(links)
  expect Set.of(pairs + ties) == Set.of(plain.pairs + plain.ties)
  expect not ties.any(tie => pairs.has(tie))
}
