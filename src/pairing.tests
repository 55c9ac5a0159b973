type Index = Int where 0 <= it < 4

// Few scores, some of them close together, so that ties are common.
table Grade | score: Score {
  least     | 1
  low       | 6
  half      | 50
  fair      | 55
  good      | 56
  exact     | 100
}

fn links_of(cells: [(Index, Index, Grade)]) -> List<Link> {
  Map
    .of(cells, ((defect, finding, grade)) => ((defect, finding), grade.score))
    .map((pair, score) => Link { defect: pair.0, finding: pair.1, score })
}

fn compatible_with(taken: Link, links: [Link]) -> List<Link> {
  links.filter(link => link.defect != taken.defect and link.finding != taken.finding)
}

// Tries every pairing.
fn best_total(links: [Link]) -> Int {
  first = links.first() else return 0
  max(best_total(links[1..]), first.score + best_total(compatible_with(first, links)))
}

test "the pairs use nothing twice, and no pairing has a better total" (
  cells: List<(Index, Index, Grade)>,
) {
  links = links_of(cells)
  pairs = pair_up(links).pairs
  for pair in pairs {
    expect links.has(pair) and compatible_with(pair, pairs).size == pairs.size - 1
  }

  expect pairs.sum(pair => Int(pair.score)) == best_total(links)
}

test "two fair matches beat one good one, and one exact match beats two poor ones" {
  expect pair_up(links_of([(0, 0, :half), (1, 0, :good), (1, 1, :half)])).pairs
    == links_of([(0, 0, :half), (1, 1, :half)])
  expect pair_up(links_of([(0, 0, :low), (1, 0, :exact), (1, 1, :low)])).pairs
    == links_of([(1, 0, :exact)])
}

test "a link is a rival just when some pairing with it comes within 5 of the best" (
  cells: List<(Index, Index, Grade)>,
) {
  links = links_of(cells)
  pairing = pair_up(links)
  for link in links {
    is_plausible = link.score + best_total(compatible_with(link, links)) >= best_total(links) - 5
    expect pairing.rivals.has(link) == (is_plausible and not pairing.pairs.has(link))
  }
}

test "the margin for a tie is exact" {
  expect pair_up(links_of([(0, 0, :half), (0, 1, :fair)])).rivals == links_of([(0, 0, :half)])
  expect pair_up(links_of([(0, 0, :half), (0, 1, :good)])).rivals == []
}
