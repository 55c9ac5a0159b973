// Chooses among scored candidate matches. Taking the best match first would go wrong when a whole
// inspection is offset a little, so this finds the best total.
import graph
import ./assignment { Offer }

pub const max_score = 100
pub type Score = Int where 1 <= it <= max_score

// Scores, or totals, that differ by no more than this are equally plausible.
pub const tie_margin = 5

// A candidate match. There's at most one for each defect and finding.
pub data Link { defect: Size, finding: Size, score: Score }

// Links that compete, directly or through others. Their defects are numbered again as rows and
// their findings as columns, so that the work depends on the cluster and not on the whole element.
type Cluster { rows: Size, columns: Size, cells: List<Cell> }
type Cell { row: Size, column: Size, link: Link }

fn Cluster.of(links: [Link]) -> Cluster {
  claim every cell in result.cells { links.has(cell.link) }

  var rows = Map<Size, Size>(), columns = Map<Size, Size>(), cells = List<Cell>()
  for link in links {
    row = rows.get_or_insert(link.defect, rows.size)
    column = columns.get_or_insert(link.finding, columns.size)
    cells.push(Cell { row, column, link })
  }

  Cluster { rows: rows.size, columns: columns.size, cells }
}

fn clusters(links: [Link]) -> List<Cluster> {
  claim every cluster in result {
    every cell in cluster.cells { links.has(cell.link) }
  }

  // Defects take the even numbers and findings the odd ones.
  var sets = graph.UnionFind.new()
  for link in links { _ = sets.union(2 * link.defect, 2 * link.finding + 1) }

  var groups = Map<Size, List<Link>>()
  for link in links {
    invariant every _, group in groups {
      every member in group { links.has(member) }
    }

    groups.get_or_insert(sets.find(2 * link.defect), []).push(link)
  }

  groups.values().map(group => Cluster.of(group))
}

// Returns a flag for each cell, which is set if the cell is in the best pairing.
fn Cluster.best_cells(self) -> List<Bool> {
  // A row and a column that have no link score 0, which stands for leaving both unpaired.
  var costs = List.filled(@rows * @columns, u32(max_score))
  for cell in @cells {
    costs[cell.row * @columns + cell.column] = u32(max_score - cell.link.score)
  }

  assigned = graph.min_cost_assignment(@rows, @columns, costs)
  @cells.map(cell => assigned[cell.row] is some(column) and Int(column) == cell.column)
}

// Returns, for each cell, how far the best pairing that has it falls short of the highest total.
//
// Any other pairing differs from the best by cycles that take up and drop links in turn. So the
// least that's lost by using a link is the cost of the cheapest such cycle through it. An extra
// node, `unpaired`, closes the chains that free a defect or a finding, or take up a free one.
fn Cluster.losses(self, is_best: [Bool]) -> List<Int> {
  unpaired = @rows + @columns
  var edges = List<(Int, Int)>(), costs = List<i32>(), is_paired = List.filled(unpaired, false)
  for index, cell in @cells {
    column = @rows + cell.column
    if is_best[index] {
      is_paired[cell.row] = true
      is_paired[column] = true
      edges.push((column, cell.row))
      costs.push(i32(cell.link.score))
    } else {
      edges.push((cell.row, column))
      costs.push(-i32(cell.link.score))
    }
  }

  for node in 0..unpaired {
    is_row = node < @rows
    edges.push(if is_row == is_paired[node] { (node, unpaired) } else { (unpaired, node) })
    costs.push(0)
  }

  network = graph.Network.from_edges(unpaired + 1, edges) else panic("every edge joins two nodes")
  paths = network.all_pairs_shortest_paths(costs) catch _ { panic("no pairing beats the best") }

  List.filled_by(@cells.size, index => {
    if is_best[index] { return 0 }
    cell = @cells[index]
    way_back = paths[@rows + cell.column].cost(cell.row) else panic("any link can be taken up")
    way_back - cell.link.score
  })
}

// Returns the flags of a pairing that has the highest total and, of those, the least change in
// size. That's `is_best`, unless another does better.
fn Cluster.steadiest_cells(
  self,
  is_best: [Bool],
  losses: [Int],
  size_change: pure fn(Link) -> Int,
) -> List<Bool> {
  before = @total_change(is_best, size_change)
  has_exact_tie = losses.count(loss => loss == 0) > is_best.count(flag => flag)
  if before == 0 or not has_exact_tie { return is_best }

  // One point is worth more than all the change that could be saved.
  point = before + 1
  var offers = List.filled(@rows, List<Offer>())
  for index, cell in @cells {
    if losses[index] > 0 { continue }
    gain = point * cell.link.score - size_change(cell.link).abs()
    offers[cell.row].push(Offer { column: cell.column, gain })
  }

  assigned = assignment.best(offers, @columns)
  steadiest = @cells.map(cell => assigned[cell.row] == cell.column)
  if @total_change(steadiest, size_change) < before { steadiest } else { is_best }
}

fn Cluster.total_change(self, is_paired: [Bool], size_change: pure fn(Link) -> Int) -> i128 {
  var total: i128 = 0
  for index, cell in @cells {
    if is_paired[index] { total += size_change(cell.link).abs() }
  }

  total
}

pub data Pairing {
  pairs: List<Link> = [],  // the links with the highest total that use no defect or finding twice
  ties: List<Link> = [],   // the other links that are in a pairing that's equally plausible
}

fn search(links: [Link], size_change: pure fn(Link) -> Int) -> Pairing {
  claim every pair in result.pairs { links.has(pair) }

  var pairing = Pairing {}
  for cluster in clusters(links) {
    // Most links have no competitor.
    if cluster.cells is [only] {
      pairing.pairs.push(only.link)
      continue
    }

    is_best = cluster.best_cells()
    losses = cluster.losses(is_best)
    is_paired = cluster.steadiest_cells(is_best, losses, size_change)
    for index, cell in cluster.cells {
      if is_paired[index] {
        pairing.pairs.push(cell.link)
      } else if losses[index] <= tie_margin {
        pairing.ties.push(cell.link)
      }
    }
  }

  pairing
}

// Returns the pairs by one of their ends. The library's solver has no proof, so this is where its
// answer is checked.
fn index_by(pairs: [Link], end: pure fn(Link) -> Size) -> Map<Size, Link> {
  claim every pair in pairs { result.get(end(pair)) == pair }
  claim every key, pair in result { pairs.has(pair) and end(pair) == key }

  var index = Map<Size, Link>()
  for pair in pairs {
    if index.put(end(pair), pair) is not none { panic("a pairing uses nothing twice") }
  }

  index
}

pub spec fn is_one_to_one(pairs: [Link]) -> Bool {
  every a in pairs {
    every b in pairs { a == b or (a.defect != b.defect and a.finding != b.finding) }
  }
}

// Whether putting `link` in place of the pairs that have its defect or its finding would lose no
// more than the margin.
pub spec fn ties_directly(link: Link, pairs: [Link]) -> Bool {
  link.score + tie_margin
    >= (pairs.first_where(pair => pair.defect == link.defect)?.score else 0)
      + (pairs.first_where(pair => pair.finding == link.finding)?.score else 0)
}

// `size_change` gives how much a link's defect would have grown or shrunk. It only chooses among
// the pairings that have exactly the highest total.
pub fn pair_up(links: [Link], size_change: pure fn(Link) -> Int) -> Pairing {
  claim every pair in result.pairs { links.has(pair) }
  claim is_one_to_one(result.pairs)
  claim every link in links {
    if ties_directly(link, result.pairs) { result.pairs.has(link) or result.ties.has(link) }
  }

  Pairing { pairs, ties } = search(links, size_change)
  by_defect = index_by(pairs, pair => pair.defect)
  by_finding = index_by(pairs, pair => pair.finding)

  // The search finds these too, but a direct tie is then reported whatever the search does.
  direct = links.filter(link => {
    given_up =
      (by_defect.get(link.defect)?.score else 0) + (by_finding.get(link.finding)?.score else 0)
    link.score + tie_margin >= given_up and by_defect.get(link.defect) != link
  })

  Pairing { pairs, ties: Set.of(ties + direct).keys() }
}
