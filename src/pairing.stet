// Chooses among scored candidate matches. Taking the best match first would go wrong when a whole
// inspection is offset a little, so this finds the best total.
import graph

pub const max_score = 100
pub type Score = Int where 1 <= it <= max_score

// A candidate match. There's at most one for each defect and finding.
pub data Link { defect: Size, finding: Size, score: Score }

// Links that compete, directly or through others. Their defects are numbered again as rows and
// their findings as columns, so that the work depends on the cluster and not on the whole element.
type Cluster { rows: Size, columns: Size, cells: List<Cell> }
type Cell { row: Size, column: Size, link: Link }

fn Cluster.of(links: [Link]) -> Cluster {
  var rows = Map<Size, Size>(), columns = Map<Size, Size>(), cells = List<Cell>()
  for link in links {
    row = rows.get_or_insert(link.defect, rows.size)
    column = columns.get_or_insert(link.finding, columns.size)
    cells.push(Cell { row, column, link })
  }

  Cluster { rows: rows.size, columns: columns.size, cells }
}

fn clusters(links: [Link]) -> List<Cluster> {
  // Defects take the even numbers and findings the odd ones.
  var sets = graph.UnionFind.new()
  for link in links { _ = sets.union(2 * link.defect, 2 * link.finding + 1) }
  links.group_by(link => sets.find(2 * link.defect)).map((_, group) => Cluster.of(group))
}

// Returns a flag for each cell, which is set if the cell is in the best pairing.
fn Cluster.best_cells(self) -> List<Bool> {
  // A row and a column that have no link score 0, which stands for leaving both unpaired.
  var costs = List.filled(@rows * @columns, u32(max_score))
  for cell in @cells {
    costs[cell.row * @columns + cell.column] = u32(max_score - cell.link.score)
  }

  assigned = graph.min_cost_assignment(@rows, @columns, costs)
  @cells.map(cell => assigned[cell.row] is some(column) and Int(column) == cell.column)
}

// Returns the links with the highest total score that use no defect or finding twice.
pub fn best_pairs(links: [Link]) -> List<Link> {
  var pairs = List<Link>()
  for cluster in clusters(links) {
    for index, is_best in cluster.best_cells() {
      if is_best { pairs.push(cluster.cells[index].link) }
    }
  }

  pairs
}
