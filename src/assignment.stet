// The assignment problem, for gains that are too wide for graph.min_cost_assignment's 32 bits. It
// adds one row at a time, along the shortest augmenting path.

pub data Offer { column: Size, gain: i128 }

// A way to make room for a new row, which ends with `row` moving to `column`.
type Move { cost: i128, is_taken: Bool, row: Size, column: Size }

// A free column ends the search, so it goes first among equals.
fn is_before(a: Move, b: Move) -> Bool { (a.cost, a.is_taken) < (b.cost, b.is_taken) }

// Each row that's been added holds a column whose gain, less its price, is that row's best.
type Market {
  offers: List<List<Offer>>,  // for each row
  held: List<Size?>,          // for each row
  profits: List<i128>,        // for each row, its gain less the price
  holders: List<Size?>,       // for each column
  prices: List<i128>,         // for each column
}

// Runs Dijkstra's search from a new row as far as a free column. Returns the cheapest move to each
// column that it settled, in order, so the last one is to the free column.
fn Market.search(self, start: Size) -> List<Move> {
  var cheapest = List<i128?>.filled(@prices.size, none), queue = Heap<Move>()
  var settled = List<Move>(), row = start, so_far: i128 = 0
  loop {
    for offer in @offers[row] {
      column = offer.column
      cost = so_far + @profits[row] + @prices[column] - offer.gain
      if cheapest[column] is some(known) and known <= cost { continue }
      cheapest[column] = cost
      queue.push(Move { cost, is_taken: @holders[column] is not none, row, column }, is_before)
    }

    // Moves that were bettered are still in the queue.
    while queue.peek() is some(first) and cheapest[first.column] != first.cost {
      queue.pop(is_before)
    }

    move = queue.pop(is_before) else panic("a row can always go without")
    settled.push(move)
    row = @holders[move.column] else return settled
    so_far = move.cost
  }
}

fn Market.add(edit self, start: Size) {
  settled = @search(start)
  last = settled[settled.size - 1]
  @profits[start] -= last.cost
  for move in settled {
    rise = last.cost - move.cost
    @prices[move.column] += rise
    if @holders[move.column] is some(holder) { @profits[holder] -= rise }
  }

  // Each row on the path leaves its column to the one before it.
  var vacant: Size? = last.column
  for move in reverse settled {
    if move.column != vacant { continue }
    @holders[move.column] = move.row
    vacant = replace(edit @held[move.row], move.column)
  }
}

// Given each row's offers, returns the column that each row takes, if any, for the highest total
// gain. No column is taken twice.
pub fn best(take offers: List<List<Offer>>, columns: Size) -> List<Size?> {
  // Each row gets a column of its own, which stands for going without.
  rows = offers.size
  for row, edit own in offers { own.push(Offer { column: columns + row, gain: 0 }) }

  var market = Market {
    offers,
    held: List.filled(rows, none),
    profits: List.filled(rows, 0),
    holders: List.filled(columns + rows, none),
    prices: List.filled(columns + rows, 0),
  }

  for row in 0..rows { market.add(row) }
  market.held.map(held => if held is some(column) and column < columns { held } else { none })
}
