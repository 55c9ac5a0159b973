// Positions along an element, and how much of a stretch an inspection examined.

// A distance along an element. The limit of 1,000 km keeps the arithmetic in range.
pub type Millimetres = Int where 0 <= it <= 1_000_000_000

// A part of an element, measured from its start. It's a single point if `from == to`, as for a
// crack that runs straight across.
pub data Stretch { from: Millimetres, to: Millimetres } where from <= to

Stretch is Shown {
  fn text(self) -> Text {
    if @from == @to { "{@from}" } else { "{@from}..{@to}" }
  }
}

// Returns the shortest stretch that holds both.
pub fn Stretch.joined(self, other: Stretch) -> Stretch {
  Stretch { from: min(@from, other.from), to: max(@to, other.to) }
}

// Whether the gap between two stretches, if there is one, is no wider than the tolerance.
pub spec fn Stretch.is_near_spec(self, other: Stretch, tolerance: Int) -> Bool {
  max(@from, other.from) - min(@to, other.to) <= tolerance
}

pub fn Stretch.is_near(self, other: Stretch, tolerance: Millimetres) -> Bool {
  @from <= other.to + tolerance and other.from <= @to + tolerance
}

// Whether this stretch comes within the tolerance of the other's middle.
pub spec fn Stretch.reaches_middle_spec(self, of: Stretch, tolerance: Int) -> Bool {
  twice_middle = of.from + of.to
  max(2 * @from - twice_middle, twice_middle - 2 * @to) <= 2 * tolerance
}

pub fn Stretch.reaches_middle(self, of: Stretch, tolerance: Millimetres) -> Bool {
  2 * (@from - tolerance) <= of.from + of.to <= 2 * (@to + tolerance)
}

// Whether this stretch runs from one end of the other to the other end, within the tolerance.
pub fn Stretch.covers(self, other: Stretch, tolerance: Millimetres) -> Bool {
  @from <= other.from + tolerance and other.to <= @to + tolerance
}

// A point has no length, and nor has the place where two stretches touch.
pub fn Stretch.shares_length_with(self, other: Stretch) -> Bool {
  max(@from, other.from) < min(@to, other.to)
}

// Whether `examined` shows any of this stretch. Merely touching one end doesn't count.
fn Stretch.is_shown_by(self, examined: Stretch) -> Bool {
  if @from == @to { return examined.from <= @from <= examined.to }
  @shares_length_with(examined)
}

// Whether somebody looked at the millimetre from `position` to `position + 1`.
pub spec fn looked_at(examined: [Stretch], position: Int) -> Bool {
  any part in examined { part.from <= position < part.to }
}

pub spec fn looked_at_all(examined: [Stretch], stretch: Stretch) -> Bool {
  if stretch.from == stretch.to {
    return any part in examined { part.from <= stretch.from <= part.to }
  }

  every position in stretch.from..stretch.to { looked_at(examined, position) }
}

pub spec fn looked_at_any(examined: [Stretch], stretch: Stretch) -> Bool {
  if stretch.from == stretch.to { return looked_at_all(examined, stretch) }
  any position in stretch.from..stretch.to { looked_at(examined, position) }
}

// The examined stretches may be in any order, and may touch or overlap.
pub fn Stretch.is_wholly_in(self, examined: [Stretch]) -> Bool {
  claim result == looked_at_all(examined, self)

  if @from == @to { return examined.any(part => @is_shown_by(part)) }

  var reached = @from
  while reached < @to {
    next = examined.first_where(part => part.from <= reached < part.to) else return false
    reached = next.to
  }

  true
}

pub fn Stretch.is_partly_in(self, examined: [Stretch]) -> Bool {
  claim result == looked_at_any(examined, self)

  prove every part in examined {
    if @from < @to and @is_shown_by(part) { looked_at(examined, max(@from, part.from)) }
  }

  examined.any(part => @is_shown_by(part))
}

// How many of the millimetres in `from..to` somebody looked at.
pub spec fn length_looked_at(examined: [Stretch], from: Int, to: Int) -> Int {
  decreases max(0, to - from)

  if to <= from { return 0 }
  length_looked_at(examined, from, to - 1) + if looked_at(examined, to - 1) { 1 } else { 0 }
}

// A length that was all looked at adds all of itself, and one that nobody looked at adds nothing.
proof fn length_extends(examined: [Stretch], from: Int, middle: Int, to: Int, is_seen: Bool) {
  require from <= middle <= to
  require every position in middle..to { looked_at(examined, position) == is_seen }
  claim length_looked_at(examined, from, to)
    == length_looked_at(examined, from, middle) + if is_seen { to - middle } else { 0 }
  decreases to - middle

  if middle < to { length_extends(examined, from, middle, to - 1, is_seen) }
}

// Ground that's in several of the examined stretches counts once.
pub fn Stretch.examined_length(self, examined: [Stretch]) -> Int {
  claim result == length_looked_at(examined, @from, @to)

  ordered = examined.sorted_by(part => part.from)
  var length = 0, reached = @from
  for index, part in ordered {
    invariant @from <= reached <= @to and length == length_looked_at(examined, @from, reached)
    invariant every done in ordered[..index] { min(@to, done.to) <= max(reached, done.from) }

    from = max(reached, part.from)
    to = min(@to, part.to)
    if to <= from { continue }
    proof length_extends(examined, @from, reached, from, false)
    proof length_extends(examined, @from, from, to, true)
    length += to - from
    reached = to
  }

  proof length_extends(examined, @from, reached, @to, false)
  length
}

// Whether each millimetre within the tolerance of `stretch` that was examined `then` is again.
pub spec fn looked_again_around(
  examined: [Stretch],
  then: [Stretch],
  stretch: Stretch,
  tolerance: Int,
) -> Bool {
  every position in stretch.from - tolerance..stretch.to + tolerance {
    if looked_at(then, position) { looked_at(examined, position) }
  }
}

pub fn Stretch.is_reexamined_around(
  self,
  examined: [Stretch],
  then: [Stretch],
  tolerance: Millimetres,
) -> Bool {
  claim result == looked_again_around(examined, then, self, tolerance)

  for part in then {
    from = max(part.from, @from - tolerance)
    to = min(part.to, @to + tolerance)
    if from < to and not Stretch { from, to }.is_wholly_in(examined) { return false }
  }

  true
}

// Returns this stretch without its unexamined ends, or none if nobody looked at any of it.
pub fn Stretch.examined_part(self, examined: [Stretch]) -> Stretch? {
  claim (result is not none) == looked_at_any(examined, self)
  claim if result is some(part) { @from <= part.from and part.to <= @to }

  // It runs from the first millimetre that somebody looked at to the last.
  claim if result is some(part) and @from < @to {
    looked_at(examined, part.from)
      and looked_at(examined, part.to - 1)
      and every position in @from..@to {
        if looked_at(examined, position) { part.from <= position < part.to }
      }
  }

  prove @is_partly_in(examined) == looked_at_any(examined, self)
  parts = examined.filter(part => @is_shown_by(part))
  first = try parts.min_by(part => part.from)
  last = try parts.max_by(part => part.to)
  Stretch { from: max(@from, first.from), to: min(@to, last.to) }
}

// Returns the stretches that lie between the examined ones, in order.
pub fn gaps(examined: [Stretch]) -> List<Stretch> {
  claim every gap in result { gap.from < gap.to }

  // Nobody looked at any of a gap, and no gap is left out.
  claim every gap in result {
    every part in examined { part.to <= gap.from or gap.to <= part.from }
  }

  claim every position: Millimetres {
    if not looked_at(examined, position)
        and examined.any(part => part.from <= position)
        and examined.any(part => position < part.from) {
      any gap in result { gap.from <= position < gap.to }
    }
  }

  ordered = examined.sorted_by(part => part.from)
  first = ordered.first() else return []
  var gaps = List<Stretch>(), reached = first.to
  for index, part in ordered {
    invariant every done in ordered[..index] { done.to <= reached }

    invariant every position in first.from..reached {
      looked_at(examined, position) or any gap in gaps { gap.from <= position < gap.to }
    }

    if part.from > reached { gaps.push(Stretch { from: reached, to: part.from }) }
    reached = max(reached, part.to)
  }

  gaps
}

// Returns the unbroken examined stretches, in order. There's one on each side of every gap.
pub fn runs(examined: [Stretch]) -> List<Stretch> {
  var from = examined.map(part => part.from).min() else return []
  var runs = List<Stretch>()
  for gap in gaps(examined) {
    runs.push(Stretch { from, to: gap.from })
    from = gap.to
  }

  to = examined.map(part => part.to).max() else panic("something was examined")
  runs + [Stretch { from, to }]
}
