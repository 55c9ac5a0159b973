// One defect may be recorded as several findings: an inspector writes it down in lengths, or it
// runs behind something, such as a drainpipe. If one of them were taken for a new defect, the known
// one would seem to shrink, and that size would be counted twice once they were seen together
// again.
import ./inspections { Finding }
import ./stretches { Millimetres, Stretch }

// Recorded findings that count as one. If a known defect's parts are among them, and already lie on
// both sides of an unexamined gap, `owners` has that defect's index. It has several once defects
// have grown together.
type Group { parts: List<Finding>, owners: List<Size> = [] } where parts.size > 0

fn position(finding: Finding) -> (Int, Int, Int) {
  (finding.stretch.from, finding.stretch.to, finding.size)
}

// Returns the stretch from the first start to the last end.
fn extent(parts: [Finding]) -> Stretch {
  require parts.size > 0

  var stretch = parts[0].stretch
  for part in parts { stretch = stretch.joined(part.stretch) }
  stretch
}

fn Group.size(self) -> Int { @parts.sum(part => part.size) }

spec fn total_size(groups: [Group]) -> Int {
  groups.sum(group => group.parts.sum(part => part.size))
}

fn Group.joined(self) -> Finding {
  if @parts is [only] { return only }

  labels = @parts.sorted_by(position).map(part => part.label)
  Finding {
    kind: @parts[0].kind,
    stretch: extent(@parts),
    size: @size(),
    label: labels.filter(label => not label.is_empty()).join(" + "),
    part_count: @parts.size,
  }
}

// Twice the distance from a finding's middle to the nearest point of a defect, so that it's whole.
spec fn twice_distance(finding: Stretch, defect: Stretch) -> Int {
  twice_middle = finding.from + finding.to
  max(0, max(2 * defect.from - twice_middle, twice_middle - 2 * defect.to))
}

// Returns the index of the known defect that a finding at `stretch` is a possible part of.
fn owner_of(stretch: Stretch, known: [Stretch], tolerance: Millimetres) -> Size? {
  claim every index, defect in known {
    (result == index)
      == (stretch.from < stretch.to
        and twice_distance(stretch, defect) == 0
        and every other in 0..known.size {
          other == index or twice_distance(stretch, known[other]) > 2 * tolerance
        })
  }

  if stretch.from == stretch.to { return none }

  var owner: Size? = none
  for index, defect in known {
    invariant every other in 0..index {
      owner == other or twice_distance(stretch, known[other]) > 2 * tolerance
    }

    if not defect.reaches_middle(stretch, tolerance) { continue }
    if owner is not none or not defect.reaches_middle(stretch, 0) { return none }
    owner = index
  }

  owner
}

// Makes one group of each known defect's possible parts, unless any two of them overlap.
fn group_parts(
  findings: [Finding],
  known: [Stretch],
  examined: [Stretch],
  tolerance: Millimetres,
) -> List<Group> {
  claim total_size(result) == findings.sum(finding => finding.size)
  claim every group in result { findings.has(group.parts[0]) }

  ordered = findings.sorted_by(position)
  by_owner = ordered.group_by(finding => owner_of(finding.stretch, known, tolerance))
  proof sum_by_groups(
    ordered,
    finding => owner_of(finding.stretch, known, tolerance),
    by_owner,
    finding => finding.size,
  )

  var groups = List<Group>()
  entries = by_owner.entry_list()
  for index, entry in entries {
    invariant total_size(groups) == entries[..index].sum(done => done.value.sum(part => part.size))

    parts = entry.value
    if entry.key is some(owner) and are_apart(parts) {
      spans_gap = not extent(parts).is_wholly_in(examined)
      groups.push(Group { parts, owners: if spans_gap { [owner] } else { [] } })
    } else {
      groups.append(parts.map(part => Group { parts: [part] }))
    }
  }

  groups
}

// The parts have to be in order of position. They may touch.
fn are_apart(parts: [Finding]) -> Bool {
  for index in 1..parts.size {
    if parts[index].stretch.from < parts[index - 1].stretch.to { return false }
  }

  true
}

// Returns what a group offers as a piece of a known defect, on one side of a gap. The defect's own
// parts may be on both sides already, and then those on each side are a piece.
fn Group.piece(self, defect: Size, is_on_side: pure fn(Stretch) -> Bool) -> Stretch? {
  if not @owners.has(defect) { return extent(@parts) }
  parts = @parts.filter(part => is_on_side(part.stretch))
  if parts.is_empty() { none } else { extent(parts) }
}

fn overlap(a: Stretch, b: Stretch) -> Int { min(a.to, b.to) - max(a.from, b.from) }

// Returns the index of the group whose piece has most in common with the defect, among those that
// end within the tolerance of a gap. `distance` from the gap is negative on the wrong side of it.
fn best_piece(
  groups: [Group],
  defect: Size,
  known: Stretch,
  tolerance: Millimetres,
  distance: pure fn(Stretch) -> Int,
) -> Size? {
  claim if result is some(index) {
    index < groups.size
      and groups[index].piece(defect, part => distance(part) >= 0) is some(piece)
      and 0 <= distance(piece) <= tolerance
  }

  var overlaps = List<(Size, Int)>()
  for index, group in groups {
    piece = group.piece(defect, part => distance(part) >= 0) else continue
    if 0 <= distance(piece) <= tolerance { overlaps.push((index, overlap(piece, known))) }
  }

  overlaps.max_by(((_, length)) => length)?.0
}

// Wherever a known defect runs right through a gap in what was examined, makes one group of the
// pieces that reach the gap's two edges.
fn join_across_gaps(
  edit groups: List<Group>,
  known: [Stretch],
  examined: [Stretch],
  tolerance: Millimetres,
) {
  claim total_size(groups) == total_size(old groups)
  claim every group in groups {
    any was in old groups { was.parts[0] == group.parts[0] }
  }

  for gap in stretches.gaps(examined) {
    for index, defect in known {
      if gap.from <= defect.from or defect.to <= gap.to { continue }
      before =
        best_piece(groups, index, defect, tolerance, piece => gap.from - piece.to) else continue
      after =
        best_piece(groups, index, defect, tolerance, piece => piece.from - gap.to) else continue
      if before == after { continue }
      other = groups[after]
      edit group = groups[before]
      group.parts.extend(other.parts)
      group.owners.extend(other.owners)
      _ = groups.remove(after)
    }
  }
}

// Returns the findings, with those that are one defect joined. `known` has the last known stretch
// of each open defect of their kind.
pub fn join(
  findings: [Finding],
  known: [Stretch],
  examined: [Stretch],
  tolerance: Millimetres,
) -> List<Finding> {
  claim result.sum(finding => finding.size) == findings.sum(finding => finding.size)
  claim every joined in result {
    any finding in findings { finding.kind == joined.kind }
  }

  var groups = group_parts(findings, known, examined, tolerance)

  // Sorting keeps a tie from being settled by the order of a file's lines, or by how they're
  // divided.
  groups.sort_by(group => (extent(group.parts).from, extent(group.parts).to, group.size()))
  join_across_gaps(edit groups, known, examined, tolerance)
  groups.map(group => group.joined())
}
