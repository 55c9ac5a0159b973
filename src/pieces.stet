// One defect may be recorded as several findings: an inspector writes it down in lengths, or it
// runs behind something, such as a drainpipe. If one of them were taken for a new defect, the known
// one would seem to shrink, and that size would be counted twice once they were seen together
// again.
import graph
import ./inspections { Finding }
import ./matching { Fate, Known, Outline }
import ./pairing { Link }
import ./stretches { Millimetres, Stretch }

// Recorded findings that count as one.
type Group { parts: List<Finding> } where parts.size > 0

fn position(finding: Finding) -> (Int, Int, Int) {
  (finding.stretch.from, finding.stretch.to, finding.size)
}

// Returns the stretch from the first start to the last end.
fn extent(parts: [Finding]) -> Stretch {
  require parts.size > 0

  var stretch = parts[0].stretch
  for part in parts { stretch = stretch.joined(part.stretch) }
  stretch
}

fn Group.size(self) -> Int { @parts.sum(part => part.size) }

spec fn total_size(groups: [Group]) -> Int {
  groups.sum(group => group.parts.sum(part => part.size))
}

fn Group.joined(self) -> Finding {
  if @parts is [only] { return only }

  labels = @parts.sorted_by(position).map(part => part.label)
  Finding {
    kind: @parts[0].kind,
    stretch: extent(@parts),
    size: @size(),
    label: labels.filter(label => not label.is_empty()).join(" + "),
    part_count: @parts.size,
  }
}

// Twice the distance from a finding's middle to the nearest point of a defect, so that it's whole.
spec fn twice_distance(finding: Stretch, defect: Stretch) -> Int {
  twice_middle = finding.from + finding.to
  max(0, max(2 * defect.from - twice_middle, twice_middle - 2 * defect.to))
}

// Returns the index of the known defect that a finding at `stretch` is a possible part of.
fn owner_of(stretch: Stretch, known: [Stretch], tolerance: Millimetres) -> Size? {
  claim every index, defect in known {
    (result == index)
      == (stretch.from < stretch.to
        and twice_distance(stretch, defect) == 0
        and every other in 0..known.size {
          other == index or twice_distance(stretch, known[other]) > 2 * tolerance
        })
  }

  if stretch.from == stretch.to { return none }

  var owner: Size? = none
  for index, defect in known {
    invariant every other in 0..index {
      owner == other or twice_distance(stretch, known[other]) > 2 * tolerance
    }

    if not defect.reaches_middle(stretch, tolerance) { continue }
    if owner is not none or not defect.reaches_middle(stretch, 0) { return none }
    owner = index
  }

  owner
}

// Makes one group of each known defect's possible parts, unless any two of them overlap.
fn group_parts(findings: [Finding], known: [Stretch], tolerance: Millimetres) -> List<Group> {
  claim total_size(result) == findings.sum(finding => finding.size)
  claim every group in result { findings.has(group.parts[0]) }

  ordered = findings.sorted_by(position)
  by_owner = ordered.group_by(finding => owner_of(finding.stretch, known, tolerance))
  proof sum_by_groups(
    ordered,
    finding => owner_of(finding.stretch, known, tolerance),
    by_owner,
    finding => finding.size,
  )

  var groups = List<Group>()
  entries = by_owner.entry_list()
  for index, entry in entries {
    invariant total_size(groups) == entries[..index].sum(done => done.value.sum(part => part.size))

    parts = entry.value
    if entry.key is not none and are_apart(parts) {
      groups.push(Group { parts })
    } else {
      groups.append(parts.map(part => Group { parts: [part] }))
    }
  }

  groups
}

// The parts have to be in order of position. They may touch.
fn are_apart(parts: [Finding]) -> Bool {
  for index in 1..parts.size {
    if parts[index].stretch.from < parts[index - 1].stretch.to { return false }
  }

  true
}

// What a group has on one side of a gap, as far as the next gap.
type Piece { group: Size, stretch: Stretch }

// A point is a crack that runs across, so it doesn't carry on into the gap.
fn Piece.reaches(self, gap: Stretch, tolerance: Millimetres) -> Bool {
  @stretch.from < @stretch.to and @stretch.is_near(gap, tolerance)
}

// The examined stretch on one side of a gap. It's matched by itself, so that a piece that belongs
// to one known defect isn't joined to another.
type Side {
  gap: Stretch,
  tolerance: Millimetres,
  pieces: List<Piece>,
  fates: List<Fate>,   // which piece each known defect is
  spare: List<Piece>,  // those that reach the gap and are no known defect's
  ties: List<Link>,    // the other groups that a defect could equally have had at the gap
}
  claim every piece in @spare { piece.reaches(@gap, @tolerance) }

fn Side.of(
  gap: Stretch,
  run: Stretch,
  groups: [Group],
  known: [Stretch],
  examined: [Stretch],
  tolerance: Millimetres,
) -> Side {
  var pieces = List<Piece>()
  for index, group in groups {
    parts = group.parts.filter(part => run.covers(part.stretch, 0))
    if not parts.is_empty() { pieces.push(Piece { group: index, stretch: extent(parts) }) }
  }

  // The files don't say how much of a defect's size is on this side, so only position counts.
  matches = matching.match_in_view(matching.View {
    defects: known.map(stretch => Known { stretch, size: 1 }),
    findings: pieces.map(piece => Outline { stretch: piece.stretch, size: 1 }),
    in_view: [run],
    examined,
    tolerance,
  })

  var spare = List<Piece>()
  for index, piece in pieces {
    if piece.reaches(gap, tolerance) and not matches.fates.has(:matched(index)) {
      spare.push(piece)
    }
  }

  // A tie matters here if either of the defect's choices reaches the gap.
  var ties = List<Link>()
  for tie in matches.ties {
    other = pieces[tie.finding]
    if other.reaches(gap, tolerance)
        or (matches.fates[tie.defect].finding() is some(own)
          and pieces[own].reaches(gap, tolerance)) {
      ties.push(Link { ..tie, finding: other.group })
    }
  }

  Side { gap, tolerance, pieces, fates: matches.fates, spare, ties }
}

fn overlap(a: Stretch, b: Stretch) -> Int { min(a.to, b.to) - max(a.from, b.from) }

// Returns a known defect's own piece if that reaches the gap, or else takes the spare one that has
// most in common with the defect.
fn Side.take_piece(edit self, defect: Size, known: Stretch) -> Piece? {
  claim if result is some(piece) { piece.reaches(@gap, @tolerance) }

  if @fates[defect].finding() is some(own) and @pieces[own].reaches(@gap, @tolerance) {
    return @pieces[own]
  }

  best = try @spare.find_max_by(piece => overlap(piece.stretch, known))
  @spare.remove(best)
}

// Wherever a known defect runs right through a gap in what was examined, links the groups that have
// its pieces at the gap's two edges. Returns a number for each group, which linked groups share,
// and the ties for those pieces.
fn link_across_gaps(
  groups: [Group],
  known: [Stretch],
  examined: [Stretch],
  tolerance: Millimetres,
) -> (List<Size>, List<Link>) {
  var linked = graph.UnionFind.new(), ties = List<Link>()
  runs = stretches.runs(examined)
  for at, gap in stretches.gaps(examined) {
    if not known.any(defect => runs_through(defect, gap)) { continue }

    var before = Side.of(gap, runs[at], groups, known, examined, tolerance)
    var after = Side.of(gap, runs[at + 1], groups, known, examined, tolerance)
    ties.append(before.ties + after.ties)
    for index, defect in known {
      if not runs_through(defect, gap) { continue }
      first = before.take_piece(index, defect) else continue
      second = after.take_piece(index, defect) else continue
      _ = linked.union(first.group, second.group)
    }
  }

  var numbers = Map<Size, Size>()
  (linked.labels(groups.size).map(root => numbers.get_or_insert(root, numbers.size)), ties)
}

fn runs_through(defect: Stretch, gap: Stretch) -> Bool {
  defect.from < gap.from and gap.to < defect.to
}

// Makes one group of those that have the same number. Numbers count up from 0 as they first appear.
fn combine(groups: [Group], numbers: [Size]) -> List<Group> {
  claim total_size(result) == total_size(groups)
  claim every group in result {
    any was in groups { was.parts[0] == group.parts[0] }
  }

  var combined = List<Group>()
  for index, group in groups {
    if numbers[index] == combined.size {
      combined.push(group)
    } else {
      combined[numbers[index]].parts.extend(group.parts)
    }
  }

  combined
}

pub data Joined {
  findings: List<Finding>,
  ties: List<Link>,  // A defect could equally have had a piece that's in this finding.
}

// Returns the findings, with those that are one defect joined. `known` has the last known stretch
// of each tracked defect of their kind.
pub fn join(
  findings: [Finding],
  known: [Stretch],
  examined: [Stretch],
  tolerance: Millimetres,
) -> Joined {
  claim result.findings.sum(finding => finding.size) == findings.sum(finding => finding.size)
  claim every joined in result.findings {
    any finding in findings { finding.kind == joined.kind }
  }

  var groups = group_parts(findings, known, tolerance)

  // Sorting keeps a tie from being settled by the order of a file's lines, or by how they're
  // divided.
  groups.sort_by(group => (extent(group.parts).from, extent(group.parts).to, group.size()))
  (numbers, ties) = link_across_gaps(groups, known, examined, tolerance)
  Joined {
    findings: combine(groups, numbers).map(group => group.joined()),
    ties: ties.map(tie => Link { ..tie, finding: numbers[tie.finding] }),
  }
}
