// What the repairs in a file do to the defects that were known before it.
import ./defects { Defect, Id, Tally }
import ./inspections { Repair }
import ./stretches { Millimetres }

pub type Effect = covered(Id) | partial(Id) | no_defect

// A repair has one of these for each defect that it affects, or just one if there's none.
pub data Applied { repair: Repair, effect: Effect }

pub fn Applied.defect(self) -> Id? {
  if @effect is :covered(id) | :partial(id) { id } else { none }
}

// README.md's rule on when a repair covers a defect.
pub spec fn covers(repair: Repair, defect: Defect, tolerance: Int) -> Bool {
  repair.kind == defect.kind
    and repair.stretch.from - tolerance <= defect.stretch.from
    and defect.stretch.to <= repair.stretch.to + tolerance
}

// A defect is covered if one repair covers it alone, and repairs change nothing else about it.
pub spec fn after(repairs: [Repair], defect: Defect, tolerance: Int) -> Defect {
  is_covered = any repair in repairs { covers(repair, defect, tolerance) }
  if is_covered { defect.as_covered() } else { defect }
}

fn apply(repair: Repair, edit known: List<Defect>, tolerance: Millimetres) -> List<Effect> {
  claim known.size == old known.size
  claim every index, before in old known {
    known[index] == if covers(repair, before, tolerance) { before.as_covered() } else { before }
  }

  claim every tally: Tally { tally.of_defects(known) == tally.of_defects(old known) }

  var effects = List<Effect>()
  for edit defect in known {
    if defect.kind != repair.kind or defect.is_covered { continue }
    if repair.stretch.covers(defect.stretch, tolerance) {
      defect.cover()
      effects.push(:covered(defect.id))
    } else if repair.stretch.shares_length_with(defect.stretch) {
      effects.push(:partial(defect.id))
    }
  }

  if effects.is_empty() { [:no_defect] } else { effects }
}

// Applies an element's repairs to its `known` defects, in order of date and then position.
pub fn apply_all(
  repairs: [Repair],
  edit known: List<Defect>,
  tolerance: Millimetres,
) -> List<Applied> {
  claim known.size == old known.size
  claim every index, before in old known { known[index] == after(repairs, before, tolerance) }
  claim every tally: Tally { tally.of_defects(known) == tally.of_defects(old known) }

  // The kind and the label only keep the order of a file's lines from showing in the report.
  ordered = repairs.sorted_by(
    repair => (
      repair.date,
      repair.stretch.from,
      repair.stretch.to,
      Int(repair.kind),
      repair.label[..],
    )
  )

  var applied = List<Applied>()
  for done, repair in ordered {
    invariant every index, before in old known {
      known[index] == after(ordered[..done], before, tolerance)
    }

    effects = apply(repair, edit known, tolerance)
    applied.append(effects.map(effect => Applied { repair, effect }))
  }

  applied
}
