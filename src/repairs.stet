// What the repairs and replacements in a file do to the defects that were known before it.
import ./defects { Defect, Id, Tally }
import ./inspections { Repair }
import ./stretches { Millimetres }

pub type Effect = covered(Id) | partial(Id) | no_defect

// A repair has one of these for each defect that it affects, or just one if there's none.
pub data Applied { repair: Repair, effect: Effect }

pub fn Applied.defect(self) -> Id? {
  if @effect is :covered(id) | :partial(id) { id } else { none }
}

// README.md's rule on when a repair covers a defect. A replacement covers all of its element's.
pub spec fn covers(repair: Repair, defect: Defect, tolerance: Int) -> Bool {
  :mending(kind, stretch) = repair.work else return true
  kind == defect.kind
    and stretch.from - tolerance <= defect.stretch.from
    and defect.stretch.to <= stretch.to + tolerance
}

// A defect is covered if one repair covers it alone, and repairs change nothing else about it.
pub spec fn after(repairs: [Repair], defect: Defect, tolerance: Int) -> Defect {
  is_covered = any repair in repairs { covers(repair, defect, tolerance) }
  if is_covered { defect.as_covered() } else { defect }
}

fn apply(repair: Repair, edit known: List<Defect>, tolerance: Millimetres) -> List<Effect> {
  claim known.size == old known.size
  claim every index, before in old known {
    known[index] == if covers(repair, before, tolerance) { before.as_covered() } else { before }
  }

  claim every tally: Tally { tally.of_defects(known) == tally.of_defects(old known) }

  var effects = List<Effect>()
  for edit defect in known {
    if defect.is_covered { continue }
    if repair.work is :mending(kind, stretch) {
      if defect.kind != kind { continue }
      if not stretch.covers(defect.stretch, tolerance) {
        if stretch.shares_length_with(defect.stretch) { effects.push(:partial(defect.id)) }
        continue
      }
    }

    defect.cover()
    effects.push(:covered(defect.id))
  }

  if effects.is_empty() { [:no_defect] } else { effects }
}

// Applies an element's repairs to its `known` defects, in order of rank.
pub fn apply_all(
  repairs: [Repair],
  edit known: List<Defect>,
  tolerance: Millimetres,
) -> List<Applied> {
  claim known.size == old known.size
  claim every index, before in old known { known[index] == after(repairs, before, tolerance) }
  claim every tally: Tally { tally.of_defects(known) == tally.of_defects(old known) }

  // The kind and the label only keep the order of a file's lines from showing in the report.
  ordered = repairs.sorted_by(repair => {
    kind_order = if repair.work is :mending(kind, _) { Int(kind) } else { 0 }
    (repair.rank(), kind_order, repair.label[..])
  })

  var applied = List<Applied>()
  for done, repair in ordered {
    invariant every index, before in old known {
      known[index] == after(ordered[..done], before, tolerance)
    }

    effects = apply(repair, edit known, tolerance)
    applied.append(effects.map(effect => Applied { repair, effect }))
  }

  applied
}
