// When the damage of a defect that a repair covers is back.
import time
import ./defects { Defect, Id, Reading }
import ./inspections { Kind }
import ./stretches { Millimetres, Stretch }

// The defect as which repaired damage came back, with its size if it was a new one.
pub data Return { id: Id, date: time.Date, kind: Kind, new_size: Int? }

// The earliest return of each covered defect that has one. Of two at one inspection, it's the one
// with the lower number.
pub type Returns = Map<Id, Return>

// Where a defect that a repair covers was last known to be.
pub data RepairSite { id: Id, kind: Kind, stretch: Stretch }

pub fn repair_sites(all: [Defect]) -> List<RepairSite> {
  var sites = List<RepairSite>()
  for defect in all {
    if not defect.is_covered { continue }
    sites.push(RepairSite { id: defect.id, kind: defect.kind, stretch: defect.stretch })
  }

  sites
}

// Returns the covered defects whose damage is back in this defect's latest entry.
pub fn back_in(defect: Defect, sites: [RepairSite], tolerance: Millimetres) -> List<Id> {
  match defect.latest() {
    :first_seen(finding) =>
      ids_at(sites, finding.kind, site => site.is_near(finding.stretch, tolerance))
    :found_again(reading) => ids_at(sites, defect.kind, site => is_back_in(reading, site))
    :unseen | :partly_examined | :contested | :presumed_repaired | :repair_checked => []
  }
}

fn ids_at(sites: [RepairSite], kind: Kind, is_back: fn(Stretch) -> Bool) -> List<Id> {
  sites.filter(site => site.kind == kind and is_back(site.stretch)).map(site => site.id)
}

// Whether a finding covers the middle of `site`, and none of the defects that it continues did. A
// point is a crack that runs across, which others grow past.
fn is_back_in(reading: Reading, site: Stretch) -> Bool {
  found = reading.finding.stretch
  found.reaches_middle(site, 0)
    and found.from < found.to
    and site.from < site.to
    and not reading.stretch_before.reaches_middle(site, 0)
    and not reading.absorbed.any(part => part.stretch.reaches_middle(site, 0))
}

// Records this defect's latest entry as a return of the `covered` one, unless there's an earlier.
pub fn record(edit earliest: Returns, covered: Id, defect: Defect) {
  date = defect.updated_on()
  if earliest.get(covered) is some(known) and (known.date, known.id) < (date, defect.id) { return }

  new_size: Int? = if defect.latest() is :first_seen(finding) { finding.size } else { none }
  earliest[covered] = Return { id: defect.id, date, kind: defect.kind, new_size }
}
