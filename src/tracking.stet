// Follows every defect through a series of inspections.
import time
import ./defects { Defect, Id }
import ./inspections { Element, Finding, Inspection, Kind }
import ./matching { Outline }
import ./pieces
import ./remarks { Coverage, Remark }
import ./stretches { Millimetres, Stretch }

// A match that the report doesn't use, though it's as plausible as what the report says.
pub data Doubt {
  date: time.Date,
  defect: Id,
  finding: Finding,
  listed_as: Id,    // the defect whose history has that finding
  is_merged: Bool,  // The report has the defect as part of that finding, and not as all of it.
}

pub data ElementHistory {
  name: Text,
  // Oldest first. One that was absorbed is inside the history of the defect that absorbed it.
  defects: List<Defect> = [],
  doubts: List<Doubt> = [],
  remarks: Map<(Id, time.Date), List<Remark>> = Map(),
  coverage: Coverage = Map(),
}

// What one inspection recorded of one kind of defect on one element.
type Visit { date: time.Date, kind: Kind, examined: [Stretch], findings: List<Finding> }

fn Visit.of(date: time.Date, kind: Kind, element: Element) -> Visit {
  findings = element.findings.filter(finding => finding.kind == kind)
  Visit { date, kind, examined: element.examined, findings }
}

// Removes the open defects of one kind, and returns them oldest first.
fn ElementHistory.take_open(edit self, kind: Kind) -> List<Defect> {
  var open = List<Defect>()
  for defect in replace(edit @defects, []) {
    if defect.kind == kind and defect.is_open() { open.push(defect) } else { @defects.push(defect) }
  }

  open
}

// Returns the defect that a finding is. `sources` are the known ones it continues, oldest first.
fn defect_for(
  finding: Finding,
  visit: Visit,
  take sources: List<Defect>,
  edit next_id: Id,
) -> Defect {
  if sources.is_empty() {
    next_id += 1
    return Defect(next_id - 1, visit.date, finding)
  }

  var oldest = sources.remove(0)
  oldest.record_finding(visit.date, visit.examined, finding, sources)
  oldest
}

fn ElementHistory.add_visit(
  edit self,
  take visit: Visit,
  tolerance: Millimetres,
  edit next_id: Id,
) {
  open = @take_open(visit.kind)
  open_ids = open.map(defect => defect.id)
  visit.findings =
    pieces.join(visit.findings, open.map(defect => defect.stretch), visit.examined, tolerance)
  matches = matching.match_up(
    open.map(defect => Outline { stretch: defect.stretch, size: defect.size }),
    visit.findings.map(finding => Outline { stretch: finding.stretch, size: finding.size }),
    visit.examined,
    tolerance,
  )

  tied = Set.of(matches.rivals.map(rival => rival.defect))
  var sources = List.filled(visit.findings.size, List<Defect>())
  for index, defect in take open {
    match matches.fates[index] {
      :matched(finding) | :absorbed(finding) => sources[finding].push(defect)
      :unmatched => {
        var absent = defect
        absent.record_absence(visit.date, visit.examined, tied.has(index))
        @defects.push(absent)
      }
    }
  }

  var found = List<Defect>()
  for index, known in take sources {
    found.push(defect_for(visit.findings[index], visit, known, edit next_id))
  }

  for rival in matches.rivals.sorted_by(rival => (rival.defect, rival.finding)) {
    @doubts.push(Doubt {
      date: visit.date,
      defect: open_ids[rival.defect],
      finding: visit.findings[rival.finding],
      listed_as: found[rival.finding].id,
      is_merged: matches.fates[rival.defect] == :absorbed(rival.finding),
    })
  }

  @defects.append(found)
  @defects.sort_by(defect => defect.id)
}

fn ElementHistory.add_inspection(
  edit self,
  date: time.Date,
  element: Element,
  tolerance: Millimetres,
  edit next_id: Id,
) {
  for kind in Kind.all {
    @add_visit(Visit.of(date, kind, element), tolerance, edit next_id)
  }

  for defect in @defects {
    if defect.updated_on() != date { continue }
    @remarks[(defect.id, date)] = remarks.on_latest(defect, @defects, @coverage, tolerance)
  }

  @coverage[date] = element.examined
}

// The series has to be in order of date. Elements are returned in the order that they first appear.
pub fn track(series: [Inspection], tolerance: Millimetres) -> List<ElementHistory> {
  var histories = Map<Text, ElementHistory>(), next_id = 1
  for inspection in series {
    var inspected = Map<Text, Element>()
    for element in inspection.elements {
      key = inspections.name_key(element.name)
      inspected[key] = element
      if not histories.has(key) { histories[key] = ElementHistory { name: element.name } }
    }

    for key, edit history in histories {
      // An element that the file leaves out wasn't examined at all.
      element = inspected.swap_remove(key) else Element { name: history.name }
      history.add_inspection(inspection.date, element, tolerance, edit next_id)
    }
  }

  histories.values()
}
