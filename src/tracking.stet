// Follows every defect through a series of inspections.
import time
import ./defects { Defect, Id }
import ./inspections { Element, Finding, Inspection, Kind }
import ./matching { Outline }
import ./stretches { Millimetres, Stretch }

// All the defects that one element has ever had, oldest first. One that was absorbed is inside the
// history of the defect that absorbed it.
pub data ElementHistory { name: Text, defects: List<Defect> = [] }

// What one inspection recorded of one kind of defect on one element.
type Visit { date: time.Date, kind: Kind, examined: [Stretch], findings: List<Finding> }

fn Visit.of(date: time.Date, kind: Kind, element: Element) -> Visit {
  // Sorting keeps the order of a file's lines from settling a tie.
  findings = element.findings
    .filter(finding => finding.kind == kind)
    .sorted_by(finding => (finding.stretch.from, finding.stretch.to, finding.size))
  Visit { date, kind, examined: element.examined, findings }
}

// Takes the open defects, oldest first, and returns them as they are after the visit, with new
// ones.
fn follow(
  take open: List<Defect>,
  visit: Visit,
  tolerance: Millimetres,
  edit next_id: Id,
) -> List<Defect> {
  fates = matching.match_up(
    open.map(defect => Outline { stretch: defect.stretch, size: defect.size }),
    visit.findings.map(finding => Outline { stretch: finding.stretch, size: finding.size }),
    visit.examined,
    tolerance,
  )

  // Each finding's sources are the known defects that it continues.
  var followed = List<Defect>(), sources = List.filled(visit.findings.size, List<Defect>())
  for index, defect in take open {
    match fates[index] {
      :matched(finding) | :absorbed(finding) => sources[finding].push(defect)
      :unmatched => followed.push(defect)
    }
  }

  for edit defect in followed { defect.record_absence(visit.date, visit.examined) }

  for index, finding in visit.findings {
    var parts = replace(edit sources[index], [])
    if parts.is_empty() {
      followed.push(Defect(next_id, visit.date, finding))
      next_id += 1
    } else {
      var oldest = parts.remove(0)
      oldest.record_finding(visit.date, finding, parts)
      followed.push(oldest)
    }
  }

  followed
}

fn ElementHistory.add_visit(edit self, visit: Visit, tolerance: Millimetres, edit next_id: Id) {
  var open = List<Defect>()
  for defect in replace(edit @defects, []) {
    if defect.kind == visit.kind and defect.is_open() {
      open.push(defect)
    } else {
      @defects.push(defect)
    }
  }

  @defects.append(follow(open, visit, tolerance, edit next_id))
  @defects.sort_by(defect => defect.id)
}

// The series has to be in order of date. Elements are returned in the order that they first appear.
pub fn track(series: [Inspection], tolerance: Millimetres) -> List<ElementHistory> {
  var histories = Map<Text, ElementHistory>(), next_id = 1
  for inspection in series {
    var inspected = Map<Text, Element>()
    for element in inspection.elements {
      key = inspections.name_key(element.name)
      inspected[key] = element
      if not histories.has(key) { histories[key] = ElementHistory { name: element.name } }
    }

    for key, edit history in histories {
      // An element that the file leaves out wasn't examined at all.
      element = inspected.swap_remove(key) else Element { name: history.name }
      for kind in Kind.all {
        history.add_visit(Visit.of(inspection.date, kind, element), tolerance, edit next_id)
      }
    }
  }

  histories.values()
}
