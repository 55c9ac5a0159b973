// Follows every defect through a series of inspections.
import time
import ./defects { Defect, Id }
import ./inspections { Element, Finding, Inspection, Kind }
import ./matching { Outline }
import ./stretches { Millimetres, Stretch }

// All the defects that one element has ever had, oldest first.
pub data ElementHistory { name: Text, defects: List<Defect> = [] }

// What one inspection recorded of one kind of defect on one element.
type Visit { date: time.Date, kind: Kind, examined: [Stretch], findings: List<Finding> }

fn Visit.of(date: time.Date, kind: Kind, element: Element) -> Visit {
  // Sorting keeps the order of a file's lines from settling a tie.
  findings = element.findings
    .filter(finding => finding.kind == kind)
    .sorted_by(finding => (finding.stretch.from, finding.stretch.to, finding.size))
  Visit { date, kind, examined: element.examined, findings }
}

fn ElementHistory.add_visit(edit self, visit: Visit, tolerance: Millimetres, edit next_id: Id) {
  var open = List<Size>()
  for index, defect in @defects {
    if defect.kind == visit.kind and defect.is_open() { open.push(index) }
  }

  fates = matching.match_up(
    open.map(index => Outline { stretch: @defects[index].stretch, size: @defects[index].size }),
    visit.findings.map(finding => Outline { stretch: finding.stretch, size: finding.size }),
    visit.examined,
    tolerance,
  )

  // For each finding, the known defect that it continues.
  var sources = List<Size?>.filled(visit.findings.size, none)
  for position, fate in fates {
    match fate {
      :matched(finding) => sources[finding] = open[position]
      :unmatched => @defects[open[position]].record_absence(visit.date, visit.examined)
    }
  }

  for position, finding in visit.findings {
    if sources[position] is some(index) {
      @defects[index].record_finding(visit.date, finding)
    } else {
      @defects.push(Defect(next_id, visit.date, finding))
      next_id += 1
    }
  }
}

// The series has to be in order of date. Elements are returned in the order that they first appear.
pub fn track(series: [Inspection], tolerance: Millimetres) -> List<ElementHistory> {
  var histories = Map<Text, ElementHistory>(), next_id = 1
  for inspection in series {
    var inspected = Map<Text, Element>()
    for element in inspection.elements {
      key = inspections.name_key(element.name)
      inspected[key] = element
      if not histories.has(key) { histories[key] = ElementHistory { name: element.name } }
    }

    for key, edit history in histories {
      // An element that the file leaves out wasn't examined at all.
      element = inspected.swap_remove(key) else Element { name: history.name }
      for kind in Kind.all {
        history.add_visit(Visit.of(inspection.date, kind, element), tolerance, edit next_id)
      }
    }
  }

  histories.values()
}
