// Follows every defect through a series of inspections.
import time
import ./defects { Defect, Id, Tally }
import ./inspections { Element, Finding, Inspection, Kind }
import ./matching { Fate, Matches, Outline }
import ./pieces
import ./remarks { Coverage, Remark }
import ./stretches { Millimetres, Stretch }

// A match that the report doesn't use, though it's as plausible as what the report says.
pub data Doubt {
  date: time.Date,
  defect: Id,
  finding: Finding,
  listed_as: Id,    // the defect whose history has that finding
  is_merged: Bool,  // The report has the defect as part of that finding, and not as all of it.
}

pub data ElementHistory {
  name: Text,
  // Oldest first. One that was absorbed is inside the history of the defect that absorbed it.
  defects: List<Defect> = [],
  doubts: List<Doubt> = [],
  remarks: Map<(Id, time.Date), List<Remark>> = Map(),
  coverage: Coverage = Map(),
}

// What one inspection recorded of one kind of defect on one element.
type Visit { date: time.Date, kind: Kind, examined: [Stretch], findings: List<Finding> }

fn Visit.of(date: time.Date, kind: Kind, element: Element) -> Visit {
  findings = element.findings.filter(finding => finding.kind == kind)
  Visit { date, kind, examined: element.examined, findings }
}

// Removes the open defects of one kind, and returns them oldest first.
fn ElementHistory.take_open(edit self, kind: Kind) -> List<Defect> {
  claim result == (old @defects).filter(defect => defect.kind == kind and defect.is_open())
  claim @defects == (old @defects).filter(defect => not (defect.kind == kind and defect.is_open()))
  claim every tally: Tally {
    tally.of_defects(@defects) + tally.of_defects(result) == tally.of_defects(old @defects)
  }

  var open = List<Defect>()
  for defect in replace(edit @defects, []) {
    if defect.kind == kind and defect.is_open() { open.push(defect) } else { @defects.push(defect) }
  }

  open
}

// How many of the numbers in `first..next` a tally counts.
spec fn numbered(tally: Tally, first: Int, next: Int) -> Int {
  if tally is :defects_numbered(id) and first <= id < next { 1 } else { 0 }
}

spec fn recorded(tally: Tally, date: time.Date, findings: [Finding]) -> Int {
  findings.sum(finding => tally.of_finding(date, finding))
}

// Returns the defect that a finding is. `sources` are the known ones it continues, oldest first.
fn defect_for(
  finding: Finding,
  visit: Visit,
  take sources: List<Defect>,
  edit next_id: Id,
) -> Defect {
  claim next_id >= old next_id
  claim every tally: Tally {
    tally.of_defect(result)
      == tally.of_defects(old sources)
        + numbered(tally, old next_id, next_id)
        + tally.of_finding(visit.date, finding)
  }

  if sources.is_empty() {
    next_id += 1
    return Defect(next_id - 1, visit.date, finding)
  }

  var oldest = sources.remove(0)
  oldest.record_finding(visit.date, visit.examined, finding, sources)
  oldest
}

// Returns a defect for each of the visit's findings, given the known defects that each continues.
fn defects_for(visit: Visit, take sources: List<List<Defect>>, edit next_id: Id) -> List<Defect> {
  require sources.size == visit.findings.size
  claim next_id >= old next_id
  claim every tally: Tally {
    tally.of_defects(result)
      == (old sources).sum(known => tally.of_defects(known))
        + numbered(tally, old next_id, next_id)
        + recorded(tally, visit.date, visit.findings)
  }

  var found = List<Defect>()
  for index, known in take sources {
    invariant next_id >= old next_id
    invariant every tally: Tally {
      tally.of_defects(found)
        == (old sources)[..index].sum(done => tally.of_defects(done))
          + numbered(tally, old next_id, next_id)
          + recorded(tally, visit.date, visit.findings[..index])
    }

    found.push(defect_for(visit.findings[index], visit, known, edit next_id))
  }

  found
}

// Returns the open defects that each finding continues, and the rest, with their absence recorded.
fn share_out(
  take open: List<Defect>,
  visit: Visit,
  matches: Matches,
) -> (List<List<Defect>>, List<Defect>) {
  claim result.0.size == visit.findings.size
  claim every tally: Tally {
    result.0.sum(known => tally.of_defects(known)) + tally.of_defects(result.1)
      == tally.of_defects(old open)
  }

  tied = Set.of(matches.rivals.map(rival => rival.defect))
  var sources = List.filled(visit.findings.size, List<Defect>()), absent = List<Defect>()
  for index, defect in take open {
    invariant every tally: Tally {
      sources.sum(known => tally.of_defects(known)) + tally.of_defects(absent)
        == tally.of_defects((old open)[..index])
    }

    match matches.fates[index] {
      :matched(finding) | :absorbed(finding) => sources[finding].push(defect)
      :unmatched => {
        var missing = defect
        missing.record_absence(visit.date, visit.examined, tied.has(index))
        absent.push(missing)
      }
    }
  }

  (sources, absent)
}

// Puts the open defects back, and adds the new ones, once matching has decided which is which.
fn ElementHistory.apply(
  edit self,
  take open: List<Defect>,
  visit: Visit,
  matches: Matches,
  edit next_id: Id,
) {
  claim next_id >= old next_id
  claim every tally: Tally {
    tally.of_defects(@defects)
      == tally.of_defects(old @defects)
        + tally.of_defects(old open)
        + numbered(tally, old next_id, next_id)
        + recorded(tally, visit.date, visit.findings)
  }

  open_ids = open.map(defect => defect.id)
  (sources, absent) = share_out(open, visit, matches)
  found = defects_for(visit, sources, edit next_id)
  for rival in matches.rivals.sorted_by(rival => (rival.defect, rival.finding)) {
    @doubts.push(Doubt {
      date: visit.date,
      defect: open_ids[rival.defect],
      finding: visit.findings[rival.finding],
      listed_as: found[rival.finding].id,
      is_merged: matches.fates[rival.defect] == :absorbed(rival.finding),
    })
  }

  @defects.append(absent)
  @defects.append(found)
  @defects.sort_by(defect => defect.id)
}

fn ElementHistory.add_visit(
  edit self,
  take visit: Visit,
  tolerance: Millimetres,
  edit next_id: Id,
) {
  proved require every finding in visit.findings { finding.kind == visit.kind }
  claim next_id >= old next_id
  claim every tally: Tally {
    tally.of_defects(@defects)
      == tally.of_defects(old @defects)
        + numbered(tally, old next_id, next_id)
        + recorded(tally, old visit.date, old visit.findings)
  }

  open = @take_open(visit.kind)
  visit.findings =
    pieces.join(visit.findings, open.map(defect => defect.stretch), visit.examined, tolerance)
  prove every finding in visit.findings { finding.kind == visit.kind }
  prove every tally: Tally {
    recorded(tally, visit.date, visit.findings) == recorded(tally, visit.date, old visit.findings)
  } by {
    all_or_nothing(tally, visit.date, visit.kind, visit.findings)
    all_or_nothing(tally, visit.date, visit.kind, old visit.findings)
  }

  matches = matching.match_up(
    open.map(defect => Outline { stretch: defect.stretch, size: defect.size }),
    visit.findings.map(finding => Outline { stretch: finding.stretch, size: finding.size }),
    visit.examined,
    tolerance,
  )

  @apply(open, visit, matches, edit next_id)
}

// A tally counts all of the findings of one kind and date, or none of them.
proof fn all_or_nothing(tally: Tally, date: time.Date, kind: Kind, findings: [Finding]) {
  require every finding in findings { finding.kind == kind }
  claim recorded(tally, date, findings)
    == if tally == :size_recorded(kind, date) { findings.sum(finding => finding.size) } else { 0 }
}

fn ElementHistory.add_inspection(
  edit self,
  date: time.Date,
  element: Element,
  tolerance: Millimetres,
  edit next_id: Id,
) {
  claim next_id >= old next_id
  claim every tally: Tally {
    tally.of_defects(@defects)
      == tally.of_defects(old @defects)
        + numbered(tally, old next_id, next_id)
        + recorded(tally, date, element.findings)
  }

  for kind in Kind.all {
    @add_visit(Visit.of(date, kind, element), tolerance, edit next_id)
  }

  for defect in @defects {
    if defect.updated_on() != date { continue }
    @remarks[(defect.id, date)] = remarks.on_latest(defect, @defects, @coverage, tolerance)
  }

  @coverage[date] = element.examined
}

spec fn in_histories(tally: Tally, histories: [ElementHistory]) -> Int {
  histories.sum(history => tally.of_defects(history.defects))
}

spec fn in_elements(tally: Tally, date: time.Date, elements: [Element]) -> Int {
  elements.sum(element => recorded(tally, date, element.findings))
}

spec fn in_file(tally: Tally, inspection: Inspection) -> Int {
  in_elements(tally, inspection.date, inspection.elements)
}

// Adds an inspection to the history of every element, whether or not it's in the file.
fn add_to_all(
  edit histories: Map<Text, ElementHistory>,
  inspection: Inspection,
  tolerance: Millimetres,
  edit next_id: Id,
) {
  proved require inspection.has_distinct_elements()
  claim next_id >= old next_id
  claim every tally: Tally {
    in_histories(tally, histories.values())
      == in_histories(tally, (old histories).values())
        + numbered(tally, old next_id, next_id)
        + in_file(tally, inspection)
  }

  var inspected = Map<Text, Element>()
  for index, element in inspection.elements {
    invariant every key, _ in inspected {
      histories.has(key)
        and any done in inspection.elements[..index] { inspections.name_key(done.name) == key }
    }

    invariant every tally: Tally {
      in_histories(tally, histories.values()) == in_histories(tally, (old histories).values())
    }

    invariant every tally: Tally {
      in_elements(tally, inspection.date, inspected.values())
        == in_elements(tally, inspection.date, inspection.elements[..index])
    }

    key = inspections.name_key(element.name)
    inspected[key] = element
    if not histories.has(key) { histories[key] = ElementHistory { name: element.name } }
  }

  for key, edit history in histories {
    invariant next_id >= old next_id
    invariant every left, _ in inspected { _rest.has(left) }
    invariant every tally: Tally {
      in_histories(tally, histories.values())
          + in_elements(tally, inspection.date, inspected.values())
        == in_histories(tally, (old histories).values())
          + numbered(tally, old next_id, next_id)
          + in_file(tally, inspection)
    }

    // An element that the file leaves out wasn't examined at all.
    element = inspected.swap_remove(key) else Element { name: history.name }
    history.add_inspection(inspection.date, element, tolerance, edit next_id)
  }
}

// The series has to be in order of date. Elements are returned in the order that they first appear.
pub fn track(series: [Inspection], tolerance: Millimetres) -> List<ElementHistory> {
  proved require every inspection in series { inspection.has_distinct_elements() }

  // For each kind and date, the histories hold just the size that was recorded.
  claim every kind: Kind {
    every date: time.Date {
      in_histories(:size_recorded(kind, date), result)
        == series.sum(inspection => in_file(:size_recorded(kind, date), inspection))
    }
  }

  // No defect is there twice.
  claim every id: Id { in_histories(:defects_numbered(id), result) <= 1 }

  var histories = Map<Text, ElementHistory>(), next_id = 1
  for index, inspection in series {
    invariant next_id >= 1
    invariant every tally: Tally {
      in_histories(tally, histories.values())
        == numbered(tally, 1, next_id) + series[..index].sum(done => in_file(tally, done))
    }

    add_to_all(edit histories, inspection, tolerance, edit next_id)
  }

  histories.values()
}
