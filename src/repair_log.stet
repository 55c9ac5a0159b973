// What the report says of recorded repairs.
part of report

type RepairLog { by_defect: Map<Id, List<Applied>> = Map(), checked_on: Map<Id, time.Date> = Map() }

fn RepairLog.new(elements: [ElementHistory]) -> RepairLog {
  var log = RepairLog {}
  for element in elements {
    for applied in element.repairs {
      if applied.defect() is some(id) { log.by_defect.get_or_insert(id, []).push(applied) }
    }

    for defect in element.defects {
      if defect.is_repaired() { log.checked_on[defect.id] = defect.updated_on() }
    }
  }

  log
}

// Returns the repairs that cover or partly cover a defect, in order.
fn RepairLog.of_defect(self, id: Id) -> [Applied] { @by_defect.get(id) else [] }

// Whether the defect, or any that it has absorbed, has had a partial repair.
fn RepairLog.is_partly_repaired(self, defect: Defect) -> Bool {
  family(defect).any(id => @of_defect(id).any(applied => applied.effect is :partial(_)))
}

fn RepairLog.outcome(self, applied: Applied) -> Text {
  id = applied.defect() else return "covers no known defect"
  if applied.effect is :partial(_) { return "partial" }
  if @checked_on.get(id) is some(date) { "checked {date}" } else { "not checked" }
}

// Returns an element's rows for the REPAIRS section.
fn RepairLog.rows(self, element: ElementHistory) -> List<Row> {
  name = printf.replace_control_chars(element.name)
  ordered = element.repairs.sorted_by(applied => {
    repair = applied.repair
    (repair.date, repair.stretch.from, repair.stretch.to, applied.defect() else Int.max_value())
  })

  var rows = List<Row>()
  for applied in ordered {
    repair = applied.repair
    defect = applied.defect().map(name_of) else "-"
    place = "{repair.kind} at {repair.stretch}"
    rows.push([defect, name, "{repair.date}", place, @outcome(applied)])
  }

  rows
}
