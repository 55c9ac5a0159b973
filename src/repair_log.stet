// What the report says of recorded repairs and replacements.
part of report

type RepairLog {
  by_defect: Map<Id, List<Applied>> = Map(),
  checked_on: Map<Id, time.Date> = Map(),
  returns: Returns = Map(),
}

fn RepairLog.new(elements: [ElementHistory]) -> RepairLog {
  var log = RepairLog {}
  for element in elements {
    for applied in element.repairs {
      if applied.defect() is some(id) { log.by_defect.get_or_insert(id, []).push(applied) }
    }

    for defect in element.defects {
      if defect.is_repaired() { log.checked_on[defect.id] = defect.updated_on() }
    }

    for id, back in element.returns { log.returns[id] = back }
  }

  log
}

// Returns the repairs that cover or partly cover a defect, in order.
fn RepairLog.of_defect(self, id: Id) -> [Applied] { @by_defect.get(id) else [] }

// Whether the defect, or any that it has absorbed, has had a partial repair.
fn RepairLog.is_partly_repaired(self, defect: Defect) -> Bool {
  family(defect).any(id => @of_defect(id).any(applied => applied.effect is :partial(_)))
}

fn return_text(back: Return, repair: Repair) -> Text {
  text = "back as {name_of(back.id)} by {back.date}"
  amount = back.new_size else return text
  regrowth = Growth { amount, since: repair.date, until: back.date, is_at_least: true }
  "{text} ({rate_text(regrowth, back.kind)})"
}

fn RepairLog.outcome(self, applied: Applied) -> Text {
  id = applied.defect() else return "covers no known defect"
  if applied.effect is :partial(_) { return "partial" }
  if @returns.get(id) is some(back) { return return_text(back, applied.repair) }
  if @checked_on.get(id) is some(date) { "checked {date}" } else { "not checked" }
}

// Returns an element's rows for the REPAIRS section.
fn RepairLog.rows(self, element: ElementHistory) -> List<Row> {
  name = printf.replace_control_chars(element.name)
  ordered = element.repairs.sorted_by(
    applied => (applied.repair.rank(), applied.defect() else Int.max_value())
  )

  var rows = List<Row>()
  for applied in ordered {
    repair = applied.repair
    defect = applied.defect().map(name_of) else "-"
    place = match repair.work {
      :mending(kind, stretch) => "{kind} at {stretch}"
      :replacement => "element replaced"
    }

    rows.push([defect, name, "{repair.date}", place, @outcome(applied)])
  }

  rows
}

fn RepairLog.total(self) -> Text {
  came_back = @checked_on.count((id, _) => @returns.has(id))
  "{@checked_on.size} repaired ({came_back} came back)"
}
