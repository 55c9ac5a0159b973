// What the report says of recorded repairs.
part of report

type RepairLog { by_defect: Map<Id, List<Applied>> = Map() }

fn RepairLog.new(elements: [ElementHistory]) -> RepairLog {
  var log = RepairLog {}
  for element in elements {
    for applied in element.repairs {
      if applied.defect() is some(id) { log.by_defect.get_or_insert(id, []).push(applied) }
    }
  }

  log
}

// Returns the repairs that cover or partly cover a defect, in order.
fn RepairLog.of_defect(self, id: Id) -> [Applied] { @by_defect.get(id) else [] }

// Whether the defect, or any that it has absorbed, has had a partial repair.
fn RepairLog.is_partly_repaired(self, defect: Defect) -> Bool {
  family(defect).any(id => @of_defect(id).any(applied => applied.effect is :partial(_)))
}
