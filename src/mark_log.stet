// What the report says in brackets.
part of report

type MarkLog {
  by_line: Map<(Id, time.Date), List<Mark>> = Map(),
  lasting: Map<Id, List<Mark>> = Map(),  // from anywhere in a defect's past
}

fn MarkLog.new(elements: [ElementHistory]) -> MarkLog {
  var log = MarkLog {}
  for element in elements {
    for (id, date), on_line in element.marks {
      if on_line.is_empty() { continue }
      log.by_line[(id, date)] = on_line
      for mark in on_line {
        if mark is :new_ground(_) | :ambiguous { log.lasting.get_or_insert(id, []).push(mark) }
      }
    }
  }

  // As on a line, `ambiguous` comes last.
  for _, edit lasting in log.lasting { lasting.sort_by(mark => mark is :ambiguous) }
  log
}

fn MarkLog.on_line(self, id: Id, date: time.Date) -> [Mark] { @by_line.get((id, date)) else [] }

// Returns the marks that still bear on the defect's overall rate.
fn MarkLog.lasting_on(self, id: Id) -> [Mark] { @lasting.get(id) else [] }

fn mark_text(mark: Mark) -> Text {
  match mark {
    :in_parts(count) => "in {count} parts"
    :absent_on(date) => "not there on {date}"
    :first_look => "stretch not fully examined before"
    :replaced_on(date) => "new since replacement on {date}"
    :new_ground(date) => "partly where nobody looked on {date}"
    :below_parts => "smaller than its parts"
    :near(ids) => "near {ids.map(name_of).join(", ")}"
    :overlooked(id, date) => "{name_of(id)} overlooked on {date}"
    :back(ids) => "back after repair of {ids.map(name_of).join(", ")}"
    :ambiguous => "ambiguous"
    :merged_into(id) => "merged into {name_of(id)}"
    :unseen => "unseen"
    :partly_repaired => "partly repaired"
    :repair_not_checked => "repair not checked"
  }
}

fn bracketed(all: [Mark]) -> Text { all.map(mark => " [{mark_text(mark)}]").join("") }
