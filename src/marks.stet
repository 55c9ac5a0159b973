// What the engineer should know before trusting a line of the report. A mark never changes a match.
import time
import ./defects { Coverage, Defect, Entry, Id, Reading }
import ./inspections { Finding }
import ./stretches { Millimetres, Stretch }

pub type Mark =
  | in_parts(Int)  // It was recorded in this many parts, which were joined.
  | absent_on(time.Date)  // It's new, and this is when its stretch was last examined.
  | first_look  // It may be old, since no earlier inspection examined all of its stretch.
  | replaced_on(time.Date)  // It's new since its element was replaced on this date.
  | new_ground(time.Date)  // It now reaches where nobody looked on the date its growth counts from.
  | below_parts  // A merger is smaller than its parts were, so one may have been repaired instead.
  | near(List<Id>)  // It appeared or vanished within the tolerance of these defects.
  | overlooked(Id, time.Date)  // This defect is in the finding, but was closed on that date.
  | back(List<Id>)  // The damage of these covered defects is back.
  | ambiguous  // It's on one side of a tie.
  // The rest are about the defect as it is now, so they're only in the lists at the report's top.
  | merged_into(Id)
  | unseen
  | partly_repaired
  | repair_not_checked

fn neighbors(
  defect: Defect,
  others: [Defect],
  tolerance: Millimetres,
  qualifies: fn(Defect) -> Bool,
) -> List<Mark> {
  var ids = List<Id>()
  for other in others {
    if other.kind == defect.kind
        and other.stretch.is_near(defect.stretch, tolerance)
        and qualifies(other) {
      ids.push(other.id)
    }
  }

  if ids.is_empty() { [] } else { [:near(ids)] }
}

fn origin(stretch: Stretch, earlier: Coverage, replaced_on: time.Date?) -> Mark {
  var mark: Mark = if replaced_on is some(day) { :replaced_on(day) } else { :first_look }
  for date, examined in earlier {
    // An inspection on the day of a replacement saw the old element.
    if replaced_on is some(day) and date <= day { continue }
    if stretch.is_wholly_in(examined) { mark = :absent_on(date) }
  }

  mark
}

fn parts_of(finding: Finding) -> List<Mark> {
  if finding.part_count > 1 { [:in_parts(finding.part_count)] } else { [] }
}

fn on_growth(reading: Reading, earlier: Coverage) -> List<Mark> {
  growth = reading.growth else return []
  if growth.amount < 0 and not reading.absorbed.is_empty() { return [:below_parts] }
  is_new_ground =
    growth.amount > 0 and not reading.finding.stretch.is_wholly_in(earlier[growth.since])
  if is_new_ground { [:new_ground(growth.since)] } else { [] }
}

fn overlooked(id: Id, earlier: [Entry]) -> List<Mark> {
  date = defects.closed_on(earlier) else return []
  [:overlooked(id, date)]
}

fn back_after(take covered: List<Id>) -> List<Mark> {
  if covered.is_empty() { [] } else { [:back(covered)] }
}

// Returns the marks on a defect's latest entry, but for `ambiguous`. `all` are the defects on its
// element since any replacement, `back` are those whose damage is back in that entry, and `earlier`
// covers the inspections before it.
pub fn on_latest(
  defect: Defect,
  all: [Defect],
  take back: List<Id>,
  earlier: Coverage,
  replaced_on: time.Date?,
  tolerance: Millimetres,
) -> List<Mark> {
  match defect.latest() {
    :first_seen(_) if earlier.is_empty() => []
    :first_seen(finding) if not back.is_empty() => parts_of(finding) + [:back(back)]
    :first_seen(finding) => parts_of(finding)
      + [origin(finding.stretch, earlier, replaced_on)]
      + neighbors(defect, all, tolerance, other => other.latest() is not :first_seen(_))
    :found_again(reading) => parts_of(reading.finding)
      + on_growth(reading, earlier)
      + overlooked(defect.id, defect.history[..defect.history.size - 1])
      + reading.absorbed.flat_map(part => overlooked(part.id, part.history))
      + back_after(back)
    :presumed_repaired => neighbors(defect, all, tolerance, other => other.is_open())
    :unseen | :partly_examined | :contested | :repair_checked => []
  }
}
