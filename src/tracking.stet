// Follows every defect through a series of inspections.
import time
import ./defects { Coverage, Defect, Id, Tally }
import ./inspections { Element, Finding, Inspection, Kind, Repair }
import ./matching { Known, Matches, Outline }
import ./pairing { Link }
import ./pieces
import ./marks { Mark }
import ./repairs
import ./returned_damage { Returns }
import ./stretches { Millimetres, Stretch }

// A match that the report doesn't use, though it's as plausible as what the report says.
pub data Doubt {
  date: time.Date,
  defect: Id,
  finding: Finding,
  listed_as: Id,    // the defect whose history has that finding
  is_merged: Bool,  // The report has the defect as part of that finding, and not as all of it.
}

pub data ElementHistory {
  name: Text,
  // Oldest first. One that was absorbed is inside the history of the defect that absorbed it.
  defects: List<Defect> = [],
  doubts: List<Doubt> = [],
  repairs: List<repairs.Applied> = [],  // in the order that they were applied
  returns: Returns = Map(),
  marks: Map<(Id, time.Date), List<Mark>> = Map(),
  coverage: Coverage = Map(),
}

// The date of the element's latest replacement.
fn ElementHistory.replaced_on(self) -> time.Date? {
  @repairs.last_where(applied => applied.repair.work is :replacement)?.repair.date
}

// Leaves out the defects from before a replacement. They come first in `all`, which is oldest
// first, and no later inspection has recorded them.
fn found_since(replaced_on: time.Date?, all: [Defect]) -> [Defect] {
  date = replaced_on else return all
  all[all.partition_point(defect => defect.recorded_on <= date)..]
}

// What one inspection recorded of one kind of defect on one element.
type Visit { date: time.Date, kind: Kind, examined: [Stretch], findings: List<Finding> }

fn Visit.of(date: time.Date, kind: Kind, element: Element) -> Visit {
  findings = element.findings.filter(finding => finding.kind == kind)
  Visit { date, kind, examined: element.examined, findings }
}

// Whether a finding of this kind could be the defect. It could be one that's presumed repaired,
// since that may only have been overlooked.
fn is_tracked(defect: Defect, kind: Kind) -> Bool { defect.kind == kind and not defect.is_covered }

// Removes the tracked defects of one kind, and returns them oldest first.
fn ElementHistory.take_tracked(edit self, kind: Kind) -> List<Defect> {
  claim result == (old @defects).filter(defect => is_tracked(defect, kind))
  claim @defects == (old @defects).filter(defect => not is_tracked(defect, kind))
  claim every tally: Tally {
    tally.of_defects(@defects) + tally.of_defects(result) == tally.of_defects(old @defects)
  }

  var tracked = List<Defect>()
  for defect in replace(edit @defects, []) {
    if is_tracked(defect, kind) { tracked.push(defect) } else { @defects.push(defect) }
  }

  tracked
}

// How many of the numbers in `first..next` a tally counts.
spec fn numbered(tally: Tally, first: Int, next: Int) -> Int {
  if tally is :defects_numbered(id) and first <= id < next { 1 } else { 0 }
}

spec fn recorded(tally: Tally, date: time.Date, findings: [Finding]) -> Int {
  findings.sum(finding => tally.of_finding(date, finding))
}

// Whether `defect` is a finding that continues all of `sources`, or is new if there are none.
spec fn stands_for(defect: Defect, finding: Finding, date: time.Date, sources: [Defect]) -> Bool {
  if sources.size == 0 {
    return defect.kind == finding.kind
      and defect.recorded_on == date
      and defect.history == [defects.Entry { date, event: :first_seen(finding) }]
  }

  defect.kind == sources[0].kind
    and every known in sources { defect.has_found(known, date, finding) }
}

// Returns the defect that a finding is. `sources` are the known ones it continues, oldest first.
fn defect_for(
  finding: Finding,
  visit: Visit,
  take sources: List<Defect>,
  edit next_id: Id,
) -> Defect {
  proved require every known in sources { not known.is_covered }
  claim stands_for(result, finding, visit.date, old sources)
  claim next_id >= old next_id
  claim every tally: Tally {
    tally.of_defect(result)
      == tally.of_defects(old sources)
        + numbered(tally, old next_id, next_id)
        + tally.of_finding(visit.date, finding)
  }

  if sources.is_empty() {
    next_id += 1
    return Defect(next_id - 1, visit.date, finding)
  }

  var oldest = sources.remove(0)
  oldest.record_finding(visit.date, visit.examined, finding, sources)
  oldest
}

// Returns a defect for each of the visit's findings, given the known defects that each continues.
fn defects_for(visit: Visit, take sources: List<List<Defect>>, edit next_id: Id) -> List<Defect> {
  require sources.size == visit.findings.size
  proved require every known in sources {
    every defect in known { not defect.is_covered }
  }

  claim result.size == visit.findings.size
  claim every index, defect in result {
    stands_for(defect, visit.findings[index], visit.date, (old sources)[index])
  }

  claim next_id >= old next_id
  claim every tally: Tally {
    tally.of_defects(result)
      == (old sources).sum(known => tally.of_defects(known))
        + numbered(tally, old next_id, next_id)
        + recorded(tally, visit.date, visit.findings)
  }

  var found = List<Defect>()
  for index, known in take sources {
    invariant found.size == index and next_id >= old next_id
    invariant every tally: Tally {
      tally.of_defects(found)
        == (old sources)[..index].sum(done => tally.of_defects(done))
          + numbered(tally, old next_id, next_id)
          + recorded(tally, visit.date, visit.findings[..index])
    }

    found.push(defect_for(visit.findings[index], visit, known, edit next_id))
  }

  found
}

// Whether `after` is `before` once no finding was matched to it. One that's presumed repaired stays
// as it is, unless it lost a tie.
spec fn is_left_over(
  after: Defect,
  before: Defect,
  visit: Visit,
  earlier: Coverage,
  tolerance: Int,
  lost_tie: Bool,
) -> Bool {
  if not before.is_open() and not lost_tie { return after == before }
  after.has_missed(before, visit.date, visit.examined, earlier, tolerance, lost_tie)
}

// Whether the tracked defect at `index` is among its finding's sources, or else is marked as
// absent.
spec fn is_shared_out(
  defect: Defect,
  index: Int,
  visit: Visit,
  matches: Matches,
  earlier: Coverage,
  tolerance: Int,
  sources: [List<Defect>],
  absent: [Defect],
) -> Bool {
  fate = matches.fates.get(index) else return false
  match fate {
    :matched(finding) | :absorbed(finding) =>
      finding < sources.size and sources[finding].has(defect)
    :unmatched => any after in absent {
      is_left_over(after, defect, visit, earlier, tolerance, matches.is_tied(index))
    }
  }
}

// Returns the tracked defects that each finding continues, and the rest, with their absence
// recorded.
fn share_out(
  take tracked: List<Defect>,
  visit: Visit,
  matches: Matches,
  earlier: Coverage,
  tolerance: Millimetres,
) -> (List<List<Defect>>, List<Defect>) {
  claim result.0.size == visit.findings.size
  claim every index, defect in old tracked {
    is_shared_out(defect, index, visit, matches, earlier, tolerance, result.0, result.1)
  }

  claim every known in result.0 {
    every defect in known { (old tracked).has(defect) }
  }

  claim every tally: Tally {
    result.0.sum(known => tally.of_defects(known)) + tally.of_defects(result.1)
      == tally.of_defects(old tracked)
  }

  tied = Set.of(matches.ties.map(tie => tie.defect))
  var sources = List.filled(visit.findings.size, List<Defect>()), absent = List<Defect>()
  for index, defect in take tracked {
    invariant every done in 0..index {
      is_shared_out((old tracked)[done], done, visit, matches, earlier, tolerance, sources, absent)
    }

    invariant every known in sources {
      every source in known { (old tracked).has(source) }
    }

    invariant every tally: Tally {
      sources.sum(known => tally.of_defects(known)) + tally.of_defects(absent)
        == tally.of_defects((old tracked)[..index])
    }

    match matches.fates[index] {
      :matched(finding) | :absorbed(finding) => sources[finding].push(defect)
      :unmatched => {
        var missing = defect
        if missing.is_open() or tied.has(index) {
          missing.record_absence(visit.date, visit.examined, earlier, tolerance, tied.has(index))
        }

        absent.push(missing)
      }
    }
  }

  (sources, absent)
}

spec fn Doubt.reports(self, tie: Link, tracked: [Defect], visit: Visit) -> Bool {
  @date == visit.date
    and @defect == tracked.get(tie.defect)?.id
    and @finding == visit.findings.get(tie.finding)
}

// Puts the tracked defects back, and adds the new ones, once matching has decided which is which.
fn ElementHistory.apply(
  edit self,
  take tracked: List<Defect>,
  visit: Visit,
  matches: Matches,
  tolerance: Millimetres,
  edit next_id: Id,
) {
  proved require matches.fates.size == tracked.size
  proved require every defect in tracked { defect.kind == visit.kind and not defect.is_covered }

  // Each tracked defect meets the fate that matching gave it, and no other defect is touched.
  claim every index, before in old tracked {
    any after in @defects {
      after.kind == before.kind and match matches.fates[index] {
        :matched(finding) | :absorbed(finding) => finding < visit.findings.size
          and after.has_found(before, visit.date, visit.findings[finding])
        :unmatched =>
          is_left_over(after, before, visit, old @coverage, tolerance, matches.is_tied(index))
      }
    }
  }

  claim every defect in old @defects { @defects.has(defect) }
  claim identical(@coverage, old @coverage)

  // Every tie is added to the doubts, nothing else is, and no earlier one is dropped.
  claim (old @doubts).is_prefix_of(@doubts)
  claim @doubts.size == (old @doubts).size + matches.ties.size
  claim every tie in matches.ties {
    any doubt in @doubts { doubt.reports(tie, old tracked, visit) }
  }

  claim every at in (old @doubts).size..@doubts.size {
    any tie in matches.ties { @doubts[at].reports(tie, old tracked, visit) }
  }

  claim next_id >= old next_id
  claim every tally: Tally {
    tally.of_defects(@defects)
      == tally.of_defects(old @defects)
        + tally.of_defects(old tracked)
        + numbered(tally, old next_id, next_id)
        + recorded(tally, visit.date, visit.findings)
  }

  tracked_ids = tracked.map(defect => defect.id)
  (sources, absent) = share_out(tracked, visit, matches, @coverage, tolerance)
  found = defects_for(visit, sources, edit next_id)
  for tie in matches.ties.sorted_by(tie => (tie.defect, tie.finding)) {
    @doubts.push(Doubt {
      date: visit.date,
      defect: tracked_ids[tie.defect],
      finding: visit.findings[tie.finding],
      listed_as: found[tie.finding].id,
      is_merged: matches.fates[tie.defect] == :absorbed(tie.finding),
    })
  }

  @defects.append(absent)
  @defects.append(found)
  @defects.sort_by(defect => defect.id)
}

// Whether `after` is what an inspection may make of the tracked defect `before`. It's only found if
// somebody looked at it, as a finding of its own kind within the tolerance, and is only closed if
// all of it and its surroundings were examined. If it's presumed repaired, it may stay as it is.
spec fn follows(
  after: Defect,
  before: Defect,
  date: time.Date,
  examined: [Stretch],
  earlier: Coverage,
  tolerance: Int,
) -> Bool {
  if not before.is_open() and after == before { return true }
  after.kind == before.kind and match after.latest() {
    :found_again(reading) => after.has_found(before, date, reading.finding)
      and reading.finding.kind == before.kind
      and stretches.looked_at_any(examined, before.stretch)
      and before.stretch.is_near_spec(reading.finding.stretch, tolerance)
    else => after.has_missed(
      before,
      date,
      examined,
      earlier,
      tolerance,
      lost_tie: after.latest() is :contested,
    )
  }
}

fn as_known(defect: Defect) -> Known {
  claim result.stretch == defect.stretch and result.size == defect.baseline.size
  claim result.is_presumed_repaired == (defect.latest() is :presumed_repaired)

  is_presumed_repaired = defect.latest() is :presumed_repaired
  Known { stretch: defect.stretch, size: defect.baseline.size, is_presumed_repaired }
}

fn ElementHistory.add_visit(
  edit self,
  take visit: Visit,
  tolerance: Millimetres,
  edit next_id: Id,
) {
  proved require every finding in visit.findings { finding.kind == visit.kind }
  claim every before in old @defects {
    if before.kind == visit.kind and not before.is_covered {
      any after in @defects {
        follows(after, before, visit.date, visit.examined, old @coverage, tolerance)
      }
    } else {
      @defects.has(before)
    }
  }

  // What's applied is matching's answer for just these defects and findings, so its claims on
  // mergers and ties hold of the histories. The only other ties are those that joining found.
  claim before ElementHistory.apply(tracked: known, visit: joined, matches: applied) {
    answer = matching.match_up(
      known.map(defect => as_known(defect)),
      joined.findings.map(finding => Outline { stretch: finding.stretch, size: finding.size }),
      old visit.examined,
      tolerance,
    )
    joining = pieces.join(
      old visit.findings,
      known.map(defect => defect.stretch),
      old visit.examined,
      tolerance,
    )
    joined.findings == joining.findings and applied.adds_just(answer, joining.ties)
  }

  // No doubt comes from anywhere else.
  claim any ElementHistory.apply(matches: applied) returned _ {
    @doubts.size == (old @doubts).size + applied.ties.size
  }

  claim (old @doubts).is_prefix_of(@doubts)
  claim identical(@coverage, old @coverage)
  claim next_id >= old next_id
  claim every tally: Tally {
    tally.of_defects(@defects)
      == tally.of_defects(old @defects)
        + numbered(tally, old next_id, next_id)
        + recorded(tally, old visit.date, old visit.findings)
  }

  tracked = @take_tracked(visit.kind)
  pieces.Joined { findings, ties } =
    pieces.join(visit.findings, tracked.map(defect => defect.stretch), visit.examined, tolerance)
  visit.findings = findings
  prove every tally: Tally {
    recorded(tally, visit.date, visit.findings) == recorded(tally, visit.date, old visit.findings)
  }

  var matches = matching.match_up(
    tracked.map(defect => as_known(defect)),
    visit.findings.map(finding => Outline { stretch: finding.stretch, size: finding.size }),
    visit.examined,
    tolerance,
  )

  matches.add_ties(ties)
  @apply(tracked, visit, matches, tolerance, edit next_id)
}

// Whether `after` is what an inspection makes of the covered defect `before`. It's never found or
// absorbed, and is only repaired once all of it and its surroundings were examined.
spec fn follows_repair(
  after: Defect,
  before: Defect,
  date: time.Date,
  examined: [Stretch],
  earlier: Coverage,
  tolerance: Int,
) -> Bool {
  if before.is_repaired() { return after == before }
  after.has_missed(before, date, examined, earlier, tolerance, lost_tie: false)
}

// Adds an inspection to each covered defect whose repair hasn't been checked yet.
fn check_repairs(
  edit known: List<Defect>,
  date: time.Date,
  examined: [Stretch],
  earlier: Coverage,
  tolerance: Millimetres,
) {
  claim known.size == old known.size
  claim every index, before in old known {
    if before.is_covered {
      follows_repair(known[index], before, date, examined, earlier, tolerance)
    } else {
      known[index] == before
    }
  }

  claim every tally: Tally { tally.of_defects(known) == tally.of_defects(old known) }

  for edit defect in known {
    if defect.is_covered and not defect.is_repaired() {
      defect.record_absence(date, examined, earlier, tolerance, lost_tie: false)
    }
  }
}

// Whether an inspection has applied its repairs and then followed every defect, kept the doubts,
// and noted what it examined.
spec fn is_carried_on(
  now: ElementHistory,
  was: ElementHistory,
  date: time.Date,
  examined: [Stretch],
  repairs_done: [Repair],
  tolerance: Int,
) -> Bool {
  is_noted = every day: time.Date {
    if day == date {
      now.coverage.get(day) == examined
    } else {
      now.coverage.get(day) == was.coverage.get(day)
    }
  }

  is_noted and was.doubts.is_prefix_of(now.doubts) and every known in was.defects {
    before = repairs.after(repairs_done, known, tolerance)
    any after in now.defects {
      if before.is_covered {
        follows_repair(after, before, date, examined, was.coverage, tolerance)
      } else {
        follows(after, before, date, examined, was.coverage, tolerance)
      }
    }
  }
}

// Growth is never counted across a replacement. At the inspection that lists one, every known
// defect is covered, and a covered one stays so, is never recorded again and keeps its rates. Even
// then it isn't newly closed where nobody looked.
pub proof fn replacement_ends_growth(
  now: ElementHistory,
  was: ElementHistory,
  date: time.Date,
  examined: [Stretch],
  repairs_done: [Repair],
  tolerance: Int,
) {
  require is_carried_on(now, was, date, examined, repairs_done, tolerance)
  claim every known in was.defects {
    if known.is_covered or any repair in repairs_done { repair.work is :replacement } {
      any after in now.defects {
        after.id == known.id
          and after.is_covered
          and after.recorded_on == known.recorded_on
          and after.trend == known.trend
          and (after.is_open()
            or known.is_repaired()
            or stretches.looked_at_all(examined, known.stretch))
      }
    }
  }
}

// Goes through the entries that the inspection on `date` has just added.
fn ElementHistory.note_returns_and_marks(edit self, date: time.Date, tolerance: Millimetres) {
  replaced_on = @replaced_on()
  present = found_since(replaced_on, @defects)
  sites = returned_damage.repair_sites(present)
  for defect in @defects {
    if defect.updated_on() != date { continue }
    back = returned_damage.back_in(defect, sites, tolerance)
    for covered in back { returned_damage.record(edit @returns, covered, defect) }
    @marks[(defect.id, date)] =
      marks.on_latest(defect, present, back, @coverage, replaced_on, tolerance)
  }

  // An absorbed defect has no entry for this date, but its mark still bears on the merger's rates.
  for doubt in @doubts[@doubts.partition_point(doubt => doubt.date < date)..] {
    for id in [doubt.defect, doubt.listed_as] {
      @marks.get_or_insert((id, date), []).push_unique(:ambiguous)
    }
  }
}

fn ElementHistory.add_inspection(
  edit self,
  date: time.Date,
  element: Element,
  tolerance: Millimetres,
  edit next_id: Id,
) {
  claim is_carried_on(self, old self, date, element.examined, element.repairs, tolerance)
  claim next_id >= old next_id
  claim every tally: Tally {
    tally.of_defects(@defects)
      == tally.of_defects(old @defects)
        + numbered(tally, old next_id, next_id)
        + recorded(tally, date, element.findings)
  }

  @repairs.append(repairs.apply_all(element.repairs, edit @defects, tolerance))
  check_repairs(edit @defects, date, element.examined, @coverage, tolerance)
  for kind in Kind.all {
    @add_visit(Visit.of(date, kind, element), tolerance, edit next_id)
  }

  @note_returns_and_marks(date, tolerance)
  @coverage[date] = element.examined
}

spec fn in_histories(tally: Tally, histories: [ElementHistory]) -> Int {
  histories.sum(history => tally.of_defects(history.defects))
}

spec fn in_elements(tally: Tally, date: time.Date, elements: [Element]) -> Int {
  elements.sum(element => recorded(tally, date, element.findings))
}

spec fn in_file(tally: Tally, inspection: Inspection) -> Int {
  in_elements(tally, inspection.date, inspection.elements)
}

// What a file lists as examined of the element with this key, which is nothing if it's left out.
spec fn examined_in(elements: [Element], key: Str) -> [Stretch] {
  elements.first_where(element => inspections.name_key(element.name) == key)?.examined else []
}

spec fn repairs_in(elements: [Element], key: Str) -> [Repair] {
  elements.first_where(element => inspections.name_key(element.name) == key)?.repairs else []
}

// Adds an inspection to the history of every element, whether or not it's in the file. `earlier`
// are the inspections before it.
fn add_to_all(
  edit histories: Map<Text, ElementHistory>,
  inspection: Inspection,
  earlier: [Inspection],
  tolerance: Millimetres,
  edit next_id: Id,
) {
  proved require inspection.has_distinct_elements()
  claim every key, was in old histories {
    histories.get(key) is some(now)
      and is_carried_on(
        now,
        was,
        inspection.date,
        examined_in(inspection.elements, key),
        repairs_in(inspection.elements, key),
        tolerance,
      )
  }

  // What was examined is noted for a new element too, since closing its defects depends on that.
  claim every key, now in histories {
    now.coverage.get(inspection.date) == examined_in(inspection.elements, key)
  }

  claim next_id >= old next_id
  claim every tally: Tally {
    in_histories(tally, histories.values())
      == in_histories(tally, (old histories).values())
        + numbered(tally, old next_id, next_id)
        + in_file(tally, inspection)
  }

  var inspected = Map<Text, Element>()
  for index, element in inspection.elements {
    invariant every key, was in old histories {
      histories.has(key) and identical(histories[key], was)
    }

    invariant every done in inspection.elements[..index] {
      inspected.get(inspections.name_key(done.name)) == done
    }

    invariant every key, _ in inspected {
      histories.has(key)
        and any done in inspection.elements[..index] { inspections.name_key(done.name) == key }
    }

    invariant every tally: Tally {
      in_histories(tally, histories.values()) == in_histories(tally, (old histories).values())
    }

    invariant every tally: Tally {
      in_elements(tally, inspection.date, inspected.values())
        == in_elements(tally, inspection.date, inspection.elements[..index])
    }

    key = inspections.name_key(element.name)
    inspected[key] = element
    if not histories.has(key) {
      // The earlier files left it out, so they examined none of it.
      coverage: Coverage = Map.of(earlier, done => (done.date, List<Stretch>()))
      histories[key] = ElementHistory { name: element.name, coverage }
    }
  }

  spec listed = inspected
  prove every key, _ in histories {
    (listed.get(key)?.examined else []) == examined_in(inspection.elements, key)
      and (listed.get(key)?.repairs else []) == repairs_in(inspection.elements, key)
  }

  for key, edit history in histories {
    invariant every name, was in old histories {
      histories.get(name) is some(now)
        and if _rest.has(name) {
          identical(now, was) and inspected.get(name) == listed.get(name)
        } else {
          is_carried_on(
            now,
            was,
            inspection.date,
            examined_in(inspection.elements, name),
            repairs_in(inspection.elements, name),
            tolerance,
          )
        }
    }

    invariant every name, now in histories {
      if _rest.has(name) {
        inspected.get(name) == listed.get(name)
      } else {
        now.coverage.get(inspection.date) == examined_in(inspection.elements, name)
      }
    }

    invariant next_id >= old next_id
    invariant every left, _ in inspected { _rest.has(left) }
    invariant every tally: Tally {
      in_histories(tally, histories.values())
          + in_elements(tally, inspection.date, inspected.values())
        == in_histories(tally, (old histories).values())
          + numbered(tally, old next_id, next_id)
          + in_file(tally, inspection)
    }

    // An element that the file leaves out wasn't examined at all.
    element = inspected.swap_remove(key) else Element { name: history.name }
    history.add_inspection(inspection.date, element, tolerance, edit next_id)
  }
}

// The series has to be in order of date. Elements are returned in the order that they first appear.
pub fn track(series: [Inspection], tolerance: Millimetres) -> List<ElementHistory> {
  proved require every inspection in series { inspection.has_distinct_elements() }

  // Each inspection is added once, in order.
  claim add_to_all.calls.size == series.size
  claim before add_to_all(inspection: added, tolerance: used) {
    series.get(add_to_all.calls.size) == added and used == tolerance
  }

  // For each kind and date, the histories hold just the size that was recorded.
  claim every kind: Kind {
    every date: time.Date {
      in_histories(:size_recorded(kind, date), result)
        == series.sum(inspection => in_file(:size_recorded(kind, date), inspection))
    }
  }

  // No defect is there twice.
  claim every id: Id { in_histories(:defects_numbered(id), result) <= 1 }

  var histories = Map<Text, ElementHistory>(), next_id = 1
  for index, inspection in series {
    invariant next_id >= 1 and add_to_all.calls.size == index
    invariant every tally: Tally {
      in_histories(tally, histories.values())
        == numbered(tally, 1, next_id) + series[..index].sum(done => in_file(tally, done))
    }

    prove inspection.has_distinct_elements()
    add_to_all(edit histories, inspection, series[..index], tolerance, edit next_id)
  }

  histories.values()
}
