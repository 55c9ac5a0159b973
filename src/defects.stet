// One defect's history. Only this module can add to it, so the rules on closing a defect and on
// counting its growth are all here.
import time
import ./growth { Growth }
import ./inspections { Finding, Kind }
import ./stretches { Millimetres, Stretch }

// Defects are numbered from 1 as they're first seen.
pub type Id = Int

// The stretches of an element that each inspection so far has examined, in order of date.
pub type Coverage = Map<time.Date, List<Stretch>>

// What one inspection showed of a defect.
pub type Event =
  | first_seen(Finding)
  | found_again(Reading)
  | unseen  // Nobody looked at any of its stretch.
  // It wasn't recorded, but nobody looked at some of its stretch or surroundings.
  | partly_examined
  | contested          // It lost a tie for a finding, so it may have been recorded.
  | presumed_repaired  // It wasn't recorded, and its stretch and surroundings were examined.
  | repair_checked     // A repair covers it, and its stretch and surroundings were examined since.

pub data Reading {
  finding: Finding,
  stretch_before: Stretch,  // the defect's last known stretch until this reading
  is_partial: Bool,         // Nobody looked at some of the defect's stretch.
  growth: Growth?,          // none if a partial reading is no larger than what was already known
  absorbed: List<Defect>,   // the other defects in a merger, with their histories
}

pub data Entry { date: time.Date, event: Event }

pub data Measurement { size: Int, date: time.Date }

// Growth up to the latest measurement, from the one before it and from the first.
pub data Trend { latest: Growth, overall: Growth }

pub type Defect {
  pub readonly id: Id,
  pub readonly kind: Kind,
  pub readonly stretch: Stretch,
  // What the next growth is counted from, which is the last full measurement. After a partly
  // examined merger, it's the total that the merger counted its defects as.
  pub readonly baseline: Measurement,
  pub readonly recorded_on: time.Date,  // when it was last recorded, even if only in part
  pub readonly first_size: Int,         // with the first sizes of all that it has absorbed
  pub readonly trend: Trend? = none,
  pub readonly is_covered: Bool = false,  // by a recorded repair
  pub readonly history: List<Entry>,
} where history.size > 0

// Something that can be added up over histories, to show that none of it is lost or counted twice.
pub type Tally = defects_numbered(Id) | size_recorded(Kind, time.Date)

pub spec fn Tally.of_id(self, id: Int) -> Int {
  if self is :defects_numbered(wanted) and wanted == id { 1 } else { 0 }
}

pub spec fn Tally.of_finding(self, date: time.Date, finding: Finding) -> Int {
  if self == :size_recorded(finding.kind, date) { finding.size } else { 0 }
}

// This takes in the histories of all that the defect has absorbed.
pub spec fn Tally.of_defect(self, defect: Defect) -> Int {
  @of_id(defect.id) + defect.history.sum(entry => @of_entry(entry))
}

spec fn Tally.of_entry(self, entry: Entry) -> Int {
  match entry.event {
    :first_seen(finding) => @of_finding(entry.date, finding)
    :found_again(reading) =>
      @of_finding(entry.date, reading.finding) + reading.absorbed.sum(part => @of_defect(part))
    :unseen | :partly_examined | :contested | :presumed_repaired | :repair_checked => 0
  }
}

pub spec fn Tally.of_defects(self, all: [Defect]) -> Int { all.sum(defect => @of_defect(defect)) }

pub fn Defect.new(id: Id, date: time.Date, finding: Finding) -> Defect {
  claim every tally: Tally {
    tally.of_defect(result) == tally.of_id(id) + tally.of_finding(date, finding)
  }

  Defect {
    id,
    kind: finding.kind,
    stretch: finding.stretch,
    baseline: Measurement { size: finding.size, date },
    recorded_on: date,
    first_size: finding.size,
    history: [Entry { date, event: :first_seen(finding) }],
  }
}

pub fn Defect.latest(self) -> read Event { @history[@history.size - 1].event }

// The date of the latest entry, which is the last inspection's unless the defect was closed before.
pub fn Defect.updated_on(self) -> time.Date { @history[@history.size - 1].date }

// Whether the last inspection left all or some of where the defect may be unexamined.
pub fn Defect.is_unseen(self) -> Bool {
  match @latest() {
    :unseen | :partly_examined => true
    :found_again(reading) => reading.is_partial
    :first_seen(_) | :contested | :presumed_repaired | :repair_checked => false
  }
}

pub fn Defect.is_open(self) -> Bool { @latest() is not :presumed_repaired | :repair_checked }

pub fn Defect.is_repaired(self) -> Bool { @latest() is :repair_checked }

pub spec fn Defect.as_covered(self) -> Defect { Defect { ..self, is_covered: true } }

// Notes that a repair covers the defect. No finding can be added to its history after that.
pub fn Defect.cover(edit self) {
  claim self == (old self).as_covered()
  claim every tally: Tally { tally.of_defect(self) == tally.of_defect(old self) }

  @is_covered = true
}

// The date when the defect was last presumed repaired, if that was after the last finding in these
// entries of its history.
pub fn closed_on(entries: [Entry]) -> time.Date? {
  last = try entries.last_where(
    entry => entry.event is :first_seen(_) | :found_again(_) | :presumed_repaired
  )
  if last.event is :presumed_repaired { last.date } else { none }
}

// The largest size that a history has recorded at or since its last full measurement.
spec fn most_recorded(history: [Entry]) -> Int {
  last = history.last() else return Int.min_value()
  earlier = most_recorded(history[..history.size - 1])
  match last.event {
    :first_seen(finding) => finding.size
    :found_again(reading) if reading.is_partial => max(reading.finding.size, earlier)
    :found_again(reading) => reading.finding.size
    :unseen | :partly_examined | :contested | :presumed_repaired | :repair_checked => earlier
  }
}

spec fn Defect.size_in_merger(self) -> Int { max(@baseline.size, most_recorded(@history)) }

// What a merger counts the defect as. That's its baseline, unless a partial
// measurement has shown more since. Of equal ones it's the latest.
pub fn Defect.in_merger(self) -> Measurement {
  claim result.size == @size_in_merger()

  var largest = @baseline
  for at, entry in reverse @history {
    invariant max(largest.size, most_recorded(@history[..at])) == @size_in_merger()

    (size, is_partial) = match entry.event {
      :first_seen(finding) => (finding.size, false)
      :found_again(reading) => (reading.finding.size, reading.is_partial)
      :unseen | :partly_examined | :contested | :presumed_repaired | :repair_checked => continue
    }

    if size > largest.size { largest = Measurement { size, date: entry.date } }
    if not is_partial { break }
  }

  largest
}

// The size that growth counts from when the defect is found again, having absorbed these.
spec fn Defect.size_with(self, absorbed: [Defect]) -> Int {
  if absorbed.size == 0 { return @baseline.size }
  @size_in_merger() + absorbed.sum(part => part.size_in_merger())
}

// Whether this is `before`, with one more entry for `date`.
pub spec fn Defect.continues(self, before: Defect, date: time.Date) -> Bool {
  @id == before.id
    and @kind == before.kind
    and @is_covered == before.is_covered
    and @history[..@history.size - 1] == before.history
    and @updated_on() == date
}

// Whether `before` was recorded as `finding` on `date`, and this defect has its history. It either
// continues it, with growth that leaves out every earlier size, or has absorbed it.
pub spec fn Defect.has_found(self, before: Defect, date: time.Date, finding: Finding) -> Bool {
  :found_again(reading) = @latest() else return false
  fresh = finding.size - before.size_with(reading.absorbed)
  reading.finding == finding
    and @updated_on() == date
    and @recorded_on == date
    and (reading.absorbed.has(before)
      or (@continues(before, date) and (reading.growth?.amount else fresh) == fresh))
}

// Whether somebody looked at all the ground within the tolerance of the defect that was examined
// when it was last recorded. The files don't say where an element ends, so no more can be asked.
spec fn Defect.has_surroundings_in(
  self,
  examined: [Stretch],
  earlier: Coverage,
  tolerance: Int,
) -> Bool {
  then = earlier.get(@recorded_on) else return false
  stretches.looked_again_around(examined, then, @stretch, tolerance)
}

// Whether this is `before` after an inspection that didn't record it, with the right status.
pub spec fn Defect.has_missed(
  self,
  before: Defect,
  date: time.Date,
  examined: [Stretch],
  earlier: Coverage,
  tolerance: Int,
  lost_tie: Bool,
) -> Bool {
  seen_all = stretches.looked_at_all(examined, before.stretch)
  seen_any = stretches.looked_at_any(examined, before.stretch)
  seen_around = before.has_surroundings_in(examined, earlier, tolerance)
  is_unmeasured = @recorded_on == before.recorded_on and @trend == before.trend
  @continues(before, date) and is_unmeasured and match @latest() {
    :presumed_repaired => seen_all and seen_around and not lost_tie and not @is_covered
    :repair_checked => seen_all and seen_around and not lost_tie and @is_covered
    :contested => seen_all and lost_tie
    :partly_examined => if seen_all { not seen_around and not lost_tie } else { seen_any }
    :unseen => not seen_any
    :first_seen(_) | :found_again(_) => false
  }
}

// Adds an inspection that recorded the defect as `finding`, with any younger ones that it absorbed.
pub fn Defect.record_finding(
  edit self,
  date: time.Date,
  examined: [Stretch],
  finding: Finding,
  take absorbed: List<Defect>,
) {
  // Growth is never counted across a repair that covers a defect.
  proved require not @is_covered and every part in absorbed { not part.is_covered }

  // The defect stays open, and no history is lost.
  claim @latest() is :found_again(reading)
    and reading.finding == finding
    and reading.absorbed == old absorbed
  claim @history[..@history.size - 1] == old @history
  claim @continues(old self, date) and @has_found(old self, date, finding)
  claim every part in old absorbed { @has_found(part, date, finding) }
  claim every tally: Tally {
    tally.of_defect(self)
      == tally.of_defect(old self)
        + tally.of_defects(old absorbed)
        + tally.of_finding(date, finding)
  }

  // Growth leaves out all that was there before, both since the last measurement and overall.
  claim if @latest() is :found_again(reading) and reading.growth is some(growth) {
    growth.amount == finding.size - (old self).size_with(old absorbed)
      and @trend is some(trend)
      and trend.latest == growth
      and trend.overall.amount == finding.size - @first_size
  }

  claim @first_size == old @first_size + (old absorbed).sum(part => part.first_size)

  // A full measurement always gives a growth, and a partial one never becomes the next baseline.
  claim if @latest() is :found_again(reading) {
    reading.is_partial
      == not (stretches.looked_at_all(examined, finding.stretch)
        and stretches.looked_at_all(examined, old @stretch)
        and every part in old absorbed { stretches.looked_at_all(examined, part.stretch) })
  }

  claim if @latest() is :found_again(reading) {
    if reading.is_partial {
      @baseline.size == (old self).size_with(old absorbed)
    } else {
      @baseline.size == finding.size and reading.growth is not none
    }
  }

  // If some of it was out of sight, it's marked as unseen, and that part stays in its stretch.
  claim every part in [old self] + old absorbed {
    if not stretches.looked_at_all(examined, part.stretch) {
      @is_unseen() and @stretch.from <= part.stretch.from and part.stretch.to <= @stretch.to
    }
  }

  claim @stretch.from <= finding.stretch.from and finding.stretch.to <= @stretch.to
  claim @is_unseen() or (@stretch == finding.stretch and @baseline.date == date)

  // Whatever the matching decides, cracks that merely add up never show as having grown.
  claim if finding.size <= old @baseline.size + (old absorbed).sum(part => part.baseline.size) {
    @latest() is :found_again(reading) and (reading.growth?.amount else 0) <= 0
  }

  // A merger's fresh growth has none of the size that its defects were already recorded with.
  claim if (old absorbed).size > 0
      and @latest() is :found_again(reading)
      and reading.growth is some(growth) {
    growth.amount
        + most_recorded(old @history)
        + (old absorbed).sum(part => most_recorded(part.history))
      <= finding.size
  }

  (stretch, is_partial) = @extent_with(finding, absorbed, examined)
  earlier = @baseline_with(absorbed)
  first = Measurement {
    size: @first_size + absorbed.sum(part => part.first_size),
    date: @history[0].date,
  }

  now = Measurement { size: finding.size, date }
  trend = Trend.of(first, earlier, now, is_partial)
  reading = Reading {
    finding,
    stretch_before: @stretch,
    is_partial,
    growth: trend?.latest,
    absorbed,
  }

  @stretch = stretch

  // Counting from a partial size would make the rest of the defect look like growth next time.
  @baseline = if is_partial { earlier } else { now }
  @first_size = first.size
  @trend = trend else @trend
  @recorded_on = date
  @history.push(Entry { date, event: :found_again(reading) })
}

// Returns the defect's stretch once it's recorded as `finding`, and whether some of that is out of
// sight. What ran out of sight may still be there, so it stays in the stretch.
fn Defect.extent_with(
  self,
  finding: Finding,
  absorbed: [Defect],
  examined: [Stretch],
) -> (Stretch, Bool) {
  claim result.1
    == not (stretches.looked_at_all(examined, finding.stretch)
      and stretches.looked_at_all(examined, @stretch)
      and every part in absorbed { stretches.looked_at_all(examined, part.stretch) })
  claim result.1 or result.0 == finding.stretch
  claim result.0.covers(finding.stretch, 0)
  claim every part in [self] + absorbed {
    stretches.looked_at_all(examined, part.stretch) or result.0.covers(part.stretch, 0)
  }

  out_of_sight = ([finding.stretch, @stretch] + absorbed.map(part => part.stretch)).filter(
    stretch => not stretch.is_wholly_in(examined)
  )
  prove every part in [self] + absorbed {
    stretches.looked_at_all(examined, part.stretch) or out_of_sight.has(part.stretch)
  }

  var extent = finding.stretch
  for index, stretch in out_of_sight {
    invariant every done in out_of_sight[..index] { extent.covers(done, 0) }

    extent = extent.joined(stretch)
  }

  (extent, not out_of_sight.is_empty())
}

// Returns what growth counts from when the defect is found again, having absorbed these.
fn Defect.baseline_with(self, absorbed: [Defect]) -> Measurement {
  claim result.size == @size_with(absorbed)

  if absorbed.is_empty() { return @baseline }

  var total = @in_merger()
  for index, part in absorbed {
    invariant total.size == @size_in_merger() + absorbed[..index].sum(done => done.size_in_merger())

    // If they were last measured on different dates, the latest errs toward a faster rate.
    theirs = part.in_merger()
    total = Measurement { size: total.size + theirs.size, date: max(total.date, theirs.date) }
  }

  total
}

// Returns none if a partial measurement is no larger than what was already known.
fn Trend.of(
  first: Measurement,
  earlier: Measurement,
  now: Measurement,
  is_partial: Bool,
) -> Trend? {
  if is_partial and now.size <= earlier.size { return none }
  Trend { latest: earlier.growth_to(now, is_partial), overall: first.growth_to(now, is_partial) }
}

fn Measurement.growth_to(self, now: Measurement, is_at_least: Bool) -> Growth {
  Growth { amount: now.size - @size, since: @date, until: now.date, is_at_least }
}

// Adds an inspection in which no finding was matched to the defect. `earlier` covers the
// inspections before it.
pub fn Defect.record_absence(
  edit self,
  date: time.Date,
  examined: [Stretch],
  earlier: Coverage,
  tolerance: Millimetres,
  lost_tie: Bool,
) {
  claim (not @is_open())
    == (stretches.looked_at_all(examined, @stretch)
      and @has_surroundings_in(examined, earlier, tolerance)
      and not lost_tie)
  claim if not stretches.looked_at_any(examined, @stretch) { @latest() is :unseen and @is_open() }

  // Nothing that's known of the defect changes.
  claim self == Defect { ..old self, history: @history }
  claim @history[..@history.size - 1] == old @history
  claim @has_missed(old self, date, examined, earlier, tolerance, lost_tie)
  claim @is_unseen()
    == not (stretches.looked_at_all(examined, @stretch)
      and (lost_tie or @has_surroundings_in(examined, earlier, tolerance)))
  claim every tally: Tally { tally.of_defect(self) == tally.of_defect(old self) }

  event: Event = if not @stretch.is_wholly_in(examined) {
    if @stretch.is_partly_in(examined) { :partly_examined } else { :unseen }
  } else if lost_tie {
    :contested
  } else if @stretch.is_reexamined_around(examined, earlier[@recorded_on], tolerance) {
    if @is_covered { :repair_checked } else { :presumed_repaired }
  } else {
    :partly_examined
  }

  @history.push(Entry { date, event })
}
