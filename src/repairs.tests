// What a repair covers, when it's checked, and when its damage is back.
import time
import ./generators { last_replacement, mended_series, replaced_series, runs_across }
import ./helpers {
  examined_points, finding_in, has_middle_of, series_of, skips_ground_near, span, stories,
  with_absorbed,
}
import ./returned_damage { Return }
import ./tracking { track }

test "growth isn't counted across a repair that covers the defect" {
  expect stories([
    "examined 0..9000; crack 1000..1900 900mm",
    "examined 0..9000; crack 1200..1600 400mm; repair crack 1000..1900 2020-01-01",
    "examined 0..9000; crack 1000..1900 900mm",
  ]) == ["new 900, checked", "new 400, grew 500"]
}

test "a covered defect stays open until it and the ground around it are examined" {
  expect stories([
    "examined 0..9000; crack 1000..1200 200mm",
    "repair crack 1000..1200 2020-01-01",
    "examined 951..9000",
    "examined 950..1250",
    "",
  ]) == ["new 200, unseen, partly_examined, checked"]
}

test "a presumed repaired defect that's covered has to be examined again" {
  expect stories([
    "examined 0..9000; crack 1000 200mm",
    "examined 0..9000",
    "repair crack 1000 2021-06-01",
  ]) == ["new 200, repaired, unseen"]
}

// Returns what these repairs do to a crack at 1000..2000.
fn effects_of(lines: Str) -> List<Effect> {
  series = series_of(["examined 0..9000; crack 1000..2000 1000mm", lines])
  track(series, 50).flat_map(element => element.repairs).map(applied => applied.effect)
}

fn effects_at(position: Str) -> List<Effect> { effects_of("repair crack {position} 2020-01-01") }

test "a repair covers as far as the tolerance, and is partial if it shares some length" {
  expect effects_at(each("1050..1950", "0..9000")) == [:covered(1)]
  expect effects_at(each("1051..2000", "1000..1949", "1999..3000")) == [:partial(1)]
  expect effects_at(each("2000..3000", "0..1000", "1500")) == [:no_defect]
}

test "a repair leaves other kinds and other elements alone" {
  expect effects_of("repair corrosion 0..9000 2020-01-01") == [:no_defect]
  expect effects_of("element Pier; repair crack 0..9000 2020-01-01") == [:no_defect]
}

test "repairs are judged alone, in order of date and then position" {
  expect effects_of("repair crack 1000..1500 2020-01-01; repair crack 1500..2000 2020-01-01")
    == [:partial(1), :partial(1)]
  expect effects_of("repair crack 1000..2000 2021-01-01; repair crack 1500..2000 2020-01-01")
    == [:partial(1), :covered(1)]
  expect effects_of("repair crack 1500..2000 2020-01-01; repair crack 1000..2000 2020-01-01")
    == [:covered(1), :no_defect]
}

fn plain_order(repair: Repair) -> (time.Date, Bool, Int, Int, Int) {
  match repair.work {
    :mending(kind, stretch) => (repair.date, false, stretch.from, stretch.to, Int(kind))
    :replacement => (repair.date, true, 0, 0, 0)
  }
}

test "repairs cover, partly cover and close just the defects that a plain version does" (
  seed: u64,
) {
  series = each(mended_series(seed), replaced_series(seed))
  var covered = Set<Int>()
  for count in 1..series.size {
    element = series[count].elements[0]
    before = track(series[..count], 50)[0]
    after = track(series[..count + 1], 50)[0]
    var expected = copy before.repairs
    for repair in element.repairs.sorted_by(plain_order) {
      rows_before = expected.size
      for defect in before.defects {
        if covered.has(defect.id) { continue }
        :mending(kind, stretch) = repair.work else {
          _ = covered.add(defect.id)
          expected.push(Applied { repair, effect: :covered(defect.id) })
          continue
        }

        if defect.kind != kind { continue }
        widened = span(max(0, stretch.from - 50), stretch.to + 50)
        if not examined_points(defect.stretch, [widened]).has(false) {
          _ = covered.add(defect.id)
          expected.push(Applied { repair, effect: :covered(defect.id) })
        } else if examined_points(defect.stretch, [stretch]).has(true) {
          expected.push(Applied { repair, effect: :partial(defect.id) })
        }
      }

      if expected.size == rows_before { expected.push(Applied { repair, effect: :no_defect }) }
    }

    expect after.repairs == expected
    expect after.defects.all(defect => covered.has(defect.id) or not defect.is_repaired())
    expect not after.doubts[before.doubts.size..].any(doubt => covered.has(doubt.defect))
    for was in before.defects.filter(defect => covered.has(defect.id)) {
      now = after.defects.first_where(defect => defect.id == was.id) else panic("it was absorbed")
      then = series[was.recorded_on.year - 2000].elements[0].examined
      is_checked = not examined_points(was.stretch, element.examined).has(false)
        and not skips_ground_near(was.stretch, then, element.examined)
      expect now.trend == was.trend and finding_in(now.latest()) is none
      expect now.is_repaired() == (was.is_repaired() or is_checked)
      expect now.is_repaired() or (now.is_open() and now.is_unseen())
    }
  }
}

test "damage is marked as back just where a plain version of the rule says" (seed: u64) {
  series = each(mended_series(seed), replaced_series(seed))
  var earliest = Map<Int, Return>()
  for count in 1..series.size {
    date = series[count].date
    new_from = series[last_replacement(series[..count + 1])?.0 else 0].date
    known = track(series[..count], 50)[0].defects
    after = track(series[..count + 1], 50)[0]
    for defect in after.defects {
      finding = finding_in(defect.latest()) else continue
      found = finding.stretch
      sources = known.filter(was => with_absorbed([defect]).any(part => part.id == was.id))
      back = after.defects.filter(mended => {
        site = mended.stretch
        if not mended.is_covered or mended.kind != finding.kind { return false }
        if mended.history[0].date < new_from { return false }
        if sources.is_empty() {
          return max(site.from, found.from) - min(site.to, found.to) <= 50
        }

        if site.from == site.to or runs_across(finding) { return false }
        has_middle_of(found, site) and not sources.any(was => has_middle_of(was.stretch, site))
      })

      var marked = List<Int>()
      for mark in after.marks[(defect.id, date)] {
        if mark is :back(ids) { marked.extend(ids) }
      }

      expect marked == back.map(mended => mended.id)
      new_size: Int? = if sources.is_empty() { finding.size } else { none }
      for id in marked {
        if earliest.has(id) { continue }
        earliest[id] = Return { id: defect.id, date, kind: finding.kind, new_size }
      }
    }

    expect after.returns == earliest
  }
}
