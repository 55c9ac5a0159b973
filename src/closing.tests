// When a defect that wasn't recorded stays open, and when it's presumed repaired.
import random
import ./generators {
  Visits, Years, arbitrary_series, busy_visits, cracked_length, cracks_in, faithful_inspection,
  inspection, misplaced, ragged_series, runs,
}
import ./helpers {
  examined_points, finding_in, series_of, skips_ground_near, stories, stories_of, with_absorbed,
}
import ./inspections { Inspection }
import ./tracking { track }

test "a defect that nobody looked at stays open, and is matched later" {
  expect stories([
    "examined 0..9000; crack 100..200 100mm",
    each("examined 200..9000", ""),
    "examined 0..199",
    "examined 0..9000; crack 100..260 160mm",
  ]) == ["new 100, unseen, partly_examined, grew 60"]
}

test "a defect is unseen if its element is left out of the file" {
  var series = series_of(["examined 0..9000; crack 100 100mm", ""])
  series[1].elements.clear()
  expect stories_of(series) == ["new 100, unseen"]
}

test "the part of a crack that ran out of sight keeps it open" {
  expect stories([
    "examined 0..9000; crack 1000..3000 2000mm",
    "examined 0..1500; crack 1000..1500 500mm",
    "examined 0..1500",
  ]) == ["new 2000, seen in part, partly_examined"]
}

test "the ground around a defect counts as far as the tolerance, on both sides" {
  first = "examined 0..9000; crack 1000..1200 200mm"
  expect stories([first, "examined 950..1250"]) == ["new 200, repaired"]
  expect stories([first, each("examined 951..9000", "examined 0..1249")])
    == ["new 200, partly_examined"]
  expect stories([first, "examined 0..1220; examined 1221..9000"]) == ["new 200, partly_examined"]
}

test "the ground that counts is what was examined when the defect was last recorded" {
  whole = "examined 0..9000; crack 990 200mm"
  near_end = "examined 0..1000"
  expect stories([whole, near_end, "", near_end, "examined 0..1040"])
    == ["new 200, partly_examined, unseen, partly_examined, repaired"]
  expect stories([whole, "examined 0..1000; crack 990 200mm", near_end])
    == ["new 200, grew 0, repaired"]
  expect stories([
    "examined 0..9000; crack 1000..3000 2000mm",
    "examined 0..1500; crack 1000..1500 500mm",
    "examined 0..3000",
  ]) == ["new 2000, seen in part, repaired"]
}

test "a defect that loses a tie near the edge of what was examined is still shown as in doubt" {
  expect stories([
    "examined 0..2000; crack 980 300mm; crack 1021 300mm",
    "examined 0..1030; crack 1000 300mm",
  ]) == ["new 300, grew 0", "new 300, contested"]
}

test "whatever goes unexamined, a crack that's still there is neither repaired nor new again" (
  years: Years,
) {
  var series = List<Inspection>(), cracked: u16 = 0, recorded: List<u16> = [0]
  for index, year in years {
    cracked |= year.cracks & year.also
    series.push(faithful_inspection(index, cracked, year.examined))
    recorded.push(recorded[index] | (cracked & year.examined))
  }

  for defect in with_absorbed(track(series, 30)[0].defects) {
    expect defect.is_open()
    first = defect.history[0]
    finding = finding_in(first.event) else panic("a history begins with a finding")
    expect cracked_length(recorded[first.date.year - 2000], finding.stretch) == 0
  }
}

test "with positions off and stretches unexamined, no crack is closed or seems to shrink" (
  years: Years,
  seed: u64,
) {
  var series = List<Inspection>(), cracked: u16 = 0, rng = random.new(seed)
  for index, year in years {
    cracked |= year.cracks & year.also
    examined = runs(year.examined)
    cracks = cracks_in(cracked & year.examined)
    recorded = cracks.map(crack => misplaced(crack, examined, 15, edit rng))
    series.push(inspection(index, examined, recorded))
  }

  for defect in with_absorbed(track(series, 30)[0].defects) {
    expect defect.is_open()
    for entry in defect.history {
      if entry.event is :found_again(reading) { expect (reading.growth?.amount else 0) >= 0 }
    }
  }
}

test "each inspection closes only what it examined, and matches only what's near" (
  visits: Visits,
  seed: u64,
) {
  series = arbitrary_series(each(visits, busy_visits(seed)))
  for count in 1..series.size {
    examined = series[count].elements[0].examined
    after = track(series[..count + 1], 50)[0]
    for before in track(series[..count], 50)[0].defects.filter(defect => defect.is_open()) {
      now = after.defects.first_where(
        defect => with_absorbed([defect]).any(part => part.id == before.id)
      ) else panic("a defect was lost")
      seen = examined_points(before.stretch, examined)
      expect (now.latest() is :unseen) == not seen.has(true)
      if seen.has(false) { expect now.is_open() and now.is_unseen() }
      if after.doubts.any(doubt => doubt.defect == before.id and doubt.date == series[count].date) {
        expect now.is_open()
      }

      if finding_in(now.latest()) is some(finding) {
        expect finding.stretch.from - before.stretch.to <= 50
        expect before.stretch.from - finding.stretch.to <= 50
      }
    }
  }
}

test "a missing defect is closed just when the ground around it is examined again" (seed: u64) {
  series = each(arbitrary_series(busy_visits(seed)), ragged_series(seed))
  for count in 1..series.size {
    now = series[count].elements[0].examined
    for defect in track(series[..count + 1], 50)[0].defects {
      if defect.updated_on() != series[count].date { continue }
      if defect.latest() is not :presumed_repaired | :partly_examined { continue }
      last = defect.history.last_where(entry => finding_in(entry.event) is not none)
        else panic("a history begins with a finding")
      then = series[last.date.year - 2000].elements[0].examined
      expect defect.is_open()
        == (examined_points(defect.stretch, now).has(false)
          or skips_ground_near(defect.stretch, then, now))
    }
  }
}
