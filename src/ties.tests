// Step 4 of matching: which matches are listed as ambiguous.
import random
import ./generators { arbitrary_series, busy_visits, mended_series, ragged_series }
import ./helpers { examined_points, has_middle_of, series_of, span, stories, stories_of }
import ./tracking { track }

test "a tie is found whichever side it's on, and when it's only nearly exact" {
  expect tied([across(1000)], [across(980), across(each(1020, 1024))]) == [(0, 0), (0, 1)]
  expect tied([across(980), across(1020)], [across(1000)]) == [(0, 0), (1, 0)]
  expect tied([across(1000)], [across(980), across(1030)]) == []
}

test "if any crack in a row could be the missing one, all of them are in doubt" {
  expect tied([across(1000), across(1080), across(1160)], [across(1040), across(1120)])
    == [(0, 0), (1, 0), (1, 1), (2, 1)]
}

test "an even merger isn't a tie" {
  expect tied([along(1000, 1200), along(1300, 1500)], [along(1000, 1500)]) == []
}

test "a crack that either neighbor could have absorbed is a tie" {
  expect tied(
    [along(0, 900), along(990, 1010), along(1100, 2000)],
    [along(0, 1000), along(1000, 2000)],
  ) == [(0, 0), (1, 0), (1, 1), (2, 1)]
}

test "a tie between a short crack and a long one isn't mistaken for a merger" {
  (first, second) = each((150, 300), (300, 150))
  defects = [across(980, size: first), across(1020, size: second)]
  expect fates(defects, [across(1000, size: 310)]).has(:unmatched)
  expect tied(defects, [across(1000, size: 310)]) == [(0, 0), (1, 0)]
}

test "a merger that depends on how a tie was broken is in doubt" {
  matches = match_open([along(1000, 1220), along(1000, 1720)], [along(1000, 1410)], [span(0, 9000)])
  expect matches.fates == [:matched(0), :absorbed(0)]
  expect matches.ties.map(link => (link.defect, link.finding)) == [(1, 0)]
}

test "a crack is in doubt if its merger depends on which of two others won a tie" {
  (first, second) =
    each((along(1000, 1200), along(1300, 1500)), (along(1300, 1500), along(1000, 1200)))
  matches =
    match_open([first, second, across(1100, size: 450)], [along(1000, 1500)], [span(0, 9000)])
  expect matches.ties.map(link => (link.defect, link.finding)) == [(2, 0)]
}

test "the winner of a tie is in doubt if it would otherwise have merged elsewhere" {
  defects = [across(200, size: 150), along(280, 320), across(280, size: 50)]
  findings = [Outline { stretch: span(120, 280), size: 200 }, along(280, 360)]
  expect tied(defects, findings) == [(0, 0), (1, 1), (2, 0), (2, 1)]
}

test "a merger is in doubt if a sliver, which would have absorbed nothing, tied for the finding" {
  defects = [along(900, 940), along(960, 980), along(1000, 3000)]
  matches = match_open(defects, [along(900, 1040)], [span(0, 1040)])
  expect matches.fates == [:matched(0), :absorbed(0), :unmatched]
  expect matches.ties.map(link => link.defect).sorted() == [1, 2]
}

test "a left-over defect is listed with each finding that covers over the tolerance of it" {
  defects = [along(1000, 3000), along(3100, 3300), along(700, 900)]
  expect tied(defects[..2], [along(2950, 3300)]) == []
  expect tied(defects[..2], [along(2949, 3300)]) == [(0, 0), (1, 0)]
  expect tied(defects, [along(2900, 3300), along(700, 1100)]) == [(0, 0), (0, 1), (1, 0), (2, 1)]
}

test "ground that a neighbor already had doesn't count toward spreading, and both its ends do" {
  defects = [along(1000, 3000), along(1200, 1400)]
  expect tied(defects, [along(1175, 1425)]) == []
  expect tied(defects, [along(1175, 1426)]) == [(0, 0), (1, 0)]
}

test "a short crack is in doubt if a neighbor has grown over it, however long its match is" {
  defects = [along(1000, 1300), along(1400, 1500)]
  expect tied(defects, [along(1000, 1520), across(1450)]) == [(0, 0), (1, 0), (1, 1)]
  expect tied(defects, [along(1000, 1520), along(1425, 1475)]) == [(0, 0), (1, 0), (1, 1)]
  expect tied(defects, [along(1000, 1350), across(1450)]) == []
}

test "a neighbor's end counts as covering a crack's middle, both now and before" {
  crack = along(1400, 1600)
  expect tied([along(1000, 1499), crack], [along(1000, 1500), crack]) == [(0, 0), (1, 0), (1, 1)]
  expect tied([along(1000, 1300), crack], [along(1000, 1499), crack]) == []
  expect tied([along(1000, 1500), crack], [along(1000, 1620), crack]) == []
}

test "a crack isn't in doubt because one that runs across is now recorded on its middle" {
  expect tied([along(1400, 1600), across(1480)], [along(1400, 1600), across(1500)]) == []
}

fn closed(defect: Outline) -> Known { Known { ..open(defect), is_presumed_repaired: true } }

fn match_known(defects: [Known], findings: [Outline]) -> Matches {
  match_up(defects, findings, [span(0, 10_000)], 50)
}

test "an open defect is listed with a closed one's finding if it's strictly nearer to it in size" {
  gone = across(1000)
  neighbor = across(1040, size: 100)
  nearer = match_known([closed(gone), open(neighbor)], [across(1015, size: 199)])
  expect plausible(nearer) == [(0, 0), (1, 0)] and nearer.fates == [:matched(0), :unmatched]
  expect match_known([closed(gone), open(neighbor)], [across(1015, size: 200)]).ties == []

  same_size = [across(1015, size: 100)]
  expect match_known([open(gone), each(open(neighbor), closed(neighbor))], same_size).ties == []
  expect match_known([closed(gone), closed(neighbor)], same_size).ties == []
}

test "an open defect isn't listed with a closed one's finding if it's merged, or no candidate" {
  merging = [closed(along(1000, 1600)), Known { stretch: span(1700, 1800), size: 790 }]
  merged = match_known(merging, [along(1000, 1800)])
  expect merged.fates == [:matched(0), :absorbed(0)] and merged.ties == []

  long = along(1000, 2000)
  expect match_known([closed(across(2020)), open(long)], [across(2020, size: 1000), long]).ties
    == []
}

// Returns a few cracks on a coarse grid, so that their scores are often equal.
fn crowded(edit rng: random.Rng) -> List<Outline> {
  List.filled_by(rng.between(1, 4), _ => {
    from = rng.below(8) * 40
    stretch = span(from, from + max(0, rng.between(-2, 6)) * 40)
    Outline { stretch, size: rng.between(1, 6) * 50 }
  })
}

// Whatever settles a tie has to favor some order, so this finds ties without using the scores.
test "if the order of the cracks decides what becomes of one, a tie is listed" (seed: u64) {
  var rng = random.new(seed)
  for _ in 0..20 {
    defects = crowded(edit rng)
    findings = crowded(edit rng)
    forward = match_open(defects, findings, [span(0, 10_000)])
    backward = match_open(defects.reversed(), findings.reversed(), [span(0, 10_000)])
    for index, fate in forward.fates {
      other = backward.fates[defects.size - 1 - index].finding().map(at => findings.size - 1 - at)
      if fate.finding() == other { continue }
      expect not forward.ties.is_empty()

      // It would otherwise be closed.
      if fate is :unmatched { expect forward.ties.any(tie => tie.defect == index) }
    }
  }
}

test "a matched crack is listed with each neighbor that has newly covered its middle" (seed: u64) {
  var rng = random.new(seed)
  for _ in 0..20 {
    examined = [span(0, rng.between(6, 14) * 40)]
    defects = crowded(edit rng)
    findings = crowded(edit rng).filter(finding => finding.stretch.is_wholly_in(examined))
    matches = match_open(defects, findings, examined)
    for index, fate in matches.fates {
      for neighbor, theirs in matches.fates {
        (:matched(_), :matched(finding)) = (fate, theirs) else continue
        seen = defects[index].stretch.examined_part(examined) else panic("it was matched")
        was = defects[neighbor].stretch
        now = findings[finding].stretch
        if seen.from == seen.to or now.from == now.to { continue }
        if has_middle_of(now, seen) and not has_middle_of(was, seen) {
          expect matches.ties.count(tie => tie.defect == index and tie.finding == finding) == 1
        }
      }
    }
  }
}

test "a defect that loses a tie stays open until an inspection settles it" {
  series = series_of([
    "examined 0..2000; crack 980 300mm; crack 1021 300mm",
    "examined 0..2000; crack 1000 300mm",
    "examined 0..2000; crack 1000 300mm; crack 1021 320mm",
  ])
  expect stories_of(series) == ["new 300, grew 0, grew 0", "new 300, contested, grew 20"]
  expect track(series, 50)[0].doubts.map(doubt => (doubt.date.year, doubt.defect, doubt.listed_as))
    == [(2021, 2, 1)]
}

test "a crack that's left at one end isn't closed because another runs beside it" {
  expect stories([
    "examined 0..9000; crack 500..2500 2000mm; crack 1000..2000 1000mm",
    "examined 0..9000; crack 500..2500 2000mm; crack 1000..1400 400mm",
  ]) == ["new 2000, grew 0", "new 1000, contested", "new 400"]
}

test "the middle that a neighbor has to cover is that of all the examined part, across any gap" {
  known = "examined 0..9000; crack 500..1100 600mm; crack 1000..3000 2000mm"
  left = "examined 0..1500; crack 500..1300 800mm; crack 1000..1500 500mm;"
  right = "examined 1600..9000; crack 1600..3000 1400mm"
  expect track(series_of([known, left + right]), 50)[0].doubts == []
  expect track(series_of([known, left]), 50)[0].doubts.map(doubt => (doubt.defect, doubt.listed_as))
    == [(2, 1)]
}

test "a defect is only in doubt with a finding that's near it" (seed: u64) {
  series = each(arbitrary_series(busy_visits(seed)), ragged_series(seed))
  for count in 1..series.size {
    before = track(series[..count], 50)[0]
    doubts = track(series[..count + 1], 50)[0].doubts
    for doubt in doubts[before.doubts.size..] {
      defect = before.defects.first_where(known => known.id == doubt.defect)
        else panic("only a known defect can be in doubt")
      expect examined_points(defect.stretch, series[count].elements[0].examined).has(true)
      expect doubt.finding.stretch.from - defect.stretch.to <= 50
      expect defect.stretch.from - doubt.finding.stretch.to <= 50
    }
  }
}

// Returns how many examined millimetres of `stretch` are in `found`, and in none of its `sources`.
fn newly_covered(stretch: Stretch, found: Stretch, sources: [Stretch], examined: [Stretch]) -> Int {
  var length = 0
  for at in max(stretch.from, found.from)..min(stretch.to, found.to) {
    if examined.any(part => part.from <= at < part.to)
        and not sources.any(part => part.from <= at < part.to) {
      length += 1
    }
  }

  length
}

test "no defect is presumed repaired when a neighbor has newly covered some of it" (seed: u64) {
  series = each(arbitrary_series(busy_visits(seed)), ragged_series(seed), mended_series(seed))
  for count in 1..series.size {
    examined = series[count].elements[0].examined
    after = track(series[..count + 1], 50)[0].defects
    for neighbor in after {
      :found_again(reading) = neighbor.latest() else continue
      sources = [reading.stretch_before] + reading.absorbed.map(part => part.stretch)
      for gone in after {
        if gone.kind != neighbor.kind or gone.latest() is not :presumed_repaired { continue }
        expect newly_covered(gone.stretch, reading.finding.stretch, sources, examined) <= 50
      }
    }
  }
}
