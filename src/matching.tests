import random
import ./helpers { has_middle_of, span }

// A crack that runs along the element.
fn along(from: Millimetres, to: Millimetres) -> Outline {
  Outline { stretch: span(from, to), size: to - from }
}

// A crack that runs straight across it.
fn across(at: Millimetres, size: Int = 300) -> Outline { Outline { stretch: span(at, at), size } }

fn open(defect: Outline) -> Known { Known { stretch: defect.stretch, size: defect.size } }

// Matches defects that are all open.
fn match_open(
  defects: [Outline],
  findings: [Outline],
  examined: [Stretch],
  tolerance: Millimetres = 50,
) -> Matches {
  match_up(defects.map(open), findings, examined, tolerance)
}

fn fates(defects: [Outline], findings: [Outline], tolerance: Millimetres = 50) -> List<Fate> {
  match_open(defects, findings, [span(0, 10_000)], tolerance).fates
}

// Returns every plausible match of a defect and a finding, or nothing if there's no tie.
fn plausible(matches: Matches) -> List<(Int, Int)> {
  var pairs: List<(Int, Int)> = matches.ties.map(link => (link.defect, link.finding))
  for defect, fate in matches.fates {
    if fate is :matched(finding) | :absorbed(finding) { pairs.push((defect, finding)) }
  }

  if matches.ties.is_empty() { [] } else { pairs.sorted() }
}

fn tied(defects: [Outline], findings: [Outline]) -> List<(Int, Int)> {
  plausible(match_open(defects, findings, [span(0, 10_000)]))
}

expect score(span(100, 200), span(100, 200), 50) == 100
expect score(span(100, 100), span(150, 150), 50) == 51
expect score(span(0, 0), span(0, 1_000_000), 0) == 1
expect score(span(100, 100), span(50, 150), 50) == 67
expect score(span(100, 100), span(50, 151), 50) == 50
expect score(span(50, 151), span(100, 100), 50) == 50

test "a match may be off by the tolerance, and no more" {
  expect fates([across(1000)], [across(each(950, 1050))]) == [:matched(0)]
  expect fates([across(1000)], [across(each(949, 1051))]) == [:unmatched]
  expect fates([across(1000)], [across(999), across(1000)], tolerance: 0) == [:matched(1)]
}

test "a crack is matched however much it has grown" {
  expect fates([along(1000, 1100)], [along(200, 9000)]) == [:matched(0)]
}

test "an offset tape doesn't swap neighbors" {
  expect fates([across(1000), across(1060)], [across(1040), across(1100)])
    == [:matched(0), :matched(1)]
}

test "a short crack beside a long one keeps its own history" {
  expect fates([along(0, 5000), along(3000, 3100)], [along(2990, 3120), along(0, 8000)])
    == [:matched(1), :matched(0)]
}

test "a defect that nobody looked at isn't matched, even within the tolerance" {
  expect match_open([across(1020)], [across(990)], [span(0, 1000)]).fates == [:unmatched]
}

test "cracks that have grown together have merged" {
  expect fates([along(1000, 1300), along(1400, 1500), along(1700, 1800)], [along(990, 1790)])
    == [:matched(0), :absorbed(0), :absorbed(0)]
}

test "cracks across the element have merged if the size shows it" {
  expect fates([across(1000), across(1040)], [across(1005, size: 450)])
    == [:matched(0), :absorbed(0)]
  expect fates([across(1000), across(1040)], [across(1005, size: 449)]) == [:matched(0), :unmatched]
}

test "a neighbor that's gone hasn't merged" {
  expect fates([along(1000, 1200), along(1240, 1500)], [along(800, 1210)])
    == [:matched(0), :unmatched]
  expect fates([along(0, 5000), along(3000, 3200)], [along(0, 5050)]) == [:matched(0), :unmatched]
}

test "an overlapping defect has merged if a finding has spread onto it, and covers it" {
  long = along(1000, 3000)
  expect fates([long, along(2400, 3051)], [along(1000, 3051)]) == [:matched(0), :absorbed(0)]
  expect fates([long, along(2400, 3050)], [along(1000, 3100)]) == [:matched(0), :unmatched]
  expect fates([long, along(2400, 3500)], [along(1000, 3450)]) == [:matched(0), :absorbed(0)]
  expect fates([long, along(2400, 3500)], [along(1000, 3449)]) == [:matched(0), :unmatched]
}

test "only examined ground counts toward spreading onto a defect, or has to be covered" {
  defects = [along(1000, 3000), along(2400, 3500)]
  expect match_open(defects, [along(1000, 3051)], [span(0, 3051)]).fates
    == [:matched(0), :absorbed(0)]
  expect match_open(defects, [along(1000, 3500)], [span(0, 3025), span(3474, 9000)]).fates
    == [:matched(0), :absorbed(0)]
  expect match_open(defects, [along(1000, 3500)], [span(0, 3025), span(3475, 9000)]).fates
    == [:matched(0), :unmatched]
}

test "a left-over defect is listed with each finding that covers over the tolerance of it" {
  defects = [along(1000, 3000), along(3100, 3300), along(700, 900)]
  expect tied(defects[..2], [along(2950, 3300)]) == []
  expect tied(defects[..2], [along(2949, 3300)]) == [(0, 0), (1, 0)]
  expect tied(defects, [along(2900, 3300), along(700, 1100)]) == [(0, 0), (0, 1), (1, 0), (2, 1)]
}

test "ground that a neighbor already had doesn't count toward spreading, and both its ends do" {
  defects = [along(1000, 3000), along(1200, 1400)]
  expect tied(defects, [along(1175, 1425)]) == []
  expect tied(defects, [along(1175, 1426)]) == [(0, 0), (1, 0)]
}

test "a small new crack at the tip doesn't hide a merger" {
  expect fates([along(1000, 1300), along(1400, 1600)], [along(1000, 1620), along(1630, 1650)])
    == [:matched(0), :absorbed(0)]
}

test "a new crack on the middle of an absorbed one doesn't hide the merger" {
  new = each(across(1500), along(1480, 1520))
  expect fates([along(1000, 1300), along(1400, 1600)], [along(1000, 1620), new])
    == [:matched(0), :absorbed(0)]
}

test "a new crack across one that has grown a lot doesn't take its history" {
  expect fates([along(1000, 1200)], [along(500, 1800), across(1100)]) == [:matched(0)]
}

test "a new crack along the element doesn't take the history of one that runs across" {
  expect fates([across(1000)], [along(940, 1060), across(1050)]) == [:matched(1)]
  expect tied([across(1000)], [along(940, 1060), across(1050)]) == [(0, 0), (0, 1)]
  expect fates([across(1000)], [along(940, 1060)]) == [:matched(0)]
}

test "a fragment is under half the length of a defect that's over twice the tolerance long" {
  expect fates([along(1000, 1400)], [along(0, 9000), along(1100, 1299)]) == [:matched(0)]
  expect fates([along(1000, 1400)], [along(0, 9000), along(1100, 1300)]) == [:matched(1)]
  expect fates([along(1000, 1101)], [along(0, 9000), across(1050)]) == [:matched(0)]
  expect fates([along(1000, 1100)], [along(0, 9000), across(1050)]) == [:matched(1)]
}

test "a fragment is still matched if nothing covers the defect, or that may be a neighbor" {
  expect fates([along(1000, 1400)], [along(1150, 9000), along(1150, 1250)]) == [:matched(1)]
  expect fates([along(0, 5000), along(3000, 3200)], [along(0, 5000), across(3100)])
    == [:matched(0), :matched(1)]
  expect fates([along(0, 1300), along(1000, 1400)], [along(0, 1400), along(1150, 1250)])
    == [:matched(0), :matched(1)]
}

test "a fragment that shares no length with a defect needs half its size to be a candidate" {
  crack = along(1000, 1400)
  stretch = each(span(1200, 1200), span(1390, 1390), span(1400, 1599), span(900, 990))
  expect fates([crack], [Outline { stretch, size: 199 }]) == [:unmatched]
  expect fates([crack], [Outline { stretch, size: 200 }]) == [:matched(0)]
}

test "a small finding is still a candidate if it shares length, or isn't a fragment" {
  stretch = each(span(1399, 1500), span(1400, 1600))
  expect fates([along(1000, 1400)], [Outline { stretch, size: 1 }]) == [:matched(0)]
  expect fates([along(1000, 1100)], [across(1050, size: 1)]) == [:matched(0)]
}

test "a fragment is judged by the examined part of a defect, and by all of its size" {
  small = [across(1050, size: 900)]
  expect match_open([along(1000, 3000)], small, [span(0, 1100)]).fates == [:matched(0)]
  expect match_open([along(1000, 3000)], small, [span(0, 1101)]).fates == [:unmatched]
}

test "a crack that has shrunk to one end is still matched" {
  expect fates([along(1000, 2000)], [along(1000, 1200)]) == [:matched(0)]
}

test "a defect that nobody looked at isn't absorbed" {
  expect match_open([across(980), across(1020)], [across(990, size: 900)], [span(0, 1000)]).fates
    == [:matched(0), :unmatched]
}

test "a tie is found whichever side it's on, and when it's only nearly exact" {
  expect tied([across(1000)], [across(980), across(each(1020, 1024))]) == [(0, 0), (0, 1)]
  expect tied([across(980), across(1020)], [across(1000)]) == [(0, 0), (1, 0)]
  expect tied([across(1000)], [across(980), across(1030)]) == []
}

test "if any crack in a row could be the missing one, all of them are in doubt" {
  expect tied([across(1000), across(1080), across(1160)], [across(1040), across(1120)])
    == [(0, 0), (1, 0), (1, 1), (2, 1)]
}

test "sizes settle an exact tie, and not one that's a point apart" {
  expect fates([across(1000)], [across(980, size: 900), across(1020)]) == [:matched(1)]
  expect fates([across(1000)], [across(980), across(1020, size: 10)]) == [:matched(0)]
  expect tied([across(1000)], [across(980, size: 900), across(1020)]) == [(0, 0), (0, 1)]
  expect fates([across(1000)], [across(980, size: 900), across(1021)]) == [:matched(0)]
}

fn closed(defect: Outline) -> Known { Known { ..open(defect), is_presumed_repaired: true } }

fn match_known(defects: [Known], findings: [Outline]) -> Matches {
  match_up(defects, findings, [span(0, 10_000)], 50)
}

test "an open defect is listed with a closed one's finding if it's strictly nearer to it in size" {
  gone = across(1000)
  neighbor = across(1040, size: 100)
  nearer = match_known([closed(gone), open(neighbor)], [across(1015, size: 199)])
  expect plausible(nearer) == [(0, 0), (1, 0)] and nearer.fates == [:matched(0), :unmatched]
  expect match_known([closed(gone), open(neighbor)], [across(1015, size: 200)]).ties == []

  same_size = [across(1015, size: 100)]
  expect match_known([open(gone), each(open(neighbor), closed(neighbor))], same_size).ties == []
  expect match_known([closed(gone), closed(neighbor)], same_size).ties == []
}

test "an open defect isn't listed with a closed one's finding if it's merged, or no candidate" {
  merging = [closed(along(1000, 1600)), Known { stretch: span(1700, 1800), size: 790 }]
  merged = match_known(merging, [along(1000, 1800)])
  expect merged.fates == [:matched(0), :absorbed(0)] and merged.ties == []

  long = along(1000, 2000)
  expect match_known([closed(across(2020)), open(long)], [across(2020, size: 1000), long]).ties
    == []
}

test "an even merger isn't a tie" {
  expect tied([along(1000, 1200), along(1300, 1500)], [along(1000, 1500)]) == []
}

test "a crack that either neighbor could have absorbed is a tie" {
  expect tied(
    [along(0, 900), along(990, 1010), along(1100, 2000)],
    [along(0, 1000), along(1000, 2000)],
  ) == [(0, 0), (1, 0), (1, 1), (2, 1)]
}

test "a tie between a short crack and a long one isn't mistaken for a merger" {
  (first, second) = each((150, 300), (300, 150))
  defects = [across(980, size: first), across(1020, size: second)]
  expect fates(defects, [across(1000, size: 310)]).has(:unmatched)
  expect tied(defects, [across(1000, size: 310)]) == [(0, 0), (1, 0)]
}

test "a merger that depends on how a tie was broken is in doubt" {
  matches = match_open([along(1000, 1220), along(1000, 1720)], [along(1000, 1410)], [span(0, 9000)])
  expect matches.fates == [:matched(0), :absorbed(0)]
  expect matches.ties.map(link => (link.defect, link.finding)) == [(1, 0)]
}

test "a crack is in doubt if its merger depends on which of two others won a tie" {
  (first, second) =
    each((along(1000, 1200), along(1300, 1500)), (along(1300, 1500), along(1000, 1200)))
  matches =
    match_open([first, second, across(1100, size: 450)], [along(1000, 1500)], [span(0, 9000)])
  expect matches.ties.map(link => (link.defect, link.finding)) == [(2, 0)]
}

test "the winner of a tie is in doubt if it would otherwise have merged elsewhere" {
  defects = [across(200, size: 150), along(280, 320), across(280, size: 50)]
  findings = [Outline { stretch: span(120, 280), size: 200 }, along(280, 360)]
  expect tied(defects, findings) == [(0, 0), (1, 1), (2, 0), (2, 1)]
}

test "a short crack is in doubt if a neighbor has grown over it, however long its match is" {
  defects = [along(1000, 1300), along(1400, 1500)]
  expect tied(defects, [along(1000, 1520), across(1450)]) == [(0, 0), (1, 0), (1, 1)]
  expect tied(defects, [along(1000, 1520), along(1425, 1475)]) == [(0, 0), (1, 0), (1, 1)]
  expect tied(defects, [along(1000, 1350), across(1450)]) == []
}

test "a neighbor's end counts as covering a crack's middle, both now and before" {
  crack = along(1400, 1600)
  expect tied([along(1000, 1499), crack], [along(1000, 1500), crack]) == [(0, 0), (1, 0), (1, 1)]
  expect tied([along(1000, 1300), crack], [along(1000, 1499), crack]) == []
  expect tied([along(1000, 1500), crack], [along(1000, 1620), crack]) == []
}

test "a crack isn't in doubt because one that runs across is now recorded on its middle" {
  expect tied([along(1400, 1600), across(1480)], [along(1400, 1600), across(1500)]) == []
}

test "a sliver's examined lengths are added up, and ground that's listed twice counts once" {
  defects = [along(0, 980), along(1000, 1200)]
  findings = [along(0, 1200)]
  expect match_open(defects, findings, [span(0, 1025), span(1174, 9000)]).fates
    == [:matched(0), :absorbed(0)]
  expect match_open(defects, findings, [span(0, 1025), span(1175, 9000), span(900, 1020)]).fates
    == [:matched(0), :unmatched]
}

test "a short crack that's wholly examined isn't a sliver" {
  expect match_open([along(0, 980), along(1000, 1010)], [along(0, 1010)], [span(0, 1010)]).fates
    == [:matched(0), :absorbed(0)]
}

test "a sliver doesn't stop two other cracks from merging" {
  defects = [along(0, 700), along(800, 980), along(1000, 3000)]
  matches = match_open(defects, [along(0, 1010)], [span(0, 1010)])
  expect matches.fates == [:matched(0), :absorbed(0), :unmatched]
  expect matches.ties.map(link => (link.defect, link.finding)) == [(2, 0)]
}

test "a crack that a sliver would have absorbed stays open, and doesn't go to a worse host" {
  defects = [along(0, 900), along(960, 980), along(1000, 3000)]
  matches = match_open(defects, [along(0, 975), along(965, 1050)], [span(0, 1050)])
  expect matches.fates == [:matched(0), :unmatched, :matched(1)]
  expect matches.ties.map(link => (link.defect, link.finding)) == [(1, 1)]
}

test "a merger is in doubt if a sliver, which would have absorbed nothing, tied for the finding" {
  defects = [along(900, 940), along(960, 980), along(1000, 3000)]
  matches = match_open(defects, [along(900, 1040)], [span(0, 1040)])
  expect matches.fates == [:matched(0), :absorbed(0), :unmatched]
  expect matches.ties.map(link => link.defect).sorted() == [1, 2]
}

// Returns a few cracks on a coarse grid, so that their scores are often equal.
fn crowded(edit rng: random.Rng) -> List<Outline> {
  List.filled_by(rng.between(1, 4), _ => {
    from = rng.below(8) * 40
    stretch = span(from, from + max(0, rng.between(-2, 6)) * 40)
    Outline { stretch, size: rng.between(1, 6) * 50 }
  })
}

// Whatever settles a tie has to favor some order, so this finds ties without using the scores.
test "if the order of the cracks decides what becomes of one, a tie is listed" (seed: u64) {
  var rng = random.new(seed)
  for _ in 0..20 {
    defects = crowded(edit rng)
    findings = crowded(edit rng)
    forward = match_open(defects, findings, [span(0, 10_000)])
    backward = match_open(defects.reversed(), findings.reversed(), [span(0, 10_000)])
    for index, fate in forward.fates {
      other = backward.fates[defects.size - 1 - index].finding().map(at => findings.size - 1 - at)
      if fate.finding() == other { continue }
      expect not forward.ties.is_empty()

      // It would otherwise be closed.
      if fate is :unmatched { expect forward.ties.any(tie => tie.defect == index) }
    }
  }
}

test "a matched crack is listed with each neighbor that has newly covered its middle" (seed: u64) {
  var rng = random.new(seed)
  for _ in 0..20 {
    examined = [span(0, rng.between(6, 14) * 40)]
    defects = crowded(edit rng)
    findings = crowded(edit rng).filter(finding => finding.stretch.is_wholly_in(examined))
    matches = match_open(defects, findings, examined)
    for index, fate in matches.fates {
      for neighbor, theirs in matches.fates {
        (:matched(_), :matched(finding)) = (fate, theirs) else continue
        seen = defects[index].stretch.examined_part(examined) else panic("it was matched")
        was = defects[neighbor].stretch
        now = findings[finding].stretch
        if seen.from == seen.to or now.from == now.to { continue }
        if has_middle_of(now, seen) and not has_middle_of(was, seen) {
          expect matches.ties.count(tie => tie.defect == index and tie.finding == finding) == 1
        }
      }
    }
  }
}
