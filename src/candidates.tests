// Step 1 of matching: which findings could be a defect.
import ./helpers { span, stories }

test "a match may be off by the tolerance, and no more" {
  expect fates([across(1000)], [across(each(950, 1050))]) == [:matched(0)]
  expect fates([across(1000)], [across(each(949, 1051))]) == [:unmatched]
  expect fates([across(1000)], [across(999), across(1000)], tolerance: 0) == [:matched(1)]
}

test "a crack is matched however much it has grown" {
  expect fates([along(1000, 1100)], [along(200, 9000)]) == [:matched(0)]
}

test "a defect that nobody looked at isn't matched, even within the tolerance" {
  expect match_open([across(1020)], [across(990)], [span(0, 1000)]).fates == [:unmatched]
}

test "a crack that has shrunk to one end is still matched" {
  expect fates([along(1000, 2000)], [along(1000, 1200)]) == [:matched(0)]
}

test "a small new crack at the tip doesn't hide a merger" {
  expect fates([along(1000, 1300), along(1400, 1600)], [along(1000, 1620), along(1630, 1650)])
    == [:matched(0), :absorbed(0)]
}

test "a new crack on the middle of an absorbed one doesn't hide the merger" {
  new = each(across(1500), along(1480, 1520))
  expect fates([along(1000, 1300), along(1400, 1600)], [along(1000, 1620), new])
    == [:matched(0), :absorbed(0)]
}

test "a new crack across one that has grown a lot doesn't take its history" {
  expect fates([along(1000, 1200)], [along(500, 1800), across(1100)]) == [:matched(0)]
}

test "a fragment is under half the length of a defect that's over twice the tolerance long" {
  expect fates([along(1000, 1400)], [along(0, 9000), along(1100, 1299)]) == [:matched(0)]
  expect fates([along(1000, 1400)], [along(0, 9000), along(1100, 1300)]) == [:matched(1)]
  expect fates([along(1000, 1101)], [along(0, 9000), across(1050)]) == [:matched(0)]
  expect fates([along(1000, 1100)], [along(0, 9000), across(1050)]) == [:matched(1)]
}

test "a fragment is still matched if nothing covers the defect, or that may be a neighbor" {
  expect fates([along(1000, 1400)], [along(1150, 9000), along(1150, 1250)]) == [:matched(1)]
  expect fates([along(0, 5000), along(3000, 3200)], [along(0, 5000), across(3100)])
    == [:matched(0), :matched(1)]
  expect fates([along(0, 1300), along(1000, 1400)], [along(0, 1400), along(1150, 1250)])
    == [:matched(0), :matched(1)]
}

test "a fragment that shares no length with a defect needs half its size to be a candidate" {
  crack = along(1000, 1400)
  stretch = each(span(1200, 1200), span(1390, 1390), span(1400, 1599), span(900, 990))
  expect fates([crack], [Outline { stretch, size: 199 }]) == [:unmatched]
  expect fates([crack], [Outline { stretch, size: 200 }]) == [:matched(0)]
}

test "a small finding is still a candidate if it shares length, or isn't a fragment" {
  stretch = each(span(1399, 1500), span(1400, 1600))
  expect fates([along(1000, 1400)], [Outline { stretch, size: 1 }]) == [:matched(0)]
  expect fates([along(1000, 1100)], [across(1050, size: 1)]) == [:matched(0)]
}

test "a fragment is judged by the examined part of a defect, and by all of its size" {
  small = [across(1050, size: 900)]
  expect match_open([along(1000, 3000)], small, [span(0, 1100)]).fates == [:matched(0)]
  expect match_open([along(1000, 3000)], small, [span(0, 1101)]).fates == [:unmatched]
}

test "a defect isn't matched to another kind, or on another element" {
  expect stories([
    "examined 0..9000; crack 100..200 100mm",
    "examined 0..9000; corrosion 100..200 9cm2; element Pier; examined 0..900; crack 100..200 8mm",
  ]) == ["new 100, repaired", "new 9", "new 8"]
}

test "a crack that's left at one end keeps its history when another runs across its old middle" {
  remnant = "examined 0..9000; crack 1000..1400 400mm; crack 1500 80mm"
  expect stories(["examined 0..9000; crack 1000..2000 1000mm; crack 1500 80mm", remnant])
    == ["new 1000, grew -600", "new 80, grew 0"]
  expect stories(["examined 0..9000; crack 1000..2000 1000mm", remnant])
    == ["new 1000, grew -600", "new 80"]
}
