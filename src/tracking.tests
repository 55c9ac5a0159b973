import ./helpers { behind_pipe, series_of, stories, stories_of }

test "position decides a match, even when the labels have been swapped" {
  expect stories([
    "examined 0..9000; crack 100..200 100mm A; crack 900..950 50mm B",
    "examined 0..9000; crack 890..960 70mm A; crack 100..230 130mm B",
  ]) == ["new 100, grew 30", "new 50, grew 20"]
}

test "a defect isn't matched to another kind, or on another element" {
  expect stories([
    "examined 0..9000; crack 100..200 100mm",
    "examined 0..9000; corrosion 100..200 9cm2; element Pier; examined 0..900; crack 100..200 8mm",
  ]) == ["new 100, repaired", "new 9", "new 8"]
}

test "a presumed repaired defect gets no more lines until it's found again" {
  expect stories([
    "examined 0..9000; crack 100..200 100mm",
    "examined 50..250",
    "",
    "examined 0..9000; crack 100..200 100mm",
  ]) == ["new 100, repaired, grew 0"]
}

test "a defect that loses a tie stays open until an inspection settles it" {
  series = series_of([
    "examined 0..2000; crack 980 300mm; crack 1021 300mm",
    "examined 0..2000; crack 1000 300mm",
    "examined 0..2000; crack 1000 300mm; crack 1021 320mm",
  ])
  expect stories_of(series) == ["new 300, grew 0, grew 0", "new 300, contested, grew 20"]
  expect track(series, 50)[0].doubts.map(doubt => (doubt.date.year, doubt.defect, doubt.listed_as))
    == [(2021, 2, 1)]
}

test "the pieces of a crack that runs behind obstacles are one defect" {
  expect stories([
    "examined 0..9000; crack 1000..3000 2000mm",
    "examined 0..1500; examined 1600..2000; examined 2100..9000;"
      + "crack 2100..3400 1300mm; crack 1000..1480 480mm; crack 1610..2000 390mm",
    "examined 0..9000; crack 1000..3400 2400mm",
  ]) == ["new 2000, grew 170 in part, grew 400"]
}

test "cracks on each side of a gap stay apart if no known crack runs through it" {
  expect stories([
    "examined 0..9000; crack 1000..1500 500mm; crack 1600..2000 400mm",
    "examined 0..1500; examined 1600..9000; crack 1000..1500 500mm; crack 1600..2000 400mm",
  ]) == ["new 500, grew 0", "new 400, grew 0"]
}

test "a small crack beside the gap isn't taken for a piece" {
  expect stories([
    "examined 0..9000; crack 1000..3000 2000mm; crack 1490 80mm",
    "examined 0..1500; examined 1600..9000;"
      + "crack 1000..1500 500mm; crack 1490 90mm; crack 1600..3000 1400mm",
  ]) == ["new 2000, seen in part", "new 80, grew 10"]
}

test "a crack that's recorded in two parts keeps its growth" {
  expect stories([
    "examined 0..6000; crack 1000..1600 600mm",
    "examined 0..6000; crack 980..1290 310mm; crack 1310..1640 330mm",
    "examined 0..6000; crack 950..1700 750mm",
  ]) == ["new 600, grew 40, grew 110"]
}

test "a defect of another kind doesn't keep parts from being joined" {
  expect stories([
    "examined 0..9000; crack 1000..2000 1000mm; corrosion 1700..1800 9cm2",
    "examined 0..9000; crack 1000..1400 400mm; crack 1400..2100 700mm; corrosion 1700..1800 9cm2",
  ]) == ["new 1000, grew 100", "new 9, grew 0"]
}

test "a presumed repaired defect keeps parts from being joined, as an open one does" {
  expect stories([
    "examined 0..9000; crack 1000..2000 1000mm; crack 1200 80mm; corrosion 1700..1800 9cm2",
    "examined 0..9000; crack 1000..2000 1000mm; corrosion 1700..1800 9cm2",
    "examined 0..9000; crack 1000..1400 400mm; crack 1400..2100 700mm; corrosion 1700..1800 9cm2",
  ]) == ["new 1000, grew 0, grew -300", "new 80, repaired, grew 320", "new 9, grew 0, grew 0"]
}

test "a defect that's unexamined between another's parts stays unseen" {
  expect stories([
    "examined 0..9000; crack 1000..2000 1000mm; crack 1500 80mm",
    "examined 0..1400; examined 1600..9000; crack 1000..1200 200mm; crack 1700..2000 300mm",
  ]) == ["new 1000, seen in part", "new 80, unseen"]
}

test "a crack that runs across beside a gap isn't a piece of the one that runs through it" {
  pieces = behind_pipe + "crack 1000..1400 400mm; crack 1480 300mm; crack 1600..3000 1400mm"
  expect stories(["examined 0..9000; crack 1000..3000 2000mm; crack 1480 300mm", pieces])
    == ["new 2000, seen in part", "new 300, grew 0"]
  expect stories(["examined 0..9000; crack 1000..3000 2000mm", pieces])
    == ["new 2000, seen in part", "new 300"]
}

test "a crack that ends in a gap isn't a piece of the one beside it" {
  expect stories([
    "examined 0..9000; crack 500..1550 1050mm; crack 1200..1700 500mm",
    behind_pipe + "crack 500..1500 1000mm; crack 1200..1500 300mm; crack 1600..1700 100mm",
    "examined 0..9000; crack 500..1550 1050mm; crack 1200..1700 500mm",
  ]) == ["new 1050, seen in part, grew 0", "new 500, seen in part, grew 0"]
}

test "cracks that run side by side through a gap don't swap pieces" {
  expect stories([
    "examined 0..9000; crack 1200..2000 800mm",
    "examined 0..9000; crack 1200..2000 800mm; crack 1000..3000 2000mm",
    behind_pipe
      + "crack 1200..1500 300mm; crack 1600..2000 400mm;"
      + "crack 1000..1500 500mm; crack 1600..3000 1400mm",
  ]) == ["new 800, grew 0, seen in part", "new 2000, seen in part"]
}

test "overlapping cracks that grow into one are merged, even if one runs on through a gap" {
  expect stories([
    "examined 0..9000; crack 0..1200 1200mm; crack 800..2000 1200mm",
    behind_pipe + "crack 0..1500 1500mm; crack 1600..2000 400mm",
  ]) == ["new 1200, absorbed [new 1200] seen in part"]
}

test "a tie for a piece at a gap is listed" {
  series = series_of([
    "examined 0..9000; crack 1000..1490 900mm; crack 1010..3000 2000mm",
    behind_pipe + "crack 1000..1500 500mm; crack 1010..1490 900mm; crack 1600..3000 1400mm",
  ])
  expect track(series, 50)[0].doubts.map(doubt => (doubt.defect, doubt.listed_as))
    == [(1, 2), (2, 1)]
}

test "a crack that's left at one end keeps its history when another runs across its old middle" {
  remnant = "examined 0..9000; crack 1000..1400 400mm; crack 1500 80mm"
  expect stories(["examined 0..9000; crack 1000..2000 1000mm; crack 1500 80mm", remnant])
    == ["new 1000, grew -600", "new 80, grew 0"]
  expect stories(["examined 0..9000; crack 1000..2000 1000mm", remnant])
    == ["new 1000, grew -600", "new 80"]
}

test "a crack that's left at one end isn't closed because another runs beside it" {
  expect stories([
    "examined 0..9000; crack 500..2500 2000mm; crack 1000..2000 1000mm",
    "examined 0..9000; crack 500..2500 2000mm; crack 1000..1400 400mm",
  ]) == ["new 2000, grew 0", "new 1000, contested", "new 400"]
}

test "a sliver doesn't absorb its neighbor" {
  expect stories([
    "examined 0..9000; crack 960..980 20mm; crack 1000..3000 2000mm",
    "examined 0..1050; crack 965..1050 85mm",
  ]) == ["new 20, contested", "new 2000, seen in part"]
}

test "a sliver that runs through a gap doesn't merge the cracks on its two sides" {
  series = series_of([
    "examined 0..9000; crack 1000..1470 470mm; crack 1490..1610 120mm; crack 1630..2000 370mm",
    behind_pipe + "crack 1000..1500 470mm; crack 1600..2000 370mm",
  ])
  expect stories_of(series) == ["new 470, grew 0", "new 120, partly_examined", "new 370, grew 0"]
  expect track(series, 50)[0].doubts.map(doubt => (doubt.defect, doubt.listed_as))
    == [(2, 1), (2, 3)]
}

test "a crack isn't a sliver just because little of it is on one side of a gap" {
  expect stories([
    "examined 0..9000; crack 1000..1470 470mm; crack 1490..3000 1510mm",
    behind_pipe + "crack 1000..1500 500mm; crack 1600..3000 1400mm",
  ]) == ["new 470, absorbed [new 1510] seen in part"]
}

test "the middle that a neighbor has to cover is that of all the examined part, across any gap" {
  known = "examined 0..9000; crack 500..1100 600mm; crack 1000..3000 2000mm"
  left = "examined 0..1500; crack 500..1300 800mm; crack 1000..1500 500mm;"
  right = "examined 1600..9000; crack 1600..3000 1400mm"
  expect track(series_of([known, left + right]), 50)[0].doubts == []
  expect track(series_of([known, left]), 50)[0].doubts.map(doubt => (doubt.defect, doubt.listed_as))
    == [(2, 1)]
}

test "an overlooked crack's parts are joined, even across a gap" {
  overlooked: List<Str> = ["examined 0..9000; crack 1000..2000 1000mm", "examined 0..9000"]
  parts = "crack 1000..1500 500mm; crack 1600..2200 600mm"
  expect stories(overlooked + ["examined 0..9000; {parts}"]) == ["new 1000, repaired, grew 100"]
  expect stories(overlooked + [behind_pipe + parts]) == ["new 1000, repaired, grew 100 in part"]
}

test "an overlooked crack's length isn't growth, whether it absorbs or is absorbed" {
  both = "examined 0..900; crack 100..200 100mm; crack 400..600 200mm"
  merged = "examined 0..900; crack 100..600 500mm"
  expect stories([both, "examined 0..900; crack 100..200 100mm", merged])
    == ["new 100, grew 0, absorbed [new 200, repaired] grew 200"]
  expect stories([both, "examined 0..900; crack 400..600 200mm", merged])
    == ["new 100, repaired, absorbed [new 200, grew 0] grew 200"]
}

test "a presumed repaired defect that loses a tie is open again, and can close again" {
  expect stories([
    "examined 0..2000; crack 980 300mm; crack 1021 300mm",
    "examined 0..2000; crack 980 300mm",
    "examined 0..2000; crack 1000 300mm",
    "",
    "examined 0..2000; crack 1000 300mm",
  ])[1] == "new 300, repaired, contested, unseen, repaired"
}

test "a presumed repaired defect is open again when a finding spreads onto it" {
  expect stories([
    "examined 0..9000; crack 1000..3000 2000mm; crack 3100..3300 200mm",
    "examined 0..9000; crack 3100..3300 200mm",
    "examined 0..9000; crack 2700..3300 600mm",
  ]) == ["new 2000, repaired, contested", "new 200, grew 0, grew 400"]
}

test "growth isn't counted across a repair that covers the defect" {
  expect stories([
    "examined 0..9000; crack 1000..1900 900mm",
    "examined 0..9000; crack 1200..1600 400mm; repair crack 1000..1900 2020-01-01",
    "examined 0..9000; crack 1000..1900 900mm",
  ]) == ["new 900, checked", "new 400, grew 500"]
}

test "a covered defect stays open until it and the ground around it are examined" {
  expect stories([
    "examined 0..9000; crack 1000..1200 200mm",
    "repair crack 1000..1200 2020-01-01",
    "examined 951..9000",
    "examined 950..1250",
    "",
  ]) == ["new 200, unseen, partly_examined, checked"]
}

test "a presumed repaired defect that's covered has to be examined again" {
  expect stories([
    "examined 0..9000; crack 1000 200mm",
    "examined 0..9000",
    "repair crack 1000 2021-06-01",
  ]) == ["new 200, repaired, unseen"]
}

// Returns what these repairs do to a crack at 1000..2000.
fn effects_of(lines: Str) -> List<repairs.Effect> {
  series = series_of(["examined 0..9000; crack 1000..2000 1000mm", lines])
  track(series, 50).flat_map(element => element.repairs).map(applied => applied.effect)
}

fn effects_at(position: Str) -> List<repairs.Effect> {
  effects_of("repair crack {position} 2020-01-01")
}

test "a repair covers as far as the tolerance, and is partial if it shares some length" {
  expect effects_at(each("1050..1950", "0..9000")) == [:covered(1)]
  expect effects_at(each("1051..2000", "1000..1949", "1999..3000")) == [:partial(1)]
  expect effects_at(each("2000..3000", "0..1000", "1500")) == [:no_defect]
}

test "a repair leaves other kinds and other elements alone" {
  expect effects_of("repair corrosion 0..9000 2020-01-01") == [:no_defect]
  expect effects_of("element Pier; repair crack 0..9000 2020-01-01") == [:no_defect]
}

test "repairs are judged alone, in order of date and then position" {
  expect effects_of("repair crack 1000..1500 2020-01-01; repair crack 1500..2000 2020-01-01")
    == [:partial(1), :partial(1)]
  expect effects_of("repair crack 1000..2000 2021-01-01; repair crack 1500..2000 2020-01-01")
    == [:partial(1), :covered(1)]
  expect effects_of("repair crack 1500..2000 2020-01-01; repair crack 1000..2000 2020-01-01")
    == [:covered(1), :no_defect]
}
