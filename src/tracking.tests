import ./helpers { series_of, stories }

test "position decides a match, even when the labels have been swapped" {
  expect stories([
    "examined 0..9000; crack 100..200 100mm A; crack 900..950 50mm B",
    "examined 0..9000; crack 890..960 70mm A; crack 100..230 130mm B",
  ]) == ["new 100, grew 30", "new 50, grew 20"]
}

test "growth isn't counted across a repair that covers the defect" {
  expect stories([
    "examined 0..9000; crack 1000..1900 900mm",
    "examined 0..9000; crack 1200..1600 400mm; repair crack 1000..1900 2020-01-01",
    "examined 0..9000; crack 1000..1900 900mm",
  ]) == ["new 900, checked", "new 400, grew 500"]
}

test "a covered defect stays open until it and the ground around it are examined" {
  expect stories([
    "examined 0..9000; crack 1000..1200 200mm",
    "repair crack 1000..1200 2020-01-01",
    "examined 951..9000",
    "examined 950..1250",
    "",
  ]) == ["new 200, unseen, partly_examined, checked"]
}

test "a presumed repaired defect that's covered has to be examined again" {
  expect stories([
    "examined 0..9000; crack 1000 200mm",
    "examined 0..9000",
    "repair crack 1000 2021-06-01",
  ]) == ["new 200, repaired, unseen"]
}

// Returns what these repairs do to a crack at 1000..2000.
fn effects_of(lines: Str) -> List<repairs.Effect> {
  series = series_of(["examined 0..9000; crack 1000..2000 1000mm", lines])
  track(series, 50).flat_map(element => element.repairs).map(applied => applied.effect)
}

fn effects_at(position: Str) -> List<repairs.Effect> {
  effects_of("repair crack {position} 2020-01-01")
}

test "a repair covers as far as the tolerance, and is partial if it shares some length" {
  expect effects_at(each("1050..1950", "0..9000")) == [:covered(1)]
  expect effects_at(each("1051..2000", "1000..1949", "1999..3000")) == [:partial(1)]
  expect effects_at(each("2000..3000", "0..1000", "1500")) == [:no_defect]
}

test "a repair leaves other kinds and other elements alone" {
  expect effects_of("repair corrosion 0..9000 2020-01-01") == [:no_defect]
  expect effects_of("element Pier; repair crack 0..9000 2020-01-01") == [:no_defect]
}

test "repairs are judged alone, in order of date and then position" {
  expect effects_of("repair crack 1000..1500 2020-01-01; repair crack 1500..2000 2020-01-01")
    == [:partial(1), :partial(1)]
  expect effects_of("repair crack 1000..2000 2021-01-01; repair crack 1500..2000 2020-01-01")
    == [:partial(1), :covered(1)]
  expect effects_of("repair crack 1500..2000 2020-01-01; repair crack 1000..2000 2020-01-01")
    == [:covered(1), :no_defect]
}
