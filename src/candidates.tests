// Step 1 of matching: which findings could be a defect.
import ./helpers { stories }

test "a defect isn't matched to another kind, or on another element" {
  expect stories([
    "examined 0..9000; crack 100..200 100mm",
    "examined 0..9000; corrosion 100..200 9cm2; element Pier; examined 0..900; crack 100..200 8mm",
  ]) == ["new 100, repaired", "new 9", "new 8"]
}

test "a crack that's left at one end keeps its history when another runs across its old middle" {
  remnant = "examined 0..9000; crack 1000..1400 400mm; crack 1500 80mm"
  expect stories(["examined 0..9000; crack 1000..2000 1000mm; crack 1500 80mm", remnant])
    == ["new 1000, grew -600", "new 80, grew 0"]
  expect stories(["examined 0..9000; crack 1000..2000 1000mm", remnant])
    == ["new 1000, grew -600", "new 80"]
}
