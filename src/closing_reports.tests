// Whole reports on when a defect that wasn't recorded is presumed repaired.
import ./helpers { report_on }

test "a crack near the edge of what was examined stays open, and is matched later" {
  expect report_on([
    "examined 0..6000; crack 990 200mm",
    "examined 0..1000",
    "examined 0..6000; crack 1010 300mm",
  ]) == """
    B: 3 inspections from 2019-06-01 to 2023-06-01, tolerance 50 mm
    1 open defect (0 wholly or partly unseen), 0 merged into others, 0 presumed repaired, 0 ambiguous matches

    GROWING, FASTEST FIRST
                                      latest      overall  measured
      D1  Beam 1  crack at 1010  +25.0 mm/yr  +25.0 mm/yr  2023-06-01

    HISTORIES
      D1  Beam 1, crack: open
        2019-06-01  990   200 mm    first seen
        2021-06-01                  not recorded, but its stretch was only partly examined
        2023-06-01  1010  300 mm    +100 mm since 2019-06-01 (+25.0 mm/yr)
        overall +100 mm since 2019-06-01 (+25.0 mm/yr)

    """
}

test "a crack is closed once the ground around it is examined, as far as the element's end" {
  expect report_on([
    "examined 0..6000; crack 950 100mm; crack 2049..2249 200mm; crack 5990 300mm",
    "examined 0..1000; examined 2000..6000",
  ]) == """
    B: 2 inspections from 2019-06-01 to 2021-06-01, tolerance 50 mm
    1 open defect (1 wholly or partly unseen), 0 merged into others, 2 presumed repaired, 0 ambiguous matches

    UNSEEN AT THE LAST INSPECTION, STILL OPEN
      D2  Beam 1  crack at 2049..2249  only partly examined; last recorded 2019-06-01

    GONE AT THE LAST INSPECTION, PRESUMED REPAIRED
      D1  Beam 1  crack at 950   was 100 mm
      D3  Beam 1  crack at 5990  was 300 mm

    HISTORIES
      D1  Beam 1, crack: presumed repaired
        2019-06-01  950  100 mm    first seen
        2021-06-01                 not recorded, though its stretch was examined

      D2  Beam 1, crack: open, partly unseen
        2019-06-01  2049..2249  200 mm    first seen
        2021-06-01                        not recorded, but its stretch was only partly examined

      D3  Beam 1, crack: presumed repaired
        2019-06-01  5990  300 mm    first seen
        2021-06-01                  not recorded, though its stretch was examined

    """
}
