// Whole reports on defects whose length or record could go to a neighbor.
import ./helpers { report_on }

test "overlapping cracks that grow into one are merged" {
  expect report_on([
    "examined 0..6000; crack 1000..3000 2000mm; crack 2400..3500 1100mm",
    "examined 0..6000; crack 1000..3500 2500mm",
  ]) == """
    B: 2 inspections from 2019-06-01 to 2021-06-01, tolerance 50 mm
    1 open defect (0 wholly or partly unseen), 1 merged into others, 0 presumed repaired, 0 ambiguous matches

    MERGERS
      D1  Beam 1  2021-06-01  merged with D2 (1100 mm); fresh growth -600 mm since 2019-06-01 (-299.8 mm/yr) [smaller than its parts]

    HISTORIES
      D1  Beam 1, crack: open
        2019-06-01  1000..3000  2000 mm    first seen
        2021-06-01  1000..3500  2500 mm    merged with D2 (1100 mm); fresh growth -600 mm since 2019-06-01 (-299.8 mm/yr) [smaller than its parts]
        overall -600 mm since 2019-06-01 (-299.8 mm/yr)
        D2  Beam 1, crack: merged into D1 by 2021-06-01
          2019-06-01  2400..3500  1100 mm    first seen

    """
}
