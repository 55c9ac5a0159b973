Mill Lane: 3 inspections from 2021-05-12 to 2025-05-20, tolerance 50 mm
5 open defects (1 wholly or partly unseen), 1 merged into others, 1 presumed repaired, 1 ambiguous match

GROWING, FASTEST FIRST
                                                     latest       overall  measured
  D1  Beam 1        crack at 1180..1850         +56.0 mm/yr   +54.7 mm/yr  2025-05-20
  D4  Pier 2        crack at 380..960           +38.9 mm/yr   +38.9 mm/yr  2023-06-02  [unseen]
  D5  Deck panel 4  crack at 986                +10.2 mm/yr    +7.5 mm/yr  2025-05-20  [ambiguous]
  D3  Beam 1        corrosion at 11380..11900  +76.3 cm2/yr  +59.7 cm2/yr  2025-05-20

FIRST SEEN AT THE LAST INSPECTION
  D7  Deck panel 4  crack at 1025  290 mm [not there on 2023-06-02] [near D5] [ambiguous]

UNSEEN AT THE LAST INSPECTION, STILL OPEN
  D4  Pier 2  crack at 380..960  not examined; last recorded 2023-06-02

MERGERS
  D1  Beam 1  2025-05-20  merged with D2 (260 mm); fresh growth +110 mm since 2023-06-02 (+56.0 mm/yr)

AMBIGUOUS MATCHES
  D5  Deck panel 4  2025-05-20  could equally be the crack at 1025 (290 mm, DP4-b), which is listed as D7

HISTORIES
  D1  Beam 1, crack: open
    2021-05-12  1200..1450  260 mm  C1    first seen
    2023-06-02  1190..1500  320 mm  2     +60 mm since 2021-05-12 (+29.2 mm/yr)
    2025-05-20  1180..1850  690 mm  B1-a  merged with D2 (260 mm); fresh growth +110 mm since 2023-06-02 (+56.0 mm/yr)
    overall +220 mm since 2021-05-12 (+54.7 mm/yr)
    D2  Beam 1, crack: merged into D1 by 2025-05-20
      2021-05-12  1600..1800  210 mm  C2  first seen
      2023-06-02  1580..1830  260 mm  1   +50 mm since 2021-05-12 (+24.3 mm/yr)
      overall +50 mm since 2021-05-12 (+24.3 mm/yr)

  D3  Beam 1, corrosion: open
    2021-05-12  11500..11900  320 cm2  bearing plate  first seen
    2023-06-02  11450..11900  410 cm2  3              +90 cm2 since 2021-05-12 (+43.8 cm2/yr)
    2025-05-20  11380..11900  560 cm2  B1-b           +150 cm2 since 2023-06-02 (+76.3 cm2/yr)
    overall +240 cm2 since 2021-05-12 (+59.7 cm2/yr)

  D4  Pier 2, crack: open, unseen
    2021-05-12  400..900  540 mm  C3  first seen
    2023-06-02  380..960  620 mm  4   +80 mm since 2021-05-12 (+38.9 mm/yr)
    2025-05-20                        unseen: its stretch wasn't examined
    overall +80 mm since 2021-05-12 (+38.9 mm/yr)

  D5  Deck panel 4, crack: open
    2021-05-12  1000  300 mm  C4     first seen
    2023-06-02  1005  310 mm  5      +10 mm since 2021-05-12 (+4.9 mm/yr)
    2025-05-20  986   330 mm  DP4-a  +20 mm since 2023-06-02 (+10.2 mm/yr) [ambiguous]
    overall +30 mm since 2021-05-12 (+7.5 mm/yr)

  D6  Deck panel 4, crack: presumed repaired
    2021-05-12  2400  150 mm  C5  first seen
    2023-06-02                    not recorded, though its stretch was examined

  D7  Deck panel 4, crack: open
    2025-05-20  1025  290 mm  DP4-b  first seen [not there on 2023-06-02] [near D5] [ambiguous]
