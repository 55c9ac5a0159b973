bridge Mill Lane
date 2023-06-02

element Beam 1
examined 0..12000
crack 1580..1830 260mm 1
crack 1190..1500 320mm 2
corrosion 11450..11900 410cm2 3

element Pier 2
examined 0..6000
crack 380..960 620mm 4

element Deck panel 4
examined 0..3000
crack 1005 310mm 5
