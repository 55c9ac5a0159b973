bridge Mill Lane
date 2021-05-12

element Beam 1
examined 0..12000
crack 1200..1450 260mm C1
crack 1600..1800 210mm C2
corrosion 11500..11900 320cm2 bearing plate

element Pier 2
examined 0..6000
crack 400..900 540mm C3

element Deck panel 4
examined 0..3000
crack 1000 300mm C4
crack 2400 150mm C5
