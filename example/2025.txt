bridge Mill Lane
date 2025-05-20

element Beam 1
examined 0..12000
crack 1180..1850 690mm B1-a
corrosion 11380..11900 560cm2 B1-b

# The river was high, so the foot of the pier was under water.
element Pier 2
examined 1500..6000

element Deck panel 4
examined 0..3000
crack 986 330mm DP4-a
crack 1025 290mm DP4-b
