#!/bin/sh
# Runs the built program, $PROGRAM, on seven large loads:
# - a long viaduct, over thirty inspections
# - a densely cracked beam
# - one crack in 200,000 parts
# - cracks that all tie, at one position
# - a viaduct whose cracks are overlooked, repaired and back
# - a viaduct whose elements are all replaced
# - overlapping cracks that merge, or spread onto one another
set -eu

# Writes an inspection for each year. Every crack grows by 1 mm a year.
generate() {
  mkdir "$1"
  awk -v folder="$1" -v years="$2" -v elements="$3" -v cracks="$4" -v spacing="$5" 'BEGIN {
    for (year = 0; year < years; year++) {
      file = folder "/" year ".txt"
      printf "bridge B\ndate %d-01-01\n", 1990 + year > file
      for (element = 0; element < elements; element++) {
        printf "element E%d\nexamined 0..1000000\n", element > file
        for (crack = 0; crack < cracks; crack++) {
          printf "crack %d %dmm\n", crack * spacing + (year % 2) * 5, 100 + year > file
        }
      }
      close(file)
    }
  }'
}

expect_count() {
  count=$(grep -cF -- "$2" out || true)
  [ "$count" = "$1" ] || { echo "expected $1 lines with '$2', but got $count"; exit 1; }
}

nothing_else='(0 wholly or partly unseen), 0 merged into others, 0 presumed repaired, 0 ambiguous'

generate viaduct 30 1000 20 500
"$PROGRAM" --tolerance 50 viaduct/*.txt > out
expect_count 1 "20,000 open defects $nothing_else"
expect_count 20000 'overall +29 mm since 1990-01-01 (+1.0 mm/yr)'

# Each crack is within the tolerance of its neighbors, so all of them compete at once.
generate dense 2 1 2000 40
"$PROGRAM" --tolerance 50 dense/*.txt > out
expect_count 1 "2,000 open defects $nothing_else"
expect_count 2000 'overall +1 mm since 1990-01-01'

# One long crack is written down in 200,000 lengths of 1 mm, and then whole again.
awk 'BEGIN {
  for (year = 0; year < 3; year++) {
    file = "lengths" year ".txt"
    printf "bridge B\ndate %d-01-01\nelement E\nexamined 0..1000000\n", 1990 + year > file
    if (year != 1) printf "crack 0..400000 %dmm\n", 199990 + 10 * year > file
    else for (part = 0; part < 200000; part++) printf "crack %d..%d 1mm\n", 2 * part, 2 * part + 1 > file
  }
}'
"$PROGRAM" --tolerance 50 lengths*.txt > out
expect_count 1 "1 open defect $nothing_else"
expect_count 1 '+10 mm since 1990-01-01 (+10.0 mm/yr) [in 200000 parts]'
expect_count 1 'overall +20 mm since 1990-01-01'

# 300 cracks of different sizes share one position, so every pairing ties, and only sizes can choose.
awk 'BEGIN {
  for (year = 0; year < 2; year++) {
    file = "tied" year ".txt"
    printf "bridge B\ndate %d-01-01\nelement E\nexamined 0..9000\n", 1990 + year > file
    for (crack = 1; crack <= 300; crack++) printf "crack 1000 %dmm\n", 10 * crack + year > file
  }
}'
"$PROGRAM" --tolerance 50 tied*.txt > out
expect_count 1 '0 presumed repaired, 89,700 ambiguous matches'
expect_count 300 'overall +1 mm since 1990-01-01'

# All of the viaduct's cracks are overlooked, found again, repaired, and then back.
generate mended 4 1000 20 500
sed -i.bak '/^crack/d' mended/1.txt
awk '{ print } /^crack/ { print "repair crack", $2, "1992-06-01" }' mended/3.txt > repaired
mv repaired mended/3.txt
"$PROGRAM" --tolerance 50 mended/*.txt > out
expect_count 1 '0 presumed repaired, 20000 repaired (20000 came back), 0 ambiguous'
expect_count 20000 'overlooked on 1991-01-01]'
expect_count 20000 'repaired, back as D'

# Every element of the viaduct is replaced, and the new ones crack in just the same places.
generate renewed 4 1000 20 500
awk '{ print } /^element/ { print "replaced 1991-06-01" }' renewed/2.txt > replaced
mv replaced renewed/2.txt
"$PROGRAM" --tolerance 50 renewed/*.txt > out
expect_count 1 '0 presumed repaired, 20000 repaired (0 came back), 0 ambiguous'
expect_count 20000 'first seen [new since replacement on 1991-06-01]'
expect_count 20000 'overall +1 mm since 1992-01-01'

# 20,000 cracks on one element overlap in pairs. Half of the pairs grow into one, and in the others
# the first crack's start is gone, and its neighbor has spread onto the rest.
awk 'BEGIN {
  for (year = 0; year < 2; year++) {
    file = "pairs" year ".txt"
    printf "bridge B\ndate %d-01-01\nelement E\nexamined 0..50000000\n", 1990 + year > file
    for (pair = 0; pair < 10000; pair++) {
      at = 5000 * pair
      if (year == 0) printf "crack %d..%d 1000mm\ncrack %d..%d 2000mm\n", at, at + 1000, at + 400, at + 2400 > file
      else printf "crack %d..%d 2100mm\n", at + 300 * (pair % 2), at + 2400 > file
    }
  }
}'
"$PROGRAM" --tolerance 50 pairs*.txt > out
expect_count 1 '5000 merged into others, 0 presumed repaired, 5,000 ambiguous matches'
