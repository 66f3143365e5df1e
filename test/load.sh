#!/bin/sh
# Builds a full sheet's table for two lists with the built program, $PROGRAM, and plans 50,000
# offcuts from each. It's also the load to time: stet profile OLD NEW --command 'sh test/load.sh'
. "$(dirname "$0")/common.sh"

folder=$(mktemp -d)
trap 'rm -rf "$folder"' EXIT

# The checksums below, and the times in README.md, are for what this multiplier draws.
between=$(between_by 16807)

# $1 parts in units of 1/$2 mm, each worth its area give or take a fifth.
parts() {
  echo 'name,length,width,value,grain'
  awk -v count="$1" -v scale="$2" -v seed=2027 "$between"' BEGIN {
    for (i = 1; i <= count; i++) {
      l = between(60 * scale, 700 * scale) / scale
      w = between(30 * scale, 350 * scale) / scale
      cents = int(l * w * between(800, 1200) / 100000)
      printf "part %d,%.1f,%.1f,%.2f,%s\n", i, l, w, cents / 100, i % 2 ? "any" : "length"
    }
  }'
}

awk -v seed=1 "$between"' BEGIN {
  for (i = 0; i < 50000; i++) { l = between(200, 2440); print l "x" between(100, 1220) }
}' > "$folder/offcuts"

# The checksums are of what the program printed when it solved and stored every size one by one.
expect_plans() {
  parts "$1" "$2" > "$folder/parts.csv"
  "$PROGRAM" build "$folder/parts.csv" --largest 2440x1220 --kerf 3.2 -o "$folder/table" > /dev/null
  "$PROGRAM" plan "$folder/table" < "$folder/offcuts" > "$folder/plans"
  checksum=$(cksum < "$folder/plans")
  [ "$checksum" = "$3" ] || { echo "the plans for $1 parts have changed: $checksum"; exit 1; }
}

expect_plans 60 10 '3540162918 123412176'
expect_plans 200 1 '1178620570 95018530'
