#!/bin/sh
# Checks what large orders from the example list get.
. "$(dirname "$0")/common.sh"
build_example

# A hundred large orders, each with an offcut.
awk "$between"'
  BEGIN { seed = 1; for (i = 0; i < 100; i++) {
    l = between(400, 2440); printf "%dx%d", l, between(200, 1220)
    for (part = 0; part < 8; part++) printf " %d", between(2, i % 2 ? 6 : 30)
    print ""
  } }' | while read -r offcut counts; do
  order "$counts" > order.csv
  "$PROGRAM" plan shop.table "$offcut" --wanted order.csv
done > plans

# These are the total and the checksum of the plans as they are. A deliberate change to the search
# may need a new checksum, but it mustn't lower the total.
cents=$(awk '/^Offcut/ { cents += int($NF * 100 + 0.5) } END { print cents }' plans)
[ "$cents" -ge 1044275 ] || { echo "the hundred orders got only $cents cents"; exit 1; }
checksum=$(cksum < plans)
[ "$checksum" = '1898752731 236238' ] || { echo "their plans have changed: $checksum"; exit 1; }

# As an offcut grows by small steps, its value never falls.
order 6 4 3 2 2 30 12 2 > order.csv
awk 'BEGIN { for (i = 0; i < 120; i++) printf "%.1fx%.1f\n", 500 + i * 7.3, 300 + i * 3.1 }' |
  while read -r offcut; do "$PROGRAM" plan shop.table "$offcut" --wanted order.csv; done > plans
awk '/^Offcut/ { if ($NF + 0 < last) fell = 1; last = $NF + 0; n++ }
  END { exit fell || n != 120 || last < 90 }' plans
