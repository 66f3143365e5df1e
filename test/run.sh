#!/bin/sh
# Tries the built program, $PROGRAM, at full size, on real cores and with real vector instructions.
. "$(dirname "$0")/common.sh"

header='name,length,width,value,grain'

expect_summary() {
  "$PROGRAM" plan "$1" "$2" > plan
  head -n 1 plan | grep -qx "$3" || { echo "expected '$3', but got: $(head -n 1 plan)"; exit 1; }
}

# Forty parts of awkward sizes, in units of 1/$1 mm, each worth roughly its area.
forty_parts() {
  echo "$header"
  awk -v scale="$1" 'BEGIN {
    for (i = 1; i <= 40; i++) {
      l = (40 * scale + i * i * 7919 % (500 * scale)) / scale
      w = (40 * scale + i * i * 104729 % (250 * scale)) / scale
      printf "p%d,%.1f,%.1f,%.2f,%s\n", i, l, w, l * w * (50 + i % 7) / 500000, i % 2 ? "any" : "length"
    }
  }'
}

# A whole sheet in whole millimetres. The value is from a plain search of every cut at every size.
forty_parts 1 > coarse.csv
"$PROGRAM" build coarse.csv --largest 2440x1220 --kerf 3 -o coarse.table
expect_summary coarse.table 2440x1220 'Offcut .*, value 325.79'

STET_CORES=1 "$PROGRAM" build coarse.csv --largest 2440x1220 --kerf 3 -o one_core.table
cmp coarse.table one_core.table

# The same sheet to a tenth of a millimetre has over 200 million sizes. As an offcut grows by small
# steps, its value never falls.
forty_parts 10 > fine.csv
"$PROGRAM" build fine.csv --largest 2440x1220 --kerf 3.2 -o fine.table
awk 'BEGIN { for (i = 1; i <= 2000; i++) printf "%.1fx%.1f\n", 40 + i * 1.2, 20 + i * 0.6 }' |
  "$PROGRAM" plan fine.table > plans
awk '/^Offcut/ { if ($NF + 0 < last) fell = 1; last = $NF + 0; n++ }
  END { exit fell || n != 2000 || last < 300 }' plans

# The longest sides that are allowed hold 970 tiles each way.
printf '%s\ntile,100,100,1.50,any\n' "$header" > tile.csv
"$PROGRAM" build tile.csv --largest 100000x100000 --kerf 3 -o tile.table
expect_summary tile.table 100000x100000 'Offcut .*: 940,900 parts in 940,901 cuts, value 1411350.00'

# Plans of over 4 MB each are answered one at a time, in order, with any mistake in its place.
code=0
printf '30000x30000\nbad\n100x100\n30000x29000\n' | "$PROGRAM" plan tile.table > plans 2>&1 || code=$?
[ "$code" = 1 ]
[ "$(grep -i '^offcut' plans | cut -d : -f 1 | tr '\n' ,)" = \
  'Offcut 30000 x 30000,offcut,Offcut 100 x 100,Offcut 30000 x 29000,' ]

# Parts that are each worth just their area with the kerf leave too many corners, so every size is
# solved. The value is what the program gave before it had corners.
forty_parts 1 | awk -F , -v OFS=, 'NR > 1 { $4 = sprintf("%.2f", ($2 + 3) * ($3 + 3) / 100) } 1' > even.csv
"$PROGRAM" build even.csv --largest 2440x1220 --kerf 3 -o even.table
[ "$(head -c 8 even.table)" = OFFCUTS1 ] && [ "$(head -c 8 coarse.table)" = OFFCUTS2 ] || exit 1
expect_summary even.table 2440x1220 'Offcut .*, value 29876.85'

# A side of 65,535 steps is the longest that's solved by corners. A table that's a step longer is
# solved size by size, and has to give the same plans.
"$PROGRAM" build fine.csv --largest 6550.3x160 --kerf 3.2 -o inside.table
"$PROGRAM" build fine.csv --largest 6550.4x160 --kerf 3.2 -o outside.table
[ "$(head -c 8 inside.table)" = OFFCUTS2 ] && [ "$(head -c 8 outside.table)" = OFFCUTS1 ] || exit 1
awk 'BEGIN { for (i = 0; i < 2000; i++) printf "%.1fx%d\n", 6550.3 - i * i / 700, 160 - i % 97 }' > offcuts
"$PROGRAM" plan inside.table < offcuts > plans
"$PROGRAM" plan outside.table < offcuts | cmp - plans

# Values 57,000 times as large are still solved by corners, and change no cut.
awk -F , -v OFS=, 'NR > 1 { $4 = sprintf("%.2f", $4 * 57000) } 1' coarse.csv > dear.csv
"$PROGRAM" build dear.csv --largest 2440x1220 --kerf 3 -o dear.table
[ "$(head -c 8 dear.table)" = OFFCUTS2 ]
expect_summary dear.table 2440x1220 'Offcut .*, value 18570030.00'
awk 'BEGIN { for (i = 0; i < 2000; i++) print 2440 - i "x" 1220 - i * 7 % 1100 }' > offcuts
"$PROGRAM" plan coarse.table < offcuts | grep ' at ' > plans
"$PROGRAM" plan dear.table < offcuts | grep ' at ' | cmp - plans

# A build that's stopped keeps the old table, and leaves nothing beside it.
printf '%s\nspeck,0.1,0.1,0.01,any\n' "$header" > speck.csv
mkdir stopped
cp coarse.table stopped/table
"$PROGRAM" build speck.csv --largest 2000x2000 --kerf 0 -o stopped/table 2> /dev/null &
build=$!
while [ "$(ls -A stopped)" = table ] && kill -0 "$build"; do sleep 0.1; done
kill "$build"
code=0
wait "$build" || code=$?
[ "$code" = 143 ]
[ "$(ls -A stopped)" = table ]
cmp coarse.table stopped/table
