#!/bin/sh
# Works through orders with the built program, $PROGRAM, at full size and with real signals.
. "$(dirname "$0")/common.sh"

cat > parts.csv <<END
name,length,width,value,grain
drawer front,396,140,6.50,length
drawer side,450,120,4.80,length
door panel,520,310,19.00,length
shelf,564,280,16.50,length
toe kick,600,95,4.20,length
corner block,75,75,0.35,any
cleat,250,45,0.80,any
jig base,300,200,5.00,any
END
"$PROGRAM" build parts.csv --largest 2440x1220 --kerf 3.2 -o shop.table > /dev/null

# Prints an order with these counts, in the list's order.
order() {
  awk -F , -v counts="$*" 'BEGIN { split(counts, count, " "); print "name,count" }
    NR > 1 { print $1 "," count[NR - 1] }' parts.csv
}

# The counts in the order $1, less the parts in the plans $2. It fails if one would be below 0.
left_after() {
  awk 'NR == FNR { if (FNR > 1) { split($0, cell, ","); name[++n] = cell[1]; left[cell[1]] = cell[2] }; next }
    /^$/ { is_made = 0 }
    /^Offcut/ { copies = 1 }
    /^Saw/ { copies = $2; sub(",", "", copies) }
    is_made { part = $0; sub(/^ *[0-9]+  /, "", part); sub(/ +[0-9.]+$/, "", part); left[part] -= copies * $1 }
    /^ *Make/ { is_made = 1 }
    END { print "name,count"; for (i = 1; i <= n; i++) { print name[i] "," left[name[i]]; if (left[name[i]] < 0) exit 1 } }' "$1" "$2"
}

# A whole sheet takes under ten seconds. The first two are the slowest orders that are known.
for counts in '0 0 0 0 0 43 44 0' '0 0 0 0 0 19 99 0' '10 10 10 10 10 10 10 10' '0 1000000 0 0 1 50 200 3'; do
  order $counts > order.csv
  timeout 10 "$PROGRAM" plan shop.table 2440x1220 --wanted order.csv > plans
  left_after order.csv plans > /dev/null
done

# A hundred large orders, each with an offcut, get as much in all as the first search for them did.
awk "$between"'
  BEGIN { seed = 1; for (i = 0; i < 100; i++) {
    l = between(400, 2440); printf "%dx%d", l, between(200, 1220)
    for (part = 0; part < 8; part++) printf " %d", between(2, i % 2 ? 6 : 30)
    print ""
  } }' | while read -r offcut counts; do
  order "$counts" > order.csv
  "$PROGRAM" plan shop.table "$offcut" --wanted order.csv
done > plans
awk '/^Offcut/ { cents += int($NF * 100 + 0.5) } END { exit cents < 1042695 }' plans

# As an offcut grows by small steps, its value never falls.
order 6 4 3 2 2 30 12 2 > order.csv
awk 'BEGIN { for (i = 0; i < 120; i++) printf "%.1fx%.1f\n", 500 + i * 7.3, 300 + i * 3.1 }' |
  while read -r offcut; do "$PROGRAM" plan shop.table "$offcut" --wanted order.csv; done > plans
awk '/^Offcut/ { if ($NF + 0 < last) fell = 1; last = $NF + 0; n++ }
  END { exit fell || n != 120 || last < 90 }' plans

# Over a stack, the total and what's left agree with the plans.
awk 'BEGIN { for (i = 0; i < 500; i++) print 200 + i * 7919 % 1000 "x" 60 + i * 104729 % 500 }' > stack
order 40 80 20 60 40 200 100 1000000 > order.csv
"$PROGRAM" plan shop.table --wanted order.csv --left left.csv < stack > plans
left_after order.csv plans | cmp - left.csv
[ "$(grep -c ',0$' left.csv)" = 7 ]
sed -n '/Wanted/,$p' plans | awk 'NR > 1 { if ($1 != $2 + $3) exit 1; print $3 }' > totals
tail -n +2 left.csv | cut -d , -f 2 | cmp - totals
awk '/^Offcut.* in / { parts += $5; offcuts++; cents += int($NF * 100 + 0.5) }
  /^Total/ { gsub(",", ""); agrees = $2 == parts && $5 == offcuts && int($NF * 100 + 0.5) == cents }
  END { exit !agrees }' plans

# So they do when there are several of each size, and the counts run out among them.
awk '{ print $0 ":" 1 + NR * NR % 40 }' stack > lots
order 400 800 200 600 400 2000 1000 1000000 > order.csv
rm left.csv
"$PROGRAM" plan shop.table --wanted order.csv --left left.csv < lots > plans
left_after order.csv plans | cmp - left.csv
[ "$(grep -c ',0$' left.csv)" = 7 ] && [ "$(grep -c ^Offcut plans)" -gt 500 ] || exit 1

# They still agree if the run is stopped, which is nearly always in the middle of a save.
order 1000000 1000000 1000000 1000000 1000000 1000000 1000000 1000000 > order.csv
mkdir stopped
yes 600x400 | head -n 20000 > stack
for try in $(seq 40); do
  : > plans
  rm -f stopped/left.csv
  "$PROGRAM" plan shop.table --wanted order.csv --left stopped/left.csv < stack > plans 2> /dev/null &
  run=$!
  while [ ! -s plans ] && kill -0 "$run"; do sleep 0.02; done
  kill "$run"
  code=0
  wait "$run" 2> /dev/null || code=$?
  [ "$code" = 143 ] && ! grep -q Total plans || { echo "signal $try didn't stop the run"; exit 1; }
  left_after order.csv plans | cmp - stopped/left.csv
  [ "$(ls -A stopped | paste -sd ' ')" = '.left.csv.lock left.csv' ]
done

# A plan that can't be printed isn't taken off.
rm left.csv
if "$PROGRAM" plan shop.table 600x400 --wanted order.csv --left left.csv > /dev/full 2> /dev/null; then exit 1; fi
cmp order.csv left.csv

# Nor are plans sent to the file that's about to be replaced, or the counts to what isn't a file.
if "$PROGRAM" plan shop.table 600x400 --wanted left.csv --left left.csv >> left.csv 2> /dev/null; then exit 1; fi
cmp order.csv left.csv
if "$PROGRAM" plan shop.table 600x400 --wanted order.csv --left plans > plans 2> /dev/null; then exit 1; fi
[ ! -s plans ]
mkfifo pipe
for left in pipe stopped /dev/null; do
  code=0
  timeout 10 "$PROGRAM" plan shop.table 600x400 --wanted order.csv --left "$left" > plans 2> error || code=$?
  [ "$code" = 1 ] && [ ! -s plans ] && grep -q "$left: it's already there" error || exit 1
done

# While a run is open its file is in use, by any path, and once it's been killed the file is free.
mkdir held links
cp order.csv held/left.csv
ln -s ../held/left.csv links/soft.csv
ln held/left.csv links/hard.csv
"$PROGRAM" plan shop.table --wanted links/soft.csv --left links/soft.csv < pipe > plans &
run=$!
exec 3> pipe
echo 600x400 >&3
while [ ! -s plans ] && kill -0 "$run"; do sleep 0.02; done
for left in held/left.csv "$PWD/links/../held/left.csv" links/soft.csv links/hard.csv; do
  code=0
  "$PROGRAM" plan shop.table 600x400 --wanted "$left" --left "$left" > others 2> error || code=$?
  [ "$code" = 1 ] && [ ! -s others ] && grep -q 'in use' error || { echo "$left wasn't in use"; exit 1; }
done
kill -9 "$run"
wait "$run" 2> /dev/null || true
exec 3>&-
"$PROGRAM" plan shop.table 600x400 --wanted held/left.csv --left held/left.csv >> plans
left_after order.csv plans | cmp - links/soft.csv

# A link to a file that isn't there yet is a new name.
ln -s ../held/new.csv links/new.csv
"$PROGRAM" plan shop.table 600x400 --wanted order.csv --left links/new.csv > plans
left_after order.csv plans | cmp - held/new.csv

# A small and valuable part that isn't wanted fills all the usual plans, and mustn't slow the others.
echo 'plug,2,2,0.01,any' >> parts.csv
"$PROGRAM" build parts.csv --largest 2440x1220 --kerf 1 -o plug.table > /dev/null
order 0 0 1000000 1000000 0 0 0 0 0 > order.csv
timeout 10 "$PROGRAM" plan plug.table 2440x1220 --wanted order.csv > plans
head -n 1 plans | grep -q 'value 294.00'

# The largest offcut and the largest counts.
printf 'name,length,width,value,grain\ntile,100,100,1.50,any\nslab,203,100,2.50,any\n' > parts.csv
"$PROGRAM" build parts.csv --largest 100000x100000 --kerf 3 -o tile.table > /dev/null
expect_total() {
  order $1 > order.csv
  "$PROGRAM" plan tile.table 100000x100000 --wanted order.csv > plans
  grep -qx "Total: $2" plans || { echo "expected '$2', but got: $(grep ^Total plans)"; exit 1; }
}

expect_total '1999 0' '1,999 parts from 1 offcut, value 2998.50'
expect_total '500003 7' '500,010 parts from 1 offcut, value 750022.00'
expect_total '0 1000000' '470,450 parts from 1 offcut, value 1176125.00'

# And the most of them.
"$PROGRAM" plan tile.table 100000x100000:1000 > plans
[ "$(sed -n 2p plans)" = 'Saw 1,000 like this: 940,900,000 parts, value 1411350000.00' ]
order 1000000 1000000 > order.csv
"$PROGRAM" plan tile.table 100000x100000:1000 --wanted order.csv > plans
grep -qx 'Total: 2,000,000 parts from 4 offcuts, value 4000000.00' plans
