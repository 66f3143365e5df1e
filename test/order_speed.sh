#!/bin/sh
# Times orders from the example list.
. "$(dirname "$0")/common.sh"
build_example

# A whole sheet takes under ten seconds. The first two orders are as large as a small one can be, so
# they have the most bundles to solve exactly.
for counts in '0 0 0 0 0 43 44 0' '0 0 0 0 0 19 99 0' '10 10 10 10 10 10 10 10' '0 1000000 0 0 1 50 200 3'; do
  order $counts > order.csv
  timeout 10 "$PROGRAM" plan shop.table 2440x1220 --wanted order.csv > plans
  left_after order.csv plans > /dev/null
done

# A small and valuable part that isn't wanted fills all the usual plans, and mustn't slow the others.
echo 'plug,2,2,0.01,any' >> parts.csv
"$PROGRAM" build parts.csv --largest 2440x1220 --kerf 1 -o plug.table > /dev/null
order 0 0 1000000 1000000 0 0 0 0 0 > order.csv
timeout 10 "$PROGRAM" plan plug.table 2440x1220 --wanted order.csv > plans
head -n 1 plans | grep -q 'value 294.00'
