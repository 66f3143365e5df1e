#!/bin/sh
# Works through stacks of offcuts with an order.
. "$(dirname "$0")/common.sh"
build_example

# Over a stack, the total and what's left agree with the plans.
awk 'BEGIN { for (i = 0; i < 500; i++) print 200 + i * 7919 % 1000 "x" 60 + i * 104729 % 500 }' > stack
order 40 80 20 60 40 200 100 1000000 > order.csv
"$PROGRAM" plan shop.table --wanted order.csv --left left.csv < stack > plans
left_after order.csv plans | cmp - left.csv
[ "$(grep -c ',0$' left.csv)" = 7 ]
sed -n '/Wanted/,$p' plans | awk 'NR > 1 { if ($1 != $2 + $3) exit 1; print $3 }' > totals
tail -n +2 left.csv | cut -d , -f 2 | cmp - totals
awk '/^Offcut.* in / { parts += $5; offcuts++; cents += int($NF * 100 + 0.5) }
  /^Total/ { gsub(",", ""); agrees = $2 == parts && $5 == offcuts && int($NF * 100 + 0.5) == cents }
  END { exit !agrees }' plans

# So they do when there are several of each size, and the counts run out among them.
awk '{ print $0 ":" 1 + NR * NR % 40 }' stack > lots
order 400 800 200 600 400 2000 1000 1000000 > order.csv
rm left.csv
"$PROGRAM" plan shop.table --wanted order.csv --left left.csv < lots > plans
left_after order.csv plans | cmp - left.csv
[ "$(grep -c ',0$' left.csv)" = 7 ] && [ "$(grep -c ^Offcut plans)" -gt 500 ] || exit 1
