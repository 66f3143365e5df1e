#!/bin/sh
# Stops runs that have a --left file, with real signals.
. "$(dirname "$0")/common.sh"
build_example

# What's left agrees with the plans, though the signal nearly always comes in the middle of a save.
order 1000000 1000000 1000000 1000000 1000000 1000000 1000000 1000000 > order.csv
mkdir stopped
yes 600x400 | head -n 20000 > stack
for try in $(seq 40); do
  : > plans
  rm -f stopped/left.csv
  "$PROGRAM" plan shop.table --wanted order.csv --left stopped/left.csv < stack > plans 2> /dev/null &
  run=$!
  while [ ! -s plans ] && kill -0 "$run"; do sleep 0.02; done
  kill "$run"
  code=0
  wait "$run" 2> /dev/null || code=$?
  [ "$code" = 143 ] && ! grep -q Total plans || { echo "signal $try didn't stop the run"; exit 1; }
  left_after order.csv plans | cmp - stopped/left.csv
  [ "$(ls -A stopped | paste -sd ' ')" = '.left.csv.lock left.csv' ]
done
