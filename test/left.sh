#!/bin/sh
# Tries --left with real devices, pipes, links and locks.
. "$(dirname "$0")/common.sh"
build_example

order 1000000 1000000 1000000 1000000 1000000 1000000 1000000 1000000 > order.csv

# A plan that can't be printed isn't taken off.
if "$PROGRAM" plan shop.table 600x400 --wanted order.csv --left left.csv > /dev/full 2> /dev/null; then exit 1; fi
cmp order.csv left.csv

# Nor are plans sent to the file that's about to be replaced, or the counts to what isn't a file.
if "$PROGRAM" plan shop.table 600x400 --wanted left.csv --left left.csv >> left.csv 2> /dev/null; then exit 1; fi
cmp order.csv left.csv
if "$PROGRAM" plan shop.table 600x400 --wanted order.csv --left plans > plans 2> /dev/null; then exit 1; fi
[ ! -s plans ]
mkfifo pipe
mkdir folder
for left in pipe folder /dev/null; do
  code=0
  timeout 10 "$PROGRAM" plan shop.table 600x400 --wanted order.csv --left "$left" > plans 2> error || code=$?
  [ "$code" = 1 ] && [ ! -s plans ] && grep -q "$left: it's already there" error || exit 1
done

# While a run is open its file is in use, by any path, and once it's been killed the file is free.
mkdir held links
cp order.csv held/left.csv
ln -s ../held/left.csv links/soft.csv
ln held/left.csv links/hard.csv
"$PROGRAM" plan shop.table --wanted links/soft.csv --left links/soft.csv < pipe > plans &
run=$!
exec 3> pipe
echo 600x400 >&3
while [ ! -s plans ] && kill -0 "$run"; do sleep 0.02; done
for left in held/left.csv "$PWD/links/../held/left.csv" links/soft.csv links/hard.csv; do
  code=0
  "$PROGRAM" plan shop.table 600x400 --wanted "$left" --left "$left" > others 2> error || code=$?
  [ "$code" = 1 ] && [ ! -s others ] && grep -q 'in use' error || { echo "$left wasn't in use"; exit 1; }
done
kill -9 "$run"
wait "$run" 2> /dev/null || true
exec 3>&-
"$PROGRAM" plan shop.table 600x400 --wanted held/left.csv --left held/left.csv >> plans
left_after order.csv plans | cmp - links/soft.csv

# A link to a file that isn't there yet is a new name.
ln -s ../held/new.csv links/new.csv
"$PROGRAM" plan shop.table 600x400 --wanted order.csv --left links/new.csv > plans
left_after order.csv plans | cmp - held/new.csv
