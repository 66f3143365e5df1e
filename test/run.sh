#!/bin/sh
# Tries the built program, $PROGRAM, in an empty folder.
set -eu

printf 'name,length,width,value,grain\ntile,100,100,1.50,any\n' > parts.csv
"$PROGRAM" build parts.csv --largest 400x250 --kerf 3 -o shop.table | grep -q "3 lengths by 2 widths"
