#!/bin/sh
# Tries the built program, $PROGRAM, in an empty folder.
set -eu

printf 'name,length,width,value,grain\ntile,100,100,1.50,any\n' > parts.csv
"$PROGRAM" build parts.csv | grep -qx '1 part'
