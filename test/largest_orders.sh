#!/bin/sh
# Plans the largest offcut, with the largest counts.
. "$(dirname "$0")/common.sh"

printf 'name,length,width,value,grain\ntile,100,100,1.50,any\nslab,203,100,2.50,any\n' > parts.csv
"$PROGRAM" build parts.csv --largest 100000x100000 --kerf 3 -o tile.table > /dev/null
expect_total() {
  order $1 > order.csv
  "$PROGRAM" plan tile.table 100000x100000 --wanted order.csv > plans
  grep -qx "Total: $2" plans || { echo "expected '$2', but got: $(grep ^Total plans)"; exit 1; }
}

expect_total '1999 0' '1,999 parts from 1 offcut, value 2998.50'
expect_total '500003 7' '500,010 parts from 1 offcut, value 750022.00'
expect_total '0 1000000' '470,450 parts from 1 offcut, value 1176125.00'

# And the most offcuts of that size.
"$PROGRAM" plan tile.table 100000x100000:1000 > plans
[ "$(sed -n 2p plans)" = 'Saw 1,000 like this: 940,900,000 parts, value 1411350000.00' ]
order 1000000 1000000 > order.csv
"$PROGRAM" plan tile.table 100000x100000:1000 --wanted order.csv > plans
grep -qx 'Total: 2,000,000 parts from 4 offcuts, value 4000000.00' plans
