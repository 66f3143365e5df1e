# What the scripts here share. Each reads it with `.`, and runs the built program, $PROGRAM.
set -eu
export LC_ALL=C

# Prints an awk function that draws a whole number from `seed`. Every awk has a different rand(),
# so this is Park and Miller's, with the multiplier $1.
between_by() {
  echo "function between(low, high) { seed = seed * $1 % 2147483647; return low + seed % (high - low + 1) }"
}
between=$(between_by 48271)

# A job's file is both its list and its order.
job_header='name,length,width,value,grain,count'

# Builds a whole sheet's table, job.table, for the job $1 and the kerf $2.
build_job() {
  "$PROGRAM" build "$1" --largest 2440x1220 --kerf "$2" -o job.table > /dev/null
}

# A plan should take under five seconds on four cores, but here other scripts share them.
seconds=${PLAN_SECONDS:-15}

# Plans the offcut $2 for the job $1, into the file `plan`. If that takes too long, the script ends
# with a message that calls the job $3.
timed_plan() {
  timeout -s KILL "$seconds" "$PROGRAM" plan job.table "$2" --wanted "$1" > plan ||
    { echo "$3 had no plan in $seconds s"; exit 1; }
}

# Copies the example list to parts.csv, and builds a whole sheet's table for it, shop.table.
build_example() {
  cp "$(dirname "$0")/../example/parts.csv" parts.csv
  "$PROGRAM" build parts.csv --largest 2440x1220 --kerf 3.2 -o shop.table > /dev/null
}

# Prints an order with these counts, for the parts in parts.csv.
order() {
  awk -F , -v counts="$*" 'BEGIN { split(counts, count, " "); print "name,count" }
    NR > 1 { print $1 "," count[NR - 1] }' parts.csv
}

# The counts in the order $1, less the parts in the plans $2. It fails if one would be below 0.
left_after() {
  awk 'NR == FNR { if (FNR > 1) { split($0, cell, ","); name[++n] = cell[1]; left[cell[1]] = cell[2] }; next }
    /^$/ { is_made = 0 }
    /^Offcut/ { copies = 1 }
    /^Saw/ { copies = $2; sub(",", "", copies) }
    is_made { part = $0; sub(/^ *[0-9]+  /, "", part); sub(/ +[0-9.]+$/, "", part); left[part] -= copies * $1 }
    /^ *Make/ { is_made = 1 }
    END { print "name,count"; for (i = 1; i <= n; i++) { print name[i] "," left[name[i]]; if (left[name[i]] < 0) exit 1 } }' "$1" "$2"
}
