# What the scripts here share. Each reads it with `.`, and runs the built program, $PROGRAM.
set -eu
export LC_ALL=C

# Prints an awk function that draws a whole number from `seed`. Every awk has a different rand(),
# so this is Park and Miller's, with the multiplier $1.
between_by() {
  echo "function between(low, high) { seed = seed * $1 % 2147483647; return low + seed % (high - low + 1) }"
}
between=$(between_by 48271)

# A job's file is both its list and its order.
job_header='name,length,width,value,grain,count'

# Builds a whole sheet's table, job.table, for the job $1 and the kerf $2.
build_job() {
  "$PROGRAM" build "$1" --largest 2440x1220 --kerf "$2" -o job.table > /dev/null
}

# A plan should take under five seconds on four cores, but here other scripts share them.
seconds=${PLAN_SECONDS:-15}

# Plans the offcut $2 for the job $1, into the file `plan`. If that takes too long, the script ends
# with a message that calls the job $3.
timed_plan() {
  timeout -s KILL "$seconds" "$PROGRAM" plan job.table "$2" --wanted "$1" > plan ||
    { echo "$3 had no plan in $seconds s"; exit 1; }
}
