#!/bin/sh
# Draws jobs of a few panels and up to 200 kinds of small part, and times a whole sheet's plan for
# each with the built program, $PROGRAM. slow/jobs.sh draws many more.
. "$(dirname "$0")/common.sh"

# The panels are of any size, or so large that a sheet holds just one or two, and they may be worth
# far more than the small parts for their area. Those may be few, plentiful or not wanted at all.
job() {
  awk -v seed="$1" -v header="$job_header" "$between"'
    function one_of(words, choices) { return choices[between(1, split(words, choices, " "))] }
    function part(name, l, w, percent, grain, count) {
      printf "%s,%d,%d,%.2f,%s,%d\n", name, l, w, l * w * percent / 1000000, grain, count
    }
    BEGIN {
      seed = seed * 1000003 % 2147483647
      print header
      shortest = one_of("400 815 1221"); worth = one_of("100 100 300")
      for (i = between(1, 8); i > 0; i--) {
        l = between(shortest, shortest == 400 ? 1400 : shortest + 150)
        w = between(shortest == 400 ? 300 : 611, 700)
        percent = worth * between(75, 140) / 100
        grain = one_of("length length any")
        part("panel " i, l, w, percent, grain, one_of("1 1 4 12"))
      }
      spread = one_of("0 30"); counts = one_of("1 2 1,5,10 20,100 0,1000000"); gsub(",", " ", counts)
      for (i = one_of("3 8 20 50 200"); i > 0; i--) {
        l = between(40, 200); w = between(17, 90); percent = 100 + between(-spread, spread)
        part("part " i, l, w, percent, "any", one_of(counts))
      }
    }'
}

longest=0 slowest=0
for number in $(seq "${JOB_COUNT:-20}"); do
  job "$number" > job.csv
  build_job job.csv "${KERF:-3}"
  start=$(date +%s%3N)
  timed_plan job.csv 2440x1220 "job $number"
  took=$(($(date +%s%3N) - start))
  if [ "$took" -gt "$longest" ]; then longest=$took slowest=$number; fi
done

echo "The slowest took $longest ms for job $slowest."
