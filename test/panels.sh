#!/bin/sh
# Draws jobs of panels and small parts, each with an offcut that's only just long enough for all of
# it by a plain way of placing the largest first. The built program, $PROGRAM, has to make every
# panel, and at least 97% of the job's value. slow/jobs.sh draws many more.
. "$(dirname "$0")/common.sh"

# Writes job.csv, and prints its offcut and its whole value in cents. Sides here include the kerf.
draw() {
  awk -v seed="$1" -v header="$job_header" "$between"'
    function add(name, l, w, percent, can_turn,   cents, i) {
      cents = int(l * w * percent / 10000 + 0.5); total += cents
      printf "%s,%d,%d,%.2f,%s,1\n", name, l, w, cents / 100, can_turn ? "any" : "length" > "job.csv"
      for (i = ++count; i > 1 && long[i - 1] * wide[i - 1] < (l + 3) * (w + 3); i--) {
        long[i] = long[i - 1]; wide[i] = wide[i - 1]; turns[i] = turns[i - 1]
      }
      long[i] = l + 3; wide[i] = w + 3; turns[i] = can_turn
    }

    # Each part goes in the corner of the smallest gap that holds it.
    function all_fit(offcut_length, offcut_width,   gaps, gl, gw, i, g, way, l, w, best, bl, bw) {
      gaps = 1; gl[1] = offcut_length + 3; gw[1] = offcut_width + 3
      for (i = 1; i <= count; i++) {
        best = 0
        for (way = 0; way <= turns[i]; way++) {
          l = way ? wide[i] : long[i]; w = way ? long[i] : wide[i]
          for (g = 1; g <= gaps; g++) {
            if (l <= gl[g] && w <= gw[g] && (!best || gl[g] * gw[g] < gl[best] * gw[best])) {
              best = g; bl = l; bw = w
            }
          }
        }
        if (!best) return 0
        gaps++; gl[gaps] = gl[best] - bl; gw[gaps] = gw[best]; gw[best] -= bw
        if (gl[gaps] < gw[best]) gw[gaps] = bw; else gl[best] = bl
      }
      return 1
    }

    BEGIN {
      seed = seed * 1000003 % 2147483647
      do {
        close("job.csv"); count = total = 0
        print header > "job.csv"
        for (n = between(1, 6); n > 0; n--) {
          l = between(300, 1300); w = between(250, 650); percent = between(75, 140)
          add("panel " n, l, w, percent, between(0, 1))
        }
        for (n = between(20, 200); n > 0; n--) {
          l = between(50, 120); w = between(20, 60)
          add("part " n, l, w, 100, 1)
        }
        width = between(600, 1220)
      } while (!all_fit(2440, width))

      short = 0; enough = 2440
      while (enough - short > 1) {
        middle = int((short + enough) / 2)
        if (all_fit(middle, width)) enough = middle; else short = middle
      }
      print enough "x" width, total
    }'
}

: > shares
for number in $(seq "${JOB_COUNT:-25}"); do
  set -- $(draw "$number")
  build_job job.csv 3
  "$PROGRAM" plan job.table "$1" --wanted job.csv > plan
  if grep '^ *1  *0  *1  panel' plan; then echo "job $number has lost a panel in $1"; exit 1; fi
  awk -v whole="$2" 'NR == 1 { printf "%.1f\n", 10000 * $NF / whole; exit 10000 * $NF < 97 * whole }' plan >> shares ||
    { echo "job $number got only $(tail -n 1 shares)% in $1"; exit 1; }
done

echo "The worst share was $(sort -n shares | head -n 1)%."
