#!/bin/sh
# Plans some jobs of a few panels and many small parts with the built program, $PROGRAM.
. "$(dirname "$0")/common.sh"

# Takes the job, the kerf, the offcut and the value.
expect_value() {
  build_job "$1" "$2"
  timed_plan "$1" "$3" "$1 with a kerf of $2"
  head -n 1 plan | grep -q "value $4$" || { echo "$1 should give $4: $(head -n 1 plan)"; exit 1; }
}

cat > doors.csv <<END
$job_header
door,990,650,86.33,length,4
top,930,690,48.33,any,4
side,1050,640,55.38,length,12
back,1140,650,72.99,length,12
cleat,85,19,0.19,any,100
batten,75,17,0.15,any,100
block,52,36,0.13,any,100
END
expect_value doors.csv 3.2 2440x1220 229.99

cat > sides.csv <<END
$job_header
side,840,620,55.91,any,40
top,710,670,65.56,any,4
back,1170,680,63.39,any,24
cleat,72,26,0.23,any,100
batten,75,28,0.16,any,100
pad,20,18,0.05,any,20
END
expect_value sides.csv 3.2 2440x1220 236.68

# A sheet holds only one of these tops.
cat > tops.csv <<END
$job_header
desk top,1250,620,80.00,length,1
table top,1300,650,85.00,length,1
bench top,1400,620,88.00,length,1
END
awk 'BEGIN { for (i = 1; i <= 20; i++) {
  l = 60 + i * 37 % 140; w = 30 + i * 17 % 60
  printf "part %d,%d,%d,%.2f,any,2\n", i, l, w, l * w / 10000
} }' >> tops.csv
expect_value tops.csv 3 2440x1220 119.82
expect_value tops.csv 3.2 2440x1220 119.82

# This order is just small enough that its plan has to be the best one.
printf '%s\nplug,11.2,11.8,0.56,any,1999\n' "$job_header" > plugs.csv
expect_value plugs.csv 3 2440x1220 1119.44

# All of this fits, just by placing the largest first.
printf '%s\nside,1198,523,51.58,any,1\nback,576,520,30.98,any,1\n' "$job_header" > kit.csv
awk 'BEGIN { for (i = 1; i <= 200; i++) {
  l = 50 + i * 37 % 51; w = 20 + i * 17 % 31
  printf "part %d,%d,%d,%.2f,any,1\n", i, l, w, l * w / 10000
} }' >> kit.csv

# That's from 130.00 to 133.98, which can't be had without both panels.
expect_value kit.csv 3 1800x900 '13[0-3]\...'
