#!/bin/sh
# Holds the jobs in test/ to five seconds a plan, and draws many more. Run it by itself on four
# cores, with the built program's whole path in PROGRAM. It takes about ten minutes.
set -eu

tests=$(cd "$(dirname "$0")/../test" && pwd)
folder=$(mktemp -d)
trap 'rm -r "$folder"' EXIT
cd "$folder"

export PLAN_SECONDS=5
sh "$tests/jobs.sh"
JOB_COUNT=300 KERF=3 sh "$tests/drawn_jobs.sh"
JOB_COUNT=60 KERF=3.2 sh "$tests/drawn_jobs.sh"
JOB_COUNT=300 sh "$tests/panels.sh"
