#!/bin/sh
# Replays the first hour of the busy day, which takes several batches. The answers must be the same
# from a file on all cores, on one core, and from a pipe, whose batches end in other places.
set -eu

sh "$(dirname "$0")/../slow/day.sh" 3600 > trace

for decisions in '' --decisions; do
  STET_CORES=1 "$PROGRAM" trace --fault-limit 500 $decisions > expected
  [ "$(wc -l < expected)" -gt 200 ]
  "$PROGRAM" trace --fault-limit 500 $decisions | cmp expected -
  "$PROGRAM" --fault-limit 500 $decisions < trace | cmp expected -
  cat trace | "$PROGRAM" --fault-limit 500 $decisions | cmp expected -
done
