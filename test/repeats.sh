#!/bin/sh
# One container uses scattered pages of a 32 GiB area for half an hour, and then the whole area each
# second. Its repeats must cost next to nothing, and change nothing in the report.
#
# An argument asks for that many seconds in place of two hours.
set -eu

length=${1:-7200}

# The area begins at page $1, and grows by $2 pages at each end every 2 minutes.
trace() {
  awk -v base="$1" -v grows="$2" -v end="$length" 'BEGIN { srand(1); print "0 start db 134217728"
    for (t = 0; t < end; t++) {
      line = t " touch db"; more = grows * int(t / 120)
      if (t < 1800) for (n = 0; n < 200; n++) line = line " " (base + int(rand() * 2^23))
      else line = line " " (base - more) "-" (base + 2^23 + more)
      print line } }'
}

# Replays a trace without each period's repeats, and allows others four times as much CPU time.
set_standard() {
  awk -v end="$length" '$1 < 1800 || $1 % 120 == 0 || $1 == end - 1' "$1" > once
  ("$PROGRAM" once --fault-limit 100 > expected; times > spent)
  seconds=$(awk -F '[ms ]' 'NR == 2 { print int(4 * (60 * ($1 + $4) + $2 + $5)) + 2 }' spent)
}

meets_standard() {
  (ulimit -t "$seconds"; exec "$PROGRAM" "$1" --fault-limit 100) > out ||
    { echo "$1: it failed, or took more than $seconds seconds"; exit 1; }
  cmp expected out
}

# Every period has faults.
trace 1000 1 > growing
set_standard growing
meets_standard growing

# The same touches lie on higher pages, or are written in other ways.
trace 90000000 0 > low
trace 100000000 0 > high
tr ' ' '\t' < low > tabs
awk 'NR % 2 == 0 { sub(/ /, "  ") } { printf "%s\r\n", $0 }' low > mixed
set_standard low
for name in low high tabs mixed; do meets_standard $name; done
