#!/bin/sh
# Writes the trace that the program is timed on: a day of one busy host, in about 450 MB.
#
#   slow/day.sh > tmp/day.trace
#   time tmp/main tmp/day.trace --fault-limit 500
#
# An argument asks for that many seconds in place of a day.
set -eu

awk -v seconds="${1:-86400}" '
function below(n) { return int(rand() * n) }

# Nineteen in twenty begin in the hot tenth, and one in ten is a range.
function word(total,    first, last) {
  first = below(rand() < 0.05 ? total : total / 10)
  if (rand() >= 0.1) return first
  last = first + 1 + below(total / 100)
  return first "-" (last < total ? last : total - 1)
}

BEGIN {
  srand(1)
  for (c = 0; c < 200; c++) {
    pages[c] = int(16384 * 256 ^ (c * 73 % 200 / 200))  # from 64 MiB to 16 GiB
    stops[c] = c % 25 == 3 ? below(seconds) : -1000
    print 0, "start", "svc-" c, pages[c]
  }

  for (time = 0; time < seconds; time++) {
    for (c = 0; c < 200; c++) {
      if (time == stops[c]) print time, "stop", "svc-" c
      if (time == stops[c] + 600) print time, "start", "svc-" c, pages[c]
      if (time % 10 != c % 10 || (time >= stops[c] && time < stops[c] + 600)) continue

      line = time " touch svc-" c
      for (n = 30 + below(21); n > 0; n--) line = line " " word(pages[c])
      if (c % 4 == 0 && (int(time / 10) + 7 * c) % 360 == 0)
        line = line " " int(pages[c] / 10) "-" int(pages[c] / 5)
      print line
    }
  }
}'
