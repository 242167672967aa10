#!/bin/sh
# Replays four hours on a machine with 100 million pages, whose answers can be worked out by hand.
set -eu

# Each container uses an eighth of its pages in every period, and another eighth in every fifth
# period. Those are 4 periods old when they're used again, so the threshold should be 5 periods, and
# the other three quarters should move at the end of the first window and never fault.
awk 'BEGIN {
  pages[0] = 67108864
  for (c = 1; c <= 1024; c++) pages[c] = 32768
  for (c = 0; c <= 1024; c++) print 0, "start", "c" c, pages[c]
  for (period = 0; period <= 120; period++)
    for (c = 0; c <= 1024; c++)
      print period * 120, "touch", "c" c, "0-" (pages[c] / (period % 5 ? 8 : 4) - 1)
}' > trace

"$PROGRAM" trace --fault-limit 1000 > out

cat > expected <<'END'
c0 256.0 GiB 10m 192.0 GiB 168.0 GiB 65.6% 0 0
c1024 128.0 MiB 10m 96.0 MiB 84.0 MiB 65.6% 0 0
Saved: 252.0 GiB of 384.0 GiB (65.6%), on average over 4h
Faults: 0
Containers that went over the limit of 1,000 in 30m: 0 of 1,025
END
grep -E '^(c0 |c1024 |[A-Z])' out | tr -s ' ' | diff expected -
