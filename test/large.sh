#!/bin/sh
# Replays four hours on a machine with 100 million pages, whose answers can be worked out by hand.
set -eu

# Each container uses an eighth of its pages in every period, and another eighth in every fifth
# period. Those are 4 periods old when they're used again, so the threshold should be 5 periods, and
# the other three quarters should move at the end of the first window and never fault.
awk 'BEGIN {
  pages[0] = 67108864
  for (c = 1; c <= 1024; c++) pages[c] = 32768
  for (c = 0; c <= 1024; c++) print 0, "start", "c" c, pages[c]
  for (period = 0; period <= 120; period++)
    for (c = 0; c <= 1024; c++)
      print period * 120, "touch", "c" c, "0-" (pages[c] / (period % 5 ? 8 : 4) - 1)
}' > trace

"$PROGRAM" trace --fault-limit 1000 > out

cat > expected <<'END'
c0 256.0 GiB 10m 192.0 GiB 168.0 GiB 65.6% 0 0
c1024 128.0 MiB 10m 96.0 MiB 84.0 MiB 65.6% 0 0
Saved: 252.0 GiB of 384.0 GiB (65.6%), on average over 4h
Faults: 0
Containers that went over the limit of 1,000 in 30m: 0 of 1,025
END
grep -E '^(c0 |c1024 |[A-Z])' out | tr -s ' ' | diff expected -

# A container can have 2^33 pages, however many the others have.
printf '0 start db 8589934592\n10 touch db 8589934591\n7200 stop db\n' > trace
"$PROGRAM" trace --fault-limit 100 > out

cat > expected <<'END'
container    memory  threshold  slow at end  mean saved  share  faults  worst window
db         32.0 TiB         2m     32.0 TiB    24.0 TiB  75.0%       0             0

Saved: 24.0 TiB of 32.0 TiB (75.0%), on average over 2h
Faults: 0
Containers that went over the limit of 100 in 30m: 0 of 1
END
diff expected out

printf '0 start a 8589934592\n0 start b 8589934592\n3600 touch b 0-8589934591\n' > trace
"$PROGRAM" trace --fault-limit 100 > out
grep -qx 'Faults: 8,589,934,592' out
