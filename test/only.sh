#!/bin/sh
# Chooses 11 of the 200 names in the first hour of the busy day, which takes several batches. One of
# them, svc-3, stops and is started again.
set -eu

sh "$(dirname "$0")/../slow/day.sh" 3600 > trace

# Their decisions are just those that they get among all, from a file or a pipe.
"$PROGRAM" trace --fault-limit 500 --decisions | awk 'NR == 1 || $2 ~ /^svc-3/' > expected
[ "$(wc -l < expected)" -gt 100 ]
"$PROGRAM" trace --fault-limit 500 --decisions --only svc-3 | cmp expected -
cat trace | "$PROGRAM" --fault-limit 500 --decisions --only svc-3 | cmp expected -

# So are their rows, apart from the widths of the columns.
"$PROGRAM" trace --fault-limit 500 | grep '^svc-3' | tr -s ' ' > expected
"$PROGRAM" trace --fault-limit 500 --only svc-3 | grep '^svc-' | tr -s ' ' | diff expected -

# The totals, slots and best are those of a trace that has no others. It keeps the same clock, since
# they start at 0 and one is stopped at the end.
awk '$3 ~ /^svc-3/ { print } END { print $1, "stop svc-30" }' trace > alone
for options in '--fault-limit 500' '--budget 3000 --slot 2m --fault-limit 0,500 --window 2m,30m'; do
  "$PROGRAM" alone $options > expected
  "$PROGRAM" trace $options --only svc-3 | cmp expected -
done

# Another container's damage is refused, many batches after its start.
echo '3600 touch svc-0 16384' >> trace
code=0
"$PROGRAM" trace --fault-limit 500 --only svc-3 > out 2> err || code=$?
[ "$code" = 1 ]
[ ! -s out ]
grep -q "line $(awk 'END { print NR }' trace): there's no page 16384" err
