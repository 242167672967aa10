#!/bin/sh
# Compares the most settings that are allowed on the first hour of the busy day, which takes several
# batches, and then on the largest container.
set -eu

sh "$(dirname "$0")/../slow/day.sh" 3600 > trace
limits='500 0 10 50 100 200 999 700'
windows='10m 2m 30m 20m'
settings="--fault-limit $(echo $limits | tr ' ' ,) --window $(echo $windows | tr ' ' ,)"
budget='--budget 3000 --slot 2m --tolerance 27'

"$PROGRAM" trace $budget $settings > out
STET_CORES=1 "$PROGRAM" trace $budget $settings | cmp out -
cat trace | "$PROGRAM" $budget $settings | cmp out -

# Each row has the totals of the report that its setting gets alone, without a budget.
for window in $windows; do
  for limit in $limits; do
    "$PROGRAM" trace --fault-limit $limit --window $window > report.$window.$limit
    awk -v setting="$window $limit" '
      /^Saved:/ { gsub(/[(),]/, "", $7); saved = $2 " " $3 " " $7 }
      /^Faults:/ { print setting, saved, $2 }' report.$window.$limit
  done
done > expected
awk 'NR > 1 && NF == 9 { print $1, $2, $3, $4, $5, $6 }' out | diff expected -

# A window of one period is just a slot here, so the worst slot is the worst of those windows.
for limit in $limits; do
  awk '/^svc-/ { gsub(/,/, "", $NF); if ($NF + 0 > most) most = $NF + 0 } END { print most }' \
    report.2m.$limit
done > expected
awk '$1 == "2m" { gsub(/,/, "", $7); print $7 }' out | diff expected -

# Some settings miss this budget, and the best can be given back as it's printed.
grep -q ' no$' out
best=$(sed -n 's/^Best: //p' out)
"$PROGRAM" trace $budget $best | grep -qxF "Best: $best"

# All the pages move after the first window, and all fault at the end of four hours.
printf '0 start db 8589934592\n14400 touch db 0-8589934591\n' > trace
"$PROGRAM" trace --budget 8589934591 --tolerance 12 $settings > out

cat > expected <<'END'
10m 0 30.7 TiB 95.8% 8,589,934,592 8,589,934,592 1 yes
2m 0 31.5 TiB 98.3% 8,589,934,592 8,589,934,592 1 yes
30m 0 28.0 TiB 87.5% 8,589,934,592 8,589,934,592 1 yes
20m 0 29.3 TiB 91.6% 8,589,934,592 8,589,934,592 1 yes
Budget: 8,589,934,591 in 30m
Slots: 9, of which 1 may be over
Best: --fault-limit 500 --period 2m --window 2m
END
tr -s ' ' < out | grep -E '^([0-9]+m 0 |[A-Z])' | diff expected -
