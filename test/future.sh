#!/bin/sh
# Decisions never use future accesses, at the real size. The first hour of the busy day gets another
# ending from the very time of a scan, in which every page is used. That lies in the same batch as
# the lines before it, and yet the decisions may only differ afterward.
set -eu

sh "$(dirname "$0")/../slow/day.sh" 3600 > trace
now=2400

awk -v now=$now '
$1 >= now { exit }
$2 == "start" { pages[$3] = $4 }
$2 == "stop" { delete pages[$3] }
{ print }
END {
  for (name in pages) print now, "touch", name, "0-" pages[name] - 1
  print 3600, "start late 1"
}' trace > other

for name in trace other; do
  "$PROGRAM" $name --fault-limit 500 --decisions > $name.all
  awk -v now=$now 'NR > 1 && $1 <= now' $name.all > $name.until_now
done

cmp trace.until_now other.until_now

# There were decisions at that scan, and the ending did change the later ones.
[ "$(grep -c "^$now" trace.until_now)" -gt 100 ]
if cmp -s trace.all other.all; then exit 1; fi
