#!/bin/sh
# Tests the output and exit codes of the built program, $PROGRAM. It runs in an empty folder.
set -eu

# Runs a command, saves what it prints in the files out and err, and checks its exit code.
expect_exit() {
  expected_code=$1
  shift
  code=0
  "$@" > out 2> err || code=$?
  if [ "$code" != "$expected_code" ]; then
    echo "$*: expected exit code $expected_code, but got $code: $(cat err)"
    exit 1
  fi
}

expect_text() {
  grep -qF -- "$2" "$1" || { echo "expected '$2' in $1, but got: $(cat "$1")"; exit 1; }
}

printf '0 start web 4\n25 touch web 2\n40 stop web\n' > trace
expect_exit 0 "$PROGRAM" trace --period 10s --window 20s --fault-limit 0
expect_text out 'Saved: 6.5 KiB of 16.0 KiB (40.6%), on average over 40s'
expect_text out 'Faults: 1'

# A named pipe has no size, so it has to be read in order.
cp out expected
mkfifo pipe
timeout 60 sh -c 'cat trace > pipe' &
expect_exit 0 "$PROGRAM" pipe --period 10s --window 20s --fault-limit 0
wait
cmp expected out

# Linux's own files have a size of 0 and yet have contents. This one isn't a trace, nor is it empty.
if [ -r /proc/version ]; then
  expect_exit 1 "$PROGRAM" /proc/version --fault-limit 0
  expect_text err 'line 1: a line must begin with a time'
fi

# A pipe that stalls in the middle of a line loses nothing.
{ head -c 20 trace; sleep 1; tail -c +21 trace; } |
  "$PROGRAM" --period 10s --window 20s --fault-limit 0 > out
cmp expected out

echo '41 touch web 0' >> trace
expect_exit 1 "$PROGRAM" --fault-limit 0 < trace
expect_text err "line 4: web isn't running"

expect_exit 2 "$PROGRAM" missing --fault-limit 0
expect_text err 'no such file or folder'

# Some of these open, and only fail when they're read.
mkdir folder
ln -s loop loop
for source in missing trace/below loop folder '< folder' '<&-' '0> write-only'; do
  expect_exit 2 sh -c '"$PROGRAM" --fault-limit 0 --decisions '"$source"
  [ ! -s out ] || { echo "$source: expected no output, but got: $(cat out)"; exit 1; }
done

expect_exit 0 "$PROGRAM" --help
expect_text out usage

# Whatever was being printed, lost output exits with 3. That outranks this trace's damage.
: > empty
for arguments in --help 'empty --fault-limit 0' 'trace --fault-limit 0 --decisions'; do
  for output in '> /dev/full' '>&-'; do
    if [ "$output" = '> /dev/full' ] && [ ! -c /dev/full ]; then continue; fi
    expect_exit 3 sh -c '"$PROGRAM" '"$arguments $output"
    expect_text err 'coldtune: output was lost: "standard output": '
  done
done
