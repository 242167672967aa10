#!/bin/sh
# Runs test/repeats.sh on whole days, in the current folder. PROGRAM is the built program's path.
exec sh "$(dirname "$0")/../test/repeats.sh" 86400
