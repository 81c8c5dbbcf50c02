#!/bin/sh
# Tests the output and exit codes of the built program, $PROGRAM. It runs in an empty folder.
set -eu

examples=$(dirname "$0")/../examples
for script in "$examples"/*.script; do
  "$PROGRAM" replay "$script" > out
  diff "${script%.script}.out" out
done

code=0
"$PROGRAM" replay missing 2> err || code=$?
test "$code" = 2
grep -q 'no such file or folder' err
