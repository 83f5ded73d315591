#!/bin/sh
# Runs the built program, $PROGRAM, on the example. It starts in an empty folder.
set -eu
example=$(dirname "$0")/../example

"$PROGRAM" "$example/tables.json" "$example/case.json" > out
diff "$example/report.txt" out

code=0
"$PROGRAM" "$example/tables.json" missing 2> err || code=$?
test "$code" = 2
grep -qF 'no such file or folder' err

# Writing to this device fails as it would on a full disk.
code=0
"$PROGRAM" "$example/tables.json" "$example/case.json" > /dev/full 2> err || code=$?
test "$code" = 3
grep -qF 'the output is incomplete' err
