#!/bin/sh
# Runs the built program, $PROGRAM, on the example season.
set -e
here=$(dirname "$0")

"$PROGRAM" report "$here/../example" > out
diff "$here/example-report.txt" out

code=0
"$PROGRAM" report missing > out 2> err || code=$?
test "$code" = 1
test ! -s out
grep -q 'no such file or folder' err
