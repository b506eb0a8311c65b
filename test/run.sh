#!/bin/sh
# Runs the built program, $PROGRAM, on the example season.
set -e
here=$(dirname "$0")

"$PROGRAM" report "$here/../example" > out
diff "$here/example-report.txt" out

code=0
"$PROGRAM" report missing > out 2> err || code=$?
test "$code" = 1
test ! -s out
grep -q 'no such file or folder' err

# A roll that's there but can't be read mustn't be taken for no roll.
for make in 'mkdir' 'ln -s nowhere' 'ln -s subscribers.csv' 'ln -s ../elsewhere.csv'; do
  rm -rf unreadable
  cp -R "$here/../example" unreadable
  $make unreadable/subscribers.csv
  code=0
  "$PROGRAM" winners unreadable > out 2> err || code=$?
  test "$code" = 1
  test ! -s out
  grep -q 'subscribers.csv' err
done

# A list of winners that was cut short by a full disk mustn't look finished.
if test -c /dev/full; then
  code=0
  "$PROGRAM" winners "$here/../example" > /dev/full 2> err || code=$?
  test "$code" = 3
fi
