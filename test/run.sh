#!/bin/sh
# Runs the built program, $PROGRAM, on the example season.
set -e
here=$(dirname "$0")

"$PROGRAM" report "$here/../example" > out
diff "$here/example-report.txt" out

code=0
"$PROGRAM" report missing > out 2> err || code=$?
test "$code" = 1
test ! -s out
grep -q 'no such file or folder' err

# A roll that's there but can't be read mustn't be taken for no roll.
for make in 'mkdir' 'ln -s nowhere' 'ln -s subscribers.csv' 'ln -s ../elsewhere.csv'; do
  rm -rf unreadable
  cp -R "$here/../example" unreadable
  $make unreadable/subscribers.csv
  code=0
  "$PROGRAM" winners unreadable > out 2> err || code=$?
  test "$code" = 1
  test ! -s out
  grep -q 'subscribers.csv' err
done

# An unlisted week mustn't be missed because it's a link, even one that can't be followed.
cp -R "$here/../example/week-2" outside
for target in week-2 ../outside; do
  rm -rf linked
  cp -R "$here/../example" linked
  ln -s "$target" linked/week-3
  code=0
  "$PROGRAM" winners linked > out 2> err || code=$?
  test "$code" = 1
  test ! -s out
  grep -q 'linked/week-3' err
  "$PROGRAM" report linked --contest week-2 > out
  diff "$here/example-report.txt" out
done

# A list of winners that was cut short by a full disk mustn't look finished.
if test -c /dev/full; then
  code=0
  "$PROGRAM" winners "$here/../example" > /dev/full 2> err || code=$?
  test "$code" = 3
fi
