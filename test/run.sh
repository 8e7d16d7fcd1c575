#!/bin/sh
# Runs the built program, $PROGRAM, on a small race. It runs in an empty folder.
set -eu

printf 'fleet A\nlaps 3 line\nfinish line\nboat 1234\nboat 5678\nstart 10:00:00\n' > regatta
cat > log <<END
10:05:00 line 1234
10:05:30 line 678
10:11:00 line 5678
10:15:00 line 1234
10:16:30 line 5678
END
"$PROGRAM" regatta log > out
grep -q '1  1234 .*10:15:00' out
grep -q 'line ~10:10:00' out

code=0
"$PROGRAM" regatta missing 2> err || code=$?
[ "$code" = 2 ]
grep -q 'no such file or folder' err
