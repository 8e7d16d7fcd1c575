#!/bin/sh
# Runs the built program, $PROGRAM, on a small race and on the example. It runs in an empty folder.
set -eu

printf 'fleet A\nlaps 3 line\nfinish line\nboat 1234\nboat 5678\nstart 10:00:00\n' > regatta
cat > log <<END
10:05:00 line 1234
10:05:30 line 678
10:11:00 line 5678
10:15:00 line 1234
10:16:30 line 5678
END
"$PROGRAM" regatta log > out
grep -q '1  1234 .*10:15:00' out
grep -q 'line ~10:10:00' out

code=0
"$PROGRAM" regatta missing 2> err || code=$?
[ "$code" = 2 ]
grep -q 'no such file or folder' err

# The example of two fleets, and then the same with the race officer's answers.
cp -R "$(dirname "$0")/../example" .
"$PROGRAM" example/regatta.txt example/buoys.txt example/finish.txt > out
grep -qF '2  3587  Durham       10:49:22    19:22  see doubt 3' out
grep -qF 'leeward ~10:39:29' out

sed 's/6637/6637=3766/' example/buoys.txt > buoys
cat > finish <<END
10:48:45 line 3412=Firefly/3412
10:49:22 line 87=4087
10:49:37 line 87=3587
10:50:30 line 2950
10:50:42 line 181204
10:51:33 line 3412=Laser/3412
10:51:40 line 3766
END
"$PROGRAM" example/regatta.txt buoys finish > out
grep -qF '2  4087  Exeter       10:49:22' out
grep -qF '5  3766  Strathclyde  10:51:40' out
grep -qF 'There are none.' out
