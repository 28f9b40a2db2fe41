#!/bin/sh
# Runs the built program, $PROGRAM, on a log that it has to read in many pieces.
set -eu

awk 'BEGIN {
  print "bike,load_kg,segment,speed_kmh,rate_hz,readings_mg"
  # The spaces make it 12 MB, which is three parts.
  for (line = 2; line <= 100001; line++) printf "%-120s\n", "a,0,Dam,18,20,10 -10 " (line == 77777 ? "2000 -2000" : "0 0")
}' > log

"$PROGRAM" passes log --csv | tail -n +2 > out
echo 'log:2,Dam,a,0-20,18.0,100000.0,70.0,32002000000000,1,2000,77775.5,77777,3' | diff - out

cat log | "$PROGRAM" passes - --csv | tail -n +2 | sed s/stdin/log/ | diff - out

# The first bad line is the one that's reported, whichever core reaches it.
sed '60000,$s/Dam//' log > damaged
code=0
"$PROGRAM" passes damaged > out 2> err || code=$?
test "$code" = 2
test ! -s out
echo 'bumpmap: damaged: line 60000: the segment is blank' | diff - err

# Output that can't be written has its own exit code.
code=0
"$PROGRAM" passes log > /dev/full 2> err || code=$?
test "$code" = 3
grep -q '^bumpmap: the output is incomplete' err
