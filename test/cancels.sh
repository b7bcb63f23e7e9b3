#!/bin/sh
# In the longest set, 100,000 launches wait while 200,000 cancels come, of which half find nothing.
# This would take minutes if each cancel looked at all that's waiting.
set -eu

awk 'BEGIN {
  print "laptops ada bo cy\nlink ada bo 40ms\nlink bo cy 40ms\nbars 1000000"
  print "scene drop sets tempo 150\nscene fill plays drums sn"
  for (i = 0; i < 100000; i++) print "at", i "s on bar", 900000 + i, "ada launches drop"
  for (i = 100000; i < 200000; i++) print "at", i "s bo cancels fill"
  for (i = 200000; i < 300000; i++) print "at", i "s cy cancels drop"
  print "at 299999s on bar 1000000 cy launches drop"
}' > cancels.set

"$PROGRAM" cancels.set > out
[ "$(grep -c ' cancelled by #200001 ' out)" = 100000 ]
[ "$(grep -c ' - *cancel ' out)" = 200000 ]
grep -q '^  1-999999  *0s  *120  *-  *(silence)$' out
grep -q '^  1000000  *1999998s  *150  *#300001  *(silence)$' out
