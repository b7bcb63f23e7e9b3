#!/bin/sh
# In the longest set, 100,000 launches wait for distant bars, and a scene has 100,000 steps.
# This would take hours if each bar line looked at all that's waiting.
set -eu

awk 'BEGIN {
  print "laptops ada bo cy\nlink ada bo 40ms\nlink bo cy 40ms\nbars 1000000\nphrase 999999"
  print "scene drop hushes pads\nscene drop plays bass c2"
  for (i = 0; i < 100000; i++) print "scene long plays lead", i
  for (i = 0; i < 50000; i++) print "at", i "s on phrase ada launches drop"
  for (i = 0; i < 50000; i++) print "at", i "s on bar", 999999 - i % 10, "bo launches drop"
  for (i = 0; i < 10000; i++) print "at", i "s on bar 1 cy launches long"
  print "at 50000s on bar 1000000 cy launches long"
}' > aims.set

"$PROGRAM" aims.set > out
[ "$(grep -c ' on bar 1000000 ' out)" = 50001 ]
[ "$(grep -c ' on bar ' out)" = 100001 ]
[ "$(grep -c ' missed ' out)" = 10000 ]
grep -q '^  1000000 .* bass: c2 | lead: 99999$' out
