#!/bin/sh
# In the longest set, 100,000 cancels each come too late for a launch, and 200,000 trouble cues
# never happen. This would take minutes if each cancel looked at all that was played.
set -eu

awk 'BEGIN {
  print "laptops ada bo cy\nlink ada bo 40ms\nlink bo cy 40ms\nlink cy ada 40ms"
  print "tolerate 1 laptop\nbars 1000000\nscene drop hushes pads\nat 0s cy sets clock -1000h"
  for (i = 0; i < 100000; i++) print "at", 2 * i "s ada launches drop"
  for (i = 0; i < 100000; i++) print "at", 2 * i + 1 ".99s bo cancels drop"
  for (i = 0; i < 100000; i++) print "at", 1000000 + i "s ada dies mid-send"
  for (i = 0; i < 100000; i++) print "at", 2000001 + i "s bo dies"
}' > too-late.set

"$PROGRAM" too-late.set > out
[ "$(awk '$6 == "stop" && $7 == "#" ($1 - 1)' out | wc -l)" -eq 100000 ]
[ "$(grep -c 's  *ada dies mid-send$' out)" = 100000 ]
[ "$(grep -c 's  *bo dies$' out)" = 100000 ]
grep -A 2 '^cy, which failed, played:$' out | grep -q '^  1-1000000 '
