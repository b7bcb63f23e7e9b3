#!/bin/sh
# Plays a long set on 32 fully linked laptops, of which 8 die mid-send, while 4 links break.
set -eu

awk 'BEGIN {
  for (a = 0; a < 32; a++) {
    print "laptops l" a
    for (b = 0; b < a; b++) print "link l" a, "l" b, "1ms to", 5 + (a * 37 + b * 61) % 75 "ms"
  }
  print "clock error 5ms\ntolerate 8 laptops\ntolerate 4 links\nbars 2000"
  for (i = 0; i < 2000; i++) print "at", i * 1499 "ms l" i % 32, "plays part" i % 8, "bd", i
  for (i = 0; i < 100; i++) print "at", i * 29 "s l" i % 32, "sets tempo", 100 + i % 50
  for (i = 0; i < 8; i++) print "at", i * 300 "s l" i, "dies mid-send reaching l" i + 1
  for (i = 20; i < 24; i++) print "at", i * 50 "s link l" i, "l" i + 1, "breaks"
}' > large.set

"$PROGRAM" large.set > out
tail -n 2 out > verdict
diff - verdict <<'END'
8 laptops and 4 links failed, which is within what the set tolerates.
Every working laptop played the same 2,000 bars.
END
