A change is safe 80ms after its stamp:
  40ms  for 1 failed laptop to pass it on
  40ms  for the slowest route after any tolerated failures
  0s    for the difference between two clocks

Changes:
  #  from  stamp  safe after  aim     played    change
  1  bo    1s     1.08s       -       on bar 2  tempo 160
  2  ada   3s     3.08s       bar 5   on bar 5  scene drop
  3  cy    3.45s  3.53s       bar 3   missed    drums: sn sn sn
  4  cy    7s     7.08s       phrase  on bar 9  drums: bd sn

Failures:
  3s  ada died mid-send, with a copy on its way to bo

bo and cy played:
  bars  start  tempo  changes  patterns
  1     0s     120    -        pads: c e g
  2-4   2s     160    #1       pads: c e g
  5-8   6.5s   150    #2       bass: c2 c2
  9-12  12.9s  150    #4       bass: c2 c2 | drums: bd sn

ada, which failed, played:
  bars  start  tempo  changes  patterns
  1     0s     120    -        pads: c e g
  2     2s     160    #1       pads: c e g

1 laptop and 0 links failed, which is within what the set tolerates.
Every working laptop played the same 12 bars.
