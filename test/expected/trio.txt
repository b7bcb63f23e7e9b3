A change is safe 100ms after its stamp:
  50ms  for 1 failed laptop to pass it on
  40ms  for the slowest route after any tolerated failures
  10ms  for the difference between two clocks

Changes:
  #  from  stamp  safe after  played    change
  1  cy    1s     1.1s        on bar 2  bass: c2 eb2
  2  ada   3.95s  4.05s       on bar 4  drums: bd bd sn cp

Failures:
  3.95s  ada died mid-send, with a copy on its way to bo

bo and cy played:
  bars  start  tempo  changes  patterns
  1     0s     120    -        drums: bd ~ sn ~
  2-3   2s     120    #1       drums: bd ~ sn ~ | bass: c2 eb2
  4-8   6s     120    #2       drums: bd bd sn cp | bass: c2 eb2

ada, which failed, played:
  bars  start  tempo  changes  patterns
  1     0s     120    -        drums: bd ~ sn ~
  2     2s     120    #1       drums: bd ~ sn ~ | bass: c2 eb2

1 laptop and 0 links failed, which is within what the set tolerates.
Every working laptop played the same 8 bars.
