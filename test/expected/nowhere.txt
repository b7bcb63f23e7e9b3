A change is safe 100ms after its stamp:
  50ms  for 1 failed laptop to pass it on
  40ms  for the slowest route after any tolerated failures
  10ms  for the difference between two clocks

Changes:
  #  from  stamp  safe after  played    change
  1  ada   1.5s   1.6s        nowhere   drums: cp cp cp cp
  2  bo    3s     3.1s        on bar 3  bass: c2 eb2

Failures:
  1s  ada began to send 200ms late

bo and cy played:
  bars  start  tempo  changes  patterns
  1-2   0s     120    -        drums: bd ~ sn ~
  3-4   4s     120    #2       drums: bd ~ sn ~ | bass: c2 eb2

ada, which failed, played:
  bars  start  tempo  changes  patterns
  1     0s     120    -        drums: bd ~ sn ~
  2     2s     120    #1       drums: cp cp cp cp
  3-4   4s     120    #2       drums: cp cp cp cp | bass: c2 eb2

1 laptop and 0 links failed, which is within what the set tolerates.
Every working laptop played the same 4 bars.
