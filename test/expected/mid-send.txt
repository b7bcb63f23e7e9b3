A change is safe 140ms after its stamp:
  50ms  for 1 failed laptop to pass it on
  80ms  for the slowest route after any tolerated failures
  10ms  for the difference between two clocks

Changes:
  #  from  stamp   safe after  played    change
  1  dee   1.2s    1.34s       on bar 2  bass: c2 eb2
  2  ada   3.9s    4.04s       on bar 4  drums: bd bd sn cp
  3  cy    7.005s  7.145s      on bar 5  tempo 150
  4  bo    9.496s  9.636s      on bar 7  hush bass

Failures:
  3.9s   ada died mid-send, with a copy on its way to bo
  3.91s  the link bo-cy broke

bo, cy and dee played:
  bars  start  tempo  changes  patterns
  1     0s     120    -        drums: bd ~ sn ~
  2-3   2s     120    #1       drums: bd ~ sn ~ | bass: c2 eb2
  4     6s     120    #2       drums: bd bd sn cp | bass: c2 eb2
  5-6   8s     150    #3       drums: bd bd sn cp | bass: c2 eb2
  7-8   11.2s  150    #4       drums: bd bd sn cp

ada, which failed, played:
  bars  start  tempo  changes  patterns
  1     0s     120    -        drums: bd ~ sn ~
  2     2s     120    #1       drums: bd ~ sn ~ | bass: c2 eb2

1 laptop and 1 link failed, which is within what the set tolerates.
Every working laptop played the same 8 bars.
