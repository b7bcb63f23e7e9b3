A change is safe 110ms after its stamp:
  0s     for 0 failed laptops to pass it on
  100ms  for the slowest route after any tolerated failures
  10ms   for the difference between two clocks

Changes:
  #  from  stamp  safe after  played    change
  1  bo    1.85s  1.96s       on bar 2  tempo 160
  2  cy    3.4s   3.51s       on bar 4  bass: c2 c2 eb2
  3  ada   3.4s   3.51s       on bar 4  bass: g1
  4  ada   7s     7.11s       on bar 6  hush drums

ada, bo and cy played:
  bars  start  tempo  changes  patterns
  1     0s     120    -        drums: bd ~ sn ~
  2-3   2s     160    #1       drums: bd ~ sn ~
  4-5   5s     160    #3 #2    drums: bd ~ sn ~ | bass: c2 c2 eb2
  6     8s     160    #4       bass: c2 c2 eb2

Nothing failed.
Every working laptop played the same 6 bars.
