A change is safe 80ms after its stamp:
  0s    for 0 failed laptops to pass it on
  80ms  for the slowest route after any tolerated failures
  0s    for the difference between two clocks

Changes:
  #  from  stamp   safe after  aim    played           change
  1  ada   3s      3.08s       bar 5  cancelled by #2  scene drop
  2  bo    5s      5.08s       -      -                cancel drop
  3  bo    5s      5.08s       bar 9  on bar 9         scene drop
  4  cy    9s      9.08s       -      on bar 6         pads: d f a
  5  cy    15.95s  16.03s      -      didn't stop #3   cancel drop

ada, bo and cy played:
  bars  start  tempo  changes  patterns
  1-5   0s     120    -        pads: c e g
  6-8   10s    120    #4       pads: d f a
  9-12  16s    150    #3       bass: c2 c2

Nothing failed.
Every working laptop played the same 12 bars.
