A change is safe 64ms after its stamp:
  0s    for 0 failed laptops to pass it on
  60ms  for the slowest route after any tolerated failures
  4ms   for the difference between two clocks

Changes:
  #  from  stamp  safe after  played                                           change
  1  bo    1s     1.064s      on bar 2                                         bass: c2 eb2
  2  ada   3s     3.064s      on bar 3 for ada and bo; nowhere for cy and dee  tempo 90

Failures:
  500ms  the link bo-cy broke
  2.5s   the link dee-ada broke

ada and bo played:
  bars  start  tempo  changes  patterns
  1     0s     120    -        drums: bd ~ sn ~
  2     2s     120    #1       drums: bd ~ sn ~ | bass: c2 eb2
  3-4   4s     90     #2       drums: bd ~ sn ~ | bass: c2 eb2

cy and dee played:
  bars  start  tempo  changes  patterns
  1     0s     120    -        drums: bd ~ sn ~
  2-4   2s     120    #1       drums: bd ~ sn ~ | bass: c2 eb2

0 laptops and 2 links failed, which is more than the set tolerates.
The working laptops split at bar 3.
