// Cancels that come too late or are lost, and so don't stop a launch.
import server/scenarios { CommandResult }
import ../main { chain, pair, play, triangle }

test "a cancel that's too late says which launch it didn't stop" with scenarios {
  set = """
    {pair}
    tolerate 1 laptop
    scene drop hushes pads
    at 1s on bar 3 ada launches drop
    at 3.93s ada cancels drop
    at 3.93s on bar 7 ada launches drop
    """

  stdout = """
    A change is safe 80ms after its stamp:
      40ms  for 1 failed laptop to pass it on
      40ms  for the slowest route after any tolerated failures
      0s    for the difference between two clocks

    Changes:
      #  from  stamp  safe after  aim    played          change
      1  ada   1s     1.08s       bar 3  on bar 3        scene drop
      2  ada   3.93s  4.01s       -      didn't stop #1  cancel drop
      3  ada   3.93s  4.01s       bar 7  on bar 7        scene drop

    ada and bo played:
      bars  start  tempo  changes  patterns
      1-2   0s     120    -        (silence)
      3-6   4s     120    #1       (silence)
      7-8   12s    120    #3       (silence)

    Nothing failed.
    Every working laptop played the same 8 bars.

    """

  expect play(set) == CommandResult { exit_code: 0, stdout }
}

test "a cancel that reaches some laptops only after the bar line is too late for all"
    with scenarios {
  run = play("""
    {chain}
    scene drop hushes pads
    at 1s on bar 8 ada launches drop
    at 13.95s ada cancels drop
    """)

  expect run.exit_code == 0 and run.stdout.contains("""
      1  ada   1s      1.08s       bar 8  on bar 8        scene drop
      2  ada   13.95s  14.03s      -      didn't stop #1  cancel drop

    ada, bo and cy played:
    """)
}

test "a cancel names the earliest launch that was played from its stamp onward" with scenarios {
  set = """
    {pair}
    scene drop plays bass c2
    scene fill plays drums sn sn
    at 0.5s ada launches drop
    at 1s on bar 3 bo launches drop
    at 1s on bar 3 ada launches drop
    at 1.5s on bar 6 ada launches drop
    at 3s ada launches fill
    at 3.959999s bo cancels fill
    at 3.96s bo cancels drop
    at 4s bo cancels drop
    at 4.000001s bo cancels drop
    """

  stdout = """
    A change is safe 40ms after its stamp:
      0s    for 0 failed laptops to pass it on
      40ms  for the slowest route after any tolerated failures
      0s    for the difference between two clocks

    Changes:
      #  from  stamp      safe after  aim    played           change
      1  ada   500ms      540ms       -      on bar 2         scene drop
      2  bo    1s         1.04s       bar 3  on bar 3         scene drop
      3  ada   1s         1.04s       bar 3  on bar 3         scene drop
      4  ada   1.5s       1.54s       bar 6  cancelled by #7  scene drop
      5  ada   3s         3.04s       -      cancelled by #6  scene fill
      6  bo    3.959999s  3.999999s   -      -                cancel fill
      7  bo    3.96s      4s          -      didn't stop #3   cancel drop
      8  bo    4s         4.04s       -      didn't stop #3   cancel drop
      9  bo    4.000001s  4.040001s   -      -                cancel drop

    ada and bo played:
      bars  start  tempo  changes  patterns
      1     0s     120    -        (silence)
      2     2s     120    #1       bass: c2
      3-8   4s     120    #3 #2    bass: c2

    Nothing failed.
    Every working laptop played the same 8 bars.

    """

  expect play(set) == CommandResult { exit_code: 0, stdout }
}

test "a cancel that was lost didn't stop a launch, unlike one that was never sent" with scenarios {
  set = """
    {triangle}
    tolerate 1 laptop
    scene drop plays bass c2
    at 1s on bar 7 bo launches drop
    at 2s on bar 5 cy launches drop
    at 3s ada dies mid-send
    at 3s ada cancels drop
    at 4s ada cancels drop
    """

  stdout = """
    A change is safe 80ms after its stamp:
      40ms  for 1 failed laptop to pass it on
      40ms  for the slowest route after any tolerated failures
      0s    for the difference between two clocks

    Changes:
      #  from  stamp  safe after  aim    played          change
      1  bo    1s     1.08s       bar 7  on bar 7        scene drop
      2  cy    2s     2.08s       bar 5  on bar 5        scene drop
      3  ada   3s     3.08s       -      didn't stop #1  cancel drop
      4  ada   -      -           -      never sent      cancel drop

    Failures:
      3s  ada died mid-send, with a copy on its way to nobody

    bo and cy played:
      bars  start  tempo  changes  patterns
      1-4   0s     120    -        (silence)
      5-6   8s     120    #2       bass: c2
      7-8   12s    120    #1       bass: c2

    ada, which failed, played:
      bars  start  tempo  changes  patterns
      1-2   0s     120    -        (silence)

    1 laptop and 0 links failed, which is within what the set tolerates.
    Every working laptop played the same 8 bars.

    """

  expect play(set) == CommandResult { exit_code: 0, stdout }
}

test "a cancel that one laptop never gets only causes a split if it calls something off"
    with scenarios {
  (scene, exit_code, played) =
    each(("drop", 1, "cancelled by #2 for ada; on bar 5 for bo"), ("fill", 4, "on bar 5"))
  run = play("""
    {pair}
    scene drop hushes pads
    scene fill plays drums sn
    at 1s on bar 5 ada launches drop
    at 2s link ada bo breaks
    at 3s ada cancels {scene}
    """)

  expect run.exit_code == exit_code and run.stdout.contains("  {played}  scene drop\n")
}

test "a slow link makes a cancel too late for one laptop, and the report says for which"
    with scenarios {
  set = """
    {chain}
    scene drop plays bass c2
    at 1s on bar 5 ada launches drop
    at 2s link bo cy lags 1ms
    at 3s ada cancels drop
    """

  stdout = """
    A change is safe 80ms after its stamp:
      0s    for 0 failed laptops to pass it on
      80ms  for the slowest route after any tolerated failures
      0s    for the difference between two clocks

    Changes:
      #  from  stamp  safe after  aim    played                                           change
      1  ada   1s     1.08s       bar 5  cancelled by #2 for ada and bo; on bar 5 for cy  scene drop
      2  ada   3s     3.08s       -      didn't stop #1                                   cancel drop

    Failures:
      2s  the link bo-cy slowed by 1ms

    Messages:
      time    change  from  to  hops  age   deadline  result
      1.04s   #1      ada   bo  1     40ms  40ms      accepted
      1.08s   #1      bo    cy  2     80ms  80ms      accepted
      3.04s   #2      ada   bo  1     40ms  40ms      accepted
      3.081s  #2      bo    cy  2     81ms  80ms      refused: too late

    ada and bo played:
      bars  start  tempo  changes  patterns
      1-8   0s     120    -        (silence)

    cy played:
      bars  start  tempo  changes  patterns
      1-4   0s     120    -        (silence)
      5-8   8s     120    #1       bass: c2

    0 laptops and 1 link failed, which is more than the set tolerates.
    The working laptops split at bar 5.

    """

  expect play(set, "--trace") == CommandResult { exit_code: 1, stdout }
}
