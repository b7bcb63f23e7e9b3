// Trouble that was cued, and took no effect.
import server/scenarios { CommandResult }
import ../main { pair, play, triangle }

test "lists each kind of trouble that never happened, as it was written" with scenarios {
  set = """
    {triangle}
    clock error 5ms
    tolerate 1 laptop
    at 20s link cy   bo lags 0.25s
    at 20s bo sets clock 2ms
    at 0s bo sets clock -3ms
    at 0.5s ada dies mid-send reaching cy
    at 1s ada dies mid-send reaching bo
    at 3s ada plays drums bd sn
    at 4s ada lags 200ms
    at 5s cy dies mid-send
    """

  stdout = """
    A change is safe 100ms after its stamp:
      50ms  for 1 failed laptop to pass it on
      40ms  for the slowest route after any tolerated failures
      10ms  for the difference between two clocks

    Changes:
      #  from  stamp  safe after  played    change
      1  ada   3s     3.1s        on bar 3  drums: bd sn

    Failures:
      3s  ada died mid-send, with a copy on its way to bo

    Never happened:
      500ms  ada dies mid-send reaching cy
      4s     ada lags 200ms
      5s     cy dies mid-send
      20s    link cy bo lags 0.25s
      20s    bo sets clock 2ms

    Messages:
      time   change  from  to   hops  age    deadline  result
      3.04s  #1      ada   bo   1     37ms   50ms      accepted
      3.08s  #1      bo    cy   2     80ms   100ms     accepted
      3.12s  #1      cy    ada  3     120ms  150ms     lost: the receiver is dead

    bo and cy played:
      bars  start  tempo  changes  patterns
      1-2   0s     120    -        (silence)
      3-8   4s     120    #1       drums: bd sn

    ada, which failed, played:
      bars  start  tempo  changes  patterns
      1-2   0s     120    -        (silence)

    1 laptop and 0 links failed, which is within what the set tolerates.
    Every working laptop played the same 8 bars.

    """

  expect play(set, "--trace") == CommandResult { exit_code: 0, stdout }
}

test "lists a death that a tempo change left after the set's end" with scenarios {
  set = """
    {pair}
    at 1s ada sets tempo 240
    at 10s bo dies
    """

  stdout = """
    A change is safe 40ms after its stamp:
      0s    for 0 failed laptops to pass it on
      40ms  for the slowest route after any tolerated failures
      0s    for the difference between two clocks

    Changes:
      #  from  stamp  safe after  played    change
      1  ada   1s     1.04s       on bar 2  tempo 240

    Never happened:
      10s  bo dies

    ada and bo played:
      bars  start  tempo  changes  patterns
      1     0s     120    -        (silence)
      2-8   2s     240    #1       (silence)

    Nothing failed.
    Every working laptop played the same 8 bars.

    """

  expect play(set) == CommandResult { exit_code: 0, stdout }
}
