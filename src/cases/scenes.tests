// Scenes, whose steps are played together.
import server/scenarios { CommandResult }
import ../main { play, triangle }

test "a scene is played whole, though its sender dies mid-send" with scenarios {
  set = """
    {triangle}
    tolerate 1 laptop
    bars 4
    opening pads c e g
    scene drop hushes pads
    scene drop plays bass c2
    scene drop plays drums bd
    at 3s ada dies mid-send reaching bo
    at 3s ada launches drop
    """

  stdout = """
    A change is safe 80ms after its stamp:
      40ms  for 1 failed laptop to pass it on
      40ms  for the slowest route after any tolerated failures
      0s    for the difference between two clocks

    Changes:
      #  from  stamp  safe after  played    change
      1  ada   3s     3.08s       on bar 3  scene drop

    Failures:
      3s  ada died mid-send, with a copy on its way to bo

    Messages:
      time   change  from  to   hops  age    deadline  result
      3.04s  #1      ada   bo   1     40ms   40ms      accepted
      3.08s  #1      bo    cy   2     80ms   80ms      accepted
      3.12s  #1      cy    ada  3     120ms  120ms     lost: the receiver is dead

    bo and cy played:
      bars  start  tempo  changes  patterns
      1-2   0s     120    -        pads: c e g
      3-4   4s     120    #1       bass: c2 | drums: bd

    ada, which failed, played:
      bars  start  tempo  changes  patterns
      1-2   0s     120    -        pads: c e g

    1 laptop and 0 links failed, which is within what the set tolerates.
    Every working laptop played the same 4 bars.

    """

  expect play(set, "--trace") == CommandResult { exit_code: 0, stdout }
}

test "aimed scenes that share a bar keep the old order" with scenarios {
  set = """
    {triangle}
    tolerate 1 laptop
    bars 12
    scene verse plays bass g1
    scene verse plays drums hh
    scene drop plays bass c1
    scene drop sets tempo 160
    scene drop plays bass c2
    scene drop plays drums bd
    at 1s on bar 5 bo launches drop
    at 1s on phrase ada launches verse
    at 2s cy lags 200ms
    at 3s on bar 11 cy launches drop
    at 7s ada hushes drums
    at 9s on phrase bo launches verse
    """

  stdout = """
    A change is safe 80ms after its stamp:
      40ms  for 1 failed laptop to pass it on
      40ms  for the slowest route after any tolerated failures
      0s    for the difference between two clocks

    Changes:
      #  from  stamp  safe after  aim     played    change
      1  bo    1s     1.08s       bar 5   on bar 5  scene drop
      2  ada   1s     1.08s       phrase  on bar 5  scene verse
      3  cy    3s     3.08s       bar 11  nowhere   scene drop
      4  ada   7s     7.08s       -       on bar 5  hush drums
      5  bo    9s     9.08s       phrase  on bar 9  scene verse

    Failures:
      2s  cy began to send 200ms late

    ada and bo played:
      bars  start  tempo  changes   patterns
      1-4   0s     120    -         (silence)
      5-8   8s     160    #2 #1 #4  bass: c2
      9-12  14s    160    #5        bass: g1 | drums: hh

    cy, which failed, played:
      bars   start  tempo  changes   patterns
      1-4    0s     120    -         (silence)
      5-8    8s     160    #2 #1 #4  bass: c2
      9-10   14s    160    #5        bass: g1 | drums: hh
      11-12  17s    160    #3        bass: c2 | drums: bd

    1 laptop and 0 links failed, which is within what the set tolerates.
    Every working laptop played the same 12 bars.

    """

  expect play(set) == CommandResult { exit_code: 0, stdout }
}
