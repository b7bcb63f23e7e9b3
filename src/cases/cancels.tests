// Which launches a cancel calls off.
import random
import server/scenarios { CommandResult }
import ../main { pads_and_drop, pair, play, triangle }
import ../random_sets { random_set }
import ../setlist { Setlist }
import ../simulation

test "a launch that's called off changes no pattern, tempo or bar line" with scenarios {
  set = """
    {pair}
    bars 12
    {pads_and_drop}
    at 3s on bar 9 ada launches drop
    at 5s bo cancels drop
    at 9s bo plays pads d f a
    at 19.5s ada plays drums bd sn
    """

  stdout = """
    A change is safe 40ms after its stamp:
      0s    for 0 failed laptops to pass it on
      40ms  for the slowest route after any tolerated failures
      0s    for the difference between two clocks

    Changes:
      #  from  stamp  safe after  aim    played           change
      1  ada   3s     3.04s       bar 9  cancelled by #2  scene drop
      2  bo    5s     5.04s       -      -                cancel drop
      3  bo    9s     9.04s       -      on bar 6         pads: d f a
      4  ada   19.5s  19.54s      -      on bar 11        drums: bd sn

    ada and bo played:
      bars   start  tempo  changes  patterns
      1-5    0s     120    -        pads: c e g
      6-10   10s    120    #3       pads: d f a
      11-12  20s    120    #4       pads: d f a | drums: bd sn

    Nothing failed.
    Every working laptop played the same 12 bars.

    """

  expect play(set) == CommandResult { exit_code: 0, stdout }
}

test "a cancel calls off the launches before it, and not those just after" with scenarios {
  set = """
    {pair}
    bars 12
    {pads_and_drop}
    at 1s on bar 5 ada launches drop
    at 3s on bar 11 bo launches drop
    at 3s on bar 7 ada launches drop
    at 3s ada cancels drop
    at 3s on bar 9 ada launches drop
    """

  stdout = """
    A change is safe 40ms after its stamp:
      0s    for 0 failed laptops to pass it on
      40ms  for the slowest route after any tolerated failures
      0s    for the difference between two clocks

    Changes:
      #  from  stamp  safe after  aim     played           change
      1  ada   1s     1.04s       bar 5   cancelled by #4  scene drop
      2  bo    3s     3.04s       bar 11  on bar 11        scene drop
      3  ada   3s     3.04s       bar 7   cancelled by #4  scene drop
      4  ada   3s     3.04s       -       -                cancel drop
      5  ada   3s     3.04s       bar 9   on bar 9         scene drop

    ada and bo played:
      bars   start  tempo  changes  patterns
      1-8    0s     120    -        pads: c e g
      9-10   16s    150    #5       bass: c2 c2
      11-12  19.2s  150    #2       bass: c2 c2

    Nothing failed.
    Every working laptop played the same 12 bars.

    """

  expect play(set) == CommandResult { exit_code: 0, stdout }
}

test "a cancel spares other scenes, plain changes and what's been played" with scenarios {
  set = """
    {pair}
    {pads_and_drop}
    scene fill plays drums sn sn
    at 1s ada launches fill
    at 2.5s on phrase ada launches fill
    at 2.6s on phrase bo launches drop
    at 2.7s bo launches fill
    at 2.8s ada plays fill hh hh
    at 3s ada cancels fill
    at 5s bo cancels fill
    """

  stdout = """
    A change is safe 40ms after its stamp:
      0s    for 0 failed laptops to pass it on
      40ms  for the slowest route after any tolerated failures
      0s    for the difference between two clocks

    Changes:
      #  from  stamp  safe after  aim     played           change
      1  ada   1s     1.04s       -       on bar 2         scene fill
      2  ada   2.5s   2.54s       phrase  cancelled by #6  scene fill
      3  bo    2.6s   2.64s       phrase  on bar 5         scene drop
      4  bo    2.7s   2.74s       -       cancelled by #6  scene fill
      5  ada   2.8s   2.84s       -       on bar 3         fill: hh hh
      6  ada   3s     3.04s       -       -                cancel fill
      7  bo    5s     5.04s       -       -                cancel fill

    ada and bo played:
      bars  start  tempo  changes  patterns
      1     0s     120    -        pads: c e g
      2     2s     120    #1       pads: c e g | drums: sn sn
      3-4   4s     120    #5       pads: c e g | drums: sn sn | fill: hh hh
      5-8   8s     150    #3       drums: sn sn | fill: hh hh | bass: c2 c2

    Nothing failed.
    Every working laptop played the same 8 bars.

    """

  expect play(set) == CommandResult { exit_code: 0, stdout }
}

test "a launch is called off, though the cancel's sender dies mid-send" with scenarios {
  set = """
    {triangle}
    tolerate 1 laptop
    {pads_and_drop}
    at 1s on bar 5 cy launches drop
    at 3s ada dies mid-send reaching bo
    at 3s ada cancels drop
    """

  stdout = """
    A change is safe 80ms after its stamp:
      40ms  for 1 failed laptop to pass it on
      40ms  for the slowest route after any tolerated failures
      0s    for the difference between two clocks

    Changes:
      #  from  stamp  safe after  aim    played           change
      1  cy    1s     1.08s       bar 5  cancelled by #2  scene drop
      2  ada   3s     3.08s       -      -                cancel drop

    Failures:
      3s  ada died mid-send, with a copy on its way to bo

    Messages:
      time   change  from  to   hops  age    deadline  result
      1.04s  #1      cy    ada  1     40ms   40ms      accepted
      1.04s  #1      cy    bo   1     40ms   40ms      accepted
      1.08s  #1      ada   bo   2     80ms   80ms      had it already
      1.08s  #1      bo    ada  2     80ms   80ms      had it already
      3.04s  #2      ada   bo   1     40ms   40ms      accepted
      3.08s  #2      bo    cy   2     80ms   80ms      accepted
      3.12s  #2      cy    ada  3     120ms  120ms     lost: the receiver is dead

    bo and cy played:
      bars  start  tempo  changes  patterns
      1-8   0s     120    -        pads: c e g

    ada, which failed, played:
      bars  start  tempo  changes  patterns
      1-2   0s     120    -        pads: c e g

    1 laptop and 0 links failed, which is within what the set tolerates.
    Every working laptop played the same 8 bars.

    """

  expect play(set, "--trace") == CommandResult { exit_code: 0, stdout }
}

test "a launch that missed, went nowhere or has no bar left still says so" with scenarios {
  set = """
    {triangle}
    tolerate 1 laptop
    {pads_and_drop}
    scene fill plays drums sn sn
    at 1s on bar 5 cy launches drop
    at 2.5s on bar 2 bo launches fill
    at 2.6s on bar 20 bo launches fill
    at 3s ada dies mid-send
    at 3s on bar 6 ada launches fill
    at 4.5s ada cancels drop
    at 5s cy cancels fill
    """

  stdout = """
    A change is safe 80ms after its stamp:
      40ms  for 1 failed laptop to pass it on
      40ms  for the slowest route after any tolerated failures
      0s    for the difference between two clocks

    Changes:
      #  from  stamp  safe after  aim     played       change
      1  cy    1s     1.08s       bar 5   on bar 5     scene drop
      2  bo    2.5s   2.58s       bar 2   missed       scene fill
      3  bo    2.6s   2.68s       bar 20  no bar left  scene fill
      4  ada   3s     3.08s       bar 6   nowhere      scene fill
      5  ada   -      -           -       never sent   cancel drop
      6  cy    5s     5.08s       -       -            cancel fill

    Failures:
      3s  ada died mid-send, with a copy on its way to nobody

    bo and cy played:
      bars  start  tempo  changes  patterns
      1-4   0s     120    -        pads: c e g
      5-8   8s     150    #1       bass: c2 c2

    ada, which failed, played:
      bars  start  tempo  changes  patterns
      1-2   0s     120    -        pads: c e g

    1 laptop and 0 links failed, which is within what the set tolerates.
    Every working laptop played the same 8 bars.

    """

  expect play(set) == CommandResult { exit_code: 0, stdout }
}

test "a cancel goes by its stamp, and may come from a laptop named cancels" with scenarios {
  set = """
    laptops ada cancels
    link ada cancels 40ms
    clock error 5ms
    {pads_and_drop}
    at 0s ada sets clock 5ms
    at 0s cancels sets clock -5ms
    at 0.5s ada launches drop
    at 1s cancels cancels drop
    at 3s ada launches drop
    at 3.004s cancels cancels drop
    """

  stdout = """
    A change is safe 50ms after its stamp:
      0s    for 0 failed laptops to pass it on
      40ms  for the slowest route after any tolerated failures
      10ms  for the difference between two clocks

    Changes:
      #  from     stamp   safe after  played           change
      1  ada      505ms   555ms       cancelled by #2  scene drop
      2  cancels  995ms   1.045s      -                cancel drop
      3  ada      3.005s  3.055s      on bar 3         scene drop
      4  cancels  2.999s  3.049s      -                cancel drop

    ada and cancels played:
      bars  start  tempo  changes  patterns
      1-2   0s     120    -        pads: c e g
      3-8   4s     150    #3       bass: c2 c2

    Nothing failed.
    Every working laptop played the same 8 bars.

    """

  expect play(set) == CommandResult { exit_code: 0, stdout }
}

test "a launch that's called off can still delay its sender's next stamp" with scenarios {
  set = """
    {pair}
    clock error 5ms
    scene drop hushes pads
    at 0s ada sets clock 5ms
    at 1.946s on bar 5 ada launches drop
    at 1.947s ada sets clock -5ms
    at 1.948s ada sets tempo 60
    at 3s bo cancels drop
    """

  stdout = """
    A change is safe 50ms after its stamp:
      0s    for 0 failed laptops to pass it on
      40ms  for the slowest route after any tolerated failures
      10ms  for the difference between two clocks

    Changes:
      #  from  stamp   safe after  aim    played           change
      1  ada   1.951s  2.001s      bar 5  cancelled by #3  scene drop
      2  ada   1.951s  2.001s      -      on bar 3         tempo 60
      3  bo    3s      3.05s       -      -                cancel drop

    ada and bo played:
      bars  start  tempo  changes  patterns
      1-2   0s     120    -        (silence)
      3-8   4s     60     #2       (silence)

    Nothing failed.
    Every working laptop played the same 8 bars.

    """

  expect play(set) == CommandResult { exit_code: 0, stdout }
}

test "a set sounds the same without its cancels and what they called off" (seed: u64) {
  var rng = random.new(seed), set = random_set(edit rng)

  // With no trouble, sending a change can't kill a laptop, or move a later stamp.
  set.cues.retain(cue => cue.event is :perform(_, _, _))
  set.cues.sort_by(cue => cue.at)
  outcome = simulation.play_set(set, seed) catch _ { return }

  var without = Setlist { ..set, cues: [] }
  for index, attempt in outcome.attempts {
    is_called_off = attempt.stamp is some(stamp) and outcome.laptops[0].cancelled_by.has(stamp)
    if not is_called_off and attempt.action is not :cancel(_) { without.cues.push(set.cues[index]) }
  }

  for id, laptop in simulation.play_set(without, seed).laptops {
    expect laptop.played.map(bar => (bar.start, bar.sound))
      == outcome.laptops[id].played.map(bar => (bar.start, bar.sound))
  }
}
