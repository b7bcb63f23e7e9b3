// When a set ends, and what's still sent or played around then.
import random
import server/scenarios { CommandResult }
import ../main { pair, play, triangle }
import ../plain_ending { time_of_end }
import ../plain_music { bars_of, plain_bars }
import ../plain_wait { wait_for }
import ../random_sets { short_troubled_set }
import ../run_facts { changes_taken, time_of_death, time_of_failure }
import ../setlist { Setlist }
import ../simulation
import ../trace_checks { check_each_copy_is_traced, check_losses }
import ../verdict { Verdict }

test "a failed laptop's slow clock doesn't keep the set open" with scenarios {
  set = """
    {pair}
    tolerate 1 laptop
    at 1s ada sets clock -10s
    at 20s bo dies
    """

  stdout = """
    A change is safe 80ms after its stamp:
      40ms  for 1 failed laptop to pass it on
      40ms  for the slowest route after any tolerated failures
      0s    for the difference between two clocks

    Failures:
      1s  ada's clock went 10s behind

    Never happened:
      20s  bo dies

    bo played:
      bars  start  tempo  changes  patterns
      1-8   0s     120    -        (silence)

    ada, which failed, played:
      bars  start  tempo  changes  patterns
      1-8   0s     120    -        (silence)

    1 laptop and 0 links failed, which is within what the set tolerates.
    Every working laptop played the same 8 bars.

    """

  expect play(set) == CommandResult { exit_code: 0, stdout }
}

test "a failed laptop that missed a tempo change plays out its bars after the set's end"
    with scenarios {
  set = """
    {triangle}
    tolerate 2 laptops
    at 0.1s on bar 7 bo plays bass c2
    at 0.5s ada sets clock 200ms
    at 1s bo sets tempo 240
    at 9s cy dies
    at 9.000001s link ada bo breaks
    at 10s ada plays drums bd
    at 12s bo dies
    """

  stdout = """
    A change is safe 120ms after its stamp:
      80ms  for 2 failed laptops to pass it on
      40ms  for the slowest route after any tolerated failures
      0s    for the difference between two clocks

    Changes:
      #  from  stamp  safe after  aim    played      change
      1  bo    100ms  220ms       bar 7  on bar 7    bass: c2
      2  bo    1s     1.12s       -      on bar 2    tempo 240
      3  ada   -      -           -      never sent  drums: bd

    Failures:
      500ms  ada's clock went 200ms ahead
      9s     cy died

    Never happened:
      9.000001s  link ada bo breaks
      12s        bo dies

    bo played:
      bars  start  tempo  changes  patterns
      1     0s     120    -        (silence)
      2-6   2s     240    #2       (silence)
      7-8   7s     240    #1       bass: c2

    ada, which failed, played:
      bars  start  tempo  changes  patterns
      1-6   0s     120    -        (silence)
      7-8   12s    120    #1       bass: c2

    cy, which failed, played:
      bars  start  tempo  changes  patterns
      1     0s     120    -        (silence)
      2-6   2s     240    #2       (silence)
      7-8   7s     240    #1       bass: c2

    2 laptops and 0 links failed, which is within what the set tolerates.
    Every working laptop played the same 8 bars.

    """

  expect play(set) == CommandResult { exit_code: 0, stdout }
}

test "with no laptop working, the set goes on until the living have finished" with scenarios {
  set = """
    {pair}
    tolerate 1 laptop
    at 1s ada sets clock -10s
    at 5s bo dies
    at 19s ada plays bass c2
    at 23s ada dies
    at 24s link ada bo breaks
    """

  stdout = """
    A change is safe 80ms after its stamp:
      40ms  for 1 failed laptop to pass it on
      40ms  for the slowest route after any tolerated failures
      0s    for the difference between two clocks

    Changes:
      #  from  stamp  safe after  played  change
      1  ada   9s     9.08s       -       bass: c2

    Failures:
      1s   ada's clock went 10s behind
      5s   bo died
      23s  ada died

    Never happened:
      24s  link ada bo breaks

    ada, which failed, played:
      bars  start  tempo  changes  patterns
      1-5   0s     120    -        (silence)
      6-7   10s    120    #1       bass: c2

    bo, which failed, played:
      bars  start  tempo  changes  patterns
      1-3   0s     120    -        (silence)

    2 laptops and 0 links failed, which is more than the set tolerates.
    No laptop kept working.

    """

  expect play(set) == CommandResult { exit_code: 4, stdout }
}

test "says which changes came too late for the set" with scenarios {
  // The first is still on its way to bo when the set ends.
  output = play("""
    {pair}
    bars 1
    at 1.99s ada hushes a
    at 3s ada hushes b
    """).stdout

  expect output.contains("  1  ada   1.99s  2.03s       no bar left  hush a\n")
  expect output.contains("  2  ada   -      -           never sent   hush b\n")
  expect output.contains("(silence)")
}

test "a laptop whose clock jumps past its last bar still sends what it holds" with scenarios {
  set = """
    laptops ada bo
    link ada bo 10ms
    clock error 10ms
    tolerate 1 laptop
    at 0s ada lags 15ms
    at 1s ada plays drums bd sn
    at 1.01s ada sets clock +20s
    """

  stdout = """
    A change is safe 60ms after its stamp:
      30ms  for 1 failed laptop to pass it on
      10ms  for the slowest route after any tolerated failures
      20ms  for the difference between two clocks

    Changes:
      #  from  stamp  safe after  played    change
      1  ada   1s     1.06s       on bar 2  drums: bd sn

    Failures:
      0s     ada began to send 15ms late
      1.01s  ada's clock went 20s ahead

    bo played:
      bars  start  tempo  changes  patterns
      1     0s     120    -        (silence)
      2-8   2s     120    #1       drums: bd sn

    ada, which failed, played:
      bars  start  tempo  changes  patterns
      1     0s     120    -        (silence)
      2-8   2s     120    #1       drums: bd sn

    1 laptop and 0 links failed, which is within what the set tolerates.
    Every working laptop played the same 8 bars.

    """

  expect play(set) == CommandResult { exit_code: 0, stdout }
}

test "the death that ends a set comes before the same instant's later cues" with scenarios {
  set = """
    {triangle}
    clock error 5ms
    tolerate 1 laptop
    bars 2
    at 0s ada sets clock -5ms
    at 1s cy lags 0s
    at 4.002s ada dies
    at 4.002s bo dies
    """

  stdout = """
    A change is safe 100ms after its stamp:
      50ms  for 1 failed laptop to pass it on
      40ms  for the slowest route after any tolerated failures
      10ms  for the difference between two clocks

    Failures:
      4.002s  ada died

    Never happened:
      4.002s  bo dies

    bo and cy played:
      bars  start  tempo  changes  patterns
      1-2   0s     120    -        (silence)

    ada, which failed, played:
      bars  start  tempo  changes  patterns
      1-2   0s     120    -        (silence)

    1 laptop and 0 links failed, which is within what the set tolerates.
    Every working laptop played the same 2 bars.

    """

  expect play(set) == CommandResult { exit_code: 0, stdout }
}

test "nothing happens after the set's end, and later cues don't change the verdict" (seed: u64) {
  set = short_troubled_set(seed)
  outcome = simulation.play_set(set, seed, is_traced: true) catch _ { return }
  end = time_of_end(set, outcome)
  for failure in outcome.failures { expect failure.at <= end }
  for sent in outcome.deliveries { expect sent.at <= end }
  for attempt in outcome.attempts {
    if attempt.at > end { expect attempt.stamp is none }
    if attempt.at < end and time_of_failure(outcome, attempt.laptop) is none {
      expect attempt.stamp is not none
    }
  }

  check_each_copy_is_traced(set, outcome)
  check_losses(set, outcome)

  cut_short = Setlist { ..set, cues: set.cues.filter(cue => cue.at <= end) }
  expect Verdict(simulation.play_set(cut_short, seed)) == Verdict(outcome)
}

test "a living laptop plays every bar with the changes that it holds, however late" (seed: u64) {
  set = short_troubled_set(seed)
  outcome = simulation.play_set(set, seed, is_traced: true) catch _ { return }
  wait = wait_for(set).parts.sum()
  for laptop in outcome.laptops {
    if time_of_death(outcome, laptop.id) is not none { continue }
    expect plain_bars(set, wait, changes_taken(outcome, [laptop.id])) == bars_of(laptop)
  }
}
