// The wait at the top of the report, and the bar that it leads to.
import random
import server/scenarios { CommandResult }
import ../main { play }
import ../plain_wait { wait_for }
import ../random_sets { random_set, vary_bounds }
import ../simulation

test "the report counts a hop for each laptop that may fail" with scenarios {
  set = """
    laptops ada bo link
    link ada bo 40ms
    link bo link 40ms
    link ada link 40ms
    clock error 5ms
    tolerate 2 laptops
    at 1.85s link plays drums bd sn
    """

  stdout = """
    A change is safe 150ms after its stamp:
      100ms  for 2 failed laptops to pass it on
      40ms   for the slowest route after any tolerated failures
      10ms   for the difference between two clocks

    Changes:
      #  from  stamp  safe after  played    change
      1  link  1.85s  2s          on bar 3  drums: bd sn

    ada, bo and link played:
      bars  start  tempo  changes  patterns
      1-2   0s     120    -        (silence)
      3-8   4s     120    #1       drums: bd sn

    Nothing failed.
    Every working laptop played the same 8 bars.

    """

  expect play(set) == CommandResult { exit_code: 0, stdout }
}

test "a slow link that no route needs doesn't put a change off" with scenarios {
  set = """
    laptops ada bo cy
    link ada bo 10ms
    link bo cy 10ms
    link ada cy 1000ns to 500ms
    at 1.9000000s ada plays drums bd sn
    """

  stdout = """
    A change is safe 20ms after its stamp:
      0s    for 0 failed laptops to pass it on
      20ms  for the slowest route after any tolerated failures
      0s    for the difference between two clocks

    Changes:
      #  from  stamp  safe after  played    change
      1  ada   1.9s   1.92s       on bar 2  drums: bd sn

    ada, bo and cy played:
      bars  start  tempo  changes  patterns
      1     0s     120    -        (silence)
      2-8   2s     120    #1       drums: bd sn

    Nothing failed.
    Every working laptop played the same 8 bars.

    """

  expect play(set) == CommandResult { exit_code: 0, stdout }
}

test "every laptop waits just as long as the formula gives, in each of its parts" (seed: u64) {
  var rng = random.new(seed), set = random_set(edit rng)
  vary_bounds(edit set, edit rng)
  outcome = simulation.play_set(set, seed) catch _ { return }
  expected = wait_for(set)
  for laptop in outcome.laptops {
    timing = laptop.timing
    expect timing.wait() == expected.parts.sum() and timing.hop_allowance() == expected.hop
    expect expected.parts
      == [timing.failed_laptops * timing.hop_allowance(), timing.slowest_route, timing.skew()]
  }
}
