// What --trace lists, and what --seed changes.
import random
import server/scenarios { CommandResult }
import ../main { chain, example, pair, play }
import ../random_sets { random_set, trouble_every_laptop }
import ../simulation
import ../trace_checks { check_each_copy_is_traced, check_journeys, check_losses }

test "a trace shows what became of each copy" with scenarios {
  run = play(
    set: """
      laptops ada bo cy
      link ada bo 10ms
      link bo cy 10ms
      link cy ada 10ms
      at 1s ada plays drums a
      at 2s ada lags 1ms
      at 2s link cy ada breaks
      at 2s ada plays drums b
      at 3s cy dies
      at 3s bo sets clock +1s
      at 3s bo plays drums c
      """,
    options: "--trace",
  )

  expect run.stdout.contains("""
    Messages:
      time    change  from  to   hops  age     deadline  result
      1.01s   #1      ada   bo   1     10ms    10ms      accepted
      1.01s   #1      ada   cy   1     10ms    10ms      accepted
      1.02s   #1      bo    cy   2     20ms    20ms      had it already
      1.02s   #1      cy    bo   2     20ms    20ms      had it already
      2.011s  #2      ada   bo   1     11ms    10ms      refused: too late
      2.011s  #2      ada   cy   1     11ms    10ms      lost: the link is broken
      3.01s   #3      bo    ada  1     -990ms  10ms      refused: stamped in the future
      3.01s   #3      bo    cy   1     -990ms  10ms      lost: the receiver is dead

    """)
}

test "a trace shows a copy that came after its bar had begun" with scenarios {
  run = play(
    set: """
      laptops ada bo
      link ada bo 10ms
      at 1s bo sets clock +2s
      at 1.1s bo sets clock +0s
      at 1.5s ada plays drums a
      """,
    options: "--trace",
  )

  expect run.stdout.contains(
    "  1.51s  #1      ada   bo  1     10ms  10ms      refused: its bar has begun\n"
  )
}

test "a trace shows the copies that never arrived" with scenarios {
  run = play(
    set: """
      laptops ada bo cy
      link ada bo 10ms
      link ada cy 10ms
      bars 2
      at 0s link ada bo lags 1m
      at 0s link ada cy lags 1m
      at 1s ada plays drums a
      at 2s link ada cy breaks
      at 2s bo lags 1s
      at 2s bo plays drums b
      at 2.5s bo dies
      at 3s cy lags 1m
      at 3s cy plays drums c
      """,
    options: "--trace",
  )

  expect run.stdout.contains("""
    Messages:
      time  change  from  to   hops  age  deadline  result
      3s    #2      bo    ada  1     1s   10ms      lost: the sender died before it left
      4s    #1      ada   bo   1     3s   10ms      still on its way when the set ended
      4s    #1      ada   cy   1     3s   10ms      lost: the link is broken
      4s    #3      cy    ada  1     1s   10ms      still held back when the set ended

    """)
}

test "the seed chooses the delays, and the same seed repeats a run" with scenarios {
  set = example("mid-send")
  expect play(set, "--trace --seed 2") == play(set, "--trace --seed 2")
  expect play(set, "--trace --seed 2") != play(set, "--trace --seed 3")
}

test "a trace accounts for the copies that a death or the set's end cuts off" with scenarios {
  set = """
    {chain}
    bars 2
    at 0.5s ada lags 1s
    at 1s ada plays drums bd
    at 1.5s ada dies
    at 3s cy lags 2s
    at 3s cy plays bass c2
    at 3.98s bo hushes pads
    at 3.99s link ada bo breaks
    """

  stdout = """
    A change is safe 80ms after its stamp:
      0s    for 0 failed laptops to pass it on
      80ms  for the slowest route after any tolerated failures
      0s    for the difference between two clocks

    Changes:
      #  from  stamp  safe after  played       change
      1  ada   1s     1.08s       nowhere      drums: bd
      2  cy    3s     3.08s       no bar left  bass: c2
      3  bo    3.98s  4.06s       no bar left  hush pads

    Failures:
      500ms  ada began to send 1s late
      1.5s   ada died
      3s     cy began to send 2s late
      3.99s  the link ada-bo broke

    Messages:
      time  change  from  to   hops  age   deadline  result
      2s    #1      ada   bo   1     1s    40ms      lost: the sender died before it left
      4s    #3      bo    ada  1     20ms  40ms      lost: the link is broken
      4s    #3      bo    cy   1     20ms  40ms      still on its way when the set ended
      4s    #2      cy    bo   1     1s    40ms      still held back when the set ended

    bo played:
      bars  start  tempo  changes  patterns
      1-2   0s     120    -        (silence)

    ada, which failed, played:
      bars  start  tempo  changes  patterns
      1     0s     120    -        (silence)

    cy, which failed, played:
      bars  start  tempo  changes  patterns
      1-2   0s     120    -        (silence)

    2 laptops and 1 link failed, which is more than the set tolerates.
    Every working laptop played the same 2 bars.

    """

  expect play(set, "--trace") == CommandResult { exit_code: 4, stdout }
}

test "a trace shows why copies to and from a clock that jumped ahead are refused" with scenarios {
  set = """
    {pair}
    tolerate 1 laptop
    bars 4
    at 1s ada sets clock 2s
    at 1s ada plays drums bd
    at 1.2s ada sets clock 0s
    at 1.5s bo plays bass c2
    """

  stdout = """
    A change is safe 80ms after its stamp:
      40ms  for 1 failed laptop to pass it on
      40ms  for the slowest route after any tolerated failures
      0s    for the difference between two clocks

    Changes:
      #  from  stamp  safe after  played    change
      1  ada   3s     3.08s       nowhere   drums: bd
      2  bo    1.5s   1.58s       on bar 2  bass: c2

    Failures:
      1s  ada's clock went 2s ahead

    Messages:
      time   change  from  to   hops  age     deadline  result
      1.04s  #1      ada   bo   1     -1.96s  40ms      refused: stamped in the future
      1.54s  #2      bo    ada  1     40ms    40ms      refused: its bar has begun

    bo played:
      bars  start  tempo  changes  patterns
      1     0s     120    -        (silence)
      2-4   2s     120    #2       bass: c2

    ada, which failed, played:
      bars  start  tempo  changes  patterns
      1-2   0s     120    -        (silence)
      3-4   4s     120    #1       drums: bd

    1 laptop and 0 links failed, which is within what the set tolerates.
    Every working laptop played the same 4 bars.

    """

  expect play(set, "--trace") == CommandResult { exit_code: 0, stdout }
}

test "a copy leaves a living laptop after its lag, and takes as long as its link does" (seed: u64) {
  var rng = random.new(seed)
  set = random_set(edit rng)
  outcome = simulation.play_set(set, seed, is_traced: true) catch _ { return }
  check_journeys(set, outcome)
}

test "a trace has each copy once, however soon the set ends" (seed: u64) {
  var rng = random.new(seed), set = random_set(edit rng)
  set.bars = rng.between(1, 8)
  outcome = simulation.play_set(set, seed, is_traced: true) catch _ { return }
  check_each_copy_is_traced(set, outcome)
}

test "whatever befalls a lagging laptop, it only loses what it holds if it dies" (seed: u64) {
  var rng = random.new(seed), set = random_set(edit rng)
  set.bars = rng.between(1, 8)
  trouble_every_laptop(edit set, edit rng)
  outcome = simulation.play_set(set, seed, is_traced: true) catch _ { return }
  check_each_copy_is_traced(set, outcome)
  check_journeys(set, outcome)
  check_losses(set, outcome)

  // Laptops have no `==`, because of their proof-only field.
  untraced = simulation.play_set(set, seed)
  states = [untraced, outcome].map(run => run.laptops.map(it => {
    (it.id, it.timing, it.pending, it.booked, it.played, it.opening, it.next_bar_line, it.last_sent)
  }))

  expect states[0] == states[1]
}
