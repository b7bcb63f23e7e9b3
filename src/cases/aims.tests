// Changes that are aimed at a bar or a phrase.
import random
import server/scenarios { CommandResult }
import ../main { pair, play, triangle }
import ../music { Action }
import ../random_sets { random_set, trouble_every_laptop }
import ../simulation

test "an aimed change waits for its bar, though its sender dies" with scenarios {
  set = """
    {triangle}
    tolerate 1 laptop
    bars 20
    at 1s on bar 17 ada plays bass c2
    at 3s ada plays bass g1
    at 5s ada dies
    at 6s on bar 9 ada hushes bass
    at 7s on bar 6 bo sets tempo 140
    """

  stdout = """
    A change is safe 80ms after its stamp:
      40ms  for 1 failed laptop to pass it on
      40ms  for the slowest route after any tolerated failures
      0s    for the difference between two clocks

    Changes:
      #  from  stamp  safe after  aim     played      change
      1  ada   1s     1.08s       bar 17  on bar 17   bass: c2
      2  ada   3s     3.08s       -       on bar 3    bass: g1
      3  ada   -      -           bar 9   never sent  hush bass
      4  bo    7s     7.08s       bar 6   on bar 6    tempo 140

    Failures:
      5s  ada died

    bo and cy played:
      bars   start       tempo  changes  patterns
      1-2    0s          120    -        (silence)
      3-5    4s          120    #2       bass: g1
      6-16   10s         140    #4       bass: g1
      17-20  28.857135s  140    #1       bass: c2

    ada, which failed, played:
      bars  start  tempo  changes  patterns
      1-2   0s     120    -        (silence)
      3     4s     120    #2       bass: g1

    1 laptop and 0 links failed, which is within what the set tolerates.
    Every working laptop played the same 20 bars.

    """

  expect play(set) == CommandResult { exit_code: 0, stdout }
}

test "a change misses a bar that begins too soon for it" with scenarios {
  set = """
    {pair}
    bars 6
    at 0s on bar 1 ada plays pads c e g
    at 1.959999s on bar 2 ada plays bass c2
    at 1.96s on bar 2 bo plays drums bd
    at 3s on bar 7 bo hushes bass
    at 3s on bar 6 bo plays lead e4
    at 11s on bar 6 ada hushes lead
    """

  stdout = """
    A change is safe 40ms after its stamp:
      0s    for 0 failed laptops to pass it on
      40ms  for the slowest route after any tolerated failures
      0s    for the difference between two clocks

    Changes:
      #  from  stamp      safe after  aim    played       change
      1  ada   0s         40ms        bar 1  missed       pads: c e g
      2  ada   1.959999s  1.999999s   bar 2  on bar 2     bass: c2
      3  bo    1.96s      2s          bar 2  missed       drums: bd
      4  bo    3s         3.04s       bar 7  no bar left  hush bass
      5  bo    3s         3.04s       bar 6  on bar 6     lead: e4
      6  ada   11s        11.04s      bar 6  missed       hush lead

    ada and bo played:
      bars  start  tempo  changes  patterns
      1     0s     120    -        (silence)
      2-5   2s     120    #2       bass: c2
      6     10s    120    #5       bass: c2 | lead: e4

    Nothing failed.
    Every working laptop played the same 6 bars.

    """

  expect play(set) == CommandResult { exit_code: 0, stdout }
}

test "a tempo change that its sender hadn't heard of makes a change miss" with scenarios {
  set = """
    laptops ada on
    link ada on 300ms
    bars 6
    beats 1
    tempo 60
    at 600ms on sets tempo 600
    at 850ms on bar 3 ada plays bass c2
    at 850ms on bar 4 ada plays drums bd
    at 860ms on bar 5 on hushes drums
    """

  stdout = """
    A change is safe 300ms after its stamp:
      0s     for 0 failed laptops to pass it on
      300ms  for the slowest route after any tolerated failures
      0s     for the difference between two clocks

    Changes:
      #  from  stamp  safe after  aim    played    change
      1  on    600ms  900ms       -      on bar 2  tempo 600
      2  ada   850ms  1.15s       bar 3  missed    bass: c2
      3  ada   850ms  1.15s       bar 4  on bar 4  drums: bd
      4  on    860ms  1.16s       bar 5  on bar 5  hush drums

    ada and on played:
      bars  start  tempo  changes  patterns
      1     0s     60     -        (silence)
      2-3   1s     600    #1       (silence)
      4     1.2s   600    #3       drums: bd
      5-6   1.3s   600    #4       (silence)

    Nothing failed.
    Every working laptop played the same 6 bars.

    """

  expect play(set) == CommandResult { exit_code: 0, stdout }
}

test "a change waits for the first safe phrase" with scenarios {
  set = """
    {pair}
    bars 9
    phrase 3
    at 0s on phrase ada plays bass c2
    at 1s ada plays pads c e g
    at 5.959999s on phrase bo sets tempo 240
    at 5.96s on phrase bo plays drums bd
    at 9s on phrase ada hushes bass
    """

  stdout = """
    A change is safe 40ms after its stamp:
      0s    for 0 failed laptops to pass it on
      40ms  for the slowest route after any tolerated failures
      0s    for the difference between two clocks

    Changes:
      #  from  stamp      safe after  aim     played       change
      1  ada   0s         40ms        phrase  on bar 4     bass: c2
      2  ada   1s         1.04s       -       on bar 2     pads: c e g
      3  bo    5.959999s  5.999999s   phrase  on bar 4     tempo 240
      4  bo    5.96s      6s          phrase  on bar 7     drums: bd
      5  ada   9s         9.04s       phrase  no bar left  hush bass

    ada and bo played:
      bars  start  tempo  changes  patterns
      1     0s     120    -        (silence)
      2-3   2s     120    #2       pads: c e g
      4-6   6s     240    #1 #3    pads: c e g | bass: c2
      7-9   9s     240    #4       pads: c e g | bass: c2 | drums: bd

    Nothing failed.
    Every working laptop played the same 9 bars.

    """

  expect play(set) == CommandResult { exit_code: 0, stdout }
}

test "whatever fails, each copy fares just as it would with no aim" (seed: u64) {
  var rng = random.new(seed), set = random_set(edit rng)
  if each(false, true) { trouble_every_laptop(edit set, edit rng) }

  // With no tempo changes, the aims can't move a bar line.
  var unaimed = copy set
  for index, edit cue in set.cues {
    :perform(id, _, aim) = copy cue.event else continue
    cue.event = :perform(id, Action.single(:hush("part0")), aim)
    unaimed.cues[index].event = :perform(id, Action.single(:hush("part0")), :unaimed)
  }

  outcome = simulation.play_set(set, seed, is_traced: true) catch _ { return }
  expect outcome.deliveries == simulation.play_set(unaimed, seed, is_traced: true).deliveries
}
