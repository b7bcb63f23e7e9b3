// Runs the real main on a simulated machine. The tests in cases/ use these helpers too, and have a
// file for each subject.
import server/scenarios { CommandResult, run_command }

const examples = embed "../examples/"
const expected_outputs = embed "../test/expected/"

// The lines that many sets share.
pub const pair = """
  laptops ada bo
  link ada bo 40ms
  """

pub const chain = """
  laptops ada bo cy
  link ada bo 40ms
  link bo cy 40ms
  """

pub const triangle = """
  laptops ada bo cy
  link ada bo 40ms
  link ada cy 40ms
  link bo cy 40ms
  """

pub const pads_and_drop = """
  opening pads c e g
  scene drop hushes pads
  scene drop plays bass c2 c2
  scene drop sets tempo 150
  """

fn file_text(files: [(Str, [u8])], name: Str) -> Text {
  file = files.first_where(file => file.0 == name) else panic("there's no {name}")
  file.1.utf8_lossy()
}

pub fn example(name: Str) -> Text { file_text(examples, "{name}.set") }

// Runs one command on a new machine, whose disk has just these files.
pub fn run_tool(arguments: Str, input: [u8] = [], files: [(Str, [u8])] = []) -> CommandResult {
  var ending: CommandResult? = none
  scenarios.run(main, autostart: false, files: files, () => {
    ending = run_command(arguments, input: input)
  })

  ending else panic("the command has run")
}

pub fn play(set: [u8], options: Str = "") -> CommandResult { run_tool("- {options}", input: set) }

pub fn play_file(set: [u8], options: Str = "") -> CommandResult {
  run_tool("set {options}", files: [("set", set)])
}

pub fn refused(message: Str) -> CommandResult {
  CommandResult { exit_code: 2, stderr: "onthebar: {message}\n" }
}

test "each example plays as expected, from a file or standard input" with scenarios {
  (name, exit_code) = each(
    ("tempo", 0),
    ("mid-send", 0),
    ("nowhere", 0),
    ("drop", 0),
    ("call-off", 0),
    ("too-many", 1),
  )
  set = example(name)
  expected = CommandResult { exit_code, stdout: file_text(expected_outputs, "{name}.txt") }
  expect play_file(set) == expected
  expect play(set, "--seed 7") == expected
}

test "says which changes came too late for the set" with scenarios {
  // The first is still on its way to bo when the set ends.
  output = play("""
    {pair}
    bars 1
    at 1.99s ada hushes a
    at 3s ada hushes b
    """).stdout

  expect output.contains("  1  ada   1.99s  2.03s       no bar left  hush a\n")
  expect output.contains("  2  ada   -      -           never sent   hush b\n")
  expect output.contains("(silence)")
}

test "a pattern keeps its spaces, and a tab in it is shown as one" with scenarios {
  output = play("laptops ada\nopening d1 x  o\tx\nat 1s ada plays d2   play('x   o ') ").stdout
  expect output.contains("  on bar 2  d2: play('x   o ')\n")
  expect output.contains("  d1: x  o x | d2: play('x   o ')\n")
}

test "a set can't send escapes to the terminal" with scenarios {
  run = play("laptops a\u{1b}\nopening \u{1b} \u{1b}\nat 0s a\u{1b} plays \u{1b} \u{1b}")
  expect run.exit_code == 0 and not run.stdout.contains("\u{1b}")
}

test "a laptop whose clock jumps past its last bar still sends what it holds" with scenarios {
  set = """
    laptops ada bo
    link ada bo 10ms
    clock error 10ms
    tolerate 1 laptop
    at 0s ada lags 15ms
    at 1s ada plays drums bd sn
    at 1.01s ada sets clock +20s
    """

  stdout = """
    A change is safe 60ms after its stamp:
      30ms  for 1 failed laptop to pass it on
      10ms  for the slowest route after any tolerated failures
      20ms  for the difference between two clocks

    Changes:
      #  from  stamp  safe after  played    change
      1  ada   1s     1.06s       on bar 2  drums: bd sn

    Failures:
      0s     ada began to send 15ms late
      1.01s  ada's clock went 20s ahead

    bo played:
      bars  start  tempo  changes  patterns
      1     0s     120    -        (silence)
      2-8   2s     120    #1       drums: bd sn

    ada, which failed, played:
      bars  start  tempo  changes  patterns
      1     0s     120    -        (silence)
      2-8   2s     120    #1       drums: bd sn

    1 laptop and 0 links failed, which is within what the set tolerates.
    Every working laptop played the same 8 bars.

    """

  expect play(set) == CommandResult { exit_code: 0, stdout }
}

test "lists a death that a tempo change left after the set's end" with scenarios {
  set = """
    {pair}
    at 1s ada sets tempo 240
    at 10s bo dies
    """

  stdout = """
    A change is safe 40ms after its stamp:
      0s    for 0 failed laptops to pass it on
      40ms  for the slowest route after any tolerated failures
      0s    for the difference between two clocks

    Changes:
      #  from  stamp  safe after  played    change
      1  ada   1s     1.04s       on bar 2  tempo 240

    Never happened:
      10s  bo dies

    ada and bo played:
      bars  start  tempo  changes  patterns
      1     0s     120    -        (silence)
      2-8   2s     240    #1       (silence)

    Nothing failed.
    Every working laptop played the same 8 bars.

    """

  expect play(set) == CommandResult { exit_code: 0, stdout }
}

test "lists each kind of trouble that never happened, as it was written" with scenarios {
  set = """
    {triangle}
    clock error 5ms
    tolerate 1 laptop
    at 20s link cy   bo lags 0.25s
    at 20s bo sets clock 2ms
    at 0s bo sets clock -3ms
    at 0.5s ada dies mid-send reaching cy
    at 1s ada dies mid-send reaching bo
    at 3s ada plays drums bd sn
    at 4s ada lags 200ms
    at 5s cy dies mid-send
    """

  stdout = """
    A change is safe 100ms after its stamp:
      50ms  for 1 failed laptop to pass it on
      40ms  for the slowest route after any tolerated failures
      10ms  for the difference between two clocks

    Changes:
      #  from  stamp  safe after  played    change
      1  ada   3s     3.1s        on bar 3  drums: bd sn

    Failures:
      3s  ada died mid-send, with a copy on its way to bo

    Never happened:
      500ms  ada dies mid-send reaching cy
      4s     ada lags 200ms
      5s     cy dies mid-send
      20s    link cy bo lags 0.25s
      20s    bo sets clock 2ms

    Messages:
      time   change  from  to   hops  age    deadline  result
      3.04s  #1      ada   bo   1     37ms   50ms      accepted
      3.08s  #1      bo    cy   2     80ms   100ms     accepted
      3.12s  #1      cy    ada  3     120ms  150ms     lost: the receiver is dead

    bo and cy played:
      bars  start  tempo  changes  patterns
      1-2   0s     120    -        (silence)
      3-8   4s     120    #1       drums: bd sn

    ada, which failed, played:
      bars  start  tempo  changes  patterns
      1-2   0s     120    -        (silence)

    1 laptop and 0 links failed, which is within what the set tolerates.
    Every working laptop played the same 8 bars.

    """

  expect play(set, "--trace") == CommandResult { exit_code: 0, stdout }
}

test "a failed laptop's slow clock doesn't keep the set open" with scenarios {
  set = """
    {pair}
    tolerate 1 laptop
    at 1s ada sets clock -10s
    at 20s bo dies
    """

  stdout = """
    A change is safe 80ms after its stamp:
      40ms  for 1 failed laptop to pass it on
      40ms  for the slowest route after any tolerated failures
      0s    for the difference between two clocks

    Failures:
      1s  ada's clock went 10s behind

    Never happened:
      20s  bo dies

    bo played:
      bars  start  tempo  changes  patterns
      1-8   0s     120    -        (silence)

    ada, which failed, played:
      bars  start  tempo  changes  patterns
      1-8   0s     120    -        (silence)

    1 laptop and 0 links failed, which is within what the set tolerates.
    Every working laptop played the same 8 bars.

    """

  expect play(set) == CommandResult { exit_code: 0, stdout }
}

test "a failed laptop that missed a tempo change plays out its bars after the set's end"
    with scenarios {
  set = """
    {triangle}
    tolerate 2 laptops
    at 0.1s on bar 7 bo plays bass c2
    at 0.5s ada sets clock 200ms
    at 1s bo sets tempo 240
    at 9s cy dies
    at 9.000001s link ada bo breaks
    at 10s ada plays drums bd
    at 12s bo dies
    """

  stdout = """
    A change is safe 120ms after its stamp:
      80ms  for 2 failed laptops to pass it on
      40ms  for the slowest route after any tolerated failures
      0s    for the difference between two clocks

    Changes:
      #  from  stamp  safe after  aim    played      change
      1  bo    100ms  220ms       bar 7  on bar 7    bass: c2
      2  bo    1s     1.12s       -      on bar 2    tempo 240
      3  ada   -      -           -      never sent  drums: bd

    Failures:
      500ms  ada's clock went 200ms ahead
      9s     cy died

    Never happened:
      9.000001s  link ada bo breaks
      12s        bo dies

    bo played:
      bars  start  tempo  changes  patterns
      1     0s     120    -        (silence)
      2-6   2s     240    #2       (silence)
      7-8   7s     240    #1       bass: c2

    ada, which failed, played:
      bars  start  tempo  changes  patterns
      1-6   0s     120    -        (silence)
      7-8   12s    120    #1       bass: c2

    cy, which failed, played:
      bars  start  tempo  changes  patterns
      1     0s     120    -        (silence)
      2-6   2s     240    #2       (silence)
      7-8   7s     240    #1       bass: c2

    2 laptops and 0 links failed, which is within what the set tolerates.
    Every working laptop played the same 8 bars.

    """

  expect play(set) == CommandResult { exit_code: 0, stdout }
}

test "with no laptop working, the set goes on until the living have finished" with scenarios {
  set = """
    {pair}
    tolerate 1 laptop
    at 1s ada sets clock -10s
    at 5s bo dies
    at 19s ada plays bass c2
    at 23s ada dies
    at 24s link ada bo breaks
    """

  stdout = """
    A change is safe 80ms after its stamp:
      40ms  for 1 failed laptop to pass it on
      40ms  for the slowest route after any tolerated failures
      0s    for the difference between two clocks

    Changes:
      #  from  stamp  safe after  played  change
      1  ada   9s     9.08s       -       bass: c2

    Failures:
      1s   ada's clock went 10s behind
      5s   bo died
      23s  ada died

    Never happened:
      24s  link ada bo breaks

    ada, which failed, played:
      bars  start  tempo  changes  patterns
      1-5   0s     120    -        (silence)
      6-7   10s    120    #1       bass: c2

    bo, which failed, played:
      bars  start  tempo  changes  patterns
      1-3   0s     120    -        (silence)

    2 laptops and 0 links failed, which is more than the set tolerates.
    No laptop kept working.

    """

  expect play(set) == CommandResult { exit_code: 4, stdout }
}
