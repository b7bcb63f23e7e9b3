// Runs the real main on a simulated machine. The tests in cases/ use these helpers too, and have a
// file for each subject.
import server/scenarios { CommandResult, run_command }

const examples = embed "../examples/"
const expected_outputs = embed "../test/expected/"
const readme: [u8] = embed "../README.md"

// The lines that many sets share.
pub const pair = """
  laptops ada bo
  link ada bo 40ms
  """

pub const chain = """
  laptops ada bo cy
  link ada bo 40ms
  link bo cy 40ms
  """

pub const triangle = """
  laptops ada bo cy
  link ada bo 40ms
  link ada cy 40ms
  link bo cy 40ms
  """

pub const pads_and_drop = """
  opening pads c e g
  scene drop hushes pads
  scene drop plays bass c2 c2
  scene drop sets tempo 150
  """

fn file_text(files: [(Str, [u8])], name: Str) -> Text {
  file = files.first_where(file => file.0 == name) else panic("there's no {name}")
  file.1.utf8_lossy()
}

pub fn example(name: Str) -> Text { file_text(examples, "{name}.set") }

// Runs one command on a new machine, whose disk has just these files.
pub fn run_tool(arguments: Str, input: [u8] = [], files: [(Str, [u8])] = []) -> CommandResult {
  var ending: CommandResult? = none
  scenarios.run(main, autostart: false, files: files, () => {
    ending = run_command(arguments, input: input)
  })

  ending else panic("the command has run")
}

pub fn play(set: [u8], options: Str = "") -> CommandResult { run_tool("- {options}", input: set) }

pub fn play_file(set: [u8], options: Str = "") -> CommandResult {
  run_tool("set {options}", files: [("set", set)])
}

pub fn refused(message: Str) -> CommandResult {
  CommandResult { exit_code: 2, stderr: "onthebar: {message}\n" }
}

test "each example plays as expected, from a file or standard input" with scenarios {
  (name, exit_code) = each(
    ("trio", 0),
    ("tempo", 0),
    ("mid-send", 0),
    ("nowhere", 0),
    ("drop", 0),
    ("call-off", 0),
    ("too-many", 1),
  )
  set = example(name)
  expected = CommandResult { exit_code, stdout: file_text(expected_outputs, "{name}.txt") }
  expect play_file(set) == expected
  expect play(set, "--seed 7") == expected
}

test "README.md shows its example's set and report as they are" {
  text = each(example("trio"), file_text(expected_outputs, "trio.txt"))
  expect readme.utf8_lossy().replace("\n    ", "\n").contains("\n\n{text}\n")
}

test "a pattern keeps its spaces, and a tab in it is shown as one" with scenarios {
  output = play("laptops ada\nopening d1 x  o\tx\nat 1s ada plays d2   play('x   o ') ").stdout
  expect output.contains("  on bar 2  d2: play('x   o ')\n")
  expect output.contains("  d1: x  o x | d2: play('x   o ')\n")
}

test "a set can't send escapes to the terminal" with scenarios {
  run = play("laptops a\u{1b}\nopening \u{1b} \u{1b}\nat 0s a\u{1b} plays \u{1b} \u{1b}")
  expect run.exit_code == 0 and not run.stdout.contains("\u{1b}")
}

test "plays a waltz whose tempos have fractions, and whose pattern has a #" with scenarios {
  set = """
    # A waltz, read from a file.
    laptops ada bo

    link ada bo 5ms to 40ms
    beats 3
    tempo 92.5
    bars 6
    opening drums bd ~ sn
    at 1s bo plays bass c2 # gain 0.8
    at 4s ada sets tempo 140.125
    at 8s ada hushes drums
    """

  stdout = """
    A change is safe 40ms after its stamp:
      0s    for 0 failed laptops to pass it on
      40ms  for the slowest route after any tolerated failures
      0s    for the difference between two clocks

    Changes:
      #  from  stamp  safe after  played    change
      1  bo    1s     1.04s       on bar 2  bass: c2 # gain 0.8
      2  ada   4s     4.04s       on bar 4  tempo 140.125
      3  ada   8s     8.04s       on bar 6  hush drums

    ada and bo played:
      bars  start      tempo    changes  patterns
      1     0s         92.5     -        drums: bd ~ sn
      2-3   1.945945s  92.5     #1       drums: bd ~ sn | bass: c2 # gain 0.8
      4-5   5.837835s  140.125  #2       drums: bd ~ sn | bass: c2 # gain 0.8
      6     8.406969s  140.125  #3       bass: c2 # gain 0.8

    Nothing failed.
    Every working laptop played the same 6 bars.

    """

  expect play_file(set, "--seed 7") == CommandResult { exit_code: 0, stdout }
}
