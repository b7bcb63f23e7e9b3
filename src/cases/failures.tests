// How failures are reported, and the exit code when there are too many.
import server/scenarios { CommandResult }
import ../main { play }

test "one failure too many, of any kind, exits with 4" with scenarios {
  (trouble, kind) = each(
    ("ada dies", "laptop"),
    ("ada dies mid-send", "laptop"),
    ("ada lags 1us", "laptop"),
    ("ada sets clock -1us", "laptop"),
    ("link bo cy breaks", "link"),
    ("link bo cy lags 1us", "link"),
  )

  tolerated = each("laptop", "link")
  run = play("""
    laptops ada bo cy
    link ada bo 1ms
    link bo cy 1ms
    link cy ada 1ms
    tolerate 1 {tolerated}
    at 1s {trouble}
    at 1s ada plays drums bd
    """)

  expect run.exit_code == if kind == tolerated { 0 } else { 4 }
}

test "describes a set in which everything fails" with scenarios {
  output = play("""
    laptops ada bo cy
    link ada bo 1ms
    link bo cy 1ms
    at 0s ada dies
    at 1s bo sets clock -1ms
    at 1s cy sets clock +2ms
    at 2s link ada bo lags 3ms
    at 3s bo dies mid-send
    at 3s bo hushes drums
    """).stdout

  expect output.contains("  1  bo    2.999s  3.001s      -       hush drums\n")
  expect output.contains("""
    Failures:
      0s  ada died
      1s  bo's clock went 1ms behind
      1s  cy's clock went 2ms ahead
      2s  the link ada-bo slowed by 3ms
      3s  bo died mid-send, with a copy on its way to nobody

    ada, which failed, played:
      nothing
    """)

  expect output.ends_with("""
    3 laptops and 1 link failed, which is more than the set tolerates.
    No laptop kept working.

    """)
}

test "a set in which every laptop dies isn't a success" with scenarios {
  set = """
    laptops ada
    at 1s ada dies
    """

  stdout = """
    A change is safe 0s after its stamp:
      0s  for 0 failed laptops to pass it on
      0s  for the slowest route after any tolerated failures
      0s  for the difference between two clocks

    Failures:
      1s  ada died

    ada, which failed, played:
      bars  start  tempo  changes  patterns
      1     0s     120    -        (silence)

    1 laptop and 0 links failed, which is more than the set tolerates.
    No laptop kept working.

    """

  expect play(set) == CommandResult { exit_code: 4, stdout }
}

test "a late death that hides a split doesn't make the set a success" with scenarios {
  set = """
    laptops ada bo
    link ada bo 10ms
    at 0.5s link ada bo breaks
    at 1s ada plays drums bd sn
    at 15.9s bo dies
    """

  stdout = """
    A change is safe 10ms after its stamp:
      0s    for 0 failed laptops to pass it on
      10ms  for the slowest route after any tolerated failures
      0s    for the difference between two clocks

    Changes:
      #  from  stamp  safe after  played    change
      1  ada   1s     1.01s       on bar 2  drums: bd sn

    Failures:
      500ms  the link ada-bo broke
      15.9s  bo died

    ada played:
      bars  start  tempo  changes  patterns
      1     0s     120    -        (silence)
      2-8   2s     120    #1       drums: bd sn

    bo, which failed, played:
      bars  start  tempo  changes  patterns
      1-8   0s     120    -        (silence)

    1 laptop and 1 link failed, which is more than the set tolerates.
    Every working laptop played the same 8 bars.

    """

  expect play(set) == CommandResult { exit_code: 4, stdout }
}
