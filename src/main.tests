// These tests run the real main on a simulated machine.
import server/scenarios { CommandResult, run_command, write_file }

const tempo_set: [u8] = embed "../examples/tempo.set"
const tempo_output: [u8] = embed "../test/expected/tempo.txt"

fn with_tool(scene: fn()) { scenarios.run(main, autostart: false, scene) }

fn play(set: [u8], options: Str = "") -> CommandResult {
  write_file("set", set)
  run_command("set {options}")
}

fn refused(message: Str) -> CommandResult {
  CommandResult { exit_code: 2, stderr: "onthebar: {message}\n" }
}

test "prints what each laptop played, from a file or standard input" with scenarios {
  with_tool(() => {
    expected = CommandResult { stdout: tempo_output.utf8_lossy() }
    expect play(tempo_set) == expected
    expect run_command("- --seed 7", input: tempo_set.utf8_lossy()) == expected
  })
}

test "says which changes came too late for the set" with scenarios {
  with_tool(() => {
    output = play("laptops ada\nbars 1\nat 1s ada hushes a\nat 3s ada hushes b").stdout
    expect output.contains("1s          after the set  hush a\n")
    expect output.contains("-           never sent     hush b\n")
    expect output.contains("(silence)")
  })
}

test "a set can't send escapes to the terminal" with scenarios {
  with_tool(() => {
    run = play("laptops a\u{1b}\nopening \u{1b} \u{1b}\nat 0s a\u{1b} plays \u{1b} \u{1b}")
    expect run.exit_code == 0 and not run.stdout.contains("\u{1b}")
  })
}

test "refuses a set that can't be read, or can't be made safe" with scenarios {
  with_tool(() => {
    expect run_command("x") == refused(`"x": no such file or folder`)
    expect play([0xff]) == refused("the set isn't UTF-8 text")
    expect play("laptops ada\nsolo") == refused(`line 2: can't make sense of "solo"`)
    expect play("laptops ada bo") == refused("no bar is safe, since ada has no route to bo")
    expect play("""
      laptops ada bo cy
      link ada bo 1ms
      link bo cy 1ms
      link cy ada 1ms
      tolerate 1 laptop
      tolerate 1 link
      """)
      == refused("no bar is safe, since without cy and the link ada-bo, ada has no route to bo")
  })
}
