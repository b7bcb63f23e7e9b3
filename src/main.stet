// onthebar SET [--seed N] [--trace]
import cli
import io
import system
import ./guarantees { is_damage_of, played_alike }
import ./network { Damage, Partition }
import ./report { Report }
import ./setlist { Mistake }
import ./simulation

// Simulates a live-coded set, and prints what each laptop played.
data Options {
  set: cli.FileOrDash,  // the set's file, or - for standard input
  seed: u64 = 1,        // chooses each message's delay
  trace: Bool,          // also list every message, and what became of it
}

Options is cli.Cli { set as "SET" }

const laptops_split: u8 = 1
const bad_input: u8 = 2
const lost_output: u8 = 3
const beyond_tolerance: u8 = 4

fn complain(exit_code: u8, message: Str) -> u8 {
  io.report(exit_code, "onthebar: {system.unquoted_line(message)}")
}

fn main() -> u8 {
  // Rule 6: a set only passes if the promise covers it, and was kept.
  claim if succeeds and result == 0 {
    every simulation.play_set(played, _, _) returned ending {
      any damage: Damage {
        is_damage_of(damage, ending.failures)
          and damage.is_within(played.tolerance)
          and played_alike(ending.laptops, damage, played.bars)
      }
    }
  }

  options = cli.read<Options>("onthebar") catch e { return cli.report(e) }
  bytes = io.reader_or_stdin(options.set.path()).read_all() catch e {
    return complain(bad_input, "{e}")
  }

  text = bytes.utf8() else return complain(bad_input, "the set isn't UTF-8 text")
  set = setlist.parse(text) catch Mistake { message } { return complain(bad_input, message) }
  outcome = simulation.play_set(set, options.seed, is_traced: options.trace) catch Partition(cut) {
    return complain(bad_input, report.explain_partition(set, cut))
  }

  summary = Report(set, outcome)
  io.with_stdout(add => add(summary.text())) catch e {
    return complain(lost_output, "the output is incomplete: {e.text()}")
  }

  if summary.verdict.first_split_bar is not none { return laptops_split }
  if summary.is_within_tolerance() { 0 } else { beyond_tolerance }
}
