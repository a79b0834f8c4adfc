import cli
import io
import system
import ./driver
import ./network { Chance, Delay, Faults }
import ./script

// Runs a script of label changes and tagging on simulated replicas of an asset library.
data Options {
  file: cli.File?,
  seed: Int = 1,         // decides which faults happen
  delay: Delay = 3,      // the most ticks that a message takes
  loss: Chance = 10,     // percent of messages that are lost
  repeats: Chance = 10,  // percent of messages that arrive twice
  crashes: Chance = 5,   // percent chance that a node crashes in each round
}

Options is cli.Cli { file as "SCRIPT" }

fn report_error(exit_code: u8, message: Str) -> u8 {
  io.report(exit_code, "labels: {system.unquoted_line(message)}")
}

fn main() -> u8 {
  options = cli.read<Options>("labels") catch e { return cli.report(e) }
  input = io.reader_or_stdin(options.file?.path()).read_all() catch e {
    return report_error(2, "{e}")
  }

  text = input.utf8() else return report_error(2, "the script isn't UTF-8")
  parsed = script.parse(text) catch e { return report_error(2, "line {e.line}: {e.message}") }

  faults = Faults {
    max_delay: options.delay,
    loss: options.loss,
    repeats: options.repeats,
    crashes: options.crashes,
  }

  transcript = driver.run(parsed, faults, options.seed)
  io.with_stdout(add => add(transcript.text)) catch e {
    return report_error(3, "output was lost: {e}")
  }

  if transcript.has_refusals { 1 } else { 0 }
}
