// The tests in this folder run scripts through the real main, with a file for each feature. No time
// passes between commands, so offices act without knowledge of each other until a sync or a wait.
import server/scenarios { CommandResult }
import ../main { run_script }

pub const no_faults = "--delay 1 --loss 0 --repeats 0 --crashes 0"
pub const storm = "--delay 5 --loss 40 --repeats 40 --crashes 30"

// Expects a whole script to print just these lines.
pub fn expect_output(script: Str, output: Str, exit_code: Int = 0, options: Str = "") {
  expect run_script(script, options) == CommandResult { exit_code, stdout: "{output}\n" }
}

// Runs the commands in several storms, on nodes x, y and z that all know the labels A, B and C.
// Expects no refusals, and that after a sync each node's report has just these lines.
pub fn expect_everywhere(commands: Str, report: Str, output: Str) {
  setup = "nodes x y z\nx: create A\nx: create B\nx: create C\nsync"
  for node in ["x", "y", "z"] {
    script = "{setup}\n{commands}\nsync\n{node}: {report}"
    section = "{node}: {report}\n{output}".replace("\n", "\n  ")
    for seed in 0..5 {
      expect_output(script, section, options: "{storm} --seed {seed}")
    }
  }
}
