// The command itself, on a simulated machine: its examples, its options and its exit codes. The
// scripts for each feature are in features/.
import server/scenarios { CommandResult, run_command, write_file }

with scenarios

const readme: Str = embed "../README.md"
const first: Str = embed "../examples/first.txt"
const first_output: Str = embed "../examples/first.out"
const rebrand: Str = embed "../examples/rebrand.txt"
const rebrand_output: Str = embed "../examples/rebrand.out"
const folders: Str = embed "../examples/folders.txt"
const folders_output: Str = embed "../examples/folders.out"

fn with_tool(scene: fn()) {
  scenarios.run(main, autostart: false, files: [("rebrand", rebrand)], scene)
}

// Runs the tool with the script as its standard input.
pub fn run_script(input: Str, options: Str = "") -> CommandResult {
  var outcome = CommandResult {}
  with_tool(() => { outcome = run_command(options, input: input) })
  outcome
}

test "the example has the same outcome on a good network and a bad one" {
  options = each(
    "",
    "--loss 0 --repeats 0 --crashes 0",
    "--seed 7 --delay 20 --loss 70 --repeats 70 --crashes 70",
  )
  with_tool(() => {
    expect run_command("rebrand {options}") == CommandResult { stdout: rebrand_output }
  })
}

test "the scripts in README.md print what it shows" {
  (input, stdout) = each((first, first_output), (folders, folders_output))
  expect run_script(input) == CommandResult { stdout }

  shown = readme.replace("\n    ", "\n")
  expect shown.contains(input) and shown.contains(stdout)
}

test "each option reaches the simulation" {
  input = "nodes a b c\nwait 10000\nnetwork"
  faults = Faults { max_delay: 7, loss: 20, repeats: 40, crashes: 60 }
  stdout = driver.run(script.parse(input), faults, 9).text
  expect run_script(input, "--seed 9 --delay 7 --loss 20 --repeats 40 --crashes 60")
    == CommandResult { stdout }
}

test "a refused command is noted, and the script goes on" {
  input = """
    nodes a b
    a: create Home
    b: tag pan.jpg Home
    crash a
    a: tag pan.jpg Home
    a: show
    b: review
    network
    """
  stdout = """
    line 3 refused: no label is known as Home
    line 5 refused: a is down
    line 6 refused: a is down
    b: review
      (none)
    network at tick 0
      a: down, 1 change
      b: up, 0 changes
      messages: 1 sent, 0 lost, 0 repeated
      crashes: 1

    """
  expect run_script(input, "--loss 0 --repeats 0") == CommandResult { exit_code: 1, stdout }
}

test "nothing runs if the script or an option is wrong" {
  with_tool(() => {
    expect run_command("", input: "nodes a\na: show\nb: show")
      == CommandResult { exit_code: 2, stderr: "labels: line 3: no node is called b\n" }
    expect run_command("x")
      == CommandResult { exit_code: 2, stderr: "labels: \"x\": no such file or folder\n" }
    write_file("binary", [255])
    expect run_command("binary")
      == CommandResult { exit_code: 2, stderr: "labels: the script isn't UTF-8\n" }
    expect run_command("rebrand --loss 100").exit_code == 2
  })
}

test "a script is wrong if a folder doesn't end in a slash" {
  input = """
    nodes paris
    paris: create Home
    paris: split Home into Kitchen Garden
    paris: review
    paris: decide cook Home as Kitchen
    """
  expect run_script(input)
    == CommandResult { exit_code: 2, stderr: "labels: line 5: a folder has to end in /\n" }
}

test "a script is wrong if it drops two labels on one line" {
  input = """
    nodes paris
    paris: create Pilot
    paris: vocabulary
    paris: drop Pilot Trial
    """
  expect run_script(input)
    == CommandResult { exit_code: 2, stderr: "labels: line 4: expected NODE: drop LABEL\n" }
}
