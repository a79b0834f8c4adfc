// These tests run the real main on a simulated machine.
import server/scenarios { CommandResult, run_command, write_file }

const rebrand: Str = embed "../examples/rebrand.txt"
const rebrand_output: Str = embed "../examples/rebrand.out"
const folders: Str = embed "../examples/folders.txt"
const folders_output: Str = embed "../examples/folders.out"

fn with_tool(scene: fn()) {
  scenarios.run(main, autostart: false, files: [("rebrand", rebrand)], scene)
}

// Runs the tool with the script as its standard input.
pub fn run_script(input: Str, options: Str = "") -> CommandResult {
  var outcome = CommandResult {}
  with_tool(() => { outcome = run_command(options, input: input) })
  outcome
}

test "the example has the same outcome on a good network and a bad one" with scenarios {
  options = each(
    "",
    "--loss 0 --repeats 0 --crashes 0",
    "--seed 7 --delay 20 --loss 70 --repeats 70 --crashes 70",
  )
  with_tool(() => {
    expect run_command("rebrand {options}") == CommandResult { stdout: rebrand_output }
  })
}

test "the example of folders prints what README.md shows" with scenarios {
  expect_result(folders, CommandResult { stdout: folders_output })
}

test "each option reaches the simulation" with scenarios {
  input = "nodes a b c\nwait 10000\nnetwork"
  faults = Faults { max_delay: 7, loss: 20, repeats: 40, crashes: 60 }
  stdout = driver.run(script.parse(input), faults, 9).text
  with_tool(() => {
    expect run_command("--seed 9 --delay 7 --loss 20 --repeats 40 --crashes 60", input: input)
      == CommandResult { stdout }
  })
}

test "a refused command is noted, and the script goes on" with scenarios {
  input = """
    nodes a b
    a: create Home
    b: tag pan.jpg Home
    crash a
    a: tag pan.jpg Home
    a: show
    b: review
    network
    """
  stdout = """
    line 3 refused: no label is known as Home
    line 5 refused: a is down
    line 6 refused: a is down
    b: review
      (none)
    network at tick 0
      a: down, 1 change
      b: up, 0 changes
      messages: 1 sent, 0 lost, 0 repeated
      crashes: 1

    """
  with_tool(() => {
    expect run_command("--loss 0 --repeats 0", input: input)
      == CommandResult { exit_code: 1, stdout }
  })
}

test "nothing runs if the script or an option is wrong" with scenarios {
  with_tool(() => {
    expect run_command("", input: "nodes a\na: show\nb: show")
      == CommandResult { exit_code: 2, stderr: "labels: line 3: no node is called b\n" }
    expect run_command("x")
      == CommandResult { exit_code: 2, stderr: "labels: \"x\": no such file or folder\n" }
    write_file("binary", [255])
    expect run_command("binary")
      == CommandResult { exit_code: 2, stderr: "labels: the script isn't UTF-8\n" }
    expect run_command("rebrand --loss 100").exit_code == 2
  })
}

const no_faults = "--delay 1 --loss 0 --repeats 0 --crashes 0"

fn expect_result(input: Str, expected: CommandResult, options: Str = "") {
  with_tool(() => { expect run_command(options, input: input) == expected })
}

test "a script is wrong if a folder doesn't end in a slash" with scenarios {
  input = """
    nodes paris
    paris: create Home
    paris: split Home into Kitchen Garden
    paris: review
    paris: decide cook Home as Kitchen
    """
  expect_result(input, CommandResult {
    exit_code: 2,
    stderr: "labels: line 5: a folder has to end in /\n",
  })
}

test "a script is wrong if it drops two labels on one line" with scenarios {
  input = """
    nodes paris
    paris: create Pilot
    paris: vocabulary
    paris: drop Pilot Trial
    """
  expect_result(input, CommandResult {
    exit_code: 2,
    stderr: "labels: line 4: expected NODE: drop LABEL\n",
  })
}

test "after a crash, a name still means the label that the node has shown" with scenarios {
  input = """
    nodes paris tokyo
    paris: create Spark
    sync
    paris: rename Spark to Bolt
    paris: create Spark
    wait 1
    tokyo: search Spark
    crash tokyo
    restart tokyo
    tokyo: tag new.png Spark
    sync
    paris: vocabulary
    """
  stdout = """
    tokyo: search
      Spark: 0 files
    paris: vocabulary
      Bolt (@paris.1, formerly Spark): 0 files
      Spark (@paris.3): 1 file
        new.png

    """
  expect_result(input, CommandResult { stdout }, options: no_faults)
}

test "a crash forgets neither a search that was printed nor the reason for a refusal"
    with scenarios {
  input = """
    nodes paris tokyo
    paris: create A
    paris: create B
    sync
    paris: tag f.jpg A
    paris: save s as A
    wait 1
    tokyo: searches
    crash tokyo
    restart tokyo
    tokyo: save s as B
    sync
    paris: searches
    wait 1
    paris: create C
    wait 1
    tokyo: create C
    crash tokyo
    restart tokyo
    tokyo: tag g.jpg C
    sync
    paris: search C
    """
  stdout = """
    tokyo: searches
      s = A: 1 file
        f.jpg
    paris: searches
      s = B: 0 files
    line 17 refused: a label is already called C
    paris: search
      C: 1 file
        g.jpg

    """
  expect_result(input, CommandResult { exit_code: 1, stdout }, options: no_faults)
}

test "a partitioned node passes on the news of one that has since crashed" with scenarios {
  input = """
    nodes paris tokyo lima
    paris: create Home
    sync
    partition tokyo lima
    tokyo: tag pan.jpg Home
    sync
    lima: search Home
    paris: search Home
    crash tokyo
    tokyo: tag wok.jpg Home
    tokyo: review
    online lima
    sync
    paris: search Home
    paris: combine Home home into House
    paris: split Home into Kitchen
    """
  stdout = """
    lima: search
      Home: 1 file
        pan.jpg
    paris: search
      Home: 0 files
    line 10 refused: tokyo is down
    line 11 refused: tokyo is down
    paris: search
      Home: 1 file
        pan.jpg
    line 15 refused: that takes two or more labels, all different
    line 16 refused: that takes two or more labels, all different

    """
  expect_result(input, CommandResult { exit_code: 1, stdout })
}

test "the network's report puts nothing on a node's disk" with scenarios {
  input = """
    nodes paris tokyo
    paris: create Home
    wait 1
    network
    crash tokyo
    paris: tag pan.jpg Home
    network
    """
  stdout = """
    network at tick 1
      paris: up, 1 change
      tokyo: up, 1 change
      messages: 1 sent, 0 lost, 0 repeated
      crashes: 0
    network at tick 1
      paris: up, 2 changes
      tokyo: down, 0 changes
      messages: 2 sent, 1 lost, 0 repeated
      crashes: 1

    """
  expect_result(input, CommandResult { stdout }, options: no_faults)
}
