// Offices that act at the same time. No time passes between commands, so those that have no sync
// between them are made without knowledge of each other.
import ./script { parse }

const storm = Faults { max_delay: 5, loss: 40, repeats: 40, crashes: 30 }

// Runs the commands on nodes that all know A, B and C. Then expects each node to show these lines.
fn expect_outcome(commands: [Str], view: Str, lines: [Text]) {
  setup = "nodes x y z\nx: create A\nx: create B\nx: create C\nsync"
  for node in ["x", "y", "z"] {
    script = parse("{setup}\n{commands.join("\n")}\nsync\n{node}: {view}")
    for seed in 0..5 {
      expect run(script, storm, seed) == Transcript { text: section("{node}: {view}", lines) }
    }
  }
}

test "offline nodes are alone, and partitioned ones are together" {
  (event, count) = each(("offline", "0 changes"), ("partition", "1 change"))
  text = run(parse("nodes x y z\n{event} x y\nx: create A\nsync\nnetwork"), storm, 1).text
  expect text.contains("y: up, {count}\n  z: up, 0 changes")
}

test "news arrives during a wait, and not before" {
  script = parse("nodes x y\nx: create A\ny: tag f A\nwait 1\ny: tag f A")
  expect run(script, Faults {}, 1).text == "line 3 refused: no label is known as A\n"
}

test "a random crash doesn't take back a label that a node has shown" {
  script = parse("""
    nodes x y
    x: create Spark
    sync
    x: rename Spark to Bolt
    x: create Spark
    wait 5
    y: vocabulary
    wait 1
    y: tag f Spark
    sync
    y: search Spark
    """)
  faults = Faults { max_delay: 3, loss: 10, repeats: 10, crashes: 5 }
  for seed in 1..=100 {
    text = run(script, faults, seed).text
    if text.contains("Spark (@x.3)") { expect text.contains("Spark: 1 file") }
  }
}
