// Offices that act at the same time. No time passes between commands, so those that have no sync
// between them are made without knowledge of each other.
import ./script { parse }

const storm = Faults { max_delay: 5, loss: 40, repeats: 40, crashes: 30 }

// Runs the commands on nodes that all know A, B and C. Then expects each node to show these lines.
fn expect_outcome(commands: [Str], view: Str, lines: [Text]) {
  setup = "nodes x y z\nx: create A\nx: create B\nx: create C\nsync"
  for node in ["x", "y", "z"] {
    script = parse("{setup}\n{commands.join("\n")}\nsync\n{node}: {view}")
    for seed in 0..5 {
      expect run(script, storm, seed) == Transcript { text: section("{node}: {view}", lines) }
    }
  }
}

test "choices that agree settle a tag, and those that don't are reviewed again" {
  expect_outcome(
    [
      "x: tag a A",
      "x: tag b A",
      "x: split A into P Q R",
      "sync",
      "x: choose a A as P",
      "y: choose a A as P",
      "x: choose b A as P",
      "y: choose b A as Q",
    ],
    "review",
    ["b, tagged A: choose P or Q"],
  )
}

test "a chosen part that's divided needs another choice" {
  expect_outcome(
    ["x: tag a A", "x: split A into P Q", "sync", "x: split P into R S", "y: choose a A as P"],
    "review",
    ["a, tagged A: choose R or S"],
  )
}

test "offline nodes are alone, and partitioned ones are together" {
  (event, count) = each(("offline", "0 changes"), ("partition", "1 change"))
  text = run(parse("nodes x y z\n{event} x y\nx: create A\nsync\nnetwork"), storm, 1).text
  expect text.contains("y: up, {count}\n  z: up, 0 changes")
}

test "news arrives during a wait, and not before" {
  script = parse("nodes x y\nx: create A\ny: tag f A\nwait 1\ny: tag f A")
  expect run(script, Faults {}, 1).text == "line 3 refused: no label is known as A\n"
}

test "a random crash doesn't take back a label that a node has shown" {
  script = parse("""
    nodes x y
    x: create Spark
    sync
    x: rename Spark to Bolt
    x: create Spark
    wait 5
    y: vocabulary
    wait 1
    y: tag f Spark
    sync
    y: search Spark
    """)
  faults = Faults { max_delay: 3, loss: 10, repeats: 10, crashes: 5 }
  for seed in 1..=100 {
    text = run(script, faults, seed).text
    if text.contains("Spark (@x.3)") { expect text.contains("Spark: 1 file") }
  }
}

test "a file's name is printed as it has to be typed" {
  script = parse("""
    nodes x
    x: create A
    x: split A into P Q
    x: tag 'a b' A
    x: tag 'a b' P
    x: save p as P
    x: save q as Q
    x: show
    """)
  expect run(script, storm, 1).text.lines().filter(line => line.contains("a b")) == [
    "    'a b'",
    "    'a b'",
    "    'a b' (depends on review)",
    "  'a b', tagged A: choose P or Q",
  ]
}

test "tags in review whose labels share a name are chosen by id, even if those ended up together" {
  script = parse("""
    nodes x
    x: create A
    x: create B
    x: tag f A
    x: combine A B into A
    x: tag f A
    x: split A into P Q
    x: choose f A as P
    x: choose f @x.1 as P
    x: review
    """)
  expect run(script, storm, 1).text.lines() == [
    "line 8 refused: A could mean @x.1 or @x.4",
    "x: review",
    "  f, tagged A (@x.4): choose P or Q",
  ]
}

test "the backlog counts a file once in each line, and sorts lines as they're printed" {
  expect_outcome(
    [
      "x: split A into P Q",
      "x: split B into R S",
      "y: tag s/a A",
      "z: tag s/a A",
      "z: tag s/a B",
      "z: tag s/b A",
      "z: tag s/2/c A",
      "z: tag s/settled C",
      "z: tag top A",
      "z: tag /root A",
      "z: tag 'é t/d' A",
    ],
    "backlog",
    [
      "tagged A, choose P or Q: 6 files",
      "  'é t/': 1 file",
      "  (no folder): 1 file",
      "  /: 1 file",
      "  s/2/: 1 file",
      "  s/: 2 files",
      "tagged B, choose R or S: 1 file",
      "  s/: 1 file",
    ],
  )
}
