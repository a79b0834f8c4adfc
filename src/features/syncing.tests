// When a node hears of a change, and what it remembers after a crash.
import server/scenarios
import ../main { run_script }
import ./harness { expect_output, no_faults, storm }

with scenarios

test "news arrives during a wait, and not before" {
  script = """
    nodes x y
    x: create A
    y: tag f A
    wait 1
    y: tag f A
    """
  output = "line 3 refused: no label is known as A"
  expect_output(script, output, exit_code: 1, options: no_faults)
}

test "offline nodes are alone, and partitioned ones are together" {
  (event, count) = each(("offline", "0 changes"), ("partition", "1 change"))
  script = """
    nodes x y z
    {event} x y
    x: create A
    sync
    network
    """
  expect run_script(script, storm).stdout.contains("y: up, {count}\n  z: up, 0 changes")
}

test "a partitioned node passes on the news of one that has since crashed" {
  script = """
    nodes paris tokyo lima
    paris: create Home
    sync
    partition tokyo lima
    tokyo: tag pan.jpg Home
    sync
    lima: search Home
    paris: search Home
    crash tokyo
    tokyo: tag wok.jpg Home
    tokyo: review
    online lima
    sync
    paris: search Home
    paris: combine Home home into House
    paris: split Home into Kitchen
    """
  output = """
    lima: search
      Home: 1 file
        pan.jpg
    paris: search
      Home: 0 files
    line 10 refused: tokyo is down
    line 11 refused: tokyo is down
    paris: search
      Home: 1 file
        pan.jpg
    line 15 refused: that takes two or more labels, all different
    line 16 refused: that takes two or more labels, all different
    """
  expect_output(script, output, exit_code: 1)
}

test "after a crash, a name still means the label that the node has shown" {
  script = """
    nodes paris tokyo
    paris: create Spark
    sync
    paris: rename Spark to Bolt
    paris: create Spark
    wait 1
    tokyo: search Spark
    crash tokyo
    restart tokyo
    tokyo: tag new.png Spark
    sync
    paris: vocabulary
    """
  output = """
    tokyo: search
      Spark: 0 files
    paris: vocabulary
      Bolt (@paris.1, formerly Spark): 0 files
      Spark (@paris.3): 1 file
        new.png
    """
  expect_output(script, output, options: no_faults)
}

test "a random crash doesn't take back a label that a node has shown" {
  script = """
    nodes x y
    x: create Spark
    sync
    x: rename Spark to Bolt
    x: create Spark
    wait 5
    y: vocabulary
    wait 1
    y: tag f Spark
    sync
    y: search Spark
    """
  for seed in 1..=100 {
    text = run_script(script, "--seed {seed} --delay 3 --loss 10 --repeats 10 --crashes 5").stdout
    if text.contains("Spark (@x.3)") { expect text.contains("Spark: 1 file") }
  }
}

test "a crash forgets neither a search that was printed nor the reason for a refusal" {
  script = """
    nodes paris tokyo
    paris: create A
    paris: create B
    sync
    paris: tag f.jpg A
    paris: save s as A
    wait 1
    tokyo: searches
    crash tokyo
    restart tokyo
    tokyo: save s as B
    sync
    paris: searches
    wait 1
    paris: create C
    wait 1
    tokyo: create C
    crash tokyo
    restart tokyo
    tokyo: tag g.jpg C
    sync
    paris: search C
    """
  output = """
    tokyo: searches
      s = A: 1 file
        f.jpg
    paris: searches
      s = B: 0 files
    line 17 refused: a label is already called C
    paris: search
      C: 1 file
        g.jpg
    """
  expect_output(script, output, exit_code: 1, options: no_faults)
}

test "the network's report puts nothing on a node's disk" {
  script = """
    nodes paris tokyo
    paris: create Home
    wait 1
    network
    crash tokyo
    paris: tag pan.jpg Home
    network
    """
  output = """
    network at tick 1
      paris: up, 1 change
      tokyo: up, 1 change
      messages: 1 sent, 0 lost, 0 repeated
      crashes: 0
    network at tick 1
      paris: up, 2 changes
      tokyo: down, 0 changes
      messages: 2 sent, 1 lost, 0 repeated
      crashes: 1
    """
  expect_output(script, output, options: no_faults)
}
