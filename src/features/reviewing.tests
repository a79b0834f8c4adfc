// The review list and the backlog, and settling a tag with `choose`.
import server/scenarios
import ./harness { expect_everywhere, expect_output, storm }

with scenarios

test "a file's name is printed as it has to be typed" {
  script = """
    nodes x
    x: create A
    x: split A into P Q
    x: tag 'a b' A
    x: tag 'a b' P
    x: save p as P
    x: save q as Q
    x: show
    """
  output = """
    x: vocabulary
      P (@x.2.1): 1 file
        'a b'
      Q (@x.2.2): 0 files
      A (@x.1): retired, now P or Q
    x: searches
      p = P: 1 file
        'a b'
      q = Q: 0 files
        'a b' (depends on review)
    x: review
      'a b', tagged A: choose P or Q
    """
  expect_output(script, output, options: storm)
}

test "the backlog counts a file once in each line, and sorts lines as they're printed" {
  script = """
    x: split A into P Q
    x: split B into R S
    y: tag s/a A
    z: tag s/a A
    z: tag s/a B
    z: tag s/b A
    z: tag s/2/c A
    z: tag s/settled C
    z: tag top A
    z: tag /root A
    z: tag 'é t/d' A
    """
  output = """
    tagged A, choose P or Q: 6 files
      'é t/': 1 file
      (no folder): 1 file
      /: 1 file
      s/2/: 1 file
      s/: 2 files
    tagged B, choose R or S: 1 file
      s/: 1 file
    """
  expect_everywhere(script, "backlog", output)
}

test "tags in review whose labels share a name are chosen by id, even if those ended up together" {
  script = """
    nodes x
    x: create A
    x: create B
    x: tag f A
    x: combine A B into A
    x: tag f A
    x: split A into P Q
    x: choose f A as P
    x: choose f @x.1 as P
    x: review
    """
  output = """
    line 8 refused: A could mean @x.1 or @x.4
    x: review
      f, tagged A (@x.4): choose P or Q
    """
  expect_output(script, output, exit_code: 1, options: storm)
}

test "a chosen part that's divided needs another choice" {
  script = """
    x: tag a A
    x: split A into P Q
    sync
    x: split P into R S
    y: choose a A as P
    """
  output = """
    a, tagged A: choose R or S
    """
  expect_everywhere(script, "review", output)
}

test "choices that agree settle a tag, and those that don't are reviewed again" {
  script = """
    x: tag a A
    x: tag b A
    x: split A into P Q R
    sync
    x: choose a A as P
    y: choose a A as P
    x: choose b A as P
    y: choose b A as Q
    """
  output = """
    b, tagged A: choose P or Q
    """
  expect_everywhere(script, "review", output)
}

test "one rival name or search wins, an untag beats a choice, and a settled choice is final" {
  script = """
    nodes paris tokyo
    paris: create Spark
    paris: create Home
    paris: tag a.jpg Home
    paris: tag b.jpg Home
    paris: split Home into Kitchen Garden Bath
    sync
    offline tokyo
    paris: rename Spark to Bolt
    tokyo: rename Spark to Glow
    paris: save mine as Bath
    tokyo: save Mine as Garden
    paris: choose a.jpg Home as Kitchen
    tokyo: choose a.jpg Home as Garden
    paris: untag b.jpg Home
    tokyo: choose b.jpg Home as Garden
    online tokyo
    sync
    paris: search Bolt
    paris: searches
    paris: review
    paris: choose a.jpg Home as Bath
    paris: choose a.jpg Home as Kitchen
    paris: choose a.jpg Home as Garden
    """
  output = """
    paris: search
      Glow: 0 files
    paris: searches
      Mine = Garden: 0 files
        a.jpg (depends on review)
    paris: review
      a.jpg, tagged Home: choose Garden or Kitchen
    line 22 refused: Bath isn't one of that tag's options
    line 24 refused: the file has no tag Home to review
    """
  expect_output(script, output, exit_code: 1)
}
