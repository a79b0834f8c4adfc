// Dropping a label: what a drop does, when it's refused, and then what happens when it crosses
// another office's change.
import server/scenarios
import ./harness { expect_everywhere, expect_output }

with scenarios

test "a dropped label is gone from every office, even after a crash" {
  script = """
    nodes paris tokyo
    paris: create Kitchn
    paris: create Kitchen
    paris: tag pan.jpg Kitchen
    sync
    paris: drop kitchn
    sync
    crash tokyo
    restart tokyo
    tokyo: show
    tokyo: search Kitchn
    tokyo: drop @paris.1
    """
  output = """
    tokyo: vocabulary
      Kitchen (@paris.2): 1 file
        pan.jpg
    tokyo: searches
      (none)
    tokyo: review
      (none)
    line 11 refused: no label is known as Kitchn
    line 12 refused: no label is known as @paris.1
    """
  expect_output(script, output, exit_code: 1)
}

test "a dropped label's name is free again, and its id isn't" {
  script = """
    nodes paris
    paris: create Spark
    paris: tag poster.png Spark
    paris: rename Spark to Bolt
    paris: create Spark
    paris: drop Spark
    paris: search Spark
    paris: create Spark
    paris: search @paris.4
    paris: vocabulary
    """
  output = """
    paris: search
      Bolt: 1 file
        poster.png
    line 9 refused: no label is known as @paris.4
    paris: vocabulary
      Bolt (@paris.1, formerly Spark): 1 file
        poster.png
      Spark (@paris.6): 0 files
    """
  expect_output(script, output, exit_code: 1)
}

test "dropping a label leaves its namesake clear, with no id in reports" {
  script = """
    nodes paris tokyo
    offline tokyo
    paris: create Sale
    tokyo: create Sale
    paris: tag flyer.pdf Sale
    online tokyo
    sync
    paris: search @paris.1
    paris: drop Sale
    paris: drop @tokyo.1
    sync
    tokyo: search Sale
    tokyo: vocabulary
    """
  output = """
    paris: search
      Sale (@paris.1): 1 file
        flyer.pdf
    line 9 refused: Sale could mean @paris.1 or @tokyo.1
    tokyo: search
      Sale: 1 file
        flyer.pdf
    tokyo: vocabulary
      Sale (@paris.1): 1 file
        flyer.pdf
    """
  expect_output(script, output, exit_code: 1)
}

test "a label can't be dropped until its tags are removed and its searches replaced" {
  script = """
    nodes paris
    paris: create 'Spring Sale'
    paris: create Home
    paris: tag flyer.pdf 'Spring Sale'
    paris: drop 'spring sale'
    paris: untag flyer.pdf 'Spring Sale'
    paris: save plain as Home without 'Spring Sale'
    paris: drop @paris.1
    paris: save plain as Home
    paris: drop 'Spring Sale'
    paris: show
    """
  output = """
    line 5 refused: 'spring sale' is still in use
    line 8 refused: @paris.1 is still in use
    paris: vocabulary
      Home (@paris.2): 0 files
    paris: searches
      plain = Home: 0 files
    paris: review
      (none)
    """
  expect_output(script, output, exit_code: 1)
}

test "only a current label that create made can be dropped" {
  script = """
    nodes paris
    paris: create Home
    paris: create Cups
    paris: create Plates
    paris: split Home into Kitchen Garden
    paris: combine Cups Plates into Table
    paris: tag mug.jpg Table
    paris: drop Home
    paris: drop Garden
    paris: drop Table
    paris: drop Attic
    paris: vocabulary
    """
  output = """
    line 8 refused: Home has been combined or divided
    line 9 refused: Garden came from a combination or a split
    line 10 refused: Table came from a combination or a split
    line 11 refused: no label is known as Attic
    paris: vocabulary
      Garden (@paris.4.2): 0 files
      Kitchen (@paris.4.1): 0 files
      Table (@paris.5): 1 file
        mug.jpg
      Cups (@paris.2): retired, now Table
      Home (@paris.1): retired, now Garden or Kitchen
      Plates (@paris.3): retired, now Table
    """
  expect_output(script, output, exit_code: 1)
}

test "a repeated drop doesn't drop the label that once had the name" {
  script = """
    nodes paris tokyo
    paris: create Spark
    paris: rename Spark to Bolt
    paris: create Spark
    paris: drop spark
    sync
    tokyo: drop Spark
    tokyo: vocabulary
    tokyo: tag a.jpg Bolt
    tokyo: drop Spark
    tokyo: split Bolt into 'Big Bolt' Nut
    tokyo: drop Spark
    tokyo: rename 'Big Bolt' to Screw
    tokyo: drop 'big bolt'
    tokyo: drop Screw
    """
  output = """
    line 7 refused: Spark is an old name
    tokyo: vocabulary
      Bolt (@paris.1, formerly Spark): 0 files
    line 10 refused: Spark is an old name
    line 12 refused: Spark has been combined or divided
    line 14 refused: 'big bolt' is an old name
    line 15 refused: Screw came from a combination or a split
    """
  expect_output(script, output, exit_code: 1)
}

test "a tag that crosses a drop keeps the label, even if its name has been reused" {
  script = """
    x: drop A
    x: create A
    x: tag new A
    y: tag late A
    """
  output = """
    A (@x.1): 1 file
      late
    A (@x.5): 1 file
      new
    B (@x.2): 0 files
    C (@x.3): 0 files
    """
  expect_everywhere(script, "vocabulary", output)
}

test "a saved search that crosses a drop keeps the label, which can then be used like any other" {
  script = """
    x: drop A
    y: save s as B without A
    sync
    x: rename A to D
    z: tag a A
    z: tag a B
    z: tag b B
    """
  output = """
    s = B without D: 1 file
      b
    """
  expect_everywhere(script, "searches", output)
}

test "a decision that crosses a drop keeps the label, even once it's withdrawn" {
  ending = each("", "z: withdraw s/ A")
  script = """
    x: drop A
    y: split A into P Q
    y: decide s/ A as P
    sync
    {ending}
    """
  output = """
    B (@x.2): 0 files
    C (@x.3): 0 files
    P (@y.1.1): 0 files
    Q (@y.1.2): 0 files
    A (@x.1): retired, now P or Q
    """
  expect_everywhere(script, "vocabulary", output)
}

test "a tag that crosses a drop and a split goes to review, and can be chosen" {
  script = """
    x: drop A
    y: split A into P Q
    z: tag a A
    z: tag b A
    sync
    x: choose a A as P
    """
  output = """
    b, tagged A: choose P or Q
    """
  expect_everywhere(script, "review", output)
}

test "a label whose drop crossed a tag stays after an untag, until it's dropped again" {
  script = """
    nodes paris tokyo
    paris: create Spark
    paris: rename Spark to Bolt
    paris: create Spark
    sync
    offline tokyo
    paris: drop Spark
    tokyo: tag old.png Spark
    online tokyo
    sync
    tokyo: untag old.png Spark
    tokyo: tag new.png Spark
    sync
    paris: vocabulary
    paris: untag new.png Spark
    paris: drop Spark
    sync
    tokyo: vocabulary
    """
  output = """
    paris: vocabulary
      Bolt (@paris.1, formerly Spark): 0 files
      Spark (@paris.3): 1 file
        new.png
    tokyo: vocabulary
      Bolt (@paris.1, formerly Spark): 0 files
    """
  expect_output(script, output)
}

test "a label outlasts the uses that crossed its drop, until it's dropped again" {
  (use, end) = each(("y: tag a A", "y: untag a A"), ("y: save s as A or A", "y: save s as B"))
  pause = each("", "sync")
  script = """
    x: drop A
    {use}
    {use}
    {pause}
    {end}
    """
  others = """
    B (@x.2): 0 files
    C (@x.3): 0 files
    """
  expect_everywhere(script, "vocabulary", "A (@x.1): 0 files\n{others}")
  expect_everywhere("{script}\ny: drop A", "vocabulary", others)
}

test "a drop is cancelled by any use that it hadn't seen, even one that has ended" {
  script = """
    nodes paris tokyo
    paris: create Promo
    paris: create Sale
    paris: create Pilot
    paris: create Home
    tokyo: create Trial
    tokyo: tag t.jpg Trial
    tokyo: untag t.jpg Trial
    sync
    offline tokyo
    paris: drop Promo
    paris: drop Sale
    paris: drop Pilot
    paris: drop Trial
    tokyo: drop Trial
    tokyo: tag a.jpg Promo
    tokyo: untag a.jpg Promo
    tokyo: save s as Sale
    tokyo: save s as Home
    tokyo: split Pilot into East West
    tokyo: decide x/ Pilot as East
    tokyo: withdraw x/ Pilot
    online tokyo
    sync
    paris: vocabulary
    tokyo: vocabulary
    """
  output = """
    paris: vocabulary
      East (@tokyo.9.1): 0 files
      Home (@paris.4): 0 files
      Promo (@paris.1): 0 files
      Sale (@paris.2): 0 files
      West (@tokyo.9.2): 0 files
      Pilot (@paris.3): retired, now East or West
    tokyo: vocabulary
      East (@tokyo.9.1): 0 files
      Home (@paris.4): 0 files
      Promo (@paris.1): 0 files
      Sale (@paris.2): 0 files
      West (@tokyo.9.2): 0 files
      Pilot (@paris.3): retired, now East or West
    """
  expect_output(script, output)
}

test "a tag that two offices remove is one use fewer, and a search that loses cancels a drop" {
  script = """
    x: drop A
    x: drop B
    y: save s as B
    z: save s as C
    y: tag a A
    y: tag b A
    sync
    y: untag a A
    z: untag a A
    """
  output = """
    A (@x.1): 1 file
      b
    B (@x.2): 0 files
    C (@x.3): 0 files
    """
  expect_everywhere(script, "vocabulary", output)
}

test "two offices may drop a label, and a rename that crosses them doesn't keep it" {
  (name, refusal) = each(("Trial", ""), ("Pilot", "line 6 refused: Pilot is an old name\n"))
  script = """
    nodes paris tokyo lima
    paris: create Pilot
    paris: rename Pilot to Trial
    sync
    offline tokyo lima
    paris: drop {name}
    tokyo: drop Trial
    lima: rename Trial to Beta
    online tokyo lima
    sync
    paris: vocabulary
    lima: vocabulary
    lima: search Beta
    """
  output = """
    {refusal}paris: vocabulary
      (none)
    lima: vocabulary
      (none)
    line 13 refused: no label is known as Beta
    """
  expect_output(script, output, exit_code: 1)
}

test "a combination or a split that crosses a drop keeps its own labels and their files" {
  script = """
    x: drop A
    x: drop C
    y: tag b B
    y: combine A B into X
    z: split C into P Q
    z: tag p P
    """
  output = """
    P (@z.1.1): 1 file
      p
    Q (@z.1.2): 0 files
    X (@y.2): 1 file
      b
    B (@x.2): retired, now X
    """
  expect_everywhere(script, "vocabulary", output)
}

test "a search names a dropped label that was brought in, so that it can't be taken for another" {
  (reuse, title) = each(("", "A"), ("x: create A", "A (@x.1)"))
  script = """
    x: drop A
    {reuse}
    y: save s as B
    y: combine A B into X
    """
  output = """
    s = X: 0 files
      (now also takes in {title})
    """
  expect_everywhere(script, "searches", output)
}

test "dropped labels that share a name only with each other are named without ids" {
  script = """
    x: create S
    y: create S
    sync
    x: drop @x.4
    x: drop @y.1
    y: save s as B
    y: combine @x.4 @y.1 B into X
    """
  output = """
    s = X: 0 files
      (now also takes in S or S)
    """
  expect_everywhere(script, "searches", output)
}

test "dropped labels that were combined are named by a search, and can't be searched for" {
  script = """
    nodes paris tokyo
    paris: create Sale
    tokyo: create Sale
    paris: create Home
    sync
    offline tokyo
    paris: drop @paris.1
    paris: drop @tokyo.1
    tokyo: combine @paris.1 @tokyo.1 Home into All
    online tokyo
    sync
    tokyo: search Home
    tokyo: vocabulary
    tokyo: search Sale
    """
  output = """
    tokyo: search
      All: 0 files
        (now also takes in Sale or Sale)
    tokyo: vocabulary
      All (@tokyo.2): 0 files
      Home (@paris.2): retired, now All
    line 14 refused: no label is known as Sale
    """
  expect_output(script, output, exit_code: 1)
}
