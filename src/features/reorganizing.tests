// Naming, renaming, combining and dividing labels while other offices go on working.
import server/scenarios
import ./harness { expect_everywhere, expect_output, storm }

with scenarios

test "a label's name ignores case, outer spaces and how an accent is typed, and a file's doesn't" {
  script = """
    nodes paris
    paris: create Café  # typed three ways below
    paris: create ' CAFÉ '
    paris: tag a.jpg cafe\u{301}
    paris: tag A.jpg CAFÉ
    paris: create Thé
    paris: drop ' THE\u{301}'
    paris: vocabulary
    """
  output = """
    line 3 refused: a label is already called ' CAFÉ '
    paris: vocabulary
      'Café' (@paris.1): 2 files
        A.jpg
        a.jpg
    """
  expect_output(script, output, exit_code: 1)
}

test "labels that were given one name separately stay apart, and are told apart by id" {
  script = """
    nodes x y
    x: create A
    y: create A
    sync
    x: tag f A
    x: tag f @y.1
    x: untag f @x.1
    x: untag f @y.1
    x: search @y.1
    """
  output = """
    line 5 refused: A could mean @x.1 or @y.1
    line 7 refused: the file isn't tagged @x.1
    x: search
      A (@y.1): 0 files
    """
  expect_output(script, output, exit_code: 1, options: storm)
}

test "tags stay with their labels when two labels swap names" {
  script = """
    x: rename A to T
    x: rename B to A
    x: rename T to B
    y: tag a A
    z: tag b B
    """
  output = """
    A (@x.2, formerly B): 1 file
      b
    B (@x.1, formerly A, T): 1 file
      a
    C (@x.3): 0 files
    """
  expect_everywhere(script, "vocabulary", output)
}

test "a rename doesn't undo a split" {
  script = """
    x: split A into P Q
    y: rename A to New
    y: tag a New
    """
  output = """
    a, tagged New: choose P or Q
    """
  expect_everywhere(script, "review", output)
}

test "the same combination, made twice, makes one label and counts each file once" {
  script = """
    z: combine A B into mobile
    y: combine B A into Mobile
    y: tag a Mobile
    z: tag a mobile
    x: tag a A
    x: tag b B
    """
  output = """
    C (@x.3): 0 files
    Mobile (@y.1): 2 files
      a
      b
    A (@x.1): retired, now Mobile
    B (@x.2): retired, now Mobile
    """
  expect_everywhere(script, "vocabulary", output)
}

test "a label that's combined in two different ways counts as divided" {
  script = """
    x: combine A B into X
    y: combine B C into Y
    z: tag a A
    z: tag b B
    """
  output = """
    b, tagged B: choose X or Y
    """
  expect_everywhere(script, "review", output)
}

test "a repeated combination counts a file once, and a rival one sends a file to review" {
  script = """
    nodes paris tokyo lima
    paris: create Phones
    paris: create Tablets
    paris: create Laptops
    paris: tag call.jpg Phones
    paris: tag slate.jpg Tablets
    sync
    offline tokyo lima
    paris: combine Phones Tablets into Mobile
    tokyo: combine Tablets Phones into MOBILE
    tokyo: tag call.jpg Mobile
    lima: combine Tablets Laptops into Computers
    online tokyo lima
    sync
    tokyo: vocabulary
    tokyo: review
    tokyo: backlog
    """
  output = """
    tokyo: vocabulary
      Computers (@lima.1): 0 files
      Mobile (@paris.6): 1 file
        call.jpg
      Laptops (@paris.3): retired, now Computers
      Phones (@paris.1): retired, now Mobile
      Tablets (@paris.2): retired, now Computers or Mobile
    tokyo: review
      slate.jpg, tagged Tablets: choose Computers or Mobile
    tokyo: backlog
      tagged Tablets, choose Computers or Mobile: 1 file
        (no folder): 1 file
    """
  expect_output(script, output)
}

test "the same split, made twice, makes one set of parts and doesn't undo a part's rename" {
  script = """
    x: split A into P Q
    y: split A into Q P
    y: rename P to R
    z: tag a A
    """
  output = """
    a, tagged A: choose Q or R
    """
  expect_everywhere(script, "review", output)
}

test "a repeated split's tags follow its parts, even if those have swapped names" {
  script = """
    x: split A into P Q
    x: rename P to T
    x: rename Q to P
    x: rename T to Q
    y: split A into P Q
    y: tag a P
    """
  output = """
    B (@x.2): 0 files
    C (@x.3): 0 files
    P (@x.4.2, formerly Q): 0 files
    Q (@x.4.1, formerly P, T): 1 file
      a
    A (@x.1): retired, now P or Q
    """
  expect_everywhere(script, "vocabulary", output)
}

test "different splits of one label keep their parts apart, even those with the same name" {
  script = """
    x: split A into P Other
    y: split A into Q Other
    z: tag a A
    """
  output = """
    a, tagged A: choose Other (@x.4.2) or Other (@y.1.2) or P or Q
    """
  expect_everywhere(script, "review", output)
}
