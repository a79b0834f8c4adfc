// Deciding for a folder: which tags a decision reaches, how it meets a file's own choices, and then
// rival decisions and withdrawals.
import server/scenarios
import ./harness { expect_everywhere, expect_output }

with scenarios

test "a decision settles its folder's tags, even those from an office that was offline" {
  script = """
    nodes paris tokyo
    paris: create Home
    paris: save outdoors as Home
    sync
    offline tokyo
    paris: tag cook/pan.jpg Home
    paris: tag cook/2026/pot.jpg Home
    paris: tag cookware/lid.jpg Home
    paris: tag yard/rake.jpg Home
    paris: tag yard/hose.jpg Home
    paris: tag logo.png Home
    paris: split Home into Kitchen Garden
    paris: save outdoors as Garden
    paris: backlog
    paris: decide cook/ Home as Kitchen
    paris: decide yard/ Home as Garden
    tokyo: tag cook/wok.jpg Home
    tokyo: tag cook/pan.jpg Home
    tokyo: tag Cook/cup.jpg Home
    online tokyo
    sync
    tokyo: show
    tokyo: decisions
    """
  output = """
    paris: backlog
      tagged Home, choose Garden or Kitchen: 6 files
        (no folder): 1 file
        cook/2026/: 1 file
        cook/: 1 file
        cookware/: 1 file
        yard/: 2 files
    tokyo: vocabulary
      Garden (@paris.9.2): 2 files
        yard/hose.jpg
        yard/rake.jpg
      Kitchen (@paris.9.1): 3 files
        cook/2026/pot.jpg
        cook/pan.jpg
        cook/wok.jpg
      Home (@paris.1): retired, now Garden or Kitchen
    tokyo: searches
      outdoors = Garden: 2 files
        yard/hose.jpg
        yard/rake.jpg
        Cook/cup.jpg (depends on review)
        cookware/lid.jpg (depends on review)
        logo.png (depends on review)
    tokyo: review
      Cook/cup.jpg, tagged Home: choose Garden or Kitchen
      cookware/lid.jpg, tagged Home: choose Garden or Kitchen
      logo.png, tagged Home: choose Garden or Kitchen
    tokyo: decisions
      cook/, tagged Home, as Kitchen: 3 files
      yard/, tagged Home, as Garden: 2 files
    """
  expect_output(script, output)
}

test "a decision follows its label as a choice does, and counts in untag" {
  script = """
    nodes paris
    paris: create Home
    paris: create Dining
    paris: tag s/a.jpg Home
    paris: tag s/b.jpg Home
    paris: tag t/c.jpg Home
    paris: split Home into Kitchen Garden
    paris: decide s/ Home as Kitchen
    paris: rename Kitchen to Galley
    paris: combine Galley Dining into Cooking
    paris: tag s/d.jpg Cooking
    paris: decisions
    paris: untag s/b.jpg Kitchen
    paris: untag t/c.jpg Kitchen
    paris: split Cooking into Pots Knives
    paris: backlog
    paris: decisions
    paris: decide s/ Home as Pots
    paris: review
    paris: search Pots
    """
  output = """
    paris: decisions
      s/, tagged Home, as Cooking: 2 files
    line 14 refused: the file isn't tagged Kitchen
    paris: backlog
      tagged Cooking, choose Knives or Pots: 1 file
        s/: 1 file
      tagged Home, choose Garden or Knives or Pots: 1 file
        t/: 1 file
      tagged Home, choose Knives or Pots: 1 file
        s/: 1 file
    paris: decisions
      s/, tagged Home, as Knives or Pots: 1 file
    paris: review
      s/d.jpg, tagged Cooking: choose Knives or Pots
      t/c.jpg, tagged Home: choose Garden or Knives or Pots
    paris: search
      Pots: 1 file
        s/a.jpg
        s/d.jpg (depends on review)
        t/c.jpg (depends on review)
    """
  expect_output(script, output, exit_code: 1)
}

test "decide and withdraw look up their names, or say why they can't" {
  script = """
    nodes paris
    paris: create Home
    paris: create Toys
    paris: tag 'new shoot/a.jpg' Home
    paris: decide 'new shoot/' Home as Toys
    paris: split Home into Home Garden
    paris: decide 'new shoot/' Home as Toys
    paris: decide 'new shoot/' Home as Shed
    paris: decide 'new shoot/' Home as @paris.1
    paris: decide 'new shoot/' home as Home
    paris: decide later/ Home as Garden
    paris: decisions
    paris: split Home into Kitchen Bath
    paris: decide 'new shoot/' Home as Bath
    paris: decide 'new shoot/' @paris.1 as Bath
    paris: withdraw later/ Home
    paris: withdraw later/ Toys
    paris: decisions
    """
  output = """
    line 5 refused: no divided label is known as Home
    line 7 refused: Toys isn't one of that tag's options
    line 8 refused: no label is known as Shed
    line 9 refused: @paris.1 has been combined or divided
    paris: decisions
      'new shoot/', tagged Home (@paris.1), as Home: 1 file
      later/, tagged Home (@paris.1), as Garden: 0 files
    line 14 refused: Home could mean @paris.1 or @paris.4.1
    line 17 refused: the folder has no decision for Toys
    paris: decisions
      'new shoot/', tagged Home (@paris.1), as Bath: 1 file
    """
  expect_output(script, output, exit_code: 1)
}

test "the deepest decision counts, a choice beats it, and a withdrawal falls back" {
  script = """
    nodes paris
    paris: create Home
    paris: tag s/pan.jpg Home
    paris: tag s/out/rake.jpg Home
    paris: tag s/out/grill.jpg Home
    paris: split Home into Kitchen Garden
    paris: decide s/out/ Home as Garden
    paris: decide s/ Home as Kitchen
    paris: choose s/out/grill.jpg Home as Kitchen
    paris: search Kitchen
    paris: decisions
    paris: withdraw s/out/ Home
    paris: decisions
    paris: withdraw s/ Home
    paris: withdraw s/ Home
    paris: search Kitchen
    paris: decisions
    """
  output = """
    paris: search
      Kitchen: 2 files
        s/out/grill.jpg
        s/pan.jpg
    paris: decisions
      s/, tagged Home, as Kitchen: 1 file
      s/out/, tagged Home, as Garden: 1 file
    paris: decisions
      s/, tagged Home, as Kitchen: 2 files
    line 15 refused: the folder has no decision for Home
    paris: search
      Kitchen: 1 file
        s/out/grill.jpg
        s/out/rake.jpg (depends on review)
        s/pan.jpg (depends on review)
    paris: decisions
      (none)
    """
  expect_output(script, output, exit_code: 1)
}

test "a choice beats a decision made at the same time, and a decision skips other labels' tags" {
  script = """
    x: tag s/a A
    x: tag s/b B
    x: combine A B into X
    x: split X into P Q
    x: save p as P
    sync
    x: decide s/ A as P
    y: choose s/a A as Q
    z: tag s/c A
    """
  output = """
    p = P: 1 file
      s/c
      s/b (depends on review)
    """
  expect_everywhere(script, "searches", output)
}

test "a decision doesn't reach a tag that was chosen by hand, even once its choice is divided" {
  script = """
    nodes paris
    paris: create Home
    paris: tag cook/pan.jpg Home
    paris: tag cook/wok.jpg Home
    paris: split Home into Kitchen Garden
    paris: choose cook/pan.jpg Home as Kitchen
    paris: split Kitchen into Pots Cups
    paris: decide cook/ Home as Pots
    paris: backlog
    paris: rename Garden to Home
    paris: split Home into Lawn Shed
    paris: decide cook/ Garden as Lawn
    paris: withdraw cook/ Home
    paris: decisions
    """
  output = """
    paris: backlog
      tagged Home, choose Cups or Pots: 1 file
        cook/: 1 file
    line 13 refused: Home could mean @paris.1 or @paris.4.2
    paris: decisions
      cook/, tagged Home (@paris.1), as Pots: 1 file
      cook/, tagged Home (@paris.4.2), as Lawn: 0 files
    """
  expect_output(script, output, exit_code: 1)
}

test "a file's own choice keeps a decision from its late tag too" {
  script = """
    nodes paris tokyo
    paris: create Home
    paris: tag s/pan.jpg Home
    paris: tag s/rake.jpg Home
    sync
    offline tokyo
    paris: split Home into Kitchen Garden
    paris: choose s/rake.jpg Home as Garden
    paris: decide s/ Home as Kitchen
    tokyo: tag s/rake.jpg Home
    online tokyo
    sync
    tokyo: search Garden
    tokyo: search Kitchen
    tokyo: review
    tokyo: decisions
    tokyo: choose s/rake.jpg Home as Garden
    tokyo: backlog
    """
  output = """
    tokyo: search
      Garden: 1 file
        s/rake.jpg
    tokyo: search
      Kitchen: 1 file
        s/pan.jpg
        s/rake.jpg (depends on review)
    tokyo: review
      s/rake.jpg, tagged Home: choose Garden or Kitchen
    tokyo: decisions
      s/, tagged Home, as Kitchen: 1 file
    tokyo: backlog
      (none)
    """
  expect_output(script, output)
}

test "whether a choice agrees is judged by the decisions that stand now" {
  script = """
    nodes paris
    paris: create Home
    paris: tag cook/pan.jpg Home
    paris: tag cook/herbs.jpg Home
    paris: split Home into Kitchen Garden
    paris: choose cook/pan.jpg Home as Kitchen
    paris: choose cook/herbs.jpg Home as Garden
    paris: tag cook/pan.jpg Home
    paris: tag cook/herbs.jpg Home
    paris: decide cook/ Home as Kitchen
    paris: review
    paris: decisions
    paris: decide cook/ Home as Garden
    paris: review
    paris: untag cook/herbs.jpg Garden
    paris: search Garden
    paris: decisions
    """
  output = """
    paris: review
      cook/herbs.jpg, tagged Home: choose Garden or Kitchen
    paris: decisions
      cook/, tagged Home, as Kitchen: 1 file
    paris: review
      cook/pan.jpg, tagged Home: choose Garden or Kitchen
    paris: search
      Garden: 0 files
        cook/pan.jpg (depends on review)
    paris: decisions
      cook/, tagged Home, as Garden: 0 files
    """
  expect_output(script, output)
}

test "a choice agrees with either of two rival decisions, but only in the deepest folder" {
  (chosen, options) = each(("P", "P or Q"), ("Q", "P or Q"), ("R", "P or Q or R"))
  script = """
    x: tag s/t/a A
    x: split A into P Q R
    x: decide s/ A as R
    sync
    x: decide s/t/ A as P
    y: decide s/t/ A as Q
    y: tag s/t/a A
    z: choose s/t/a A as {chosen}
    """
  output = """
    s/t/a, tagged A: choose {options}
    """
  expect_everywhere(script, "review", output)
}

test "a choice that the review list offered leaves the decision on the file's other tag" {
  script = """
    nodes paris tokyo
    paris: create Home
    paris: tag cook/pan.jpg Home
    paris: split Home into Kitchen Garden
    paris: save indoors as Kitchen without Garden
    paris: save outdoors as Garden
    paris: decide cook/ Home as Kitchen
    paris: split Kitchen into Pots Cups
    sync
    offline tokyo
    paris: tag cook/pan.jpg Home
    paris: searches
    tokyo: choose cook/pan.jpg Home as Pots
    online tokyo
    sync
    paris: searches
    paris: review
    """
  output = """
    paris: searches
      indoors = Cups or Pots without Garden: 1 file
        cook/pan.jpg
      outdoors = Garden: 0 files
    paris: searches
      indoors = Cups or Pots without Garden: 1 file
        cook/pan.jpg
      outdoors = Garden: 0 files
    paris: review
      cook/pan.jpg, tagged Home: choose Cups or Pots
    """
  expect_output(script, output)
}

test "a choice from an office that hadn't heard of a decision sends another tag back to review" {
  script = """
    nodes paris tokyo
    paris: create Home
    paris: tag cook/pan.jpg Home
    paris: split Home into Kitchen Garden
    sync
    offline tokyo
    paris: decide cook/ Home as Kitchen
    paris: tag cook/pan.jpg Home
    paris: review
    tokyo: review
    tokyo: choose cook/pan.jpg Home as Garden
    online tokyo
    sync
    paris: search Garden
    paris: review
    paris: decisions
    """
  output = """
    paris: review
      (none)
    tokyo: review
      cook/pan.jpg, tagged Home: choose Garden or Kitchen
    paris: search
      Garden: 1 file
        cook/pan.jpg
    paris: review
      cook/pan.jpg, tagged Home: choose Garden or Kitchen
    paris: decisions
      cook/, tagged Home, as Kitchen: 0 files
    """
  expect_output(script, output)
}

test "offices that made the same split and the same decision agree, and a rival plan changes nothing" {
  script = """
    x: split A into P Q
    y: split A into Q P
    x: decide s/ A as P
    y: decide s/ A as P
    z: tag s/a A
    z: tag t/b A
    z: combine A B into X
    """
  output = """
    t/b, tagged A: choose P or Q or X
    """
  expect_everywhere(script, "review", output)
}

test "rival decisions both stand, and a withdrawal spares one that it hadn't seen" {
  script = """
    nodes paris tokyo
    paris: create Home
    paris: tag s/a.jpg Home
    paris: tag s/b.jpg Home
    paris: tag t/c.jpg Home
    paris: split Home into Kitchen Garden Bath
    paris: decide t/ Home as Bath
    sync
    offline tokyo
    paris: decide s/ Home as Kitchen
    tokyo: decide s/ Home as Garden
    paris: withdraw t/ Home
    tokyo: decide t/ Home as Garden
    online tokyo
    sync
    paris: decisions
    paris: review
    paris: choose s/b.jpg Home as Bath
    paris: decide s/ Home as Kitchen
    sync
    tokyo: vocabulary
    tokyo: decisions
    """
  output = """
    paris: decisions
      s/, tagged Home, as Garden or Kitchen: 2 files
      t/, tagged Home, as Garden: 1 file
    paris: review
      s/a.jpg, tagged Home: choose Garden or Kitchen
      s/b.jpg, tagged Home: choose Garden or Kitchen
    tokyo: vocabulary
      Bath (@paris.5.3): 1 file
        s/b.jpg
      Garden (@paris.5.2): 1 file
        t/c.jpg
      Kitchen (@paris.5.1): 1 file
        s/a.jpg
      Home (@paris.1): retired, now Bath or Garden or Kitchen
    tokyo: decisions
      s/, tagged Home, as Kitchen: 1 file
      t/, tagged Home, as Garden: 1 file
    """
  expect_output(script, output)
}
