// Which tags `untag` takes off, after combinations and splits, and then after choices and
// decisions.
import server/scenarios
import ./harness { expect_everywhere, expect_output, storm }

with scenarios

test "untagging by a retired label works as at an office that hasn't heard" {
  script = """
    nodes paris tokyo
    paris: create Cups
    paris: create Mugs
    paris: create Plates
    paris: tag a.jpg Cups
    paris: tag b.jpg Cups
    paris: tag c.jpg Cups
    paris: combine Cups Mugs into Drinkware
    paris: tag b.jpg Drinkware
    sync
    offline tokyo
    paris: combine Drinkware Plates into Table
    paris: untag a.jpg Drinkware
    paris: untag b.jpg Drinkware
    tokyo: untag c.jpg Drinkware
    online tokyo
    sync
    tokyo: search Table
    """
  output = """
    tokyo: search
      Table: 0 files
    """
  expect_output(script, output)
}

test "untagging spares other labels' tags, and those that the node hadn't seen" {
  script = """
    nodes paris tokyo
    paris: create Cups
    paris: create Mugs
    paris: create Plates
    paris: tag set.jpg Cups
    paris: tag set.jpg Plates
    paris: tag dish.jpg Plates
    paris: tag late.jpg Cups
    sync
    offline tokyo
    paris: combine Cups Mugs into Drinkware
    paris: combine Drinkware Plates into Table
    tokyo: tag late.jpg Mugs
    paris: untag set.jpg Drinkware
    paris: untag set.jpg Cups
    paris: untag dish.jpg Drinkware
    paris: untag late.jpg Drinkware
    paris: search Table
    online tokyo
    sync
    paris: search Table
    """
  output = """
    line 15 refused: the file isn't tagged Cups
    line 16 refused: the file isn't tagged Drinkware
    paris: search
      Table: 2 files
        dish.jpg
        set.jpg
    paris: search
      Table: 3 files
        dish.jpg
        late.jpg
        set.jpg
    """
  expect_output(script, output, exit_code: 1)
}

test "untagging takes off a tag in review, but not one with a way around the label" {
  script = """
    nodes paris
    paris: create Cups
    paris: create Mugs
    paris: create Home
    paris: tag a.jpg Cups
    paris: tag b.jpg Mugs
    paris: tag h.jpg Home
    paris: combine Cups Mugs into Drinkware
    paris: split Drinkware into Hot Cold
    paris: split Home into Kitchen Garden
    paris: combine Kitchen Garden into House
    paris: untag a.jpg Drinkware
    paris: untag h.jpg Kitchen
    paris: review
    paris: search House
    """
  output = """
    line 13 refused: the file isn't tagged Kitchen
    paris: review
      b.jpg, tagged Mugs: choose Cold or Hot
    paris: search
      House: 1 file
        h.jpg
    """
  expect_output(script, output, exit_code: 1)
}

test "a name that means several labels takes off a tag whose routes each pass one of them" {
  script = """
    x: tag f A
    x: split A into P Q
    x: rename P to R
    x: rename Q to P
    x: combine P R into X
    x: untag f P
    x: save s as X
    """
  output = """
    s = X: 0 files
    """
  expect_everywhere(script, "searches", output)
}

test "untagging by a part takes off only the tags whose choices lead through it" {
  script = """
    nodes paris
    paris: create Home
    paris: create Dining
    paris: tag early.jpg Home
    paris: tag late.jpg Home
    paris: tag open.jpg Home
    paris: tag rake.jpg Home
    paris: split Home into Kitchen Garden
    paris: choose early.jpg Home as Kitchen
    paris: choose rake.jpg Home as Garden
    paris: combine Kitchen Dining into Cooking
    paris: choose late.jpg Home as Cooking
    paris: untag early.jpg Kitchen
    paris: untag late.jpg Kitchen
    paris: untag open.jpg Kitchen
    paris: untag rake.jpg Kitchen
    paris: search Cooking or Garden
    paris: review
    """
  output = """
    line 15 refused: the file isn't tagged Kitchen
    line 16 refused: the file isn't tagged Kitchen
    paris: search
      Cooking or Garden: 2 files
        open.jpg
        rake.jpg
    paris: review
      open.jpg, tagged Home: choose Cooking or Garden
    """
  expect_output(script, output, exit_code: 1)
}

test "untagging spares a tag that a rival plan or a rival choice may have taken another way" {
  script = """
    nodes x y
    x: create A
    x: create B
    x: create C
    x: tag plans A
    x: tag choices C
    x: split C into P Q
    sync
    x: combine A B into X
    y: split A into R S
    x: choose choices C as P
    y: choose choices C as Q
    sync
    x: untag plans X
    x: untag choices P
    """
  output = """
    line 14 refused: the file isn't tagged X
    line 15 refused: the file isn't tagged P
    """
  expect_output(script, output, exit_code: 1, options: storm)
}

test "one untag takes off both a choice that agrees and a tag that the decision reaches" {
  script = """
    x: tag s/a A
    x: split A into P Q
    x: save p as P
    x: decide s/ A as P
    x: choose s/a A as P
    x: tag s/a A
    x: untag s/a P
    """
  output = """
    p = P: 0 files
    """
  expect_everywhere(script, "searches", output)
}

// P doesn't agree with a decision for its part R.
test "untagging spares a tag that a choice kept from a decision, and a second untag takes it off" {
  script = """
    x: tag s/a A
    x: split A into P Q
    x: choose s/a A as P
    x: split P into R S
    x: save r as R
    x: decide s/ A as R
    x: tag s/a A
    x: untag s/a P
    """
  expect_everywhere(script, "searches", "r = R: 1 file\n  s/a")
  expect_everywhere("{script}\nx: untag s/a P", "searches", "r = R: 0 files")
}
