// How a search follows its labels, and what it says that combinations have brought in.
import server/scenarios
import ./harness { expect_everywhere, expect_output }

with scenarios

test "a search that's saved under old names is translated" {
  script = """
    x: rename A to New
    x: split B into A P
    y: save s as A without B
    z: tag a A
    z: tag b A
    z: tag b B
    """
  output = """
    s = New without A or P: 1 file
      a
    """
  expect_everywhere(script, "searches", output)
}

test "a split bears only on the searches that name its label or a part" {
  script = """
    nodes hq
    hq: create Home
    hq: create Sale
    hq: create Unused
    hq: tag a.jpg Home
    hq: tag b.jpg Home
    hq: tag b.jpg Sale
    hq: tag c.jpg Sale
    hq: split Home into Bath Garden Kitchen
    hq: save all as Home
    hq: save dry as Sale without Bath
    hq: save none as Unused
    hq: save part as Garden or Unused
    hq: save sale as Sale without Unused
    hq: searches
    """
  output = """
    hq: searches
      all = Bath or Garden or Kitchen: 2 files
        a.jpg
        b.jpg
      dry = Sale without Bath: 1 file
        c.jpg
        b.jpg (depends on review)
      none = Unused: 0 files
      part = Garden or Unused: 0 files
        a.jpg (depends on review)
        b.jpg (depends on review)
      sale = Sale without Unused: 2 files
        b.jpg
        c.jpg
    """
  expect_output(script, output)
}

test "a saved search says what a combination brought in, until it's saved again" {
  script = """
    nodes paris tokyo
    paris: create Cleared
    paris: create Draft
    paris: tag a.jpg Cleared
    paris: tag b.jpg Draft
    sync
    offline tokyo
    tokyo: save all as Cleared or Draft
    tokyo: save press as Cleared
    tokyo: save safe as Cleared without Draft
    paris: combine Cleared Draft into Campaign
    online tokyo
    sync
    tokyo: searches
    tokyo: save press as Campaign
    tokyo: searches
    """
  output = """
    tokyo: searches
      all = Campaign: 2 files
        a.jpg
        b.jpg
      press = Campaign: 2 files
        (now also takes in Draft)
        a.jpg
        b.jpg
      safe = Campaign without Campaign: 0 files
        (now also takes in Draft)
        (now also leaves out Cleared)
    tokyo: searches
      all = Campaign: 2 files
        a.jpg
        b.jpg
      press = Campaign: 2 files
        a.jpg
        b.jpg
      safe = Campaign without Campaign: 0 files
        (now also takes in Draft)
        (now also leaves out Cleared)
    """
  expect_output(script, output)
}

test "a search lists what was brought in by its latest name, unless it names a descendant" {
  script = """
    nodes paris
    paris: create Home
    paris: create Dining
    paris: create Food
    paris: tag open.jpg Home
    paris: tag fork.jpg Dining
    paris: split Home into Kitchen Garden
    paris: search Home
    paris: rename Dining to Meals
    paris: combine Kitchen Meals into Cooking
    paris: combine Cooking Food into Food
    paris: search Home
    paris: search Kitchen
    paris: search Cooking
    paris: search Kitchen or Food
    """
  output = """
    paris: search
      Garden or Kitchen: 1 file
        open.jpg
    paris: search
      Food or Garden: 2 files
        (now also takes in Food (@paris.3) or Meals)
        fork.jpg
        open.jpg
    paris: search
      Food: 1 file
        (now also takes in Food (@paris.3) or Meals)
        fork.jpg
        open.jpg (depends on review)
    paris: search
      Food: 1 file
        (now also takes in Food (@paris.3))
        fork.jpg
        open.jpg (depends on review)
    paris: search
      Food: 1 file
        fork.jpg
        open.jpg (depends on review)
    """
  expect_output(script, output)
}

test "each condition of a search brings in labels by itself" {
  script = """
    nodes paris
    paris: create Home
    paris: tag h.jpg Home
    paris: split Home into Kitchen Garden
    paris: tag rake.jpg Garden
    paris: combine Kitchen Garden into House
    paris: search Home
    paris: search Kitchen
    paris: search Kitchen with Garden
    """
  output = """
    paris: search
      House: 2 files
        h.jpg
        rake.jpg
    paris: search
      House: 2 files
        (now also takes in Garden)
        h.jpg
        rake.jpg
    paris: search
      House with House: 2 files
        (now also takes in Garden or Kitchen)
        h.jpg
        rake.jpg
    """
  expect_output(script, output)
}

test "a search says what rival combinations brought in, by a name that crossed one of them" {
  script = """
    x: combine A B into X
    y: combine A C into Y
    z: rename B to 'New B'
    z: save s as A with A without C
    """
  output = """
    s = X or Y with X or Y without Y: 0 files
      (now also takes in C or 'New B')
      (now also leaves out A)
    """
  expect_everywhere(script, "searches", output)
}
