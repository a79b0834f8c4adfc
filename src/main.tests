// These tests run the real main on a simulated machine.
import server/scenarios { CommandResult, run_command, write_file }

const rebrand: Str = embed "../examples/rebrand.txt"
const rebrand_output: Str = embed "../examples/rebrand.out"
const folders: Str = embed "../examples/folders.txt"
const folders_output: Str = embed "../examples/folders.out"

fn with_tool(scene: fn()) {
  scenarios.run(main, autostart: false, files: [("rebrand", rebrand)], scene)
}

// Runs the tool with the script as its standard input.
pub fn run_script(input: Str, options: Str = "") -> CommandResult {
  var outcome = CommandResult {}
  with_tool(() => { outcome = run_command(options, input: input) })
  outcome
}

test "the example has the same outcome on a good network and a bad one" with scenarios {
  options = each(
    "",
    "--loss 0 --repeats 0 --crashes 0",
    "--seed 7 --delay 20 --loss 70 --repeats 70 --crashes 70",
  )
  with_tool(() => {
    expect run_command("rebrand {options}") == CommandResult { stdout: rebrand_output }
  })
}

test "the example of folders prints what README.md shows" with scenarios {
  expect_result(folders, CommandResult { stdout: folders_output })
}

test "each option reaches the simulation" with scenarios {
  input = "nodes a b c\nwait 10000\nnetwork"
  faults = Faults { max_delay: 7, loss: 20, repeats: 40, crashes: 60 }
  stdout = driver.run(script.parse(input), faults, 9).text
  with_tool(() => {
    expect run_command("--seed 9 --delay 7 --loss 20 --repeats 40 --crashes 60", input: input)
      == CommandResult { stdout }
  })
}

test "a refused command is noted, and the script goes on" with scenarios {
  input = """
    nodes a b
    a: create Home
    b: tag pan.jpg Home
    crash a
    a: tag pan.jpg Home
    a: show
    b: review
    network
    """
  stdout = """
    line 3 refused: no label is known as Home
    line 5 refused: a is down
    line 6 refused: a is down
    b: review
      (none)
    network at tick 0
      a: down, 1 change
      b: up, 0 changes
      messages: 1 sent, 0 lost, 0 repeated
      crashes: 1

    """
  with_tool(() => {
    expect run_command("--loss 0 --repeats 0", input: input)
      == CommandResult { exit_code: 1, stdout }
  })
}

test "nothing runs if the script or an option is wrong" with scenarios {
  with_tool(() => {
    expect run_command("", input: "nodes a\na: show\nb: show")
      == CommandResult { exit_code: 2, stderr: "labels: line 3: no node is called b\n" }
    expect run_command("x")
      == CommandResult { exit_code: 2, stderr: "labels: \"x\": no such file or folder\n" }
    write_file("binary", [255])
    expect run_command("binary")
      == CommandResult { exit_code: 2, stderr: "labels: the script isn't UTF-8\n" }
    expect run_command("rebrand --loss 100").exit_code == 2
  })
}

const no_faults = "--delay 1 --loss 0 --repeats 0 --crashes 0"

fn expect_result(input: Str, expected: CommandResult, options: Str = "") {
  with_tool(() => { expect run_command(options, input: input) == expected })
}

test "untagging by a retired label works as at an office that hasn't heard" with scenarios {
  input = """
    nodes paris tokyo
    paris: create Cups
    paris: create Mugs
    paris: create Plates
    paris: tag a.jpg Cups
    paris: tag b.jpg Cups
    paris: tag c.jpg Cups
    paris: combine Cups Mugs into Drinkware
    paris: tag b.jpg Drinkware
    sync
    offline tokyo
    paris: combine Drinkware Plates into Table
    paris: untag a.jpg Drinkware
    paris: untag b.jpg Drinkware
    tokyo: untag c.jpg Drinkware
    online tokyo
    sync
    tokyo: search Table
    """
  stdout = """
    tokyo: search
      Table: 0 files

    """
  expect_result(input, CommandResult { stdout })
}

test "untagging spares other labels' tags, and those that the node hadn't seen" with scenarios {
  input = """
    nodes paris tokyo
    paris: create Cups
    paris: create Mugs
    paris: create Plates
    paris: tag set.jpg Cups
    paris: tag set.jpg Plates
    paris: tag dish.jpg Plates
    paris: tag late.jpg Cups
    sync
    offline tokyo
    paris: combine Cups Mugs into Drinkware
    paris: combine Drinkware Plates into Table
    tokyo: tag late.jpg Mugs
    paris: untag set.jpg Drinkware
    paris: untag set.jpg Cups
    paris: untag dish.jpg Drinkware
    paris: untag late.jpg Drinkware
    paris: search Table
    online tokyo
    sync
    paris: search Table
    """
  stdout = """
    line 15 refused: the file isn't tagged Cups
    line 16 refused: the file isn't tagged Drinkware
    paris: search
      Table: 2 files
        dish.jpg
        set.jpg
    paris: search
      Table: 3 files
        dish.jpg
        late.jpg
        set.jpg

    """
  expect_result(input, CommandResult { exit_code: 1, stdout })
}

test "untagging by a part takes off only the tags whose choices lead through it" with scenarios {
  input = """
    nodes paris
    paris: create Home
    paris: create Dining
    paris: tag early.jpg Home
    paris: tag late.jpg Home
    paris: tag open.jpg Home
    paris: tag rake.jpg Home
    paris: split Home into Kitchen Garden
    paris: choose early.jpg Home as Kitchen
    paris: choose rake.jpg Home as Garden
    paris: combine Kitchen Dining into Cooking
    paris: choose late.jpg Home as Cooking
    paris: untag early.jpg Kitchen
    paris: untag late.jpg Kitchen
    paris: untag open.jpg Kitchen
    paris: untag rake.jpg Kitchen
    paris: search Cooking or Garden
    paris: review
    """
  stdout = """
    line 15 refused: the file isn't tagged Kitchen
    line 16 refused: the file isn't tagged Kitchen
    paris: search
      Cooking or Garden: 2 files
        open.jpg
        rake.jpg
    paris: review
      open.jpg, tagged Home: choose Cooking or Garden

    """
  expect_result(input, CommandResult { exit_code: 1, stdout })
}

test "untagging takes off a tag in review, but not one with a way around the label" with scenarios {
  input = """
    nodes paris
    paris: create Cups
    paris: create Mugs
    paris: create Home
    paris: tag a.jpg Cups
    paris: tag b.jpg Mugs
    paris: tag h.jpg Home
    paris: combine Cups Mugs into Drinkware
    paris: split Drinkware into Hot Cold
    paris: split Home into Kitchen Garden
    paris: combine Kitchen Garden into House
    paris: untag a.jpg Drinkware
    paris: untag h.jpg Kitchen
    paris: review
    paris: search House
    """
  stdout = """
    line 13 refused: the file isn't tagged Kitchen
    paris: review
      b.jpg, tagged Mugs: choose Cold or Hot
    paris: search
      House: 1 file
        h.jpg

    """
  expect_result(input, CommandResult { exit_code: 1, stdout })
}

test "a saved search says what a combination brought in, until it's saved again" with scenarios {
  input = """
    nodes paris tokyo
    paris: create Cleared
    paris: create Draft
    paris: tag a.jpg Cleared
    paris: tag b.jpg Draft
    sync
    offline tokyo
    tokyo: save all as Cleared or Draft
    tokyo: save press as Cleared
    tokyo: save safe as Cleared without Draft
    paris: combine Cleared Draft into Campaign
    online tokyo
    sync
    tokyo: searches
    tokyo: save press as Campaign
    tokyo: searches
    """
  stdout = """
    tokyo: searches
      all = Campaign: 2 files
        a.jpg
        b.jpg
      press = Campaign: 2 files
        (now also takes in Draft)
        a.jpg
        b.jpg
      safe = Campaign without Campaign: 0 files
        (now also takes in Draft)
        (now also leaves out Cleared)
    tokyo: searches
      all = Campaign: 2 files
        a.jpg
        b.jpg
      press = Campaign: 2 files
        a.jpg
        b.jpg
      safe = Campaign without Campaign: 0 files
        (now also takes in Draft)
        (now also leaves out Cleared)

    """
  expect_result(input, CommandResult { stdout })
}

test "a search lists what was brought in by its latest name, unless it names a descendant"
    with scenarios {
  input = """
    nodes paris
    paris: create Home
    paris: create Dining
    paris: create Food
    paris: tag open.jpg Home
    paris: tag fork.jpg Dining
    paris: split Home into Kitchen Garden
    paris: search Home
    paris: rename Dining to Meals
    paris: combine Kitchen Meals into Cooking
    paris: combine Cooking Food into Food
    paris: search Home
    paris: search Kitchen
    paris: search Cooking
    paris: search Kitchen or Food
    """
  stdout = """
    paris: search
      Garden or Kitchen: 1 file
        open.jpg
    paris: search
      Food or Garden: 2 files
        (now also takes in Food (@paris.3) or Meals)
        fork.jpg
        open.jpg
    paris: search
      Food: 1 file
        (now also takes in Food (@paris.3) or Meals)
        fork.jpg
        open.jpg (depends on review)
    paris: search
      Food: 1 file
        (now also takes in Food (@paris.3))
        fork.jpg
        open.jpg (depends on review)
    paris: search
      Food: 1 file
        fork.jpg
        open.jpg (depends on review)

    """
  expect_result(input, CommandResult { stdout })
}

test "each condition of a search brings in labels by itself" with scenarios {
  input = """
    nodes paris
    paris: create Home
    paris: tag h.jpg Home
    paris: split Home into Kitchen Garden
    paris: tag rake.jpg Garden
    paris: combine Kitchen Garden into House
    paris: search Home
    paris: search Kitchen
    paris: search Kitchen with Garden
    """
  stdout = """
    paris: search
      House: 2 files
        h.jpg
        rake.jpg
    paris: search
      House: 2 files
        (now also takes in Garden)
        h.jpg
        rake.jpg
    paris: search
      House with House: 2 files
        (now also takes in Garden or Kitchen)
        h.jpg
        rake.jpg

    """
  expect_result(input, CommandResult { stdout })
}

test "a script is wrong if a folder doesn't end in a slash" with scenarios {
  input = """
    nodes paris
    paris: create Home
    paris: split Home into Kitchen Garden
    paris: review
    paris: decide cook Home as Kitchen
    """
  expect_result(input, CommandResult {
    exit_code: 2,
    stderr: "labels: line 5: a folder has to end in /\n",
  })
}

test "a decision settles its folder's tags, even those from an office that was offline"
    with scenarios {
  input = """
    nodes paris tokyo
    paris: create Home
    paris: save outdoors as Home
    sync
    offline tokyo
    paris: tag cook/pan.jpg Home
    paris: tag cook/2026/pot.jpg Home
    paris: tag cookware/lid.jpg Home
    paris: tag yard/rake.jpg Home
    paris: tag yard/hose.jpg Home
    paris: tag logo.png Home
    paris: split Home into Kitchen Garden
    paris: save outdoors as Garden
    paris: backlog
    paris: decide cook/ Home as Kitchen
    paris: decide yard/ Home as Garden
    tokyo: tag cook/wok.jpg Home
    tokyo: tag cook/pan.jpg Home
    tokyo: tag Cook/cup.jpg Home
    online tokyo
    sync
    tokyo: show
    tokyo: decisions
    """
  stdout = """
    paris: backlog
      tagged Home, choose Garden or Kitchen: 6 files
        (no folder): 1 file
        cook/2026/: 1 file
        cook/: 1 file
        cookware/: 1 file
        yard/: 2 files
    tokyo: vocabulary
      Garden (@paris.9.2): 2 files
        yard/hose.jpg
        yard/rake.jpg
      Kitchen (@paris.9.1): 3 files
        cook/2026/pot.jpg
        cook/pan.jpg
        cook/wok.jpg
      Home (@paris.1): retired, now Garden or Kitchen
    tokyo: searches
      outdoors = Garden: 2 files
        yard/hose.jpg
        yard/rake.jpg
        Cook/cup.jpg (depends on review)
        cookware/lid.jpg (depends on review)
        logo.png (depends on review)
    tokyo: review
      Cook/cup.jpg, tagged Home: choose Garden or Kitchen
      cookware/lid.jpg, tagged Home: choose Garden or Kitchen
      logo.png, tagged Home: choose Garden or Kitchen
    tokyo: decisions
      cook/, tagged Home, as Kitchen: 3 files
      yard/, tagged Home, as Garden: 2 files

    """
  expect_result(input, CommandResult { stdout })
}

test "a file's own choice keeps a decision from its late tag too" with scenarios {
  input = """
    nodes paris tokyo
    paris: create Home
    paris: tag s/pan.jpg Home
    paris: tag s/rake.jpg Home
    sync
    offline tokyo
    paris: split Home into Kitchen Garden
    paris: choose s/rake.jpg Home as Garden
    paris: decide s/ Home as Kitchen
    tokyo: tag s/rake.jpg Home
    online tokyo
    sync
    tokyo: search Garden
    tokyo: search Kitchen
    tokyo: review
    tokyo: decisions
    tokyo: choose s/rake.jpg Home as Garden
    tokyo: backlog
    """
  stdout = """
    tokyo: search
      Garden: 1 file
        s/rake.jpg
    tokyo: search
      Kitchen: 1 file
        s/pan.jpg
        s/rake.jpg (depends on review)
    tokyo: review
      s/rake.jpg, tagged Home: choose Garden or Kitchen
    tokyo: decisions
      s/, tagged Home, as Kitchen: 1 file
    tokyo: backlog
      (none)

    """
  expect_result(input, CommandResult { stdout })
}

test "a decision follows its label as a choice does, and counts in untag" with scenarios {
  input = """
    nodes paris
    paris: create Home
    paris: create Dining
    paris: tag s/a.jpg Home
    paris: tag s/b.jpg Home
    paris: tag t/c.jpg Home
    paris: split Home into Kitchen Garden
    paris: decide s/ Home as Kitchen
    paris: rename Kitchen to Galley
    paris: combine Galley Dining into Cooking
    paris: tag s/d.jpg Cooking
    paris: decisions
    paris: untag s/b.jpg Kitchen
    paris: untag t/c.jpg Kitchen
    paris: split Cooking into Pots Knives
    paris: backlog
    paris: decisions
    paris: decide s/ Home as Pots
    paris: review
    paris: search Pots
    """
  stdout = """
    paris: decisions
      s/, tagged Home, as Cooking: 2 files
    line 14 refused: the file isn't tagged Kitchen
    paris: backlog
      tagged Cooking, choose Knives or Pots: 1 file
        s/: 1 file
      tagged Home, choose Garden or Knives or Pots: 1 file
        t/: 1 file
      tagged Home, choose Knives or Pots: 1 file
        s/: 1 file
    paris: decisions
      s/, tagged Home, as Knives or Pots: 1 file
    paris: review
      s/d.jpg, tagged Cooking: choose Knives or Pots
      t/c.jpg, tagged Home: choose Garden or Knives or Pots
    paris: search
      Pots: 1 file
        s/a.jpg
        s/d.jpg (depends on review)
        t/c.jpg (depends on review)

    """
  expect_result(input, CommandResult { exit_code: 1, stdout })
}

test "the deepest decision counts, a choice beats it, and a withdrawal falls back" with scenarios {
  input = """
    nodes paris
    paris: create Home
    paris: tag s/pan.jpg Home
    paris: tag s/out/rake.jpg Home
    paris: tag s/out/grill.jpg Home
    paris: split Home into Kitchen Garden
    paris: decide s/out/ Home as Garden
    paris: decide s/ Home as Kitchen
    paris: choose s/out/grill.jpg Home as Kitchen
    paris: search Kitchen
    paris: decisions
    paris: withdraw s/out/ Home
    paris: decisions
    paris: withdraw s/ Home
    paris: withdraw s/ Home
    paris: search Kitchen
    paris: decisions
    """
  stdout = """
    paris: search
      Kitchen: 2 files
        s/out/grill.jpg
        s/pan.jpg
    paris: decisions
      s/, tagged Home, as Kitchen: 1 file
      s/out/, tagged Home, as Garden: 1 file
    paris: decisions
      s/, tagged Home, as Kitchen: 2 files
    line 15 refused: the folder has no decision for Home
    paris: search
      Kitchen: 1 file
        s/out/grill.jpg
        s/out/rake.jpg (depends on review)
        s/pan.jpg (depends on review)
    paris: decisions
      (none)

    """
  expect_result(input, CommandResult { exit_code: 1, stdout })
}

test "rival decisions both stand, and a withdrawal spares one that it hadn't seen" with scenarios {
  input = """
    nodes paris tokyo
    paris: create Home
    paris: tag s/a.jpg Home
    paris: tag s/b.jpg Home
    paris: tag t/c.jpg Home
    paris: split Home into Kitchen Garden Bath
    paris: decide t/ Home as Bath
    sync
    offline tokyo
    paris: decide s/ Home as Kitchen
    tokyo: decide s/ Home as Garden
    paris: withdraw t/ Home
    tokyo: decide t/ Home as Garden
    online tokyo
    sync
    paris: decisions
    paris: review
    paris: choose s/b.jpg Home as Bath
    paris: decide s/ Home as Kitchen
    sync
    tokyo: vocabulary
    tokyo: decisions
    """
  stdout = """
    paris: decisions
      s/, tagged Home, as Garden or Kitchen: 2 files
      t/, tagged Home, as Garden: 1 file
    paris: review
      s/a.jpg, tagged Home: choose Garden or Kitchen
      s/b.jpg, tagged Home: choose Garden or Kitchen
    tokyo: vocabulary
      Bath (@paris.5.3): 1 file
        s/b.jpg
      Garden (@paris.5.2): 1 file
        t/c.jpg
      Kitchen (@paris.5.1): 1 file
        s/a.jpg
      Home (@paris.1): retired, now Bath or Garden or Kitchen
    tokyo: decisions
      s/, tagged Home, as Kitchen: 1 file
      t/, tagged Home, as Garden: 1 file

    """
  expect_result(input, CommandResult { stdout })
}

test "decide and withdraw look up their names, or say why they can't" with scenarios {
  input = """
    nodes paris
    paris: create Home
    paris: create Toys
    paris: tag 'new shoot/a.jpg' Home
    paris: decide 'new shoot/' Home as Toys
    paris: split Home into Home Garden
    paris: decide 'new shoot/' Home as Toys
    paris: decide 'new shoot/' Home as Shed
    paris: decide 'new shoot/' Home as @paris.1
    paris: decide 'new shoot/' home as Home
    paris: decide later/ Home as Garden
    paris: decisions
    paris: split Home into Kitchen Bath
    paris: decide 'new shoot/' Home as Bath
    paris: decide 'new shoot/' @paris.1 as Bath
    paris: withdraw later/ Home
    paris: withdraw later/ Toys
    paris: decisions
    """
  stdout = """
    line 5 refused: no divided label is known as Home
    line 7 refused: Toys isn't one of that tag's options
    line 8 refused: no label is known as Shed
    line 9 refused: @paris.1 has been combined or divided
    paris: decisions
      'new shoot/', tagged Home (@paris.1), as Home: 1 file
      later/, tagged Home (@paris.1), as Garden: 0 files
    line 14 refused: Home could mean @paris.1 or @paris.4.1
    line 17 refused: the folder has no decision for Toys
    paris: decisions
      'new shoot/', tagged Home (@paris.1), as Bath: 1 file

    """
  expect_result(input, CommandResult { exit_code: 1, stdout })
}

test "a script is wrong if it drops two labels on one line" with scenarios {
  input = """
    nodes paris
    paris: create Pilot
    paris: vocabulary
    paris: drop Pilot Trial
    """
  expect_result(input, CommandResult {
    exit_code: 2,
    stderr: "labels: line 4: expected NODE: drop LABEL\n",
  })
}

test "after a crash, a name still means the label that the node has shown" with scenarios {
  input = """
    nodes paris tokyo
    paris: create Spark
    sync
    paris: rename Spark to Bolt
    paris: create Spark
    wait 1
    tokyo: search Spark
    crash tokyo
    restart tokyo
    tokyo: tag new.png Spark
    sync
    paris: vocabulary
    """
  stdout = """
    tokyo: search
      Spark: 0 files
    paris: vocabulary
      Bolt (@paris.1, formerly Spark): 0 files
      Spark (@paris.3): 1 file
        new.png

    """
  expect_result(input, CommandResult { stdout }, options: no_faults)
}

test "a crash forgets neither a search that was printed nor the reason for a refusal"
    with scenarios {
  input = """
    nodes paris tokyo
    paris: create A
    paris: create B
    sync
    paris: tag f.jpg A
    paris: save s as A
    wait 1
    tokyo: searches
    crash tokyo
    restart tokyo
    tokyo: save s as B
    sync
    paris: searches
    wait 1
    paris: create C
    wait 1
    tokyo: create C
    crash tokyo
    restart tokyo
    tokyo: tag g.jpg C
    sync
    paris: search C
    """
  stdout = """
    tokyo: searches
      s = A: 1 file
        f.jpg
    paris: searches
      s = B: 0 files
    line 17 refused: a label is already called C
    paris: search
      C: 1 file
        g.jpg

    """
  expect_result(input, CommandResult { exit_code: 1, stdout }, options: no_faults)
}

test "a choice that the review list offered leaves the decision on the file's other tag"
    with scenarios {
  input = """
    nodes paris tokyo
    paris: create Home
    paris: tag cook/pan.jpg Home
    paris: split Home into Kitchen Garden
    paris: save indoors as Kitchen without Garden
    paris: save outdoors as Garden
    paris: decide cook/ Home as Kitchen
    paris: split Kitchen into Pots Cups
    sync
    offline tokyo
    paris: tag cook/pan.jpg Home
    paris: searches
    tokyo: choose cook/pan.jpg Home as Pots
    online tokyo
    sync
    paris: searches
    paris: review
    """
  stdout = """
    paris: searches
      indoors = Cups or Pots without Garden: 1 file
        cook/pan.jpg
      outdoors = Garden: 0 files
    paris: searches
      indoors = Cups or Pots without Garden: 1 file
        cook/pan.jpg
      outdoors = Garden: 0 files
    paris: review
      cook/pan.jpg, tagged Home: choose Cups or Pots

    """
  expect_result(input, CommandResult { stdout })
}

test "whether a choice agrees is judged by the decisions that stand now" with scenarios {
  input = """
    nodes paris
    paris: create Home
    paris: tag cook/pan.jpg Home
    paris: tag cook/herbs.jpg Home
    paris: split Home into Kitchen Garden
    paris: choose cook/pan.jpg Home as Kitchen
    paris: choose cook/herbs.jpg Home as Garden
    paris: tag cook/pan.jpg Home
    paris: tag cook/herbs.jpg Home
    paris: decide cook/ Home as Kitchen
    paris: review
    paris: decisions
    paris: decide cook/ Home as Garden
    paris: review
    paris: untag cook/herbs.jpg Garden
    paris: search Garden
    paris: decisions
    """
  stdout = """
    paris: review
      cook/herbs.jpg, tagged Home: choose Garden or Kitchen
    paris: decisions
      cook/, tagged Home, as Kitchen: 1 file
    paris: review
      cook/pan.jpg, tagged Home: choose Garden or Kitchen
    paris: search
      Garden: 0 files
        cook/pan.jpg (depends on review)
    paris: decisions
      cook/, tagged Home, as Garden: 0 files

    """
  expect_result(input, CommandResult { stdout })
}

test "a split bears only on the searches that name its label or a part" with scenarios {
  input = """
    nodes hq
    hq: create Home
    hq: create Sale
    hq: create Unused
    hq: tag a.jpg Home
    hq: tag b.jpg Home
    hq: tag b.jpg Sale
    hq: tag c.jpg Sale
    hq: split Home into Bath Garden Kitchen
    hq: save all as Home
    hq: save dry as Sale without Bath
    hq: save none as Unused
    hq: save part as Garden or Unused
    hq: save sale as Sale without Unused
    hq: searches
    """
  stdout = """
    hq: searches
      all = Bath or Garden or Kitchen: 2 files
        a.jpg
        b.jpg
      dry = Sale without Bath: 1 file
        c.jpg
        b.jpg (depends on review)
      none = Unused: 0 files
      part = Garden or Unused: 0 files
        a.jpg (depends on review)
        b.jpg (depends on review)
      sale = Sale without Unused: 2 files
        b.jpg
        c.jpg

    """
  expect_result(input, CommandResult { stdout })
}

test "a choice from an office that hadn't heard of a decision sends another tag back to review"
    with scenarios {
  input = """
    nodes paris tokyo
    paris: create Home
    paris: tag cook/pan.jpg Home
    paris: split Home into Kitchen Garden
    sync
    offline tokyo
    paris: decide cook/ Home as Kitchen
    paris: tag cook/pan.jpg Home
    paris: review
    tokyo: review
    tokyo: choose cook/pan.jpg Home as Garden
    online tokyo
    sync
    paris: search Garden
    paris: review
    paris: decisions
    """
  stdout = """
    paris: review
      (none)
    tokyo: review
      cook/pan.jpg, tagged Home: choose Garden or Kitchen
    paris: search
      Garden: 1 file
        cook/pan.jpg
    paris: review
      cook/pan.jpg, tagged Home: choose Garden or Kitchen
    paris: decisions
      cook/, tagged Home, as Kitchen: 0 files

    """
  expect_result(input, CommandResult { stdout })
}

test "a partitioned node passes on the news of one that has since crashed" with scenarios {
  input = """
    nodes paris tokyo lima
    paris: create Home
    sync
    partition tokyo lima
    tokyo: tag pan.jpg Home
    sync
    lima: search Home
    paris: search Home
    crash tokyo
    tokyo: tag wok.jpg Home
    tokyo: review
    online lima
    sync
    paris: search Home
    paris: combine Home home into House
    paris: split Home into Kitchen
    """
  stdout = """
    lima: search
      Home: 1 file
        pan.jpg
    paris: search
      Home: 0 files
    line 10 refused: tokyo is down
    line 11 refused: tokyo is down
    paris: search
      Home: 1 file
        pan.jpg
    line 15 refused: that takes two or more labels, all different
    line 16 refused: that takes two or more labels, all different

    """
  expect_result(input, CommandResult { exit_code: 1, stdout })
}

test "a repeated combination counts a file once, and a rival one sends a file to review"
    with scenarios {
  input = """
    nodes paris tokyo lima
    paris: create Phones
    paris: create Tablets
    paris: create Laptops
    paris: tag call.jpg Phones
    paris: tag slate.jpg Tablets
    sync
    offline tokyo lima
    paris: combine Phones Tablets into Mobile
    tokyo: combine Tablets Phones into MOBILE
    tokyo: tag call.jpg Mobile
    lima: combine Tablets Laptops into Computers
    online tokyo lima
    sync
    tokyo: vocabulary
    tokyo: review
    tokyo: backlog
    """
  stdout = """
    tokyo: vocabulary
      Computers (@lima.1): 0 files
      Mobile (@paris.6): 1 file
        call.jpg
      Laptops (@paris.3): retired, now Computers
      Phones (@paris.1): retired, now Mobile
      Tablets (@paris.2): retired, now Computers or Mobile
    tokyo: review
      slate.jpg, tagged Tablets: choose Computers or Mobile
    tokyo: backlog
      tagged Tablets, choose Computers or Mobile: 1 file
        (no folder): 1 file

    """
  expect_result(input, CommandResult { stdout })
}

test "one rival name or search wins, an untag beats a choice, and a settled choice is final"
    with scenarios {
  input = """
    nodes paris tokyo
    paris: create Spark
    paris: create Home
    paris: tag a.jpg Home
    paris: tag b.jpg Home
    paris: split Home into Kitchen Garden Bath
    sync
    offline tokyo
    paris: rename Spark to Bolt
    tokyo: rename Spark to Glow
    paris: save mine as Bath
    tokyo: save Mine as Garden
    paris: choose a.jpg Home as Kitchen
    tokyo: choose a.jpg Home as Garden
    paris: untag b.jpg Home
    tokyo: choose b.jpg Home as Garden
    online tokyo
    sync
    paris: search Bolt
    paris: searches
    paris: review
    paris: choose a.jpg Home as Bath
    paris: choose a.jpg Home as Kitchen
    paris: choose a.jpg Home as Garden
    """
  stdout = """
    paris: search
      Glow: 0 files
    paris: searches
      Mine = Garden: 0 files
        a.jpg (depends on review)
    paris: review
      a.jpg, tagged Home: choose Garden or Kitchen
    line 22 refused: Bath isn't one of that tag's options
    line 24 refused: the file has no tag Home to review

    """
  expect_result(input, CommandResult { exit_code: 1, stdout })
}

test "a decision doesn't reach a tag that was chosen by hand, even once its choice is divided"
    with scenarios {
  input = """
    nodes paris
    paris: create Home
    paris: tag cook/pan.jpg Home
    paris: tag cook/wok.jpg Home
    paris: split Home into Kitchen Garden
    paris: choose cook/pan.jpg Home as Kitchen
    paris: split Kitchen into Pots Cups
    paris: decide cook/ Home as Pots
    paris: backlog
    paris: rename Garden to Home
    paris: split Home into Lawn Shed
    paris: decide cook/ Garden as Lawn
    paris: withdraw cook/ Home
    paris: decisions
    """
  stdout = """
    paris: backlog
      tagged Home, choose Cups or Pots: 1 file
        cook/: 1 file
    line 13 refused: Home could mean @paris.1 or @paris.4.2
    paris: decisions
      cook/, tagged Home (@paris.1), as Pots: 1 file
      cook/, tagged Home (@paris.4.2), as Lawn: 0 files

    """
  expect_result(input, CommandResult { exit_code: 1, stdout })
}

test "a label's name ignores case, outer spaces and how an accent is typed, and a file's doesn't"
    with scenarios {
  input = """
    nodes paris
    paris: create Café  # typed three ways below
    paris: create ' CAFÉ '
    paris: tag a.jpg cafe\u{301}
    paris: tag A.jpg CAFÉ
    paris: create Thé
    paris: drop ' THE\u{301}'
    paris: vocabulary
    """
  stdout = """
    line 3 refused: a label is already called ' CAFÉ '
    paris: vocabulary
      'Café' (@paris.1): 2 files
        A.jpg
        a.jpg

    """
  with_tool(() => {
    write_file("names.txt", input)
    expect run_command("names.txt") == CommandResult { exit_code: 1, stdout }
  })
}

test "the network's report puts nothing on a node's disk" with scenarios {
  input = """
    nodes paris tokyo
    paris: create Home
    wait 1
    network
    crash tokyo
    paris: tag pan.jpg Home
    network
    """
  stdout = """
    network at tick 1
      paris: up, 1 change
      tokyo: up, 1 change
      messages: 1 sent, 0 lost, 0 repeated
      crashes: 0
    network at tick 1
      paris: up, 2 changes
      tokyo: down, 0 changes
      messages: 2 sent, 1 lost, 0 repeated
      crashes: 1

    """
  expect_result(input, CommandResult { stdout }, options: no_faults)
}
