import unicode

fn command(line: Str) -> Command { parse("nodes paris tokyo\n{line}").steps[0].command }

fn complaint(text: Str) -> Text {
  _ = parse(text) catch e { return "{e.line}: {e.message}" }
  "none"
}

test command {
  `tokyo: tag "a b.jpg" 'Smart Home'  # late` => :request(1, :tag("a b.jpg", :name("Smart Home")))
  "paris: combine into to into as"            => :request(0, :combine([:name("into"), :name("to")], "as"))
  "paris: split A into B C"                   => :request(0, :split(:name("A"), ["B", "C"]))
  "partition tokyo paris"                     => :event(:partition, [1, 0])
  "wait 5"                                    => :wait(5)
}

test "or joins labels more tightly than with and without" {
  expect command("paris: search A or B with C without D or E") == :view(0, :search([
    Clause { labels: [:name("A"), :name("B")] },
    Clause { labels: [:name("C")] },
    Clause { labels: [:name("D"), :name("E")], is_excluded: true },
  ]))
}

test "an id reads back as it's printed" (number: u32, part: u8) {
  id = LabelId { change: ChangeId { node: "new-york", number }, part }
  expect parse_label("{id}") == :id(id)
}

test "a label can be given a name only if its plainest spelling reads as a name" (ending: Text) {
  name = each("", " ", "\u{a0}", "\u{3000} ") + each("A", "@", "@paris.1", "A@") + ending
  form = each("create", "rename A to", "combine A B into", "split A into B")
  is_accepted = complaint("nodes paris\nparis: {form} {shlex.quote(name)}") == "none"

  plainest = unicode.name_key(name)
  reads_as_name = (parse_label(plainest) == :name(plainest)) catch _ { false }
  expect is_accepted == (reads_as_name and not name.chars.any(c => c.is_unsafe_to_print()))
}

test "a mistake is reported with its line" {
  expect complaint("# nothing\n") == "none"
  expect complaint("\nsync") == "2: a script begins with: nodes NAME..."
  expect complaint("nodes decide a\ncrash decide a") == "none"
  expect complaint("nodes a a") == "1: two nodes have the same name"
  expect complaint("nodes a.b") == "1: a node's name has only ASCII letters, digits, - and _"
  for (line, message) in [
    ("b: show", "no node is called b"),
    ("a:", "the node needs a command"),
    ("a: paint", "unknown command paint"),
    ("a: rename A B", "expected NODE: rename LABEL to NAME"),
    ("a: drop", "expected NODE: drop LABEL"),
    ("crash", "expected crash NODE..."),
    ("wait -1", "wait takes 0 to 1000000 ticks"),
    ("a: create 'A", "a quote or an escape is unfinished"),
    ("a: create ' '", "a name can't be blank or hold a control character"),
    (`a: create $'A\nB'`, "a name can't be blank or hold a control character"),
    ("a: create @A", "a label's name can't begin with @"),
    ("a: create ' @a.1'", "a label's name can't begin with @"),
    ("a: tag f @a", "a label's id looks like @paris.3 or @paris.3.1"),
    ("a: decide s A as B", "a folder has to end in /"),
    ("a: decide '' A as B", "a folder has to end in /"),
    (`a: decide $'s\n/' A as B`, "a name can't be blank or hold a control character"),
    ("a: decide s/ A B", "expected NODE: decide FOLDER LABEL as LABEL"),
    ("a: withdraw s A", "a folder has to end in /"),
    ("a: withdraw s/", "expected NODE: withdraw FOLDER LABEL"),
    ("a: search", "a query is labels joined by or, with and without"),
    ("a: search without A", "a query is labels joined by or, with and without"),
    ("a: search A and B", "a query is labels joined by or, with and without"),
  ] {
    expect complaint("nodes a\n{line}") == "2: {message}"
  }
}
