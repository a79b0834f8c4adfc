// Parses the scripts that drive a simulation. README.md lists the commands.
import shlex
import unicode
import ./change { ChangeId, Clause, LabelId }
import ./request { Request }
import ./vocabulary { Reference }

pub data Script { nodes: List<Text> = [], steps: List<Step> = [] }
pub data Step { line: Int, command: Command }

pub type Command =
  | request(node: Size, Request)
  | view(node: Size, View)
  | event(Event, nodes: List<Size>)
  | wait(Ticks)
  | sync
  | network

pub type View =
  | show
  | vocabulary
  | searches
  | review
  | backlog
  | decisions
  | search(List<Clause<Reference>>)

pub type Event = offline | partition | online | crash | restart
pub type Ticks = Int where 0 <= it <= 1_000_000

pub data ScriptError { line: Int, message: Text }

// What's wrong with the line that's being parsed.
type Mistake { message: Text }

pub fn parse(text: Str) -> Script {
  var script = Script {}
  for index, line in text.lines() {
    script.add_line(index + 1, line) catch mistake {
      fail ScriptError { line: index + 1, message: mistake.message }
    }
  }

  script
}

fn Script.add_line(edit self, line: Int, text: Str) {
  words = shlex.split(text, skip_comments: true)
    else fail Mistake { message: "a quote or an escape is unfinished" }
  if words.is_empty() { return }

  // This comes first so that a blank folder is reported as a folder.
  if words is [node, "decide" | "withdraw", folder, ..]
      and node.ends_with(":")
      and not folder.ends_with("/") {
    fail Mistake { message: "a folder has to end in /" }
  }

  if words.any(word => word.is_blank() or word.chars.any(c => c.is_unsafe_to_print())) {
    fail Mistake { message: "a name can't be blank or hold a control character" }
  }

  if @nodes.is_empty() {
    @nodes = parse_nodes(words)
  } else {
    @steps.push(Step { line, command: parse_command(@nodes, words) })
  }
}

fn parse_nodes(words: [Text]) -> List<Text> {
  ["nodes", _, ..] = words else fail Mistake { message: "a script begins with: nodes NAME..." }
  names = words[1..]
  if not names.all(name => name.bytes.all(c => c.is_letter() or c.is_digit() or c is '-' | '_')) {
    fail Mistake { message: "a node's name has only ASCII letters, digits, - and _" }
  }

  if Set.of(names).size < names.size { fail Mistake { message: "two nodes have the same name" } }
  names
}

fn parse_command(nodes: [Text], words: [Text]) -> Command {
  if words[0].strip_suffix(":") is some(name) {
    node = find_node(nodes, name)
    if parse_view(words[1..]) is some(view) { return :view(node, view) }
    return :request(node, parse_request(words[1..]))
  }

  if Event.from_name(words[0]) is some(event) and words.size > 1 {
    return :event(event, words[1..].map(name => find_node(nodes, name)))
  }

  match words {
    ["wait", ticks] =>
      :wait(parse_ticks(ticks) else fail Mistake { message: "wait takes 0 to 1000000 ticks" })
    ["sync"] => :sync
    ["network"] => :network
    else => fail usage(words)
  }
}

fn parse_ticks(word: Str) -> Ticks? { Ticks.of(try word.to_int()) }

fn find_node(nodes: [Text], name: Str) -> Size {
  nodes.find_where(node => node == name)
    else fail Mistake { message: "no node is called {shlex.quote(name)}" }
}

fn parse_view(words: [Text]) -> View? {
  match words {
    ["show"] => :show
    ["vocabulary"] => :vocabulary
    ["searches"] => :searches
    ["review"] => :review
    ["backlog"] => :backlog
    ["decisions"] => :decisions
    ["search", ..] => :search(parse_query(words[1..]))
    else => none
  }
}

// Keywords are known by their positions, so a label may be called "to" or "into".
fn parse_request(words: [Text]) -> Request {
  match words {
    ["create", name] => :create(parse_name(name))
    ["rename", label, "to", name] => :rename(parse_label(label), parse_name(name))
    ["combine", .., "into", name] =>
      :combine(words[1..words.size - 2].map(word => parse_label(word)), parse_name(name))
    ["split", label, "into", ..] =>
      :split(parse_label(label), words[3..].map(word => parse_name(word)))
    ["drop", label] => :drop(parse_label(label))
    ["tag", file, label] => :tag(file, parse_label(label))
    ["untag", file, label] => :untag(file, parse_label(label))
    ["choose", file, tagged, "as", chosen] =>
      :choose(file, parse_label(tagged), parse_label(chosen))
    ["decide", folder, tagged, "as", chosen] =>
      :decide(folder, parse_label(tagged), parse_label(chosen))
    ["withdraw", folder, tagged] => :withdraw(folder, parse_label(tagged))
    ["save", name, "as", ..] => :save_search(name, parse_query(words[3..]))
    else => fail usage(words)
  }
}

fn parse_query(words: [Text]) -> List<Clause<Reference>> {
  mistake = Mistake { message: "a query is labels joined by or, with and without" }
  if words.size % 2 == 0 { fail mistake }
  var clauses: List<Clause<Reference>> = [Clause { labels: [parse_label(words[0])] }]
  for pair in words[1..].chunks(2) {
    label = parse_label(pair[1])
    match pair[0] {
      "or" => clauses[clauses.size - 1].labels.push(label)
      "with" => clauses.push(Clause { labels: [label] })
      "without" => clauses.push(Clause { labels: [label], is_excluded: true })
      else => fail mistake
    }
  }

  clauses
}

fn parse_name(word: Str) -> Text {
  if unicode.name_key(word).starts_with("@") {
    fail Mistake { message: "a label's name can't begin with @" }
  }

  word
}

fn parse_label(word: Str) -> Reference {
  id = word.strip_prefix("@") else return :name(word)
  :id(parse_id(id) else fail Mistake { message: "a label's id looks like @paris.3 or @paris.3.1" })
}

fn parse_id(text: Str) -> LabelId? {
  (node, rest) = text.cut('.')
  (number, part) = (try rest).cut('.')
  LabelId {
    change: ChangeId { node, number: try number.to_int() },
    part: try (part else "0").to_int(),
  }
}

fn usage(words: [Text]) -> Mistake {
  [verb, ..] = words else return Mistake { message: "the node needs a command" }
  form = form_of(verb) else return Mistake { message: "unknown command {shlex.quote(verb)}" }
  Mistake { message: "expected {form}" }
}

fn form_of(verb: Str) -> Text? {
  match verb {
    "create" => "NODE: create NAME"
    "rename" => "NODE: rename LABEL to NAME"
    "combine" => "NODE: combine LABEL... into NAME"
    "split" => "NODE: split LABEL into NAME..."
    "drop" => "NODE: drop LABEL"
    "tag" | "untag" => "NODE: {verb} FILE LABEL"
    "choose" => "NODE: choose FILE LABEL as LABEL"
    "decide" => "NODE: decide FOLDER LABEL as LABEL"
    "withdraw" => "NODE: withdraw FOLDER LABEL"
    "save" => "NODE: save NAME as QUERY"
    "search" => "NODE: search QUERY"
    "show" | "vocabulary" | "searches" | "review" | "backlog" | "decisions" => "NODE: {verb}"
    "offline" | "partition" | "online" | "crash" | "restart" => "{verb} NODE..."
    "wait" => "wait TICKS"
    "sync" | "network" => "{verb} alone on its line"
    "nodes" => "nodes only as the first command"
    else => none
  }
}
