// What a node should find and print, going by the model alone.
import shlex { quote }
import unicode { name_key }
import ./change { Clause, LabelId }
import ./model { Model }
import ./random_requests { files }
import ./search { Results }

pub fn results(model: Model, clauses: [Clause<LabelId>]) -> Results {
  var found = Results {}
  for file in files {
    answers = clauses.map(clause => model.answers(file, clause))
    if answers.all(possible => not possible.has(false)) {
      found.matches.push(file)
    } else if answers.all(possible => possible.has(true)) {
      found.pending.push(file)
    }
  }

  found
}

pub fn printout(model: Model) -> List<Text> {
  labels = model.in_order(model.known_labels()).sorted_by(label => not model.is_current(label))
  labels.flat_map(label => model.label_lines(label))
    + model.searches.keys().sorted().flat_map(key => model.search_lines(key))
    + Set.of(files.flat_map(file => model.review_lines(file))).keys().sorted()
    + model.backlog_lines()
    + model.decision_lines()
}

fn Model.label_lines(self, label: Text) -> List<Text> {
  naming = @labels[label]
  former = Set.of(naming.all_names())
    .keys()
    .sorted()
    .filter(name => name_key(name) != name_key(naming.name()))
    .map(name => quote(name))
  history = if former.is_empty() { "" } else { ", formerly {former.join(", ")}" }
  heading = "{quote(naming.name())} ({naming.id()}{history})"
  if not @is_current(label) {
    return ["{heading}: retired, now {@titles(@outcomes(label))}"]
  }

  listed = files.filter(file => @decided_tags(file).any(tag => tag.options == Set.of([label])))
  ["{heading}: {listed.size.with_noun("file", "files")}"] + listed.map(file => "  {file}")
}

fn Model.search_lines(self, key: Text) -> List<Text> {
  (name, clauses) = @searches[key]
  var heading = quote(name)
  for at, clause in clauses {
    word = if at == 0 { "=" } else if clause.is_excluded { "without" } else { "with" }
    heading += " {word} {@titles(clause.labels.flat_map(id => @outcomes(@pedigree(id))))}"
  }

  Results { matches, pending } = results(self, clauses)
  ["{heading}: {matches.size.with_noun("file", "files")}"]
    + @widening_line("takes in", clauses.filter(clause => not clause.is_excluded))
    + @widening_line("leaves out", clauses.filter(clause => clause.is_excluded))
    + matches.map(file => "  {file}")
    + pending.map(file => "  {file} (depends on review)")
}

fn Model.widening_line(self, verb: Str, clauses: [Clause<LabelId>]) -> List<Text> {
  labels = clauses.flat_map(clause => @brought_in(clause))
  if labels.is_empty() { [] } else { ["  (now also {verb} {@titles(labels)})"] }
}

fn Model.review_lines(self, file: Text) -> List<Text> {
  @decided_tags(file)
    .filter(tag => tag.options.size > 1)
    .map(tag => "{file}, tagged {@title(tag.label)}: choose {@titles(tag.options.keys())}")
}

// Counts the lines of the review list.
fn Model.backlog_lines(self) -> List<Text> {
  var asked = List<(Text, Text)>()
  for file in files {
    for line in @review_lines(file) {
      asked.push_unique((line.trim_prefix("{file}, ").replace(": choose", ", choose"), file))
    }
  }

  var lines = List<Text>()
  for heading in tally(asked.map(pair => pair.0)) {
    listed = asked.filter(pair => heading.starts_with("{pair.0}: "))
    lines += [heading] + tally(listed.map(pair => "  {folder_of(pair.1)}"))
  }

  lines
}

fn Model.decision_lines(self) -> List<Text> {
  lines = @decisions().map(decision => {
    rivals =
      @decisions().filter(each => each.folder == decision.folder and each.label == decision.label)
    chosen = @titles(rivals.flat_map(each => @outcomes(each.chosen)))
    reached = files.count(file => @decided_tags(file).any(tag => tag.decisions.has(decision)))
    "{quote(decision.folder)}, tagged {@title(decision.label)}, as {chosen}: "
      + reached.with_noun("file", "files")
  })

  Set.of(lines).keys().sorted()
}

fn folder_of(file: Str) -> Text {
  (folder, some(_)) = file.cut_last('/') else return "(no folder)"
  quote("{folder}/")
}

fn tally(subjects: [Text]) -> List<Text> {
  Set.of(subjects)
    .map(
      subject => "{subject}: {subjects.count(each => each == subject).with_noun("file", "files")}"
    )
    .sorted()
}

fn Model.titles(self, labels: [Text]) -> Text {
  @in_order(labels).map(label => @title(label)).join(" or ")
}

// A current label can be confused with another current one, and a retired label with any other.
fn Model.title(self, label: Text) -> Text {
  naming = @labels[label]
  namesakes = if @is_current(label) {
    @now_called(naming.name())
  } else {
    @ever_called(:name(naming.name()))
  }

  alone: List<Text> = if @dropped.has(label) { [] } else { [label] }
  if namesakes == alone { quote(naming.name()) } else { "{quote(naming.name())} ({naming.id()})" }
}

fn Model.in_order(self, labels: [Text]) -> List<Text> {
  Set.of(labels).keys().sorted_by(label => (name_key(@labels[label].name()), @labels[label].id()))
}
