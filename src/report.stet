// A library as lines of text. Everything is sorted, so nodes with the same changes print the same.
import shlex
import unicode
import ./change { Clause, LabelId }
import ./library { Library }
import ./lineage { Label }
import ./search
import ./vocabulary { Vocabulary }

// The current labels with their files, and then the retired ones with what they've become.
pub fn vocabulary_lines(library: Library) -> List<Text> {
  vocabulary = library.vocabulary
  files = library.catalog.files_by_label(vocabulary.lineage)
  var current = List<Text>(), retired = List<Text>()
  for label in in_order(vocabulary, List.filled_by(files.size, label => Label(label))) {
    if vocabulary.is_dropped(label) { continue }
    if vocabulary.lineage.is_current(label) {
      current.push(total(heading(vocabulary, label), files[label].size))
      for file in files[label].sorted() { current.push("  {shlex.quote(file)}") }
    } else {
      heirs = alternatives(vocabulary, vocabulary.lineage.heirs([label]))
      retired.push("{heading(vocabulary, label)}: retired, now {heirs}")
    }
  }

  current + retired
}

pub fn saved_search_lines(library: Library) -> List<Text> {
  var lines = List<Text>()
  for key in library.searches.keys().sorted() {
    saved = library.searches[key]
    lines += search_lines(library, saved.clauses, prefix: "{shlex.quote(saved.name)} = ")
  }

  lines
}

// The search in today's labels, what combinations have brought into it, and what it finds.
pub fn search_lines(library: Library, clauses: [Clause<LabelId>], prefix: Str = "") -> List<Text> {
  conditions = search.translate(library.vocabulary, clauses)
  results = search.run(library.vocabulary, library.catalog, conditions)
  phrases = conditions.map(condition => {
    keyword = if condition.is_excluded { "without" } else { "with" }
    "{keyword} {alternatives(library.vocabulary, condition.labels)}"
  })

  query = phrases.join(" ")
  var lines: List<Text> = [total("{prefix}{query.trim_prefix("with ")}", results.matches.size)]
  for (is_excluded, verb) in [(false, "takes in"), (true, "leaves out")] {
    labels = search.brought_in(library.vocabulary, clauses, is_excluded)
    if labels.is_empty() { continue }
    lines.push("  (now also {verb} {alternatives(library.vocabulary, labels)})")
  }

  for file in results.matches { lines.push("  {shlex.quote(file)}") }
  for file in results.pending { lines.push("  {shlex.quote(file)} (depends on review)") }
  lines
}

// Passes on each tag that's in review: its file, and its label and options as they're printed.
fn for_each_in_review(library: Library, visit: fn(Str, Str, Str)) {
  vocabulary = library.vocabulary
  for file, _ in library.catalog.files {
    for tag in library.catalog.tags_in_review(vocabulary.lineage, file) {
      options = alternatives(vocabulary, tag.options(vocabulary.lineage))
      visit(file, title(vocabulary, tag.label), options)
    }
  }
}

// The choices that are waiting for a person. Tags that pose the same question share a line.
pub fn review_lines(library: Library) -> List<Text> {
  var lines = Set<Text>()
  for_each_in_review(library, (file, tagged, options) => {
    lines.put("{shlex.quote(file)}, tagged {tagged}: choose {options}")
  })

  lines.keys().sorted()
}

// The review list in totals: the files that pose each question, and then those in each folder.
pub fn backlog_lines(library: Library) -> List<Text> {
  var questions = Map<Text, Set<Text>>()
  for_each_in_review(library, (file, tagged, options) => {
    questions.get_or_insert("tagged {tagged}, choose {options}", Set()).add(file)
  })

  questions
    .map((question, files) => [total(question, files.size)] + folder_totals(files))
    .sorted()
    .flat_map(lines => lines)
}

fn folder_totals(files: Set<Text>) -> List<Text> {
  var counts = Map<Text, Int>()
  for file in files {
    counts.increment(
      if file.find_last('/') is some(at) { shlex.quote(file[..at + 1]) } else { "(no folder)" }
    )
  }

  counts.map((folder, count) => total("  {folder}", count)).sorted()
}

// The standing decisions, with what they lead to today and how many files they reach.
pub fn decision_lines(library: Library) -> List<Text> {
  vocabulary = library.vocabulary
  counts = library.catalog.files_reached(vocabulary.lineage)
  lines = library.catalog.decisions.standing.map((scope, choices) => {
    chosen = alternatives(vocabulary, vocabulary.lineage.heirs(choices.map(choice => choice.label)))
    subject = "{shlex.quote(scope.folder)}, tagged {title(vocabulary, scope.label)}, as {chosen}"
    total(subject, counts.get(scope) else 0)
  })

  lines.sorted()
}

fn total(subject: Str, files: Int) -> Text { "{subject}: {files.with_noun("file", "files")}" }

fn heading(vocabulary: Vocabulary, label: Label) -> Text {
  former = vocabulary.former_names(label).map(name => shlex.quote(name))
  suffix = if former.is_empty() { "" } else { ", formerly {former.join(", ")}" }
  "{shlex.quote(vocabulary.name(label))} ({vocabulary.id(label)}{suffix})"
}

// A label's name, with its id if the name could be taken for another label's.
fn title(vocabulary: Vocabulary, label: Label) -> Text {
  name = vocabulary.name(label)
  namesakes = if vocabulary.lineage.is_current(label) {
    vocabulary.now_called(name)
  } else {
    vocabulary.ever_called(:name(name))
  }

  if namesakes.all(other => other == label) {
    shlex.quote(name)
  } else {
    "{shlex.quote(name)} ({vocabulary.id(label)})"
  }
}

fn alternatives(vocabulary: Vocabulary, labels: Set<Label>) -> Text {
  in_order(vocabulary, labels.keys()).map(label => title(vocabulary, label)).join(" or ")
}

fn in_order(vocabulary: Vocabulary, labels: [Label]) -> List<Label> {
  labels.sorted_by(label => (unicode.name_key(vocabulary.name(label)), vocabulary.id(label)))
}
