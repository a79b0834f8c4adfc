// What a person asks of their node. Names become ids here, by what that node knows at the time.
import shlex
import unicode
import ./change { Action, Clause, LabelId, Revision, Tagging }
import ./library { Library }
import ./lineage { Label }
import ./vocabulary { Reference, Vocabulary }

pub type Request =
  | create(name: Text)
  | rename(label: Reference, name: Text)
  | combine(labels: List<Reference>, name: Text)
  | split(label: Reference, names: List<Text>)
  | tag(file: Text, label: Reference)
  | untag(file: Text, label: Reference)
  | choose(file: Text, tagged: Reference, chosen: Reference)
  | save_search(name: Text, clauses: List<Clause<Reference>>)

pub type Refusal =
  | unknown(Reference)
  | ambiguous(Reference, List<LabelId>)
  | retired(Reference)
  | name_taken(Text)
  | too_few_or_repeated
  | not_tagged(Reference)
  | not_in_review(Reference)
  | not_an_option(Reference)

pub Refusal is Shown {
  fn text(self) -> Text {
    match self {
      :unknown(label) => "no label is known as {label}"
      :ambiguous(label, ids) => "{label} could mean {ids.map(id => "{id}").join(" or ")}"
      :retired(label) => "{label} has been combined or divided"
      :name_taken(name) => "a label is already called {shlex.quote(name)}"
      :too_few_or_repeated => "that takes two or more labels, all different"
      :not_tagged(label) => "the file isn't tagged {label}"
      :not_in_review(label) => "the file has no tag {label} to review"
      :not_an_option(label) => "{label} isn't one of that tag's options"
    }
  }
}

// Works out the change that carries out a request, or fails with a Refusal.
pub fn Request.action(self, library: Library) -> Action {
  vocabulary = library.vocabulary
  match self {
    :create(name) => {
      check_name(vocabulary, name, [])
      :revise(:create(name))
    }
    :rename(label, name) => :revise(rename(vocabulary, label, name))
    :combine(labels, name) => :revise(combine(vocabulary, labels, name))
    :split(label, names) => :revise(split(vocabulary, label, names))
    :tag(file, label) => :retag(file, :tag(vocabulary.id(find(vocabulary, label))))
    :untag(file, label) => :retag(file, untag(library, file, label))
    :choose(file, tagged, chosen) => :retag(file, choose(library, file, tagged, chosen))
    :save_search(name, clauses) => :save_search(name, resolve_clauses(vocabulary, clauses))
  }
}

pub fn resolve_clauses(
  vocabulary: Vocabulary,
  clauses: [Clause<Reference>],
) -> List<Clause<LabelId>> {
  clauses.map(clause => Clause {
    labels: clause.labels.map(label => vocabulary.id(find(vocabulary, label))),
    is_excluded: clause.is_excluded,
  })
}

fn rename(vocabulary: Vocabulary, reference: Reference, name: Str) -> Revision {
  label = find_current(vocabulary, reference)
  check_name(vocabulary, name, [label])
  :rename(vocabulary.id(label), name)
}

fn combine(vocabulary: Vocabulary, references: [Reference], name: Str) -> Revision {
  labels = references.map(reference => find_current(vocabulary, reference))
  check_several(labels)
  check_name(vocabulary, name, labels)
  :combine(labels.map(label => vocabulary.id(label)), name)
}

fn split(vocabulary: Vocabulary, reference: Reference, names: [Text]) -> Revision {
  label = find_current(vocabulary, reference)
  check_several(names.map(name => unicode.name_key(name)))
  for name in names { check_name(vocabulary, name, [label]) }
  :split(vocabulary.id(label), names)
}

fn untag(library: Library, file: Str, reference: Reference) -> Tagging {
  label = find(library.vocabulary, reference)
  lineage = library.vocabulary.lineage

  // A name may stand for several labels that have ended up together, and any of them will do.
  namesakes = library.vocabulary.candidates(reference)
  tags = library.catalog.tags(file)
    .filter(tag => namesakes.has(tag.label) or tag.assignment(lineage) == label)
  if tags.is_empty() { fail Refusal.not_tagged(reference) }
  :untag(tags.map(tag => tag.id))
}

fn choose(library: Library, file: Str, tagged: Reference, chosen: Reference) -> Tagging {
  vocabulary = library.vocabulary

  // The name is looked up among the tags in review, since a current label may have taken it over.
  meanings = vocabulary.all_meanings(tagged)
  open =
    library.catalog.tags_in_review(vocabulary.lineage, file).filter(tag => meanings.has(tag.label))
  if open.is_empty() { fail Refusal.not_in_review(tagged) }
  check_unambiguous(vocabulary, tagged, Set.of(open.map(tag => tag.label)).keys())

  label = find_current(vocabulary, chosen)
  settled = open.filter(tag => tag.options(vocabulary.lineage).has(label))
  if settled.is_empty() { fail Refusal.not_an_option(chosen) }
  replaces = settled.flat_map(tag => tag.choices.map(choice => choice.id))
  :choose(settled.map(tag => tag.id), replaces, vocabulary.id(label))
}

fn find(vocabulary: Vocabulary, reference: Reference) -> Label {
  labels = vocabulary.meanings(reference)
  check_unambiguous(vocabulary, reference, labels)
  labels.first() else fail Refusal.unknown(reference)
}

fn find_current(vocabulary: Vocabulary, reference: Reference) -> Label {
  label = find(vocabulary, reference)
  if not vocabulary.lineage.is_current(label) { fail Refusal.retired(reference) }
  label
}

fn check_unambiguous(vocabulary: Vocabulary, reference: Reference, labels: [Label]) {
  if labels.size > 1 {
    fail Refusal.ambiguous(reference, labels.map(label => vocabulary.id(label)).sorted())
  }
}

// A name is free unless a current label has it, other than one that this change is replacing.
fn check_name(vocabulary: Vocabulary, name: Str, replaced: [Label]) {
  if vocabulary.holders(name).any(label => not replaced.has(label)) {
    fail Refusal.name_taken(name)
  }
}

fn check_several<T: Key + Copy>(items: [T]) {
  if items.size < 2 or Set.of(items).size < items.size { fail Refusal.too_few_or_repeated }
}
