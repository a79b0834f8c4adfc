// What a person asks of their node. Names become ids here, by what that node knows at the time.
part request_rules

import shlex
import unicode
import ./change { Action, ChangeId, Clause, LabelId, Revision, Tagging }
import ./decisions { Scope }
import ./library { Library, uses_are_counted }
import ./lineage { Label }
import ./tags { Tag, in_review }
import ./vocabulary { Reference, Vocabulary }

pub type Request =
  | create(name: Text)
  | rename(label: Reference, name: Text)
  | combine(labels: List<Reference>, name: Text)
  | split(label: Reference, names: List<Text>)
  | drop(label: Reference)
  | tag(file: Text, label: Reference)
  | untag(file: Text, label: Reference)
  | choose(file: Text, tagged: Reference, chosen: Reference)
  | decide(folder: Text, tagged: Reference, chosen: Reference)
  | withdraw(folder: Text, tagged: Reference)
  | save_search(name: Text, clauses: List<Clause<Reference>>)

pub type Refusal =
  | unknown(Reference)
  | ambiguous(Reference, List<LabelId>)
  | retired(Reference)
  | name_taken(Text)
  | too_few_or_repeated
  | not_tagged(Reference)
  | not_in_review(Reference)
  | not_an_option(Reference)
  | not_divided(Reference)
  | not_decided(Reference)
  | old_name(Reference)
  | not_original(Reference)
  | in_use(Reference)

pub Refusal is Shown {
  fn text(self) -> Text {
    match self {
      :unknown(label) => "no label is known as {label}"
      :ambiguous(label, ids) => "{label} could mean {ids.map(id => "{id}").join(" or ")}"
      :retired(label) => "{label} has been combined or divided"
      :name_taken(name) => "a label is already called {shlex.quote(name)}"
      :too_few_or_repeated => "that takes two or more labels, all different"
      :not_tagged(label) => "the file isn't tagged {label}"
      :not_in_review(label) => "the file has no tag {label} to review"
      :not_an_option(label) => "{label} isn't one of that tag's options"
      :not_divided(label) => "no divided label is known as {label}"
      :not_decided(label) => "the folder has no decision for {label}"
      :old_name(label) => "{label} is an old name"
      :not_original(label) => "{label} came from a combination or a split"
      :in_use(label) => "{label} is still in use"
    }
  }
}

// Works out the change that carries out a request, or fails with a Refusal.
pub fn Request.action(self, library: Library) -> Action {
  claim succeeds == @is_valid(library)
  claim if succeeds { @is_carried_out_by(result, library) }

  // A choice never moves a tag that's settled, or gives a tag a label that it couldn't mean.
  claim if succeeds and result is :retag(file, :choose(settled, _, label)) {
    lineage = library.vocabulary.lineage
    library.vocabulary.label_of(label) is some(chosen) and every id in settled {
      any tag in library.catalog.undecided_tags(file) {
        tag.id == id and tag.is_in_review(lineage) and tag.could_mean(lineage, chosen)
      }
    }
  }

  // A drop can't be undone, so it hits only a label that the vocabulary lists by what was typed.
  claim if succeeds and result is :revise(:drop(id, _)) {
    library.vocabulary.label_of(id) is some(label) and match self {
      :drop(:name(name)) => library.vocabulary.holds(label, name)
      :drop(:id(typed)) => library.vocabulary.label_of(typed) == label
      else => false
    }
  }

  vocabulary = library.vocabulary
  match self {
    :create(name) => {
      check_name(vocabulary, name, [])
      :revise(:create(name))
    }
    :rename(label, name) => :revise(rename(vocabulary, label, name))
    :combine(labels, name) => :revise(combine(vocabulary, labels, name))
    :split(label, names) => :revise(split(vocabulary, label, names))
    :drop(label) => :revise(drop(library, label))
    :tag(file, label) => :retag(file, :tag(vocabulary.id(find(vocabulary, label))))
    :untag(file, label) => :retag(file, untag(library, file, label))
    :choose(file, tagged, chosen) => :retag(file, choose(library, file, tagged, chosen))
    :decide(folder, tagged, chosen) => decide(library, folder, tagged, chosen)
    :withdraw(folder, tagged) => withdraw(library, folder, tagged)
    :save_search(name, clauses) => :save_search(name, resolve_clauses(vocabulary, clauses))
  }
}

pub fn resolve_clauses(
  vocabulary: Vocabulary,
  clauses: [Clause<Reference>],
) -> List<Clause<LabelId>> {
  claim succeeds == every clause in clauses { are_clear(vocabulary, clause.labels) }
  claim if succeeds { is_resolved(vocabulary, clauses, result) }

  clauses.map(clause => Clause {
    labels: find_ids(vocabulary, clause.labels),
    is_excluded: clause.is_excluded,
  })
}

fn find_ids(vocabulary: Vocabulary, references: [Reference]) -> List<LabelId> {
  claim succeeds == are_clear(vocabulary, references)
  claim if succeeds { each_means(vocabulary, references, result) }

  references.map(reference => vocabulary.id(find(vocabulary, reference)))
}

fn rename(vocabulary: Vocabulary, reference: Reference, name: Str) -> Revision {
  claim succeeds == can_rename(vocabulary, reference, name)
  claim if succeeds {
    result is :rename(id, given) and given == name and means(vocabulary, reference, id)
  }

  label = find_current(vocabulary, reference)
  check_name(vocabulary, name, [label])
  :rename(vocabulary.id(label), name)
}

fn combine(vocabulary: Vocabulary, references: [Reference], name: Str) -> Revision {
  claim succeeds == can_combine(vocabulary, references, name)
  claim if succeeds {
    result is :combine(ids, given) and given == name and each_means(vocabulary, references, ids)
  }

  labels = find_all_current(vocabulary, references)
  prove every holder: Label {
    labels.has(holder)
      == any reference in references { means_current(vocabulary, reference, holder) }
  }

  prove every j in 0..labels.size {
    every i in 0..j {
      (labels[i] == labels[j]) == mean_the_same(vocabulary, references[i], references[j])
    }
  }

  check_several(labels)
  check_name(vocabulary, name, labels)
  :combine(labels.map(label => vocabulary.id(label)), name)
}

fn split(vocabulary: Vocabulary, reference: Reference, names: [Text]) -> Revision {
  claim succeeds == can_split(vocabulary, reference, names)
  claim if succeeds {
    result is :split(id, given) and given == names and means(vocabulary, reference, id)
  }

  label = find_current(vocabulary, reference)
  check_several(names.map(name => unicode.name_key(name)))
  for name in names { check_name(vocabulary, name, [label]) }
  :split(vocabulary.id(label), names)
}

fn drop(library: Library, reference: Reference) -> Revision {
  claim succeeds == can_drop(library, reference)
  claim if succeeds { is_drop(library.vocabulary, reference, result) }

  vocabulary = library.vocabulary
  label = find_current(vocabulary, reference)
  if reference is :name(name) and not vocabulary.is_now_called(label, unicode.name_key(name)) {
    fail Refusal.old_name(reference)
  }

  if not vocabulary.lineage.is_original(label) { fail Refusal.not_original(reference) }
  proof uses_are_counted(library, label)
  if vocabulary.usage.standing(label) > 0 { fail Refusal.in_use(reference) }
  :drop(vocabulary.id(label), vocabulary.usage.ever(label))
}

fn untag(library: Library, file: Str, reference: Reference) -> Tagging {
  claim succeeds == can_untag(library, file, reference)
  claim if succeeds { is_removal(library, file, reference, result) }

  vocabulary = library.vocabulary
  _ = find(vocabulary, reference)  // This refuses a name that's unknown or ambiguous.

  // A name may stand for several labels that have ended up together, and any of them will do.
  namesakes = Set.of(vocabulary.now_or_else_once_called(reference))
  tags = library.catalog.decided_tags(vocabulary.lineage, file)
  var removed = List<ChangeId>()
  for at, tag in tags {
    invariant every id: ChangeId {
      removed.has(id)
        == any done in tags[..at] { done.id == id and is_tag_for(vocabulary, done, reference) }
    }

    if tag.was_surely_under(vocabulary.lineage, namesakes) { removed.push(tag.id) }
  }

  prove every tag in tags {
    if is_tag_for(vocabulary, tag, reference) { removed.has(tag.id) }
  }

  if removed.is_empty() { fail Refusal.not_tagged(reference) }
  prove removed.has(removed[0])
  :untag(removed)
}

fn choose(library: Library, file: Str, tagged: Reference, chosen: Reference) -> Tagging {
  claim succeeds == can_choose(library, file, tagged, chosen)
  claim if succeeds { is_choice(library, file, tagged, chosen, result) }

  vocabulary = library.vocabulary
  open = find_open_tags(library, file, tagged)
  label = find_current(vocabulary, chosen)
  prove every tag: Tag {
    has_option(vocabulary, tag, chosen) == tag.could_mean(vocabulary.lineage, label)
  }

  settled = with_option(vocabulary, open, label)
  prove every tag: Tag {
    settled.has(tag)
      == (library.catalog.undecided_tags(file).has(tag)
        and is_settled(vocabulary, tag, tagged, chosen))
  }

  if settled.is_empty() { fail Refusal.not_an_option(chosen) }
  prove settled.has(settled[0]) and open.has(settled[0])
  choice = settle(settled, vocabulary.id(label))
  prove settles(choice, settled, vocabulary.id(label))
    and are_settled(library, file, tagged, chosen, settled)
  choice
}

// The name is looked up among the tags in review, since a current label may have taken it over.
// Decisions play no part, so that a choice can make an exception of a file.
fn find_open_tags(library: Library, file: Str, tagged: Reference) -> List<Tag> {
  spec tags = library.catalog.undecided_tags(file)
  claim succeeds == any tag in tags { is_only_open_label(library.vocabulary, tags, tag, tagged) }
  claim if succeeds {
    every tag: Tag {
      result.has(tag) == (tags.has(tag) and is_open(library.vocabulary, tag, tagged))
    }
  }

  vocabulary = library.vocabulary
  namesakes = vocabulary.ever_called(tagged)
  open = in_review(vocabulary.lineage, library.catalog.undecided_tags(file))
    .filter(tag => namesakes.has(tag.label))
  prove every tag: Tag {
    open.has(tag) == (tags.has(tag) and is_open(vocabulary, tag, tagged))
  }

  if open.is_empty() { fail Refusal.not_in_review(tagged) }
  prove every tag in tags {
    if is_only_open_label(vocabulary, tags, tag, tagged) {
      every other in open { other.label == tag.label }
    }
  }

  if open.any(tag => tag.label != open[0].label) {
    fail ambiguity(vocabulary, tagged, Set.of(open.map(tag => tag.label)).keys())
  }

  prove is_only_open_label(vocabulary, tags, open[0], tagged)
  open
}

fn with_option(vocabulary: Vocabulary, tags: [Tag], label: Label) -> List<Tag> {
  claim every tag: Tag {
    result.has(tag) == (tags.has(tag) and tag.could_mean(vocabulary.lineage, label))
  }

  tags.filter(tag => tag.options(vocabulary.lineage).has(label))
}

fn settle(tags: [Tag], label: LabelId) -> Tagging {
  claim settles(result, tags, label)

  :choose(
    tags.map(tag => tag.id),
    tags.flat_map(tag => tag.choices.map(choice => choice.id)),
    label,
  )
}

fn decide(library: Library, folder: Str, tagged: Reference, chosen: Reference) -> Action {
  claim succeeds == can_decide(library.vocabulary, tagged, chosen)
  claim if succeeds { is_decision(library, folder, tagged, chosen, result) }

  vocabulary = library.vocabulary
  label = find_divided(vocabulary, tagged)
  part = find_current(vocabulary, chosen)
  if not vocabulary.lineage.heirs([label]).has(part) { fail Refusal.not_an_option(chosen) }
  replaces = standing_ids(library, Scope { folder, label })
  :decide(folder, vocabulary.id(label), replaces, vocabulary.id(part))
}

// The name is looked up among the divided labels, since a current label may have taken it over.
fn find_divided(vocabulary: Vocabulary, reference: Reference) -> Label {
  claim succeeds == any label: Label { is_only_divided(vocabulary, reference, label) }
  claim if succeeds { is_only_divided(vocabulary, reference, result) }

  labels = vocabulary.ever_called(reference).filter(label => vocabulary.lineage.is_divided(label))
  prove every label: Label {
    labels.has(label) == is_divided(vocabulary, reference, label)
  }

  at_most_one(vocabulary, reference, labels) else fail Refusal.not_divided(reference)
}

fn withdraw(library: Library, folder: Str, tagged: Reference) -> Action {
  claim succeeds == can_withdraw(library, folder, tagged)
  claim if succeeds { is_withdrawal(library, folder, tagged, result) }

  vocabulary = library.vocabulary
  labels = vocabulary.ever_called(tagged)
    .filter(label => library.catalog.decisions.standing.has(Scope { folder, label }))
  prove every label: Label {
    labels.has(label) == is_decided(library, folder, tagged, label)
  }

  label = at_most_one(vocabulary, tagged, labels) else fail Refusal.not_decided(tagged)
  :withdraw(folder, vocabulary.id(label), standing_ids(library, Scope { folder, label }))
}

fn standing_ids(library: Library, scope: Scope) -> List<ChangeId> {
  claim are_standing(library, scope, result)

  library.catalog.decisions.choices(scope).map(choice => choice.id)
}

fn find(vocabulary: Vocabulary, reference: Reference) -> Label {
  claim succeeds == is_clear(vocabulary, reference)
  claim if succeeds { is_meaning(vocabulary, reference, result) }

  labels = vocabulary.meaning_or_candidates(reference)
  at_most_one(vocabulary, reference, labels) else fail Refusal.unknown(reference)
}

fn find_current(vocabulary: Vocabulary, reference: Reference) -> Label {
  claim succeeds == is_current(vocabulary, reference)
  claim if succeeds {
    is_meaning(vocabulary, reference, result) and means_current(vocabulary, reference, result)
  }

  label = find(vocabulary, reference)
  if not vocabulary.lineage.is_current(label) { fail Refusal.retired(reference) }
  label
}

fn find_all_current(vocabulary: Vocabulary, references: [Reference]) -> List<Label> {
  claim succeeds == every reference in references { is_current(vocabulary, reference) }
  claim if succeeds {
    result.size == references.size and every at, reference in references {
      is_meaning(vocabulary, reference, result[at])
        and means_current(vocabulary, reference, result[at])
    }
  }

  references.map(reference => find_current(vocabulary, reference))
}

// The label that a lookup found, if it found any. If it found several, the reference is refused.
fn at_most_one(vocabulary: Vocabulary, reference: Reference, labels: [Label]) -> Label? {
  claim succeeds == (labels.size <= 1)
  claim if succeeds { result == labels.first() }
  claim if fails and every label: Label { labels.count_of(label) <= 1 } {
    any one: Label, other: Label { one != other and labels.has(one) and labels.has(other) }
  }

  prove if labels.size > 1 { labels.has(labels[0]) and labels.has(labels[1]) }
  if labels.size > 1 { fail ambiguity(vocabulary, reference, labels) }
  labels.first()
}

fn ambiguity(vocabulary: Vocabulary, reference: Reference, labels: [Label]) -> Refusal {
  :ambiguous(reference, labels.map(label => vocabulary.id(label)).sorted())
}

// A name is free unless a current label has it, other than one that this change is replacing.
fn check_name(vocabulary: Vocabulary, name: Str, replaced: [Label]) {
  claim succeeds == every holder: Label {
    if vocabulary.holds(holder, name) { replaced.has(holder) }
  }

  if vocabulary.now_called(name).any(label => not replaced.has(label)) {
    fail Refusal.name_taken(name)
  }
}

fn check_several<T: Key + Copy>(items: [T]) {
  claim succeeds
    == (items.size >= 2 and every j in 0..items.size {
      every i in 0..j { items[i] != items[j] }
    })

  if items.size < 2 or Set.of(items).size < items.size { fail Refusal.too_few_or_repeated }
}
