// Files and their tags. A tag is never rewritten when its label changes. It's translated through
// the lineage when it's read, so it doesn't matter whether the tag or the change arrived first.
// Folders' decisions are applied to it then too, for the same reason.
part proofs/catalog

import ./change { ChangeId, Tagging }
import ./decisions { Decisions, Scope }
import ./lineage { Label, Lineage, paths_join }
import ./vocabulary { Vocabulary }

pub data Choice { id: ChangeId, label: Label }

// A tag has several choices only if people made them without seeing each other's.
pub data Tag { id: ChangeId, label: Label, choices: List<Choice> = [] }

pub type Catalog { pub readonly files: Map<Text, List<Tag>>, pub readonly decisions: Decisions }

// Whether the tag could mean this current label, given what people have chosen so far.
pub spec fn Tag.could_mean(self, lineage: Lineage, heir: Label) -> Bool {
  if @choices.size == 0 { return lineage.has_heir(@label, heir) }
  any choice in @choices { lineage.has_heir(choice.label, heir) }
}

pub spec fn Tag.is_within(self, lineage: Lineage) -> Bool {
  @label < lineage.count() and every choice in @choices { choice.label < lineage.count() }
}

pub spec fn Tag.can_only_mean(self, lineage: Lineage, label: Label) -> Bool {
  @could_mean(lineage, label)
    and every other: Label { other == label or not @could_mean(lineage, other) }
}

pub spec fn Tag.is_in_review(self, lineage: Lineage) -> Bool {
  not any label: Label { @can_only_mean(lineage, label) }
}

// If choices stand for the tag, only the routes through a chosen label count.
pub spec fn Tag.has_route(self, lineage: Lineage, route: [Label]) -> Bool {
  lineage.is_route(@label, route)
    and (@choices.size == 0 or any choice in @choices { route.has(choice.label) })
}

pub fn Tag.options(self, lineage: Lineage) -> Set<Label> {
  claim every heir: Label { result.has(heir) == @could_mean(lineage, heir) }

  // No history leaves a tag with nowhere to go.
  claim result.size > 0

  if @choices.is_empty() { return lineage.heirs([@label]) }
  lineage.heirs(@choices.map(choice => choice.label))
}

// The label that the tag puts its file under, or none if a person has to choose.
pub fn Tag.assignment(self, lineage: Lineage) -> Label? {
  claim every label: Label { (result == label) == @can_only_mean(lineage, label) }

  options = @options(lineage)
  if options.size == 1 { options.key_at(0) } else { none }
}

// Whether the tag is or once was under one of these labels, whichever route it took.
pub fn Tag.was_surely_under(self, lineage: Lineage, labels: Set<Label>) -> Bool {
  claim result == every route: [Label] {
    if @has_route(lineage, route) {
      any label in route { labels.has(label) }
    }
  }

  if @choices.is_empty() { return lineage.must_pass(@label, @label, labels) }
  @choices.all(choice => lineage.must_pass(@label, choice.label, labels))
}

pub fn Catalog.new() -> Catalog { Catalog { files: Map(), decisions: Decisions() } }

// The file's tags with only their own choices, as though there were no decisions.
pub fn Catalog.tags(self, file: Str) -> List<Tag> { @files.get(file) else [] }

// How many tags were made with the label.
pub spec fn Catalog.tag_count(self, label: Label) -> Int {
  @files.values().sum(tags => tags.count(tag => tag.label == label))
}

// Whether one of the file's tags with the scope's label has a choice that doesn't agree.
spec fn Catalog.is_exception(self, lineage: Lineage, file: Str, scope: Scope) -> Bool {
  any tag in @tags(file) {
    tag.label == scope.label and not @decisions.agree_with(lineage, scope, tag.choices)
  }
}

// Whether the scope's decisions reach the file's tags that have its label and no choice.
pub spec fn Catalog.is_reached(self, lineage: Lineage, file: Str, scope: Scope) -> Bool {
  @decisions.is_deepest(scope, file)
    and (any tag in @tags(file) { tag.label == scope.label and tag.choices.size == 0 })
    and not @is_exception(lineage, file, scope)
}

// The file's tags, where each decision that reaches one counts as its choice.
pub spec fn Catalog.as_decided(self, lineage: Lineage, file: Str) -> [Tag] {
  @tags(file).map(tag => @tag_as_decided(lineage, file, tag))
}

spec fn Catalog.tag_as_decided(self, lineage: Lineage, file: Str, tag: Tag) -> Tag {
  if tag.choices.size > 0 { return tag }
  scopes = @decisions.standing.keys()
  scope = scopes.first_where(each => each.label == tag.label and @is_reached(lineage, file, each))
    else return tag
  Tag { ..tag, choices: @decisions.choices(scope) }
}

// The scopes whose decisions reach the file, by their labels.
pub fn Catalog.scopes_reaching(self, lineage: Lineage, file: Str) -> Map<Label, Scope> {
  claim every label: Label, scope: Scope {
    (result.get(label) == scope) == (scope.label == label and @is_reached(lineage, file, scope))
  }

  tags = @tags(file)
  var scopes = Map<Label, Scope>()
  for at, tag in tags {
    invariant every label: Label, scope: Scope {
      (scopes.get(label) == scope)
        == (scope.label == label
          and @decisions.is_deepest(scope, file)
          and any done in tags[..at] { done.label == label and done.choices.size == 0 })
    }

    if not tag.choices.is_empty() { continue }
    if @decisions.deepest(file, tag.label) is some(scope) { scopes[tag.label] = scope }
  }

  spec deepest = scopes
  for at, tag in tags {
    invariant every label: Label, scope: Scope {
      (scopes.get(label) == scope)
        == (deepest.get(label) == scope and every done in tags[..at] {
          done.label != label or @decisions.agree_with(lineage, scope, done.choices)
        })
    }

    scope = scopes.get(tag.label) else continue
    if @decisions.are_overruled_by(lineage, scope, tag.choices) { scopes.swap_remove(tag.label) }
  }

  scopes
}

// How many files each scope's decisions reach. Those that reach none are left out.
pub fn Catalog.files_reached(self, lineage: Lineage) -> Map<Scope, Int> {
  claim every scope: Scope {
    (result.get(scope) else 0) == @files.keys().count(file => @is_reached(lineage, file, scope))
  }

  var counts = Map<Scope, Int>()
  for file, _ in @files {
    invariant every scope: Scope {
      (counts.get(scope) else 0) == @files.keys()[..@files.size - _rest.size()]
        .count(done => @is_reached(lineage, done, scope))
    }

    count_each(edit counts, @scopes_reaching(lineage, file))
  }

  counts
}

fn count_each(edit counts: Map<Scope, Int>, scopes: Map<Label, Scope>) {
  proved require every label, scope in scopes { scope.label == label }
  claim every scope: Scope {
    (counts.get(scope) else 0)
      == ((old counts).get(scope) else 0) + Int(scopes.get(scope.label) == scope)
  }

  for _, reaching in scopes {
    invariant every scope: Scope {
      (counts.get(scope) else 0)
        == ((old counts).get(scope) else 0)
          + Int(scopes.get(scope.label) == scope and not _rest.has(scope.label))
    }

    counts.get_or_insert(reaching, 0) += 1
  }
}

pub fn Catalog.decided_tags(self, lineage: Lineage, file: Str) -> List<Tag> {
  claim result == @as_decided(lineage, file)

  if @decisions.is_empty() { return @tags(file) }
  scopes = @scopes_reaching(lineage, file)
  @tags(file).map(tag => {
    if not tag.choices.is_empty() { return tag }
    scope = scopes.get(tag.label) else return tag
    Tag { ..tag, choices: @decisions.choices(scope) }
  })
}

// Whatever decisions stand, they lose no tag and override no choice. A tag's choices are its own,
// or else were decided for its label in a folder that its file is in.
pub proof fn decisions_keep_to_their_tags(catalog: Catalog, lineage: Lineage, file: Text) {
  spec tags = catalog.tags(file)
  spec decided = catalog.as_decided(lineage, file)
  claim decided.size == tags.size
  claim every at, tag in tags { decided[at].id == tag.id and decided[at].label == tag.label }
  claim every at, tag in tags {
    if tag.choices.size > 0 { decided[at] == tag }
  }

  claim every scope: Scope {
    if catalog.decisions.is_deepest(scope, file) and catalog.is_exception(lineage, file, scope) {
      every at, tag in tags { tag.label != scope.label or decided[at] == tag }
    }
  }

  claim every at, tag in tags {
    decided[at] == tag or any scope, choices in catalog.decisions.standing {
      scope.label == tag.label and file.starts_with(scope.folder) and decided[at].choices == choices
    }
  }
}

// No tag is missed, whenever it arrived: the deepest decisions are its choices, unless it has its
// own or its file is an exception.
pub proof fn decisions_miss_no_tag(catalog: Catalog, lineage: Lineage, file: Text, scope: Scope) {
  spec tags = catalog.tags(file)

  require catalog.decisions.is_deepest(scope, file)
  require not catalog.is_exception(lineage, file, scope)

  claim every at, tag in tags {
    if tag.label == scope.label and tag.choices.size == 0 {
      catalog.as_decided(lineage, file)[at].choices == catalog.decisions.choices(scope)
    }
  }
}

// Replaces some of a scope's decisions, and returns how many it ends. It rewrites no tag.
pub fn Catalog.replace_decisions(
  edit self,
  scope: Scope,
  removed: [ChangeId],
  added: [Choice],
) -> ignorable Size {
  claim @decisions.has_replaced(old @decisions, scope, removed, added)
  claim identical(@files, old @files)

  @decisions.replace(scope, removed, added)
}

// All that the change with this id does to its file's tags.
pub spec fn is_retagged(
  before: [Tag],
  after: [Tag],
  vocabulary: Vocabulary,
  id: ChangeId,
  tagging: Tagging,
) -> Bool {
  match tagging {
    :tag(label) => after.last() is some(added)
      and after == before + [added]
      and added.id == id
      and vocabulary.label_of(label) == added.label
      and added.choices.size == 0
    :untag(removed) => after == before.filter(tag => not removed.has(tag.id))
    :choose(settled, replaces, label) => after.size == before.size and every at, tag in before {
      if settled.has(tag.id) {
        vocabulary.label_of(label) is some(chosen)
          and tag.gains(Choice { id, label: chosen }, replaces, after[at])
      } else {
        after[at] == tag
      }
    }
  }
}

spec fn Tag.gains(self, made: Choice, replaces: [ChangeId], after: Tag) -> Bool {
  after.id == @id
    and after.label == @label
    and after.choices == @choices.filter(choice => not replaces.has(choice.id)) + [made]
}

// Returns the label of each tag that it removes.
pub fn Catalog.apply(
  edit self,
  vocabulary: Vocabulary,
  id: ChangeId,
  file: Str,
  tagging: Tagging,
) -> ignorable List<Label> {
  claim is_retagged((old self).tags(file), @tags(file), vocabulary, id, tagging)
  claim every other: Text { other == file or @tags(other) == (old self).tags(other) }
  claim tagging is :untag(_) or result.size == 0
  claim every label: Label {
    @tag_count(label)
      == (old self).tag_count(label)
        - result.count_of(label)
        + Int(tagging is :tag(added) and vocabulary.label_of(added) == label)
  }

  edit tags = @files.get_or_insert(file, [])
  match tagging {
    :tag(label) => tags.push(Tag { id, label: vocabulary.label(label) })
    :untag(removed) => return remove_tags(edit tags, removed)
    :choose(settled, replaces, label) => for at, edit tag in tags {
      invariant every other, had in (old self).tags(file) {
        if other < at and settled.has(had.id) {
          vocabulary.label_of(label) is some(chosen)
            and had.gains(Choice { id, label: chosen }, replaces, tags[other])
        } else {
          tags[other] == had
        }
      }

      if not settled.has(tag.id) { continue }
      tag.choices.retain(choice => not replaces.has(choice.id))
      tag.choices.push(Choice { id, label: vocabulary.label(label) })
    }
  }

  []
}

fn remove_tags(edit tags: List<Tag>, removed: [ChangeId]) -> List<Label> {
  claim tags == (old tags).filter(tag => not removed.has(tag.id))
  claim every label: Label {
    result.count_of(label) + tags.count(tag => tag.label == label)
      == (old tags).count(tag => tag.label == label)
  }

  var labels = List<Label>()
  tags.retain(tag => {
    is_removed = removed.has(tag.id)
    if is_removed { labels.push(tag.label) }
    not is_removed
  })

  labels
}

pub spec fn is_under(lineage: Lineage, tags: [Tag], label: Label) -> Bool {
  any tag in tags { tag.can_only_mean(lineage, label) }
}

fn assignments(lineage: Lineage, tags: [Tag]) -> Set<Label> {
  claim every label: Label { result.has(label) == is_under(lineage, tags, label) }

  var labels = Set<Label>()
  for tag in tags {
    if tag.assignment(lineage) is some(label) { labels.add(label) }
  }

  labels
}

// The files under each label, indexed by label.
pub fn Catalog.files_by_label(self, lineage: Lineage) -> List<List<Text>> {
  claim result.size == lineage.count()

  // A file is listed exactly once, however many of its tags lead to the label.
  claim every label in 0..result.size {
    every file: Text {
      result[label].count_of(file)
        == Int(@files.has(file) and is_under(lineage, @as_decided(lineage, file), label))
    }
  }

  var lists = List.filled(lineage.count(), List<Text>())
  for file, tags in @files {
    invariant every label in 0..lists.size {
      every name: Text {
        lists[label].count_of(name) == Int(
          @files.has(name)
            and not _rest.has(name)
            and is_under(lineage, @as_decided(lineage, name), label)
        )
      }
    }

    decided = if @decisions.is_empty() { tags } else { @decided_tags(lineage, file) }
    add_file(edit lists, assignments(lineage, decided), file)
  }

  lists
}

fn add_file(edit lists: [List<Text>], labels: Set<Label>, file: Text) {
  claim every label in 0..lists.size {
    every name: Text {
      lists[label].count_of(name)
        == (old lists)[label].count_of(name) + Int(name == file and labels.has(label))
    }
  }

  for label in labels {
    invariant every other in 0..lists.size {
      lists[other]
        == if labels.has(other) and not _rest.has(other) {
          (old lists)[other] + [file]
        } else {
          (old lists)[other]
        }
    }

    lists[label].push(file)
  }
}

// The file's tags that need a person's choice.
pub fn Catalog.tags_in_review(self, lineage: Lineage, file: Str) -> List<Tag> {
  claim every tag in @as_decided(lineage, file) { result.has(tag) == tag.is_in_review(lineage) }
  claim every tag in result { @as_decided(lineage, file).has(tag) }

  in_review(lineage, @decided_tags(lineage, file))
}

pub fn in_review(lineage: Lineage, tags: [Tag]) -> List<Tag> {
  claim every tag in tags { result.has(tag) == tag.is_in_review(lineage) }
  claim every tag in result { tags.has(tag) }

  tags.filter(tag => tag.assignment(lineage) is none)
}
