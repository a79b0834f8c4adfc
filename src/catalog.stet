// Every file's tags, the folders' decisions, and the lists of files that come of them.
part retagging, proofs/catalog

import ./change { ChangeId, Tagging }
import ./decisions { Decisions, Scope }
import ./lineage { Label, Lineage, paths_join }
import ./tags { Choice, Tag, assignments, in_review, is_under }
import ./vocabulary { Vocabulary }

pub type Catalog { pub readonly files: Map<Text, List<Tag>>, pub readonly decisions: Decisions }

pub fn Catalog.new() -> Catalog { Catalog { files: Map(), decisions: Decisions() } }

// The file's tags with only their own choices, as though there were no decisions.
pub fn Catalog.undecided_tags(self, file: Str) -> List<Tag> { @files.get(file) else [] }

// How many tags were made with the label.
pub spec fn Catalog.tag_count(self, label: Label) -> Int {
  @files.values().sum(tags => tags.count(tag => tag.label == label))
}

// Whether one of the file's tags with the scope's label has a choice that doesn't agree.
spec fn Catalog.is_exception(self, lineage: Lineage, file: Str, scope: Scope) -> Bool {
  any tag in @undecided_tags(file) {
    tag.label == scope.label and not @decisions.agree_with(lineage, scope, tag.choices)
  }
}

// Whether the scope's decisions reach the file's tags that have its label and no choice.
pub spec fn Catalog.is_reached(self, lineage: Lineage, file: Str, scope: Scope) -> Bool {
  @decisions.is_deepest(scope, file)
    and (any tag in @undecided_tags(file) { tag.label == scope.label and tag.choices.size == 0 })
    and not @is_exception(lineage, file, scope)
}

// The file's tags, where each decision that reaches one counts as its choice.
pub spec fn Catalog.as_decided(self, lineage: Lineage, file: Str) -> [Tag] {
  @undecided_tags(file).map(tag => @tag_as_decided(lineage, file, tag))
}

spec fn Catalog.tag_as_decided(self, lineage: Lineage, file: Str, tag: Tag) -> Tag {
  if tag.choices.size > 0 { return tag }
  scopes = @decisions.standing.keys()
  scope = scopes.first_where(each => each.label == tag.label and @is_reached(lineage, file, each))
    else return tag
  Tag { ..tag, choices: @decisions.choices(scope) }
}

// The scopes whose decisions reach the file, by their labels.
pub fn Catalog.scopes_reaching(self, lineage: Lineage, file: Str) -> Map<Label, Scope> {
  claim every label: Label, scope: Scope {
    (result.get(label) == scope) == (scope.label == label and @is_reached(lineage, file, scope))
  }

  tags = @undecided_tags(file)
  var scopes = Map<Label, Scope>()
  for at, tag in tags {
    invariant every label: Label, scope: Scope {
      (scopes.get(label) == scope)
        == (scope.label == label
          and @decisions.is_deepest(scope, file)
          and any done in tags[..at] { done.label == label and done.choices.size == 0 })
    }

    if not tag.choices.is_empty() { continue }
    if @decisions.deepest(file, tag.label) is some(scope) { scopes[tag.label] = scope }
  }

  spec deepest = scopes
  for at, tag in tags {
    invariant every label: Label, scope: Scope {
      (scopes.get(label) == scope)
        == (deepest.get(label) == scope and every done in tags[..at] {
          done.label != label or @decisions.agree_with(lineage, scope, done.choices)
        })
    }

    scope = scopes.get(tag.label) else continue
    if @decisions.are_overruled_by(lineage, scope, tag.choices) { scopes.swap_remove(tag.label) }
  }

  scopes
}

// How many files each scope's decisions reach. Those that reach none are left out.
pub fn Catalog.files_reached(self, lineage: Lineage) -> Map<Scope, Int> {
  claim every scope: Scope {
    (result.get(scope) else 0) == @files.keys().count(file => @is_reached(lineage, file, scope))
  }

  var counts = Map<Scope, Int>()
  for file, _ in @files {
    invariant every scope: Scope {
      (counts.get(scope) else 0) == @files.keys()[..@files.size - _rest.size()]
        .count(done => @is_reached(lineage, done, scope))
    }

    count_each(edit counts, @scopes_reaching(lineage, file))
  }

  counts
}

fn count_each(edit counts: Map<Scope, Int>, scopes: Map<Label, Scope>) {
  proved require every label, scope in scopes { scope.label == label }
  claim every scope: Scope {
    (counts.get(scope) else 0)
      == ((old counts).get(scope) else 0) + Int(scopes.get(scope.label) == scope)
  }

  for _, reaching in scopes {
    invariant every scope: Scope {
      (counts.get(scope) else 0)
        == ((old counts).get(scope) else 0)
          + Int(scopes.get(scope.label) == scope and not _rest.has(scope.label))
    }

    counts.get_or_insert(reaching, 0) += 1
  }
}

pub fn Catalog.decided_tags(self, lineage: Lineage, file: Str) -> List<Tag> {
  claim result == @as_decided(lineage, file)

  if @decisions.is_empty() { return @undecided_tags(file) }
  scopes = @scopes_reaching(lineage, file)
  @undecided_tags(file).map(tag => {
    if not tag.choices.is_empty() { return tag }
    scope = scopes.get(tag.label) else return tag
    Tag { ..tag, choices: @decisions.choices(scope) }
  })
}

// Whatever decisions stand, they lose no tag and override no choice. A tag's choices are its own,
// or else were decided for its label in a folder that its file is in.
pub proof fn decisions_keep_to_their_tags(catalog: Catalog, lineage: Lineage, file: Text) {
  spec tags = catalog.undecided_tags(file)
  spec decided = catalog.as_decided(lineage, file)
  claim decided.size == tags.size
  claim every at, tag in tags { decided[at].id == tag.id and decided[at].label == tag.label }
  claim every at, tag in tags {
    if tag.choices.size > 0 { decided[at] == tag }
  }

  claim every scope: Scope {
    if catalog.decisions.is_deepest(scope, file) and catalog.is_exception(lineage, file, scope) {
      every at, tag in tags { tag.label != scope.label or decided[at] == tag }
    }
  }

  claim every at, tag in tags {
    decided[at] == tag or any scope, choices in catalog.decisions.standing {
      scope.label == tag.label and file.starts_with(scope.folder) and decided[at].choices == choices
    }
  }
}

// No tag is missed, whenever it arrived: the deepest decisions are its choices, unless it has its
// own or its file is an exception.
pub proof fn decisions_miss_no_tag(catalog: Catalog, lineage: Lineage, file: Text, scope: Scope) {
  spec tags = catalog.undecided_tags(file)

  require catalog.decisions.is_deepest(scope, file)
  require not catalog.is_exception(lineage, file, scope)

  claim every at, tag in tags {
    if tag.label == scope.label and tag.choices.size == 0 {
      catalog.as_decided(lineage, file)[at].choices == catalog.decisions.choices(scope)
    }
  }
}

// Replaces some of a scope's decisions, and returns how many it ends. It rewrites no tag.
pub fn Catalog.replace_decisions(
  edit self,
  scope: Scope,
  removed: [ChangeId],
  added: [Choice],
) -> ignorable Size {
  claim @decisions.has_replaced(old @decisions, scope, removed, added)
  claim identical(@files, old @files)

  @decisions.replace(scope, removed, added)
}

// The files under each label, indexed by label.
pub fn Catalog.files_by_label(self, lineage: Lineage) -> List<List<Text>> {
  claim result.size == lineage.count()

  // A file is listed exactly once, however many of its tags lead to the label.
  claim every label in 0..result.size {
    every file: Text {
      result[label].count_of(file)
        == Int(@files.has(file) and is_under(lineage, @as_decided(lineage, file), label))
    }
  }

  var lists = List.filled(lineage.count(), List<Text>())
  for file, tags in @files {
    invariant every label in 0..lists.size {
      every name: Text {
        lists[label].count_of(name) == Int(
          @files.has(name)
            and not _rest.has(name)
            and is_under(lineage, @as_decided(lineage, name), label)
        )
      }
    }

    decided = if @decisions.is_empty() { tags } else { @decided_tags(lineage, file) }
    add_file(edit lists, assignments(lineage, decided), file)
  }

  lists
}

fn add_file(edit lists: [List<Text>], labels: Set<Label>, file: Text) {
  claim every label in 0..lists.size {
    every name: Text {
      lists[label].count_of(name)
        == (old lists)[label].count_of(name) + Int(name == file and labels.has(label))
    }
  }

  for label in labels {
    invariant every other in 0..lists.size {
      lists[other]
        == if labels.has(other) and not _rest.has(other) {
          (old lists)[other] + [file]
        } else {
          (old lists)[other]
        }
    }

    lists[label].push(file)
  }
}

// The file's tags that need a person's choice.
pub fn Catalog.tags_in_review(self, lineage: Lineage, file: Str) -> List<Tag> {
  claim every tag in @as_decided(lineage, file) { result.has(tag) == tag.is_in_review(lineage) }
  claim every tag in result { @as_decided(lineage, file).has(tag) }

  in_review(lineage, @decided_tags(lineage, file))
}
