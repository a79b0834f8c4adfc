// Every file's tags, the folders' decisions, and the lists of files that come of them.
part retagging, proofs/catalog

import ./change { ChangeId, Tagging }
import ./decisions { Decisions, Scope }
import ./lineage { Label, Lineage, paths_join }
import ./tags { Choice, Tag, assignments, in_review, is_under }
import ./vocabulary { Vocabulary }

pub type Catalog { pub readonly files: Map<Text, List<Tag>>, pub readonly decisions: Decisions }

pub fn Catalog.new() -> Catalog { Catalog { files: Map(), decisions: Decisions() } }

// The file's tags with only their own choices, as though there were no decisions.
pub fn Catalog.undecided_tags(self, file: Str) -> List<Tag> { @files.get(file) else [] }

pub spec fn Catalog.as_decided(self, lineage: Lineage, file: Str) -> [Tag] {
  @decisions.as_decided(lineage, file, @undecided_tags(file))
}

// The file's tags, where each decision that reaches one counts as its choice.
pub fn Catalog.decided_tags(self, lineage: Lineage, file: Str) -> List<Tag> {
  claim result == @as_decided(lineage, file)

  tags = @files.get(file) else return []
  @decisions.applied_to(lineage, file, tags) else tags
}

// How many tags were made with the label.
pub spec fn Catalog.tag_count(self, label: Label) -> Int {
  @files.values().sum(tags => tags.count(tag => tag.label == label))
}

pub spec fn Catalog.is_reached(self, lineage: Lineage, file: Str, scope: Scope) -> Bool {
  @decisions.reach(lineage, scope, file, @undecided_tags(file))
}

// How many files each scope's decisions reach. Those that reach none are left out.
pub fn Catalog.files_reached(self, lineage: Lineage) -> Map<Scope, Int> {
  claim every scope: Scope {
    (result.get(scope) else 0) == @files.keys().count(file => @is_reached(lineage, file, scope))
  }

  var counts = Map<Scope, Int>()
  for file, tags in @files {
    invariant every scope: Scope {
      (counts.get(scope) else 0) == @files.keys()[..@files.size - _rest.size()]
        .count(done => @is_reached(lineage, done, scope))
    }

    count_each(edit counts, @decisions.scopes_reaching(lineage, file, tags))
  }

  counts
}

fn count_each(edit counts: Map<Scope, Int>, scopes: Map<Label, Scope>) {
  proved require every label, scope in scopes { scope.label == label }
  claim every scope: Scope {
    (counts.get(scope) else 0)
      == ((old counts).get(scope) else 0) + Int(scopes.get(scope.label) == scope)
  }

  for _, reaching in scopes {
    invariant every scope: Scope {
      (counts.get(scope) else 0)
        == ((old counts).get(scope) else 0)
          + Int(scopes.get(scope.label) == scope and not _rest.has(scope.label))
    }

    counts.get_or_insert(reaching, 0) += 1
  }
}

// Replaces some of a scope's decisions, and returns how many it ends. It rewrites no tag.
pub fn Catalog.replace_decisions(
  edit self,
  scope: Scope,
  removed: [ChangeId],
  added: [Choice],
) -> ignorable Size {
  claim @decisions.has_replaced(old @decisions, scope, removed, added)
  claim identical(@files, old @files)

  @decisions.replace(scope, removed, added)
}

// The files under each label, indexed by label.
pub fn Catalog.files_by_label(self, lineage: Lineage) -> List<List<Text>> {
  claim result.size == lineage.count()

  // A file is listed exactly once, however many of its tags lead to the label.
  claim every label in 0..result.size {
    every file: Text {
      result[label].count_of(file)
        == Int(@files.has(file) and is_under(lineage, @as_decided(lineage, file), label))
    }
  }

  var lists = List.filled(lineage.count(), List<Text>())
  for file, tags in @files {
    invariant every label in 0..lists.size {
      every name: Text {
        lists[label].count_of(name) == Int(
          @files.has(name)
            and not _rest.has(name)
            and is_under(lineage, @as_decided(lineage, name), label)
        )
      }
    }

    decided = @decisions.applied_to(lineage, file, tags) else tags
    add_file(edit lists, assignments(lineage, decided), file)
  }

  lists
}

fn add_file(edit lists: [List<Text>], labels: Set<Label>, file: Text) {
  claim every label in 0..lists.size {
    every name: Text {
      lists[label].count_of(name)
        == (old lists)[label].count_of(name) + Int(name == file and labels.has(label))
    }
  }

  for label in labels {
    invariant every other in 0..lists.size {
      lists[other]
        == if labels.has(other) and not _rest.has(other) {
          (old lists)[other] + [file]
        } else {
          (old lists)[other]
        }
    }

    lists[label].push(file)
  }
}

// The file's tags that need a person's choice.
pub fn Catalog.tags_in_review(self, lineage: Lineage, file: Str) -> List<Tag> {
  claim every tag in @as_decided(lineage, file) { result.has(tag) == tag.is_in_review(lineage) }
  claim every tag in result { @as_decided(lineage, file).has(tag) }

  in_review(lineage, @decided_tags(lineage, file))
}
