// Standing decisions, each of which chooses for a folder's tags that were made with one label, and
// the rule for which of those tags it reaches. They're applied to a file's tags when those are
// read, so it doesn't matter whether a tag or a decision arrived first.
import ./change { ChangeId }
import ./lineage { Label, Lineage }
import ./tags { Choice, Tag }

// What a decision is about.
pub data Scope { folder: Text, label: Label }

// A scope has several decisions only if people made them without seeing each other's.
pub type Decisions { pub readonly standing: Map<Scope, List<Choice>> }
  // A folder whose decisions have all been withdrawn can't hide those of the folders above it.
  claim every _, choices in @standing { choices.size > 0 }

pub fn Decisions.new() -> Decisions { Decisions { standing: Map() } }

pub fn Decisions.is_empty(self) -> Bool { @standing.is_empty() }

pub fn Decisions.choices(self, scope: Scope) -> List<Choice> { @standing.get(scope) else [] }

// How many decisions stand for the label's tags, in all folders.
pub spec fn Decisions.count_for(self, label: Label) -> Int {
  @standing.entry_list().sum(entry => if entry.key.label == label { entry.value.size } else { 0 })
}

// Whether the scope has lost just the listed decisions and gained the new ones, and no other
// scope has changed.
pub spec fn Decisions.has_replaced(
  self,
  earlier: Decisions,
  scope: Scope,
  removed: [ChangeId],
  added: [Choice],
) -> Bool {
  @choices(scope) == earlier.choices(scope).filter(choice => not removed.has(choice.id)) + added
    and every other: Scope {
      other == scope or @standing.get(other) == earlier.standing.get(other)
    }
}

// Returns how many decisions it ends, since a rival change may already have ended some of them.
pub fn Decisions.replace(
  edit self,
  scope: Scope,
  removed: [ChangeId],
  added: [Choice],
) -> ignorable Size {
  claim @has_replaced(old self, scope, removed, added)
  claim every label: Label {
    @count_for(label)
      == (old self).count_for(label) + if label == scope.label { added.size - result } else { 0 }
  }

  before = @choices(scope)
  kept = before.filter(choice => not removed.has(choice.id))
  ended = before.size - kept.size
  choices = kept + added
  if choices.is_empty() { @standing.swap_remove(scope) } else { @standing[scope] = choices }
  ended
}

pub spec fn holds(folder: Str, file: Str) -> Bool {
  folder.bytes.last() == '/' and folder.bytes.is_prefix_of(file.bytes)
}

// Whether the scope has decisions and holds the file, and no deeper one for its label does.
pub spec fn Decisions.is_deepest(self, scope: Scope, file: Str) -> Bool {
  @standing.has(scope) and holds(scope.folder, file) and every other, _ in @standing {
    if other.label == scope.label and holds(other.folder, file) {
      other.folder.size <= scope.folder.size
    }
  }
}

// This tries each of the file's folders, so it doesn't matter how many decisions there are.
fn Decisions.deepest(self, file: Str, label: Label) -> Scope? {
  claim every scope: Scope {
    (result == scope) == (scope.label == label and @is_deepest(scope, file))
  }

  for at, byte in reverse file.bytes {
    if byte != '/' { continue }
    scope = Scope { folder: file[..at + 1], label }
    if @standing.has(scope) { return scope }
  }

  none
}

// Whether each of the choices is of a label that the scope's decisions picked, or a descendant of
// one.
pub spec fn Decisions.agree_with(self, lineage: Lineage, scope: Scope, choices: [Choice]) -> Bool {
  every choice in choices {
    any decision in @choices(scope) { lineage.leads_to(decision.label, choice.label) }
  }
}

fn Decisions.disagree_with(self, lineage: Lineage, scope: Scope, choices: [Choice]) -> Bool {
  claim result == not @agree_with(lineage, scope, choices)

  if choices.is_empty() { return false }
  agreeing = lineage.descendants(@choices(scope).map(decision => decision.label))
  choices.any(choice => not agreeing.has(choice.label))
}

pub spec fn Decisions.agree_with_tags(self, lineage: Lineage, scope: Scope, tags: [Tag]) -> Bool {
  every tag in tags {
    tag.label != scope.label or @agree_with(lineage, scope, tag.choices)
  }
}

// Whether the scope's decisions reach the file's tags that have its label and no choice.
pub spec fn Decisions.reach(self, lineage: Lineage, scope: Scope, file: Str, tags: [Tag]) -> Bool {
  @is_deepest(scope, file)
    and (any tag in tags { tag.label == scope.label and tag.choices.size == 0 })
    and @agree_with_tags(lineage, scope, tags)
}

// The scopes whose decisions reach the file, by their labels.
pub fn Decisions.scopes_reaching(
  self,
  lineage: Lineage,
  file: Str,
  tags: [Tag],
) -> Map<Label, Scope> {
  claim every label: Label, scope: Scope {
    (result.get(label) == scope) == (scope.label == label and @reach(lineage, scope, file, tags))
  }

  var scopes = Map<Label, Scope>()
  for at, tag in tags {
    invariant every label: Label, scope: Scope {
      (scopes.get(label) == scope)
        == (scope.label == label
          and @is_deepest(scope, file)
          and any done in tags[..at] { done.label == label and done.choices.size == 0 })
    }

    if not tag.choices.is_empty() { continue }
    if @deepest(file, tag.label) is some(scope) { scopes[tag.label] = scope }
  }

  spec deepest = scopes
  for at, tag in tags {
    invariant every label: Label, scope: Scope {
      (scopes.get(label) == scope)
        == (deepest.get(label) == scope and every done in tags[..at] {
          done.label != label or @agree_with(lineage, scope, done.choices)
        })
    }

    scope = scopes.get(tag.label) else continue
    if @disagree_with(lineage, scope, tag.choices) { scopes.swap_remove(tag.label) }
  }

  scopes
}

pub spec fn Decisions.as_decided(self, lineage: Lineage, file: Str, tags: [Tag]) -> [Tag] {
  tags.map(tag => @tag_as_decided(lineage, file, tags, tag))
}

spec fn Decisions.tag_as_decided(self, lineage: Lineage, file: Str, tags: [Tag], tag: Tag) -> Tag {
  if tag.choices.size > 0 { return tag }
  scopes = @standing.keys()
  scope = scopes.first_where(each => each.label == tag.label and @reach(lineage, each, file, tags))
    else return tag
  Tag { ..tag, choices: @choices(scope) }
}

// The file's tags, where each decision that reaches one counts as its choice. It's none if there
// are no decisions at all, which spares reports from copying every file's tags and looking up its
// folders.
pub fn Decisions.applied_to(self, lineage: Lineage, file: Str, tags: [Tag]) -> List<Tag>? {
  claim (result else tags) == @as_decided(lineage, file, tags)

  if @is_empty() { return none }
  scopes = @scopes_reaching(lineage, file, tags)
  tags.map(tag => {
    if not tag.choices.is_empty() { return tag }
    scope = scopes.get(tag.label) else return tag
    Tag { ..tag, choices: @choices(scope) }
  })
}

// Whatever decisions stand, they lose no tag and override no choice. A tag's choices are its own,
// or else were decided for its label in a folder that its file is in.
pub proof fn decisions_keep_to_their_tags(
  decisions: Decisions,
  lineage: Lineage,
  file: Text,
  tags: [Tag],
) {
  spec decided = decisions.as_decided(lineage, file, tags)
  claim decided.size == tags.size
  claim every at, tag in tags { decided[at].id == tag.id and decided[at].label == tag.label }
  claim every at, tag in tags {
    if tag.choices.size > 0 { decided[at] == tag }
  }

  claim every scope: Scope {
    if decisions.is_deepest(scope, file) and not decisions.agree_with_tags(lineage, scope, tags) {
      every at, tag in tags { tag.label != scope.label or decided[at] == tag }
    }
  }

  claim every at, tag in tags {
    decided[at] == tag or any scope, choices in decisions.standing {
      scope.label == tag.label and file.starts_with(scope.folder) and decided[at].choices == choices
    }
  }
}

// No tag is missed, whenever it arrived: the deepest decisions are its choices, unless it has its
// own, or another of the file's tags with its label has one that doesn't agree.
pub proof fn decisions_miss_no_tag(
  decisions: Decisions,
  lineage: Lineage,
  file: Text,
  tags: [Tag],
  scope: Scope,
) {
  require decisions.is_deepest(scope, file)
  require decisions.agree_with_tags(lineage, scope, tags)

  claim every at, tag in tags {
    if tag.label == scope.label and tag.choices.size == 0 {
      decisions.as_decided(lineage, file, tags)[at].choices == decisions.choices(scope)
    }
  }
}
