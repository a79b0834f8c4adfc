// Standing decisions, each of which chooses for a folder's tags that were made with one label.
import ./change { ChangeId }
import ./lineage { Label, Lineage }
import ./tags { Choice }

// What a decision is about.
pub data Scope { folder: Text, label: Label }

// A scope has several decisions only if people made them without seeing each other's.
pub type Decisions { pub readonly standing: Map<Scope, List<Choice>> }
  // A folder whose decisions have all been withdrawn can't hide those of the folders above it.
  claim every _, choices in @standing { choices.size > 0 }

pub fn Decisions.new() -> Decisions { Decisions { standing: Map() } }

pub fn Decisions.is_empty(self) -> Bool { @standing.is_empty() }

pub fn Decisions.choices(self, scope: Scope) -> List<Choice> { @standing.get(scope) else [] }

// Whether each of the choices is of a label that the scope's decisions picked, or a descendant of
// one.
pub spec fn Decisions.agree_with(self, lineage: Lineage, scope: Scope, choices: [Choice]) -> Bool {
  every choice in choices {
    any decision in @choices(scope) { lineage.leads_to(decision.label, choice.label) }
  }
}

pub fn Decisions.are_overruled_by(self, lineage: Lineage, scope: Scope, choices: [Choice]) -> Bool {
  claim result == not @agree_with(lineage, scope, choices)

  if choices.is_empty() { return false }
  agreeing = lineage.descendants(@choices(scope).map(decision => decision.label))
  choices.any(choice => not agreeing.has(choice.label))
}

// How many decisions stand for the label's tags, in all folders.
pub spec fn Decisions.count_for(self, label: Label) -> Int {
  @standing.entry_list().sum(entry => if entry.key.label == label { entry.value.size } else { 0 })
}

// Whether the scope has lost just the listed decisions and gained the new ones, and no other
// scope has changed.
pub spec fn Decisions.has_replaced(
  self,
  earlier: Decisions,
  scope: Scope,
  removed: [ChangeId],
  added: [Choice],
) -> Bool {
  @choices(scope) == earlier.choices(scope).filter(choice => not removed.has(choice.id)) + added
    and every other: Scope {
      other == scope or @standing.get(other) == earlier.standing.get(other)
    }
}

// Returns how many decisions it ends, since a rival change may already have ended some of them.
pub fn Decisions.replace(
  edit self,
  scope: Scope,
  removed: [ChangeId],
  added: [Choice],
) -> ignorable Size {
  claim @has_replaced(old self, scope, removed, added)
  claim every label: Label {
    @count_for(label)
      == (old self).count_for(label) + if label == scope.label { added.size - result } else { 0 }
  }

  before = @choices(scope)
  kept = before.filter(choice => not removed.has(choice.id))
  ended = before.size - kept.size
  choices = kept + added
  if choices.is_empty() { @standing.swap_remove(scope) } else { @standing[scope] = choices }
  ended
}

pub spec fn holds(folder: Str, file: Str) -> Bool {
  folder.bytes.last() == '/' and folder.bytes.is_prefix_of(file.bytes)
}

// Whether the scope has decisions and holds the file, and no deeper one for its label does.
pub spec fn Decisions.is_deepest(self, scope: Scope, file: Str) -> Bool {
  @standing.has(scope) and holds(scope.folder, file) and every other, _ in @standing {
    if other.label == scope.label and holds(other.folder, file) {
      other.folder.size <= scope.folder.size
    }
  }
}

// This tries each of the file's folders, so it doesn't matter how many decisions there are.
pub fn Decisions.deepest(self, file: Str, label: Label) -> Scope? {
  claim every scope: Scope {
    (result == scope) == (scope.label == label and @is_deepest(scope, file))
  }

  for at, byte in reverse file.bytes {
    if byte != '/' { continue }
    scope = Scope { folder: file[..at + 1], label }
    if @standing.has(scope) { return scope }
  }

  none
}
