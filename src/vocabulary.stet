// One node's labels: their ids, the names that they've had, and their lineage.
part revisions, proofs/vocabulary

import shlex
import unicode
import ./change { ChangeId, LabelId, Revision, Stamp }
import ./directory { Directory }
import ./lineage { Label, Lineage }
import ./usage { Usage }

// A combination or a split, whoever made it. Offices that carry out the same plan while they're out
// of touch get the same labels, and not rival copies that would send every file to review.
data Plan { parents: List<Label>, name_keys: List<Text> }

pub type Vocabulary {
  pub readonly lineage: Lineage,
  directory: Directory,
  by_plan: Map<Plan, Map<Text, Label>>,  // The labels that each plan made, by name_key.
  pub readonly usage: Usage,
  uses_at_drop: Map<Label, Int>,  // How many uses each label had ever had when it was last dropped.
}
  claim @directory.entries.size == @lineage.count()
  // A plan leads only to labels that were made from just its parents, under those names.
  claim every plan, made in @by_plan {
    every key, label in made {
      @directory.answers_to(label, key) and every parent: Label {
        @lineage.is_parent(parent, label) == plan.parents.has(parent)
      }
    }
  }
  // No label that came from a combination or a split is ever dropped.
  claim every label, _ in @uses_at_drop {
    label < @lineage.count() and not any parent: Label { @lineage.is_parent(parent, label) }
  }
  // Once a use has cancelled a drop, no later one can put the drop back in force.
  claim every label, uses in @uses_at_drop { uses <= @usage.ever(label) }

// How a person points at a label.
pub type Reference = name(Text) | id(LabelId)

pub Reference is Shown {
  fn text(self) -> Text {
    match self {
      :name(name) => shlex.quote(name)
      :id(id) => "{id}"
    }
  }
}

pub fn Vocabulary.new() -> Vocabulary {
  Vocabulary {
    lineage: Lineage(),
    directory: Directory(),
    by_plan: Map(),
    usage: Usage(),
    uses_at_drop: Map(),
  }
}

pub spec fn Vocabulary.differs_only_in_usage(self, earlier: Vocabulary) -> Bool {
  identical(self, Vocabulary { ..earlier, usage: @usage })
}

pub fn Vocabulary.record_uses(edit self, begun: [Label], ended: [Label]) {
  claim @differs_only_in_usage(old self) and @usage.has_recorded(old @usage, begun, ended)

  @usage.record(begun, ended)
}

pub spec fn Vocabulary.label_of(self, id: LabelId) -> Label? { @directory.by_id.get(id) }

pub fn Vocabulary.label(self, id: LabelId) -> Label {
  @directory.by_id.get(id) else panic("a change is only applied after those that made its labels")
}

pub spec fn Vocabulary.labels_of(self, ids: [LabelId]) -> [Label] {
  ids.filter_map(id => @label_of(id))
}

pub fn Vocabulary.labels(self, ids: [LabelId]) -> List<Label> {
  claim result == @labels_of(ids) and result.size == ids.size

  ids.map(id => @label(id))
}

pub fn Vocabulary.id(self, label: Label) -> LabelId {
  claim @label_of(result) == label

  @directory.entries[label].id
}

pub fn Vocabulary.name(self, label: Label) -> Str { @directory.entries[label].name }

pub fn Vocabulary.former_names(self, label: Label) -> List<Text> { @directory.former_names(label) }

// A drop is in force until its label is next used, by an office that hadn't heard. That's why a
// dropped label keeps its id and its place in the lineage.
pub fn Vocabulary.is_dropped(self, label: Label) -> Bool {
  @uses_at_drop.get(label) is some(uses) and uses == @usage.ever(label)
}

// Whether the label has this id, or has ever had this name. A dropped one answers to nothing.
pub spec fn Vocabulary.answers_to(self, label: Label, reference: Reference) -> Bool {
  not @is_dropped(label) and match reference {
    :name(name) => @directory.answers_to(label, unicode.name_key(name))
    :id(id) => @label_of(id) == label
  }
}

// Whether the label is current, and has this name today.
pub spec fn Vocabulary.holds(self, label: Label, name: Str) -> Bool {
  @lineage.has_heir(label, label)
    and not @is_dropped(label)
    and unicode.name_key(@directory.entries[label].name) == unicode.name_key(name)
}

pub spec fn Vocabulary.is_candidate(self, label: Label, reference: Reference) -> Bool {
  if reference is :name(name) and any holder: Label { @holds(holder, name) } {
    @holds(label, name)
  } else {
    @answers_to(label, reference)
  }
}

// Whether the reference points at this label, and at none that has ended up anywhere else.
pub spec fn Vocabulary.clearly_means(self, reference: Reference, label: Label) -> Bool {
  @is_candidate(label, reference) and every other: Label, heir: Label {
    if @is_candidate(other, reference) {
      @lineage.has_heir(other, heir) == @lineage.has_heir(label, heir)
    }
  }
}

// Every label, current or retired, that has ever had this name or id, unless it's dropped.
pub fn Vocabulary.ever_called(self, reference: Reference) -> List<Label> {
  claim every label: Label { result.has(label) == @answers_to(label, reference) }
  claim every label: Label { result.count_of(label) <= 1 }

  labels: List<Label> = match reference {
    :name(name) => @directory.ever_called(name)
    :id(id) => if @directory.by_id.get(id) is some(label) { [label] } else { [] }
  }

  if @uses_at_drop.is_empty() { labels } else { labels.filter(label => not @is_dropped(label)) }
}

// The current labels that have this name. Offices that were out of touch may have made several.
pub fn Vocabulary.now_called(self, name: Str) -> List<Label> {
  claim every label: Label { result.has(label) == @holds(label, name) }

  key = unicode.name_key(name)
  @ever_called(:name(name)).filter(label => @is_now_called(label, key))
}

// Whether the label is current, and its name today has this name_key.
pub fn Vocabulary.is_now_called(self, label: Label, key: Str) -> Bool {
  @lineage.is_current(label) and unicode.name_key(@name(label)) == key
}

// A reference's candidates: the labels that have the name now, or else those that once did.
pub fn Vocabulary.now_or_else_once_called(self, reference: Reference) -> List<Label> {
  claim every label: Label { result.has(label) == @is_candidate(label, reference) }

  holders = if reference is :name(name) { @now_called(name) } else { [] }
  prove if holders.size > 0 { holders.has(holders[0]) }
  if holders.is_empty() { @ever_called(reference) } else { holders }
}

// The one label that a reference clearly means. Failing that it's all the candidates, of which
// there are none if the reference is unknown, and several if it's ambiguous.
pub fn Vocabulary.meaning_or_candidates(self, reference: Reference) -> List<Label> {
  claim (result.size == 1) == any label: Label { @clearly_means(reference, label) }
  claim if result is [label] { @clearly_means(reference, label) }
  claim if result.size != 1 {
    every label: Label { result.has(label) == @is_candidate(label, reference) }
  }

  // Of labels that have ended up together, it's the current one, if there is one.
  claim every label: Label {
    if @clearly_means(reference, label) and @lineage.has_heir(label, label) { result == [label] }
  }

  labels = @now_or_else_once_called(reference)
  prove if labels is [only] { @clearly_means(reference, only) }
  if labels.size == 1 { return labels }

  // An old name that several labels have had is still clear if they've all ended up together.
  best = labels.max_by(label => (@lineage.is_current(label), @id(label))) else return []
  is_clear = @lineage.ended_up_with(labels, best)
  prove @is_candidate(best, reference)

  if is_clear { [best] } else { labels }
}
