// One node's labels: their ids, the names that they've had, and their lineage.
import shlex
import unicode
import ./change { ChangeId, LabelId, Revision, Stamp }
import ./lineage { Label, Lineage }

type Entry { id: LabelId, name: Text, renamed_at: Stamp? = none, all_names: Set<Text> = Set() }

// A combination or a split, whoever made it. Offices that carry out the same plan while they're out
// of touch get the same labels, and not rival copies that would send every file to review.
data Plan { parents: List<Label>, name_keys: List<Text> }

pub type Vocabulary {
  pub readonly lineage: Lineage,
  entries: List<Entry>,
  by_id: Map<LabelId, Label>,
  by_name: Map<Text, List<Label>>,  // Every label that has ever had a name, under its name_key.
  by_plan: Map<Plan, Map<Text, Label>>,  // The labels that each plan made, by name_key.
}

// How a person points at a label.
pub type Reference = name(Text) | id(LabelId)

pub Reference is Shown {
  fn text(self) -> Text {
    match self {
      :name(name) => shlex.quote(name)
      :id(id) => "{id}"
    }
  }
}

pub fn Vocabulary.new() -> Vocabulary {
  Vocabulary { lineage: Lineage(), entries: [], by_id: Map(), by_name: Map(), by_plan: Map() }
}

pub spec fn Vocabulary.label_of(self, id: LabelId) -> Label? { @by_id.get(id) }

pub fn Vocabulary.label(self, id: LabelId) -> Label {
  @by_id.get(id) else panic("a change is only applied after those that made its labels")
}

pub fn Vocabulary.id(self, label: Label) -> LabelId { @entries[label].id }

pub fn Vocabulary.name(self, label: Label) -> Str { @entries[label].name }

pub fn Vocabulary.former_names(self, label: Label) -> List<Text> {
  current = unicode.name_key(@name(label))
  @entries[label].all_names.keys().filter(name => unicode.name_key(name) != current).sorted()
}

// Every label that a reference could mean, including retired ones and those that once had the name.
pub fn Vocabulary.all_meanings(self, reference: Reference) -> List<Label> {
  match reference {
    :name(name) => @by_name.get(unicode.name_key(name)) else []
    :id(id) => if @by_id.get(id) is some(label) { [label] } else { [] }
  }
}

// The current labels that have this name. Offices that were out of touch may have made several.
pub fn Vocabulary.holders(self, name: Str) -> List<Label> {
  key = unicode.name_key(name)
  @all_meanings(:name(name))
    .filter(label => @lineage.is_current(label) and unicode.name_key(@name(label)) == key)
}

// The labels that a reference points at today. A name's holders hide those that once had it.
pub fn Vocabulary.candidates(self, reference: Reference) -> List<Label> {
  holders = if reference is :name(name) { @holders(name) } else { [] }
  if holders.is_empty() { @all_meanings(reference) } else { holders }
}

// What a reference means today. It's ambiguous if this returns several labels.
pub fn Vocabulary.meanings(self, reference: Reference) -> List<Label> {
  labels = @candidates(reference)
  if labels.size == 1 { return labels }

  // An old name that several labels have had is still clear if they've all ended up together.
  best = labels.max_by(label => (@lineage.is_current(label), @id(label))) else return []
  heirs = @lineage.heirs([best])
  if labels.all(label => @lineage.heirs([label]) == heirs) { [best] } else { labels }
}

pub fn Vocabulary.apply(edit self, stamp: Stamp, revision: Revision) {
  // An id goes on meaning the same label, whatever happens to its name.
  claim every id: LabelId {
    id.change == stamp.id or @by_id.get(id) == (old @by_id).get(id)
  }

  // Neither a rename nor a new label, even with a reused name, changes what a label has become.
  claim if revision is :rename(_, _) | :create(_) { @lineage.keeps_heirs_of(old @lineage) }

  match revision {
    :create(name) => @create(stamp.id, name)
    :rename(id, name) => @rename(stamp, @label(id), name)
    :combine(ids, name) => @reorganize(stamp.id, ids.map(id => @label(id)), [name])
    :split(id, names) => @reorganize(stamp.id, [@label(id)], names)
  }
}

fn Vocabulary.create(edit self, change: ChangeId, name: Str) { @add(LabelId { change }, [], name) }

fn Vocabulary.rename(edit self, stamp: Stamp, label: Label, name: Str) {
  // A name that loses is recorded too, since an office has been using it.
  @record_name(label, name)
  edit entry = @entries[label]
  if entry.renamed_at is some(latest) and latest > stamp { return }
  entry.name = name
  entry.renamed_at = stamp
}

// Replaces the parents with a label for each name: one for a combination, and several for a split.
fn Vocabulary.reorganize(edit self, change: ChangeId, parents: [Label], names: [Text]) {
  // Parents that were current each become all of the new labels, and nothing else.
  claim if parents.all(parent => (old @lineage).has_heir(parent, parent)) and names.size > 0 {
    every parent in parents {
      every heir: Label {
        @lineage.has_heir(parent, heir) == (0 <= heir - old @lineage.count() < names.size)
      }
    }
  }

  plan = Plan {
    parents: parents.sorted(),
    name_keys: names.map(name => unicode.name_key(name)).sorted(),
  }

  is_rival = not parents.any(parent => @lineage.is_current(parent))
  spec first = @lineage.count()
  for at, name in names {
    invariant every id: LabelId {
      id.change == change or @by_id.get(id) == (old @by_id).get(id)
    }

    invariant is_rival or @lineage.count() == first + at
    invariant if parents.all(parent => (old @lineage).has_heir(parent, parent)) {
      every parent in parents {
        every heir: Label {
          @lineage.has_heir(parent, heir)
            == if at == 0 { heir == parent } else { first <= heir < first + at }
        }
      }
    }

    id = LabelId { change, part: if names.size == 1 { 0 } else { at + 1 } }
    key = unicode.name_key(name)
    edit made = @by_plan.get_or_insert(plan, Map())
    if is_rival and made.get(key) is some(label) {
      @add_alias(id, label, name)
    } else {
      made[key] = @lineage.count()
      @add(id, parents, name)
    }
  }
}

// Every node shows a label's lowest id, and that change's spelling, whichever it heard of first.
fn Vocabulary.add_alias(edit self, id: LabelId, label: Label, name: Str) {
  @by_id[id] = label
  @record_name(label, name)
  edit entry = @entries[label]
  if entry.id < id { return }
  entry.id = id
  if entry.renamed_at is none { entry.name = name }
}

fn Vocabulary.add(edit self, id: LabelId, parents: [Label], name: Str) {
  label = @lineage.add(parents)
  @entries.push(Entry { id, name })
  @by_id[id] = label
  @record_name(label, name)
}

fn Vocabulary.record_name(edit self, label: Label, name: Str) {
  @entries[label].all_names.add(name)
  @by_name.get_or_insert(unicode.name_key(name), []).push_unique(label)
}
