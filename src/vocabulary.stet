// One node's labels: their ids, the names that they've had, and their lineage.
import shlex
import unicode
import ./change { ChangeId, LabelId, Revision, Stamp }
import ./lineage { Label, Lineage }

type Entry { id: LabelId, name: Text, renamed_at: Stamp? = none, all_names: Set<Text> = Set() }

pub type Vocabulary {
  pub readonly lineage: Lineage,
  entries: List<Entry>,
  by_id: Map<LabelId, Label>,
  by_name: Map<Text, List<Label>>,  // Every label that has ever had a name, under its name_key.
}

// How a person points at a label.
pub type Reference = name(Text) | id(LabelId)

pub Reference is Shown {
  fn text(self) -> Text {
    match self {
      :name(name) => shlex.quote(name)
      :id(id) => "{id}"
    }
  }
}

pub fn Vocabulary.new() -> Vocabulary {
  Vocabulary { lineage: Lineage(), entries: [], by_id: Map(), by_name: Map() }
}

pub fn Vocabulary.label(self, id: LabelId) -> Label {
  @by_id.get(id) else panic("a change is only applied after those that made its labels")
}

pub fn Vocabulary.id(self, label: Label) -> LabelId { @entries[label].id }

pub fn Vocabulary.name(self, label: Label) -> Str { @entries[label].name }

pub fn Vocabulary.former_names(self, label: Label) -> List<Text> {
  current = unicode.name_key(@name(label))
  @entries[label].all_names.keys().filter(name => unicode.name_key(name) != current).sorted()
}

// Every label that a reference could mean, including retired ones and those that once had the name.
pub fn Vocabulary.all_meanings(self, reference: Reference) -> List<Label> {
  match reference {
    :name(name) => @by_name.get(unicode.name_key(name)) else []
    :id(id) => if @by_id.get(id) is some(label) { [label] } else { [] }
  }
}

// The current labels that have this name. Offices that were out of touch may have made several.
pub fn Vocabulary.holders(self, name: Str) -> List<Label> {
  key = unicode.name_key(name)
  @all_meanings(:name(name))
    .filter(label => @lineage.is_current(label) and unicode.name_key(@name(label)) == key)
}

// What a reference means today. It's ambiguous if this returns several labels.
pub fn Vocabulary.meanings(self, reference: Reference) -> List<Label> {
  labels = @all_meanings(reference)
  :name(name) = reference else return labels
  holders = @holders(name)
  if not holders.is_empty() { return holders }

  // An old name that several labels have had is still clear if they've all ended up together.
  best = labels.max_by(label => (@lineage.is_current(label), @id(label))) else return []
  heirs = @lineage.heirs([best])
  if labels.all(label => @lineage.heirs([label]) == heirs) { [best] } else { labels }
}

pub fn Vocabulary.apply(edit self, stamp: Stamp, revision: Revision) {
  // An id goes on meaning the same label, whatever happens to its name.
  claim every id: LabelId {
    id.change == stamp.id or @by_id.get(id) == (old @by_id).get(id)
  }

  // Neither a rename nor a new label, even with a reused name, changes what a label has become.
  claim if revision is :rename(_, _) | :create(_) { @lineage.keeps_heirs_of(old @lineage) }

  match revision {
    :create(name) => @create(stamp.id, name)
    :rename(id, name) => @rename(stamp, @label(id), name)
    :combine(ids, name) => @combine(stamp.id, ids.map(id => @label(id)), name)
    :split(id, names) => @split(stamp.id, @label(id), names)
  }
}

fn Vocabulary.create(edit self, change: ChangeId, name: Str) { @add(LabelId { change }, [], name) }

fn Vocabulary.rename(edit self, stamp: Stamp, label: Label, name: Str) {
  // A name that loses is recorded too, since an office has been using it.
  @record_name(label, name)
  edit entry = @entries[label]
  if entry.renamed_at is some(latest) and latest > stamp { return }
  entry.name = name
  entry.renamed_at = stamp
}

fn Vocabulary.combine(edit self, change: ChangeId, labels: [Label], name: Str) {
  // Current labels that are combined all become the same label, and nothing else.
  claim if labels.all(label => (old @lineage).has_heir(label, label)) {
    every label in labels {
      every heir: Label {
        @lineage.has_heir(label, heir) == (heir == old @lineage.count())
      }
    }
  }

  @add(LabelId { change }, labels, name)
}

fn Vocabulary.split(edit self, change: ChangeId, label: Label, names: [Text]) {
  // A current label that's divided becomes all of its parts, and nothing else.
  claim if (old @lineage).has_heir(label, label) and names.size > 0 {
    every heir: Label {
      @lineage.has_heir(label, heir) == (0 <= heir - old @lineage.count() < names.size)
    }
  }

  spec first = @lineage.count()
  for at, name in names {
    invariant @lineage.count() == first + at
    invariant every id: LabelId {
      id.change == change or @by_id.get(id) == (old @by_id).get(id)
    }

    invariant if (old @lineage).has_heir(label, label) {
      every heir: Label {
        @lineage.has_heir(label, heir)
          == if at == 0 { heir == label } else { first <= heir < first + at }
      }
    }

    @add(LabelId { change, part: at + 1 }, [label], name)
  }
}

fn Vocabulary.add(edit self, id: LabelId, parents: [Label], name: Str) {
  label = @lineage.add(parents)
  @entries.push(Entry { id, name })
  @by_id[id] = label
  @record_name(label, name)
}

fn Vocabulary.record_name(edit self, label: Label, name: Str) {
  @entries[label].all_names.add(name)
  @by_name.get_or_insert(unicode.name_key(name), []).push_unique(label)
}
