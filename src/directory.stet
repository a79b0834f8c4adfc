// The ids and names that each label has had, and the indexes that find a label by them.
import unicode { name_key }
import ./change { ChangeId, LabelId, Stamp }
import ./lineage { Label }

pub data Entry { id: LabelId, name: Text, renamed_at: Stamp? = none }

pub type Directory {
  pub readonly entries: List<Entry>,
  all_names: List<Set<Text>>,
  pub readonly by_id: Map<LabelId, Label>,
  by_name: Map<Text, List<Label>>,  // Every label that has ever had a name, under its name_key.
}
  claim @all_names.size == @entries.size
  // The id that a label shows, and sends to other nodes, leads back to it.
  claim every label, entry in @entries { @by_id.get(entry.id) == label }
  claim every _, label in @by_id { label < @entries.size }
  // The index of names is never stale, and lists no label twice.
  claim every label, entry in @entries { @all_names[label].has(entry.name) }
  claim every key: Text, label: Label {
    (@by_name.get(key) else []).count_of(label)
      == Int(label < @all_names.size and has_key(@all_names[label], key))
  }

spec fn has_key(names: Set<Text>, key: Text) -> Bool {
  any name in names { name_key(name) == key }
}

// Whether the label has ever had a name with this name_key.
pub spec fn Directory.answers_to(self, label: Label, key: Text) -> Bool {
  label < @all_names.size and has_key(@all_names[label], key)
}

pub fn Directory.new() -> Directory {
  Directory { entries: [], all_names: [], by_id: Map(), by_name: Map() }
}

pub fn Directory.ever_called(self, name: Str) -> List<Label> {
  claim every label: Label {
    result.count_of(label) == Int(@answers_to(label, name_key(name)))
  }

  @by_name.get(name_key(name)) else []
}

pub fn Directory.former_names(self, label: Label) -> List<Text> {
  current = name_key(@entries[label].name)
  @all_names[label].keys().filter(name => name_key(name) != current).sorted()
}

// Whether the label has gained this name, and no label has gained or lost any other.
pub spec fn Directory.has_learned(self, label: Label, name: Str, earlier: Directory) -> Bool {
  every other: Label, key: Text {
    @answers_to(other, key)
      == (earlier.answers_to(other, key) or (other == label and key == name_key(name)))
  }
}

// Whether every id means what it did, and only this change has made new ones.
pub spec fn Directory.keeps_ids_of(self, earlier: Directory, change: ChangeId) -> Bool {
  every id: LabelId {
    if earlier.by_id.has(id) or id.change != change { @by_id.get(id) == earlier.by_id.get(id) }
  }
}

// The label for one of the names in a change that has `count` of them.
pub spec fn Directory.part(self, change: ChangeId, at: Int, count: Int) -> Label? {
  if 0 <= at < count <= 1 << 56 { @by_id.get(part_id(change, at, count)) } else { none }
}

fn part_id(change: ChangeId, at: Size, count: Size) -> LabelId {
  LabelId { change, part: if count == 1 { 0 } else { at + 1 } }
}

// Whether each name has a new label, and the older labels are called what they were.
pub spec fn Directory.has_added(self, earlier: Directory, change: ChangeId, names: [Text]) -> Bool {
  first = earlier.entries.size
  @entries.size == first + names.size
    and earlier.entries.is_prefix_of(@entries)
    and every at, name in names {
      @part(change, at, names.size) is some(label)
        and label == first + at
        and @entries[label].name == name
        and @entries[label].renamed_at is none
    }
    and every label: Label, key: Text {
      @answers_to(label, key)
        == if first <= label < @entries.size {
          key == name_key(names[label - first])
        } else {
          earlier.answers_to(label, key)
        }
    }
}

pub fn Directory.add_several(edit self, change: ChangeId, names: [Text]) {
  claim @has_added(old self, change, names) and @keeps_ids_of(old self, change)

  spec first = @entries.size
  for at, name in names {
    invariant @entries.size == first + at and (old @entries).is_prefix_of(@entries)

    @add(part_id(change, at, names.size), name)
  }
}

// Whether each label answers to the same names as before, and no rename has been undone.
pub spec fn Directory.answers_as(self, earlier: Directory) -> Bool {
  @entries.size == earlier.entries.size
    and every label: Label, key: Text { @answers_to(label, key) == earlier.answers_to(label, key) }
    and every label, entry in earlier.entries {
      @entries[label].renamed_at == entry.renamed_at
        and (entry.renamed_at is none or @entries[label].name == entry.name)
    }
}

// Gives a change's ids to the labels that were already made with its names, which are by name_key.
pub fn Directory.add_aliases(edit self, change: ChangeId, names: [Text], made: Map<Text, Label>) {
  proved require every key, label in made { @answers_to(label, key) }
  claim @answers_as(old self) and @keeps_ids_of(old self, change)
  claim every at, name in names {
    made.has(name_key(name)) and @part(change, at, names.size) == made.get(name_key(name))
  }

  for at, name in names {
    invariant every done in 0..at {
      made.has(name_key(names[done]))
        and @part(change, done, names.size) == made.get(name_key(names[done]))
    }

    @add_alias(part_id(change, at, names.size), made[name_key(name)], name)
  }
}

spec fn Directory.has_given(self, label: Label, id: LabelId, earlier: Directory) -> Bool {
  not earlier.by_id.has(id) and every other: LabelId {
    if other == id {
      @by_id.get(other) == label
    } else {
      @by_id.get(other) == earlier.by_id.get(other)
    }
  }
}

fn Directory.add(edit self, id: LabelId, name: Str) {
  require not @by_id.has(id)
  claim @entries == old @entries + [Entry { id, name }]
  claim @has_given(old @entries.size, id, old self)
  claim @has_learned(old @entries.size, name, old self)

  label = @entries.size
  @entries.push(Entry { id, name })
  @all_names.push(Set())
  @by_id[id] = label
  record_name(edit @all_names[label], edit @by_name, label, name)
}

// Every node shows a label's lowest id, and that change's spelling, whichever it heard of first.
fn Directory.add_alias(edit self, id: LabelId, label: Label, name: Str) {
  require not @by_id.has(id)
  claim label < old @entries.size
  claim @entries == (old @entries).with_item_at(label, @entries[label])
  claim @entries[label].renamed_at == (old @entries)[label].renamed_at
  claim @entries[label].name == (old @entries)[label].name
    or (@entries[label].name == name and @entries[label].renamed_at is none)
  claim @has_given(label, id, old self)
  claim @has_learned(label, name, old self)

  @by_id[id] = label
  record_name(edit @all_names[label], edit @by_name, label, name)
  edit entry = @entries[label]
  if entry.id < id { return }
  entry.id = id
  if entry.renamed_at is none { entry.name = name }
}

// Of rival renames, the one with the greater stamp wins.
pub spec fn Entry.renamed(self, stamp: Stamp, name: Text) -> Entry {
  if @renamed_at is some(latest) and latest > stamp {
    self
  } else {
    Entry { id: @id, name, renamed_at: stamp }
  }
}

pub fn Directory.rename(edit self, stamp: Stamp, label: Label, name: Str) {
  claim label < old @entries.size
  claim @entries == (old @entries).with_item_at(label, (old @entries)[label].renamed(stamp, name))
  claim identical(@by_id, old @by_id)
  claim @has_learned(label, name, old self)

  // A name that loses is recorded too, since an office has been using it.
  record_name(edit @all_names[label], edit @by_name, label, name)
  edit entry = @entries[label]
  if entry.renamed_at is some(latest) and latest > stamp { return }
  entry.name = name
  entry.renamed_at = stamp
}

fn record_name(
  edit names: Set<Text>,
  edit by_name: Map<Text, List<Label>>,
  label: Label,
  name: Str,
) {
  names.add(name)
  by_name.get_or_insert(name_key(name), []).push_unique(label)
}
