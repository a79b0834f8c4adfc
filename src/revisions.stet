// Applies renames, combinations, splits and drops. The claims' terms come after the code.
part of vocabulary

pub fn Vocabulary.apply(edit self, stamp: Stamp, revision: Revision) {
  claim @is_revised(old self, stamp, revision)

  // An id goes on meaning the same label, whatever happens to its name.
  claim @keeps_ids_of(old self, stamp.id)

  // No plan is forgotten, so an office that repeats one always gets the same labels.
  claim every plan, made in old @by_plan { @by_plan.get(plan) == made }

  // Neither a rename nor a new label, even with a reused name, changes what a label has become.
  claim if revision is :rename(_, _) | :create(_) { @lineage.keeps_heirs_of(old @lineage) }

  // No other revision drops a label, or brings one back.
  claim revision is :drop(_, _) or identical(@uses_at_drop, old @uses_at_drop)
  claim identical(@usage, old @usage)

  match revision {
    :create(name) => @make(stamp.id, [], [name])
    :rename(id, name) => @directory.rename(stamp, @label(id), name)
    :combine(ids, name) => @reorganize(stamp.id, @labels(ids), [name])
    :split(id, names) => @reorganize(stamp.id, [@label(id)], names)
    :drop(id, uses_seen) => @drop(@label(id), uses_seen)
  }
}

// Every change that the drop's author had seen is already here. So if the numbers of uses are
// equal, it had seen them all, and had seen them end.
fn Vocabulary.drop(edit self, label: Label, uses_seen: Int) {
  require label < @lineage.count(), @lineage.is_original(label)
  require uses_seen != @usage.ever(label) or @usage.standing(label) == 0

  if uses_seen == @usage.ever(label) { @uses_at_drop[label] = uses_seen }
}

// Replaces the parents with a label for each name: one for a combination, and several for a split.
fn Vocabulary.reorganize(edit self, change: ChangeId, parents: [Label], names: [Text]) {
  claim @has_reorganized(old self, change, parents, names)
  claim @keeps_ids_of(old self, change)
  claim every plan, made in old @by_plan { @by_plan.get(plan) == made }

  // Parents that were current each become all of the new labels, and nothing else.
  claim if parents.all(parent => (old @lineage).has_heir(parent, parent)) and names.size > 0 {
    every parent in parents {
      every heir: Label {
        @lineage.has_heir(parent, heir) == (0 <= heir - old @lineage.count() < names.size)
      }
    }
  }

  plan = Plan(parents, names)
  prove @has_carried_out(parents, names) == @by_plan.has(plan)
  if @by_plan.get(plan) is some(made) {
    @directory.add_aliases(change, names, made)
    prove @has_repeated(old self, change, parents, names)
    prove if names.size > 0 {
      every parent in parents { @lineage.is_parent(parent, made[unicode.name_key(names[0])]) }
    }
  } else {
    first = @lineage.count()
    @make(change, parents, names)
    @by_plan[plan] = labels_by_key(names, first)
    prove @has_made(old self, change, parents, names)
    prove every parent in parents {
      every heir: Label {
        if (old @lineage).has_heir(parent, parent) {
          (old @lineage).has_heir(parent, heir) == (heir == parent)
        }
      }
    }
  }
}

fn Plan.new(parents: [Label], names: [Text]) -> Plan {
  claim result.is_for(parents, names)
  claim every parent: Label { result.parents.has(parent) == parents.has(parent) }

  Plan { parents: parents.sorted(), name_keys: names.map(name => unicode.name_key(name)).sorted() }
}

fn labels_by_key(names: [Text], first: Label) -> Map<Text, Label> {
  claim every key, label in result {
    first <= label < first + names.size and key == unicode.name_key(names[label - first])
  }

  claim every at, name in names {
    if is_only_use(names, at) {
      result.get(unicode.name_key(name)) is some(label) and label == first + at
    }
  }

  var labels = Map<Text, Label>()
  for at, name in names { labels[unicode.name_key(name)] = first + at }
  labels
}

fn Vocabulary.make(edit self, change: ChangeId, parents: [Label], names: [Text]) {
  claim @has_made(old self, change, parents, names) and @keeps_ids_of(old self, change)
  claim every parent: Label, child: Label {
    if old @lineage.count() <= child < @lineage.count() {
      @lineage.is_parent(parent, child) == parents.has(parent)
    }
  }

  @lineage.add_several(parents, names.size)
  @directory.add_several(change, names)
}

// All that a revision does to the lineage, and the labels that it makes or renames.
pub spec fn Vocabulary.is_revised(
  self,
  earlier: Vocabulary,
  stamp: Stamp,
  revision: Revision,
) -> Bool {
  match revision {
    :create(name) => @has_made(earlier, stamp.id, [], [name])
    :rename(id, name) =>
      earlier.label_of(id) is some(label) and @has_renamed(earlier, stamp, label, name)
    :combine(ids, name) => @has_reorganized(earlier, stamp.id, earlier.labels_of(ids), [name])
    :split(id, names) =>
      earlier.label_of(id) is some(label) and @has_reorganized(earlier, stamp.id, [label], names)
    :drop(id, uses_seen) =>
      earlier.label_of(id) is some(label) and @has_dropped(earlier, label, uses_seen)
  }
}

// Every label keeps its ids, its names and its place in the lineage. A drop that has missed a use
// does nothing.
spec fn Vocabulary.has_dropped(self, earlier: Vocabulary, label: Label, uses_seen: Int) -> Bool {
  identical(self, Vocabulary { ..earlier, uses_at_drop: @uses_at_drop }) and every other: Label {
    @is_dropped(other)
      == (earlier.is_dropped(other) or (other == label and uses_seen == earlier.usage.ever(label)))
  }
}

spec fn Vocabulary.has_renamed(
  self,
  earlier: Vocabulary,
  stamp: Stamp,
  label: Label,
  name: Text,
) -> Bool {
  entries = earlier.directory.entries
  identical(@lineage, earlier.lineage)
    and @directory.entries == entries.with_item_at(label, entries[label].renamed(stamp, name))
    and @directory.has_learned(label, name, earlier.directory)
}

// It doesn't matter whether the parents are current, so this covers rival plans too.
spec fn Vocabulary.has_reorganized(
  self,
  earlier: Vocabulary,
  change: ChangeId,
  parents: [Label],
  names: [Text],
) -> Bool {
  @has_carried_out(parents, names)
    and @has_parts_of_plan(change, parents, names)
    and if earlier.has_carried_out(parents, names) {
      @has_repeated(earlier, change, parents, names)
    } else {
      @has_made(earlier, change, parents, names)
    }
}

pub spec fn Vocabulary.has_carried_out(self, parents: [Label], names: [Text]) -> Bool {
  any plan, _ in @by_plan { plan.is_for(parents, names) }
}

// The change's labels are those that its plan has under the same names. As no plan is forgotten,
// every office that carries one out gets the same labels, however those have been renamed since.
spec fn Vocabulary.has_parts_of_plan(
  self,
  change: ChangeId,
  parents: [Label],
  names: [Text],
) -> Bool {
  every plan, made in @by_plan {
    if plan.is_for(parents, names) {
      every at, name in names {
        if is_only_use(names, at) {
          @directory.part(change, at, names.size) == made.get(unicode.name_key(name))
        }
      }
    }
  }
}

// True of every name in a split that a node has accepted.
spec fn is_only_use(names: [Text], at: Int) -> Bool {
  0 <= at < names.size and every other, name in names {
    other == at or unicode.name_key(name) != unicode.name_key(names[at])
  }
}

spec fn Plan.is_for(self, parents: [Label], names: [Text]) -> Bool {
  @parents == parents.sorted() and @name_keys == names.map(name => unicode.name_key(name)).sorted()
}

// Each name has a new label, and those have taken the parents' place.
spec fn Vocabulary.has_made(
  self,
  earlier: Vocabulary,
  change: ChangeId,
  parents: [Label],
  names: [Text],
) -> Bool {
  @lineage.has_replaced(parents, earlier.lineage)
    and @directory.has_added(earlier.directory, change, names)
}

// Each name stands for the label that the same parents already became, and nothing has moved.
spec fn Vocabulary.has_repeated(
  self,
  earlier: Vocabulary,
  change: ChangeId,
  parents: [Label],
  names: [Text],
) -> Bool {
  identical(@lineage, earlier.lineage)
    and @directory.answers_as(earlier.directory)
    and every at, name in names {
      @directory.part(change, at, names.size) is some(label)
        and earlier.directory.answers_to(label, unicode.name_key(name))
        and every parent: Label { @lineage.is_parent(parent, label) == parents.has(parent) }
    }
}

pub spec fn Vocabulary.keeps_ids_of(self, earlier: Vocabulary, change: ChangeId) -> Bool {
  @directory.keeps_ids_of(earlier.directory, change)
}
