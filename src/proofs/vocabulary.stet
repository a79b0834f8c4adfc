part of vocabulary

// A split of a current label can't be a repeat of an earlier one.
pub proof fn split_replaces_current(
  before: Vocabulary,
  after: Vocabulary,
  stamp: Stamp,
  id: LabelId,
  names: List<Text>,
  divided: Label,
) {
  require after.is_revised(before, stamp, :split(id, names)), names.size > 0
  require before.label_of(id) == divided, before.lineage.has_heir(divided, divided)
  claim after.lineage.has_replaced([divided], before.lineage)
  claim after.lineage.count() == before.lineage.count() + names.size

  prove every child: Label { not before.lineage.is_parent(divided, child) }
  prove if after.has_repeated(before, stamp.id, [divided], names) {
    after.directory.part(stamp.id, 0, names.size) is some(label)
      and before.directory.answers_to(label, unicode.name_key(names[0]))
      and before.lineage.is_parent(divided, label)
  }
}
