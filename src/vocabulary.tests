import ./fixtures { label_id, stamp, vocabulary_after }

fn Vocabulary.ids_for(self, name: Str) -> List<LabelId> {
  @meaning_or_candidates(:name(name)).map(label => @id(label))
}

expect "{label_id(3)} {label_id(3, 2)}" == "@paris.3 @paris.3.2"

test "a label answers to its old name and its new one, in any case" {
  vocabulary = vocabulary_after([:create("Éclair"), :rename(label_id(1), "Bolt")])
  expect vocabulary.ids_for(each("éclair", "BOLT")) == [label_id(1)]
  expect vocabulary.ids_for("Spark") == []
  expect vocabulary.former_names(0) == ["Éclair"]
}

test "a reused name means the label that has it now" {
  vocabulary = vocabulary_after([:create("Spark"), :rename(label_id(1), "Bolt"), :create("Spark")])
  expect vocabulary.ids_for("Spark") == [label_id(3)]
}

test "a name that two labels have given up is ambiguous until they're combined" {
  var vocabulary = vocabulary_after([
    :create("Spark"),
    :rename(label_id(1), "Bolt"),
    :create("Spark"),
    :rename(label_id(3), "Glow"),
  ])
  expect vocabulary.ids_for("Spark") == [label_id(1), label_id(3)]
  expect vocabulary.meaning_or_candidates(:id(label_id(1))) == [0]
  vocabulary.apply(stamp(5), :combine([label_id(1), label_id(3)], "Light"))
  expect vocabulary.ids_for("Spark") == [label_id(3)]
}

test "a divided label keeps its name, and leads to its parts" {
  vocabulary = vocabulary_after([:create("Home"), :split(label_id(1), ["Kitchen", "Garden"])])
  expect vocabulary.ids_for("Home") == [label_id(1)]
  expect vocabulary.lineage.heirs([0]).map(heir => vocabulary.id(heir))
    == [label_id(2, 1), label_id(2, 2)]
}

test "rival renames have the same winner in either order" {
  var renames = [("lima", "Bolt"), ("tokyo", "Glow")]
  if each(false, true) { renames.reverse() }
  var vocabulary = vocabulary_after([:create("Spark")])
  for (node, name) in renames { vocabulary.apply(stamp(1, node), :rename(label_id(1), name)) }
  expect vocabulary.name(0) == "Glow"
  expect vocabulary.former_names(0) == ["Bolt", "Spark"]
}
