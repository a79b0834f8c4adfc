fn stamp(node: Str, number: Size) -> Stamp { Stamp { seen: number, id: ChangeId { node, number } } }

fn paris(number: Int, part: Int = 0) -> LabelId {
  LabelId { change: ChangeId { node: "paris", number }, part }
}

// The vocabulary after paris has made these revisions.
fn after(revisions: [Revision]) -> Vocabulary {
  var vocabulary = Vocabulary()
  for at, revision in revisions { vocabulary.apply(stamp("paris", at + 1), revision) }
  vocabulary
}

fn Vocabulary.ids_for(self, name: Str) -> List<LabelId> {
  @meanings(:name(name)).map(label => @id(label))
}

expect "{paris(3)} {paris(3, 2)}" == "@paris.3 @paris.3.2"

test "a label answers to its old name and its new one, in any case" {
  vocabulary = after([:create("Éclair"), :rename(paris(1), "Bolt")])
  expect vocabulary.ids_for(each("éclair", "BOLT")) == [paris(1)]
  expect vocabulary.ids_for("Spark") == []
  expect vocabulary.former_names(0) == ["Éclair"]
}

test "a reused name means the label that has it now" {
  vocabulary = after([:create("Spark"), :rename(paris(1), "Bolt"), :create("Spark")])
  expect vocabulary.ids_for("Spark") == [paris(3)]
}

test "a name that two labels have given up is ambiguous until they're combined" {
  var vocabulary = after([
    :create("Spark"),
    :rename(paris(1), "Bolt"),
    :create("Spark"),
    :rename(paris(3), "Glow"),
  ])
  expect vocabulary.ids_for("Spark") == [paris(1), paris(3)]
  expect vocabulary.meanings(:id(paris(1))) == [0]
  vocabulary.apply(stamp("paris", 5), :combine([paris(1), paris(3)], "Light"))
  expect vocabulary.ids_for("Spark") == [paris(3)]
}

test "a divided label keeps its name, and leads to its parts" {
  vocabulary = after([:create("Home"), :split(paris(1), ["Kitchen", "Garden"])])
  expect vocabulary.ids_for("Home") == [paris(1)]
  expect vocabulary.lineage.heirs([0]).map(heir => vocabulary.id(heir))
    == [paris(2, 1), paris(2, 2)]
}

test "rival renames have the same winner in either order" {
  var renames = [("lima", "Bolt"), ("tokyo", "Glow")]
  if each(false, true) { renames.reverse() }
  var vocabulary = after([:create("Spark")])
  for (node, name) in renames { vocabulary.apply(stamp(node, 1), :rename(paris(1), name)) }
  expect vocabulary.name(0) == "Glow"
  expect vocabulary.former_names(0) == ["Bolt", "Spark"]
}
