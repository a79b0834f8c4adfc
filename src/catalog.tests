import ./change { LabelId }
import ./fixtures { divided_home, garden, home, id, kitchen, stamp }

// Home has been divided, and pan.jpg has a tag for it, which is change 3.
fn pan_in_review() -> (Vocabulary, Catalog) {
  vocabulary = divided_home()
  var catalog = Catalog()
  catalog.apply(vocabulary, id(3), "pan.jpg", :tag(home))
  (vocabulary, catalog)
}

fn Catalog.summary(self, vocabulary: Vocabulary) -> List<Text> {
  var assigned = List<Text>()
  for label, files in @files_by_label(vocabulary.lineage) {
    for file in files { assigned.push("{file} in {vocabulary.name(label)}") }
  }

  assigned + @tags_in_review(vocabulary.lineage, "pan.jpg").map(tag => "review {tag.id.number}")
}

test "a tag for a divided label waits for a choice" {
  var (vocabulary, catalog) = pan_in_review()
  expect catalog.summary(vocabulary) == ["review 3"]
  catalog.apply(vocabulary, id(4), "pan.jpg", :choose([id(3)], [], kitchen))
  expect catalog.summary(vocabulary) == ["pan.jpg in Kitchen"]
}

test "choices that disagree go back to review, until one replaces them both" {
  var (vocabulary, catalog) = pan_in_review()
  catalog.apply(vocabulary, id(4), "pan.jpg", :choose([id(3)], [], kitchen))
  catalog.apply(vocabulary, id(5), "pan.jpg", :choose([id(3)], [], garden))
  expect catalog.summary(vocabulary) == ["review 3"]
  catalog.apply(vocabulary, id(6), "pan.jpg", :choose([id(3)], [id(4), id(5)], garden))
  expect catalog.summary(vocabulary) == ["pan.jpg in Garden"]
}

test "a file with a tag for each of the combined labels is counted once" {
  var (vocabulary, catalog) = pan_in_review()
  catalog.apply(vocabulary, id(4), "pan.jpg", :tag(kitchen))
  catalog.apply(vocabulary, id(5), "pan.jpg", :tag(garden))
  vocabulary.apply(stamp(6), :combine([kitchen, garden], "Living"))
  expect catalog.summary(vocabulary) == ["pan.jpg in Living"]
}

test "a removal spares a tag that it didn't see, and a late choice doesn't undo it" {
  var (vocabulary, catalog) = pan_in_review()
  catalog.apply(vocabulary, id(4), "pan.jpg", :tag(home))
  catalog.apply(vocabulary, id(5), "pan.jpg", :untag([id(3)]))
  catalog.apply(vocabulary, id(6), "pan.jpg", :choose([id(3)], [], kitchen))
  expect catalog.summary(vocabulary) == ["review 4"]
}

fn Catalog.decide(edit self, vocabulary: Vocabulary, number: Int, folder: Str, chosen: LabelId) {
  scope = Scope { folder, label: vocabulary.label(home) }
  @replace_decisions(scope, [], [Choice { id: id(number), label: vocabulary.label(chosen) }])
}

test "a decision reaches its folder's tags for its label, whichever came first" {
  var (vocabulary, catalog) = pan_in_review()
  catalog.apply(vocabulary, id(4), "s/early", :tag(home))
  catalog.decide(vocabulary, 5, "s/", kitchen)
  catalog.apply(vocabulary, id(6), "s/late", :tag(home))
  catalog.apply(vocabulary, id(7), "s/other", :tag(garden))
  expect catalog.summary(vocabulary)
    == ["s/early in Kitchen", "s/late in Kitchen", "s/other in Garden", "review 3"]
}

test "a choice that doesn't agree keeps decisions from a file's other tags, until it's untagged" {
  var (vocabulary, catalog) = pan_in_review()
  catalog.decide(vocabulary, 4, "s/", kitchen)
  catalog.apply(vocabulary, id(5), "s/a", :tag(home))
  catalog.apply(vocabulary, id(6), "s/a", :choose([id(5)], [], garden))
  catalog.apply(vocabulary, id(7), "s/a", :tag(home))
  expect catalog.summary(vocabulary) == ["s/a in Garden", "review 3"]
  expect catalog.tags_in_review(vocabulary.lineage, "s/a").map(tag => tag.id) == [id(7)]
  catalog.apply(vocabulary, id(8), "s/a", :untag([id(5)]))
  expect catalog.summary(vocabulary) == ["s/a in Kitchen", "review 3"]
}
