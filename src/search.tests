import ./fixtures { divided_home, home, id, kitchen }
import ./tags { Choice }

// Each tag is given by its options, which are parts of label 0.
fn judge(labels: [Label], is_excluded: Bool, options: [List<Label>]) -> Verdict {
  var lineage = Lineage()
  divided = lineage.add([])
  lineage.add_several([divided], 3)
  tags = options.map(parts => Tag {
    id: id(1),
    label: divided,
    choices: parts.map(label => Choice { id: id(2), label }),
  })

  conditions = [Condition { labels: Set.of(labels), is_excluded }]
  var sieve = Sieve(lineage, conditions)
  sieve.judge(tags)
}

test judge {
  [1], false, []            => :left_out
  [1], true, []             => :matches
  [1], false, [[1]]         => :matches
  [1], true, [[1]]          => :left_out
  [1], false, [[1, 2]]      => :pending
  [1], true, [[1, 2]]       => :pending
  [1], false, [[1, 2], [1]] => :matches
  [1, 2], false, [[1, 2]]   => :matches
  [1, 2], true, [[1, 2]]    => :left_out
  [3], false, [[1, 2]]      => :left_out
}

test "a search for a divided label keeps its files, and one for a part holds them as pending" {
  vocabulary = divided_home()
  var catalog = Catalog()
  catalog.apply(vocabulary, id(3), "rake.jpg", :tag(home))
  catalog.apply(vocabulary, id(4), "pan.jpg", :tag(kitchen))

  expect run(vocabulary, catalog, translate(vocabulary, [Clause { labels: [home] }]))
    == Results { matches: ["pan.jpg", "rake.jpg"] }
  expect run(vocabulary, catalog, translate(vocabulary, [Clause { labels: [kitchen] }]))
    == Results { matches: ["pan.jpg"], pending: ["rake.jpg"] }
}
