fn Node.create(edit self, name: Str) -> Message { @commit(:revise(:create(name))) }

fn Node.hear(edit self, news: Message) { expect @receive(news) is none }

fn Node.answer(edit self, asker: Node) -> Message {
  @receive(asker.ask()) else panic("it has news")
}

fn Node.ids(self) -> List<Text> {
  @journal.changes.map(change => "{change.stamp.id.node}.{change.stamp.id.number}")
}

test "repeated news is applied once" {
  var paris = Node("paris"), tokyo = Node("tokyo")
  news = paris.create("Home")
  tokyo.hear(news)
  tokyo.hear(news)
  expect tokyo.library.vocabulary.lineage.count() == 1
  expect paris.receive(tokyo.ask()) is none
}

test "news that overtakes what it depends on is dropped, and any peer can fill the gap" {
  var paris = Node("paris"), tokyo = Node("tokyo"), lima = Node("lima")
  tokyo.hear(paris.create("Home"))
  lima.hear(tokyo.create("Sport"))
  expect lima.ids() == []
  lima.hear(tokyo.answer(lima))
  expect lima.ids() == ["paris.1", "tokyo.1"]
}

test "a crash keeps a node's own changes and what they depend on, and loses later news" {
  var paris = Node("paris"), tokyo = Node("tokyo")
  tokyo.hear(paris.create("Home"))
  _ = tokyo.create("Sport")
  before = tokyo.library
  tokyo.hear(paris.create("Toys"))
  expect tokyo.recovered().ids() == ["paris.1", "tokyo.1"]
  expect tokyo.recovered().recovered().library == before
  tokyo.flush()
  expect tokyo.recovered().ids() == ["paris.1", "tokyo.1", "paris.2"]
}

test "an answer to a question from before a crash leaves no gap" {
  var paris = Node("paris"), tokyo = Node("tokyo")
  tokyo.hear(paris.create("Home"))
  _ = paris.create("Sport")
  stale = paris.answer(tokyo)
  tokyo.crash()
  tokyo.hear(stale)
  expect tokyo.ids() == []
  tokyo.hear(paris.answer(tokyo))
  expect tokyo.ids() == ["paris.1", "paris.2"]
}
