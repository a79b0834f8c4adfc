// The rules that each node follows. A node knows nothing of the network: it's handed messages, and
// returns the ones to send.
import ./change { Action, Change, ChangeId, Stamp }
import ./journal { Journal, Version }
import ./library { Library }
import ./tags { Tag }

pub type Message =
  | ask(have: Version)
  // The changes are in the sender's order, and depend only on each other and on those in `base`.
  | news(base: Version, changes: List<Change>)

// The first `flushed` changes of the journal are on the node's disk. A crash loses all the rest.
pub type Node {
  pub readonly name: Text,
  pub readonly journal: Journal,
  pub readonly library: Library,
  flushed: Size,
}
  claim @flushed <= @journal.changes.size
  claim every at in @flushed..@journal.changes.size { @journal.changes[at].stamp.id.node != @name }
  // The library is what comes of applying each change in the journal once, in order.
  claim replayed(@journal.changes) is some(due) and identical(@library, due)
  // Each of a file's tags has its own id, so a removal or a choice can't hit another by mistake.
  claim every file: Text {
    has_own_ids(@library.catalog.undecided_tags(file), @journal.version)
  }

spec fn has_own_ids(tags: [Tag], version: Version) -> Bool {
  tags.all_distinct(tag => tag.id) and every tag in tags { version.has(tag.id) }
}

spec fn replayed(changes: [Change]) -> Library? {
  last = changes.last() else return Library()
  applied(try replayed(changes[..changes.size - 1]), last)
}

// Only claims call this. To them, it's none if the change can't be applied.
fn applied(take library: Library, change: Change) -> Library? {
  library.apply(change)
  library
}

pub fn Node.new(name: Str) -> Node {
  Node { name, journal: Journal(), library: Library(), flushed: 0 }
}

// Makes a change, and returns the news for the other nodes.
pub fn Node.commit(edit self, take action: Action) -> Message {
  claim (old @journal.changes).is_prefix_of(@journal.changes)
  claim @journal.changes.last() is some(last)
    and last.action == action
    and last.stamp.id.node == @name
    and @journal.changes == old @journal.changes + [last]
    and last.stamp.seen == old @journal.changes.size
    and result is :news(base, [sent])
    and sent == last
    and identical(base, old @journal.version)

  base = @journal.version
  id = ChangeId { node: @name, number: base.count(@name) + 1 }
  change = Change { stamp: Stamp { seen: @journal.changes.size, id }, action }
  @apply(change)
  :news(base, [change])
}

// Asks a peer for whatever this node lacks. Asking again and again makes up for any lost message.
pub fn Node.ask(self) -> Message { :ask(@journal.version) }

// News is taken in full if the node has all that it builds on. Nothing else changes the journal.
spec fn Node.has_heard(self, message: Message, earlier: Node) -> Bool {
  if message is :news(base, changes) and earlier.journal.version.includes(base) {
    changes.all(change => @journal.version.has(change.stamp.id))
      and every change in @journal.changes {
        earlier.journal.changes.has(change) or changes.has(change)
      }
  } else {
    @journal.changes == earlier.journal.changes
  }
}

// An answer has every change that the asker lacks, in this node's order.
spec fn Node.is_answer(self, have: Version, reply: Message?) -> Bool {
  missing = @journal.changes.filter(change => not have.has(change.stamp.id))
  if missing.size == 0 { return reply is none }
  reply is some(:news(base, changes)) and identical(base, have) and changes == missing
}

// Returns the reply, if there is one.
pub fn Node.receive(edit self, message: Message) -> Message? {
  claim (old @journal.changes).is_prefix_of(@journal.changes)
  claim @has_heard(message, old self)
  claim if message is :ask(have) { @is_answer(have, result) } else { result is none }

  match message {
    :ask(have) => {
      missing = @journal.missing_from(have)
      if not missing.is_empty() { return :news(have, missing) }
    }
    // News may have overtaken its base, or a crash may have lost that. It'll be asked for again.
    :news(base, changes) => if @journal.version.covers(base) {
      for change in changes {
        if not @journal.version.has(change.stamp.id) { @apply(change) }
      }
    }
  }

  none
}

// One question and its answer are enough for a node to get every change that a peer has, as long as
// it still has all that it did when it asked.
pub proof fn one_answer_is_enough(
  at_first: Node,
  asker: Node,
  peer: Node,
  reply: Message?,
  after: Node,
) {
  require at_first.ask() is :ask(have) and peer.is_answer(have, reply)
  require asker.journal.version.includes(at_first.journal.version)
  require asker.journal.changes.is_prefix_of(after.journal.changes)
  require if reply is some(news) { after.has_heard(news, asker) }
  claim every change in peer.journal.changes { after.journal.has(change.stamp.id) }
}

pub spec fn Node.is_flushed(self) -> Bool { @flushed == @journal.changes.size }

pub fn Node.flush(edit self) { @flushed = @journal.changes.size }

pub spec fn Node.keeps_disk_of(self, earlier: Node) -> Bool {
  earlier.flushed <= @flushed
    and earlier.journal.changes[..earlier.flushed].is_prefix_of(@journal.changes)
}

pub spec fn Node.keeps_own_changes_of(self, earlier: Node) -> Bool {
  @name == earlier.name and every change in earlier.journal.changes {
    if change.stamp.id.node == @name { @journal.changes.has(change) }
  }
}

// Loses whatever isn't on disk. If that's nothing, a replay would only rebuild the same library.
pub fn Node.crash(edit self) {
  claim @keeps_own_changes_of(old self)
  claim @journal.changes == (old @journal.changes)[..old @flushed]

  if @flushed < @journal.changes.size { self = @recovered() }
}

// The node as it comes back from a crash, with only what was on its disk.
fn Node.recovered(self) -> Node {
  // No change that was made here is lost.
  claim result.keeps_own_changes_of(self)

  // Nor is anything else that was flushed, such as the changes that those build on.
  claim result.journal.changes == @journal.changes[..@flushed]

  var node = Node(@name)
  for at, change in @journal.changes[..@flushed] {
    invariant node.journal.changes == @journal.changes[..at]

    node.apply(change)
  }

  node.flush()
  node
}

fn Node.apply(edit self, change: Change) {
  claim @journal.changes == old @journal.changes + [change] and @name == old @name

  @library.apply(change)
  @journal.append(change)

  // Other nodes' changes can be fetched again. This node's own go to disk before anyone hears of
  // them, or a crash could lose one and its number would be used twice.
  if change.stamp.id.node == @name { @flushed = @journal.changes.size }
}
