// The changes that nodes record and exchange. They refer to labels by id and never by name, so
// each means the same on every node, however late it arrives.

// The node that made a change, and its place among that node's changes, counting from 1.
pub data ChangeId { node: Text, number: Int }

// The change that made a label. A split numbers its parts from 1, and any other label is part 0.
pub data LabelId { change: ChangeId, part: Int = 0 }

// Decides which of two edits to one name wins: the one with the greater stamp. `seen` is how many
// changes the node had when it made this one, so an edit always beats those that its author saw.
pub data Stamp { seen: Size, id: ChangeId }

pub ChangeId is Ordered
pub LabelId is Ordered
pub Stamp is Ordered

// That order comes from the order of the fields, so this says what it has to be.
claim every a: Stamp, b: Stamp {
  if a.seen > b.seen or (a.seen == b.seen and a.id.node > b.id.node) { a > b }
}

pub LabelId is Shown {
  fn text(self) -> Text {
    suffix = if @part == 0 { "" } else { ".{@part}" }
    "@{@change.node}.{@change.number}{suffix}"
  }
}

// A change to the vocabulary.
pub type Revision =
  | create(name: Text)
  | rename(label: LabelId, name: Text)
  | combine(labels: List<LabelId>, name: Text)
  | split(label: LabelId, names: List<Text>)
  // How many tags, saved searches and decisions its author had ever seen made with the label.
  | drop(label: LabelId, uses_seen: Int)

// A change to one file's tags. A tag or a choice is known by the change that made it. Removals and
// choices list the ones that their author saw, so they can't affect one that's still on its way.
pub type Tagging =
  | tag(label: LabelId)
  | untag(tags: List<ChangeId>)
  | choose(tags: List<ChangeId>, replaces: List<ChangeId>, label: LabelId)

// One condition of a search: that a file is under any of these labels, or under none of them.
pub data Clause<L> { labels: List<L>, is_excluded: Bool = false }

pub type Action =
  | revise(Revision)
  | retag(file: Text, Tagging)
  // Decisions and withdrawals list the decisions that their author saw, and so spare any others.
  | decide(folder: Text, tagged: LabelId, replaces: List<ChangeId>, chosen: LabelId)
  | withdraw(folder: Text, tagged: LabelId, decisions: List<ChangeId>)
  | save_search(name: Text, clauses: List<Clause<LabelId>>)

pub data Change { stamp: Stamp, action: Action }
