// Ids and vocabularies for the tests that write their changes by hand. Those are paris's changes,
// unless a test names another node.
import ./change { ChangeId, LabelId, Revision, Stamp }
import ./vocabulary { Vocabulary }

pub fn id(number: Int) -> ChangeId { ChangeId { node: "paris", number } }

pub fn label_id(number: Int, part: Int = 0) -> LabelId { LabelId { change: id(number), part } }

pub fn stamp(number: Size, node: Str = "paris") -> Stamp {
  Stamp { seen: number, id: ChangeId { node, number } }
}

pub fn vocabulary_after(revisions: [Revision]) -> Vocabulary {
  var vocabulary = Vocabulary()
  for at, revision in revisions { vocabulary.apply(stamp(at + 1), revision) }
  vocabulary
}

pub const home = label_id(1)
pub const kitchen = label_id(2, 1)
pub const garden = label_id(2, 2)

pub fn divided_home() -> Vocabulary {
  vocabulary_after([:create("Home"), :split(home, ["Kitchen", "Garden"])])
}
