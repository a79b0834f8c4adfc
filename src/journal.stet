// The changes that a node has, in the order that it applied them.
import ./change { Change, ChangeId }

// How many of each node's changes a journal has. They're recorded without gaps, so that says which.
pub data Version { counts: Map<Text, Int> = Map() }

pub fn Version.count(self, node: Str) -> Int { @counts.get(node) else 0 }

pub fn Version.has(self, id: ChangeId) -> Bool { id.number <= @count(id.node) }

pub fn Version.covers(self, other: Version) -> Bool {
  other.counts.all((node, count) => count <= @count(node))
}

pub type Journal { pub readonly changes: List<Change>, pub readonly version: Version }
  // No change is recorded twice.
  claim @changes.all_distinct(change => change.stamp.id)
  claim every change in @changes { @version.has(change.stamp.id) }

pub fn Journal.new() -> Journal { Journal { changes: [], version: Version {} } }

pub fn Journal.append(edit self, take change: Change) {
  require change.stamp.id.number == @version.count(change.stamp.id.node) + 1
  claim @changes == old @changes + [change]

  @version.counts[change.stamp.id.node] = change.stamp.id.number
  @changes.push(change)
}

// The changes that another journal lacks, in order.
pub fn Journal.missing_from(self, other: Version) -> List<Change> {
  // They're usually recent, so search from the end and stop once they've all been found.
  wanted = @version.counts.map((node, count) => max(count - other.count(node), 0)).sum()
  var missing = List<Change>()
  for change in reverse @changes {
    if missing.size == wanted { break }
    if not other.has(change.stamp.id) { missing.push(change) }
  }

  missing.reverse()
  missing
}
