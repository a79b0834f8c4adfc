// The changes that a node has, in the order that it applied them.
import ./change { Change, ChangeId }

// How many of each node's changes a journal has. They're recorded without gaps, so that says which.
pub data Version { counts: Map<Text, Size> = Map() }

pub fn Version.count(self, node: Str) -> Size { @counts.get(node) else 0 }

pub fn Version.has(self, id: ChangeId) -> Bool { id.number <= @count(id.node) }

// How many changes this version has that the other lacks.
spec fn Version.lead_over(self, other: Version) -> Int {
  @counts.entry_list().sum(entry => max(entry.value - other.count(entry.key), 0))
}

pub spec fn Version.includes(self, other: Version) -> Bool {
  every node: Text { other.count(node) <= @count(node) }
}

pub fn Version.covers(self, other: Version) -> Bool {
  claim result == @includes(other)

  other.counts.all((node, count) => count <= @count(node))
}

pub type Journal { pub readonly changes: List<Change>, pub readonly version: Version }
  // No change is recorded twice.
  claim @changes.all_distinct(change => change.stamp.id)
  claim every change in @changes { @version.has(change.stamp.id) }
  // The version never vouches for a change that's missing, which would then never be fetched.
  claim every id: ChangeId {
    if id.number >= 1 and @version.has(id) { has_id(@changes, id) }
  }
  claim every change in @changes { change.stamp.id.number >= 1 }
  claim every other: Version {
    @changes.count(change => not other.has(change.stamp.id)) == @version.lead_over(other)
  }

pub spec fn Journal.has(self, id: ChangeId) -> Bool { has_id(@changes, id) }

spec fn has_id(changes: [Change], id: ChangeId) -> Bool {
  any change in changes { change.stamp.id == id }
}

pub fn Journal.new() -> Journal { Journal { changes: [], version: Version {} } }

pub fn Journal.append(edit self, take change: Change) {
  require change.stamp.id.number == @version.count(change.stamp.id.node) + 1
  claim @changes == old @changes + [change]

  @version.counts[change.stamp.id.node] = change.stamp.id.number
  @changes.push(change)
}

// The changes that another journal lacks, in order.
pub fn Journal.missing_from(self, other: Version) -> List<Change> {
  claim result == @changes.filter(change => not other.has(change.stamp.id))

  // They're usually recent, so search from the end and stop once they've all been found.
  wanted = @version.counts.map((node, count) => max(count - other.count(node), 0)).sum()
  var missing = List<Change>()
  prove wanted == @version.lead_over(other)
  for at, change in reverse @changes {
    invariant missing.reversed() == @changes[at..].filter(each => not other.has(each.stamp.id))

    if missing.size == wanted { break }
    if not other.has(change.stamp.id) { missing.push(change) }
  }

  missing.reverse()
  missing
}
