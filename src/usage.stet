// How many times each label is used, so that nobody has to visit every file to find out. A use is a
// tag made with the label, a saved search that names it, or a decision for its tags. Each begins
// once, and stands until it's removed, replaced or withdrawn.
import ./lineage { Label }

data Counts { standing: Int = 0, ever: Int = 0 }

// `counts` is indexed by label, and goes as far as the last one that has been used.
pub type Usage { counts: List<Counts> }

pub fn Usage.new() -> Usage { Usage { counts: [] } }

pub fn Usage.standing(self, label: Label) -> Int { @counts.get(label)?.standing else 0 }

// This counts the uses that have ended too.
pub fn Usage.ever(self, label: Label) -> Int { @counts.get(label)?.ever else 0 }

pub spec fn Usage.has_recorded(self, earlier: Usage, begun: [Label], ended: [Label]) -> Bool {
  every label: Label {
    @ever(label) == earlier.ever(label) + begun.count_of(label)
      and @standing(label)
        == earlier.standing(label) + begun.count_of(label) - ended.count_of(label)
  }
}

// Each list has a label once for each use.
pub fn Usage.record(edit self, begun: [Label], ended: [Label]) {
  claim @has_recorded(old self, begun, ended)

  for label in begun {
    @counts.grow_to(label + 1, Counts {})
    @counts[label].standing += 1
    @counts[label].ever += 1
  }

  for label in ended { @counts[label].standing -= 1 }
}
