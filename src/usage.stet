// How many times each label is used, so that nobody has to visit every file to find out.
import ./lineage { Label }

pub type Usage { counts: Map<Label, Int> }

pub fn Usage.new() -> Usage { Usage { counts: Map() } }

pub fn Usage.count(self, label: Label) -> Int { @counts.get(label) else 0 }

// Each list has a label once for each use.
pub fn Usage.replace(edit self, ended: [Label], begun: [Label]) {
  claim every label: Label {
    @count(label) == (old self).count(label) - ended.count_of(label) + begun.count_of(label)
  }

  for label in ended { @counts[label] -= 1 }
  for label in begun { @counts.get_or_insert(label, 0) += 1 }
}
