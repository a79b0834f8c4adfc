// One node's copy of the asset library. It's built from changes alone, so a replay restores it.
import unicode
import ./catalog { Catalog }
import ./change { Change, Clause, LabelId, Stamp }
import ./vocabulary { Vocabulary }

pub data SavedSearch { name: Text, clauses: List<Clause<LabelId>>, stamp: Stamp }

pub type Library {
  pub readonly vocabulary: Vocabulary,
  pub readonly catalog: Catalog,
  pub readonly searches: Map<Text, SavedSearch>,  // By name_key.
}

pub fn Library.new() -> Library {
  Library { vocabulary: Vocabulary(), catalog: Catalog(), searches: Map() }
}

// Each change has to be applied once, after all those that its author had seen. Any such order
// gives the same labels, tags and searches.
pub fn Library.apply(edit self, change: Change) {
  // Revising the vocabulary rewrites no tag and no saved search.
  claim if change.action is :revise(_) {
    identical(@catalog, old @catalog) and identical(@searches, old @searches)
  }

  // A tag means what it did before a rename, or before its label's old name was given to a new one.
  claim if change.action is :revise(:rename(_, _) | :create(_)) {
    @vocabulary.lineage.keeps_heirs_of(old @vocabulary.lineage)
  }

  stamp = change.stamp
  match change.action {
    :revise(revision) => @vocabulary.apply(stamp, revision)
    :retag(file, tagging) => @catalog.apply(@vocabulary, stamp.id, file, tagging)
    :save_search(name, clauses) => {
      key = unicode.name_key(name)
      if @searches.get(key) is some(saved) and saved.stamp > stamp { return }
      @searches[key] = SavedSearch { name, clauses, stamp }
    }
  }
}
