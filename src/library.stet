// One node's copy of the asset library. It's built from changes alone, so a replay restores it.
import unicode
import ./catalog { Catalog, is_retagged }
import ./change { Change, Clause, LabelId, Stamp }
import ./vocabulary { Vocabulary }

pub data SavedSearch { name: Text, clauses: List<Clause<LabelId>>, stamp: Stamp }

pub type Library {
  pub readonly vocabulary: Vocabulary,
  pub readonly catalog: Catalog,
  pub readonly searches: Map<Text, SavedSearch>,  // By name_key.
}

pub fn Library.new() -> Library {
  Library { vocabulary: Vocabulary(), catalog: Catalog(), searches: Map() }
}

// Each change has to be applied once, after all those that its author had seen. Any such order
// gives the same labels, tags and searches.
pub fn Library.apply(edit self, change: Change) {
  // Revising the vocabulary rewrites no tag and no saved search.
  claim if change.action is :revise(_) {
    identical(@catalog, old @catalog) and identical(@searches, old @searches)
  }

  // A tag means what it did before a rename, or before its label's old name was given to a new one.
  claim if change.action is :revise(:rename(_, _) | :create(_)) {
    @vocabulary.lineage.keeps_heirs_of(old @vocabulary.lineage)
  }

  // Tags and searches leave the vocabulary alone.
  claim change.action is :revise(_) or identical(@vocabulary, old @vocabulary)

  // A tag, a removal or a choice does what it says to its own file, and nothing to any other.
  claim every file: Text {
    before = (old @catalog).tags(file)
    if change.action is :retag(named, tagging) and named == file {
      is_retagged(before, @catalog.tags(file), @vocabulary, change.stamp.id, tagging)
    } else {
      @catalog.tags(file) == before
    }
  }

  // No tag is lost or moved to another label, except by a removal that lists it.
  claim every file: Text {
    every tag in (old @catalog).tags(file) {
      (change.action is :retag(_, :untag(removed)) and removed.has(tag.id))
        or any kept in @catalog.tags(file) { kept.id == tag.id and kept.label == tag.label }
    }
  }

  // No choice appears on a tag unless a person made it, for that tag and with that label.
  claim every file: Text {
    every tag in @catalog.tags(file) {
      every choice in tag.choices {
        (change.action is :retag(_, :choose(settled, _, label))
            and settled.has(tag.id)
            and @vocabulary.label_of(label) == choice.label)
          or any had in (old @catalog).tags(file) { had.id == tag.id and had.choices.has(choice) }
      }
    }
  }

  // A search is saved as it was asked for, and only a later one with its name replaces it.
  claim every key: Text {
    had = (old @searches).get(key)
    if change.action is :save_search(name, clauses)
        and key == unicode.name_key(name)
        and not (had is some(saved) and saved.stamp > change.stamp) {
      @searches.get(key) == SavedSearch { name, clauses, stamp: change.stamp }
    } else {
      @searches.get(key) == had
    }
  }

  stamp = change.stamp
  match change.action {
    :revise(revision) => @vocabulary.apply(stamp, revision)
    :retag(file, tagging) => @catalog.apply(@vocabulary, stamp.id, file, tagging)
    :save_search(name, clauses) => {
      key = unicode.name_key(name)
      if @searches.get(key) is some(saved) and saved.stamp > stamp { return }
      @searches[key] = SavedSearch { name, clauses, stamp }
    }
  }
}
