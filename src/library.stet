// One node's copy of the asset library. It's built from changes alone, so a replay restores it.
import unicode
import ./catalog { Catalog, is_retagged }
import ./change { Action, Change, ChangeId, Clause, LabelId, Revision, Stamp, Tagging }
import ./decisions { Scope }
import ./lineage { Label, descendants_have_parents }
import ./tags { Choice, Tag }
import ./vocabulary { Vocabulary, split_replaces_current }

// `labels` has those that the clauses name, once each.
pub data SavedSearch {
  name: Text,
  clauses: List<Clause<LabelId>>,
  stamp: Stamp,
  labels: List<Label>,
}

pub type Library {
  pub readonly vocabulary: Vocabulary,
  pub readonly catalog: Catalog,
  pub readonly searches: Map<Text, SavedSearch>,  // By name_key.
}
  // The counts of uses are never stale.
  claim every label: Label {
    @vocabulary.usage.standing(label)
      == @catalog.tag_count(label)
        + @catalog.decisions.count_for(label)
        + mention_count(@searches, label)
  }
  claim every _, saved in @searches { are_named(@vocabulary, saved.clauses, saved.labels) }
  claim every label: Label {
    if @vocabulary.is_dropped(label) { @vocabulary.usage.standing(label) == 0 }
  }

spec fn mention_count(searches: Map<Text, SavedSearch>, label: Label) -> Int {
  searches.values().sum(saved => saved.labels.count_of(label))
}

// Whether the clauses name just these labels, and have no id that could come to mean another.
spec fn are_named(vocabulary: Vocabulary, clauses: [Clause<LabelId>], labels: [Label]) -> Bool {
  (every label: Label { labels.has(label) == is_named(vocabulary, clauses, label) })
    and every clause in clauses {
      every id in clause.labels { vocabulary.label_of(id) is not none }
    }
}

pub fn Library.new() -> Library {
  Library { vocabulary: Vocabulary(), catalog: Catalog(), searches: Map() }
}

// Whether a tag that was made with the label stands, or a search that names it, or a decision for
// it.
pub spec fn Library.is_in_use(self, label: Label) -> Bool {
  (any _, tags in @catalog.files { tags.any(tag => tag.label == label) })
    or (any _, saved in @searches { is_named(@vocabulary, saved.clauses, label) })
    or any scope, _ in @catalog.decisions.standing { scope.label == label }
}

spec fn is_named(vocabulary: Vocabulary, clauses: [Clause<LabelId>], label: Label) -> Bool {
  any clause in clauses {
    any id in clause.labels { vocabulary.label_of(id) == label }
  }
}

// Whether the action makes a tag, a saved search or a decision with the label.
spec fn is_use(vocabulary: Vocabulary, action: Action, label: Label) -> Bool {
  match action {
    :retag(_, :tag(id)) | :decide(_, id, _, _) => vocabulary.label_of(id) == label
    :save_search(_, clauses) => is_named(vocabulary, clauses, label)
    else => false
  }
}

// Each change has to be applied once, after all those that its author had seen. Any such order
// gives the same labels, tags, decisions and searches.
pub fn Library.apply(edit self, change: Change) {
  // Revising the vocabulary rewrites no tag, no decision and no saved search.
  claim if change.action is :revise(_) {
    identical(@catalog, old @catalog) and identical(@searches, old @searches)
  }

  // A tag means what it did before a rename, or before its label's old name was given to a new one.
  claim if change.action is :revise(:rename(_, _) | :create(_)) {
    @vocabulary.lineage.keeps_heirs_of(old @vocabulary.lineage)
  }

  claim if change.action is :revise(revision) {
    @vocabulary.is_revised(old @vocabulary, change.stamp, revision)
  }

  claim @vocabulary.keeps_ids_of(old @vocabulary, change.stamp.id)

  // Each use is counted once and for good, even a search that loses as it arrives.
  claim every label: Label {
    @vocabulary.usage.ever(label)
      == (old @vocabulary).usage.ever(label) + Int(is_use(@vocabulary, change.action, label))
  }

  // A label goes only by a drop that has seen every use of it. Any use brings it back.
  claim every label: Label {
    @vocabulary.is_dropped(label)
      == if (old @vocabulary).is_dropped(label) {
        not is_use(@vocabulary, change.action, label)
      } else {
        change.action is :revise(:drop(id, uses_seen))
          and @vocabulary.label_of(id) == label
          and uses_seen == @vocabulary.usage.ever(label)
      }
  }

  // Tags, decisions and searches do nothing else to the vocabulary.
  claim change.action is :revise(_) or @vocabulary.differs_only_in_usage(old @vocabulary)

  // A tag, a removal or a choice does what it says to its own file, and nothing to any other.
  claim every file: Text {
    before = (old @catalog).undecided_tags(file)
    if change.action is :retag(named, tagging) and named == file {
      is_retagged(before, @catalog.undecided_tags(file), @vocabulary, change.stamp.id, tagging)
    } else {
      @catalog.undecided_tags(file) == before
    }
  }

  // No tag is lost or moved to another label, except by a removal that lists it.
  claim every file: Text {
    every tag in (old @catalog).undecided_tags(file) {
      (change.action is :retag(_, :untag(removed)) and removed.has(tag.id))
        or any kept in @catalog.undecided_tags(file) {
          kept.id == tag.id and kept.label == tag.label
        }
    }
  }

  // No choice appears on a tag unless a person made it, for that tag and with that label.
  claim every file: Text {
    every tag in @catalog.undecided_tags(file) {
      every choice in tag.choices {
        (change.action is :retag(_, :choose(settled, _, label))
            and settled.has(tag.id)
            and @vocabulary.label_of(label) == choice.label)
          or any had in (old @catalog).undecided_tags(file) {
            had.id == tag.id and had.choices.has(choice)
          }
      }
    }
  }

  // A decision or a withdrawal does what it says to its own folder and label. Nothing else makes or
  // ends a decision.
  claim match change.action {
    :decide(folder, tagged, replaces, chosen) => @vocabulary.label_of(tagged) is some(label)
      and @vocabulary.label_of(chosen) is some(part)
      and @catalog.decisions.has_replaced(
        old @catalog.decisions,
        Scope { folder, label },
        replaces,
        [Choice { id: change.stamp.id, label: part }],
      )
    :withdraw(folder, tagged, removed) => @vocabulary.label_of(tagged) is some(label)
      and @catalog.decisions.has_replaced(
        old @catalog.decisions,
        Scope { folder, label },
        removed,
        [],
      )
    else => identical(@catalog.decisions, old @catalog.decisions)
  }

  // A search is saved as it was asked for, and only a later one with its name replaces it.
  claim every key: Text {
    had = (old @searches).get(key)
    if change.action is :save_search(name, clauses)
        and key == unicode.name_key(name)
        and not (had is some(saved) and saved.stamp > change.stamp) {
      @searches.get(key) is some(kept)
        and kept == SavedSearch { ..kept, name, clauses, stamp: change.stamp }
    } else {
      @searches.get(key) == had
    }
  }

  stamp = change.stamp
  match change.action {
    :revise(revision) => {
      @vocabulary.apply(stamp, revision)

      // A search names the same labels as before, since no id changes its meaning.
      proof names_are_kept(old @vocabulary, @vocabulary, stamp.id, @searches)
    }
    :retag(file, tagging) => @retag(stamp.id, file, tagging)
    :decide(folder, tagged, replaces, chosen) => {
      scope = Scope { folder, label: @vocabulary.label(tagged) }
      choice = Choice { id: stamp.id, label: @vocabulary.label(chosen) }
      @replace_decisions(scope, replaces, [choice])
    }
    :withdraw(folder, tagged, removed) =>
      @replace_decisions(Scope { folder, label: @vocabulary.label(tagged) }, removed, [])
    :save_search(name, clauses) => @save_search(stamp, name, clauses)
  }
}

fn Library.retag(edit self, id: ChangeId, file: Str, tagging: Tagging) {
  ended = @catalog.apply(@vocabulary, id, file, tagging)
  begun: [Label] = if tagging is :tag(tagged) { [@vocabulary.label(tagged)] } else { [] }
  @vocabulary.record_uses(begun, ended)
}

fn Library.replace_decisions(edit self, scope: Scope, removed: [ChangeId], added: [Choice]) {
  ended = List.filled(@catalog.replace_decisions(scope, removed, added), scope.label)
  begun = List.filled(added.size, scope.label)
  @vocabulary.record_uses(begun, ended)
}

fn Library.save_search(edit self, stamp: Stamp, name: Str, clauses: [Clause<LabelId>]) {
  key = unicode.name_key(name)
  labels = named_labels(@vocabulary, clauses)
  if @searches.get(key) is some(saved) and saved.stamp > stamp {
    // A search that loses is a use that ends at once. It still has to count, since another node may
    // have heard of it before the winner.
    @vocabulary.record_uses(begun: labels, ended: labels)
  } else {
    @vocabulary.record_uses(begun: labels, ended: @searches.get(key)?.labels else [])
    @searches[key] = SavedSearch { name, clauses, stamp, labels }
  }
}

fn named_labels(vocabulary: Vocabulary, clauses: [Clause<LabelId>]) -> List<Label> {
  claim are_named(vocabulary, clauses, result)
  claim every label: Label { result.count_of(label) == Int(result.has(label)) }

  var labels = List<Label>()
  for at, clause in clauses {
    invariant are_named(vocabulary, clauses[..at], labels)

    labels += clause.labels.map(id => vocabulary.label(id))
  }

  Set.of(labels).keys()
}

proof fn names_are_kept(
  before: Vocabulary,
  after: Vocabulary,
  change: ChangeId,
  searches: Map<Text, SavedSearch>,
) {
  require after.keeps_ids_of(before, change)
  require every _, saved in searches { are_named(before, saved.clauses, saved.labels) }
  claim every _, saved in searches { are_named(after, saved.clauses, saved.labels) }
}

pub proof fn uses_are_counted(library: Library, label: Label) {
  claim library.vocabulary.usage.standing(label) >= 0
  claim (library.vocabulary.usage.standing(label) > 0) == library.is_in_use(label)
}

pub proof fn dropped_labels_are_unused(library: Library, label: Label) {
  claim not (library.vocabulary.is_dropped(label) and library.is_in_use(label))

  // A dropped label's count of standing uses is 0, and that count is never stale.
  uses_are_counted(library, label)
}

// No drop hides the label that a tag was made with, or anything that it has become.
pub proof fn drops_strand_no_tag(library: Library, file: Text, tag: Tag, later: Label) {
  require library.catalog.undecided_tags(file).has(tag),
    library.vocabulary.lineage.leads_to(tag.label, later)
  claim not library.vocabulary.is_dropped(later)

  descendants_have_parents(library.vocabulary.lineage, tag.label, later)
}

// A split assigns no tag that could have meant the divided label, whatever else it could mean.
pub proof fn splits_never_guess(
  before: Vocabulary,
  after: Vocabulary,
  stamp: Stamp,
  id: LabelId,
  names: List<Text>,
  tag: Tag,
) {
  require after.is_revised(before, stamp, :split(id, names)), names.size >= 2
  require before.label_of(id) is some(divided) and tag.could_mean(before.lineage, divided)
  claim every label: Label { not tag.can_only_mean(after.lineage, label) }

  if before.label_of(id) is some(divided) {
    split_replaces_current(before, after, stamp, id, names, divided)
  }

  prove tag.could_mean(after.lineage, before.lineage.count())
  prove tag.could_mean(after.lineage, before.lineage.count() + 1)
}

// A rival plan takes no tag away from the plan that came first. The tag goes to review.
pub proof fn rivals_never_guess(
  before: Vocabulary,
  after: Vocabulary,
  stamp: Stamp,
  revision: Revision,
  parents: [Label],
  names: [Text],
  tag: Tag,
) {
  require after.is_revised(before, stamp, revision), names.size > 0
  require match revision {
    :combine(ids, name) => parents == before.labels_of(ids) and names == [name]
    :split(id, parts) => parents == before.labels_of([id]) and names == parts
    else => false
  }

  require not before.has_carried_out(parents, names)
  require parents.has(tag.label),
    tag.choices.size == 0,
    not before.lineage.has_heir(tag.label, tag.label)
  claim every option: Label {
    if tag.could_mean(before.lineage, option) and not parents.has(option) {
      tag.could_mean(after.lineage, option) and not tag.can_only_mean(after.lineage, option)
    }
  }

  prove after.lineage.has_replaced(parents, before.lineage)
  prove tag.could_mean(after.lineage, before.lineage.count())
}

// A combination takes over every tag that was assigned to one of its labels.
pub proof fn combinations_keep_files(
  before: Vocabulary,
  after: Vocabulary,
  stamp: Stamp,
  ids: List<LabelId>,
  name: Text,
  tag: Tag,
) {
  require after.is_revised(before, stamp, :combine(ids, name)), tag.is_within(before.lineage)
  require any label in before.labels_of(ids) { tag.can_only_mean(before.lineage, label) }
  claim after.label_of(LabelId { change: stamp.id }) is some(combined)
    and tag.can_only_mean(after.lineage, combined)
}
