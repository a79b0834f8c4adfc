// Which requests a node has to accept, and the change that each has to become.
part of request

pub spec fn Request.is_valid(self, library: Library) -> Bool {
  vocabulary = library.vocabulary
  match self {
    :create(name) => is_free(vocabulary, name, [])
    :rename(label, name) => can_rename(vocabulary, label, name)
    :combine(labels, name) => can_combine(vocabulary, labels, name)
    :split(label, names) => can_split(vocabulary, label, names)
    :drop(label) => can_drop(library, label)
    :tag(_, label) => is_clear(vocabulary, label)
    :untag(file, label) => can_untag(library, file, label)
    :choose(file, tagged, chosen) => can_choose(library, file, tagged, chosen)
    :decide(_, tagged, chosen) => can_decide(vocabulary, tagged, chosen)
    :withdraw(folder, tagged) => can_withdraw(library, folder, tagged)
    :save_search(_, clauses) => every clause in clauses { are_clear(vocabulary, clause.labels) }
  }
}

pub spec fn Request.is_carried_out_by(self, action: Action, library: Library) -> Bool {
  vocabulary = library.vocabulary
  match self {
    :create(name) => action == :revise(:create(name))
    :rename(label, name) =>
      action is :revise(:rename(id, given)) and given == name and means(vocabulary, label, id)
    :combine(labels, name) => action is :revise(:combine(ids, given))
      and given == name
      and each_means(vocabulary, labels, ids)
    :split(label, names) =>
      action is :revise(:split(id, given)) and given == names and means(vocabulary, label, id)
    :drop(label) => action is :revise(revision) and is_drop(vocabulary, label, revision)
    :tag(file, label) =>
      action is :retag(named, :tag(id)) and named == file and means(vocabulary, label, id)
    :untag(file, label) => action is :retag(named, tagging)
      and named == file
      and is_removal(library, file, label, tagging)
    :choose(file, tagged, chosen) => action is :retag(named, tagging)
      and named == file
      and is_choice(library, file, tagged, chosen, tagging)
    :decide(folder, tagged, chosen) => is_decision(library, folder, tagged, chosen, action)
    :withdraw(folder, tagged) => is_withdrawal(library, folder, tagged, action)
    :save_search(name, clauses) => action is :save_search(given, saved)
      and given == name
      and is_resolved(vocabulary, clauses, saved)
  }
}

spec fn is_clear(vocabulary: Vocabulary, reference: Reference) -> Bool {
  any label: Label { vocabulary.clearly_means(reference, label) }
}

spec fn are_clear(vocabulary: Vocabulary, references: [Reference]) -> Bool {
  every reference in references { is_clear(vocabulary, reference) }
}

spec fn means_current(vocabulary: Vocabulary, reference: Reference, label: Label) -> Bool {
  vocabulary.clearly_means(reference, label) and vocabulary.lineage.has_heir(label, label)
}

spec fn is_current(vocabulary: Vocabulary, reference: Reference) -> Bool {
  any label: Label { means_current(vocabulary, reference, label) }
}

// A retired label will do only if the reference means no current one.
spec fn is_meaning(vocabulary: Vocabulary, reference: Reference, label: Label) -> Bool {
  vocabulary.clearly_means(reference, label) and every other: Label {
    other == label or not means_current(vocabulary, reference, other)
  }
}

spec fn means(vocabulary: Vocabulary, reference: Reference, id: LabelId) -> Bool {
  vocabulary.label_of(id) is some(label) and is_meaning(vocabulary, reference, label)
}

spec fn each_means(vocabulary: Vocabulary, references: [Reference], ids: [LabelId]) -> Bool {
  ids.size == references.size
    and every at, reference in references { means(vocabulary, reference, ids[at]) }
}

spec fn is_resolved(
  vocabulary: Vocabulary,
  asked: [Clause<Reference>],
  saved: [Clause<LabelId>],
) -> Bool {
  saved.size == asked.size and every at, clause in asked {
    saved[at].is_excluded == clause.is_excluded
      and each_means(vocabulary, clause.labels, saved[at].labels)
  }
}

spec fn is_free(vocabulary: Vocabulary, name: Str, replaced: [Reference]) -> Bool {
  every holder: Label {
    if vocabulary.holds(holder, name) {
      any reference in replaced { means_current(vocabulary, reference, holder) }
    }
  }
}

spec fn can_rename(vocabulary: Vocabulary, reference: Reference, name: Str) -> Bool {
  is_current(vocabulary, reference) and is_free(vocabulary, name, [reference])
}

spec fn can_combine(vocabulary: Vocabulary, references: [Reference], name: Str) -> Bool {
  references.size >= 2
    and is_free(vocabulary, name, references)
    and every j, reference in references {
      is_current(vocabulary, reference)
        and every i in 0..j { not mean_the_same(vocabulary, references[i], reference) }
    }
}

spec fn mean_the_same(vocabulary: Vocabulary, a: Reference, b: Reference) -> Bool {
  any label: Label {
    means_current(vocabulary, a, label) and means_current(vocabulary, b, label)
  }
}

spec fn can_split(vocabulary: Vocabulary, reference: Reference, names: [Text]) -> Bool {
  names.size >= 2 and is_current(vocabulary, reference) and every j, name in names {
    is_free(vocabulary, name, [reference])
      and every i in 0..j { unicode.name_key(names[i]) != unicode.name_key(name) }
  }
}

spec fn can_drop(library: Library, reference: Reference) -> Bool {
  any label: Label {
    means_current(library.vocabulary, reference, label)
      and (if reference is :name(name) { library.vocabulary.holds(label, name) })
      and not library.is_in_use(label)
      and not any parent: Label { library.vocabulary.lineage.is_parent(parent, label) }
  }
}

spec fn is_drop(vocabulary: Vocabulary, reference: Reference, revision: Revision) -> Bool {
  revision is :drop(id, uses_seen)
    and means(vocabulary, reference, id)
    and vocabulary.label_of(id) is some(label)
    and uses_seen == vocabulary.usage.ever(label)
}

// Whether each of the tag's routes passes through a label that the reference means.
spec fn is_tag_for(vocabulary: Vocabulary, tag: Tag, reference: Reference) -> Bool {
  every route: [Label] {
    if tag.has_route(vocabulary.lineage, route) {
      any label in route { vocabulary.is_candidate(label, reference) }
    }
  }
}

spec fn can_untag(library: Library, file: Str, reference: Reference) -> Bool {
  is_clear(library.vocabulary, reference)
    and any tag in library.catalog.as_decided(library.vocabulary.lineage, file) {
      is_tag_for(library.vocabulary, tag, reference)
    }
}

spec fn is_removal(library: Library, file: Str, reference: Reference, tagging: Tagging) -> Bool {
  tagging is :untag(removed) and every id: ChangeId {
    removed.has(id) == any tag in library.catalog.as_decided(library.vocabulary.lineage, file) {
      tag.id == id and is_tag_for(library.vocabulary, tag, reference)
    }
  }
}

// Whether the tag is in review, and was made with a label that has ever had this name or id.
spec fn is_open(vocabulary: Vocabulary, tag: Tag, tagged: Reference) -> Bool {
  vocabulary.answers_to(tag.label, tagged) and tag.is_in_review(vocabulary.lineage)
}

spec fn has_option(vocabulary: Vocabulary, tag: Tag, chosen: Reference) -> Bool {
  any label: Label {
    means_current(vocabulary, chosen, label) and tag.could_mean(vocabulary.lineage, label)
  }
}

spec fn is_settled(vocabulary: Vocabulary, tag: Tag, tagged: Reference, chosen: Reference) -> Bool {
  is_open(vocabulary, tag, tagged) and has_option(vocabulary, tag, chosen)
}

// Whether the tag is open, and all the open tags were made with its label.
spec fn is_only_open_label(
  vocabulary: Vocabulary,
  tags: [Tag],
  tag: Tag,
  tagged: Reference,
) -> Bool {
  is_open(vocabulary, tag, tagged) and every other in tags {
    other.label == tag.label or not is_open(vocabulary, other, tagged)
  }
}

spec fn can_choose(library: Library, file: Str, tagged: Reference, chosen: Reference) -> Bool {
  tags = library.catalog.undecided_tags(file)
  tags.any(tag => is_only_open_label(library.vocabulary, tags, tag, tagged))
    and tags.any(tag => is_settled(library.vocabulary, tag, tagged, chosen))
}

spec fn has_choice(tag: Tag, id: ChangeId) -> Bool {
  any choice in tag.choices { choice.id == id }
}

// Whether the choice lists just these tags, and replaces the choices that they have.
spec fn settles(tagging: Tagging, tags: [Tag], label: LabelId) -> Bool {
  tagging is :choose(settled, replaces, given) and given == label and every id: ChangeId {
    settled.has(id) == tags.any(tag => tag.id == id)
      and replaces.has(id) == tags.any(tag => has_choice(tag, id))
  }
}

spec fn are_settled(
  library: Library,
  file: Str,
  tagged: Reference,
  chosen: Reference,
  tags: [Tag],
) -> Bool {
  every tag: Tag {
    tags.has(tag)
      == (library.catalog.undecided_tags(file).has(tag)
        and is_settled(library.vocabulary, tag, tagged, chosen))
  }
}

// A choice settles just the open tags that have it as an option.
spec fn is_choice(
  library: Library,
  file: Str,
  tagged: Reference,
  chosen: Reference,
  tagging: Tagging,
) -> Bool {
  tagging is :choose(_, _, label)
    and means(library.vocabulary, chosen, label)
    and any tags: List<Tag> {
      are_settled(library, file, tagged, chosen, tags) and settles(tagging, tags, label)
    }
}

// Whether the label has ever had this name or id, and now leads to several current labels.
spec fn is_divided(vocabulary: Vocabulary, reference: Reference, label: Label) -> Bool {
  vocabulary.answers_to(label, reference) and any one: Label, other: Label {
    one != other
      and vocabulary.lineage.has_heir(label, one)
      and vocabulary.lineage.has_heir(label, other)
  }
}

spec fn is_only_divided(vocabulary: Vocabulary, reference: Reference, label: Label) -> Bool {
  is_divided(vocabulary, reference, label) and every other: Label {
    other == label or not is_divided(vocabulary, reference, other)
  }
}

spec fn can_decide(vocabulary: Vocabulary, tagged: Reference, chosen: Reference) -> Bool {
  any label: Label, part: Label {
    is_only_divided(vocabulary, tagged, label)
      and means_current(vocabulary, chosen, part)
      and vocabulary.lineage.has_heir(label, part)
  }
}

// Whether these are the ids of just the decisions that stand for the scope.
spec fn are_standing(library: Library, scope: Scope, ids: [ChangeId]) -> Bool {
  every id: ChangeId {
    ids.has(id) == any choice in library.catalog.decisions.choices(scope) { choice.id == id }
  }
}

spec fn is_decision(
  library: Library,
  folder: Str,
  tagged: Reference,
  chosen: Reference,
  action: Action,
) -> Bool {
  action is :decide(named, id, replaces, part)
    and named == folder
    and library.vocabulary.label_of(id) is some(label)
    and is_only_divided(library.vocabulary, tagged, label)
    and means(library.vocabulary, chosen, part)
    and are_standing(library, Scope { folder: named, label }, replaces)
}

// Whether the folder has decisions for the label, which has ever had this name or id.
spec fn is_decided(library: Library, folder: Text, tagged: Reference, label: Label) -> Bool {
  library.vocabulary.answers_to(label, tagged)
    and library.catalog.decisions.standing.has(Scope { folder, label })
}

spec fn is_only_decided(library: Library, folder: Text, tagged: Reference, label: Label) -> Bool {
  is_decided(library, folder, tagged, label) and every other: Label {
    other == label or not is_decided(library, folder, tagged, other)
  }
}

spec fn can_withdraw(library: Library, folder: Text, tagged: Reference) -> Bool {
  any label: Label { is_only_decided(library, folder, tagged, label) }
}

spec fn is_withdrawal(library: Library, folder: Text, tagged: Reference, action: Action) -> Bool {
  action is :withdraw(named, id, removed)
    and named == folder
    and library.vocabulary.label_of(id) is some(label)
    and is_only_decided(library, folder, tagged, label)
    and are_standing(library, Scope { folder, label }, removed)
}
