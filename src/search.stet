// Searches, translated through the lineage in the same way as tags.
part sieve, proofs/search

import ./catalog { Catalog }
import ./change { Clause, LabelId }
import ./decisions { Decisions, decisions_keep_to_their_tags }
import ./lineage { Label, Lineage }
import ./tags { Tag }
import ./vocabulary { Vocabulary }

// A clause in today's labels.
pub data Condition { labels: Set<Label>, is_excluded: Bool }

// `pending` has the files that may or may not match, once their tags have been reviewed.
pub data Results { matches: List<Text> = [], pending: List<Text> = [] }

// What a whole search makes of a file.
type Verdict = matches | left_out | pending

// Whether one of the clause's labels has become this current one.
spec fn is_sought(vocabulary: Vocabulary, clause: Clause<LabelId>, heir: Label) -> Bool {
  any id in clause.labels {
    vocabulary.label_of(id) is some(label) and vocabulary.lineage.has_heir(label, heir)
  }
}

spec fn is_translation(
  vocabulary: Vocabulary,
  clauses: [Clause<LabelId>],
  conditions: [Condition],
) -> Bool {
  conditions.size == clauses.size and every at, clause in clauses {
    conditions[at].is_excluded == clause.is_excluded and every heir: Label {
      conditions[at].labels.has(heir) == is_sought(vocabulary, clause, heir)
    }
  }
}

// Replaces each label with its heirs, so a search for a divided label covers all of its parts.
pub fn translate(vocabulary: Vocabulary, clauses: [Clause<LabelId>]) -> List<Condition> {
  claim is_translation(vocabulary, clauses, result)

  clauses.map(clause => Condition {
    labels: vocabulary.lineage.heirs(clause.labels.map(id => vocabulary.label(id))),
    is_excluded: clause.is_excluded,
  })
}

// What combinations have brought into the clauses that exclude files, or else into the others.
pub fn brought_in(
  vocabulary: Vocabulary,
  clauses: [Clause<LabelId>],
  is_excluded: Bool,
) -> Set<Label> {
  claim every label: Label {
    result.has(label) == any clause in clauses {
      clause.is_excluded == is_excluded
        and vocabulary.lineage.has_brought_in(vocabulary.labels_of(clause.labels), label)
    }
  }

  var labels = Set<Label>()
  for clause in clauses {
    if clause.is_excluded != is_excluded { continue }
    labels.add_all(vocabulary.lineage.brought_in(vocabulary.labels(clause.labels)))
  }

  labels
}

// Whether the file has one of the condition's labels however its tags are settled.
spec fn Condition.is_surely_found(self, lineage: Lineage, tags: [Tag]) -> Bool {
  any tag in tags {
    every heir: Label {
      if tag.could_mean(lineage, heir) { @labels.has(heir) }
    }
  }
}

spec fn Condition.is_surely_absent(self, lineage: Lineage, tags: [Tag]) -> Bool {
  every tag in tags {
    every heir: Label {
      if tag.could_mean(lineage, heir) { not @labels.has(heir) }
    }
  }
}

spec fn must_match(conditions: [Condition], lineage: Lineage, tags: [Tag]) -> Bool {
  every condition in conditions {
    if condition.is_excluded {
      condition.is_surely_absent(lineage, tags)
    } else {
      condition.is_surely_found(lineage, tags)
    }
  }
}

spec fn cannot_match(conditions: [Condition], lineage: Lineage, tags: [Tag]) -> Bool {
  any condition in conditions {
    if condition.is_excluded {
      condition.is_surely_found(lineage, tags)
    } else {
      condition.is_surely_absent(lineage, tags)
    }
  }
}

spec fn due_verdict(conditions: [Condition], lineage: Lineage, tags: [Tag]) -> Verdict {
  if cannot_match(conditions, lineage, tags) { return :left_out }
  if must_match(conditions, lineage, tags) { :matches } else { :pending }
}

pub fn run(vocabulary: Vocabulary, catalog: Catalog, conditions: [Condition]) -> Results {
  // Every file is judged, and is listed once or not at all.
  claim every file: Text {
    due = due_verdict(conditions, vocabulary.lineage, catalog.as_decided(vocabulary.lineage, file))
    result.matches.count_of(file) == Int(catalog.files.has(file) and due == :matches)
      and result.pending.count_of(file) == Int(catalog.files.has(file) and due == :pending)
  }

  var results = Results {}, sieve = Sieve(vocabulary.lineage, conditions)

  // Looking up every file's folders takes many times as long as the rest of a search.
  needs_decisions = sieve.depends_on(catalog.decisions)
  for file, tags in catalog.files {
    invariant every name: Text {
      is_done = catalog.files.has(name) and not _rest.has(name)
      due = due_verdict(
        conditions,
        vocabulary.lineage,
        catalog.as_decided(vocabulary.lineage, name),
      )
      results.matches.count_of(name) == Int(is_done and due == :matches)
        and results.pending.count_of(name) == Int(is_done and due == :pending)
    }

    judged = if needs_decisions {
      sieve.judge(catalog.decided_tags(vocabulary.lineage, file))
    } else {
      proof alike_decisions_change_nothing(conditions, vocabulary.lineage, catalog, file)
      sieve.judge(tags)
    }

    match judged {
      :matches => results.matches.push(file)
      :pending => results.pending.push(file)
      :left_out => {}
    }
  }

  results.matches.sort()
  results.pending.sort()
  results
}

// Whether these are choices that people could make, one for each tag.
spec fn can_settle(lineage: Lineage, tags: [Tag], chosen: [Label]) -> Bool {
  chosen.size == tags.size and every at, tag in tags { tag.could_mean(lineage, chosen[at]) }
}

// Calling a file a match, or leaving it out, stays right whichever option a person goes on to
// choose for each tag. This goes from a search as it was saved to the lists of files that it finds.
pub proof fn searches_never_guess(
  vocabulary: Vocabulary,
  catalog: Catalog,
  clauses: [Clause<LabelId>],
  file: Text,
  chosen: [Label],
) {
  require catalog.files.has(file),
    can_settle(vocabulary.lineage, catalog.as_decided(vocabulary.lineage, file), chosen)

  claim if translate(vocabulary, clauses) returns conditions
      and run(vocabulary, catalog, conditions) returns found
      and not found.pending.has(file) {
    found.matches.has(file) == every clause in clauses {
      clause.is_excluded != any label in chosen { is_sought(vocabulary, clause, label) }
    }
  }
}

// A file only depends on review if it has a tag whose options fall on both sides of a clause.
pub proof fn only_relevant_reviews_count(
  vocabulary: Vocabulary,
  catalog: Catalog,
  clauses: [Clause<LabelId>],
  file: Text,
) {
  claim if translate(vocabulary, clauses) returns conditions
      and run(vocabulary, catalog, conditions) returns found
      and found.pending.has(file) {
    any clause in clauses {
      any tag in catalog.as_decided(vocabulary.lineage, file) {
        any inside: Label, outside: Label {
          tag.could_mean(vocabulary.lineage, inside)
            and is_sought(vocabulary, clause, inside)
            and tag.could_mean(vocabulary.lineage, outside)
            and not is_sought(vocabulary, clause, outside)
        }
      }
    }
  }
}
