// Judges file after file for one search. Each condition translates a label just once, so what has
// become of the label adds nothing to the cost of each of its tags.
part of search

// `known` has, for each condition, whether it finds each retired label that has come up so far.
type Sieve { lineage: read Lineage, conditions: [Condition], known: List<Map<Label, Verdict>> }
  claim @known.size == @conditions.size
  claim every at, known in @known {
    every label, found in known { @conditions[at].has_answer(@lineage, label, found) }
  }

// The answer is yes if the condition has all of the label's heirs, and no if it has none.
spec fn Condition.has_answer(self, lineage: Lineage, label: Label, found: Verdict) -> Bool {
  has_all = every heir: Label { not lineage.has_heir(label, heir) or @labels.has(heir) }
  has_none = every heir: Label { not lineage.has_heir(label, heir) or not @labels.has(heir) }
  (found == :yes) == has_all and (found == :no) == has_none
}

fn Sieve.new(lineage: Lineage, conditions: [Condition]) -> Sieve {
  Sieve { lineage, conditions, known: List.filled(conditions.size, Map()) }
}

fn Sieve.judge(edit self, tags: [Tag]) -> Verdict {
  claim result == due_verdict(@conditions, @lineage, tags)

  // Only a file that's in review is left undecided.
  claim if every tag in tags { not tag.is_in_review(@lineage) } { result != :maybe }

  var verdict = Verdict.yes
  for at in 0..@conditions.size {
    invariant verdict == due_verdict(@conditions[..at], @lineage, tags) and verdict != :no

    match (@finds_file(at, tags), @conditions[at].is_excluded) {
      (:yes, true) | (:no, false) => return :no
      (:maybe, _) => verdict = :maybe
      else => {}
    }
  }

  verdict
}

// Whether a folder's decision could change a file's verdict.
fn Sieve.depends_on(edit self, decisions: Decisions) -> Bool {
  claim result or every scope, choices in decisions.standing {
    every choice in choices { are_alike(@conditions, @lineage, scope.label, choice.label) }
  }

  for scope, choices in decisions.standing {
    for choice in choices {
      if @tells_apart(scope.label, choice.label) { return true }
    }
  }

  false
}

spec fn are_alike(conditions: [Condition], lineage: Lineage, one: Label, other: Label) -> Bool {
  every condition in conditions {
    any found: Verdict {
      condition.has_answer(lineage, one, found) and condition.has_answer(lineage, other, found)
    }
  }
}

fn Sieve.tells_apart(edit self, one: Label, other: Label) -> Bool {
  claim result or are_alike(@conditions, @lineage, one, other)

  for at in 0..@conditions.size {
    if @finds_label(at, one) != @finds_label(at, other) { return true }
  }

  false
}

// In these, `at` says which condition is looking.
fn Sieve.finds_file(edit self, at: Size, tags: [Tag]) -> Verdict {
  require at < @conditions.size
  claim (result == :yes) == @conditions[at].is_surely_found(@lineage, tags)
  claim (result == :no) == @conditions[at].is_surely_absent(@lineage, tags)

  var found = Verdict.no
  for done, tag in tags {
    invariant found != :yes and not @conditions[at].is_surely_found(@lineage, tags[..done])

    match @finds_tag(at, tag) {
      :yes => return :yes
      :maybe => found = :maybe
      :no => {}
    }
  }

  found
}

fn Sieve.finds_tag(edit self, at: Size, tag: Tag) -> Verdict {
  require at < @conditions.size
  claim (result == :yes) == @conditions[at].is_surely_found(@lineage, [tag])
  claim (result == :no) == @conditions[at].is_surely_absent(@lineage, [tag])

  first = tag.choices.first() else return @finds_label(at, tag.label)
  found = @finds_label(at, first.label)
  for next in 1..tag.choices.size {
    invariant every choice in tag.choices[..next] {
      @conditions[at].has_answer(@lineage, choice.label, found)
    }

    if @finds_label(at, tag.choices[next].label) != found { return :maybe }
  }

  found
}

fn Sieve.finds_label(edit self, at: Size, label: Label) -> Verdict {
  require at < @conditions.size
  claim @conditions[at].has_answer(@lineage, label, result)

  if @lineage.is_current(label) {
    return if @conditions[at].labels.has(label) { :yes } else { :no }
  }

  if @known[at].get(label) is some(found) { return found }
  found = @conditions[at].finds(@lineage.heirs([label]))
  @known[at][label] = found
  found
}

fn Condition.finds(self, heirs: Set<Label>) -> Verdict {
  if @labels.has_all(heirs) { :yes } else if @labels.has_any(heirs) { :maybe } else { :no }
}
