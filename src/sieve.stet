// Judges file after file for one search. Each condition translates a label just once, so what has
// become of the label adds nothing to the cost of each of its tags.
part of search

// Whether one of a condition's labels is there. This is the same under `with` and `without`, which
// draw opposite verdicts from it.
type Finding = found | absent | uncertain

// `known` has each condition's finding for each retired label that has come up so far.
type Sieve { lineage: read Lineage, conditions: [Condition], known: List<Map<Label, Finding>> }
  claim @known.size == @conditions.size
  claim every at, known in @known {
    every label, finding in known { @conditions[at].has_finding(@lineage, label, finding) }
  }

// A label is found if the condition has all of its heirs, and absent if it has none.
spec fn Condition.has_finding(self, lineage: Lineage, label: Label, finding: Finding) -> Bool {
  has_all = every heir: Label { not lineage.has_heir(label, heir) or @labels.has(heir) }
  has_none = every heir: Label { not lineage.has_heir(label, heir) or not @labels.has(heir) }
  (finding == :found) == has_all and (finding == :absent) == has_none
}

fn Sieve.new(lineage: Lineage, conditions: [Condition]) -> Sieve {
  Sieve { lineage, conditions, known: List.filled(conditions.size, Map()) }
}

fn Sieve.judge(edit self, tags: [Tag]) -> Verdict {
  claim result == due_verdict(@conditions, @lineage, tags)

  // Only a file that's in review is left undecided.
  claim if every tag in tags { not tag.is_in_review(@lineage) } { result != :pending }

  var verdict = Verdict.matches
  for at in 0..@conditions.size {
    invariant verdict == due_verdict(@conditions[..at], @lineage, tags) and verdict != :left_out

    match (@finding_for_file(at, tags), @conditions[at].is_excluded) {
      (:found, true) | (:absent, false) => return :left_out
      (:uncertain, _) => verdict = :pending
      else => {}
    }
  }

  verdict
}

// Whether a folder's decision could change a file's verdict.
fn Sieve.depends_on(edit self, decisions: Decisions) -> Bool {
  claim result or every scope, choices in decisions.standing {
    every choice in choices { are_alike(@conditions, @lineage, scope.label, choice.label) }
  }

  for scope, choices in decisions.standing {
    for choice in choices {
      if @tells_apart(scope.label, choice.label) { return true }
    }
  }

  false
}

spec fn are_alike(conditions: [Condition], lineage: Lineage, one: Label, other: Label) -> Bool {
  every condition in conditions {
    any finding: Finding {
      condition.has_finding(lineage, one, finding)
        and condition.has_finding(lineage, other, finding)
    }
  }
}

fn Sieve.tells_apart(edit self, one: Label, other: Label) -> Bool {
  claim result or are_alike(@conditions, @lineage, one, other)

  for at in 0..@conditions.size {
    if @finding_for_label(at, one) != @finding_for_label(at, other) { return true }
  }

  false
}

// In these, `at` says which condition is looking.
fn Sieve.finding_for_file(edit self, at: Size, tags: [Tag]) -> Finding {
  require at < @conditions.size
  claim (result == :found) == @conditions[at].is_surely_found(@lineage, tags)
  claim (result == :absent) == @conditions[at].is_surely_absent(@lineage, tags)

  var finding = Finding.absent
  for done, tag in tags {
    invariant finding != :found and not @conditions[at].is_surely_found(@lineage, tags[..done])

    match @finding_for_tag(at, tag) {
      :found => return :found
      :uncertain => finding = :uncertain
      :absent => {}
    }
  }

  finding
}

fn Sieve.finding_for_tag(edit self, at: Size, tag: Tag) -> Finding {
  require at < @conditions.size
  claim (result == :found) == @conditions[at].is_surely_found(@lineage, [tag])
  claim (result == :absent) == @conditions[at].is_surely_absent(@lineage, [tag])

  first = tag.choices.first() else return @finding_for_label(at, tag.label)
  finding = @finding_for_label(at, first.label)
  for next in 1..tag.choices.size {
    invariant every choice in tag.choices[..next] {
      @conditions[at].has_finding(@lineage, choice.label, finding)
    }

    if @finding_for_label(at, tag.choices[next].label) != finding { return :uncertain }
  }

  finding
}

fn Sieve.finding_for_label(edit self, at: Size, label: Label) -> Finding {
  require at < @conditions.size
  claim @conditions[at].has_finding(@lineage, label, result)

  if @lineage.is_current(label) {
    return if @conditions[at].labels.has(label) { :found } else { :absent }
  }

  if @known[at].get(label) is some(finding) { return finding }
  finding = @conditions[at].finding_for_heirs(@lineage.heirs([label]))
  @known[at][label] = finding
  finding
}

fn Condition.finding_for_heirs(self, heirs: Set<Label>) -> Finding {
  if @labels.has_all(heirs) {
    :found
  } else if @labels.has_any(heirs) {
    :uncertain
  } else {
    :absent
  }
}
