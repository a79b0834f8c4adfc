part of search

// Decisions between labels that no condition can tell apart change no verdict.
proof fn alike_decisions_change_nothing(
  conditions: [Condition],
  lineage: Lineage,
  catalog: Catalog,
  file: Text,
) {
  spec tags = catalog.undecided_tags(file)
  spec decided = catalog.as_decided(lineage, file)

  require every scope, choices in catalog.decisions.standing {
    every choice in choices { are_alike(conditions, lineage, scope.label, choice.label) }
  }

  claim due_verdict(conditions, lineage, decided) == due_verdict(conditions, lineage, tags)

  decisions_keep_to_their_tags(catalog.decisions, lineage, file, tags)
  prove every condition in conditions {
    every at, tag in tags {
      condition.is_surely_found(lineage, [decided[at]]) == condition.is_surely_found(lineage, [tag])
        and condition.is_surely_absent(lineage, [decided[at]])
          == condition.is_surely_absent(lineage, [tag])
    }
  }

  prove every condition in conditions {
    condition.is_surely_found(lineage, decided) == condition.is_surely_found(lineage, tags)
      and condition.is_surely_absent(lineage, decided) == condition.is_surely_absent(lineage, tags)
  }
}
