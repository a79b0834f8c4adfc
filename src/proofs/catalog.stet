part of catalog

// Whatever a tag is offered agrees with the decisions for its label, if those reach its file.
proof fn offers_agree(
  catalog: Catalog,
  lineage: Lineage,
  file: Text,
  scope: Scope,
  offered: Tag,
  chosen: Label,
) {
  require catalog.as_decided(lineage, file).has(offered), offered.could_mean(lineage, chosen)
  require catalog.is_reached(lineage, file, scope), scope.label == offered.label
  claim any decision in catalog.decisions.choices(scope) {
    lineage.leads_to(decision.label, chosen)
  }

  prove every decision in catalog.decisions.choices(scope) {
    every choice in offered.choices {
      if lineage.leads_to(decision.label, choice.label) and lineage.leads_to(choice.label, chosen) {
        lineage.leads_to(decision.label, chosen)
      }
    }
  } by {
    paths_join(lineage, decision.label, choice.label, chosen)
  }
}

// Choosing one of a tag's options adds to no tag's options, whichever of the file's tags with that
// label the choice settles.
pub proof fn offered_choices_add_no_options(
  before: Catalog,
  after: Catalog,
  vocabulary: Vocabulary,
  file: Text,
  id: ChangeId,
  tagging: Tagging,
  offered: Tag,
  chosen: Label,
) {
  spec lineage = vocabulary.lineage

  require before.as_decided(lineage, file).has(offered), offered.could_mean(lineage, chosen)
  require tagging is :choose(settled, _, label)
    and vocabulary.label_of(label) == chosen
    and every tag in before.undecided_tags(file) {
      if settled.has(tag.id) {
        tag.label == offered.label and tag.could_mean(lineage, chosen)
      }
    }

  require is_retagged(
    before.undecided_tags(file),
    after.undecided_tags(file),
    vocabulary,
    id,
    tagging,
  )
  require identical(after.decisions, before.decisions)
  require every scope, decisions in before.decisions.standing {
    every decision in decisions { lineage.leads_to(scope.label, decision.label) }
  }

  claim every at, tag in after.as_decided(lineage, file) {
    every heir: Label {
      if tag.could_mean(lineage, heir) {
        before.as_decided(lineage, file)[at].could_mean(lineage, heir)
      }
    }
  }

  prove every scope: Scope {
    if before.is_reached(lineage, file, scope) and scope.label == offered.label {
      any decision in before.decisions.choices(scope) { lineage.leads_to(decision.label, chosen) }
    }
  } by {
    offers_agree(before, lineage, file, scope, offered, chosen)
  }

  prove every scope: Scope {
    if before.is_reached(lineage, file, scope) {
      after.decisions.agree_with_tags(lineage, scope, after.undecided_tags(file))
    }
  }

  prove every scope: Scope, decision: Choice, heir: Label {
    if before.decisions.choices(scope).has(decision) and lineage.leads_to(decision.label, heir) {
      lineage.leads_to(scope.label, heir)
    }
  } by {
    paths_join(lineage, scope.label, decision.label, heir)
  }
}
