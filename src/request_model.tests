// What a node should make of a request, going by the rules in NOTES.md and the model alone.
import unicode { name_key }
import ./change { Action, Clause, LabelId }
import ./library { Library }
import ./model { Model }
import ./request { Refusal, Request }
import ./vocabulary { Reference }

pub type Answer = accepted(Action) | refused(Refusal)

pub fn real_answer(library: Library, request: Request) -> Answer {
  :accepted(with_sorted_ids(request.action(library) catch refusal { return :refused(refusal) }))
}

pub fn expected_answer(model: Model, request: Request) -> Answer {
  :accepted(with_sorted_ids(model.action(request) catch refusal { return :refused(refusal) }))
}

// A node lists tags, choices and decisions in the order that they arrived, which the model doesn't
// know.
fn with_sorted_ids(action: Action) -> Action {
  match action {
    :retag(file, :untag(tags)) => :retag(file, :untag(tags.sorted()))
    :retag(file, :choose(tags, replaces, label)) =>
      :retag(file, :choose(tags.sorted(), replaces.sorted(), label))
    :decide(folder, tagged, replaces, chosen) => :decide(folder, tagged, replaces.sorted(), chosen)
    :withdraw(folder, tagged, removed) => :withdraw(folder, tagged, removed.sorted())
    else => action
  }
}

fn Model.action(self, request: Request) -> Action {
  match request {
    :create(name) => {
      @check_free([name], [])
      :revise(:create(name))
    }
    :rename(reference, name) => {
      label = @look_up_current(reference)
      @check_free([name], [label])
      :revise(:rename(@id(label), name))
    }
    :combine(references, name) => {
      labels = references.map(reference => @look_up_current(reference))
      check_several(labels)
      @check_free([name], labels)
      :revise(:combine(labels.map(label => @id(label)), name))
    }
    :split(reference, names) => {
      label = @look_up_current(reference)
      check_several(names.map(name => name_key(name)))
      @check_free(names, [label])
      :revise(:split(@id(label), names))
    }
    :drop(reference) => {
      label = @look_up_current(reference)
      if reference is :name(name) and not @now_called(name).has(label) {
        fail Refusal.old_name(reference)
      }

      if not @was_created(label) { fail Refusal.not_original(reference) }
      if @labels_in_use().has(label) { fail Refusal.in_use(reference) }
      :revise(:drop(@id(label), @uses(label).size))
    }
    :tag(file, reference) => :retag(file, :tag(@id(@look_up(reference))))
    :untag(file, reference) => @untag(file, reference)
    :choose(file, tagged, chosen) => @choose(file, tagged, chosen)
    :decide(folder, tagged, chosen) => @decide(folder, tagged, chosen)
    :withdraw(folder, tagged) => @withdraw(folder, tagged)
    :save_search(name, clauses) => :save_search(name, clauses.map(clause => Clause {
      labels: clause.labels.map(reference => @id(@look_up(reference))),
      is_excluded: clause.is_excluded,
    }))
  }
}

fn Model.untag(self, file: Str, reference: Reference) -> Action {
  labels = @clear_meanings(reference)
  removed = @decided_tags(file)
    .filter(tag => tag.routes.all(route => route.any(label => labels.has(label))))
  if removed.is_empty() { fail Refusal.not_tagged(reference) }
  :retag(file, :untag(removed.map(tag => tag.id)))
}

fn Model.choose(self, file: Str, tagged: Reference, chosen: Reference) -> Action {
  open = @undecided_tags(file)
    .filter(tag => tag.options.size > 1 and @ever_called(tagged).has(tag.label))
  if open.is_empty() { fail Refusal.not_in_review(tagged) }
  if open.any(tag => tag.label != open[0].label) {
    fail @ambiguity(tagged, open.map(tag => tag.label))
  }

  label = @look_up_current(chosen)
  settled = open.filter(tag => tag.options.has(label))
  if settled.is_empty() { fail Refusal.not_an_option(chosen) }
  :retag(
    file,
    :choose(settled.map(tag => tag.id), settled.flat_map(tag => tag.choices), @id(label)),
  )
}

fn Model.decide(self, folder: Str, tagged: Reference, chosen: Reference) -> Action {
  divided = @ever_called(tagged).filter(label => Set.of(@outcomes(label)).size > 1)
  if divided.is_empty() { fail Refusal.not_divided(tagged) }
  [label] = divided else fail @ambiguity(tagged, divided)
  part = @look_up_current(chosen)
  if not @outcomes(label).has(part) { fail Refusal.not_an_option(chosen) }
  seen = @decisions().filter(each => each.folder == folder and each.label == label)
  :decide(folder, @id(label), seen.map(each => each.id), @id(part))
}

fn Model.withdraw(self, folder: Str, tagged: Reference) -> Action {
  seen = @decisions().filter(each => each.folder == folder and @ever_called(tagged).has(each.label))
  if seen.is_empty() { fail Refusal.not_decided(tagged) }
  if seen.any(each => each.label != seen[0].label) {
    fail @ambiguity(tagged, seen.map(each => each.label))
  }

  :withdraw(folder, @id(seen[0].label), seen.map(each => each.id))
}

fn Model.id(self, label: Text) -> LabelId { @labels[label].id() }

// The one label that a reference means, or the several with an old name that ended up together.
fn Model.clear_meanings(self, reference: Reference) -> List<Text> {
  holders = if reference is :name(name) { @now_called(name) } else { [] }
  if holders.size > 1 { fail @ambiguity(reference, holders) }
  if holders.size == 1 { return holders }

  labels = @ever_called(reference)
  if labels.is_empty() { fail Refusal.unknown(reference) }
  if labels.any(label => Set.of(@outcomes(label)) != Set.of(@outcomes(labels[0]))) {
    fail @ambiguity(reference, labels)
  }

  labels
}

fn Model.look_up(self, reference: Reference) -> Text {
  labels = @clear_meanings(reference).sorted_by(label => @id(label))
  labels.first_where(label => @is_current(label)) else labels[labels.size - 1]
}

fn Model.look_up_current(self, reference: Reference) -> Text {
  label = @look_up(reference)
  if not @is_current(label) { fail Refusal.retired(reference) }
  label
}

fn Model.ambiguity(self, reference: Reference, labels: [Text]) -> Refusal {
  :ambiguous(reference, Set.of(labels).map(label => @id(label)).sorted())
}

fn Model.check_free(self, names: [Text], replaced: [Text]) {
  for name in names {
    if not @now_called(name).all(label => replaced.has(label)) { fail Refusal.name_taken(name) }
  }
}

fn check_several(items: [Text]) {
  if items.size < 2 or items.any(item => items.count(other => other == item) > 1) {
    fail Refusal.too_few_or_repeated
  }
}
