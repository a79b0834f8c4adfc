// A slow, plain model of what a set of changes means. It has no notion of arrival order, and calls
// none of the library's code.
import unicode { name_key }
import ./change { Change, ChangeId, Clause, LabelId }
import ./vocabulary { Reference }

// A label is known by its pedigree: a text that spells out how it came about.
pub type Model {
  pub readonly changes: List<Change>,
  pedigrees: Map<LabelId, Text> = Map(),
  descents: List<(Text, Text)> = [],
  pub readonly labels: Map<Text, Naming> = Map(),
  pub readonly searches: Map<Text, (Text, List<Clause<LabelId>>)> = Map(),  // By name_key.
  pub readonly drops_made: List<Text> = [],  // The label of every drop, even a cancelled one.
  pub readonly dropped: Set<Text> = Set(),  // The labels that are dropped now.
}

// The id and the spelling that each office made a label with, and its renames. The last one wins.
pub data Naming { births: List<(LabelId, Text)> = [], renames: List<Text> = [] }

pub fn Naming.id(self) -> LabelId { @births.sorted()[0].0 }

pub fn Naming.name(self) -> Text { @renames.last() else @births.sorted()[0].1 }

pub fn Naming.all_names(self) -> List<Text> { @births.map(birth => birth.1) + @renames }

pub fn Model.new(changes: [Change]) -> Model {
  ordered = changes.sorted_by(change => change.stamp)
  var model = Model { changes: ordered }
  for change in ordered {
    id = LabelId { change: change.stamp.id }
    match change.action {
      :revise(:create(name)) => model.add(id, name, [], ["{id}"])
      :revise(:rename(label, name)) => model.labels[model.pedigree(label)].renames.push(name)
      :revise(:combine(labels, name)) => model.add(id, name, labels, [name])
      :revise(:split(label, names)) => for at, name in names {
        model.add(LabelId { ..id, part: at + 1 }, name, [label], names)
      }
      :revise(:drop(label, _)) => model.drops_made.push(model.pedigree(label))
      :save_search(name, clauses) => model.searches[name_key(name)] = (name, clauses)
      :retag(_, _) | :decide(_, _, _, _) | :withdraw(_, _, _) => {}
    }
  }

  for change in ordered {
    :revise(:drop(id, uses_seen)) = change.action else continue
    label = model.pedigree(id)
    if model.uses(label).size == uses_seen { model.dropped.add(label) }
  }

  model
}

fn Model.add(edit self, id: LabelId, name: Str, parent_ids: [LabelId], siblings: [Text]) {
  parents = parent_ids.map(parent => @pedigree(parent)).sorted()
  keys = siblings.map(sibling => name_key(sibling)).sorted()
  pedigree = "{name_key(name)} of {keys.join(",")} from ({parents.join(",")})"
  @pedigrees[id] = pedigree
  @labels.get_or_insert(pedigree, Naming {}).births.push((id, name))
  for parent in parents { @descents.push_unique((parent, pedigree)) }
}

pub fn Model.pedigree(self, id: LabelId) -> Text { @pedigrees[id] }

pub fn Model.is_current(self, label: Text) -> Bool { @descents.all(descent => descent.0 != label) }

pub fn Model.was_created(self, label: Text) -> Bool {
  birth = @labels[label].id().change
  @changes.any(change => change.stamp.id == birth and change.action is :revise(:create(_)))
}

pub fn Model.known_labels(self) -> List<Text> {
  @labels.keys().filter(label => not @dropped.has(label))
}

pub fn Model.ever_called(self, reference: Reference) -> List<Text> {
  @known_labels().filter(label => match reference {
    :name(name) => @labels[label].all_names().any(had => name_key(had) == name_key(name))
    :id(id) => @pedigrees.get(id) == label
  })
}

pub fn Model.now_called(self, name: Str) -> List<Text> {
  @known_labels()
    .filter(label => @is_current(label) and name_key(@labels[label].name()) == name_key(name))
}

pub fn Model.outcomes(self, label: Text) -> List<Text> {
  children = @descents.filter(descent => descent.0 == label)
  if children.is_empty() { [label] } else { children.flat_map(descent => @outcomes(descent.1)) }
}

// Every chain of combinations and splits from the label to a current one, both ends included.
pub fn Model.routes(self, label: Text) -> List<List<Text>> {
  start: List<Text> = [label]
  children = @descents.filter(descent => descent.0 == label)
  if children.is_empty() { return [start] }
  children.flat_map(descent => @routes(descent.1)).map(rest => start + rest)
}

pub data Decision { id: ChangeId, folder: Text, label: Text, chosen: Text }

// The decisions that no other change has replaced or withdrawn.
pub fn Model.decisions(self) -> List<Decision> {
  var made = List<Decision>(), ended = List<ChangeId>()
  for change in @changes {
    if change.action is :withdraw(_, _, removed) { ended += removed }
    :decide(folder, tagged, replaces, chosen) = change.action else continue
    made.push(Decision {
      id: change.stamp.id,
      folder,
      label: @pedigree(tagged),
      chosen: @pedigree(chosen),
    })

    ended += replaces
  }

  made.filter(decision => not ended.has(decision.id))
}

// The labels of the tags, the decisions and the saved searches that stand.
pub fn Model.labels_in_use(self) -> Set<Text> {
  var tags = Map<ChangeId, LabelId>(), removed = Set<ChangeId>()
  for change in @changes {
    if change.action is :retag(_, :tag(label)) { tags[change.stamp.id] = label }
    if change.action is :retag(_, :untag(ids)) { removed.extend(ids) }
  }

  tags.retain((id, _) => not removed.has(id))
  named = @searches.values().flat_map(search => search.1).flat_map(clause => clause.labels)
  Set.of((tags.values() + named).map(id => @pedigree(id)) + @decisions().map(each => each.label))
}

// Every tag, saved search and decision that was ever made with the label.
pub fn Model.uses(self, label: Text) -> List<ChangeId> {
  @changes
    .filter(change => match change.action {
      :retag(_, :tag(id)) => @pedigree(id) == label
      :decide(_, tagged, _, chosen) => @pedigree(tagged) == label or @pedigree(chosen) == label
      :save_search(_, clauses) =>
        clauses.any(clause => clause.labels.any(id => @pedigree(id) == label))
      else => false
    })
    .map(change => change.stamp.id)
}

// A tag with the label that it was made with, the choices that stand, what it could mean, how it
// could have got there, and the decisions that reach it.
pub data LiveTag {
  id: ChangeId,
  label: Text,
  choices: List<ChangeId>,
  options: Set<Text>,
  routes: List<List<Text>>,
  decisions: List<Decision> = [],
}

pub fn Model.decided_tags(self, file: Str) -> List<LiveTag> {
  tags = @undecided_tags(file)
  tags.map(tag => {
    if not tag.choices.is_empty() { return tag }
    holding = @decisions().filter(each => each.label == tag.label and file.starts_with(each.folder))
    decisions = holding.filter(each => holding.all(other => each.folder.starts_with(other.folder)))
    if decisions.is_empty() { return tag }
    agreeing = decisions.flat_map(each => @with_descendants(each.chosen))
    chosen = tags
      .filter(other => other.label == tag.label)
      .flat_map(other => @standing_choices(other.id).values())
    if chosen.any(id => not agreeing.has(@pedigree(id))) { return tag }
    LiveTag {
      ..tag,
      options: Set.of(decisions.flat_map(each => @outcomes(each.chosen))),
      routes: tag.routes.filter(route => decisions.any(each => route.has(each.chosen))),
      decisions,
    }
  })
}

// The file's tags as though there were no decisions.
pub fn Model.undecided_tags(self, file: Str) -> List<LiveTag> {
  var tags = List<LiveTag>()
  for change in @changes {
    :retag(tagged, :tag(label)) = change.action else continue
    id = change.stamp.id
    is_removed = @changes.any(other => other.action is :retag(_, :untag(ids)) and ids.has(id))
    if tagged != file or is_removed { continue }
    choices = @standing_choices(id)
    labels = if choices.is_empty() { [label] } else { choices.values() }
    options = Set.of(labels.flat_map(chosen => @outcomes(@pedigree(chosen))))
    routes =
      @routes(@pedigree(label)).filter(route => labels.any(chosen => route.has(@pedigree(chosen))))
    tags.push(LiveTag { id, label: @pedigree(label), choices: choices.keys(), options, routes })
  }

  tags
}

fn Model.standing_choices(self, tag: ChangeId) -> Map<ChangeId, LabelId> {
  var choices = Map<ChangeId, LabelId>()
  for change in @changes {
    :retag(_, :choose(tags, _, label)) = change.action else continue
    is_replaced = @changes.any(other => {
      other.action is :retag(_, :choose(ids, replaces, _))
        and ids.has(tag)
        and replaces.has(change.stamp.id)
    })

    if tags.has(tag) and not is_replaced { choices[change.stamp.id] = label }
  }

  choices
}

// The labels that were combined with one that the clause covers, unless it covers them too, or
// names one of their descendants.
pub fn Model.brought_in(self, clause: Clause<LabelId>) -> List<Text> {
  named = clause.labels.map(id => @pedigree(id))
  covered = named.flat_map(label => @with_descendants(label))
  var combined = List<Text>()
  for change in @changes {
    :revise(:combine(ids, _)) = change.action else continue
    labels = ids.map(id => @pedigree(id))
    if labels.any(label => covered.has(label)) { combined += labels }
  }

  combined
    .filter(label => not covered.has(label))
    .filter(label => not @with_descendants(label).any(later => named.has(later)))
}

fn Model.with_descendants(self, label: Text) -> List<Text> {
  @routes(label).flat_map(route => route)
}

// The answers that a clause could have for a file, over every way of settling its tags.
pub fn Model.answers(self, file: Str, clause: Clause<LabelId>) -> Set<Bool> {
  wanted = clause.labels.flat_map(id => @outcomes(@pedigree(id)))
  var found = Set.of([false])
  for tag in @decided_tags(file) {
    found =
      Set.of(tag.options.keys().flat_map(label => found.map(so_far => so_far or wanted.has(label))))
  }

  Set.of(found.map(is_found => is_found != clause.is_excluded))
}
