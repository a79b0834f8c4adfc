// How labels descend from one another. Names play no part here, so no rename can move a tag.
part proofs/lineage

// A label's position in one node's lineage. Another node may number the same label differently.
pub type Label = Size

// A label is current until it has a successor. A combination gives several labels the same
// successor, and a split gives one label several.
pub type Lineage { successors: List<List<Label>>, parents: List<List<Label>> }
  // No label descends from itself.
  claim points_forward(@successors)
  // The two lists have the same links, in opposite directions.
  claim @parents.size == @successors.size
  claim every parent: Label, child: Label {
    (child < @parents.size and @parents[child].has(parent))
      == (parent < @successors.size and @successors[parent].has(child))
  }

spec fn points_forward(successors: [List<Label>]) -> Bool {
  every label in 0..successors.size {
    every next in successors[label] { label < next < successors.size }
  }
}

// Whether a chain of combinations and splits, which may be empty, goes from one label to the other.
spec fn has_path(successors: [List<Label>], start: Int, end: Int) -> Bool {
  decreases successors.size - start

  if not (0 <= start < successors.size) { return false }
  start == end or any next in successors[start] { next > start and has_path(successors, next, end) }
}

pub spec fn Lineage.leads_to(self, label: Int, later: Int) -> Bool {
  has_path(@successors, label, later)
}

// A label's heirs are the current labels that it has become. A current label is its own heir.
pub spec fn Lineage.has_heir(self, label: Int, heir: Int) -> Bool {
  0 <= heir < @successors.size and @successors[heir].size == 0 and @leads_to(label, heir)
}

pub spec fn Lineage.keeps_heirs_of(self, earlier: Lineage) -> Bool {
  every label: Label, heir: Label {
    if label < earlier.successors.size { @has_heir(label, heir) == earlier.has_heir(label, heir) }
  }
}

// Whether the labels that were added since have taken the parents' place: whatever led to a parent
// now leads to all of them, and keeps its other heirs. Nothing else has changed.
pub spec fn Lineage.has_replaced(self, parents: [Label], earlier: Lineage) -> Bool {
  first = earlier.successors.size
  every label: Label, heir: Label {
    @has_heir(label, heir)
      == if label >= first {
        heir == label and label < @successors.size
      } else if heir >= first {
        heir < @successors.size and any parent in parents { earlier.leads_to(label, parent) }
      } else {
        earlier.has_heir(label, heir) and not parents.has(heir)
      }
  }
}

pub spec fn Lineage.is_parent(self, parent: Label, child: Label) -> Bool {
  parent < @successors.size and @successors[parent].has(child)
}

// Whether each of these labels was combined or divided into the next.
pub spec fn Lineage.is_chain(self, labels: [Label]) -> Bool {
  every at in 1..labels.size { @is_parent(labels[at - 1], labels[at]) }
}

// Whether this chain goes from the label to a current one, both ends included.
pub spec fn Lineage.is_route(self, start: Label, route: [Label]) -> Bool {
  route.size > 0
    and route[0] == start
    and @is_chain(route)
    and @has_heir(route[route.size - 1], route[route.size - 1])
}

pub fn Lineage.new() -> Lineage { Lineage { successors: [], parents: [] } }

pub fn Lineage.count(self) -> Size { @successors.size }

pub fn Lineage.is_current(self, label: Label) -> Bool { @successors[label].is_empty() }

// Whether the label came from no combination and no split.
pub fn Lineage.is_original(self, label: Label) -> Bool {
  claim result == not any parent: Label { @is_parent(parent, label) }

  parents = @parents[label]
  prove if parents.first() is some(parent) { @is_parent(parent, label) }
  parents.is_empty()
}

pub proof fn descendants_have_parents(lineage: Lineage, label: Label, later: Label) {
  require lineage.leads_to(label, later)
  claim label == later or any parent: Label { lineage.is_parent(parent, later) }

  if label != later {
    prove lineage.is_parent(last_parent(lineage.successors, label, later), later)
  }
}

// Adds a label that succeeds each of the parents, and so retires them.
pub fn Lineage.add(edit self, parents: [Label]) -> Label {
  require parents.all(parent => parent < @count())
  claim result == old @count() and @count() == result + 1
  claim @is_current(result)

  // Whatever led to a parent now leads to the new label, and every other heir is kept.
  claim every label: Label, heir: Label {
    if label < result and heir < result {
      @has_heir(label, heir) == ((old self).has_heir(label, heir) and not parents.has(heir))
    }
  }

  claim every label: Label {
    if label < result {
      @has_heir(label, result) == any parent in parents { (old self).leads_to(label, parent) }
    }
  }

  claim every label: Label, later: Label {
    if label < result and later < result {
      @leads_to(label, later) == (old self).leads_to(label, later)
    }
  }

  claim every parent: Label, child: Label {
    @is_parent(parent, child)
      == if child == result { parents.has(parent) } else { (old self).is_parent(parent, child) }
  }

  spec before = @successors
  added = @successors.size
  @successors.push([])
  @parents.push(parents)
  for at, parent in parents {
    invariant is_extension(before, @successors, parents[..at])
    invariant points_forward(@successors)

    @successors[parent].push(added)
  }

  prove every start: Label, end: Label {
    if start < added and end < added {
      has_path(@successors, start, end) == has_path(before, start, end)
    }
  } by {
    old_paths_remain(before, @successors, parents, start, end)
  }

  prove every start: Label {
    if start < added {
      has_path(@successors, start, added)
        == any parent in parents { has_path(before, start, parent) }
    }
  } by {
    new_paths_pass_a_parent(before, @successors, parents, start, added)
  }

  added
}

// Adds several labels that each succeed all of the parents.
pub fn Lineage.add_several(edit self, parents: [Label], count: Size) {
  require count > 0
  claim @count() == old @count() + count and @has_replaced(parents, old self)
  claim every parent: Label, child: Label {
    @is_parent(parent, child)
      == if old @count() <= child < @count() {
        parents.has(parent)
      } else {
        (old self).is_parent(parent, child)
      }
  }

  spec first = @count()
  for added in 0..count {
    invariant if added == 0 { identical(self, old self) } else { @has_replaced(parents, old self) }
    invariant if added > 0 {
      every parent in parents { parent < first }
    }

    invariant every label: Label, later: Label {
      if label < first and later < first {
        @leads_to(label, later) == (old self).leads_to(label, later)
      }
    }

    _ = @add(parents)
  }
}

// The labels, and all that descend from them.
pub fn Lineage.descendants(self, labels: [Label]) -> Set<Label> {
  claim every later: Label {
    result.has(later) == any label in labels { @leads_to(label, later) }
  } by {
    reach_finds_descendants(self, labels, result, later)
  }

  reach(@successors, labels, Set())
}

// Those of the labels that lead to none of the ends.
fn Lineage.without_ancestors(self, labels: Set<Label>, ends: [Label]) -> Set<Label> {
  claim every label: Label {
    result.has(label) == (labels.has(label) and not any end in ends { @leads_to(label, end) })
  }

  // The walk back stays among the labels' descendants, since the rest of the history may be long.
  inside = @descendants(labels.keys())
  border = neighbors(@parents, inside).union(Set.of(ends)).difference(inside)
  ancestors = reach(@parents, ends, border)
  prove every label in labels {
    ancestors.has(label) == any end in ends { @leads_to(label, end) }
  } by {
    reach_finds_ancestors(self, ends, border, ancestors, label)
  }

  labels.difference(ancestors)
}

// Translates labels through the history, to every current label that one of them has become.
pub fn Lineage.heirs(self, labels: [Label]) -> Set<Label> {
  require labels.all(label => label < @count())
  claim every heir: Label {
    result.has(heir) == any label in labels { @has_heir(label, heir) }
  }

  claim if labels.size > 0 { result.size > 0 }

  heirs = @descendants(labels).filter(label => @is_current(label))
  prove if labels.size > 0 { heirs.has(first_heir(@successors, labels[0])) }
  heirs
}

// Whether the label now leads to several current ones.
pub fn Lineage.is_divided(self, label: Label) -> Bool {
  claim result == any one: Label, other: Label {
    one != other and @has_heir(label, one) and @has_heir(label, other)
  }

  heirs = @heirs([label])
  prove if heirs.size > 1 {
    @has_heir(label, heirs.key_at(0)) and @has_heir(label, heirs.key_at(1))
  }

  heirs.size > 1
}

// Whether every route that goes from `start` by way of `via` passes through one of the labels.
// There can be exponentially many, so this looks for a way around the labels instead.
pub fn Lineage.must_pass(self, start: Label, via: Label, labels: Set<Label>) -> Bool {
  claim result == every route: [Label] {
    if @is_route(start, route) and route.has(via) {
      any label in route { labels.has(label) }
    }
  }

  onward = reach(@successors, [via], labels)
  proof routes_are_reached(self, labels, onward, via)
  if not onward.any(label => @is_current(label)) { return true }
  if via == start {
    proof start_is_reached(self, labels, onward, via)
    proof ways_around_join(self, labels, start, via, [start], onward)
    return false
  }

  reached = reach(@successors, [start], labels)
  proof routes_are_reached(self, labels, reached, start)
  if not reached.has(via) { return true }
  spec before = way_around(self, labels, reached, start, via)
  proof ways_around_join(self, labels, start, via, before, onward)
  false
}

// A search's condition covers the labels that it names, and all that descend from them.
pub spec fn Lineage.covers(self, named: [Label], label: Label) -> Bool {
  any start in named { @leads_to(start, label) }
}

// Only a combination gives a label more than one parent.
pub spec fn Lineage.were_combined(self, one: Label, other: Label) -> Bool {
  any child: Label { @is_parent(one, child) and @is_parent(other, child) }
}

pub spec fn Lineage.has_brought_in(self, named: [Label], label: Label) -> Bool {
  (any partner: Label { @covers(named, partner) and @were_combined(partner, label) })
    and not @covers(named, label)
    and not any later in named { @leads_to(label, later) }
}

// The other labels that combinations have brought into a condition that names these.
pub fn Lineage.brought_in(self, named: [Label]) -> Set<Label> {
  claim every label: Label { result.has(label) == @has_brought_in(named, label) }

  covered = @descendants(named)
  outsiders = neighbors(@parents, neighbors(@successors, covered)).difference(covered)
  @without_ancestors(outsiders, named)
}

// A search that's saved again with current labels has nothing to report.
pub proof fn current_labels_bring_nothing_in(lineage: Lineage, named: [Label], other: Label) {
  require every label in named { lineage.has_heir(label, label) }
  claim not lineage.has_brought_in(named, other)
}

// No search widens in silence. A stranger is neither an ancestor nor a descendant of a named label.
// If a condition can find its files, then it has been brought in, or something that it became has.
pub proof fn widening_is_never_silent(
  lineage: Lineage,
  named: [Label],
  stranger: Label,
  end: Label,
) {
  require lineage.leads_to(stranger, end), lineage.covers(named, end)
  require every label in named {
    not lineage.leads_to(label, stranger) and not lineage.leads_to(stranger, label)
  }

  decreases lineage.count() - stranger
  claim any label: Label {
    lineage.leads_to(stranger, label) and lineage.has_brought_in(named, label)
  }

  successors = lineage.successors
  if successors[stranger].first_where(next => lineage.leads_to(next, end)) is some(next) {
    if named.first_where(label => lineage.leads_to(label, next)) is some(start) {
      prove lineage.were_combined(last_parent(successors, start, next), stranger)
    } else {
      widening_is_never_silent(lineage, named, next, end)
    }
  }
}

// Whether all of the labels have become just what the other one has.
pub fn Lineage.ended_up_with(self, labels: [Label], other: Label) -> Bool {
  claim result == every label in labels {
    every heir: Label { @has_heir(label, heir) == @has_heir(other, heir) }
  }

  heirs = @heirs([other])
  for at, label in labels {
    invariant every done in labels[..at] {
      every heir: Label { @has_heir(done, heir) == @has_heir(other, heir) }
    }

    if @heirs([label]) != heirs { return false }
  }

  true
}

// The labels that are one link away from any of these.
fn neighbors(links: [List<Label>], labels: Set<Label>) -> Set<Label> {
  claim every label in labels { label < links.size }
  claim every next: Label {
    result.has(next) == any label in labels { links[label].has(next) }
  }

  var found = Set<Label>()
  for label in labels { found.extend(links[label]) }
  found
}

// Whether the set has just the starts and what its own members link to, less the avoided labels.
spec fn is_reach(
  links: [List<Label>],
  starts: [Label],
  avoided: Set<Label>,
  reached: Set<Label>,
) -> Bool {
  every label in reached { label < links.size } and every label: Label {
    reached.has(label)
      == (not avoided.has(label)
        and (starts.has(label) or any other in reached { links[other].has(label) }))
  }
}

// Follows the links from the starts as far as they go, without entering an avoided label.
fn reach(links: [List<Label>], starts: [Label], avoided: Set<Label>) -> Set<Label> {
  claim is_reach(links, starts, avoided, result)

  var reached = Set<Label>(), visited = 0
  add_except(edit reached, starts, avoided)
  while visited < reached.size {
    invariant 0 <= visited <= reached.size
    invariant every at in 0..visited { reached.key_at(at) < links.size }
    invariant every label: Label {
      reached.has(label)
        == (not avoided.has(label)
          and (starts.has(label) or any at in 0..visited { links[reached.key_at(at)].has(label) }))
    }

    label = reached.key_at(visited)
    add_except(edit reached, links[label], avoided)
    visited += 1
  }

  reached
}

fn add_except(edit set: Set<Label>, labels: [Label], avoided: Set<Label>) {
  claim (old set).keys().is_prefix_of(set.keys())
  claim every label: Label {
    set.has(label) == ((old set).has(label) or (labels.has(label) and not avoided.has(label)))
  }

  for label in labels {
    if not avoided.has(label) { set.add(label) }
  }
}
