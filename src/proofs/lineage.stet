part of lineage

// A set that holds each member's successors holds everything that descends from a member.
proof fn paths_stay_inside(
  successors: [List<Label>],
  inside: Set<Label>,
  start: Label,
  end: Label,
) {
  require inside.has(start), has_path(successors, start, end)
  require every label in inside {
    label < successors.size and every next in successors[label] { inside.has(next) }
  }

  decreases successors.size - start
  claim inside.has(end)

  if successors[start].first_where(next => next > start and has_path(successors, next, end))
      is some(next) {
    paths_stay_inside(successors, inside, next, end)
  }
}

// A path can be extended by one more combination or split.
proof fn path_extends(successors: [List<Label>], start: Label, parent: Label, child: Label) {
  require points_forward(successors), parent < successors.size
  require has_path(successors, start, parent), successors[parent].has(child)
  decreases successors.size - start
  claim has_path(successors, start, child)

  if successors[start].first_where(next => next > start and has_path(successors, next, parent))
      is some(next) {
    path_extends(successors, next, parent, child)
  }
}

pub proof fn paths_join(lineage: Lineage, start: Label, middle: Label, end: Label) {
  require lineage.leads_to(start, middle), lineage.leads_to(middle, end)
  decreases lineage.count() - start
  claim lineage.leads_to(start, end)

  if lineage.successors[start].first_where(next => lineage.leads_to(next, middle)) is some(next) {
    paths_join(lineage, next, middle, end)
  }
}

proof fn reach_finds_descendants(
  lineage: Lineage,
  starts: [Label],
  reached: Set<Label>,
  end: Label,
) {
  require is_reach(lineage.successors, starts, Set(), reached)
  decreases end
  claim reached.has(end) == any start in starts { lineage.leads_to(start, end) }

  if starts.first_where(start => lineage.leads_to(start, end)) is some(start) {
    paths_stay_inside(lineage.successors, reached, start, end)
  } else if reached.keys().first_where(label => lineage.is_parent(label, end)) is some(parent) {
    reach_finds_descendants(lineage, starts, reached, parent)
    if starts.first_where(start => lineage.leads_to(start, parent)) is some(start) {
      path_extends(lineage.successors, start, parent, end)
    }
  }
}

proof fn reach_finds_ancestors(
  lineage: Lineage,
  ends: [Label],
  avoided: Set<Label>,
  reached: Set<Label>,
  start: Label,
) {
  require is_reach(lineage.parents, ends, avoided, reached)
  require every label in avoided { not lineage.leads_to(start, label) }
  decreases lineage.successors.size - start
  claim reached.has(start) == any end in ends { lineage.leads_to(start, end) }

  if start < lineage.successors.size {
    prove every next in lineage.successors[start] {
      reached.has(next) == any end in ends { lineage.leads_to(next, end) }
    } by {
      reach_finds_ancestors(lineage, ends, avoided, reached, next)
    }
  }
}

// The label that a path passes just before its end.
spec fn last_parent(successors: [List<Label>], start: Label, end: Label) -> Label {
  require has_path(successors, start, end), start != end
  decreases successors.size - start
  claim result < successors.size and successors[result].has(end)
  claim has_path(successors, start, result)

  step = successors[start].first_where(next => next > start and has_path(successors, next, end))
  if step is some(next) and next != end { last_parent(successors, next, end) } else { start }
}

// Whether the chain goes from one label to the other, and passes none of the avoided ones.
spec fn is_way_around(
  lineage: Lineage,
  avoided: Set<Label>,
  start: Label,
  end: Label,
  chain: [Label],
) -> Bool {
  0 < chain.size <= end - start + 1
    and chain[0] == start
    and chain[chain.size - 1] == end
    and lineage.is_chain(chain)
    and every label in chain { not avoided.has(label) }
}

// There's a way around to each label that was reached.
spec fn way_around(
  lineage: Lineage,
  avoided: Set<Label>,
  reached: Set<Label>,
  start: Label,
  end: Label,
) -> [Label] {
  require is_reach(lineage.successors, [start], avoided, reached), reached.has(end)
  decreases end
  claim is_way_around(lineage, avoided, start, end, result)

  parent = reached.keys().first_where(label => lineage.is_parent(label, end)) else return [end]
  way_around(lineage, avoided, reached, start, parent) + [end]
}

// Nothing is reached from a start that's itself avoided.
proof fn start_is_reached(
  lineage: Lineage,
  avoided: Set<Label>,
  reached: Set<Label>,
  start: Label,
) {
  require is_reach(lineage.successors, [start], avoided, reached), reached.size > 0
  claim not avoided.has(start)

  prove way_around(lineage, avoided, reached, start, reached.key_at(0))[0] == start
}

// A way around to `via`, and another from there to a current label, make a route.
proof fn ways_around_join(
  lineage: Lineage,
  avoided: Set<Label>,
  start: Label,
  via: Label,
  before: [Label],
  onward: Set<Label>,
) {
  require is_way_around(lineage, avoided, start, via, before)
  require is_reach(lineage.successors, [via], avoided, onward)
  require any end in onward { lineage.has_heir(end, end) }
  claim any route: [Label] {
    lineage.is_route(start, route)
      and route.has(via)
      and every label in route { not avoided.has(label) }
  }

  if onward.keys().first_where(label => lineage.has_heir(label, label)) is some(end) {
    route = before + way_around(lineage, avoided, onward, via, end)[1..]
    prove is_way_around(lineage, avoided, start, end, route)
  }
}

// A chain that passes no avoided label is followed from wherever it's joined.
proof fn routes_are_reached(
  lineage: Lineage,
  avoided: Set<Label>,
  reached: Set<Label>,
  joined: Label,
) {
  require is_reach(lineage.successors, [joined], avoided, reached)
  claim every route: [Label], from: Int, to: Int {
    if lineage.is_chain(route)
        and 0 <= from <= to < route.size
        and route[from] == joined
        and every label in route { not avoided.has(label) } {
      reached.has(route[to])
    }
  }
}

// Every label has an heir, since successors point forward and the list ends.
spec fn first_heir(successors: [List<Label>], start: Label) -> Label {
  require points_forward(successors), start < successors.size
  decreases successors.size - start
  claim result < successors.size and successors[result].size == 0
  claim has_path(successors, start, result)

  if successors[start].size == 0 { start } else { first_heir(successors, successors[start][0]) }
}

spec fn is_extension(before: [List<Label>], after: [List<Label>], parents: [Label]) -> Bool {
  after.size == before.size + 1 and after[before.size].size == 0 and every label in 0..before.size {
    every next: Label {
      after[label].has(next)
        == (before[label].has(next)
          or (next == before.size and any parent in parents { parent == label }))
    }
  }
}

// A new label changes no path between the older ones.
proof fn old_paths_remain(
  before: [List<Label>],
  after: [List<Label>],
  parents: [Label],
  start: Label,
  end: Label,
) {
  require points_forward(before), is_extension(before, after, parents)
  require start < before.size, end < before.size
  decreases before.size - start
  claim has_path(after, start, end) == has_path(before, start, end)

  prove every next in before[start] {
    has_path(after, next, end) == has_path(before, next, end)
  } by {
    old_paths_remain(before, after, parents, next, end)
  }
}

// The paths to a new label are those to its parents.
proof fn new_paths_pass_a_parent(
  before: [List<Label>],
  after: [List<Label>],
  parents: [Label],
  start: Label,
  added: Label,
) {
  require points_forward(before), is_extension(before, after, parents)
  require start < before.size, added == before.size
  decreases before.size - start
  claim has_path(after, start, added) == any parent in parents { has_path(before, start, parent) }

  prove every next in before[start] {
    has_path(after, next, added) == any parent in parents { has_path(before, next, parent) }
  } by {
    new_paths_pass_a_parent(before, after, parents, next, added)
  }
}
