part of lineage

// A set that holds each member's successors holds everything that descends from a member.
proof fn paths_stay_inside(
  successors: [List<Label>],
  inside: Set<Label>,
  start: Label,
  end: Label,
) {
  require inside.has(start), has_path(successors, start, end)
  require every label in inside {
    label < successors.size and every next in successors[label] { inside.has(next) }
  }

  decreases successors.size - start
  claim inside.has(end)

  if successors[start].first_where(next => next > start and has_path(successors, next, end))
      is some(next) {
    paths_stay_inside(successors, inside, next, end)
  }
}

// Every label has an heir, since successors point forward and the list ends.
spec fn first_heir(successors: [List<Label>], start: Label) -> Label {
  require points_forward(successors), start < successors.size
  decreases successors.size - start
  claim result < successors.size and successors[result].size == 0
  claim has_path(successors, start, result)

  if successors[start].size == 0 { start } else { first_heir(successors, successors[start][0]) }
}

spec fn is_extension(before: [List<Label>], after: [List<Label>], parents: [Label]) -> Bool {
  after.size == before.size + 1 and after[before.size].size == 0 and every label in 0..before.size {
    every next: Label {
      after[label].has(next)
        == (before[label].has(next)
          or (next == before.size and any parent in parents { parent == label }))
    }
  }
}

// A new label changes no path between the older ones.
proof fn old_paths_remain(
  before: [List<Label>],
  after: [List<Label>],
  parents: [Label],
  start: Label,
  end: Label,
) {
  require points_forward(before), is_extension(before, after, parents)
  require start < before.size, end < before.size
  decreases before.size - start
  claim has_path(after, start, end) == has_path(before, start, end)

  prove every next in before[start] {
    has_path(after, next, end) == has_path(before, next, end)
  } by {
    old_paths_remain(before, after, parents, next, end)
  }
}

// The paths to a new label are those to its parents.
proof fn new_paths_pass_a_parent(
  before: [List<Label>],
  after: [List<Label>],
  parents: [Label],
  start: Label,
  added: Label,
) {
  require points_forward(before), is_extension(before, after, parents)
  require start < before.size, added == before.size
  decreases before.size - start
  claim has_path(after, start, added) == any parent in parents { has_path(before, start, parent) }

  prove every next in before[start] {
    has_path(after, next, added) == any parent in parents { has_path(before, next, parent) }
  } by {
    new_paths_pass_a_parent(before, after, parents, next, added)
  }
}
