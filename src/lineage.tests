test "a label is its own heir until it's retired" {
  var lineage = Lineage()
  label = lineage.add([])
  expect lineage.is_current(label)
  expect lineage.heirs([label]) == Set.of([label])
}

test "heirs are found through splits and combinations" {
  var lineage = Lineage()
  home = lineage.add([])
  sport = lineage.add([])
  kitchen = lineage.add([home])
  garden = lineage.add([home])
  outdoors = lineage.add([garden, sport])
  expect not lineage.is_current(home)
  expect lineage.heirs([home]) == Set.of([kitchen, outdoors])
  expect lineage.heirs([sport, garden]) == Set.of([outdoors])
}

test "a label that's split and rejoined many times has one heir, which is found quickly" {
  var lineage = Lineage()
  first = lineage.add([])
  var latest = first
  for _ in 0..200 {
    left = lineage.add([latest])
    right = lineage.add([latest])
    latest = lineage.add([left, right])
  }

  expect lineage.heirs([first]) == Set.of([latest])

  // It has 2^200 routes. Each passes one of the last two parts, and neither part is on them all.
  expect lineage.must_pass(first, first, Set.of([latest - 2, latest - 1]))
  expect not lineage.must_pass(first, first, Set.of([latest - 1]))
}

test "a combination brings in the labels that a condition neither covers nor descends from" {
  var lineage = Lineage()
  home = lineage.add([])
  golf = lineage.add([])
  gym = lineage.add([])
  kitchen = lineage.add([home])
  garden = lineage.add([home])
  sport = lineage.add([golf, gym])
  expect lineage.brought_in([each(home, garden)]).is_empty()

  outdoors = lineage.add([garden, sport])
  expect lineage.brought_in([home]) == Set.of([sport])
  expect lineage.brought_in([golf]) == Set.of([gym, garden])
  expect lineage.brought_in([home, golf]) == Set.of([gym])
  expect lineage.brought_in([golf, outdoors]).is_empty()
  expect lineage.brought_in([kitchen, outdoors]).is_empty()
}
