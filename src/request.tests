import random
import ./change { Change, ChangeId, Stamp }
import ./random_requests { files, random_request }
import ./report

fn Library.carry_out(edit self, seen: Size, request: Request) {
  stamp = Stamp { seen, id: ChangeId { node: "paris", number: seen + 1 } }
  @apply(Change { stamp, action: request.action(self) })
}

// The library after paris has divided Home and made Sport, and then made these requests.
fn after(requests: [Request]) -> Library {
  setup: List<Request> = [
    :create("Home"),
    :split(:name("Home"), ["Kitchen", "Garden"]),
    :create("Sport"),
  ]
  var library = Library()
  for seen, request in setup + requests { library.carry_out(seen, request) }
  library
}

fn Library.labels_of(self, file: Str) -> List<Text> {
  @catalog.undecided_tags(file).map(tag => {
    if tag.assignment(@vocabulary.lineage) is some(label) {
      "{@vocabulary.name(label)}"
    } else {
      "?"
    }
  })
}

const home = Reference.name("Home")
const kitchen = Reference.name("Kitchen")
const garden = Reference.name("Garden")
const sport = Reference.name("Sport")

test "each refusal" {
  expect after([:tag("a", :name("Toys"))]) fails :unknown(_)
  expect after([:create("SPORT")]) fails :name_taken(_)
  expect after([:rename(garden, "Sport")]) fails :name_taken(_)
  expect after([:combine([kitchen, garden], "Sport")]) fails :name_taken(_)
  expect after([:split(garden, ["Lawn", "Sport"])]) fails :name_taken(_)
  expect after([:rename(home, "House")]) fails :retired(_)
  expect after([:combine([sport], "Play")]) fails :too_few_or_repeated
  expect after([:combine([sport, sport], "Play")]) fails :too_few_or_repeated
  expect after([:split(sport, ["Golf", "golf"])]) fails :too_few_or_repeated
  expect after([:tag("a", home), :untag("a", garden)]) fails :not_tagged(_)
  expect after([:tag("a", sport), :choose("a", sport, sport)]) fails :not_in_review(_)
  expect after([:tag("a", home), :choose("a", home, sport)]) fails :not_an_option(_)
  expect after([:decide("s/", sport, sport)]) fails :not_divided(_)
  expect after([:decide("s/", home, sport)]) fails :not_an_option(_)
  expect after([:decide("s/", home, home)]) fails :retired(_)
  expect after([
    :combine([kitchen, garden], "House"),
    :decide("s/", home, :name("House")),
  ]) fails :not_divided(_)
  expect after([:decide("s/", home, garden), :withdraw("s/t/", home)]) fails :not_decided(_)
  expect after([:drop(home)]) fails :retired(_)
  expect after([:rename(sport, "Play"), :drop(sport)]) fails :old_name(_)
  expect after([:tag("a", garden), :drop(garden)]) fails :not_original(_)
  expect after([:tag("a", sport), :drop(sport)]) fails :in_use(_)
  expect after([:drop(sport), :drop(sport)]) fails :unknown(_)
  expect after([:create("Home"), :rename(home, "Smart"), :tag("a", home)]) fails :ambiguous(_, _)
}

test "a part may keep the divided label's name, and still doesn't get its files" {
  steps: List<Request> = [:tag("a", sport), :split(sport, ["Sport", "Fitness"])]
  expect after(steps).labels_of("a") == ["?"]
  expect after(steps + [:choose("a", sport, sport)]).labels_of("a") == ["Sport"]
}

test "a choice settles only the tag that it names" {
  library = after([
    :tag("a", home),
    :tag("a", sport),
    :split(sport, ["Golf", "Gym"]),
    :combine([garden, :name("Golf")], "Lawn"),
    :choose("a", sport, :name("Lawn")),
  ])
  expect library.labels_of("a") == ["?", "Lawn"]
}

test "removing a combined label removes every tag that leads to it" {
  library = after([
    :tag("a", garden),
    :tag("a", sport),
    :tag("a", kitchen),
    :combine([garden, sport], "Sport"),
    :untag("a", sport),
  ])
  expect library.labels_of("a") == ["Kitchen"]
}

test "a tag is removed by its old name, even if a later label had that name too" {
  library = after([
    :tag("a", sport),
    :tag("a", kitchen),
    :combine([sport, garden], "Sport"),
    :split(sport, ["Golf", "Gym"]),
    :untag("a", sport),
  ])
  expect library.labels_of("a") == ["Kitchen"]
}

// This knows nothing of routes, so it doesn't share a mistake in that rule.
test "untagging takes off just the tags that were under a label, whatever it becomes" (seed: Int) {
  var rng = random.new(seed), library = Library()
  for seen in 0..100 {
    library.carry_out(seen, random_request(edit rng, library)) catch _ {}
  }

  earlier = library.vocabulary
  for seen in 100..160 {
    request = random_request(edit rng, library)
    if request is :tag(_, _) | :untag(_, _) | :choose(_, _, _) { continue }
    if request is :decide(_, _, _) | :withdraw(_, _) { continue }
    library.carry_out(seen, request) catch _ {}
  }

  for label in 0..earlier.lineage.count() {
    if not earlier.lineage.is_current(label) { continue }
    for file in files {
      under = library.catalog.decided_tags(library.vocabulary.lineage, file)
        .filter(tag => tag.assignment(earlier.lineage) == label)
      removal = Request.untag(file, :id(earlier.id(label)))
      if under.is_empty() and library.vocabulary.is_dropped(label) {
        expect removal.action(library) fails :unknown(_)
      } else if under.is_empty() {
        expect removal.action(library) fails :not_tagged(_)
      } else {
        expect removal.action(library) == :retag(file, :untag(under.map(tag => tag.id)))
      }
    }
  }
}

test "a decision is withdrawn by an old name, even once its label is whole again" {
  library = after([
    :rename(sport, "Play"),
    :split(sport, ["Golf", "Gym"]),
    :decide("s/", sport, :name("Golf")),
    :combine([:name("Golf"), :name("Gym")], "Sport"),
    :withdraw("s/", sport),
  ])
  expect library.catalog.decisions.is_empty()
}

test "a name that two of a folder's decided labels have had withdraws neither" {
  expect after([
    :decide("s/", home, kitchen),
    :rename(garden, "Home"),
    :split(home, ["Lawn", "Shed"]),
    :decide("s/", garden, :name("Lawn")),
    :withdraw("s/", home),
  ]) fails :ambiguous(_, _)
}

// Carries out random requests. For each one that's accepted, `check` gets the request, how many
// came before it, and the library from before and after.
fn for_each_accepted<E>(seed: Int, check: fn(Request, Size, Library, Library) fails E) {
  var rng = random.new(seed), library = Library()
  for seen in 0..200 {
    request = random_request(edit rng, library)
    before = copy library
    library.carry_out(seen, request) catch _ { continue }
    check(request, seen, before, library)
  }
}

// This knows nothing of which decision counts, so it doesn't share a mistake in that rule.
test "a decision moves no tag but its own, and withdrawing a new one puts all of them back" (
  seed: Int,
) {
  for_each_accepted(seed, (request, seen, before, library) => {
    :decide(folder, id, replaces, _) = request.action(before) else return
    for file in files {
      for at, tag in before.catalog.undecided_tags(file) {
        is_its_own = file.starts_with(folder) and tag.label == library.vocabulary.label(id)
        if is_its_own and tag.choices.is_empty() { continue }
        expect library.catalog.decided_tags(library.vocabulary.lineage, file)[at]
          == before.catalog.decided_tags(library.vocabulary.lineage, file)[at]
      }
    }

    if not replaces.is_empty() { return }
    var undone = copy library
    undone.carry_out(seen + 1, :withdraw(folder, :id(id)))
    expect undone.catalog == before.catalog
  })
}

test "a drop takes its own line out of the vocabulary, and changes no other" (seed: Int) {
  for_each_accepted(seed, (request, _, before, library) => {
    :revise(:drop(id, _)) = request.action(before) else return
    lines = report.vocabulary_lines(before)
    others = lines.filter(line => not line.contains("({id})") and not line.contains("({id},"))
    expect report.vocabulary_lines(library) == others and others.size == lines.size - 1

    // Typing it again finds nothing else to drop.
    expect request.action(library) fails _
  })
}

test "saving a search again replaces it" {
  library = after([
    :save_search("mine", [Clause { labels: [home] }]),
    :save_search("Mine", [Clause { labels: [sport] }]),
  ])
  expect library.searches.values().map(saved => "{saved.name} {saved.clauses[0].labels[0]}")
    == ["Mine @paris.3"]
}
