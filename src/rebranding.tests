// Random rebrandings on a faulty network, with each node compared against the model.
import random
import unicode { name_key }
import ./change { Action, Change, ChangeId, Clause, Stamp }
import ./journal { Version }
import ./library { Library }
import ./lineage { Label }
import ./model { Model }
import ./network { Faults, Network }
import ./node { Node }
import ./random_requests { files, random_crossing, random_request, reworded }
import ./report
import ./report_model
import ./request { Refusal, Request }
import ./request_model { expected_answer, real_answer }
import ./script
import ./search
import ./vocabulary { Reference }

fn expect_matches_model(node: Node) {
  model = Model(node.journal.changes)
  Library { vocabulary, catalog, searches } = node.library
  lineage = vocabulary.lineage
  pedigrees = List.filled_by(lineage.count(), label => model.pedigree(vocabulary.id(label)))
  expect pedigrees.sorted() == model.labels.keys().sorted()

  in_use = model.labels_in_use()
  for label, pedigree in pedigrees {
    expect vocabulary.usage.standing(label).sign() == Int(in_use.has(pedigree))
  }

  tags = Map.of(files, file => (file, model.decided_tags(file)))
  for label, listed in catalog.files_by_label(lineage) {
    naming = model.labels[pedigrees[label]]
    expect vocabulary.id(label) == naming.id() and vocabulary.name(label) == naming.name()
    expect Set.of(vocabulary.former_names(label))
      == Set.of(naming.all_names().filter(name => name_key(name) != name_key(naming.name())))
    expect listed.sorted()
      == files.filter(file => tags[file].any(tag => tag.options.keys() == [pedigrees[label]]))
  }

  for file in files {
    // A tag with no routes could be taken off by any label at all.
    expect tags[file].all(tag => not tag.routes.is_empty())

    in_review = Map.of(
      catalog.tags_in_review(lineage, file),
      tag => (tag.id, Set.of(tag.options(lineage).map(label => pedigrees[label]))),
    )
    expect in_review
      == Map.of(tags[file].filter(tag => tag.options.size > 1), tag => (tag.id, tag.options))
  }

  expect searches.size == model.searches.size
  for key, (name, clauses) in model.searches {
    expect searches[key].name == name
    conditions = search.translate(vocabulary, searches[key].clauses)
    expect search.run(vocabulary, catalog, conditions) == report_model.results(model, clauses)
  }

  expect node.library.printout() == report_model.printout(model)
  expect_review_can_be_answered(node.library)
  expect_no_offer_adds_options(node.library)
  expect_no_file_is_hidden(node.library)
}

// This knows nothing of when a drop is in force, so it doesn't share a mistake in that rule.
fn expect_no_file_is_hidden(library: Library) {
  listed = report.vocabulary_lines(library)
  review = report.review_lines(library)
  for file, tags in library.catalog.files {
    if tags.is_empty() { continue }
    expect listed.has("  {file}") or review.any(line => line.starts_with("{file}, tagged "))
  }
}

// Whatever a line of the review list offers, a person can choose by typing what it says.
fn expect_review_can_be_answered(library: Library) {
  for line in report.review_lines(library) {
    (file, some(rest)) = line.cut_text(", tagged ") else panic("a review line names a tag")
    (tagged, some(options)) = rest.cut_text(": choose ") else panic("a review line has options")
    for option in options.split_text(" or ") {
      typed = script.parse("nodes x\nx: choose {file} {as_typed(tagged)} as {as_typed(option)}")
      :request(_, asked) = typed.steps[0].command else panic("choose is a request")
      expect asked.action(library) succeeds
    }
  }
}

// Tries each option in the review list, as chosen here and by an office that has seen only that
// tag. This knows nothing of decisions, so it doesn't share a mistake in which tags they reach.
fn expect_no_offer_adds_options(library: Library) {
  vocabulary = library.vocabulary
  stamp = Stamp { seen: 0, id: ChangeId { node: "other", number: 1 } }
  for file in files {
    before = library.options_by_tag(file)
    for tag in library.catalog.tags_in_review(vocabulary.lineage, file) {
      for option in tag.options(vocabulary.lineage) {
        chosen = vocabulary.id(option)
        here = Request.choose(file, :id(vocabulary.id(tag.label)), :id(chosen)).action(library)
        elsewhere = Action.retag(file, :choose([tag.id], tag.choices.map(each => each.id), chosen))
        for action in [here, elsewhere] {
          var after = copy library
          after.apply(Change { stamp, action })
          for at, options in after.options_by_tag(file) { expect before[at].has_all(options) }
        }
      }
    }
  }
}

fn Library.options_by_tag(self, file: Str) -> List<Set<Label>> {
  @catalog.decided_tags(@vocabulary.lineage, file).map(tag => tag.options(@vocabulary.lineage))
}

fn as_typed(title: Str) -> Str { title.cut('(').1?.trim_suffix(")") else title }

fn Library.printout(self) -> List<Text> {
  report.vocabulary_lines(self)
    + report.saved_search_lines(self)
    + report.review_lines(self)
    + report.backlog_lines(self)
    + report.decision_lines(self)
}

// The offices make random requests while the network misbehaves.
type Rebranding {
  rng: random.Rng,
  network: Network,
  accepted: List<Change> = [],
  seen_by: Map<ChangeId, Version> = Map(),  // What each change's office had when it made it.
  refusals: List<Refusal> = [],
}

fn Rebranding.new(seed: Int) -> Rebranding {
  faults = Faults { max_delay: 4, loss: 30, repeats: 30, crashes: 20 }
  Rebranding { rng: random.stream(seed, 1), network: Network(["x", "y", "z"], faults, seed) }
}

fn Rebranding.run(seed: Int) -> Rebranding {
  var run = Rebranding(seed)
  for _ in 0..428 { run.step() }
  for host in 0..3 { run.repair(host) }
  run.network.sync()
  run
}

fn Rebranding.step(edit self) {
  host = @rng.below(3)
  match @rng.below(16) {
    0 => @network.disconnect([host])
    1 => @network.crash(host)
    2 | 3 | 4 => @repair(host)
    5 | 6 => @network.wait(@rng.below(12))
    7 => expect_matches_model(@network.hosts[host].node)
    else => {
      // Sometimes several offices act on the same memo.
      memo = random_request(edit @rng, @network.hosts[host].node.library)
      for office in 0..3 {
        if @network.hosts[office].is_running and (office == host or @rng.chance(0.3)) {
          asked = reworded(edit @rng, memo)
          @ask(office, asked)
        } else if @network.hosts[office].is_running and memo is :drop(label) and @rng.chance(0.5) {
          asked = random_crossing(edit @rng, @network.hosts[office].node.library, label)
          @ask(office, asked)
        }
      }
    }
  }
}

fn Rebranding.repair(edit self, host: Size) {
  @network.reconnect(host)
  @network.restart(host)
}

fn Rebranding.ask(edit self, office: Size, asked: Request) {
  node = @network.hosts[office].node
  expect real_answer(node.library, asked) == expected_answer(Model(node.journal.changes), asked)
  action = asked.action(node.library) catch refusal {
    @refusals.push(refusal)
    return
  }

  seen = node.journal.version
  @network.commit(office, action)
  @accepted.extend(@network.hosts[office].node.journal.changes.last_items(1))
  @seen_by[@accepted[@accepted.size - 1].stamp.id] = seen

  // An edit beats all that its author has seen.
  journal = @network.hosts[office].node.journal.changes
  expect journal.max_by(change => change.stamp) == journal.last()
}

test "nodes match the model, keep every change and end up printing the same" (seed: Int) {
  set_time_limit(120s)
  Rebranding { network, accepted, seen_by, .. } = Rebranding.run(seed)
  for host in network.hosts {
    expect host.node.journal.changes.sorted_by(change => change.stamp)
      == accepted.sorted_by(change => change.stamp)
    expect host.node.library.printout() == network.hosts[0].node.library.printout()
    expect_matches_model(host.node)
    expect_drops_saw_every_use(host.node, seen_by)
  }
}

// This goes by what each office really had, and not by what its drop says.
fn expect_drops_saw_every_use(node: Node, seen_by: Map<ChangeId, Version>) {
  model = Model(node.journal.changes)
  lines = report.vocabulary_lines(node.library)
  for label, naming in model.labels {
    is_dropped = node.journal.changes.any(change => {
      change.action is :revise(:drop(id, _))
        and model.pedigree(id) == label
        and model.uses(label).all(use => seen_by[change.stamp.id].has(use))
    })

    expect is_dropped
      != lines.any(line => line.contains("({naming.id()}):") or line.contains("({naming.id()},"))
  }
}

// With so few requests to draw from, drops often cross uses, and those often end.
test "a label is gone just when a drop's office had seen every use of it" (seed: Int) {
  (a, b) = (Reference.name("A"), Reference.name("B"))
  requests: List<Request> = [
    :drop(a),
    :tag("a.jpg", a),
    :untag("a.jpg", a),
    :save_search("s", [Clause { labels: [b] }, Clause { labels: [a, a], is_excluded: true }]),
    :save_search("s", [Clause { labels: [b] }]),
    :decide("a/", a, :name("P")),
    :withdraw("a/", a),
  ]
  var run = Rebranding(seed)
  for name in ["A", "B"] { run.ask(0, :create(name)) }
  run.network.sync()
  if run.rng.chance(0.3) { run.ask(2, :split(a, ["P", "Q"])) }
  for _ in 0..60 {
    office = run.rng.below(3)
    asked = requests[run.rng.below(requests.size)]
    run.ask(office, asked)
    if run.rng.chance(0.2) { run.network.wait(run.rng.below(30)) }
    for host in run.network.hosts { expect_drops_saw_every_use(host.node, run.seen_by) }
  }
}

// Whether one label has been both combined and divided, by offices that were out of touch.
fn Model.has_rival_plans(self) -> Bool {
  divided = @changes.filter_map(change => if change.action is :revise(:split(id, _)) {
    @pedigree(id)
  } else {
    none
  })

  @changes.any(
    change => change.action is :revise(:combine(ids, _))
      and ids.any(id => divided.has(@pedigree(id)))
  )
}

// Whether a deeper decision reaches a tag in place of one that differs.
fn Model.has_nested_decisions(self) -> Bool {
  files.any(
    file => @decided_tags(file).any(tag => tag.decisions.any(inner => @decisions().any(outer => {
      outer.label == tag.label
        and file.starts_with(outer.folder)
        and outer.folder != inner.folder
        and outer.chosen != inner.chosen
    })))
  )
}

// Whether a tag has no choice and no decision, though its folder has one for its label.
fn Model.has_disagreeing_choice(self) -> Bool {
  files.any(file => @decided_tags(file).any(tag => {
    tag.choices.is_empty()
      and tag.decisions.is_empty()
      and @decisions().any(each => each.label == tag.label and file.starts_with(each.folder))
  }))
}

// Whether a decision reaches a tag, though another with its file and label has a choice.
fn Model.has_agreeing_choice(self) -> Bool {
  files.map(file => @decided_tags(file)).any(tags => tags.any(tag => {
    not tag.decisions.is_empty()
      and tags.any(other => other.label == tag.label and not other.choices.is_empty())
  }))
}

// Otherwise the tests above could pass by never drawing the hard cases.
test "random rebrandings reach every refusal, and wide, repeated and rival changes" {
  set_time_limit(120s)
  runs = List.filled_by(20, seed => Rebranding.run(seed))
  refusals = runs.flat_map(run => run.refusals.map(refusal => "{refusal}"))
  for words in [
    "no label is known as",
    "could mean",
    "has been combined or divided",
    "is already called",
    "two or more labels",
    "isn't tagged",
    "to review",
    "isn't one of that tag's options",
    "no divided label",
    "has no decision",
    "is an old name",
    "came from a combination or a split",
    "is still in use",
  ] {
    expect refusals.any(refusal => refusal.contains(words))
  }

  actions = runs.flat_map(run => run.accepted.map(change => change.action))
  expect actions.any(action => action is :revise(:combine(labels, _)) and labels.size == 4)
  expect actions.any(action => action is :revise(:split(_, names)) and names.size == 4)
  expect actions.any(action => action is :retag(_, :choose(_, replaces, _)) and replaces.size > 0)
  expect actions.any(action => action is :decide(_, _, replaces, _) and replaces.size > 0)
  expect actions.any(action => action is :withdraw(_, _, removed) and removed.size > 1)

  models = runs.map(run => Model(run.accepted))
  namings = models.flat_map(model => model.labels.values())
  expect namings.any(naming => naming.births.any(birth => birth.1 != naming.births[0].1))
  expect models.any(model => model.has_rival_plans())
  tags = models.flat_map(model => files.flat_map(file => model.decided_tags(file)))
  expect tags.any(tag => tag.choices.size > 1)
  expect tags.any(tag => tag.choices.size > 0 and tag.routes.size > tag.options.size)
  expect tags.any(tag => tag.decisions.size > 0 and tag.options.size == 1)
  expect tags.any(tag => tag.decisions.any(rival => rival.chosen != tag.decisions[0].chosen))
  expect models.any(model => model.has_nested_decisions())
  expect models.any(model => model.has_disagreeing_choice())
  expect models.any(model => model.has_agreeing_choice())

  // Drops are in force and cancelled, of both current labels and retired ones.
  drops = models.flat_map(
    model => model.drops_made.map(label => (model.dropped.has(label), model.is_current(label)))
  )
  expect Set.of(drops).size == 4
  expect models.any(model => Set.of(model.drops_made).size < model.drops_made.size)

  // A cancelled drop outlasts its label's last use.
  expect models.any(
    model => model.drops_made.any(
      label => not model.dropped.has(label) and not model.labels_in_use().has(label)
    )
  )

  lines = models.flat_map(model => report_model.printout(model))
  for words in ["now also takes in", "now also leaves out"] {
    expect lines.any(line => line.contains(words) and line.contains(" or ") and line.contains("(@"))
  }
}
