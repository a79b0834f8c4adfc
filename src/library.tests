// Random rebrandings on a faulty network, with each node compared against the model.
import random
import unicode { name_key }
import ./model { Model }
import ./network { Faults, Network }
import ./node { Node }
import ./random_requests { files, random_request, reworded }
import ./report
import ./request_model { expected_answer, real_answer }
import ./search { Results }

fn expect_matches_model(node: Node) {
  model = Model(node.journal.changes)
  Library { vocabulary, catalog, searches } = node.library
  lineage = vocabulary.lineage
  pedigrees = List.filled_by(lineage.count(), label => model.pedigree(vocabulary.id(label)))
  expect pedigrees.sorted() == model.labels.keys().sorted()

  tags = Map.of(files, file => (file, model.tags(file)))
  for label, listed in catalog.files_by_label(lineage) {
    naming = model.labels[pedigrees[label]]
    expect vocabulary.id(label) == naming.id() and vocabulary.name(label) == naming.name()
    expect Set.of(vocabulary.former_names(label))
      == Set.of(naming.all_names().filter(name => name_key(name) != name_key(naming.name())))
    expect listed.sorted()
      == files.filter(file => tags[file].any(tag => tag.options.keys() == [pedigrees[label]]))
  }

  for file in files {
    in_review = Map.of(
      catalog.tags_in_review(lineage, file),
      tag => (tag.id, Set.of(tag.options(lineage).map(label => pedigrees[label]))),
    )
    expect in_review
      == Map.of(tags[file].filter(tag => tag.options.size > 1), tag => (tag.id, tag.options))
  }

  expect searches.size == model.searches.size
  for key, (name, clauses) in model.searches {
    expect searches[key].name == name
    conditions = search.translate(vocabulary, searches[key].clauses)
    expect search.run(vocabulary, catalog, conditions) == expected_results(model, clauses)
  }
}

fn expected_results(model: Model, clauses: [Clause<LabelId>]) -> Results {
  var results = Results {}
  for file in files {
    answers = clauses.map(clause => model.answers(file, clause))
    if answers.all(possible => not possible.has(false)) {
      results.matches.push(file)
    } else if answers.all(possible => possible.has(true)) {
      results.pending.push(file)
    }
  }

  results
}

fn Library.printout(self) -> List<Text> {
  report.vocabulary_lines(self) + report.saved_search_lines(self) + report.review_lines(self)
}

test "nodes match the model, keep every change and end up printing the same" (seed: Int) {
  set_time_limit(120s)
  var rng = random.stream(seed, 1), accepted = List<Change>()
  var network =
    Network(["x", "y", "z"], Faults { max_delay: 4, loss: 30, repeats: 30, crashes: 20 }, seed)
  for _ in 0..200 {
    host = rng.below(3)
    match rng.below(16) {
      0 => network.disconnect([host])
      1 => network.crash(host)
      2 | 3 | 4 => {
        network.reconnect(host)
        network.restart(host)
      }
      5 | 6 => network.wait(rng.below(12))
      7 => expect_matches_model(network.hosts[host].node)
      else => {
        // Sometimes several offices act on the same memo.
        memo = random_request(edit rng, network.hosts[host].node.library)
        for office in 0..3 {
          if not network.hosts[office].is_running or (office != host and rng.chance(0.7)) {
            continue
          }

          asked = reworded(edit rng, memo)
          node = network.hosts[office].node
          expect real_answer(node.library, asked)
            == expected_answer(Model(node.journal.changes), asked)
          action = asked.action(node.library) catch _ { continue }
          network.commit(office, action)
          accepted.extend(network.hosts[office].node.journal.changes.last_items(1))
        }
      }
    }
  }

  for host in 0..3 {
    network.reconnect(host)
    network.restart(host)
  }

  network.sync()
  for host in network.hosts {
    expect host.node.journal.changes.sorted_by(change => change.stamp)
      == accepted.sorted_by(change => change.stamp)
    expect host.node.library.printout() == network.hosts[0].node.library.printout()
    expect_matches_model(host.node)
  }
}
