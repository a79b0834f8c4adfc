fn three_nodes(faults: Faults = Faults {}, seed: Int = 1) -> Network {
  Network(["paris", "tokyo", "lima"], faults, seed)
}

fn Network.create(edit self, host: Size) { @commit(host, :revise(:create("Home"))) }

fn Network.label_counts(self) -> List<Int> {
  @hosts.map(host => Int(host.node.library.vocabulary.lineage.count()))
}

test "news takes time to arrive" {
  var network = three_nodes()
  network.create(0)
  expect network.label_counts() == [1, 0, 0]
  network.wait(1)
  expect network.label_counts() == [1, 1, 1]
}

test "nodes that are cut off together sync with each other, and with the rest later" {
  var network = three_nodes()
  network.create(0)
  network.disconnect([1, 2])
  network.create(1)
  network.create(2)
  network.sync()
  expect network.label_counts() == [1, 2, 2]
  for host in 1..3 { network.reconnect(host) }
  network.sync()
  expect network.label_counts() == [3, 3, 3]
}

test "a crash loses unflushed news, which the node fetches again once it restarts" {
  var network = three_nodes()
  network.create(0)
  network.wait(1)
  network.crash(1)
  network.sync()
  expect network.label_counts() == [1, 0, 1]
  network.crash(0)
  network.restart(1)
  network.sync()
  expect network.label_counts() == [1, 1, 1]
}

test "every change reaches every node once, despite every kind of fault" (seed: Int) {
  var network = three_nodes(Faults { max_delay: 6, loss: 50, repeats: 50, crashes: 50 }, seed)
  for turn in 0..60 {
    network.create(turn % 3)
    network.wait(3)
  }

  network.sync()
  expect network.label_counts() == [60, 60, 60]
  expect network.totals.lost > 0 and network.totals.repeated > 0 and network.totals.crashes > 0
}

test "a lone node has nobody to ask" {
  var network = Network(["paris"], Faults {}, 1)
  network.create(0)
  network.wait(10)
  expect network.totals.sent == 0
}

test "a long wait does just what its ticks do one at a time" (
  faults: Faults,
  seed: Int,
  ticks: u16,
) {
  var at_once = three_nodes(faults, seed)
  at_once.create(0)
  var stepped = copy at_once
  at_once.wait(ticks)
  for _ in 0..ticks { stepped.wait(1) }
  expect at_once.now == ticks and at_once.totals == stepped.totals
  expect at_once.hosts == stepped.hosts
}

test "news is safe from a crash after a round or a sync" {
  var network = three_nodes()
  network.create(0)
  network.wait(1)
  if each(false, true) { network.sync() } else { network.wait(1) }
  network.crash(1)
  expect network.label_counts() == [1, 1, 1]
}

// Otherwise the tests of faults could pass on a network that only counted them.
test "messages are really lost, repeated and delayed, by every time up to the limit" (seed: Int) {
  var network = three_nodes(Faults { max_delay: 4, loss: 30, repeats: 30 }, seed)
  for _ in 0..200 { network.create(0) }
  Totals { sent, lost, repeated, .. } = network.totals
  expect sent == 400 and lost > 0 and repeated > 0
  expect network.arrivals.values().sum(due => due.size) == sent - lost + repeated
  expect network.arrivals.keys().sorted() == [1, 2, 3, 4]
}
