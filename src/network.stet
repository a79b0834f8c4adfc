// A simulated network of nodes. A seed decides every fault, so a run can be repeated exactly.
import random
import ./change { Action }
import ./node { Message, Node }

pub type Delay = Int where 1 <= it <= 1000

// In percent. A fault that was certain would keep the nodes from ever syncing.
pub type Chance = Int where 0 <= it <= 99

// `loss` and `repeats` apply to each message, and `crashes` to each node in each round.
pub data Faults { max_delay: Delay = 1, loss: Chance = 0, repeats: Chance = 0, crashes: Chance = 0 }

pub data Totals { sent: Int = 0, lost: Int = 0, repeated: Int = 0, crashes: Int = 0 }

// Hosts can reach each other if they're on the same island.
pub data Host { node: Node, is_running: Bool = true, island: Int = mainland }

const mainland = 0

// The message is shared, since news goes to every node and may be repeated.
data Envelope { sender: Size, receiver: Size, message: Frozen<Message> }

pub type Network {
  pub readonly hosts: List<Host>,
  pub readonly now: Int = 0,
  pub readonly totals: Totals = Totals {},
  faults: Faults,
  rng: random.Rng,
  arrivals: Map<Int, List<Envelope>> = Map(),  // By tick.
  last_island: Int = mainland,
}
  // No delay, repeat or crash takes from a node a change that it has accepted.
  claim every method { keeps_own_changes(old @hosts, @hosts) }
  // Nor anything else that it has on disk.
  claim every method { keeps_disks(old @hosts, @hosts) }

pub spec fn keeps_disks(before: [Host], after: [Host]) -> Bool {
  after.size == before.size and every at, host in before { after[at].node.keeps_disk_of(host.node) }
}

spec fn keeps_own_changes(before: [Host], after: [Host]) -> Bool {
  after.size == before.size
    and every at, host in before { after[at].node.keeps_own_changes_of(host.node) }
}

// Whether the same hosts are down or cut off, and those that are down have heard nothing.
spec fn keeps_outages(before: [Host], after: [Host]) -> Bool {
  after.size == before.size and every at, host in before {
    after[at].is_running == host.is_running
      and after[at].island == host.island
      and (host.is_running or after[at].node.journal.changes == host.node.journal.changes)
  }
}

pub fn Network.new(names: [Text], faults: Faults, seed: Int) -> Network {
  Network { hosts: names.map(name => Host { node: Node(name) }), faults, rng: random.new(seed) }
}

// Has a node make a change, and send the news to all the others.
pub fn Network.commit(edit self, host: Size, action: Action) {
  require @hosts[host].is_running
  claim @hosts[host].node.journal.changes.last() is some(last)
    and last.action == action
    and last.stamp.id.node == @hosts[host].node.name
    and @hosts[host].node.journal.changes == (old @hosts)[host].node.journal.changes + [last]
  claim every at, other in old @hosts { at == host or identical(@hosts[at], other) }

  news = Frozen.of(@hosts[host].node.commit(action))
  for peer in 0..@hosts.size {
    if peer != host { @send(host, peer, news) }
  }
}

// Cuts these hosts off from the rest, but not from each other.
pub fn Network.disconnect(edit self, hosts: [Size]) {
  @last_island += 1
  for host in hosts { @hosts[host].island = @last_island }
}

pub fn Network.reconnect(edit self, host: Size) { @hosts[host].island = mainland }

pub fn Network.flush(edit self, host: Size) { @hosts[host].node.flush() }

pub fn Network.crash(edit self, host: Size) {
  edit crashed = @hosts[host]
  if not crashed.is_running { return }
  crashed.node.crash()
  crashed.is_running = false
  @totals.crashes += 1
}

pub fn Network.restart(edit self, host: Size) { @hosts[host].is_running = true }

pub fn Network.wait(edit self, ticks: Int) {
  claim keeps_outages(old @hosts, @hosts)

  end = @now + ticks
  while @now < end {
    @now += 1

    // With no message in flight, nothing can happen before the next round.
    if @arrivals.is_empty() { @now = min(@now.round_up(@round_ticks()), end) }
    due = @arrivals.swap_remove(@now) else []
    for envelope in due { @deliver(envelope) }
    if @now % @round_ticks() == 0 { @run_round() }
  }
}

// Runs until the nodes that can reach each other have the same changes, and have them on disk.
pub fn Network.sync(edit self) {
  claim every a in @hosts {
    every b in @hosts {
      if a.is_running and b.is_running and a.island == b.island {
        every change in a.node.journal.changes { b.node.journal.has(change.stamp.id) }
      }
    }
  }

  claim every host in @hosts { host.node.is_flushed() }

  // It doesn't get there by stopping a node, or cutting one off.
  claim keeps_outages(old @hosts, @hosts)

  while not @is_in_sync() {
    invariant keeps_outages(old @hosts, @hosts)

    @wait(@round_ticks())
  }

  for edit host in @hosts { host.node.flush() }
}

fn Network.is_in_sync(self) -> Bool {
  @hosts.all(
    a => @hosts.all(b => not a.can_reach(b) or a.node.journal.version == b.node.journal.version)
  )
}

fn Host.can_reach(self, other: Host) -> Bool {
  @is_running and other.is_running and @island == other.island
}

// A round is long enough for a question and its answer.
fn Network.round_ticks(self) -> Int { 2 * @faults.max_delay }

// Each node flushes its journal and asks a random peer for news. A random crash comes just before
// the flush, where it loses the most, and the node restarts at once.
fn Network.run_round(edit self) {
  claim keeps_outages(old @hosts, @hosts)

  for host in 0..@hosts.size {
    invariant keeps_outages(old @hosts, @hosts)

    if not @hosts[host].is_running { continue }
    if @happens(@faults.crashes) {
      @crash(host)
      @restart(host)
    }

    @hosts[host].node.flush()
    if @hosts.size > 1 {
      peer = (host + @rng.between(1, @hosts.size - 1)) % @hosts.size
      @send(host, peer, Frozen.of(@hosts[host].node.ask()))
    }
  }
}

fn Network.send(edit self, sender: Size, receiver: Size, message: Frozen<Message>) {
  @totals.sent += 1
  if not @hosts[sender].can_reach(@hosts[receiver]) or @happens(@faults.loss) {
    @totals.lost += 1
    return
  }

  @schedule(Envelope { sender, receiver, message })
  if @happens(@faults.repeats) {
    @totals.repeated += 1
    @schedule(Envelope { sender, receiver, message })
  }
}

fn Network.schedule(edit self, take envelope: Envelope) {
  tick = @now + @rng.between(1, @faults.max_delay)
  @arrivals.get_or_insert(tick, []).push(envelope)
}

fn Network.deliver(edit self, envelope: Envelope) {
  claim keeps_outages(old @hosts, @hosts)

  Envelope { sender, receiver, message } = envelope
  if not @hosts[receiver].is_running or @hosts[receiver].island != @hosts[sender].island {
    @totals.lost += 1
    return
  }

  if @hosts[receiver].node.receive(message) is some(reply) {
    @send(receiver, sender, Frozen.of(reply))
  }
}

fn Network.happens(edit self, chance: Chance) -> Bool { @rng.below(100) < chance }
