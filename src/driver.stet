// Runs a script on a simulated network.
import ./library { Library }
import ./network { Faults, Network, keeps_disks }
import ./report
import ./request { resolve_clauses }
import ./script { Command, Event, Script, View }

// A refused command changes nothing. It's noted in the transcript, and the script goes on.
pub data Transcript { text: Text = "", has_refusals: Bool = false }

type NodeIsDown { name: Text }

pub fn run(script: Script, faults: Faults, seed: Int) -> Transcript {
  var network = Network(script.nodes, faults, seed), transcript = Transcript {}
  for step in script.steps {
    output = perform(edit network, step.command) catch e {
      transcript.has_refusals = true
      reason = match e {
        NodeIsDown(node) => "{node.name} is down"
        request.Refusal(refusal) => "{refusal}"
      }

      "line {step.line} refused: {reason}\n"
    }

    transcript.text += output
  }

  transcript
}

// Returns what the command prints.
fn perform(edit network: Network, command: Command) -> Text {
  // An office never forgets what it has shown. However it answers a command, all that it knows is
  // then on its disk, and no command takes anything off a disk.
  claim if command is :request(node, _) | :view(node, _) and network.hosts[node].is_running {
    network.hosts[node].node.is_flushed()
      and (old network).hosts[node].node.journal.changes.is_prefix_of(
        network.hosts[node].node.journal.changes
      )
  }

  claim keeps_disks((old network).hosts, network.hosts)

  match command {
    :request(node, asked) => {
      prepare_to_answer(edit network, node)
      network.commit(node, asked.action(network.hosts[node].node.library))
    }
    :view(node, view) => {
      prepare_to_answer(edit network, node)
      return render(network.hosts[node].node.name, network.hosts[node].node.library, view)
    }
    :event(event, nodes) => cause(edit network, event, nodes)
    :wait(ticks) => network.wait(ticks)
    :sync => network.sync()
    :network => return describe(network)
  }

  ""
}

// A person will act on what the node tells them, so no crash may take that back.
fn prepare_to_answer(edit network: Network, node: Size) {
  host = network.hosts[node]
  if not host.is_running { fail NodeIsDown { name: host.node.name } }
  network.flush(node)
}

fn cause(edit network: Network, event: Event, nodes: [Size]) {
  match event {
    :offline => for node in nodes { network.disconnect([node]) }
    :partition => network.disconnect(nodes)
    :online => for node in nodes { network.reconnect(node) }
    :crash => for node in nodes { network.crash(node) }
    :restart => for node in nodes { network.restart(node) }
  }
}

fn render(node: Str, library: Library, view: View) -> Text {
  match view {
    :show => [View.vocabulary, :searches, :review].map(part => render(node, library, part)).join("")
    :vocabulary => section("{node}: vocabulary", report.vocabulary_lines(library))
    :searches => section("{node}: searches", report.saved_search_lines(library))
    :review => section("{node}: review", report.review_lines(library))
    :backlog => section("{node}: backlog", report.backlog_lines(library))
    :decisions => section("{node}: decisions", report.decision_lines(library))
    :search(query) => {
      clauses = resolve_clauses(library.vocabulary, query)
      section("{node}: search", report.search_lines(library, clauses))
    }
  }
}

fn describe(network: Network) -> Text {
  var lines = network.hosts.map(host => {
    changes = host.node.journal.changes.size.with_noun("change", "changes")
    "{host.node.name}: {if host.is_running { "up" } else { "down" }}, {changes}"
  })

  totals = network.totals
  lines.push("messages: {totals.sent} sent, {totals.lost} lost, {totals.repeated} repeated")
  lines.push("crashes: {totals.crashes}")
  section("network at tick {network.now}", lines)
}

fn section(title: Str, lines: [Text]) -> Text {
  "{title}\n  {if lines.is_empty() { "(none)" } else { lines.join("\n  ") }}\n"
}
