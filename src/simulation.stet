// Takes a scenario's actions on a cluster, and describes what happened as lines of text.
import ./actions { Action, NodeAction }
import ./cluster { Cluster, Delivery, WrongState }
import ./display { indented, quoted }
import ./effects { has_effect }
import ./explanations { explain_deploy, explain_record, explain_write }
import ./network { Traffic }
import ./node { Deletion }
import ./requests { InvalidRequest }
import ./view { Record }
import ./writes { Write, has_same_writes }

// A refused action changes nothing.
pub type Outcome = done(lines: List<Text>) | refused(reason: Text)

pub fn perform(edit cluster: Cluster, action: Action) -> Outcome {
  claim (old cluster.accepted).is_prefix_of(cluster.accepted)
  claim identical(cluster.schema, old cluster.schema)
  claim if action is :at(name, node_action) {
    has_effect(node_action, name, old cluster, cluster, result is :done(_))
  }

  claim if action is :settle { cluster.is_settled() }

  var lines = List<Text>()
  match action {
    :join(name, version) => cluster.join(name, version)
    :at(name, node_action) => lines = perform_at(edit cluster, name, node_action) catch refusal {
      return match refusal {
        WrongState(state) => :refused(state.reason)
        InvalidRequest(invalid) => :refused(invalid.reason)
      }
    }
    :network(faults) => cluster.set_faults(faults)
    :partition(names) => cluster.partition(names)
    :heal => cluster.heal()
    :tick(count) => for _ in 0..count { lines += tick(edit cluster) }
    :settle => lines = settle(edit cluster)
    :show => lines = show_nodes(cluster)
  }

  :done(lines)
}

// Repairs everything, waits for the nodes to agree, and shows the records of every version.
pub fn finish(edit cluster: Cluster) -> List<Text> {
  // Every node ends with every edit that was ever accepted, and no others.
  claim every _, node in cluster.nodes {
    has_same_writes(node.journal.writes, old cluster.accepted)
  }

  if cluster.nodes.is_empty() { return ["The scenario has no nodes."] }

  cluster.repair()
  var lines: List<Text> = ["The end: every node is running, and the network is repaired."]
  lines += indented(settle(edit cluster))
  for version in 1..=cluster.schema.version_count() {
    views = cluster.nodes.map((_, node) => node.journal.records(cluster.schema, version))
    if views.any(records => records != views[0]) { panic("the nodes have settled, but disagree") }
    lines.push("v{version}")
    lines += record_lines(views[0])
  }

  lines.push(traffic_text(cluster.network.traffic))
  lines.push("All nodes agree, in every version.")
  lines
}

fn perform_at(edit cluster: Cluster, name: Str, action: NodeAction) -> List<Text> {
  claim has_effect(action, name, old cluster, cluster, succeeds)

  match action {
    :submit(request) => match cluster.submit(name, request) {
      :write(write) => [saved_text(write)]
      :write_back => ["unchanged"]
    }
    :delete(record, newest) => [deleted_text(cluster.delete(name, newest, record))]
    :upgrade(version) => {
      cluster.upgrade(name, version)
      explain_deploy(cluster.schema, cluster.tallies[name], version)
    }
    :roll_back(version) => {
      cluster.roll_back(name, version)
      explain_deploy(cluster.schema, cluster.tallies[name], version)
    }
    :crash => {
      lost = cluster.crash(name)
      if lost == 0 { return [] }
      ["lost {lost.with_noun("edit", "edits")} that it had received and not yet saved"]
    }
    :restart => {
      cluster.restart(name)
      ["read {cluster.nodes[name].saved_count.with_noun("edit", "edits")} from its disk"]
    }
    :explain(record) => {
      cluster.check_running(name)
      explain_record(cluster.nodes[name], record)
    }
  }
}

fn saved_text(write: Write) -> Text {
  saved = "saved as {display.stamp_text(write.stamp)}"
  kept = write.value()?.kept else return saved
  "{saved}, keeping {display.original_text(kept)}"
}

fn deleted_text(deletion: Deletion) -> Text {
  saved = saved_text(deletion.write)
  if deletion.spared_count == 0 { return saved }
  spared = deletion.spared_count.with_noun("value", "values")
  "{saved}, sparing {spared} that v{deletion.write.version} didn't show"
}

fn traffic_text(traffic: Traffic) -> Text {
  counts = [
    "{traffic.sent.with_commas()} sent",
    "{traffic.lost.with_commas()} lost",
    "{traffic.duplicated.with_commas()} duplicated",
    traffic.delays.with_noun("delay", "delays"),
  ]
  "Messages: {counts.join(", ")}."
}

fn tick(edit cluster: Cluster) -> List<Text> {
  deliveries = cluster.tick()
  deliveries.flat_map(delivery => delivery_lines(cluster, delivery))
}

fn settle(edit cluster: Cluster) -> List<Text> {
  claim cluster.is_settled() and cluster.accepted == old cluster.accepted
  claim if (old cluster).is_repaired() { cluster.is_repaired() }

  var lines = List<Text>()
  while not cluster.is_settled() { lines += tick(edit cluster) }
  lines
}

fn delivery_lines(cluster: Cluster, delivery: Delivery) -> List<Text> {
  version = cluster.nodes[delivery.to].version
  count = delivery.writes.size.with_noun("edit", "edits")
  var lines: List<Text> = [
    "{quoted(delivery.to)} (v{version}) gets {count} from {quoted(delivery.from)}",
  ]
  for write in delivery.writes {
    lines += indented(explain_write(cluster.schema, write, version))
  }

  lines
}

fn show_nodes(cluster: Cluster) -> List<Text> {
  var lines = List<Text>()
  for name, node in cluster.nodes {
    if cluster.is_running(name) {
      lines.push("{quoted(name)} (v{node.version})")
      lines += record_lines(node.records())
    } else {
      lines.push("{quoted(name)} (v{node.version}) is down")
    }
  }

  lines
}

fn record_lines(records: [Record]) -> List<Text> {
  if records.is_empty() { return indented(["(no records)"]) }
  indented(records.map(display.record_text))
}
