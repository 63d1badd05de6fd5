// The lines that answer each action. They leave a translation to explanations.stet, and the text of
// a record or a name to display.stet.
import ./cluster { Cluster, Delivery }
import ./display { indented, quoted }
import ./explanations { explain_deploy, explain_write }
import ./network { Traffic }
import ./node { Deletion, Node }
import ./requests { Response }
import ./schema { Version }
import ./view { Record }
import ./writes { Write }

pub fn submitted(response: Response) -> List<Text> {
  match response {
    :write(write) => [saved_text(write)]
    :write_back => ["unchanged"]
  }
}

pub fn deleted(deletion: Deletion) -> List<Text> {
  saved = saved_text(deletion.write)
  if deletion.spared_count == 0 { return [saved] }
  spared = deletion.spared_count.with_noun("value", "values")
  ["{saved}, sparing {spared} that v{deletion.write.version} didn't show"]
}

fn saved_text(write: Write) -> Text {
  saved = "saved as {display.stamp_text(write.stamp)}"
  kept = write.value()?.kept else return saved
  "{saved}, keeping {display.original_text(kept)}"
}

pub fn deployed(cluster: Cluster, name: Str) -> List<Text> {
  explain_deploy(cluster.schema, cluster.tallies[name], cluster.nodes[name].version)
}

pub fn crashed(lost_count: Int) -> List<Text> {
  if lost_count == 0 { return [] }
  ["lost {lost_count.with_noun("edit", "edits")} that it had received and not yet saved"]
}

pub fn restarted(node: Node) -> List<Text> {
  ["read {node.saved_count.with_noun("edit", "edits")} from its disk"]
}

pub fn delivered(cluster: Cluster, delivery: Delivery) -> List<Text> {
  version = cluster.nodes[delivery.to].version
  count = delivery.writes.size.with_noun("edit", "edits")
  var lines: List<Text> = [
    "{quoted(delivery.to)} (v{version}) gets {count} from {quoted(delivery.from)}",
  ]
  for write in delivery.writes {
    lines += indented(explain_write(cluster.schema, write, version))
  }

  lines
}

pub fn shown(cluster: Cluster) -> List<Text> {
  var lines = List<Text>()
  for name, node in cluster.nodes {
    if cluster.is_running(name) {
      lines.push("{quoted(name)} (v{node.version})")
      lines += record_lines(node.records())
    } else {
      lines.push("{quoted(name)} (v{node.version}) is down")
    }
  }

  lines
}

pub fn no_nodes() -> List<Text> { ["The scenario has no nodes."] }

// The end of a run has these three parts. `settling` answers the ticks that it took.
pub fn repaired(settling: [Text]) -> List<Text> {
  heading: List<Text> = ["The end: every node is running, and the network is repaired."]
  heading + indented(settling)
}

pub fn final_records(version: Version, records: [Record]) -> List<Text> {
  heading: List<Text> = ["v{version}"]
  heading + record_lines(records)
}

pub fn agreed(traffic: Traffic) -> List<Text> {
  counts = [
    "{traffic.sent.with_commas()} sent",
    "{traffic.lost.with_commas()} lost",
    "{traffic.duplicated.with_commas()} duplicated",
    traffic.delays.with_noun("delay", "delays"),
  ]
  ["Messages: {counts.join(", ")}.", "All nodes agree, in every version."]
}

fn record_lines(records: [Record]) -> List<Text> {
  if records.is_empty() { return indented(["(no records)"]) }
  indented(records.map(display.record_text))
}
