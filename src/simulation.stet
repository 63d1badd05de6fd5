// Takes a scenario's actions on a cluster. effects.stet says what each has to do, and answers.stet
// words what it did.
import ./actions { Action, NodeAction }
import ./answers
import ./cluster { Cluster, WrongState }
import ./effects { has_effect }
import ./explanations { explain_record }
import ./requests { InvalidRequest }
import ./writes { has_same_writes }

// A refused action changes nothing.
pub type Outcome = done(lines: List<Text>) | refused(reason: Text)

pub fn perform(edit cluster: Cluster, action: Action) -> Outcome {
  claim (old cluster.accepted).is_prefix_of(cluster.accepted)
  claim identical(cluster.schema, old cluster.schema)
  claim if action is :at(name, node_action) {
    has_effect(node_action, name, old cluster, cluster, result is :done(_))
  }

  claim if action is :settle { cluster.is_settled() }

  var lines = List<Text>()
  match action {
    :join(name, version) => cluster.join(name, version)
    :at(name, node_action) => lines = perform_at(edit cluster, name, node_action) catch refusal {
      return match refusal {
        WrongState(state) => :refused(state.reason)
        InvalidRequest(invalid) => :refused(invalid.reason)
      }
    }
    :network(faults) => cluster.set_faults(faults)
    :partition(names) => cluster.partition(names)
    :heal => cluster.heal()
    :tick(count) => for _ in 0..count { lines += tick(edit cluster) }
    :settle => lines = settle(edit cluster)
    :show => lines = answers.shown(cluster)
  }

  :done(lines)
}

// Repairs everything, waits for the nodes to agree, and shows the records of every version.
pub fn finish(edit cluster: Cluster) -> List<Text> {
  // Every node ends with every edit that was ever accepted, and no others.
  claim every _, node in cluster.nodes {
    has_same_writes(node.journal.writes, old cluster.accepted)
  }

  if cluster.nodes.is_empty() { return answers.no_nodes() }

  cluster.repair()
  var lines = answers.repaired(settle(edit cluster))
  for version in 1..=cluster.schema.version_count() {
    views = cluster.nodes.map((_, node) => node.journal.records(cluster.schema, version))
    if views.any(records => records != views[0]) { panic("the nodes have settled, but disagree") }
    lines += answers.final_records(version, views[0])
  }

  lines += answers.agreed(cluster.network.traffic)
  lines
}

fn perform_at(edit cluster: Cluster, name: Str, action: NodeAction) -> List<Text> {
  claim has_effect(action, name, old cluster, cluster, succeeds)

  match action {
    :submit(request) => answers.submitted(cluster.submit(name, request))
    :delete(record, newest) => answers.deleted(cluster.delete(name, newest, record))
    :upgrade(version) => {
      cluster.upgrade(name, version)
      answers.deployed(cluster, name)
    }
    :roll_back(version) => {
      cluster.roll_back(name, version)
      answers.deployed(cluster, name)
    }
    :crash => answers.crashed(cluster.crash(name))
    :restart => {
      cluster.restart(name)
      answers.restarted(cluster.nodes[name])
    }
    :explain(record) => {
      cluster.check_running(name)
      explain_record(cluster.nodes[name], record)
    }
  }
}

fn tick(edit cluster: Cluster) -> List<Text> {
  deliveries = cluster.tick()
  deliveries.flat_map(delivery => answers.delivered(cluster, delivery))
}

fn settle(edit cluster: Cluster) -> List<Text> {
  claim cluster.is_settled() and cluster.accepted == old cluster.accepted
  claim if (old cluster).is_repaired() { cluster.is_repaired() }

  var lines = List<Text>()
  while not cluster.is_settled() { lines += tick(edit cluster) }
  lines
}
