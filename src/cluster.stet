// Several nodes on a simulated network, and all that can happen to them.
import ./network { Envelope, Faults, Network }
import ./node { Deletion, Node }
import ./replication { are_safe, is_replicated, is_safe, keeps_saved }
import ./requests { Request, Response }
import ./schema { Schema, Version }
import ./tally { Tally }
import ./writes { Write, has_same_writes, have_valid_entries, have_valid_erasures }
import ./view

pub type Cluster {
  pub readonly schema: Frozen<Schema>,
  pub readonly nodes: Map<Text, Node> = Map(),
  pub readonly network: Network,
  // What each node held at its latest deploy.
  pub readonly tallies: Map<Text, Tally> = Map(),
  // Each write that `submit` or `delete` has made.
  pub readonly accepted: ProofOnly<List<Write>> = proof_only([]),
  down: Set<Text> = Set(),
}
  claim is_replicated(@accepted, @nodes)
  claim are_safe(@network.in_flight, @accepted, @nodes)
  claim have_valid_entries(@accepted, @schema)
  claim have_valid_erasures(@accepted, @schema)
  claim every _, node in @nodes { identical(node.schema, @schema) }
  claim every method { (old @accepted).is_prefix_of(@accepted) }

pub table WrongState | reason: Str {
  down               | "the node is down"
  running            | "the node is already running"
  not_newer          | "that version isn't newer than the node's"
  not_older          | "that version isn't older than the node's"
}

// Writes that were new to the node that they reached.
pub data Delivery { from: Text, to: Text, writes: List<Write> }

pub fn Cluster.new(take schema: Schema, seed: Int) -> Cluster {
  Cluster { schema: Frozen.of(schema), network: Network(seed) }
}

pub fn Cluster.join(edit self, name: Str, version: Version) {
  require not @nodes.has(name)

  @nodes[name] = Node(name, @schema, version)
}

pub fn Cluster.is_running(self, name: Str) -> Bool { not @down.has(name) }

pub fn Cluster.submit(edit self, name: Str, request: Request) -> Response {
  // Neither the network nor another node can keep a running node from accepting an edit.
  claim if (old self).is_running(name)
      and (old @nodes).get(name) is some(node)
      and requests.fits_layout(request, @schema, node.version) {
    succeeds
  }

  claim @accepted == if succeeds { old @accepted + result.writes() } else { old @accepted }
  claim if succeeds {
    (old @nodes).get(name) is some(node) and node.is_due_response(request, result)
  }

  @check_running(name)
  prove if @nodes.get(name) is some(node) {
    have_valid_entries(node.journal.history(request.record), @schema)
  }

  proof replication.nodes_erase_within_fields(@accepted, @nodes, @schema)

  :write(write) = @nodes[name].submit(request) else {
    proof replication.step_keeps_replication(
      @accepted,
      @network.in_flight,
      name,
      old @nodes,
      @nodes,
    )
    return :write_back
  }

  proof replication.write_keeps_replication(
    @accepted,
    @network.in_flight,
    write,
    old @nodes,
    @nodes,
  )
  @accepted = proof_only(@accepted + [write])
  :write(write)
}

pub fn Cluster.delete(edit self, name: Str, newest: Version, key: Str) -> Deletion {
  claim if (old @nodes).get(name) is some(node) {
    succeeds == ((old self).is_running(name) and view.should_be_listed(node.journal.history(key)))
  }

  claim @accepted == if succeeds { old @accepted + [result.write] } else { old @accepted }
  claim if succeeds {
    (old @nodes).get(name) is some(node) and node.is_due_delete(newest, key, result.write)
  }

  claim if succeeds {
    @nodes.get(name) is some(node) and node.has_spared(newest, key, result.spared_count)
  }

  @check_running(name)
  proof replication.nodes_erase_within_fields(@accepted, @nodes, @schema)
  deletion = @nodes[name].delete(newest, key)
  proof replication.write_keeps_replication(
    @accepted,
    @network.in_flight,
    deletion.write,
    old @nodes,
    @nodes,
  )
  @accepted = proof_only(@accepted + [deletion.write])
  deletion
}

pub fn Cluster.upgrade(edit self, name: Str, version: Version) {
  claim if succeeds { @nodes.get(name)?.version == version }

  @check_running(name)
  if version <= @nodes[name].version { fail WrongState.not_newer }
  @deploy(name, version)
}

pub fn Cluster.roll_back(edit self, name: Str, version: Version) {
  claim if succeeds { @nodes.get(name)?.version == version }

  @check_running(name)
  if version >= @nodes[name].version { fail WrongState.not_older }
  @deploy(name, version)
}

fn Cluster.deploy(edit self, name: Str, version: Version) {
  edit node = @nodes[name]
  node.deploy(version)

  // The node has just saved all of its writes, so no crash can lose one that's been counted.
  @tallies.get_or_insert(name, Tally.new()).catch_up(edit node)
  proof replication.step_keeps_replication(@accepted, @network.in_flight, name, old @nodes, @nodes)
}

// Returns how many writes the node had received and not yet saved.
pub fn Cluster.crash(edit self, name: Str) -> Int {
  @check_running(name)
  @down.add(name)
  edit node = @nodes[name]
  unsaved_count = node.journal.writes.size - node.saved_count
  proof replication.crash_leaves_no_gap(@accepted, node)
  node.crash()
  unsaved_count
}

pub fn Cluster.restart(edit self, name: Str) {
  if @is_running(name) { fail WrongState.running }
  @down.swap_remove(name)
}

pub fn Cluster.set_faults(edit self, faults: Faults) { @network.faults = faults }

pub fn Cluster.partition(edit self, names: [Text]) { @network.partition(names) }

pub fn Cluster.heal(edit self) { @network.heal() }

// Restarts every node, and ends all of the network's faults.
pub fn Cluster.repair(edit self) {
  claim @is_repaired()

  @down.clear()
  @network.heal()
  @network.faults = Faults {}
}

pub spec fn Cluster.is_repaired(self) -> Bool { @down.size == 0 and @network.is_reliable() }

// Lets time pass for one round trip. Each running node announces what it holds to all the others.
pub fn Cluster.tick(edit self) -> List<Delivery> {
  claim if (old self).is_repaired() { @is_repaired() }

  names = @nodes.keys()
  for from in names.filter(name => @is_running(name)) { @announce(from, names) }

  outbound = @deliver()
  outbound + @deliver()
}

// Whether all the running nodes that can reach each other hold the same writes.
pub fn Cluster.is_settled(self) -> Bool {
  claim result == every name, node in @nodes {
    every other, peer in @nodes {
      if @is_running(name) and @is_running(other) and @network.connects(name, other) {
        has_same_writes(node.journal.writes, peer.journal.writes)
      }
    }
  }

  summaries = @nodes.filter_map((name, node) => {
    if @is_running(name) { (name, node.journal.summary()) } else { none }
  })

  prove every name, node in @nodes {
    if @is_running(name) {
      any entry in summaries {
        entry.0 == name and identical(entry.1, node.journal.summary())
      }
    }
  }

  prove every entry in summaries {
    @is_running(entry.0)
      and @nodes.get(entry.0) is some(node)
      and identical(entry.1, node.journal.summary())
  }

  prove every ours in summaries {
    every theirs in summaries {
      (ours.1 == theirs.1)
        == has_same_writes(@nodes[ours.0].journal.writes, @nodes[theirs.0].journal.writes)
    }
  } by {
    replication.summaries_tell_journals_apart(
      @accepted,
      @nodes[ours.0].journal,
      @nodes[theirs.0].journal,
    )
  }

  summaries.all(((name, summary)) => {
    summaries.all(((other, theirs)) => not @network.connects(name, other) or summary == theirs)
  })
}

fn Cluster.announce(edit self, from: Str, names: [Text]) {
  message = @nodes[from].announce()
  proof replication.step_keeps_replication(@accepted, @network.in_flight, from, old @nodes, @nodes)
  for to in names {
    if to != from { @network.send(Envelope { from, to, message }) }
  }
}

fn Cluster.deliver(edit self) -> List<Delivery> {
  var deliveries = List<Delivery>()
  arrivals = @network.arrivals()
  for envelope in arrivals {
    // A message that's still to be handled stays safe, since nodes only save more.
    invariant are_safe(arrivals, @accepted, @nodes)

    spec before = @nodes
    if @is_running(envelope.to) and @receive(envelope) is some(delivery) {
      deliveries.push(delivery)
    }

    proof replication.messages_stay_safe(arrivals, @accepted, before, @nodes)
  }

  deliveries
}

fn Cluster.receive(edit self, envelope: Envelope) -> Delivery? {
  proved require is_safe(envelope, @accepted, @nodes)
  claim keeps_saved(old @nodes, @nodes)

  Envelope { from, to, message } = envelope
  reaction = @nodes[to].receive(message)
  spec receiver = (old @nodes)[to]
  prove replication.has_no_gaps(@accepted, @nodes[to].journal.writes) by {
    if message is :missing(sent) {
      replication.learning_leaves_no_gap(
        @accepted,
        receiver.saved(),
        receiver.journal.writes,
        sent,
        @nodes[to].journal.writes,
      )
    }
  }

  proof replication.step_keeps_replication(@accepted, @network.in_flight, to, old @nodes, @nodes)

  match reaction {
    :nothing => none
    :reply(reply) => {
      prove is_safe(Envelope { from: to, to: from, message: reply }, @accepted, @nodes) by {
        if message is :summary(summary) and reply is :missing(sent) {
          replication.crash_leaves_no_gap(@accepted, @nodes[from])
          replication.reply_continues(
            @accepted,
            @nodes[from].saved(),
            summary,
            receiver.journal.writes,
            sent,
          )
        }
      }

      @network.send(Envelope { from: to, to: from, message: reply })
      none
    }
    :learned(writes) => Delivery { from, to, writes }
  }
}

pub fn Cluster.check_running(self, name: Str) {
  if not @is_running(name) { fail WrongState.down }
}
