// Several nodes on a simulated network, and all that can happen to them.
import ./network { Envelope, Faults, Network }
import ./node { Node }
import ./requests { Request }
import ./schema { Schema, Version }
import ./writes { Write }

pub type Cluster {
  pub readonly schema: Schema,
  pub readonly nodes: Map<Text, Node> = Map(),
  pub network: Network,
  down: Set<Text> = Set(),
}

pub table WrongState | reason: Str {
  down               | "the node is down"
  running            | "the node is already running"
  not_newer          | "that version isn't newer than the node's"
  not_older          | "that version isn't older than the node's"
}

// Writes that were new to the node that they reached.
pub data Delivery { from: Text, to: Text, writes: List<Write> }

pub fn Cluster.new(take schema: Schema, seed: Int) -> Cluster {
  Cluster { schema, network: Network(seed) }
}

pub fn Cluster.join(edit self, name: Str, version: Version) {
  require not @nodes.has(name)

  @nodes[name] = Node(name, version)
}

pub fn Cluster.is_running(self, name: Str) -> Bool { not @down.has(name) }

pub fn Cluster.submit(edit self, name: Str, request: Request) -> Write {
  @check_running(name)
  @nodes[name].submit(@schema, request)
}

pub fn Cluster.upgrade(edit self, name: Str, version: Version) {
  @check_running(name)
  if version <= @nodes[name].version { fail WrongState.not_newer }
  @nodes[name].deploy(version)
}

pub fn Cluster.roll_back(edit self, name: Str, version: Version) {
  @check_running(name)
  if version >= @nodes[name].version { fail WrongState.not_older }
  @nodes[name].deploy(version)
}

// Returns how many writes the node had received and not yet saved.
pub fn Cluster.crash(edit self, name: Str) -> Int {
  @check_running(name)
  @down.add(name)
  edit node = @nodes[name]
  unsaved_count = node.journal.writes.size - node.saved_count
  node.crash()
  unsaved_count
}

pub fn Cluster.restart(edit self, name: Str) {
  if @is_running(name) { fail WrongState.running }
  @down.swap_remove(name)
}

// Restarts every node, and ends all of the network's faults.
pub fn Cluster.repair(edit self) {
  @down.clear()
  @network.heal()
  @network.faults = Faults {}
}

// Lets time pass for one round trip. Each running node announces what it holds to all the others.
pub fn Cluster.tick(edit self) -> List<Delivery> {
  names = @nodes.keys()
  for from in names.filter(name => @is_running(name)) {
    message = @nodes[from].announce()
    for to in names {
      if to != from { @network.send(Envelope { from, to, message }) }
    }
  }

  outbound = @deliver()
  outbound + @deliver()
}

// Whether all the running nodes that can reach each other hold the same writes.
pub fn Cluster.is_settled(self) -> Bool {
  summaries = @nodes.filter_map((name, node) => {
    if @is_running(name) { (name, node.journal.summary()) } else { none }
  })

  summaries.all(((name, summary)) => {
    summaries.all(((other, theirs)) => not @network.connects(name, other) or summary == theirs)
  })
}

fn Cluster.deliver(edit self) -> List<Delivery> {
  var deliveries = List<Delivery>()
  for envelope in @network.arrivals() {
    Envelope { from, to, message } = envelope
    if not @is_running(to) { continue }
    match @nodes[to].receive(message) {
      :nothing => {}
      :reply(reply) => @network.send(Envelope { from: to, to: from, message: reply })
      :learned(writes) => deliveries.push(Delivery { from, to, writes })
    }
  }

  deliveries
}

pub fn Cluster.check_running(self, name: Str) {
  if not @is_running(name) { fail WrongState.down }
}
