// Makes up actions at random, for any schema. None of them is one that the cluster would refuse.
import random { Rng }
import ./actions { Action, NodeAction }
import ./cluster { Cluster }
import ./network { Faults }
import ./node { Node }
import ./requests { Operation, Request }
import ./schema { Field, Schema }
import ./view { Content }

// Edits mostly go to the records of a node's latest writes, so that nodes often edit the same one.
const recent_write_count = 20
const new_record_chance = 0.05

// Worse faults would leave most ticks with nothing to show.
const max_fault_percent = 50

pub type Chaos { rng: Rng, edit_count: Int = 0 }

// Its numbers are independent of those that the network draws from the same seed.
pub fn Chaos.new(seed: Int) -> Chaos { Chaos { rng: random.stream(seed, 1) } }

pub fn Chaos.next_action(edit self, cluster: Cluster) -> Action {
  name = @rng.choice(cluster.nodes.keys()) else return :tick(1)
  if not cluster.is_running(name) {
    return if @rng.chance(0.5) { :at(name, :restart) } else { :tick(1) }
  }

  node = cluster.nodes[name]
  newest = cluster.schema.version_count()
  match @rng.below(100) {
    0..=54 if @rng.choice(cluster.schema.layout(node.version)) is some(field) =>
      :at(name, :submit(@request(cluster.schema, node, field)))
    55..=59 if node.version < newest => :at(name, :upgrade(@rng.between(node.version + 1, newest)))
    60..=63 if node.version > 1 => :at(name, :roll_back(@rng.between(1, node.version - 1)))
    64..=67 => :at(name, :crash)
    68..=69 => :partition([name])
    70..=73 => :heal
    74..=76 => :network(@faults())
    else => :tick(1)
  }
}

fn Chaos.faults(edit self) -> Faults {
  Faults {
    loss: @rng.between(0, max_fault_percent),
    duplicate: @rng.between(0, max_fault_percent),
    delay: @rng.between(0, max_fault_percent),
  }
}

fn Chaos.request(edit self, schema: Schema, node: Node, field: Field) -> Request {
  @edit_count += 1
  record = @record_for(node)
  shown = view.read_field(schema, node.version, field, node.journal.history(record))
  Request { record, field: field.name, operation: @operation(field, shown) }
}

fn Chaos.record_for(edit self, node: Node) -> Text {
  recent = @rng.choice(node.journal.writes.last_items(recent_write_count))
  if recent is some(write) and not @rng.chance(new_record_chance) { return write.record }
  "item-{@edit_count}"
}

fn Chaos.operation(edit self, field: Field, shown: Content) -> Operation {
  value = "value-{@edit_count}"
  if @rng.chance(0.1) { return :clear }
  if field.shape is :single { return :set(value) }

  entry_count = match shown {
    :default(_) => 1
    :values(values) => view.entries(values).size
  }

  if entry_count == 0 or @rng.chance(0.6) { return :append(value) }
  position = @rng.between(1, entry_count)
  if @rng.chance(0.5) { :replace(position, value) } else { :remove(position) }
}
