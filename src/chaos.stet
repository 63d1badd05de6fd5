// Makes up actions at random, for any schema. None of them is one that the cluster would refuse.
import big { Integer }
import random { Rng }
import ./actions { Action }
import ./cluster { Cluster }
import ./network { Faults }
import ./node { Node }
import ./numbers { Number }
import ./requests { Operation, Position, Request }
import ./schema { Field }
import ./view { Content, Reader }

// Edits mostly go to the records of a node's latest writes, so that nodes often edit the same one.
const recent_write_count = 20
const new_record_chance = 0.05

// Worse faults would leave most ticks with nothing to show.
const max_fault_percent = 50

// On a field whose values are converted, the rest of the edits write a value that a step converts.
const write_back_chance = 0.3
const plain_value_chance = 0.2

pub type Chaos { rng: Rng, edit_count: Int = 0 }

// Its numbers are independent of those that the network draws from the same seed.
pub fn Chaos.new(seed: Int) -> Chaos { Chaos { rng: random.stream(seed, 1) } }

pub fn Chaos.next_action(edit self, cluster: Cluster) -> Action {
  name = @rng.choice(cluster.nodes.keys()) else return :tick(1)
  if not cluster.is_running(name) {
    return if @rng.chance(0.5) { :at(name, :restart) } else { :tick(1) }
  }

  node = cluster.nodes[name]
  newest = cluster.schema.version_count()
  match @rng.below(100) {
    0..=54 if @rng.choice(cluster.schema.layout(node.version)) is some(field) =>
      :at(name, :submit(@request(node, field)))
    55..=59 if node.version < newest => :at(name, :upgrade(@rng.between(node.version + 1, newest)))
    60..=63 if node.version > 1 => :at(name, :roll_back(@rng.between(1, node.version - 1)))
    64..=67 => :at(name, :crash)
    68..=69 => :partition([name])
    70..=73 => :heal
    74..=76 => :network(@faults())
    else => :tick(1)
  }
}

fn Chaos.faults(edit self) -> Faults {
  Faults {
    loss: @rng.between(0, max_fault_percent),
    duplicate: @rng.between(0, max_fault_percent),
    delay: @rng.between(0, max_fault_percent),
  }
}

fn Chaos.request(edit self, node: Node, field: Field) -> Request {
  @edit_count += 1
  record = @record_for(node)
  shown = view.read_field(node.schema, node.version, field, node.journal.history(record))
  operation = @operation(Reader(node.schema, node.version, field), field, shown)
  Request { record, field: field.name, operation }
}

fn Chaos.record_for(edit self, node: Node) -> Text {
  recent = @rng.choice(node.journal.writes.last_items(recent_write_count))
  if recent is some(write) and not @rng.chance(new_record_chance) { return write.record }
  "item-{@edit_count}"
}

fn Chaos.operation(edit self, reader: Reader, field: Field, shown: Content) -> Operation {
  if @rng.chance(0.1) { return :clear }
  if field.shape is :single { return :set(@value(reader, shown, 1)) }

  entry_count = match shown {
    :default(_) => 1
    :values(values) => view.entries(values).size
  }

  if entry_count == 0 or @rng.chance(0.6) { return :append(@new_value(reader)) }
  position = @rng.between(1, entry_count)
  if @rng.chance(0.5) {
    :replace(position, @value(reader, shown, position))
  } else {
    :remove(position)
  }
}

// Returns a value for the entry at this position, which may be one that's already shown there.
fn Chaos.value(edit self, reader: Reader, shown: Content, position: Position) -> Text {
  if not reader.steps.is_empty() and @rng.chance(write_back_chance) {
    match shown {
      :default(text) => return text
      :values(values) => if view.entries(values).get(position - 1) is some(entry) {
        return entry[@rng.below(entry.size)].text
      }
    }
  }

  @new_value(reader)
}

// Nothing is drawn for a field that no step converts, or a seed's run would change.
fn Chaos.new_value(edit self, reader: Reader) -> Text {
  if reader.steps.is_empty() or @rng.chance(plain_value_chance) { return "value-{@edit_count}" }

  step = reader.steps[@rng.below(reader.steps.size)]
  is_older = reader.version < step.version
  match step.conversion {
    :map(mapping) => {
      pair = @rng.choice(mapping.pairs) else panic("a map has a pair")
      if is_older { pair.older } else { pair.newer }
    }
    :scale(_, older_places, newer_places) => {
      units = Integer.from_int(@rng.between(-999, 9999))
      Number { units, places: if is_older { older_places } else { newer_places } }.text()
    }
  }
}
