// What clients do and see, for the tests that compare a cluster with a model.
import random { Rng }
import ../cluster { Cluster }
import ../node { Node }
import ../random_runs { any_version }
import ../requests { Operation, Request }
import ../samples { pick }
import ../view { Content }

const latecomers: List<Text> = ["annex", "yard"]  // Names break ties, so one is first and one last.
pub const keys: List<Text> = ["mug", "pen"]
pub const delete_chances: List<F64> = [0.0, 0.05, 0.3]

pub fn join_late(edit rng: Rng, edit cluster: Cluster) {
  name = pick(edit rng, latecomers)
  if not cluster.nodes.has(name) { cluster.join(name, any_version(edit rng, cluster.schema)) }
}

pub fn content_of(node: Node, key: Str, name: Str) -> Content {
  record = view.read_record(node.schema, node.version, key, node.journal.history(key))
  record.fields.first_where(field => field.name == name)?.content else panic("no such field")
}

pub fn listed_keys(node: Node) -> List<Text> { node.records().map(record => record.key) }

pub fn written_texts(content: Content) -> List<Text> {
  if content is :values(values) { values.map(value => value.text) } else { [] }
}

// Returns a request that fits the node's layout, so the node has to accept it, or none if that
// layout has no fields.
pub fn valid_request(edit rng: Rng, node: Node, value: Str) -> Request? {
  record = pick(edit rng, keys)
  field = try rng.choice(node.schema.layout(node.version))
  var operations: List<Operation> = [:clear, :set(value), :set(value)]
  if field.shape is :list {
    operations = [:clear, :append(value), :append(value), :append(value), :append(value)]
    if content_of(node, record, field.name) is :values(values) and values.size > 0 {
      position = 1 + rng.below(view.entries(values).size)
      operations.extend([:remove(position), :replace(position, value)])
    }
  }

  Request { record, field: field.name, operation: pick(edit rng, operations) }
}
