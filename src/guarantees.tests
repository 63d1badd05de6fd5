// Tries the rules of NOTES.md on whole clusters. The models here know nothing of stamps or steps.
import random { Rng }
import ./cluster { Cluster }
import ./network { Faults }
import ./requests { Operation }
import ./samples { shop }
import ./view { Content, ShownField }

const names: List<Text> = ["east", "north", "west"]
const keys: List<Text> = ["mug", "pen"]

// The shop's fields, whatever each version calls them.
type Meaning = product_name | tags | first_stock | currency | second_stock | second_title

table meaning_of(name: Str, version: Int) -> Meaning {
  "title"           | 5 => :second_title
  "title" or "name" | _ => :product_name
  "tag" or "tags"   | _ => :tags
  "stock"           | 5 => :second_stock
  "stock"           | _ => :first_stock
  _                 | _ => :currency
}

fn pick<T: Copy>(edit rng: Rng, items: [T]) -> T { items[rng.below(items.size)] }

fn mixed_cluster(edit rng: Rng) -> Cluster {
  var cluster = Cluster(shop(), rng.below(1_000_000))
  for name in names { cluster.join(name, 1 + rng.below(5)) }
  cluster
}

fn Node.content(self, version: Version, key: Str, name: Str) -> Content {
  record = view.read_record(shop(), version, key, @journal.history(key))
  record.fields.first_where(field => field.name == name)?.content else panic("no such field")
}

fn written_texts(content: Content) -> List<Text> {
  if content is :values(values) { values.map(value => value.text) } else { [] }
}

// Returns a request that fits the node's layout, so the node has to accept it.
fn valid_request(edit rng: Rng, node: Node, value: Str) -> Request {
  record = pick(edit rng, keys)
  field = pick(edit rng, shop().layout(node.version))
  var operations: List<Operation> = [:clear, :set(value), :set(value)]
  if field.shape is :list {
    operations = [:clear, :append(value), :append(value), :append(value), :append(value)]
    if node.content(node.version, record, field.name) is :values(values) and values.size > 0 {
      position = 1 + rng.below(view.entries(values).size)
      operations.extend([:remove(position), :replace(position, value)])
    }
  }

  Request { record, field: field.name, operation: pick(edit rng, operations) }
}

fn apply_to_list(edit list: List<Text>, operation: Operation, is_single: Bool) {
  match operation {
    :set(value) => if list.is_empty() { list.push(value) } else { list[0] = value }
    :clear => if is_single and list.size > 0 { list.remove(0) } else { list.clear() }
    :append(value) => list.push(value)
    :replace(position, value) => list[position - 1] = value
    :remove(position) => list.remove(position - 1)
  }
}

test "when edits don't overlap, each field behaves as one plain list" (seed: u32) {
  var rng = random.new(seed), lists = Map<(Text, Meaning), List<Text>>()
  var cluster = mixed_cluster(edit rng)
  for step in 0..40 {
    author = copy cluster.nodes[pick(edit rng, names)]
    request = valid_request(edit rng, author, "value {step % 4}")
    _ = cluster.submit(author.name, request)
    _ = cluster.tick()

    edit edited =
      lists.get_or_insert((request.record, meaning_of(request.field, author.version)), [])
    apply_to_list(
      edit edited,
      request.operation,
      cluster.schema.field(author.version, request.field)?.shape == :single,
    )

    for _, node in cluster.nodes {
      for field in cluster.schema.layout(node.version) {
        shown = node.content(node.version, request.record, field.name)
        if lists.get((request.record, meaning_of(field.name, node.version))) is some(list) {
          expect shown is :values(_)
          expect written_texts(shown)
            == if field.shape is :single { list.first_items(1) } else { list }
        } else {
          expect shown == if field.default is some(text) { :default(text) } else { :values([]) }
        }
      }
    }
  }
}

// What clients did. No two values are the same, and one only counts as erased if it was on the
// screen of the node that took an edit, and was gone from it afterward.
type Observations {
  written: Map<(Text, Meaning), List<Text>> = Map(),
  erased: Set<Text> = Set(),
  accepted: List<Write> = [],
}

fn Observations.submit(edit self, edit cluster: Cluster, name: Str, request: Request) {
  version = cluster.nodes[name].version
  before = written_texts(cluster.nodes[name].content(version, request.record, request.field))
  @accepted.push(cluster.submit(name, request))
  after = written_texts(cluster.nodes[name].content(version, request.record, request.field))
  @erased.extend(before.filter(text => not after.has(text)))

  edit written = @written.get_or_insert((request.record, meaning_of(request.field, version)), [])
  if request.operation is :set(value) | :append(value) | :replace(_, value) {
    expect after.has(value)
    written.push(value)
  }
}

fn Observations.check(self, version: Version, key: Str, field: ShownField) {
  shown = written_texts(field.content)
  written = @written.get((key, meaning_of(field.name, version))) else {
    expect shown == []
    return
  }

  kept = written.filter(text => not @erased.has(text))
  expect field.content is :values(_)
  match field.shape {
    :list => { expect shown.sorted() == kept.sorted() }
    :single => {
      expect shown.all(text => kept.has(text)) and shown.is_empty() == kept.is_empty()
    }
  }
}

fn disturb(edit rng: Rng, edit cluster: Cluster, name: Str) {
  current = cluster.nodes[name].version
  other: Version = 1 + rng.below(5)
  match rng.below(8) {
    0 => _ = cluster.crash(name)
    1 => cluster.network.partition([name])
    2 => cluster.network.heal()
    3 if other > current => cluster.upgrade(name, other)
    3 if other < current => cluster.roll_back(name, other)
    4 if other > current => {
      before = cluster.nodes[name].records(cluster.schema)
      cluster.upgrade(name, other)
      _ = cluster.crash(name)
      cluster.restart(name)
      cluster.roll_back(name, current)
      expect cluster.nodes[name].records(cluster.schema) == before
    }
    else => _ = cluster.tick()
  }
}

// Otherwise a value that was replaced could be shown again beside a later one.
fn has_no_gaps(node: Node) -> Bool {
  held = Set.of(node.journal.writes.map(write => write.stamp))
  node.journal.writes.all(write => write.replaces.all(stamp => held.has(stamp)))
}

test "whatever fails, nodes agree, and keep each value that nobody saw and erased" (seed: u32) {
  var rng = random.new(seed), seen = Observations {}
  var cluster = mixed_cluster(edit rng)
  cluster.network.faults = Faults {
    loss: rng.below(60),
    duplicate: rng.below(60),
    delay: rng.below(80),
  }

  for step in 0..120 {
    name = pick(edit rng, names)
    if not cluster.is_running(name) {
      cluster.restart(name)
    } else if rng.chance(0.5) {
      seen.submit(edit cluster, name, valid_request(edit rng, cluster.nodes[name], "value {step}"))
    } else {
      disturb(edit rng, edit cluster, name)
    }

    expect has_no_gaps(cluster.nodes[name])
  }

  // The network stays as unreliable as it was.
  cluster.network.heal()
  for name in names.filter(name => not cluster.is_running(name)) { cluster.restart(name) }
  while not cluster.is_settled() { _ = cluster.tick() }

  for _, node in cluster.nodes {
    expect node.journal.writes.sorted_by(write => write.stamp)
      == seen.accepted.sorted_by(write => write.stamp)
  }

  for version in 1..=5 {
    records = cluster.nodes["east"].journal.records(cluster.schema, version)
    for _, node in cluster.nodes {
      expect node.journal.records(cluster.schema, version) == records
    }

    for record in records {
      for field in record.fields { seen.check(version, record.key, field) }
    }
  }
}
