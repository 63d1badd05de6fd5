// A model of edits under random faults, made of what clients saw. It knows no steps, and uses a
// stamp only to tell one edit from another.
import random { Rng }
import ../cluster { Cluster }
import ../network { Faults }
import ../node { Node }
import ../random_runs { any_version, mixed_cluster }
import ../requests { Operation, Request }
import ../samples { Catalog, drawn_catalog, pick, shop_catalog, write_of }
import ../schema { Version }
import ../view { Record, ShownField }
import ../writes { Stamp, Write }
import ./clients {
  content_of, delete_chances, join_late, keys, listed_keys, valid_request, written_texts,
}

const write_back_chances: List<F64> = [0.0, 0.1, 0.5]

// What clients did. No two values are the same, and one only counts as erased if it was on the
// screen of the node that took an edit, and was gone from it afterward, or if a delete took it.
type Observations {
  catalog: Catalog,
  written: Map<(Text, Int), List<Text>> = Map(),
  erased: Set<Text> = Set(),
  accepted: List<Write> = [],
  // What was on the screen of the node that took each delete, or on the newest version, all it
  // held.
  deleted: Map<Stamp, List<Text>> = Map(),
}

fn Observations.submit(edit self, edit cluster: Cluster, name: Str, request: Request) {
  version = cluster.nodes[name].version
  before = written_texts(content_of(cluster.nodes[name], request.record, request.field))
  @accepted.push(write_of(cluster.submit(name, request)))
  after = written_texts(content_of(cluster.nodes[name], request.record, request.field))
  @erased.extend(before.filter(text => not after.has(text)))

  edit written =
    @written.get_or_insert((request.record, @catalog.meaning_of(request.field, version)), [])
  if request.operation is :set(value) | :append(value) | :replace(_, value) {
    expect after.has(value)
    written.push(value)
  }
}

// A client saves a value that it has just read. That writes and erases nothing, so the model
// doesn't note it, and whatever the other nodes do has to end as if it hadn't happened.
fn Observations.write_back(edit self, edit rng: Rng, edit cluster: Cluster, name: Str) {
  var requests = List<Request>()
  for record in cluster.nodes[name].records() {
    for field in record.fields {
      :values(values) = field.content else continue
      for at, entry in view.entries(values) {
        [only] = entry else continue
        operation: Operation = if field.shape is :single {
          :set(only.text)
        } else {
          :replace(at + 1, only.text)
        }

        requests.push(Request { record: record.key, field: field.name, operation })
      }
    }
  }

  request = rng.choice(requests) else return
  expect cluster.submit(name, request) is :write_back
}

fn Node.texts_in(self, version: Version, key: Str) -> List<Text> {
  record = view.read_record(@schema, version, key, @journal.history(key))
  record.fields.flat_map(field => written_texts(field.content))
}

fn Node.records_but(self, key: Str) -> List<List<Record>> {
  List.filled_by(@schema.version_count(), at => {
    @journal.records(@schema, at + 1).filter(record => record.key != key)
  })
}

fn Observations.delete(edit self, edit cluster: Cluster, name: Str, key: Str) {
  before = copy cluster.nodes[name]
  newest = cluster.schema.version_count()
  write = cluster.delete(name, newest, key).write
  expect cluster.nodes[name].records_but(key) == before.records_but(key)

  gone = if before.version < newest {
    before.texts_in(before.version, key)
  } else {
    before.journal.history(key).filter_map(held => held.value()?.text)
  }

  @accepted.push(write)
  @erased.extend(gone)
  @deleted[write.stamp] = gone
}

// No version shows a value that was erased by a delete that the node holds.
fn Observations.check_deletes(self, node: Node) {
  gone = node.journal.writes.flat_map(write => @deleted.get(write.stamp) else [])
  if gone.is_empty() { return }
  for version in 1..=@catalog.schema.version_count() {
    for key in keys {
      expect node.texts_in(version, key).all(text => not gone.has(text))
    }
  }
}

fn Observations.is_listed(self, key: Str) -> Bool {
  is_deleted = @accepted.any(write => write.record == key and @deleted.has(write.stamp))
  @written.any(
    (id, texts) => id.0 == key and (not is_deleted or texts.any(text => not @erased.has(text)))
  )
}

fn Observations.check(self, version: Version, key: Str, field: ShownField) {
  shown = written_texts(field.content)
  written = @written.get((key, @catalog.meaning_of(field.name, version))) else {
    default = @catalog.schema.field(version, field.name)?.default
    expect field.content == if default is some(text) { :default(text) } else { :values([]) }
    return
  }

  kept = written.filter(text => not @erased.has(text))
  expect field.content is :values(_)
  if field.shape is :single and @catalog.is_ever_a_list(field.name, version) {
    expect shown.all(text => kept.has(text)) and shown.is_empty() == kept.is_empty()
  } else {
    expect shown.sorted() == kept.sorted()
  }
}

fn disturb(edit rng: Rng, edit cluster: Cluster, name: Str) {
  current = cluster.nodes[name].version
  other = any_version(edit rng, cluster.schema)
  match rng.below(8) {
    0 => _ = cluster.crash(name)
    1 => cluster.partition([name])
    2 => cluster.heal()
    3 if other > current => cluster.upgrade(name, other)
    3 if other < current => cluster.roll_back(name, other)
    4 if other > current => {
      before = cluster.nodes[name].records()
      cluster.upgrade(name, other)
      _ = cluster.crash(name)
      cluster.restart(name)
      cluster.roll_back(name, current)
      expect cluster.nodes[name].records() == before
    }
    else => _ = cluster.tick()
  }
}

// Otherwise a value that was replaced could be shown again beside a later one.
fn has_no_gaps(node: Node) -> Bool {
  held = Set.of(node.journal.writes.map(write => write.stamp))
  node.journal.writes.all(write => write.replaces.all(stamp => held.has(stamp)))
}

test "whatever fails, the shop's nodes agree, and keep each value that nobody erased" (seed: u32) {
  var rng = random.new(seed)
  compare_with_observations(edit rng, shop_catalog())
}

test "whatever fails, nodes agree on any schema, and keep each value that nobody erased" (
  seed: u32,
) {
  var rng = random.new(seed)
  catalog = drawn_catalog(edit rng)
  compare_with_observations(edit rng, catalog)
}

fn compare_with_observations(edit rng: Rng, catalog: Catalog) {
  schema = catalog.schema
  var cluster = mixed_cluster(edit rng, schema), seen = Observations { catalog }
  cluster.set_faults(Faults { loss: rng.below(60), duplicate: rng.below(60), delay: rng.below(80) })
  delete_chance = pick(edit rng, delete_chances)
  write_back_chance = pick(edit rng, write_back_chances)

  for step in 0..120 {
    // A node that joins late may take edits before it has heard of any others.
    if rng.chance(0.02) { join_late(edit rng, edit cluster) }
    name = pick(edit rng, cluster.nodes.keys())
    if not cluster.is_running(name) {
      cluster.restart(name)
    } else if rng.chance(0.5)
        and valid_request(edit rng, cluster.nodes[name], "value {step}") is some(request) {
      seen.submit(edit cluster, name, request)
    } else {
      disturb(edit rng, edit cluster, name)
    }

    if cluster.is_running(name)
        and rng.chance(delete_chance)
        and rng.choice(listed_keys(cluster.nodes[name])) is some(key) {
      seen.delete(edit cluster, name, key)
    }

    if cluster.is_running(name) and rng.chance(write_back_chance) {
      seen.write_back(edit rng, edit cluster, name)
    }

    expect has_no_gaps(cluster.nodes[name])
    seen.check_deletes(cluster.nodes[name])
  }

  // The network stays as unreliable as it was.
  cluster.heal()
  for name in cluster.nodes.keys().filter(name => not cluster.is_running(name)) {
    cluster.restart(name)
  }

  while not cluster.is_settled() { _ = cluster.tick() }

  for _, node in cluster.nodes {
    expect node.journal.writes.sorted_by(write => write.stamp)
      == seen.accepted.sorted_by(write => write.stamp)
  }

  for version in 1..=schema.version_count() {
    records = cluster.nodes["east"].journal.records(schema, version)
    for _, node in cluster.nodes { expect node.journal.records(schema, version) == records }

    expect records.map(record => record.key) == keys.filter(key => seen.is_listed(key))
    for record in records {
      expect record.fields.map(field => field.name).sorted()
        == catalog.meanings[version - 1].keys().sorted()
      for field in record.fields { seen.check(version, record.key, field) }
    }
  }
}
