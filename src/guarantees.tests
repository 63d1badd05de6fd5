// Tries the rules of NOTES.md on whole clusters. The models here know nothing of stamps, and of no
// steps but those that change values.
import random { Rng }
import ./cluster { Cluster }
import ./display
import ./network { Faults }
import ./random_runs { answer_to, any_version, for_random_actions, mixed_cluster }
import ./requests { Operation }
import ./samples { Catalog, drawn_catalog, pick, sample_values, shop_catalog, write_of }
import ./view { Content, Record, ShownField }

const latecomers: List<Text> = ["annex", "yard"]  // Names break ties, so one is first and one last.
const keys: List<Text> = ["mug", "pen"]
const delete_chances: List<F64> = [0.0, 0.05, 0.3]
const write_back_chances: List<F64> = [0.0, 0.1, 0.5]

fn join_late(edit rng: Rng, edit cluster: Cluster) {
  name = pick(edit rng, latecomers)
  if not cluster.nodes.has(name) { cluster.join(name, any_version(edit rng, cluster.schema)) }
}

fn Node.content(self, key: Str, name: Str) -> Content {
  record = view.read_record(@schema, @version, key, @journal.history(key))
  record.fields.first_where(field => field.name == name)?.content else panic("no such field")
}

fn Node.listed_keys(self) -> List<Text> { @records().map(record => record.key) }

fn written_texts(content: Content) -> List<Text> {
  if content is :values(values) { values.map(value => value.text) } else { [] }
}

// Returns a request that fits the node's layout, so the node has to accept it, or none if that
// layout has no fields.
fn valid_request(edit rng: Rng, node: Node, value: Str) -> Request? {
  record = pick(edit rng, keys)
  field = try rng.choice(node.schema.layout(node.version))
  var operations: List<Operation> = [:clear, :set(value), :set(value)]
  if field.shape is :list {
    operations = [:clear, :append(value), :append(value), :append(value), :append(value)]
    if node.content(record, field.name) is :values(values) and values.size > 0 {
      position = 1 + rng.below(view.entries(values).size)
      operations.extend([:remove(position), :replace(position, value)])
    }
  }

  Request { record, field: field.name, operation: pick(edit rng, operations) }
}

data Entry { text: Text, version: Version }

// One field of one record, which every version sees at once.
type PlainList { meaning: Int, entries: List<Entry> = [] }

fn PlainList.texts(self, catalog: Catalog, version: Version) -> List<Text> {
  @entries.map(entry => catalog.reading(@meaning, entry.text, entry.version, version))
}

fn PlainList.apply(edit self, catalog: Catalog, version: Version, request: Request) {
  is_single = catalog.schema.field(version, request.field)?.shape == :single
  match request.operation {
    :set(text) if @entries.size > 0 => @overwrite(catalog, 0, Entry { text, version })
    :set(text) | :append(text) => @entries.push(Entry { text, version })
    :clear => if is_single and @entries.size > 0 { @entries.remove(0) } else { @entries.clear() }
    :replace(position, text) => @overwrite(catalog, position - 1, Entry { text, version })
    :remove(position) => @entries.remove(position - 1)
  }
}

// Writing back what's shown leaves the entry alone.
fn PlainList.overwrite(edit self, catalog: Catalog, at: Size, typed: Entry) {
  if @texts(catalog, typed.version)[at] != typed.text { @entries[at] = typed }
}

// The plain lists of every record, by its key and the field's meaning.
type PlainRecords { lists: Map<(Text, Int), PlainList> = Map(), deleted: Set<Text> = Set() }

fn PlainRecords.is_listed(self, key: Str) -> Bool {
  @lists.any((id, list) => id.0 == key and (list.entries.size > 0 or not @deleted.has(key)))
}

// A delete empties every list on the newest version. On an older one, it clears each of that
// version's fields that has been edited.
fn PlainRecords.delete(edit self, catalog: Catalog, version: Version, key: Str) {
  @deleted.add(key)
  if version == catalog.schema.version_count() {
    for id in @lists.keys().filter(id => id.0 == key) { @lists[id].entries.clear() }
    return
  }

  for field, meaning in catalog.meanings[version - 1] {
    if edit @lists.get((key, meaning)) is some(list) {
      list.apply(catalog, version, Request { record: key, field, operation: :clear })
    }
  }
}

fn PlainRecords.check(self, catalog: Catalog, node: Node) {
  expect node.listed_keys() == keys.filter(key => @is_listed(key))
  for key in keys {
    for field in catalog.schema.layout(node.version) {
      shown = node.content(key, field.name)
      if @lists.get((key, catalog.meaning_of(field.name, node.version))) is some(list) {
        texts = list.texts(catalog, node.version)
        expect shown is :values(_)
        expect written_texts(shown)
          == if field.shape is :single { texts.first_items(1) } else { texts }
      } else {
        expect shown == if field.default is some(text) { :default(text) } else { :values([]) }
      }
    }
  }
}

// Half the time, an edit that replaces a written value gives that value's text.
fn maybe_written_back(edit rng: Rng, node: Node, request: Request) -> Request {
  texts = written_texts(node.content(request.record, request.field))
  if texts.is_empty() or rng.chance(0.5) { return request }
  match request.operation {
    :set(_) => Request { ..request, operation: :set(texts[0]) }
    :replace(position, _) => Request {
      ..request,
      operation: :replace(position, texts[position - 1]),
    }
    else => request
  }
}

test "when edits don't overlap, each of the shop's fields behaves as one plain list" (seed: u32) {
  var rng = random.new(seed)
  compare_with_plain_lists(edit rng, shop_catalog())
}

test "when edits don't overlap, each field of any schema behaves as one plain list" (seed: u32) {
  var rng = random.new(seed)
  catalog = drawn_catalog(edit rng)
  compare_with_plain_lists(edit rng, catalog)
}

fn compare_with_plain_lists(edit rng: Rng, catalog: Catalog) {
  schema = catalog.schema
  var cluster = mixed_cluster(edit rng, schema), model = PlainRecords {}
  delete_chance = pick(edit rng, delete_chances)
  for _ in 0..40 {
    if rng.chance(0.05) {
      join_late(edit rng, edit cluster)
      _ = cluster.tick()
    }

    author = copy cluster.nodes[pick(edit rng, cluster.nodes.keys())]
    value = pick(edit rng, sample_values)
    drawn = valid_request(edit rng, author, value) else continue
    request = maybe_written_back(edit rng, author, drawn)
    _ = cluster.submit(author.name, request)
    _ = cluster.tick()

    meaning = catalog.meaning_of(request.field, author.version)
    edit edited = model.lists.get_or_insert((request.record, meaning), PlainList { meaning })
    edited.apply(catalog, author.version, request)

    for _, node in cluster.nodes { model.check(catalog, node) }

    if rng.chance(delete_chance) {
      deleter = copy cluster.nodes[pick(edit rng, cluster.nodes.keys())]
      key = pick(edit rng, keys)
      if model.is_listed(key) {
        _ = cluster.delete(deleter.name, schema.version_count(), key)
        model.delete(catalog, deleter.version, key)
      } else {
        expect cluster.delete(deleter.name, schema.version_count(), key) fails :no_such_record
      }

      _ = cluster.tick()
      for _, node in cluster.nodes { model.check(catalog, node) }
    }
  }
}

// What clients did. No two values are the same, and one only counts as erased if it was on the
// screen of the node that took an edit, and was gone from it afterward, or if a delete took it.
type Observations {
  catalog: Catalog,
  written: Map<(Text, Int), List<Text>> = Map(),
  erased: Set<Text> = Set(),
  accepted: List<Write> = [],
  // What was on the screen of the node that took each delete, or on the newest version, all it
  // held.
  deleted: Map<Stamp, List<Text>> = Map(),
}

fn Observations.submit(edit self, edit cluster: Cluster, name: Str, request: Request) {
  version = cluster.nodes[name].version
  before = written_texts(cluster.nodes[name].content(request.record, request.field))
  @accepted.push(write_of(cluster.submit(name, request)))
  after = written_texts(cluster.nodes[name].content(request.record, request.field))
  @erased.extend(before.filter(text => not after.has(text)))

  edit written =
    @written.get_or_insert((request.record, @catalog.meaning_of(request.field, version)), [])
  if request.operation is :set(value) | :append(value) | :replace(_, value) {
    expect after.has(value)
    written.push(value)
  }
}

// A client saves a value that it has just read. That writes and erases nothing, so the model
// doesn't note it, and whatever the other nodes do has to end as if it hadn't happened.
fn Observations.write_back(edit self, edit rng: Rng, edit cluster: Cluster, name: Str) {
  var requests = List<Request>()
  for record in cluster.nodes[name].records() {
    for field in record.fields {
      :values(values) = field.content else continue
      for at, entry in view.entries(values) {
        [only] = entry else continue
        operation: Operation = if field.shape is :single {
          :set(only.text)
        } else {
          :replace(at + 1, only.text)
        }

        requests.push(Request { record: record.key, field: field.name, operation })
      }
    }
  }

  request = rng.choice(requests) else return
  expect cluster.submit(name, request) is :write_back
}

fn Node.texts_in(self, version: Version, key: Str) -> List<Text> {
  record = view.read_record(@schema, version, key, @journal.history(key))
  record.fields.flat_map(field => written_texts(field.content))
}

fn Node.records_but(self, key: Str) -> List<List<Record>> {
  List.filled_by(@schema.version_count(), at => {
    @journal.records(@schema, at + 1).filter(record => record.key != key)
  })
}

fn Observations.delete(edit self, edit cluster: Cluster, name: Str, key: Str) {
  before = copy cluster.nodes[name]
  newest = cluster.schema.version_count()
  write = cluster.delete(name, newest, key).write
  expect cluster.nodes[name].records_but(key) == before.records_but(key)

  gone = if before.version < newest {
    before.texts_in(before.version, key)
  } else {
    before.journal.history(key).filter_map(held => held.value()?.text)
  }

  @accepted.push(write)
  @erased.extend(gone)
  @deleted[write.stamp] = gone
}

// No version shows a value that was erased by a delete that the node holds.
fn Observations.check_deletes(self, node: Node) {
  gone = node.journal.writes.flat_map(write => @deleted.get(write.stamp) else [])
  if gone.is_empty() { return }
  for version in 1..=@catalog.schema.version_count() {
    for key in keys {
      expect node.texts_in(version, key).all(text => not gone.has(text))
    }
  }
}

fn Observations.is_listed(self, key: Str) -> Bool {
  is_deleted = @accepted.any(write => write.record == key and @deleted.has(write.stamp))
  @written.any(
    (id, texts) => id.0 == key and (not is_deleted or texts.any(text => not @erased.has(text)))
  )
}

fn Observations.check(self, version: Version, key: Str, field: ShownField) {
  shown = written_texts(field.content)
  written = @written.get((key, @catalog.meaning_of(field.name, version))) else {
    default = @catalog.schema.field(version, field.name)?.default
    expect field.content == if default is some(text) { :default(text) } else { :values([]) }
    return
  }

  kept = written.filter(text => not @erased.has(text))
  expect field.content is :values(_)
  if field.shape is :single and @catalog.is_ever_a_list(field.name, version) {
    expect shown.all(text => kept.has(text)) and shown.is_empty() == kept.is_empty()
  } else {
    expect shown.sorted() == kept.sorted()
  }
}

fn disturb(edit rng: Rng, edit cluster: Cluster, name: Str) {
  current = cluster.nodes[name].version
  other = any_version(edit rng, cluster.schema)
  match rng.below(8) {
    0 => _ = cluster.crash(name)
    1 => cluster.partition([name])
    2 => cluster.heal()
    3 if other > current => cluster.upgrade(name, other)
    3 if other < current => cluster.roll_back(name, other)
    4 if other > current => {
      before = cluster.nodes[name].records()
      cluster.upgrade(name, other)
      _ = cluster.crash(name)
      cluster.restart(name)
      cluster.roll_back(name, current)
      expect cluster.nodes[name].records() == before
    }
    else => _ = cluster.tick()
  }
}

// Otherwise a value that was replaced could be shown again beside a later one.
fn has_no_gaps(node: Node) -> Bool {
  held = Set.of(node.journal.writes.map(write => write.stamp))
  node.journal.writes.all(write => write.replaces.all(stamp => held.has(stamp)))
}

test "whatever fails, the shop's nodes agree, and keep each value that nobody erased" (seed: u32) {
  var rng = random.new(seed)
  compare_with_observations(edit rng, shop_catalog())
}

test "whatever fails, nodes agree on any schema, and keep each value that nobody erased" (
  seed: u32,
) {
  var rng = random.new(seed)
  catalog = drawn_catalog(edit rng)
  compare_with_observations(edit rng, catalog)
}

fn compare_with_observations(edit rng: Rng, catalog: Catalog) {
  schema = catalog.schema
  var cluster = mixed_cluster(edit rng, schema), seen = Observations { catalog }
  cluster.set_faults(Faults { loss: rng.below(60), duplicate: rng.below(60), delay: rng.below(80) })
  delete_chance = pick(edit rng, delete_chances)
  write_back_chance = pick(edit rng, write_back_chances)

  for step in 0..120 {
    // A node that joins late may take edits before it has heard of any others.
    if rng.chance(0.02) { join_late(edit rng, edit cluster) }
    name = pick(edit rng, cluster.nodes.keys())
    if not cluster.is_running(name) {
      cluster.restart(name)
    } else if rng.chance(0.5)
        and valid_request(edit rng, cluster.nodes[name], "value {step}") is some(request) {
      seen.submit(edit cluster, name, request)
    } else {
      disturb(edit rng, edit cluster, name)
    }

    if cluster.is_running(name)
        and rng.chance(delete_chance)
        and rng.choice(cluster.nodes[name].listed_keys()) is some(key) {
      seen.delete(edit cluster, name, key)
    }

    if cluster.is_running(name) and rng.chance(write_back_chance) {
      seen.write_back(edit rng, edit cluster, name)
    }

    expect has_no_gaps(cluster.nodes[name])
    seen.check_deletes(cluster.nodes[name])
  }

  // The network stays as unreliable as it was.
  cluster.heal()
  for name in cluster.nodes.keys().filter(name => not cluster.is_running(name)) {
    cluster.restart(name)
  }

  while not cluster.is_settled() { _ = cluster.tick() }

  for _, node in cluster.nodes {
    expect node.journal.writes.sorted_by(write => write.stamp)
      == seen.accepted.sorted_by(write => write.stamp)
  }

  for version in 1..=schema.version_count() {
    records = cluster.nodes["east"].journal.records(schema, version)
    for _, node in cluster.nodes { expect node.journal.records(schema, version) == records }

    expect records.map(record => record.key) == keys.filter(key => seen.is_listed(key))
    for record in records {
      expect record.fields.map(field => field.name).sorted()
        == catalog.meanings[version - 1].keys().sorted()
      for field in record.fields { seen.check(version, record.key, field) }
    }
  }
}

// The text of a record in each version, from the writes that one node holds.
fn Node.in_every_version(self, key: Str) -> List<Text> {
  List.filled_by(@schema.version_count(), at => {
    display.record_text(view.read_record(@schema, at + 1, key, @journal.history(key)))
  })
}

fn Node.is_write_back(self, request: Request) -> Bool {
  :values(values) = @content(request.record, request.field) else return false
  (position, text) = match request.operation {
    :set(text) => (1, text)
    :replace(position, text) => (position, text)
    else => return false
  }

  view.entries(values).get(position - 1) is some([only]) and only.text == text
}

test "whatever fails, writing back changes no version, and each shows what was typed in it" (
  seed: u32,
) {
  var rng = random.new(seed)
  schema = drawn_catalog(edit rng).schema
  var cluster = mixed_cluster(edit rng, schema)
  for_random_actions(edit cluster, seed, 300, (edit running, action) => {
    if action is :at(name, :submit(request)) and running.nodes[name].is_write_back(request) {
      before = running.nodes[name].in_every_version(request.record)
      expect running.submit(name, request) is :write_back
      expect running.nodes[name].in_every_version(request.record) == before
    } else {
      _ = answer_to(edit running, action)
    }
  })

  _ = simulation.finish(edit cluster)
  journal = cluster.nodes["east"].journal
  by_stamp = Map.of(journal.writes, write => (write.stamp, write))
  for version in 1..=schema.version_count() {
    for field in journal.records(schema, version).flat_map(record => record.fields) {
      :values(values) = field.content else continue
      for value in values {
        write = by_stamp[value.stamp]
        if write.version == version { expect value.text == write.value()?.text }
      }
    }
  }
}

// The stamps of the record's values that no edit has erased.
fn Node.unerased(self, key: Str) -> List<Stamp> {
  history = @journal.history(key)
  history
    .filter(
      write => write.value() is not none
        and history.all(other => not other.replaces.has(write.stamp))
    )
    .map(write => write.stamp)
}

fn Node.shown_stamps(self, key: Str) -> List<Stamp> {
  @schema.layout(@version).flat_map(field => {
    :values(values) = @content(key, field.name) else return []
    values.map(value => value.stamp)
  })
}

test "whatever fails, a delete unlists its record, or is an old node's and counts what it spares" (
  seed: u32,
) {
  var rng = random.new(seed)
  schema = if rng.chance(0.5) { shop_catalog().schema } else { drawn_catalog(edit rng).schema }
  var cluster = mixed_cluster(edit rng, schema)
  for_random_actions(edit cluster, seed, 300, (edit running, action) => {
    _ = answer_to(edit running, action)
    :at(name, :submit(request)) = action else return
    key = request.record
    before = copy running.nodes[name]
    if rng.chance(0.8) or not before.listed_keys().has(key) { return }

    shown = before.shown_stamps(key)
    is_old = before.version < schema.version_count()
    spared = before.unerased(key).filter(stamp => is_old and not shown.has(stamp))
    answer = answer_to(edit running, :at(name, :delete(key, schema.version_count())))
    expect running.nodes[name].listed_keys().has(key) == (spared.size > 0)
    expect running.nodes[name].unerased(key) == spared

    saved = "saved as {name}@{before.journal.latest_time + 1}"
    warning = match spared.size {
      0 => ""
      1 => ", sparing 1 value that v{before.version} didn't show"
      else => ", sparing {spared.size} values that v{before.version} didn't show"
    }

    expect answer == [saved + warning]
  })
}
