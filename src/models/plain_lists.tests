// A model of edits that don't overlap, in which each field is one plain list. It knows nothing of
// stamps, and of no steps but those that change values.
import random { Rng }
import ../node { Node }
import ../random_runs { mixed_cluster }
import ../requests { Request }
import ../samples { Catalog, drawn_catalog, pick, sample_values, shop_catalog }
import ../schema { Version }
import ./clients {
  content_of, delete_chances, join_late, keys, listed_keys, valid_request, written_texts,
}

data Entry { text: Text, version: Version }

// One field of one record, which every version sees at once.
type PlainList { meaning: Int, entries: List<Entry> = [] }

fn PlainList.texts(self, catalog: Catalog, version: Version) -> List<Text> {
  @entries.map(entry => catalog.reading(@meaning, entry.text, entry.version, version))
}

fn PlainList.apply(edit self, catalog: Catalog, version: Version, request: Request) {
  is_single = catalog.schema.field(version, request.field)?.shape == :single
  match request.operation {
    :set(text) if @entries.size > 0 => @overwrite(catalog, 0, Entry { text, version })
    :set(text) | :append(text) => @entries.push(Entry { text, version })
    :clear => if is_single and @entries.size > 0 { @entries.remove(0) } else { @entries.clear() }
    :replace(position, text) => @overwrite(catalog, position - 1, Entry { text, version })
    :remove(position) => @entries.remove(position - 1)
  }
}

// Writing back what's shown leaves the entry alone.
fn PlainList.overwrite(edit self, catalog: Catalog, at: Size, typed: Entry) {
  if @texts(catalog, typed.version)[at] != typed.text { @entries[at] = typed }
}

// The plain lists of every record, by its key and the field's meaning.
type PlainRecords { lists: Map<(Text, Int), PlainList> = Map(), deleted: Set<Text> = Set() }

fn PlainRecords.is_listed(self, key: Str) -> Bool {
  @lists.any((id, list) => id.0 == key and (list.entries.size > 0 or not @deleted.has(key)))
}

// A delete empties every list on the newest version. On an older one, it clears each of that
// version's fields that has been edited.
fn PlainRecords.delete(edit self, catalog: Catalog, version: Version, key: Str) {
  @deleted.add(key)
  if version == catalog.schema.version_count() {
    for id in @lists.keys().filter(id => id.0 == key) { @lists[id].entries.clear() }
    return
  }

  for field, meaning in catalog.meanings[version - 1] {
    if edit @lists.get((key, meaning)) is some(list) {
      list.apply(catalog, version, Request { record: key, field, operation: :clear })
    }
  }
}

fn PlainRecords.check(self, catalog: Catalog, node: Node) {
  expect listed_keys(node) == keys.filter(key => @is_listed(key))
  for key in keys {
    for field in catalog.schema.layout(node.version) {
      shown = content_of(node, key, field.name)
      if @lists.get((key, catalog.meaning_of(field.name, node.version))) is some(list) {
        texts = list.texts(catalog, node.version)
        expect shown is :values(_)
        expect written_texts(shown)
          == if field.shape is :single { texts.first_items(1) } else { texts }
      } else {
        expect shown == if field.default is some(text) { :default(text) } else { :values([]) }
      }
    }
  }
}

// Half the time, an edit that replaces a written value gives that value's text.
fn maybe_written_back(edit rng: Rng, node: Node, request: Request) -> Request {
  texts = written_texts(content_of(node, request.record, request.field))
  if texts.is_empty() or rng.chance(0.5) { return request }
  match request.operation {
    :set(_) => Request { ..request, operation: :set(texts[0]) }
    :replace(position, _) => Request {
      ..request,
      operation: :replace(position, texts[position - 1]),
    }
    else => request
  }
}

test "when edits don't overlap, each of the shop's fields behaves as one plain list" (seed: u32) {
  var rng = random.new(seed)
  compare_with_plain_lists(edit rng, shop_catalog())
}

test "when edits don't overlap, each field of any schema behaves as one plain list" (seed: u32) {
  var rng = random.new(seed)
  catalog = drawn_catalog(edit rng)
  compare_with_plain_lists(edit rng, catalog)
}

fn compare_with_plain_lists(edit rng: Rng, catalog: Catalog) {
  schema = catalog.schema
  var cluster = mixed_cluster(edit rng, schema), model = PlainRecords {}
  delete_chance = pick(edit rng, delete_chances)
  for _ in 0..40 {
    if rng.chance(0.05) {
      join_late(edit rng, edit cluster)
      _ = cluster.tick()
    }

    author = copy cluster.nodes[pick(edit rng, cluster.nodes.keys())]
    value = pick(edit rng, sample_values)
    drawn = valid_request(edit rng, author, value) else continue
    request = maybe_written_back(edit rng, author, drawn)
    _ = cluster.submit(author.name, request)
    _ = cluster.tick()

    meaning = catalog.meaning_of(request.field, author.version)
    edit edited = model.lists.get_or_insert((request.record, meaning), PlainList { meaning })
    edited.apply(catalog, author.version, request)

    for _, node in cluster.nodes { model.check(catalog, node) }

    if rng.chance(delete_chance) {
      deleter = copy cluster.nodes[pick(edit rng, cluster.nodes.keys())]
      key = pick(edit rng, keys)
      if model.is_listed(key) {
        _ = cluster.delete(deleter.name, schema.version_count(), key)
        model.delete(catalog, deleter.version, key)
      } else {
        expect cluster.delete(deleter.name, schema.version_count(), key) fails :no_such_record
      }

      _ = cluster.tick()
      for _, node in cluster.nodes { model.check(catalog, node) }
    }
  }
}
