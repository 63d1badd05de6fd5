import random
import ./cluster { Cluster }
import ./random_runs { answer_to, for_random_actions, take_random_actions }
import ./requests { Operation }
import ./samples {
  Catalog, drawn_catalog, mapping, repriced_shop, request_for, scaling, schema_of, shop,
  shop_newest, shop_node, write_of,
}
import ./simulation

// A node that took edits in versions 1 and 3.
fn node_on(version: Version) -> Node {
  var node = shop_node("east", 1)
  _ = node.submit(request_for("mug", "tag", :set("home")))
  _ = node.submit(request_for("mug", "stock", :clear))
  node.deploy(3)
  _ = node.submit(request_for("mug", "tags", :append("gift")))
  _ = node.submit(request_for("mug", "tags", :replace(1, "kitchen")))
  _ = node.submit(request_for("mug", "currency", :set("EUR")))
  _ = node.submit(request_for("mug", "currency", :clear))
  node.deploy(version)
  node
}

test "a record's explanation gives each write's steps, and what became of it" {
  expect explain_record(node_on(1), "mug").join("\n") == """
    east@1 (v1) writes home to mug.tag
      erased by east@4
    east@2 (v1) marks mug.stock as empty
    east@3 (v3) appends gift to mug.tags
      v3 -> v2: tags is renamed to tag
      v3 -> v2: tag becomes a single value, which is the list's first entry
      kept, but hidden in this version
    east@4 (v3) writes kitchen to mug.tags, in place of east@1
      v3 -> v2: tags is renamed to tag
      v3 -> v2: tag becomes a single value, which is the list's first entry
      shown in tag
    east@5 (v3) writes EUR to mug.currency
      v2 -> v1: currency hasn't been added yet
      erased by east@6
    east@6 (v3) erases east@5 from mug.currency
      v2 -> v1: currency hasn't been added yet
    mug: title = (unset), tag = kitchen, stock = (unset)
    """
  expect explain_record(node_on(1), "pen") == ["the node has no edits to pen"]
}

test "a deleted record isn't listed, and its explanation ends by saying so" {
  var node = shop_node("east", 2)
  set = write_of(node.submit(request_for("blue mug", "name", :set("Mug"))))
  stamp = Stamp { time: 2, author: "west" }
  delete = Write { ..set, stamp, version: 1, kind: :delete, replaces: [set.stamp] }
  _ = node.receive(:missing([delete]))
  expect node.records() == []
  expect explain_record(node, "blue mug").join("\n") == """
    east@1 (v2) writes Mug to 'blue mug'.name
      erased by west@2
    west@2 (v1) deletes 'blue mug'
    'blue mug' is deleted
    """
}

test "a deploy's explanation covers every translated write, and the defaults in use" {
  var tally = Tally.new(), node = node_on(shop_newest)
  tally.catch_up(edit node)
  expect explain_deploy(shop(), tally, shop_newest).join("\n") == """
    tag has 1 edit from v1
      v2 -> v3: tag becomes a list, and the edit touches only one of its entries
      v2 -> v3: tag is renamed to tags
      v4 -> v5: tags becomes a single value, which is the list's first entry
    stock has 1 edit from v1
      v2 -> v3: stock gets the default 0, which gives way to any edit
      v3 -> v4: stock is removed
    tags has 2 edits from v3
      v4 -> v5: tags becomes a single value, which is the list's first entry
    currency has 2 edits from v3
      v3 -> v4: currency becomes a list, and the edit touches only one of its entries
    stock has no edits in 1 record, and shows its default unknown there
    """
}

test "a translation that changes nothing says so" {
  expect route_lines(shop(), "tag", 1, 2) == ["v1 -> v2: no step changes tag"]
  expect route_lines(shop(), "stock", 3, 1) == ["v3 -> v2: stock loses the default 0"]
}

test "a step that changes values is listed under the name that its field has there" {
  schema = schema_of([
    [:add("price", none)],
    [:convert("price", scaling("100", 2, 0)), :rename("price", "cents")],
    [:convert("cents", mapping([("0", "free")]))],
  ])
  expect route_lines(schema, "cents", 3, 1) == [
    "v3 -> v2: cents has its values mapped",
    "v2 -> v1: cents is renamed to price",
    "v2 -> v1: price has its values scaled",
  ]
}

test "an edit says how its value reads, if that's kept or converted and the reader has the field" {
  schema = repriced_shop()
  var node = Node("east", Frozen.of(schema), 1)
  typed = write_of(node.submit(request_for("mug", "price", :set("12.5"))))
  expect explain_write(schema, typed, 1).size == 1
  expect explain_write(schema, typed, 3).last() == "  12.5 from v1 reads as 125"
  expect explain_write(schema, typed, 4).last() == "  v3 -> v4: dimes is removed"

  node.deploy(2)
  var west = Node("west", node.schema, 1)
  rival = write_of(west.submit(request_for("mug", "price", :set("9"))))
  _ = node.receive(:missing([rival]))
  kept = write_of(node.submit(request_for("mug", "cents", :set("1250"))))
  expect explain_write(schema, kept, 1).last() == "  12.5 from v1 reads as 12.5"
  expect explain_write(schema, kept, 2).last() == "  12.5 from v1 reads as 1250"
  expect explain_write(schema, kept, 4).last() == "  v3 -> v4: dimes is removed"

  cleared = write_of(node.submit(request_for("mug", "cents", :clear)))
  expect explain_write(schema, cleared, 1).last() == "  v2 -> v1: price has its values scaled"
}

test "an edit that cleared a whole list isn't said to touch only one entry" {
  schema = schema_of([[:add("tags", none), :wrap("tags")], [:unwrap("tags")], [:wrap("tags")]])
  var node = Node("east", Frozen.of(schema), 1)
  for operation in [Operation.append("home"), Operation.append("gift")] {
    _ = node.submit(request_for("mug", "tags", operation))
  }

  write = write_of(node.submit(request_for("mug", "tags", :clear)))
  expect explain_write(schema, write, 3).join("\n") == """
    east@3 (v1) erases east@1 and east@2 from mug.tags
      v1 -> v2: tags becomes a single value, which is the list's first entry
      v2 -> v3: tags becomes a list again, with all of its entries
    """
}

// Returns a cluster that has taken some random actions.
fn stirred(schema: Schema, seed: u32) -> Cluster {
  var cluster = Cluster(schema, seed)
  cluster.join("old", 1)
  cluster.join("new", schema.version_count())
  take_random_actions(edit cluster, seed, 150)
  cluster
}

// Follows an explanation as its reader would. Each sentence has to be true of the edit, and
// together they have to lead to the field that `version` has for it.
fn check_explanation(catalog: Catalog, held: [Write], write: Write, version: Version) {
  erased = held.filter(other => write.replaces.has(other.stamp))
  touched_entries = (erased + [write]).filter_map(other => other.value()?.entry)
  :field(edited, value) = write.kind else panic("random actions make no deletes")
  var field = catalog.schema.field(write.version, edited)
  var lines = explain_write(catalog.schema, write, version), conversion_count = 0
  reading = if lines[lines.size - 1].contains(" reads as ") { lines.pop() } else { none }
  for line in lines[1..] {
    edit followed = field else panic("the field is already gone")
    (_, some(sentence)) = line.cut_text(": ") else panic("the line names no versions")
    if sentence == "no step changes {followed.name}" { continue }

    change = sentence.strip_prefix("{followed.name} ") else panic("that's another field")
    if change.contains("only one") { expect Set.of(touched_entries).size <= 1 }
    if change.strip_prefix("is renamed to ") is some(name) {
      followed.name = name
    } else if change.starts_with("becomes a list") {
      expect replace(edit followed.shape, :list) == :single
    } else if change.starts_with("becomes a single value") {
      expect replace(edit followed.shape, :single) == :list
    } else if change is "is removed" | "hasn't been added yet" {
      field = none
    } else if change is "has its values mapped" | "has its values scaled" {
      conversion_count += 1
    } else {
      expect change.starts_with("gets the default") or change.starts_with("loses the default")
    }
  }

  meaning = catalog.meaning_of(edited, write.version)
  expected = catalog.schema.layout(version)
    .first_where(other => catalog.meaning_of(other.name, version) == meaning)
  expect field?.name == expected?.name and field?.shape == expected?.shape
  expect conversion_count == catalog.changes_between(meaning, write.version, version).size

  if field is not none
      and value is some(typed)
      and (typed.kept is not none or conversion_count > 0) {
    text = typed.kept?.text else typed.text
    from = typed.kept?.version else write.version
    shown = catalog.reading(meaning, text, from, version)
    expect reading == "  {quoted(text)} from v{from} reads as {quoted(shown)}"
  } else {
    expect reading is none
  }
}

test "on any schema, what's said of an edit's translation is true" (seed: u32) {
  var rng = random.new(seed)
  for _ in 0..5 {
    catalog = drawn_catalog(edit rng)
    held = copy stirred(catalog.schema, seed).nodes["old"].journal.writes
    for write in held {
      for version in 1..=catalog.schema.version_count() {
        check_explanation(catalog, held, write, version)
      }
    }
  }
}

// What a deploy's explanation has to say, from reading all of the node's writes and records.
fn counted_afresh(node: Node) -> List<Text> {
  var lines = List<Text>()
  translated = node.journal.writes.filter(write => write.version != node.version)
  edits = translated.filter_map(write => {
    if write.kind is :field(name, _) { (write.version, name) } else { none }
  })

  for (version, name), writes in edits.group_by(route => route) {
    lines.push("{name} has {writes.size.with_noun("edit", "edits")} from v{version}")
  }

  records = node.records()
  for at, field in node.schema.layout(node.version) {
    count = records.count(record => record.fields[at].content is :default(_))
    if field.default is some(default) and count > 0 {
      lines.push(default_text(field.name, default, count))
    }
  }

  lines
}

test "each deploy's counts are those of the node's records, whatever came before" (seed: u32) {
  delete_chance = each(0.0, 0.3)
  var rng = random.new(seed)
  schema = if rng.chance(0.5) { shop() } else { drawn_catalog(edit rng).schema }
  var cluster = stirred(schema, seed)
  later_seed = rng.below(1_000_000)
  for_random_actions(edit cluster, later_seed, 200, (edit running, action) => {
    lines = answer_to(edit running, action)

    // Random actions go on to edit the records that are deleted here.
    if action is :at(name, :submit(request)) and rng.chance(delete_chance) {
      _ = simulation.perform(
        edit running,
        :at(name, :delete(request.record, schema.version_count())),
      )
    }

    if action is :at(name, :upgrade(_) | :roll_back(_)) {
      expect lines.filter(line => not line.starts_with(" ")) == counted_afresh(running.nodes[name])
    }
  })
}
