// Tries the rules on write-backs, typed values and deletes in random runs. The tests in models/ try
// the others.
import random
import ./display
import ./models/clients { content_of, listed_keys }
import ./random_runs { answer_to, for_random_actions, mixed_cluster }
import ./samples { drawn_catalog, shop_catalog }

// The text of a record in each version, from the writes that one node holds.
fn Node.in_every_version(self, key: Str) -> List<Text> {
  List.filled_by(@schema.version_count(), at => {
    display.record_text(view.read_record(@schema, at + 1, key, @journal.history(key)))
  })
}

fn Node.is_write_back(self, request: Request) -> Bool {
  :values(values) = content_of(self, request.record, request.field) else return false
  (position, text) = match request.operation {
    :set(text) => (1, text)
    :replace(position, text) => (position, text)
    else => return false
  }

  view.entries(values).get(position - 1) is some([only]) and only.text == text
}

// Rules 7 and 8.
test "whatever fails, writing back changes no version, and each shows what was typed in it" (
  seed: u32,
) {
  var rng = random.new(seed)
  schema = drawn_catalog(edit rng).schema
  var cluster = mixed_cluster(edit rng, schema)
  for_random_actions(edit cluster, seed, 300, (edit running, action) => {
    if action is :at(name, :submit(request)) and running.nodes[name].is_write_back(request) {
      before = running.nodes[name].in_every_version(request.record)
      expect running.submit(name, request) is :write_back
      expect running.nodes[name].in_every_version(request.record) == before
    } else {
      _ = answer_to(edit running, action)
    }
  })

  _ = simulation.finish(edit cluster)
  journal = cluster.nodes["east"].journal
  by_stamp = Map.of(journal.writes, write => (write.stamp, write))
  for version in 1..=schema.version_count() {
    for field in journal.records(schema, version).flat_map(record => record.fields) {
      :values(values) = field.content else continue
      for value in values {
        write = by_stamp[value.stamp]
        if write.version == version { expect value.text == write.value()?.text }
      }
    }
  }
}

// The stamps of the record's values that no edit has erased.
fn Node.unerased(self, key: Str) -> List<Stamp> {
  history = @journal.history(key)
  history
    .filter(
      write => write.value() is not none
        and history.all(other => not other.replaces.has(write.stamp))
    )
    .map(write => write.stamp)
}

fn Node.shown_stamps(self, key: Str) -> List<Stamp> {
  @schema.layout(@version).flat_map(field => {
    :values(values) = content_of(self, key, field.name) else return []
    values.map(value => value.stamp)
  })
}

// Rules 1 and 11.
test "whatever fails, a delete unlists its record, or is an old node's and counts what it spares" (
  seed: u32,
) {
  var rng = random.new(seed)
  schema = if rng.chance(0.5) { shop_catalog().schema } else { drawn_catalog(edit rng).schema }
  var cluster = mixed_cluster(edit rng, schema)
  for_random_actions(edit cluster, seed, 300, (edit running, action) => {
    _ = answer_to(edit running, action)
    :at(name, :submit(request)) = action else return
    key = request.record
    before = copy running.nodes[name]
    if rng.chance(0.8) or not listed_keys(before).has(key) { return }

    shown = before.shown_stamps(key)
    is_old = before.version < schema.version_count()
    spared = before.unerased(key).filter(stamp => is_old and not shown.has(stamp))
    answer = answer_to(edit running, :at(name, :delete(key, schema.version_count())))
    expect listed_keys(running.nodes[name]).has(key) == (spared.size > 0)
    expect running.nodes[name].unerased(key) == spared

    saved = "saved as {name}@{before.journal.latest_time + 1}"
    warning = match spared.size {
      0 => ""
      1 => ", sparing 1 value that v{before.version} didn't show"
      else => ", sparing {spared.size} values that v{before.version} didn't show"
    }

    expect answer == [saved + warning]
  })
}
