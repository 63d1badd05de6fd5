part of guarantees

proof fn write_reads_as_typed(
  schema: Schema,
  author: Version,
  held: [Write],
  request: Request,
  stamp: Stamp,
  field: Field,
  write: Write,
) {
  require make_write(schema, author, held, request, stamp) returns :write(made) and made == write
  require schema.field(author, request.field) == field
  claim written_value(write, Reader(schema, author, field))?.text == write.value()?.text

  if write.value() is some(typed) {
    own_version_converts_nothing(schema.value_steps(field), typed.text, author)
  }
}

proof fn same_writes_give_same_history(ours: Journal, theirs: Journal, key: Str) {
  require has_same_writes(ours.writes, theirs.writes)
  claim has_same_writes(ours.history(key), theirs.history(key))
}

proof fn same_writes_give_same_record(
  schema: Schema,
  version: Version,
  key: Str,
  ours: [Write],
  theirs: [Write],
) {
  require version <= schema.version_count()
  require has_same_writes(ours, theirs), has_distinct_stamps(ours), has_distinct_stamps(theirs)
  claim if read_record(schema, version, key, ours) returns our_record
      and read_record(schema, version, key, theirs) returns their_record {
    our_record == their_record
  }

  if read_record(schema, version, key, ours) returns our_record
      and read_record(schema, version, key, theirs) returns their_record {
    prove every at, field in schema.layout(version) {
      our_record.fields[at] == their_record.fields[at]
    } by {
      arrival_order_is_ignored(schema, version, field, ours, theirs)
    }
  }
}

proof fn same_writes_list_same_keys(ours: Journal, theirs: Journal) {
  require has_same_writes(ours.writes, theirs.writes)
  claim every key in ours.keys() { theirs.keys().has(key) }

  prove every key in ours.keys() { theirs.keys().has(key) } by {
    same_writes_give_same_history(ours, theirs, key)
    same_writes_are_listed_alike(ours.history(key), theirs.history(key))
  }
}

proof fn same_writes_are_listed_alike(ours: [Write], theirs: [Write]) {
  require has_same_writes(ours, theirs)
  claim view.is_listed(ours) == view.is_listed(theirs)
}

proof fn other_fields_show_other_stamps(
  accepted: [Write],
  schema: Schema,
  author: Version,
  known: Field,
  held: [Write],
  reader: Version,
  name: Str,
  write: Write,
) {
  require writes.is_in_author_order(accepted), accepted.has(write)
  require every other in held { accepted.has(other) }
  require schema.origin(author, known.name) != schema.origin(reader, name)
  claim if is_write_to(schema, reader, name, write) {
    not shows(read_field(schema, author, known, held), write.stamp)
  }

  if is_write_to(schema, reader, name, write) and write.kind is :field(edited, _) {
    translation_follows_origin(schema, edited, name, write.version, reader)
    translation_follows_origin(schema, edited, known.name, write.version, author)
    prove not is_write_to(schema, author, known.name, write)
    prove every other in held { other.stamp != write.stamp or other == write }
  }
}

proof fn unrelated_delete_changes_nothing(
  schema: Schema,
  version: Version,
  field: Field,
  before: [Write],
  delete: Write,
  after: [Write],
) {
  require delete.is_delete(), after == before + [delete]
  require every write in before {
    if is_write_to(schema, version, field.name, write) { not delete.replaces.has(write.stamp) }
  }

  claim is_included(
    read_field(schema, version, field, before),
    read_field(schema, version, field, after),
  )
  claim is_included(
    read_field(schema, version, field, after),
    read_field(schema, version, field, before),
  )

  own = before.filter(write => is_write_to(schema, version, field.name, write))
  reader = Reader(schema, version, field)
  prove after.filter(write => is_write_to(schema, version, field.name, write)) == own
  prove deletes_in(after) == deletes_in(before) + [delete]
  prove every value: Value {
    survives(value, reader, own, deletes_in(before))
      == survives(value, reader, own, deletes_in(after))
  }
}

proof fn same_histories_give_same_records(
  schema: Schema,
  version: Version,
  ours: Journal,
  theirs: Journal,
  except: Str,
) {
  require version <= schema.version_count()
  require every key: Text { key == except or ours.history(key) == theirs.history(key) }
  claim if ours.records(schema, version) returns our_records
      and theirs.records(schema, version) returns their_records {
    every record in our_records { record.key == except or their_records.has(record) }
  }

  prove every key in ours.keys() { key == except or theirs.keys().has(key) }
}

// The node is running this version, and has saved just these writes, which are all that it holds.
spec fn is_at_rest(cluster: Cluster, name: Str, version: Version, writes: [Write]) -> Bool {
  cluster.is_running(name)
    and cluster.nodes.get(name) is some(node)
    and node.version == version
    and node.journal.writes == writes
    and node.saved() == writes
}

fn deploy(edit cluster: Cluster, name: Str, version: Version) -> Bool {
  require cluster.nodes.has(name), cluster.is_running(name), version != cluster.nodes[name].version
  claim result and identical(cluster.schema, old cluster.schema)
  claim is_at_rest(cluster, name, version, (old cluster).nodes[name].journal.writes)

  action: NodeAction = if version > cluster.nodes[name].version {
    :upgrade(version)
  } else {
    :roll_back(version)
  }

  perform(edit cluster, :at(name, action)) is :done(_)
}

fn crash_and_restart(edit cluster: Cluster, name: Str, count: Size) -> Bool {
  require cluster.nodes.has(name)
  proved require is_at_rest(
    cluster,
    name,
    cluster.nodes[name].version,
    cluster.nodes[name].journal.writes,
  )
  spec node = (old cluster).nodes[name]
  claim result and identical(cluster.schema, old cluster.schema)
  claim is_at_rest(cluster, name, node.version, node.journal.writes)

  for _ in 0..count {
    invariant is_at_rest(cluster, name, node.version, node.journal.writes)

    if perform(edit cluster, :at(name, :crash)) is :refused(_) { return false }
    if perform(edit cluster, :at(name, :restart)) is :refused(_) { return false }
  }

  true
}
