// The rules that must always hold, numbered as in NOTES.md, each with its proofs. Those that are
// about one call are claimed beside their code, and helpers are in proofs/guarantees.stet.
//
// In most of these, a node on the `author` version holds the writes `held`, and makes one more. A
// node on the `reader` version holds `before`, which may be any writes, and then gets the new one.
// For a delete, `newest` is the latest version that's been declared.
part proofs/guarantees

import ./actions { NodeAction }
import ./cluster { Cluster }
import ./journal { Journal, covers }
import ./node { Node }
import ./replication
import ./requests { Request, make_delete, make_write, shows }
import ./schema { Field, Schema, Version }
import ./simulation { perform }
import ./translation {
  own_version_converts_nothing, translated, translates_back, translation_follows_origin,
}
import ./view {
  Reader, Value, deletes_in, is_included, is_write_to, read_field, read_record, survives,
  survives_in, written_value,
}
import ./writes { Stamp, Write, has_distinct_stamps, has_same_writes }

// Rule 1. An old node's edit never erases fields or list entries that it can't see.

// A write changes no field but the one that it was made to.
pub proof fn other_fields_are_unchanged(
  schema: Schema,
  author: Version,
  held: [Write],
  request: Request,
  stamp: Stamp,
  reader: Version,
  field: Field,
  before: [Write],
  after: [Write],
) {
  require translated(schema, field.name, reader, author) != request.field
  claim if make_write(schema, author, held, request, stamp) returns :write(write)
      and after == before + [write] {
    read_field(schema, reader, field, after) == read_field(schema, reader, field, before)
  }

  translates_back(schema, field.name, request.field, reader, author)
}

// So it changes no field that the author's layout lacks, even if that layout uses the same name.
pub proof fn unknown_fields_are_unchanged(
  schema: Schema,
  author: Version,
  held: [Write],
  request: Request,
  stamp: Stamp,
  reader: Version,
  field: Field,
  before: [Write],
  after: [Write],
) {
  require author <= schema.version_count()
  require every known in schema.layout(author) {
    schema.origin(author, known.name) != schema.origin(reader, field.name)
  }

  claim if make_write(schema, author, held, request, stamp) returns :write(write)
      and after == before + [write] {
    read_field(schema, reader, field, after) == read_field(schema, reader, field, before)
  }

  if schema.field(author, request.field) is not none {
    translation_follows_origin(schema, field.name, request.field, reader, author)
    other_fields_are_unchanged(schema, author, held, request, stamp, reader, field, before, after)
  }
}

// In a field of any shape, a value that the author wasn't shown isn't erased. It may be hidden,
// where the reader shows only a list's first entry.
pub proof fn edits_erase_no_unseen_value(
  schema: Schema,
  author: Version,
  held: [Write],
  request: Request,
  stamp: Stamp,
  reader: Version,
  field: Field,
  before: [Write],
  after: [Write],
) {
  claim if make_write(schema, author, held, request, stamp) returns :write(write)
      and after == before + [write]
      and schema.field(author, request.field) is some(edited) {
    every value: Value {
      if survives_in(schema, reader, field, before, value) {
        shows(read_field(schema, author, edited, held), value.stamp)
          or survives_in(schema, reader, field, after, value)
      }
    }
  }
}

// A reader that has the field as a list goes on showing such a value.
pub proof fn lists_still_show_unseen_values(
  schema: Schema,
  author: Version,
  held: [Write],
  request: Request,
  stamp: Stamp,
  reader: Version,
  field: Field,
  before: [Write],
  after: [Write],
) {
  require field.shape is :list
  claim if make_write(schema, author, held, request, stamp) returns :write(write)
      and after == before + [write]
      and schema.field(author, request.field) is some(edited)
      and read_field(schema, reader, field, before) is :values(listed) {
    every value in listed {
      shows(read_field(schema, author, edited, held), value.stamp)
        or (read_field(schema, reader, field, after) is :values(kept) and kept.has(value))
    }
  }
}

// So does any reader of a field that's single in every version, beside the new value. Here both
// nodes may hold any of a cluster's writes.
pub proof fn single_fields_still_show_unseen_values(
  cluster: Cluster,
  author: Version,
  held: [Write],
  request: Request,
  stamp: Stamp,
  reader: Version,
  field: Field,
  before: [Write],
  after: [Write],
) {
  spec schema = cluster.schema

  require every write in held { cluster.accepted.has(write) }
  require every write in before { cluster.accepted.has(write) }
  require schema.origin(reader, field.name) is not none,
    not schema.is_ever_a_list(reader, field.name)

  claim if make_write(schema, author, held, request, stamp) returns :write(write)
      and after == before + [write]
      and schema.field(author, request.field) is some(edited)
      and read_field(schema, reader, field, before) is :values(shown) {
    every value in shown {
      shows(read_field(schema, author, edited, held), value.stamp)
        or (read_field(schema, reader, field, after) is :values(kept) and kept.has(value))
    }
  }

  if make_write(schema, author, held, request, stamp) returns :write(write)
      and after == before + [write] {
    view.single_fields_have_one_entry(schema, reader, field, before)
    view.single_fields_have_one_entry(schema, reader, field, after)
    edits_erase_no_unseen_value(schema, author, held, request, stamp, reader, field, before, after)
  }
}

// An old node's delete erases no value that it wasn't showing, and brings back none that was
// erased.
pub proof fn deletes_spare_unseen_values(
  schema: Schema,
  author: Version,
  newest: Version,
  held: [Write],
  key: Str,
  stamp: Stamp,
  reader: Version,
  field: Field,
  before: [Write],
  after: [Write],
) {
  require author < newest
  claim if make_delete(schema, author, newest, held, key, stamp) returns write
      and after == before + [write] {
    every value: Value {
      survives_in(schema, reader, field, after, value)
        == (survives_in(schema, reader, field, before, value)
          and not any seen in schema.layout(author) {
            shows(read_field(schema, author, seen, held), value.stamp)
          })
    }
  }
}

// So it changes no field that its node's layout lacks. Both nodes may hold any of a cluster's
// writes.
pub proof fn deletes_spare_unknown_fields(
  cluster: Cluster,
  author: Version,
  newest: Version,
  held: [Write],
  key: Str,
  stamp: Stamp,
  reader: Version,
  field: Field,
  before: [Write],
  after: [Write],
) {
  spec schema = cluster.schema

  require every write in held { cluster.accepted.has(write) }
  require every write in before { cluster.accepted.has(write) }
  require author < newest, author <= schema.version_count()
  require every known in schema.layout(author) {
    schema.origin(author, known.name) != schema.origin(reader, field.name)
  }

  claim if make_delete(schema, author, newest, held, key, stamp) returns write
      and after == before + [write] {
    is_included(read_field(schema, reader, field, before), read_field(schema, reader, field, after))
      and is_included(
        read_field(schema, reader, field, after),
        read_field(schema, reader, field, before),
      )
  }

  if make_delete(schema, author, newest, held, key, stamp) returns write
      and after == before + [write] {
    prove every other in before {
      if is_write_to(schema, reader, field.name, other) { not write.replaces.has(other.stamp) }
    } by {
      prove every known in schema.layout(author) {
        if is_write_to(schema, reader, field.name, other) {
          not shows(read_field(schema, author, known, held), other.stamp)
        }
      } by {
        other_fields_show_other_stamps(
          cluster.accepted, schema, author, known, held, reader, field.name, other,
        )
      }
    }

    unrelated_delete_changes_nothing(schema, reader, field, before, write, after)
  }
}

// Rule 2. A default never overrides a value that someone wrote.

// No record shows a default for a field that the node holds a write to, whatever version made that
// write and whatever it called the field.
pub proof fn defaults_never_override(
  schema: Schema,
  journal: Journal,
  version: Version,
  write: Write,
  edited: Str,
) {
  require version <= schema.version_count(), journal.writes.has(write)
  require write.kind is :field(name, _) and name == edited
  claim every record in journal.records(schema, version) {
    every field in record.fields {
      if record.key == write.record
          and schema.origin(version, field.name) == schema.origin(write.version, edited) {
        field.content is :values(_)
      }
    }
  }

  prove every name: Text {
    if schema.origin(version, name) is some(origin)
        and schema.origin(write.version, edited) == origin {
      is_write_to(schema, version, name, write)
    }
  } by {
    translation_follows_origin(schema, edited, name, write.version, version)
  }
}

// Rule 3. Upgrading and then rolling back, with no edits between, shows exactly the same records.

// That's true of one node's deploys.
pub fn rollback_shows_same_records(take node: Node, newer: Version) -> Bool {
  claim result

  original = node.version
  before = node.records()
  node.deploy(newer)
  node.deploy(original)
  node.records() == before
}

// The same is true of the actions that the command takes, however often the node crashes on the
// newer version or after its rollback. None of those actions is refused.
pub fn rollback_survives_crashes(
  take cluster: Cluster,
  name: Str,
  newer: Version,
  crashes_between: Size,
  crashes_after: Size,
) -> Bool {
  require cluster.nodes.has(name),
    cluster.is_running(name),
    cluster.nodes[name].version < newer <= cluster.schema.version_count()
  claim result

  original = copy cluster.nodes[name]
  before = original.records()
  if not deploy(edit cluster, name, newer) { return false }
  if not crash_and_restart(edit cluster, name, crashes_between) { return false }
  if not deploy(edit cluster, name, original.version) { return false }
  if not crash_and_restart(edit cluster, name, crashes_after) { return false }

  node = cluster.nodes[name]
  proof same_writes_give_same_records(cluster.schema, node.version, original.journal, node.journal)
  node.records() == before
}

// Rule 4. Once messages get through, nodes on the same version show the same records.

// Nodes that hold the same writes show the same values, in whatever order and however often the
// writes arrived. If no stamp is repeated, as in a journal, they also show them in the same order.
pub proof fn arrival_order_is_ignored(
  schema: Schema,
  version: Version,
  field: Field,
  ours: [Write],
  theirs: [Write],
) {
  require every write in ours { theirs.has(write) }
  require every write in theirs { ours.has(write) }
  claim is_included(
    read_field(schema, version, field, ours),
    read_field(schema, version, field, theirs),
  )
  claim if has_distinct_stamps(ours) and has_distinct_stamps(theirs) {
    read_field(schema, version, field, ours) == read_field(schema, version, field, theirs)
  }

  view.same_survivors_read_alike(schema, version, field, ours, theirs)
}

// So they show exactly the same records.
pub proof fn same_writes_give_same_records(
  schema: Schema,
  version: Version,
  ours: Journal,
  theirs: Journal,
) {
  require version <= schema.version_count(), has_same_writes(ours.writes, theirs.writes)
  claim if ours.records(schema, version) returns our_records
      and theirs.records(schema, version) returns their_records {
    our_records == their_records
  }

  if ours.records(schema, version) returns our_records
      and theirs.records(schema, version) returns their_records {
    // Each lists the other's keys, and both lists are sorted.
    same_writes_list_same_keys(ours, theirs)
    same_writes_list_same_keys(theirs, ours)
    same_members_sorted(ours.keys(), theirs.keys(), (a, b) => a < b)
    prove every at, key in ours.keys() { our_records[at] == their_records[at] } by {
      same_writes_give_same_history(ours, theirs, key)
      same_writes_give_same_record(schema, version, key, ours.history(key), theirs.history(key))
    }
  }
}

// Once a cluster has settled, running nodes that can reach each other show the same records in any
// version.
pub proof fn settled_nodes_agree(cluster: Cluster, name: Str, other: Str, version: Version) {
  require cluster.nodes.has(name),
    cluster.nodes.has(other),
    version <= cluster.schema.version_count()
  require cluster.is_running(name), cluster.is_running(other), cluster.network.connects(name, other)

  spec ours = cluster.nodes[name].journal
  spec theirs = cluster.nodes[other].journal
  claim if cluster.is_settled()
      and ours.records(cluster.schema, version) returns our_records
      and theirs.records(cluster.schema, version) returns their_records {
    our_records == their_records
  }

  if cluster.is_settled() {
    same_writes_give_same_records(cluster.schema, version, ours, theirs)
  }
}

// One summary and one reply are enough for a node to get all that another holds.
pub fn round_trip_catches_up(cluster: Cluster, name: Str, other: Str) -> Bool {
  require cluster.nodes.has(name), cluster.nodes.has(other)
  claim result

  var asker = copy cluster.nodes[name], peer = copy cluster.nodes[other]
  spec held = asker.journal.writes
  message = asker.announce()
  prove message is :summary(summary) and every write in peer.journal.writes {
    held.has(write) or not covers(summary, write.stamp)
  } by {
    if message is :summary(summary) {
      replication.covered_writes_are_held(cluster.accepted, summary, held)
    }
  }

  if peer.receive(message) is :reply(reply) {
    _ = asker.receive(reply)
    prove every write in held { asker.journal.writes.has(write) }
    prove reply is :missing(sent) and every write in sent {
      cluster.accepted.has(write) and asker.journal.writes.has(write)
    }
  }

  peer.journal.writes.all(write => asker.journal.writes.has(write))
}

// Rule 5. An edit that a node accepted is never lost or rewritten. That's claimed below the types
// `Node` and `Cluster`, and by `simulation.finish`.

// On any version, a delete spares each edit that hasn't reached its node, and brings back no value.
pub proof fn deletes_spare_unheld_values(
  schema: Schema,
  author: Version,
  newest: Version,
  held: [Write],
  key: Str,
  stamp: Stamp,
  reader: Version,
  field: Field,
  before: [Write],
  after: [Write],
) {
  claim if make_delete(schema, author, newest, held, key, stamp) returns write
      and after == before + [write] {
    every value: Value {
      if survives_in(schema, reader, field, before, value) {
        survives_in(schema, reader, field, after, value)
          or any other in held { other.stamp == value.stamp }
      } else {
        not survives_in(schema, reader, field, after, value)
      }
    }
  }

  if make_delete(schema, author, newest, held, key, stamp) returns write {
    prove every erased in write.replaces {
      any other in held { other.stamp == erased }
    } by {
      if author < newest {
        prove every seen in schema.layout(author) {
          not shows(read_field(schema, author, seen, held), erased)
            or any other in held { other.stamp == erased }
        } by {
          view.shown_values_are_its_own(schema, author, seen, held)
        }
      }
    }
  }
}

// Rule 6. A running node accepts writes in its own layout, even when it's cut off. That's claimed
// by `Cluster.submit` and `Cluster.delete`.

// Rule 7. Writing back a written value that has no conflict changes no record. `make_write` claims
// that it makes no edit, and `Cluster.submit` claims the same of a node.

// Rule 8. A version shows a value that was written in it exactly as it was typed.

// That's true even if the write keeps another value. `later` is what any node holds at any time, so
// deploys make no difference.
pub proof fn values_are_shown_as_typed(
  schema: Schema,
  author: Version,
  held: [Write],
  request: Request,
  stamp: Stamp,
  later: [Write],
) {
  require has_distinct_stamps(later)
  claim if make_write(schema, author, held, request, stamp) returns :write(write)
      and later.has(write)
      and schema.field(author, request.field) is some(field)
      and read_field(schema, author, field, later) is :values(shown) {
    every value in shown {
      if value.stamp == stamp { write.value()?.text == value.text }
    }
  }

  if make_write(schema, author, held, request, stamp) returns :write(write)
      and schema.field(author, request.field) is some(field) {
    write_reads_as_typed(schema, author, held, request, stamp, field, write)
  }
}

// Rule 9. A value that a delete erased never comes back on a node that holds the delete.

// That's true in every version. `later` is what that node holds at any time, so crashes, deploys
// and repeated messages make no difference.
pub proof fn deleted_values_never_come_back(
  schema: Schema,
  author: Version,
  newest: Version,
  held: [Write],
  key: Str,
  stamp: Stamp,
  reader: Version,
  field: Field,
  later: [Write],
) {
  claim if make_delete(schema, author, newest, held, key, stamp) returns write
      and later.has(write)
      and read_field(schema, reader, field, later) is :values(shown) {
    every value in shown {
      if author < newest {
        every seen in schema.layout(author) {
          not shows(read_field(schema, author, seen, held), value.stamp)
        }
      } else {
        every other in held {
          other.stamp != value.stamp or not view.has_value_left(other, held)
        }
      }
    }
  }
}

// Rule 10. Deleting one record changes no other.

// A node that makes or gets a delete lists the same other records, and they show the same. That's
// true of any edit.
pub proof fn other_records_are_unchanged(
  schema: Schema,
  version: Version,
  before: Journal,
  write: Write,
  after: Journal,
) {
  require version <= schema.version_count(), after.writes == before.writes + [write]
  claim if before.records(schema, version) returns was
      and after.records(schema, version) returns now {
    (every record in was { record.key == write.record or now.has(record) })
      and every record in now { record.key == write.record or was.has(record) }
  }

  same_histories_give_same_records(schema, version, before, after, write.record)
  same_histories_give_same_records(schema, version, after, before, write.record)
}

// Rule 11. Right after a delete on the newest version, its node no longer lists the record.
// `Cluster.delete` claims that of a node.

// Nor does an old node list it, if it was showing every value that the record had left.
pub proof fn deletes_unlist_records(
  schema: Schema,
  author: Version,
  newest: Version,
  held: [Write],
  key: Str,
  stamp: Stamp,
  after: [Write],
) {
  require author <= schema.version_count()
  claim if make_delete(schema, author, newest, held, key, stamp) returns write
      and after == held + [write]
      and every other in held {
        author >= newest
          or not view.has_value_left(other, held)
          or any field in schema.layout(author) {
            shows(read_field(schema, author, field, held), other.stamp)
          }
      } {
    not view.is_listed(after)
  }
}
