part of digest

// A field shows the same default or the same values, and in the same order if no stamp is repeated.
pub proof fn reads_alike(
  schema: Schema,
  version: Version,
  field: Field,
  digested: [Write],
  history: [Write],
) {
  require schema.origin(version, field.name) == field.origin, erase_within_fields(history, schema)
  require is_drawn_from(digested, history),
    covers_target(digested, history, schema, :field(field.origin))

  claim every stamp: Stamp {
    shows(read_field(schema, version, field, digested), stamp)
      == shows(read_field(schema, version, field, history), stamp)
  }

  claim if has_distinct_stamps(digested) and has_distinct_stamps(history) {
    read_field(schema, version, field, digested) == read_field(schema, version, field, history)
  }

  same_values_survive(schema, version, field, digested, history)
  view.same_survivors_read_alike(schema, version, field, digested, history)
}

proof fn same_values_survive(
  schema: Schema,
  version: Version,
  field: Field,
  digested: [Write],
  history: [Write],
) {
  require schema.origin(version, field.name) == field.origin, erase_within_fields(history, schema)
  require is_drawn_from(digested, history),
    covers_target(digested, history, schema, :field(field.origin))

  spec reader = Reader { version, steps: schema.value_steps(field) }
  spec ours = digested.filter(write => is_write_to(schema, version, field.name, write))
  spec theirs = history.filter(write => is_write_to(schema, version, field.name, write))
  claim (ours.size == 0) == (theirs.size == 0)
  claim every value: Value {
    survives(value, reader, ours, deletes_in(digested))
      == survives(value, reader, theirs, deletes_in(history))
  }

  view.writes_follow_origin(schema, version, field, digested)
  view.writes_follow_origin(schema, version, field, history)
  prove every value: Value {
    if survives(value, reader, ours, deletes_in(digested)) {
      survives(value, reader, theirs, deletes_in(history))
    }
  }

  prove every write in theirs {
    view.is_erased(write.stamp, history)
      == (view.is_erased(write.stamp, theirs) or view.is_erased(write.stamp, deletes_in(history)))
  }

  prove every stamp: Stamp {
    if view.is_erased(stamp, digested) { view.is_erased(stamp, history) }
  }
}

pub proof fn has_same_values_left(schema: Schema, digested: [Write], history: [Write]) {
  require is_digest_of(digested, history, schema)
  claim every write in digested {
    if has_value_left(write, digested) { history.has(write) and has_value_left(write, history) }
  }

  claim every write in history {
    if has_value_left(write, history) { digested.has(write) and has_value_left(write, digested) }
  }

  claim should_be_listed(digested) == should_be_listed(history)
}

pub proof fn gives_same_delete(
  schema: Schema,
  version: Version,
  newest: Version,
  digested: [Write],
  history: [Write],
  key: Str,
  stamp: Stamp,
) {
  require is_digest_of(digested, history, schema), erase_within_fields(history, schema)
  claim should_be_listed(digested) == should_be_listed(history)
  claim if make_delete(schema, version, newest, digested, key, stamp) returns ours
      and make_delete(schema, version, newest, history, key, stamp) returns theirs {
    ours == theirs
  }

  has_same_values_left(schema, digested, history)
  if make_delete(schema, version, newest, digested, key, stamp) returns ours
      and make_delete(schema, version, newest, history, key, stamp) returns theirs {
    if version < newest {
      prove every field in schema.layout(version) {
        every erased: Stamp {
          shows(read_field(schema, version, field, digested), erased)
            == shows(read_field(schema, version, field, history), erased)
        }
      } by {
        reads_alike(schema, version, field, digested, history)
      }
    }

    prove every erased: Stamp { ours.replaces.has(erased) == theirs.replaces.has(erased) }
    same_members_sorted(ours.replaces, theirs.replaces, (a, b) => a < b)
  }
}

// A delete that names each value left in the digest leaves none in the whole history.
pub proof fn delete_leaves_no_value(
  schema: Schema,
  digested: [Write],
  history: [Write],
  delete: Write,
  after: [Write],
) {
  require is_digest_of(digested, history, schema), after == history + [delete]
  require delete.is_delete()

  spec is_value_left = any write in after { has_value_left(write, after) }
  claim should_be_listed(after) == is_value_left
  claim if every write in digested {
    delete.replaces.has(write.stamp) or not has_value_left(write, digested)
  } {
    not is_value_left
  }

  has_same_values_left(schema, digested, history)
}
