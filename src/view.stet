// What one version shows of a record. It's worked out from the record's writes each time, so no
// translated value and no default is ever stored.
part proofs/view

import ./schema { Field, Schema, Shape, ValueStep, Version }
import ./translation {
  convert, converted, crosses, has_step_between, translate, translated, translation_follows_origin,
}
import ./writes {
  EntryId, Original, Stamp, Write, base_entry, has_distinct_stamps, have_valid_entries, target_of,
}

// A value that someone wrote. An entry has several if their authors hadn't seen each other's.
pub data Value {
  text: Text,
  entry: EntryId,
  stamp: Stamp,
  converted_from: Original?,  // This is none unless a `map` or a `scale` lies on its way.
}

// A version, and the steps that change the values of the field that it's reading.
pub data Reader { version: Version, steps: [ValueStep] }

pub fn Reader.new(schema: Schema, version: Version, field: Field) -> Reader {
  Reader { version, steps: schema.value_steps(field) }
}

// Returns the write's value as this version shows it, or none if the write only erases.
pub fn Reader.value_of(self, write: Write) -> Value? {
  claim result == written_value(write, self)

  written = try write.value()
  original = written.kept else Original { text: written.text, version: write.version }
  if not crosses(@steps, original.version, @version) {
    return Value {
      text: original.text,
      entry: written.entry,
      stamp: write.stamp,
      converted_from: none,
    }
  }

  text = convert(@steps, original.text, original.version, @version)
  Value { text, entry: written.entry, stamp: write.stamp, converted_from: original }
}

// The values are in the order of their entries, and each entry's latest comes first.
pub type Content = default(Text) | values(List<Value>)

pub data ShownField { name: Text, shape: Shape, content: Content }
pub data Record { key: Text, fields: List<ShownField> }

// Once a record has been deleted, it's only listed while it has a written value. That's the same in
// every version, whether or not it shows the value.
pub fn is_listed(writes: [Write]) -> Bool {
  claim result == should_be_listed(writes)

  if not writes.any(write => write.is_delete()) { return not writes.is_empty() }
  not stamps_left(writes).is_empty()
}

pub spec fn should_be_listed(writes: [Write]) -> Bool {
  if any write in writes { write.is_delete() } {
    any write in writes { has_value_left(write, writes) }
  } else {
    writes.size > 0
  }
}

// Returns the stamp of each value that hasn't been erased, whichever versions show it.
pub fn stamps_left(writes: [Write]) -> List<Stamp> {
  claim every stamp: Stamp {
    result.has(stamp)
      == any write in writes { write.stamp == stamp and has_value_left(write, writes) }
  }

  erased = erased_stamps(writes)
  writes.filter_map(write => {
    if write.value() is not none and not erased.has(write.stamp) { write.stamp } else { none }
  })
}

pub spec fn has_value_left(write: Write, writes: [Write]) -> Bool {
  write.kind is :field(_, some(_)) and not is_erased(write.stamp, writes)
}

pub fn read_record(schema: Schema, version: Version, key: Str, writes: [Write]) -> Record {
  // It has every field of the layout, just as `read_field` gives it.
  claim result.key == key and result.fields.size == schema.layout(version).size
  claim every at, field in schema.layout(version) {
    result.fields[at].name == field.name
      and result.fields[at].shape == field.shape
      and result.fields[at].content == read_field(schema, version, field, writes)
  }

  // So what's proved of `read_field`'s answers holds for a record's fields.
  claim every field in schema.layout(version) {
    read_field(schema, version, field, writes) returns _
  }

  by_name = writes.group_by(write => field_name(schema, version, write))
  prove every name: Text {
    (by_name.get(name) else []) == writes_to(schema, version, name, writes)
  }

  deleted = erased_stamps(deletes_in(writes))
  fields = schema.layout(version).map(field => {
    own: [Write] = by_name.get(field.name) else []
    content = content_of(Reader(schema, version, field), field, own, deleted)
    ShownField { name: field.name, shape: field.shape, content }
  })

  Record { key, fields }
}

pub fn read_field(schema: Schema, version: Version, field: Field, writes: [Write]) -> Content {
  spec relevant = writes.filter(write => is_write_to(schema, version, field.name, write))

  // A default is shown just when the field has one and nobody has written to it, in any version.
  claim (result is :default(_))
    == (field.default is not none
      and every write in writes { not is_write_to(schema, version, field.name, write) })

  claim is_content_of(result, Reader(schema, version, field), field, relevant, deletes_in(writes))
  claim if has_distinct_stamps(writes) and result is :values(shown) {
    shown.strictly_sorted(is_shown_before)
  }

  // A field's digest has no other writes, so there's no need to copy them out.
  are_all_its_own = writes.all(write => field_name(schema, version, write) == field.name)
  own: [Write] = if are_all_its_own {
    writes
  } else {
    writes_to(schema, version, field.name, writes)
  }

  prove own == relevant
  content_of(Reader(schema, version, field), field, own, erased_stamps(deletes_in(writes)))
}

// `own` has the writes to this field. A delete isn't one, so it leaves a default alone.
fn content_of(reader: Reader, field: Field, own: [Write], deleted: Set<Stamp>) -> Content {
  if own.is_empty() and field.default is some(default) { return :default(default) }
  :values(visible(field.shape, surviving_values(reader, own, deleted)))
}

// What a field shows, given the writes to it and its record's deletes. Each value that's shown was
// written and hasn't been erased. A list shows every such value, and a single field shows just
// those of the first entry.
pub spec fn is_content_of(
  content: Content,
  reader: Reader,
  field: Field,
  writes: [Write],
  deletes: [Write],
) -> Bool {
  match content {
    :default(text) => field.default == text and writes.size == 0
    :values(shown) => (field.default is none or writes.size > 0)
      and (every value in shown {
        survives(value, reader, writes, deletes) and not is_hidden(value, field.shape, shown)
      })
      and every value: Value {
        if survives(value, reader, writes, deletes) {
          shown.has(value) or is_hidden(value, field.shape, shown)
        }
      }
  }
}

// `theirs` shows the same default as `ours`, or each of its values.
pub spec fn is_included(ours: Content, theirs: Content) -> Bool {
  match ours {
    :default(_) => theirs == ours
    :values(shown) => theirs is :values(also_shown)
      and every value in shown { also_shown.has(value) }
  }
}

// Values are ordered by their entries, then from the latest to the earliest, and then by author.
pub spec fn is_shown_before(a: Value, b: Value) -> Bool {
  if a.entry != b.entry { return a.entry < b.entry }
  if a.stamp.time != b.stamp.time { return a.stamp.time > b.stamp.time }
  a.stamp.author < b.stamp.author
}

spec fn is_hidden(value: Value, shape: Shape, shown: [Value]) -> Bool {
  shape is :single and any other in shown { other.entry < value.entry }
}

pub spec fn is_write_to(schema: Schema, version: Version, name: Str, write: Write) -> Bool {
  write.kind is :field(field, _) and translated(schema, field, write.version, version) == name
}

// A write is to a field of the layout just when the two have the same origin.
pub proof fn writes_follow_origin(schema: Schema, version: Version, field: Field, writes: [Write]) {
  require schema.origin(version, field.name) == field.origin
  claim every write in writes {
    is_write_to(schema, version, field.name, write)
      == (target_of(write, schema) == :field(field.origin))
  } by {
    if write.kind is :field(name, _) {
      translation_follows_origin(schema, name, field.name, write.version, version)
    }
  }
}

pub proof fn shown_values_are_its_own(
  schema: Schema,
  version: Version,
  field: Field,
  writes: [Write],
) {
  require schema.origin(version, field.name) == field.origin
  claim if read_field(schema, version, field, writes) is :values(shown) {
    every value in shown {
      any write in writes {
        write.stamp == value.stamp and target_of(write, schema) == :field(field.origin)
      }
    }
  }

  writes_follow_origin(schema, version, field, writes)
}

pub spec fn wrote(write: Write, value: Value, reader: Reader) -> Bool {
  written_value(write, reader) == value
}

// The value that the write kept, or else the one that was typed, as the reader shows it.
pub spec fn written_value(write: Write, reader: Reader) -> Value? {
  :field(_, some(written)) = write.kind else return none
  text = written.kept?.text else written.text
  version = written.kept?.version else write.version
  is_converted = has_step_between(reader.steps, version, reader.version)
  Value {
    text: converted(reader.steps, text, version, reader.version),
    entry: written.entry,
    stamp: write.stamp,
    converted_from: if is_converted { Original { text, version } } else { none },
  }
}

pub spec fn survives(value: Value, reader: Reader, writes: [Write], deletes: [Write]) -> Bool {
  (any write in writes { wrote(write, value, reader) })
    and not is_erased(value.stamp, writes)
    and not is_erased(value.stamp, deletes)
}

// The field has this value, whether or not the version shows it. `writes` are the record's.
pub spec fn survives_in(
  schema: Schema,
  version: Version,
  field: Field,
  writes: [Write],
  value: Value,
) -> Bool {
  survives(
    value,
    Reader { version, steps: schema.value_steps(field) },
    writes.filter(write => is_write_to(schema, version, field.name, write)),
    writes.filter(write => write.is_delete()),
  )
}

pub spec fn is_erased(stamp: Stamp, writes: [Write]) -> Bool {
  any write in writes { write.replaces.has(stamp) }
}

pub proof fn single_fields_have_one_entry(
  schema: Schema,
  version: Version,
  field: Field,
  writes: [Write],
) {
  require schema.origin(version, field.name) is not none, have_valid_entries(writes, schema)
  claim if not schema.is_ever_a_list(version, field.name)
      and read_field(schema, version, field, writes) is :values(shown) {
    every value in shown { value.entry == base_entry() }
  }

  prove every write in writes {
    if is_write_to(schema, version, field.name, write) and write.kind is :field(name, _) {
      schema.origin(write.version, name) == schema.origin(version, field.name)
    }
  } by {
    if write.kind is :field(name, _) {
      translation_follows_origin(schema, name, field.name, write.version, version)
    }
  }
}

// Returns the writes, made in any version, to the field that `version` calls `name`.
fn writes_to(schema: Schema, version: Version, name: Str, writes: [Write]) -> List<Write> {
  claim result == writes.filter(write => is_write_to(schema, version, name, write))
  claim if has_distinct_stamps(writes) { has_distinct_stamps(result) }

  writes.filter(write => field_name(schema, version, write) == name)
}

// Returns what `version` calls the write's field, if the write is to a field that it has.
fn field_name(schema: Schema, version: Version, write: Write) -> Str? {
  match write.kind {
    :field(name, _) => translate(schema, name, write.version, version)
    :delete => none
  }
}

pub fn deletes_in(writes: [Write]) -> List<Write> { writes.filter(write => write.is_delete()) }

fn surviving_values(reader: Reader, writes: [Write], deleted: Set<Stamp>) -> List<Value> {
  claim every value in result {
    survives(value, reader, writes, []) and not deleted.has(value.stamp)
  }

  claim every value: Value {
    if survives(value, reader, writes, []) and not deleted.has(value.stamp) { result.has(value) }
  }

  claim if has_distinct_stamps(writes) { result.strictly_sorted(is_shown_before) }

  replaced = erased_stamps(writes)
  var values = List<Value>()
  for at, write in writes {
    invariant every value in values {
      any done in writes[..at] { wrote(done, value, reader) }
    }

    invariant if has_distinct_stamps(writes) { values.all_distinct(value => value.stamp) }
    invariant every value: Value {
      every done in writes[..at] {
        if wrote(done, value, reader)
            and not replaced.has(value.stamp)
            and not deleted.has(value.stamp) {
          values.has(value)
        }
      }
    }

    if not replaced.has(write.stamp)
        and not deleted.has(write.stamp)
        and reader.value_of(write) is some(value) {
      values.push(value)
    }
  }

  values.sort_by(value => (value.entry, -value.stamp.time, value.stamp.author[..]))
  values
}

fn erased_stamps(writes: [Write]) -> Set<Stamp> {
  claim every stamp: Stamp { result.has(stamp) == is_erased(stamp, writes) }

  var erased = Set<Stamp>()
  erased.reserve(writes.count(write => not write.replaces.is_empty()))
  for write in writes { erased.extend(write.replaces) }
  erased
}

fn visible(shape: Shape, take values: List<Value>) -> List<Value> {
  match shape {
    :list => values
    :single => {
      first = values.min_by(value => value.entry) else return []
      values.filter(value => value.entry == first.entry)
    }
  }
}

// Returns the values of each entry.
pub fn entries(values: [Value]) -> List<[Value]> { values.chunks_by(value => value.entry) }
