// Turns what a client asks of a node into a write, which names the very values that it replaces.
import ./schema { Schema, Shape, Version }
import ./view { Content, Value }
import ./writes {
  Kind, Original, Stamp, Write, Written, base_entry, has_valid_entry, has_valid_erasures,
  have_valid_entries, target_of,
}

// Counts the entries of a list from 1, as the node shows them.
pub type Position = Int where it >= 1

pub type Operation =
  | set(value: Text)
  | clear
  | append(value: Text)
  | replace(position: Position, value: Text)
  | remove(position: Position)

pub data Request { record: Text, field: Text, operation: Operation }

pub table InvalidRequest | reason: Str {
  no_such_field          | "the node's version has no such field"
  is_a_list              | "the field is a list in the node's version"
  not_a_list             | "the field isn't a list in the node's version"
  no_such_entry          | "the list has no such entry"
  no_such_record         | "the node shows no such record"
}

// How a node responds to a request that it accepts.
pub type Response =
  | write(Write)
  | write_back  // The request only saved what the node shows, so it makes no edit.

pub spec fn Response.writes(self) -> [Write] {
  match self {
    :write(write) => [write]
    :write_back => []
  }
}

// `held` has the node's writes to the request's record.
pub fn make_write(
  schema: Schema,
  version: Version,
  held: [Write],
  request: Request,
  stamp: Stamp,
) -> Response {
  // The write is in the layout of the node that made it, and has the value that was given.
  claim if succeeds and result is :write(write) {
    schema.origin(version, request.field) is not none
      and write.stamp == stamp
      and write.version == version
      and is_write_for(request, write)
  }

  // An edit that fits the layout is accepted, unless it names a position.
  claim if schema.field(version, request.field) is some(edited) {
    match (request.operation, edited.shape) {
      (:set(_), :single) | (:append(_), :list) | (:clear, _) => succeeds
      (:replace(_, _) | :remove(_), :list) => true
      else => fails
    }
  }

  // A write-back is always accepted, and it's the only request that makes no edit.
  claim if schema.field(version, request.field) is some(edited) {
    (succeeds and result is :write_back) == is_write_back(
      request.operation,
      edited.shape,
      view.read_field(schema, version, edited, held),
    )
  }

  claim if succeeds and result is :write(write) and have_valid_entries(held, schema) {
    has_valid_entry(write, schema)
  }

  claim if succeeds and result is :write(write) { has_valid_erasures(write, held, schema) }

  claim if succeeds
      and result is :write(write)
      and schema.field(version, request.field) is some(edited) {
    overwrites(write, view.read_field(schema, version, edited, held))
  }

  field = schema.field(version, request.field) else fail InvalidRequest.no_such_field
  shown = view.read_field(schema, version, field, held)
  prove if have_valid_entries(held, schema) and not schema.is_ever_a_list(version, field.name) {
    field.shape is :single
      and if shown is :values(values) {
        every shown_value in values { shown_value.entry == base_entry() }
      }
  } by {
    view.single_fields_have_one_entry(schema, version, field, held)
  }

  proof view.shown_values_are_its_own(schema, version, field, held)
  replaced = replaced_values(request.operation, field.shape, shown)
  if writes_back(request.operation, replaced) { return :write_back }

  replaces = replaced.map(value => value.stamp)
  prove every erased in replaces {
    any other in held {
      other.stamp == erased and target_of(other, schema) == :field(field.origin)
    }
  }

  kind: Kind = :field(request.field, new_value(request.operation, replaced, stamp))
  :write(Write { stamp, version, record: request.record, kind, replaces })
}

// This is only given what the node shows, so it has no way to name anything that's hidden.
fn replaced_values(operation: Operation, shape: Shape, shown: Content) -> List<Value> {
  claim if succeeds {
    every value in result { shown is :values(values) and values.has(value) }
  }

  claim (succeeds and writes_back(operation, result)) == is_write_back(operation, shape, shown)

  match (operation, shape) {
    (:clear, _) | (:set(_), :single) => written_values(shown)
    (:append(_), :list) => []
    (:replace(position, _) | :remove(position), :list) => values_at(shown, position)
    (:set(_), :list) => fail InvalidRequest.is_a_list
    (:append(_) | :replace(_, _) | :remove(_), :single) => fail InvalidRequest.not_a_list
  }
}

// Saving the very text of the one value that would be replaced makes no edit. A new write would
// outlive whatever another node is doing to that value at the same time, such as deleting it.
fn writes_back(operation: Operation, replaced: [Value]) -> Bool {
  operation is :set(text) | :replace(_, text) and replaced is [only] and only.text == text
}

fn new_value(operation: Operation, replaced: [Value], stamp: Stamp) -> Written? {
  match operation {
    :append(text) => Written { entry: stamp, text }
    :set(text) | :replace(_, text) => Written {
      entry: replaced.first()?.entry else base_entry(),
      text,
      kept: kept_original(replaced, text),
    }
    :clear | :remove(_) => none
  }
}

// A conversion may lose detail, so settling a conflict on a converted text keeps what's behind it.
fn kept_original(replaced: [Value], text: Str) -> Original? {
  replaced.first_where(
    value => value.text == text and value.converted_from is not none
  )?.converted_from
}

fn written_values(shown: Content) -> List<Value> {
  match shown {
    :default(_) => []
    :values(values) => values
  }
}

// A default is shown as a list's only entry, though no write stands behind it.
fn values_at(shown: Content, position: Position) -> List<Value> {
  claim if succeeds {
    every value in result { shown is :values(values) and values.has(value) }
  }

  if shown is :default(_) and position == 1 { return [] }
  values = written_values(shown)
  view.entries(values).get(position - 1) else fail InvalidRequest.no_such_entry
}

// On the `newest` version, a delete erases every value that its node holds. On an older one it
// erases just those that the node shows, or it would destroy fields and list entries that it can't
// see.
pub fn make_delete(
  schema: Schema,
  version: Version,
  newest: Version,
  held: [Write],
  key: Str,
  stamp: Stamp,
) -> Write {
  claim succeeds == view.should_be_listed(held)
  claim if succeeds {
    is_delete_of(key, result) and result.stamp == stamp and result.version == version
  }

  // The stamps are sorted, so that a delete doesn't depend on the order of `held`.
  claim if succeeds { result.replaces.strictly_sorted((a, b) => a < b) }

  claim if succeeds and version < newest {
    every erased: Stamp {
      result.replaces.has(erased) == any field in schema.layout(version) {
        shows(view.read_field(schema, version, field, held), erased)
      }
    }
  }

  claim if succeeds and version >= newest {
    every erased: Stamp {
      result.replaces.has(erased)
        == any write in held { write.stamp == erased and view.has_value_left(write, held) }
    }
  }

  if not view.is_listed(held) { fail InvalidRequest.no_such_record }
  stamps = if version < newest {
    shown_stamps(schema, version, key, held)
  } else {
    view.stamps_left(held)
  }

  replaces = Set.of(stamps).keys().sorted()
  Write { stamp, version, record: key, kind: :delete, replaces }
}

fn shown_stamps(schema: Schema, version: Version, key: Str, held: [Write]) -> List<Stamp> {
  claim every stamp: Stamp {
    result.has(stamp) == any field in schema.layout(version) {
      shows(view.read_field(schema, version, field, held), stamp)
    }
  }

  record = view.read_record(schema, version, key, held)
  record.fields.flat_map(field => written_values(field.content)).map(value => value.stamp)
}

pub spec fn is_delete_of(key: Str, write: Write) -> Bool {
  write.record == key and write.kind is :delete
}

// A replace or a remove isn't counted, since it also depends on the entries that the list has.
pub spec fn fits_layout(request: Request, schema: Schema, version: Version) -> Bool {
  version <= schema.version_count()
    and schema.field(version, request.field) is some(field)
    and (request.operation, field.shape) is (:set(_), :single) | (:append(_), :list) | (:clear, _)
}

// The write is to the record and the field that were named, and has the value that was given.
pub spec fn is_write_for(request: Request, write: Write) -> Bool {
  write.record == request.record
    and write.kind is :field(name, value)
    and name == request.field
    and match request.operation {
      :set(text) | :append(text) | :replace(_, text) => value?.text == text
      :clear | :remove(_) => value is none
    }
}

// The operation gives the very text that's shown for a written value with no conflict.
pub spec fn is_write_back(operation: Operation, shape: Shape, shown: Content) -> Bool {
  :values(values) = shown else return false
  match (operation, shape) {
    (:set(text), :single) => values is [only] and only.text == text
    (:replace(position, text), :list) =>
      view.entries(values).get(position - 1) is some([only]) and only.text == text
    else => false
  }
}

pub spec fn shows(content: Content, stamp: Stamp) -> Bool {
  content is :values(values) and any value in values { value.stamp == stamp }
}

// An edit erases only values that are shown, and its own goes in the entry of one of those. It
// keeps a value just when it replaces a converted one with the same text.
spec fn overwrites(write: Write, shown: Content) -> Bool {
  values: [Value] = if shown is :values(written) { written } else { [] }
  (every erased in write.replaces { shows(shown, erased) })
    and if write.kind is :field(_, some(new)) {
      (write.replaces.size == 0
          or any value in values { write.replaces.has(value.stamp) and value.entry == new.entry })
        and match new.kept {
          some(kept) => any value in values {
            write.replaces.has(value.stamp)
              and new.text == value.text
              and value.converted_from == kept
          }
          none => every stamp in write.replaces {
            any value in values {
              value.stamp == stamp and (new.text != value.text or value.converted_from is none)
            }
          }
        }
    }
}
