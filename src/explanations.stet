// Says how a node translates the writes that it holds into its own version.
import ./display { indented, quoted }
import ./node { Node }
import ./schema { Schema, Version }
import ./tally { Tally }
import ./translation { Hop }
import ./view { Reader, Record }
import ./writes { Stamp, Write }

// Returns what the write did in its own version, each step from there to `version`, and how its
// value reads there.
pub fn explain_write(schema: Schema, write: Write, version: Version) -> List<Text> {
  subject = "{display.stamp_text(write.stamp)} (v{write.version})"
  :field(field, _) = write.kind else return ["{subject} deletes {quoted(write.record)}"]
  heading: List<Text> = ["{subject} {effect_text(write, field)}"]
  var lines = route_lines(schema, field, write.version, version)
  if reading_text(schema, write, field, version) is some(reading) { lines.push(reading) }
  heading + indented(lines)
}

// Explains a node's whole view after a deploy. Writes that take the same route are counted
// together.
pub fn explain_deploy(schema: Schema, tally: Tally, version: Version) -> List<Text> {
  var lines = List<Text>()
  for (made_in, name), count in tally.edit_counts {
    if made_in == version { continue }
    lines.push("{quoted(name)} has {count.with_noun("edit", "edits")} from v{made_in}")
    lines += indented(route_lines(schema, name, made_in, version))
  }

  for field in schema.layout(version) {
    count = tally.unedited_count(field)
    if field.default is some(default) and count > 0 {
      lines.push(default_text(field.name, default, count))
    }
  }

  lines
}

// Explains what has become of each write to one record.
pub fn explain_record(node: Node, key: Str) -> List<Text> {
  history = node.journal.history(key).sorted_by(write => write.stamp)
  if history.is_empty() { return ["the node has no edits to {quoted(key)}"] }

  var erased_by = Map<Stamp, Stamp>()
  for write in history {
    for replaced in write.replaces { erased_by[replaced] = write.stamp }
  }

  record = view.read_record(node.schema, node.version, key, history)
  var lines = List<Text>()
  for write in history {
    lines += explain_write(node.schema, write, node.version)
    if erased_by.get(write.stamp) is some(eraser) {
      lines.push("  erased by {display.stamp_text(eraser)}")
    } else if write.value() is not none {
      lines.push("  {visibility_text(record, write.stamp)}")
    }
  }

  if not view.is_listed(history) {
    lines.push("{quoted(key)} is deleted")
    return lines
  }

  for field in record.fields {
    if field.content is :default(default) { lines.push(default_text(field.name, default, 1)) }
  }

  lines.push(display.record_text(record))
  lines
}

fn effect_text(write: Write, field: Str) -> Text {
  target = "{quoted(write.record)}.{quoted(field)}"
  replaced = write.replaces.map(display.stamp_text).join(" and ")
  match write.value() {
    some(value) if value.entry == write.stamp => "appends {quoted(value.text)} to {target}"
    some(value) if replaced.is_empty() => "writes {quoted(value.text)} to {target}"
    some(value) => "writes {quoted(value.text)} to {target}, in place of {replaced}"
    none if replaced.is_empty() => "marks {target} as empty"
    none => "erases {replaced} from {target}"
  }
}

fn route_lines(schema: Schema, field: Str, from: Version, to: Version) -> List<Text> {
  if from == to { return [] }
  hops = translation.route(schema, field, from, to)
  if hops.is_empty() { return ["v{from} -> v{to}: no step changes {quoted(field)}"] }
  is_list_edit = schema.field(from, field)?.shape == :list
  hops.map(hop => "{versions_text(hop)}: {step_text(hop, is_list_edit)}")
}

// Returns none unless `version` has the field, and the write's value was kept or is converted.
fn reading_text(schema: Schema, write: Write, field: Str, version: Version) -> Text? {
  name = try translation.translate(schema, field, write.version, version)
  value = try Reader(schema, version, try schema.field(version, name)).value_of(write)
  original = try (write.value()?.kept else value.converted_from)
  "{display.original_text(original)} reads as {quoted(value.text)}"
}

fn versions_text(hop: Hop) -> Text {
  newer = hop.declared.version
  match hop.direction {
    :up => "v{newer - 1} -> v{newer}"
    :down => "v{newer} -> v{newer - 1}"
  }
}

// An edit that was made to a list may touch all of its entries, whatever shapes it passes through.
fn step_text(hop: Hop, is_list_edit: Bool) -> Text {
  match (hop.declared.step, hop.direction) {
    (:add(name, _), _) => "{quoted(name)} hasn't been added yet"
    (:remove(name), _) => "{quoted(name)} is removed"
    (:rename(before, after), :up) | (:rename(after, before), :down) =>
      "{quoted(before)} is renamed to {quoted(after)}"
    (:set_default(name, default), :up) =>
      "{quoted(name)} gets the default {quoted(default)}, which gives way to any edit"
    (:set_default(name, default), :down) => "{quoted(name)} loses the default {quoted(default)}"
    (:wrap(name), :up) | (:unwrap(name), :down) if is_list_edit =>
      "{quoted(name)} becomes a list again, with all of its entries"
    (:wrap(name), :up) | (:unwrap(name), :down) =>
      "{quoted(name)} becomes a list, and the edit touches only one of its entries"
    (:wrap(name), :down) | (:unwrap(name), :up) =>
      "{quoted(name)} becomes a single value, which is the list's first entry"
    (:convert(name, :map(_)), _) => "{quoted(name)} has its values mapped"
    (:convert(name, :scale(_, _, _)), _) => "{quoted(name)} has its values scaled"
  }
}

fn visibility_text(record: Record, stamp: Stamp) -> Text {
  field = record.fields.first_where(shown => {
    shown.content is :values(values) and values.any(value => value.stamp == stamp)
  }) else return "kept, but hidden in this version"

  "shown in {quoted(field.name)}"
}

fn default_text(field: Str, default: Str, record_count: Int) -> Text {
  where_shown = record_count.with_noun("record", "records")
  "{quoted(field)} has no edits in {where_shown}, and shows its default {quoted(default)} there"
}
