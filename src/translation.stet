// Follows a field from one version to another, through the steps that were declared between them.
part proofs/translation

import ./schema {
  Declaration, Field, Schema, Step, ValueStep, Version, declared_field, is_in_version_order,
  is_layout_of,
}

pub type Direction = up | down

// Returns a field's name on the other side of a step, or none if it doesn't exist there. A name
// that the step brings in never carries over, so a reused name can't pick up another field's edits.
pub fn name_across(step: Step, direction: Direction, name: Str) -> Str? {
  claim result == carried(step, direction, name)

  match step {
    :add(field, _) | :remove(field) => if name == field { none } else { name }
    :rename(from, to) => match direction {
      :up => renamed(name, from, to)
      :down => renamed(name, to, from)
    }
    :set_default(_, _) | :wrap(_) | :unwrap(_) | :convert(_, _) => name
  }
}

fn renamed(name: Str, from: Str, to: Str) -> Str? {
  if name == from { to } else if name == to { none } else { name }
}

// Returns what version `to` calls the field that version `from` calls `name`, if it has that field.
pub fn translate(schema: Schema, name: Str, from: Version, to: Version) -> Str? {
  claim result == translated(schema, name, from, to)

  field = try schema.layout_as_of(from).first_where(candidate => candidate.name == name)
  proof layout_has_translation(schema, name, from, to, schema.layout_as_of(to))
  schema.layout_as_of(to).first_where(candidate => candidate.origin == field.origin)?.name
}

// The same, by taking the name through each step that lies between.
pub spec fn translated(schema: Schema, name: Str, from: Version, to: Version) -> Str? {
  if schema.origin(from, name) is none { return none }
  if from <= to {
    carried_up(schema.declarations, name, from, to)
  } else {
    carried_down(schema.declarations, name, to, from)
  }
}

spec fn carried(step: Step, direction: Direction, name: Str) -> Str? {
  match step {
    :add(field, _) | :remove(field) if name == field => none
    :rename(from, to) if direction is :up and name == from => to
    :rename(from, to) if direction is :down and name == to => from
    :rename(from, to) if name == from or name == to => none
    else => name
  }
}

spec fn carried_up(declarations: [Declaration], name: Str, low: Version, high: Version) -> Str? {
  claim if result is some(other) { other == name or other.size <= Size.max_items() }

  last = declarations.last() else return name
  before = try carried_up(declarations[..declarations.size - 1], name, low, high)
  if low < last.version <= high { carried(last.step, :up, before) } else { before }
}

spec fn carried_down(declarations: [Declaration], name: Str, low: Version, high: Version) -> Str? {
  claim if result is some(other) { other == name or other.size <= Size.max_items() }

  last = declarations.last() else return name
  before = if low < last.version <= high { try carried(last.step, :down, name) } else { name }
  carried_down(declarations[..declarations.size - 1], before, low, high)
}

// Translating a field and translating it back gives the same field, so two are never mixed up.
pub proof fn translates_back(schema: Schema, name: Str, other: Str, from: Version, to: Version) {
  claim (translated(schema, name, from, to) == other)
    == (translated(schema, other, to, from) == name)

  if schema.origin(from, name) is not none or schema.origin(to, other) is not none {
    translation_follows_origin(schema, name, other, from, to)
    translation_follows_origin(schema, other, name, to, from)
  }
}

// Translation agrees with the layouts. A field translates to the one that the same step added, and
// to nothing else, so it translates to none if the other version lacks it.
pub proof fn translation_follows_origin(
  schema: Schema,
  name: Str,
  other: Str,
  from: Version,
  to: Version,
) {
  require schema.origin(from, name) is not none or schema.origin(to, other) is not none
  claim (translated(schema, name, from, to) == other)
    == (schema.origin(from, name) == schema.origin(to, other))

  if from <= to {
    carrying_follows_origin(schema.declarations, name, other, from, to)
  } else {
    carrying_follows_origin(schema.declarations, other, name, to, from)
    up_undoes_down(schema.declarations, other, name, to, from)
  }
}

// Whether a value passes through any of its field's steps, even one that leaves its text alone.
pub fn crosses(steps: [ValueStep], from: Version, to: Version) -> Bool {
  claim result == has_step_between(steps, from, to)

  steps.any(step => min(from, to) < step.version <= max(from, to))
}

pub spec fn has_step_between(steps: [ValueStep], from: Version, to: Version) -> Bool {
  any step in steps { from < step.version <= to or to < step.version <= from }
}

// Returns what version `to` shows for a value that was written in version `from`.
pub fn convert(steps: [ValueStep], text: Str, from: Version, to: Version) -> Text {
  claim result == converted(steps, text, from, to)

  var current: Text = text
  if from <= to {
    for step in steps {
      if from < step.version <= to { current = step.conversion.up(current) else continue }
    }
  } else {
    for at, step in reverse steps {
      invariant converted_down(steps[..at], current, to, from)
        == converted_down(steps, text, to, from)

      if to < step.version <= from { current = step.conversion.down(current) else continue }
    }
  }

  current
}

// The text goes through each step that lies between, in order, and in reverse going down.
pub spec fn converted(steps: [ValueStep], text: Text, from: Version, to: Version) -> Text {
  require text.size <= Size.max_items()
  claim result.size <= Size.max_items()

  if from <= to {
    converted_up(steps, text, from, to)
  } else {
    converted_down(steps, text, to, from)
  }
}

spec fn converted_up(steps: [ValueStep], text: Text, low: Version, high: Version) -> Text {
  require text.size <= Size.max_items()
  claim result.size <= Size.max_items()

  last = steps.last() else return text
  before = converted_up(steps[..steps.size - 1], text, low, high)
  if low < last.version <= high { last.conversion.up(before) else before } else { before }
}

spec fn converted_down(steps: [ValueStep], text: Text, low: Version, high: Version) -> Text {
  require text.size <= Size.max_items()
  claim result.size <= Size.max_items()

  last = steps.last() else return text
  before = if low < last.version <= high { last.conversion.down(text) else text } else { text }
  converted_down(steps[..steps.size - 1], before, low, high)
}

// A step that a translation passes through, and which way.
pub data Hop { declared: Declaration, direction: Direction }

// Returns the steps that change this field on its way, in order, to explain `translate`'s answer.
pub fn route(schema: Schema, name: Str, from: Version, to: Version) -> List<Hop> {
  direction: Direction = if from <= to { :up } else { :down }
  var crossed =
    schema.declarations.filter(declared => min(from, to) < declared.version <= max(from, to))
  if direction is :down { crossed.reverse() }

  var hops = List<Hop>(), current = name
  for declared in crossed {
    if declared.step.mentions(current) { hops.push(Hop { declared, direction }) }
    current = name_across(declared.step, direction, current) else break
  }

  hops
}
