// The versions of a record's layout, and the steps that engineers declare between them.
part proofs/schema

import ./conversions { Conversion }

pub type Version = Int where it >= 1

pub type Shape = single | list

// The position of the step that added a field. That identifies it in every version, whatever it's
// called there.
pub type Origin = Size

pub data Field { origin: Origin, name: Text, shape: Shape = :single, default: Text? = none }

pub type Step =
  | add(name: Text, default: Text?)
  | remove(name: Text)
  | rename(from: Text, to: Text)
  | set_default(name: Text, default: Text)
  | wrap(name: Text)                             // One value becomes a list.
  | unwrap(name: Text)                           // A list becomes one value.
  | convert(name: Text, conversion: Conversion)  // A `map` or a `scale`.

pub fn Step.mentions(self, field: Str) -> Bool {
  match self {
    :add(name, _) | :remove(name) | :set_default(name, _) | :wrap(name) | :unwrap(name) =>
      name == field
    :convert(name, _) => name == field
    :rename(from, to) => from == field or to == field
  }
}

// A step, and the version that it leads to.
pub data Declaration { version: Version, step: Step }

// A `map` or a `scale` of one field, and the version that it leads to.
pub data ValueStep { version: Version, conversion: Conversion }

pub type InvalidStep =
  | no_version
  | no_such_field(Text)
  | name_taken(Text)
  | already_a_list(Text)
  | not_a_list(Text)

// The first version starts with no fields, and each later one starts with those of the one before.
pub type Schema {
  pub readonly declarations: List<Declaration> = [],
  layouts: List<List<Field>> = [],
  value_steps_by_origin: Map<Origin, List<ValueStep>> = Map(),
}
  claim every declared in @declarations { declared.version <= @layouts.size }
  claim is_in_version_order(@declarations)
  claim every at, layout in @layouts { is_layout_of(layout, @declarations, at + 1) }
  claim every origin: Origin {
    identical(
      @value_steps_by_origin.get(origin) else [],
      declared_value_steps(@declarations, origin),
    )
  }

pub spec fn is_in_version_order(declarations: [Declaration]) -> Bool {
  every later, declared in declarations {
    every earlier in 0..later { declarations[earlier].version <= declared.version }
  }
}

pub spec data DeclaredField { origin: Int, shape: Shape, default: Text? }

// What the steps say of the field that `version` calls `name`, if it has one.
pub spec fn declared_field(declarations: [Declaration], version: Int, name: Str) -> DeclaredField? {
  claim if result is some(field) { 0 <= field.origin < declarations.size }
  claim if result?.default is some(default) { default.size <= Size.max_items() }

  last = declarations.last() else return none
  earlier = declarations[..declarations.size - 1]
  before = declared_field(earlier, version, name)
  if last.version > version or not last.step.mentions(name) { return before }
  match last.step {
    :add(_, default) => DeclaredField { origin: earlier.size, shape: :single, default }
    :remove(_) => none
    :rename(from, to) => if name == to { declared_field(earlier, version, from) } else { none }
    :set_default(_, default) => DeclaredField { ..try before, default }
    :wrap(_) => DeclaredField { ..try before, shape: :list }
    :unwrap(_) => DeclaredField { ..try before, shape: :single }
    :convert(_, conversion) if before?.default is some(default) => DeclaredField {
      ..try before,
      default: conversion.up(default) else default,
    }
    :convert(_, _) => before
  }
}

// The `map` and `scale` steps that named the field with this origin, whatever it was called then.
pub spec fn declared_value_steps(declarations: [Declaration], origin: Int) -> [ValueStep] {
  last = declarations.last() else return []
  earlier = declarations[..declarations.size - 1]
  before = declared_value_steps(earlier, origin)
  :convert(name, conversion) = last.step else return before
  if declared_field(earlier, last.version, name)?.origin != origin { return before }
  before + [ValueStep { version: last.version, conversion }]
}

pub spec fn Schema.origin(self, version: Int, name: Str) -> Int? {
  declared_field(@declarations, version, name)?.origin
}

// Whether any version has a list for the field that `version` calls `name`.
pub spec fn Schema.is_ever_a_list(self, version: Int, name: Str) -> Bool {
  any at, layout in @layouts {
    any field in layout {
      field.shape is :list and @origin(at + 1, field.name) == @origin(version, name)
    }
  }
}

// The layout has each field that the steps declare, once, and no others.
pub spec fn is_layout_of(layout: [Field], declarations: [Declaration], version: Int) -> Bool {
  (every at, field in layout {
    every earlier in 0..at { layout[earlier].name != field.name }
  })
    and (every field in layout {
      declared_field(declarations, version, field.name) is some(declared)
        and declared.origin == field.origin
        and declared.shape == field.shape
        and declared.default == field.default
    })
    and every name: Text {
      declared_field(declarations, version, name) is none
        or any field in layout { field.name == name }
    }
}

pub fn Schema.new() -> Schema { Schema {} }

pub fn Schema.version_count(self) -> Size { @layouts.size }

pub fn Schema.layout(self, version: Version) -> [Field] {
  require version <= @version_count()
  claim is_layout_of(result, @declarations, version)

  @layouts[version - 1]
}

// The same for any version. One that's still to be declared has no steps yet.
pub fn Schema.layout_as_of(self, version: Version) -> [Field] {
  claim is_layout_of(result, @declarations, version)

  proof new_version_has_same_fields(@declarations, @layouts.size, version)
  @layouts.first_items(version).last() else []
}

pub fn Schema.field(self, version: Version, name: Str) -> Field? {
  claim (result is none) == (@origin(version, name) is none)
  claim if result is some(field) { field.name == name and @layout(version).has(field) }

  @layout(version).first_where(field => field.name == name)
}

// Returns the steps that change this field's values, in the order that they were declared.
pub fn Schema.value_steps(self, field: Field) -> [ValueStep] {
  claim identical(result, declared_value_steps(@declarations, field.origin))

  @value_steps_by_origin.get(field.origin) else []
}

pub fn Schema.start_version(edit self) {
  proof new_version_has_same_fields(@declarations, @layouts.size, @layouts.size + 1)
  @layouts.push(@layouts.last() else [])
}

// Adds a step to the newest version.
pub fn Schema.declare(edit self, step: Step) {
  claim if succeeds {
    identical(@declarations, old @declarations + [Declaration { version: @layouts.size, step }])
  }

  version = Version.of(@layouts.size) else fail InvalidStep.no_version
  apply(edit @layouts[version - 1], step, @declarations.size)
  if step is :convert(name, conversion) {
    layout = @layouts[version - 1]
    origin = layout[position_of(layout, name)].origin
    @value_steps_by_origin.get_or_insert(origin, []).push(ValueStep { version, conversion })
  }

  @declarations.push(Declaration { version, step })
}

fn apply(edit layout: List<Field>, step: Step, step_position: Size) {
  match step {
    :add(name, default) => {
      check_unused(layout, name)
      layout.push(Field { origin: step_position, name, default })
    }
    :remove(name) => layout.remove(position_of(layout, name))
    :rename(from, to) => {
      at = position_of(layout, from)
      check_unused(layout, to)
      layout[at].name = to
    }
    :set_default(name, default) => layout[position_of(layout, name)].default = default
    :wrap(name) => {
      edit field = layout[position_of(layout, name)]
      if field.shape is :list { fail InvalidStep.already_a_list(name) }
      field.shape = :list
    }
    :unwrap(name) => {
      edit field = layout[position_of(layout, name)]
      if field.shape is :single { fail InvalidStep.not_a_list(name) }
      field.shape = :single
    }
    :convert(name, conversion) => {
      edit field = layout[position_of(layout, name)]
      if field.default is some(default) { field.default = conversion.up(default) else default }
    }
  }
}

fn position_of(layout: [Field], name: Str) -> Size {
  layout.find_where(field => field.name == name) else fail InvalidStep.no_such_field(name)
}

fn check_unused(layout: [Field], name: Str) {
  if layout.any(field => field.name == name) { fail InvalidStep.name_taken(name) }
}
