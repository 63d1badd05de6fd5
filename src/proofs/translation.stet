part of translation

proof fn up_undoes_down(
  declarations: [Declaration],
  older: Str,
  newer: Str,
  low: Version,
  high: Version,
) {
  claim (carried_up(declarations, older, low, high) == newer)
    == (carried_down(declarations, newer, low, high) == older)

  if declarations.last() is some(last) {
    earlier = declarations[..declarations.size - 1]
    up_undoes_down(earlier, older, newer, low, high)
    if carried(last.step, :down, newer) is some(before) {
      up_undoes_down(earlier, older, before, low, high)
    }
  }
}

proof fn carrying_follows_origin(
  declarations: [Declaration],
  older: Str,
  newer: Str,
  low: Version,
  high: Version,
) {
  require low <= high, is_in_version_order(declarations)

  spec older_origin = declared_field(declarations, low, older)?.origin
  spec newer_origin = declared_field(declarations, high, newer)?.origin
  claim if older_origin is not none or newer_origin is not none {
    (carried_up(declarations, older, low, high) == newer) == (older_origin == newer_origin)
  }

  if declarations.last() is some(last) {
    earlier = declarations[..declarations.size - 1]
    if last.version <= low {
      nothing_happens_after_the_last_step(declarations, older, low, high)
    } else {
      carrying_follows_origin(earlier, older, newer, low, high)
      if carried(last.step, :down, newer) is some(before) {
        carrying_follows_origin(earlier, older, before, low, high)
      }
    }
  }
}

proof fn nothing_happens_after_the_last_step(
  declarations: [Declaration],
  name: Str,
  low: Version,
  high: Version,
) {
  require low <= high, every declared in declarations { declared.version <= low }
  claim carried_up(declarations, name, low, high) == name
  claim declared_field(declarations, high, name) == declared_field(declarations, low, name)

  if declarations.last() is some(last) {
    earlier = declarations[..declarations.size - 1]
    nothing_happens_after_the_last_step(earlier, name, low, high)
    if last.step is :rename(from, _) {
      nothing_happens_after_the_last_step(earlier, from, low, high)
    }
  }
}

// The field that a name translates to is in the layout, and is the only one there with its origin.
proof fn layout_has_translation(
  schema: Schema,
  name: Str,
  from: Version,
  to: Version,
  layout: [Field],
) {
  require schema.origin(from, name) is not none, is_layout_of(layout, schema.declarations, to)
  claim every field in layout {
    (translated(schema, name, from, to) == field.name)
      == (schema.origin(from, name) == field.origin)
  } by {
    translation_follows_origin(schema, name, field.name, from, to)
  }

  claim if translated(schema, name, from, to) is some(other) {
    any field in layout { field.name == other }
  }

  if translated(schema, name, from, to) is some(other) {
    translation_follows_origin(schema, name, other, from, to)
  }
}

// No step lies between a version and itself.
pub proof fn own_version_converts_nothing(steps: [ValueStep], text: Text, version: Version) {
  require text.size <= Size.max_items()
  claim converted(steps, text, version, version) == text

  if steps.size > 0 {
    own_version_converts_nothing(steps[..steps.size - 1], text, version)
  }
}
