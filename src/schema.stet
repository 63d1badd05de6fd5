// The versions of a record's layout, and the steps that engineers declare between them.

pub type Version = Int where it >= 1

pub type Shape = single | list

pub data Field { name: Text, shape: Shape = :single, default: Text? = none }

pub type Step =
  | add(name: Text, default: Text?)
  | remove(name: Text)
  | rename(from: Text, to: Text)
  | set_default(name: Text, default: Text)
  | wrap(name: Text)    // One value becomes a list.
  | unwrap(name: Text)  // A list becomes one value.

pub fn Step.mentions(self, field: Str) -> Bool {
  match self {
    :add(name, _) | :remove(name) | :set_default(name, _) | :wrap(name) | :unwrap(name) =>
      name == field
    :rename(from, to) => from == field or to == field
  }
}

// A step, and the version that it leads to.
pub data Declaration { version: Version, step: Step }

pub type InvalidStep =
  | no_version
  | no_such_field(Text)
  | name_taken(Text)
  | already_a_list(Text)
  | not_a_list(Text)

// The first version starts with no fields, and each later one starts with those of the one before.
pub type Schema {
  pub readonly declarations: List<Declaration> = [],
  layouts: List<List<Field>> = [],
}

pub fn Schema.new() -> Schema { Schema {} }

pub fn Schema.version_count(self) -> Size { @layouts.size }

pub fn Schema.layout(self, version: Version) -> [Field] {
  require version <= @version_count()

  @layouts[version - 1]
}

pub fn Schema.field(self, version: Version, name: Str) -> Field? {
  @layout(version).first_where(field => field.name == name)
}

pub fn Schema.start_version(edit self) { @layouts.push(@layouts.last() else []) }

// Adds a step to the newest version.
pub fn Schema.declare(edit self, step: Step) {
  version = Version.of(@layouts.size) else fail InvalidStep.no_version
  apply(edit @layouts[version - 1], step)
  @declarations.push(Declaration { version, step })
}

fn apply(edit layout: List<Field>, step: Step) {
  match step {
    :add(name, default) => {
      check_unused(layout, name)
      layout.push(Field { name, default })
    }
    :remove(name) => layout.remove(position_of(layout, name))
    :rename(from, to) => {
      at = position_of(layout, from)
      check_unused(layout, to)
      layout[at].name = to
    }
    :set_default(name, default) => layout[position_of(layout, name)].default = default
    :wrap(name) => {
      edit field = layout[position_of(layout, name)]
      if field.shape is :list { fail InvalidStep.already_a_list(name) }
      field.shape = :list
    }
    :unwrap(name) => {
      edit field = layout[position_of(layout, name)]
      if field.shape is :single { fail InvalidStep.not_a_list(name) }
      field.shape = :single
    }
  }
}

fn position_of(layout: [Field], name: Str) -> Size {
  layout.find_where(field => field.name == name) else fail InvalidStep.no_such_field(name)
}

fn check_unused(layout: [Field], name: Str) {
  if layout.any(field => field.name == name) { fail InvalidStep.name_taken(name) }
}
