part of schema

proof fn new_version_has_same_fields(declarations: [Declaration], newest: Int, version: Int) {
  require every declared in declarations { declared.version <= newest }
  claim every name: Text {
    if version > newest {
      declared_field(declarations, version, name) == declared_field(declarations, newest, name)
    }
  }

  if declarations.size > 0 {
    new_version_has_same_fields(declarations[..declarations.size - 1], newest, version)
  }
}
