part of view

// What a field shows depends only on whether it's been edited, and on which of its values survive.
pub proof fn same_survivors_read_alike(
  schema: Schema,
  version: Version,
  field: Field,
  ours: [Write],
  theirs: [Write],
) {
  spec our_edits = ours.filter(write => is_write_to(schema, version, field.name, write))
  spec their_edits = theirs.filter(write => is_write_to(schema, version, field.name, write))

  require (our_edits.size == 0) == (their_edits.size == 0)
  require every value: Value {
    survives_in(schema, version, field, ours, value)
      == survives_in(schema, version, field, theirs, value)
  }

  claim is_included(
    read_field(schema, version, field, ours),
    read_field(schema, version, field, theirs),
  )
    and is_included(
      read_field(schema, version, field, theirs),
      read_field(schema, version, field, ours),
    )
  claim if has_distinct_stamps(ours) and has_distinct_stamps(theirs) {
    read_field(schema, version, field, ours) == read_field(schema, version, field, theirs)
  }

  our_content = read_field(schema, version, field, ours)
  their_content = read_field(schema, version, field, theirs)
  same_survivors_give_same_content(
    Reader(schema, version, field),
    field,
    our_edits,
    deletes_in(ours),
    our_content,
    their_edits,
    deletes_in(theirs),
    their_content,
  )
  if has_distinct_stamps(ours)
      and has_distinct_stamps(theirs)
      and our_content is :values(shown)
      and their_content is :values(also_shown) {
    same_members_sorted(shown, also_shown, is_shown_before)
  }
}

proof fn same_survivors_give_same_content(
  reader: Reader,
  field: Field,
  ours: [Write],
  our_deletes: [Write],
  our_content: Content,
  theirs: [Write],
  their_deletes: [Write],
  their_content: Content,
) {
  require is_content_of(our_content, reader, field, ours, our_deletes),
    is_content_of(their_content, reader, field, theirs, their_deletes)
  require (ours.size == 0) == (theirs.size == 0)
  require every value: Value {
    survives(value, reader, ours, our_deletes) == survives(value, reader, theirs, their_deletes)
  }

  claim is_included(our_content, their_content) and is_included(their_content, our_content)
}
