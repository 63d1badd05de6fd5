// Counts of a node's writes. They let a deploy be explained without reading every record again.
import ./schema { Field, Origin, Schema, Version }
import ./writes { Write }

pub type Tally {
  // By the version that made them, and its name for their field.
  pub readonly edit_counts: Map<(Version, Text), Int> = Map(),
  counted: Size = 0,
  records: Set<Text> = Set(),
  edited_records: Map<Origin, Set<Text>> = Map(),
}

pub fn Tally.new() -> Tally { Tally {} }

// `saved` has to begin with the writes that were counted before, as a node's saved writes do.
pub fn Tally.catch_up(edit self, schema: Schema, saved: [Write]) {
  for write in saved[@counted..] {
    name = write.field else continue
    field = schema.field(write.version, name) else panic("a write fits its own layout")
    @edit_counts.increment((write.version, name))
    @records.add(write.record)
    @edited_records.get_or_insert(field.origin, Set()).add(write.record)
  }

  @counted = saved.size
}

// Returns how many records have no edit to this field, from any version.
pub fn Tally.unedited_count(self, field: Field) -> Int {
  @records.size - (@edited_records.get(field.origin)?.size else 0)
}
