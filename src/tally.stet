// Counts of a node's writes. They let a deploy be explained without reading every record again.
import ./node { Node }
import ./schema { Field, Origin, Schema, Version }
import ./view
import ./writes { Write }

pub type Tally {
  // By the version that made them, and its name for their field.
  pub readonly edit_counts: Map<(Version, Text), Int> = Map(),
  counted: Size = 0,
  ever_deleted: Set<Text> = Set(),
  // These two only have records that are listed.
  records: Set<Text> = Set(),
  edited_records: Map<Origin, Set<Text>> = Map(),
}

pub fn Tally.new() -> Tally { Tally {} }

// The node has to hold the writes that were counted before, so it has to have saved them.
pub fn Tally.catch_up(edit self, edit node: Node) {
  var to_recount = Set<Text>()
  for write in node.journal.writes[@counted..] {
    match write.kind {
      :field(name, _) => @edit_counts.increment((write.version, name))
      :delete => @ever_deleted.add(write.record)
    }

    if @ever_deleted.has(write.record) {
      to_recount.add(write.record)
    } else {
      @count_record(node.schema, write, is_listed: true)
    }
  }

  // Any write to a deleted record may list it again, or take its last value.
  for key in to_recount {
    writes = node.digest(key)
    is_listed = view.is_listed(writes)
    for write in writes { @count_record(node.schema, write, is_listed) }
  }

  @counted = node.journal.writes.size
}

fn Tally.count_record(edit self, schema: Schema, write: Write, is_listed: Bool) {
  :field(origin) = write.target(schema) else return
  edit edited = @edited_records.get_or_insert(origin, Set())
  if is_listed {
    @records.add(write.record)
    edited.add(write.record)
  } else {
    @records.swap_remove(write.record)
    edited.swap_remove(write.record)
  }
}

// Returns how many listed records have no edit to this field, from any version.
pub fn Tally.unedited_count(self, field: Field) -> Int {
  @records.size - (@edited_records.get(field.origin)?.size else 0)
}
