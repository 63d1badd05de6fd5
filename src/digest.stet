// Keeps track of which of a record's writes still matter, so that an edit needn't read the rest.
import ./schema { Origin, Schema }
import ./writes { Stamp, Write }

pub type Digest {
  pub readonly count: Size = 0,  // How many of the record's writes it has taken in.
  erased: Set<Stamp> = Set(),
  // Positions in the record's history, by field, with the deletes under none. Each list has the
  // writes whose values are left, and always its first, which shows that the field has been edited.
  positions: Map<Origin?, List<Size>> = Map(),
}

pub fn Digest.new() -> Digest { Digest {} }

// Returns a few writes that every version reads this field from just as it does from `history`.
// That has to begin with the writes that the digest was given before.
pub fn Digest.abridged_field(
  edit self,
  schema: Schema,
  history: [Write],
  origin: Origin?,
) -> List<Write> {
  @catch_up(schema, history)
  edit positions = @positions.get(origin) else return []
  first = positions[0]
  positions.retain(at => at == first or is_left(history[at], @erased))
  positions.map(at => if is_left(history[at], @erased) {
    history[at]
  } else {
    emptied(history[at])
  })
}

// The same for all of the record's fields, and for whether it's listed.
pub fn Digest.abridged(edit self, schema: Schema, history: [Write]) -> List<Write> {
  @catch_up(schema, history)
  var writes = List<Write>()
  for origin in @positions.keys() { writes += @abridged_field(schema, history, origin) }
  writes
}

fn Digest.catch_up(edit self, schema: Schema, history: [Write]) {
  while @count < history.size {
    write = history[@count]
    @erased.extend(write.replaces)
    @positions.get_or_insert(write.origin(schema), []).push(@count)
    @count += 1
  }
}

fn is_left(write: Write, erased: Set<Stamp>) -> Bool {
  write.has_value() and not erased.has(write.stamp)
}

fn emptied(write: Write) -> Write { Write { ..write, value: none, kept: none, replaces: [] } }
