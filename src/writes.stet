// An edit as nodes store it and send it: always in the layout of the version that made it.
import ./schema { Origin, Schema, Version }

// Identifies a write. Its time is a Lamport time, later than that of all that its author held.
pub data Stamp { time: Size, author: Text }

pub Stamp is Ordered

// Every field is a sequence of entries, which keep their identity as others come and go. An entry
// that was appended is identified and ordered by the stamp of that write.
pub type EntryId = Stamp

// The entry that's used when an empty field is set. All nodes use the same one, so that two who set
// a field at once have a conflict, and not a list of two entries.
pub fn base_entry() -> EntryId { Stamp { time: 0, author: "" } }

// A value as it was typed, and the version that it was written in.
pub data Original { text: Text, version: Version }

// The value that a write puts in one of its field's entries.
pub data Written {
  entry: EntryId,
  text: Text,
  kept: Original? = none,  // The replaced value that `text` stands for, if it settled a conflict.
}

pub type Kind =
  | field(name: Text, value: Written?)  // An edit to a field, which has no value if it only erases.
  | delete                              // A delete of the record.

pub data Write {
  stamp: Stamp,
  version: Version,
  record: Text,
  kind: Kind,
  replaces: List<Stamp>,  // The writes whose values it erases. Nothing else ever erases a value.
}

pub fn Write.is_delete(self) -> Bool { @kind is :delete }

pub fn Write.value(self) -> read Written? {
  match @kind {
    :field(_, some(value)) => value
    :field(_, none) | :delete => none
  }
}

// What a write is made to, in terms that are the same in every version.
pub type Target = field(Origin) | whole_record

pub fn Write.target(self, schema: Schema) -> Target {
  claim target_of(self, schema) == result

  match @kind {
    :field(name, _) => {
      field = schema.field(@version, name) else panic("a write fits its own layout")
      :field(field.origin)
    }
    :delete => :whole_record
  }
}

// This is none if the write doesn't fit its own layout.
pub spec fn target_of(write: Write, schema: Schema) -> Target? {
  match write.kind {
    :field(name, _) => :field(try Origin.of(try schema.origin(write.version, name)))
    :delete => :whole_record
  }
}

pub spec fn has_distinct_stamps(writes: [Write]) -> Bool {
  writes.all_distinct(write => write.stamp)
}

// Each author's writes come in the order that they were made, so no two share a stamp.
pub spec fn is_in_author_order(writes: [Write]) -> Bool {
  every at, write in writes {
    write.stamp.time > 0 and every earlier in 0..at {
      writes[earlier].stamp.author != write.stamp.author
        or writes[earlier].stamp.time < write.stamp.time
    }
  }
}

// One of the writes has this stamp, or a later one from the same author.
pub spec fn reaches(writes: [Write], stamp: Stamp) -> Bool {
  any write in writes {
    write.stamp.author == stamp.author and write.stamp.time >= stamp.time
  }
}

pub spec fn has_same_writes(ours: [Write], theirs: [Write]) -> Bool {
  (every write in ours { theirs.has(write) }) and every write in theirs { ours.has(write) }
}

// A field that's single in every version only has the base entry, so none of its values is hidden.
pub spec fn have_valid_entries(writes: [Write], schema: Schema) -> Bool {
  every write in writes { has_valid_entry(write, schema) }
}

pub spec fn has_valid_entry(write: Write, schema: Schema) -> Bool {
  if write.kind is :field(name, some(value)) {
    value.entry == base_entry() or schema.is_ever_a_list(write.version, name)
  }
}

// Unless it's a delete, a write only names stamps of writes to its own field.
pub spec fn have_valid_erasures(writes: [Write], schema: Schema) -> Bool {
  every write in writes { has_valid_erasures(write, writes, schema) }
}

pub spec fn has_valid_erasures(write: Write, writes: [Write], schema: Schema) -> Bool {
  write.is_delete() or every stamp in write.replaces {
    any other in writes {
      other.stamp == stamp and target_of(other, schema) == target_of(write, schema)
    }
  }
}

// So among any of those writes, only a delete erases a value of another field.
pub spec fn erase_within_fields(writes: [Write], schema: Schema) -> Bool {
  every eraser in writes {
    every write in writes {
      if eraser.replaces.has(write.stamp) {
        eraser.is_delete() or target_of(eraser, schema) == target_of(write, schema)
      }
    }
  }
}
