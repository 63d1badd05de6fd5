// The writes that a node holds, just as their authors made them.
import ./schema { Schema, Version }
import ./view { Record }
import ./writes { Write }

pub type Journal {
  pub readonly writes: List<Write> = [],  // In the order that they arrived.
  pub readonly latest_time: Size = 0,
  by_record: Map<Text, List<Write>> = Map(),
}
  claim every write in @writes { write.stamp.time <= @latest_time }
  claim every key: Text {
    (@by_record.get(key) else []) == @writes.filter(write => write.record == key)
  }

pub fn Journal.of(saved: [Write]) -> Journal {
  claim result.writes == saved

  var journal = Journal {}
  for write in saved { journal.add(write) }
  journal
}

pub fn Journal.add(edit self, write: Write) {
  claim @writes == old @writes + [write]

  @latest_time = max(@latest_time, write.stamp.time)
  @by_record.get_or_insert(write.record, []).push(write)
  @writes.push(write)
}

pub fn Journal.history(self, key: Str) -> [Write] {
  claim result == @writes.filter(write => write.record == key)

  @by_record.get(key) else []
}

// Returns every record as `version` shows it, in the order of their keys.
pub fn Journal.records(self, schema: Schema, version: Version) -> List<Record> {
  @by_record.keys().sorted().map(key => view.read_record(schema, version, key, @history(key)))
}
