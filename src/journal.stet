// The writes that a node holds, just as their authors made them.
import ./schema { Schema, Version }
import ./view { Record }
import ./writes { Stamp, Write, has_distinct_stamps, is_in_author_order, reaches }

// The time of the latest write from each author. A journal has each author's writes without gaps,
// so this says exactly what it holds.
pub type Summary = Map<Text, Size>

pub spec fn covers(summary: Summary, stamp: Stamp) -> Bool {
  stamp.time <= (summary.get(stamp.author) else 0)
}

// Each time in the summary is that of one of these writes.
pub spec fn is_backed_by(summary: Summary, writes: [Write]) -> Bool {
  every author, time in summary {
    any write in writes { write.stamp.author == author and write.stamp.time == time }
  }
}

pub type Journal {
  pub readonly writes: List<Write> = [],  // In the order that they arrived.
  pub readonly latest_time: Size = 0,
  by_record: Map<Text, List<Write>> = Map(),
  by_author: Map<Text, List<Size>> = Map(),  // Positions in `writes`.
}
  claim every write in @writes { write.stamp.time <= @latest_time }
  claim every key: Text {
    (@by_record.get(key) else []) == @writes.filter(write => write.record == key)
  }
  claim every _, history in @by_record { history.size > 0 }
  claim is_in_author_order(@writes)
  claim every author, positions in @by_author { are_positions_of(author, positions, @writes) }
  claim every at, write in @writes {
    @by_author.get(write.stamp.author) is some(positions) and positions.has(at)
  }

spec fn are_positions_of(author: Str, positions: [Size], writes: [Write]) -> Bool {
  positions.size > 0
    and positions.strictly_sorted((a, b) => a < b)
    and every at in positions { at < writes.size and writes[at].stamp.author == author }
}

pub fn Journal.new() -> Journal { Journal {} }

pub fn Journal.add(edit self, write: Write) {
  proved require write.stamp.time > 0 and not reaches(@writes, write.stamp)
  claim @writes == old @writes + [write]

  @latest_time = max(@latest_time, write.stamp.time)
  @by_record.get_or_insert(write.record, []).push(write)
  @by_author.get_or_insert(write.stamp.author, []).push(@writes.size)
  @writes.push(write)
}

// Forgets all but the first `count` writes, and returns the rest.
pub fn Journal.truncate(edit self, count: Size) -> List<Write> {
  require count <= @writes.size
  claim @writes == (old @writes)[..count] and result == (old @writes)[count..]

  var lost = List<Write>()
  while @writes.size > count {
    invariant @writes + lost.reversed() == old @writes and @writes.size >= count

    lost.push(@remove_last())
  }

  lost.reverse()
  @latest_time = @by_author.map((author, _) => @latest_time_of(author)).max() else 0
  lost
}

fn Journal.remove_last(edit self) -> Write {
  require @writes.size > 0
  claim @writes + [result] == old @writes

  write = @writes.remove(@writes.size - 1)
  remove_last_of(edit @by_record, write.record)
  remove_last_of(edit @by_author, write.stamp.author)
  write
}

fn remove_last_of<T>(edit lists: Map<Text, List<T>>, key: Str) {
  _ = lists[key].pop()
  if lists[key].is_empty() { _ = lists.swap_remove(key) }
}

pub fn Journal.history(self, key: Str) -> [Write] {
  claim result == @writes.filter(write => write.record == key)
  claim has_distinct_stamps(result)

  @by_record.get(key) else []
}

// Returns the key of each record that's listed, once and in order.
pub fn Journal.keys(self) -> List<Text> {
  claim result.strictly_sorted((a, b) => a < b)
  claim every write in @writes {
    result.has(write.record) == view.is_listed(@history(write.record))
  }

  claim every key in result {
    any write in @writes { write.record == key }
  }

  prove every write in @writes { @by_record.has(write.record) }

  @by_record.keys().filter(key => view.is_listed(@history(key))).sorted()
}

// Returns every listed record as `version` shows it, in the order of their keys.
pub fn Journal.records(self, schema: Schema, version: Version) -> List<Record> {
  claim result.size == @keys().size
  claim every at, key in @keys() {
    result[at] == view.read_record(schema, version, key, @history(key))
  }

  @keys().map(key => view.read_record(schema, version, key, @history(key)))
}

pub fn Journal.has(self, stamp: Stamp) -> Bool {
  claim result == (stamp.time == 0 or reaches(@writes, stamp))

  stamp.time <= @latest_time_of(stamp.author)
}

pub fn Journal.summary(self) -> Summary {
  claim every write in @writes { covers(result, write.stamp) }
  claim is_backed_by(result, @writes)

  Map.of(@by_author.keys(), author => (author, @latest_time_of(author)))
}

// Returns the writes that the journal with this summary lacks, earliest first.
pub fn Journal.missing_from(self, summary: Summary) -> List<Write> {
  claim @is_missing_from(summary, result)

  var missing = List<Write>()
  for author, positions in @by_author {
    invariant every write in missing {
      @writes.has(write) and not covers(summary, write.stamp) and not _rest.has(write.stamp.author)
    }

    invariant every write in @writes {
      _rest.has(write.stamp.author) or covers(summary, write.stamp) or missing.has(write)
    }

    invariant has_distinct_stamps(missing)

    known_time = summary.get(author) else 0
    known_count = positions.partition_point(at => @writes[at].stamp.time <= known_time)
    spec earlier = missing
    for done, at in positions[known_count..] {
      invariant missing
        == earlier + positions[known_count..][..done].map(position => @writes[position])

      missing.push(@writes[at])
    }

    prove every i in 0..positions.size {
      covers(summary, @writes[positions[i]].stamp) == (i < known_count)
    }

    prove every i in known_count..positions.size {
      missing[earlier.size + i - known_count] == @writes[positions[i]]
    }

    prove every at in positions {
      covers(summary, @writes[at].stamp) or missing.has(@writes[at])
    }
  }

  missing.sort_by(write => write.stamp)
  missing
}

// `missing` has just the writes that the summary doesn't cover, and each author's are in order.
pub spec fn Journal.is_missing_from(self, summary: Summary, missing: [Write]) -> Bool {
  (every write in missing { @writes.has(write) and not covers(summary, write.stamp) })
    and (every write in @writes { covers(summary, write.stamp) or missing.has(write) })
    and is_in_author_order(missing)
}

// Times start at 1, so 0 stands for an author that hasn't been heard from.
fn Journal.latest_time_of(self, author: Str) -> Size {
  claim every write in @writes { write.stamp.author != author or write.stamp.time <= result }
  claim if @by_author.has(author) {
    any write in @writes { write.stamp.author == author and write.stamp.time == result }
  } else {
    result == 0
  }

  at = @by_author.get(author)?.last() else return 0
  @writes[at].stamp.time
}
